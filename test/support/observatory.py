"""What the scripts share: the built server, and the largest schedule that it accepts."""
import contextlib
import datetime
import http.cookiejar
import json
import os
import random
import subprocess
import sys
import tempfile
import time
import urllib.request

SLOTS, NIGHTS = 12, 731


class Server:
    def __init__(self, address):
        self.address = address
        self.opener = urllib.request.build_opener(
            urllib.request.ProxyHandler({}),
            urllib.request.HTTPCookieProcessor(http.cookiejar.CookieJar()),
        )

    def wait_until_up(self):
        for _ in range(300):
            try:
                return self.opener.open(f"{self.address}/healthz", timeout=5).close()
            except OSError:
                time.sleep(0.1)
        sys.exit("the server didn't start")

    def call(self, export, **arguments):
        headers = {"content-type": "application/json", "origin": self.address}
        url = f"{self.address}/_calls/{export}"
        request = urllib.request.Request(url, json.dumps(arguments).encode(), headers)
        with self.opener.open(request, timeout=30) as reply:
            return json.loads(reply.read() or "null")


def signed_in(name):
    server = Server(os.environ["URL"])
    server.wait_until_up()
    server.call("account/sign_in", email=f"{name}@example.com", password="a-long-password")
    return server


@contextlib.contextmanager
def running_server(data=None):
    """Starts the program on that folder, or else with no data, and signs in as its manager."""
    with tempfile.TemporaryDirectory() as folder:
        settings = os.environ | {
            "DATA": data or f"{folder}/data",
            "SMTP": "log",
            "ADMIN_EMAIL": "meg@example.com",
            "ADMIN_PASSWORD": "a-long-password",
        }
        program = subprocess.Popen([os.environ["PROGRAM"]], env=settings, stderr=subprocess.DEVNULL)
        try:
            yield signed_in("meg")
        finally:
            program.terminate()
            program.wait()


def book_every_night(server, filter_count):
    # The night mustn't end while this runs.
    night_ends = 12 if time.gmtime().tm_hour < 9 else 5
    saved = server.call("observatory/site")["settings"]
    wanted = {**saved, "slots": SLOTS, "night_ends": night_ends}
    server.call("observatory/update", change={"was": saved, "now": wanted})
    site = server.call("observatory/site")
    ids = [
        server.call("cabinet/add", details={"name": f"F{n}", "center": 400 + n, "width": 10})
        for n in range(filter_count)
    ]

    draw = random.Random(1)
    nights = [draw.sample(ids, draw.randint(1, min(SLOTS, filter_count))) for _ in range(NIGHTS)]
    for offset, filters in enumerate(nights):
        date = datetime.date.fromisoformat(site["tonight"]) + datetime.timedelta(offset)
        request = {"program": "A survey", "filters": filters}
        server.call("nights/book", first=str(date), length=1, request=request)
    return nights
