#!/usr/bin/env python3
"""Makes each text and list in each of the app's requests large in turn, and checks that the built
server, with a full schedule and a long log, soon answers or refuses it."""
import functools
import pathlib
import random
import re
import string
import sys
import time
import urllib.error

from support.observatory import book_every_night, running_server

# An ordinary request takes a few hundredths of this.
SECONDS_ALLOWED = 2
SIZES = [30_000, 60_000, 900_000]
SWAPS = 5000

# These hand their arguments to Stet's sign-in, which has limits of its own.
ACCOUNT_FILES = {"account", "people", "reset"}

# Every swap has this reason, so a search for its parts has to try them all on each one.
REASON = "".join(random.Random(1).choices(string.ascii_lowercase, k=200))


def samples(server, ids):
    """Gives a request for each export, which works if the ones before it have been sent."""
    site = server.call("observatory/site")
    tonight, settings = site["tonight"], site["settings"]
    details = {"name": "Spare", "center": 500, "width": 10, "shelf": ""}
    request = {"program": "Cepheids", "filters": ids[:1]}

    def spare():
        return next(it["glass"] for it in server.call("cabinet/list") if it["glass"]["id"] not in ids)

    def report():
        return server.call("schedule/night", date=tonight)

    for export in ["cabinet/list", "observatory/site", "observatory/time_zones", "crew_days/list"]:
        yield export, {}
    for export in ["schedule/board", "schedule/plan"]:
        yield export, {}
    yield "schedule/calendar", {"day": tonight}
    yield "schedule/night", {"date": tonight}
    yield "logbook/of_night", {"date": tonight}
    yield "logbook/list", {"query": {"search": "", "filter": "", "sort": ""}}
    yield "observatory/update", {"change": {"was": settings, "now": settings}}
    yield "cabinet/add", {"details": details}
    yield "cabinet/update", {"id": spare()["id"], "change": {"was": details, "now": details}}
    yield "cabinet/take_out_of_service", {"seen": spare(), "fault": "Dusty"}
    yield "cabinet/return_to_service", {"seen": spare()}
    yield "cabinet/delete", {"seen": spare()}
    yield "cabinet/add_set", {"set": "sloan"}
    yield "nights/added_swaps", {"date": tonight, "filters": ids[:1]}
    yield "nights/missed_filters", {"date": tonight, "filters": ids[:1], "length": 31}
    change = {"was": report()["booking"]["request"], "now": request}
    yield "nights/update", {"date": tonight, "change": change}
    yield "nights/cancel", {"seen": report()["booking"]}
    yield "nights/book", {"first": tonight, "length": 1, "request": request}
    yield "swaps/record_planned", {"move": report()["chores"][0]["move"]}
    yield "swaps/record_other", {"slot": 1, "seen": ids[0], "load": ids[1], "reason": "A test"}
    yield "swaps/undo", {"number": server.call("logbook/list", query={})["total"]}
    week = server.call("crew_days/list")["weekdays"]
    day_off = {"first": tonight, "last": tonight, "has_crew": False}
    for kind, export, change, arguments in [
        ("weekdays", "set_weekdays", week[:1], {"change": {"was": week, "now": week[:1]}}),
        ("marking", "mark", day_off, {"marking": day_off}),
    ]:
        yield f"crew_days/warning_for_{kind}", {kind: change}
        digest = server.call(f"crew_days/warning_for_{kind}", **{kind: change})["digest"]
        yield f"crew_days/{export}", {"confirmed": digest, **arguments}


@functools.cache
def large_texts(size):
    parts_of_reason = [REASON[at : at + length] for length in range(2, 200) for at in range(200)]
    return [
        "x" * size,
        " ".join(parts_of_reason)[:size],
        " ".join(f"{n:x}" for n in range(size))[:size],
        ",".join(f"filter:{n:x}" for n in range(size))[:size],
    ]


def enlarged(value, size):
    """Gives each way to make one part of a request about `size` bytes long."""
    if isinstance(value, str):
        yield from large_texts(size)
    elif isinstance(value, list):
        yield [f"{n:x}" for n in range(size // 9)]
        yield from ([item] for item in enlarged(value[0], size))
    elif isinstance(value, dict):
        for key, part in value.items():
            yield from ({**value, key: large} for large in enlarged(part, size))


def problem_with(server, export, arguments):
    start = time.monotonic()
    try:
        server.call(export, **arguments)
    except urllib.error.HTTPError as refusal:
        if refusal.code >= 500:
            return f"got {refusal.code}"
    seconds = time.monotonic() - start
    return f"took {seconds:.1f} s" if seconds > SECONDS_ALLOWED else None


def exports():
    for path in (pathlib.Path(__file__).parent.parent / "src").glob("*.stet"):
        if path.stem not in ACCOUNT_FILES:
            for name in re.findall(r"^export \w+ (\w+)", path.read_text(), re.MULTILINE):
                yield f"{path.stem}/{name}"


def check(server):
    # With few filters nothing ever comes out, so the plan copies whatever it's given to every night.
    book_every_night(server, filter_count=3)
    ids = [listed["glass"]["id"] for listed in server.call("cabinet/list")]
    for _ in range(SWAPS // 2):
        server.call("swaps/record_other", slot=1, load=ids[0], reason=REASON)
        server.call("swaps/record_other", slot=1, seen=ids[0], reason=REASON)

    untried = set(exports())
    for export, sample in samples(server, ids):
        for size in SIZES:
            for arguments in enlarged(sample, size):
                if problem := problem_with(server, export, arguments):
                    sys.exit(f"{export} {problem}, given {size:,} bytes: {str(arguments)[:80]}…")
        server.call(export, **sample)
        untried.remove(export)

    if untried:
        sys.exit(f"add a sample for {', '.join(sorted(untried))}")


with running_server() as server:
    check(server)
