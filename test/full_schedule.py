#!/usr/bin/env python3
"""Books every night that can be booked on the built server, with the largest wheel, and compares the
plan with one that's worked out here."""
import json
import sys
import time

from support.observatory import NIGHTS, SLOTS, book_every_night, running_server


def expected_wheels(nights):
    wheel = [None] * SLOTS
    for tonight, needed in enumerate(nights):
        def idle_until(slot):
            if wheel[slot] is None:
                return NIGHTS + 1
            return next((n for n in range(tonight, NIGHTS) if wheel[slot] in nights[n]), NIGHTS)

        for wanted in needed:
            if wanted not in wheel:
                wheel[max(range(SLOTS), key=idle_until)] = wanted
        yield list(wheel)


def check(server):
    nights = book_every_night(server, filter_count=40)
    for export in ["schedule/board", "schedule/calendar", "cabinet/list", "schedule/plan"]:
        start = time.monotonic()
        reply = server.call(export)
        print(f"{export}: {time.monotonic() - start:.3f} s, {len(json.dumps(reply)):,} bytes")

    wheels = [[glass and glass["id"] for glass in report["wheel"]] for report in reply["reports"]]
    if wheels != list(expected_wheels(nights)):
        sys.exit("the plan differs from the one worked out here")

    chores, start = reply["reports"][0]["chores"], time.monotonic()
    for chore in chores:
        server.call("swaps/record_planned", move=chore["move"])
    print(f"swaps/record_planned: {(time.monotonic() - start) / len(chores):.3f} s")
    slots = server.call("schedule/board")["slots"]
    if [slot.get("glass", {}).get("id") for slot in slots] != wheels[0]:
        sys.exit("following today's list didn't leave the wheel as planned")


with running_server() as server:
    check(server)
