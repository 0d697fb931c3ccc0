#!/usr/bin/env python3
"""Books every night that can be booked on the built server, with the largest wheel, and compares the
plan with one that's worked out here: with a crew on every day, on Mondays alone, and today alone."""
import datetime
import json
import sys
import time

from support.observatory import NIGHTS, SLOTS, book_every_night, running_server


def expected_wheels(nights, has_crew):
    wheel = [None] * SLOTS
    for tonight in range(NIGHTS):
        def idle_until(slot):
            if wheel[slot] is None:
                return NIGHTS + 1
            return next((n for n in range(tonight, NIGHTS) if wheel[slot] in nights[n]), NIGHTS)

        if has_crew[tonight]:
            next_crew_day = next((n for n in range(tonight + 1, NIGHTS) if has_crew[n]), NIGHTS)
            for night in range(tonight, next_crew_day):
                for wanted in nights[night]:
                    if wanted not in wheel and idle_until(slot := max(range(SLOTS), key=idle_until)) > night:
                        wheel[slot] = wanted
        yield list(wheel)


def timed(server, export, **arguments):
    start = time.monotonic()
    reply = server.call(export, **arguments)
    print(f"{export}: {time.monotonic() - start:.3f} s, {len(json.dumps(reply)):,} bytes")
    return reply


def checked_wheels(server, nights, has_crew):
    for export in ["schedule/board", "schedule/calendar", "cabinet/list", "schedule/plan"]:
        reply = timed(server, export)

    wheels = [[glass and glass["id"] for glass in report["wheel"]] for report in reply["reports"]]
    if wheels != list(expected_wheels(nights, has_crew)):
        sys.exit("the plan differs from the one worked out here")
    return wheels


def mark(server, first, last, has_crew):
    marking = {"first": str(first), "last": str(last), "has_crew": has_crew}
    warning = server.call("crew_days/warning_for_marking", marking=marking)
    server.call("crew_days/mark", confirmed=warning["digest"], marking=marking)


def named_losses(warning, kind):
    return {(loss["date"], name) for loss in warning["losses"] for name in loss[kind]}


def warning_with_faults(server, weekdays):
    """Gives the warning while every third filter is out of service, and then returns those."""
    for listed in server.call("cabinet/list")[::3]:
        server.call("cabinet/take_out_of_service", seen=listed["glass"], fault="Dusty")
    warning = timed(server, "crew_days/warning_for_weekdays", weekdays=weekdays)
    for listed in server.call("cabinet/list")[::3]:
        server.call("cabinet/return_to_service", seen=listed["glass"])
    return warning


def check(server):
    nights = book_every_night(server, filter_count=40)
    days = server.call("crew_days/list")
    dates = [datetime.date.fromisoformat(days["tonight"]) + datetime.timedelta(n) for n in range(NIGHTS)]
    checked_wheels(server, nights, [True] * NIGHTS)

    # There are thousands of losses, and a request of 64 KiB has to confirm them all.
    warning = timed(server, "crew_days/warning_for_weekdays", weekdays=["monday"])
    with_faults = warning_with_faults(server, ["monday"])
    to_come = named_losses(warning, "filters") - named_losses(with_faults, "filters")
    if not to_come or named_losses(with_faults, "once_in_service") != to_come:
        sys.exit("the manager wasn't warned of what the filters' return would cost")

    change = {"was": days["weekdays"], "now": ["monday"]}
    timed(server, "crew_days/set_weekdays", confirmed=warning["digest"], change=change)
    wheels = checked_wheels(server, nights, [date.weekday() == 0 for date in dates])
    lost = [sum(wanted not in wheel for wanted in night) for night, wheel in zip(nights, wheels)]
    if [len(loss["filters"]) for loss in warning["losses"]] != [count for count in lost if count]:
        sys.exit("the manager wasn't warned of what the nights lost")

    # The longest stretch there can be has every night in it.
    mark(server, dates[0], dates[0], True)
    for first in range(1, NIGHTS, 31):
        mark(server, dates[first], dates[min(first + 30, NIGHTS - 1)], False)
    wheels = checked_wheels(server, nights, [True] + [False] * (NIGHTS - 1))
    last = server.call("schedule/night", date=str(dates[-1]))["booking"]
    server.call("nights/cancel", seen=last)
    timed(server, "nights/missed_filters", date=last["date"], filters=nights[-1], length=31)
    timed(server, "nights/book", first=last["date"], length=1, request=last["request"])

    chores, start = server.call("schedule/board")["chores"], time.monotonic()
    for chore in chores:
        server.call("swaps/record_planned", move=chore["move"])
    print(f"swaps/record_planned: {(time.monotonic() - start) / len(chores):.3f} s")
    slots = server.call("schedule/board")["slots"]
    if [slot.get("glass", {}).get("id") for slot in slots] != wheels[0]:
        sys.exit("following today's list didn't leave the wheel as planned")

    for entry in timed(server, "logbook/of_night", date=str(dates[0])):
        server.call("swaps/undo", number=entry["number"])
    if server.call("schedule/board")["chores"] != chores:
        sys.exit("undoing today's swaps didn't bring back the list")


with running_server() as server:
    check(server)
