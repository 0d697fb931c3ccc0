#!/usr/bin/env python3
"""Starts the built server on data from the release that saved no crew days, and neither an
invitation's sender nor a swap's names.

That release wrote support/old_data.zip. Meg and Max are managers, and the technician tom has loaded B
into slot 1. The astronomer sam1 and the technician sam2 are both named Sam. Max has invited cy, and
sam3 as a third Sam, and neither has accepted."""
import datetime
import pathlib
import tempfile
import zipfile

from support.observatory import running_server, signed_in


def log(user):
    rows = reversed(user.call("logbook/list", query={})["rows"])
    return [(row["technician"], (row.get("loaded") or row["removed"])["name"]) for row in rows]


def people(manager):
    return {person["email"].partition("@")[0]: person for person in manager.call("people/list")}


def old_swap_keeps_its_names(meg):
    assert log(meg) == [("tom", "B")]
    tom = signed_in("tom")
    tom.call("account/rename", change={"was": "tom", "now": "Thomas"})
    glass = tom.call("cabinet/list")[0]["glass"]
    change = {"was": glass["details"], "now": {**glass["details"], "name": "V"}}
    tom.call("cabinet/update", id=glass["id"], change=change)
    assert log(meg) == [("tom (now Thomas)", "B (now V)")]


def sams_keep_their_name(meg):
    filter_id = meg.call("cabinet/list")[0]["glass"]["id"]
    date = datetime.date.fromisoformat(meg.call("observatory/site")["tonight"]) + datetime.timedelta(2)
    request = {"program": "Cepheids", "filters": [filter_id]}
    signed_in("sam1").call("nights/book", first=str(date), length=1, request=request)
    signed_in("sam2").call("swaps/record_other", slot=1, seen=filter_id, reason="Dusty")
    assert meg.call("schedule/night", date=str(date))["astronomer"] == "Sam"
    assert signed_in("sam1").call("account/rename", change={"was": "Sam", "now": "Sam"}) == "Sam"
    meg.call("people/invite", name="Sam", email="sam3@example.com", role="astronomer")


def undo_puts_back_an_old_load(meg):
    assert all("undone" not in row for row in meg.call("logbook/list", query={})["rows"])
    meg.call("swaps/undo", number=2)
    assert [(it["slot"], it["times_handled"]) for it in meg.call("cabinet/list")[:1]] == [(1, 1)]


def old_invitation_stays(meg):
    meg.call("people/set_disabled", id=people(meg)["max"]["id"], is_disabled=True)
    assert people(meg)["cy"]["is_invited"]
    meg.call("people/withdraw", id=people(meg)["cy"]["id"])
    assert "cy" not in people(meg)


def every_day_has_a_crew(meg):
    days = meg.call("crew_days/list")
    assert len(days["weekdays"]) == 7 and days["marked"] == []


with tempfile.TemporaryDirectory() as data:
    zipfile.ZipFile(pathlib.Path(__file__).parent / "support/old_data.zip").extractall(data)
    with running_server(data) as meg:
        old_swap_keeps_its_names(meg)
        sams_keep_their_name(meg)
        undo_puts_back_an_old_load(meg)
        old_invitation_stays(meg)
        every_day_has_a_crew(meg)

    # A second start doesn't name the old swap again.
    with running_server(data) as meg:
        assert log(meg) == [("tom (now Thomas)", "B (now V)"), ("Sam", "V")]
