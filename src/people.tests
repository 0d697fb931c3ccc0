import calls { Edit }
import tasks
import test_tabs { open_tab }
import server/scenarios { TestClient, anonymous, checkpoint }
import ./helpers/accounts {
  accept, id_of, invitation_code, invited, mailed_code, rename_to, signed_in,
}
import ./helpers/screens { rows, wait_for_refresh }
import ./helpers/server { restart }
import ./helpers/team { weekday_team }
import ./helpers/typing { Typing }
import ./main { play }
import ./people
import ./reset

test "a manager invites another, demotes them, and disables them" with scenarios, test_tabs {
  play(() => {
    (office, since) = (signed_in("admin").open_tab("/account"), checkpoint())
    office.click("People")
    office.click("Invite someone")
    office.type("Their name", "ann")
    office.type("Their email", "ann@example.com")
    office.type("Their role", "manager")
    office.click("Invite")
    anonymous().send(Server.reset.set_password(mailed_code("ann", since), "a-password"))

    ann = signed_in("ann")
    expect ann.send(Server.people.list()).size == 2
    office.click("Actions for ann@example.com")
    office.click("Make astronomer")
    expect ann.send(Server.people.list()) fails e and e.kind is :forbidden
    office.click("Actions for ann@example.com")
    office.click("Disable")
    expect ann.send(Server.people.list()) fails e and e.kind is :signed_out
    expect rows(office) == [
      "ann | ann@example.com | Astronomer | Disabled | ",
      "Manager | admin@example.com | Manager | Active | ",
    ]
  })
}

test "a technician can't invite, promote or disable anyone" with scenarios {
  play(() => {
    ((tom, _), _) = (invited("tom", :technician), invited("ann"))
    inviting = Server.people.invite("cy", "cy@example.com", :astronomer)
    expect tom.send(inviting) fails e and e.kind is :forbidden
    for person in signed_in("admin").send(Server.people.list()) {
      expect tom.send(Server.people.set_disabled(person.id, true)) fails e and e.kind is :forbidden
      expect tom.send(Server.people.set_role(person.id, :manager)) fails e and e.kind is :forbidden
    }
  })
}

test "a manager can disable another, even the first, but not themselves" with scenarios {
  play(() => {
    ((ann, ann_id), first) = (invited("ann", :manager), signed_in("admin"))
    ann.send(Server.people.set_disabled(id_of(ann, "admin"), true))
    expect first.send(Server.people.list()) fails e and e.kind is :signed_out
    expect ann.send(Server.people.set_disabled(ann_id, true)) fails e and e.kind is :forbidden
  })
}

test "a disabled astronomer is signed out, and her night stays until it's canceled"
    with scenarios, test_tabs {
  play(() => {
    crew = weekday_team(3)
    crew.book(crew.ann, 3, "R")
    anns = crew.ann.open_tab("/")
    crew.manager.send(Server.people.set_disabled(id_of(crew.manager, "ann"), true))
    expect test_tabs.becomes_true(5s, () => anns.is_visible("Your session has ended."))
    expect anns.is_visible("Sign in") and anns.is_visible("Continue as a visitor")
    expect crew.plan() == "1:U>R"

    office = crew.manager.open_tab("/nights/2027-03-03")
    office.click("Cancel night")
    expect office.is_visible("Cancel ann's night of Wed, Mar 3?")
    office.click("Cancel the night")
    expect crew.plan() == ""
  })
}

// ## Withdrawing an invitation

test "withdrawing an invitation ends its link, and leaves the other invitations"
    with scenarios, test_tabs {
  play(() => {
    manager = signed_in("admin")
    (anns, bos) = (invitation_code(manager, "ann", :manager), invitation_code(manager, "bo"))
    office = manager.open_tab("/people")
    office.click("Actions for ann@example.com")
    office.click("Withdraw the invitation")
    expect rows(office) == [
      "bo | bo@example.com | Astronomer | Invited | ",
      "Manager | admin@example.com | Manager | Active | ",
    ]
    expect scenarios.stored_rows("names").size == 2
    expect accept(anns) fails e and e.kind is :invalid

    accept(bos)
    wait_for_refresh()
    office.click("Actions for bo@example.com")
    expect office.is_visible("Disable") and not office.is_visible("Withdraw the invitation")
  })
}

test "a withdrawn address can be invited again, and the old link and role stay gone"
    with scenarios {
  play(() => {
    manager = signed_in("admin")
    first = invitation_code(manager, "ann", :manager)
    manager.send(Server.people.withdraw(id_of(manager, "ann")))
    second = invitation_code(manager, "ann", :technician)
    expect accept(first) fails e and e.kind is :invalid
    accept(second)
    expect signed_in("ann").send(Server.account.me()).role is :technician
  })
}

test "someone who has accepted can't be withdrawn, and keeps their name" with scenarios {
  play(() => {
    (manager, (ann, ann_id)) = (signed_in("admin"), invited("ann"))
    expect manager.post_call(Server.people.withdraw(ann_id)).status() == 409
    expect manager.post_call(Server.people.withdraw(id_of(manager, "admin"))).status() == 403
    expect manager.post_call(Server.people.withdraw("made-up")).status() == 404
    expect ann.send(Server.account.me()).name == "ann"
    expect manager.send(Server.people.list()).map(person => copy person.name).sorted()
      == ["Manager", "ann"]
  })
}

test "only a manager can withdraw an invitation" with scenarios {
  play(() => {
    manager = signed_in("admin")
    code = invitation_code(manager, "cy")
    withdrawing = Server.people.withdraw(id_of(manager, "cy"))
    for (other, _) in [invited("ann"), invited("tom", :technician)] {
      expect other.send(withdrawing) fails e and e.kind is :forbidden
    }

    expect anonymous().send(withdrawing) fails e and e.kind is :signed_out
    accept(code)
    expect signed_in("cy").send(Server.account.me()).name == "cy"
  })
}

test "an invitation that's accepted as it's withdrawn is one or the other" with scenarios {
  simulate(only: [], () => play(() => {
    manager = signed_in("admin")
    accepting = Server.reset.set_password(invitation_code(manager, "ann"), "a-password")
    withdrawing = Server.people.withdraw(id_of(manager, "ann"))
    statuses = tasks.all(
      () => anonymous().post_call(accepting).status(),
      () => manager.post_call(withdrawing).status(),
    )
    if statuses == (200, 409) {
      expect signed_in("ann").send(Server.account.me()).name == "ann"
    } else {
      expect statuses == (400, 200)
      expect manager.send(Server.people.list()).size == 1
    }
  }))
}

// ## When the manager who sent an invitation leaves

type Removal = disabled | demoted

fn remove(manager: TestClient, id: Str, how: Removal) {
  match how {
    :disabled => manager.send(Server.people.set_disabled(id, true))
    :demoted => manager.send(Server.people.set_role(id, :technician))
  }
}

fn restore(manager: TestClient, id: Str, how: Removal) {
  match how {
    :disabled => manager.send(Server.people.set_disabled(id, false))
    :demoted => manager.send(Server.people.set_role(id, :manager))
  }
}

test "a manager's open invitations go when they do, and don't come back" with scenarios, test_tabs {
  how = each(Removal.disabled, Removal.demoted)
  play(() => {
    (meg, (max, max_id)) = (signed_in("admin"), invited("max", :manager))
    accept(invitation_code(max, "bo"))
    (cys, dis) = (invitation_code(max, "cy", :manager), invitation_code(meg, "di"))

    remove(meg, max_id, how)
    expect accept(cys) fails e and e.kind is :invalid
    expect rows(meg.open_tab("/people")).map(row => Text(row.cut(' ').0))
      == ["bo", "di", "Manager", "max"]
    expect signed_in("bo").send(Server.account.me()).name == "bo"
    accept(dis)

    restore(meg, max_id, how)
    expect accept(cys) fails e and e.kind is :invalid
    accept(invitation_code(meg, "cy"))
    expect signed_in("cy").send(Server.account.me()).role is :astronomer
  })
}

test "an invitation belongs to whoever sent it last" with scenarios {
  play(() => {
    (meg, (max, max_id)) = (signed_in("admin"), invited("max", :manager))
    (_, _) = (invitation_code(max, "cy"), invitation_code(meg, "di"))
    (cys, dis) = (invitation_code(meg, "cy"), invitation_code(max, "di"))
    remove(meg, max_id, :disabled)
    accept(cys)
    expect accept(dis) fails e and e.kind is :invalid
  })
}

test "an invitation that's sent or accepted as its sender is removed isn't left open"
    with scenarios {
  set_time_limit(2m)
  (how, delay) = (each(Removal.disabled, Removal.demoted), each(0ms, 5ms, 200ms))
  simulate(only: [], () => play(() => {
    (meg, (max, max_id)) = (signed_in("admin"), invited("max", :manager))
    accepting = Server.reset.set_password(invitation_code(max, "bo"), "a-password")
    inviting = Server.people.invite("cy", "cy@example.com", :manager)
    (bos, maxs, _) = tasks.all(
      () => anonymous().post_call(accepting).status(),
      () => max.post_call(inviting).status(),
      () => {
        scenarios.wait(delay)
        remove(meg, max_id, how)
      },
    )
    expect bos is 200 | 400
    expect maxs == 200 or maxs == if how is :disabled { 401 } else { 403 }
    everyone = meg.send(Server.people.list())
    expect everyone.all(person => not person.is_invited)
    expect everyone.any(person => person.name == "bo") == (bos == 200)
  }))
}

// ## Names

test "nobody is renamed or invited to a name that another account has" with scenarios, test_tabs {
  is_disabled = each(false, true)
  play(() => {
    (meg, (ann, ann_id), (tom, _)) =
      (signed_in("admin"), invited("ann"), invited("tom", :technician))
    if is_disabled { meg.send(Server.people.set_disabled(ann_id, true)) }
    expect rename_to(tom, " ann ") fails e and e.message == "Someone is already named ann."

    toms = tom.open_tab("/account")
    toms.type("Your name", "Ann")
    toms.click("Change name")
    expect toms.is_visible("Someone is already named Ann.")

    (office, since) = (meg.open_tab("/people"), checkpoint())
    office.click("Invite someone")
    office.type("Their name", "ANN")
    office.type("Their email", "new@example.com")
    office.click("Invite")
    expect office.is_visible("Someone is already named ANN.")
    scenarios.wait(20s)
    expect since.outgoing_calls("MAIL").is_empty()
    expect meg.send(Server.people.list()).map(person => copy person.name).sorted()
      == ["Manager", "ann", "tom"]

    if not is_disabled {
      rename_to(ann, "Ann")
      expect ann.send(Server.account.me()).name == "Ann"
    }
  })
}

test "an invitation holds its name until it's withdrawn" with scenarios {
  play(() => {
    (meg, (tom, _)) = (signed_in("admin"), invited("tom", :technician))
    (_, _) = (invitation_code(meg, "cy"), invitation_code(meg, "cy"))
    expect rename_to(tom, "cy") fails e and e.message == "Someone is already named cy."
    meg.send(Server.people.withdraw(id_of(meg, "cy")))
    rename_to(tom, "cy")
    expect tom.send(Server.account.me()).name == "cy"
  })
}

type Way = renamed | invited | invited_again

// Tom renames himself, someone new is invited, or cy is invited under a new name.
fn give_name(way: Way, name: UserName) {
  match way {
    :renamed => rename_to(signed_in("tom"), name)
    :invited => signed_in("admin").send(Server.people.invite(name, "new@example.com", :astronomer))
    :invited_again =>
      signed_in("admin").send(Server.people.invite(name, "cy@example.com", :astronomer))
  }
}

// Each of these reads as Zoë, once capitals don't count.
table Spelling | text: Str {
  plain        | "Zo\u{eb}"
  capitals     | "ZO\u{cb}"
  two_codes    | "zoe\u{308}"
  wide         | "\u{ff3a}o\u{eb}"
}

fn typed(typing: Typing, first: Str) -> UserName {
  UserName.of(typing.text(first, "Lee")) else panic("that's short enough")
}

test "however a name is typed, and however someone gets it, only one account has it" (
  first: (Way, Typing, Spelling),
  second: (Way, Typing, Spelling),
) with scenarios {
  play(() => {
    (meg, _) = (signed_in("admin"), invited("tom", :technician))
    _ = invitation_code(meg, "cy")
    give_name(first.0, typed(first.1, first.2.text))
    expect meg.send(Server.people.list()).any(person => person.name == "{first.2.text} Lee")

    // The same way gives it to the same account again.
    if first.0 == second.0 { return give_name(second.0, typed(second.1, second.2.text)) }
    expect give_name(second.0, typed(second.1, second.2.text)) fails e
      and e.message == "Someone is already named {second.2.text} Lee."

    // A name that a reader can tell apart is still accepted, and one that can't be seen isn't.
    give_name(second.0, typed(second.1, "Zoe"))
    expect give_name(second.0, "\u{ad} \u{200e}") fails e and e.message == "Enter a name."
  })
}

test "of two people who are given one name at once, one is refused" with scenarios {
  simulate(only: [], () => play(() => {
    (meg, (tom, _)) = (signed_in("admin"), invited("tom", :technician))
    statuses = tasks.all(
      () => tom.post_call(Server.account.rename(Edit.of("tom", "Sam"))).status(),
      () => meg.post_call(Server.people.invite("sam", "sam@example.com", :astronomer)).status(),
    )
    expect statuses == (200, 400) or statuses == (400, 200)
  }))
}

test "a manager who's added at start-up is named Manager even if someone else is" with scenarios {
  play(() => {
    restart(settings: ["ADMIN_EMAIL=second@example.com"])
    second = signed_in("second")
    expect second.send(Server.people.list()).map(person => copy person.name)
      == ["Manager", "Manager"]

    // Saving the form as it is keeps the name.
    rename_to(second, "Manager")
    rename_to(second, "Max")
  })
}
