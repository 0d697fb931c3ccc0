import server/scenarios { TestClient }
import ./helpers/accounts { invited, signed_in }
import ./helpers/team { broadband, team }
import ./helpers/typing { Typing }
import ./main { play }
import ./swaps

test "two filters can't have the same name" with scenarios {
  play(() => {
    (tom, _) = invited("tom", :technician)
    _ = tom.send(Server.cabinet.add(broadband("V", 551.0)))
    expect tom.send(Server.cabinet.add(broadband(" V ", 540.0))) fails e
      and e.message == "There's already a filter named V."
  })
}

test "a second space doesn't make a new name, since a page shows only one" with scenarios {
  play(() => {
    (tom, _) = invited("tom", :technician)
    _ = tom.send(Server.cabinet.add(broadband("O III", 500.7)))
    expect tom.send(Server.cabinet.add(broadband("O  III", 436.3))) fails e
      and e.message == "There's already a filter named O III."
  })
}

test "an astronomer can't add a filter" with scenarios {
  play(() => {
    expect invited("ann").0.send(Server.cabinet.add(broadband("V", 551.0))) fails e
      and e.message == "Only the day crew can do that."
  })
}

test "a standard set skips the names that are taken" with scenarios {
  play(() => {
    crew = team()
    expect crew.tom.send(Server.cabinet.add_set(:johnson)) == 0
    expect crew.tom.send(Server.cabinet.add_set(:sloan)) == 5
    expect crew.tom.send(Server.cabinet.list()).size == 10
  })
}

test "a filter that's out of service is left off the plan until it's back" with scenarios {
  play(() => {
    crew = team()
    crew.book(crew.ann, 1, "BV")
    crew.take_out_of_service("B", "Scratched")
    expect crew.plan() == "1:->V"
    expect crew.load("B") fails e and e.message == "B is out of service."
    crew.return_to_service("B")
    expect crew.plan() == "1:->B 2:->V"
  })
}

test "a filter has to leave the wheel before it's taken out of service" with scenarios {
  play(() => {
    crew = team()
    crew.load("BV")
    expect crew.take_out_of_service("V", "Dusty") fails e
      and e.message == "V is in slot 2. Record taking it out first."
  })
}

test "a filter isn't returned to service over a fault that the technician hasn't seen"
    with scenarios {
  play(() => {
    crew = team()
    crew.take_out_of_service("B", "Dusty")
    dusty = crew.seen_filter("B")
    crew.manager.send(Server.cabinet.take_out_of_service(dusty, "Cracked"))
    expect crew.tom.send(Server.cabinet.return_to_service(dusty)) fails e
      and e.message.contains("changed since you saw it")
  })
}

test "only a filter that no night or swap names can be deleted" with scenarios {
  play(() => {
    crew = team()
    crew.load("B")
    crew.tom.send(Server.swaps.record_other(1, crew.id("B"), none, "Dusty"))
    crew.book(crew.ann, 1, "V")
    scenarios.wait(48h)
    for name in ["B", "V"] {
      expect crew.delete_filter(name) fails e
        and e.message == "A night or a swap names {name}. Take it out of service instead."
    }

    crew.delete_filter("U")
    expect crew.tom.send(Server.cabinet.list()).size == 4
  })
}

// ## Names that look the same

fn typed(typing: Typing, first: Str, second: Str) -> Details {
  broadband(FilterName.of(typing.text(first, second)) else panic("that's short enough"), 500.0)
}

fn names_in_cabinet(manager: TestClient) -> List<Text> {
  manager.send(Server.cabinet.list()).map(listed => Text(listed.glass.details.name)).sorted()
}

test "however a name is typed, and however a filter gets it, only one filter has it" (
  first: Typing,
  second: Typing,
) with scenarios {
  play(() => {
    manager = signed_in("admin")
    _ = manager.send(Server.cabinet.add(typed(first, "O", "III")))
    refusal = "There's already a filter named O III."
    expect manager.send(Server.cabinet.add(typed(second, "O", "III"))) fails e
      and e.message == refusal

    other = broadband("O II", 372.7)
    id = manager.send(Server.cabinet.add(other))
    expect manager.send(
      Server.cabinet.update(id, Edit.of(other, typed(second, "O", "III")))
    ) fails e and e.message == refusal

    // A name that a reader can tell apart is still accepted.
    _ = manager.send(Server.cabinet.update(id, Edit.of(other, typed(second, "o", "III"))))
    _ = manager.send(Server.cabinet.add_set(:narrowband))
    expect names_in_cabinet(manager) == ["Hα", "Hβ", "O III", "S II", "o III"]
  })
}

test "a letter that has two codes is one letter, and an invisible name is none" with scenarios {
  play(() => {
    manager = signed_in("admin")
    twins: List<(FilterName, FilterName)> = [
      ("3.6 \u{b5}m", "3.6 \u{3bc}m"),
      ("5007 \u{212b}", "5007 \u{c5}"),
      ("Stro\u{308}mgren", "Str\u{f6}mgren"),
    ]

    for (name, twin) in twins {
      _ = manager.send(Server.cabinet.add(broadband(name, 500.0)))
      expect manager.send(Server.cabinet.add(broadband(twin, 500.0))) fails e and e.kind is :invalid
    }

    expect manager.send(Server.cabinet.add(broadband("\u{ad} \u{200e}", 500.0))) fails e
      and e.message == "Enter a name."
  })
}

test "two names that were saved looking the same can each be kept, or changed to a free one" {
  var db = state.sample()
  db.filters.put("v", state.filter_named("O III"))
  db.filters.put("b", state.filter_named("O  III"))
  expect checked_label(db, "b", broadband("O  III", 436.0)).name == "O  III"
  expect checked_label(db, "b", broadband("O  III 436", 436.3)).name == "O III 436"
  expect checked_label(db, "b", broadband("O III", 436.3)) fails _
}
