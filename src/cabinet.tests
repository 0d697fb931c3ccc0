import server/scenarios
import ./main { play }
import ./people { invited }
import ./swaps
import ./team { Team, team }

pub fn broadband(name: FilterName, center: Nanometers) -> Details {
  Details { name, center, width: 100.0 }
}

test "two filters can't have the same name" with scenarios {
  play(() => {
    (tom, _) = invited("tom", :technician)
    _ = tom.send(Server.cabinet.add(broadband("V", 551.0)))
    expect tom.send(Server.cabinet.add(broadband(" V ", 540.0))) fails e
      and e.message == "There's already a filter named V."
  })
}

test "a second space doesn't make a new name, since a page shows only one" with scenarios {
  play(() => {
    (tom, _) = invited("tom", :technician)
    _ = tom.send(Server.cabinet.add(broadband("O III", 500.7)))
    expect tom.send(Server.cabinet.add(broadband("O  III", 436.3))) fails e
      and e.message == "There's already a filter named O III."
  })
}

test "an astronomer can't add a filter" with scenarios {
  play(() => {
    expect invited("ann").0.send(Server.cabinet.add(broadband("V", 551.0))) fails e
      and e.message == "Only the day crew can do that."
  })
}

pub fn seen_filter(crew: Team, name: Str) -> Seen<Glass> {
  listed = crew.tom.send(Server.cabinet.list()).first_where(it => it.glass.details.name == name)
  Seen.of(listed?.glass else panic("there's no {name}"))
}

test "a standard set skips the names that are taken" with scenarios {
  play(() => {
    crew = team()
    expect crew.tom.send(Server.cabinet.add_set(:johnson)) == 0
    expect crew.tom.send(Server.cabinet.add_set(:sloan)) == 5
    expect crew.tom.send(Server.cabinet.list()).size == 10
  })
}

test "a filter that's out of service is left off the plan until it's back" with scenarios {
  play(() => {
    crew = team()
    crew.book(crew.ann, 1, "BV")
    crew.tom.send(Server.cabinet.take_out_of_service(seen_filter(crew, "B"), "Scratched"))
    expect crew.plan() == "1:->V"
    expect crew.load("B") fails e and e.message == "B is out of service."
    crew.tom.send(Server.cabinet.return_to_service(seen_filter(crew, "B")))
    expect crew.plan() == "1:->B 2:->V"
  })
}

test "a filter has to leave the wheel before it's taken out of service" with scenarios {
  play(() => {
    crew = team()
    crew.load("BV")
    expect crew.tom.send(
      Server.cabinet.take_out_of_service(seen_filter(crew, "V"), "Dusty")
    ) fails e and e.message == "V is in slot 2. Record taking it out first."
  })
}

test "a filter isn't returned to service over a fault that the technician hasn't seen"
    with scenarios {
  play(() => {
    crew = team()
    crew.tom.send(Server.cabinet.take_out_of_service(seen_filter(crew, "B"), "Dusty"))
    dusty = seen_filter(crew, "B")
    crew.manager.send(Server.cabinet.take_out_of_service(dusty, "Cracked"))
    expect crew.tom.send(Server.cabinet.return_to_service(dusty)) fails e
      and e.message.contains("changed since you saw it")
  })
}

test "only a filter that no night or swap names can be deleted" with scenarios {
  play(() => {
    crew = team()
    crew.load("B")
    crew.tom.send(Server.swaps.record_other(1, crew.id("B"), none, "Dusty"))
    crew.book(crew.ann, 1, "V")
    scenarios.wait(48h)
    for name in ["B", "V"] {
      expect crew.tom.send(Server.cabinet.delete(seen_filter(crew, name))) fails e
        and e.message == "A night or a swap names {name}. Take it out of service instead."
    }

    crew.tom.send(Server.cabinet.delete(seen_filter(crew, "U")))
    expect crew.tom.send(Server.cabinet.list()).size == 4
  })
}
