import test_tabs { css }
import server/scenarios
import ./main { play }
import ./people { invited }

pub fn broadband(name: FilterName, center: Nanometers) -> Details {
  Details { name, center, width: 100.0 }
}

test "the cabinet lists filters from the bluest to the reddest" with scenarios, test_tabs {
  play(() => {
    (tom, _) = invited("tom", :technician)
    _ = tom.send(Server.cabinet.add(broadband("R", 658.0)))
    _ = tom.send(Server.cabinet.add(broadband("B", 445.0)))
    _ = tom.send(Server.cabinet.add(broadband("r", 623.0)))
    expect tom.open_tab("/").texts(css("main li")) == ["B", "r", "R"]
  })
}

test "two filters can't have the same name" with scenarios {
  play(() => {
    (tom, _) = invited("tom", :technician)
    _ = tom.send(Server.cabinet.add(broadband("V", 551.0)))
    expect tom.send(Server.cabinet.add(broadband(" V ", 540.0))) fails e
      and e.message == "There's already a filter named V."
  })
}

test "an astronomer can't add a filter" with scenarios {
  play(() => {
    expect invited("ann").0.send(Server.cabinet.add(broadband("V", 551.0))) fails e
      and e.message == "Only the day crew can do that."
  })
}
