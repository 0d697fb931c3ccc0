import test_tabs { css }
import server/scenarios
import ./cabinet { seen_filter }
import ./main { play }
import ./team { rows, team }

test "the plan shows what each slot will hold on each night" with scenarios, test_tabs {
  play(() => {
    crew = team()
    tab = crew.ann.open_tab("/plan")
    expect tab.is_visible("No coming night has been booked.")

    crew.load("B")
    crew.tom.send(Server.cabinet.take_out_of_service(seen_filter(crew, "U"), "Cracked"))
    crew.book(crew.ann, 1, "BV")
    crew.book(crew.bo, 2, "RI")
    crew.book(crew.bo, 4, "BU")
    crew.book(crew.ann, 5, "VI")
    crew.book(crew.ann, 6, "V")
    tab.reload()
    expect rows(tab) == [
      "Mon, Mar 1 | B | V goes in | Empty | You | 1",
      "Tue, Mar 2 | B unused | I goes in | R goes in | bo | 2",
      "Thu, Mar 4 | B | I unused | R unused | bo Lacks U | 0",
      "Fri, Mar 5 | V goes in | I | R unused | You | 1",
      "Sat, Mar 6 | V | I unused | R unused | You | 0",
    ]
    expect tab.texts(css(".stats dd")) == ["5", "4", "2", "1"]
  })
}
