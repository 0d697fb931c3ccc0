// How the screens are laid out when what people have typed is as long as it can be.
import test_tabs { BrowserTab, css }
import server/scenarios
import ./account { rename_to }
import ./main { play }
import ./state { Reason, UserName }
import ./swaps
import ./team { weekday_team }

const scratch = "Found a hairline scratch near the edge of B while cleaning it, so I took it out and loaded R for now. Going to the optics shop."

// Fails if something else is in the way.
fn point_at_middle(tab: BrowserTab, target: Str) {
  box = tab.bounding_box(target)
  tab.point_at(target, box.width / 2.0, box.height / 2.0)
}

test "a swap's whole reason, who recorded it and its Undo stay in view" with scenarios, test_tabs {
  set_time_limit(2m)
  (reason, name) = each(
    (Text(scratch), Text("tom")),
    ("W".repeat(200), Text("tom")),
    ("W".repeat(200), "W".repeat(100)),
  )

  play(() => {
    crew = weekday_team(3)
    rename_to(crew.tom, UserName(name))
    crew.book(crew.ann, 3, "I")
    crew.follow_plan()
    crew.tom.send(Server.swaps.record_other(2, crew.id("B"), crew.id("R"), Reason(reason)))
    tab = crew.tom.open_tab("/")
    for address in ["/", "/nights/2027-03-03"] {
      tab.visit(address)
      for width in [1280, 320, 390, 900, 1920] {
        tab.resize(width, 800)
        expect tab.texts(css(".recorded li > span")) == ["{name}, 12:00", "{name}, 12:00"]
        expect tab.texts(css(".recorded small")) == ["Off the plan: {reason}"]
        aside = tab.bounding_box(css("aside"))
        expect tab.bounding_boxes(css(".recorded *")).all(box => not box.overlaps(aside))
        expect not tab.overflows_horizontally(css("html, .recorded, .recorded *"))
        if address == "/" {
          for slot in [1, 2] { point_at_middle(tab, "Undo the swap in slot {slot}") }
        }
      }
    }
  })
}
