// How the screens are laid out when what people have typed is as long as it can be.
import calls { Edit }
import test_tabs { BoundingBox, BrowserTab, css }
import server/scenarios
import ./helpers/accounts { rename_to }
import ./helpers/shorthand { march }
import ./helpers/team { Team, weekday_team }
import ./main { play }
import ./nights { Request }
import ./people
import ./state { FilterName, Program, Reason, Shelf, SiteName, UserName }
import ./swaps

const scratch = "Found a hairline scratch near the edge of B while cleaning it, so I took it out and loaded R for now. Going to the optics shop."

// Fails if something else is in the way.
fn point_at_middle(tab: BrowserTab, target: Str) {
  box = tab.bounding_box(target)
  tab.point_at(target, box.width / 2.0, box.height / 2.0)
}

test "a swap's whole reason, who recorded it and its Undo stay in view" with scenarios, test_tabs {
  set_time_limit(2m)
  (reason, name) = each(
    (Text(scratch), Text("tom")),
    ("W".repeat(200), Text("tom")),
    ("W".repeat(200), "W".repeat(100)),
  )

  play(() => {
    crew = weekday_team(3)
    rename_to(crew.tom, UserName(name))
    crew.book(crew.ann, 3, "I")
    crew.follow_plan()
    crew.tom.send(Server.swaps.record_other(2, crew.id("B"), crew.id("R"), Reason(reason)))
    tab = crew.tom.open_tab("/")
    for address in ["/", "/nights/2027-03-03"] {
      tab.visit(address)
      for width in [1280, 320, 390, 900, 1920] {
        tab.resize(width, 800)
        expect tab.texts(css(".recorded li > span")) == ["{name}, 12:00", "{name}, 12:00"]
        expect tab.texts(css(".recorded small")) == ["Off the plan: {reason}"]
        aside = tab.bounding_box(css("aside"))
        expect tab.bounding_boxes(css(".recorded *")).all(box => not box.overlaps(aside))
        expect not tab.overflows_horizontally(css("html, .recorded, .recorded *"))
        if address == "/" {
          for slot in [1, 2] { point_at_middle(tab, "Undo the swap in slot {slot}") }
        }
      }
    }
  })
}

// ## Every text at its limit

table Filler | text: Str {
  one_word   | "W"
  sentences  | " Johnson and Cousins"
}

// Texts differ by how they start.
fn Filler.fill(self, start: Str, limit: Int) -> Text {
  Text("{start}{@text.repeat(limit)}".first_bytes(limit).trim())
}

// It's Wednesday the 3rd, and the wheel has five slots. Each screen has something of every kind to
// show, and the names in the log have all changed since.
fn wordy_team(filler: Filler) -> Team {
  crew = weekday_team(3)
  crew.edit_settings(it => it.name = SiteName(filler.fill("", 60)))
  crew.resize_wheel(5)
  address = "{"w".repeat(64)}@{"w".repeat(60)}.example.com"
  crew.manager.send(Server.people.invite(UserName(filler.fill("Cy", 100)), address, :astronomer))
  rename_to(crew.ann, UserName(filler.fill("Ann", 100)))
  rename_to(crew.manager, UserName(filler.fill("Meg", 100)))

  reason = Reason(filler.fill("", 200))
  crew.take_out_of_service("I", reason)
  for letter in crew.ids.keys() {
    crew.edit_filter(letter, it => {
      it.name = FilterName(filler.fill(letter, 12))
      it.shelf = Shelf(filler.fill("", 20))
    })
  }

  crew.manager.send(Server.swaps.record_other(1, crew.id("U"), crew.id("R"), reason))
  crew.manager.send(Server.swaps.undo(crew.last_swap()))
  crew.manager.send(Server.swaps.record_other(2, crew.id("B"), crew.id("R"), reason))
  rename_to(crew.manager, UserName(filler.fill("Megan", 100)))
  crew.rename_filter(filler.fill("B", 12), FilterName(filler.fill("BB", 12)))

  for (user, day) in [(copy crew.ann, 3), (copy crew.ann, 4), (copy crew.manager, 10)] {
    request = Request { ..crew.request("UBVRI"), program: Program(filler.fill("", 80)) }
    user.send(Server.nights.book(march(day), 1, request))
  }

  crew
}

// These scroll, end in an ellipsis, or reach into their margins on purpose.
const may_overflow: List<Text> = [
  "input, option, .sr-only, .sr-only *, .who, svg, svg *, .passband",
  ".table-layout, .table-toolbar *, .data-table, table, thead, thead *, tbody, tr, .table-actions",
]

// The app's own words, which fit on one line unless something has squeezed them.
const one_line =
  "button:not([role=option]), .badge, .nights a, .date, .slots small, .me small, td .status.success"

const worded = "main a, p, small, .glass, .status, .who, .muted, td:not(.numeric, .table-actions)"

// Whether that's a narrow column of broken words, by the height of two lines.
fn is_crushed(box: BoundingBox) -> Bool { box.width < 60.0 and box.height > 45.0 }

fn expect_good_layout(tab: BrowserTab) {
  boxes = "html, :is(.shell, dialog) :not({may_overflow.join(", ")}), dialog"
  for width in [320, 390, 640, 770, 900, 1090, 1280, 1920] {
    tab.resize(width, 800)

    // A text can only cover something by leaving its own box.
    expect not tab.overflows_horizontally(css(boxes))
    expect tab.bounding_boxes(css(one_line)).all(box => box.height <= 45.0)
    expect not tab.bounding_boxes(css(worded)).any(is_crushed)

    // A table scrolls sideways where its columns need more room, but long text mustn't stretch it.
    if width is 320 | 1920 {
      expect not tab.overflows_horizontally(css("html, .data-table:not(.plan)"))
    }
  }
}

test "no text covers or crushes anything, on any screen" with scenarios, test_tabs {
  set_time_limit(2m)
  filler = each(Filler.one_word, Filler.sentences)
  address = each("/", "/nights/2027-03-03", "/nights", "/plan", "/cabinet", "/log", "/people")
  play(() => {
    tab = wordy_team(filler).manager.open_tab(address)
    expect_good_layout(tab)

    // The side bar has the least room in a low window.
    tab.resize(900, 400)
    point_at_middle(tab, "Sign out")
  })
}

test "nor does any in a dialog, a form's messages or its list of filters"
    with scenarios, test_tabs {
  set_time_limit(2m)
  filler = each(Filler.one_word, Filler.sentences)
  (address, button) = each(
    ("/", "Undo the swap in slot 2"),
    ("/", "Record slot 4"),
    ("/", "Swap slot 1 off the plan"),
    ("/nights/2027-03-04", "Cancel night"),
    ("/nights/2027-03-10", "Edit"),
    ("/nights/2027-03-09", "Filters"),
    ("/nights/2027-03-09", "Book"),
  )

  play(() => {
    tab = wordy_team(filler).manager.open_tab(address)
    if button == "Book" {
      // It's warned of the filter that's out of service, and told whose night is in the way.
      tab.type("What will you observe?", filler.fill("", 80))
      tab.type("Filters", filler.fill("I", 12))
      tab.press("enter")
      tab.type("Nights in a row", "2")
    }

    tab.click(button)
    expect tab.is_visible(css("dialog, [role=option], .field-error, .form-error"))
    expect_good_layout(tab)
  })
}

test "a filter's name stays on its own pane in the drawing of the wheel" with scenarios, test_tabs {
  set_time_limit(2m)
  play(() => {
    crew = weekday_team(1, "U")
    tab = crew.tom.open_tab("/")
    var name: FilterName = "U"
    for letter in ["W", "m", "O", "0", "@", "Щ", "—"] {
      for count in [3, 12] {
        crew.rename_filter(name, FilterName(letter.repeat(count)))
        name = FilterName(letter.repeat(count))
        tab.reload()
        expect tab.bounding_box(css(".aperture text")).width <= tab.bounding_box(css(".pane")).width
      }
    }
  })
}
