import calls { Edit }
import test_tabs { BrowserTab, css }
import server/scenarios { wait }
import ./helpers/accounts { rename_to }
import ./helpers/bookings { friday_loads_for_the_weekend }
import ./helpers/screens { rows }
import ./helpers/server { restart }
import ./helpers/shorthand { march }
import ./helpers/team { Team, broadband, team, weekday_team }
import ./main { play }
import ./state { FilterName }
import ./swaps

// The observatory is in Tokyo, nine hours ahead of UTC, and the last swap is after its midnight.
fn three_swaps() -> Team {
  crew = team()
  crew.edit_settings(it => it.time_zone = "Asia/Tokyo")
  crew.book(crew.ann, 1, "B")
  crew.follow_plan()
  crew.manager.send(Server.swaps.record_other(1, crew.id("B"), crew.id("V"), "Focus run"))
  wait(7h)
  crew.tom.send(Server.swaps.record_other(1, crew.id("V"), none, "Frost"))
  crew
}

test "the log has each swap, newest first, and can be narrowed" with scenarios, test_tabs {
  play(() => {
    crew = three_swaps()
    tab = crew.bo.open_tab("/log")
    expect rows(tab) == [
      "Mar 2, 2027, 01:00 | 1 | V out | tom | Frost",
      "Mar 1, 2027, 18:00 | 1 | B out, V in | Manager | Focus run",
      "Mar 1, 2027, 18:00 | 1 | B in | tom | As planned",
    ]

    for (search, count) in [("tom", 2), ("focus", 1), ("tom frost", 1)] {
      tab.visit("/log?search={search.replace(" ", "+")}")
      expect rows(tab).size == count
    }

    of_b = Query {}.with_filter("filter", crew.id("B"), true)
    expect crew.bo.send(Server.logbook.list(of_b)).rows.map(entry => entry.number) == [2, 1]
  })
}

test "a log that's narrowed to a filter can be searched, and stays so after a reload"
    with scenarios, test_tabs {
  play(() => {
    crew = weekday_team(3)
    crew.tom.send(Server.swaps.record_other(1, crew.id("U"), crew.id("R"), "Dusty"))
    crew.tom.send(Server.swaps.record_other(2, crew.id("B"), crew.id("I"), "Dusty"))
    crew.tom.send(Server.swaps.record_other(1, crew.id("R"), crew.id("U"), "Cleaned"))
    first = "Mar 3, 2027, 12:00 | 1 | U out, R in | tom | Dusty"
    tab = crew.bo.open_tab("/log")
    tab.click(css("button", text: "Filters"))
    tab.click("R")
    expect rows(tab) == ["Mar 3, 2027, 12:00 | 1 | R out, U in | tom | Cleaned", first]

    expect exchanges_found(tab, "dusty") == ["U out, R in"]
    tab.reload()
    expect rows(tab) == [first]
  })
}

test "a search ignores capitals and accents, and a large cabinet's filters can all be picked"
    with scenarios {
  play(() => {
    crew = team()
    crew.load("B")
    crew.tom.send(Server.swaps.record_other(2, none, crew.id("V"), "Für STRÖMGREN's run"))
    for (search, total) in [("stromgren FÜR", 1), ("TOM", 2), ("tomfur", 0)] {
      expect crew.bo.send(Server.logbook.list(Query { search })).total == total
    }

    ids = List.filled_by(1499, n => n.hex(32)) + [crew.id("V")]
    filter = ids.map(id => "filter:{id}").join(",")
    expect crew.bo.send(Server.logbook.list(Query { filter })).total == 1
  })
}

test "a search finds a filter's swaps, by its name then or today" with scenarios, test_tabs {
  play(() => {
    crew = weekday_team(1)
    h_alpha = crew.tom.send(Server.cabinet.add(broadband("Hα", 656.3)))
    crew.tom.send(Server.swaps.record_other(1, crew.id("U"), h_alpha, "Trial"))
    crew.tom.send(Server.swaps.record_other(2, crew.id("B"), crew.id("R"), "Trial"))
    crew.tom.send(Server.swaps.record_other(1, h_alpha, crew.id("I"), "Trial"))
    tab = crew.bo.open_tab("/log")
    for search in ["Hα", "hα", "Hα tom"] {
      expect exchanges_found(tab, search) == ["Hα out, I in", "U out, Hα in"]
    }

    expect exchanges_found(tab, "Hα Setting") == []
    crew.rename_filter("Hα", "Halpha")
    for search in ["Hα", "Halpha"] {
      expect exchanges_found(tab, search)
        == ["Hα (now Halpha) out, I in", "U out, Hα (now Halpha) in"]
    }
  })
}

fn exchanges_found(tab: BrowserTab, search: Str) -> List<Text> {
  tab.type(css("[type=search]"), search)
  wait(1s)
  tab.texts(css("tbody span:has(> .glass)"))
}

test "a swap after midnight belongs to the night that's under way" with scenarios, test_tabs {
  play(() => {
    crew = three_swaps()
    expect crew.bo.open_tab(each("/", "/nights/2027-03-01")).texts(css(".recorded div > span"))
      == ["Slot 1: B in", "Slot 1: B out, V in", "Slot 1: V out"]
    expect crew.bo.send(Server.logbook.of_night(march(2))).is_empty()
  })
}

test "the log's second page starts where the first one ends" with scenarios {
  play(() => {
    crew = team()
    for _ in 0..14 {
      crew.load("B")
      crew.tom.send(Server.swaps.record_other(1, crew.id("B"), none, "A test"))
    }

    second = crew.bo.send(Server.logbook.list(Query { page: 2, page_size: 25 }))
    expect second.total == 28 and second.rows.map(entry => entry.number) == [3, 2, 1]
  })
}

// ## Undone swaps

test "an undone swap says who recorded it and who undid it, wherever it's shown"
    with scenarios, test_tabs {
  set_time_limit(2m)
  is_restarted = each(false, true)
  play(() => {
    crew = friday_loads_for_the_weekend()
    crew.follow_plan()
    wait(30m)
    crew.manager.send(Server.swaps.undo(crew.last_swap() - 1))
    if is_restarted { restart() }
    expect crew.wheel() == "IBV" and crew.plan() == "3:V>R"
    tab = crew.bo.open_tab("/log")
    expect rows(tab)[..2] == [
      "Mar 5, 2027, 12:00 | 1 | U out, I in | tom | As planned",
      "Mar 5, 2027, 12:00 | 3 | V out, R in | tom Undone by Manager at 12:30 | As planned",
    ]

    for address in ["/", "/nights/2027-03-05"] {
      tab.visit(address)
      expect tab.texts(css(".recorded li")) == [
        "Slot 3: V out, R in Undone by Manager at 12:30 tom, 12:00",
        "Slot 1: U out, I in tom, 12:00",
      ]
      expect tab.texts(css(".undone")) == ["Slot 3: V out, R in"]
    }
  })
}

test "an undo is shown by the observatory's clock, with its date if that's another"
    with scenarios, test_tabs {
  play(() => {
    crew = three_swaps()
    for number in [3, 2] { crew.undo(number) }
    expect crew.bo.open_tab(each("/", "/nights/2027-03-01")).texts(css(".undo-note"))
      == ["Undone by tom on Mar 2, 2027 at 01:00", "Undone by tom at 01:00"]
  })
}

test "an undo keeps the name that it was made with, and is found by that or today's"
    with scenarios {
  play(() => {
    crew = team()
    crew.load("BV")
    crew.manager.send(Server.swaps.undo(1))
    rename_to(crew.manager, "Meg")
    for search in ["Manager", "Meg", "tom meg"] {
      found = crew.bo.send(Server.logbook.list(Query { search })).rows
      expect found.map(entry => "{entry.number} {entry.undone?.name else ""}")
        == ["1 Manager (now Meg)"]
    }
  })
}

// ## Names that have changed since

test "a swap keeps the names that it was recorded with, and adds today's"
    with scenarios, test_tabs {
  set_time_limit(2m)
  play(() => {
    crew = team()
    crew.book(crew.ann, 1, "B")
    crew.follow_plan()
    rename_to(crew.tom, "Thomas")
    crew.rename_filter("V", "Old V")
    crew.rename_filter("B", "V")

    loading = "Mar 1, 2027, 09:00 | 1 | B (now V) in | tom (now Thomas) | As planned"
    tab = crew.bo.open_tab("/")
    for query in ["", "search=tom", "search=Thomas", "filter=filter:{crew.id("B")}"] {
      tab.visit("/log?{query}")
      expect rows(tab) == [loading]
    }

    for address in ["/nights/2027-03-01", "/"] {
      tab.visit(address)
      expect tab.texts(css(".recorded div > span")) == ["Slot 1: B (now V) in"]
      expect tab.texts(css(".recorded li > span")) == ["tom (now Thomas), 09:00"]
      expect tab.texts(css(".needs .glass")) == ["V"]
    }

    expect tab.name_of(css(".wheel")) == "The wheel, with slot 1: V, slot 2: empty, slot 3: empty"

    crew.tom.send(Server.swaps.record_other(1, crew.id("B"), none, "Dusty"))
    tab.visit("/log")
    expect rows(tab) == ["Mar 1, 2027, 09:00 | 1 | V out | Thomas | Dusty", loading]

    rename_to(crew.tom, "tom")
    tab.reload()
    expect rows(tab) == [
      "Mar 1, 2027, 09:00 | 1 | V out | Thomas (now tom) | Dusty",
      "Mar 1, 2027, 09:00 | 1 | B (now V) in | tom | As planned",
    ]
  })
}

// Two people and two filters each have three names to go by, and begin with the first.
table Named | names: [Str] {
  tom       | ["tom", "Thomas", "Tig"]
  manager   | ["Manager", "Meg", "Urry"]
  b         | ["B", "Blue", "B2"]
  v         | ["V", "Green", "V2"]
}

type Choice = Int where 0 <= it < 3
type Step = swap(by_manager: Bool) | rename(Named, Choice) | restart
type Steps = List<Step> where it.size <= 12

// `names` is what everything was called at the time.
data Witnessed { by: Named, removed: Named?, loaded: Named, names: Map<Named, Text> }

data History { names: Map<Named, Text> = Map(), swaps: List<Witnessed> = [] }

fn name_in(names: Map<Named, Text>, named: Named) -> Text { names.get(named) else named.names[0] }

fn History.shown(self, swap: Witnessed, named: Named) -> Text {
  (then, today) = (name_in(swap.names, named), name_in(@names, named))
  if then == today { then } else { "{then} (now {today})" }
}

// Whether that's in the name, then or today, of anyone or anything that took part.
fn History.mentions(self, swap: Witnessed, word: Str) -> Bool {
  involved = [some(swap.by), swap.removed, some(swap.loaded)].filter_map(it => it)
  involved.any(named => {
    [name_in(swap.names, named), name_in(@names, named)].any(
      name => name.lower_ascii().contains(word.lower_ascii())
    )
  })
}

// Each swap exchanges B and V in slot 1.
fn take_step(crew: Team, edit history: History, step: Step) {
  match step {
    :swap(by_manager) => {
      removed = history.swaps.last()?.loaded
      loaded: Named = if removed == Named.b { :v } else { :b }
      (user, by) = if by_manager { (crew.manager, Named.manager) } else { (crew.tom, Named.tom) }
      seen = removed.map(filter => crew.id(filter.names[0]))
      user.send(Server.swaps.record_other(1, seen, crew.id(loaded.names[0]), "A run"))
      history.swaps.push(Witnessed { by, removed, loaded, names: history.names })
    }
    :rename(named, choice) => {
      name = FilterName.of(named.names[choice]) else panic("that's short enough")
      match named {
        :tom => rename_to(crew.tom, name)
        :manager => rename_to(crew.manager, name)
        :b | :v => crew.rename_filter(name_in(history.names, named), name)
      }

      history.names[named] = name
    }
    :restart => restart()
  }
}

test "whatever is renamed, each swap is shown and found as it was witnessed" (steps: Steps)
    with scenarios, test_tabs {
  set_time_limit(2m)
  play(() => {
    crew = team()
    var history = History {}
    opening: List<Step> = [
      :swap(by_manager: false),
      :rename(:b, 1),
      :swap(by_manager: true),
      :rename(:tom, 1),
    ]
    for step in opening + steps { take_step(crew, edit history, step) }

    tab = crew.bo.open_tab("/")
    expect tab.texts(css(".recorded li > span")).map(text => Text(text.cut(',').0))
      == history.swaps.map(swap => history.shown(swap, swap.by))
    expect tab.texts(css(".recorded .glass")) == history.swaps.flat_map(swap => {
      [swap.removed, some(swap.loaded)].filter_map(
        it => it.map(named => history.shown(swap, named))
      )
    })

    // "now" is only there for the reader.
    for word in Named.all.flat_map(named => named.names.map(name => Text(name))) + ["now"] {
      expect crew.bo.send(Server.logbook.list(Query { search: word })).total
        == history.swaps.count(swap => history.mentions(swap, word))
      expect crew.bo.send(Server.logbook.list(Query { search: "TOM {word}" })).total
        == history.swaps.count(
          swap => history.mentions(swap, word) and history.mentions(swap, "tom")
        )
    }

    of_b = Query {}.with_filter("filter", crew.id("B"), true)
    expect crew.bo.send(Server.logbook.list(of_b)).total == history.swaps.size
  })
}
