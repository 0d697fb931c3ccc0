// Typing in the Filters field, of the booking form and of "Edit your night".
import test_tabs { BrowserTab, css }
import server/scenarios
import ./cabinet
import ./helpers/shorthand { march }
import ./helpers/team { Team, broadband, team, weekday_team }
import ./main { play }
import ./schedule
import ./state { FilterName, Nanometers }

const unpicked = "Choose a filter or clear the text."

// The wheel has five slots, and the cabinet has all three standard sets.
fn stocked_team(wheel: Str) -> Team {
  crew = team()
  crew.resize_wheel(5)
  _ = crew.tom.send(Server.cabinet.add_set(:sloan))
  _ = crew.tom.send(Server.cabinet.add_set(:narrowband))
  crew.load(wheel)
  crew
}

fn booking_form(crew: Team, day: Int) -> BrowserTab {
  tab = crew.ann.open_tab("/nights/{march(day)}")
  tab.type("What will you observe?", "Cepheids")
  tab
}

// Her Tuesday lists only V.
fn edit_dialog(crew: Team) -> BrowserTab {
  crew.book(crew.ann, 2, "V")
  tab = crew.ann.open_tab("/nights/2027-03-02")
  tab.click("Edit")
  tab
}

fn enter(tab: BrowserTab, text: Str) {
  tab.type("Filters", text)
  tab.press("enter")
}

fn chosen(tab: BrowserTab) -> List<Text> {
  tab.texts(css(".chip")).map(text => Text(text.strip_suffix(" ×") else panic("a chip has its ×")))
}

// A free night lists none.
fn saved(crew: Team, day: Int) -> List<Text> {
  needs = crew.bo.send(Server.schedule.night(march(day)))?.needs else []
  needs.map(need => Text(need.glass.details.name))
}

// ## A filter that's typed and not picked

test "a night isn't booked while a filter is typed and not picked" with scenarios, test_tabs {
  play(() => {
    crew = stocked_team("V")
    tab = booking_form(crew, 2)
    enter(tab, "V")
    enter(tab, "Ha")
    expect saved(crew, 2) == [] and tab.is_visible(unpicked)
    tab.click("Book")
    expect saved(crew, 2) == [] and tab.is_visible(unpicked)
    expect tab.value("What will you observe?") == "Cepheids"
    expect chosen(tab) == ["V"] and tab.value("Filters") == "Ha"

    tab.type("Filters", "")
    tab.click(css("[role=option] .glass", text: "Hα"))
    tab.click("Book")
    expect tab.texts(css(".needs li")) == ["V In slot 1", "Hα Goes in Tue, Mar 2"]
  })
}

test "an edit isn't saved while a filter is typed and not picked" with scenarios, test_tabs {
  play(() => {
    crew = stocked_team("V")
    tab = edit_dialog(crew)
    tab.type("Filters", "R")
    tab.press("tab")
    tab.click("Save")
    expect tab.is_visible("Edit your night") and tab.is_visible(unpicked)
    expect saved(crew, 2) == ["V"]

    enter(tab, "OIII")
    expect tab.is_visible("Edit your night") and tab.is_visible(unpicked)
    expect saved(crew, 2) == ["V"]
  })
}

table Typed   | text: Str {
  whole_name  | "R"
  part        | "H"
  no_match    | "Ha"
  with_spaces | " OIII "
  spaces      | "  "
  nothing     | ""
}

type Key = enter | tab | escape | down | backspace
type Action = fill(Typed) | paste(Typed) | press(Key) | click_option | remove_chip | click_button
type Actions = List<Action> where it.size <= 4

fn act(tab: BrowserTab, action: Action, button: Str) {
  match action {
    :fill(typed) => tab.type("Filters", typed.text)
    :paste(typed) => tab.paste("Filters", typed.text)
    :press(key) => tab.press_in("Filters", key.name)
    :click_option => if tab.texts(css("[role=option] .glass")).last() is some(name) {
      tab.click(css("[role=option] .glass", text: name))
    }
    :remove_chip => if chosen(tab).last() is some(name) { tab.click("Remove: {name}") }
    :click_button => tab.click(button)
  }
}

test "whatever is done in the field, the form saves all that it shows or nothing" (
  is_edit: Bool,
  first: Typed,
  actions: Actions,
) with scenarios, test_tabs {
  set_time_limit(2m)
  play(() => {
    crew = stocked_team("V")
    tab = if is_edit { edit_dialog(crew) } else { booking_form(crew, 2) }
    if not is_edit { enter(tab, "V") }
    enter(tab, "B")
    at_first = saved(crew, 2)
    for action in [Action.fill(first)] + actions + [Action.click_button] {
      (text, chips) = (tab.value("Filters"), chosen(tab))
      act(tab, action, if is_edit { "Save" } else { "Book" })
      is_closed = tab.count(css("main form")) == 0
      if is_closed and action is not :press(:escape) {
        expect text.is_blank() and saved(crew, 2) == chips
        return
      }

      expect saved(crew, 2) == at_first
      if is_closed { return }
      if action is :click_button {
        expect if text.is_blank() { not 1 <= chips.size <= 5 } else { tab.is_visible(unpicked) }
        expect tab.value("Filters") == text and chosen(tab) == chips
        expect tab.value("What will you observe?") == "Cepheids"
      }
    }
  })
}

// ## A filter's whole name

test "typing each filter's name books just those filters" with scenarios, test_tabs {
  play(() => {
    crew = stocked_team("UBVRI")
    tab = booking_form(crew, 1)
    for name in ["B", "V", "R", "I"] { enter(tab, name) }
    tab.click("Book")
    expect saved(crew, 1) == ["B", "V", "R", "I"] and tab.is_visible("Filters in place")
    tab.visit("/")
    expect tab.is_visible("There's nothing to swap. The wheel is ready for tonight.")
  })
}

test "typing a filter's name adds that filter to a night that's edited" with scenarios, test_tabs {
  play(() => {
    crew = stocked_team("V")
    tab = edit_dialog(crew)
    enter(tab, "R")
    tab.click("Save")
    expect saved(crew, 2) == ["V", "R"]
  })
}

test "capitals count in a whole name, and typing one again picks no other"
    with scenarios, test_tabs {
  play(() => {
    crew = stocked_team("V")
    _ = crew.tom.send(Server.cabinet.add(broadband("r", 620.0)))
    tab = booking_form(crew, 2)
    for _ in 0..2 {
      enter(tab, "R")
      expect chosen(tab) == ["R"] and saved(crew, 2) == []
    }

    for text in ["r", "U", "III"] { enter(tab, text) }
    expect chosen(tab) == ["R", "r", "U", "O III"]
  })
}

test "a chosen filter's name is only offered as chosen, and spaces don't stop a booking"
    with scenarios, test_tabs {
  play(() => {
    tab = booking_form(weekday_team(1), 2)
    enter(tab, "V")
    tab.type("Filters", " V ")
    expect tab.texts(css("[role=option]")) == ["V is already chosen"]
    tab.press("enter")
    expect tab.value("Filters") == "" and chosen(tab) == ["V"]

    tab.type("Filters", "  ")
    tab.click("Book")
    expect tab.texts(css(".needs li")) == ["V In slot 3"]
  })
}

test "the arrow keys and the pointer still reach the other matches" with scenarios, test_tabs {
  play(() => {
    tab = booking_form(stocked_team("V"), 2)
    tab.type("Filters", "I")
    expect tab.texts(css("[role=option] .glass")) == ["I", "O III", "S II", "i′"]
    for key in ["down", "down", "enter"] { tab.press(key) }
    enter(tab, "I")
    tab.type("Filters", "I")
    for key in ["down", "enter"] { tab.press(key) }
    tab.type("Filters", "I")
    tab.click(css("[role=option] .glass", text: "i′"))
    expect chosen(tab) == ["S II", "I", "O III", "i′"]
  })
}

// With so few letters, one name is often part of another. A keyboard has either of two codes for µ.
table Letter | saved: Str | typed: Str {
  small      | "r"        | "r"
  capital    | "R"        | "R"
  accented   | "ŕ"        | "ŕ"
  micro      | "\u{b5}"   | "\u{3bc}"
}

type Word = List<Letter> where 1 <= it.size <= 2
type Name = (Word, Word?)
type Names = List<Name> where 1 <= it.size <= 6

const wavelengths: List<Nanometers> = [700.0, 600.0, 500.0, 400.0, 300.0, 200.0]

fn spelled(name: Name, letter: fn(Letter) -> Text, gap: Str) -> Text {
  words = [some(copy name.0), copy name.1].filter_map(word => copy word)
  words.map(word => word.map(letter).join("")).join(gap)
}

test "whatever the cabinet has, a whole name and Enter leave that filter chosen, and add no other" (
  names: Names,
  is_untidy: Bool,
) with scenarios, test_tabs {
  set_time_limit(2m)
  play(() => {
    crew = team()
    var typings = Map<Text, Text>()
    for name in names {
      saved_name = spelled(name, letter => letter.saved, " ")
      untidy = " {spelled(name, letter => letter.typed, "  ")} "
      typings[saved_name] = if is_untidy { untidy } else { saved_name }
    }

    // The later a name is typed, the sooner the cabinet lists it.
    for i, name in typings.keys() {
      if name == "R" { continue }
      details = broadband(FilterName.of(name) else panic("that's short"), wavelengths[i])
      _ = crew.tom.send(Server.cabinet.add(details))
    }

    tab = booking_form(crew, 2)
    for i, typed in typings.values() {
      for _ in 0..2 {
        enter(tab, typed)
        expect chosen(tab) == typings.keys()[..i + 1]
      }
    }

    expect saved(crew, 2) == []
  })
}
