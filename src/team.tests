// The people and filters that most scenes begin with. A scene starts on Monday 2027-03-01, just
// after 09:00 UTC.
import calls { Edit, Seen }
import test_tabs { BrowserTab, css }
import time
import extra/data_table { Query }
import server/scenarios { TestClient, wait }
import ./account { signed_in }
import ./cabinet { broadband }
import ./crew_days { Marking }
import ./forecast { Move }
import ./logbook
import ./nights { Request }
import ./observatory { Settings }
import ./people { invited }
import ./schedule { Chore }
import ./state { FilterId, FilterList, SlotCount, Weekdays }
import ./swaps

// Ann and Bo are astronomers, and Tom is a technician. Each filter's name is one letter, so a list
// of them is written as a word such as "BVR".
pub data Team {
  manager: TestClient,
  ann: TestClient,
  bo: TestClient,
  tom: TestClient,
  ids: Map<Text, FilterId> = Map(),
}

// The wheel has three slots, all empty, and the cabinet has U, B, V, R and I.
pub fn team() -> Team {
  var team = Team {
    manager: signed_in("admin"),
    ann: invited("ann").0,
    bo: invited("bo").0,
    tom: invited("tom", :technician).0,
  }

  team.resize_wheel(3)
  bands = [
    broadband("U", 365.0),
    broadband("B", 445.0),
    broadband("V", 551.0),
    broadband("R", 658.0),
    broadband("I", 806.0),
  ]

  for band in bands {
    team.ids[band.name] = team.tom.send(Server.cabinet.add(band))
  }

  team
}

// It's noon on that day of March. The crew works Monday to Friday, and the wheel holds `filters`.
pub fn weekday_team(today: Int, filters: Str = "UBV") -> Team {
  crew = team()
  crew.work_on(monday_to_friday)
  crew.load(filters)
  wait(24h * (today - 1) + 3h)
  crew
}

// It's Friday the 5th. Friday needs B, Saturday R, Sunday R and I, and Monday U.
pub fn busy_weekend() -> Team {
  crew = weekday_team(5)
  for (day, filters) in [(5, "B"), (6, "R"), (7, "RI"), (8, "U")] {
    crew.book(crew.ann, day, filters)
  }

  crew
}

// It's Monday the 1st. Thursday the 4th needs B, Friday R, and Saturday I and V.
pub fn full_weekend() -> Team {
  crew = weekday_team(1)
  for (day, filters) in [(4, "B"), (5, "R"), (6, "IV")] { crew.book(crew.ann, day, filters) }
  crew
}

pub fn march(day: Int) -> time.Date { time.Date.of(2027, 3, day) else panic("March has 31 days") }

pub fn Team.id(self, name: Str) -> FilterId { @ids.get(name) else panic("there's no {name}") }

pub fn Team.request(self, filters: Str) -> Request {
  ids = List.filled_by(filters.size, i => @id(filters[i..i + 1]))
  Request { program: "Cepheids", filters: FilterList.of(ids) else panic("that's no list") }
}

pub fn Team.book(self, astronomer: TestClient, day: Int, filters: Str) {
  astronomer.send(Server.nights.book(march(day), 1, @request(filters)))
}

pub fn Team.change(self, astronomer: TestClient, day: Int, request: Request) {
  report = astronomer.send(Server.schedule.night(march(day))) else panic("that night is free")
  _ = astronomer.send(Server.nights.update(march(day), Edit.of(report.booking.request, request)))
}

// As the manager, who may cancel anyone's.
pub fn Team.cancel(self, day: Int) {
  report = @manager.send(Server.schedule.night(march(day))) else panic("that night is free")
  @manager.send(Server.nights.cancel(Seen.of(report.booking)))
}

pub fn Team.resize_wheel(self, slots: SlotCount) {
  saved = @manager.send(Server.observatory.site()).settings
  _ = @manager.send(Server.observatory.update(Edit.of(saved, Settings { ..saved, slots })))
}

pub const monday_to_friday: Weekdays = [:monday, :tuesday, :wednesday, :thursday, :friday]

// This and `mark` confirm whatever the manager is warned of.
pub fn Team.work_on(self, weekdays: Weekdays) {
  saved = @manager.send(Server.crew_days.list()).weekdays
  warning = @manager.send(Server.crew_days.warning_for_weekdays(weekdays))
  _ = @manager.send(Server.crew_days.set_weekdays(warning.digest, Edit.of(saved, weekdays)))
}

// With no `has_crew`, this clears those days' marks.
pub fn Team.mark(self, first: Int, last: Int, has_crew: Bool?) {
  @send_marking(Marking { first: march(first), last: march(last), has_crew })
}

pub fn Team.send_marking(self, marking: Marking) {
  warning = @manager.send(Server.crew_days.warning_for_marking(marking))
  @manager.send(Server.crew_days.mark(warning.digest, marking))
}

pub fn Team.letter(self, id: FilterId?) -> Text {
  @ids.keys().first_where(name => @ids.get(name) == id) else "-"
}

// As in "BV-", where a dash is an empty slot.
pub fn Team.wheel(self) -> Text {
  @tom.send(Server.schedule.board()).slots.map(slot => @letter(slot.glass?.id)).join("")
}

pub fn Team.moves(self) -> List<Move> {
  @tom.send(Server.schedule.board()).chores.map(chore => copy chore.move)
}

pub fn Team.plan(self) -> Text { @words(@tom.send(Server.schedule.board()).chores) }

// As in "2:V>R", for V out of slot 2 and R in.
pub fn Team.words(self, chores: [Chore]) -> Text {
  moves = chores.map(chore => copy chore.move)
  moves.map(move => "{move.slot}:{@letter(move.remove)}>{@letter(move.load)}").join(" ")
}

pub fn Team.follow_plan(self) {
  for move in @moves() { @tom.send(Server.swaps.record_planned(move)) }
}

// Loads an empty wheel, starting with slot 1.
pub fn Team.load(self, filters: Str) {
  for i, id in @request(filters).filters {
    @tom.send(Server.swaps.record_other(i + 1, none, id, "Setting up"))
  }
}

// Has Tom record a swap off the plan, and returns its number. A dash is an empty slot.
pub fn Team.swap(self, slot: Int, removed: Str, loaded: Str) -> Int {
  @tom.send(Server.swaps.record_other(slot, @ids.get(removed), @ids.get(loaded), "A test"))
  @last_swap()
}

pub fn Team.last_swap(self) -> Int { @tom.send(Server.logbook.list(Query {})).total }

pub fn Team.undo(self, number: Int) { @tom.send(Server.swaps.undo(number)) }

// As in "U1 B1 V2 R1 I0".
pub fn Team.times_handled(self) -> Text {
  filters = @tom.send(Server.cabinet.list())
  filters.map(filter => "{filter.glass.details.name}{filter.times_handled}").join(" ")
}

// Gives each row of the table that's on the screen, as in "B | 445 nm".
pub fn rows(tab: BrowserTab) -> List<Text> {
  cells = tab.texts(css("tbody tr:has(td + td) > :is(td, th)"))
  cells.chunks(tab.count(css("thead th"))).map(row => row.join(" | "))
}
