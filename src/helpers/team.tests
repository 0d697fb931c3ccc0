// The people and filters that most scenes begin with. A scene starts on Monday 2027-03-01, just
// after 09:00 UTC.
import calls { Edit, Seen }
import extra/data_table { Query }
import server/scenarios { TestClient, wait }
import ../cabinet { Details, Glass }
import ../crew_days { Marking }
import ../forecast { Move }
import ../logbook
import ../nights { Request }
import ../observatory { Settings }
import ../schedule { Chore, Standing }
import ../state { FilterId, FilterList, FilterName, Nanometers, Reason, SlotCount, Weekdays }
import ../swaps
import ./accounts { invited, signed_in }
import ./shorthand { letters, march, monday_to_friday }

// Ann and Bo are astronomers, and Tom is a technician. `ids` has each filter's id, by its letter.
pub data Team {
  manager: TestClient,
  ann: TestClient,
  bo: TestClient,
  tom: TestClient,
  ids: Map<Text, FilterId> = Map(),
}

// The wheel has three slots, all empty, and the cabinet has U, B, V, R and I.
pub fn team() -> Team {
  var team = Team {
    manager: signed_in("admin"),
    ann: invited("ann").0,
    bo: invited("bo").0,
    tom: invited("tom", :technician).0,
  }

  team.resize_wheel(3)
  bands = [
    broadband("U", 365.0),
    broadband("B", 445.0),
    broadband("V", 551.0),
    broadband("R", 658.0),
    broadband("I", 806.0),
  ]

  for band in bands {
    team.ids[band.name] = team.tom.send(Server.cabinet.add(band))
  }

  team
}

// It's noon on that day of March. The crew works Monday to Friday, and the wheel holds `filters`.
pub fn weekday_team(today: Int, filters: Str = "UBV") -> Team {
  crew = team()
  crew.work_on(monday_to_friday)
  crew.load(filters)
  wait(24h * (today - 1) + 3h)
  crew
}

// ## The cabinet

pub fn broadband(name: FilterName, center: Nanometers) -> Details {
  Details { name, center, width: 100.0 }
}

pub fn Team.id(self, name: Str) -> FilterId { @ids.get(name) else panic("there's no {name}") }

pub fn Team.letter(self, id: FilterId?) -> Text {
  @ids.keys().first_where(name => @ids.get(name) == id) else "-"
}

// The filter that has that name today.
pub fn Team.seen_filter(self, name: Str) -> Seen<Glass> {
  listed = @tom.send(Server.cabinet.list()).first_where(it => it.glass.details.name == name)
  Seen.of(listed?.glass else panic("there's no {name}"))
}

pub fn Team.edit_filter(self, name: Str, make_edit: fn(edit Details)) {
  Glass { id, details, fault: _ } = @seen_filter(name).value
  var wanted = copy details
  make_edit(edit wanted)
  _ = @tom.send(Server.cabinet.update(id, Edit.of(details, wanted)))
}

pub fn Team.rename_filter(self, from: Str, to: FilterName) {
  @edit_filter(from, it => it.name = to)
}

pub fn Team.take_out_of_service(self, name: Str, fault: Reason) {
  @tom.send(Server.cabinet.take_out_of_service(@seen_filter(name), fault))
}

pub fn Team.return_to_service(self, name: Str) {
  @tom.send(Server.cabinet.return_to_service(@seen_filter(name)))
}

pub fn Team.delete_filter(self, name: Str) { @tom.send(Server.cabinet.delete(@seen_filter(name))) }

// As in "U1 B1 V2 R1 I0".
pub fn Team.times_handled(self) -> Text {
  filters = @tom.send(Server.cabinet.list())
  filters.map(filter => "{filter.glass.details.name}{filter.times_handled}").join(" ")
}

// ## Nights

pub fn Team.request(self, filters: Str) -> Request {
  ids = letters(filters).map(letter => @id(letter))
  Request { program: "Cepheids", filters: FilterList.of(ids) else panic("that's no list") }
}

pub fn Team.book(self, astronomer: TestClient, day: Int, filters: Str) {
  astronomer.send(Server.nights.book(march(day), 1, @request(filters)))
}

pub fn Team.change(self, astronomer: TestClient, day: Int, request: Request) {
  report = astronomer.send(Server.schedule.night(march(day))) else panic("that night is free")
  _ = astronomer.send(Server.nights.update(march(day), Edit.of(report.booking.request, request)))
}

// As the manager, who may cancel anyone's.
pub fn Team.cancel(self, day: Int) {
  report = @manager.send(Server.schedule.night(march(day))) else panic("that night is free")
  @manager.send(Server.nights.cancel(Seen.of(report.booking)))
}

// Where each of that night's filters stands.
pub fn Team.standings(self, day: Int) -> List<Standing> {
  report = @bo.send(Server.schedule.night(march(day))) else panic("that night is free")
  report.needs.map(need => need.standing)
}

// ## The settings and the crew days

// The call that makes that edit to the settings as they are now.
pub fn Team.settings_call(self, make_edit: fn(edit Settings)) -> calls.ExportCall<Settings> {
  saved = @manager.send(Server.observatory.site()).settings
  var wanted = copy saved
  make_edit(edit wanted)
  Server.observatory.update(Edit.of(saved, wanted))
}

pub fn Team.edit_settings(self, make_edit: fn(edit Settings)) {
  _ = @manager.send(@settings_call(make_edit))
}

pub fn Team.resize_wheel(self, slots: SlotCount) { @edit_settings(it => it.slots = slots) }

// This and `mark` confirm whatever the manager is warned of.
pub fn Team.work_on(self, weekdays: Weekdays) {
  saved = @manager.send(Server.crew_days.list()).weekdays
  warning = @manager.send(Server.crew_days.warning_for_weekdays(weekdays))
  _ = @manager.send(Server.crew_days.set_weekdays(warning.digest, Edit.of(saved, weekdays)))
}

// With no `has_crew`, this clears those days' marks.
pub fn Team.mark(self, first: Int, last: Int, has_crew: Bool?) {
  @send_marking(Marking { first: march(first), last: march(last), has_crew })
}

pub fn Team.send_marking(self, marking: Marking) {
  warning = @manager.send(Server.crew_days.warning_for_marking(marking))
  @manager.send(Server.crew_days.mark(warning.digest, marking))
}

// ## The wheel

// As in "BV-", where a dash is an empty slot.
pub fn Team.wheel(self) -> Text {
  @tom.send(Server.schedule.board()).slots.map(slot => @letter(slot.glass?.id)).join("")
}

pub fn Team.moves(self) -> List<Move> {
  @tom.send(Server.schedule.board()).chores.map(chore => copy chore.move)
}

pub fn Team.plan(self) -> Text { @words(@tom.send(Server.schedule.board()).chores) }

// As in "2:V>R", for V out of slot 2 and R in.
pub fn Team.words(self, chores: [Chore]) -> Text {
  moves = chores.map(chore => copy chore.move)
  moves.map(move => "{move.slot}:{@letter(move.remove)}>{@letter(move.load)}").join(" ")
}

pub fn Team.follow_plan(self) {
  for move in @moves() { @tom.send(Server.swaps.record_planned(move)) }
}

// Loads an empty wheel, starting with slot 1.
pub fn Team.load(self, filters: Str) {
  for i, id in @request(filters).filters {
    @tom.send(Server.swaps.record_other(i + 1, none, id, "Setting up"))
  }
}

// Has Tom record a swap off the plan, and returns its number. A dash is an empty slot.
pub fn Team.swap(self, slot: Int, removed: Str, loaded: Str) -> Int {
  @tom.send(Server.swaps.record_other(slot, @ids.get(removed), @ids.get(loaded), "A test"))
  @last_swap()
}

pub fn Team.last_swap(self) -> Int { @tom.send(Server.logbook.list(Query {})).total }

pub fn Team.undo(self, number: Int) { @tom.send(Server.swaps.undo(number)) }
