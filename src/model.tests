// Takes generated steps on the server, and on a plain model that's written from NOTES.md. Besides
// what's proved, this covers ties, the dates that are shown, and that a fair booking is accepted.
import calls { Edit, Seen }
import time
import server/scenarios { TestClient, wait }
import ./cabinet { Glass }
import ./crew_days { Loss, Marking }
import ./forecast { Move }
import ./helpers/server { is_accepted, restart }
import ./helpers/shorthand { letters, march }
import ./helpers/team { Team, team }
import ./logbook
import ./main { play }
import ./nights { Miss }
import ./schedule { Chore, Report, Standing }
import ./state { MorningHour, Weekday, Weekdays }
import ./swaps

// ## The model, in which a filter is a letter and a date is a day of March

data Booked { owner: Text, filters: List<Text> }

data Recorded { day: Int, slot: Int, removed: Text?, loaded: Text?, is_undone: Bool = false }

data Model {
  today: Int = 1,
  night_ends: Int = 8,
  wheel: List<Text?>,
  nights: Map<Int, Booked> = Map(),
  faulty: Set<Text> = Set(),
  weekdays: List<Weekday> = Weekday.all,
  marks: Map<Int, Bool> = Map(),
  log: List<Recorded> = [],
}

// March 1 is a Monday.
fn Model.has_crew(self, day: Int) -> Bool {
  @marks.get(day) else @weekdays.has(Weekday.all[(day - 1).floor_mod(7)])
}

// The nights of that day's stretch that aren't over.
fn Model.stretch(self, day: Int) -> List<Int> {
  var first = day, last = day
  while not @has_crew(first) { first -= 1 }
  while not @has_crew(last + 1) { last += 1 }
  List.filled_by(last - first + 1, n => first + n).filter(night => night >= @today)
}

fn Model.listed(self, day: Int) -> Set<Text> {
  Set.of(@stretch(day).flat_map(night => @needs(night)))
}

fn Model.next_need(self, filter: Text?, from: Int) -> Int? {
  @nights.keys().filter(day => day >= from and @needs(day).any(it => it == filter)).min()
}

fn Model.needs(self, day: Int) -> List<Text> { @nights.get(day)?.filters else [] }

fn Model.coming_days(self) -> List<Int> { @nights.keys().filter(day => day >= @today).sorted() }

// Loads one filter at a time, into the first of the slots that are needed last.
fn Model.ready(edit self, day: Int) -> List<Move> {
  var moves = List<Move>()
  if not @has_crew(day) { return moves }
  for night in @stretch(day) {
    for load in @needs(night) {
      if @wheel.has(load) or @faulty.has(load) { continue }
      idle_until = @wheel.map(held => if held is none { 99 } else { @next_need(held, day) else 98 })
      index = idle_until.find(idle_until.max() else 0) else panic("a wheel has a slot")
      if idle_until[index] <= night { continue }
      moves.push(Move { slot: index + 1, remove: @wheel[index], load })
      @wheel[index] = load
    }
  }

  moves
}

// A move, the day on which what it removes is next needed, and the later night that it's for.
type Listed = (Move, Int?, Int?)

// All that's said of one night that's booked, or whose afternoon has a swap.
data Outcome {
  day: Int,
  has_crew: Bool = true,
  booked: Booked? = none,
  chores: List<Listed>,
  wheel: List<Text?>,
  standings: List<Standing> = [],
}

fn Model.plan(self) -> List<Outcome> {
  var future = copy self, loaded_on = Map<Text, Int>(), outcomes = List<Outcome>()
  for day in @today..=(@coming_days().last() else -1) {
    moves = future.ready(day)
    if moves.is_empty() and not @nights.has(day) { continue }
    for move in moves { loaded_on[move.load] = day }
    outcomes.push(Outcome {
      day,
      has_crew: @has_crew(day),
      booked: @nights.get(day),
      chores: moves.map(move => {
        night = @next_need(move.load, day)
        (copy move, @next_need(move.remove, day), if night == day { none } else { night })
      }),
      wheel: future.wheel,
      standings: @needs(day).map(filter => {
        if future.wheel.has(filter) {
          @standing(filter, loaded_on.get(filter))
        } else {
          @why_missing(filter, day)
        }
      }),
    })
  }

  outcomes
}

fn Model.standing(self, filter: Text, loaded_on: Int?) -> Standing {
  match (@wheel.find(some(filter)), loaded_on) {
    (some(index), none) => :in_slot(index + 1)
    (some(_), some(day)) => :out_and_back(march(day))
    (none, some(day)) => :due(march(day))
    (none, none) => panic("it got into the wheel somehow")
  }
}

fn Model.why_missing(self, filter: Text, day: Int) -> Standing {
  if @faulty.has(filter) { return :out_of_service }
  if @has_crew(@stretch(day)[0]) { :no_room } else { :no_crew }
}

fn Model.swap_count(self) -> Int { @plan().sum(outcome => outcome.chores.size) }

fn Model.gets(self, day: Int, filter: Text) -> Bool {
  @plan().any(outcome => outcome.day == day and outcome.wheel.has(filter))
}

// Whether the stretch of each of `days` fits in `after`, or else has no new filter.
fn Model.has_room(self, after: Model, days: [Int]) -> Bool {
  days.all(day => {
    after.listed(day).size <= @wheel.size
      or after.listed(day).all(filter => @listed(day).has(filter))
  })
}

fn Model.lost(self, after: Model, day: Int) -> List<Text> {
  @needs(day).filter(filter => @gets(day, filter) and not after.gets(day, filter))
}

fn Model.mended(self) -> Model { Model { ..self, faulty: Set() } }

fn Model.losses(self, after: Model) -> List<Loss> {
  all = @coming_days().map(day => {
    filters = @lost(after, day)
    once_in_service = @mended().lost(after.mended(), day).filter(it => not filters.has(it))
    Loss { date: march(day), filters, once_in_service }
  })

  all.filter(loss => loss != Loss { date: loss.date })
}

fn Model.record(edit self, slot: Int, loaded: Text?) {
  @log.push(Recorded { day: @today, slot, removed: @wheel[slot - 1], loaded })
  @wheel[slot - 1] = loaded
}

fn Model.has_undo(self, index: Int) -> Bool {
  @log[index].day == @today
    and @log.find_last_where(it => it.slot == @log[index].slot and not it.is_undone) == index
}

// The wheel as it would be if the undone swaps had never been recorded.
fn Model.replayed(self) -> List<Text?> {
  List.filled_by(@wheel.size, index => {
    @log.last_where(it => it.slot == index + 1 and not it.is_undone)?.loaded
  })
}

fn Model.times_handled(self, filter: Text) -> Int {
  @log.count(it => not it.is_undone and (it.removed == filter or it.loaded == filter))
}

// ## Reading the server

fn listed(crew: Team, chores: [Chore]) -> List<Listed> {
  chores.map(chore => {
    move = Move {
      slot: chore.move.slot,
      remove: chore.move.remove.map(id => crew.letter(id)),
      load: crew.letter(chore.move.load),
    }

    (move, chore.removed_until?.day, chore.later_night?.day)
  })
}

fn names(wheel: [Glass?]) -> List<Text?> {
  wheel.map(held => held.map(glass => Text(glass.details.name)))
}

fn outcome_of(crew: Team, report: Report) -> Outcome {
  Outcome {
    day: report.booking.date.day,
    has_crew: report.has_crew,
    booked: Booked {
      owner: report.astronomer,
      filters: report.needs.map(need => Text(need.glass.details.name)),
    },
    chores: listed(crew, report.chores),
    wheel: names(report.wheel),
    standings: report.needs.map(need => need.standing),
  }
}

fn expect_to_agree(crew: Team, model: Model) {
  plan = crew.ann.send(Server.schedule.plan())
  free = plan.free.map(it => Outcome {
    day: it.date.day,
    chores: listed(crew, it.chores),
    wheel: names(it.wheel),
  })

  expect (plan.reports.map(report => outcome_of(crew, report)) + free).sorted_by(it => it.day)
    == model.plan()

  board = crew.tom.send(Server.schedule.board())
  expect names(board.slots.map(slot => copy slot.glass)) == model.wheel
  expect board.slots.map(slot => slot.next_needed)
    == model.wheel.map(held => model.next_need(held, model.today).map(march))
  expect listed(crew, board.chores)
    == (model.plan().first_where(it => it.day == model.today)?.chores else [])
  expect board.has_crew == model.has_crew(model.today)
  expect time.days_between(board.date, board.next_crew_day) == model.stretch(model.today).size

  expect crew.times_handled()
    == letters("UBVRI").map(filter => "{filter}{model.times_handled(filter)}").join(" ")
  var tonights = List<(Int, Bool, Bool)>()
  for index, it in model.log {
    if it.day == model.today {
      tonights.push((index + 1, it.is_undone, model.has_undo(index)))
    }
  }

  entries = crew.tom.send(Server.logbook.of_night(board.date))
  expect entries.map(it => (it.number, it.undone is not none, it.may_undo)) == tonights
}

// ## The steps

type Who = ann | bo
type Ahead = Int where -1 <= it <= 5
type Back = Int where 0 <= it <= 3  // how many swaps before the latest
type Band = Int where 0 <= it < 5
type Bands = (Band, Band?, Band?, Band?)
type Length = Int where 1 <= it <= 3
type Slot = Int where 1 <= it <= 4

type Step =
  | book(Who, Ahead, Length, Bands)
  | change(Who, Ahead, Bands)
  | cancel(Who, Ahead)
  | do_listed(Slot)
  | swap(Slot, Band?)
  | swap_having_seen(Slot, Band?)
  | undo(Back)
  | toggle_service(Band)
  | resize(Slot)
  | end_nights_at(MorningHour)
  | toggle_weekday(Weekday)
  | mark(Ahead, Length, Bool?)
  | next_day
  | restart

type Steps = List<Step> where it.size <= 20

fn letter_of(band: Band) -> Text { "UBVRI"[band..band + 1] }

fn word_of(bands: Bands) -> Text {
  chosen = [some(bands.0), bands.1, bands.2, bands.3].filter_map(band => band)
  Set.of(chosen).map(band => letter_of(band)).join("")
}

fn client(crew: Team, who: Who) -> TestClient {
  if who is :ann { crew.ann } else { crew.bo }
}

// Sends the call, and returns `is_fair` once it has seen that the server agrees.
fn accepts_if<T: Owned>(user: TestClient, call: calls.ExportCall<T>, is_fair: Bool) -> Bool {
  expect is_accepted(user, call, refusals: [400, 403]) == is_fair
  is_fair
}

fn book(crew: Team, edit model: Model, who: Who, first: Int, length: Length, word: Str) {
  days = List.filled_by(length, n => first + n)
  var after = copy model
  for day in days {
    after.nights[day] = Booked { owner: who.name, filters: letters(word) }
  }

  is_free = word.size <= model.wheel.size
    and days.all(day => day >= model.today and not model.nights.has(day))
  if is_free { expect_form_to_agree(crew, model, after, days, word) }
  call = Server.nights.book(march(first), length, crew.request(word))
  if accepts_if(client(crew, who), call, is_free and model.has_room(after, days)) { model = after }
}

fn expect_form_to_agree(crew: Team, model: Model, after: Model, days: [Int], word: Str) {
  (first, ids) = (march(days[0]), crew.request(word).filters)
  length = nights.RunLength.of(days.size) else panic("that's a short run")
  expect crew.ann.send(Server.nights.added_swaps(first, ids, length: length))
    == after.swap_count() - model.swap_count()

  var misses = List<Miss>()
  for filter in letters(word) {
    for why in [Standing.no_crew, :no_room] {
      short =
        days.filter(day => not after.gets(day, filter) and after.why_missing(filter, day) == why)
      if not short.is_empty() {
        misses.push(Miss {
          id: crew.id(filter),
          lacks_crew: why is :no_crew,
          dates: short.map(march),
        })
      }
    }
  }

  expect crew.ann.send(Server.nights.missed_filters(first, ids, length)) == misses
}

// With no `word`, this cancels the night.
fn change(crew: Team, edit model: Model, who: Who, day: Int, word: Text?) {
  booking = crew.tom.send(Server.schedule.night(march(day)))?.booking
  expect (booking is not none) == model.nights.has(day)
  seen = booking else return
  may_change = day >= model.today and model.nights.get(day)?.owner == who.name
  if word is some(filters) {
    call = Server.nights.update(march(day), Edit.of(seen.request, crew.request(filters)))
    var after = copy model
    after.nights[day] = Booked { owner: who.name, filters: letters(filters) }
    is_fair = may_change and filters.size <= model.wheel.size and model.has_room(after, [day])
    if accepts_if(client(crew, who), call, is_fair) { model = after }
  } else if accepts_if(client(crew, who), Server.nights.cancel(Seen.of(seen)), may_change) {
    _ = model.nights.swap_remove(day)
  }
}

fn swap(crew: Team, edit model: Model, slot: Slot, seen: Text?, load: Text?) {
  can_load = if load is some(it) {
    not model.wheel.has(it) and not model.faulty.has(it)
  } else {
    seen is not none
  }

  is_fair = slot <= model.wheel.size and model.wheel[slot - 1] == seen and can_load
  call = Server.swaps.record_other(
    slot,
    seen.map(it => crew.id(it)),
    load.map(it => crew.id(it)),
    "A test",
  )
  if accepts_if(crew.tom, call, is_fair) { model.record(slot, load) }
}

fn undo(crew: Team, edit model: Model, index: Int) {
  Recorded { slot, removed, .. } = copy model.log[index]
  can_go_back = removed is none
    or (slot <= model.wheel.size
      and not model.wheel.has(removed)
      and not model.faulty.any(it => it == removed))
  if accepts_if(crew.manager, Server.swaps.undo(index + 1), model.has_undo(index) and can_go_back) {
    model.log[index].is_undone = true
    model.wheel = model.replayed()
  }
}

fn toggle_service(crew: Team, edit model: Model, filter: Text) {
  if model.faulty.has(filter) {
    crew.return_to_service(filter)
    _ = model.faulty.swap_remove(filter)
    return
  }

  call = Server.cabinet.take_out_of_service(crew.seen_filter(filter), "Dusty")
  if accepts_if(crew.tom, call, not model.wheel.has(filter)) { _ = model.faulty.add(filter) }
}

fn resize(crew: Team, edit model: Model, slots: Slot) {
  loses_nothing = model.wheel[min(slots, model.wheel.size)..].all(held => held is none)
  fits =
    slots >= model.wheel.size or model.coming_days().all(day => model.listed(day).size <= slots)
  is_fair = loses_nothing and fits
  if accepts_if(crew.manager, crew.settings_call(it => it.slots = slots), is_fair) {
    model.wheel = List.filled_by(slots, index => model.wheel.get(index) else none)
  }
}

// Every step is taken just after 09:00, so with a later hour than that it's still last night.
fn end_nights_at(crew: Team, edit model: Model, night_ends: MorningHour) {
  date = if model.night_ends > 9 { model.today + 1 } else { model.today }
  today = if night_ends > 9 { date - 1 } else { date }
  is_fair = today == model.today or not model.nights.has(date - 1)
  if accepts_if(crew.manager, crew.settings_call(it => it.night_ends = night_ends), is_fair) {
    (model.today, model.night_ends) = (today, night_ends)
  }
}

fn toggle_weekday(crew: Team, edit model: Model, weekday: Weekday) {
  chosen = Weekday.all.filter(it => model.weekdays.has(it) != (it == weekday))
  weekdays = Weekdays.of(chosen) else return
  after = Model { ..model, weekdays }
  warning = crew.manager.send(Server.crew_days.warning_for_weekdays(weekdays))
  expect warning.losses == model.losses(after)

  change = Edit.of(crew.ann.send(Server.crew_days.list()).weekdays, weekdays)
  if not accepts_if(
    crew.manager,
    Server.crew_days.set_weekdays(none, change),
    warning.losses.is_empty(),
  ) {
    _ = crew.manager.send(Server.crew_days.set_weekdays(warning.digest, change))
  }

  model = after
}

fn mark(crew: Team, edit model: Model, first: Int, length: Length, has_crew: Bool?) {
  marking = Marking { first: march(first), last: march(first + length - 1), has_crew }
  if not accepts_if(
    crew.manager,
    Server.crew_days.warning_for_marking(marking),
    first >= model.today,
  ) {
    return
  }

  var after = copy model
  for day in first..first + length {
    if has_crew is some(it) { after.marks[day] = it } else { _ = after.marks.swap_remove(day) }
  }

  warning = crew.manager.send(Server.crew_days.warning_for_marking(marking))
  expect warning.losses == model.losses(after)
  if not accepts_if(crew.manager, Server.crew_days.mark(none, marking), warning.losses.is_empty()) {
    crew.manager.send(Server.crew_days.mark(warning.digest, marking))
  }

  model = after
}

fn take_step(crew: Team, edit model: Model, step: Step) {
  match step {
    :book(who, ahead, length, bands) =>
      book(crew, edit model, who, model.today + ahead, length, word_of(bands))
    :change(who, ahead, bands) => change(crew, edit model, who, model.today + ahead, word_of(bands))
    :cancel(who, ahead) => change(crew, edit model, who, model.today + ahead, none)
    :do_listed(slot) => if crew.moves().first_where(move => move.slot == slot) is some(move) {
      crew.tom.send(Server.swaps.record_planned(move))
      model.record(slot, crew.letter(move.load))
    }
    :swap(slot, load) =>
      swap(crew, edit model, slot, copy (model.wheel.get(slot - 1) else none), load.map(letter_of))
    :swap_having_seen(slot, seen) => swap(crew, edit model, slot, seen.map(letter_of), none)
    :undo(back) => undo(crew, edit model, max(0, model.log.size - 1 - back))
    :toggle_service(band) => toggle_service(crew, edit model, letter_of(band))
    :resize(slots) => resize(crew, edit model, slots)
    :end_nights_at(hour) => end_nights_at(crew, edit model, hour)
    :toggle_weekday(weekday) => toggle_weekday(crew, edit model, weekday)
    :mark(ahead, length, has_crew) => mark(crew, edit model, model.today + ahead, length, has_crew)
    :next_day => {
      wait(24h)
      model.today += 1
    }
    :restart => restart()
  }
}

// It begins with a busy week, so that even a few steps have a plan to upset.
const opening: List<Step> = [
  :book(:ann, 0, 1, (3, none, none, none)),
  :next_day,
  :book(:ann, 0, 1, (3, 4, none, none)),
  :book(:bo, 1, 1, (0, 1, none, none)),
  :book(:ann, 3, 1, (2, 4, 3, none)),
]

fn compare(steps: [Step]) {
  play(() => {
    crew = team()
    crew.load("BV")
    var model = Model { wheel: [none, none, none] }
    model.record(1, "B")
    model.record(2, "V")
    for step in opening + steps {
      take_step(crew, edit model, step)
      expect_to_agree(crew, model)
    }
  })
}

test "the server agrees with a plain model" (steps: Steps) with scenarios {
  set_time_limit(2m)
  compare(steps)
}

test "the server agrees with it when the busy week has days off" (is_off: [Bool; 6], steps: Steps)
    with scenarios {
  set_time_limit(2m)
  var days_off = List<Step>()
  for ahead in 0..6 {
    if is_off[ahead] { days_off.push(:mark(ahead, 1, false)) }
  }

  compare(days_off + steps)
}

type CrewChange = toggle_weekday(Weekday) | mark(Ahead, Length, Bool?)
type CrewChanges = List<CrewChange> where 1 <= it.size <= 5

test "the server agrees with it when crew days change while filters are out of service" (
  free_nights: [Bands; 3],
  faulty: (Band, Band?),
  changes: CrewChanges,
) with scenarios {
  set_time_limit(2m)
  var steps: List<Step> = [:toggle_service(faulty.0)]
  if faulty.1 is some(band) { steps.push(:toggle_service(band)) }
  for i, ahead in [Ahead(2), 4, 5] { steps.push(:book(:bo, ahead, 1, free_nights[i])) }
  for it in changes {
    steps.push(match it {
      :toggle_weekday(weekday) => :toggle_weekday(weekday)
      :mark(ahead, length, has_crew) => :mark(ahead, length, has_crew)
    })
  }

  compare(steps)
}

type Round = (Slot, Band?, Step?, Back)
type Rounds = List<Round> where it.size <= 8

test "the server agrees with it when most steps are swaps and undos" (rounds: Rounds)
    with scenarios {
  set_time_limit(2m)
  var steps: List<Step> = [:do_listed(2), :do_listed(3)]
  for (slot, load, between, back) in rounds {
    steps.push(:swap(slot, load))
    if between is some(step) { steps.push(step) }
    steps.push(:undo(back))
  }

  compare(steps)
}
