// Takes generated steps on the server, and on a plain model that's written from NOTES.md. Besides
// what's proved, this covers ties, the dates that are shown, and that a fair booking is accepted.
import calls { Edit, Seen }
import server/scenarios { TestClient, kill, start, wait }
import ./cabinet { seen_filter }
import ./forecast { Move }
import ./main { play }
import ./nights
import ./observatory { Settings }
import ./schedule { Report, Standing }
import ./state { MorningHour }
import ./swaps
import ./planner { letters }
import ./team { Team, march, team }

// ## The model, in which a filter is a letter and a date is a day of March

data Booked { owner: Text, filters: List<Text> }

data Model {
  today: Int = 1,
  night_ends: Int = 8,
  wheel: List<Text?>,
  nights: Map<Int, Booked> = Map(),
  faulty: Set<Text> = Set(),
}

fn Model.next_need(self, filter: Text?, from: Int) -> Int? {
  @nights.keys().filter(day => day >= from and @needs(day).any(it => it == filter)).min()
}

fn Model.needs(self, day: Int) -> List<Text> { @nights.get(day)?.filters else [] }

fn Model.coming_days(self) -> List<Int> { @nights.keys().filter(day => day >= @today).sorted() }

// Loads one filter at a time, into the first of the slots that are needed last.
fn Model.ready(edit self, day: Int) -> List<Move> {
  var moves = List<Move>()
  for load in @needs(day) {
    if @wheel.has(load) or @faulty.has(load) { continue }
    idle_until = @wheel.map(held => if held is none { 99 } else { @next_need(held, day) else 98 })
    index = idle_until.find(idle_until.max() else 0) else panic("a wheel has a slot")
    moves.push(Move { slot: index + 1, remove: @wheel[index], load })
    @wheel[index] = load
  }

  moves
}

// All that's said of one night. A chore has the day on which what it removes is next needed.
data Outcome {
  day: Int,
  booked: Booked,
  chores: List<(Move, Int?)>,
  wheel: List<Text?>,
  standings: List<Standing>,
}

fn Model.plan(self) -> List<Outcome> {
  var future = copy self, loaded_on = Map<Text, Int>(), outcomes = List<Outcome>()
  for day in @coming_days() {
    moves = future.ready(day)
    for move in moves { loaded_on[move.load] = day }
    outcomes.push(Outcome {
      day,
      booked: @nights.get(day) else panic("it's booked"),
      chores: moves.map(move => (copy move, @next_need(move.remove, day))),
      wheel: future.wheel,
      standings: @needs(day).map(filter => @standing(filter, loaded_on.get(filter))),
    })
  }

  outcomes
}

fn Model.standing(self, filter: Text, loaded_on: Int?) -> Standing {
  match (@wheel.find(some(filter)), loaded_on) {
    (some(index), none) => :in_slot(index + 1)
    (some(_), some(day)) => :out_and_back(march(day))
    (none, some(day)) => :due(march(day))
    (none, none) => :out_of_service
  }
}

fn Model.swap_count(self) -> Int { @plan().sum(outcome => outcome.chores.size) }

// ## Reading the server

fn outcome_of(crew: Team, report: Report) -> Outcome {
  Outcome {
    day: report.booking.date.day,
    booked: Booked {
      owner: report.astronomer,
      filters: report.needs.map(need => Text(need.glass.details.name)),
    },
    chores: report.chores.map(chore => {
      (
        Move {
          slot: chore.move.slot,
          remove: chore.move.remove.map(id => crew.letter(id)),
          load: crew.letter(chore.move.load),
        },
        chore.removed_until?.day,
      )
    }),
    wheel: report.wheel.map(held => held.map(glass => Text(glass.details.name))),
    standings: report.needs.map(need => need.standing),
  }
}

fn expect_to_agree(crew: Team, model: Model) {
  reports = crew.ann.send(Server.schedule.plan()).reports
  expect reports.map(report => outcome_of(crew, report)) == model.plan()
  slots = crew.tom.send(Server.schedule.board()).slots
  expect slots.map(slot => slot.glass.map(glass => Text(glass.details.name))) == model.wheel
  expect slots.map(slot => slot.next_needed)
    == model.wheel.map(held => model.next_need(held, model.today).map(march))
}

// ## The steps

type Who = ann | bo
type Ahead = Int where -1 <= it <= 5
type Band = Int where 0 <= it < 5
type Bands = List<Band> where 1 <= it.size <= 4
type Slot = Int where 1 <= it <= 4

type Step =
  | book(Who, Ahead, Bands)
  | change(Who, Ahead, Bands)
  | cancel(Who, Ahead)
  | do_listed(Slot)
  | swap(Slot, Band?)
  | swap_having_seen(Slot, Band?)
  | toggle_service(Band)
  | resize(Slot)
  | end_nights_at(MorningHour)
  | next_day
  | restart

type Steps = List<Step> where it.size <= 20

fn letter_of(band: Band) -> Text { "UBVRI"[band..band + 1] }

fn word_of(bands: Bands) -> Text { Set.of(bands).map(band => letter_of(band)).join("") }

fn client(crew: Team, who: Who) -> TestClient {
  if who is :ann { crew.ann } else { crew.bo }
}

// Sends the call, and returns `is_fair` once it has seen that the server agrees.
fn is_accepted<T: Owned>(user: TestClient, call: calls.ExportCall<T>, is_fair: Bool) -> Bool {
  status = user.post_call(call).status()
  expect if is_fair { status == 200 } else { status == 400 or status == 403 }
  is_fair
}

fn book(crew: Team, edit model: Model, who: Who, day: Int, word: Str) {
  fits = word.size <= model.wheel.size
  is_fair = fits and day >= model.today and not model.nights.has(day)
  if not is_accepted(
    client(crew, who),
    Server.nights.book(march(day), 1, crew.request(word)),
    is_fair,
  ) {
    return
  }

  before = model.swap_count()
  model.nights[day] = Booked { owner: who.name, filters: letters(word) }
  added = crew.ann.send(Server.nights.added_swaps(march(day), crew.request(word).filters))
  expect added == model.swap_count() - before
}

// With no `word`, this cancels the night.
fn change(crew: Team, edit model: Model, who: Who, day: Int, word: Text?) {
  booking = crew.tom.send(Server.schedule.night(march(day)))?.booking
  expect (booking is not none) == model.nights.has(day)
  seen = booking else return
  may_change = day >= model.today and model.nights.get(day)?.owner == who.name
  if word is some(filters) {
    call = Server.nights.update(march(day), Edit.of(seen.request, crew.request(filters)))
    if is_accepted(client(crew, who), call, may_change and filters.size <= model.wheel.size) {
      model.nights[day] = Booked { owner: who.name, filters: letters(filters) }
    }
  } else if is_accepted(client(crew, who), Server.nights.cancel(Seen.of(seen)), may_change) {
    _ = model.nights.swap_remove(day)
  }
}

fn swap(crew: Team, edit model: Model, slot: Slot, seen: Text?, load: Text?) {
  can_load = if load is some(it) {
    not model.wheel.has(it) and not model.faulty.has(it)
  } else {
    seen is not none
  }

  is_fair = slot <= model.wheel.size and model.wheel[slot - 1] == seen and can_load
  call = Server.swaps.record_other(
    slot,
    seen.map(it => crew.id(it)),
    load.map(it => crew.id(it)),
    "A test",
  )
  if is_accepted(crew.tom, call, is_fair) { model.wheel[slot - 1] = load }
}

fn toggle_service(crew: Team, edit model: Model, filter: Text) {
  seen = seen_filter(crew, filter)
  if model.faulty.has(filter) {
    crew.tom.send(Server.cabinet.return_to_service(seen))
    _ = model.faulty.swap_remove(filter)
  } else if is_accepted(
    crew.tom,
    Server.cabinet.take_out_of_service(seen, "Dusty"),
    not model.wheel.has(filter),
  ) {
    _ = model.faulty.add(filter)
  }
}

fn resize(crew: Team, edit model: Model, slots: Slot) {
  loses_nothing = model.wheel[min(slots, model.wheel.size)..].all(held => held is none)
  is_fair = loses_nothing and model.coming_days().all(day => model.needs(day).size <= slots)
  saved = crew.manager.send(Server.observatory.site()).settings
  if is_accepted(
    crew.manager,
    Server.observatory.update(Edit.of(saved, Settings { ..saved, slots })),
    is_fair,
  ) {
    model.wheel = List.filled_by(slots, index => model.wheel.get(index) else none)
  }
}

// Every step is taken just after 09:00, so with a later hour than that it's still last night.
fn end_nights_at(crew: Team, edit model: Model, night_ends: MorningHour) {
  date = if model.night_ends > 9 { model.today + 1 } else { model.today }
  today = if night_ends > 9 { date - 1 } else { date }
  is_fair = today == model.today or not model.nights.has(date - 1)
  saved = crew.manager.send(Server.observatory.site()).settings
  if is_accepted(
    crew.manager,
    Server.observatory.update(Edit.of(saved, Settings { ..saved, night_ends })),
    is_fair,
  ) {
    (model.today, model.night_ends) = (today, night_ends)
  }
}

fn take_step(crew: Team, edit model: Model, step: Step) {
  match step {
    :book(who, ahead, bands) => book(crew, edit model, who, model.today + ahead, word_of(bands))
    :change(who, ahead, bands) => change(crew, edit model, who, model.today + ahead, word_of(bands))
    :cancel(who, ahead) => change(crew, edit model, who, model.today + ahead, none)
    :do_listed(slot) => if crew.moves().first_where(move => move.slot == slot) is some(move) {
      crew.tom.send(Server.swaps.record_planned(move))
      model.wheel[slot - 1] = crew.letter(move.load)
    }
    :swap(slot, load) =>
      swap(crew, edit model, slot, copy (model.wheel.get(slot - 1) else none), load.map(letter_of))
    :swap_having_seen(slot, seen) => swap(crew, edit model, slot, seen.map(letter_of), none)
    :toggle_service(band) => toggle_service(crew, edit model, letter_of(band))
    :resize(slots) => resize(crew, edit model, slots)
    :end_nights_at(hour) => end_nights_at(crew, edit model, hour)
    :next_day => {
      wait(24h)
      model.today += 1
    }
    :restart => {
      kill()
      start([])
    }
  }
}

test "the server agrees with a plain model" (steps: Steps) with scenarios {
  set_time_limit(2m)
  play(() => {
    // It begins with a busy week, so that even a few steps have a plan to upset.
    crew = team()
    crew.load("BV")
    var model = Model { wheel: ["B", "V", none] }
    opening: List<Step> = [
      :book(:ann, 0, [3]),
      :next_day,
      :book(:ann, 0, [3, 4]),
      :book(:bo, 1, [0, 1]),
      :book(:ann, 3, [2, 4, 3]),
    ]

    for step in opening + steps {
      take_step(crew, edit model, step)
      expect_to_agree(crew, model)
    }
  })
}
