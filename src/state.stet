// What the server saves. Rows are held in memory, and each change is synced to a log on disk before
// the reply is sent. rules.stet has the rules that every change has to follow.
part rules

import time
import tzdata
import zone
import server/members
import server/saved_state
import server/store
import ../share/booking { is_bookable }
import ../share/looks
import ./forecast
import ./roles { Role }
import ./stretches

// A form shows the message that follows each `where`.
pub type UserName = Text
  where not it.is_blank() and it.char_count() <= 100, "Enter a name of up to 100 characters."

// ## The observatory

pub type SiteName = Text
  where not it.is_blank() and it.char_count() <= 60, "Enter a name of up to 60 characters."

pub type SlotCount = Int where 1 <= it <= 12, "A wheel has from 1 to 12 slots."
pub type ZoneName = Text where tzdata.load(it) is not none
pub type MorningHour = Int where 5 <= it <= 12, "Choose an hour from 5 to 12."

pub data Observatory {
  name: SiteName = "The observatory",
  slots: SlotCount = 5,
  time_zone: ZoneName = "UTC",
  night_ends: MorningHour = 8,
}

pub fn Observatory.local_time(self, moment: Moment) -> zone.LocalTime {
  (tzdata.load(@time_zone) else panic("a ZoneName is a known zone")).to_local(moment)
}

// A night is named by the date of its evening, so in the small hours this is yesterday's date.
pub fn Observatory.tonight(self, now: Moment) -> time.Date {
  // Every rule about time calls this, so only this claim and the tests would notice a mistake in
  // it.
  claim time.days_between(result, @local_time(now).date)
    == if @local_time(now).time.hour < @night_ends { 1 } else { 0 }

  local = @local_time(now)
  if local.time.hour >= @night_ends { return local.date }
  local.date.plus_days(-1) else panic("the clock is past the year 0")
}

// ## Crew days

pub type Weekday = monday | tuesday | wednesday | thursday | friday | saturday | sunday

pub type Weekdays = List<Weekday>
  where not it.is_empty(), "Choose at least one day.",
    Set.of(it).size == it.size, "Choose each day only once."

// ## Filters

pub type FilterId = Text

// It has to fit on a drawing of the wheel.
pub type FilterName = Text
  where not it.is_blank() and it.char_count() <= 12, "Enter a name of up to 12 characters."

pub type Shelf = Text where it.char_count() <= 20, "Keep this to 20 characters."

pub type Nanometers = Decimal(1) where 0.1 <= it <= 30_000.0, "Enter from 0.1 to 30,000 nm."

// `center` and `width` describe the band of light that the filter lets through.
pub data Label { name: FilterName, center: Nanometers, width: Nanometers, shelf: Shelf = "" }

pub type Reason = Text
  where not it.is_blank() and it.char_count() <= 200, "Say why, in up to 200 characters."

// A filter that has a `fault` is out of service.
pub data Filter { label: Label, fault: Reason? = none }

pub data FilterIndexes { name: store.Index<Text> }

pub FilterIndexes is store.Indexes<FilterId, Filter> {
  // Capitals count, since Sloan's r and Bessell's R are different filters.
  fn add_keys(edit self, _id: FilterId, filter: Filter) { @name.add_unique(filter.label.name) }
}

// ## Nights

pub type Program = Text
  where not it.is_blank() and it.char_count() <= 80,
    "Say what you'll observe, in up to 80 characters."

pub type FilterList = List<FilterId>
  where not it.is_empty(), "Choose at least one filter.",
    Set.of(it).size == it.size, "Choose each filter only once."

pub data Night { astronomer_id: Text, program: Program, filters: FilterList }

// ## The wheel

pub data WheelIndexes { filter: store.Index<FilterId> }

pub WheelIndexes is store.Indexes<Int, FilterId> {
  // So no filter is ever in two slots.
  fn add_keys(edit self, _slot: Int, id: FilterId) { @filter.add_unique(id) }
}

// `removed` is what the technician saw in the slot. Only a swap that's off the plan has a `reason`.
pub data Swap {
  slot: Int,
  removed: FilterId?,
  loaded: FilterId?,
  reason: Reason?,
  technician_id: Text,
  at: Moment,
  night: time.Date,
}

// What a swap's technician and filters are called.
pub data SwapNames { technician: Text, removed: Text?, loaded: Text? }

pub data SwapIndexes { filter: store.Index<FilterId>, night: store.Index<time.Date> }

pub SwapIndexes is store.Indexes<Int, Swap> {
  fn add_keys(edit self, _number: Int, swap: Swap) {
    @night.add(swap.night)
    if swap.removed is some(id) { @filter.add(id) }
    if swap.loaded is some(id) { @filter.add(id) }
  }
}

// `user_name` is what that person was called at the time. The filters are the swap's, and are saved
// here too so that the index can count them.
pub data Undo {
  taken_out: FilterId?,
  put_back: FilterId?,
  user_id: Text,
  user_name: Text,
  at: Moment,
}

pub data UndoIndexes { filter: store.Index<FilterId> }

pub UndoIndexes is store.Indexes<Int, Undo> {
  fn add_keys(edit self, _number: Int, undo: Undo) {
    if undo.taken_out is some(id) { @filter.add(id) }
    if undo.put_back is some(id) { @filter.add(id) }
  }
}

// ## The whole State

pub type State {
  pub observatory: Observatory = Observatory {},
  pub crew_weekdays: Weekdays = [
    :monday, :tuesday, :wednesday, :thursday, :friday, :saturday, :sunday,
  ],

  // Whether a date has a crew, whatever its weekday. One that isn't marked has no row.
  pub crew_marks: store.Table<time.Date, Bool> = store.Table(),

  // By user id. Show these to others, and not email addresses.
  pub names: store.Table<Text, UserName> = store.Table(),

  // The id of whoever last sent each open invitation, by the invited person's id. One that was sent
  // before this was saved has no row.
  pub inviters: store.Table<Text, Text> = store.Table(),
  pub filters: store.Table<FilterId, Filter, store.InMemory, FilterIndexes> = store.Table(),
  pub nights: store.Table<time.Date, Night> = store.Table(),  // by the date of the evening

  // By slot, counting from 1. An empty slot has no row.
  pub readonly wheel: store.Table<Int, FilterId, store.InMemory, WheelIndexes> = store.Table(),

  // The log, numbered from 1.
  pub readonly swaps: store.Table<Int, Swap, store.InMemory, SwapIndexes> = store.Table(),

  // The names that each swap was recorded with, by its number. They aren't part of a Swap, so that
  // an older one can be given them without any change to the log.
  pub readonly swap_names: store.Table<Int, SwapNames> = store.Table(),

  // By the number of the swap that was undone, which stays in the log as it was.
  pub readonly undos: store.Table<Int, Undo, store.InMemory, UndoIndexes> = store.Table(),
}

pub State is store.Tables

// Whether anyone but that user has a name that looks like this one.
pub fn State.is_name_taken(self, name: Str, user_id: Str) -> Bool {
  wanted = looks.key_without_capitals(name)
  @names.all()
    .to_list()
    .any(((id, other)) => id != user_id and looks.key_without_capitals(other) == wanted)
}

pub fn State.tonight(self, now: Moment) -> time.Date { @observatory.tonight(now) }

// Tonight and every later night that's booked, in order.
pub fn State.coming_nights(self, now: Moment) -> List<(time.Date, Night)> {
  claim every (date, night) in result {
    date >= @tonight(now) and identical(@nights.row(date), some(night))
  }

  claim every date: time.Date {
    if date >= @tonight(now) and @nights.row(date) is not none {
      any row in result { row.0 == date }
    }
  }

  claim every i in 0..result.size {
    every j in 0..i { result[j].0 < result[i].0 }
  }

  // This walks back from the last night, since a proof can't tell which dates `from` leaves out.
  tonight = @tonight(now)
  var found = List<(time.Date, Night)>()
  for row in @nights.all().reversed() {
    invariant every i in 0..found.size {
      every j in 0..i { found[i].0 < found[j].0 }
    }

    invariant every date: time.Date {
      if _rest.rows_left().get(date) is not none {
        every later in found { date < later.0 }
      }
    }

    invariant every date: time.Date {
      @nights.row(date) is none
        or _rest.rows_left().get(date) is not none
        or any later in found { later.0 == date }
    }

    if row.key() < tonight { break }
    found.push((row.key(), row.value()))
  }

  prove every date: time.Date {
    if date >= tonight and @nights.row(date) is not none {
      any row in found { row.0 == date }
    }
  }

  found.reverse()
  found
}

// The first coming night that needs more filters than the wheel has slots.
pub fn State.overfull_night(self, now: Moment) -> time.Date? {
  @coming_nights(now).first_where(((_, night)) => night.filters.size > @observatory.slots)?.0
}

pub fn State.is_needed_tonight(self, id: FilterId, now: Moment) -> Bool {
  claim result == forecast.needs(self, @tonight(now), id)

  @nights.get(@tonight(now)) is some(night) and night.filters.has(id)
}

// A filter that the wheel, a night or a swap refers to.
pub fn State.filter(self, id: FilterId) -> Filter {
  @filters.get(id) else panic("a filter that's been used is never removed")
}

// How many times a filter has gone into the wheel or come out, by swaps that haven't been undone.
pub fn State.times_handled(self, id: FilterId) -> Int {
  @swaps.count_by(it => it.filter, id) - @undos.count_by(it => it.filter, id)
}

pub fn State.has_been_used(self, id: FilterId) -> Bool {
  // Deleting a filter and the rule about that both call this. `is_valid` covers the wheel and
  // nights.
  claim every number: Int {
    if @swaps.row(number) is some(swap) and (swap.removed == id or swap.loaded == id) { result }
  }

  @slot_of(id) is not none
    or @swaps.count_by(it => it.filter, id) > 0
    or @nights.all().values().any(night => night.filters.has(id))
}

pub fn State.slot_of(self, id: FilterId) -> Int? { @wheel.find(it => it.filter, id)?.0 }

// What's in each slot, starting with slot 1.
pub fn State.slots(self) -> List<FilterId?> {
  claim result.size == @observatory.slots
  claim every index, held in result { held == @wheel.row(index + 1) }

  List.filled_by(@observatory.slots, index => @wheel.get(index + 1))
}

// Other modules can only change the wheel or the log by this and `undo`. main.stet lists who may
// call them.
pub fn State.record(edit self, take swap: Swap) {
  @set_slot(swap.slot, swap.loaded)
  number = @swaps.size() + 1
  @swap_names.insert(number, @names_today(swap))
  @swaps.insert(number, swap)
}

pub fn State.undo(edit self, number: Int, user_id: Str, at: Moment) {
  swap = @swaps.get(number) else panic("only a swap that's in the log is undone")
  @set_slot(swap.slot, swap.removed)
  @undos.insert(number, Undo {
    taken_out: swap.loaded,
    put_back: swap.removed,
    user_id,
    user_name: @names.get(user_id) else "",
    at,
  })
}

fn State.set_slot(edit self, slot: Int, filter: FilterId?) {
  match filter {
    some(id) => @wheel.put(slot, id)
    none => @wheel.remove(slot)
  }
}

// Whether a swap after that one, and not undone, is in that slot. The settings or the clock can
// move tonight back, so it may have been for another night.
pub fn State.has_later_swap(self, number: Int, slot: Int) -> Bool {
  claim result == any later: Int {
    later > number and @swaps.row(later)?.slot == slot and @undos.row(later) is none
  }

  for row in @swaps.all().after(number) {
    if row.value().slot == slot and not @undos.has(row.key()) { return true }
  }

  false
}

pub fn State.names_today(self, swap: Swap) -> SwapNames {
  SwapNames {
    technician: @names.get(swap.technician_id) else "",
    removed: @filter_name(swap.removed),
    loaded: @filter_name(swap.loaded),
  }
}

fn State.filter_name(self, id: FilterId?) -> Text? { @filters.get(try id)?.label.name }

// An earlier release saved swaps without names. This gives today's to the first `limit` of those.
pub fn State.name_old_swaps(edit self, limit: Int) {
  for (number, swap) in @swaps.all().after(@swap_names.size()).limit(limit).to_list() {
    @swap_names.insert(number, @names_today(swap))
  }
}

pub const database = saved_state.Database<State>.new()

// Users sign in with an email address that they've shown is theirs. Their session is in a cookie.
pub const store_options: saved_state.Options = saved_state.Options {
  members: members.Options {
    token_transport: :cookie,
    names: :confirmed_emails,
    // So that a manager who leaves can be removed by another.
    top_role: Role.manager.rank(),
  },
}
