// The observatory's filters, wherever each one is at the moment.
import calls { Edit, Seen }
import time
import server/backend { Now, Tx, User }
import ../share/looks
import ./access
import ./forecast
import ./standard_sets
import ./standard_sets { StandardSet }
import ./state { Filter, FilterId, FilterName, Nanometers, Reason, Shelf, State }

// What a technician types about a filter.
pub data Details { name: FilterName, center: Nanometers, width: Nanometers, shelf: Shelf = "" }

// A filter as every screen is sent it. One that has a `fault` is out of service.
pub data Glass { key id: FilterId, details: Details, fault: Text? }

pub data ListedFilter {
  glass: Glass,
  slot: Int?,
  next_needed: time.Date?,
  times_handled: Int,
  has_been_used: Bool,
}

pub fn glass(db: State, id: FilterId) -> Glass {
  filter = db.filter(id)
  Glass { id, details: details_of(filter), fault: filter.fault }
}

// Gives the filters from the bluest to the reddest.
export query list(_: User, db: State, now: Now) -> List<ListedFilter> {
  booked = forecast.booked_nights(db, now)
  listed = db.filters.all().keys().map(id => ListedFilter {
    glass: glass(db, id),
    slot: db.slot_of(id),
    next_needed: forecast.next_need(booked, id),
    times_handled: db.times_handled(id),
    has_been_used: db.has_been_used(id),
  })

  listed.sorted_by(filter => filter.glass.details.center.units)
}

export mutation add(user: User, edit db: State, edit tx: Tx, details: Details) -> FilterId {
  access.permit(user, :handle_filters)
  id = tx.new_id()
  db.filters.insert(id, Filter { label: checked_label(db, id, details) })
  id
}

// Skips any whose name is taken, and returns how many it added.
export mutation add_set(user: User, edit db: State, edit tx: Tx, set: StandardSet) -> Int {
  access.permit(user, :handle_filters)
  fresh = standard_sets.labels(set).filter(label => filters_named(db, label.name).is_empty())
  for label in fresh { db.filters.insert(tx.new_id(), Filter { label }) }
  fresh.size
}

export mutation update(user: User, edit db: State, id: FilterId, change: Edit<Details>) -> Details {
  var filter = access.filter(db, user, id)
  filter.label = checked_label(db, id, change.over(details_of(filter)))
  db.filters.put(id, filter)
  details_of(filter)
}

export mutation take_out_of_service(user: User, edit db: State, seen: Seen<Glass>, fault: Reason) {
  (id, filter) = (seen.value.id, as_seen(db, user, seen))
  if db.slot_of(id) is some(slot) {
    fail calls.invalid("{filter.label.name} is in slot {slot}. Record taking it out first.")
  }

  db.filters.put(id, Filter { ..filter, fault })
}

export mutation return_to_service(user: User, edit db: State, seen: Seen<Glass>) {
  db.filters.put(seen.value.id, Filter { ..as_seen(db, user, seen), fault: none })
}

// Only for one that was added by mistake, since old nights and swaps go on naming their filters.
export mutation delete(user: User, edit db: State, seen: Seen<Glass>) {
  (id, filter) = (seen.value.id, as_seen(db, user, seen))
  if db.has_been_used(id) {
    fail calls.invalid(
      "A night or a swap names {filter.label.name}. Take it out of service instead."
    )
  }

  db.filters.remove(id)
}

fn as_seen(db: State, user: User, seen: Seen<Glass>) -> Filter {
  filter = access.filter(db, user, seen.value.id)
  seen.check_unchanged(glass(db, seen.value.id))
  filter
}

fn details_of(filter: Filter) -> Details {
  state.Label { name, center, width, shelf } = filter.label
  Details { name, center, width, shelf }
}

fn checked_label(db: State, id: Str, details: Details) -> state.Label {
  // An earlier release may have saved two names that look the same, and both can still be edited.
  is_name_kept = db.filters.get(id)?.label.name == details.name
  name = if is_name_kept { details.name } else { checked_name(db, id, details.name) }
  state.Label { name, center: details.center, width: details.width, shelf: details.shelf }
}

fn checked_name(db: State, id: Str, typed: Str) -> FilterName {
  name =
    FilterName.of(looks.as_shown(typed)) else fail calls.invalid("Enter a name.", field: "name")
  if filters_named(db, name).any(other_id => other_id != id) {
    fail calls.invalid("There's already a filter named {name}.", field: "name")
  }

  name
}

fn filters_named(db: State, name: Str) -> List<FilterId> {
  wanted = looks.key(name)
  db.filters.all().keys().filter(id => looks.key(db.filter(id).label.name) == wanted)
}
