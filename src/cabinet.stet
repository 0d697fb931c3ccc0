// The observatory's filters, wherever each one is at the moment.
import calls
import unicode
import server/backend { Tx, User }
import ./access
import ./state { Filter, FilterId, FilterName, Nanometers, Shelf, State }

// What a technician types about a filter.
pub data Details { name: FilterName, center: Nanometers, width: Nanometers, shelf: Shelf = "" }

pub data ListedFilter { key id: FilterId, details: Details }

// Gives the filters from the bluest to the reddest.
export query list(_: User, db: State) -> List<ListedFilter> {
  listed =
    db.filters.all().map(row => ListedFilter { id: row.key(), details: details_of(row.value()) })
  listed.sorted_by(filter => filter.details.center.units)
}

export mutation add(user: User, edit db: State, edit tx: Tx, details: Details) -> FilterId {
  access.permit(user, :handle_filters)
  id = tx.new_id()
  db.filters.insert(id, Filter { label: checked_label(db, id, details) })
  id
}

fn details_of(filter: Filter) -> Details {
  state.Label { name, center, width, shelf } = filter.label
  Details { name, center, width, shelf }
}

fn checked_label(db: State, id: Str, details: Details) -> state.Label {
  name = FilterName.of(unicode.trim(details.name))
    else fail calls.invalid("Enter a name.", field: "name")

  if db.filters.find(it => it.name, name) is some((other_id, _)) and other_id != id {
    fail calls.invalid("There's already a filter named {name}.", field: "name")
  }

  state.Label { name, center: details.center, width: details.width, shelf: details.shelf }
}
