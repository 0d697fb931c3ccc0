// Reading the log of swaps.
import fields
import text_search
import time
import extra/data_table { Query, ServerPage }
import server/backend { User }
import ./account
import ./cabinet { Glass, glass }
import ./state { State, Swap }

// `date` and `clock` are the observatory's, wherever the reader is.
pub data Entry {
  key number: Int,
  date: time.Date,
  clock: time.TimeOfDay,
  slot: Int,
  removed: Glass?,
  loaded: Glass?,
  technician: Text,
  reason: Text?,
}

pub Entry is fields.Fields

// Gives the newest first. `query` can search the technician and the reason, and can pick out the
// swaps of some filters.
export query list(_: User, db: State, query: Query) -> ServerPage<Entry> {
  (words, filter_ids) = (query.search_words(), Set.of(query.filter_values("filter")))
  var found = List<(Int, Swap)>()
  for row in db.swaps.all().reversed() {
    swap = row.value()
    is_picked = filter_ids.is_empty()
      or [swap.removed, swap.loaded].any(filter => filter is some(id) and filter_ids.has(id))
    if is_picked and mentions_all(db, swap, words) { found.push((row.key(), swap)) }
  }

  page = query.page_of(found)
  rows = page.rows.map(((number, swap)) => entry(db, number, swap))
  ServerPage { rows, total: page.total, query: page.query }
}

// The swaps that were recorded for one night, in order.
export query of_night(_: User, db: State, date: time.Date) -> List<Entry> {
  db.swaps.all_with_key(it => it.night, date).map(row => entry(db, row.key(), row.value()))
}

// `words` are already folded, and have no spaces.
fn mentions_all(db: State, swap: Swap, words: [Text]) -> Bool {
  if words.is_empty() { return true }
  text = text_search.fold("{account.name_of(db, swap.technician_id)} {swap.reason else ""}")
  words.all(word => text.contains(word))
}

fn entry(db: State, number: Int, swap: Swap) -> Entry {
  local = db.observatory.local_time(swap.at)
  Entry {
    number,
    date: local.date,
    clock: local.time,
    slot: swap.slot,
    removed: swap.removed.map(id => glass(db, id)),
    loaded: swap.loaded.map(id => glass(db, id)),
    technician: account.name_of(db, swap.technician_id),
    reason: swap.reason,
  }
}
