// Reading the log of swaps.
import fields
import text_search
import time
import extra/data_table { Query, ServerPage }
import server/backend { Now, User }
import server/rules
import ./access
import ./account
import ./cabinet { Glass, glass }
import ./state { database, FilterId, State, Swap, SwapNames }
import ./swaps

// This runs before any request can rename anything. A long log takes several changes, since the
// store limits the size of each.
pub fn name_old_swaps() {
  while database.state().swap_names.size() < database.state().swaps.size() {
    database.change(rules.no_caller(), (db, _) => db.name_old_swaps(10_000))
  }
}

pub data LoggedFilter { glass: Glass, name: Text }

pub data Undone { name: Text, date: time.Date, clock: time.TimeOfDay }

// `date` and `clock` are the observatory's, wherever the reader is. Each name is the one that was
// recorded, and then today's if that differs, as in "tom (now Thomas)".
pub data Entry {
  key number: Int,
  date: time.Date,
  clock: time.TimeOfDay,
  slot: Int,
  removed: LoggedFilter?,
  loaded: LoggedFilter?,
  technician: Text,
  reason: Text?,
  undone: Undone?,
  may_undo: Bool = false,  // Only `of_night` sets this.
}

pub Entry is fields.Fields

// Gives the newest first. `query` can search a swap's reason, and both names of its filters and of
// whoever recorded or undid it. It can also pick out the swaps of some filters.
export query list(_: User, db: State, query: Query) -> ServerPage<Entry> {
  (words, filter_ids) = (query.search_words(), Set.of(query.filter_values("filter")))
  var found = List<(Int, Swap)>()
  for row in db.swaps.all().reversed() {
    swap = row.value()
    is_picked = filter_ids.is_empty()
      or [swap.removed, swap.loaded].any(filter => filter is some(id) and filter_ids.has(id))
    if is_picked and mentions_all(db, row.key(), swap, words) { found.push((row.key(), swap)) }
  }

  page = query.page_of(found)
  rows = page.rows.map(((number, swap)) => entry(db, number, swap))
  ServerPage { rows, total: page.total, query: page.query }
}

// The swaps that were recorded for one night, in order.
export query of_night(user: User, db: State, now: Now, date: time.Date) -> List<Entry> {
  (is_crew, tonight) = (access.may(user, :handle_filters), db.tonight(now))
  db.swaps.all_with_key(it => it.night, date).map(row => Entry {
    ..entry(db, row.key(), row.value()),
    may_undo: is_crew and swaps.undo_refusal(db, tonight, row.key(), row.value()) is none,
  })
}

// `words` are already folded, and have no spaces.
fn mentions_all(db: State, number: Int, swap: Swap, words: [Text]) -> Bool {
  if words.is_empty() { return true }
  (then, today) = (spaced(recorded_names(db, number)), spaced(db.names_today(swap)))
  undoer = db.undos.get(number).map(undo => "{undo.user_name} {account.name_of(db, undo.user_id)}")
  text = text_search.fold("{then} {today} {swap.reason else ""} {undoer else ""}")
  words.all(word => text.contains(word))
}

fn spaced(names: SwapNames) -> Text {
  SwapNames { technician, removed, loaded } = names
  "{technician} {removed else ""} {loaded else ""}"
}

fn entry(db: State, number: Int, swap: Swap) -> Entry {
  local = db.observatory.local_time(swap.at)
  recorded = recorded_names(db, number)
  Entry {
    number,
    date: local.date,
    clock: local.time,
    slot: swap.slot,
    removed: logged_filter(db, swap.removed, recorded.removed),
    loaded: logged_filter(db, swap.loaded, recorded.loaded),
    technician: then_and_now(recorded.technician, account.name_of(db, swap.technician_id)),
    reason: swap.reason,
    undone: undone(db, number),
  }
}

fn undone(db: State, number: Int) -> Undone? {
  undo = try db.undos.get(number)
  local = db.observatory.local_time(undo.at)
  name = then_and_now(undo.user_name, account.name_of(db, undo.user_id))
  Undone { name, date: local.date, clock: local.time }
}

fn recorded_names(db: State, number: Int) -> SwapNames {
  db.swap_names.get(number) else panic("every swap has its names before the server starts")
}

fn logged_filter(db: State, id: FilterId?, recorded_name: Text?) -> LoggedFilter? {
  today = glass(db, try id)
  then = recorded_name else panic("a swap's filters are the cabinet's, so they had names")
  LoggedFilter { glass: today, name: then_and_now(then, today.details.name) }
}

fn then_and_now(then: Str, today: Str) -> Text {
  if then == today { then } else { "{then} (now {today})" }
}
