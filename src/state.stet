// What the server saves. Rows are held in memory, and each change is synced to a log on disk before
// the reply is sent. rules.stet has the rules that every change has to follow.
part rules

import server/members
import server/saved_state
import server/store
import ./roles { Role }

// A form shows the message that follows each `where`.
pub type UserName = Text
  where not it.is_blank() and it.char_count() <= 100, "Enter a name of up to 100 characters."

// ## Filters

pub type FilterId = Text

// It has to fit on a drawing of the wheel.
pub type FilterName = Text
  where not it.is_blank() and it.char_count() <= 12, "Enter a name of up to 12 characters."

pub type Shelf = Text where it.char_count() <= 20, "Keep this to 20 characters."

pub type Nanometers = Decimal(1) where 0.1 <= it <= 30_000.0, "Enter from 0.1 to 30,000 nm."

// `center` and `width` describe the band of light that the filter lets through.
pub data Label { name: FilterName, center: Nanometers, width: Nanometers, shelf: Shelf = "" }

pub data Filter { label: Label }

pub data FilterIndexes { name: store.Index<Text> }

pub FilterIndexes is store.Indexes<FilterId, Filter> {
  // Capitals count, since Sloan's r and Bessell's R are different filters.
  fn add_keys(edit self, _id: FilterId, filter: Filter) { @name.add_unique(filter.label.name) }
}

// ## The whole State

pub type State {
  // By user id. Show these to others, and not email addresses.
  pub names: store.Table<Text, UserName> = store.Table(),
  pub filters: store.Table<FilterId, Filter, store.InMemory, FilterIndexes> = store.Table(),
}

pub State is store.Tables

pub const database = saved_state.Database<State>.new()

// Users sign in with an email address that they've shown is theirs. Their session is in a cookie.
pub const store_options: saved_state.Options = saved_state.Options {
  members: members.Options {
    token_transport: :cookie,
    names: :confirmed_emails,
    // So that a manager who leaves can be removed by another.
    top_role: Role.manager.rank(),
  },
}
