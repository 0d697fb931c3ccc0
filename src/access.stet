// Who may do what. Everyone who is signed in may read the wheel, the nights, the cabinet and the
// log, so these functions are about changes. The queries ask them too, so that the page offers only
// what the server would allow.
import calls
import time
import server/backend { User }
import ./roles
import ./roles { Role }
import ./state { Filter, FilterId, Night, State }

pub type Duty = book_nights | handle_filters | run_observatory

// The first row that matches wins.
table refusal(role: Role, duty: Duty) -> Str? {
  :manager    | _                => none
  :astronomer | :book_nights     => none
  :technician | :handle_filters  => none
  _           | :book_nights     => "Only an astronomer can book a night."
  _           | :handle_filters  => "Only the day crew can do that."
  _           | :run_observatory => "Only a manager can do that."
}

pub fn may(user: User, duty: Duty) -> Bool {
  // The mutations and their claims both call this, so only this would notice a mistake in it.
  claim if user.role == Role.manager.rank() { result }
  claim if user.role == Role.technician.rank() { result == (duty is :handle_filters) }
  claim if user.role == Role.astronomer.rank() { result == (duty is :book_nights) }

  refusal(roles.with_rank(user.role), duty) is none
}

pub fn permit(user: User, duty: Duty) {
  if refusal(roles.with_rank(user.role), duty) is some(reason) { fail calls.forbidden(reason) }
}

// Returns the filter if `user` may change it.
pub fn filter(db: State, user: User, id: FilterId) -> Filter {
  permit(user, :handle_filters)
  db.filters.get(id) else fail calls.not_found("That filter has been removed from the cabinet.")
}

// ## Nights

pub type NightAction = change | cancel

// Returns why `user` may not do `action` to this night, or none if they may.
pub fn night_refusal(user: User, night: Night, is_over: Bool, action: NightAction) -> Str? {
  // The rules would all hold if everything were refused, so this says that an owner never is.
  claim if night.astronomer_id == user.id and not is_over { result is none }

  if is_over { return "That night is over, so it can't be changed." }
  if night.astronomer_id == user.id { return none }
  if action is :cancel and may(user, :run_observatory) { return none }
  "That isn't your night."
}

// Returns the night if `user` may do `action` to it. Otherwise the page shows why they may not.
pub fn night(db: State, user: User, now: Moment, date: time.Date, action: NightAction) -> Night {
  saved = db.nights.get(date) else fail calls.not_found("That night has been canceled.")
  if night_refusal(user, saved, date < db.tonight(now), action) is some(reason) {
    fail calls.forbidden(reason)
  }

  saved
}
