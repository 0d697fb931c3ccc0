// Who may do what. Everyone who is signed in may read the wheel, the nights, the cabinet and the
// log, so these functions are about changes. The queries ask them too, so that the page offers only
// what the server would allow.
import calls
import server/backend { User }
import ./roles
import ./roles { Role }

pub type Duty = book_nights | handle_filters | run_observatory

// The first row that matches wins.
table refusal(role: Role, duty: Duty) -> Str? {
  :manager    | _                => none
  :astronomer | :book_nights     => none
  :technician | :handle_filters  => none
  _           | :book_nights     => "Only an astronomer can book a night."
  _           | :handle_filters  => "Only the day crew can do that."
  _           | :run_observatory => "Only a manager can do that."
}

pub fn may(user: User, duty: Duty) -> Bool { refusal(roles.with_rank(user.role), duty) is none }

pub fn permit(user: User, duty: Duty) {
  if refusal(roles.with_rank(user.role), duty) is some(reason) { fail calls.forbidden(reason) }
}
