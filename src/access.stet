// Who may see and do what. Queries and mutations get their rows from these functions, and don't
// test the user themselves.
import calls
import server/backend { Staff, User }
import server/private_rows
import ../share/area { Area }
import ../share/status { Stage }
import ./disclosure { Figures }
import ./roles { Role }
import ./saved_breakdown { Breakdown }
import ./saved_request { Request }
import ./state { State }

// ## Roles

// These two take a user's rank.
pub fn is_analyst(rank: Int) -> Bool { rank >= Role.analyst.rank() }
pub fn is_admin(rank: Int) -> Bool { rank >= Role.admin.rank() }

pub fn check_admin(staff: Staff) {
  if not is_admin(staff.role) { fail calls.forbidden("Only an admin can do that.") }
}

pub fn check_may_give_roles(staff: Staff) {
  if not is_admin(staff.role) { fail calls.forbidden("You aren't allowed to do that.") }
}

// Whether to offer the buttons for someone's account. Stet's accounts check each change again.
pub fn may_change_account(staff: Staff, id: Str, rank: Int) -> Bool {
  rank < staff.role or (rank == staff.role and is_admin(staff.role) and id != staff.id)
}

// ## Secrets

// This is the only way for an export to read a figure. It takes a Staff, which the server only
// gives to an export that an analyst has called.
pub fn figures(_analyst: Staff, db: State, count_id: Str) -> Figures {
  db.figures_of(private_rows.read_as(state.office), count_id)
}

// The same goes for which counts are linked.
pub fn breakdowns(_analyst: Staff, db: State) -> List<Breakdown> {
  db.all_breakdowns(private_rows.read_as(state.office))
}

// And for which of a count's figures are marked as wrong.
pub fn marked_wrong(_analyst: Staff, db: State, count_id: Str) -> Area {
  db.marked_wrong(private_rows.read_as(state.office), count_id)
}

// ## Requests

// By id, with the oldest first.
pub fn own_requests(db: State, user: User) -> List<(Text, Request)> {
  claim every (_, request) in result { request.requester_id == user.id }

  db.requests.all_with_key(it => it.requester, user.id).to_list()
}

// Someone else's request is treated as one that doesn't exist.
pub fn own_request(db: State, user: User, id: Str) -> Request {
  claim if succeeds { result.requester_id == user.id }

  if db.requests.get(id) is some(request) and request.requester_id == user.id { return request }
  fail calls.not_found("There's no such request.")
}

pub fn any_request(_analyst: Staff, db: State, id: Str) -> Request {
  db.requests.get(id) else fail calls.not_found("There's no such request.")
}

// By id, with the oldest first.
pub fn requests(_analyst: Staff, db: State, stage: Stage) -> List<(Text, Request)> {
  db.requests.all_with_key(it => it.stage, stage.name).to_list()
}

// How many requests are waiting for this user to decide them.
pub fn number_to_decide(db: State, user: User) -> Int {
  if not is_analyst(user.role) { return 0 }
  db.requests.count_by(it => it.stage, Stage.to_decide.name)
}

pub fn open_requests(_analyst: Staff, db: State, count_id: Str) -> List<Request> {
  db.requests.all_with_key(it => it.open_for_count, count_id).values()
}
