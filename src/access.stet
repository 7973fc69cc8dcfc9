// Who may see and do what. Queries and mutations get their rows from these functions, and don't
// test the user themselves.
import calls
import server/backend { Staff, User }
import server/private_rows
import ../share/area { Area }
import ../share/status { Stage }
import ./breakdown { Breakdown }
import ./disclosure { Figures }
import ./request { Request }
import ./roles { Role }
import ./state { State }

pub fn check_admin(staff: Staff) {
  if staff.role < Role.admin.rank() { fail calls.forbidden("Only an admin can do that.") }
}

// This is the only way for an export to read a figure. It takes a Staff, which the server only
// gives to an export that an analyst has called.
pub fn figures(_analyst: Staff, db: State, count_id: Str) -> Figures {
  db.figures_of(private_rows.read_as(state.office), count_id)
}

// The same goes for which counts are linked.
pub fn breakdowns(_analyst: Staff, db: State) -> List<Breakdown> {
  db.all_breakdowns(private_rows.read_as(state.office))
}

// And for which of a count's figures are marked as wrong.
pub fn marked_wrong(_analyst: Staff, db: State, count_id: Str) -> Area {
  db.marked_wrong(private_rows.read_as(state.office), count_id)
}

// By id, with the oldest first.
pub fn own_requests(db: State, user: User) -> List<(Text, Request)> {
  claim every (_, request) in result { request.requester_id == user.id }

  db.requests.all_with_key(it => it.requester, user.id).to_list()
}

// Someone else's request is treated as one that doesn't exist.
pub fn own_request(db: State, user: User, id: Str) -> Request {
  claim if succeeds { result.requester_id == user.id }

  if db.requests.get(id) is some(request) and request.requester_id == user.id { return request }
  fail calls.not_found("There's no such request.")
}

pub fn any_request(_analyst: Staff, db: State, id: Str) -> Request {
  db.requests.get(id) else fail calls.not_found("There's no such request.")
}

// By id, with the oldest first.
pub fn requests(_analyst: Staff, db: State, stage: Stage) -> List<(Text, Request)> {
  db.requests.all_with_key(it => it.stage, stage.name).to_list()
}

// How many requests are waiting for this user to decide them.
pub fn number_to_decide(db: State, user: User) -> Int {
  if user.role < Role.analyst.rank() { return 0 }
  db.requests.count_by(it => it.stage, Stage.to_decide.name)
}

pub fn open_requests(_analyst: Staff, db: State, count_id: Str) -> List<Request> {
  db.requests.all_with_key(it => it.open_for_count, count_id).values()
}
