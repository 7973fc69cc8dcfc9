// Who may see and do what. Queries and mutations get their rows from these functions, and don't
// test the user themselves.
import calls
import server/backend { Staff }
import server/private_rows
import ./disclosure { Figures }
import ./roles { Role }
import ./state { State }

pub fn check_admin(staff: Staff) {
  if staff.role < Role.admin.rank() { fail calls.forbidden("Only an admin can do that.") }
}

// This is the only way for an export to read a figure. It takes a Staff, which the server only
// gives to an export that an analyst has called.
pub fn figures(_analyst: Staff, db: State, count_id: Str) -> Figures {
  db.figures_of(private_rows.read_as(state.office), count_id)
}
