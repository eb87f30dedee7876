// Who may see and do what. Queries and mutations get their rows from these functions, and don't
// test the user themselves.
import calls
import server/backend { Staff }
import ./roles { Role }
import ./school { School }
import ./state { State }

pub fn check_head(staff: Staff) {
  if staff.role < Role.head.rank() { fail calls.forbidden("Only the head can do that.") }
}

// Everyone who is signed in may know about the school.
pub fn school_of(db: State) -> School {
  db.school else fail calls.invalid("The head hasn't opened the book yet.").with_code("not_open")
}
