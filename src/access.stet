// Who may see and do what. Queries and mutations get their rows from these functions, and don't
// test the user themselves.
import calls
import server/backend { Staff, User }
import ../share/roles { Role }
import ./rows { Style }
import ./state { State }

pub fn check_may_give_roles(staff: Staff) {
  if staff.role < Role.owner.rank { fail calls.forbidden("Only an owner can give out roles.") }
}

// Everyone who is signed in may see the styles. They come with their ids, in order of name.
pub fn styles(db: State, _user: User) -> List<(Text, Style)> {
  db.styles.all_by(it => it.name).to_list()
}

pub fn check_may_log(user: User) {
  if roles.is_senior(user.role) { fail calls.forbidden("A job is logged by its apprentice.") }
}
