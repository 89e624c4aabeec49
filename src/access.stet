// Who may see and do what. Queries and mutations get their rows from these functions, and don't
// test the user themselves.
import server/backend { User }
import ./state { State, Style }

// Everyone who is signed in may see the styles. They come with their ids, in order of name.
pub fn styles(db: State, _user: User) -> List<(Text, Style)> {
  db.styles.all_by(it => it.name).to_list()
}
