// The salon's list of styles. Progress is judged style by style, so jobs choose from one list.
import calls { Edit }
import unicode
import server/backend { Tx, User }
import ./access
import ./rows
import ./state { State }

pub type StyleName = rows.StyleName

pub data ListedStyle { key id: Text, name: StyleName, is_retired: Bool }

const common_styles: List<StyleName> = [
  "Box braids",
  "Cornrows",
  "Feed-in braids",
  "Fulani braids",
  "Goddess braids",
  "Knotless braids",
  "Passion twists",
  "Senegalese twists",
]

// Gives a new salon some styles, so that its first job can be logged straight away.
pub fn add_common_ones(edit db: State, edit tx: Tx) {
  if db.styles.size() > 0 { return }
  for name in common_styles { db.styles.insert(tx.new_id(), rows.Style { name }) }
}

export query list(user: User, db: State) -> List<ListedStyle> {
  access.styles(db, user).map(((id, style)) => {
    ListedStyle { id, name: style.name, is_retired: style.is_retired }
  })
}

export mutation add(user: User, edit db: State, edit tx: Tx, name: StyleName) {
  access.check_may_keep_styles(user)
  id = tx.new_id()
  check_name_is_free(db, name, id)
  db.styles.insert(id, rows.Style { name })
}

export mutation rename(user: User, edit db: State, id: Text, change: Edit<StyleName>) -> StyleName {
  saved = access.style_to_change(db, user, id)
  name = change.over(saved.name)
  check_name_is_free(db, name, id)
  db.styles.put(id, rows.Style { ..saved, name })
  name
}

export mutation set_retired(user: User, edit db: State, id: Text, is_retired: Bool) {
  saved = access.style_to_change(db, user, id)
  db.styles.put(id, rows.Style { ..saved, is_retired })
}

fn check_name_is_free(db: State, name: Str, own_id: Str) {
  wanted = as_read(name)
  for (id, other) in db.styles.all().to_list() {
    if id != own_id and as_read(other.name) == wanted {
      fail calls.invalid("“{other.name}” is already on the list.")
    }
  }
}

// This isn't the unique index's key, since a salon that already has such a pair then couldn't
// start.
fn as_read(name: Str) -> Text {
  visible = unicode.split_where(unicode.name_key(name), unicode.is_default_ignorable).join("")
  unicode.words(visible).join(" ")
}
