// The salon's list of styles. Progress is judged style by style, so jobs choose from one list.
import server/backend { Tx, User }
import ./access
import ./rows
import ./state { State }

pub type StyleName = rows.StyleName

pub data ListedStyle { key id: Text, name: StyleName, is_retired: Bool }

const common_styles: List<StyleName> = [
  "Box braids",
  "Cornrows",
  "Feed-in braids",
  "Fulani braids",
  "Goddess braids",
  "Knotless braids",
  "Passion twists",
  "Senegalese twists",
]

// Gives a new salon some styles, so that its first job can be logged straight away.
pub fn add_common_ones(edit db: State, edit tx: Tx) {
  if db.styles.size() > 0 { return }
  for name in common_styles { db.styles.insert(tx.new_id(), rows.Style { name }) }
}

export query list(user: User, db: State) -> List<ListedStyle> {
  access.styles(db, user).map(((id, style)) => {
    ListedStyle { id, name: style.name, is_retired: style.is_retired }
  })
}
