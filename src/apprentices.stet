// Every apprentice at a glance, for the seniors.
import server/backend { Now, Staff, User }
import ../share/roles
import ../share/standing { Tally }
import ./access
import ./account { name_of }
import ./progress { by_style }
import ./state { database }
import ./summary { summarize_all }

// A former apprentice has been promoted, or has left.
pub data Apprentice { key id: Text, name: Text, is_former: Bool, styles: List<StyleTally> }
pub data StyleTally { key id: Text, name: Text, tally: Tally }

export query list(staff: Staff, now: Now) -> List<Apprentice> {
  (db, user) = (database.state(), User.of_staff(staff))
  everyone = database.members().list().items.map(member => {
    her_jobs = summarize_all(db, user, now, access.jobs_of(db, user, member.id))
    Apprentice {
      id: member.id,
      name: name_of(db, member.id),
      is_former: member.disabled or roles.is_senior(member.role),
      styles: by_style(her_jobs)
        .map(style => StyleTally { id: style.id, name: style.name, tally: style.tally }),
    }
  })

  everyone
    .filter(it => not it.is_former or not it.styles.is_empty())
    .sorted_by(it => (it.is_former, it.name[..]))
}
