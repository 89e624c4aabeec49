// Every apprentice at a glance, for the seniors.
import server/backend { Now, Staff, User }
import server/members { Member }
import server/saved_state
import ../share/roles { Role }
import ../share/standing { Tally }
import ./access
import ./account { name_of }
import ./learner { Learner }
import ./progress { jobs_and_styles, labels_in, tallies_in }
import ./sign_off_status { Label }
import ./specs
import ./state { State, database }

// learner.stet says what `is_former` and `is_current` mean.
pub data Apprentice { key id: Text, name: Text, is_former: Bool, styles: List<StyleTally> }
pub data StyleTally { key id: Text, name: Text, tally: Tally, label: Label?, is_current: Bool }

export query list(staff: Staff, now: Now) -> List<Apprentice> {
  claim if staff.role >= Role.senior.rank { succeeds }
  claim if succeeds {
    any saved_state.Database<State>.state(_) returned db {
      if db.is_valid() {
        every card in result { card.has_her_standings_and_labels(db) }
      }
    }
  }

  overview(database.state(), User.of_staff(staff), now, database.members().list().items)
}

fn overview(db: State, user: User, now: Moment, everyone: [Member]) -> List<Apprentice> {
  claim if specs.is_senior(user) { succeeds }
  claim if succeeds and db.is_valid() {
    every card in result { card.has_her_standings_and_labels(db) }
  }

  // Whoever has logged a job is listed, even if she has since been promoted or has left.
  claim every member in everyone {
    if succeeds and db.is_valid() and any id: Text { db.jobs.row(id)?.apprentice_id == member.id } {
      any card in result { card.id == member.id }
    }
  }

  everyone
    .map(member => card_for(db, user, now, member))
    .filter(it => not it.is_former or not it.styles.is_empty())
    .sorted_by(it => (it.is_former, it.name[..]))
}

fn card_for(db: State, user: User, now: Moment, member: Member) -> Apprentice {
  claim if specs.is_senior(user) { succeeds }
  claim if succeeds and db.is_valid() {
    result.id == member.id and result.has_her_standings_and_labels(db)
  }

  learner = Learner(member.id, member)
  (_, styles) = jobs_and_styles(db, user, now, learner)
  tallies = styles.map(style => StyleTally {
    id: style.id,
    name: style.name,
    tally: style.tally,
    label: style.sign_off.label,
    is_current: style.sign_off.is_current,
  })

  prove tallies.map(it => (it.id, it.name, it.tally)) == tallies_in(styles)
  prove tallies.map(it => (it.id, it.label, it.is_current)) == labels_in(styles)
  Apprentice {
    id: member.id,
    name: name_of(db, member.id),
    is_former: learner.is_former,
    styles: tallies,
  }
}

spec fn Apprentice.has_her_standings_and_labels(self, db: State) -> Bool {
  specs.are_standings_of(@styles.map(it => (it.id, it.name, it.tally)), db, @id)
    and specs.are_labels_of(@styles.map(it => (it.id, it.label, it.is_current)), db, @id)
}
