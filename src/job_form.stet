// What a job's form offers to choose from.
import server/backend { User }
import ./access
import ./account { name_of }
import ./job_rules { is_working_senior }
import ./jobs { Details, LoggedJob }
import ./rows { Job }
import ./state { State, database }

pub data Choice { key id: Text, name: Text }
pub data Choices { styles: List<Choice>, seniors: List<Choice> }
pub data Correction { details: Details, choices: Choices }

export query for_new_job(user: User) -> Choices {
  access.check_may_log(user)
  choices_for(database.state(), user, none)
}

export query for_correction(user: User, id: Text) -> Correction {
  db = database.state()
  job = access.job(db, user, id, :correct)
  Correction { details: LoggedJob(id, job).details, choices: choices_for(db, user, job) }
}

// A saved job's own style and senior stay on offer, even if one is retired or the other has left.
fn choices_for(db: State, user: User, job: Job?) -> Choices {
  styles =
    access.styles(db, user).filter(((id, style)) => not style.is_retired or job?.style_id == id)
  seniors = database.members()
    .list().items
    .filter(member => { is_working_senior(member) or job?.senior_id == member.id })

  Choices {
    styles: styles.map(((id, style)) => Choice { id, name: style.name }),
    seniors: seniors.map(member => Choice { id: member.id, name: name_of(db, member.id) }),
  }
}
