// What a job's form offers to choose from.
import server/backend { Now, User }
import ../share/head { Zone }
import ../share/readiness { gaps_in, run_of }
import ./access
import ./account { name_of }
import ./jobs { Details, LoggedJob }
import ./people_rules { is_working_senior }
import ./rows { Job }
import ./state { State, database }
import ./summary { evidence_in, summarize_all }

pub data Choice { key id: Text, name: Text }
pub data Choices { styles: List<Choice>, seniors: List<Choice> }
pub data Correction { details: Details, choices: Choices }

export query for_new_job(user: User) -> Choices {
  access.check_may_log(user)
  choices_for(database.state(), user, none)
}

pub data ToShow { key style_id: Text, zones: List<Zone> }

// The sections that she still has to show in each style, so that she can plan her share.
export query still_to_show(user: User, db: State, now: Now) -> List<ToShow> {
  access.check_may_log(user)
  her_jobs = summarize_all(db, user, now, access.jobs_of(db, user, user.id))
  access.styles(db, user).map(((style_id, _)) => {
    ToShow { style_id, zones: gaps_in(run_of(evidence_in(style_id, her_jobs))).to_show }
  })
}

export query for_correction(user: User, id: Text) -> Correction {
  db = database.state()
  job = access.job(db, user, id, :correct)
  Correction { details: LoggedJob(id, job).details, choices: choices_for(db, user, job) }
}

// A saved job's own style and senior stay on offer, even if one is retired or the other has left.
fn choices_for(db: State, user: User, job: Job?) -> Choices {
  styles =
    access.styles(db, user).filter(((id, style)) => not style.is_retired or job?.style_id == id)
  seniors = database.members()
    .list().items
    .filter(member => { is_working_senior(member) or job?.senior_id == member.id })

  Choices {
    styles: styles.map(((id, style)) => Choice { id, name: style.name }),
    seniors: seniors.map(member => Choice { id: member.id, name: name_of(db, member.id) }),
  }
}
