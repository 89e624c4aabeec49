// All that's known about one job.
import server/backend { Now, User }
import ../share/head { Zone, hold_at }
import ./access
import ./account { name_of }
import ./jobs { LoggedJob }
import ./rows { Job, Stamp }
import ./sheet { Sheet, sheet_of }
import ./specs
import ./state { State }
import ./summary { Summary, summarize }

pub data JobReport {
  job: LoggedJob,
  summary: Summary,
  sheet: Sheet,
  history: List<Event>,
  is_fixed: Bool,
  may_correct: Bool,
  may_remove: Bool,
  may_rate: Bool,
}

pub data Event { who: Text, at: Moment, what: Happening }
pub type Happening = logged | corrected | rated(sheet: Sheet) | withdrew_rating

export query get(user: User, db: State, now: Now, id: Text) -> JobReport {
  claim succeeds == specs.may_see_job(db, user, id)
  claim if succeeds and db.is_valid() {
    db.jobs.row(id) is some(saved) and result.summary.is_true_to(db, now, id, saved)
  }

  // The marks that are drawn on the head are the ones that the outcome came from.
  claim if succeeds and db.is_valid() {
    match specs.latest_visit(db, id) {
      some(latest) => every zone: Zone {
        hold_at(result.sheet.marks, zone) == hold_at(latest.marks, zone)
      }
      none => every mark in result.sheet.marks { mark.hold is none }
    }
  }

  job = access.job(db, user, id, :see)
  JobReport {
    job: LoggedJob(id, job),
    summary: summarize(db, user, now, id, job),
    sheet: sheet_of(access.visit(db, user, id)),
    history: history_of(db, user, id, job),
    is_fixed: access.is_fixed(db, id),
    may_correct: access.job_refusal(db, user, id, job, :correct) is none,
    may_remove: access.job_refusal(db, user, id, job, :remove) is none,
    may_rate: access.job_refusal(db, user, id, job, :rate) is none,
  }
}

// This is in order of time, since a job can't be corrected once it's rated.
fn history_of(db: State, user: User, id: Str, job: Job) -> List<Event> {
  var history: List<Event> = [
    event(db, Stamp { user_id: job.apprentice_id, at: job.logged_at }, :logged),
  ]
  for stamp in job.corrections { history.push(event(db, stamp, :corrected)) }
  for rating in access.ratings(db, user, id) {
    what: Happening = if rating.visit is none {
      :withdrew_rating
    } else {
      :rated(sheet_of(rating.visit))
    }

    history.push(event(db, rating.saved, what))
  }

  history
}

fn event(db: State, stamp: Stamp, what: Happening) -> Event {
  Event { who: name_of(db, stamp.user_id), at: stamp.at, what }
}
