// The first screen: her own progress for an apprentice, and the return visits for a senior.
import calls
import time
import server/backend { Now, User }
import ../share/dates
import ../share/status { weeks_to_return }
import ./access
import ./jobs { JobNumber }
import ./learner { Learner }
import ./progress { Progress, progress_of }
import ./specs
import ./state { State }
import ./summary { Summary, finding_at, summarize_all }

pub type Home = for_apprentice(progress: Progress) | for_senior(visits: Visits)

// `expected` has those of the waiting jobs that have waited longest.
pub data Visits { part_rated: List<Summary>, expected: List<Summary>, waiting_count: Int }

const expected_shown = 20

export query get(user: User, db: State, now: Now) -> Home {
  claim succeeds == (specs.is_senior(user) or db.names.row(user.id) is not none)
  claim if succeeds and db.is_valid() and not specs.is_senior(user) {
    result is :for_apprentice(hers) and hers.has_standings_and_labels_of(db, user.id)
  }

  if access.is_apprentice(user) {
    herself = Learner { id: user.id, is_former: false }
    return :for_apprentice(progress_of(db, user, now, herself))
  }

  ratable = access.jobs(db, user)
    .filter(((id, job)) => access.job_refusal(db, user, id, job, :rate) is none)
  summaries = summarize_all(db, user, now, ratable)
  waiting = summaries.filter(job => is_expected_back(job, now))
  :for_senior(Visits {
    part_rated: summaries.filter(job => job.status is :part_rated),
    expected: waiting[..min(expected_shown, waiting.size)],
    waiting_count: waiting.size,
  })
}

// A client who came back too soon may still come again.
fn is_expected_back(job: Summary, now: Moment) -> Bool {
  job.status is :waiting | :too_soon
    and dates.days_between(job.braided_on, time.date(now)) <= weeks_to_return * 7
}

pub data Found { id: Text, is_to_rate: Bool }

export query look_up(user: User, db: State, number: JobNumber) -> Found {
  claim succeeds == any job_id: Text {
    specs.may_see_job(db, user, job_id) and db.jobs.row(job_id)?.number == number
  }

  claim if succeeds {
    specs.may_see_job(db, user, result.id) and db.jobs.row(result.id)?.number == number
  }

  (id, job) = access.job_numbered(db, user, number)
    else fail calls.invalid("There's no job {number}.", field: "number")
  Found {
    id,
    is_to_rate: access.job_refusal(db, user, id, job, :rate) is none
      and finding_at(access.visit(db, user, id), job) is none | some(:too_soon),
  }
}
