// A job and its outcome, as every screen shows them.
import fields
import time { Date }
import server/backend { User }
import ../share/dates
import ../share/head { Section }
import ../share/status { Status, status_of }
import ../share/verdict { Verdict, judge }
import ./access
import ./account { name_of }
import ./rows { Job }
import ./specs
import ./state { State }

// `verdict` is none unless the job counts.
pub data Summary {
  key id: Text,
  number: Int,
  style_id: Text,
  style: Text,
  braided_on: Date,
  apprentice: Text,
  senior: Text,
  sections: List<Section>,
  status: Status,
  verdict: Verdict?,
}

pub Summary is fields.Fields

// It has this job's style and sections, and the outcome of its latest rating.
pub spec fn Summary.is_true_to(self, db: State, now: Moment, id: Str, job: Job) -> Bool {
  has_returned = specs.latest_visit(db, id) is not none
  days = time.date(now).day_number() - job.braided_on.day_number()
  @id == id
    and @number == job.number
    and @style_id == job.style_id
    and @style == db.styles.row(job.style_id)?.name
    and @sections == job.sections
    and @verdict == specs.verdict_on(db, id, job)
    and @status == status_of(@verdict, has_returned, days)
}

pub fn summarize(db: State, user: User, now: Moment, id: Str, job: Job) -> Summary {
  claim if db.is_valid() and specs.may_see_job(db, user, id) { result.is_true_to(db, now, id, job) }

  visit = access.visit(db, user, id)
  outcome = judge(job.sections, visit?.marks else [])
  Summary {
    id,
    number: job.number,
    style_id: job.style_id,
    style: access.style_name(db, job.style_id),
    braided_on: job.braided_on,
    apprentice: name_of(db, job.apprentice_id),
    senior: name_of(db, job.senior_id),
    sections: job.sections,
    status: status_of(
      outcome,
      has_returned: visit is not none,
      days_since_braiding: dates.days_between(job.braided_on, time.date(now)),
    ),
    verdict: outcome,
  }
}

pub fn summarize_all(db: State, user: User, now: Moment, jobs: [(Text, Job)]) -> List<Summary> {
  jobs.map(((id, job)) => summarize(db, user, now, id, job))
}
