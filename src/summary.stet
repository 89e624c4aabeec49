// A job and its outcome, as every screen shows them.
import fields
import time { Date }
import server/backend { User }
import ../share/dates
import ../share/finding { Finding, finding_of }
import ../share/head { Section, Zone }
import ../share/readiness { Evidence, zones_shown }
import ../share/status { Status, status_of }
import ../share/verdict { Verdict }
import ./access
import ./account { name_of }
import ./rows { Job, Visit }
import ./specs
import ./state { State }

// `verdict` is none unless the job counts. `shown` has her sections that were rated 3 or better.
pub data Summary {
  key id: Text,
  number: Int,
  style_id: Text,
  style: Text,
  braided_on: Date,
  apprentice: Text,
  senior: Text,
  sections: List<Section>,
  status: Status,
  verdict: Verdict?,
  shown: List<Zone>,
}

pub Summary is fields.Fields

pub fn Summary.evidence(self) -> Evidence {
  Evidence { id: @id, number: @number, braided_on: @braided_on, verdict: @verdict, shown: @shown }
}

// It has this job's style, day, braiders and sections, and the outcome of its latest rating.
pub spec fn Summary.is_true_to(self, db: State, now: Moment, id: Str, job: Job) -> Bool {
  days = time.date(now).day_number() - job.braided_on.day_number()
  @id == id
    and @number == job.number
    and @style_id == job.style_id
    and @style == db.styles.row(job.style_id)?.name
    and @braided_on == job.braided_on
    and @apprentice == (db.names.row(job.apprentice_id) else "Someone")
    and @senior == (db.names.row(job.senior_id) else "Someone")
    and @sections == job.sections
    and @verdict == specs.verdict_on(db, id, job)
    and @shown == specs.shown_on(db, id, job)
    and @status == status_of(specs.finding_on(db, id, job), days)
}

// It's true to a saved job that `user` may see.
pub spec fn Summary.is_fit_for(self, user: User, db: State, now: Moment) -> Bool {
  db.jobs.row(@id) is some(job)
    and specs.may_see(user, job.apprentice_id)
    and @is_true_to(db, now, @id, job)
}

pub fn summarize(db: State, user: User, now: Moment, id: Str, job: Job) -> Summary {
  claim if db.is_valid() and specs.may_see_job(db, user, id) { result.is_true_to(db, now, id, job) }

  rated = access.visit(db, user, id)
  found = finding_at(rated, job)
  Summary {
    id,
    number: job.number,
    style_id: job.style_id,
    style: access.style_name(db, job.style_id),
    braided_on: job.braided_on,
    apprentice: name_of(db, job.apprentice_id),
    senior: name_of(db, job.senior_id),
    sections: job.sections,
    status: status_of(found, dates.days_between(job.braided_on, time.date(now))),
    verdict: found?.verdict(),
    shown: if rated is some(visit) { zones_shown(job.sections, visit.marks) } else { [] },
  }
}

pub fn finding_at(rated: Visit?, job: Job) -> Finding? {
  visit = try rated
  finding_of(job.sections, visit.marks, dates.days_between(job.braided_on, visit.returned_on))
}

pub fn summarize_all(db: State, user: User, now: Moment, jobs: [(Text, Job)]) -> List<Summary> {
  spec are_open = db.is_valid()
    and every (job_id, _) in jobs { specs.may_see_job(db, user, job_id) }
  claim if are_open { are_true_to(result, db, now, jobs) }
  claim every style_id: Text {
    if are_open {
      verdicts_shown(style_id, result) == specs.verdicts_in(style_id, jobs, db)
    }
  } by {
    summaries_keep_verdicts_and_evidence(result, db, now, jobs, style_id)
  }

  claim every style_id: Text {
    if are_open {
      evidence_shown(style_id, result) == specs.evidence_in(style_id, jobs, db)
    }
  } by {
    summaries_keep_verdicts_and_evidence(result, db, now, jobs, style_id)
  }

  jobs.map(((id, job)) => summarize(db, user, now, id, job))
}

// Returns what the jobs in one style have to say, in the same order.
pub fn evidence_in(style_id: Str, summaries: [Summary]) -> List<Evidence> {
  claim result == evidence_shown(style_id, summaries)

  summaries.filter(job => job.style_id == style_id).map(job => job.evidence())
}

pub spec fn are_true_to(summaries: [Summary], db: State, now: Moment, jobs: [(Text, Job)]) -> Bool {
  summaries.size == jobs.size
    and every i in 0..jobs.size { summaries[i].is_true_to(db, now, jobs[i].0, jobs[i].1) }
}

pub spec fn verdicts_shown(style_id: Str, summaries: [Summary]) -> [Verdict?] {
  summaries.filter(job => job.style_id == style_id).map(job => job.verdict)
}

pub spec fn evidence_shown(style_id: Str, summaries: [Summary]) -> [Evidence] {
  summaries.filter(job => job.style_id == style_id).map(job => job.evidence())
}

proof fn summaries_keep_verdicts_and_evidence(
  summaries: [Summary],
  db: State,
  now: Moment,
  jobs: [(Text, Job)],
  style_id: Str,
) {
  require are_true_to(summaries, db, now, jobs)
  claim verdicts_shown(style_id, summaries) == specs.verdicts_in(style_id, jobs, db)
  claim evidence_shown(style_id, summaries) == specs.evidence_in(style_id, jobs, db)

  last = jobs.size - 1
  if last >= 0 {
    summaries_keep_verdicts_and_evidence(summaries[..last], db, now, jobs[..last], style_id)
  }
}
