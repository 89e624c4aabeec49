// What the claims about queries mean by "her jobs" or "its latest rating", in terms of the saved
// rows. Nothing here runs. It mustn't call access.stet, or one slip would change both.
import server/backend { User }
import server/private_rows { Private }
import ../share/finding { Finding, finding_of }
import ../share/head { Zone, hold_at }
import ../share/readiness { Evidence, zones_shown }
import ../share/roles { Role }
import ../share/standing { Tally, tally_of }
import ../share/verdict { Verdict }
import ./rows { Decision, Job, Rating, Visit }
import ./sign_off_status { Label, label_of }
import ./state { State }

pub spec fn is_senior(user: User) -> Bool { user.role >= Role.senior.rank }

pub spec fn may_see(user: User, apprentice_id: Str) -> Bool {
  is_senior(user) or user.id == apprentice_id
}

pub spec fn may_see_job(db: State, user: User, job_id: Str) -> Bool {
  db.jobs.row(job_id) is some(job) and may_see(user, job.apprentice_id)
}

// ## Jobs

// `listed` has each of this apprentice's jobs once, oldest first, and nobody else's.
pub spec fn is_work_of(listed: [(Text, Job)], db: State, apprentice_id: Str) -> Bool {
  are_saved_and_in_order(listed, db)
    and (every (_, job) in listed { job.apprentice_id == apprentice_id })
    and every id: Text {
      if db.jobs.row(id) is some(job) and job.apprentice_id == apprentice_id {
        listed.has((id, job))
      }
    }
}

// The same for the whole salon's jobs.
pub spec fn is_all_work(listed: [(Text, Job)], db: State) -> Bool {
  are_saved_and_in_order(listed, db) and every id: Text {
    if db.jobs.row(id) is some(job) { listed.has((id, job)) }
  }
}

spec fn are_saved_and_in_order(listed: [(Text, Job)], db: State) -> Bool {
  (every (id, job) in listed { db.jobs.row(id) == job })
    and listed.all_distinct(entry => entry.0)
    and is_oldest_first(listed)
}

// This goes by the day of braiding, and then by the job number.
pub spec fn is_oldest_first(listed: [(Text, Job)]) -> Bool {
  every j in 0..listed.size {
    every i in 0..j {
      spec (earlier, later) = (listed[i].1, listed[j].1)
      earlier.braided_on < later.braided_on
        or (earlier.braided_on == later.braided_on and earlier.number <= later.number)
    }
  }
}

// ## Ratings

// The lemma below shows that this is the latest.
pub spec fn latest_rating(db: State, job_id: Str) -> Rating? {
  count = db.ratings.count_in(:under(job_id))
  if not 0 < count <= Int.max_value() { return none }
  rating_in(try db.ratings.row((job_id, count - 1)))
}

pub spec fn latest_visit(db: State, job_id: Str) -> Visit? { (try latest_rating(db, job_id)).visit }

spec fn rating_in(stored: Private<Rating>) -> Rating? {
  stored.read(private_rows.read_as(stored.owner))
}

// A new rating goes after the others, so the one with the highest number was saved last.
pub proof fn the_highest_numbered_rating_counts(db: State, job_id: Str, number: Int) {
  require db.is_valid()
  require every other: Int { other <= number or db.ratings.row((job_id, other)) is none }
  claim if db.ratings.row((job_id, number)) is some(stored) {
    latest_rating(db, job_id) == rating_in(stored)
  }
}

// ## Judging

pub spec fn finding_on(db: State, id: Str, job: Job) -> Finding? {
  visit = try latest_visit(db, id)
  finding_of(
    job.sections,
    visit.marks,
    visit.returned_on.day_number() - job.braided_on.day_number(),
  )
}

pub spec fn verdict_on(db: State, id: Str, job: Job) -> Verdict? {
  (try finding_on(db, id, job)).verdict()
}

// The job is partly rated or too soon to tell, and has been for over 24 hours. This spells out the
// 24, so that a slip in lapse.stet can't change it too.
pub spec fn has_lapsed(db: State, id: Str, now: Moment) -> Bool {
  db.jobs.row(id) is some(job)
    and finding_on(db, id, job) is some(:part_rated | :too_soon)
    and latest_rating(db, id) is some(latest)
    and now - latest.saved.at > 24h
}

// The verdict on each of these jobs that's in this style, in the same order.
pub spec fn verdicts_in(style_id: Str, work: [(Text, Job)], db: State) -> [Verdict?] {
  work.filter(((_, job)) => job.style_id == style_id).map(((id, job)) => verdict_on(db, id, job))
}

// `shown` has the id, the name and the tally of each style that she has logged a job in, once. A
// tally is of just her jobs in that style, oldest first, each going by its latest rating.
pub spec fn are_standings_of(shown: [(Text, Text, Tally)], db: State, apprentice_id: Str) -> Bool {
  any work: List<(Text, Job)> {
    is_work_of(work, db, apprentice_id) and are_standings_in(shown, work, db)
  }
}

pub spec fn are_standings_in(shown: [(Text, Text, Tally)], work: [(Text, Job)], db: State) -> Bool {
  shown.all_distinct(style => style.0)
    and (every (_, job) in work {
      any (id, _, _) in shown { id == job.style_id }
    })
    and every (id, name, tally) in shown {
      (any (_, job) in work { job.style_id == id })
        and name == db.styles.row(id)?.name
        and tally == tally_of(verdicts_in(id, work, db))
    }
}

// ## Sign-offs

pub spec fn shown_on(db: State, id: Str, job: Job) -> List<Zone> {
  visit = latest_visit(db, id) else return []
  zones_shown(job.sections, visit.marks)
}

// What each of these jobs that's in this style has to say, in the same order.
pub spec fn evidence_in(style_id: Str, work: [(Text, Job)], db: State) -> [Evidence] {
  work.filter(((_, job)) => job.style_id == style_id).map(((id, job)) => Evidence {
    id,
    number: job.number,
    braided_on: job.braided_on,
    verdict: verdict_on(db, id, job),
    shown: shown_on(db, id, job),
  })
}

// `label` is the one that these jobs and her saved decisions give. Only "ready" may be left off,
// and only where the apprentice or the style is marked as no longer current.
pub spec fn is_her_label(
  label: Label?,
  is_current: Bool,
  jobs: [Evidence],
  decisions: [Decision],
) -> Bool {
  earned = label_of(jobs, decisions)
  label == if earned is some(:ready) and not is_current { none } else { earned }
}

// `shown` has a style's id, its label and whether it's current. Each label comes from all of her
// jobs in that style, each going by its latest rating.
pub spec fn are_labels_of(shown: [(Text, Label?, Bool)], db: State, apprentice_id: Str) -> Bool {
  any work: List<(Text, Job)> {
    is_work_of(work, db, apprentice_id) and are_labels_in(shown, work, db, apprentice_id)
  }
}

pub spec fn are_labels_in(
  shown: [(Text, Label?, Bool)],
  work: [(Text, Job)],
  db: State,
  apprentice_id: Str,
) -> Bool {
  every (id, label, is_current) in shown {
    is_her_label(label, is_current, evidence_in(id, work, db), decisions_on(db, apprentice_id, id))
  }
}

pub spec fn decisions_on(db: State, apprentice_id: Str, style_id: Str) -> List<Decision> {
  stored = db.decisions.row((apprentice_id, style_id)) else return []
  stored.read(private_rows.read_as(stored.owner)) else []
}

// ## What must never mislead the owner about an apprentice

// Every job that a tally takes for a pass was worn for a week, and none of her sections came out.
pub proof fn a_pass_shows_that_her_braids_last(db: State, id: Str, job: Job) {
  require verdict_on(db, id, job) is some(known) and known.held_as_well()
  claim latest_visit(db, id) is some(visit)
    and visit.returned_on.day_number() - job.braided_on.day_number() >= 7
    and every section in job.sections {
      if section.braider is :apprentice {
        hold_at(visit.marks, section.zone) is some(hold) and hold > 1
      }
    }
}

// A tally ignores such a job, as share/standing.stet shows.
pub proof fn too_worn_or_too_soon_is_neither_pass_nor_failure(db: State, id: Str, job: Job) {
  require finding_on(db, id, job) is some(:too_worn | :too_soon)
  claim verdict_on(db, id, job) is none
}
