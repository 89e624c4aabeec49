// Logging a job, and putting it right before it's rated.
import calls { Edit, Seen }
import time { Date }
import server/backend { Tx, User }
import ../share/dates
import ../share/head { Sections }
import ./access
import ./people_rules { is_working_senior }
import ./rows { Job, Stamp }
import ./state { State }

pub type JobNumber = rows.JobNumber
pub type Note = rows.Note

// What's typed into a job's form. If `number` is none, the server chooses it.
pub data Details {
  number: JobNumber?,
  style_id: Text,
  braided_on: Date,
  senior_id: Text,
  sections: Sections,
  notes: Note,
}

pub spec fn Details.describe(self, job: Job) -> Bool {
  (@number is none or @number == job.number)
    and @style_id == job.style_id
    and @braided_on == job.braided_on
    and @senior_id == job.senior_id
    and @sections == job.sections
    and @notes == job.notes
}

// A job as someone saw it. A call that rests on who braided what passes this back, and is refused
// if the job has changed since. `corrected_at` gives away a change that has been changed back.
pub data LoggedJob { id: Text, details: Details, corrected_at: Moment? }

pub fn LoggedJob.new(id: Str, job: Job) -> LoggedJob {
  Job { number, style_id, braided_on, senior_id, sections, notes, .. } = job
  LoggedJob {
    id,
    details: Details { number, style_id, braided_on, senior_id, sections, notes },
    corrected_at: job.corrections.last()?.at,
  }
}

// Returns the new job's id.
export mutation log(user: User, edit db: State, edit tx: Tx, details: Details) -> Text {
  claim if succeeds { db.jobs.row(result) is some(job) and details.describe(job) }

  access.check_may_log(user)
  check_style(db, details.style_id)
  check_senior(tx, details.senior_id, user.id)
  check_day(details.braided_on, logged_at: tx.now, now: tx.now)
  check_day_has_room(db, user.id, details.braided_on)
  number = details.number else next_number(db)
  check_number_is_free(db, number)

  Details { style_id, braided_on, senior_id, sections, notes, .. } = details
  id = tx.new_id()
  db.jobs.insert(id, Job {
    number,
    style_id,
    braided_on,
    apprentice_id: user.id,
    senior_id,
    sections,
    notes,
    logged_at: tx.now,
  })

  id
}

// A job may keep a style that has been retired, or a senior who has left.
export mutation correct(
  user: User,
  edit db: State,
  edit tx: Tx,
  id: Text,
  change: Edit<Details>,
) -> Details {
  claim if succeeds {
    (old db).jobs.row(id) is some(earlier)
      and db.jobs.row(id) is some(later)
      and change.over(LoggedJob(id, earlier).details).describe(later)
  }

  saved = access.job(db, user, id, :correct)
  Details { number: typed_number, style_id, braided_on, senior_id, sections, notes } =
    change.over(LoggedJob(id, saved).details)
  number = typed_number else saved.number
  if number != saved.number or style_id != saved.style_id or braided_on != saved.braided_on {
    access.check_may_refile(user, saved, tx.now)
  }

  if style_id != saved.style_id { check_style(db, style_id) }
  if senior_id != saved.senior_id { check_senior(tx, senior_id, saved.apprentice_id) }
  check_day(braided_on, logged_at: saved.logged_at, now: tx.now)
  if braided_on != saved.braided_on { check_day_has_room(db, saved.apprentice_id, braided_on) }
  if number != saved.number { check_number_is_free(db, number) }

  job = Job { ..saved, number, style_id, braided_on, senior_id, sections, notes }
  if job != saved {
    var corrections = saved.corrections.filter(stamp => stamp.user_id != user.id)
    corrections.push(Stamp { user_id: user.id, at: tx.now })
    db.jobs.put(id, Job { ..job, corrections })
  }

  LoggedJob(id, job).details
}

export mutation remove(user: User, edit db: State, seen: Seen<LoggedJob>) {
  id = seen.value.id
  saved = access.job(db, user, id, :remove)
  seen.check_unchanged(LoggedJob(id, saved))
  db.jobs.remove(id)
}

fn next_number(db: State) -> JobNumber {
  highest = db.jobs.all_by(it => it.number).reversed().limit(1).values().first()?.number else 0
  if JobNumber.of(highest + 1) is some(next) { return next }

  // Someone has typed the highest number that there is, so go back to the gaps.
  var lowest_free: JobNumber = 1
  while is_taken(db, lowest_free) { lowest_free += 1 }
  lowest_free
}

fn is_taken(db: State, number: JobNumber) -> Bool { db.jobs.count_by(it => it.number, number) > 0 }

fn check_number_is_free(db: State, number: JobNumber) {
  if is_taken(db, number) {
    fail calls.invalid("Another job already has that number.", field: "number")
  }
}

fn check_style(db: State, id: Str) {
  if db.styles.get(id)?.is_retired != false {
    fail calls.invalid("Choose a style that the salon offers.", field: "style_id")
  }
}

fn check_senior(tx: Tx, id: Str, apprentice_id: Str) {
  if id == apprentice_id or not is_working_senior(tx.members.get(id)) {
    fail calls.invalid("Choose the senior braider who shared this head.", field: "senior_id")
  }
}

fn check_day(day: Date, logged_at: Moment, now: Moment) {
  if not dates.has_begun(day, now) {
    fail calls.invalid("That day hasn't come yet.", field: "braided_on")
  }

  if dates.is_too_old_to_log(day, logged_at) {
    fail calls.invalid(
      "A job can't be dated more than {dates.max_days_to_log} days before it's logged.",
      field: "braided_on",
    )
  }
}

// Nobody braids this many heads in a day. The seniors' screens read every job, so with no limit one
// account could break them.
const max_jobs_in_a_day = 40

fn check_day_has_room(db: State, apprentice_id: Str, day: Date) {
  if db.jobs.count_by(it => it.working_day, (apprentice_id, day)) >= max_jobs_in_a_day {
    fail calls.invalid(
      "An apprentice can't have more than {max_jobs_in_a_day} jobs on one day.",
      field: "braided_on",
    )
  }
}
