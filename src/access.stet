// Who may see and do what. Queries and mutations get their rows from these functions, and don't
// test the user themselves.
import calls
import server/backend { Staff, User }
import server/private_rows { Private }
import ../share/dates
import ../share/roles { Role }
import ./rows { Decision, Job, Rating, Style, Visit }
import ./specs
import ./state { State }

pub fn is_apprentice(user: User) -> Bool { not roles.is_senior(user.role) }

pub fn check_may_give_roles(staff: Staff) {
  if staff.role < Role.owner.rank { fail calls.forbidden("Only an owner can give out roles.") }
}

// ## Styles

// Everyone who is signed in may see the styles. They come with their ids, in order of name.
pub fn styles(db: State, _user: User) -> List<(Text, Style)> {
  db.styles.all_by(it => it.name).to_list()
}

pub fn style(db: State, id: Str) -> Style {
  db.styles.get(id) else fail calls.not_found("There's no such style.")
}

pub fn style_name(db: State, id: Str) -> Text {
  db.styles.get(id)?.name else panic("a job's style is never deleted")
}

pub fn check_may_keep_styles(user: User) {
  if is_apprentice(user) {
    fail calls.forbidden("Only a senior braider can change the styles.")
  }
}

pub fn style_to_change(db: State, user: User, id: Str) -> Style {
  check_may_keep_styles(user)
  style(db, id)
}

// ## Jobs

pub fn check_may_log(user: User) {
  if roles.is_senior(user.role) { fail calls.forbidden("A job is logged by its apprentice.") }
}

fn may_see_work_of(user: User, apprentice_id: Str) -> Bool {
  roles.is_senior(user.role) or user.id == apprentice_id
}

// Returns every job that `user` may see, with its id, oldest first.
pub fn jobs(db: State, user: User) -> List<(Text, Job)> {
  claim succeeds
  claim if succeeds {
    if specs.is_senior(user) {
      specs.is_all_work(result, db)
    } else {
      specs.is_work_of(result, db, user.id)
    }
  }

  if is_apprentice(user) { return jobs_of(db, user, user.id) }
  oldest_first(db.jobs.all().to_list())
}

// The same for one apprentice's jobs.
pub fn jobs_of(db: State, user: User, apprentice_id: Str) -> List<(Text, Job)> {
  claim succeeds == specs.may_see(user, apprentice_id)
  claim if succeeds { specs.is_work_of(result, db, apprentice_id) }

  if not may_see_work_of(user, apprentice_id) {
    fail calls.forbidden("You can only see your own work.")
  }

  oldest_first(db.jobs.all_with_key(it => it.apprentice, apprentice_id).to_list())
}

fn oldest_first(found: [(Text, Job)]) -> List<(Text, Job)> {
  claim is_permutation(result, found) and specs.is_oldest_first(result)

  found.sorted_by(((_, job)) => (job.braided_on, job.number))
}

// Returns none if there's no such job that `user` may see.
pub fn job_numbered(db: State, user: User, number: Int) -> (Text, Job)? {
  claim if result is some((job_id, job)) {
    db.jobs.row(job_id) == job and job.number == number and specs.may_see(user, job.apprentice_id)
  }

  claim every job_id: Text {
    if db.jobs.row(job_id) is some(job)
        and job.number == number
        and specs.may_see(user, job.apprentice_id) {
      result == (job_id, job)
    }
  }

  (id, found) = try db.jobs.find(it => it.number, number)
  if may_see_work_of(user, found.apprentice_id) { (id, found) } else { none }
}

pub type JobAction = see | correct | remove | rate

// Returns the job if `user` may do `action` to it. Another apprentice can't tell that it exists.
pub fn job(db: State, user: User, id: Str, action: JobAction) -> Job {
  claim if succeeds {
    db.jobs.row(id) == result and specs.may_see(user, result.apprentice_id)
  }

  claim if action is :see {
    succeeds == (db.jobs.row(id) is some(row) and specs.may_see(user, row.apprentice_id))
  }

  missing = calls.not_found("That job isn't here. It may have been removed.")
  saved = db.jobs.get(id) else fail missing
  if not may_see_work_of(user, saved.apprentice_id) { fail missing }
  if job_refusal(db, user, id, saved, action) is some(reason) { fail calls.forbidden(reason) }
  saved
}

// Returns why someone who can see a job may not do `action` to it, or none if she may. Queries ask
// this too, so the page offers only what the server would allow.
pub fn job_refusal(db: State, user: User, id: Str, saved: Job, action: JobAction) -> Literal? {
  // The rules in state.stet would all hold if nobody could rate, so this says exactly who can.
  claim if action is :rate {
    (result is none) == (user.role >= Role.senior.rank and saved.apprentice_id != user.id)
  }

  reason_to_refuse(
    action,
    is_senior: roles.is_senior(user.role),
    is_hers: saved.apprentice_id == user.id,
    is_fixed: is_fixed(db, id),
  )
}

// Its apprentice could otherwise hide a head that's going badly, or move it behind her good ones.
pub fn check_may_refile(user: User, saved: Job, now: Moment) {
  if saved.apprentice_id == user.id and dates.is_late_change(now, saved.logged_at) {
    fail calls.forbidden(
      "You logged this job over a day ago, so ask a senior braider to change its number, style or day."
    )
  }
}

pub fn is_fixed(db: State, job_id: Str) -> Bool { db.ratings.count_under(job_id) > 0 }

// The first row that matches wins.
table reason_to_refuse(
  action: JobAction,
  is_senior: Bool,
  is_hers: Bool,
  is_fixed: Bool,
) -> Literal? {
  :rate    | false | _    | _    => "Only a senior braider can rate a job."
  :rate    | _     | true | _    => "You were the apprentice on this job, so you can't rate it."
  :correct | _     | _    | true => "This job has been rated, so who braided what is fixed."
  :remove  | _     | _    | true => "This job has been rated, so it can't be removed."
  :remove  | _     | true | _    => "You can't remove your own job. Ask a senior braider."
  _        | _     | _    | _    => none
}

// ## Ratings

pub fn times_rated(db: State, job_id: Str) -> Int { db.ratings.count_under(job_id) }

// Returns every rating that has been saved for a job, oldest first.
pub fn ratings(db: State, user: User, job_id: Str) -> List<Rating> {
  db.ratings.all().under(job_id).values().filter_map(stored => open_rating(user, stored))
}

// Returns what the job's latest rating found, or none if it has none or that was withdrawn.
pub fn visit(db: State, user: User, job_id: Str) -> Visit? {
  claim if db.is_valid() {
    result
      == if specs.may_see_job(db, user, job_id) { specs.latest_visit(db, job_id) } else { none }
  }

  (try latest_rating(db, user, job_id)).visit
}

pub fn latest_rating(db: State, user: User, job_id: Str) -> Rating? {
  claim if db.is_valid() {
    result
      == if specs.may_see_job(db, user, job_id) { specs.latest_rating(db, job_id) } else { none }
  }

  open_rating(user, try db.ratings.get((job_id, db.ratings.count_under(job_id) - 1)))
}

// This is the only way to look inside a rating, as a claim in main.stet says.
pub fn open_rating(user: User, stored: Private<Rating>) -> Rating? {
  claim (result is not none) == (user.role >= Role.senior.rank or stored.owner == user.id)

  if not may_see_work_of(user, stored.owner) { return none }
  stored.read(private_rows.read_as(stored.owner))
}

// ## Sign-offs

// Returns her sign-offs and takings back in one style, oldest first. This is the only way to look
// inside them, as a claim in main.stet says.
pub fn decisions(db: State, user: User, apprentice_id: Str, style_id: Str) -> List<Decision> {
  claim if specs.may_see(user, apprentice_id) {
    result == specs.decisions_on(db, apprentice_id, style_id)
  } else {
    result.is_empty()
  }

  if not may_see_work_of(user, apprentice_id) { return [] }
  stored = db.decisions.get((apprentice_id, style_id)) else return []
  stored.read(private_rows.read_as(apprentice_id)) else panic("her decisions belong to her")
}

pub fn may_decide(user: User, apprentice_id: Str) -> Bool {
  // The rules in state.stet would all hold if nobody could, so this says exactly who can.
  claim result == (user.role >= Role.senior.rank and user.id != apprentice_id)

  roles.is_senior(user.role) and user.id != apprentice_id
}

pub fn check_may_decide(user: User, apprentice_id: Str) {
  if not may_decide(user, apprentice_id) {
    fail calls.forbidden("Only a senior braider signs off or takes back, and never for herself.")
  }
}
