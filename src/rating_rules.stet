// The conditions in `State.rules` and `State.invariants` on ratings, in the same order as there.
import server/private_rows
import server/saved_state { Tx }
import ../share/dates
import ../share/head
import ../share/roles { is_senior }
import ./people_rules { is_signed }
import ./rows { Job, Visit }
import ./state { State }

pub fn are_never_changed(before: State, after: State) -> Bool {
  after.ratings.all_old_rows(before.ratings, _ => false)
}

pub fn new_ones_go_last(before: State, after: State) -> Bool {
  after.ratings.all_changes(before.ratings, ((job_id, number), old_rating, _) => {
    old_rating is not none or number >= before.ratings.count_under(job_id)
  })
}

pub fn are_given_by_seniors(before: State, after: State, tx: Tx) -> Bool {
  after.ratings.all_changes(before.ratings, ((job_id, _), _, _) => {
    is_senior(tx.role) and after.jobs.get(job_id) is some(job) and job.apprentice_id != tx.user_id
  })
}

pub fn are_signed_and_fit_their_jobs(before: State, after: State, tx: Tx) -> Bool {
  after.ratings.all_changes(before.ratings, ((job_id, _), _, new_row) => {
    stored = new_row else return true
    job = after.jobs.get(job_id) else return false
    rating = stored.read(private_rows.read_as(job.apprentice_id)) else return false
    is_signed(rating.saved, tx) and visit_fits(rating.visit, job, tx.now)
  })
}

pub fn visit_fits(rated: Visit?, job: Job, now: Moment) -> Bool {
  visit = rated else return true
  job.braided_on <= visit.returned_on
    and dates.has_begun(visit.returned_on, now)
    and visit.marks.map(mark => mark.zone) == head.braided_zones(job.sections)
}

// ## Invariants

// This is why `access.visit` can find a job's latest rating by counting them.
pub fn have_no_gap(before: State, after: State) -> Bool {
  after.ratings.all_changes(before.ratings, ((job_id, number), _, new_rating) => {
    new_rating is not none and is_in_sequence(after, job_id, number)
  })
}

pub fn all_are_in_sequence(db: State) -> Bool {
  claim if result { db.has_ratings_in_sequence() }

  db.ratings.all().keys().all(((job_id, number)) => is_in_sequence(db, job_id, number))
}

fn is_in_sequence(db: State, job_id: Str, number: Int) -> Bool {
  spec total = db.ratings.count_in(:under(job_id))
  claim total <= Int.max_value()
  claim result == (0 <= number < total and db.ratings.row((job_id, total - 1)) is not none)

  count = db.ratings.count_under(job_id)
  0 <= number < count and db.ratings.has((job_id, count - 1))
}

// Otherwise she couldn't open it, and would be shown a different standing than the seniors are.
pub fn belong_to_their_apprentices(before: State, after: State) -> Bool {
  are_hers = after.ratings.all_changes(before.ratings, ((job_id, _), _, new_rating) => {
    rating = new_rating else return true
    after.jobs.get(job_id)?.apprentice_id == rating.owner
  })

  stay_hers = after.jobs.all_changes(before.jobs, (id, old_job, new_job) => {
    earlier = old_job else return true
    new_job?.apprentice_id == earlier.apprentice_id or after.ratings.count_under(id) == 0
  })

  are_hers and stay_hers
}
