// The longer conditions in `State.rules`. Each tests one change, given the State before and after.
import server/members { Member }
import server/saved_state { Tx }
import ../share/dates
import ../share/head
import ../share/roles { is_senior }
import ./rows { Job, Stamp, Visit }
import ./state { State }

pub fn belong_to_their_apprentices(before: State, after: State, tx: Tx) -> Bool {
  after.jobs.all_changes(before.jobs, (_, old_job, new_job) => {
    job = new_job else return true
    match old_job {
      some(earlier) => job.apprentice_id == earlier.apprentice_id
      none => job.apprentice_id == tx.user_id and not is_senior(tx.role)
    }
  })
}

pub fn are_changed_by_the_right_people(before: State, after: State, tx: Tx) -> Bool {
  after.jobs.all_changes(before.jobs, (_, old_job, new_job) => {
    earlier = old_job else return true
    is_hers = earlier.apprentice_id == tx.user_id
    match new_job {
      some(job) => (is_senior(tx.role) or is_hers) and is_signed(job.corrections.last(), tx)
      none => is_senior(tx.role) and not is_hers
    }
  })
}

pub fn keep_others_corrections(before: State, after: State, tx: Tx) -> Bool {
  after.jobs.all_changes(before.jobs, (_, old_job, new_job) => {
    job = new_job else return true
    earlier: List<Stamp> = old_job?.corrections else []
    none_is_lost = earlier.all(stamp => stamp.user_id == tx.user_id or job.corrections.has(stamp))
    none_is_forged = job.corrections.all(stamp => is_signed(stamp, tx) or earlier.has(stamp))
    none_is_lost and none_is_forged
  })
}

// A job is found by its number, and counts under its style and its day. So changing those would
// drop a head as surely as removing it.
pub fn stay_where_they_were_filed(before: State, after: State, tx: Tx) -> Bool {
  after.jobs.all_changes(before.jobs, (_, old_job, new_job) => {
    (some(earlier), some(job)) = (old_job, new_job) else return true
    if earlier.apprentice_id != tx.user_id or tx.now - earlier.logged_at <= 24h { return true }
    job.number == earlier.number
      and job.style_id == earlier.style_id
      and job.braided_on == earlier.braided_on
  })
}

pub fn have_possible_days(before: State, after: State, now: Moment) -> Bool {
  after.jobs.all_changes(before.jobs, (_, old_job, new_job) => {
    job = new_job else return true
    job.logged_at == (old_job?.logged_at else now)
      and dates.has_begun(job.braided_on, now)
      and not dates.is_too_old_to_log(job.braided_on, job.logged_at)
  })
}

pub fn are_fixed_once_rated(before: State, after: State) -> Bool {
  after.jobs.all_changes(before.jobs, (id, old_job, _) => {
    old_job is none or after.ratings.count_under(id) == 0
  })
}

pub fn are_rated_by_seniors(before: State, after: State, tx: Tx) -> Bool {
  after.ratings.all_changes(before.ratings, ((job_id, _), _, _) => {
    is_senior(tx.role) and after.jobs.get(job_id) is some(job) and job.apprentice_id != tx.user_id
  })
}

pub fn new_ratings_go_last(before: State, after: State) -> Bool {
  after.ratings.all_changes(before.ratings, ((job_id, number), old_rating, _) => {
    old_rating is not none or number >= before.ratings.count_under(job_id)
  })
}

// This is why `access.visit` can find a job's latest rating by counting them.
pub fn ratings_have_no_gap(before: State, after: State) -> Bool {
  after.ratings.all_changes(before.ratings, ((job_id, number), _, new_rating) => {
    new_rating is not none and is_in_sequence(after, job_id, number)
  })
}

pub fn all_ratings_are_in_sequence(db: State) -> Bool {
  claim if result { db.has_ratings_in_sequence() }

  db.ratings.all().keys().all(((job_id, number)) => is_in_sequence(db, job_id, number))
}

fn is_in_sequence(db: State, job_id: Str, number: Int) -> Bool {
  spec total = db.ratings.count_in(:under(job_id))
  claim total <= Int.max_value()
  claim result == (0 <= number < total and db.ratings.row((job_id, total - 1)) is not none)

  count = db.ratings.count_under(job_id)
  0 <= number < count and db.ratings.has((job_id, count - 1))
}

// Otherwise she couldn't open it, and would be shown a different standing than the seniors are.
pub fn ratings_belong_to_their_apprentices(before: State, after: State) -> Bool {
  are_hers = after.ratings.all_changes(before.ratings, ((job_id, _), _, new_rating) => {
    rating = new_rating else return true
    after.jobs.get(job_id)?.apprentice_id == rating.owner
  })

  stay_hers = after.jobs.all_changes(before.jobs, (id, old_job, new_job) => {
    earlier = old_job else return true
    new_job?.apprentice_id == earlier.apprentice_id or after.ratings.count_under(id) == 0
  })

  are_hers and stay_hers
}

// The time matters as well as the name, since a senior is warned of a correction that came late.
pub fn is_signed(stamp: Stamp?, tx: Tx) -> Bool {
  stamp?.user_id == tx.user_id and stamp?.at == tx.now
}

pub fn visit_fits(rated: Visit?, job: Job, now: Moment) -> Bool {
  visit = rated else return true
  job.braided_on <= visit.returned_on
    and dates.has_begun(visit.returned_on, now)
    and visit.marks.map(mark => mark.zone) == head.braided_zones(job.sections)
}

// Someone who is only invited doesn't count, since withdrawing an invitation removes the account.
pub fn is_working_senior(account: Member?) -> Bool {
  account is some(member) and is_senior(member.role) and not member.disabled and not member.invited
}
