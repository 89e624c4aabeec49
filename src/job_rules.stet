// The conditions in `State.rules` and `State.invariants` on jobs, in the same order as there.
import server/saved_state { Tx }
import ../share/dates
import ../share/roles { is_senior }
import ./people_rules { is_signed, is_working_senior }
import ./rows { Stamp }
import ./state { State }

pub fn belong_to_their_apprentices(before: State, after: State, tx: Tx) -> Bool {
  after.jobs.all_changes(before.jobs, (_, old_job, new_job) => {
    job = new_job else return true
    match old_job {
      some(earlier) => job.apprentice_id == earlier.apprentice_id
      none => job.apprentice_id == tx.user_id and not is_senior(tx.role)
    }
  })
}

pub fn are_changed_by_the_right_people(before: State, after: State, tx: Tx) -> Bool {
  after.jobs.all_changes(before.jobs, (_, old_job, new_job) => {
    earlier = old_job else return true
    is_hers = earlier.apprentice_id == tx.user_id
    match new_job {
      some(job) => (is_senior(tx.role) or is_hers) and is_signed(job.corrections.last(), tx)
      none => is_senior(tx.role) and not is_hers
    }
  })
}

pub fn keep_others_corrections(before: State, after: State, tx: Tx) -> Bool {
  after.jobs.all_changes(before.jobs, (_, old_job, new_job) => {
    job = new_job else return true
    earlier: List<Stamp> = old_job?.corrections else []
    none_is_lost = earlier.all(stamp => stamp.user_id == tx.user_id or job.corrections.has(stamp))
    none_is_forged = job.corrections.all(stamp => is_signed(stamp, tx) or earlier.has(stamp))
    none_is_lost and none_is_forged
  })
}

// A job is found by its number, and counts under its style and its day. So changing those would
// drop a head as surely as removing it.
pub fn stay_where_they_were_filed(before: State, after: State, tx: Tx) -> Bool {
  after.jobs.all_changes(before.jobs, (_, old_job, new_job) => {
    (some(earlier), some(job)) = (old_job, new_job) else return true
    if earlier.apprentice_id != tx.user_id or tx.now - earlier.logged_at <= 24h { return true }
    job.number == earlier.number
      and job.style_id == earlier.style_id
      and job.braided_on == earlier.braided_on
  })
}

pub fn have_possible_days(before: State, after: State, now: Moment) -> Bool {
  after.jobs.all_changes(before.jobs, (_, old_job, new_job) => {
    job = new_job else return true
    job.logged_at == (old_job?.logged_at else now)
      and dates.has_begun(job.braided_on, now)
      and not dates.is_too_old_to_log(job.braided_on, job.logged_at)
  })
}

pub fn leave_no_day_overfull(before: State, after: State) -> Bool {
  after.jobs.all_new_values(
    before.jobs,
    job => (job.apprentice_id, job.braided_on),
    her_day => after.jobs.count_by(it => it.working_day, her_day) <= 40,
  )
}

pub fn are_fixed_once_rated(before: State, after: State) -> Bool {
  after.jobs.all_changes(before.jobs, (id, old_job, _) => {
    old_job is none or after.ratings.count_under(id) == 0
  })
}

pub fn have_working_seniors(before: State, after: State, tx: Tx) -> Bool {
  after.jobs.all_new_values(
    before.jobs,
    job => job.senior_id,
    id => is_working_senior(tx.members.get(id)),
  )
}

// ## Invariants

pub fn have_listed_styles(before: State, after: State) -> Bool {
  after.jobs.all_new_values(before.jobs, job => job.style_id, id => after.styles.has(id))
}
