// Whether an apprentice may braid a style alone. That's never saved, but worked out from her jobs
// in the style and the seniors' decisions about it. Both lists have the oldest first.
import time { Date }
import ../share/head { Zone }
import ../share/readiness { Evidence, Gaps, gaps_in, run_of }
import ./rows { Decision, Support }

pub type Label = ready | signed_off | on_hold

// Returns none if she has no sign-off, and isn't ready for one.
pub fn label_of(jobs: [Evidence], decisions: [Decision]) -> Label? {
  claim match sign_off_in_force(decisions) {
    some(rests_on) => {
      spec is_held = has_fallen_short_since(rests_on, jobs)
        or not is_ready(jobs.filter(job => is_among(rests_on, job)), decisions)
      result == if is_held { :on_hold } else { :signed_off }
    }
    none => result == if is_ready(jobs, decisions) { some(Label.ready) } else { none }
  }

  rests_on = sign_off_in_force(decisions) else {
    return if gaps_of(jobs, decisions).are_closed() { :ready } else { none }
  }

  (own, shortfalls) = own_jobs_and_shortfalls(rests_on, jobs)
  if shortfalls.is_empty() and gaps_of(own, decisions).are_closed() {
    :signed_off
  } else {
    :on_hold
  }
}

// What she lacks to be ready.
pub fn gaps_of(jobs: [Evidence], decisions: [Decision]) -> Gaps {
  claim result.are_closed() == is_ready(jobs, decisions)

  days = decisions.filter(it => it.ruling is :took_back(_)).map(it => time.date(it.saved.at))
  gaps_in(run_of(jobs), taken_back_on: days.max())
}

// Returns the jobs that her latest sign-off rests on, or none if it was taken back or she has none.
pub fn sign_off_in_force(decisions: [Decision]) -> List<Support>? {
  // The code and its claims both call this, so it has a claim of its own.
  claim if decisions.last()?.ruling is some(:signed_off(saved, _)) {
    result == saved
  } else {
    result is none
  }

  if (try decisions.last()).ruling is :signed_off(rests_on, _) { rests_on } else { none }
}

// Returns a sign-off's own jobs, and those that fell short from the first of them on.
fn own_jobs_and_shortfalls(
  rests_on: [Support],
  jobs: [Evidence],
) -> (List<Evidence>, List<Evidence>) {
  ids = Set.of(rests_on.map(it => it.job_id))
  first = jobs.find_where(job => ids.has(job.id)) else jobs.size
  (jobs.filter(job => ids.has(job.id)), jobs[first..].filter(job => job.fell_short()))
}

pub data Fault { key job_id: Text, number: Int, why: Why }
pub type Why = fell_short | stopped_counting | stopped_showing(zones: List<Zone>)

// Returns the jobs that keep her sign-off on hold, with the shortfalls first.
pub fn faults_of(jobs: [Evidence], decisions: [Decision]) -> List<Fault> {
  rests_on = sign_off_in_force(decisions) else return []
  (own, shortfalls) = own_jobs_and_shortfalls(rests_on, jobs)
  var faults = shortfalls.map(job => Fault { job_id: job.id, number: job.number, why: :fell_short })

  // A shortfall among its own jobs ends the run, but that's no fault of the ones before it.
  gaps = gaps_of(own.filter(job => job.held_as_well()), decisions)
  shown_then = Map.of(rests_on, it => (it.job_id, it.shown))
  for job in own.filter(it => not it.fell_short()) {
    why = what_is_missed(job, shown_then[job.id], gaps) else continue
    faults.push(Fault { job_id: job.id, number: job.number, why })
  }

  faults
}

// Returns none unless this job used to give something that the sign-off now lacks.
fn what_is_missed(job: Evidence, shown_then: [Zone], gaps: Gaps) -> Why? {
  lost = shown_then.filter(zone => gaps.to_show.has(zone))
  if job.held_as_well() {
    return if lost.is_empty() { none } else { :stopped_showing(lost) }
  }

  is_late_enough = gaps.needs_job_after is some(day) and job.braided_on > day
  if gaps.is_too_short or is_late_enough or not lost.is_empty() { :stopped_counting } else { none }
}

// What a sign-off would rest on, if it were given now.
pub fn supports_of(jobs: [Evidence]) -> List<Support> {
  run_of(jobs).map(job => Support { job_id: job.id, number: job.number, shown: job.shown })
}

// ## The owner's words

pub spec fn is_ready(jobs: [Evidence], decisions: [Decision]) -> Bool {
  run = run_of(jobs)
  run.size >= 3
    and (every zone: Zone {
      any job in run { job.shown.has(zone) }
    })
    and every decision in decisions {
      if decision.ruling is :took_back(_) {
        any job in run { job.braided_on > time.date(decision.saved.at) }
      }
    }
}

spec fn is_among(rests_on: [Support], job: Evidence) -> Bool {
  any support in rests_on { support.job_id == job.id }
}

spec fn has_fallen_short_since(rests_on: [Support], jobs: [Evidence]) -> Bool {
  any i in 0..jobs.size {
    is_among(rests_on, jobs[i]) and any j in i..jobs.size { jobs[j].fell_short() }
  }
}

// ## What must never happen to a client who is given to her

pub proof fn signed_off_only_by_a_decision_and_while_ready(
  jobs: [Evidence],
  decisions: [Decision],
) {
  require label_of(jobs, decisions) is some(:signed_off)
  claim decisions.last()?.ruling is some(:signed_off(_, _))
  claim is_ready(jobs, decisions)
}
