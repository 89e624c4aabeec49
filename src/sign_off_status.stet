// Whether an apprentice may braid a style alone. That's never saved, but worked out from her jobs
// in the style and the seniors' decisions about it. Both lists have the oldest first.
import time { Date }
import ../share/head { Zone }
import ../share/readiness { Evidence, Gaps, gaps_in, run_of }
import ./rows { Decision, Support }

pub type Label = ready | signed_off | on_hold

// Returns none if she has no sign-off, and isn't ready for one.
pub fn label_of(jobs: [Evidence], decisions: [Decision]) -> Label? {
  claim match sign_off_in_force(decisions) {
    some(rests_on) => {
      spec is_held = has_fallen_short_since(rests_on, jobs)
        or not is_ready(jobs.filter(job => is_among(rests_on, job)), decisions)
      result == if is_held { :on_hold } else { :signed_off }
    }
    none => result == if is_ready(jobs, decisions) { some(Label.ready) } else { none }
  }

  rests_on = sign_off_in_force(decisions) else {
    return if gaps_of(jobs, decisions).are_closed() { :ready } else { none }
  }

  (own, shortfalls) = own_jobs_and_shortfalls(rests_on, jobs)
  if shortfalls.is_empty() and gaps_of(own, decisions).are_closed() {
    :signed_off
  } else {
    :on_hold
  }
}

// What she lacks to be ready.
pub fn gaps_of(jobs: [Evidence], decisions: [Decision]) -> Gaps {
  claim result.are_closed() == is_ready(jobs, decisions)
  claim every zone: Zone {
    result.to_show.has(zone) == every job in run_of(jobs) { not job.shown.has(zone) }
  }

  gaps_in(run_of(jobs), taken_back_on: last_taken_back(decisions))
}

fn last_taken_back(decisions: [Decision]) -> Date? {
  claim every it in decisions {
    if it.ruling is :took_back(_) { result is some(day) and time.date(it.saved.at) <= day }
  }

  claim if result is some(day) {
    any it in decisions { it.ruling is :took_back(_) and time.date(it.saved.at) == day }
  }

  takings_back = decisions.filter(it => it.ruling is :took_back(_))
  takings_back.map(it => time.date(it.saved.at)).max()
}

// Returns the jobs that her latest sign-off rests on, or none if it was taken back or she has none.
pub fn sign_off_in_force(decisions: [Decision]) -> List<Support>? {
  // The code and its claims both call this, so it has a claim of its own.
  claim if decisions.last()?.ruling is some(:signed_off(saved, _)) {
    result == saved
  } else {
    result is none
  }

  if (try decisions.last()).ruling is :signed_off(rests_on, _) { rests_on } else { none }
}

// Returns a sign-off's own jobs, and those that fell short from the first of them on.
fn own_jobs_and_shortfalls(
  rests_on: [Support],
  jobs: [Evidence],
) -> (List<Evidence>, List<Evidence>) {
  claim result.0 == jobs.filter(job => is_among(rests_on, job))
  claim result.1.is_empty() == not has_fallen_short_since(rests_on, jobs)

  ids = Set.of(rests_on.map(it => it.job_id))
  first = jobs.find_where(job => ids.has(job.id)) else jobs.size
  (jobs.filter(job => ids.has(job.id)), jobs[first..].filter(job => job.fell_short()))
}

pub data Fault { key job_id: Text, number: Int, why: Why }
pub type Why = fell_short | stopped_counting | stopped_showing(zones: List<Zone>)

// Returns the jobs that keep her sign-off on hold, with the shortfalls first.
pub fn faults_of(jobs: [Evidence], decisions: [Decision]) -> List<Fault> {
  rests_on = sign_off_in_force(decisions) else return []
  (own, shortfalls) = own_jobs_and_shortfalls(rests_on, jobs)
  var faults = shortfalls.map(job => Fault { job_id: job.id, number: job.number, why: :fell_short })

  // A shortfall among its own jobs ends the run, but that's no fault of the ones before it.
  gaps = gaps_of(own.filter(job => job.held_as_well()), decisions)
  shown_then = Map.of(rests_on, it => (it.job_id, it.shown))
  for job in own.filter(it => not it.fell_short()) {
    why = what_is_missed(job, shown_then[job.id], gaps) else continue
    faults.push(Fault { job_id: job.id, number: job.number, why })
  }

  faults
}

// Returns none unless this job used to give something that the sign-off now lacks.
fn what_is_missed(job: Evidence, shown_then: [Zone], gaps: Gaps) -> Why? {
  lost = shown_then.filter(zone => gaps.to_show.has(zone))
  if job.held_as_well() {
    return if lost.is_empty() { none } else { :stopped_showing(lost) }
  }

  is_late_enough = gaps.needs_job_after is some(day) and job.braided_on > day
  if gaps.is_too_short or is_late_enough or not lost.is_empty() { :stopped_counting } else { none }
}

// What a sign-off would rest on, if it were given now.
pub fn supports_of(jobs: [Evidence]) -> List<Support> {
  claim result.map(it => (it.job_id, it.number)) == run_of(jobs).map(job => (job.id, job.number))

  run_of(jobs).map(job => Support { job_id: job.id, number: job.number, shown: job.shown })
}

// ## The owner's words

pub spec fn is_ready(jobs: [Evidence], decisions: [Decision]) -> Bool {
  run = run_of(jobs)
  run.size >= 3
    and (every zone: Zone {
      any job in run { job.shown.has(zone) }
    })
    and every decision in decisions {
      if decision.ruling is :took_back(_) {
        any job in run { job.braided_on > time.date(decision.saved.at) }
      }
    }
}

spec fn is_among(rests_on: [Support], job: Evidence) -> Bool {
  any support in rests_on { support.job_id == job.id }
}

spec fn has_fallen_short_since(rests_on: [Support], jobs: [Evidence]) -> Bool {
  any i in 0..jobs.size {
    is_among(rests_on, jobs[i]) and any j in i..jobs.size { jobs[j].fell_short() }
  }
}

// ## What must never happen to a client who is given to her

pub proof fn signed_off_only_by_a_decision_and_while_ready(
  jobs: [Evidence],
  decisions: [Decision],
) {
  require label_of(jobs, decisions) is some(:signed_off)
  claim decisions.last()?.ruling is some(:signed_off(_, _))
  claim is_ready(jobs, decisions)

  if sign_off_in_force(decisions) is some(rests_on) { own_run_is_within_hers(rests_on, jobs) }
}

// Only a senior can lift a hold, by mending a rating or by signing her off afresh.
pub proof fn a_further_job_lifts_no_hold(
  jobs: [Evidence],
  further: Evidence,
  with_it: [Evidence],
  decisions: [Decision],
) {
  require label_of(jobs, decisions) is some(:on_hold) and with_it == jobs + [further]
  require sign_off_in_force(decisions) is some(rests_on) and not is_among(rests_on, further)
  claim label_of(with_it, decisions) is some(:on_hold)
}

proof fn own_run_is_within_hers(rests_on: [Support], jobs: [Evidence]) {
  require not has_fallen_short_since(rests_on, jobs)

  spec own = jobs.filter(job => is_among(rests_on, job))
  claim run_of(own).size <= run_of(jobs).size
  claim every job in run_of(own) { run_of(jobs).has(job) }

  start = (jobs.find_last_where(job => job.fell_short()) else -1) + 1
  prove every i in 0..start { not is_among(rests_on, jobs[i]) }
  prove every job in own { not job.fell_short() }
  prove run_of(own) == own.filter(job => job.held_as_well())
  prove run_of(jobs) == jobs[start..].filter(job => job.held_as_well())
  own_passes_are_no_more(rests_on, jobs, start)
}

proof fn own_passes_are_no_more(rests_on: [Support], jobs: [Evidence], start: Int) {
  require 0 <= start <= jobs.size and every i in 0..start { not is_among(rests_on, jobs[i]) }
  claim jobs.filter(job => is_among(rests_on, job)).filter(job => job.held_as_well()).size
    <= jobs[start..].filter(job => job.held_as_well()).size

  if start < jobs.size {
    own_passes_are_no_more(rests_on, jobs[..jobs.size - 1], start)
  }
}
