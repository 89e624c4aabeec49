// Where an apprentice stands in one style, going by her latest jobs in it.
import ./verdict { Verdict }

// How many jobs in a row have to hold as well as the senior's.
pub const run_needed = 3

// Weak spots are looked for in this many of the latest counted jobs, so that old habits drop out.
pub const jobs_for_weak_spots = 12

// These go from the best news to no news.
pub type Standing = lasts_as_well | on_the_way | needs_practice | no_result

// `run` is how many of the latest counted jobs have held as well, with none falling short.
pub data Tally { counted: Int = 0, held_as_well: Int = 0, run: Int = 0 }

// `verdicts` has one for each job, oldest first, which is none if that job doesn't count.
pub fn tally_of(verdicts: [Verdict?]) -> Tally {
  tally_of_counted(verdicts.filter(verdict => verdict is not none))
}

fn tally_of_counted(verdicts: [Verdict?]) -> Tally {
  claim result.counted == verdicts.size
  claim result.held_as_well == verdicts.count(is_no_worse)
  claim 0 <= result.run <= verdicts.size
  claim every i in verdicts.size - result.run..verdicts.size { is_no_worse(verdicts[i]) }
  claim result.run == verdicts.size or not is_no_worse(verdicts[verdicts.size - result.run - 1])

  last_short = verdicts.find_last_where(verdict => verdict?.held_as_well() != true) else -1
  Tally {
    counted: verdicts.size,
    held_as_well: verdicts.count(verdict => verdict?.held_as_well() == true),
    run: verdicts.size - last_short - 1,
  }
}

pub fn Tally.standing(self) -> Standing {
  if @run >= run_needed { return :lasts_as_well }
  if @run > 0 { return :on_the_way }
  if @counted > 0 { :needs_practice } else { :no_result }
}

spec fn is_no_worse(verdict: Verdict?) -> Bool {
  verdict is some(known) and known.apprentice_worst >= known.senior_worst
}

// ## Exactly when a style has each standing

pub proof fn lasts_when_the_latest_three_held(verdicts: [Verdict?]) {
  spec counted = verdicts.filter(verdict => verdict is not none)
  claim (tally_of(verdicts).standing() is :lasts_as_well)
    == (counted.size >= 3 and every i in counted.size - 3..counted.size { is_no_worse(counted[i]) })
}

pub proof fn on_the_way_when_the_latest_held_but_not_three(verdicts: [Verdict?]) {
  spec counted = verdicts.filter(verdict => verdict is not none)
  spec latest_held = counted.size >= 1 and is_no_worse(counted[counted.size - 1])
  spec three_held = counted.size >= 3
    and every i in counted.size - 3..counted.size { is_no_worse(counted[i]) }
  claim (tally_of(verdicts).standing() is :on_the_way) == (latest_held and not three_held)
}

pub proof fn needs_practice_when_the_latest_fell_short(verdicts: [Verdict?]) {
  spec counted = verdicts.filter(verdict => verdict is not none)
  claim (tally_of(verdicts).standing() is :needs_practice)
    == (counted.size >= 1 and not is_no_worse(counted[counted.size - 1]))
}

pub proof fn no_result_when_no_job_counts(verdicts: [Verdict?]) {
  claim (tally_of(verdicts).standing() is :no_result)
    == every verdict in verdicts { verdict is none }
}

// ## What must never happen to an apprentice, or to her next client

// However many of her clients stay away, she's only told to practice after a job has fallen short.
pub proof fn no_blame_without_a_shortfall(verdicts: [Verdict?]) {
  require every verdict in verdicts { verdict is none or is_no_worse(verdict) }
  claim tally_of(verdicts).standing() is not :needs_practice
}

// Wherever her job comes among the others, it's neither a pass nor a failure.
pub proof fn a_client_who_never_returns_changes_nothing(
  earlier: [Verdict?],
  later: [Verdict?],
  with_her: [Verdict?],
  without_her: [Verdict?],
) {
  require with_her == earlier + [none] + later and without_her == earlier + later
  claim tally_of(with_her) == tally_of(without_her)
}

// However good the older jobs were, a style isn't said to last just after one has fallen short.
pub proof fn old_work_hides_no_new_shortfall(verdicts: [Verdict?]) {
  require verdicts.last() is some(some(latest)) and latest.apprentice_worst < latest.senior_worst
  claim tally_of(verdicts).standing() is :needs_practice
}
