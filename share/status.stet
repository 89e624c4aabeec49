// How far a job has got. Only the last two statuses count towards an apprentice's progress.
import ./verdict { Verdict }

pub table Status | label: Str {
  waiting        | "Waiting for return"
  no_return      | "No return"
  part_rated     | "Partly rated"
  held_as_well   | "Held as well"
  fell_short     | "Fell short"
}

// Few styles are worn for longer than this.
pub const weeks_to_return = 12

pub fn status_of(verdict: Verdict?, has_returned: Bool, days_since_braiding: Int) -> Status {
  claim (result is :held_as_well | :fell_short) == (verdict is not none)
  claim if verdict is some(known) {
    (result is :fell_short) == (known.apprentice_worst < known.senior_worst)
  }

  // These spell out the 84 days, so that a slip in `weeks_to_return` can't change them too.
  spec is_unrated = verdict is none and not has_returned
  claim (result is :part_rated) == (verdict is none and has_returned)
  claim (result is :waiting) == (is_unrated and days_since_braiding <= 84)
  claim (result is :no_return) == (is_unrated and days_since_braiding > 84)

  if verdict is some(known) {
    return if known.held_as_well() { :held_as_well } else { :fell_short }
  }

  if has_returned { return :part_rated }
  if days_since_braiding > weeks_to_return * 7 { :no_return } else { :waiting }
}
