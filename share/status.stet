// How far a job has got. Only the last two statuses count towards an apprentice's progress.
import ./finding { Finding }

pub table Status | label: Str {
  waiting        | "Waiting for return"
  no_return      | "No return"
  part_rated     | "Partly rated"
  too_soon       | "Too soon to tell"
  too_worn       | "Too worn to judge"
  held_as_well   | "Held as well"
  fell_short     | "Fell short"
}

// Few styles are worn for longer than this.
pub const weeks_to_return = 12

// `found` is none if the client hasn't come back.
pub fn status_of(found: Finding?, days_since_braiding: Int) -> Status {
  claim (result is :held_as_well | :fell_short) == (found is some(:counts(_)))
  claim if found is some(:counts(known)) {
    (result is :fell_short) == (known.apprentice_worst < known.senior_worst)
  }

  claim (result is :part_rated) == (found is some(:part_rated))
  claim (result is :too_soon) == (found is some(:too_soon))
  claim (result is :too_worn) == (found is some(:too_worn))

  // These spell out the 84 days, so that a slip in `weeks_to_return` can't change them too.
  claim (result is :waiting) == (found is none and days_since_braiding <= 84)
  claim (result is :no_return) == (found is none and days_since_braiding > 84)

  match found {
    some(:counts(verdict)) => if verdict.held_as_well() { :held_as_well } else { :fell_short }
    some(:part_rated) => :part_rated
    some(:too_soon) => :too_soon
    some(:too_worn) => :too_worn
    none => if days_since_braiding > weeks_to_return * 7 { :no_return } else { :waiting }
  }
}
