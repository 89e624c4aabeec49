// What a return visit shows about an apprentice's braids, which may be nothing.
import ./head { Mark, Section, hold_at }
import ./verdict { Verdict, judge }

pub type Finding = part_rated | too_worn | too_soon | counts(verdict: Verdict)

// Any braids look well for the first few days.
pub const days_to_tell = 7

// `days_worn` runs from the braiding to the return visit.
pub fn finding_of(sections: [Section], marks: [Mark], days_worn: Int) -> Finding {
  // These spell out the 7 days, so that a slip in `days_to_tell` can't change them too.
  claim (result is :part_rated) == (judge(sections, marks) is none)
  claim if judge(sections, marks) is some(worst) {
    spec (hers, seniors) = (worst.apprentice_worst, worst.senior_worst)
    (result is :too_worn) == (hers == 1 and seniors == 1)
      and (result is :too_soon) == (hers >= seniors and hers > 1 and days_worn < 7)
      and (result is :too_worn | :too_soon or result == :counts(worst))
  }

  compared = judge(sections, marks) else return :part_rated
  if compared.apprentice_worst == 1 and compared.senior_worst == 1 { return :too_worn }

  // A shortfall counts however early she came back, since that's often why she came.
  if compared.held_as_well() and days_worn < days_to_tell { return :too_soon }
  :counts(compared)
}

// Returns none unless the job counts.
pub fn Finding.verdict(self) -> Verdict? {
  // The server and its claims both call this, so it has claims of its own.
  claim if self is :counts(known) { result == known } else { result is none }

  if self is :counts(compared) { compared } else { none }
}

// ## What must never happen to an apprentice, or to her next client

pub proof fn no_pass_for_braids_that_came_out_or_were_barely_worn(
  sections: [Section],
  marks: [Mark],
  days_worn: Int,
) {
  require finding_of(sections, marks, days_worn).verdict() is some(known) and known.held_as_well()
  claim days_worn >= 7
  claim every section in sections {
    if section.braider is :apprentice { hold_at(marks, section.zone) is some(hold) and hold > 1 }
  }
}

// Neither an early return nor a worn head lets her off a shortfall.
pub proof fn a_shortfall_always_counts(sections: [Section], marks: [Mark], days_worn: Int) {
  claim if judge(sections, marks) is some(compared) and not compared.held_as_well() {
    finding_of(sections, marks, days_worn).verdict() == compared
  }
}
