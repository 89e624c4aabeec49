// Judges one head, by comparing the apprentice's worst section with the senior's worst.
import ./head { Braider, Hold, Mark, Section, hold_at }

pub data Verdict { apprentice_worst: Hold, senior_worst: Hold }

pub fn Verdict.held_as_well(self) -> Bool { @apprentice_worst >= @senior_worst }

// Whether even the senior's braids did badly. This is only shown, beside a job that counts.
pub fn Verdict.is_rough_wear(self) -> Bool { @senior_worst <= 2 }

// Returns none until the head is fully rated. finding.stet says whether the verdict counts.
pub fn judge(sections: [Section], marks: [Mark]) -> Verdict? {
  // There's a verdict exactly when both braiders have sections, and all of them have been rated.
  claim (result is not none)
    == (is_fully_rated(:apprentice, sections, marks) and is_fully_rated(:senior, sections, marks))
  claim if result is some(verdict) {
    is_worst(verdict.apprentice_worst, :apprentice, sections, marks)
      and is_worst(verdict.senior_worst, :senior, sections, marks)
  }

  Verdict {
    apprentice_worst: try worst_hold(:apprentice, sections, marks),
    senior_worst: try worst_hold(:senior, sections, marks),
  }
}

// Returns none while any of this braider's sections is unrated, since that one might be her worst.
fn worst_hold(braider: Braider, sections: [Section], marks: [Mark]) -> Hold? {
  claim (result is not none) == is_fully_rated(braider, sections, marks)
  claim if result is some(found) { is_worst(found, braider, sections, marks) }

  var worst: Hold? = none
  for done, section in sections {
    invariant if worst is some(so_far) {
      is_worst(so_far, braider, sections[..done], marks)
    } else {
      every earlier in sections[..done] { earlier.braider != braider }
    }

    if section.braider != braider { continue }
    hold = try hold_at(marks, section.zone)
    worst = min(hold, worst else hold)
  }

  worst
}

spec fn is_fully_rated(braider: Braider, sections: [Section], marks: [Mark]) -> Bool {
  (any section in sections { section.braider == braider }) and every section in sections {
    if section.braider == braider { hold_at(marks, section.zone) is not none }
  }
}

spec fn is_worst(worst: Hold, braider: Braider, sections: [Section], marks: [Mark]) -> Bool {
  (any section in sections {
    section.braider == braider and hold_at(marks, section.zone) == worst
  })
    and every section in sections {
      if section.braider == braider { hold_at(marks, section.zone) is some(hold) and worst <= hold }
    }
}

// ## What must never happen to an apprentice, or to her next client

// If any one of the senior's sections did no better than all of hers, she doesn't fall short.
pub proof fn rough_wear_is_not_blamed_on_her(sections: [Section], marks: [Mark], worn: Section) {
  require sections.has(worn) and worn.braider is :senior
  require every hers in sections {
    if hers.braider is :apprentice { not did_worse(hers, worn, marks) }
  }

  claim if judge(sections, marks) is some(verdict) { verdict.held_as_well() }
}

// If one of her sections did worse than all of the senior's, her others can't make up for it.
pub proof fn good_sections_hide_no_bad_one(sections: [Section], marks: [Mark], bad: Section) {
  require sections.has(bad) and bad.braider is :apprentice
  require every seniors in sections {
    if seniors.braider is :senior { did_worse(bad, seniors, marks) }
  }

  claim if judge(sections, marks) is some(verdict) { not verdict.held_as_well() }
}

spec fn did_worse(one: Section, other: Section, marks: [Mark]) -> Bool {
  hold_at(marks, one.zone) is some(low) and hold_at(marks, other.zone) is some(high) and low < high
}
