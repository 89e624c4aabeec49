// Whether an apprentice's jobs in one style show that she could braid a whole head of it alone.
import time { Date }
import ./head { Mark, Section, Zone, hold_at }
import ./standing { run_needed }
import ./verdict { Verdict }

// The lowest hold that shows a section. Under it, the senior's may just have been as bad.
pub const hold_to_show = 3

// What one job has to say. `verdict` is none unless it counts, and `shown` is from `zones_shown`.
pub data Evidence { id: Text, number: Int, braided_on: Date, verdict: Verdict?, shown: List<Zone> }

pub fn Evidence.held_as_well(self) -> Bool { @verdict?.held_as_well() == true }
pub fn Evidence.fell_short(self) -> Bool { @verdict?.held_as_well() == false }

// The sections that this job shows, if it's in her run.
pub fn zones_shown(sections: [Section], marks: [Mark]) -> List<Zone> {
  // This spells out the 3, so that a slip in `hold_to_show` can't change it too.
  claim every zone: Zone {
    result.has(zone)
      == (sections.has(Section { zone, braider: :apprentice })
        and hold_at(marks, zone) is some(hold)
        and hold >= 3)
  }

  sections
    .filter(
      it => it.braider is :apprentice
        and hold_at(marks, it.zone) is some(hold)
        and hold >= hold_to_show
    )
    .map(it => it.zone)
}

// Returns her counted jobs since the last that fell short. `jobs` has the oldest first.
pub fn run_of(jobs: [Evidence]) -> List<Evidence> {
  last_short = jobs.find_last_where(job => job.fell_short()) else -1
  jobs[last_short + 1..].filter(job => job.held_as_well())
}

// What a run still lacks.
pub data Gaps { is_too_short: Bool, to_show: List<Zone> }

pub fn Gaps.are_closed(self) -> Bool { not @is_too_short and @to_show.is_empty() }

pub fn gaps_in(run: [Evidence]) -> Gaps {
  Gaps {
    is_too_short: run.size < run_needed,
    to_show: Zone.all.filter(zone => not run.any(job => job.shown.has(zone))),
  }
}
