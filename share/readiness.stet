// Whether an apprentice's jobs in one style show that she could braid a whole head of it alone.
import time { Date }
import ./head { Mark, Section, Zone, hold_at }
import ./standing { run_needed }
import ./verdict { Verdict }

// The lowest hold that shows a section. Under it, the senior's may just have been as bad.
pub const hold_to_show = 3

// What one job has to say. `verdict` is none unless it counts, and `shown` is from `zones_shown`.
pub data Evidence { id: Text, number: Int, braided_on: Date, verdict: Verdict?, shown: List<Zone> }

// The code and its claims both call these two, so they have claims of their own.
pub fn Evidence.held_as_well(self) -> Bool {
  claim result == (@verdict is some(known) and known.apprentice_worst >= known.senior_worst)

  @verdict?.held_as_well() == true
}

pub fn Evidence.fell_short(self) -> Bool {
  claim result == (@verdict is some(known) and known.apprentice_worst < known.senior_worst)

  @verdict?.held_as_well() == false
}

// The sections that this job shows, if it's in her run.
pub fn zones_shown(sections: [Section], marks: [Mark]) -> List<Zone> {
  // This spells out the 3, so that a slip in `hold_to_show` can't change it too.
  claim every zone: Zone {
    result.has(zone)
      == (sections.has(Section { zone, braider: :apprentice })
        and hold_at(marks, zone) is some(hold)
        and hold >= 3)
  }

  sections
    .filter(
      it => it.braider is :apprentice
        and hold_at(marks, it.zone) is some(hold)
        and hold >= hold_to_show
    )
    .map(it => it.zone)
}

// Returns her counted jobs since the last that fell short. `jobs` has the oldest first.
pub fn run_of(jobs: [Evidence]) -> List<Evidence> {
  claim any start in 0..=jobs.size {
    (start == 0 or jobs[start - 1].fell_short())
      and (every i in start..jobs.size { not jobs[i].fell_short() })
      and result == jobs[start..].filter(job => job.held_as_well())
  }

  last_short = jobs.find_last_where(job => job.fell_short()) else -1
  jobs[last_short + 1..].filter(job => job.held_as_well())
}

// What a run still lacks.
pub data Gaps { is_too_short: Bool, to_show: List<Zone>, needs_job_after: Date? = none }

pub fn Gaps.are_closed(self) -> Bool {
  not @is_too_short and @to_show.is_empty() and @needs_job_after is none
}

// `taken_back_on` is the day on which a sign-off of hers in this style was last taken back.
pub fn gaps_in(run: [Evidence], taken_back_on: Date? = none) -> Gaps {
  claim result.is_too_short == (run.size < 3)
  claim every zone: Zone {
    result.to_show.has(zone) == every job in run { not job.shown.has(zone) }
  }

  claim result.to_show.is_empty() == every zone: Zone {
    any job in run { job.shown.has(zone) }
  }

  claim if taken_back_on is some(day) and every job in run { job.braided_on <= day } {
    result.needs_job_after == day
  } else {
    result.needs_job_after is none
  }

  is_overtaken = taken_back_on is some(day) and run.any(job => job.braided_on > day)
  Gaps {
    is_too_short: run.size < run_needed,
    to_show: Zone.all.filter(zone => not run.any(job => job.shown.has(zone))),
    needs_job_after: if is_overtaken { none } else { taken_back_on },
  }
}
