// The sections in which an apprentice's braids have been coming loose first.
import ../../share/standing { jobs_for_weak_spots }
import ../../src/progress { ZoneRecord }
import ./head_map { HeadMap, Patch }

// A section is drawn in red if it falls short this often, so that a rare slip doesn't stand out.
const weak_percent = 25

pub view WeakSpots(zones: List<ZoneRecord>) {
  live weak = zones.filter(it => it.fell_short > 0).sorted_by(it => -percent_short(it))

  <section class="weak-spots">
    <h2>"Where to practice"</h2>
    <p class="muted">
      "How often each section did worse than the senior's worst, in the last {jobs_for_weak_spots} counted jobs."
    </p>
    <div class="row">
      <div class="drawing"><HeadMap patches={zones.map(patch_for)}/></div>
      <ul class="list">
        for record in @weak {
          <li><div>{record.zone.label}</div>"{record.fell_short} of {record.braided}"</li>
        }
        if @weak.is_empty() { <li>"No section has fallen short."</li> }
      </ul>
    </div>
  </section>
}

fn percent_short(record: ZoneRecord) -> Int {
  if record.braided == 0 { 0 } else { 100 * record.fell_short / record.braided }
}

fn patch_for(record: ZoneRecord) -> Patch {
  ZoneRecord { zone, braided, fell_short } = record
  if braided == 0 {
    return Patch { zone, tone: :bare, description: "no counted jobs" }
  }

  Patch {
    zone,
    tone: if percent_short(record) >= weak_percent { :weak } else { :apprentice },
    description: "fell short in {fell_short} of {braided}",
    text: "{fell_short}/{braided}",
  }
}
