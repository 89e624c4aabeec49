// Says how a job came out, and why.
import ../../share/finding { days_to_tell }
import ../../share/head { Braider, Hold, Mark, braided_zones, hold_at }
import ../../share/status { weeks_to_return }
import ../../share/verdict { Verdict }
import ../../src/summary { Summary }
import ./wording { hold_name }

pub view Outcome(job: Summary, marks: List<Mark>) {
  <div class="outcome is-{job.status.name}">
    <hgroup><h2>{headline(job)}</h2><p>{explanation(job, marks)}</p></hgroup>
    if job.verdict is some(compared) {
      <dl>
        <Worst braider={:apprentice} name={job.apprentice} hold={compared.apprentice_worst}/>
        <Worst braider={:senior} name={job.senior} hold={compared.senior_worst}/>
      </dl>
    }
  </div>
}

view Worst(braider: Braider, name: Str, hold: Hold) {
  <div class="by-{braider.name}">
    <dt>"{name}'s worst"</dt>
    <dd><b class="score">"{hold}"</b>" {hold_name(hold)}"</dd>
  </div>
}

fn headline(job: Summary) -> Text {
  match job.status {
    :waiting => "Waiting for the client to come back"
    :no_return => "The client hasn't come back"
    :part_rated | :too_soon | :too_worn => job.status.label
    :held_as_well => "{job.apprentice}'s braids held as well as {job.senior}'s"
    :fell_short => "{job.apprentice}'s braids fell short of {job.senior}'s"
  }
}

fn explanation(job: Summary, marks: [Mark]) -> Text {
  if job.verdict is some(compared) { return reason_for(compared) }
  match job.status {
    :part_rated => {
      left = braided_zones(job.sections).count(zone => hold_at(marks, zone) is none)
      "With {left.with_noun("section", "sections")} still to rate, this job doesn't count yet."
    }
    :too_soon => "The client came back fewer than {days_to_tell} days after the braiding, so this job doesn't count. It's neither a pass nor a failure."
    :too_worn => "Both braiders had a section come out, so this job doesn't count. It's neither a pass nor a failure."
    :no_return =>
      "It's been over {weeks_to_return} weeks. This job is neither a pass nor a failure."
    else => "Put job number {job.number} on her booking, so that a senior can find it at her return visit."
  }
}

fn reason_for(compared: Verdict) -> Str {
  if not compared.held_as_well() {
    return "Her worst section did worse than all of the senior's."
  }

  if compared.is_rough_wear() {
    return "This head had rough wear, which isn't held against her."
  }

  "Her worst section did no worse than the senior's worst."
}
