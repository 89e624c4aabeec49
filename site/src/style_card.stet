// Where an apprentice stands in one style, with a pair of bars for each of her latest jobs in it.
import icons { Icon }
import locale
import ../../share/head { Braider, Hold }
import ../../share/standing { Standing, Tally, run_needed }
import ../../src/progress { StyleProgress }
import ../../src/summary { Summary }
import ./sign_off_parts { SignOffBadge, SignOffSection }

pub view StyleCard(shown: StyleProgress, apprentice_id: Str, may_decide: Bool) {
  live standing = shown.tally.standing()

  <article class="card style-card is-{@standing.name}">
    <header>
      <h3>{shown.name}</h3>
      <div class="badges">
        <StandingBadge standing={@standing}/>
        <SignOffBadge label={shown.sign_off.label}/>
      </div>
    </header>
    <p class="next-step">{next_step(shown.tally)}</p>
    <SignOffSection style={shown} apprentice_id={apprentice_id} may_decide={may_decide}/>
    if not shown.latest.is_empty() {
      <div class="bars">
        for job in shown.latest { <JobBars job={job}/> }
      </div>
    }
    <small class="muted counts">{counts(shown)}</small>
  </article>
}

view JobBars(job: Summary) {
  verdict = job.verdict else return
  told = "Job {job.number}, {locale.date(job.braided_on)}: {verdict.apprentice_worst} against {job.senior}'s {verdict.senior_worst}"
  rough = if verdict.is_rough_wear() { ", after rough wear" } else { "" }

  <a
    href="/jobs/{job.id}"
    class={job.status.name}
    aria-label="{told}{rough}"
    data-tip="{told}{rough}"
  >
    <Bar braider={:apprentice} hold={verdict.apprentice_worst}/>
    <Bar braider={:senior} hold={verdict.senior_worst}/>
    <span class="result">
      <Icon name={if verdict.held_as_well() { icons.check } else { icons.x }}/>
    </span>
  </a>
}

view Bar(braider: Braider, hold: Hold) {
  <span class="bar by-{braider.name}" style.height="{hold * 20}%">"{hold}"</span>
}

pub view StandingBadge(standing: Standing) {
  <span class="badge {tone_of(standing)}">{label_of(standing)}</span>
}

table label_of(standing: Standing) -> Str {
  :lasts_as_well  => "Lasts as well"
  :on_the_way     => "On the way"
  :needs_practice => "Needs practice"
  :no_result      => "No result yet"
}

table tone_of(standing: Standing) -> Literal {
  :lasts_as_well  => "success"
  :on_the_way     => "warning"
  :needs_practice => "danger"
  :no_result      => ""
}

fn next_step(tally: Tally) -> Text {
  match tally.standing() {
    :lasts_as_well => "The last {tally.run} in a row held as well."
    :on_the_way => "{tally.run} in a row, and {run_needed - tally.run} to go."
    :needs_practice => "The latest job fell short."
    :no_result => "No job counts yet."
  }
}

fn counts(shown: StyleProgress) -> Text {
  var parts = List<Text>()
  if shown.tally.counted > 0 {
    parts.push("{shown.tally.held_as_well} of {shown.tally.counted} held as well")
  }

  if shown.uncounted > 0 { parts.push("{shown.uncounted} not counted") }
  parts.join(" · ")
}
