// One apprentice's progress, as she and the seniors see it.
import ../../share/standing { run_needed }
import ../../src/progress { Advice, Progress, StyleProgress }
import ./job_parts { LogJobButton }
import ./layout { Shell }
import ./style_card { StyleCard }
import ./weak_spots { WeakSpots }

view ProgressScreen(id: Text) at "/apprentices/{id}" in Shell {
  live shown = await Server.progress.of_apprentice(id)

  <ProgressReport shown={@shown} is_own={false}/>
}

pub view ProgressReport(shown: Progress, is_own: Bool) {
  live heading = if is_own { "Your progress" } else { "{shown.name}'s progress" }

  <title>{@heading}</title>
  <header>
    <hgroup>
      <h1>{@heading}</h1>
      <p>
        "A style lasts as well once {run_needed} counted jobs in a row hold as well as the senior's."
      </p>
    </hgroup>
    if is_own { <LogJobButton/> }
  </header>
  if shown.styles.is_empty() {
    <p class="empty">
      "No jobs yet. Each shared head that's logged will show here, under its style."
    </p>
    return
  }

  <Totals styles={shown.styles}/>
  <section>
    <header>
      <h2>"Styles"</h2>
      <p class="legend">
        <span class="by-apprentice">
          if is_own { "Your worst section" } else { "Her worst section" }
        </span>
        <span class="by-senior">"The senior's worst"</span>
      </p>
    </header>
    <div class="cards">
      for style in shown.styles {
        <StyleCard shown={style} apprentice_id={shown.id} may_decide={shown.may_decide}/>
      }
    </div>
  </section>
  <div class="columns">
    <WeakSpots zones={shown.zones}/>
    <LatestAdvice advice={shown.advice}/>
  </div>
}

view Totals(styles: List<StyleProgress>) {
  live lasting = styles.count(style => style.tally.standing() is :lasts_as_well)
  live held = styles.sum(style => style.tally.held_as_well)
  live counted = styles.sum(style => style.tally.counted)

  <dl class="stats">
    <div><dt>"Styles that last as well"</dt><dd>"{@lasting} of {styles.size}"</dd></div>
    <div><dt>"Jobs that held as well"</dt><dd>"{@held} of {@counted}"</dd></div>
    <div>
      <dt>"Jobs not counted"</dt>
      <dd>"{styles.sum(style => style.uncounted)}"</dd>
      <dd>"Neither a pass nor a failure"</dd>
    </div>
  </dl>
}

view LatestAdvice(advice: List<Advice>) {
  <section>
    <h2>"Latest advice"</h2>
    if advice.is_empty() {
      <p class="muted">"What seniors write at return visits will show here."</p>
    }
    <ul class="list advice">
      for given in advice {
        <li>
          <div>
            <q>{given.text}</q>
            <small><a href="/jobs/{given.job_id}">"Job {given.number} · {given.style}"</a></small>
          </div>
        </li>
      }
    </ul>
  </section>
}
