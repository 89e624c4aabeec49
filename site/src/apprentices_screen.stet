// A card for each apprentice, with where she stands in each style.
import avatar { Avatar }
import extra/text_order { sort_key }
import ../../src/apprentices { Apprentice, StyleTally }
import ./layout { Shell }
import ./sign_off_parts { SignOffBadge }
import ./style_card { StandingBadge }

view ApprenticesScreen() at "/apprentices" in Shell {
  live everyone = await Server.apprentices.list()

  <title>"Apprentices"</title>
  <hgroup>
    <h1>"Apprentices"</h1><p>"See whose work now lasts as well as a senior's, style by style."</p>
  </hgroup>
  if @everyone.is_empty() {
    <p class="empty">"There are no apprentices yet." <a href="/people">"Invite one"</a></p>
  } else {
    <NeedsASenior needs={needs_of(@everyone)}/>
  }
  <div class="cards">
    for apprentice in @everyone { <ApprenticeCard apprentice={apprentice}/> }
  </div>
}

data Need { apprentice_id: Text, name: Text, style: StyleTally }

// The holds come first, and then those who are ready.
fn needs_of(everyone: [Apprentice]) -> List<Need> {
  everyone
    .flat_map(her => her.styles.map(style => Need { apprentice_id: her.id, name: her.name, style }))
    .filter(it => it.style.is_current and it.style.label is some(:on_hold | :ready))
    .sorted_by(it => (it.style.label is some(:ready), sort_key(it.name), sort_key(it.style.name)))
}

view NeedsASenior(needs: List<Need>) {
  <section class="needs">
    <h2>"Needs a senior"</h2>
    if needs.is_empty() {
      <p class="muted">"Nobody is on hold or ready to sign off."</p>
    }
    <ul class="list">
      for need in needs key (need.apprentice_id, need.style.id) {
        <li>
          <div>
            <a href="/apprentices/{need.apprentice_id}">"{need.name} · {need.style.name}"</a>
          </div>
          <SignOffBadge label={need.style.label}/>
        </li>
      }
    </ul>
  </section>
}

view ApprenticeCard(apprentice: Apprentice) {
  <article class="card apprentice">
    <div class="row">
      <Avatar name={apprentice.name}/>
      <h2>{apprentice.name}</h2>
      if apprentice.is_former { <span class="badge">"Former apprentice"</span> }
    </div>
    <ul class="list">
      for style in apprentice.styles {
        <li>
          <div>{style.name}</div>
          <span class="badges">
            <StandingBadge standing={style.tally.standing()}/>
            <SignOffBadge label={style.label}/>
          </span>
        </li>
      }
      if apprentice.styles.is_empty() { <li class="muted">"No jobs yet."</li> }
    </ul>
    <a
      class="button"
      href="/apprentices/{apprentice.id}"
      aria-label="See progress of {apprentice.name}"
    >
      "See progress"
    </a>
  </article>
}
