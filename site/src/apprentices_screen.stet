// A card for each apprentice, with where she stands in each style.
import avatar { Avatar }
import ../../src/apprentices { Apprentice }
import ./layout { Shell }
import ./style_card { StandingBadge }

view ApprenticesScreen() at "/apprentices" in Shell {
  live everyone = await Server.apprentices.list()

  <title>"Apprentices"</title>
  <hgroup>
    <h1>"Apprentices"</h1><p>"See whose work now lasts as well as a senior's, style by style."</p>
  </hgroup>
  if @everyone.is_empty() {
    <p class="empty">"There are no apprentices yet." <a href="/people">"Invite one"</a></p>
  }
  <div class="cards">
    for apprentice in @everyone { <ApprenticeCard apprentice={apprentice}/> }
  </div>
}

view ApprenticeCard(apprentice: Apprentice) {
  <article class="card apprentice">
    <div class="row">
      <Avatar name={apprentice.name}/>
      <h2>{apprentice.name}</h2>
      if apprentice.is_former { <span class="badge">"Former apprentice"</span> }
    </div>
    <ul class="list">
      for style in apprentice.styles {
        <li><div>{style.name}</div><StandingBadge standing={style.tally.standing()}/></li>
      }
      if apprentice.styles.is_empty() { <li class="muted">"No jobs yet."</li> }
    </ul>
    <a
      class="button"
      href="/apprentices/{apprentice.id}"
      aria-label="See progress of {apprentice.name}"
    >
      "See progress"
    </a>
  </article>
}
