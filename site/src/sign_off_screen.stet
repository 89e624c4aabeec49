// Where a senior looks over an apprentice's run in a style, and signs her off on it.
import calls
import locale
import router
import ../../src/sign_offs
import ../../src/summary { Summary }
import ./head_map { MiniHead }
import ./job_parts { Scores }
import ./layout { Shell }
import ./wording { zone_names }

view SignOffScreen(id: Text, style_id: Text) at "/apprentices/{id}/sign-off/{style_id}" in Shell {
  live shown = await Server.sign_offs.confirmation(id, style_id)
  live decision = calls.deciding_on(@shown.case)

  <title>"Sign {@shown.apprentice} off"</title>
  <hgroup>
    <h1>"Sign {@shown.apprentice} off in {@shown.style}?"</h1>
    <p>
      "She may then braid it alone. The sign-off rests on these jobs, and goes on hold if they stop being enough or a later one falls short."
    </p>
  </hgroup>
  if @shown.refusal is some(reason) { <p class="alert warning" role="status">{reason}</p> }
  <ul class="list run">
    for job in @shown.run { <RunRow job={job}/> }
  </ul>
  <form
    on.submit={
      await Server.sign_offs.sign_off(@decision.seen, form)
      router.return_to("/apprentices/{id}")
    }
  >
    <div>
      <label>"Note" <textarea name="note" rows="2"></textarea></label>
      <small class="hint">"Optional. She'll see it on her card, and it can't be changed."</small>
    </div>
    <div class="row">
      <button class="primary">"Confirm sign-off"</button>
      <button
        type="button"
        on.click={
          form.reset()
          router.return_to("/apprentices/{id}")
        }
      >
        "Cancel"
      </button>
    </div>
  </form>
}

view RunRow(job: Summary) {
  <li>
    <MiniHead sections={job.sections}/>
    <div>
      <a href="/jobs/{job.id}">"Job {job.number}"</a>
      <small>
        "{locale.date(job.braided_on)}, with {job.senior}. "
        if job.shown.is_empty() { "Shows no section." } else { "Shows {zone_names(job.shown)}." }
      </small>
    </div>
    <Scores job={job}/>
  </li>
}
