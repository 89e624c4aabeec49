// The sheet that a senior fills in at a return visit. It doesn't show who braided each section, so
// that the hair is judged and not the braider.
import calls { Seen }
import drafts
import editing { Draft }
import locale
import router
import ../../share/corrections { corrected_while_rating }
import ../../share/head { braided_zones }
import ../../src/jobs { LoggedJob }
import ../../src/ratings { Begun, RatingForm }
import ./device_clock { device_clock }
import ./hold_picker { HoldPicker }
import ./layout { Field, Shell }

view RatingScreen(id: Text) at "/jobs/{id}/rate" in Shell {
  live shown = await Server.ratings.form_for(id)

  <title>"Rate job {@shown.number}"</title>
  <hgroup>
    <h1>"How has job {@shown.number} held?"</h1>
    <p>
      "{@shown.style}, braided {locale.date(@shown.job.details.braided_on)}. Who braided each section is left off this sheet, so rate just what you see."
    </p>
  </hgroup>
  if @shown.days_logged_late is some(days) {
    <p class="alert warning">
      "This job was logged {days} days after it was braided, so the apprentice may already have seen how it was holding."
    </p>
  }
  if @shown.late_correction is some(at) {
    <p class="alert warning">
      <span>
        "The apprentice changed this job on {locale.date_time(at)}. "
        <a href="/jobs/{id}">"Check it before you save."</a>
      </span>
    </p>
  }
  if @shown.counts_from is some(day) {
    <p class="alert warning">
      "This job already counts, from a visit on {locale.date(day)}. Saving replaces that result, so only use this sheet to mend a mistake. A later visit isn't to be rated."
    </p>
  }
  if @shown.lapsed_rating is some(at) {
    <p class="alert">
      "This sheet is blank because the last rating was saved over 24 hours ago, on {locale.date_time(at)}. A head is judged at one visit, so rate every section as it is today."
    </p>
  }

  // Nothing that was entered before a rating lapsed may go into the next, even if it wasn't saved.
  <RestartingSheet id={id} shown={@shown} key={@shown.lapses}/>
}

// A sheet starts over by taking a new name for its draft. The old draft then has no form, so the
// layout lists it to copy from.
view RestartingSheet(id: Text, shown: RatingForm) {
  var restarts = restarts_so_far(shown)

  if @restarts > 0 and drafts.exists(draft_name(shown, @restarts - 1)) {
    <p class="alert">
      "This sheet has started over, because what was entered on it went unsaved for over 24 hours. That's listed below."
    </p>
  }
  <SheetForm
    id={id}
    shown={shown}
    name={draft_name(shown, @restarts)}
    key={@restarts}
    on.overdue={@restarts += 1}
  />
}

fn draft_name(shown: RatingForm, restarts: Int) -> Text { "sheet {shown.lapses} {restarts}" }

// Finds the newest draft after a reload. Each restart takes a day, so this looks far enough.
fn restarts_so_far(shown: RatingForm) -> Int {
  for restarts in reverse 1..100 {
    if drafts.exists(draft_name(shown, restarts)) { return restarts }
  }

  0
}

// `on.overdue` is called once the first unsaved entry is over 24 hours old.
view SheetForm(id: Text, shown: RatingForm, name: Text, on.overdue) {
  live clock = device_clock()
  var draft = Draft.of(shown.sheet).preset((edit new) => {
    if shown.sheet.returned_on is none { new.returned_on.set(@clock.today) }
  })

  // Until her first entry there's no draft to keep this in.
  var corrected_at = shown.job.corrected_at
  live begun = @draft.begun.value()
  live known_correction = if @begun is some(begun) { begun.job_corrected_at } else { @corrected_at }

  fn note_first_entry() {
    if @begun is none {
      @draft.begun.set(Begun { at: Clock.now(), job_corrected_at: @corrected_at })
    }
  }

  fn note_that_she_was_told(job: LoggedJob) {
    @corrected_at = job.corrected_at
    if @begun is some(begun) {
      @draft.begun.set(Begun { ..begun, job_corrected_at: @corrected_at })
    }
  }

  fn is_overdue() -> Bool { @begun is some(begun) and Clock.now() - begun.at > 24h }

  task start_over_when_overdue {
    restart on @begun, @clock.now

    begun_at = @begun?.at else return
    while not is_overdue() { await sleep(begun_at + 24h + 1ms - Clock.now()) }
    on.overdue()
  }

  <form
    edits={edit @draft}
    key={id}
    on.input={note_first_entry()}
    on.submit={
      // The device may only just have woken.
      if is_overdue() {
        on.overdue()
        return
      }

      if @known_correction != shown.job.corrected_at {
        note_that_she_was_told(shown.job)
        fail calls.invalid(corrected_while_rating)
      }

      // allow(unchecked-edit): the test above stops her if the job has changed since she began.
      await Server.ratings.save(Seen.of(shown.job), form) catch e {
        if e.message == corrected_while_rating {
          latest = await Server.ratings.form_for(id)  // `shown` doesn't have this correction yet.
          note_that_she_was_told(latest.job)
        }

        fail e
      }

      router.return_to("/jobs/{id}")
    }
  >
    <HoldPicker sheet={edit @draft} braided={braided_zones(shown.job.details.sections)}/>
    <div class="beside-head">
      <Field label="Client came back on" type="date" value={edit @draft.returned_on} required/>
      <div>
        <label>
          "Advice for the apprentice" <textarea rows="2" value={edit @draft.advice}></textarea>
        </label>
      </div>
    </div>
    <drafts.Autosave name={name}/>
    <div class="row">
      <button class="primary">"Save rating"</button>
      <button
        type="button"
        on.click={
          form.reset()
          router.return_to("/jobs/{id}")
        }
      >
        "Cancel"
      </button>
      <p class="muted">"After this, who braided what can't be changed."</p>
    </div>
  </form>
}
