// A sheet's form, which is kept on the device until it's saved.
import calls { Seen }
import drafts
import editing { Draft }
import router
import ../../share/head { braided_zones }
import ../../src/ratings { RatingForm }
import ../../src/sheet { Begun }
import ./correction_watch { correction_watch }
import ./device_clock { device_clock }
import ./hold_picker { HoldPicker }
import ./layout { Field }
import ./save_deadline { save_deadline }

// `on.overdue` is called once the first unsaved entry is over 24 hours old.
pub view SheetForm(id: Text, shown: RatingForm, name: Text, on.overdue) {
  live clock = device_clock()
  var draft = Draft.of(shown.sheet).preset((edit new) => {
    if shown.sheet.returned_on is none { new.returned_on.set(@clock.today) }
  })

  live begun = @draft.begun.value()
  live deadline = save_deadline(@begun?.at, @clock, on.overdue: on.overdue())
  live corrections = correction_watch(shown.job, @begun, on.told: @draft.begun.set(value))

  fn note_first_entry() {
    if @begun is none {
      @draft.begun.set(Begun { at: Clock.now(), job_corrected_at: @corrections.known })
    }
  }

  <form
    edits={edit @draft}
    key={id}
    on.input={note_first_entry()}
    on.submit={
      // The device may only just have woken.
      if @deadline.has_passed() {
        on.overdue()
        return
      }

      @corrections.stop_if_she_must_be_told()

      // allow(unchecked-edit): the line above stops her if the job has changed since she began.
      await Server.ratings.save(Seen.of(shown.job), form) catch e {
        @corrections.hear_refusal(e)
        fail e
      }

      router.return_to("/jobs/{id}")
    }
  >
    <HoldPicker sheet={edit @draft} braided={braided_zones(shown.job.details.sections)}/>
    <div class="beside-head">
      <Field label="Client came back on" type="date" value={edit @draft.returned_on} required/>
      <div>
        <label>
          "Advice for the apprentice" <textarea rows="2" value={edit @draft.advice}></textarea>
        </label>
      </div>
    </div>
    <drafts.Autosave name={name}/>
    <div class="row">
      <button class="primary">"Save rating"</button>
      <button
        type="button"
        on.click={
          form.reset()
          router.return_to("/jobs/{id}")
        }
      >
        "Cancel"
      </button>
      <p class="muted">"After this, who braided what can't be changed."</p>
    </div>
  </form>
}
