// The screens for logging a job and for correcting one.
import drafts
import editing { Draft }
import router
import ../../share/head { Section, Zone }
import ../../src/job_form { Choice, Choices, ToShow }
import ../../src/jobs { Details }
import ./device_clock { device_clock }
import ./layout { Field, Shell }
import ./section_picker { SectionPicker }
import ./wording { zone_names }

view NewJobScreen() at "/log" in Shell {
  live choices = await Server.job_form.for_new_job()
  live to_show = await Server.job_form.still_to_show()
  live clock = device_clock()
  var draft = Draft<Details>.blank().preset((edit new) => {
    new.braided_on.set(@clock.today)
    for zone in Zone.all {
      new.sections.push(Draft.of(Section { zone, braider: :nobody }))
    }
  })

  <title>"Log a job"</title>
  <hgroup>
    <h1>"Log a job"</h1>
    <p>
      "Record a head that you shared with a senior braider. You can correct its number, style and day for 24 hours, and the rest until it's rated."
    </p>
  </hgroup>
  <form
    edits={edit @draft}
    key={1}
    on.submit={
      id = await Server.jobs.log(form)
      router.replace("/jobs/{id}")
    }
  >
    <JobFields
      job={edit @draft}
      choices={@choices}
      number_hint="Leave it blank to get the next one."
      to_show={@to_show}
    />
    <drafts.Autosave name="new job"/>
    <div class="row">
      <button class="primary">"Save job"</button>
      <button
        type="button"
        on.click={
          form.reset()
          router.return_to("/")
        }
      >
        "Cancel"
      </button>
    </div>
  </form>
}

view CorrectionScreen(id: Text) at "/jobs/{id}/correct" in Shell {
  live saved = await Server.job_form.for_correction(id)
  var draft = Draft.of(@saved.details)

  <title>"Correct a job"</title>
  <hgroup><h1>"Correct a job"</h1><p>"Its history will show that you corrected it."</p></hgroup>
  <form
    edits={edit @draft}
    key={id}
    on.submit={
      await Server.jobs.correct(id, form)
      router.return_to("/jobs/{id}")
    }
  >
    <JobFields
      job={edit @draft}
      choices={@saved.choices}
      number_hint="If you change it, change the client's booking too."
    />
    <drafts.Autosave name="correction"/>
    <div class="row">
      <button class="primary">"Save job"</button>
      <button
        type="button"
        on.click={
          form.reset()
          router.return_to("/jobs/{id}")
        }
      >
        "Cancel"
      </button>
    </div>
  </form>
}

view JobFields(
  edit job: Draft<Details>,
  choices: Choices,
  number_hint: Str,
  to_show: List<ToShow> = [],
) {
  <div class="fields">
    <Select label="Style" choices={choices.styles} chosen={edit @job.style_id}/>
    <Select label="Senior braider" choices={choices.seniors} chosen={edit @job.senior_id}/>
    <Field label="Braided on" type="date" value={edit @job.braided_on} required/>
    <Field
      label="Job number"
      hint={number_hint}
      inputmode="numeric"
      autocomplete="off"
      value={edit @job.number}
    />
  </div>
  if to_show.first_where(it => it.style_id == @job.style_id.text()) is some(picked) {
    <p class="alert to-show" role="status">
      if picked.zones.is_empty() {
        "You've shown all seven sections in this style."
      } else {
        "Still to show in this style: {zone_names(picked.zones)}."
      }
    </p>
  }
  <SectionPicker job={edit @job}/>
  <div>
    <label>"Notes" <textarea rows="2" value={edit @job.notes}></textarea></label>
    <small class="hint">
      "Hair type, size or products, if they might matter. Leave out the client's name."
    </small>
  </div>
}

view Select(label: Str, choices: List<Choice>, edit chosen: Draft<Text>) {
  <div>
    <label>
      {label}
      <select value={edit @chosen} required>
        <option value="">"Choose…"</option>
        for choice in choices { <option value={choice.id}>{choice.name}</option> }
      </select>
    </label>
  </div>
}
