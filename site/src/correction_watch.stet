// Stops a senior once if a job is corrected under her sheet.
import calls { CallError }
import ../../src/jobs { LoggedJob }
import ../../src/sheet { Begun }

// `begun` is from her draft, and `on.told` gives what to keep there in its place.
pub helper correction_watch(job: LoggedJob, begun: Begun?, on.told: Begun) {
  // A change to her draft counts as an entry, so this stands in for it while she has made none.
  var known_with_no_draft = job.corrected_at

  // The job's latest correction that she knows of.
  pub live known = if begun is some(kept) { kept.job_corrected_at } else { @known_with_no_draft }

  pub fn stop_if_she_must_be_told() {
    if @known == job.corrected_at { return }
    note_that_she_was_told()
    fail calls.invalid(
      "This job was corrected while you were rating it. Check it, and then save again."
    )
  }

  fn note_that_she_was_told() {
    @known_with_no_draft = job.corrected_at
    if begun is some(kept) {
      on.told(Begun { ..kept, job_corrected_at: job.corrected_at })
    }
  }

  // If a correction overtakes her save, the server's refusal tells her of it, and once is enough.
  var was_overtaken = false
  pub fn hear_refusal(refusal: CallError) { @was_overtaken = refusal.code == "changed_elsewhere" }

  // A handler keeps the `job` that it began with, so it takes a task to see the corrected one.
  task catch_up_with_the_refusal {
    run while @was_overtaken

    if @known != job.corrected_at { note_that_she_was_told() }
    @was_overtaken = false
  }
}
