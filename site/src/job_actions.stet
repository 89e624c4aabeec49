// The buttons at the top of a job's screen. The server says which this person may use.
import calls
import router
import widgets/dialog
import widgets/toasts
import ../../src/job_report { JobReport }
import ../../src/jobs
import ../../src/ratings { SwapPreview }
import ./swap_dialog { SwapDialog }

pub view JobActions(report: JobReport) {
  <div class="row">
    if report.may_remove { <RemoveButton report={report}/> }
    if report.may_correct {
      <a class="button" href="/jobs/{report.job.id}/correct">"Correct"</a>
    }
    if report.may_rate { <RatingButtons report={report}/> }
  </div>
}

view RatingButtons(report: JobReport) {
  live status = report.summary.status
  var swap: SwapPreview? = none

  if @status is not :waiting | :no_return {
    <WithdrawButton report={report}/>
    <button class="ghost" on.click={@swap = await Server.ratings.preview_swap(report.job.id)}>
      "Swap left and right"
    </button>
  }

  // This stays open if the rating is withdrawn meanwhile, so that she's told when she confirms.
  if @swap is some(shown) { <SwapDialog shown={shown} on.close={@swap = none}/> }
  <a
    class="button"
    class.primary={@status is :waiting | :no_return | :part_rated}
    href="/jobs/{report.job.id}/rate"
  >
    match @status {
      :waiting | :no_return => "Rate this head"
      :part_rated => "Finish rating"
      :too_soon | :too_worn | :held_as_well | :fell_short => "Change rating"
    }
  </a>
}

view WithdrawButton(report: JobReport) {
  live decision = calls.deciding_on(report.sheet)

  <button
    class="ghost"
    on.click={
      detail = "The job will wait for its client again. Who braided what stays fixed."
      if await dialog.confirm(
        "Withdraw this rating?",
        detail,
        accept: "Withdraw",
        is_destructive: true,
      ) {
        await Server.ratings.withdraw(report.job.id, @decision.seen)
      }
    }
  >
    "Withdraw rating"
  </button>
}

view RemoveButton(report: JobReport) {
  live decision = calls.deciding_on(report.job)

  <button
    class="ghost"
    on.click={
      number = report.summary.number
      detail = "This is for a job that was logged by mistake, and can't be undone."
      if await dialog.confirm(
        "Remove job {number}?",
        detail,
        accept: "Remove job",
        is_destructive: true,
      ) {
        await Server.jobs.remove(@decision.seen)
        toasts.show("Job {number} has been removed.")
        router.replace("/")
      }
    }
  >
    "Remove"
  </button>
}
