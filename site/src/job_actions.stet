// The buttons at the top of a job's screen. The server says which this person may use.
import calls
import router
import widgets/dialog
import widgets/toasts
import ../../src/job_report { JobReport }
import ../../src/jobs

pub view JobActions(report: JobReport) {
  <div class="row">
    if report.may_remove { <RemoveButton report={report}/> }
    if report.may_correct {
      <a class="button" href="/jobs/{report.job.id}/correct">"Correct"</a>
    }
  </div>
}

view RemoveButton(report: JobReport) {
  live decision = calls.deciding_on(report.job)

  <button
    class="ghost"
    on.click={
      number = report.summary.number
      detail = "This is for a job that was logged by mistake, and can't be undone."
      if await dialog.confirm(
        "Remove job {number}?",
        detail,
        accept: "Remove job",
        is_destructive: true,
      ) {
        await Server.jobs.remove(@decision.seen)
        toasts.show("Job {number} has been removed.")
        router.replace("/")
      }
    }
  >
    "Remove"
  </button>
}
