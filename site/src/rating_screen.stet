// The sheet that a senior fills in at a return visit. It doesn't show who braided each section, so
// that the hair is judged and not the braider.
import locale
import ../../src/ratings
import ./layout { Shell }
import ./sheet_restarts { RestartingSheet }

view RatingScreen(id: Text) at "/jobs/{id}/rate" in Shell {
  live shown = await Server.ratings.form_for(id)

  <title>"Rate job {@shown.number}"</title>
  <hgroup>
    <h1>"How has job {@shown.number} held?"</h1>
    <p>
      "{@shown.style}, braided {locale.date(@shown.job.details.braided_on)}. Who braided each section is left off this sheet, so rate just what you see."
    </p>
  </hgroup>
  if @shown.days_logged_late is some(days) {
    <p class="alert warning">
      "This job was logged {days} days after it was braided, so the apprentice may already have seen how it was holding."
    </p>
  }
  if @shown.late_correction is some(at) {
    <p class="alert warning">
      <span>
        "The apprentice changed this job on {locale.date_time(at)}. "
        <a href="/jobs/{id}">"Check it before you save."</a>
      </span>
    </p>
  }
  if @shown.counts_from is some(day) {
    <p class="alert warning">
      "This job already counts, from a visit on {locale.date(day)}. Saving replaces that result, so only use this sheet to mend a mistake. A later visit isn't to be rated."
    </p>
  }
  if @shown.lapsed_rating is some(at) {
    <p class="alert">
      "This sheet is blank because the last rating was saved over 24 hours ago, on {locale.date_time(at)}. A head is judged at one visit, so rate every section as it is today."
    </p>
  }
  <RestartingSheet id={id} shown={@shown}/>
}
