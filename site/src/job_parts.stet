// The small pieces that a list of jobs is made of.
import icons { Icon }
import ../../share/status { Status }
import ../../src/summary { Summary }

pub view LogJobButton() {
  <a class="button primary" href="/log"><Icon name={icons.plus}/>"Log a job"</a>
}

pub view StatusBadge(job: Summary) {
  <span class="badge {tone_of(job.status)}">
    {job.status.label}
    if job.verdict?.is_rough_wear() == true { ", rough wear" }
  </span>
}

table tone_of(status: Status) -> Literal {
  :held_as_well                                    => "success"
  :fell_short                                      => "danger"
  :part_rated                                      => "warning"
  :waiting or :no_return or :too_soon or :too_worn => ""
}

// The apprentice's worst section against the senior's, if the job counts.
pub view Scores(job: Summary) {
  if job.verdict is some(verdict) {
    <span
      class="scores"
      role="img"
      aria-label="Apprentice's worst {verdict.apprentice_worst}, senior's worst {verdict.senior_worst}"
    >
      <b class="score by-apprentice">"{verdict.apprentice_worst}"</b>
      <small class="muted">" vs "</small>
      <b class="score by-senior">"{verdict.senior_worst}"</b>
    </span>
  }
}
