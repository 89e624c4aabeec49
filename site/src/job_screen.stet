// One job: who braided what, how each section held, and what has been done to it.
import icons { Icon }
import locale
import ../../share/head { Braider, Section, hold_at }
import ../../src/job_report { Event, JobReport }
import ./head_map { HeadMap, Patch, tone_of }
import ./job_actions { JobActions }
import ./job_outcome { Outcome }
import ./layout { Shell }
import ./wording { hold_name, time_between }

view JobScreen(id: Text) at "/jobs/{id}" in Shell {
  live report = await Server.job_report.get(id)
  live job = @report.summary

  <title>"Job {@job.number}"</title>
  <header>
    <hgroup>
      <h1>"Job {@job.number} · {@job.style}"</h1>
      <p>
        "Braided {locale.date(@job.braided_on)}"
        if @report.sheet.returned_on is some(day) {
          ", and seen again after {time_between(@job.braided_on, day)}"
        }
      </p>
    </hgroup>
    <JobActions report={@report}/>
  </header>
  <Outcome job={@job} marks={@report.sheet.marks}/>
  <div class="beside-head">
    <HeadMap patches={@job.sections.map(section => patch_for(section, @report))}/>
    <div class="stack">
      <div class="columns braiders">
        <BraiderSections braider={:apprentice} report={@report}/>
        <BraiderSections braider={:senior} report={@report}/>
      </div>
      <Remark title="Advice from the return visit" text={@report.sheet.advice}/>
      <Remark title="Notes from the braiding" text={@report.job.details.notes}/>
    </div>
  </div>
  <section>
    <h2>"History"</h2>
    <ol class="list history">
      for i, entry in @report.history key i { <HistoryRow entry={entry}/> }
    </ol>
    if @report.is_fixed {
      <p class="muted">
        <Icon name={icons.lock}/>" A rating has been saved, so who braided what is fixed."
      </p>
    }
  </section>
}

fn name_of(braider: Braider, report: JobReport) -> Text {
  match braider {
    :apprentice => report.summary.apprentice
    :senior => report.summary.senior
    :nobody => "not braided"
  }
}

fn patch_for(section: Section, report: JobReport) -> Patch {
  Patch {
    zone: section.zone,
    tone: tone_of(section.braider),
    description: name_of(section.braider, report),
    text: hold_at(report.sheet.marks, section.zone).map(hold => "{hold}") else "",
    is_ringed: is_her_worst(section, report),
  }
}

fn is_her_worst(section: Section, report: JobReport) -> Bool {
  verdict = report.summary.verdict else return false
  worst = if section.braider is :apprentice {
    verdict.apprentice_worst
  } else {
    verdict.senior_worst
  }

  hold_at(report.sheet.marks, section.zone) == worst
}

view BraiderSections(braider: Braider, report: JobReport) {
  <div class="braider by-{braider.name}">
    <h3>{name_of(braider, report)} <small class="muted">" {braider.name}"</small></h3>
    <ul class="list">
      for section in report.summary.sections if section.braider == braider {
        <li>
          <div>{section.zone.label}</div>
          if is_her_worst(section, report) { <span class="badge">"Worst"</span> }
          match hold_at(report.sheet.marks, section.zone) {
            some(hold) => <span class="hold"><b>"{hold}"</b>" {hold_name(hold)}"</span>
            none => <span class="hold muted">"Not rated"</span>
          }
        </li>
      }
    </ul>
  </div>
}

view Remark(title: Str, text: Str) {
  if not text.is_blank() { <div class="remark"><h3>{title}</h3><p>{text}</p></div> }
}

view HistoryRow(entry: Event) {
  <li>
    <div>
      match entry.what {
        :logged => "{entry.who} logged the job"
        :corrected => "{entry.who} last corrected the job"
        :withdrew_rating => "{entry.who} withdrew the rating"
        :rated(sheet) => {
          "{entry.who} saved a rating"
          <small>
            {sheet.marks.filter_map(mark => "{mark.zone.label} {try mark.hold}").join(", ")}
          </small>
        }
      }
    </div>
    <small class="muted">{locale.date_time(entry.at)}</small>
  </li>
}
