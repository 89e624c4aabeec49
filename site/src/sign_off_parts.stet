// The part of a style's card that's about her braiding it alone.
import locale
import ../../src/progress { StyleProgress }
import ../../src/sign_off_card { Entry, JobLink }
import ../../src/sign_off_status { Fault, Label }
import ./sign_off_actions { SignOffActions }
import ./wording { zone_names }

pub view SignOffBadge(label: Label?) {
  if label is some(known) {
    <span class="badge {tone_of(known)}">{words_for(known)}</span>
  }
}

table words_for(label: Label) -> Str {
  :ready      => "Ready to sign off"
  :signed_off => "Signed off"
  :on_hold    => "On hold"
}

table tone_of(label: Label) -> Literal {
  :ready      => "primary"
  :signed_off => "success"
  :on_hold    => "danger"
}

pub view SignOffSection(style: StyleProgress, apprentice_id: Str, may_decide: Bool) {
  live card = style.sign_off

  if @card.label is some(:on_hold) { <HoldReasons faults={@card.faults}/> }
  if not @card.gaps.to_show.is_empty() {
    <p class="to-show">"Still to show: {zone_names(@card.gaps.to_show)}."</p>
  }
  if @card.gaps.needs_job_after is some(day) {
    <p class="needs-job">
      "Needs a job braided after {locale.date(day)}, when a sign-off was taken back."
    </p>
  }
  if not @card.history.is_empty() {
    <ol class="list decisions" aria-label="Sign-offs in {style.name}">
      for i, entry in @card.history key i { <EntryRow entry={entry}/> }
    </ol>
  }
  if may_decide {
    <SignOffActions style={style} apprentice_id={apprentice_id}/>
  }
}

view HoldReasons(faults: List<Fault>) {
  <div class="alert danger">
    <div>
      "The sign-off is on hold:"
      <ul class="faults">
        for fault in faults {
          <li>
            <a href="/jobs/{fault.job_id}">"Job {fault.number}"</a>
            match fault.why {
              :fell_short => " fell short."
              :stopped_counting => " no longer counts, and the sign-off's other jobs aren't enough."
              :stopped_showing(zones) => " no longer shows: {zone_names(zones)}."
            }
          </li>
        }
      </ul>
    </div>
  </div>
}

view EntryRow(entry: Entry) {
  <li>
    <div>
      match entry.what {
        :signed_off(jobs, note) => {
          "Sign-off by {entry.who}, on jobs "
          <JobLinks jobs={jobs}/>
          if not note.is_blank() { <q>{note}</q> }
        }
        :took_back(reason) => {
          "Taken back by {entry.who}"
          <q>{reason}</q>
        }
      }
      <small>{locale.date_time(entry.at)}</small>
    </div>
  </li>
}

view JobLinks(jobs: List<JobLink>) {
  for i, job in jobs {
    if i > 0 {
      if i == jobs.size - 1 { " and " } else { ", " }
    }
    <a href="/jobs/{job.id}" aria-label="Job {job.number}">"{job.number}"</a>
  }
}
