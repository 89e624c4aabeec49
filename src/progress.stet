// How an apprentice is getting on: the styles in which her work lasts, and where it doesn't.
import calls
import server/backend { Now, User }
import server/saved_state
import ../share/head { Zone, hold_at }
import ../share/standing { Tally, tally_of }
import ./access
import ./learner { Learner }
import ./rows { Visit }
import ./sign_off_card { SignOffCard, sign_off_card }
import ./sign_off_status { Label }
import ./specs
import ./state { State, database }
import ./summary { Summary, evidence_shown, summarize_all, verdicts_shown }

// `styles` has each one that she has logged a job in, with the best first.
pub data Progress {
  id: Text,
  name: Text,
  may_decide: Bool,
  styles: List<StyleProgress>,
  zones: List<ZoneRecord>,
  advice: List<Advice>,
}

pub spec fn Progress.has_standings_and_labels_of(self, db: State, apprentice_id: Str) -> Bool {
  specs.are_standings_of(tallies_in(@styles), db, apprentice_id)
    and specs.are_labels_of(labels_in(@styles), db, apprentice_id)
}

pub spec fn tallies_in(styles: [StyleProgress]) -> [(Text, Text, Tally)] {
  styles.map(style => (style.id, style.name, style.tally))
}

pub spec fn labels_in(styles: [StyleProgress]) -> [(Text, Label?, Bool)] {
  styles.map(style => (style.id, style.sign_off.label, style.sign_off.is_current))
}

// `latest` has the last few jobs that count, oldest first.
pub data StyleProgress {
  key id: Text,
  name: Text,
  tally: Tally,
  uncounted: Int,
  latest: List<Summary>,
  sign_off: SignOffCard,
}

// How often she has braided a section lately, and how often it did worse than the senior's worst.
pub data ZoneRecord { key zone: Zone, braided: Int = 0, fell_short: Int = 0 }

pub data Advice { key job_id: Text, number: Int, style: Text, text: Text }

const jobs_per_style = 8
const advice_shown = 3

export query of_apprentice(user: User, now: Now, id: Text) -> Progress {
  claim any saved_state.Database<State>.state(_) returned db {
    succeeds == (specs.may_see(user, id) and db.names.row(id) is not none)
      and if succeeds and db.is_valid() { result.has_standings_and_labels_of(db, id) }
  }

  learner = Learner(id, database.members().get(id))
  progress_of(database.state(), user, now, learner)
}

pub fn progress_of(db: State, user: User, now: Moment, learner: Learner) -> Progress {
  claim succeeds == (specs.may_see(user, learner.id) and db.names.row(learner.id) is not none)
  claim if succeeds and db.is_valid() { result.has_standings_and_labels_of(db, learner.id) }

  (her_jobs, styles) = jobs_and_styles(db, user, now, learner)
  returns = her_jobs.filter_map(job => Return { job, visit: try access.visit(db, user, job.id) })
  Progress {
    id: learner.id,
    name: db.names.get(learner.id) else fail calls.not_found("There's no such apprentice."),
    may_decide: access.may_decide(user, learner.id),
    styles,
    zones: by_zone(returns),
    advice: latest_advice(returns),
  }
}

// Returns her jobs, oldest first, and where they leave her in each style.
pub fn jobs_and_styles(
  db: State,
  user: User,
  now: Moment,
  learner: Learner,
) -> (List<Summary>, List<StyleProgress>) {
  claim succeeds == specs.may_see(user, learner.id)
  claim if succeeds and db.is_valid() {
    specs.are_standings_of(tallies_in(result.1), db, learner.id)
      and specs.are_labels_of(labels_in(result.1), db, learner.id)
  }

  work = access.jobs_of(db, user, learner.id)
  her_jobs = summarize_all(db, user, now, work)
  styles = by_style(db, user, learner, her_jobs)
  prove if db.is_valid() { specs.are_standings_in(tallies_in(styles), work, db) }
  prove if db.is_valid() { specs.are_labels_in(labels_in(styles), work, db, learner.id) }

  (her_jobs, styles)
}

// `her_jobs` has the oldest first.
fn by_style(db: State, user: User, learner: Learner, her_jobs: [Summary]) -> List<StyleProgress> {
  claim result.all_distinct(style => style.id)
  claim every job in her_jobs {
    any style in result { style.id == job.style_id }
  }

  claim every style in result {
    any job in her_jobs { job.style_id == style.id and job.style == style.name }
  }

  claim every style in result { style.tally == tally_of(verdicts_shown(style.id, her_jobs)) }
  claim every style in result {
    if specs.may_see(user, learner.id) {
      spec decisions = specs.decisions_on(db, learner.id, style.id)
      specs.is_her_label(
        style.sign_off.label,
        style.sign_off.is_current,
        evidence_shown(style.id, her_jobs),
        decisions,
      )
    }
  }

  groups = her_jobs.group_by(job => job.style_id)
  var styles = groups.keys().map(id => {
    jobs = groups[id].map(job => job.evidence())
    style_progress(id, groups[id], sign_off_card(db, user, learner, id, jobs))
  })

  styles.sort_by(style => (Int(style.tally.standing()), -style.tally.run, style.name[..]))
  styles
}

fn style_progress(id: Str, jobs: [Summary], sign_off: SignOffCard) -> StyleProgress {
  counted = jobs.filter(job => job.verdict is not none)
  StyleProgress {
    id,
    name: jobs[0].style,
    tally: tally_of(jobs.map(job => job.verdict)),
    uncounted: jobs.size - counted.size,
    latest: last_few(counted, jobs_per_style),
    sign_off,
  }
}

// A job whose client has come back.
data Return { job: Summary, visit: Visit }

fn by_zone(returns: [Return]) -> List<ZoneRecord> {
  var records = Zone.all.map(zone => ZoneRecord { zone })
  counted = returns.filter(it => it.job.verdict is not none)
  for Return { job, visit } in last_few(counted, standing.jobs_for_weak_spots) {
    verdict = job.verdict else panic("these jobs all count")
    for section in job.sections.filter(it => it.braider is :apprentice) {
      edit record = records[Int(section.zone)]
      record.braided += 1
      if hold_at(visit.marks, section.zone) is some(hold) and hold < verdict.senior_worst {
        record.fell_short += 1
      }
    }
  }

  records
}

fn latest_advice(returns: [Return]) -> List<Advice> {
  advised =
    returns.filter(it => not it.visit.advice.is_blank()).sorted_by(it => it.visit.returned_on)
  last_few(advised, advice_shown).reversed().map((Return { job, visit }) => {
    Advice { job_id: job.id, number: job.number, style: job.style, text: visit.advice }
  })
}

fn last_few<T: Copy + Owned>(items: [T], count: Size) -> List<T> {
  items[max(0, items.size - count)..]
}
