// Signing an apprentice off to braid a style alone, and taking that back.
import calls { Seen }
import codec
import sha256
import server/backend { Now, Tx, User }
import server/members { Member }
import server/private_rows { Private }
import ../share/readiness { Evidence, run_of }
import ./access
import ./account { name_of }
import ./jobs { Note }
import ./learner { Learner }
import ./rows { Decision, Job, Ruling, Stamp, Support }
import ./sign_off_card { sign_off_refusal }
import ./sign_off_rules
import ./sign_off_status { Label, label_of, sign_off_in_force, supports_of }
import ./specs
import ./state { State, database }
import ./summary { Summary, evidence_in, summarize_all }

pub type Reason = rows.Reason

// What a sign-off depends on, as the senior saw it. A long run wouldn't fit in a call, so `run` is
// a hash of its jobs and of how often each has been rated.
pub data Case { apprentice_id: Text, style_id: Text, run: Text, decided: Int, label: Label? }

// `refusal` says why she can't be signed off, which may come about while this is on the screen.
pub data Confirmation {
  case: Case,
  apprentice: Text,
  style: Text,
  run: List<Summary>,
  refusal: Text?,
}

export query confirmation(user: User, now: Now, id: Text, style_id: Text) -> Confirmation {
  access.check_may_decide(user, id)
  db = database.state()
  review = review_of(db, user, now, id, database.members().get(id), style_id)
  in_run = Set.of(run_of(review.jobs).map(job => job.id))
  Confirmation {
    case: review.case,
    apprentice: name_of(db, id),
    style: review.style,
    run: review.all_her_jobs.filter(job => in_run.has(job.id)),
    refusal: review.refusal.map(reason => "{reason}"),
  }
}

export mutation sign_off(user: User, edit db: State, edit tx: Tx, seen: Seen<Case>, note: Note) {
  spec her_id = seen.value.apprentice_id
  spec in_style = seen.value.style_id
  claim if succeeds and (old db).is_valid() {
    specs.decisions_on(db, her_id, in_style).last()?.ruling is some(:signed_off(saved, saved_note))
      and saved_note == note
      and is_earned(seen.value, saved, old db)
  }

  Case { apprentice_id, style_id, .. } = seen.value
  access.check_may_decide(user, apprentice_id)
  review = review_of(db, user, tx.now, apprentice_id, tx.members.get(apprentice_id), style_id)
  seen.check_unchanged(
    review.case,
    message: "Her run or her sign-off has changed since you saw them, so nothing was saved.",
  )

  if review.refusal is some(reason) { fail calls.invalid(reason) }
  rests_on = supports_of(review.jobs)
  add_decision(edit db, user, tx, apprentice_id, style_id, :signed_off(rests_on, note))
}

// She's ready and not signed off, in a style that's on offer, and `rests_on` is her whole run.
spec fn is_earned(case: Case, rests_on: [Support], db: State) -> Bool {
  decisions = specs.decisions_on(db, case.apprentice_id, case.style_id)
  db.styles.row(case.style_id)?.is_retired == false
    and decisions.size == case.decided
    and any work: List<(Text, Job)> {
      spec jobs = specs.evidence_in(case.style_id, work, db)
      specs.is_work_of(work, db, case.apprentice_id)
        and sign_off_status.is_ready(jobs, decisions)
        and label_of(jobs, decisions) != :signed_off
        and rests_on == supports_of(jobs)
    }
}

// Where she stands for a sign-off. It's what a senior is shown, and what's checked again when she
// confirms. `jobs` has hers in this style.
data Review {
  case: Case,
  style: Text,
  all_her_jobs: List<Summary>,
  jobs: List<Evidence>,
  refusal: Literal?,
}

fn review_of(
  db: State,
  user: User,
  now: Moment,
  apprentice_id: Str,
  account: Member?,
  style_id: Str,
) -> Review {
  claim if succeeds and db.is_valid() and result.refusal is none {
    is_earned(result.case, supports_of(result.jobs), db)
  }

  if account is none { fail calls.not_found("There's no such apprentice.") }
  style = access.style(db, style_id)
  work = access.jobs_of(db, user, apprentice_id)
  all_her_jobs = summarize_all(db, user, now, work)
  jobs = evidence_in(style_id, all_her_jobs)
  prove if db.is_valid() { jobs == specs.evidence_in(style_id, work, db) }
  decisions = access.decisions(db, user, apprentice_id, style_id)
  case = case_of(db, apprentice_id, style_id, jobs, decisions)
  refusal = sign_off_refusal(Learner(apprentice_id, account), style, jobs, decisions)
  Review { case, style: style.name, all_her_jobs, jobs, refusal }
}

fn case_of(
  db: State,
  apprentice_id: Str,
  style_id: Str,
  jobs: [Evidence],
  decisions: [Decision],
) -> Case {
  run = run_of(jobs).map(job => "{job.id} {access.times_rated(db, job.id)}").join(" ")
  Case {
    apprentice_id,
    style_id,
    run: codec.hex(sha256.sha256(run)),
    decided: decisions.size,
    label: label_of(jobs, decisions),
  }
}

// Decisions are only ever added, so their number says which sign-off the senior saw.
pub data SignOffSeen { apprentice_id: Text, style_id: Text, decided: Int }

export mutation take_back(
  user: User,
  edit db: State,
  edit tx: Tx,
  seen: Seen<SignOffSeen>,
  reason: Reason,
) {
  spec her_id = seen.value.apprentice_id
  spec in_style = seen.value.style_id
  spec earlier = specs.decisions_on(old db, her_id, in_style)
  claim if succeeds {
    earlier.size == seen.value.decided
      and sign_off_in_force(earlier) is not none
      and specs.decisions_on(db, her_id, in_style).last()?.ruling == :took_back(reason)
  }

  SignOffSeen { apprentice_id, style_id, .. } = seen.value
  access.check_may_decide(user, apprentice_id)
  decisions = access.decisions(db, user, apprentice_id, style_id)
  seen.check_unchanged(
    SignOffSeen { apprentice_id, style_id, decided: decisions.size },
    message: "Her sign-off has changed since you saw it, so nothing was saved.",
  )

  if sign_off_in_force(decisions) is none {
    fail calls.invalid("She has no sign-off to take back.")
  }

  add_decision(edit db, user, tx, apprentice_id, style_id, :took_back(reason))
}

fn add_decision(
  edit db: State,
  user: User,
  tx: Tx,
  apprentice_id: Str,
  style_id: Str,
  ruling: Ruling,
) {
  proved require specs.may_see(user, apprentice_id)
  spec row_key = (apprentice_id, style_id)
  spec old_row = (old db).decisions.row(row_key)

  // The proofs of `State.rules` need these.
  claim db.decisions.differs_only_at((old db).decisions, row_key)
  claim sign_off_rules.keeps_decisions(old_row, db.decisions.row(row_key))
  claim sign_off_rules.signs_new_decisions(old_row, db.decisions.row(row_key), tx)

  var decisions = access.decisions(db, user, apprentice_id, style_id)
  decisions.push(Decision { saved: Stamp { user_id: tx.user_id, at: tx.now }, ruling })
  db.decisions.put((apprentice_id, style_id), Private(apprentice_id, decisions))
}
