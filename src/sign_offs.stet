// Signing an apprentice off to braid a style alone, and taking that back.
import calls { Seen }
import codec
import sha256
import server/backend { Now, Tx, User }
import server/private_rows { Private }
import ../share/readiness { Evidence, run_of }
import ./access
import ./account { name_of }
import ./jobs { Note }
import ./rows { Decision, Ruling, Stamp }
import ./sign_off_card { has_moved_on, sign_off_refusal }
import ./sign_off_status { Label, label_of, sign_off_in_force, supports_of }
import ./state { State, database }
import ./summary { Summary, summarize_all }

pub type Reason = rows.Reason

// What a sign-off depends on, as the senior saw it. A long run wouldn't fit in a call, so `run` is
// a hash of its jobs and of how often each has been rated.
pub data Case { apprentice_id: Text, style_id: Text, run: Text, decided: Int, label: Label? }

// `refusal` says why she can't be signed off, which may come about while this is on the screen.
pub data Confirmation {
  case: Case,
  apprentice: Text,
  style: Text,
  run: List<Summary>,
  refusal: Text?,
}

export query confirmation(user: User, now: Now, id: Text, style_id: Text) -> Confirmation {
  access.check_may_decide(user, id)
  db = database.state()
  member = database.members().get(id) else fail calls.not_found("There's no such apprentice.")
  style = access.style(db, style_id)
  summaries = jobs_in_style(db, user, now, id, style_id)
  (jobs, decisions) =
    (summaries.map(job => job.evidence()), access.decisions(db, user, id, style_id))
  in_run = Set.of(run_of(jobs).map(job => job.id))
  Confirmation {
    case: case_of(db, id, style_id, jobs, decisions),
    apprentice: name_of(db, id),
    style: style.name,
    run: summaries.filter(job => in_run.has(job.id)),
    refusal: sign_off_refusal(has_moved_on(member), style, jobs, decisions)
      .map(reason => "{reason}"),
  }
}

export mutation sign_off(user: User, edit db: State, edit tx: Tx, seen: Seen<Case>, note: Note) {
  Case { apprentice_id, style_id, .. } = seen.value
  access.check_may_decide(user, apprentice_id)
  member = tx.members.get(apprentice_id) else fail calls.not_found("There's no such apprentice.")
  style = access.style(db, style_id)
  jobs = jobs_in_style(db, user, tx.now, apprentice_id, style_id).map(job => job.evidence())
  decisions = access.decisions(db, user, apprentice_id, style_id)
  seen.check_unchanged(
    case_of(db, apprentice_id, style_id, jobs, decisions),
    message: "Her run or her sign-off has changed since you saw them, so nothing was saved.",
  )

  if sign_off_refusal(has_moved_on(member), style, jobs, decisions) is some(reason) {
    fail calls.invalid(reason)
  }

  add_decision(edit db, user, tx, apprentice_id, style_id, :signed_off(supports_of(jobs), note))
}

// Decisions are only ever added, so their number says which sign-off the senior saw.
pub data SignOffSeen { apprentice_id: Text, style_id: Text, decided: Int }

export mutation take_back(
  user: User,
  edit db: State,
  edit tx: Tx,
  seen: Seen<SignOffSeen>,
  reason: Reason,
) {
  SignOffSeen { apprentice_id, style_id, .. } = seen.value
  access.check_may_decide(user, apprentice_id)
  decisions = access.decisions(db, user, apprentice_id, style_id)
  seen.check_unchanged(
    SignOffSeen { apprentice_id, style_id, decided: decisions.size },
    message: "Her sign-off has changed since you saw it, so nothing was saved.",
  )

  if sign_off_in_force(decisions) is none {
    fail calls.invalid("She has no sign-off to take back.")
  }

  add_decision(edit db, user, tx, apprentice_id, style_id, :took_back(reason))
}

fn jobs_in_style(
  db: State,
  user: User,
  now: Moment,
  apprentice_id: Str,
  style_id: Str,
) -> List<Summary> {
  work = access.jobs_of(db, user, apprentice_id).filter(((_, job)) => job.style_id == style_id)
  summarize_all(db, user, now, work)
}

fn case_of(
  db: State,
  apprentice_id: Str,
  style_id: Str,
  jobs: [Evidence],
  decisions: [Decision],
) -> Case {
  run = run_of(jobs).map(job => "{job.id} {access.times_rated(db, job.id)}").join(" ")
  Case {
    apprentice_id,
    style_id,
    run: codec.hex(sha256.sha256(run)),
    decided: decisions.size,
    label: label_of(jobs, decisions),
  }
}

fn add_decision(
  edit db: State,
  user: User,
  tx: Tx,
  apprentice_id: Str,
  style_id: Str,
  ruling: Ruling,
) {
  var decisions = access.decisions(db, user, apprentice_id, style_id)
  decisions.push(Decision { saved: Stamp { user_id: tx.user_id, at: tx.now }, ruling })
  db.decisions.put((apprentice_id, style_id), Private(apprentice_id, decisions))
}
