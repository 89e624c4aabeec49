// What a style's card says about her braiding it alone.
import server/backend { User }
import ../share/readiness { Evidence, Gaps }
import ./access
import ./account { name_of }
import ./learner { Learner }
import ./rows { Decision, Style }
import ./sign_off_status { Fault, Label, faults_of, gaps_of, label_of }
import ./specs
import ./state { State }

// `gaps` are what she lacks to be ready, and `faults` are why her sign-off is on hold.
// `is_current` is from `Learner.is_current_in`.
pub data SignOffCard {
  label: Label?,
  gaps: Gaps,
  faults: List<Fault>,
  is_current: Bool,
  can_be_signed_off: Bool,
  history: List<Entry>,
}

pub data Entry { who: Text, at: Moment, what: Decided }
pub type Decided = signed_off(jobs: List<JobLink>, note: Text) | took_back(reason: Text)
pub data JobLink { key id: Text, number: Int }

// `jobs` has hers in this style, oldest first.
pub fn sign_off_card(
  db: State,
  user: User,
  learner: Learner,
  style_id: Str,
  jobs: [Evidence],
) -> SignOffCard {
  claim if specs.may_see(user, learner.id) {
    specs.is_her_label(
      result.label,
      result.is_current,
      jobs,
      specs.decisions_on(db, learner.id, style_id),
    )
  }

  style = db.styles.get(style_id) else panic("a job's style is never deleted")
  decisions = access.decisions(db, user, learner.id, style_id)
  label = label_of(jobs, decisions)
  can_be_signed_off = sign_off_refusal(learner, style, jobs, decisions) is none
  SignOffCard {
    label: if label is some(:ready) and not can_be_signed_off { none } else { label },
    gaps: gaps_of(jobs, decisions),
    faults: faults_of(jobs, decisions),
    is_current: learner.is_current_in(style),
    can_be_signed_off,
    history: decisions.map(decision => entry_for(db, decision)),
  }
}

// Returns why she can't be signed off in this style, or none if she can.
pub fn sign_off_refusal(
  learner: Learner,
  style: Style,
  jobs: [Evidence],
  decisions: [Decision],
) -> Literal? {
  claim (result is none)
    == (not learner.is_former
      and not style.is_retired
      and sign_off_status.is_ready(jobs, decisions)
      and label_of(jobs, decisions) != :signed_off)

  if learner.is_former {
    return "She's no longer an apprentice here, so she can't be signed off."
  }

  if style.is_retired {
    return "This style is retired, so nobody can be signed off in it."
  }

  if label_of(jobs, decisions) is some(:signed_off) {
    return "She's already signed off in this style."
  }

  if not gaps_of(jobs, decisions).are_closed() { return "She isn't ready in this style." }
  none
}

fn entry_for(db: State, decision: Decision) -> Entry {
  what: Decided = match decision.ruling {
    :signed_off(rests_on, note) =>
      :signed_off(rests_on.map(it => JobLink { id: it.job_id, number: it.number }), note)
    :took_back(reason) => :took_back(reason)
  }

  Entry { who: name_of(db, decision.saved.user_id), at: decision.saved.at, what }
}
