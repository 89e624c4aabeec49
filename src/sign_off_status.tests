import ../share/dates { day }
import ../share/readiness { back, evidence_of, fronts, short, sides, unrated }
import ./rows { Ruling, Stamp }

fn decided(ruling: Ruling, at: Moment = day("2027-03-01").start_of_day()) -> Decision {
  Decision { saved: Stamp { user_id: "grace", at }, ruling }
}

fn signed_on(jobs: [Str]) -> Decision { decided(:signed_off(supports_of(evidence_of(jobs)), "")) }

// Her label once the jobs that she was signed off on have become `now`.
fn label_after(then: [Str], now: [Str]) -> Label? { label_of(evidence_of(now), [signed_on(then)]) }

test "being ready doesn't sign her off" {
  expect label_of(evidence_of([fronts, sides, back]), []) == :ready
  expect label_of(evidence_of([fronts, sides, sides]), []) is none
  expect label_of([], []) is none
}

test "a shortfall holds a sign-off, unless it comes before the first of its jobs" {
  then = [unrated, fronts, unrated, sides, back]
  expect label_after(then, then) == :signed_off
  expect label_after(then, [short, fronts, unrated, sides, back]) == :signed_off
  expect label_after(then, [unrated, fronts, short, sides, back]) == :on_hold
  expect label_after(then, [unrated, fronts, unrated, sides, back, short]) == :on_hold
}

test "a job that it could do without holds it by falling short, but not by ceasing to count" {
  then = [fronts, fronts, sides, back]
  expect label_after(then, [short, fronts, sides, back]) == :on_hold
  expect label_after(then, [unrated, fronts, sides, back]) == :signed_off
  expect label_after(then, [unrated, short, sides, back]) == :on_hold
}

test "further good jobs don't lift a hold" {
  then = [fronts, sides, back]
  expect label_after(then, [fronts, sides, back, short, fronts, sides, back]) == :on_hold
  expect label_after(then, [fronts, sides, unrated, back]) == :on_hold
}

test "after a taking back she needs a later job, and so does the next sign-off" {
  first = signed_on([fronts, sides, back])
  last_second = decided(:took_back("Too slow"), at: day("2027-02-04").start_of_day() - 1s)
  midnight = decided(:took_back("Too slow"), at: day("2027-02-04").start_of_day())
  four = [fronts, sides, back, back]
  expect label_of(evidence_of(four), [first, last_second]) == :ready
  expect label_of(evidence_of(four), [first, midnight]) is none
  expect label_of(evidence_of(four), [first, last_second, first, midnight]) is none

  afresh = [first, last_second, signed_on(four)]
  expect label_of(evidence_of(four), afresh) == :signed_off
  expect label_of(evidence_of([fronts, sides, back, unrated, back]), afresh) == :on_hold
}

fn faults_after(then: [Str], now: [Str]) -> List<(Int, Why)> {
  faults_of(evidence_of(now), [signed_on(then)]).map(fault => (fault.number, fault.why))
}

test "a hold blames just the jobs that lost what the sign-off lacks" {
  weak_crown = "sssasaa 2442444"
  then = [fronts, fronts, sides, back, weak_crown]
  expect faults_after(then, then).is_empty()
  expect faults_after(then, [unrated, fronts, sides, back, weak_crown]).is_empty()
  expect faults_after(then, [unrated, fronts, sides, weak_crown, weak_crown])
    == [(4, :stopped_showing([:crown]))]
  expect faults_after(then, [fronts, fronts, short, back, weak_crown, short])
    == [(3, :fell_short), (6, :fell_short)]
  expect faults_after(then, [fronts, short, unrated, back, weak_crown])
    == [(2, :fell_short), (3, :stopped_counting)]
}

test "a job is at fault if it's missed only as the third, or as the one after a taking back" {
  most = "aaaaaas 4444444"
  expect faults_after([most, back, back], [most, back, unrated]) == [(3, :stopped_counting)]

  taken_back = decided(:took_back("Too slow"), at: day("2027-02-04").start_of_day())
  decisions = [taken_back, signed_on([fronts, sides, back, back, back])]
  expect faults_of(evidence_of([fronts, sides, back, unrated, unrated]), decisions)
      .map(it => it.number)
    == [5]
}
