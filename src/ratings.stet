// Rating how well each section of a job has held, when its client comes back.
import calls { Edit, Seen }
import time { Date }
import server/backend { Now, Tx, User }
import server/private_rows { Private }
import ../share/dates
import ../share/head { Mark, Zone, are_mirrored, hold_at, mirrored }
import ./access
import ./job_rules
import ./jobs { LoggedJob, Note }
import ./rows { Job, Rating, Stamp, Visit }
import ./specs
import ./state { State }
import ./summary { finding_at }

// What a senior fills in. It has a mark for every zone, so that a correction of the job doesn't
// change the sheet under her. One that wasn't braided has no hold.
pub data Sheet { returned_on: Date?, marks: List<Mark>, advice: Note, begun: Begun? = none }

// The page notes this at a sheet's first unsaved entry. It's in the sheet so that it goes wherever
// her draft does, and it's never saved. `at` is by the device's clock, so only the page can judge
// it.
pub data Begun {
  at: Moment,

  // The job's latest correction that she knows of.
  job_corrected_at: Moment?,
}

fn Sheet.as_saved(self) -> Sheet {
  claim result.returned_on == @returned_on and result.marks == @marks and result.advice == @advice

  Sheet { ..self, begun: none }
}

spec fn Sheet.is_blank(self) -> Bool {
  @returned_on is none and @advice == "" and every mark in @marks { mark.hold is none }
}

pub data RatingForm {
  job: LoggedJob,
  number: Int,
  style: Text,
  sheet: Sheet,
  late_correction: Moment?,

  // How many days after its braiding the job was logged, if that's worth a warning.
  days_logged_late: Int?,

  // The day of the visit that the job counts from, if it counts.
  counts_from: Date?,

  // When the job's latest rating was saved, if it has lapsed. That's why the sheet is blank.
  lapsed_rating: Moment?,

  // How many of its ratings have lapsed. A sheet that's open starts over when this goes up.
  lapses: Int,
}

export query form_for(user: User, db: State, now: Now, id: Text) -> RatingForm {
  claim if succeeds and db.is_valid() {
    if specs.is_left_unfinished(db, id, now) {
      result.sheet.is_blank() and result.lapsed_rating is not none
    } else {
      result.sheet == sheet_of(specs.latest_visit(db, id)) and result.lapsed_rating is none
    }
  }

  // Until a job is fixed, the senior is warned exactly if its apprentice has corrected it late.
  claim if succeeds and db.ratings.count_in(:under(id)) == 0 and db.jobs.row(id) is some(saved) {
    (result.late_correction is not none) == any stamp in saved.corrections {
      stamp.user_id == saved.apprentice_id and stamp.at - saved.logged_at > 24h
    }
  }

  // She's also warned if it was logged over 2 days after its braiding, until a rating is saved.
  claim if succeeds and db.jobs.row(id) is some(saved) {
    spec days = time.date(saved.logged_at).day_number() - saved.braided_on.day_number()
    if days > 2 and db.ratings.count_in(:under(id)) == 0 {
      result.days_logged_late == days
    } else {
      result.days_logged_late is none
    }
  }

  // She's told exactly when saving would replace a result that counts, and from which visit.
  claim if succeeds and db.is_valid() and db.jobs.row(id) is some(saved) {
    if specs.verdict_on(db, id, saved) is none {
      result.counts_from is none
    } else {
      specs.latest_visit(db, id) is some(visit) and result.counts_from == visit.returned_on
    }
  }

  job = access.job(db, user, id, :rate)
  latest = access.latest_rating(db, user, id)
  is_fixed = access.is_fixed(db, id)
  RatingForm {
    job: LoggedJob(id, job),
    number: job.number,
    style: access.style_name(db, job.style_id),
    sheet: sheet_of(visit_to_go_on_from(latest, job, now)),
    late_correction: if is_fixed { none } else { late_correction(job) },
    days_logged_late: if is_fixed { none } else { days_logged_late(job) },
    counts_from: counts_from(latest?.visit, job),
    lapsed_rating: if has_lapsed(latest, job, now) { latest?.saved.at } else { none },
    lapses: count_lapses(access.ratings(db, user, id), job, now),
  }
}

fn counts_from(rated: Visit?, job: Job) -> Date? {
  if finding_at(rated, job) is some(:counts(_)) { rated?.returned_on } else { none }
}

// A head is rated at one visit, or the wear between two would be blamed on whoever was rated last.
// So a rating that's left unfinished for over a day lapses, and the next one starts from nothing.
fn has_lapsed(saved: Rating?, job: Job, now: Moment) -> Bool {
  rating = saved else return false
  now - rating.saved.at > 24h and finding_at(rating.visit, job) is some(:part_rated | :too_soon)
}

fn visit_to_go_on_from(latest: Rating?, job: Job, now: Moment) -> Visit? {
  if has_lapsed(latest, job, now) { none } else { latest?.visit }
}

fn count_lapses(history: [Rating], job: Job, now: Moment) -> Int {
  var lapses = 0
  for i, rating in history {
    stood_until = history.get(i + 1)?.saved.at else now
    if has_lapsed(rating, job, stood_until) { lapses += 1 }
  }

  lapses
}

// An apprentice who corrects a job days later may have seen how it has held, so the senior is told
// while she can still change it back.
fn late_correction(job: Job) -> Moment? {
  late = job.corrections.last_where(stamp => {
    stamp.user_id == job.apprentice_id and dates.is_late_change(stamp.at, job.logged_at)
  })

  late?.at
}

// The same goes for one who logs a job days after braiding it.
fn days_logged_late(job: Job) -> Int? {
  days = dates.days_between(job.braided_on, time.date(job.logged_at))
  if days > 2 { days } else { none }
}

pub fn sheet_of(saved: Visit?) -> Sheet {
  Sheet {
    returned_on: saved?.returned_on,
    marks: Zone.all.map(zone => Mark { zone, hold: hold_at(saved?.marks else [], zone) }),
    advice: saved?.advice else "",
  }
}

// Saving fixes the job, so this refuses if it has been corrected since the senior saw it.
export mutation save(
  user: User,
  edit db: State,
  edit tx: Tx,
  seen: Seen<LoggedJob>,
  change: Edit<Sheet>,
) -> Sheet {
  // The sheet that the senior gets back is the one that now counts.
  claim if succeeds and (old db).is_valid() {
    specs.latest_visit(db, seen.value.id) is some(latest)
      and (every mark in latest.marks { result.marks.has(mark) })
      and (every mark in result.marks { mark.hold is none or latest.marks.has(mark) })
      and latest.returned_on == result.returned_on
      and latest.advice == result.advice
  }

  // It's the one that she filled in, and the job that it fixes is the one that she saw.
  claim if succeeds and (old db).is_valid() {
    if specs.is_left_unfinished(old db, seen.value.id, tx.now) {
      // She began with a blank sheet, so the unfinished rating has lent it nothing.
      sheet_of(none).is_blank() and result == change.over(sheet_of(none)).as_saved()
    } else {
      result == change.over(sheet_of(specs.latest_visit(old db, seen.value.id))).as_saved()
    }
  }

  claim if succeeds {
    db.jobs.row(seen.value.id) is some(fixed)
      and seen.value.details.describe(fixed)
      and seen.value.corrected_at == fixed.corrections.last()?.at
  }

  id = seen.value.id
  job = access.job(db, user, id, :rate)
  seen.check_unchanged(
    LoggedJob(id, job),
    message: "This job was corrected while you were rating it. Check it, and then save again.",
  )

  saved = visit_to_go_on_from(access.latest_rating(db, user, id), job, tx.now)
  sheet = change.over(sheet_of(saved)).as_saved()
  visit = checked_visit(sheet, job, tx.now)
  if saved != visit { add_rating(edit db, tx, id, job, visit) }
  sheet
}

// For a rating that was put on the wrong job. It stays in the history, and stops counting.
export mutation withdraw(user: User, edit db: State, edit tx: Tx, id: Text, seen: Seen<Sheet>) {
  claim if succeeds and (old db).is_valid() { specs.latest_visit(db, id) is none }

  job = access.job(db, user, id, :rate)
  saved = access.visit(db, user, id) else return
  seen.check_unchanged(sheet_of(saved))
  add_rating(edit db, tx, id, job, none)
}

// Two swaps bring the same marks back, so a rating is known by how many the job has had.
pub data RatingSeen { job_id: Text, times_rated: Int }

// The braided sections' marks, as they are and as they would be.
pub data SwapPreview { rating: RatingSeen, before: List<Mark>, after: List<Mark> }

// This fails with the reason if the swap can't be made.
export query preview_swap(user: User, db: State, now: Now, id: Text) -> SwapPreview {
  claim if succeeds and db.is_valid() {
    specs.latest_visit(db, id)?.marks == result.before
      and are_mirrored(result.after, result.before)
      and result.rating.job_id == id
      and result.rating.times_rated == db.ratings.count_in(:under(id))
  }

  job = access.job(db, user, id, :rate)
  (before, after) = checked_swap(access.latest_rating(db, user, id), job, now)
  SwapPreview { rating: latest_seen(db, id), before: before.marks, after: after.marks }
}

// For a head that was rated as in a mirror.
export mutation swap(user: User, edit db: State, edit tx: Tx, seen: Seen<RatingSeen>) {
  spec job_id = seen.value.job_id
  claim if succeeds and (old db).is_valid() {
    specs.latest_visit(old db, job_id) is some(was)
      and specs.latest_visit(db, job_id) is some(latest)
      and is_swap_of(latest, was)
      and not specs.is_left_unfinished(old db, job_id, tx.now)
  }

  // No rating is ever lost, so once a swap is saved, the same call can't be accepted again.
  claim if succeeds and (old db).is_valid() {
    (old db).ratings.count_in(:under(job_id)) == seen.value.times_rated
      and db.ratings.count_in(:under(job_id)) == seen.value.times_rated + 1
  }

  id = seen.value.job_id
  job = access.job(db, user, id, :rate)
  seen.check_unchanged(
    latest_seen(db, id),
    message: "This rating has changed since you saw it, so nothing was saved.",
  )

  (_, swapped) = checked_swap(access.latest_rating(db, user, id), job, tx.now)
  add_rating(edit db, tx, id, job, swapped)
}

spec fn is_swap_of(after: Visit, before: Visit) -> Bool {
  are_mirrored(after.marks, before.marks)
    and (any zone: Zone { hold_at(after.marks, zone) != hold_at(before.marks, zone) })
    and after.returned_on == before.returned_on
    and after.advice == before.advice
}

fn latest_seen(db: State, id: Str) -> RatingSeen {
  RatingSeen { job_id: id, times_rated: access.times_rated(db, id) }
}

// Returns the visit as it is and as it would be, or refuses the swap.
fn checked_swap(latest: Rating?, job: Job, now: Moment) -> (Visit, Visit) {
  claim if succeeds {
    latest?.visit == result.0
      and is_swap_of(result.1, result.0)
      and not has_lapsed(latest, job, now)
      and job_rules.visit_fits(result.1, job, now)
  }

  saved = latest?.visit else fail calls.invalid("This job has no rating to swap.")
  marks = mirrored(saved.marks)
  if marks.all(mark => mark.hold == hold_at(saved.marks, mark.zone)) {
    fail calls.invalid("A swap would change no mark, since left and right are rated the same.")
  }

  braided = head.braided_zones(job.sections)
  if marks.first_where(mark => mark.hold is not none and not braided.has(mark.zone))
      is some(stray) {
    fail calls.invalid(
      "A swap would put a mark on the {stray.zone.label.lower_ascii()}, which wasn't braided. Change the rating by hand instead."
    )
  }

  // The swap is a later rating, so it mustn't be made of a lapsed one's marks.
  if has_lapsed(latest, job, now) {
    fail calls.invalid(
      "This rating is unfinished or too soon to tell, and over 24 hours old, so it can't be swapped. Rate the head afresh."
    )
  }

  sheet = Sheet { returned_on: saved.returned_on, marks, advice: saved.advice }
  swapped = checked_visit(sheet, job, now)
  prove every zone: Zone { hold_at(swapped.marks, zone) == hold_at(sheet.marks, zone) }
  (saved, swapped)
}

fn checked_visit(sheet: Sheet, job: Job, now: Moment) -> Visit {
  returned_on = sheet.returned_on else fail wrong_day("Enter the day that the client came back.")
  if not dates.has_begun(returned_on, now) { fail wrong_day("That day hasn't come yet.") }
  if returned_on < job.braided_on { fail wrong_day("That's before this head was braided.") }
  braided = head.braided_zones(job.sections)
  marks = sheet.marks.filter(mark => braided.has(mark.zone) or mark.hold is not none)
  if marks.map(mark => mark.zone) != braided {
    fail calls.invalid("Those aren't the sections that were braided.")
  }

  if not marks.any(mark => mark.hold is not none) {
    fail calls.invalid("Rate at least one section.")
  }

  Visit { returned_on, marks, advice: sheet.advice }
}

fn wrong_day(reason: Str) -> calls.CallError { calls.invalid(reason, field: "returned_on") }

fn add_rating(edit db: State, tx: Tx, id: Str, job: Job, visit: Visit?) {
  claim if (old db).has_ratings_in_sequence() {
    db.has_ratings_in_sequence() and specs.latest_visit(db, id) == visit
  }

  rating = Rating { saved: Stamp { user_id: tx.user_id, at: tx.now }, visit }
  db.ratings.insert((id, db.ratings.count_under(id)), Private(job.apprentice_id, rating))
}
