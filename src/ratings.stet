// Saving and withdrawing a rating of how well each section of a job has held.
//
// The sheet's form and the swap are parts of this module, since a call's address has its module's
// name.
import calls { Edit, Seen }
import time { Date }
import server/backend { Now, Tx, User }
import server/private_rows { Private }
import ../share/dates
import ../share/head { Mark, Zone, are_mirrored, hold_at, mirrored }
import ./access
import ./jobs { LoggedJob }
import ./lapse { count_lapses, has_lapsed, visit_to_go_on_from }
import ./rating_rules
import ./rows { Job, Rating, Stamp, Visit }
import ./sheet { Sheet, SheetDraft, draft_of, sheet_of }
import ./specs
import ./state { State }
import ./summary { finding_at }

part ratings/form, ratings/swap

// Saving fixes the job, so this refuses if it has been corrected since the senior saw it.
export mutation save(
  user: User,
  edit db: State,
  edit tx: Tx,
  seen: Seen<LoggedJob>,
  change: Edit<SheetDraft>,
) -> SheetDraft {
  // The sheet that the senior gets back is the one that now counts.
  claim if succeeds and (old db).is_valid() {
    specs.latest_visit(db, seen.value.id) is some(latest)
      and (every mark in latest.marks { result.marks.has(mark) })
      and (every mark in result.marks { mark.hold is none or latest.marks.has(mark) })
      and latest.returned_on == result.returned_on
      and latest.advice == result.advice
  }

  // It's the one that she filled in, and the job that it fixes is the one that she saw.
  claim if succeeds and (old db).is_valid() {
    if specs.has_lapsed(old db, seen.value.id, tx.now) {
      // She began with a blank sheet, so the lapsed rating has lent it nothing.
      draft_of(none).is_blank() and result == change.over(draft_of(none))
    } else {
      result == change.over(draft_of(specs.latest_visit(old db, seen.value.id)))
    }
  }

  claim if succeeds {
    db.jobs.row(seen.value.id) is some(fixed)
      and seen.value.details.describe(fixed)
      and seen.value.corrected_at == fixed.corrections.last()?.at
  }

  id = seen.value.id
  job = access.job(db, user, id, :rate)
  seen.check_unchanged(
    LoggedJob(id, job),
    message: "This job was corrected while you were rating it. Check it, and then save again.",
  )

  saved = visit_to_go_on_from(access.latest_rating(db, user, id), job, tx.now)
  sheet = change.over(draft_of(saved))
  visit = checked_visit(sheet, job, tx.now)
  if saved != visit { add_rating(edit db, tx, id, job, visit) }
  sheet
}

// For a rating that was put on the wrong job. It stays in the history, and stops counting.
export mutation withdraw(user: User, edit db: State, edit tx: Tx, id: Text, seen: Seen<Sheet>) {
  claim if succeeds and (old db).is_valid() { specs.latest_visit(db, id) is none }

  job = access.job(db, user, id, :rate)
  saved = access.visit(db, user, id) else return
  seen.check_unchanged(sheet_of(saved))
  add_rating(edit db, tx, id, job, none)
}

fn checked_visit(sheet: SheetDraft, job: Job, now: Moment) -> Visit {
  returned_on = sheet.returned_on else fail wrong_day("Enter the day that the client came back.")
  if not dates.has_begun(returned_on, now) { fail wrong_day("That day hasn't come yet.") }
  if returned_on < job.braided_on { fail wrong_day("That's before this head was braided.") }
  braided = head.braided_zones(job.sections)
  marks = sheet.marks.filter(mark => braided.has(mark.zone) or mark.hold is not none)
  if marks.map(mark => mark.zone) != braided {
    fail calls.invalid("Those aren't the sections that were braided.")
  }

  if not marks.any(mark => mark.hold is not none) {
    fail calls.invalid("Rate at least one section.")
  }

  Visit { returned_on, marks, advice: sheet.advice }
}

fn wrong_day(reason: Str) -> calls.CallError { calls.invalid(reason, field: "returned_on") }

fn add_rating(edit db: State, tx: Tx, id: Str, job: Job, visit: Visit?) {
  claim if (old db).has_ratings_in_sequence() {
    db.has_ratings_in_sequence() and specs.latest_visit(db, id) == visit
  }

  rating = Rating { saved: Stamp { user_id: tx.user_id, at: tx.now }, visit }
  db.ratings.insert((id, db.ratings.count_under(id)), Private(job.apprentice_id, rating))
}
