// Exchanging left and right in a job's latest rating.
part of ratings

// Two swaps bring the same marks back, so a rating is known by how many the job has had.
pub data RatingSeen { job_id: Text, times_rated: Int }

// The braided sections' marks, as they are and as they would be.
pub data SwapPreview { rating: RatingSeen, before: List<Mark>, after: List<Mark> }

// This fails with the reason if the swap can't be made.
export query preview_swap(user: User, db: State, now: Now, id: Text) -> SwapPreview {
  claim if succeeds and db.is_valid() {
    specs.latest_visit(db, id)?.marks == result.before
      and are_mirrored(result.after, result.before)
      and result.rating.job_id == id
      and result.rating.times_rated == db.ratings.count_in(:under(id))
  }

  job = access.job(db, user, id, :rate)
  (before, after) = checked_swap(access.latest_rating(db, user, id), job, now)
  SwapPreview { rating: latest_seen(db, id), before: before.marks, after: after.marks }
}

// For a head that was rated as in a mirror.
export mutation swap(user: User, edit db: State, edit tx: Tx, seen: Seen<RatingSeen>) {
  spec job_id = seen.value.job_id
  claim if succeeds and (old db).is_valid() {
    specs.latest_visit(old db, job_id) is some(was)
      and specs.latest_visit(db, job_id) is some(latest)
      and is_swap_of(latest, was)
      and not specs.has_lapsed(old db, job_id, tx.now)
  }

  // No rating is ever lost, so once a swap is saved, the same call can't be accepted again.
  claim if succeeds and (old db).is_valid() {
    (old db).ratings.count_in(:under(job_id)) == seen.value.times_rated
      and db.ratings.count_in(:under(job_id)) == seen.value.times_rated + 1
  }

  id = seen.value.job_id
  job = access.job(db, user, id, :rate)
  seen.check_unchanged(
    latest_seen(db, id),
    message: "This rating has changed since you saw it, so nothing was saved.",
  )

  (_, swapped) = checked_swap(access.latest_rating(db, user, id), job, tx.now)
  add_rating(edit db, tx, id, job, swapped)
}

spec fn is_swap_of(after: Visit, before: Visit) -> Bool {
  are_mirrored(after.marks, before.marks)
    and (any zone: Zone { hold_at(after.marks, zone) != hold_at(before.marks, zone) })
    and after.returned_on == before.returned_on
    and after.advice == before.advice
}

fn latest_seen(db: State, id: Str) -> RatingSeen {
  RatingSeen { job_id: id, times_rated: access.times_rated(db, id) }
}

// Returns the visit as it is and as it would be, or refuses the swap.
fn checked_swap(latest: Rating?, job: Job, now: Moment) -> (Visit, Visit) {
  claim if succeeds {
    latest?.visit == result.0
      and is_swap_of(result.1, result.0)
      and not has_lapsed(latest, job, now)
      and rating_rules.visit_fits(result.1, job, now)
  }

  saved = latest?.visit else fail calls.invalid("This job has no rating to swap.")
  marks = mirrored(saved.marks)
  if marks.all(mark => mark.hold == hold_at(saved.marks, mark.zone)) {
    fail calls.invalid("A swap would change no mark, since left and right are rated the same.")
  }

  braided = head.braided_zones(job.sections)
  if marks.first_where(mark => mark.hold is not none and not braided.has(mark.zone))
      is some(stray) {
    fail calls.invalid(
      "A swap would put a mark on the {stray.zone.label.lower_ascii()}, which wasn't braided. Change the rating by hand instead."
    )
  }

  // The swap is a later rating, so it mustn't be made of a lapsed one's marks.
  if has_lapsed(latest, job, now) {
    fail calls.invalid(
      "This rating is unfinished or too soon to tell, and over 24 hours old, so it can't be swapped. Rate the head afresh."
    )
  }

  sheet = SheetDraft { returned_on: saved.returned_on, marks, advice: saved.advice }
  swapped = checked_visit(sheet, job, now)
  prove every zone: Zone { hold_at(swapped.marks, zone) == hold_at(sheet.marks, zone) }
  (saved, swapped)
}
