// What a sheet opens with, and what it warns a senior of.
part of ratings

pub data RatingForm {
  job: LoggedJob,
  number: Int,
  style: Text,
  sheet: SheetDraft,
  late_correction: Moment?,

  // How many days after its braiding the job was logged, if that's worth a warning.
  days_logged_late: Int?,

  // The day of the visit that the job counts from, if it counts.
  counts_from: Date?,

  // When the job's latest rating was saved, if it has lapsed. That's why the sheet is blank.
  lapsed_rating: Moment?,

  // How many of its ratings have lapsed. A sheet that's open starts over when this goes up.
  lapses: Int,
}

export query form_for(user: User, db: State, now: Now, id: Text) -> RatingForm {
  claim if succeeds and db.is_valid() {
    if specs.has_lapsed(db, id, now) {
      result.sheet.is_blank() and result.lapsed_rating is not none
    } else {
      result.sheet == draft_of(specs.latest_visit(db, id)) and result.lapsed_rating is none
    }
  }

  // Until a job is fixed, the senior is warned exactly if its apprentice has corrected it late.
  claim if succeeds and db.ratings.count_in(:under(id)) == 0 and db.jobs.row(id) is some(saved) {
    (result.late_correction is not none) == any stamp in saved.corrections {
      stamp.user_id == saved.apprentice_id and stamp.at - saved.logged_at > 24h
    }
  }

  // She's also warned if it was logged over 2 days after its braiding, until a rating is saved.
  claim if succeeds and db.jobs.row(id) is some(saved) {
    spec days = time.date(saved.logged_at).day_number() - saved.braided_on.day_number()
    if days > 2 and db.ratings.count_in(:under(id)) == 0 {
      result.days_logged_late == days
    } else {
      result.days_logged_late is none
    }
  }

  // She's told exactly when saving would replace a result that counts, and from which visit.
  claim if succeeds and db.is_valid() and db.jobs.row(id) is some(saved) {
    if specs.verdict_on(db, id, saved) is none {
      result.counts_from is none
    } else {
      specs.latest_visit(db, id) is some(visit) and result.counts_from == visit.returned_on
    }
  }

  job = access.job(db, user, id, :rate)
  latest = access.latest_rating(db, user, id)
  is_fixed = access.is_fixed(db, id)
  RatingForm {
    job: LoggedJob(id, job),
    number: job.number,
    style: access.style_name(db, job.style_id),
    sheet: draft_of(visit_to_go_on_from(latest, job, now)),
    late_correction: if is_fixed { none } else { late_correction(job) },
    days_logged_late: if is_fixed { none } else { days_logged_late(job) },
    counts_from: counts_from(latest?.visit, job),
    lapsed_rating: if has_lapsed(latest, job, now) { latest?.saved.at } else { none },
    lapses: count_lapses(access.ratings(db, user, id), job, now),
  }
}

fn counts_from(rated: Visit?, job: Job) -> Date? {
  if finding_at(rated, job) is some(:counts(_)) { rated?.returned_on } else { none }
}

// An apprentice who corrects a job days later may have seen how it has held, so the senior is told
// while she can still change it back.
fn late_correction(job: Job) -> Moment? {
  late = job.corrections.last_where(stamp => {
    stamp.user_id == job.apprentice_id and dates.is_late_change(stamp.at, job.logged_at)
  })

  late?.at
}

// The same goes for one who logs a job days after braiding it.
fn days_logged_late(job: Job) -> Int? {
  days = dates.days_between(job.braided_on, time.date(job.logged_at))
  if days > 2 { days } else { none }
}
