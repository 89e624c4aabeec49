import calls { Edit, Seen }
import server/access_test { Customer }
import server/scenarios { TestClient, anonymous }
import server/two_worlds
import ../share/dates { day }
import ../share/head { marks_of, sections_of }
import ./account { signed_in }
import ./jobs { Details, LoggedJob }
import ./main { play }
import ./people { id_of, invited }
import ./ratings { RatingForm, RatingSeen }
import ./salon { Salon, open_salon }
import ./sheet { SheetDraft }
import ./styles
import ./home
import ./progress
import ./sign_offs

// This fails if a user can see or change what's another's, or use what's only for staff. It finds
// each export by itself, so only those that are meant for everyone are listed.
test "each route keeps users apart" with scenarios {
  set_time_limit(5m)
  access_test.run(play_with_a_senior, set_up_users, [
    :shared("/_calls/account/join"),
    :shared("/_calls/reset/*"),
    :shared("/_calls/styles/list"),
  ])
}

// The test above lets a `:shared` route send anything. This one plays a scene twice, changing only
// a secret, and fails if any route then sends an outsider something different. The next three do
// the same for an apprentice's ratings, jobs and sign-offs.
test "only seniors can tell what an apprentice's email address is" with scenarios {
  set_time_limit(5m)
  two_worlds.run(play, worlds => {
    (salon, (bisi, _)) = (open_salon(), invited("Bisi"))
    id = salon.log()
    _ = worlds.secretly_either(
      owner: salon.owner,
      outsiders: [copy bisi, anonymous()],
      () => salon.owner.post_call(Server.people.invite("Ann", "ann@example.com", :apprentice)),
      () => salon.owner.post_call(Server.people.invite("Ann", "amy@example.com", :apprentice)),
    )

    for outsider in [bisi, anonymous()] { pry(outsider, salon.ama_id, salon.rating_form(id)) }
  })
}

test "an apprentice can't tell how another's job was rated, or whether it was" with scenarios {
  set_time_limit(5m)
  two_worlds.run(play, worlds => {
    (salon, (bisi, _)) = (open_salon(), invited("Bisi"))
    unrated = salon.rating_form(salon.log())
    rating = salon.rating(unrated.job.id, "1235555", advice: "Too loose")
    _ = worlds.secretly(
      owner: salon.grace,
      outsiders: [copy bisi, anonymous()],
      () => salon.grace.post_call(rating),
    )

    for outsider in [bisi, anonymous()] { pry(outsider, salon.ama_id, unrated) }
  })
}

// Bisi has a rated job like the first world's, so that a figure which mixed the two would differ.
test "an apprentice can't tell another's style, sections, notes, day or senior" with scenarios {
  set_time_limit(5m)
  is_rated = each(false, true)
  two_worlds.run(play, worlds => {
    (salon, (bisi, _)) = (open_salon(), invited("Bisi"))
    one = Details { ..salon.details("Box braids", "2027-02-01", "aaassss"), notes: "Tender scalp" }
    other = Details {
      ..salon.details("Cornrows", "2026-12-02", "ssaaaa-"),
      senior_id: id_of(salon.owner, "owner"),
    }

    salon.rate(bisi.send(Server.jobs.log(Details { ..one, notes: "" })), "5555555")
    _ = worlds.secretly_either(
      owner: salon.ama,
      outsiders: [copy bisi, anonymous()],
      () => salon.ama.post_call(Server.jobs.log(one)),
      () => salon.ama.post_call(Server.jobs.log(other)),
    )

    shown = salon.rating_form(salon.ama.send(Server.home.look_up(2)).id)
    if is_rated {
      salon.rate(shown.job.id, if shown.style == "Box braids" { "1235555" } else { "123555-" })
    }

    // They guess the same in both worlds, so a refusal mustn't tell them whether they were right.
    guessed = RatingForm {
      job: LoggedJob {
        id: shown.job.id,
        details: Details { ..one, number: 2 },
        corrected_at: none,
      },
      number: 2,
      style: "Box braids",
      sheet: SheetDraft { returned_on: none, marks: marks_of("???????"), advice: "" },
      late_correction: none,
      days_logged_late: none,
      counts_from: none,
      lapsed_rating: none,
      lapses: 0,
    }

    for outsider in [bisi, anonymous()] { pry(outsider, salon.ama_id, guessed) }
  })
}

test "an apprentice can't tell that another was signed off, or that it was taken back"
    with scenarios {
  set_time_limit(5m)
  is_taken_back = each(false, true)
  two_worlds.run(play, worlds => {
    (salon, (bisi, _)) = (open_salon(), invited("Bisi"))
    (hers, _) = (salon.three_jobs(salon.ama), salon.three_jobs(bisi))
    signing_off = salon.signing_off(salon.ama_id, note: "Neat")
    if is_taken_back { salon.grace.send(signing_off) }
    taking_back = salon.taking_back(salon.ama_id)
    style_id = salon.style_id("Box braids")
    _ = worlds.secretly(
      owner: salon.grace,
      outsiders: [copy bisi, anonymous()],
      () => salon.grace.post_call(if is_taken_back { copy taking_back } else { copy signing_off }),
    )

    for outsider in [bisi, anonymous()] {
      pry(outsider, salon.ama_id, salon.rating_form(hers[0]))
      _ = outsider.post_call(Server.progress.of_apprentice(salon.ama_id))
      _ = outsider.post_call(Server.sign_offs.confirmation(salon.ama_id, style_id))
      for call in [copy signing_off, copy taking_back] { _ = outsider.post_call(call) }
    }
  })
}

// Sends the calls about someone else's job that two_worlds can't make up by itself.
fn pry(outsider: TestClient, apprentice_id: Str, shown: RatingForm) {
  RatingForm { job, sheet, .. } = shown
  _ = outsider.post_call(Server.home.look_up(shown.number))

  // This is refused, since its number is taken.
  _ = outsider.post_call(Server.jobs.log(job.details))
  _ = outsider.post_call(Server.jobs.log(Details { ..job.details, number: none }))
  _ = outsider.post_call(Server.jobs.correct(job.id, Edit.of(job.details, Details {
    ..job.details,
    notes: "Mine",
  })))

  sign_off = sign_offs.SignOffSeen { apprentice_id, style_id: job.details.style_id, decided: 0 }
  _ = outsider.post_call(Server.sign_offs.take_back(Seen.of(sign_off), "Mine"))
  _ = outsider.post_call(Server.jobs.remove(Seen.of(job)))
  _ = outsider.post_call(Server.ratings.preview_swap(job.id))
  _ = outsider.post_call(Server.ratings.swap(Seen.of(RatingSeen {
    job_id: job.id,
    times_rated: 1,
  })))

  _ = outsider.post_call(
    Server.ratings.save(
      Seen.of(job),
      Edit.of(sheet, SheetDraft { ..sheet, marks: marks_of("5555555") }),
    )
  )
}

// List what a lower role may use after `except`, so that a route that's added later is refused too.
const only_for_owners = """
  /_calls/people/* except /_calls/people/list /_calls/people/invite /_calls/people/withdraw
  /_calls/people/set_disabled
  """

const only_for_members = """
  /_calls/* except /_calls/account/join /_calls/account/sign_in /_calls/reset/* /_calls/session
  /_calls/sign_out
  """

// A senior belongs to the whole salon, and every apprentice may see her name.
fn play_with_a_senior(scene: fn()) {
  play(() => {
    _ = invited("grace", :senior)
    scene()
  })
}

// This is called for each of two users, on one server. If the test can't make an export work, it
// prints a line to add here, and a release waits for that.
fn set_up_users(name: Str) -> Customer {
  ((user, user_id), (signed_out, _)) = (invited(name), invited("old-{name}"))
  owner = signed_in("owner")
  expect signed_out.post("/_calls/sign_out", "").status() == 204
  (senior, senior_id) = (signed_in("grace"), id_of(owner, "grace"))
  ((leaver, leaver_id), (gone, gone_id)) = (invited("left-{name}"), invited("gone-{name}", :senior))
  owner.send(Server.people.set_disabled(gone_id, true))
  details = Details {
    number: none,
    style_id: user.send(Server.styles.list()).filter(style => not style.is_retired)[0].id,
    braided_on: day("2027-02-01"),
    senior_id,
    sections: sections_of("aaasss-"),
    notes: "Notes by {name}",
  }

  _ = user.send(Server.jobs.log(details))
  _ = leaver.send(Server.jobs.log(details))
  numbered = Details { ..details, number: jobs.JobNumber.of(name.size * 1_000_000) }
  salon = Salon { owner, ama: user, ama_id: user_id, grace: senior, grace_id: senior_id }
  salon.rate(user.send(Server.jobs.log(numbered)), "345345-", advice: "Advice for {name}")
  mirrored = user.send(Server.jobs.log(Details { ..details, sections: sections_of("asassas") }))
  salon.rate(mirrored, "3534445", advice: "More advice for {name}")
  shown = senior.send(Server.ratings.preview_swap(mirrored))
  senior.send(Server.ratings.swap(Seen.of(shown.rating)))
  mistake = senior.send(Server.ratings.form_for(user.send(Server.jobs.log(details))))
  senior.send(Server.jobs.remove(Seen.of(mistake.job)))

  Customer {
    people: [user],
    staff: [copy owner, copy senior],  // They may see every user's data.
    staff_only: [
      "/_calls/apprentices/*",
      "/_calls/jobs/remove",
      "/_calls/people/*",
      "/_calls/ratings/*",
      "/_calls/sign_offs/*",
      "/_calls/styles/* except /_calls/styles/list",
    ],
    refused: [
      (signed_out, "/_calls/account/me"),
      (senior, only_for_owners),
      (gone, only_for_members),
    ],
    leavers: [(leaver, owner.new_call(Server.people.set_disabled(leaver_id, true)))],
  }
}
