// These tests break each rule in `State.rules` on purpose. The mutations never do, so nothing else
// would notice if a rule were weakened or removed.
import ../share/dates { day }
import ../share/head { marks_of, sections_of }

fn today() -> Moment { day("2027-03-01").start_of_day() }

// Ama and Bisi are apprentices, and Grace is a senior braider.
fn amas_job(number: rows.JobNumber, corrected_by: Str = "ama") -> Job {
  Job {
    number,
    style_id: "box",
    braided_on: day("2027-02-01"),
    apprentice_id: "ama",
    senior_id: "grace",
    sections: sections_of("aaasss-"),
    notes: "",
    logged_at: today(),
    corrections: [rows.Stamp { user_id: corrected_by, at: today() }],
  }
}

fn rating_by(
  user_id: Str,
  holds: Str = "555555-",
  on: Str = "2027-03-01",
  owner: Str = "ama",
) -> Private<Rating> {
  visit = rows.Visit { returned_on: day(on), marks: marks_of(holds), advice: "" }
  Private(owner, Rating { saved: rows.Stamp { user_id, at: today() }, visit })
}

fn sign_off_by(user_id: Str, at: Moment = today()) -> Decision {
  Decision { saved: rows.Stamp { user_id, at }, ruling: :signed_off([], "") }
}

fn taking_back_by(user_id: Str, at: Moment = today()) -> Decision {
  Decision { saved: rows.Stamp { user_id, at }, ruling: :took_back("Too slow") }
}

fn sample_state() -> State {
  var sample = State {}
  sample.styles.insert("box", Style { name: "Box braids" })
  sample.styles.insert("twists", Style { name: "Passion twists" })
  sample.jobs.insert("open", Job { ..amas_job(1), corrections: [] })
  sample.jobs.insert("corrected", amas_job(3))
  sample.jobs.insert("rated", Job { ..amas_job(2), corrections: [] })
  sample.ratings.insert(("rated", 0), rating_by("grace", "5?????-"))
  sample.decisions.insert(("ama", "box"), Private("ama", [sign_off_by("lola")]))
  sample
}

// Returns the name of the first rule that this edit to the sample breaks, or none if it's allowed.
fn broken_by(user_id: Str, role: Role, later: Duration = 0s, make_edit: fn(edit State)) -> Text? {
  before = sample_state()
  var after = copy before, tx = saved_state.fake_tx(user_id, today() + later, role.rank)
  make_edit(edit after)
  saved_state.run_rules(before, after, edit tx)
  tx.broken_rule.map(rule => "{rule.text()}")
}

// ## People

test "only a senior can set someone else's name" {
  expect broken_by("ama", :apprentice, db => db.names.put("ama", "Ama")) is none
  expect broken_by("grace", :senior, db => db.names.put("ama", "Ama")) is none
  expect broken_by("bisi", :apprentice, db => db.names.put("ama", "Ama"))
    == "only a senior can set someone else's name"
}

test "no invitation is left open by someone who is disabled or demoted" {
  (role, is_disabled, is_broken) = each(
    (Role.owner, false, false),
    (Role.senior, false, false),
    (Role.apprentice, false, true),
    (Role.senior, true, true),
  )

  var db = State {}, tx = saved_state.fake_tx("lola", today(), Role.owner.rank)
  grace = members.add_account(edit tx, "grace@example.com", members.no_password(), database)
  ama = members.add_account(edit tx, "ama@example.com", members.no_password(), database)
  db.invited_by.put(ama.id, Sender { user_id: grace.id, rank: Role.senior.rank })
  members.set_role(edit tx, grace.id, role.rank, members.allowed_by_app(), database)
  if is_disabled {
    members.disable(edit tx, grace.id, members.allowed_by_app(), database)
  }

  saved_state.run_rules(db, db, edit tx)
  expect tx.broken_rule.map(rule => "{rule.text()}")
    == if is_broken {
      "no invitation is left open by someone who is disabled or demoted"
    } else {
      none
    }
}

// ## Styles

test "only a senior changes the styles, and nobody deletes one" {
  (id, locs) = (each("box", "new"), Style { name: "Faux locs" })
  expect broken_by("grace", :senior, db => db.styles.put(id, locs)) is none
  expect broken_by("ama", :apprentice, db => db.styles.put(id, locs))
    == "only a senior changes the styles"
  expect broken_by("grace", :owner, db => db.styles.remove("box")) == "a style is never deleted"
}

// ## Jobs

test "a job is logged by its apprentice, and stays hers" {
  rule = "a job is logged by its apprentice, and stays hers"
  expect broken_by("bisi", :apprentice, db => db.jobs.put("new", amas_job(9))) == rule
  expect broken_by("ama", :senior, db => db.jobs.put("new", amas_job(9))) == rule

  moved = Job { ..amas_job(1), apprentice_id: "bisi" }
  expect broken_by(each("ama", "bisi"), :apprentice, db => db.jobs.put("open", moved)) == rule
}

test "a senior removes a job, and she or its apprentice signs a correction" {
  rule = "a senior removes a job, and she or its apprentice signs a correction"
  expect broken_by("grace", :senior, db => db.jobs.remove("open")) is none
  expect broken_by("ama", each(:apprentice, :senior), db => db.jobs.remove("open")) == rule
  expect broken_by("grace", :senior, db => db.jobs.put("open", amas_job(9, "grace"))) is none
  expect broken_by("grace", :senior, db => db.jobs.put("open", amas_job(9, "ama"))) == rule
  expect broken_by("bisi", :apprentice, db => db.jobs.put("open", amas_job(9, "bisi"))) == rule
}

test "a correction and a rating are stamped with the time that they're saved" {
  stamp = rows.Stamp { user_id: "grace", at: each(today() - 1s, today() + 1s) }
  expect broken_by("grace", :senior, db => db.jobs.put("open", Job {
    ..amas_job(9),
    corrections: [stamp],
  })) == "a senior removes a job, and she or its apprentice signs a correction"

  withdrawal = Private("ama", Rating { saved: stamp, visit: none })
  expect broken_by("grace", :senior, db => db.ratings.put(("rated", 1), withdrawal))
    == "a rating is signed by its rater, and fits its job"
}

test "nobody hides or forges another's correction" {
  rule = "nobody hides or forges another's correction"
  expect broken_by("grace", :owner, db => set_correctors(edit db, ["ama", "grace"])) is none
  expect broken_by("grace", :owner, db => set_correctors(edit db, ["grace"])) == rule
  expect broken_by("grace", :owner, db => set_correctors(edit db, ["ama", "lola", "grace"])) == rule
}

fn set_correctors(edit db: State, user_ids: [Str]) {
  corrections = user_ids.map(user_id => rows.Stamp { user_id, at: today() })
  db.jobs.put("corrected", Job { ..amas_job(3), corrections })
}

test "after a day, a job's apprentice can't change its number, style or day" {
  refiled = each(
    amas_job(9),
    Job { ..amas_job(1), style_id: "twists" },
    Job { ..amas_job(1), braided_on: day("2027-01-31") },
  )
  role = each(Role.apprentice, Role.owner)
  expect broken_by_correcting(refiled, "ama", role, 24h) is none
  expect broken_by_correcting(refiled, "grace", :senior, 25h) is none
  expect broken_by_correcting(refiled, "ama", role, 24h + 1s)
    == "after a day, a job's apprentice can't change its number, style or day"
}

fn broken_by_correcting(job: Job, user_id: Str, role: Role, later: Duration) -> Text? {
  signed = Job { ..job, corrections: [rows.Stamp { user_id, at: today() + later }] }
  broken_by(user_id, role, later: later, db => db.jobs.put("open", signed))
}

test "a job's day is neither in the future nor long past" {
  last_year = day("2026-03-01")
  misdated = each(
    Job { ..amas_job(9), braided_on: day("2027-03-02") },
    Job { ..amas_job(9), braided_on: last_year },
    Job { ..amas_job(9), braided_on: last_year, logged_at: last_year.start_of_day() },
  )
  expect broken_by("ama", :apprentice, db => db.jobs.put("new", misdated))
    == "a job is logged soon after it's braided, and never before"
}

// The sample has three of hers on that day.
test "an apprentice has at most 40 jobs on one day" {
  rule = "an apprentice has at most 40 jobs on one day"
  expect broken_by("ama", :apprentice, db => add_jobs(edit db, 37)) != rule
  expect broken_by("ama", :apprentice, db => add_jobs(edit db, 38)) == rule
}

fn add_jobs(edit db: State, count: u8) {
  for i in 0..Int(count) { db.jobs.put("new {i}", amas_job(100 + i)) }
}

test "a job is fixed once a rating is saved" {
  rule = "a job is fixed once a rating is saved"
  corrected = Job { ..amas_job(9), sections: sections_of("sssaaa-") }
  expect broken_by("ama", :apprentice, db => db.jobs.put("open", corrected)) is none
  expect broken_by("ama", :apprentice, db => db.jobs.put("rated", corrected)) == rule
  expect broken_by("grace", :owner, db => db.jobs.put("rated", amas_job(9, "grace"))) == rule
  expect broken_by("grace", :owner, db => db.jobs.remove("rated")) == rule
}

// The sample has no accounts, so even Grace isn't a senior who works here.
test "a job is shared with a senior braider who works here" {
  expect broken_by("ama", :apprentice, db => db.jobs.put("new", amas_job(9)))
    == "a job is shared with a senior braider who works here"
}

test "a job's style is on the salon's list" {
  permed = Job { ..amas_job(1), style_id: "perm" }
  expect broken_by("ama", :apprentice, db => db.jobs.put("open", permed))
    == "a job's style is on the salon's list"
}

// ## Ratings

test "a saved rating is never changed or lost" {
  rule = "a saved rating is never changed or lost"
  expect broken_by("grace", :senior, db => db.ratings.put(("rated", 1), rating_by("grace"))) is none
  expect broken_by("grace", :owner, db => db.ratings.put(("rated", 0), rating_by("grace"))) == rule
  expect broken_by("grace", :owner, db => db.ratings.remove(("rated", 0))) == rule
}

test "a new rating goes after its job's others, and leaves no gap" {
  (id, next) = each(("open", 0), ("rated", 1))
  rating = rating_by("grace")
  expect broken_by("grace", :senior, db => db.ratings.put((id, next), rating)) is none
  expect broken_by("grace", :senior, db => db.ratings.put((id, -1), rating))
    == "a new rating goes after its job's others"
  expect broken_by("grace", :senior, db => db.ratings.put((id, next + 1), rating))
    == "a job's ratings are numbered from 0 with no gap"
}

test "one change can save several ratings, if they leave no gap" {
  expect broken_by("grace", :senior, db => add_ratings(edit db, [1, 0, 2])) is none
  expect broken_by("grace", :senior, db => add_ratings(edit db, [0, 2, 3]))
    == "a job's ratings are numbered from 0 with no gap"
}

fn add_ratings(edit db: State, numbers: [Int]) {
  for number in numbers { db.ratings.put(("open", number), rating_by("grace")) }
}

test "a job is rated by a senior who wasn't its apprentice" {
  (rater, role) = each(("ama", Role.apprentice), ("bisi", Role.apprentice), ("ama", Role.owner))
  expect broken_by(rater, role, db => db.ratings.put(("open", 0), rating_by(rater)))
    == "a job is rated by a senior who wasn't its apprentice"
}

test "a rating is signed by its rater, and fits its job" {
  misfit = each(
    rating_by("lola"),
    rating_by("grace", "5555555"),
    rating_by("grace", on: "2027-01-31"),
    rating_by("grace", on: "2027-03-02"),
    rating_by("grace", owner: "bisi"),
  )
  expect broken_by("grace", :senior, db => db.ratings.put(("open", 0), misfit))
    == "a rating is signed by its rater, and fits its job"
}

test "a start finds a gap among the stored ratings" {
  var stored = sample_state()
  add_ratings(edit stored, [0, 1])
  expect rating_rules.all_are_in_sequence(stored)
  add_ratings(edit stored, [each(-1, 3)])
  expect not rating_rules.all_are_in_sequence(stored)
}

// In a change, an earlier rule refuses each of these first. A start has only this one.
test "a rating belongs to its job's apprentice" {
  expect keeps_owners(db => db.ratings.put(("open", 0), rating_by("grace")))
  expect not keeps_owners(db => db.ratings.put(("open", 0), rating_by("grace", owner: "bisi")))
  expect not keeps_owners(db => db.ratings.put(("missing", 0), rating_by("grace")))
  expect not keeps_owners(db => db.jobs.put("rated", Job { ..amas_job(2), apprentice_id: "bisi" }))
  expect not keeps_owners(db => db.jobs.remove("rated"))
}

fn keeps_owners(make_edit: fn(edit State)) -> Bool {
  before = sample_state()
  var after = copy before
  make_edit(edit after)
  rating_rules.belong_to_their_apprentices(before, after)
}

// ## Sign-offs

// The sample has Lola's sign-off of Ama in box braids.
fn set_decisions(edit db: State, style_id: Str, decisions: List<Decision>, owner: Str = "ama") {
  db.decisions.put(("ama", style_id), Private(owner, decisions))
}

test "a sign-off or a taking back is never changed or lost" {
  rule = "a sign-off or a taking back is never changed or lost"
  (saved, new) = (sign_off_by("lola"), taking_back_by("grace"))
  expect broken_by("grace", :senior, db => set_decisions(edit db, "box", [saved, new])) is none
  expect broken_by("grace", :owner, db => db.decisions.remove(("ama", "box"))) == rule

  reworded = Decision { ..saved, ruling: :signed_off([], "Fine") }
  rewritten: List<Decision> = each([], [new], [new, saved], [reworded], [reworded, new])
  expect broken_by("grace", :owner, db => set_decisions(edit db, "box", rewritten)) == rule
}

test "a senior signs off or takes back, under her own name and never for herself" {
  rule = "a senior signs off or takes back, under her own name and never for herself"
  expect broken_by("grace", :senior, db => set_decisions(edit db, "twists", [sign_off_by("grace")]))
    is none
  expect broken_by("grace", :senior, db => {
    set_decisions(edit db, "twists", [sign_off_by("grace")], owner: "bisi")
  }) == rule

  (user_id, role, signed_as, at) = each(
    ("ama", Role.apprentice, "ama", today()),
    ("bisi", Role.apprentice, "bisi", today()),
    ("ama", Role.owner, "ama", today()),
    ("grace", Role.senior, "lola", today()),
    ("grace", Role.senior, "grace", today() - 1s),
  )
  expect broken_by(user_id, role, db => set_decisions(edit db, "twists", [
    sign_off_by(signed_as, at),
  ])) == rule
  expect broken_by(user_id, role, db => {
    set_decisions(edit db, "box", [sign_off_by("lola"), taking_back_by(signed_as, at)])
  }) == rule
}
