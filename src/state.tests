// These tests break each rule in `State.rules` on purpose. The mutations never do, so nothing else
// would notice if a rule were weakened or removed.
import ../share/dates { day }
import ../share/head { sections_of }

fn today() -> Moment { day("2027-03-01").start_of_day() }

// Ama and Bisi are apprentices, and Grace is a senior braider.
fn amas_job(number: rows.JobNumber) -> Job {
  Job {
    number,
    style_id: "box",
    braided_on: day("2027-02-01"),
    apprentice_id: "ama",
    senior_id: "grace",
    sections: sections_of("aaasss-"),
    notes: "",
    logged_at: today(),
  }
}

fn sample_state() -> State {
  var sample = State {}
  sample.styles.insert("box", Style { name: "Box braids" })
  sample.jobs.insert("open", amas_job(1))
  sample
}

// Returns the name of the first rule that this edit to the sample breaks, or none if it's allowed.
fn broken_by(user_id: Str, role: Role, make_edit: fn(edit State)) -> Text? {
  before = sample_state()
  var after = copy before, tx = saved_state.fake_tx(user_id, today(), role.rank)
  make_edit(edit after)
  saved_state.run_rules(before, after, edit tx)
  tx.broken_rule.map(rule => "{rule.text()}")
}

test "only a senior can set someone else's name" {
  expect broken_by("ama", :apprentice, db => db.names.put("ama", "Ama")) is none
  expect broken_by("grace", :senior, db => db.names.put("ama", "Ama")) is none
  expect broken_by("bisi", :apprentice, db => db.names.put("ama", "Ama"))
    == "only a senior can set someone else's name"
}

test "only a senior changes the styles, and nobody deletes one" {
  (id, locs) = (each("box", "new"), Style { name: "Faux locs" })
  expect broken_by("grace", :senior, db => db.styles.put(id, locs)) is none
  expect broken_by("ama", :apprentice, db => db.styles.put(id, locs))
    == "only a senior changes the styles"
  expect broken_by("grace", :owner, db => db.styles.remove("box")) == "a style is never deleted"
}

test "a job is logged by its apprentice, and stays hers" {
  rule = "a job is logged by its apprentice, and stays hers"
  expect broken_by("bisi", :apprentice, db => db.jobs.put("new", amas_job(9))) == rule
  expect broken_by("ama", :senior, db => db.jobs.put("new", amas_job(9))) == rule

  moved = Job { ..amas_job(1), apprentice_id: "bisi" }
  expect broken_by(each("ama", "bisi"), :apprentice, db => db.jobs.put("open", moved)) == rule
}

test "a job's day is neither in the future nor long past" {
  misdated = Job { ..amas_job(9), braided_on: day(each("2027-03-02", "2026-03-01")) }
  expect broken_by("ama", :apprentice, db => db.jobs.put("new", misdated))
    == "a job is logged soon after it's braided, and never before"
}

// The sample has no accounts, so even Grace isn't a senior who works here.
test "a job is shared with a senior braider who works here" {
  expect broken_by("ama", :apprentice, db => db.jobs.put("new", amas_job(9)))
    == "a job is shared with a senior braider who works here"
}

test "a job's style is on the salon's list" {
  permed = Job { ..amas_job(1), style_id: "perm" }
  expect broken_by("ama", :apprentice, db => db.jobs.put("open", permed))
    == "a job's style is on the salon's list"
}
