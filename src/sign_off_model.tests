// Compares the server's sign-offs with a notebook that's kept by the rules in NOTES.md. Few of the
// seasons in model.tests would ever make her ready, so this one has kinder ratings in one style.
import random
import server/scenarios { kill, start, wait }
import ../share/head { Zone }
import ./account { signed_in }
import ./apprentices
import ./job_form
import ./jobs { JobNumber }
import ./main { play }
import ./notebook { Entry, counted, days_ago }
import ./salon { Salon, open_salon, pick }
import ./sign_off_status { Label }

with scenarios

// ## The notebook

// Days are counted as an Entry's age is, back from 1 March. So later ones are negative.
type Notebook {
  entries: List<Entry> = [],
  rests_on: List<Text>? = none,
  taken_back_age: Int? = none,

  // The jobs of each sign-off, and none for each taking back.
  history: List<List<Text>?> = [],
}

fn run_in(entries: [Entry]) -> List<Entry> {
  var run = List<Entry>()
  for entry in counted(entries) {
    if entry.status() is :fell_short { run.clear() } else { run.push(entry) }
  }

  run
}

fn to_show(entries: [Entry]) -> List<Zone> {
  var left: List<Zone> = Zone.all
  for entry in run_in(entries) {
    holds = entry.holds else panic("it counts")
    left.retain(zone => entry.head[Int(zone)] != 'a' or holds[Int(zone)] < '3')
  }

  left
}

fn Notebook.is_ready_by(self, entries: [Entry]) -> Bool {
  run = run_in(entries)
  if @taken_back_age is some(age) and run.all(entry => entry.age >= age) { return false }
  run.size >= 3 and to_show(entries).is_empty()
}

fn Notebook.shortfalls(self) -> List<Text> {
  ids = @rests_on else return []
  first = @entries.first_where(entry => entry.id == ids[0]) else panic("a rated job stays")
  counted(@entries)
    .filter(it => it.status() is :fell_short and (-it.age, it.number) >= (-first.age, first.number))
    .map(it => it.id)
}

fn Notebook.label(self) -> Label? {
  ids = @rests_on else return if @is_ready_by(@entries) { :ready } else { none }
  are_enough = @is_ready_by(@entries.filter(entry => ids.has(entry.id)))
  if are_enough and @shortfalls().is_empty() { :signed_off } else { :on_hold }
}

// ## A season in the salon, and in the notebook

const heads: List<Text> = ["aaaasss", "sssaaaa", "aaaaaas", "s-aaaaa", "asasasa"]

type Season {
  salon: Salon,
  rng: random.Rng,
  days_passed: Int = 0,
  rated_today: Set<Text> = Set(),
  notebook: Notebook = Notebook {},
}

// Eight days pass after a taking back, so these ages fall before, on and after its day.
fn Season.log(edit self) {
  (age, head) = (pick(edit @rng, [7, 7, 8, 8, 9, 20]) - @days_passed, pick(edit @rng, heads))
  id = @salon.log(on: "{days_ago(age)}", head: head)
  number = JobNumber.of(@notebook.entries.size + 1) else panic("there are few")
  @notebook.entries.push(Entry { id, apprentice: 0, number, style: "Box braids", age, head })
  @rate(number - 1)
}

fn Season.rate(edit self, at: Int) {
  edit entry = @notebook.entries[at]
  worsts = pick(edit @rng, ["44", "44", "44", "44", "44", "53", "33", "33", "22", "34", "11"])
  var holds = ""
  for letter in entry.head.bytes {
    holds.add(if letter == '-' { "-" } else if letter == 'a' { worsts[..1] } else { worsts[1..] })
  }

  entry.days_worn = if @rng.below(12) == 0 { 6 } else { 7 }
  @salon.rate(entry.id, holds, on: "{days_ago(entry.age - entry.days_worn)}")
  entry.holds = holds
  @rated_today.add(entry.id)
}

fn Season.swap(edit self, at: Int) {
  edit entry = @notebook.entries[at]
  is_old = not @rated_today.has(entry.id)
  if entry.swap(@salon, is_over_a_day_old: is_old) { @rated_today.add(entry.id) }
}

fn Season.withdraw(edit self, at: Int) {
  @salon.withdraw(@notebook.entries[at].id)
  @notebook.entries[at].holds = none
}

fn Season.sign_off(edit self) {
  call = @salon.signing_off(@salon.ama_id)
  if not @notebook.is_ready_by(@notebook.entries) or @notebook.label() == :signed_off {
    expect @salon.grace.send(call) fails e and e.kind is :invalid
    return
  }

  @salon.grace.send(call)
  @notebook.rests_on = run_in(@notebook.entries).map(entry => entry.id)
  @notebook.history.push(copy @notebook.rests_on)
}

fn Season.take_back(edit self) {
  call = @salon.taking_back(@salon.ama_id)
  if @notebook.rests_on is none {
    expect @salon.grace.send(call) fails e and e.kind is :invalid
    return
  }

  @salon.grace.send(call)
  @notebook.rests_on = none
  @notebook.taken_back_age = -@days_passed
  @notebook.history.push(none)
  wait(24h * 8)
  @days_passed += 8
  @rated_today = Set()

  // A session would otherwise end partway through the season.
  @salon = Salon {
    ..@salon,
    owner: signed_in("owner"),
    ama: signed_in("ama"),
    grace: signed_in("grace"),
  }
}

fn Season.take_a_step(edit self) {
  // The latest jobs are the ones that a sign-off is likely to rest on.
  at = max(0, @notebook.entries.size - 1 - @rng.below(5))
  match @rng.below(18) {
    0 | 1 => @withdraw(at)
    2..=4 => @rate(at)
    5 => @take_back()
    6..=9 => @sign_off()
    10 | 11 => @swap(at)
    else => @log()
  }
}

// ## Comparing them

fn Season.expect_agreement(self) {
  card = @salon.card(@salon.ama_id)
  expect card.label == @notebook.label()
  expect card.gaps.to_show == to_show(@notebook.entries)
  expect card.history.map(entry => match entry.what {
    :signed_off(links, _) => some(links.map(link => link.id))
    :took_back(_) => none
  }) == @notebook.history

  // Every hold has a reason, and no other job is blamed than a shortfall or one of its own.
  expect card.faults.is_empty() == (card.label != :on_hold)
  expect card.faults.filter(it => it.why is :fell_short).map(it => it.job_id)
    == @notebook.shortfalls()
  expect card.faults.all(it => it.why is :fell_short or @notebook.rests_on?.has(it.job_id) == true)

  expect @salon.grace.send(Server.apprentices.list())[0].styles[0].label == card.label
  expect @salon.ama.send(Server.job_form.still_to_show())[0].zones == card.gaps.to_show
}

test "the server's sign-offs agree with a notebook all season, and after a crash" (seed: u32) {
  set_time_limit(5m)
  play(() => {
    var season = Season { salon: open_salon(), rng: random.new(seed) }
    season.log()
    for _ in 0..90 {
      season.take_a_step()
      season.expect_agreement()
    }

    kill()
    start([])
    season.expect_agreement()
  })
}
