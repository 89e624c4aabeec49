// Compares the server with a notebook that's kept by the rules in NOTES.md. The notebook calls none
// of the server's code. Heads and holds are written as in share/head.tests.
import calls { Edit }
import random
import extra/data_table { Query }
import server/scenarios { TestClient, kill, start, wait }
import ../share/head { Zone, marks_of }
import ../share/standing { Tally }
import ./apprentices
import ./home
import ./job_list
import ./jobs { Details, JobNumber }
import ./main { play }
import ./notebook { Entry, counted, days_ago }
import ./people { invited }
import ./progress { Progress, ZoneRecord }
import ./job_report
import ./salon { Salon, open_salon, pick }

with scenarios

// ## The notebook

fn latest(entries: [Entry], count: Int) -> List<Entry> {
  all = counted(entries)
  all[max(0, all.size - count)..]
}

fn tally(entries: [Entry]) -> Tally {
  var total = Tally {}
  for entry in counted(entries) {
    total.counted += 1
    if entry.status() is :held_as_well {
      total.held_as_well += 1
      total.run += 1
    } else {
      total.run = 0
    }
  }

  total
}

fn record_of(zone: Zone, entries: [Entry]) -> ZoneRecord {
  braided = latest(entries, 12).filter(entry => entry.head[Int(zone)] == 'a')
  fell_short = braided.count(entry => {
    entry.holds is some(holds) and entry.worst('s') is some(worst) and holds[Int(zone)] < worst
  })

  ZoneRecord { zone, braided: braided.size, fell_short }
}

// ## A season in the salon, and in the notebook

const style_names: List<Text> = ["Box braids", "Box braids", "Cornrows"]
const heads: List<Text> = ["aaassss", "sssaaaa", "asasas-", "a-----s", "-saaaaa"]

// There are few, so that jobs often share a day. They include both sides of the 12 weeks.
const ages: List<Int> = [0, 1, 7, 30, 30, 84, 85, 90]

type Season {
  salon: Salon,
  apprentices: List<(TestClient, Text)>,
  rng: random.Rng,
  notebook: List<Entry> = [],
}

fn Season.new_entry(edit self, id: Str, apprentice: Int, number: JobNumber) -> Entry {
  Entry {
    id,
    apprentice,
    number,
    style: pick(edit @rng, style_names),
    age: pick(edit @rng, ages),
    head: pick(edit @rng, heads),
  }
}

fn Season.details(self, entry: Entry) -> Details {
  braided_on = days_ago(entry.age)
  Details { ..@salon.details(entry.style, head: entry.head), number: entry.number, braided_on }
}

fn Season.log(edit self, number: JobNumber) {
  entry = @new_entry("", pick(edit @rng, [0, 0, 0, 1]), number)
  id = @apprentices[entry.apprentice].0.send(Server.jobs.log(@details(entry)))
  @notebook.push(Entry { ..entry, id })
}

fn Season.correct(edit self, at: Int, number: JobNumber) {
  Entry { id, apprentice, is_fixed, .. } = copy @notebook[at]
  entry = @new_entry(id, apprentice, number)
  call = Server.jobs.correct(id, Edit.of(@details(@notebook[at]), @details(entry)))
  if is_fixed {
    expect @apprentices[apprentice].0.send(call) fails e and e.kind is :forbidden
  } else {
    _ = @apprentices[apprentice].0.send(call)
    @notebook[at] = entry
  }
}

fn Season.remove(edit self, at: Int) {
  call = @salon.removal(@notebook[at].id)
  if @notebook[at].is_fixed {
    expect @salon.grace.send(call) fails e and e.kind is :forbidden
  } else {
    @salon.grace.send(call)
    @notebook.remove(at)
  }
}

// One sheet in six stops short of the last section.
fn Season.rate(edit self, at: Int) {
  var holds = ""
  for letter in (copy @notebook[at].head).bytes {
    holds.add(if letter == '-' { "-" } else { "{pick(edit @rng, [1, 2, 3, 3, 4, 4, 5, 5, 5, 5])}" })
  }

  if @rng.below(6) == 0 and not holds.ends_with("-") { holds = "{holds.first_bytes(6)}?" }
  days_worn = min(pick(edit @rng, [6, 7, 7, 90, 90, 90, 90, 90]), @notebook[at].age)
  @salon.rate(@notebook[at].id, holds, on: "{days_ago(@notebook[at].age - days_worn)}")
  @notebook[at].days_worn = days_worn
  @notebook[at].holds = holds
  @notebook[at].is_fixed = true
}

fn Season.withdraw(edit self, at: Int) {
  @salon.withdraw(@notebook[at].id)
  @notebook[at].holds = none
}

// `number` is free, for the steps that need one.
fn Season.take_a_step(edit self, number: JobNumber) {
  if @notebook.is_empty() { return @log(number) }
  at = @rng.below(@notebook.size)
  match @rng.below(12) {
    0 => @remove(at)
    1 => @withdraw(at)
    2 => @correct(at, number)
    3..=5 => @log(number)
    6 | 7 => _ = @notebook[at].swap(@salon, is_over_a_day_old: false)
    else => @rate(at)
  }
}

// ## Comparing them

fn expect_jobs(viewer: TestClient, entries: [Entry]) {
  page = viewer.send(Server.job_list.find(Query { sort: "job", page_size: 100 }))
  expect page.rows.map(job => (job.id, job.style, job.status))
    == entries.sorted_by(it => it.number).map(it => (it.id, it.style, it.status()))
}

fn Season.expect_progress(self, apprentice: Int) {
  (client, id) = @apprentices[apprentice]
  hers = @notebook.filter(entry => entry.apprentice == apprentice)
  expect_jobs(client, hers)

  shown = @salon.grace.send(Server.progress.of_apprentice(id))
  expect client.send(Server.home.get()) == :for_apprentice(Progress { ..shown, may_decide: false })
  expect shown.zones == Zone.all.map(zone => record_of(zone, hers))
  expect shown.styles.map(style => style.name).sorted()
    == hers.group_by(it => it.style).keys().sorted()
  for style in shown.styles {
    entries = hers.filter(entry => entry.style == style.name)
    expect style.tally == tally(entries)
    expect style.uncounted == entries.size - counted(entries).size
    expect style.latest.map(job => job.id) == latest(entries, 8).map(entry => entry.id)
  }

  cards = @salon.grace.send(Server.apprentices.list()).filter(card => card.id == id)
  expect cards.map(card => card.styles.map(style => (style.name, style.tally)))
    == [shown.styles.map(style => (style.name, style.tally))]
}

fn Season.expect_agreement(self) {
  for apprentice in 0..@apprentices.size { @expect_progress(apprentice) }
  expect_jobs(@salon.grace, @notebook)

  :for_senior(visits) = @salon.grace.send(Server.home.get()) else panic("Grace is a senior")
  by_age = @notebook.sorted_by(entry => (-entry.age, entry.number))
  waiting = by_age
    .filter(
      entry => entry.status() is :waiting or (entry.status() is :too_soon and entry.age <= 84)
    )
    .map(entry => entry.id)
  expect visits.waiting_count == waiting.size
  expect visits.expected.map(job => job.id) == waiting[..min(20, waiting.size)]
  expect visits.part_rated.map(job => job.id)
    == by_age.filter(entry => entry.status() is :part_rated).map(entry => entry.id)
}

fn Season.expect_sheets(self, is_next_day: Bool) {
  for entry in @notebook {
    has_lapsed = is_next_day and entry.status() is :part_rated | :too_soon
    holds: Text = if entry.holds is some(saved) and not has_lapsed { saved } else { "???????" }
    expect @salon.rating_form(entry.id).sheet.marks == marks_of(holds.replace("-", "?"))
  }
}

// A season is long enough for old jobs to drop out of the bars and the weak spots.
test "the server agrees with a notebook all season, and after a crash" (seed: u32) {
  set_time_limit(5m)
  play(() => {
    salon = open_salon()
    apprentices = [(salon.ama, salon.ama_id), invited("Bisi")]
    var season = Season { salon, apprentices, rng: random.new(seed) }
    var numbers = List.filled_by(144, i => i + 1)
    season.rng.shuffle(edit numbers)
    for step, number in numbers {
      if step % 10 == 0 { season.expect_agreement() }
      season.take_a_step(number)
    }

    kill()
    start([])
    season.expect_agreement()
    season.expect_sheets(is_next_day: false)
    wait(25h)
    season.expect_sheets(is_next_day: true)
    for edit entry in season.notebook { _ = entry.swap(season.salon, is_over_a_day_old: true) }
    for entry in season.notebook {
      shown = season.salon.grace.send(Server.job_report.get(entry.id))
      expect shown.sheet.marks == marks_of((entry.holds else "???????").replace("-", "?"))
    }
  })
}
