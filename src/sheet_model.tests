// A senior marks a sheet while time passes, her tab is disturbed and the job is corrected, all at
// random. The sheet, and what it saves, are compared with a notebook that's kept by the rules in
// NOTES.md.
import random
import test_tabs { BrowserTab, css }
import time { Date }
import server/scenarios { checkpoint, wait }
import ../share/dates { day }
import ../share/head { marks_of }
import ./absence { Absence, sleep_through }
import ./main { play }
import ./salon { Salon, open_salon, pick }
import ./screens { is_told_on_saving, mark }

with scenarios, test_tabs

const no_marks = "???????"

fn now() -> Moment {
  Moment.checked_from_ms(checkpoint().at) else panic("it's 2027")
}

// Each is written as for `mark`.
fn laid_over(top: Str, bottom: Str) -> Text {
  List
    .filled_by(7, i => Text(if top[i] == '?' { bottom[i..i + 1] } else { top[i..i + 1] }))
    .join("")
}

type Chair {
  salon: Salon,
  rng: random.Rng,
  id: Text,
  tab: BrowserTab,

  // The job is either unrated or counts, so no saved rating lapses.
  saved: Text,

  // What's on the sheet and isn't saved, and when the first of that was entered.
  entered: Text = no_marks,
  begun: Moment? = none,

  head: Text = "aaassss",
  must_be_told: Bool = false,
}

fn Chair.address(self) -> Text { "/jobs/{@id}/rate" }

fn Chair.enter_a_mark(edit self) {
  (at, hold) = (@rng.below(7), 2 + @rng.below(3))
  holds: Text = "{"?".repeat(at)}{hold}{"?".repeat(6 - at)}"
  mark(@tab, holds)
  @entered = laid_over(holds, @entered)
  if @begun is none { @begun = now() }
  wait(2s)
}

// Every second correction undoes the one before.
fn Chair.have_job_corrected(edit self) {
  if @saved != no_marks { return }
  @head = if @head == "aaassss" { "sssaaaa" } else { "aaassss" }
  _ = @salon.ama.send(@salon.correction(@id, @head))
  @must_be_told = true
  wait(3s)
}

fn Chair.press_if_it_should_stop(edit self) {
  if not @must_be_told { return }
  expect is_told_on_saving(@tab)
  @must_be_told = false
  expect @salon.rating_form(@id).sheet.marks == marks_of(@saved)
  @expect_agreement()
}

const absences: List<Absence> = [:idle, :hidden, :offline, :reloaded, :on_another_screen, :closed]

fn Chair.be_away(edit self) {
  absence = pick(edit @rng, absences)
  absence.begin(@tab)
  if absence is :on_another_screen | :closed and @rng.below(2) == 0 { @have_job_corrected() }
  sleep_through(pick(edit @rng, [0s, 0s, 3h, 7h, 11h, 23h, 25h]))

  // A tab that's in view gets a minute to notice. One that's offline has to do so with no network.
  if absence is :idle | :offline { wait(1m) } else { @come_back(absence) }
  if absence.reopens and @begun is none { @must_be_told = false }
  if @begun is some(begun) {
    is_blank_on_a_later_day = @saved == no_marks and time.date(now()) != time.date(begun)
    if now() - begun > 24h or (absence.reopens and is_blank_on_a_later_day) {
      @expect_fresh_start()
    }
  }

  @expect_agreement()
  if absence is :offline { @come_back(absence) }
  wait(2s)
}

fn Chair.come_back(edit self, absence: Absence) {
  @tab = absence.end(@tab, @salon.grace, @address())
}

fn Chair.expect_fresh_start(edit self) {
  screen = @tab.screen()
  for given in marks_of(@entered) {
    if given.hold is some(hold) { expect screen.contains("\n{given.zone.label}: {hold} ") }
  }

  @entered = no_marks
  @begun = none
  @must_be_told = false
}

fn Chair.holds(self) -> Text { laid_over(@entered, @saved) }

fn Chair.date(self) -> Date {
  if @saved == no_marks { time.date(@begun else now()) } else { day("2027-03-01") }
}

fn Chair.expect_agreement(self) {
  expect @tab.value("Client came back on") == "{@date()}"
  expect @tab.texts(css(".tag")) == marks_of(@holds()).filter_map(it => "{try it.hold}")
}

fn Chair.save(edit self) {
  @press_if_it_should_stop()
  expect not is_told_on_saving(@tab)
  expect @tab.address() == "/jobs/{@id}"
  sheet = @salon.rating_form(@id).sheet
  expect sheet.marks == marks_of(@holds()) and sheet.returned_on == @date()
}

// Each run takes about five seconds.
type Seed = u32 where it < 40

test "a sheet keeps its entries for just 24 hours, and tells of any correction under them" (
  seed: Seed,
) {
  set_time_limit(5m)
  saved = each(no_marks, "5555555")
  play(() => {
    salon = open_salon()
    id = salon.log()
    if saved != no_marks { salon.rate(id, saved) }
    tab = salon.grace.open_tab("/jobs/{id}/rate")
    var chair = Chair { salon, rng: random.new(seed), id, tab, saved }
    for _ in 0..24 {
      match chair.rng.below(7) {
        0 | 1 => chair.enter_a_mark()
        2 => chair.have_job_corrected()
        3 => chair.press_if_it_should_stop()
        else => chair.be_away()
      }
    }

    chair.enter_a_mark()
    chair.save()
  })
}
