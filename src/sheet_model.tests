// A senior marks a sheet while time passes and her tab is disturbed, all at random. The sheet, and
// what it saves, are compared with a notebook that's kept by the rules in NOTES.md.
import random
import test_tabs { BrowserTab, css }
import time { Date }
import server/scenarios { checkpoint, wait }
import ../share/dates { day }
import ../share/head { marks_of }
import ./main { play }
import ./salon { Salon, mark, open_salon, sleep_through }

with scenarios, test_tabs

const no_marks = "???????"

fn now() -> Moment {
  Moment.checked_from_ms(checkpoint().at) else panic("it's 2027")
}

// Each is written as for `mark`.
fn laid_over(top: Str, bottom: Str) -> Text {
  List
    .filled_by(7, i => Text(if top[i] == '?' { bottom[i..i + 1] } else { top[i..i + 1] }))
    .join("")
}

type Chair {
  salon: Salon,
  rng: random.Rng,
  id: Text,
  tab: BrowserTab,

  // The job is either unrated or counts, so no saved rating lapses.
  saved: Text,

  // What's on the sheet and isn't saved, and when the first of that was entered.
  entered: Text = no_marks,
  begun: Moment? = none,

  // The date that the sheet showed then.
  dated: Date? = none,
}

fn Chair.address(self) -> Text { "/jobs/{@id}/rate" }

fn Chair.enter_a_mark(edit self) {
  (at, hold) = (@rng.below(7), 2 + @rng.below(3))
  holds: Text = "{"?".repeat(at)}{hold}{"?".repeat(6 - at)}"
  mark(@tab, holds)
  @entered = laid_over(holds, @entered)
  if @begun is none {
    @begun = now()
    @dated = day(@tab.value("Client came back on"))
  }

  wait(2s)
}

type Absence = asleep | hidden | offline | reloaded | on_another_screen | closed

fn Chair.be_away(edit self) {
  absence = Absence.all[@rng.below(Absence.all.size)]
  match absence {
    :asleep | :reloaded => {}
    :hidden => @tab.hide()
    :offline => @tab.set_network(:offline)
    :on_another_screen => @tab.click("Jobs")
    :closed => @tab.close()
  }

  sleep_through([0s, 0s, 3h, 7h, 11h, 23h, 25h][@rng.below(7)])
  match absence {
    :asleep | :offline => wait(1m)
    :hidden => @tab.show()
    :reloaded => @tab.reload()
    :on_another_screen => @tab.visit(@address())
    :closed => @tab = @salon.grace.open_tab(@address())
  }

  if @begun is some(begun) {
    is_reopened = absence is :reloaded | :on_another_screen | :closed
    is_blank_on_a_later_day = @saved == no_marks and time.date(now()) != @dated
    if now() - begun > 24h or (is_reopened and is_blank_on_a_later_day) { @expect_fresh_start() }
  }

  @expect_agreement()
  if absence is :offline { @tab.set_network(:ok) }
  wait(2s)
}

fn Chair.expect_fresh_start(edit self) {
  screen = @tab.screen()
  for given in marks_of(@entered) {
    if given.hold is some(hold) { expect screen.contains("\n{given.zone.label}: {hold} ") }
  }

  @entered = no_marks
  @begun = none
}

fn Chair.holds(self) -> Text { laid_over(@entered, @saved) }

fn Chair.expect_agreement(self) {
  expect @tab.texts(css(".tag")) == marks_of(@holds()).filter_map(it => "{try it.hold}")
}

fn Chair.save(self) {
  @tab.click("Save rating")
  expect @tab.address() == "/jobs/{@id}"
  expect @salon.rating_form(@id).sheet.marks == marks_of(@holds())
}

test "a sheet keeps what was entered for 24 hours and no longer, whatever happens to its tab" (
  seed: u32,
) {
  set_time_limit(5m)
  saved = each(no_marks, "5555555")
  play(() => {
    salon = open_salon()
    id = salon.log()
    if saved != no_marks { salon.rate(id, saved) }
    tab = salon.grace.open_tab("/jobs/{id}/rate")
    var chair = Chair { salon, rng: random.new(seed), id, tab, saved }
    for _ in 0..20 {
      if chair.rng.below(5) < 2 { chair.enter_a_mark() } else { chair.be_away() }
    }

    chair.enter_a_mark()
    chair.save()
  })
}
