// A sheet starts over once its first unsaved entry is over 24 hours old.
import test_tabs { BrowserTab, css }
import server/scenarios { move_clock, wait }
import ../share/dates { day }
import ../share/head { marks_of }
import ./main { play }
import ./salon { mark, open_salon }

with scenarios, test_tabs

// The marks that are listed to copy from, written as for `mark`.
fn listed_marks(tab: BrowserTab) -> Text {
  lines = tab.screen().lines().map(line => Text(line))
  head.Zone.all
    .map(zone => {
      line = lines.first_where(it => it.starts_with("{zone.label}: ")) else return "?"
      Text(line[zone.label.size + 2..zone.label.size + 3])
    })
    .join("")
}

test "marks that were left unsaved for six days don't put a sign-off on hold" {
  play(() => {
    salon = open_salon()
    _ = salon.sign_ama_off()
    id = salon.log(on: "2027-02-15", head: "asassas")
    tab = salon.grace.open_tab("/jobs/{id}/rate")
    mark(tab, "?5?55?5")
    tab.hide()
    move_clock(24h * 6)
    tab.show()
    expect tab.count(css(".tag")) == 0 and tab.value("Client came back on") == "2027-03-07"
    expect listed_marks(tab) == "?5?55?5"

    mark(tab, "4?4??4?")
    tab.click("Save rating")
    expect tab.is_visible("Partly rated")
    expect salon.rating_form(id).sheet.marks == marks_of("4?4??4?")
    expect salon.card(salon.ama_id).label == :signed_off
  })
}

test "a sheet that stays in view can be finished after 23 hours, and starts over after 25" {
  set_time_limit(3m)
  is_finished = each(true, false)
  play(() => {
    salon = open_salon()
    id = salon.log(on: "2027-02-15", head: "asassas")
    tab = salon.grace.open_tab("/jobs/{id}/rate")
    mark(tab, "?5?55?5")
    wait(23h)
    if is_finished {
      mark(tab, "5?5??5?")
      tab.click("Save rating")
      expect tab.is_visible("Ama's braids held as well as Grace's")
      expect salon.rating_form(id).sheet.returned_on == day("2027-03-01")
    } else {
      mark(tab, "5??????")
      wait(2h)
      expect tab.count(css(".tag")) == 0 and tab.value("Client came back on") == "2027-03-02"
      expect listed_marks(tab) == "55?55?5"
    }
  })
}

// `move_clock` runs no timers, and nor does a device that's asleep.
test "a press just as the device wakes doesn't save marks that are over 24 hours old" {
  play(() => {
    salon = open_salon()
    id = salon.log()
    tab = salon.grace.open_tab("/jobs/{id}/rate")
    mark(tab, "?5?55?5")
    move_clock(25h)
    tab.press("enter")
    expect salon.rating_form(id).sheet.marks == marks_of("???????")
    expect listed_marks(tab) == "?5?55?5"
  })
}
