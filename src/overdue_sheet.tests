// A sheet is overdue once its first unsaved entry is over 24 hours old, and then starts over.
import test_tabs { BrowserTab, css }
import server/scenarios { wait }
import ../share/dates { day }
import ../share/head { marks_of }
import ./absence { sleep_through }
import ./main { play }
import ./salon { open_salon }
import ./screens { mark }

with scenarios, test_tabs

// The marks that are listed to copy from, written as for `mark`. They may be from several drafts.
fn listed_marks(tab: BrowserTab) -> Text {
  lines = tab.screen().lines().map(line => Text(line))
  head.Zone.all
    .map(zone => {
      line = lines.first_where(it => it.starts_with("{zone.label}: ")) else return "?"
      Text(line[zone.label.size + 2..zone.label.size + 3])
    })
    .join("")
}

test "marks that were left unsaved for six days don't put a sign-off on hold" {
  play(() => {
    salon = open_salon()
    _ = salon.sign_ama_off()
    id = salon.log(on: "2027-02-15", head: "asassas")
    tab = salon.grace.open_tab("/jobs/{id}/rate")
    mark(tab, "?5?55?5")
    tab.hide()
    sleep_through(24h * 6)
    tab.show()
    expect tab.count(css(".tag")) == 0 and tab.value("Client came back on") == "2027-03-07"
    expect listed_marks(tab) == "?5?55?5"

    mark(tab, "4?4??4?")
    tab.click("Save rating")
    expect tab.is_visible("Partly rated")
    expect salon.rating_form(id).sheet.marks == marks_of("4?4??4?")
    expect salon.card(salon.ama_id).label == :signed_off
  })
}

test "a sheet that stays in view can be finished after 23 hours, and starts over after 25" {
  set_time_limit(3m)
  is_finished = each(true, false)
  play(() => {
    salon = open_salon()
    id = salon.log(on: "2027-02-15", head: "asassas")
    tab = salon.grace.open_tab("/jobs/{id}/rate")
    mark(tab, "?5?55?5")
    wait(23h)
    if is_finished {
      mark(tab, "5?5??5?")
      tab.click("Save rating")
      expect tab.is_visible("Ama's braids held as well as Grace's")
      expect salon.rating_form(id).sheet.returned_on == day("2027-03-01")
    } else {
      mark(tab, "5??????")
      wait(2h)
      expect tab.count(css(".tag")) == 0 and tab.value("Client came back on") == "2027-03-02"
      expect listed_marks(tab) == "55?55?5"
    }
  })
}

test "a press just as the device wakes doesn't save marks that are over 24 hours old" {
  play(() => {
    salon = open_salon()
    id = salon.log()
    tab = salon.grace.open_tab("/jobs/{id}/rate")
    mark(tab, "?5?55?5")
    sleep_through(25h)
    tab.press("enter")
    expect salon.rating_form(id).sheet.marks == marks_of("???????")
    expect listed_marks(tab) == "?5?55?5"
  })
}

test "any sheet starts over just after 24 hours, and what's entered next outlasts a reload" {
  saved = each("???????", "5555555", "1111111")
  play(() => {
    salon = open_salon()
    id = salon.log()
    if saved != "???????" { salon.rate(id, saved) }
    tab = salon.grace.open_tab("/jobs/{id}/rate")
    as_opened = tab.texts(css(".tag"))

    // The 24 hours run from the first entry, of any kind, and not from the opening.
    sleep_through(2h + 30s)
    tab.type("Advice for the apprentice", "Less gel.")
    sleep_through(24h - 2m)
    mark(tab, "3??????")
    wait(119s)
    expect tab.is_checked("Front left: 3 Loosening")
    expect not tab.has_text(css("main"), "has started over")
    wait(2s)
    expect tab.texts(css(".tag")) == as_opened and tab.value("Advice for the apprentice") == ""
    expect tab.has_text(css("main"), "has started over")
    expect listed_marks(tab) == "3??????" and tab.is_visible("Less gel.")

    mark(tab, "?4?????")
    wait(2s)
    tab.reload()
    expect tab.is_checked("Front right: 4 Secure") and listed_marks(tab) == "3??????"
    tab.click("Save rating")
    sheet = salon.rating_form(id).sheet
    expect sheet.marks == marks_of("{saved[..1]}4{saved[2..]}") and sheet.advice == ""
  })
}

test "a sheet that has started over twice lists both earlier marks, and saves just the last" {
  play(() => {
    salon = open_salon()
    id = salon.log()
    tab = salon.grace.open_tab("/jobs/{id}/rate")
    for holds in ["5??????", "?4?????"] {
      mark(tab, holds)
      sleep_through(25h)
      wait(1m)
    }

    mark(tab, "??3????")
    tab.reload()
    expect tab.texts(css(".tag")) == ["3"] and tab.value("Client came back on") == "2027-03-03"
    expect listed_marks(tab) == "54?????"
    tab.click("Save rating")
    expect salon.rating_form(id).sheet.marks == marks_of("??3????")
  })
}

test "an overdue mark doesn't come back once the sheet has been saved and is opened again" {
  play(() => {
    salon = open_salon()
    id = salon.log()
    salon.rate(id, "5555555")
    tab = salon.grace.open_tab("/jobs/{id}/rate")
    mark(tab, "2??????")
    sleep_through(25h)
    wait(1m)
    mark(tab, "?4?????")
    tab.click("Save rating")

    tab.click("Change rating")
    expect tab.texts(css(".tag")).join("") == "5455555"
    tab.click("Save rating")
    expect tab.address() == "/jobs/{id}"
    expect salon.saved_holds(id) == ["5555555", "5455555"]
  })
}

test "a forgotten tab that starts over leaves a newer one's marks alone" {
  play(() => {
    salon = open_salon()
    id = salon.log()
    forgotten = salon.grace.open_tab("/jobs/{id}/rate")
    mark(forgotten, "?5?55?5")
    sleep_through(23h)
    newer = salon.grace.open_tab("/jobs/{id}/rate")
    mark(newer, "4?4??4?")
    sleep_through(2h)
    wait(1m)
    expect forgotten.count(css(".tag")) == 0
    newer.reload()
    newer.click("Save rating")
    expect salon.rating_form(id).sheet.marks == marks_of("4?4??4?")
  })
}

// Even that entry stops the date, which would otherwise stay behind for good.
test "a sheet starts over even if its only entry was undone" {
  play(() => {
    salon = open_salon()
    tab = salon.grace.open_tab("/jobs/{salon.log()}/rate")
    for text in ["x", ""] { tab.type("Advice for the apprentice", text) }
    sleep_through(48h)
    wait(1m)
    expect tab.value("Client came back on") == "2027-03-03"
  })
}

test "marks that she takes over from another tab are as old as they were there" {
  play(() => {
    salon = open_salon()
    id = salon.log()
    salon.rate(id, "4444444")
    mark(salon.grace.open_tab("/jobs/{id}/rate"), "?5?????")
    wait(2s)
    sleep_through(23h)
    tab = salon.grace.open_tab("/jobs/{id}/rate")
    tab.click("Continue here")
    expect tab.is_checked("Front right: 5 Like new")
    sleep_through(2h)
    wait(1m)
    expect tab.is_checked("Front right: 4 Secure") and listed_marks(tab) == "?5?????"
  })
}

test "a save that found no network isn't sent when the device wakes a day later" {
  play(() => {
    salon = open_salon()
    id = salon.log()
    tab = salon.grace.open_tab("/jobs/{id}/rate")
    mark(tab, "?5?55?5")
    tab.set_network(:offline)
    tab.click("Save rating")
    sleep_through(25h)
    tab.set_network(:ok)
    wait(2m)
    expect salon.rating_form(id).sheet.marks == marks_of("???????")
    expect tab.count(css(".tag")) == 0 and listed_marks(tab) == "?5?55?5"
  })
}
