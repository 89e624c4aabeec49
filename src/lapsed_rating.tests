// A saved rating that's unfinished lapses after 24 hours, and lends nothing to the next.
import test_tabs { BrowserTab, css }
import server/scenarios { kill, start, wait }
import ../share/head { marks_of }
import ./absence { Absence }
import ./account { signed_in }
import ./main { play }
import ./salon { open_salon }
import ./screens { mark }

with scenarios, test_tabs

fn is_blank_and_says_why(tab: BrowserTab, today: Str) -> Bool {
  tab.count(css(".tag")) == 0
    and tab.value("Client came back on") == today
    and tab.value("Advice for the apprentice") == ""
    and tab.has_text(css("main"), "blank because the last rating was saved over 24 hours ago")
}

test "a partly rated job's sheet has its marks after 23 hours, and is blank after 25" {
  play(() => {
    salon = open_salon()
    id = salon.log()
    salon.rate(id, "???5555", advice: "Less gel.")
    wait(23h)
    early = salon.grace.open_tab("/jobs/{id}/rate")
    expect early.texts(css(".tag")) == ["5", "5", "5", "5"]
    expect not early.has_text(css("main"), "blank because")
    early.close()

    wait(2h)
    kill()
    start([])
    tab = salon.grace.open_tab("/jobs/{id}")
    expect tab.texts(css(".tag")) == ["5", "5", "5", "5"]
    tab.click("Finish rating")
    expect is_blank_and_says_why(tab, today: "2027-03-02")
    mark(tab, "444????")
    tab.click("Save rating")
    expect tab.is_visible("With 4 sections still to rate, this job doesn't count yet.")
    expect not tab.is_visible("Less gel.")
    expect tab.texts(css(".history li > div")) == [
      "Ama logged the job",
      "Grace saved a rating Crown 5, Right side 5, Left nape 5, Right nape 5",
      "Grace saved a rating Front left 4, Front right 4, Left side 4",
    ]
  })
}

test "a too-soon job is found on Returns weeks later, and is rated afresh" {
  play(() => {
    salon = open_salon()
    salon.rate(salon.log(on: "2027-02-23"), "5555555")
    wait(24h * 28)
    tab = signed_in("grace").open_tab("/")
    expect tab.texts(css(".waiting li div a")) == ["Job 1 · Box braids"]
    tab.type("Job number", "1")
    tab.click("Find job")
    expect is_blank_and_says_why(tab, today: "2027-03-29")
    mark(tab, "4444444")
    tab.click("Save rating")
    expect tab.is_visible("Ama's braids held as well as Grace's")
    tab.click("Returns")
    expect tab.is_visible("Waiting for a return (0)")
  })
}

test "only a partly rated or too-soon rating lapses, and not before its 24 hours are up" {
  (braided_on, holds, lapses) = each(
    ("2027-02-01", "???5555", true),
    ("2027-02-27", "5555555", true),
    ("2027-02-01", "5555555", false),
    ("2027-02-27", "2555555", false),
    ("2027-02-27", "1111555", false),
  )

  play(() => {
    salon = open_salon()
    id = salon.log(on: braided_on)
    salon.rate(id, holds)
    wait(24h - 1s)
    expect salon.rating_form(id).sheet.marks == marks_of(holds)
    wait(2s)
    expect salon.rating_form(id).sheet.marks == marks_of(if lapses { "???????" } else { holds })
  })
}

test "the server refuses a sheet that was opened before the rating lapsed" {
  (braided_on, holds) = each(("2027-02-01", "???5555"), ("2027-02-23", "5555555"))
  play(() => {
    salon = open_salon()
    id = salon.log(on: braided_on)
    salon.rate(id, holds)
    wait(23h)
    finishing = salon.rating(id, "5555555", on: "2027-03-02")
    wait(2h)
    expect salon.grace.send(finishing) fails e and e.code == "changed_elsewhere"
  })
}

test "a rating that's the same as the lapsed one is saved, and has 24 hours of its own" {
  play(() => {
    salon = open_salon()
    id = salon.log()
    salon.rate(id, "???5555")
    wait(25h)
    salon.rate(id, "???5555")
    wait(23h)
    expect salon.rating_form(id).sheet.marks == marks_of("???5555")
  })
}

test "saving an unchanged sheet doesn't start its 24 hours again" {
  play(() => {
    salon = open_salon()
    id = salon.log()
    salon.rate(id, "?????55")
    wait(23h)
    tab = salon.grace.open_tab("/jobs/{id}/rate")
    tab.click("Save rating")
    expect tab.address() == "/jobs/{id}"
    tab.close()
    wait(2h)
    expect salon.rating_form(id).sheet.marks == marks_of("???????")
  })
}

test "a sheet that's left open starts over, and what was entered on it can still be read" {
  absence = each(Absence.idle, Absence.offline, Absence.hidden, Absence.on_another_screen)
  play(() => {
    salon = open_salon()
    id = salon.log()
    salon.rate(id, "???5555", advice: "Less gel.")
    wait(24h - 1m)
    tab = salon.grace.open_tab("/jobs/{id}/rate")
    mark(tab, "4444???")
    tab.type("Advice for the apprentice", "Less gel, and smaller partings.")
    absence.begin(tab)
    wait(2m)
    _ = absence.end(tab, salon.grace, "/jobs/{id}/rate")

    expect is_blank_and_says_why(tab, today: "2027-03-02")
    expect tab.is_visible("Less gel, and smaller partings.")
    mark(tab, "333????")
    tab.click("Save rating")
    saved = salon.rating_form(id).sheet
    expect saved.marks == marks_of("333????") and saved.advice == ""
  })
}

test "a sheet that was left open adds nothing to a rating that someone else has begun since" {
  is_closed = each(false, true)
  play(() => {
    salon = open_salon()
    id = salon.log()
    salon.rate(id, "?????55")
    tab = salon.grace.open_tab("/jobs/{id}/rate")
    mark(tab, "???55??")
    if is_closed { tab.click("Jobs") }
    tab.hide()
    wait(25h)
    _ = salon.owner.send(salon.rating(id, "333????", on: "2027-03-02"))
    tab.show()
    if is_closed { tab.visit("/jobs/{id}/rate") }
    expect tab.texts(css(".tag")) == ["3", "3", "3"]
  })
}

test "two seniors who start afresh at once rate different sections, and neither's is lost" {
  play(() => {
    salon = open_salon()
    id = salon.log()
    salon.rate(id, "???5555")
    wait(25h)
    (grace, owner) =
      (salon.grace.open_tab("/jobs/{id}/rate"), salon.owner.open_tab("/jobs/{id}/rate"))
    mark(grace, "444????")
    mark(owner, "???3333")
    grace.click("Save rating")
    wait(3s)

    // The first press only shows what Grace has saved meanwhile.
    owner.click("Save rating")
    owner.click("Save rating")
    expect salon.rating_form(id).sheet.marks == marks_of("4443333")
  })
}
