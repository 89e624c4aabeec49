// These rate jobs through the page.
import calls { Edit, Seen }
import test_tabs { css }
import server/scenarios { wait }
import ../share/dates { day }
import ../share/head { braided_zones, marks_of, sections_of }
import ./absence { Absence }
import ./jobs { Details }
import ./main { play }
import ./ratings
import ./salon { open_salon }
import ./screens { mark, tones }
import ./job_report

with scenarios, test_tabs

test "one senior begins a rating without seeing who braided what, and another finishes it" {
  play(() => {
    salon = open_salon()
    id = salon.log(head: "a--s--a")
    expect not salon.ama.open_tab("/jobs/{id}").is_visible("Rate this head")

    grace = salon.grace.open_tab("/jobs/{id}")
    grace.click("Rate this head")
    expect tones(grace) == "plain bare bare plain bare bare plain"
    expect grace.value("Client came back on") == "2027-03-01"
    grace.click("Front left: 5 Like new")
    grace.click("Right nape: 4 Secure")
    expect grace.is_visible("2 of 3 rated. The job can't count until they all are.")
    grace.click("Save rating")
    expect grace.is_visible("Partly rated") and not grace.is_visible("Remove")

    owner = salon.owner.open_tab("/jobs/{id}")
    owner.click("Finish rating")
    owner.click("Crown: 3 Loosening")
    expect owner.texts(css(".tag")) == ["5", "3", "4"]
    owner.type("Advice for the apprentice", "Lovely tension.")
    owner.set_network(:lost_reply(1))
    owner.click("Save rating")
    wait(20s)
    expect owner.is_visible("Ama's braids held as well as Grace's")
      and owner.is_visible("Lovely tension.")
    expect owner.count(css(".history li")) == 3
  })
}

test "an apprentice who opens the sheet's address is told why she can't rate" {
  play(() => {
    salon = open_salon()
    expect salon.ama.open_tab("/jobs/{salon.log()}/rate")
      .is_visible("Only a senior braider can rate a job.")
  })
}

test "a senior is stopped once if sections are swapped while she rates" {
  play(() => {
    salon = open_salon()
    id = salon.log(head: "as-----")
    tab = salon.grace.open_tab("/jobs/{id}/rate")
    tab.click("Front left: 1 Came out")
    _ = salon.ama.send(salon.correction(id, "sa-----"))
    wait(3s)
    tab.click("Save rating")
    expect tab.has_text(css("body"), "This job was corrected while you were rating it.")
    expect salon.rating_form(id).sheet.marks == marks_of("???????")

    tab.click("Save rating")
    expect tab.is_visible("Partly rated") and tab.is_visible("Ama last corrected the job")
  })
}

test "a rating on the wrong job is withdrawn by a senior who has seen it, and the job stays fixed" {
  play(() => {
    salon = open_salon()
    id = salon.log()
    salon.rate(id, "1115555")
    withdrawing = Server.ratings.withdraw(id, Seen.of(salon.rating_form(id).sheet))
    expect salon.ama.send(withdrawing) fails e and e.kind is :forbidden
    salon.rate(id, "2225555")
    expect salon.owner.send(withdrawing) fails e and e.code == "changed_elsewhere"

    tab = salon.grace.open_tab("/jobs/{id}")
    tab.click("Withdraw rating")
    tab.click("Withdraw")
    expect tab.is_visible("Waiting for the client to come back") and tab.count(css(".tag")) == 0
    expect tab.is_visible("Grace withdrew the rating")
    expect salon.ama.send(salon.correction(id, "sssaaaa")) fails e and e.kind is :forbidden
  })
}

test "a senior is told if the apprentice changed a job long after logging it" {
  play(() => {
    salon = open_salon()
    id = salon.log()
    _ = salon.ama.send(salon.correction(id, "aassss-"))
    expect salon.rating_form(id).late_correction is none

    wait(25h)
    _ = salon.ama.send(salon.correction(id, "ssaaaa-"))
    tab = salon.grace.open_tab("/jobs/{id}/rate")
    expect tab.has_text(css(".alert"), "The apprentice changed this job on Mar 2, 2027")

    _ = salon.grace.send(salon.correction(id, "aassss-"))
    expect salon.rating_form(id).late_correction is not none
    expect salon.grace.send(Server.job_report.get(id)).history.map(event => event.who)
      == ["Ama", "Ama", "Grace"]

    salon.rate(id, "5?????-")
    expect salon.rating_form(id).late_correction is none
  })
}

test "a senior who mends a job's number doesn't hide the apprentice's late swap" {
  play(() => {
    salon = open_salon()
    id = salon.log()
    wait(25h)
    swapped = salon.ama.send(salon.correction(id, "sssaaaa"))
    _ = salon.owner.send(Server.jobs.correct(id, Edit.of(swapped, Details {
      ..swapped,
      number: 7,
    })))

    tab = salon.grace.open_tab("/jobs/{id}/rate")
    expect tab.has_text(css("main"), "The apprentice changed this job on Mar 2, 2027")
    tab.click("Check it before you save.")
    expect tab.texts(css(".history li > div"))
      == ["Ama logged the job", "Ama last corrected the job", "Salon owner last corrected the job"]
  })
}

test "two seniors with the sheet open rate different sections, and neither's is lost" {
  play(() => {
    salon = open_salon()
    id = salon.log(head: "as-----")
    (grace, owner) =
      (salon.grace.open_tab("/jobs/{id}/rate"), salon.owner.open_tab("/jobs/{id}/rate"))
    grace.click("Front left: 2 Slipping")
    owner.click("Front right: 5 Like new")
    grace.click("Save rating")
    wait(3s)

    // The first press only shows what Grace has saved meanwhile.
    owner.click("Save rating")
    expect owner.is_checked("Front left: 2 Slipping")
    owner.click("Save rating")
    expect salon.rating_form(id).sheet.marks == marks_of("25?????")
  })
}

test "an arrow key past the end of one section's holds doesn't rate the next section" {
  play(() => {
    salon = open_salon()
    tab = salon.grace.open_tab("/jobs/{salon.log()}/rate")
    tab.click("Front left: 5 Like new")
    tab.press("right")
    expect not tab.is_checked("Front right: 1 Came out")
    expect tab.is_focused("Front left: 1 Came out")
  })
}

test "a senior who follows the warning's link still has her marks when she comes back" {
  play(() => {
    salon = open_salon()
    id = salon.log(head: "as-----")
    wait(25h)
    _ = salon.ama.send(salon.correction(id, "sa-----"))
    tab = salon.grace.open_tab("/jobs/{id}/rate")
    tab.click("Front left: 2 Slipping")
    tab.click("Front right: 4 Secure")
    tab.click("Check it before you save.")
    tab.click("Rate this head")
    expect tab.texts(css(".tag")) == ["2", "4"]
  })
}

test "a senior whose marked section is corrected to unbraided is told once, and then saves" {
  play(() => {
    salon = open_salon()
    id = salon.log()
    tab = salon.grace.open_tab("/jobs/{id}/rate")
    mark(tab, "4434455")
    tab.type("Client came back on", "2027-02-27")
    tab.type("Advice for the apprentice", "Smaller partings.")
    _ = salon.ama.send(salon.correction(id, "aa-ssss"))
    wait(3s)
    tab.click("Save rating")
    expect tab.has_text(css("body"), "This job was corrected while you were rating it.")

    tab.click("Save rating")
    expect tab.is_visible("Ama's braids held as well as Grace's")
    expect tab.texts(css(".outcome dl > div")) == ["Ama's worst 4 Secure", "Grace's worst 4 Secure"]
    expect tab.texts(css(".tag")) == ["4", "4", "4", "4", "5", "5"]
    saved = salon.rating_form(id).sheet
    expect saved.returned_on == day("2027-02-27") and saved.advice == "Smaller partings."
  })
}

// She has marked every section of "aaasss-" but the crown. Each case has the corrections in turn,
// and the marks that she should be left with.
test "whatever is corrected under a sheet, she keeps all that still applies and can save it" {
  set_time_limit(2m)
  (absence, is_already_saving) =
    each((Absence.idle, false), (Absence.idle, true), (Absence.on_another_screen, false))
  (heads, kept) = each(
    ("aa-sss-", "12-?45-"),
    ("aaa-ss-", "123-45-"),
    ("aaassss", "123?45?"),
    ("-aass-s", "-23?4-?"),
    ("sssaaa-", "123?45-"),
    ("---a--s", "---?--?"),
    ("aa-sss- aaasss-", "12??45-"),
  )

  play(() => {
    salon = open_salon()
    id = salon.log(head: "aaasss-")
    tab = salon.grace.open_tab("/jobs/{id}/rate")
    mark(tab, "123?45-")
    tab.type("Client came back on", "2027-02-27")
    tab.type("Advice for the apprentice", "Smaller partings.")
    wait(2s)

    // A section that's only unbraided for a moment has to be seen like that, to lose its mark.
    corrections = heads.words().list()
    for head in corrections[..corrections.size - 1] {
      _ = salon.ama.send(salon.correction(id, head))
      wait(3s)
      tab.click("Save rating")
      expect tab.has_text(css("body"), "This job was corrected while you were rating it.")
      wait(1s)
    }

    head = corrections[corrections.size - 1]
    correction = salon.correction(id, head)
    if is_already_saving {
      tab.set_network(:late_request(1500ms))
      tab.click("Save rating")
    }

    absence.begin(tab)
    _ = salon.ama.send(correction)
    if absence is :idle { wait(3s) }
    _ = absence.end(tab, salon.grace, "/jobs/{id}/rate")
    if not is_already_saving { tab.click("Save rating") }
    expect tab.has_text(css("body"), "This job was corrected while you were rating it.")

    holds = marks_of(kept).filter_map(it => "{try it.hold}")
    expect tab.texts(css(".choice-row > span"))
      == braided_zones(sections_of(head)).map(zone => "{zone.label}")
    expect tab.texts(css(".tag")) == holds

    wait(1s)
    tab.click("Save rating")
    if holds.is_empty() {
      expect tab.is_visible("Rate at least one section.")
    } else {
      expect tab.address() == "/jobs/{id}" and tab.texts(css(".tag")) == holds
      saved = salon.rating_form(id).sheet
      expect saved.returned_on == day("2027-02-27") and saved.advice == "Smaller partings."
    }
  })
}

test "a sheet says if its job was logged over 2 days after the braiding, until a rating is saved" {
  play(() => {
    salon = open_salon()
    (prompt, late) = (salon.log(on: "2027-02-27"), salon.log(on: "2027-02-26"))

    // It goes by the day of logging, and not by today.
    wait(24h * 5)
    tab = salon.grace.open_tab("/jobs/{prompt}/rate")
    expect tab.count(css(".alert")) == 0
    tab.visit("/jobs/{late}/rate")
    logged_late = "This job was logged 3 days after it was braided, so the apprentice may already have seen how it was holding."
    expect tab.texts(css(".alert")) == [logged_late]

    _ = salon.ama.send(salon.correction(late, "sssaaaa"))
    tab.reload()
    expect tab.count(css(".alert")) == 2 and tab.is_visible(logged_late)
    expect tab.has_text(css("main"), "The apprentice changed this job on Mar 6, 2027")

    mark(tab, "4444444")
    tab.click("Save rating")
    expect tab.is_visible("Ama's braids held as well as Grace's")
    tab.click("Change rating")
    expect tab.count(css(".alert")) == 1 and tab.has_text(css(".alert"), "This job already counts")
  })
}
