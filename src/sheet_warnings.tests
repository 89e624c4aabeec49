// What a sheet warns a senior of before she saves it.
import calls { Edit }
import test_tabs { BrowserTab, css }
import server/scenarios { wait }
import ../share/head { marks_of }
import ./absence { sleep_through }
import ./jobs { Details }
import ./main { play }
import ./salon { open_salon }
import ./screens { mark }
import ./job_report

with scenarios, test_tabs

// ## The apprentice logged or corrected the job late

test "a senior is told if the apprentice changed a job long after logging it" {
  play(() => {
    salon = open_salon()
    id = salon.log()
    _ = salon.ama.send(salon.correction(id, "aassss-"))
    expect salon.rating_form(id).late_correction is none

    wait(25h)
    _ = salon.ama.send(salon.correction(id, "ssaaaa-"))
    tab = salon.grace.open_tab("/jobs/{id}/rate")
    expect tab.has_text(css(".alert"), "The apprentice changed this job on Mar 2, 2027")

    _ = salon.grace.send(salon.correction(id, "aassss-"))
    expect salon.rating_form(id).late_correction is not none
    expect salon.grace.send(Server.job_report.get(id)).history.map(event => event.who)
      == ["Ama", "Ama", "Grace"]

    salon.rate(id, "5?????-")
    expect salon.rating_form(id).late_correction is none
  })
}

test "a senior who mends a job's number doesn't hide the apprentice's late correction" {
  play(() => {
    salon = open_salon()
    id = salon.log()
    wait(25h)
    corrected = salon.ama.send(salon.correction(id, "sssaaaa"))
    _ = salon.owner.send(Server.jobs.correct(id, Edit.of(corrected, Details {
      ..corrected,
      number: 7,
    })))

    tab = salon.grace.open_tab("/jobs/{id}/rate")
    expect tab.has_text(css("main"), "The apprentice changed this job on Mar 2, 2027")
    tab.click("Check it before you save.")
    expect tab.texts(css(".history li > div"))
      == ["Ama logged the job", "Ama last corrected the job", "Salon owner last corrected the job"]
  })
}

test "a senior who follows the warning's link still has her marks when she comes back" {
  play(() => {
    salon = open_salon()
    id = salon.log(head: "as-----")
    wait(25h)
    _ = salon.ama.send(salon.correction(id, "sa-----"))
    tab = salon.grace.open_tab("/jobs/{id}/rate")
    tab.click("Front left: 2 Slipping")
    tab.click("Front right: 4 Secure")
    tab.click("Check it before you save.")
    tab.click("Rate this head")
    expect tab.texts(css(".tag")) == ["2", "4"]
  })
}

test "a sheet says if its job was logged over 2 days after the braiding, until a rating is saved" {
  play(() => {
    salon = open_salon()
    (prompt, late) = (salon.log(on: "2027-02-27"), salon.log(on: "2027-02-26"))

    // It goes by the day of logging, and not by today.
    wait(24h * 5)
    tab = salon.grace.open_tab("/jobs/{prompt}/rate")
    expect tab.count(css(".alert")) == 0
    tab.visit("/jobs/{late}/rate")
    logged_late = "This job was logged 3 days after it was braided, so the apprentice may already have seen how it was holding."
    expect tab.texts(css(".alert")) == [logged_late]

    _ = salon.ama.send(salon.correction(late, "sssaaaa"))
    tab.reload()
    expect tab.count(css(".alert")) == 2 and tab.is_visible(logged_late)
    expect tab.has_text(css("main"), "The apprentice changed this job on Mar 6, 2027")

    mark(tab, "4444444")
    tab.click("Save rating")
    expect tab.is_visible("Ama's braids held as well as Grace's")
    tab.click("Change rating")
    expect tab.count(css(".alert")) == 1 and tab.has_text(css(".alert"), "This job already counts")
  })
}

test "withdrawing a rating brings back neither warning, and the job stays fixed" {
  play(() => {
    salon = open_salon()
    id = salon.log(on: "2027-02-20")
    wait(25h)
    _ = salon.ama.send(salon.correction(id, "sssaaaa"))
    tab = salon.grace.open_tab("/jobs/{id}/rate")
    expect tab.has_text(css("main"), "This job was logged 9 days after it was braided")
    expect tab.has_text(css("main"), "The apprentice changed this job on Mar 2, 2027")

    salon.rate(id, "4444444")
    salon.withdraw(id)
    tab.reload()
    expect tab.count(css(".tag, .alert")) == 0 and tab.value("Client came back on") == "2027-03-02"
    tab.visit("/jobs/{id}")
    expect tab.is_visible("Rate this head") and not tab.is_visible("Correct")
  })
}

// ## The job already counts, and the app can't tell a second visit from mending a mistake

fn notices_that_it_counts(tab: BrowserTab) -> List<Text> {
  tab.texts(css(".alert")).filter(text => text.contains("already counts"))
}

fn notice(day: Str) -> Text {
  "This job already counts, from a visit on {day}. Saving replaces that result, so only use this sheet to mend a mistake. A later visit isn't to be rated."
}

test "weeks after a shortfall, its sheet says that saving replaces it, and can still be saved" {
  play(() => {
    salon = open_salon()
    id = salon.log(on: "2027-02-26", head: "asassas")
    salon.rate(id, "3535535")
    sleep_through(24h * 25)
    tab = salon.grace.open_tab("/jobs/{id}")
    tab.click("Change rating")
    expect tab.texts(css(".tag")) == ["3", "5", "3", "5", "5", "3", "5"]
    expect tab.value("Client came back on") == "2027-03-01"
    expect notices_that_it_counts(tab) == [notice("Mar 1, 2027")]

    mark(tab, "4??????")
    tab.click("Save rating")
    expect salon.rating_form(id).sheet.marks == marks_of("4535535")
  })
}

test "a sheet has that notice exactly while its job counts, with the day of the visit" {
  set_time_limit(2m)
  (braided_on, holds, counts) = each(
    ("2027-02-01", "4444444", true),
    ("2027-02-01", "3334444", true),
    ("2027-02-01", "2222222", true),
    ("2027-02-25", "3334444", true),
    ("2027-02-25", "4444444", false),
    ("2027-02-01", "1111111", false),
    ("2027-02-01", "333444?", false),
  )

  play(() => {
    salon = open_salon()
    id = salon.log(on: braided_on)
    tab = salon.grace.open_tab("/jobs/{id}/rate")
    expect notices_that_it_counts(tab).is_empty()

    // Only the latest rating matters, and it was saved on a later day than its visit.
    salon.rate(id, "2225555", on: "2027-02-26")
    salon.rate(id, holds, on: "2027-02-27")
    expected: List<Text> = if counts { [notice("Feb 27, 2027")] } else { [] }
    wait(3s)
    expect notices_that_it_counts(tab) == expected
    sleep_through(25h)
    tab.reload()
    expect notices_that_it_counts(tab) == expected

    salon.withdraw(id)
    wait(3s)
    expect notices_that_it_counts(tab).is_empty()
  })
}
