// The app can't tell a second visit from mending a mistake, so a sheet says when its job counts.
import test_tabs { BrowserTab, css }
import server/scenarios
import server/scenarios { wait }
import ../share/head { marks_of }
import ./absence { sleep_through }
import ./main { play }
import ./salon { open_salon }
import ./screens { mark }

with scenarios, test_tabs

fn notices_that_it_counts(tab: BrowserTab) -> List<Text> {
  tab.texts(css(".alert")).filter(text => text.contains("already counts"))
}

fn notice(day: Str) -> Text {
  "This job already counts, from a visit on {day}. Saving replaces that result, so only use this sheet to mend a mistake. A later visit isn't to be rated."
}

test "weeks after a shortfall, its sheet says that saving replaces it, and can still be saved" {
  play(() => {
    salon = open_salon()
    id = salon.log(on: "2027-02-26", head: "asassas")
    salon.rate(id, "3535535")
    sleep_through(24h * 25)
    tab = salon.grace.open_tab("/jobs/{id}")
    tab.click("Change rating")
    expect tab.texts(css(".tag")) == ["3", "5", "3", "5", "5", "3", "5"]
    expect tab.value("Client came back on") == "2027-03-01"
    expect notices_that_it_counts(tab) == [notice("Mar 1, 2027")]

    mark(tab, "4??????")
    tab.click("Save rating")
    expect salon.rating_form(id).sheet.marks == marks_of("4535535")
  })
}

test "a sheet has that notice exactly while its job counts, with the day of the visit" {
  set_time_limit(2m)
  (braided_on, holds, counts) = each(
    ("2027-02-01", "4444444", true),
    ("2027-02-01", "3334444", true),
    ("2027-02-01", "2222222", true),
    ("2027-02-25", "3334444", true),
    ("2027-02-25", "4444444", false),
    ("2027-02-01", "1111111", false),
    ("2027-02-01", "333444?", false),
  )

  play(() => {
    salon = open_salon()
    id = salon.log(on: braided_on)
    tab = salon.grace.open_tab("/jobs/{id}/rate")
    expect notices_that_it_counts(tab).is_empty()

    // Only the latest rating matters, and it was saved on a later day than its visit.
    salon.rate(id, "2225555", on: "2027-02-26")
    salon.rate(id, holds, on: "2027-02-27")
    expected: List<Text> = if counts { [notice("Feb 27, 2027")] } else { [] }
    wait(3s)
    expect notices_that_it_counts(tab) == expected
    sleep_through(25h)
    tab.reload()
    expect notices_that_it_counts(tab) == expected

    salon.withdraw(id)
    wait(3s)
    expect notices_that_it_counts(tab).is_empty()
  })
}
