// These rate jobs through the page. Each of a sheet's other rules has a file of its own:
// sheet_warnings, corrected_sheet, lapsed_rating, overdue_sheet and form_dates.
import test_tabs { css }
import server/scenarios { wait }
import ../share/head { marks_of }
import ./main { play }
import ./salon { open_salon }
import ./screens { mark, tones }

with scenarios, test_tabs

test "one senior begins a rating without seeing who braided what, and another finishes it" {
  play(() => {
    salon = open_salon()
    id = salon.log(head: "a--s--a")
    expect not salon.ama.open_tab("/jobs/{id}").is_visible("Rate this head")

    grace = salon.grace.open_tab("/jobs/{id}")
    grace.click("Rate this head")
    expect tones(grace) == "plain bare bare plain bare bare plain"
    expect grace.value("Client came back on") == "2027-03-01"
    grace.click("Front left: 5 Like new")
    grace.click("Right nape: 4 Secure")
    expect grace.is_visible("2 of 3 rated. The job can't count until they all are.")
    grace.click("Save rating")
    expect grace.is_visible("Partly rated") and not grace.is_visible("Remove")

    owner = salon.owner.open_tab("/jobs/{id}")
    owner.click("Finish rating")
    owner.click("Crown: 3 Loosening")
    expect owner.texts(css(".tag")) == ["5", "3", "4"]
    owner.type("Advice for the apprentice", "Lovely tension.")
    owner.set_network(:lost_reply(1))
    owner.click("Save rating")
    wait(20s)
    expect owner.is_visible("Ama's braids held as well as Grace's")
      and owner.is_visible("Lovely tension.")
    expect owner.count(css(".history li")) == 3
  })
}

test "an apprentice who opens the sheet's address is told why she can't rate" {
  play(() => {
    salon = open_salon()
    expect salon.ama.open_tab("/jobs/{salon.log()}/rate")
      .is_visible("Only a senior braider can rate a job.")
  })
}

test "a rating on the wrong job is withdrawn by a senior who has seen it, and the job stays fixed" {
  play(() => {
    salon = open_salon()
    id = salon.log()
    salon.rate(id, "1115555")
    withdrawing = salon.withdrawal(id)
    expect salon.ama.send(withdrawing) fails e and e.kind is :forbidden
    salon.rate(id, "2225555")
    expect salon.owner.send(withdrawing) fails e and e.code == "changed_elsewhere"

    tab = salon.grace.open_tab("/jobs/{id}")
    tab.click("Withdraw rating")
    tab.click("Withdraw")
    expect tab.is_visible("Waiting for the client to come back") and tab.count(css(".tag")) == 0
    expect tab.is_visible("Grace withdrew the rating")
    expect salon.ama.send(salon.correction(id, "sssaaaa")) fails e and e.kind is :forbidden
  })
}

test "two seniors with the sheet open rate different sections, and neither's is lost" {
  play(() => {
    salon = open_salon()
    id = salon.log(head: "as-----")
    (grace, owner) =
      (salon.grace.open_tab("/jobs/{id}/rate"), salon.owner.open_tab("/jobs/{id}/rate"))
    grace.click("Front left: 2 Slipping")
    owner.click("Front right: 5 Like new")
    grace.click("Save rating")
    wait(3s)

    // The first press only shows what Grace has saved meanwhile.
    owner.click("Save rating")
    expect owner.is_checked("Front left: 2 Slipping")
    owner.click("Save rating")
    expect salon.rating_form(id).sheet.marks == marks_of("25?????")
  })
}

test "a senior whose save is overtaken by another's is stopped just once" {
  play(() => {
    salon = open_salon()
    id = salon.log()
    tab = salon.grace.open_tab("/jobs/{id}/rate")
    mark(tab, "4?4????")
    overtaking = salon.rating(id, "???3333")
    tab.set_network(:late_request(1500ms))
    tab.click("Save rating")
    _ = salon.owner.send(overtaking)
    wait(5s)
    expect tab.has_text(css(".form-error"), "this has changed since you saw it")

    tab.click("Save rating")
    wait(5s)
    expect salon.saved_holds(id) == ["???3333", "4?43333"]
  })
}

test "a sheet that's reloaded while its reply is lost says that it was saved" {
  play(() => {
    salon = open_salon()
    tab = salon.grace.open_tab("/jobs/{salon.log()}/rate")
    mark(tab, "4?4????")
    tab.set_network(:lost_reply(5))
    tab.click("Save rating")
    wait(500ms)
    tab.set_network(:ok)
    tab.reload()
    wait(10s)
    expect tab.has_text(css("body"), "The form that you sent before this page loaded was saved.")
    expect tab.stored_keys(:unsent).is_empty()
  })
}

test "an arrow key past the end of one section's holds doesn't rate the next section" {
  play(() => {
    salon = open_salon()
    tab = salon.grace.open_tab("/jobs/{salon.log()}/rate")
    tab.click("Front left: 5 Like new")
    tab.press("right")
    expect not tab.is_checked("Front right: 1 Came out")
    expect tab.is_focused("Front left: 1 Came out")
  })
}
