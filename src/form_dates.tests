// A form has the device's date until something is entered, and then keeps the one that it shows.
import test_tabs { BrowserTab, css, open_blank_tab }
import server/scenarios { wait }
import ../share/dates { day }
import ./absence { sleep_through }
import ./account { sign_in_by_form }
import ./main { play }
import ./salon { open_salon }
import ./home
import ./screens { mark }

with scenarios, test_tabs

test "a job that's logged in a form from two days ago is dated today" {
  play(() => {
    salon = open_salon()
    tab = salon.ama.open_tab("/log")
    tab.hide()
    sleep_through(48h)
    tab.show()
    expect tab.value("Braided on") == "2027-03-03"
    tab.type("Style", "Box braids")
    tab.type("Senior braider", "Grace")
    tab.click("The left")
    tab.click("Save job")

    sleep_through(24h * 5)
    salon.rate(salon.ama.send(Server.home.look_up(1)).id, "4444444", on: "2027-03-08")
    tab.reload()
    expect tab.is_visible("Too soon to tell")
  })
}

test "a new job whose style was picked yesterday keeps yesterday's date" {
  play(() => {
    tab = open_salon().ama.open_tab("/log")
    tab.type("Style", "Box braids")
    sleep_through(23h)
    wait(2m)
    expect tab.value("Braided on") == "2027-03-01"
  })
}

test "a rating on a sheet that has been blank for two days is dated today" {
  play(() => {
    salon = open_salon()
    id = salon.log(on: "2027-02-23", head: "asassas")
    tab = salon.grace.open_tab("/jobs/{id}/rate")
    sleep_through(48h)
    wait(1m)
    expect tab.value("Client came back on") == "2027-03-03"
    mark(tab, "4444444")
    tab.click("Save rating")
    expect tab.is_visible("Ama's braids held as well as Grace's")
    expect tab.screen().contains("seen again after 8 days")
    expect salon.rating_form(id).sheet.returned_on == day("2027-03-03")
  })
}

// ## Every form that starts with a date, and every way to begin it

table FirstEntry | is_on_a_sheet: Bool {
  style          | false
  split          | false
  head           | false
  notes          | false
  mark           | true
  advice         | true
}

fn FirstEntry.make(self, tab: BrowserTab) {
  match self {
    :style => tab.type("Style", "Cornrows")
    :split => tab.click("The left")
    :head => tab.click(css("[data-zone=crown]"))
    :notes => tab.type("Notes", "Fine hair")
    :mark => mark(tab, "4??????")
    :advice => tab.type("Advice for the apprentice", "Less gel.")
  }
}

test "a form's date follows the device's up to its first entry, and not after" {
  set_time_limit(3m)
  entry = each(FirstEntry.all)
  play(() => {
    id = open_salon().log()
    field = if entry.is_on_a_sheet { "Client came back on" } else { "Braided on" }

    // It's 1 am there, so that day ends eight hours after the server's.
    tab = open_blank_tab()
    tab.set_time_zone("America/Los_Angeles")
    tab.visit(if entry.is_on_a_sheet { "/jobs/{id}/rate" } else { "/log" })
    sign_in_by_form(tab, if entry.is_on_a_sheet { "grace" } else { "ama" }, "a-password")
    sleep_through(23h - 3m)
    wait(170s)
    expect tab.value(field) == "2027-03-01"
    wait(10s)
    expect tab.value(field) == "2027-03-02"

    // She begins as soon as the device wakes, before any timer has run.
    sleep_through(47h)
    entry.make(tab)
    expect tab.value(field) == "2027-03-03"
    sleep_through(2h)
    wait(2m)
    expect tab.value(field) == "2027-03-03"
  })
}
