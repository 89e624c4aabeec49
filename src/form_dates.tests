// A form has the device's date until something is entered, and then keeps the one that it shows.
import test_tabs
import server/scenarios { wait }
import ../share/dates { day }
import ./main { play }
import ./salon { mark, open_salon, sleep_through }
import ./home

with scenarios, test_tabs

test "a job that's logged in a form from two days ago is dated today" {
  play(() => {
    salon = open_salon()
    tab = salon.ama.open_tab("/log")
    tab.hide()
    sleep_through(48h)
    tab.show()
    expect tab.value("Braided on") == "2027-03-03"
    tab.type("Style", "Box braids")
    tab.type("Senior braider", "Grace")
    tab.click("The left")
    tab.click("Save job")

    sleep_through(24h * 5)
    salon.rate(salon.ama.send(Server.home.look_up(1)).id, "4444444", on: "2027-03-08")
    tab.reload()
    expect tab.is_visible("Too soon to tell")
  })
}

test "a new job whose style was picked yesterday keeps yesterday's date" {
  play(() => {
    tab = open_salon().ama.open_tab("/log")
    tab.type("Style", "Box braids")
    sleep_through(23h)
    wait(2m)
    expect tab.value("Braided on") == "2027-03-01"
  })
}

test "a rating on a sheet that has been blank for two days is dated today" {
  play(() => {
    salon = open_salon()
    id = salon.log(on: "2027-02-23", head: "asassas")
    tab = salon.grace.open_tab("/jobs/{id}/rate")
    sleep_through(48h)
    wait(1m)
    expect tab.value("Client came back on") == "2027-03-03"
    mark(tab, "4444444")
    tab.click("Save rating")
    expect tab.is_visible("Ama's braids held as well as Grace's")
    expect tab.screen().contains("seen again after 8 days")
    expect salon.rating_form(id).sheet.returned_on == day("2027-03-03")
  })
}
