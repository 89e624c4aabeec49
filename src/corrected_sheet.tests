// A senior is told, once, if a job was corrected after she began marking it.
import test_tabs { BrowserTab, css }
import server/scenarios { wait }
import ../share/head { marks_of }
import ./forms { Interruption }
import ./main { play }
import ./salon { mark, open_salon }

with scenarios, test_tabs

// Presses Save, and returns whether she's told of a correction instead.
pub fn is_told_on_saving(tab: BrowserTab) -> Bool {
  wait(1s)
  tab.click("Save rating")
  tab.is_visible("This job was corrected while you were rating it. Check it, and then save again.")
}

test "a senior is told of a correction under her marks, however she comes back to them" {
  set_time_limit(2m)
  interruption = each(Interruption.all)
  play(() => {
    salon = open_salon()
    id = salon.log(on: "2027-02-10", head: "asassas")
    first = salon.grace.open_tab("/jobs/{id}/rate")
    mark(first, "3535535")
    _ = salon.ama.send(salon.correction(id, "sasaasa"))
    wait(3s)

    tab = interruption.happen_to(first, salon.grace)
    expect is_told_on_saving(tab)
    expect salon.rating_form(id).sheet.marks == marks_of("???????")
    expect tab.texts(css(".tag")) == ["3", "5", "3", "5", "5", "3", "5"]
    expect not is_told_on_saving(tab)
    expect salon.rating_form(id).sheet.marks == marks_of("3535535")
  })
}

test "with no correction, or one from before she opened the sheet, her first press saves" {
  set_time_limit(2m)
  (interruption, was_corrected) = (each(Interruption.all), each(false, true))
  play(() => {
    salon = open_salon()
    id = salon.log(on: "2027-02-10", head: "asassas")
    if was_corrected { _ = salon.ama.send(salon.correction(id, "sasaasa")) }
    first = salon.grace.open_tab("/jobs/{id}/rate")
    mark(first, "3535535")
    wait(2s)
    expect not is_told_on_saving(interruption.happen_to(first, salon.grace))
    expect salon.rating_form(id).sheet.marks == marks_of("3535535")
  })
}
