// A senior is told, once, if a job was corrected after she began marking it.
import test_tabs { BrowserTab, css }
import server/scenarios { wait }
import ../share/head { marks_of }
import ./absence { reopenings }
import ./main { play }
import ./salon { open_salon }
import ./screens { is_told_on_saving, mark }

with scenarios, test_tabs

test "a senior is told of a correction under her marks, however she comes back to them" {
  set_time_limit(2m)
  absence = each(reopenings)
  play(() => {
    salon = open_salon()
    id = salon.log(on: "2027-02-10", head: "asassas")
    first = salon.grace.open_tab("/jobs/{id}/rate")
    mark(first, "3535535")
    _ = salon.ama.send(salon.correction(id, "sasaasa"))
    wait(3s)

    tab = absence.interrupt(first, salon.grace)
    expect is_told_on_saving(tab)
    expect salon.rating_form(id).sheet.marks == marks_of("???????")
    expect tab.texts(css(".tag")) == ["3", "5", "3", "5", "5", "3", "5"]
    expect not is_told_on_saving(tab)
    expect salon.rating_form(id).sheet.marks == marks_of("3535535")
  })
}

test "with no correction, or one from before she opened the sheet, her first press saves" {
  set_time_limit(2m)
  (absence, was_corrected) = (each(reopenings), each(false, true))
  play(() => {
    salon = open_salon()
    id = salon.log(on: "2027-02-10", head: "asassas")
    if was_corrected { _ = salon.ama.send(salon.correction(id, "sasaasa")) }
    first = salon.grace.open_tab("/jobs/{id}/rate")
    mark(first, "3535535")
    wait(2s)
    expect not is_told_on_saving(absence.interrupt(first, salon.grace))
    expect salon.rating_form(id).sheet.marks == marks_of("3535535")
  })
}

test "she's told of a correction that was undone, even if her save was already on its way" {
  play(() => {
    salon = open_salon()
    id = salon.log(head: "asassas")
    tab = salon.grace.open_tab("/jobs/{id}/rate")
    mark(tab, "3535535")
    tab.set_network(:late_request(1500ms))
    tab.click("Save rating")
    for head in ["sasaasa", "asassas"] { _ = salon.ama.send(salon.correction(id, head)) }
    wait(3s)
    expect tab.has_text(css("form"), "This job was corrected while you were rating it.")
    expect salon.rating_form(id).sheet.marks == marks_of("???????")
    expect not is_told_on_saving(tab)
    expect salon.rating_form(id).sheet.marks == marks_of("3535535")
  })
}

test "she's told of a correction first, even if another senior has saved since" {
  play(() => {
    salon = open_salon()
    id = salon.log(head: "asassas")
    tab = salon.grace.open_tab("/jobs/{id}/rate")
    mark(tab, "353????")
    _ = salon.ama.send(salon.correction(id, "sasaasa"))
    _ = salon.owner.send(salon.rating(id, "???5535"))
    wait(3s)
    expect is_told_on_saving(tab)

    // The second press only shows what the owner has saved.
    expect not is_told_on_saving(tab) and not is_told_on_saving(tab)
    expect salon.rating_form(id).sheet.marks == marks_of("3535535")
  })
}
