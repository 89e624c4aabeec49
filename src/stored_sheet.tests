// A sheet that's unsaved on a device has to outlast an upgrade. Stet finds its draft by its name,
// and puts it back by the names of its fields, so renaming any of those would lose it.
import test_tabs { BrowserTab, css }
import server/scenarios { wait }
import ../share/head { marks_of }
import ./absence { sleep_through }
import ./main { play }
import ./salon { Salon, open_salon }
import ./screens { is_told_on_saving }

with scenarios, test_tabs

// An earlier release stored this at 09:00 on 1 March. It has a 4 for the front left, and advice.
const stored_sheet: Str = embed "stored_sheet.json"

fn open_stored_sheet(salon: Salon, id: Str, name: Str = "sheet 0 0") -> BrowserTab {
  tab = salon.grace.open_tab("/")
  draft = stored_sheet.replace("JOB_ID", id).replace("sheet 0 0", name)
  tab.store(:unsent, "stet-draft/9b39165a-c513-4658-9a8c-e7d15cf190eb", draft)
  tab.visit("/jobs/{id}/rate")
  tab
}

test "an earlier release's unsaved sheet opens, and knows whether its job was corrected since" {
  (name, is_corrected) = (each("sheet 0 0", "sheet 0 2"), each(false, true))
  play(() => {
    salon = open_salon()
    id = salon.log()
    if is_corrected { _ = salon.ama.send(salon.correction(id, "sssaaaa")) }
    tab = open_stored_sheet(salon, id, name)
    if is_corrected { expect is_told_on_saving(tab) }
    expect not is_told_on_saving(tab)
    saved = salon.rating_form(id).sheet
    expect saved.marks == marks_of("4??????") and saved.advice == "Less gel."
  })
}

test "an earlier release's unsaved sheet is as old as it was there" {
  play(() => {
    salon = open_salon()
    id = salon.log()
    sleep_through(10h)
    tab = open_stored_sheet(salon, id)
    sleep_through(14h - 2m)
    wait(1m)
    expect tab.texts(css(".tag")) == ["4"]
    wait(2m)
    expect tab.count(css(".tag")) == 0 and tab.has_text(css("main"), "has started over")
  })
}
