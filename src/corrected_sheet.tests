// A job is corrected under a senior's sheet. She's told once, and keeps what still applies.
import test_tabs { css }
import server/scenarios { wait }
import ./absence { Absence, reopenings }
import ./main { play }
import ./salon { open_salon }
import ./screens { is_told_on_saving, mark, tells_of_a_correction }
import ../share/dates { day }
import ../share/head { braided_zones, marks_of, sections_of }

with scenarios, test_tabs

test "a senior is stopped once if who braided what is corrected while she rates" {
  play(() => {
    salon = open_salon()
    id = salon.log(head: "as-----")
    tab = salon.grace.open_tab("/jobs/{id}/rate")
    tab.click("Front left: 1 Came out")
    _ = salon.ama.send(salon.correction(id, "sa-----"))
    wait(3s)
    tab.click("Save rating")
    expect tells_of_a_correction(tab)
    expect salon.rating_form(id).sheet.marks == marks_of("???????")

    tab.click("Save rating")
    expect tab.is_visible("Partly rated") and tab.is_visible("Ama last corrected the job")
  })
}

test "a senior is told of a correction under her marks, however she comes back to them" {
  set_time_limit(2m)
  absence = each(reopenings)
  play(() => {
    salon = open_salon()
    id = salon.log(on: "2027-02-10", head: "asassas")
    first = salon.grace.open_tab("/jobs/{id}/rate")
    mark(first, "3535535")
    _ = salon.ama.send(salon.correction(id, "sasaasa"))
    wait(3s)

    tab = absence.interrupt(first, salon.grace)
    expect is_told_on_saving(tab)
    expect salon.rating_form(id).sheet.marks == marks_of("???????")
    expect tab.texts(css(".tag")) == ["3", "5", "3", "5", "5", "3", "5"]
    expect not is_told_on_saving(tab)
    expect salon.rating_form(id).sheet.marks == marks_of("3535535")
  })
}

test "with no correction, or one from before she opened the sheet, her first press saves" {
  set_time_limit(2m)
  (absence, was_corrected) = (each(reopenings), each(false, true))
  play(() => {
    salon = open_salon()
    id = salon.log(on: "2027-02-10", head: "asassas")
    if was_corrected { _ = salon.ama.send(salon.correction(id, "sasaasa")) }
    first = salon.grace.open_tab("/jobs/{id}/rate")
    mark(first, "3535535")
    wait(2s)
    expect not is_told_on_saving(absence.interrupt(first, salon.grace))
    expect salon.rating_form(id).sheet.marks == marks_of("3535535")
  })
}

test "she's told of a correction that was undone, even if her save was already on its way" {
  play(() => {
    salon = open_salon()
    id = salon.log(head: "asassas")
    tab = salon.grace.open_tab("/jobs/{id}/rate")
    mark(tab, "3535535")
    tab.set_network(:late_request(1500ms))
    tab.click("Save rating")
    for head in ["sasaasa", "asassas"] { _ = salon.ama.send(salon.correction(id, head)) }
    wait(3s)
    expect tells_of_a_correction(tab)
    expect salon.rating_form(id).sheet.marks == marks_of("???????")
    expect not is_told_on_saving(tab)
    expect salon.rating_form(id).sheet.marks == marks_of("3535535")
  })
}

test "she's told of a correction first, even if another senior has saved since" {
  play(() => {
    salon = open_salon()
    id = salon.log(head: "asassas")
    tab = salon.grace.open_tab("/jobs/{id}/rate")
    mark(tab, "353????")
    _ = salon.ama.send(salon.correction(id, "sasaasa"))
    _ = salon.owner.send(salon.rating(id, "???5535"))
    wait(3s)
    expect is_told_on_saving(tab)

    // The second press only shows what the owner has saved.
    expect not is_told_on_saving(tab) and not is_told_on_saving(tab)
    expect salon.rating_form(id).sheet.marks == marks_of("3535535")
  })
}

// ## What she keeps

test "a senior whose marked section is corrected to unbraided is told once, and then saves" {
  play(() => {
    salon = open_salon()
    id = salon.log()
    tab = salon.grace.open_tab("/jobs/{id}/rate")
    mark(tab, "4434455")
    tab.type("Client came back on", "2027-02-27")
    tab.type("Advice for the apprentice", "Smaller partings.")
    _ = salon.ama.send(salon.correction(id, "aa-ssss"))
    wait(3s)
    tab.click("Save rating")
    expect tells_of_a_correction(tab)

    tab.click("Save rating")
    expect tab.is_visible("Ama's braids held as well as Grace's")
    expect tab.texts(css(".outcome dl > div")) == ["Ama's worst 4 Secure", "Grace's worst 4 Secure"]
    expect tab.texts(css(".tag")) == ["4", "4", "4", "4", "5", "5"]
    saved = salon.rating_form(id).sheet
    expect saved.returned_on == day("2027-02-27") and saved.advice == "Smaller partings."
  })
}

// She has marked every section of "aaasss-" but the crown. Each case has the corrections in turn,
// and the marks that she should be left with.
test "whatever is corrected under a sheet, she keeps all that still applies and can save it" {
  set_time_limit(2m)
  (absence, is_already_saving) =
    each((Absence.idle, false), (Absence.idle, true), (Absence.on_another_screen, false))
  (heads, kept) = each(
    ("aa-sss-", "12-?45-"),
    ("aaa-ss-", "123-45-"),
    ("aaassss", "123?45?"),
    ("-aass-s", "-23?4-?"),
    ("sssaaa-", "123?45-"),
    ("---a--s", "---?--?"),
    ("aa-sss- aaasss-", "12??45-"),
  )

  play(() => {
    salon = open_salon()
    id = salon.log(head: "aaasss-")
    tab = salon.grace.open_tab("/jobs/{id}/rate")
    mark(tab, "123?45-")
    tab.type("Client came back on", "2027-02-27")
    tab.type("Advice for the apprentice", "Smaller partings.")
    wait(2s)

    // A section that's only unbraided for a moment has to be seen like that, to lose its mark.
    corrections = heads.words().list()
    for head in corrections[..corrections.size - 1] {
      _ = salon.ama.send(salon.correction(id, head))
      wait(3s)
      tab.click("Save rating")
      expect tells_of_a_correction(tab)
      wait(1s)
    }

    head = corrections[corrections.size - 1]
    correction = salon.correction(id, head)
    if is_already_saving {
      tab.set_network(:late_request(1500ms))
      tab.click("Save rating")
    }

    absence.begin(tab)
    _ = salon.ama.send(correction)
    if absence is :idle { wait(3s) }
    _ = absence.end(tab, salon.grace, "/jobs/{id}/rate")
    if not is_already_saving { tab.click("Save rating") }
    expect tells_of_a_correction(tab)

    holds = marks_of(kept).filter_map(it => "{try it.hold}")
    expect tab.texts(css(".choice-row > span"))
      == braided_zones(sections_of(head)).map(zone => "{zone.label}")
    expect tab.texts(css(".tag")) == holds

    wait(1s)
    tab.click("Save rating")
    if holds.is_empty() {
      expect tab.is_visible("Rate at least one section.")
    } else {
      expect tab.address() == "/jobs/{id}" and tab.texts(css(".tag")) == holds
      saved = salon.rating_form(id).sheet
      expect saved.returned_on == day("2027-02-27") and saved.advice == "Smaller partings."
    }
  })
}
