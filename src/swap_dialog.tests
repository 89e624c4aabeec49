// These swap a rating from its job's screen, and read back what follows.
import test_tabs { BrowserTab, css }
import server/scenarios { TestClient, becomes_true, kill, start, wait }
import ./main { play }
import ./salon { open_salon }
import ./screens { badges }
import ./swap { lapsed, left_sided_job, no_change, stale }
import ./people

with scenarios, test_tabs

fn open_swap(senior: TestClient, id: Str) -> BrowserTab {
  tab = senior.open_tab("/jobs/{id}")
  tab.click("Swap left and right")
  tab
}

fn swap_on(tab: BrowserTab) {
  tab.click("Swap left and right")
  tab.click("Confirm swap")
}

// The marks that are drawn on the heads inside `part`.
fn drawn(tab: BrowserTab, part: Str = ".beside-head") -> Text {
  tab.texts(css("{part} .tag")).join("")
}

fn worsts(tab: BrowserTab) -> List<Text> { tab.texts(css(".outcome .score")) }

test "a swap turns a mirrored shortfall into a pass, and a second one turns it back" {
  play(() => {
    salon = open_salon()
    id = left_sided_job(salon)
    (tab, hers) = (salon.owner.open_tab("/jobs/{id}"), salon.ama.open_tab("/"))
    expect tab.is_visible("Ama's braids fell short of Grace's") and worsts(tab) == ["3", "4"]
    expect badges(hers) == ["Needs practice"]
    expect hers.texts(css(".weak-spots li")) == ["Front left 1 of 1", "Left side 1 of 1"]

    swap_on(tab)
    expect tab.count(css("dialog")) == 0
    expect drawn(tab) == "5344354" and tab.is_visible("Smaller parts.")
    expect tab.is_visible("Braided Feb 1, 2027, and seen again after 3 weeks")
    expect tab.is_visible("Ama's braids held as well as Grace's") and worsts(tab) == ["4", "3"]
    expect becomes_true(5s, () => badges(hers) == ["On the way"])
    expect hers.texts(css(".weak-spots li")) == ["No section has fallen short."]

    kill()
    start([])
    tab.reload()
    expect tab.texts(css(".history li > div")) == [
      "Ama logged the job",
      "Grace saved a rating Front left 3, Front right 5, Left side 3, Crown 4, Right side 4, Left nape 4, Right nape 5",
      "Salon owner saved a rating Front left 5, Front right 3, Left side 4, Crown 4, Right side 3, Left nape 5, Right nape 4",
    ]

    swap_on(tab)
    expect drawn(tab) == "3534445" and tab.is_visible("Ama's braids fell short of Grace's")
    expect salon.saved_holds(id) == ["3534445", "5344354", "3534445"]
  })
}

test "the swap shows both sets of marks, and canceling saves nothing" {
  uses_escape = each(false, true)
  play(() => {
    salon = open_salon()
    id = left_sided_job(salon)
    tab = open_swap(salon.grace, id)
    expect tab.texts(css("dialog h3")) == ["Now", "After the swap"]
    expect drawn(tab, "dialog") == "3534445" + "5344354"
    expect tab.texts(css("dialog li")) == [
      "Front left 3 → 5",
      "Front right 5 → 3",
      "Left side 3 → 4",
      "Crown 4 → 4",
      "Right side 4 → 3",
      "Left nape 4 → 5",
      "Right nape 5 → 4",
    ]
    if uses_escape { tab.press("escape") } else { tab.click("Cancel") }
    expect tab.count(css("dialog")) == 0 and salon.saved_holds(id) == ["3534445"]
  })
}

test "of two seniors who confirm the same swap, the second is told, however often she presses" {
  delay = each(0s, 5s)
  play(() => {
    salon = open_salon()
    id = left_sided_job(salon)
    (first, second) = (open_swap(salon.grace, id), open_swap(salon.owner, id))
    first.click("Confirm swap")
    wait(delay)
    for _ in 0..2 {
      second.click("Confirm swap")
      expect second.is_visible(stale)
    }

    expect salon.saved_holds(id) == ["3534445", "5344354"]
    second.click("Cancel")
    second.click("Swap left and right")
    expect drawn(second, "dialog") == "5344354" + "3534445"
  })
}

test "a swap whose reply is lost is saved once" {
  play(() => {
    salon = open_salon()
    id = left_sided_job(salon)
    tab = open_swap(salon.grace, id)
    tab.set_network(:lost_reply(1))
    tab.click("Confirm swap")
    expect becomes_true(1m, () => tab.count(css("dialog")) == 0)
    expect drawn(tab) == "5344354" and salon.saved_holds(id) == ["3534445", "5344354"]
  })
}

test "a senior is told if the rating is withdrawn while her swap is open" {
  play(() => {
    salon = open_salon()
    id = left_sided_job(salon)
    tab = open_swap(salon.owner, id)
    salon.withdraw(id)
    wait(5s)
    tab.click("Confirm swap")
    expect tab.is_visible(stale) and salon.saved_holds(id) == ["3534445"]
  })
}

test "a senior is told why a swap can't be made" {
  (holds, delay, reason) = each(("4435322", 0s, no_change), ("3??4???", 25h, lapsed))
  play(() => {
    salon = open_salon()
    id = left_sided_job(salon, holds)
    wait(delay)
    tab = open_swap(salon.grace, id)
    expect tab.is_visible(reason) and not tab.is_visible("Confirm swap")
    expect salon.saved_holds(id) == [holds]
  })
}

test "a partly rated job is swapped with its gaps, and is still partly rated" {
  play(() => {
    salon = open_salon()
    id = left_sided_job(salon, "3??4???")
    wait(1m)
    tab = open_swap(salon.grace, id)
    expect tab.texts(css("dialog li"))[..2]
      == ["Front left 3 → not rated", "Front right not rated → 3"]
    tab.click("Confirm swap")
    expect tab.is_visible("Partly rated") and salon.saved_holds(id) == ["3??4???", "?3?4???"]
  })
}

test "no swap is offered without a rating, or to the job's apprentice, even once she's promoted" {
  play(() => {
    salon = open_salon()
    (unrated, withdrawn, rated) = (salon.log(), left_sided_job(salon), left_sided_job(salon))
    salon.withdraw(withdrawn)
    expect offers_swap(salon.grace, rated)
    expect not offers_swap(salon.grace, unrated) and not offers_swap(salon.grace, withdrawn)
    expect not offers_swap(salon.ama, rated)
    salon.owner.send(Server.people.set_role(salon.ama_id, :senior))
    expect not offers_swap(salon.ama, rated)
  })
}

fn offers_swap(viewer: TestClient, id: Str) -> Bool {
  tab = viewer.open_tab("/jobs/{id}")
  expect tab.is_visible("History")
  tab.is_visible("Swap left and right")
}

test "a swap puts a sign-off on hold, and swapping back lifts the hold" {
  play(() => {
    salon = open_salon()
    _ = salon.sign_ama_off()
    fourth = salon.log(on: "2027-02-10", head: "asassas")
    salon.rate(fourth, "5344354")
    (tab, hers) = (salon.grace.open_tab("/jobs/{fourth}"), salon.ama.open_tab("/"))
    expect badges(hers) == ["Lasts as well", "Signed off"]
    swap_on(tab)
    expect becomes_true(5s, () => badges(hers) == ["Needs practice", "On hold"])
    expect hers.texts(css(".faults li")) == ["Job 4 fell short."]
    swap_on(tab)
    expect becomes_true(5s, () => badges(hers) == ["Lasts as well", "Signed off"])
  })
}
