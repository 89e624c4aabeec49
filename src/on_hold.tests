// These read back a sign-off that a later rating puts on hold.
import test_tabs { BrowserTab, css }
import server/scenarios { becomes_true }
import ./main { play }
import ./salon { open_salon }
import ./screens { badges, changed_meanwhile, decisions_listed, open_confirmation }

with scenarios, test_tabs

fn faults(tab: BrowserTab) -> List<Text> { tab.texts(css(".faults li")) }

test "a shortfall among its jobs holds a sign-off, until that rating is withdrawn" {
  play(() => {
    salon = open_salon()
    _ = salon.sign_ama_off()
    fourth = salon.log(on: "2027-02-02")
    salon.rate(fourth, "3444444")
    tab = salon.ama.open_tab("/")
    expect badges(tab) == ["On the way", "On hold"]
    expect faults(tab) == ["Job 4 fell short."]
    expect tab.attribute(css(".faults a"), "href") == "/jobs/{fourth}"

    salon.withdraw(fourth)
    expect becomes_true(5s, () => badges(tab) == ["Lasts as well", "Signed off"])
    expect faults(tab).is_empty()
    expect decisions_listed(tab) == ["Sign-off by Grace, on jobs 1, 2 and 3"]
  })
}

test "an earlier shortfall, a too-worn head and another style's shortfall bring no hold" {
  play(() => {
    salon = open_salon()
    _ = salon.sign_ama_off()
    salon.rate(salon.log(on: "2027-01-31"), "3444444")
    salon.rate(salon.log(on: "2027-02-02"), "1111111")
    salon.rate(salon.log("Cornrows", "2027-02-02"), "3444444")
    expect badges(salon.ama.open_tab("/")) == ["Lasts as well", "Signed off", "Needs practice"]
  })
}

test "good jobs after a shortfall leave the hold, until she's signed off afresh on them" {
  play(() => {
    salon = open_salon()
    _ = salon.sign_ama_off()
    salon.rate(salon.log(on: "2027-02-10"), "3444444")
    expect salon.grace.send(salon.signing_off(salon.ama_id)) fails e
      and e.message == "She isn't ready in this style."

    for i, head in ["aasssss", "ssasass", "sssasaa"] {
      _ = salon.good_job(salon.ama, "2027-02-{11 + i}", head)
    }

    expect badges(salon.ama.open_tab("/")) == ["Lasts as well", "On hold"]
    tab = open_confirmation(salon.owner, salon.ama_id)
    expect tab.texts(css(".run a")) == ["Job 5", "Job 6", "Job 7"]
    tab.click("Confirm sign-off")
    expect badges(tab) == ["Lasts as well", "Signed off"]
    expect decisions_listed(tab)
      == ["Sign-off by Grace, on jobs 1, 2 and 3", "Sign-off by Salon owner, on jobs 5, 6 and 7"]
  })
}

test "a withdrawn job holds a sign-off, and a job that's rated meanwhile stops the fresh one" {
  play(() => {
    salon = open_salon()
    third = salon.sign_ama_off()[2]
    _ = salon.good_job(salon.ama, "2027-02-10", "sssasaa")
    salon.withdraw(third)
    hers = salon.ama.open_tab("/")
    expect badges(hers) == ["Lasts as well", "On hold"]
    expect faults(hers) == ["Job 3 no longer counts, and the sign-off's other jobs aren't enough."]

    tab = open_confirmation(salon.grace, salon.ama_id)
    expect tab.texts(css(".run a")) == ["Job 1", "Job 2", "Job 4"]
    tab.type("Note", "Back on form.")
    _ = salon.good_job(salon.ama, "2027-02-11", "aasssss")
    expect becomes_true(5s, () => tab.count(css(".run a")) == 4)
    tab.click("Confirm sign-off")
    expect tab.is_visible(changed_meanwhile)
    expect salon.card(salon.ama_id).history.size == 1

    // She has now seen the new run, and her note is still there.
    tab.click("Confirm sign-off")
    expect decisions_listed(tab)[1] == "Sign-off by Grace, on jobs 1, 2, 4 and 5 Back on form."
  })
}

test "lowering a section's rating holds a sign-off, and mending it lifts the hold" {
  play(() => {
    salon = open_salon()
    third = salon.sign_ama_off()[2]
    salon.rate(third, "2442444")
    tab = salon.ama.open_tab("/")
    expect badges(tab) == ["Lasts as well", "On hold"]
    expect faults(tab) == ["Job 3 no longer shows: crown."]
    salon.rate(third, "3443444")
    expect becomes_true(5s, () => badges(tab) == ["Lasts as well", "Signed off"])
  })
}
