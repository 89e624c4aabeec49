import calls
import tasks
import test_tabs { css }
import server/scenarios { becomes_true, wait }
import ./main { play }
import ./people { invited }
import ./salon { open_salon }
import ./home
import ./screens { badges, changed_meanwhile, decisions_listed }

with scenarios, test_tabs

test "taking back needs a reason, and she's then not ready until she has a later job" {
  play(() => {
    salon = open_salon()
    _ = salon.sign_ama_off()
    tab = salon.grace.open_tab("/apprentices/{salon.ama_id}")
    tab.click("Take back Box braids")
    for refused in ["   ", "x".repeat(501)] {
      tab.type("Reason", refused)
      tab.click("Take it back")
      expect tab.is_visible("Give a reason of up to 500 characters.")
    }

    tab.type("Reason", "Too tight at the temples.")
    tab.click("Take it back")
    expect badges(tab) == ["Lasts as well"]
    expect tab.texts(css(".decisions li"))[1]
      == "Taken back by Grace Too tight at the temples. Mar 1, 2027, 9:00 AM"
    expect tab.count(css(".style-card :is(button, .button)")) == 0
    tab.close()

    wait(24h * 8)
    salon.rate(salon.log(on: "2027-03-01"), "4444444", on: "2027-03-09")
    hers = salon.ama.open_tab("/")
    expect hers.texts(css(".style-card header, .needs-job")) == [
      "Box braids Lasts as well",
      "Needs a job braided after Mar 1, 2027, when a sign-off was taken back.",
    ]
    expect salon.grace.send(salon.signing_off(salon.ama_id)) fails e
      and e.message == "She isn't ready in this style."

    salon.rate(salon.log(on: "2027-03-02"), "4444444", on: "2027-03-09")
    expect becomes_true(5s, () => badges(hers) == ["Lasts as well", "Ready to sign off"])
    expect hers.count(css(".needs-job")) == 0
  })
}

test "the server refuses a blank reason, whatever the page does" {
  play(() => {
    salon = open_salon()
    _ = salon.sign_ama_off()
    seen = `{"apprentice_id": "WHO", "style_id": "STYLE", "decided": 1}`
      .replace("WHO", salon.ama_id)
      .replace("STYLE", salon.style_id("Box braids"))
    for (reason, status) in [("   ", 400), (`\n\u00a0`, 400), ("Too slow", 200)] {
      body = "\{\"seen\": {seen}, \"reason\": \"{reason}\"}"
      expect salon.grace.post("/_calls/sign_offs/take_back", body).status() == status
    }
  })
}

test "a sign-off that's on hold can be taken back, once and for good" {
  play(() => {
    salon = open_salon()
    _ = salon.three_jobs(salon.ama)
    expect salon.grace.send(salon.taking_back(salon.ama_id)) fails e
      and e.message == "She has no sign-off to take back."
    salon.grace.send(salon.signing_off(salon.ama_id))
    salon.rate(salon.log(on: "2027-02-10"), "3444444")
    salon.owner.send(salon.taking_back(salon.ama_id))
    expect salon.grace.send(salon.taking_back(salon.ama_id)) fails e
      and e.message == "She has no sign-off to take back."

    salon.withdraw(salon.ama.send(Server.home.look_up(4)).id)
    tab = salon.ama.open_tab("/")
    expect badges(tab) == ["Lasts as well"]
    expect decisions_listed(tab)
      == ["Sign-off by Grace, on jobs 1, 2 and 3", "Taken back by Salon owner Too slow"]
  })
}

test "a senior doesn't take back a fresh sign-off that she hasn't seen" {
  play(() => {
    salon = open_salon()
    third = salon.sign_ama_off()[2]
    _ = salon.good_job(salon.ama, "2027-02-10", "sssasaa")
    salon.withdraw(third)
    (tab, late) =
      (salon.grace.open_tab("/apprentices/{salon.ama_id}"), salon.taking_back(salon.ama_id))
    tab.click("Take back Box braids")
    tab.type("Reason", "It's on hold.")

    salon.owner.send(salon.signing_off(salon.ama_id))
    wait(5s)
    tab.click("Take it back")
    expect tab.is_visible(changed_meanwhile)
    expect salon.grace.send(late) fails e
      and e.message == "Her sign-off has changed since you saw it, so nothing was saved."
    expect salon.card(salon.ama_id).label == :signed_off
  })
}

test "of a taking back and a fresh sign-off that are sent at once, one is saved" {
  play(() => {
    salon = open_salon()
    third = salon.sign_ama_off()[2]
    _ = salon.good_job(salon.ama, "2027-02-10", "sssasaa")
    salon.withdraw(third)
    seniors = [copy salon.grace, copy salon.owner]
    sent = [salon.taking_back(salon.ama_id), salon.signing_off(salon.ama_id)]
    replies = simulate(only: [], () => tasks.map_index(2, i => seniors[i].post_call(sent[i])))
    expect replies.count(reply => reply.status() == 200) == 1
    card = salon.card(salon.ama_id)
    expect card.history.size == 2 and (card.label is none) == (replies[0].status() == 200)
  })
}

test "no apprentice takes back a sign-off, and nor does a promoted one take back her own" {
  play(() => {
    (salon, (bisi, _)) = (open_salon(), invited("Bisi"))
    _ = salon.sign_ama_off()
    call = salon.taking_back(salon.ama_id)
    for client in [copy salon.ama, bisi] {
      expect client.send(call) fails e and e.kind is :forbidden
    }

    salon.owner.send(Server.people.set_role(salon.ama_id, each(:senior, :owner)))
    expect salon.ama.send(call) fails e and e.kind is :forbidden
    hers = salon.ama.open_tab("/apprentices/{salon.ama_id}")
    expect decisions_listed(hers) == ["Sign-off by Grace, on jobs 1, 2 and 3"]
    expect not hers.is_visible("Take back Box braids")
    salon.grace.send(call)
  })
}
