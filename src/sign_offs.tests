import tasks
import test_tabs { css }
import server/scenarios { anonymous, becomes_true, kill, start }
import ./main { play }
import ./people { invited }
import ./salon { Salon, open_salon }
import ./screens { badges, changed_meanwhile, open_confirmation }

with scenarios, test_tabs

// The server says this of a change that the page hasn't heard of.
const stale = "Her run or her sign-off has changed since you saw them, so nothing was saved."

test "of two seniors with the confirmation open, the first signs her off and the second is told" {
  play(() => {
    salon = open_salon()
    ids = salon.three_jobs(salon.ama)
    hers = salon.ama.open_tab(each("/", "/apprentices/{salon.ama_id}"))
    expect badges(hers) == ["Lasts as well", "Ready to sign off"]
    expect not hers.is_visible("Sign off in Box braids")

    first = open_confirmation(salon.grace, salon.ama_id)
    second = open_confirmation(salon.owner, salon.ama_id)
    expect first.texts(css(".run li > div")) == [
      "Job 1 Feb 1, 2027, with Grace. Shows front left, front right.",
      "Job 2 Feb 3, 2027, with Grace. Shows left side, right side.",
      "Job 3 Feb 5, 2027, with Grace. Shows crown, left nape, right nape.",
    ]
    first.type("Note", "Neat and even.")
    first.click("Confirm sign-off")
    expect badges(first) == ["Lasts as well", "Signed off"]
    expect not first.is_visible("Sign off in Box braids")
    expect becomes_true(5s, () => second.is_visible("She's already signed off in this style."))
    second.click("Confirm sign-off")
    expect second.is_visible(changed_meanwhile)
    second.click("Confirm sign-off")

    kill()
    start([])
    hers.reload()
    expect badges(hers) == ["Lasts as well", "Signed off"]
    expect hers.texts(css(".decisions li"))
      == ["Sign-off by Grace, on jobs 1, 2 and 3 Neat and even. Mar 1, 2027, 9:00 AM"]
    expect hers.attribute("Job 3", "href") == "/jobs/{ids[2]}"
  })
}

test "no apprentice signs anyone off, and nor does a promoted one sign herself off" {
  play(() => {
    (salon, (bisi, _)) = (open_salon(), invited("Bisi"))
    _ = salon.three_jobs(salon.ama)
    call = salon.signing_off(salon.ama_id)
    expect salon.ama.send(call) fails e and e.kind is :forbidden
    expect bisi.send(call) fails e and e.kind is :forbidden
    expect anonymous().send(call) fails e and e.kind is :signed_out
    salon.owner.send(Server.people.set_role(salon.ama_id, each(:senior, :owner)))
    expect salon.ama.send(call) fails e and e.kind is :forbidden
    expect salon.card(salon.ama_id).history.is_empty()
  })
}

test "of two seniors who confirm at once, one signs her off" {
  play(() => {
    salon = open_salon()
    _ = salon.three_jobs(salon.ama)
    (seniors, call) = ([copy salon.grace, copy salon.owner], salon.signing_off(salon.ama_id))
    replies = simulate(only: [], () => tasks.map_index(2, i => seniors[i].post_call(call)))
    expect replies.count(reply => reply.status() == 200) == 1
    winner = if replies[0].status() == 200 { "Grace" } else { "Salon owner" }
    expect salon.card(salon.ama_id).history.map(entry => entry.who) == [winner]
  })
}

test "a confirmation is stale once its run has changed, though she's still ready" {
  play(() => {
    salon = open_salon()
    ids = salon.three_jobs(salon.ama)
    spare = salon.good_job(salon.ama, "2027-02-10", "sssasaa")
    call = salon.signing_off(salon.ama_id)
    match each("added", "withdrawn", "replaced", "rated again") {
      "added" => _ = salon.good_job(salon.ama, "2027-01-10", "sssasaa")
      "withdrawn" => salon.withdraw(spare)
      "replaced" => {
        salon.withdraw(spare)
        _ = salon.good_job(salon.ama, "2027-02-10", "sssasaa")
      }
      else => salon.rate(ids[0], "3434444")
    }

    expect salon.grace.send(call) fails e and e.message == stale
    expect salon.card(salon.ama_id).label == :ready
  })
}

test "a job that stays outside the run doesn't make a confirmation stale" {
  play(() => {
    salon = open_salon()
    _ = salon.three_jobs(salon.ama)
    call = salon.signing_off(salon.ama_id)
    salon.rate(salon.log(on: "2027-01-31"), "3444444")
    salon.rate(salon.log(on: "2027-02-28"), "4444444")
    salon.rate(salon.log("Cornrows", "2027-02-10"), "3444444")
    salon.grace.send(call)
    expect salon.card(salon.ama_id).label == :signed_off
  })
}

test "a note of over 500 characters is refused, and a lost reply signs her off once" {
  play(() => {
    salon = open_salon()
    _ = salon.three_jobs(salon.ama)
    tab = open_confirmation(salon.grace, salon.ama_id)
    tab.type("Note", "é".repeat(501))
    tab.click("Confirm sign-off")
    expect tab.is_visible("Keep this to 500 characters.")

    tab.type("Note", "é".repeat(500))
    tab.set_network(:lost_reply(1))
    tab.click("Confirm sign-off")
    expect becomes_true(1m, () => badges(tab) == ["Lasts as well", "Signed off"])
    expect salon.card(salon.ama_id).history.size == 1
  })
}
