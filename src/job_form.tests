// These log and correct jobs through the page.
import test_tabs { BrowserTab, css }
import server/scenarios { becomes_true, wait }
import ./main { play }
import ./salon { Salon, open_salon }
import ./screens { tones }
import ./job_report
import ./people

with scenarios, test_tabs

fn begin_a_job(salon: Salon) -> BrowserTab {
  tab = salon.ama.open_tab("/log")
  tab.type("Style", "Cornrows")
  tab.type("Senior braider", "Grace")
  tab
}

test "an apprentice logs a job by a usual split, the head and the list" {
  play(() => {
    tab = begin_a_job(open_salon())
    expect tab.value("Braided on") == "2027-03-01"
    tab.type("Job number", "412")
    tab.click("The right")
    expect tones(tab) == "senior apprentice senior senior apprentice senior apprentice"
    tab.click("The back")
    expect tones(tab) == "senior senior senior senior senior apprentice apprentice"
    tab.click("The left")
    expect tones(tab) == "apprentice senior apprentice senior senior apprentice senior"
    tab.click(css("[data-zone=crown]"))
    tab.click("Right nape: Apprentice")
    tab.type("Notes", "Fine hair")
    tab.click("Save job")

    expect tab.is_visible("Job 412 · Cornrows") and tab.is_visible("Fine hair")
    expect tones(tab) == "apprentice senior apprentice bare senior apprentice apprentice"
  })
}

test "a mistake is explained, and what was entered stays" {
  play(() => {
    salon = open_salon()
    (_, tab) = (salon.log(), begin_a_job(salon))
    tab.click("Crown: Apprentice")
    tab.click("Save job")
    expect tab.has_text(css("form"), "Give each braider at least one section")

    tab.click("Left nape: Senior")
    tab.type("Job number", "1")
    tab.click("Save job")
    expect tab.is_visible("Another job already has that number.")

    tab.type("Job number", "")
    tab.type("Braided on", "2027-04-01")
    tab.click("Save job")
    expect tab.is_visible("That day hasn't come yet.") and tab.is_checked("Crown: Apprentice")
  })
}

test "a job is logged once, whatever the network does" {
  play(() => {
    salon = open_salon()
    tab = begin_a_job(salon)
    tab.click("The back")
    tab.set_network(each(:lost_request(1), :lost_reply(1), :repeat(5s)))
    tab.click("Save job")
    wait(45s)
    expect tab.is_visible("Job 1 · Cornrows")
    expect salon.rating_form(salon.log()).job.details.number == 2
  })
}

test "a job keeps a senior who has left, though a new one can't have her" {
  play(() => {
    salon = open_salon()
    id = salon.log()
    salon.owner.send(Server.people.set_disabled(salon.grace_id, true))
    expect salon.ama.send(Server.job_form.for_new_job()).seniors.map(it => it.name)
      == ["Salon owner"]

    tab = salon.ama.open_tab("/jobs/{id}")
    expect not tab.is_visible("Remove")
    tab.click("Correct")
    tab.click("The front")
    tab.click("Save job")
    expect tones(tab) == "apprentice apprentice senior senior senior senior senior"
    expect tab.is_visible("Ama last corrected the job") and tab.is_visible("Grace senior")
  })
}

test "an apprentice is told to ask a senior for a late change of style, and the senior can make it" {
  play(() => {
    salon = open_salon()
    id = salon.log("Box braids")
    wait(25h)
    ama = salon.ama.open_tab("/jobs/{id}/correct")
    ama.type("Style", "Cornrows")
    ama.click("Save job")
    expect ama.has_text(css("form"), "ask a senior braider to change its number, style or day")

    grace = salon.grace.open_tab("/jobs/{id}/correct")
    grace.type("Style", "Cornrows")
    grace.click("Save job")
    expect grace.is_visible("Job 1 · Cornrows")
  })
}

test "a correction that a rating overtakes is refused, and isn't offered again" {
  play(() => {
    salon = open_salon()
    id = salon.log()
    tab = salon.ama.open_tab("/jobs/{id}/correct")
    tab.click("The back")
    tab.set_network(:late_request(2s))
    tab.click("Save job")
    salon.rate(id, "1115555")
    refusal = "This job has been rated, so who braided what is fixed."
    expect becomes_true(10s, () => tab.has_text(css("body"), refusal))
    wait(10s)

    job = salon.ama.open_tab("/jobs/{id}")
    expect job.is_visible("Ama's braids fell short of Grace's") and not job.is_visible("Correct")
  })
}

test "a senior removes a job that was logged by mistake" {
  play(() => {
    salon = open_salon()
    id = salon.log()
    tab = salon.grace.open_tab("/jobs/{id}")
    tab.click("Remove")
    tab.click("Remove job")
    expect tab.address() == "/" and tab.is_visible("Job 1 has been removed.")
    expect salon.ama.send(Server.job_report.get(id)) fails e and e.kind is :not_found
  })
}

test "removing a job is stopped once by a correction, even one that was undone" {
  play(() => {
    salon = open_salon()
    id = salon.log()
    tab = salon.grace.open_tab("/jobs/{id}")
    tab.click("Remove")
    for head in ["sssaaaa", "aaassss"] { _ = salon.ama.send(salon.correction(id, head)) }
    wait(3s)
    tab.click("Remove job")
    expect tab.has_text(css("body"), "this has changed since you")
    expect salon.ama.send(Server.job_report.get(id)).job.id == id

    tab.click("Remove")
    tab.click("Remove job")
    expect salon.ama.send(Server.job_report.get(id)) fails e and e.kind is :not_found
  })
}
