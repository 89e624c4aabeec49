import calls { Edit }
import test_tabs { BrowserTab, css }
import server/scenarios
import ./account
import ./jobs
import ./main { play }
import ./people { id_of, invited }
import ./salon { open_salon }

with scenarios, test_tabs

fn listed(tab: BrowserTab) -> List<Text> { tab.texts(css(".row-link")) }

test "a senior finds any job, and an apprentice only her own" {
  play(() => {
    (salon, (bisi, _)) = (open_salon(), invited("Bisi"))
    expect bisi.open_tab("/jobs").is_visible("No jobs have been logged yet.")
    salon.rate(salon.log("Cornrows", on: "2027-02-10"), "4553555")
    salon.rate(salon.log("Box braids", on: "2027-01-05"), "1552555")
    _ = bisi.send(Server.jobs.log(salon.details("Cornrows", on: "2027-02-01")))

    tab = salon.grace.open_tab("/jobs")
    expect tab.texts(css("tbody tr")) == [
      "Job 1 Cornrows Ama 4 vs 3 Held as well Feb 10, 2027 Grace",
      "Job 3 Cornrows Bisi Waiting for return Feb 1, 2027 Grace",
      "Job 2 Box braids Ama 1 vs 2 Fell short, rough wear Jan 5, 2027 Grace",
    ]
    tab.visit("/jobs?search=corn+ama")
    expect listed(tab) == ["Job 1"]
    tab.visit("/jobs?filter=status:waiting,status:fell_short")
    expect listed(tab) == ["Job 3", "Job 2"]
    tab.visit("/jobs?filter=style:Cornrows&sort=-job")
    expect listed(tab) == ["Job 3", "Job 1"]
    tab.visit("/jobs?sort=apprentice")
    expect listed(tab) == ["Job 2", "Job 1", "Job 3"]
    tab.visit("/jobs?sort=status")
    expect listed(tab) == ["Job 3", "Job 1", "Job 2"]

    expect listed(salon.ama.open_tab("/jobs")) == ["Job 1", "Job 2"]
    expect listed(bisi.open_tab("/jobs?search=ama")).is_empty()
  })
}

test "the second page starts where the first one ends" {
  play(() => {
    salon = open_salon()
    for _ in 0..27 { _ = salon.log() }
    expect listed(salon.grace.open_tab("/jobs")).last() == "Job 3"
    expect listed(salon.grace.open_tab("/jobs?page=2")) == ["Job 2", "Job 1"]
  })
}

test "a job is found by the name that the table gives it" {
  play(() => {
    salon = open_salon()
    for _ in 0..2 { _ = salon.log() }
    expect listed(salon.grace.open_tab("/jobs?search=Job+2")) == ["Job 2"]
  })
}

// The owner is called Jo, so that a search which took "Job" to be in every row would find too many.
test "a row is found by any two of its job, style, apprentice and senior, as they're shown" {
  play(() => {
    (salon, (bisi, _)) = (open_salon(), invited("Bisi"))
    _ = salon.owner.send(Server.account.rename(Edit.of("Salon owner", "Jo")))
    _ = salon.log("Box braids")
    details = jobs.Details { ..salon.details("Cornrows"), senior_id: id_of(salon.owner, "owner") }
    id = bisi.send(Server.jobs.log(details))

    cells = salon.grace.open_tab("/jobs").texts(css("tbody tr:first-child > *"))
    shown = [0, 1, 2, 6].map(column => cells[column])
    expect shown == ["Job 2", "Cornrows", "Bisi", "Jo"]
    for one in shown {
      for other in shown {
        found = salon.grace.send(Server.job_list.find(Query { search: "{one} {other}" }))
        expect found.rows.map(job => job.id) == [id]
      }
    }
  })
}

test "the table shows the jobs that are too worn or too soon, and filters by each" {
  play(() => {
    salon = open_salon()
    salon.rate(salon.log(on: "2027-02-01"), "1111555")
    salon.rate(salon.log(on: "2027-02-23"), "5555555")
    salon.rate(salon.log(on: "2027-02-22"), "5555555")

    tab = salon.grace.open_tab("/jobs?filter=status:too_worn")
    expect tab.texts(css("tbody tr"))
      == ["Job 1 Box braids Ama Too worn to judge Feb 1, 2027 Grace"]
    tab.visit("/jobs?filter=status:too_soon")
    expect tab.texts(css("tbody tr"))
      == ["Job 2 Box braids Ama Too soon to tell Feb 23, 2027 Grace"]
  })
}
