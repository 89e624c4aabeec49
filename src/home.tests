import test_tabs { css }
import server/scenarios
import ./main { play }
import ./people { invited }
import ./salon { open_salon }

with scenarios, test_tabs

test "a senior sees the jobs to finish, and those that are waiting, oldest first" {
  play(() => {
    salon = open_salon()
    expect salon.grace.open_tab("/").is_visible("Waiting for a return (0)")
    for day in ["2027-02-20", "2027-01-10", "2026-12-02"] { _ = salon.log(on: day) }
    salon.rate(salon.log("Cornrows"), "555????")
    salon.rate(salon.log(), "5555555")

    tab = salon.grace.open_tab("/")
    expect tab.texts(css(".part-rated li"))
      == ["Job 4 · Cornrows Ama with Grace, Feb 1, 2027 Finish"]
    expect tab.is_visible("Waiting for a return (2)")
    expect tab.texts(css(".waiting li div a")) == ["Job 2 · Box braids", "Job 1 · Box braids"]
    tab.click("Rate job 2")
    expect tab.is_visible("How has job 2 held?")
  })
}

test "a senior finds a job by its number and rates it, and the apprentice sees how it went" {
  play(() => {
    salon = open_salon()
    id = salon.log(head: "as-----")
    tab = salon.grace.open_tab("/")
    tab.type("Job number", "9")
    tab.click("Find job")
    expect tab.is_visible("There's no job 9.")
    tab.type("Job number", "1")
    tab.click("Find job")
    tab.click("Front left: 4 Secure")
    tab.click("Front right: 4 Secure")
    tab.click("Save rating")
    expect tab.is_visible("Ama's braids held as well as Grace's")

    tab.click("Returns")
    tab.type("Job number", "1")
    tab.click("Find job")
    expect tab.address() == "/jobs/{id}"

    hers = salon.ama.open_tab("/")
    expect hers.is_visible("Your progress") and hers.is_visible("1 in a row, and 2 to go.")
  })
}

test "an apprentice can't look up another's job" {
  play(() => {
    _ = open_salon().log()
    expect invited("Bisi").0.send(Server.home.look_up(1)) fails e
      and e.message == "There's no job 1."
  })
}

test "a long wait list is counted in full, and leads to the rest" {
  play(() => {
    salon = open_salon()
    for _ in 0..21 { _ = salon.log() }
    salon.rate(salon.log(), "5555555")
    tab = salon.grace.open_tab("/")
    expect tab.is_visible("Waiting for a return (21)") and tab.count(css(".waiting li")) == 20
    tab.click("See them all")
    expect tab.count(css(".row-link")) == 21
  })
}

test "a too-soon job waits for a return until 12 weeks after its braiding, and a worn one doesn't" {
  play(() => {
    salon = open_salon()
    salon.rate(salon.log(on: "2026-12-06"), "5555555", on: "2026-12-08")
    salon.rate(salon.log(on: "2026-12-07"), "5555555", on: "2026-12-08")
    salon.rate(salon.log(on: "2027-02-27"), "1111555")
    for _ in 0..20 { _ = salon.log() }

    tab = salon.grace.open_tab("/")
    expect tab.is_visible("Waiting for a return (21)")
    expect tab.texts(css(".waiting li div a"))[..2] == ["Job 2 · Box braids", "Job 4 · Box braids"]
    tab.click("See them all")
    expect tab.is_visible("Job 2") and not tab.is_visible("Job 3")
    expect [1, 2, 3].map(number => salon.grace.send(Server.home.look_up(number)).is_to_rate)
      == [true, true, false]
    expect not salon.ama.send(Server.home.look_up(2)).is_to_rate
  })
}
