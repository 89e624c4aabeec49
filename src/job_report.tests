// These read back what a job's screen shows.
import test_tabs { css }
import server/scenarios { becomes_true, kill, start }
import ./main { play }
import ./people { invited }
import ./salon { open_salon }
import ./screens { mark, tones }

with scenarios, test_tabs

test "a job shows each braider's sections, and compares their worst, even after a restart" {
  play(() => {
    salon = open_salon()
    id = salon.log(on: "2027-02-01", head: "as-assa")
    salon.rate(id, "53-5432", advice: "Anchor the nape more firmly.")
    kill()
    start([])

    tab = salon.ama.open_tab("/jobs/{id}")
    expect tab.is_visible("Job 1 · Box braids")
    expect tab.is_visible("Braided Feb 1, 2027, and seen again after 4 weeks")
    expect tab.is_visible("Ama's braids fell short of Grace's")
    expect tab.texts(css(".outcome dl > div"))
      == ["Ama's worst 2 Slipping", "Grace's worst 3 Loosening"]
    expect tab.texts(css(".by-apprentice li"))
      == ["Front left 5 Like new", "Crown 5 Like new", "Right nape Worst 2 Slipping"]
    expect tab.texts(css(".by-senior li"))
      == ["Front right Worst 3 Loosening", "Right side 4 Secure", "Left nape Worst 3 Loosening"]
    expect tones(tab) == "apprentice senior bare apprentice senior senior apprentice"
    expect tab.texts(css(".tag")) == ["5", "3", "5", "4", "3", "2"]
    expect tab.texts(css(".ringed")) == ["3", "3", "2"]
    expect tab.is_visible("Anchor the nape more firmly.")
  })
}

test "a job says how long it was worn in days, and in whole weeks from the second" {
  (braided_on, worn) = each(
    ("2027-03-01", "less than a day"),
    ("2027-02-28", "1 day"),
    ("2027-02-16", "13 days"),
    ("2027-02-15", "2 weeks"),
    ("2027-02-09", "2 weeks"),
  )

  play(() => {
    salon = open_salon()
    id = salon.log(on: braided_on)
    salon.rate(id, "4444444")
    subtitle = salon.ama.open_tab("/jobs/{id}").texts(css("main > header p"))
    expect subtitle.map(text => text.ends_with(", and seen again after {worn}")) == [true]
  })
}

test "an open screen follows a job from waiting to counted, and its history keeps each rating" {
  play(() => {
    salon = open_salon()
    id = salon.log()
    _ = salon.owner.send(salon.correction(id, "aas----"))
    tab = salon.ama.open_tab("/jobs/{id}")
    expect tab.is_visible("Waiting for the client to come back")

    salon.rate(id, "23?----")
    expect becomes_true(
      5s,
      () => tab.is_visible("With 1 section still to rate, this job doesn't count yet."),
    )
    expect tab.count(css(".outcome dl, .ringed")) == 0

    _ = salon.owner.send(salon.rating(id, "232----"))
    expect becomes_true(5s, () => tab.is_visible("Ama's braids held as well as Grace's"))
    expect tab.is_visible("This head had rough wear, which isn't held against her.")
    expect tab.texts(css(".history li > div")) == [
      "Ama logged the job",
      "Salon owner last corrected the job",
      "Grace saved a rating Front left 2, Front right 3",
      "Salon owner saved a rating Front left 2, Front right 3, Left side 2",
    ]
  })
}

test "a job is a no return after 12 weeks, and can still be rated" {
  play(() => {
    salon = open_salon()
    (twelve_weeks, a_day_more) = (salon.log(on: "2026-12-07"), salon.log(on: "2026-12-06"))
    expect salon.ama.send(Server.job_report.get(twelve_weeks)).summary.status is :waiting
    tab = salon.ama.open_tab("/jobs/{a_day_more}")
    expect tab.is_visible("It's been over 12 weeks. This job is neither a pass nor a failure.")
    salon.rate(a_day_more, "3333333")
    expect becomes_true(5s, () => tab.is_visible("Ama's braids held as well as Grace's"))
  })
}

test "another apprentice can't open a job" {
  play(() => {
    tab = invited("Bisi").0.open_tab("/jobs/{open_salon().log()}")
    expect tab.is_visible("That job isn't here. It may have been removed.")
  })
}

test "the sections are drawn clockwise from the face, with the client's left on the left" {
  play(() => {
    salon = open_salon()
    tab = salon.ama.open_tab("/jobs/{salon.log()}")
    clockwise = ["front_right", "right_side", "right_nape", "left_nape", "left_side", "front_left"]
    for i, zone in clockwise {
      expect tab.attribute(css("[data-zone={zone}] > g"), "transform")
          ?.ends_with("rotate({30 + 60 * i})")
        == true
    }
  })
}

test "a head that came back early or worn gets its outcome, and says why if it doesn't count" {
  too_soon = "Too soon to tell The client came back fewer than 7 days after the braiding, so this job doesn't count. It's neither a pass nor a failure."
  too_worn = "Too worn to judge Both braiders had a section come out, so this job doesn't count. It's neither a pass nor a failure."
  held =
    "Ama's braids held as well as Grace's Her worst section did no worse than the senior's worst."
  held_roughly =
    "Ama's braids held as well as Grace's This head had rough wear, which isn't held against her."
  fell_short =
    "Ama's braids fell short of Grace's Her worst section did worse than all of the senior's."
  cases = [
    ("2027-02-23", "5555555", too_soon),
    ("2027-02-22", "5555555", held),
    ("2027-02-27", "2555555", fell_short),
    ("2027-02-01", "1111555", too_worn),
    ("2027-02-27", "1111555", too_worn),
    ("2027-02-01", "2441555", held_roughly),
    ("2027-02-01", "2222222", held_roughly),
    ("2027-02-01", "1442555", fell_short),
  ]

  play(() => {
    salon = open_salon()
    tab = salon.ama.open_tab("/")
    for (braided_on, holds, outcome) in cases {
      id = salon.log(on: braided_on)
      salon.rate(id, holds, advice: "Less gel.")
      tab.visit("/jobs/{id}")
      expect tab.texts(css(".outcome hgroup")) == [outcome]
      expect tab.texts(css(".tag")).join("") == holds and tab.is_visible("Less gel.")
    }
  })
}

test "a job that's too worn or too soon stays fixed, and its rating can be replaced or withdrawn" {
  holds = each("1111555", "5555555")
  play(() => {
    salon = open_salon()
    id = salon.log(on: "2027-02-27")
    salon.rate(id, holds)
    expect salon.ama.send(salon.correction(id, "sssaaaa")) fails e and e.kind is :forbidden

    tab = salon.grace.open_tab("/jobs/{id}")
    tab.click("Change rating")
    mark(tab, "2555???")
    tab.click("Save rating")
    expect tab.is_visible("Ama's braids fell short of Grace's")

    salon.rate(id, holds)
    tab.reload()
    tab.click("Withdraw rating")
    tab.click("Withdraw")
    expect tab.is_visible("Waiting for the client to come back")
  })
}
