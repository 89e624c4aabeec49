// These read back what a job's screen shows.
import test_tabs { BrowserTab, css }
import server/scenarios { becomes_true, kill, start, wait }
import ../share/head { Zone }
import ./main { play }
import ./people { invited }
import ./salon { open_salon }

with scenarios, test_tabs

// The drawing's color for each section, in the order of the zones.
pub fn tones(tab: BrowserTab) -> Text {
  Zone.all
    .map(
      zone => (tab.attribute(css("[data-zone={zone.name}]"), "class") else "").replace(
        "zone tone-",
        "",
      )
    )
    .join(" ")
}

test "a job shows each braider's sections, and compares their worst, even after a restart" {
  play(() => {
    salon = open_salon()
    id = salon.log(on: "2027-02-01", head: "as-assa")
    salon.rate(id, "53-5432", advice: "Anchor the nape more firmly.")
    kill()
    start([])

    tab = salon.ama.open_tab("/jobs/{id}")
    expect tab.is_visible("Job 1 · Box braids")
    expect tab.is_visible("Braided Feb 1, 2027, and seen again after 4 weeks")
    expect tab.is_visible("Ama's braids fell short of Grace's")
    expect tab.texts(css(".outcome dl > div"))
      == ["Ama's worst 2 Slipping", "Grace's worst 3 Loosening"]
    expect tab.texts(css(".by-apprentice li"))
      == ["Front left 5 Like new", "Crown 5 Like new", "Right nape Worst 2 Slipping"]
    expect tab.texts(css(".by-senior li"))
      == ["Front right Worst 3 Loosening", "Right side 4 Secure", "Left nape Worst 3 Loosening"]
    expect tones(tab) == "apprentice senior bare apprentice senior senior apprentice"
    expect tab.texts(css(".tag")) == ["5", "3", "5", "4", "3", "2"]
    expect tab.texts(css(".ringed")) == ["3", "3", "2"]
    expect tab.is_visible("Anchor the nape more firmly.")
  })
}

test "an open screen follows a job from waiting to counted, and its history keeps each rating" {
  play(() => {
    salon = open_salon()
    id = salon.log()
    _ = salon.owner.send(salon.correction(id, "aas----"))
    tab = salon.ama.open_tab("/jobs/{id}")
    expect tab.is_visible("Waiting for the client to come back")

    salon.rate(id, "23?----")
    expect becomes_true(
      5s,
      () => tab.is_visible("With 1 section still to rate, this job doesn't count yet."),
    )
    expect tab.count(css(".outcome dl, .ringed")) == 0

    _ = salon.owner.send(salon.rating(id, "232----"))
    expect becomes_true(5s, () => tab.is_visible("Ama's braids held as well as Grace's"))
    expect tab.is_visible("This head had rough wear, which isn't held against her.")
    expect tab.texts(css(".history li > div")) == [
      "Ama logged the job",
      "Salon owner last corrected the job",
      "Grace saved a rating Front left 2, Front right 3",
      "Salon owner saved a rating Front left 2, Front right 3, Left side 2",
    ]
  })
}

test "a job is a no return after 12 weeks, and can still be rated" {
  play(() => {
    salon = open_salon()
    (twelve_weeks, a_day_more) = (salon.log(on: "2026-12-07"), salon.log(on: "2026-12-06"))
    expect salon.ama.send(Server.job_report.get(twelve_weeks)).summary.status is :waiting
    tab = salon.ama.open_tab("/jobs/{a_day_more}")
    expect tab.is_visible("It's been over 12 weeks. This job is neither a pass nor a failure.")
    salon.rate(a_day_more, "3333333")
    expect becomes_true(5s, () => tab.is_visible("Ama's braids held as well as Grace's"))
  })
}

test "another apprentice can't open a job" {
  play(() => {
    tab = invited("Bisi").0.open_tab("/jobs/{open_salon().log()}")
    expect tab.is_visible("That job isn't here. It may have been removed.")
  })
}

test "the sections are drawn clockwise from the face, with the client's left on the left" {
  play(() => {
    salon = open_salon()
    tab = salon.ama.open_tab("/jobs/{salon.log()}")
    clockwise = ["front_right", "right_side", "right_nape", "left_nape", "left_side", "front_left"]
    for i, zone in clockwise {
      expect tab.attribute(css("[data-zone={zone}] > g"), "transform")
          ?.ends_with("rotate({30 + 60 * i})")
        == true
    }
  })
}
