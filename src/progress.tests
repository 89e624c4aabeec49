// These read back an apprentice's progress, and compare it with figures worked out by hand.
import calls { Edit }
import test_tabs { BrowserTab, css }
import server/scenarios { becomes_true }
import ./jobs
import ./main { play }
import ./people { invited }
import ./salon { Salon, open_salon }
import ./screens { all_seven, tones }
import ./styles

with scenarios, test_tabs

// Ama braids the first three sections of each head.
fn braid_for_a_season(salon: Salon) {
  salon.rate(
    salon.log("Cornrows", "2026-12-10"),
    "2554444",
    on: "2027-02-20",
    advice: "Tighter roots.",
  )
  salon.rate(
    salon.log("Cornrows", "2027-01-05"),
    "4554555",
    on: "2027-02-01",
    advice: "Much better.",
  )
  _ = salon.log("Cornrows", "2027-01-08")
  salon.rate(salon.log("Cornrows", "2027-01-12"), "2332555")
  salon.rate(salon.log("Cornrows", "2027-01-20"), "5555554")
  salon.rate(salon.log("Cornrows", "2027-02-10"), "111555?")
  salon.rate(salon.log("Box braids", "2027-01-06"), "5555555")
  salon.rate(salon.log("Box braids", "2027-02-02"), "3344555")
  salon.rate(salon.log("Fulani braids", "2027-02-03"), "4443333")
  _ = salon.log("Feed-in braids", "2026-12-02")
}

test "progress shows the styles that last, the weak spots and the latest advice" {
  play(() => {
    (salon, (bisi, _)) = (open_salon(), invited("Bisi"))
    braid_for_a_season(salon)
    salon.rate(
      bisi.send(Server.jobs.log(salon.details("Cornrows", "2027-02-20"))),
      "1115555",
      advice: "For Bisi.",
    )

    tab = salon.grace.open_tab("/apprentices/{salon.ama_id}")
    expect tab.texts(css(".stats dt + dd")) == ["1 of 4", "5 of 7", "3"]
    expect tab.texts(css(".style-card header")) == [
      "Cornrows Lasts as well",
      "Fulani braids On the way",
      "Box braids Needs practice",
      "Feed-in braids No result yet",
    ]
    expect tab.texts(css(".next-step")) == [
      "The last 3 in a row held as well.",
      "1 in a row, and 2 to go.",
      "The latest job fell short.",
      "No job counts yet.",
    ]
    expect tab.texts(css(".counts")) == [
      "3 of 4 held as well · 2 not counted",
      "1 of 1 held as well",
      "1 of 2 held as well",
      "1 not counted",
    ]
    expect tab.texts(css(".bar.by-apprentice")).join("") == "2425453"
    expect tab.texts(css(".bar.by-senior")).join("") == "4424354"
    expect tab.texts(css(".bar[style*='40%']")) == ["2", "2", "2"]
    expect tab.texts(css(".fell_short .bar")) == ["2", "4", "3", "4"]
    expect tab.is_visible("Job 4, Jan 12, 2027: 2 against Grace's 2, after rough wear")

    expect tab.texts(css(".weak-spots li")) == ["Front left 2 of 7", "Front right 1 of 7"]
    expect tab.texts(css(".tag")) == ["2/7", "1/7", "0/7"]
    expect tones(tab) == "weak apprentice apprentice bare bare bare bare"
    expect tab.texts(css(".advice li"))
      == ["Tighter roots. Job 1 · Cornrows", "Much better. Job 2 · Cornrows"]
  })
}

test "the latest advice is from the three latest visits, whether or not their jobs count" {
  visits = [
    ("4444444", "2027-02-28", "A"),
    ("1111111", "2027-02-26", "B"),
    ("444????", "2027-02-27", "C"),
    ("4444444", "2027-02-25", "D"),
    ("4444444", "2027-03-01", "E"),
  ]

  play(() => {
    salon = open_salon()
    ids = visits.map(_ => salon.log())
    for i, (holds, day, advice) in visits { salon.rate(ids[i], holds, on: day, advice: advice) }
    tab = salon.ama.open_tab("/")
    expect tab.texts(css(".advice li"))
      == ["E Job 5 · Box braids", "A Job 1 · Box braids", "C Job 3 · Box braids"]

    salon.withdraw(ids[4])
    tab.reload()
    expect tab.texts(css(".advice li"))
      == ["A Job 1 · Box braids", "C Job 3 · Box braids", "B Job 2 · Box braids"]
  })
}

test "a section is red if it fell short once in four, and not once in five" {
  play(() => {
    salon = open_salon()
    for holds in ["3444444", "4444444", "4444444", "4444444"] { salon.rate(salon.log(), holds) }
    tab = salon.ama.open_tab("/")
    expect tab.texts(css(".weak-spots li")) == ["Front left 1 of 4"]
    expect tones(tab) == "weak apprentice apprentice bare bare bare bare"

    salon.rate(salon.log(), "4444444")
    tab.reload()
    expect tab.texts(css(".weak-spots li")) == ["Front left 1 of 5"]
    expect tones(tab) == "apprentice apprentice apprentice bare bare bare bare"
  })
}

fn comes_to_say(tab: BrowserTab, text: Str) -> Bool {
  becomes_true(5s, () => tab.texts(css(".next-step")) == [text])
}

test "a run goes by the day of braiding, and follows corrected and withdrawn ratings" {
  play(() => {
    salon = open_salon()
    for _ in 0..3 { salon.rate(salon.log(on: "2027-02-01"), "5555555") }
    salon.rate(salon.log(on: "2027-01-01"), "1115555")
    tab = salon.ama.open_tab("/apprentices/{salon.ama_id}")
    expect comes_to_say(tab, "The last 3 in a row held as well.")

    same_day = salon.log(on: "2027-02-01")
    salon.rate(same_day, "4555555")
    expect comes_to_say(tab, "The latest job fell short.")
    salon.rate(same_day, "5555555")
    expect comes_to_say(tab, "The last 4 in a row held as well.")
    salon.withdraw(same_day)
    expect comes_to_say(tab, "The last 3 in a row held as well.")
  })
}

test "a renamed style keeps its run, and another that takes its old name doesn't get it" {
  play(() => {
    salon = open_salon()
    for _ in 0..3 { salon.rate(salon.log("Box braids"), "5555555") }
    salon.rate(salon.log("Cornrows"), "1115555")
    for (old_name, new_name) in [("Box braids", "Singles"), ("Cornrows", "Box braids")] {
      _ = salon.grace.send(
        Server.styles.rename(salon.style_id(old_name), Edit.of(old_name, new_name))
      )
    }

    expect salon.ama.open_tab("/").texts(css(".style-card header"))
      == ["Singles Lasts as well", "Box braids Needs practice"]
  })
}

test "old jobs drop out of the bars and the weak spots, but stay in the totals" {
  play(() => {
    salon = open_salon()
    salon.rate(salon.log(on: "2027-01-01"), "1555555")
    salon.rate(salon.log(on: "2027-01-02"), "5155555")
    for _ in 0..11 { salon.rate(salon.log(), "5555555") }
    _ = salon.log()

    tab = salon.grace.open_tab("/apprentices/{salon.ama_id}")
    expect tab.texts(css(".stats dt + dd")) == ["1 of 1", "11 of 13", "1"]
    expect tab.texts(css(".bar.by-apprentice")).join("") == "55555555"
    expect tab.texts(css(".weak-spots li")) == ["Front right 1 of 12"]
  })
}

test "an apprentice can't open another's progress" {
  play(() => {
    (salon, (bisi, bisi_id)) = (open_salon(), invited("Bisi"))
    expect bisi.open_tab("/apprentices/{salon.ama_id}")
      .is_visible("You can only see your own work.")
    expect bisi.open_tab("/apprentices/{bisi_id}").has_text(css(".empty"), "No jobs yet.")
  })
}

test "of two jobs on one day, the higher number is the later, whichever was logged first" {
  play(() => {
    salon = open_salon()
    details = salon.details()
    salon.rate(salon.ama.send(Server.jobs.log(jobs.Details { ..details, number: 9 })), "1115555")
    salon.rate(salon.ama.send(Server.jobs.log(jobs.Details { ..details, number: 8 })), "5555555")
    expect comes_to_say(salon.ama.open_tab("/"), "The latest job fell short.")
  })
}

test "three heads that are too worn give no result, on her screen and for the seniors" {
  play(() => {
    salon = open_salon()
    for _ in 0..3 { salon.rate(salon.log("Cornrows"), "1111555") }
    for tab in [salon.ama.open_tab("/"), salon.grace.open_tab("/apprentices/{salon.ama_id}")] {
      expect tab.texts(css(".style-card"))
        == ["Cornrows No result yet No job counts yet. Still to show: {all_seven}. 3 not counted"]
      expect tab.count(css(".weak-spots .tag")) == 0
    }

    expect salon.grace.open_tab("/apprentices").texts(css(".apprentice li"))
      == ["Cornrows No result yet"]
  })
}

test "a head that's too worn or too soon doesn't add to a run, or break one" {
  play(() => {
    salon = open_salon()
    for day in 1..=5 {
      salon.rate(
        salon.log(on: "2027-02-0{day}"),
        if day == 3 { "1111111" } else { "4444444" },
        on: if day == 4 { "2027-02-06" } else { "2027-03-01" },
      )
    }

    tab = salon.ama.open_tab("/")
    expect tab.texts(css(".style-card header, .next-step, .counts")) == [
      "Box braids Lasts as well",
      "The last 3 in a row held as well.",
      "3 of 3 held as well · 2 not counted",
    ]
    expect tab.texts(css(".weak-spots .tag")) == ["0/3", "0/3", "0/3"]
  })
}
