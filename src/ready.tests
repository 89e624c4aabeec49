// These read back what an apprentice still has to show.
import test_tabs { css }
import server/scenarios { becomes_true }
import ./main { play }
import ./people { invited }
import ./salon { open_salon }
import ./screens { all_seven }

with scenarios, test_tabs

const other_six = "front left, front right, left side, crown, right side, right nape"

test "three left napes last as well, but leave six sections to show" {
  play(() => {
    salon = open_salon()
    for day in 1..=3 { _ = salon.good_job(salon.ama, "2027-02-0{day}", "sssssas") }
    tab = salon.ama.open_tab("/")
    expect tab.texts(css(".style-card header, .to-show"))
      == ["Box braids Lasts as well", "Still to show: {other_six}."]

    expect salon.grace.send(salon.signing_off(salon.ama_id)) fails e
      and e.message == "She isn't ready in this style."

    tab.click("Log a job")
    expect tab.count(css(".to-show")) == 0
    tab.type("Style", "Box braids")
    expect tab.texts(css(".to-show")) == ["Still to show in this style: {other_six}."]
  })
}

test "a section that's rated 2 isn't shown, even if the senior's was no better" {
  play(() => {
    salon = open_salon()
    third = salon.three_jobs(salon.ama)[2]
    salon.rate(third, "2442444")
    tab = salon.ama.open_tab("/")
    expect tab.texts(css(".style-card header, .to-show"))
      == ["Box braids Lasts as well", "Still to show: crown."]

    salon.rate(third, "3443444")
    expect becomes_true(5s, () => tab.count(css(".to-show")) == 0)
    expect tab.texts(css(".style-card .badge")) == ["Lasts as well", "Ready to sign off"]
  })
}

test "the form follows the style that she picks, and goes by her own jobs alone" {
  play(() => {
    (salon, (bisi, _)) = (open_salon(), invited("Bisi"))
    _ = salon.three_jobs(salon.ama)
    _ = salon.three_jobs(bisi, "Cornrows")
    tab = salon.ama.open_tab("/log")
    tab.type("Style", "Box braids")
    expect tab.texts(css(".to-show")) == ["You've shown all seven sections in this style."]
    tab.type("Style", "Cornrows")
    expect tab.texts(css(".to-show")) == ["Still to show in this style: {all_seven}."]
  })
}

test "the drawn head labels the client's left and right, each on its own side" {
  play(() => {
    tab = open_salon().ama.open_tab("/log")
    expect tab.texts(css(".head .side[x^='-']")) == ["Client's left"]
    expect tab.texts(css(".head .side")) == ["Client's left", "Client's right"]

    // The face is at the top, and the left side is turned three quarters clockwise from there.
    expect tab.count(css("[data-zone=left_side] > g[transform*='rotate(270)']")) == 1
  })
}
