// These read back what an apprentice still has to show.
import test_tabs { css }
import server/scenarios { becomes_true }
import ./main { play }
import ./salon { open_salon }

with scenarios, test_tabs

const other_six = "front left, front right, left side, crown, right side, right nape"

test "three left napes last as well, but leave six sections to show" {
  play(() => {
    salon = open_salon()
    for day in 1..=3 { _ = salon.good_job(salon.ama, "2027-02-0{day}", "sssssas") }
    tab = salon.ama.open_tab("/")
    expect tab.texts(css(".style-card header, .to-show"))
      == ["Box braids Lasts as well", "Still to show: {other_six}."]
  })
}

test "a section that's rated 2 isn't shown, even if the senior's was no better" {
  play(() => {
    salon = open_salon()
    third = salon.three_jobs(salon.ama)[2]
    salon.rate(third, "2442444")
    tab = salon.ama.open_tab("/")
    expect tab.texts(css(".style-card header, .to-show"))
      == ["Box braids Lasts as well", "Still to show: crown."]

    salon.rate(third, "3443444")
    expect becomes_true(5s, () => tab.count(css(".to-show")) == 0)
  })
}
