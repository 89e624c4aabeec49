import test_tabs { css }
import server/scenarios
import ./jobs
import ./main { play }
import ./people { invited }
import ./salon { open_salon }

with scenarios, test_tabs

test "a senior sees where each apprentice stands, and a promoted one keeps her record" {
  play(() => {
    (salon, (bisi, _), _) = (open_salon(), invited("Bisi"), invited("Chi"))
    for _ in 0..3 { salon.rate(salon.log("Cornrows"), "4444444") }
    salon.rate(salon.log("Box braids"), "4444444")
    salon.rate(bisi.send(Server.jobs.log(salon.details("Cornrows"))), "3444444")
    salon.owner.send(Server.people.set_role(salon.ama_id, :senior))

    tab = salon.grace.open_tab("/apprentices")
    expect tab.texts(css(".apprentice h2, .apprentice .row .badge, .apprentice li")) == [
      "Bisi",
      "Cornrows Needs practice",
      "Chi",
      "No jobs yet.",
      "Ama",
      "Former apprentice",
      "Cornrows Lasts as well",
      "Box braids On the way",
    ]
    tab.click("See progress of Bisi")
    expect tab.is_visible("Bisi's progress")
    expect bisi.send(Server.apprentices.list()) fails e and e.kind is :forbidden
  })
}
