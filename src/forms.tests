// What has to be true of each of the three long forms.
import test_tabs { BrowserTab, css }
import server/scenarios { TestClient }
import ../share/head { Zone }
import ./main { play }
import ./salon { open_salon }

with scenarios, test_tabs

type Form = new_job | correction | rating

// Returns who fills it in, and its address.
fn Form.set_up(self) -> (TestClient, Text) {
  salon = open_salon()
  match self {
    :new_job => (salon.ama, "/log")
    :correction => (copy salon.ama, "/jobs/{salon.log()}/correct")
    :rating => (copy salon.grace, "/jobs/{salon.log()}/rate")
  }
}

// What each section's row offers.
fn Form.choices(self) -> List<Text> {
  if self is not :rating { return ["Apprentice", "Senior", "Unbraided"] }
  ["1 Came out", "2 Slipping", "3 Loosening", "4 Secure", "5 Like new"]
}

test "the arrow keys go round one section's choices, and never into another's" {
  form = each(Form.all)
  play(() => {
    (person, address) = form.set_up()
    (tab, choices) = (person.open_tab(address), form.choices())
    for zone in Zone.all {
      tab.click("{zone.label}: {choices[choices.size - 1]}")
      for choice in choices {
        tab.press("right")
        expect tab.is_checked("{zone.label}: {choice}")
      }
    }
  })
}
