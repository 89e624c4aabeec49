// What has to be true of each of the three long forms.
import test_tabs { BrowserTab, css }
import server/scenarios { TestClient, wait }
import ../share/head { Zone }
import ./absence { reopenings }
import ./account { sign_in_by_form }
import ./main { play }
import ./salon { open_salon }
import ./screens { tones }

with scenarios, test_tabs

type Form = new_job | correction | rating

// Returns who fills it in, and its address.
fn Form.set_up(self) -> (TestClient, Text) {
  salon = open_salon()
  match self {
    :new_job => (salon.ama, "/log")
    :correction => (copy salon.ama, "/jobs/{salon.log()}/correct")
    :rating => (copy salon.grace, "/jobs/{salon.log()}/rate")
  }
}

// What each section's row offers.
fn Form.choices(self) -> List<Text> {
  if self is not :rating { return ["Apprentice", "Senior", "Unbraided"] }
  ["1 Came out", "2 Slipping", "3 Loosening", "4 Secure", "5 Like new"]
}

test "the arrow keys go round one section's choices, and never into another's" {
  form = each(Form.all)
  play(() => {
    (person, address) = form.set_up()
    (tab, choices) = (person.open_tab(address), form.choices())
    for zone in Zone.all {
      tab.click("{zone.label}: {choices[choices.size - 1]}")
      for choice in choices {
        tab.press("right")
        expect tab.is_checked("{zone.label}: {choice}")
      }
    }
  })
}

// ## Unsaved work

fn Form.text_field(self) -> Str {
  if self is :rating { "Advice for the apprentice" } else { "Notes" }
}

fn Form.day_field(self) -> Str {
  if self is :rating { "Client came back on" } else { "Braided on" }
}

// This uses each kind of control that the form has.
fn Form.fill_in(self, tab: BrowserTab) {
  if self is :rating {
    for zone in Zone.all { tab.click("{zone.label}: {@choices()[Int(zone) % 5]}") }
  } else {
    tab.type("Style", "Cornrows")
    tab.type("Senior braider", "Salon owner")
    tab.click("The right")
    tab.click(css("[data-zone=crown]"))
    tab.click("Left nape: Apprentice")
  }

  tab.type(@day_field(), "2027-02-20")
  tab.type(@text_field(), "Fine hair")
}

fn Form.entries(self, tab: BrowserTab) -> List<Text> {
  var fields: List<Text> = [@day_field(), @text_field()]
  if self is not :rating { fields += ["Style", "Senior braider"] }
  fields.map(field => tab.value(field)) + [tones(tab)] + tab.texts(css(".tag"))
}

test "all that was entered outlasts an interruption, and can then be saved" {
  (form, absence) = (each(Form.all), each(reopenings))
  play(() => {
    (person, address) = form.set_up()
    first = person.open_tab(address)
    form.fill_in(first)
    entered = form.entries(first)
    wait(2s)

    again = absence.interrupt(first, person)
    expect form.entries(again) == entered
    again.click(css("form button.primary"))
    expect again.is_visible("History") and again.is_visible("Fine hair")
  })
}

test "nothing comes back once a form has been saved or canceled" {
  (form, is_saved) = (each(Form.all), each(true, false))
  play(() => {
    (person, address) = form.set_up()
    tab = person.open_tab(address)
    form.fill_in(tab)
    wait(2s)
    tab.click(if is_saved { css("form button.primary") } else { "Cancel" })
    tab.visit(address)

    elsewhere = person.open_tab(address, browser: "phone")
    expect tab.screen() == elsewhere.screen()
  })
}

test "an unsaved rating is erased from the device at a sign-out" {
  play(() => {
    (grace, address) = Form.rating.set_up()
    tab = grace.open_tab(address)
    Form.rating.fill_in(tab)
    wait(2s)
    tab.click("Your account")
    tab.click("Sign out")
    sign_in_by_form(tab, "grace", "a-password")
    tab.visit(address)
    expect tab.is_visible("0 of 7 rated. The job can't count until they all are.")
    expect not tab.screen().contains("Fine hair")
  })
}

test "what can no longer go back into its form can still be read" {
  form = each(Form.correction, Form.rating)
  play(() => {
    salon = open_salon()
    (id, person) = (salon.log(), salon.owner)
    address: Text = if form is :rating { "/jobs/{id}/rate" } else { "/jobs/{id}/correct" }
    tab = person.open_tab(address)
    form.fill_in(tab)
    tab.click("Jobs")
    salon.rate(id, "5555555")
    tab.visit(address)
    expect tab.is_visible("Fine hair")
  })
}
