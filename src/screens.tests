// What the scenes do in a tab, and read back from it, on more than one feature's screens.
import test_tabs { BrowserTab, css }
import server/scenarios { TestClient, wait }
import ../share/head { Zone, marks_of }

// The drawing's color for each section, in the order of the zones.
pub fn tones(tab: BrowserTab) -> Text {
  classes = Zone.all.map(zone => tab.attribute(css("[data-zone={zone.name}]"), "class") else "")
  classes.map(class => class.replace("zone tone-", "")).join(" ")
}

// ## The sheet

// Picks these holds on an open sheet, and leaves the other sections alone.
pub fn mark(tab: BrowserTab, holds: Str) {
  names = ["Came out", "Slipping", "Loosening", "Secure", "Like new"]
  for given in marks_of(holds) {
    if given.hold is some(hold) { tab.click("{given.zone.label}: {hold} {names[hold - 1]}") }
  }
}

pub fn tells_of_a_correction(tab: BrowserTab) -> Bool {
  tab.texts(css(".form-error"))
    == ["This job was corrected while you were rating it. Check it, and then save again."]
}

// Presses Save, and returns whether she's told of a correction instead.
pub fn is_told_on_saving(tab: BrowserTab) -> Bool {
  wait(1s)
  tab.click("Save rating")
  tells_of_a_correction(tab)
}

// ## A style's card

pub const all_seven = "front left, front right, left side, crown, right side, left nape, right nape"

pub fn badges(tab: BrowserTab) -> List<Text> { tab.texts(css(".style-card .badge")) }

// Her sign-offs and takings back, without their times.
pub fn decisions_listed(tab: BrowserTab) -> List<Text> {
  tab.texts(css(".decisions li")).map(entry => entry.cut_text(" Mar ").0)
}

pub fn open_confirmation(senior: TestClient, apprentice_id: Str) -> BrowserTab {
  tab = senior.open_tab("/apprentices/{apprentice_id}")
  tab.click("Sign off in Box braids")
  tab
}

// The page says this when a decision rests on something that it knows to have changed.
pub const changed_meanwhile =
  "That wasn't saved, because this has changed since you opened it. Please check it and try again."
