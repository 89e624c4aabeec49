// The ways in which someone can leave a form for a while, and come back to it.
import test_tabs { BrowserTab }
import server/scenarios { TestClient, move_clock, wait }

// While she's only `idle`, her tab stays in view. `reopens` says whether the form is drawn afresh
// when she's back, from what her device has kept.
pub table Absence   | reopens: Bool {
  idle              | false
  hidden            | false
  offline           | false
  reloaded          | true
  on_another_screen | true
  there_and_back    | true
  closed            | true
}

pub const reopenings: List<Absence> = Absence.all.filter(absence => absence.reopens)

pub fn Absence.begin(self, tab: BrowserTab) {
  match self {
    :idle | :reloaded => {}
    :hidden => tab.hide()
    :offline => tab.set_network(:offline)
    :on_another_screen | :there_and_back => tab.click("Jobs")
    :closed => tab.close()
  }
}

// Returns the tab in which the form at `address` is open again.
pub fn Absence.end(self, tab: BrowserTab, person: TestClient, address: Str) -> BrowserTab {
  match self {
    :idle => {}
    :hidden => tab.show()
    :offline => tab.set_network(:ok)
    :reloaded => tab.reload()
    :on_another_screen => tab.visit(address)
    :there_and_back => tab.back()
    :closed => return person.open_tab(address)
  }

  tab
}

// She leaves, and comes straight back.
pub fn Absence.interrupt(self, tab: BrowserTab, person: TestClient) -> BrowserTab {
  address = tab.address()
  @begin(tab)
  @end(tab, person, address)
}

// Time passes and no timer runs, as on a device that's asleep.
pub fn sleep_through(time: Duration) {
  move_clock(time)
  wait(1ms)  // A tab's clock only catches up once some time passes.
}
