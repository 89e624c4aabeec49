// When a sheet starts over. It does that by taking a new name for its draft. The old draft then has
// no form, so the layout lists it to copy from.
import drafts
import ../../src/ratings { RatingForm }
import ./sheet_form { SheetForm }

// A sheet starts over for two reasons, and this counts both.
data Start {
  // The job's saved ratings that have lapsed, which the server counts. Nothing that was entered
  // before one did may go into the next rating, even if it wasn't saved.
  lapses: Int,

  // The times since then that her unsaved entries have been overdue, which only her device knows.
  overdue: Int,
}

// Devices have drafts under these names, so they mustn't change.
fn Start.draft_name(self) -> Text { "sheet {@lapses} {@overdue}" }

fn Start.has_draft(self) -> Bool { drafts.exists(@draft_name()) }

fn Start.follows_overdue_draft(self) -> Bool {
  @overdue > 0 and Start { ..self, overdue: @overdue - 1 }.has_draft()
}

// Finds the newest draft after a reload. Each takes a day to be overdue, so this looks far enough.
fn latest_start(lapses: Int) -> Start {
  for overdue in reverse 1..100 {
    start = Start { lapses, overdue }
    if start.has_draft() { return start }
  }

  Start { lapses, overdue: 0 }
}

pub view RestartingSheet(id: Text, shown: RatingForm) {
  <SheetSinceLapse id={id} shown={shown} key={shown.lapses}/>
}

view SheetSinceLapse(id: Text, shown: RatingForm) {
  var start = latest_start(shown.lapses)

  if @start.follows_overdue_draft() {
    <p class="alert">
      "This sheet has started over, because what was entered on it went unsaved for over 24 hours. That's listed below."
    </p>
  }
  <SheetForm
    id={id}
    shown={shown}
    name={@start.draft_name()}
    key={@start.overdue}
    on.overdue={@start.overdue += 1}
  />
}
