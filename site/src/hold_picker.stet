// The part of a sheet that says how well each section has held.
import editing { Draft }
import ../../share/head { Mark, Zone }
import ../../src/sheet { SheetDraft }
import ./marked_head { MarkedHead }
import ./wording { all_holds, hold_name }

pub view HoldPicker(edit sheet: Draft<SheetDraft>, braided: List<Zone>) {
  live all_marks = @sheet.marks.filter_map(mark => mark.value())
  live marks = @all_marks.filter(mark => braided.has(mark.zone))

  // The job may be corrected after she has marked a section, even while she's on another screen.
  task clear_unbraided_sections {
    restart on braided, @all_marks

    for mark in @all_marks.filter(it => it.hold is not none and not braided.has(it.zone)) {
      @sheet.marks[Int(mark.zone)].hold.set(none)
    }
  }

  <div class="card beside-head">
    <MarkedHead marks={@marks}/>
    <fieldset name="marks" class="stack">
      <hgroup><h2>"Rate each section"</h2><p role="status">{work_left(@marks)}</p></hgroup>
      <div class="choice-rows">
        for mark in @marks {
          <div class="choice-row" role="radiogroup" aria-label={mark.zone.label}>
            <span>{mark.zone.label}</span>
            for hold in all_holds {
              <label class="choice">
                <input
                  type="radio"
                  name="hold-{mark.zone.name}"
                  aria-label="{mark.zone.label}: {hold} {hold_name(hold)}"
                  value={hold}
                  checked={edit @sheet.marks[Int(mark.zone)].hold}
                />
                <b>"{hold}"</b>
                <span>{hold_name(hold)}</span>
              </label>
            }
          </div>
        }
      </div>
    </fieldset>
  </div>
}

fn work_left(marks: [Mark]) -> Text {
  rated = marks.count(mark => mark.hold is not none)
  if rated == marks.size { return "All {rated} are rated." }
  "{rated} of {marks.size} rated. The job can't count until they all are."
}
