// The drawn head, with a rating's holds on it and nothing of who braided what.
import ../../share/head { Mark, Zone }
import ./head_map { HeadMap, Patch }
import ./wording { hold_name }

// `marks` has just the sections that were braided.
pub view MarkedHead(marks: List<Mark>) {
  <HeadMap patches={Zone.all.map(zone => patch_for(zone, marks))}/>
}

fn patch_for(zone: Zone, marks: [Mark]) -> Patch {
  mark = marks.first_where(it => it.zone == zone)
    else return Patch { zone, tone: :bare, description: "not braided" }
  hold = mark.hold else return Patch { zone, tone: :plain, description: "not rated" }
  Patch { zone, tone: :chosen, description: hold_name(hold), text: "{hold}" }
}
