// A head of hair: its sections, who braided each, and how well each has held.

// Left and right are the client's own.
pub table Zone | label: Str {
  front_left   | "Front left"
  front_right  | "Front right"
  left_side    | "Left side"
  crown        | "Crown"
  right_side   | "Right side"
  left_nape    | "Left nape"
  right_nape   | "Right nape"
}

pub table Braider | label: Str {
  apprentice      | "Apprentice"
  senior          | "Senior"
  nobody          | "Unbraided"
}

pub data Section { key zone: Zone, braider: Braider }

pub type Sections = List<Section>
  where is_shared_head(it), "Give each braider at least one section, so that they can be compared."

pub fn is_shared_head(sections: [Section]) -> Bool {
  sections.map(section => section.zone) == Zone.all
    and sections.any(section => section.braider is :apprentice)
    and sections.any(section => section.braider is :senior)
}

pub fn braided_zones(sections: [Section]) -> List<Zone> {
  sections.filter(section => section.braider is not :nobody).map(section => section.zone)
}

// How well a section has held. Higher is better.
pub type Hold = Int where 1 <= it <= 5, "Rate a section from 1 to 5."

// `hold` is none until that section has been rated.
pub data Mark { key zone: Zone, hold: Hold? }

pub fn hold_at(marks: [Mark], zone: Zone) -> Hold? {
  // The verdict and its claims both call this, so it has claims of its own.
  claim if result is not none {
    any mark in marks { mark.zone == zone and mark.hold == result }
  }

  claim every mark in marks {
    if mark.zone == zone and (every other in marks { other.zone != zone or other == mark }) {
      result == mark.hold
    }
  }

  (try marks.first_where(mark => mark.zone == zone)).hold
}
