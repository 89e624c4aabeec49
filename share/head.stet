// A head of hair: its sections, who braided each, and how well each has held.

// Left and right are the client's own.
pub table Zone | label: Str {
  front_left   | "Front left"
  front_right  | "Front right"
  left_side    | "Left side"
  crown        | "Crown"
  right_side   | "Right side"
  left_nape    | "Left nape"
  right_nape   | "Right nape"
}

pub table Braider | label: Str {
  apprentice      | "Apprentice"
  senior          | "Senior"
  nobody          | "Unbraided"
}

pub data Section { key zone: Zone, braider: Braider }

pub type Sections = List<Section>
  where is_shared_head(it), "Give each braider at least one section, so that they can be compared."

pub fn is_shared_head(sections: [Section]) -> Bool {
  sections.map(section => section.zone) == Zone.all
    and sections.any(section => section.braider is :apprentice)
    and sections.any(section => section.braider is :senior)
}

pub fn braided_zones(sections: [Section]) -> List<Zone> {
  sections.filter(section => section.braider is not :nobody).map(section => section.zone)
}

// How well a section has held. Higher is better.
pub type Hold = Int where 1 <= it <= 5, "Rate a section from 1 to 5."

// `hold` is none until that section has been rated.
pub data Mark { key zone: Zone, hold: Hold? }

pub fn hold_at(marks: [Mark], zone: Zone) -> Hold? {
  // The verdict and its claims both call this, so it has claims of its own.
  claim if result is not none {
    any mark in marks { mark.zone == zone and mark.hold == result }
  }

  claim every mark in marks {
    if mark.zone == zone and (every other in marks { other.zone != zone or other == mark }) {
      result == mark.hold
    }
  }

  (try marks.first_where(mark => mark.zone == zone)).hold
}

// ## Swapping left and right

table opposite(zone: Zone) -> Zone {
  :front_left  => :front_right
  :front_right => :front_left
  :left_side   => :right_side
  :crown       => :crown
  :right_side  => :left_side
  :left_nape   => :right_nape
  :right_nape  => :left_nape
}

// Returns a mark for every zone, braided or not, so that none is lost on the way across.
pub fn mirrored(marks: [Mark]) -> List<Mark> {
  claim are_mirrored(result, marks)
  claim every mark in result { mark.hold == hold_at(result, mark.zone) }

  Zone.all.map(zone => Mark { zone, hold: hold_at(marks, opposite(zone)) })
}

// This spells out the pairs, so that a slip in `opposite` can't change it too.
pub spec fn are_mirrored(after: [Mark], before: [Mark]) -> Bool {
  have_changed_places(:front_left, :front_right, after, before)
    and have_changed_places(:left_side, :right_side, after, before)
    and have_changed_places(:left_nape, :right_nape, after, before)
    and hold_at(after, :crown) == hold_at(before, :crown)
}

spec fn have_changed_places(left: Zone, right: Zone, after: [Mark], before: [Mark]) -> Bool {
  hold_at(after, left) == hold_at(before, right) and hold_at(after, right) == hold_at(before, left)
}

// The head has as many of each hold as it had, and as many sections with none.
pub proof fn a_swap_adds_drops_and_alters_no_mark(after: [Mark], before: [Mark], hold: Hold?) {
  require are_mirrored(after, before)
  claim Zone.all.count(zone => hold_at(after, zone) == hold)
    == Zone.all.count(zone => hold_at(before, zone) == hold)
}
