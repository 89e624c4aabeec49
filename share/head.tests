// Tests write a head as seven characters, one for each zone in order.

// "a" is the apprentice, "s" is the senior, and "-" is a section that nobody braided.
pub fn sections_of(letters: Str) -> List<Section> {
  Zone.all.map(zone => Section { zone, braider: braider_of(letters[Int(zone)]) })
}

table braider_of(letter: u8) -> Braider {
  'a'  => :apprentice
  's'  => :senior
  else => :nobody
}

// A digit is a hold, "?" is a section that isn't rated yet, and "-" is one that has no mark.
pub fn marks_of(digits: Str) -> List<Mark> {
  Zone.all
    .filter(zone => digits[Int(zone)] != '-')
    .map(zone => { Mark { zone, hold: Hold.of(Int(digits[Int(zone)] - '0')) } })
}

test "a shared head has each zone once, and a section by each braider" {
  expect is_shared_head(sections_of(each("asassas", "a-----s")))
  expect not is_shared_head(sections_of(each("aaaaaaa", "sss-sss", "-------")))
  expect not is_shared_head(sections_of("asassas")[..6])
  expect not is_shared_head(
    sections_of("asassas") + [Section { zone: :crown, braider: :apprentice }]
  )
}

test "a section that nobody braided isn't among the braided zones" {
  expect braided_zones(sections_of("a--s--a")) == [:front_left, :crown, :right_nape]
}

test "a mirror exchanges the fronts, the sides and the napes, and leaves the crown" {
  expect mirrored(marks_of("1234512")) == marks_of("2154321")
  expect mirrored(marks_of("3??4???")) == marks_of("?3?4???")
  expect mirrored(marks_of("12-45--")) == marks_of("2154???")
  expect mirrored([]) == marks_of("???????")
}

test "mirroring twice gives back every hold" (marks: List<Mark>, zone: Zone) {
  expect hold_at(mirrored(mirrored(marks)), zone) == hold_at(marks, zone)
}
