import ./head { marks_of, sections_of }

fn judged(letters: Str, digits: Str) -> Verdict? { judge(sections_of(letters), marks_of(digits)) }

test "worst is compared with worst, whatever the averages are" {
  expect judged("aaassss", "5523333") == Verdict { apprentice_worst: 2, senior_worst: 3 }
  expect judged("aaassss", "5523333")?.held_as_well() == false
  expect judged("aaassss", "3335552")?.held_as_well() == true
}

test "a tie holds as well, however rough the wear" {
  expect judged("aaassss", each("5555555", "4534535", "1111111"))?.held_as_well() == true
}

test "rough wear goes by the senior's sections alone" {
  expect judged("aaassss", "5555552")?.is_rough_wear() == true
  expect judged("aaassss", "1115553")?.is_rough_wear() == false
}

test "a job doesn't count while any braided section is unrated" {
  expect judged("aaassss", each("-------", "555????", "???5555", "55?5555", "111555?")) is none
}

test "a section that nobody braided makes no difference" {
  expect judged("aa-ssss", each("45-5535", "4515535", "45?5535"))
    == Verdict { apprentice_worst: 4, senior_worst: 3 }
}
