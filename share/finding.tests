import ./head { marks_of, sections_of }

fn found(holds: Str, days_worn: Int) -> Finding {
  finding_of(sections_of("aaassss"), marks_of(holds), days_worn)
}

fn counted(hers: head.Hold, seniors: head.Hold) -> Finding {
  :counts(Verdict { apprentice_worst: hers, senior_worst: seniors })
}

test "a head that held as well is too soon to tell for six days" {
  expect found(each("5555555", "2441555"), each(0, 6)) is :too_soon
  expect found("5555555", each(7, 9999)) == counted(5, 5)
}

test "a head that fell short counts however early it came back" {
  expect found("2555555", each(0, 2, 7)) == counted(2, 5)
  expect found("1442555", each(0, 28)) == counted(1, 2)
}

test "a head is too worn only if both worst sections came out, even if it's also too soon" {
  expect found(each("1111555", "1111111", "5515551"), each(0, 2, 28)) is :too_worn
  expect found("2441555", 28) == counted(2, 1)
  expect found("2222222", 28) == counted(2, 2)
}

test "a head that's partly rated is neither too worn nor too soon" {
  expect found(each("111111?", "555555?"), each(0, 28)) is :part_rated
}
