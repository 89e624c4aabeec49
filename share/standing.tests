// "+" is a job that held as well, "-" is one that fell short, and "?" is one that doesn't count.
fn tallied(jobs: Str) -> Tally { tally_of(jobs.bytes.map(verdict_of)) }

table verdict_of(sign: u8) -> Verdict? {
  '+'  => Verdict { apprentice_worst: 3, senior_worst: 3 }
  '-'  => Verdict { apprentice_worst: 4, senior_worst: 5 }
  else => none
}

test "a style lasts as well after three in a row, whatever came before" {
  expect tallied(each("+++", "-----+++", "++++")).standing() is :lasts_as_well
  expect tallied(each("+", "++", "+++++-++")).standing() is :on_the_way
  expect tallied(each("-", "+++-")).standing() is :needs_practice
}

test "a client who never returns neither adds to a run nor breaks it" {
  expect tallied("?+?+?+?").standing() is :lasts_as_well
  expect tallied("++?").standing() is :on_the_way
  expect tallied(each("", "???")).standing() is :no_result
  expect tallied("+-?+?+") == Tally { counted: 4, held_as_well: 3, run: 2 }
}
