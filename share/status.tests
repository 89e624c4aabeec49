test "a job waits for 12 weeks to the day, and is then listed as no return" {
  // A salon that's ahead of UTC can log a job on what is still tomorrow to the server.
  expect status_of(none, has_returned: false, days_since_braiding: each(-1, 0, 84)) is :waiting
  expect status_of(none, has_returned: false, days_since_braiding: each(85, 9999)) is :no_return
}

test "once a client has come back, time makes no difference to her job" {
  days = each(0, 84, 85, 9999)
  expect status_of(none, true, days) is :part_rated
  expect status_of(Verdict { apprentice_worst: 2, senior_worst: 2 }, true, days) is :held_as_well
  expect status_of(Verdict { apprentice_worst: 4, senior_worst: 5 }, true, days) is :fell_short
}
