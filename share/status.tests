import ./verdict { Verdict }

test "a job waits for 12 weeks to the day, and is then listed as no return" {
  // A salon that's ahead of UTC can log a job on what is still tomorrow to the server.
  expect status_of(none, days_since_braiding: each(-1, 0, 84)) is :waiting
  expect status_of(none, days_since_braiding: each(85, 9999)) is :no_return
}

test "once a client has come back, time makes no difference to her job" {
  days = each(0, 84, 85, 9999)
  expect status_of(:part_rated, days) is :part_rated
  expect status_of(:too_soon, days) is :too_soon
  expect status_of(:too_worn, days) is :too_worn
  expect status_of(:counts(Verdict { apprentice_worst: 2, senior_worst: 2 }), days) is :held_as_well
  expect status_of(:counts(Verdict { apprentice_worst: 4, senior_worst: 5 }), days) is :fell_short
}
