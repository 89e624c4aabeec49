pub fn day(text: Str) -> Date { Date.parse(text) else panic("that isn't a date") }

test "a day has begun once it has in the earliest time zone" {
  midnight = day("2027-03-01").start_of_day()
  expect has_begun(day(each("2026-12-31", "2027-03-01")), midnight)
  expect not has_begun(day("2027-03-02"), midnight + 599m)
  expect has_begun(day("2027-03-02"), midnight + 10h)
  expect not has_begun(day("9999-01-01"), midnight)
}

test "a job can be logged for 90 days" {
  logged_at = day("2027-04-01").start_of_day()
  expect not is_too_old_to_log(day("2027-01-01"), logged_at)
  expect is_too_old_to_log(day("2026-12-31"), logged_at)
}
