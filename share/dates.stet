// Which days a job may be given.
import time { Date }

// A longer limit would let a mistyped year through, or let a bad job be moved behind good ones.
pub const max_days_to_log = 90

pub fn days_between(earlier: Date, later: Date) -> Int { later.day_number() - earlier.day_number() }

// The server doesn't know the salon's time zone, and the earliest one is 14 hours ahead of UTC.
pub fn has_begun(day: Date, now: Moment) -> Bool { day <= time.date(now + 14h) }

pub fn is_too_old_to_log(day: Date, logged_at: Moment) -> Bool {
  days_between(day, time.date(logged_at)) > max_days_to_log
}

// After that, an apprentice may have seen or heard how the head is holding.
const time_to_correct = 24h

pub fn is_late_change(changed_at: Moment, logged_at: Moment) -> Bool {
  changed_at - logged_at > time_to_correct
}
