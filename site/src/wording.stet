// Words and dates that several screens use.
import time { Date }
import ../../share/dates
import ../../share/head { Hold, Zone }

pub const all_holds: List<Hold> = [1, 2, 3, 4, 5]

pub table hold_name(hold: Hold) -> Str {
  1    => "Came out"
  2    => "Slipping"
  3    => "Loosening"
  4    => "Secure"
  else => "Like new"
}

pub fn zone_names(zones: [Zone]) -> Text { zones.map(zone => zone.label.lower_ascii()).join(", ") }

pub fn time_between(earlier: Date, later: Date) -> Text {
  days = dates.days_between(earlier, later)
  if days >= 14 { return (days / 7).with_noun("week", "weeks") }
  if days >= 1 { days.with_noun("day", "days") } else { "less than a day" }
}
