// A head is rated at one visit, or the wear between two would be blamed on whoever was rated last.
// So a rating that's unfinished for too long lapses, and the next one starts from nothing.
import ./rows { Job, Rating, Visit }
import ./summary { finding_at }

const time_to_finish = 24h

pub fn has_lapsed(saved: Rating?, job: Job, now: Moment) -> Bool {
  rating = saved else return false
  now - rating.saved.at > time_to_finish
    and finding_at(rating.visit, job) is some(:part_rated | :too_soon)
}

pub fn visit_to_go_on_from(latest: Rating?, job: Job, now: Moment) -> Visit? {
  if has_lapsed(latest, job, now) { none } else { latest?.visit }
}

pub fn count_lapses(history: [Rating], job: Job, now: Moment) -> Int {
  var lapses = 0
  for i, rating in history {
    stood_until = history.get(i + 1)?.saved.at else now
    if has_lapsed(rating, job, stood_until) { lapses += 1 }
  }

  lapses
}
