// How long what's entered on a sheet may go unsaved. The server never hears of an unsaved mark, so
// this goes by the device's clock.
import ./device_clock { device_clock }

// After that, a mark may be from an earlier visit.
const time_to_save = 24h

// `begun_at` is the time of the first unsaved entry, if there is one.
pub helper save_deadline(begun_at: Moment?, clock: device_clock, on.overdue) {
  pub fn has_passed() -> Bool { begun_at is some(at) and Clock.now() - at > time_to_save }

  task wait_for_it {
    restart on begun_at, clock.now

    at = begun_at else return
    while not has_passed() { await sleep(at + time_to_save + 1ms - Clock.now()) }
    on.overdue()
  }
}
