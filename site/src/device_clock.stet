// The time and the date on this device, for a form that may be left open for days.
import locale
import tab
import time

pub helper device_clock() {
  pub var now = Clock.now()
  pub live today = locale.local_date(@now) else time.date(@now)

  // A form calls this as it's touched, since the device may have woken since the last tick.
  pub fn catch_up() { @now = Clock.now() }

  // This ticks on the minute, and so at midnight. One long sleep would end late, since timers stand
  // still while the device is asleep.
  task tick {
    run while tab.visible

    loop {
      catch_up()
      await sleep(1m - Duration.from_ms(@now.ms().floor_mod(60_000)))
    }
  }
}
