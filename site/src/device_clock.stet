// The time and the date on this device, for a form that may be left open for days.
import locale
import tab
import time

pub helper device_clock() {
  pub var now = Clock.now()
  pub live today = locale.local_date(@now) else time.date(@now)

  // This ticks on the minute, and so at midnight. One long sleep would end late, since timers stand
  // still while the device is asleep.
  task tick {
    run while tab.visible

    loop {
      @now = Clock.now()
      await sleep(1m - Duration.from_ms(@now.ms().floor_mod(60_000)))
    }
  }

  // The device may have woken since the last tick. One of these events comes before any entry.
  task catch_up_when_touched {
    loop {
      await Window.wait_for(["pointerdown", "focusin", "keydown"])
      @now = Clock.now()
    }
  }
}
