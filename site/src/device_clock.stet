// The time on this device, for a form that may be left open for days.
import tab

pub helper device_clock() {
  pub var now = Clock.now()

  // One long sleep would end late, since timers stand still while the device is asleep.
  task tick {
    run while tab.visible

    loop {
      @now = Clock.now()
      await sleep(1m - Duration.from_ms(@now.ms().floor_mod(60_000)))
    }
  }
}
