// What moves an evening on: playback for a simulated one, and the device's clock for a real one.
import tab
import ../take_back
import ./device
import ./keeping
import ./playback
import ./session

// A simulated evening has no device to keep up with.
live device_minute = if session.kind is :real(own) {
  device.minute_of(own)
} else {
  session.today.now
}

pub live minutes_ahead = session.today.now - @device_minute
pub live way_back = take_back.way_back(session.tonight, @device_minute)

task play {
  run while playback.is_playing and not session.tonight.is_over()

  loop {
    await sleep(playback.speed.minute)
    keeping.check_other_tabs()
    if playback.is_playing { keeping.pass_time(it => it.tick()) }
  }
}

// A page that's out of sight makes no calls, since nobody would announce them. It looks at the
// clock every second, since that can jump.
task follow_device {
  run while tab.visible
  restart on session.is_real

  loop {
    _ = bring_up_to_date()
    if not session.is_real { return }
    await sleep(1s - Duration.from_ms(Clock.now().ms().floor_mod(1000)))
  }
}

// This comes before all that the organizer does, since a tab that has slept may have missed the
// time, and another tab's saves. Returns false if that tab has replaced the evening.
pub fn bring_up_to_date() -> Bool {
  before = copy session.kind
  keeping.check_other_tabs()
  device.read_clock()
  minute = @device_minute
  if minute > session.today.now { keeping.pass_time(it => it.catch_up(minute)) }
  session.kind == before
}
