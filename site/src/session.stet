// The page's state: the evening that's being run, and its clock.
import ./diary { Setup }
import ./evening { Evening }
import ./forecast

pub table Speed | title: Str | minute: Duration {
  steady        | "1×"       | 1s
  brisk         | "3×"       | 333ms
  fast          | "10×"      | 100ms
}

pub var tonight = Evening(Setup {})
pub var is_playing = false
pub var speed = Speed.brisk

pub live today = @tonight.today
pub live likely_plan = @tonight.likely_plan()
pub live waiting = @likely_plan.waiting(@today)
pub live spread = forecast.spread(@tonight)

task run_clock {
  run while @is_playing and not @tonight.is_over()

  loop {
    await sleep(@speed.minute)
    @tonight.tick()
  }
}

pub fn toggle_clock() { @is_playing = not @is_playing }

pub fn set_speed(chosen: Speed) { @speed = chosen }

pub fn skip_to_next_call() {
  @is_playing = false
  @tonight.run_to_next_call()
}
