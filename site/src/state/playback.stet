// Whether a simulated evening is playing, and how fast.
pub table Speed | title: Str | minute: Duration {
  steady        | "1×"       | 1s
  brisk         | "3×"       | 333ms
  fast          | "10×"      | 100ms
}

pub var is_playing = false
pub var speed = Speed.brisk

pub fn toggle() { @is_playing = not @is_playing }

pub fn pause() { @is_playing = false }

pub fn set_speed(chosen: Speed) { @speed = chosen }
