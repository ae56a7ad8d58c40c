import ./day { Mat }
import ./diary { Change, Setup }
import ./helpers { Gap }

test "a match says so when it's lined up or held, or its team is kept for another" {
  tonight = Evening(Setup {}).changed(:line_up(:two, 12)).changed(:hold(18))
  expect readiness(tonight, 12) == "Lined up for Mat 2"
  expect readiness(tonight, 14) == "Vadgaon are kept for C1"
  expect readiness(tonight, 18) == "Held until 4:45"
  expect readiness(tonight, 13) == "Ready"
  expect readiness(tonight, 24) == "Waits for 12 pool results"
}

test "an idle mat always has a reason to give" (setup: Setup, steps: List<(Change, Gap)>) {
  set_time_limit(120s)
  var tonight = Evening(setup)
  for (change, gap) in steps {
    tonight = tonight.changed(change) catch _ { continue }
    tonight.run_until(tonight.today.now + gap)
    waiting = tonight.steady_plan().waiting(tonight.today)
    for mat in Mat.all.filter(mat => tonight.play_on(mat) is none) {
      next = waiting.first_where(booking => booking.mat == mat) else continue
      expect readiness(tonight, next.id) != "Ready"
    }
  }
}

test "an evening's lead on the device is rounded once it's two hours" {
  for (minutes, lead) in [
    (1, "1 min"),
    (119, "1 h 59 min"),
    (120, "about 2 hours"),
    (1439, "about 24 hours"),
    (365 * 1440 - 1, "about 365 days"),
  ] {
    expect ahead_of_device(minutes)
      == "This evening is waiting, {lead} ahead of the device's clock."
  }
}
