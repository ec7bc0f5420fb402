// These show that the laws in proved.stet are about runs in which something happens.

const start = Moment.epoch()

test "a slow device only misses a window that leaves no room for its lead" {
  for (other_opens, missed) in [(50s, 0), (50s + 1us, 1), (60s, 1), (60s + 1us, 0)] {
    var timers = Scheduler<Int>.new(lead: 10s)
    timers.set(0, Schedule { due: start + 60s, early: 50s })
    timers.set(1, Schedule { due: start + other_opens, late: 1h })
    expect wake_slowly(edit timers, 10s).first_where(firing => firing.key == 0)?.missed == missed
  }
}
