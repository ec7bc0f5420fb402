const start = Moment.epoch()

// Returns a one-time schedule whose window has these ends.
fn window(opens: Duration, closes: Duration) -> Schedule {
  Schedule { due: start + opens, late: closes - opens }
}

fn Scheduler.keys_fired_at(edit self, elapsed: Duration) -> List<K> {
  @wake(start + elapsed).map(firing => firing.key)
}

test "with no timers, there's nothing to wake for" {
  var timers = Scheduler<Text>.new()
  expect timers.next_wakeup() is none
  expect timers.keys_fired_at(1h).is_empty()
}

test "timers whose windows overlap share a wakeup" {
  var timers = Scheduler<Text>.new()
  timers.set("mail", window(1m, 9m))
  timers.set("weather", window(3m, 5m))
  timers.set("backup", window(6m, 20m))
  expect timers.next_wakeup() == Alarm { at: start + 5m, forced_by: "weather" }
  expect timers.keys_fired_at(5m) == ["mail", "weather"]
  expect timers.next_wakeup() == Alarm { at: start + 20m, forced_by: "backup" }
  expect timers.keys_fired_at(20m) == ["backup"]
  expect timers.next_wakeup() is none
}

test "windows that only touch share a wakeup" {
  var timers = Scheduler<Text>.new()
  timers.set("before", window(1m, 2m))
  timers.set("after", window(2m, 3m))
  expect timers.next_wakeup()?.at == start + 2m
  expect timers.keys_fired_at(2m) == ["before", "after"]
}

test "a timer fires once, and not before its window opens" {
  var timers = Scheduler<Text>.new()
  timers.set("tea", Schedule { due: start + 5m, early: 1m })
  expect timers.keys_fired_at(4m - 1us).is_empty()
  expect timers.keys_fired_at(4m) == ["tea"]
  expect timers.keys_fired_at(5m).is_empty()
}

test "a timer that's slept through still fires, and says that it was missed" {
  var timers = Scheduler<Text>.new()
  timers.set("tea", window(1m, 2m))
  expect timers.wake(start + 2m + 1us) == [Firing { key: "tea", due: start + 1m, is_missed: true }]
}

test "timers fire in order of their due times" {
  var timers = Scheduler<Text>.new()
  timers.set("second", Schedule { due: start + 9m, early: 9m })
  timers.set("first", Schedule { due: start + 5m })
  expect timers.keys_fired_at(5m) == ["first", "second"]
}

test "when windows close together, the timer that has waited longest forces the wakeup" {
  var timers = Scheduler<Text>.new()
  timers.set("older", window(2m, 5m))
  timers.set("newer", window(1m, 5m))
  expect timers.next_wakeup()?.forced_by == "older"
}

type Job = backup | retry(Int)

test "a timer can be moved or canceled by its key" {
  var timers = Scheduler<Job>.new()
  timers.set(:retry(7), window(1m, 2m))
  timers.set(:backup, window(8m, 9m))
  timers.set(:retry(7), window(3m, 4m))
  expect timers.next_wakeup()?.at == start + 4m
  expect timers.cancel(:retry(7)) == window(3m, 4m)
  expect timers.cancel(:retry(7)) is none
  expect timers.get(:backup) == window(8m, 9m)
  expect timers.keys_fired_at(9m) == [:backup]
}

test "a deferrable timer never asks for a wakeup" {
  var timers = Scheduler<Text>.new()
  timers.set("logs", Schedule { due: start + 1m, is_deferrable: true })
  expect timers.next_wakeup() is none
}

test "a deferrable timer rides on the first wakeup after it opens, however late that is" {
  var timers = Scheduler<Text>.new()
  timers.set("overdue", Schedule { ..window(1m, 2m), is_deferrable: true })
  timers.set("open", Schedule { ..window(3m, 6m), is_deferrable: true })
  timers.set("not yet", Schedule { ..window(6m, 7m), is_deferrable: true })
  timers.set("alarm", window(5m, 5m))
  expect timers.next_wakeup() == Alarm { at: start + 5m, forced_by: "alarm" }
  fired = timers.wake(start + 5m).map(firing => (firing.key, firing.is_missed))
  expect fired == [("overdue", true), ("open", false), ("alarm", false)]
  expect timers.next_wakeup() is none and timers.get("not yet") is not none
}
