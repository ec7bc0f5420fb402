import ./tests/helpers { Woken, longest, start, wake_when_told }

// Returns a one-time schedule whose window has these ends.
fn window(opens: Duration, closes: Duration) -> Schedule {
  Schedule { due: start + opens, late: closes - opens }
}

fn Scheduler.keys_fired_at(edit self, elapsed: Duration) -> List<K> {
  @wake(start + elapsed).fired.map(firing => firing.key)
}

test "with no timers, there's nothing to wake for" {
  var timers = Scheduler<Text>.new()
  expect timers.next_wakeup() is none
  expect timers.keys_fired_at(1h).is_empty()
}

test "timers whose windows overlap share a wakeup" {
  var timers = Scheduler<Text>.new()
  timers.set("mail", window(1m, 9m))
  timers.set("weather", window(3m, 5m))
  timers.set("backup", window(6m, 20m))
  expect timers.next_wakeup() == Alarm { at: start + 5m, forced_by: "weather" }
  expect timers.keys_fired_at(5m) == ["mail", "weather"]
  expect timers.next_wakeup() == Alarm { at: start + 20m, forced_by: "backup" }
  expect timers.keys_fired_at(20m) == ["backup"]
  expect timers.next_wakeup() is none
}

test "windows that only touch share a wakeup" {
  var timers = Scheduler<Text>.new()
  timers.set("before", window(1m, 2m))
  timers.set("after", window(2m, 3m))
  expect timers.next_wakeup()?.at == start + 2m
  expect timers.keys_fired_at(2m) == ["before", "after"]
}

test "a timer fires once, and not before its window opens" {
  var timers = Scheduler<Text>.new()
  timers.set("tea", Schedule { due: start + 5m, early: 1m })
  expect timers.keys_fired_at(4m - 1us).is_empty()
  expect timers.keys_fired_at(4m) == ["tea"]
  expect timers.keys_fired_at(5m).is_empty()
}

test "a timer that's slept through still fires, and says that it was missed" {
  var timers = Scheduler<Text>.new()
  timers.set("tea", window(1m, 2m))
  expect timers.wake(start + 2m + 1us).fired
    == [Firing { key: "tea", due: start + 1m, occurrences: 1, missed: 1 }]
}

test "timers fire in order of their due times" {
  var timers = Scheduler<Text>.new()
  timers.set("second", Schedule { due: start + 9m, early: 9m })
  timers.set("first", Schedule { due: start + 5m })
  expect timers.keys_fired_at(5m) == ["first", "second"]
}

test "when windows close together, the timer that has waited longest forces the wakeup" {
  var timers = Scheduler<Text>.new()
  timers.set("older", window(2m, 5m))
  timers.set("newer", window(1m, 5m))
  expect timers.next_wakeup()?.forced_by == "older"
}

test "a timer that's set again starts its wait again" {
  var timers = Scheduler<Text>.new()
  for key in ["reset", "untouched", "reset"] { timers.set(key, window(1m, 5m)) }
  expect timers.next_wakeup()?.forced_by == "untouched"
}

test "a timer that fires starts its wait again" {
  var timers = Scheduler<Text>.new()
  timers.set("poll", Schedule { due: start + 10m, period: 10m })
  timers.set("set before it fired", window(15m, 20m))
  expect timers.keys_fired_at(10m) == ["poll"]
  timers.set("set after it fired", window(15m, 20m))
  expect timers.next_wakeup() == Alarm { at: start + 20m, forced_by: "set before it fired" }
  timers.cancel("set before it fired")
  expect timers.next_wakeup() == Alarm { at: start + 20m, forced_by: "poll" }
}

test "of timers that fired together, the one that had opened first has waited longer" {
  var timers = Scheduler<Text>.new()
  timers.set("narrow", Schedule { due: start + 10m, period: 10m })
  timers.set("wide", Schedule { due: start + 10m, early: 1m, period: 10m })
  expect timers.wake(start + 10m).forced_by == "narrow"
  expect timers.wake(start + 20m).forced_by == "wide"
}

test "equal due times go by kind, then by opening, and then by the longest wait" {
  due = start + 5m
  var timers = Scheduler<Text>.new()
  timers.set("deferrable", Schedule { due, early: 2m, is_deferrable: true })
  timers.set("older", Schedule { due, late: 1m })
  timers.set("newer", Schedule { due })
  timers.set("opens first", Schedule { due, early: 1m })
  expect timers.list().map(timer => timer.key) == ["opens first", "older", "newer", "deferrable"]
  expect timers.keys_fired_at(5m) == ["opens first", "older", "newer", "deferrable"]
}

test "many timers with the same schedule fire in the order that they were set, every time" {
  keys = List.filled_by(2000, at => at * 7 % 2000)
  var timers = Scheduler<Int>.new()
  for key in keys { timers.set(key, Schedule { due: start, period: 1m }) }
  for beat in 0..3 { expect timers.keys_fired_at(1m * beat) == keys }
}

test "the list has each timer that's still set, from its next occurrence on" {
  poll = Schedule { due: start + 1m, late: 1m, period: 10m }
  var timers = Scheduler<Text>.new()
  expect timers.list().is_empty()
  timers.set("poll", poll)
  timers.set("fired", window(1m, 2m))
  timers.set("canceled", window(3m, 4m))
  timers.set("backup", window(5m, 20m))
  timers.cancel("canceled")
  expect timers.keys_fired_at(2m) == ["poll", "fired"]
  expect timers.list() == [
    Timer { key: "backup", schedule: window(5m, 20m) },
    Timer { key: "poll", schedule: Schedule { ..poll, due: start + 11m } },
  ]
}

type Job = backup | retry(Int)

test "a timer can be moved or canceled by its key" {
  var timers = Scheduler<Job>.new()
  timers.set(:retry(7), window(1m, 2m))
  timers.set(:backup, window(8m, 9m))
  timers.set(:retry(7), window(3m, 4m))
  expect timers.next_wakeup()?.at == start + 4m
  expect timers.cancel(:retry(7)) == window(3m, 4m)
  expect timers.cancel(:retry(7)) is none
  expect timers.get(:backup) == window(8m, 9m)
  expect timers.keys_fired_at(9m) == [:backup]
}

fn expect_report_to_tell_apart<K: Key + Copy + Owned>(first: K, second: K) {
  var timers = Scheduler<K>.new()
  timers.set(first, window(1m, 5m))
  unforced = timers.wake(start + 2m)
  expect unforced.forced_by is none and unforced.saved == 1

  timers.set(first, window(3m, 5m))
  timers.set(second, window(4m, 9m))
  forced = timers.wake(start + 5m)
  expect forced.forced_by is some(cause) and cause == first
  expect forced.fired.map(firing => firing.key) == [first, second]
  expect timers.totals == Totals { wakeups: 1, saved: 2 }
}

// The proofs don't cover these types. A key that's none mustn't be taken for "no timer".
test "keys can be optionals, tuples or lists" {
  expect_report_to_tell_apart<Int?>(none, 0)
  expect_report_to_tell_apart<Int?>(0, none)
  expect_report_to_tell_apart<(Int, Text)>((0, ""), (0, "a"))
  expect_report_to_tell_apart<List<u8>>([], [0])
}

test "a deferrable timer never asks for a wakeup" {
  var timers = Scheduler<Text>.new()
  timers.set("logs", Schedule { due: start + 1m, is_deferrable: true })
  expect timers.next_wakeup() is none
}

test "a deferrable timer rides on the first wakeup after it opens, however late that is" {
  var timers = Scheduler<Text>.new()
  timers.set("overdue", Schedule { ..window(1m, 2m), is_deferrable: true })
  timers.set("open", Schedule { ..window(3m, 6m), is_deferrable: true })
  timers.set("not yet", Schedule { ..window(6m, 7m), is_deferrable: true })
  timers.set("alarm", window(5m, 5m))
  expect timers.next_wakeup() == Alarm { at: start + 5m, forced_by: "alarm" }
  fired = timers.wake(start + 5m).fired.map(firing => (firing.key, firing.missed))
  expect fired == [("overdue", 1), ("open", 0), ("alarm", 0)]
  expect timers.next_wakeup() is none and timers.get("not yet") is not none
}

test "a repeating timer keeps its beat, whether it fires early, late or after its window" {
  offset = each(-1m, 0s, 2m, 5m)
  var timers = Scheduler<Text>.new()
  timers.set("poll", Schedule { due: start, early: 1m, late: 2m, period: 10m })
  for beat in 0..1000 {
    due = start + 10m * beat
    expect timers.next_wakeup()?.at == due + 2m
    expect timers.wake(due + offset).fired.map(firing => firing.due) == [due]
  }
}

test "a year of missed occurrences comes as one firing" {
  var timers = Scheduler<Text>.new()
  timers.set("tick", Schedule { due: start, period: 1ms })
  now = start + 24h * 365
  missed = 31_536_000_000
  expect timers.wake(now).fired
    == [Firing { key: "tick", due: start, occurrences: missed + 1, missed }]
  expect timers.get("tick")?.due == now + 1ms
}

test "occurrences whose windows overlap share a wakeup" {
  var timers = Scheduler<Text>.new()
  timers.set("poll", Schedule { due: start, late: 25m, period: 10m })
  expect timers.wake(start + 25m).fired
    == [Firing { key: "poll", due: start, occurrences: 3, missed: 0 }]
  expect timers.next_wakeup()?.at == start + 55m
}

test "nothing fires again if the clock is set back" {
  var timers = Scheduler<Text>.new()
  timers.set("poll", Schedule { due: start, period: 10m })
  expect timers.keys_fired_at(20m) == ["poll"]
  for elapsed in [0m, 10m, 20m] { expect timers.keys_fired_at(elapsed).is_empty() }
  expect timers.keys_fired_at(30m) == ["poll"]
}

test "a wakeup reports who forced it and what it saved" {
  var timers = Scheduler<Text>.new()
  timers.set("mail", window(1m, 9m))
  timers.set("weather", window(3m, 5m))
  timers.set("news", window(4m, 6m))
  timers.set("logs", Schedule { ..window(1m, 9m), is_deferrable: true })
  timers.set("backup", window(10m, 20m))
  together = timers.wake(start + 5m)
  expect together.forced_by == "weather" and together.saved == 2
  alone = timers.wake(start + 20m)
  expect alone.forced_by == "backup" and alone.saved == 0
  expect timers.totals == Totals { wakeups: 2, saved: 2, free_rides: 1 }
}

test "if the device was awake anyway, no timer is blamed" {
  var timers = Scheduler<Text>.new()
  timers.set("mail", window(1m, 9m))
  wakeup = timers.wake(start + 2m)
  expect wakeup.forced_by is none and wakeup.saved == 1
  expect timers.totals == Totals { wakeups: 0, saved: 1 }
}

test "sleeping through a window isn't a saving" {
  var timers = Scheduler<Text>.new()
  timers.set("tea", window(1m, 2m))
  timers.set("poll", Schedule { due: start + 10m, late: 1m, period: 10m })
  wakeup = timers.wake(start + 1h)
  expect wakeup.forced_by == "tea"
  expect wakeup.saved == 1  // Only the last of the six polls is in its window.
}

test "savings can add up to more than 64 bits" {
  var timers = Scheduler<Int>.new()
  for key in 0..64 {
    timers.set(key, Schedule { due: start, early: longest, period: 1us })
  }

  expect timers.wake(start).saved == i128(last_moment.micros() + 1) * 64 - 1
}

test "a lead lets a slow device wake inside the window" {
  var timers = Scheduler<Text>.new(lead: 2s)
  timers.set("mail", window(10s, 60s))
  expect timers.next_wakeup() == Alarm { at: start + 58s, forced_by: "mail" }
  wakeup = timers.wake(start + each(58s, 59s, 60s))
  expect wakeup.forced_by == "mail" and wakeup.fired[0].missed == 0
}

test "the lead isn't cut short for another timer, waking or deferrable" {
  var timers = Scheduler<Text>.new(lead: 10s)
  timers.set("mail", window(10s, 60s))
  timers.set("news", window(55s, 90s))
  timers.set("logs", Schedule { ..window(58s, 90s), is_deferrable: true })
  expect timers.next_wakeup() == Alarm { at: start + 50s, forced_by: "mail" }
  expect timers.keys_fired_at(50s) == ["mail"]
}

// Sets the timers in this order.
fn scheduler_of(lead: Tolerance, windows: [(Text, Schedule)]) -> Scheduler<Text> {
  var timers = Scheduler<Text>.new(lead)
  for (key, schedule) in windows { timers.set(key, schedule) }
  timers
}

test "with a lead, windows that only touch take two wakeups" {
  windows: List<(Text, Schedule)> = [("a", window(0s, 10s)), ("b", window(10s, 20s))]
  var with_no_lead = scheduler_of(0s, windows), with_lead = scheduler_of(100ms, windows)
  expect wake_when_told(edit with_no_lead)
    == [Woken { at: 10s, forced_by: "a", fired: ["a", "b"], saved: 1 }]
  expect wake_when_told(edit with_lead) == [
    Woken { at: 9.9s, forced_by: "a", fired: ["a"] },
    Woken { at: 19.9s, forced_by: "b", fired: ["b"] },
  ]
}

test "windows that overlap by the lead share a wakeup" {
  var timers = Scheduler<Text>.new(lead: 100ms)
  timers.set("a", window(0s, 10s))
  timers.set("b", window(9.9s, 20s))
  expect timers.next_wakeup() == Alarm { at: start + 9.9s, forced_by: "a" }
  wakeup = timers.wake(start + 10s)
  expect wakeup.fired.map(firing => (firing.key, firing.missed)) == [("a", 0), ("b", 0)]
  expect wakeup.saved == 1 and timers.next_wakeup() is none
}

test "the earliest last safe moment forces the wakeup, even if another window closes first" {
  var timers = scheduler_of(100ms, [("a", window(10s, 10s)), ("b", window(0s, 10.05s))])
  expect wake_when_told(edit timers) == [
    Woken { at: 9.95s, forced_by: "b", fired: ["b"] },
    Woken { at: 10s, forced_by: "a", fired: ["a"] },
  ]
}

test "when last safe moments tie, the window that closes first forces the wakeup" {
  exact: (Text, Schedule) = ("a", window(10s, 10s))
  other: (Text, Schedule) = ("b", each(window(0s, 10.1s), window(10s, 10.05s)))
  var timers = scheduler_of(100ms, each([exact, other], [other, exact]))
  expect wake_when_told(edit timers).map(wakeup => (wakeup.at, wakeup.forced_by, wakeup.saved))
    == [(10s, "a", 1)]
}

test "a timer that's set after its last safe moment asks for a wakeup at once" {
  var timers = Scheduler<Text>.new(lead: 10s)
  expect timers.keys_fired_at(55s).is_empty()
  timers.set("mail", window(10s, 60s))
  expect timers.next_wakeup()?.at == start + 50s
  expect timers.wake(start + 56s).fired.map(firing => firing.missed) == [0]
}

test "the longest lead wakes the device as each window opens, at either end of time" {
  (first, last) = (first_moment - start, last_moment - start)
  var timers = scheduler_of(longest, [("last", window(last, last)), ("first", window(first, 0s))])
  expect wake_when_told(edit timers) == [
    Woken { at: first, forced_by: "first", fired: ["first"] },
    Woken { at: last, forced_by: "last", fired: ["last"] },
  ]
}

test "a lead that's longer than the window doesn't wake the device for nothing" {
  var timers = Scheduler<Text>.new(lead: 1h)
  timers.set("mail", window(10s, 60s))
  expect timers.next_wakeup()?.at == start + 10s
}
