// Saving and restoring, as a caller sees it.

import bytes { Anywhere, Bytes }
import wakeups { Alarm, Firing, Schedule, Scheduler, Totals }
import ./helpers { first_moment, last_moment, longest, start }

// Returns a scheduler that has had one wakeup, and has a waking and a deferrable timer left.
fn station() -> Scheduler<Text> {
  var timers = Scheduler<Text>.new(lead: 100ms)
  timers.set("poll", Schedule { due: start + 10m, early: 1m, late: 1m, period: 10m })
  timers.set("upload", Schedule { due: start + 10m, late: 5m })
  timers.set("logs", Schedule { due: start + 5m, period: 30m, is_deferrable: true })
  expect timers.list().map(timer => timer.key) == ["logs", "poll", "upload"]
  _ = timers.wake(start + 10m + 59.9s)
  timers
}

test "a save holds the lead, the totals and every timer" {
  timers = Scheduler<Text>.restore(station().save())
  expect timers.lead == 100ms
  expect timers.totals == Totals { wakeups: 1, saved: 1, free_rides: 1 }
  expect timers.list().map(timer => (timer.key, timer.schedule.due - start))
    == [("poll", 20m), ("logs", 35m)]
  expect timers.next_wakeup() == Alarm { at: start + 20m + 59.9s, forced_by: "poll" }
}

test "a scheduler with no timers comes back with its lead" {
  timers = Scheduler<Text>.restore(Scheduler<Text>.new(lead: 1s).save())
  expect timers.lead == 1s and timers.list().is_empty() and timers.next_wakeup() is none
}

test "restored timers keep their order, and have waited longer than one that's set afterward" {
  schedule = Schedule { due: start + 10s, late: 5s }
  var before = Scheduler<Text>.new()
  for key in ["b", "c", "a", "b"] { before.set(key, schedule) }
  var timers = Scheduler<Text>.restore(before.save())
  timers.set("d", schedule)
  expect timers.list().map(timer => timer.key) == ["c", "a", "b", "d"]
  expect timers.next_wakeup() == Alarm { at: start + 15s, forced_by: "c" }
  wakeup = timers.wake(start + 15s)
  expect wakeup.forced_by == "c" and wakeup.saved == 3
  expect wakeup.fired.map(firing => firing.key) == ["c", "a", "b", "d"]
}

test "restored timers whose last safe moments tie go by their closings, and then by the longest wait" {
  var before = Scheduler<Text>.new(lead: 10s)
  before.set("a", Schedule { due: start, late: 30s })
  before.set("b", Schedule { due: start + 20s, late: 3s })
  for key in ["c", "d"] { before.set(key, Schedule { due: start + 20s, late: 1s }) }
  var timers = Scheduler<Text>.restore(before.save())
  for key in ["c", "d", "b", "a"] {
    expect timers.next_wakeup() == Alarm<Text> { at: start + 20s, forced_by: key }
    timers.cancel(key)
  }
}

test "going back an hour doesn't silence a heartbeat, or repeat a pinned alarm" {
  var before = Scheduler<Text>.new()
  before.set("heartbeat", Schedule { due: start + 2h + 5m, early: 1m, period: 5m })
  before.set("alarm", Schedule { due: start + 2h, late: 1m, period: 24h, is_pinned: true })
  expect before.wake(start + 2h + 1m).fired.map(firing => firing.key) == ["alarm"]

  var timers = Scheduler<Text>.restore(before.save()), wakeups = 0
  timers.change_clock(from: start + 2h + 1m, to: start + 1h + 1m)
  expect timers.get("heartbeat")?.due == start + 1h + 5m
  expect timers.get("alarm")?.due == start + 26h
  while timers.next_wakeup() is some(alarm) and alarm.at <= start + 3h {
    expect timers.wake(alarm.at).fired
      == [Firing { key: "heartbeat", due: alarm.at, occurrences: 1, missed: 0 }]
    wakeups += 1
  }

  expect wakeups == 24
}

test "restored timers that are due or overdue stay that way when the clock is set back" {
  var before = Scheduler<Text>.new()
  before.set("heartbeat", Schedule { due: start + 8h + 5m, early: 1m, period: 5m })
  before.set("logs", Schedule { due: start + 8h + 2m, is_deferrable: true })

  var timers = Scheduler<Text>.restore(before.save())
  timers.change_clock(from: start + 8h + 5m, to: start)
  wakeup = timers.wake(start)
  expect wakeup.forced_by == "heartbeat"
  expect wakeup.fired == [
    Firing { key: "logs", due: start - 3m, occurrences: 1, missed: 1 },
    Firing { key: "heartbeat", due: start, occurrences: 1, missed: 0 },
  ]

  expect timers.get("heartbeat")?.due == start + 5m
}

test "a save is refused if it's cut short, added to, or changed in any one byte" {
  saved = station().save()
  for size in 0..saved.size { expect Scheduler<Text>.restore(saved[..size]) fails :damaged }
  for number in 0..256 {
    byte = u8(number)
    for at in 0..=saved.size {
      var longer = copy saved
      longer.insert(at, byte)
      expect Scheduler<Text>.restore(longer) fails :damaged
    }

    for at in 0..saved.size {
      var changed = copy saved
      changed[at] = byte
      if changed != saved { expect Scheduler<Text>.restore(changed) fails :damaged }
    }
  }
}

test "the ends of every range come back, and so do totals of over 64 bits" {
  var before = Scheduler<Int>.new(lead: longest)
  for key in 0..128 {
    before.set(key, Schedule { due: start, early: longest, period: 1us, is_deferrable: key < 64 })
  }

  _ = before.wake(start)
  before.set(0, Schedule { due: first_moment, early: longest, late: longest, period: longest })
  before.set(1, Schedule { due: last_moment, period: 1us })
  timers = Scheduler<Int>.restore(before.save())
  expect timers.lead == longest and timers.list() == before.list()
  expect timers.totals == before.totals and timers.totals.free_rides > 1 << 64
}

test "a save is refused if its keys can't be read as the type that's asked for" {
  expect Scheduler<Int>.restore(station().save()) fails :invalid
}

type Job = backup | retry(Int) | fetch(Text)
type Nested = leaf | inside(Nested)

fn expect_keys_to_come_back<K: Key + Copy + Owned + Bytes<Anywhere>>(keys: [K]) {
  var timers = Scheduler<K>.new()
  for key in keys { timers.set(key, Schedule { due: start }) }
  expect Scheduler<K>.restore(timers.save()).list().map(timer => timer.key) == keys
}

test "keys can be whole numbers, texts or cases, or be made of those" {
  expect_keys_to_come_back<Int>([Int.max_value(), 0, Int.min_value()])
  expect_keys_to_come_back<u8>([255, 0])
  expect_keys_to_come_back<u64>([u64.max_value(), 0])
  expect_keys_to_come_back<i128>([1 << 100, -1])
  expect_keys_to_come_back<Text>(["thé", "", "long".repeat(20_000)])
  expect_keys_to_come_back<Job>([:retry(2), :backup, :retry(1), :fetch("news")])
  expect_keys_to_come_back<Int?>([0, none])
  expect_keys_to_come_back<(Int, Text)>([(0, "a"), (0, "")])
  expect_keys_to_come_back<List<u8>>([[0], []])
  expect_keys_to_come_back<Nested>([:leaf, :inside(:leaf)])
}

test "a key that's nested too deeply to restore isn't saved" {
  var timers = Scheduler<Nested>.new(), key = Nested.leaf
  for depth in 0..300 {
    timers = Scheduler.new()
    timers.set(key, Schedule { due: start })
    saved = timers.save() catch _ {
      expect depth > 240
      break
    }

    expect Scheduler<Nested>.restore(saved).list() == timers.list()
    key = :inside(key)
  }

  expect timers.save() fails TooDeep {}
}
