// Saves that no scheduler wrote. Their checksums are right, so it's the contents that are judged.

import bytes { Bytes }
import ./envelope
import ./tests/helpers { first_moment, last_moment, longest }
import ./wakeups { Schedule, Scheduler }

// These are written as a save's own records are, but can hold any numbers.
data RawSave { lead: Int = 0, totals: RawTotals = RawTotals {}, schedules: List<RawSchedule> = [] }
data RawTotals { wakeups: Int = 0, saved: i128 = 0, free_rides: i128 = 0 }

data RawSchedule {
  due: Int = 0,
  early: Int = 0,
  late: Int = 0,
  period: Int? = none,
  is_deferrable: Bool = false,
  is_pinned: Bool = false,
}

RawSave is Bytes

fn RawSave.restore(self, keys: [Int] = [], version: u8 = 1) -> Scheduler<Int> {
  Scheduler<Int>.restore(envelope.wrap([version] + bytes.encode(self) + bytes.encode(copy keys)))
}

test "a forged save with possible values is accepted" {
  expect RawSave { schedules: [RawSchedule { period: 1 }] }.restore([7]).get(7)
    == Schedule { due: Moment.epoch(), period: 1us }
}

test "an unknown version is refused, and so is a missing one" {
  expect RawSave {}.restore(version: 0) fails :unknown_version(0)
  expect RawSave {}.restore(version: 3) fails :unknown_version(3)
  expect Scheduler<Int>.restore(envelope.wrap([])) fails :invalid
}

test "an impossible schedule is refused" {
  schedule = each(
    RawSchedule { early: -1 },
    RawSchedule { late: -1 },
    RawSchedule { late: longest.micros() + 1 },
    RawSchedule { period: 0 },
    RawSchedule { period: -1 },
    RawSchedule { due: last_moment.micros() + 1 },
    RawSchedule { due: first_moment.micros() - 1 },
  )

  expect RawSave { schedules: [schedule] }.restore([7]) fails :invalid
}

test "bytes after the keys are refused" {
  saved = Scheduler<Int>.new().save()
  contents = envelope.unwrap(saved) else panic("it was just saved")
  expect Scheduler<Int>.restore(envelope.wrap(contents + [0])) fails :invalid
}

test "a negative lead is refused" { expect RawSave { lead: -1 }.restore() fails :invalid }

test "a key is refused if it's repeated, missing or left over" {
  last = RawSchedule { is_deferrable: each(false, true) }
  save = RawSave { schedules: [RawSchedule {}, RawSchedule {}, last] }
  expect save.restore([1, 2, 3]).list().size == 3
  expect save.restore([1, 2, 1]) fails :invalid
  expect save.restore([1, 2]) fails :invalid
  expect save.restore([1, 2, 3, 4]) fails :invalid
}

test "a total is refused if it's negative, or more than any device could count" {
  totals = each(
    RawTotals { wakeups: -1 },
    RawTotals { saved: -1 },
    RawTotals { free_rides: -1 },
    RawTotals { wakeups: 1 << 62 },
    RawTotals { saved: 1 << 126 },
    RawTotals { free_rides: 1 << 126 },
  )

  expect RawSave { totals }.restore() fails :invalid
}

fn expect_to_work(take timers: Scheduler<Int>) {
  keys = timers.list().map(timer => timer.key)
  expect timers.wake(last_moment).fired.map(firing => firing.key) == keys
  expect timers.list().is_empty() and timers.next_wakeup() is none
}

test "any numbers are either refused, or give a scheduler that works" (
  lead: Int,
  totals: RawTotals,
  timers: List<(Int, RawSchedule)>,
) {
  version: u8 = each(1, 2)
  save = RawSave { lead, totals, schedules: timers.map(timer => timer.1) }
  expect_to_work(save.restore(timers.map(timer => timer.0), version) catch :invalid { return })
}

test "contents with any byte changed are either refused, or give a scheduler that works" {
  var timers = Scheduler<Int>.new(lead: 1s)
  timers.set(1, Schedule { due: Moment.epoch() + 1h, early: 1m, late: 1m, period: 1h })
  timers.set(2, Schedule { due: Moment.epoch(), is_deferrable: true, is_pinned: true })
  saved = timers.save()
  contents = envelope.unwrap(saved) else panic("it was just saved")
  for at in 1..contents.size {
    for byte in 0..256 {
      var changed = copy contents
      changed[at] = u8(byte)
      expect_to_work(Scheduler<Int>.restore(envelope.wrap(changed)) catch :invalid { continue })
    }
  }
}
