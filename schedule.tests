const start = Moment.epoch()
const longest = 1us * (1 << 60)

expect end_of_time + 1us == end_of_time

test "a window includes both of its ends" {
  schedule = Schedule { due: start, early: 1s, late: 2s, period: 10s }
  expect schedule.opened_by(start + 9s - 1us) == 1 and schedule.opened_by(start + 9s) == 2
  expect schedule.closed_before(start + 12s) == 1 and schedule.closed_before(start + 12s + 1us) == 2
}

test "a repeating timer stops at the end of time" {
  schedule = Schedule { due: end_of_time - 15s, early: 1h, period: 10s }
  expect schedule.opened_by(end_of_time) == 2
  expect schedule.remaining_after(end_of_time) is none
}

test "the widest window and the shortest period don't overflow" {
  beginning = start - longest
  schedule = Schedule { due: beginning, early: longest, late: longest, period: 1us }
  expect schedule.opened_by(beginning) == (1 << 60) + 1
  expect schedule.closed_before(beginning) == 0 and schedule.closed_before(end_of_time) == 0
}
