import ./tests/helpers { longest, start }

expect last_moment + 1us == last_moment and first_moment - 1us == first_moment

test "a window includes both of its ends" {
  schedule = Schedule { due: start, early: 1s, late: 2s, period: 10s }
  expect schedule.opened_by(start + 9s - 1us) == 1 and schedule.opened_by(start + 9s) == 2
  expect schedule.closed_before(start + 12s) == 1 and schedule.closed_before(start + 12s + 1us) == 2
}

test "a repeating timer stops at the last Moment" {
  schedule = Schedule { due: last_moment - 15s, early: 1h, period: 10s }
  expect schedule.opened_by(last_moment) == 2
  expect schedule.remaining_after(last_moment) is none
}

test "the widest window and the shortest period don't overflow" {
  schedule = Schedule { due: first_moment, early: longest, late: longest, period: 1us }
  expect schedule.opened_by(first_moment) == longest.micros() + 1
  expect schedule.closed_before(first_moment) == 0 and schedule.closed_before(last_moment) == 0
}
