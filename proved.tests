// These show that the laws in proved.stet are about runs in which something happens.

import ./tests/helpers { start }

test "a slow device hits a window that's as long as its lead, whenever another one opens" {
  var timers = Scheduler<Int>.new(lead: 10s)
  timers.set(0, Schedule { due: start + 60s, early: each(10s, 50s) })
  timers.set(1, Schedule { due: start + each(50s, 50s + 1us, 60s, 60s + 1us), late: 1h })
  run = run_slow_device(timers, 10s, start, [:wake(start + 1h)])
  expect run.now == start + 60s and run.timers.get(0) is none and run.misses == 0
}

test "a run only has misses if the device is slower than its lead" {
  steps: List<Step<Int>> = [
    :set(0, Schedule { due: start, late: 1m }),
    :set(1, Schedule { due: start + 1m, late: 1h }),
    :wake(start + 1h),
  ]

  expect run_slow_device(Scheduler.new(lead: 10s), 10s, start, steps).misses == 0
  expect run_slow_device(Scheduler.new(lead: 10s), 10s + 1us, start, steps).misses == 1
}

test "the laws about punctual schedulers are about a wakeup that moves" {
  var punctual = Scheduler<Int>.new(is_punctual: true), ordinary = Scheduler<Int>.new()
  poll = Schedule { due: start + 10m, early: 2m, late: 2m }
  punctual.set(0, poll)
  ordinary.set(0, poll)
  expect compare_alarms(punctual, ordinary) == (start + 10m, start + 12m)
  expect lone_alarm(punctual, 0)?.at == start + 10m
  expect run_slow_device(Scheduler.new(is_punctual: true), 0s, start, [
    :set(0, poll),
    :wake(start + 1h),
  ]).now == start + 10m
}

test "a timer that's set too late is excused until the next wakeup, which comes at once" {
  poll = Schedule { due: start + 10m, late: 1m, period: 10m }
  steps: List<Step<Int>> = [
    :set(0, poll),
    :set(1, Schedule { due: start + 5m }),
    :cancel(1),
    :wake(start + 1h),
    :set(2, Schedule { due: start }),
  ]

  before = run_slow_device(Scheduler.new(), 0s, start, steps)
  expect before.now == start + 11m and before.set_too_late.keys() == [2]
  after = run_slow_device(Scheduler.new(), 0s, start, steps + [:wake(start + 1h)])
  expect after.now == start + 11m and after.set_too_late.is_empty()
  expect after.timers.get(2) is none and after.timers.get(0)?.due == start + 20m
}

test "a run only excuses the timers that it begins with if they're already too late" {
  var timers = Scheduler<Int>.new(lead: 10s)
  timers.set(0, Schedule { due: start, late: 10s })
  timers.set(1, Schedule { due: start, late: 10s - 1us })
  expect run_slow_device(timers, 10s, start, []).set_too_late.keys() == [1]
}

test "a slow device fires the timers that are set just before the last Moment" {
  steps: List<Step<Int>> = [
    :set(0, Schedule { due: last_moment - 1m, late: each(1m, 1h) }),
    :set(1, Schedule { due: last_moment - 1m, late: 1m - 1us }),
    :wake(last_moment),
  ]

  timers = Scheduler<Int>.new(lead: 10s, is_punctual: each(false, true))
  expect run_slow_device(timers, 10s, last_moment - 1s, steps[..2]).set_too_late.has(1)
  run = run_slow_device(timers, 10s, last_moment - 1s, steps)
  expect run.now == last_moment and run.timers.list().is_empty()
}

test "a window that closes just short of the last Moment can be missed, and one that reaches it can't" {
  (late, misses) = each((1m - 1us, 1), (1m, 0), (1h, 0))
  var timers = Scheduler<Int>.new(lead: 10s, is_punctual: each(false, true))
  schedule = Schedule { due: last_moment - 1m, late }
  refused_change = Step<Int>.change_clock(start, start + 1h)
  expect count_misses_at_the_end(edit timers, 0, schedule, [refused_change, :wake(last_moment)])
    == misses
  expect timers.list().is_empty()
}

test "three waking timers in two wakeups save one, and a deferrable timer adds nothing" {
  var timers = Scheduler<Int>.new()
  for key, due in [1m, 2m, 9m] { timers.set(key, Schedule { due: start + due, late: 1m }) }
  timers.set(3, Schedule { due: start, late: 1h, is_deferrable: true })
  expect count_savings(edit timers) == 1 and timers.totals.wakeups == 2
}

test "a jump forward only excuses the pinned timers that it passes" {
  steps: List<Step<Int>> = [
    :set(0, Schedule { due: start + 10m, late: 1m }),
    :set(1, Schedule { due: start + 10m, late: 1m, is_pinned: true }),
    :set(2, Schedule { due: start + 2h, late: 1m, is_pinned: true }),
    :change_clock(start, start + 1h),
  ]

  expect run_slow_device(Scheduler.new(lead: 1s), 1s, start, steps).set_too_late.keys() == [1]
  run = run_slow_device(
    Scheduler.new(lead: 1s),
    1s,
    start,
    steps + List.filled(3, Step<Int>.wake(start + 24h)),
  )
  expect run.now == start + 2h + 1m and run.timers.list().is_empty() and run.misses == 0
}

test "an hour that's lived twice has more occurrences of an unpinned timer, but not a pinned one" {
  steps: List<Step<Text>> = [:wake(start + 1h), :change_clock(start + 1h, start), :wake(start + 1h)]
  for (is_pinned, occurrences, moved) in [(false, 12, -1h), (true, 6, 0s)] {
    var timers = Scheduler<Text>.new()
    poll = Schedule { due: start + 10m, period: 10m, is_pinned }
    expect follow_timer(edit timers, "poll", poll, steps)
      == Progress { occurrences, moved: moved.micros() }
  }
}

test "the laws about saves are about a save that succeeds" {
  var timers = Scheduler<Int>.new()
  timers.set(0, Schedule { due: start })
  expect save_and_restore(timers)?.list() == timers.list()
  expect refuses_damage(timers, each(Damage.cut_to(20), :add([0]), :change(12, 2)))
}
