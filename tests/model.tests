// Compares the package with a slow model that's written from SPEC.md. The model works in whole
// microseconds, looks at one occurrence at a time, and uses none of the package's arithmetic.

import wakeups { Firing, Schedule, Scheduler, Totals, Wakeup }

// The ranges are small, so that windows often overlap and tie.
type Name = Int where 0 <= it <= 4
type Tick = Int where -5 <= it <= 30
type Span = Int where 0 <= it <= 7
type Step = set(Name, Setting) | cancel(Name) | wake_at(Tick) | wake_when_told

// A timer with a period of 0 fires once.
data Setting { first_due: Tick, early: Span, late: Span, period: Span, is_deferrable: Bool }

data Pending { name: Int, setting: Setting, times_fired: Int = 0 }

data Model { timers: List<Pending> = [], totals: Totals = Totals {} }

fn moment(tick: Int) -> Moment { Moment.epoch() + 1us * tick }

fn Pending.due(self) -> Int { @setting.first_due + @setting.period * @times_fired }

fn Pending.opens(self) -> Int { @due() - @setting.early }

fn Pending.closes(self) -> Int { @due() + @setting.late }

fn Pending.is_finished(self) -> Bool { @setting.period == 0 and @times_fired > 0 }

fn Pending.schedule(self) -> Schedule {
  Schedule {
    due: moment(@due()),
    early: 1us * @setting.early,
    late: 1us * @setting.late,
    period: if @setting.period == 0 { none } else { 1us * @setting.period },
    is_deferrable: @setting.is_deferrable,
  }
}

// Returns when to wake, and the timers that could fairly be blamed for it.
fn Model.alarm(self, lead: Int) -> (Int, List<Int>)? {
  waking = @timers.filter(timer => not timer.setting.is_deferrable)
  deadline = try waking.map(timer => timer.closes()).min()
  var at = deadline
  while deadline - at < lead and not waking.any(timer => timer.opens() == at) { at -= 1 }
  (at, waking.filter(timer => timer.closes() == deadline).map(timer => timer.name))
}

fn Model.wake(edit self, now: Int, forced_by: Int?) -> Wakeup<Int> {
  var fired = List<Firing<Int>>(), saved = 0
  for edit timer in @timers {
    var firing = Firing { key: timer.name, due: moment(timer.due()), occurrences: 0, missed: 0 }
    while not timer.is_finished() and timer.opens() <= now {
      is_missed = timer.closes() < now
      is_cause = forced_by == timer.name and firing.occurrences == 0
      if timer.setting.is_deferrable {
        @totals.free_rides += 1
      } else if not is_missed and not is_cause {
        saved += 1
      }

      if is_missed { firing.missed += 1 }
      firing.occurrences += 1
      timer.times_fired += 1
    }

    if firing.occurrences > 0 { fired.push(firing) }
  }

  @timers.retain(timer => not timer.is_finished())
  if forced_by is not none { @totals.wakeups += 1 }
  @totals.saved += saved
  Wakeup { forced_by, fired, saved }
}

fn wake_both(edit timers: Scheduler<Int>, edit model: Model, now: Int) -> Wakeup<Int> {
  wakeup = timers.wake(moment(now))
  if model.alarm(timers.lead.micros()) is some((at, causes)) and at <= now {
    expect wakeup.forced_by is some(name) and causes.has(name)
  } else {
    expect wakeup.forced_by is none
  }

  expected = model.wake(now, wakeup.forced_by)
  expect wakeup.saved == expected.saved
  expect by_key(wakeup.fired) == by_key(expected.fired)
  expect wakeup.fired.map(firing => firing.due).is_sorted()
  wakeup
}

fn by_key(fired: [Firing<Int>]) -> List<Firing<Int>> { fired.sorted_by(firing => firing.key) }

test "it agrees with the model" (lead: Span, steps: List<Step>) {
  var timers = Scheduler<Int>.new(lead: 1us * lead), model = Model {}
  for step in steps {
    match step {
      :set(name, setting) => {
        timers.set(name, Pending { name, setting }.schedule())
        model.timers.retain(timer => timer.name != name)
        model.timers.push(Pending { name, setting })
      }
      :cancel(name) => {
        expect (timers.cancel(name) is not none) == model.timers.any(timer => timer.name == name)
        model.timers.retain(timer => timer.name != name)
      }
      :wake_at(now) => _ = wake_both(edit timers, edit model, now)
      :wake_when_told => if timers.next_wakeup() is some(alarm) {
        deferrable =
          model.timers.filter(timer => timer.setting.is_deferrable).map(timer => timer.name)
        wakeup = wake_both(edit timers, edit model, alarm.at.micros())
        expect wakeup.fired.any(firing => firing.key == alarm.forced_by)
        expect wakeup.fired.all(firing => firing.missed == 0 or deferrable.has(firing.key))
      }
    }

    expect timers.next_wakeup()?.at == model.alarm(lead).map(((at, _)) => moment(at))
    expect timers.totals == model.totals
    for name in 0..=4 {
      expect timers.get(name) == model.timers.first_where(timer => timer.name == name)?.schedule()
    }
  }
}

// Tries every set of times from 0 to 7, with a bit for each.
fn fewest_wakeups(windows: [(Span, Span)]) -> Int? {
  var sizes = List<Int>()
  for bits in 0..256 {
    times = List.filled_by(8, time => time).filter(time => ((bits >> time) & 1) == 1)
    if windows.all(((a, b)) => times.any(time => min(a, b) <= time <= max(a, b))) {
      sizes.push(times.size)
    }
  }

  sizes.min()
}

test "a search of every plan finds none with fewer wakeups" (
  lead: Span,
  windows: List<(Span, Span)>,
) {
  var timers = Scheduler<Int>.new(lead: 1us * lead)
  for name, (a, b) in windows {
    timers.set(name, Schedule {
      due: moment(a),
      early: 1us * max(a - b, 0),
      late: 1us * max(b - a, 0),
    })
  }

  while timers.next_wakeup() is some(alarm) { _ = timers.wake(alarm.at) }
  expect timers.totals.wakeups == fewest_wakeups(windows)
  expect timers.totals.saved == windows.size - timers.totals.wakeups
}
