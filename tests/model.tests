// Compares the package with a slow model that's written from SPEC.md and NOTES.md. The model works
// in whole microseconds, looks at one occurrence at a time, and uses none of the package's
// arithmetic.

import wakeups { Alarm, Firing, OutOfRange, Schedule, Scheduler, Timer, Totals, Wakeup }

// The ranges are small, so that windows often overlap and tie.
type Name = Int where 0 <= it <= 4
type Tick = Int where -5 <= it <= 30
type Span = Int where 0 <= it <= 7

type Step =
  | set(Name, Setting)
  | cancel(Name)
  | wake_at(Tick)
  | wake_when_told
  | change_clock(Tick, Tick)
  | save_and_restore

// A timer with a period of 0 fires once.
data Setting {
  first_due: Tick,
  early: Span,
  late: Span,
  period: Span,
  is_deferrable: Bool,
  is_pinned: Bool = false,
}

// The setting's ticks count from `origin`. `jumps` adds up the changes of the clock that have moved
// the timer.
data Pending { name: Int, setting: Setting, origin: Int, times_fired: Int = 0, jumps: Int = 0 }

// The timer that has waited longest is first.
data Model { is_punctual: Bool, timers: List<Pending> = [], totals: Totals = Totals {} }

// The model counts this in microseconds, as it does every time.
const last_moment = 1 << 59

fn moment(tick: Int) -> Moment { Moment.epoch() + 1us * tick }

fn Pending.due(self) -> Int {
  @origin + @setting.first_due + @setting.period * @times_fired + @jumps
}

fn Pending.opens(self) -> Int { @due() - @setting.early }

fn Pending.closes(self) -> Int { min(@due() + @setting.late, last_moment) }

fn Pending.last_safe(self, lead: Int) -> Int { max(@closes() - lead, @opens()) }

fn Pending.is_finished(self) -> Bool {
  (@setting.period == 0 and @times_fired > 0) or @due() > last_moment
}

fn Pending.schedule(self) -> Schedule {
  Schedule {
    due: moment(@due()),
    early: 1us * @setting.early,
    late: 1us * @setting.late,
    period: if @setting.period == 0 { none } else { 1us * @setting.period },
    is_deferrable: @setting.is_deferrable,
    is_pinned: @setting.is_pinned,
  }
}

fn Model.alarm(self, lead: Int) -> Alarm<Int>? {
  waking = @timers.filter(timer => not timer.setting.is_deferrable)
  at = try waking.map(timer => timer.last_safe(lead)).min()
  tied = waking.filter(timer => timer.last_safe(lead) == at)
  cause = try tied.first_where(timer => tied.all(other => timer.closes() <= other.closes()))
  if not @is_punctual { return Alarm { at: moment(at), forced_by: cause.name } }

  // One-time timers have to share every wakeup that they would have.
  var time = min(cause.due(), at)
  if waking.all(timer => timer.setting.period == 0) {
    while waking.any(timer => time < timer.opens() <= at) { time += 1 }
  }

  Alarm { at: moment(time), forced_by: cause.name }
}

fn Model.wake(edit self, lead: Int, now: Int) -> Wakeup<Int> {
  forced_by: Int? = if @alarm(lead) is some(alarm) and alarm.at <= moment(now) {
    alarm.forced_by
  } else {
    none
  }

  // Sorts are stable, so timers that tie stay in order of how long they've waited.
  var opened = @timers.filter(timer => timer.opens() <= now)
  opened.sort_by(timer => (timer.setting.is_deferrable, timer.opens()))
  @timers.retain(timer => timer.opens() > now)

  var fired = List<Firing<Int>>(), saved = 0, is_charged = false
  for edit timer in opened {
    var firing = Firing { key: timer.name, due: moment(timer.due()), occurrences: 0, missed: 0 }
    while not timer.is_finished() and timer.opens() <= now {
      is_missed = timer.closes() < now
      if timer.setting.is_deferrable {
        @totals.free_rides += 1
      } else if not is_missed {
        if forced_by == timer.name and not is_charged { is_charged = true } else { saved += 1 }
      }

      if is_missed { firing.missed += 1 }
      firing.occurrences += 1
      timer.times_fired += 1
    }

    fired.push(firing)
    if not timer.is_finished() { @timers.push(timer) }
  }

  if forced_by is not none { @totals.wakeups += 1 }
  @totals.saved += saved
  Wakeup { forced_by, fired: fired.sorted_by(firing => firing.due), saved }
}

// Returns false if the change is refused.
fn Model.change_clock(edit self, jump: Int) -> Bool {
  var moved = copy @timers
  for edit timer in moved {
    if not timer.setting.is_pinned and timer.due() != last_moment { timer.jumps += jump }
  }

  if moved.any(timer => timer.due().abs() > last_moment) { return false }
  @timers = moved
  true
}

// Picks out the first timer again and again. In a tie, that's the one that has waited longest.
fn Model.list(self) -> List<Timer<Int>> {
  var left = copy @timers, listed = List<Timer<Int>>()
  while left.find_min_by(each => (each.due(), each.setting.is_deferrable, each.opens()))
      is some(at) {
    timer = left.remove(at)
    listed.push(Timer { key: timer.name, schedule: timer.schedule() })
  }

  listed
}

fn wake_both(edit timers: Scheduler<Int>, edit model: Model, lead: Int, now: Int) -> Wakeup<Int> {
  wakeup = timers.wake(moment(now))
  expect wakeup == model.wake(lead, now)
  wakeup
}

fn compare_with_model(lead: Span, steps: [Step], is_punctual: Bool, origin: Int = 0) {
  var timers = Scheduler<Int>.new(lead: 1us * lead, is_punctual), model = Model { is_punctual }
  for step in steps {
    match step {
      :set(name, setting) => {
        timers.set(name, Pending { name, setting, origin }.schedule())
        model.timers.retain(timer => timer.name != name)
        model.timers.push(Pending { name, setting, origin })
      }
      :cancel(name) => {
        expect (timers.cancel(name) is not none) == model.timers.any(timer => timer.name == name)
        model.timers.retain(timer => timer.name != name)
      }
      :wake_at(now) => _ = wake_both(edit timers, edit model, lead, origin + now)
      :wake_when_told => if timers.next_wakeup() is some(alarm) {
        deferrable =
          model.timers.filter(timer => timer.setting.is_deferrable).map(timer => timer.name)
        wakeup = wake_both(edit timers, edit model, lead, alarm.at.micros())
        expect wakeup.fired.any(firing => firing.key == alarm.forced_by)
        expect wakeup.fired.all(firing => firing.missed == 0 or deferrable.has(firing.key))
      }
      :change_clock(from, to) => if model.change_clock(to - from) {
        timers.change_clock(moment(origin + from), moment(origin + to))
      } else {
        expect timers.change_clock(moment(origin + from), moment(origin + to)) fails OutOfRange {}
      }
      :save_and_restore => timers = Scheduler<Int>.restore(timers.save())
    }

    expect timers.next_wakeup() == model.alarm(lead)
    expect timers.totals == model.totals and timers.is_punctual == is_punctual
    expect timers.list() == model.list()
    for name in 0..=4 {
      expect timers.get(name) == model.timers.first_where(timer => timer.name == name)?.schedule()
    }
  }
}

test "it agrees with the model" (lead: Span, steps: List<Step>) {
  compare_with_model(lead, steps, is_punctual: each(false, true))
}

// The highest tick is the last Moment, so timers are set for it, repeat onto it and are moved onto
// it.
test "it agrees with the model at the last Moment" (lead: Span, steps: List<Step>) {
  compare_with_model(lead, steps, is_punctual: each(false, true), origin: last_moment - 30)
}

// Random steps seldom make two repeating timers tie after they've fired, so this tries every pair
// of small timers. The leads make none, some and most of their windows short.
test "it breaks ties as the model does" {
  lead: Span = each(0, 1, 2)
  is_punctual = each(false, true)
  var settings = List<Setting>()
  for first_due in 0..=2 {
    for (early, late) in [(0, 0), (0, 1), (1, 0), (1, 1)] {
      for period in 0..=3 {
        for is_deferrable in [false, true] {
          settings.push(Setting { first_due, early, late, period, is_deferrable })
        }
      }
    }
  }

  wakeups = List.filled(4, Step.wake_when_told)
  for first in settings {
    for second in settings {
      // The keys are in the opposite order, so that they can't be what breaks a tie.
      sets: List<Step> = [:set(1, first), :set(0, second)]
      compare_with_model(lead, sets + wakeups, is_punctual)
    }
  }
}

// A change of the clock can make a tie between timers that had none, whichever was due first.
test "it breaks ties as the model does after changes of the clock and restores" {
  var steps = List<Step>()
  for name in [2, 0, 1] {
    (first_due, is_pinned) = each((0, false), (1, true), (2, false))
    setting = Setting { first_due, early: 0, late: 1, period: 2, is_deferrable: false, is_pinned }
    steps.push(:set(name, setting))
  }

  for to in [each(0, 2), each(0, 2)] {
    steps += [:change_clock(1, to), :wake_when_told, :save_and_restore]
  }

  compare_with_model(each(0, 2), steps, is_punctual: each(false, true))
}

// Tries every set of times from 0 to 7, with a bit for each. A time suits a window if it's inside
// with the lead to spare, or is the opening.
fn fewest_wakeups(windows: [(Span, Span)], lead: Span) -> Int? {
  var sizes = List<Int>()
  for bits in 0..256 {
    times = List.filled_by(8, time => time).filter(time => ((bits >> time) & 1) == 1)
    if windows.all(
      ((a, b)) => times.any(time => time == min(a, b) or min(a, b) < time <= max(a, b) - lead)
    ) {
      sizes.push(times.size)
    }
  }

  sizes.min()
}

test "a search of every plan finds no safe one with fewer wakeups" (
  lead: Span,
  windows: List<(Span, Span)>,
) {
  var timers = Scheduler<Int>.new(lead: 1us * lead, is_punctual: each(false, true))
  for name, (a, b) in windows {
    timers.set(name, Schedule {
      due: moment(a),
      early: 1us * max(a - b, 0),
      late: 1us * max(b - a, 0),
    })
  }

  while timers.next_wakeup() is some(alarm) { _ = timers.wake(alarm.at) }
  expect timers.totals.wakeups == fewest_wakeups(windows, lead)
  expect timers.totals.saved == windows.size - timers.totals.wakeups
}
