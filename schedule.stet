// When one timer may fire.

// The ends of a Moment's range, about 18,000 years on each side of 1970. Arithmetic on a Moment
// stops at them, so a timer that's due "never" is due at the last, and repeating timers end there.
pub const last_moment = Moment.epoch() + 1us * (1 << 59)
pub const first_moment = Moment.epoch() - (last_moment - Moment.epoch())

// Code and claims both use these, so they're checked against the type itself.
claim every moment: Moment { first_moment <= moment <= last_moment }

pub type Tolerance = Duration where it >= 0s
pub type Period = Duration where it > 0s

// A number of occurrences, which may be too large for a Size.
pub type Count = Int where it >= 0

// A timer's window runs from `due - early` to `due + late`, and includes both ends.
pub data Schedule {
  due: Moment,
  early: Tolerance = 0s,
  late: Tolerance = 0s,
  // A repeating timer has an occurrence at `due`, `due + period`, `due + period * 2` and so on,
  // each with a window of its own. A timer with no period has just one.
  period: Period? = none,
  // A deferrable timer never wakes the device. Once its window has opened it fires at the next
  // wakeup, even if the window has closed by then.
  is_deferrable: Bool = false,
  // A pinned timer keeps its due times when the clock is changed, like an alarm for 07:00. Any
  // other timer measures time passing, so it keeps the time that it has left. But one that's next
  // due at the last Moment, which means "never", stays there as if it were pinned.
  is_pinned: Bool = false,
}

pub fn Schedule.opens(self) -> Moment {
  claim every now: Moment { (result <= now) == @has_opened(0, now) }

  @due - @early
}

pub fn Schedule.closes(self) -> Moment {
  claim every now: Moment { (result < now) == @has_closed(0, now) }

  @due + @late
}

// Counts the occurrences whose windows have opened, including those that have closed since.
pub fn Schedule.opened_by(self, now: Moment) -> Count {
  claim every n: Int {
    (0 <= n < result) == (@has_occurrence(n) and @has_opened(n, now))
  }

  @due_by(now.micros() + @early.micros())
}

// Counts the occurrences whose windows have closed.
pub fn Schedule.closed_before(self, now: Moment) -> Count {
  claim result <= @opened_by(now)
  claim every n: Int {
    (0 <= n < result) == (@has_occurrence(n) and @has_closed(n, now))
  }

  @due_by(now.micros() - @late.micros() - 1)
}

// This takes a number, since a wide tolerance can put the time outside a Moment's range.
fn Schedule.due_by(self, micros: Int) -> Count {
  claim every n: Int {
    (0 <= n < result) == (@has_occurrence(n) and @due_micros(n) <= micros)
  }

  if micros < @due.micros() { return 0 }
  period = @period else return 1
  elapsed = min(micros, last_moment.micros()) - @due.micros()
  elapsed / period.micros() + 1
}

// Returns the schedule of the occurrences that haven't opened yet, if there are any. It counts
// whole periods from `due`, and not from `now`, so that the timer doesn't drift.
pub fn Schedule.remaining_after(self, now: Moment) -> Schedule? {
  spec next = @opened_by(now)

  claim (result is not none) == @has_occurrence(next)
  claim if result is some(rest) {
    rest.due.micros() == @due_micros(next)
      and rest == Schedule { ..self, due: rest.due }
      and not rest.has_opened(0, now)
  }

  if now < @opens() { return self }
  period = try @period
  due = try Moment.checked_from_micros(@due.micros() + period.micros() * @opened_by(now))
  Schedule { ..self, due }
}

// Returns the schedule on a clock that has jumped forward by `jump`, or back if that's negative.
// It's none if the due time would be outside a Moment's range.
pub fn Schedule.after_jump(self, jump: Duration) -> Schedule? {
  if @is_pinned or @due == last_moment { return self }
  due = try Moment.checked_from_micros(@due.micros() + jump.micros())
  Schedule { ..self, due }
}

// No change of the clock moves it: it's pinned, or next due at the last Moment, which means
// "never".
pub spec fn Schedule.stays_put(self) -> Bool { @is_pinned or @due == last_moment }

// The latest time to ask for a wakeup, on a device that can take `lead` to wake.
pub spec fn Schedule.last_safe_moment(self, lead: Tolerance) -> Moment {
  max(@closes() - lead, @opens())
}

// Claims describe occurrence n, counting from 0, in these terms. Their arithmetic is exact.

pub spec fn Schedule.due_micros(self, n: Int) -> Int {
  if @period is some(period) { @due.micros() + period.micros() * n } else { @due.micros() }
}

pub spec fn Schedule.has_occurrence(self, n: Int) -> Bool {
  n == 0 or (n > 0 and @period is not none and @due_micros(n) <= last_moment.micros())
}

pub spec fn Schedule.has_opened(self, n: Int, now: Moment) -> Bool {
  @due_micros(n) - @early.micros() <= now.micros()
}

pub spec fn Schedule.has_closed(self, n: Int, now: Moment) -> Bool {
  @due_micros(n) + @late.micros() < now.micros()
}
