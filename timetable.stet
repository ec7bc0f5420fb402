// The timers that are set, indexed by when their windows open and close.

import sorted { Entry, SortedMap }
import ./schedule { Schedule, Tolerance }

// A timer that's set, with its schedule from the next occurrence on.
pub data Timer<K: Owned> { key: K, schedule: Schedule }

// Each `put` gives out the next serial number, so the timer that has waited longest has the lowest.
// That orders timers whose times tie, and callers' keys needn't have an order.
type Row { schedule: Schedule, serial: Int }

// The indexes are sorted by these two, which are ordered by their fields, from first to last.
//
// An Edge is a window's opening or its closing. A type for each would build the sorted map's code
// twice, which is larger and about 1% slower.
data Edge is Ordered { at: Moment, serial: Int }
data Window is Ordered { opens: Moment, closes: Moment, serial: Int }

type Openings<K> = SortedMap<Edge, K>
type Closings<K> = SortedMap<Edge, K>

pub type Timetable<K: Key + Copy + Owned> {
  pub readonly lead: Tolerance,
  rows: Map<K, Row>,
  waking_openings: Openings<K>,
  // Each waking timer is also in one of these two. A window that's at least as long as the lead has
  // its last safe moment the lead before it closes, and a shorter one has it as it opens. So both
  // are in order of last safe moments, and then of closings.
  //
  // To keep its entries small, the second leaves the key to `waking_openings`. One index with all
  // of that and the key would make setting and canceling 5 to 10% slower.
  long_windows: Closings<K>,
  short_windows: SortedMap<Window, ()>,
  deferrable_openings: Openings<K>,
  next_serial: Int = 0,
  // How many of the waking timers repeat.
  repeating_count: Int = 0,
}
  claim every pub method { @lead == old @lead }
  claim @waking_openings.is_valid() and @deferrable_openings.is_valid()
  claim @long_windows.is_valid() and @short_windows.is_valid()
  claim @repeating_count == @rows.values().count(row => row.wakes_repeatedly())
  // Each row is in the indexes for its kind.
  claim every key, row in @rows {
    row.serial < @next_serial
      and if row.schedule.is_deferrable {
        @deferrable_openings.get(row.opening()) == key
      } else {
        @waking_openings.get(row.opening()) == key
      }
  }
  claim every key, row in @rows {
    row.schedule.is_deferrable
      or if row.is_short(@lead) {
        @short_windows.has(row.window())
      } else {
        @long_windows.get(row.closing()) == key
      }
  }
  // The indexes have nothing else.
  claim every entry in @waking_openings.entries() {
    @rows.get(entry.value) is some(row)
      and row.opening() == entry.key
      and not row.schedule.is_deferrable
  }
  claim every entry in @long_windows.entries() {
    @rows.get(entry.value) is some(row)
      and row.closing() == entry.key
      and not row.schedule.is_deferrable
      and not row.is_short(@lead)
  }
  claim every entry in @short_windows.entries() {
    @waking_openings.get(entry.key.opening()) is some(key)
      and @rows.get(key) is some(row)
      and row.window() == entry.key
      and row.is_short(@lead)
  }
  claim every entry in @deferrable_openings.entries() {
    @rows.get(entry.value) is some(row)
      and row.opening() == entry.key
      and row.schedule.is_deferrable
  }

pub fn Timetable.new(lead: Tolerance) -> Timetable<K> {
  claim result.lead == lead
  claim every key: K { result.get(key) is none }

  Timetable {
    lead,
    rows: Map(),
    waking_openings: SortedMap.new(),
    long_windows: SortedMap.new(),
    short_windows: SortedMap.new(),
    deferrable_openings: SortedMap.new(),
  }
}

// The first of the timers counts as having waited longest.
pub fn Timetable.of(lead: Tolerance, timers: [Timer<K>]) -> Timetable<K> {
  claim result.lead == lead
  claim (result.size() == timers.size) == timers.all_distinct(timer => timer.key)
  claim if timers.all_distinct(timer => timer.key) { result.has_exactly(timers) }
  claim if timers.all_distinct(timer => timer.key) {
    every at, timer in timers { result.serial_of(timer.key) == at }
  }

  var timetable = Timetable<K>.new(lead)
  for at, timer in timers {
    invariant timetable.lead == lead and timetable.next_serial == at
    invariant timetable.size() <= at
    invariant (timetable.size() == at) == timers[..at].all_distinct(each => each.key)
    invariant every key: K {
      (timetable.get(key) is not none) == timers[..at].any(each => each.key == key)
    }

    invariant if timers.all_distinct(each => each.key) {
      every each in timers[..at] { timetable.get(each.key) == each.schedule }
    }

    invariant if timers.all_distinct(each => each.key) {
      every done in 0..at { timetable.serial_of(timers[done].key) == done }
    }

    timetable.put(timer.key, timer.schedule)
  }

  timetable
}

pub fn Timetable.size(self) -> Size { @rows.size }

pub fn Timetable.get(self, key: K) -> Schedule? { @rows.get(key)?.schedule }

// Returns every timer, starting with the one that has waited longest.
pub fn Timetable.by_longest_wait(self) -> List<Timer<K>> {
  claim @has_exactly(result)
  claim every later in 0..result.size {
    every earlier in 0..later {
      not @has_waited_longer(result[later].key, result[earlier].key)
    }
  }

  var entries = @rows.entry_list()
  entries.sort_by_int(entry => entry.value.serial)
  entries.map(entry => Timer { key: entry.key, schedule: entry.value.schedule })
}

pub fn Timetable.put(edit self, key: K, schedule: Schedule) {
  claim @get(key) == schedule
  claim @serial_of(key) == old @next_serial and @next_serial == old @next_serial + 1
  claim every other: K {
    other == key or @serial_of(other) == (old self).serial_of(other)
  }

  claim @size() == (old self).size() + Int((old self).get(key) is none)
  claim every other: K { other == key or @get(other) == (old self).get(other) }
  claim every now: Moment {
    schedule.has_opened(0, now) or @count_opened(now) <= (old self).count_opened(now)
  }

  claim @count_waking()
    == (old self).count_waking()
      - Int((old self).get_waking(key) is not none)
      + Int(not schedule.is_deferrable)

  _ = @remove(key)
  row = Row { schedule, serial: @next_serial }
  @next_serial += 1
  @rows[key] = row
  if row.wakes_repeatedly() { @repeating_count += 1 }
  if schedule.is_deferrable {
    _ = @deferrable_openings.put(row.opening(), key)
  } else {
    _ = @waking_openings.put(row.opening(), key)
    if row.is_short(@lead) {
      _ = @short_windows.put(row.window(), ())
    } else {
      _ = @long_windows.put(row.closing(), key)
    }
  }
}

pub fn Timetable.remove(edit self, key: K) -> Schedule? {
  claim result == (old self).get(key) and @get(key) is none
  claim every other: K { other == key or @get(other) == (old self).get(other) }
  claim every other: K {
    other == key or @serial_of(other) == (old self).serial_of(other)
  }

  claim every now: Moment {
    @count_opened(now)
      == (old self).count_opened(now)
        - (if result is some(removed) and removed.has_opened(0, now) { 1 } else { 0 })
  }

  claim @count_waking() == (old self).count_waking() - Int((old self).get_waking(key) is not none)

  row = try @rows.swap_remove(key)
  if row.wakes_repeatedly() { @repeating_count -= 1 }
  if row.schedule.is_deferrable {
    _ = @deferrable_openings.remove(row.opening())
  } else {
    _ = @waking_openings.remove(row.opening())
    if row.is_short(@lead) {
      _ = @short_windows.remove(row.window())
    } else {
      _ = @long_windows.remove(row.closing())
    }
  }

  row.schedule
}

// Returns the waking timer whose last safe moment is the earliest, and that moment. In a tie, it's
// one whose window closes first.
pub fn Timetable.most_urgent(self) -> (K, Moment)? {
  claim if result is some((key, at)) { @get_waking(key)?.last_safe_moment(@lead) == at }
  claim every other: K {
    if @get_waking(other) is some(schedule) {
      result is some((key, at))
        and @get(key) is some(urgent)
        and (at, urgent.closes()) <= (schedule.last_safe_moment(@lead), schedule.closes())
    }
  }

  claim if result is none { @count_waking() == 0 }

  long = @long_windows.first()
  if @short_windows.first() is some(Entry { key: short, .. }) {
    // The short window wins a tie because it closes first. It closes less than the lead after their
    // last safe moment, and the long one closes exactly the lead after it.
    if long is not some(Entry { key: closing, .. }) or short.opens <= closing.at - @lead {
      return (@key_of(short), short.opens)
    }
  }

  Entry { key: closing, value: key } = try long
  (key, closing.at - @lead)
}

fn Timetable.key_of(self, window: Window) -> K {
  @waking_openings.get(window.opening()) else panic("a waking timer has an opening")
}

// No waking timer repeats.
pub fn Timetable.are_one_time(self) -> Bool {
  claim result == every key: K { @get_waking(key)?.period is none }

  prove every key, row in @rows {
    (@get_waking(key)?.period is not none) == row.wakes_repeatedly()
  }

  prove if @repeating_count != 0 {
    any _, row in @rows { row.wakes_repeatedly() }
  }

  @repeating_count == 0
}

// Returns the latest opening of a waking timer that's no later than `limit`.
pub fn Timetable.last_opening_by(self, limit: Moment) -> Moment? {
  claim if result is some(opening) {
    opening <= limit and any key: K { @get_waking(key)?.opens() == opening }
  }

  claim every key: K {
    if @get_waking(key) is some(schedule) and schedule.opens() <= limit {
      result is some(opening) and schedule.opens() <= opening
    }
  }

  // No timer has this serial number yet, so it comes after all that open at the limit.
  end = Edge { at: limit, serial: @next_serial }
  var openings = @waking_openings.iter().at_most(end).descending()
  spec entries = openings.entries()
  last = try openings.next()
  opening = last.key
  prove identical(last, entries[entries.size - 1])
  prove @get_waking(last.value)?.opens() == opening.at
  prove every entry in entries { entry.key.at <= opening.at }
  opening.at
}

// Returns a timer whose window has opened, if there is one. `wake` takes its order of ties from
// which one that is.
pub fn Timetable.find_opened(self, now: Moment) -> K? {
  claim if result is some(key) {
    @get(key) is some(schedule) and schedule.has_opened(0, now)
  } else {
    every key: K {
      if @get(key) is some(schedule) { not schedule.has_opened(0, now) }
    }
  }

  claim if result is some(key) {
    every other: K {
      if @get(other) is some(schedule) and schedule.has_opened(0, now) { not @wins_tie(other, key) }
    }
  }

  first_opened(@waking_openings, now) else first_opened(@deferrable_openings, now)
}

fn first_opened<K: Copy + Owned>(openings: Openings<K>, now: Moment) -> K? {
  Entry { key: opening, value: key } = try openings.first()
  if opening.at <= now { key } else { none }
}

fn Row.opening(self) -> Edge { Edge { at: @schedule.opens(), serial: @serial } }

fn Row.closing(self) -> Edge { Edge { at: @schedule.closes(), serial: @serial } }

fn Row.window(self) -> Window {
  Window { opens: @schedule.opens(), closes: @schedule.closes(), serial: @serial }
}

fn Window.opening(self) -> Edge { Edge { at: @opens, serial: @serial } }

fn Row.is_short(self, lead: Tolerance) -> Bool { @schedule.closes() - lead < @schedule.opens() }

fn Row.wakes_repeatedly(self) -> Bool {
  not @schedule.is_deferrable and @schedule.period is not none
}

pub spec fn Timetable.serial_of(self, key: K) -> Int? { @rows.get(key)?.serial }

pub spec fn Timetable.has_waited_longer(self, key: K, other: K) -> Bool {
  @serial_of(key) is some(first) and @serial_of(other) is some(second) and first < second
}

// Both timers are set, and the first comes before the other if they're due together. Waking timers
// come first, then the window that opens first, and then the timer that has waited longest.
pub spec fn Timetable.wins_tie(self, key: K, other: K) -> Bool {
  first = @get(key) else return false
  second = @get(other) else return false
  if first.is_deferrable != second.is_deferrable { return second.is_deferrable }
  if first.opens() != second.opens() { return first.opens() < second.opens() }
  @has_waited_longer(key, other)
}

// Each timer that's set is in the list once, and nothing else is.
pub spec fn Timetable.has_exactly(self, timers: [Timer<K>]) -> Bool {
  timers.all_distinct(timer => timer.key)
    and (every timer in timers { @get(timer.key) == timer.schedule })
    and every key: K { @get(key) is none or timers.any(timer => timer.key == key) }
}

pub spec fn Timetable.get_waking(self, key: K) -> Schedule? {
  if @get(key) is some(schedule) and not schedule.is_deferrable { schedule } else { none }
}

pub spec fn Timetable.count_waking(self) -> Int {
  @rows.values().count(row => not row.schedule.is_deferrable)
}

pub spec fn Timetable.count_opened(self, now: Moment) -> Int {
  @rows.values().count(row => row.schedule.has_opened(0, now))
}
