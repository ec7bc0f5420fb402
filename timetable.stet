// The timers that are set, indexed by when their windows open and close.

import sorted { SortedMap }
import ./schedule { Schedule }

// The serial number orders timers whose times tie, so that callers' keys needn't have an order.
type Row { schedule: Schedule, serial: Int }

type Index<K> = SortedMap<(Moment, Int), K>

pub type Timetable<K: Key + Copy + Owned> {
  rows: Map<K, Row>,
  waking_openings: Index<K>,
  waking_closings: Index<K>,
  deferrable_openings: Index<K>,
  next_serial: Int = 0,
}
  claim @waking_openings.is_valid() and @waking_closings.is_valid()
  claim @deferrable_openings.is_valid()
  // Each row is in the indexes for its kind.
  claim every key, row in @rows {
    row.serial < @next_serial
      and if row.schedule.is_deferrable {
        @deferrable_openings.get(row.opening()) == key
      } else {
        @waking_openings.get(row.opening()) == key and @waking_closings.get(row.closing()) == key
      }
  }
  // The indexes have nothing else.
  claim every entry in @waking_openings.entries() {
    @rows.get(entry.value) is some(row)
      and row.opening() == entry.key
      and not row.schedule.is_deferrable
  }
  claim every entry in @waking_closings.entries() {
    @rows.get(entry.value) is some(row)
      and row.closing() == entry.key
      and not row.schedule.is_deferrable
  }
  claim every entry in @deferrable_openings.entries() {
    @rows.get(entry.value) is some(row)
      and row.opening() == entry.key
      and row.schedule.is_deferrable
  }

pub fn Timetable.new() -> Timetable<K> {
  claim every key: K { result.get(key) is none }

  Timetable {
    rows: Map(),
    waking_openings: SortedMap.new(),
    waking_closings: SortedMap.new(),
    deferrable_openings: SortedMap.new(),
  }
}

pub fn Timetable.get(self, key: K) -> Schedule? { @rows.get(key)?.schedule }

pub fn Timetable.put(edit self, key: K, schedule: Schedule) {
  claim @get(key) == schedule
  claim every other: K { other == key or @get(other) == (old self).get(other) }
  claim every now: Moment {
    schedule.has_opened(0, now) or @count_opened(now) <= (old self).count_opened(now)
  }

  claim @count_waking()
    == (old self).count_waking()
      - Int((old self).get_waking(key) is not none)
      + Int(not schedule.is_deferrable)

  _ = @remove(key)
  row = Row { schedule, serial: @next_serial }
  @next_serial += 1
  @rows[key] = row
  if schedule.is_deferrable {
    _ = @deferrable_openings.put(row.opening(), key)
  } else {
    _ = @waking_openings.put(row.opening(), key)
    _ = @waking_closings.put(row.closing(), key)
  }
}

pub fn Timetable.remove(edit self, key: K) -> Schedule? {
  claim result == (old self).get(key) and @get(key) is none
  claim every other: K { other == key or @get(other) == (old self).get(other) }
  claim every now: Moment {
    @count_opened(now)
      == (old self).count_opened(now)
        - (if result is some(removed) and removed.has_opened(0, now) { 1 } else { 0 })
  }

  claim @count_waking() == (old self).count_waking() - Int((old self).get_waking(key) is not none)

  row = try @rows.swap_remove(key)
  if row.schedule.is_deferrable {
    _ = @deferrable_openings.remove(row.opening())
  } else {
    _ = @waking_openings.remove(row.opening())
    _ = @waking_closings.remove(row.closing())
  }

  row.schedule
}

// Returns the waking timer whose window closes first, and when it closes.
pub fn Timetable.first_closing(self) -> (K, Moment)? {
  claim if result is some((key, closes)) { @get_waking(key)?.closes() == closes }
  claim every key: K {
    if @get_waking(key) is some(schedule) {
      result is some((_, closes)) and closes <= schedule.closes()
    }
  }

  claim if result is none { @count_waking() == 0 }

  entry = try @waking_closings.first()
  (entry.value, entry.key.0)
}

// Returns the last time, up to `limit`, at which a waking timer's window opens.
pub fn Timetable.last_opening(self, limit: Moment) -> Moment? {
  claim if result is some(opens) {
    opens <= limit and any key: K { @get_waking(key)?.opens() == opens }
  }

  claim every key: K {
    if @get_waking(key) is some(schedule) and schedule.opens() <= limit {
      result is some(opens) and schedule.opens() <= opens
    }
  }

  var earlier = @waking_openings.iter().at_most((limit, @next_serial)).descending()
  entry = try earlier.next()
  prove @get_waking(entry.value)?.opens() == entry.key.0
  entry.key.0
}

// Returns a timer whose window has opened, if there is one.
pub fn Timetable.find_opened(self, now: Moment) -> K? {
  claim if result is some(key) {
    @get(key) is some(schedule) and schedule.has_opened(0, now)
  } else {
    every key: K {
      if @get(key) is some(schedule) { not schedule.has_opened(0, now) }
    }
  }

  first_by(@waking_openings, now) else first_by(@deferrable_openings, now)
}

fn first_by<K: Copy + Owned>(index: Index<K>, now: Moment) -> K? {
  entry = try index.first()
  if entry.key.0 <= now { entry.value } else { none }
}

fn Row.opening(self) -> (Moment, Int) { (@schedule.opens(), @serial) }

fn Row.closing(self) -> (Moment, Int) { (@schedule.closes(), @serial) }

pub spec fn Timetable.get_waking(self, key: K) -> Schedule? {
  if @get(key) is some(schedule) and not schedule.is_deferrable { schedule } else { none }
}

pub spec fn Timetable.count_waking(self) -> Int {
  @rows.values().count(row => not row.schedule.is_deferrable)
}

pub spec fn Timetable.count_opened(self, now: Moment) -> Int {
  @rows.values().count(row => row.schedule.has_opened(0, now))
}
