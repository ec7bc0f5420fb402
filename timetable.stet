// The timers that are set, indexed by when their windows open and close.

import sorted { SortedMap }
import ./schedule { Schedule }

// The serial number orders timers whose times tie, so that callers' keys needn't have an order.
type Row { schedule: Schedule, serial: Int }

type Index<K> = SortedMap<(Moment, Int), K>

pub type Timetable<K: Key + Copy + Owned> {
  rows: Map<K, Row>,
  waking_openings: Index<K>,
  waking_closings: Index<K>,
  deferrable_openings: Index<K>,
  next_serial: Int = 0,
}

pub fn Timetable.new() -> Timetable<K> {
  Timetable {
    rows: Map(),
    waking_openings: SortedMap.new(),
    waking_closings: SortedMap.new(),
    deferrable_openings: SortedMap.new(),
  }
}

pub fn Timetable.get(self, key: K) -> Schedule? { @rows.get(key)?.schedule }

pub fn Timetable.put(edit self, key: K, schedule: Schedule) {
  _ = @remove(key)
  row = Row { schedule, serial: @next_serial }
  @next_serial += 1
  @rows[key] = row
  if schedule.is_deferrable {
    _ = @deferrable_openings.put(row.opening(), key)
  } else {
    _ = @waking_openings.put(row.opening(), key)
    _ = @waking_closings.put(row.closing(), key)
  }
}

pub fn Timetable.remove(edit self, key: K) -> Schedule? {
  row = try @rows.swap_remove(key)
  if row.schedule.is_deferrable {
    _ = @deferrable_openings.remove(row.opening())
  } else {
    _ = @waking_openings.remove(row.opening())
    _ = @waking_closings.remove(row.closing())
  }

  row.schedule
}

// Returns the waking timer whose window closes first, and when it closes.
pub fn Timetable.first_closing(self) -> (K, Moment)? {
  entry = try @waking_closings.first()
  (entry.value, entry.key.0)
}

// Returns the last time, up to `limit`, at which a waking timer's window opens.
pub fn Timetable.last_opening(self, limit: Moment) -> Moment? {
  var earlier = @waking_openings.iter().at_most((limit, @next_serial)).descending()
  earlier.next()?.key.0
}

// Returns a timer whose window has opened, if there is one.
pub fn Timetable.find_opened(self, now: Moment) -> K? {
  first_by(@waking_openings, now) else first_by(@deferrable_openings, now)
}

fn first_by<K: Copy + Owned>(index: Index<K>, now: Moment) -> K? {
  entry = try index.first()
  if entry.key.0 <= now { entry.value } else { none }
}

fn Row.opening(self) -> (Moment, Int) { (@schedule.opens(), @serial) }

fn Row.closing(self) -> (Moment, Int) { (@schedule.closes(), @serial) }
