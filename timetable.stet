// The timers that are set, indexed by when their windows open and close.

import sorted { SortedMap }
import ./schedule { Schedule }

// The serial number orders timers whose times tie, so that callers' keys needn't have an order.
type Row { schedule: Schedule, serial: Int }

pub type Timetable<K: Key + Copy + Owned> {
  rows: Map<K, Row>,
  openings: SortedMap<(Moment, Int), K>,
  // Deferrable timers are left out, since nothing happens when their windows close.
  closings: SortedMap<(Moment, Int), K>,
  next_serial: Int = 0,
}

pub fn Timetable.new() -> Timetable<K> {
  Timetable { rows: Map(), openings: SortedMap.new(), closings: SortedMap.new() }
}

pub fn Timetable.get(self, key: K) -> Schedule? { @rows.get(key)?.schedule }

pub fn Timetable.put(edit self, key: K, schedule: Schedule) {
  _ = @remove(key)
  row = Row { schedule, serial: @next_serial }
  @next_serial += 1
  @rows[key] = row
  _ = @openings.put(row.opening(), key)
  if not schedule.is_deferrable { _ = @closings.put(row.closing(), key) }
}

pub fn Timetable.remove(edit self, key: K) -> Schedule? {
  row = try @rows.swap_remove(key)
  _ = @openings.remove(row.opening())
  _ = @closings.remove(row.closing())
  row.schedule
}

// Returns the waking timer whose window closes first, and when it closes.
pub fn Timetable.first_closing(self) -> (K, Moment)? {
  entry = try @closings.first()
  (entry.value, entry.key.0)
}

// Returns a timer whose window has opened, if there is one.
pub fn Timetable.find_opened(self, now: Moment) -> K? {
  entry = try @openings.first()
  if entry.key.0 <= now { entry.value } else { none }
}

fn Row.opening(self) -> (Moment, Int) { (@schedule.opens(), @serial) }

fn Row.closing(self) -> (Moment, Int) { (@schedule.closes(), @serial) }
