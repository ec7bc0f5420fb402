// How a Scheduler is saved and restored.
//
// A save is an envelope (see envelope.stet) that holds a version byte, a Save and then its Keys.
// Devices keep their saves through an update, and tests/old_saves.tests has some that must be read.
//
// This is a part, and not a module of its own, since callers who have run `stet accept` know the
// saved types by their module's name.

part of wakeups

import bytes { Anywhere, Bytes }
import ./envelope

// The versions have the same layout, and are all that says whether a scheduler is punctual. That
// way a build from before the choice refuses a punctual save by its version, and reads any other.
const ordinary_version: u8 = 1
const punctual_version: u8 = 2

fn version_for(is_punctual: Bool) -> u8 {
  if is_punctual { punctual_version } else { ordinary_version }
}

fn is_punctual_in(version: u8) -> Bool fails BadSave {
  if version != ordinary_version and version != punctual_version { fail :unknown_version(version) }
  version == punctual_version
}

// The timer that has waited longest is first, which is all that it takes to decide ties.
data Save is Bytes { lead: Tolerance, totals: Totals, schedules: List<Schedule> }

// The key of each schedule. These aren't in the Save, since `stet add` can't prove the guards that
// a record's bytes leave in a generic function. This line spares a caller's variant one of its own.
type Keys<K: Owned> = distinct List<K>

Keys<K: Owned + Bytes<For>> is Bytes

// Why some bytes couldn't be restored.
pub type BadSave =
  // They're empty, or were cut short, added to or changed.
  | damaged
  | unknown_version(u8)
  // They're intact, but hold an impossible value, or a key that's repeated or isn't of this type.
  | invalid

BadSave is Shown {
  fn text(self) -> LogLine {
    match self {
      :damaged => "the saved timers are damaged"
      :unknown_version(version) => "the saved timers have the unknown format version {version}"
      :invalid => "the saved timers have an impossible value, or keys of another type"
    }
  }
}

// Returns bytes from which `restore` can make this scheduler again, in a later run. It only fails
// if the keys' type contains itself, and a key is nested too deeply to be read back. Each key has
// to be one that the restoring build knows, and to read back equal (see "Saved keys" in README.md).
pub fn Scheduler.save<K: Key + Copy + Owned + Bytes<Anywhere>>(self) -> List<u8> fails TooDeep {
  claim if succeeds { envelope.is_intact(result) }

  timers = @timetable.by_longest_wait()
  save = Save { lead: @lead, totals: @totals, schedules: timers.map(timer => timer.schedule) }
  var contents = [version_for(@is_punctual)] + save.write()
  bytes.encode_deep_to(Keys<K>(timers.map(timer => timer.key)), edit contents)
  envelope.wrap(contents)
}

// Makes a scheduler that answers exactly as the saved one would have. Nothing fires or moves. If
// the clock has restarted since, go on passing in the times that the old one would read, as
// README.md shows, since pinned timers wouldn't follow a `change_clock`.
pub fn Scheduler.restore<K: Key + Copy + Owned + Bytes<Anywhere>>(saved: [u8]) -> Scheduler<K>
    fails BadSave {
  claim if not envelope.is_intact(saved) { fails :damaged }
  claim if succeeds {
    result.totals.wakeups >= 0 and result.totals.saved >= 0 and result.totals.free_rides >= 0
  }

  contents = envelope.unwrap(saved) else fail :damaged
  version = contents.first() else fail :invalid
  is_punctual = is_punctual_in(version)

  var offset = 1
  save = Save.read(contents, edit offset) else fail :invalid
  keys = bytes.try_decode_at<Keys<K>>(contents, edit offset)?.value else fail :invalid
  if offset != contents.size or keys.size != save.schedules.size { fail :invalid }

  timers = List.filled_by(keys.size, at => Timer { key: keys[at], schedule: save.schedules[at] })
  timetable = Timetable.of(save.lead, timers)
  has_repeated_key = timetable.size() != timers.size
  if has_repeated_key { fail :invalid }
  Scheduler { timetable, lead: save.lead, is_punctual, totals: save.totals }
}

fn Save.write(self) -> List<u8> { bytes.encode(self) }

fn Save.read(contents: [u8], edit offset: Int) -> Save? {
  claim never panics

  // This refuses a time, a tolerance or a period that's outside its type.
  save = try bytes.try_decode_at<Save>(contents, edit offset)
  if save.totals.are_possible() { save } else { none }
}

// Filling half of a counter would take over a century, at a firing each nanosecond. One that was
// restored nearly full would make `wake` panic.
fn Totals.are_possible(self) -> Bool {
  0 <= @wakeups < 1 << 62 and 0 <= @saved < 1 << 126 and 0 <= @free_rides < 1 << 126
}
