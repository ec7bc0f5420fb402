// Saves that earlier releases wrote. Devices keep their saves through an update, so these bytes
// have to go on being read. Never change them.

import codec
import crc
import wakeups { Schedule, Scheduler, Timer, Totals }
import ./helpers { start }

// These two are of version 1, and from before a scheduler could be punctual.
const station_save = """
  0134554a63000000000000000183b493dc9767eea3064a2bac633391facfcdde04fb001b00879303001b008793031b00
  46c3231b008c8647000001001b00d2496b1b00752b7d01000000e03bffa393d683fa3a777d6cd60101011aa086016344
  706f6c6c446c6f677345616c61726d
  """

const ordinary_save = """
  17e6f25c40000000000000000183b493dc9767eea1064a2bac633391facfcdde04fb001b000e2707001b000e27071b00
  46c3231b0046c32383fa3a777d6cd60000001aa086016144706f6c6c
  """

// This is of version 2, and otherwise the same as `ordinary_save`.
const punctual_save = """
  e996dc1640000000000000000283b493dc9767eea1064a2bac633391facfcdde04fb001b000e2707001b000e27071b00
  46c3231b0046c32383fa3a777d6cd60000001aa086016144706f6c6c
  """

fn from_hex(lines: Str) -> List<u8> {
  codec.from_hex(lines.lines().join("")) else panic("it's hex")
}

// Returns the scheduler that `ordinary_save` or `punctual_save` was made from.
fn polling(is_punctual: Bool) -> Scheduler<Text> {
  var timers = Scheduler<Text>.new(lead: 100ms, is_punctual)
  timers.set("poll", Schedule { due: start + 10m, early: 2m, late: 2m, period: 10m })
  timers
}

test "a save of version 1 still opens" {
  timers = Scheduler<Text>.restore(from_hex(station_save))
  expect timers.lead == 100ms and timers.totals == Totals { wakeups: 1, saved: 1, free_rides: 1 }
  expect timers.list() == [
    Timer { key: "alarm", schedule: Schedule { due: start - 1h, is_pinned: true } },
    Timer {
      key: "poll",
      schedule: Schedule { due: start + 20m, early: 1m, late: 1m, period: 10m },
    },
    Timer {
      key: "logs",
      schedule: Schedule { due: start + 35m, period: 30m, is_deferrable: true },
    },
  ]
}

test "an older save isn't punctual, and an ordinary scheduler still writes the same bytes" {
  timers = Scheduler<Text>.restore(from_hex(ordinary_save))
  expect not timers.is_punctual and timers.next_wakeup()?.at == start + 11m + 59.9s
  expect polling(is_punctual: false).save() == from_hex(ordinary_save)
}

test "a save of version 2 opens, and is punctual" {
  timers = Scheduler<Text>.restore(from_hex(punctual_save))
  expect timers.is_punctual and timers.next_wakeup()?.at == start + 10m
}

test "a punctual scheduler still writes the same bytes, and so does one that's restored from them" {
  saved = from_hex(punctual_save)
  expect polling(is_punctual: true).save() == saved
  expect Scheduler<Text>.restore(saved).save() == saved
}

test "a save of a later version is refused by its number" {
  (checksum_size, version_at) = (4, 12)
  var saved = from_hex(punctual_save)
  saved[version_at] = 3
  checked = saved[checksum_size..]
  _ = Scheduler<Text>.restore(concat([crc.crc32(0, checked).le_bytes(), checked])) catch refusal {
    expect "{refusal}" == "the saved timers have the unknown format version 3"
    return
  }

  panic("the save was accepted")
}
