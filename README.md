# wakeups

Timers that share wakeups. Give each timer a window in which it may fire, and this package tells you
when to wake so that every window is hit in as few wakeups as possible. It never reads a clock or
sleeps, so it works with whatever alarm your device has.

Add it to your program with `stet add DIR power/wakeups`, where DIR is this folder.

```stet
import clock
import power/wakeups { Schedule, Scheduler }

fn main() {
  start = Clock.now()
  var timers = Scheduler<Text>.new(lead: 100ms)  // This device can take 100ms to wake.
  timers.set("poll", Schedule { due: start + 2s, early: 500ms, late: 500ms, period: 2s })
  timers.set("upload", Schedule { due: start + 3s, late: 2s })
  timers.set("logs", Schedule { due: start + 1s, is_deferrable: true })

  while timers.next_wakeup() is some(alarm) and alarm.at < start + 5s {
    if clock.sleep_until(alarm.at) is not :woke { return }
    wakeup = timers.wake(Clock.now())
    Console.print("woken by {wakeup.forced_by else "something else"}")
    for firing in wakeup.fired { Console.print("  {firing.key}") }
  }

  Console.print("{timers.totals.wakeups} wakeups, {timers.totals.saved} saved")
}
```

That prints:

    woken by poll
      logs
      poll
    woken by poll
      upload
      poll
    2 wakeups, 1 saved

demo/main.stet is a longer example, whose keys are the cases of a variant. Build it with
`stet build demo/main.stet -o tmp/demo`.

## Schedules

| Field | Meaning |
|-|-|
| `due` | When the timer would ideally fire. |
| `early`, `late` | Its window runs from `due - early` to `due + late`, including both ends. Each is 0s by default. |
| `period` | If you give one, there's another occurrence with the same tolerances at `due + period`, `due + period * 2` and so on. |
| `is_deferrable` | The timer never wakes the device. It fires at the first wakeup once its window has opened, however late that is, and never if there isn't one. |
| `is_pinned` | The timer keeps its due times when the clock is changed, like an alarm for 07:00. By default a timer measures time passing, and keeps the time that it has left, unless it's due "never" (see below). |

A tolerance can't be negative, and a period has to be positive. Breaking that panics, so check a
value from outside with `Tolerance.of` or `Period.of`.

## Calls

| Call | What it does |
|-|-|
| `Scheduler<K>.new(lead, is_punctual)` | Makes a scheduler whose timers have keys of type K. By default the lead is 0s, and it isn't punctual. You can read both back, as `lead` and `is_punctual`. |
| `set(key, schedule)` | Sets a timer, replacing any with the same key. The next wakeup may move either way, sooner or later. |
| `cancel(key)` | Removes a timer. The next wakeup may move either way, sooner or later. |
| `get(key)` | Returns a timer's schedule, from its next occurrence on. |
| `list()` | Returns the `key` and that `schedule` of every timer, in order of due times, with ties as in a wakeup's report. |
| `next_wakeup()` | Returns when to wake (`at`) and why (`forced_by`), or none if no timer can wake the device. Ask again after any change. |
| `wake(now)` | Fires every timer whose window has opened, and returns `fired`, `forced_by` and `saved`. Call it too when the device is awake for some other reason. |
| `totals` | The `wakeups`, `saved` and `free_rides` so far. |
| `change_clock(from, to)` | Moves every unpinned timer that isn't due at the last Moment by the difference between the old and the new clock's readings of the same instant. It fails with `OutOfRange`, and moves nothing, if a next due time would leave a Moment's range. |
| `save()` | Returns bytes that hold the lead, whether it's punctual, the totals, every timer and the order that decides ties. |
| `Scheduler<K>.restore(saved)` | Makes a scheduler from those bytes, or fails with a `BadSave`. |

Each costs a few lookups in a sorted map for each timer that it touches. Setting and firing a
million timers takes two or three seconds, and under 200 MB with Int keys, or about 250 MB with
short Texts. Listing or saving that many takes under a second. Restoring them or changing the clock
takes about as long as setting them did, and a change needs over twice the memory while it runs.

**Give a real device a lead** that covers how late it can wake. With none, a wakeup is at the last
instant of a window, so any delay misses it. A waking timer's *last safe moment* is the lead before
its next window closes, or that window's opening if that's later. The timer with the earliest of
those forces the next wakeup, which is at that moment unless the scheduler is punctual. The lead
doesn't change which windows are open, or what counts as missed.

- **A lead can cost wakeups,** since it's never given up to share one. Windows from 0s to 10s and
  from 10s to 20s take one wakeup with no lead, and two with a lead of 100ms, at 9.9s and 19.9s. It
  can separate the occurrences of a repeating timer in the same way.
- **A window that's shorter than the lead can still be missed.** So a device that wakes late reports
  a timer with no tolerance, which is the default, as missed.

**If your alarm is coarse, round `at` up,** and add that step to the lead. A wakeup before `at` is
taken for one that happened anyway, so it's reported as a saving. It may also fire nothing, and ask
for the same time again.

**Report each change of the clock with `change_clock`,** before you set a timer or wake by the new
one. Otherwise timers wait for a clock that went back to catch up, and a jump forward is taken for a
long sleep. The change itself fires nothing. If it jumps past a pinned timer's windows, they fire at
the next wakeup, as missed. If it goes back, a pinned timer waits for its next occurrence that
hasn't fired. For a clock that restarts at 0, see "Deep sleep" instead.

**A timer that's due "never" stays that way.** A change of the clock, forward or back, treats a
timer whose next due time is exactly the last Moment (about 18,000 years after 1970) as if it were
pinned. So it never causes a refusal, and its schedule reads back unaltered. Adding a huge Duration
to a Moment gives that time, and it's the same if a period or an earlier change took the timer
there. An unpinned timer that's due even a microsecond sooner still moves, and can cause a refusal.

**A late timer still fires.** Each item of `fired` has the timer's `key`, the time it was `due`, how
many `occurrences` it stands for, and how many of their windows were `missed`. So after a long
sleep, a repeating timer fires once with a count, and then keeps its old beat. Occurrences can also
come together if `early + late` is a whole period or more.

**`saved`** compares with giving each occurrence of a waking timer a wakeup of its own. A missed one
saves nothing. A forced wakeup is charged to one occurrence of the forcing timer that fired inside
its window, if there is one, and the others count in full. Deferrable timers would never have woken
the device, so they count as `free_rides`.

## Waking when a timer is due

An ordinary scheduler waits as long as is safe, so a poll that may be 2 minutes late runs almost
2 minutes late all day. Rather than give it less tolerance, make the scheduler punctual:

```stet
import power/wakeups { Schedule, Scheduler }

fn main() {
  start = Moment.epoch()
  var timers = Scheduler<Text>.new(lead: 100ms, is_punctual: true)
  timers.set("poll", Schedule { due: start + 10m, early: 2m, late: 2m, period: 10m })

  while timers.next_wakeup() is some(alarm) and alarm.at <= start + 35m {
    for firing in timers.wake(alarm.at).fired {
      Console.print("{firing.key} at {alarm.at - start}")
    }
  }
}
```

That prints:

    poll at 600s
    poll at 1200s
    poll at 1800s

Without `is_punctual`, each is 1m 59.9s later.

The same timer forces the wakeup, but it's asked for at that timer's due time, or at its last safe
moment if that's sooner. The lead is never taken off the due time itself. Other timers still fire as
soon as a wakeup finds their windows open, which may be before or after they're due.

- **One-time timers still take the fewest wakeups.** While no waking timer repeats, a wakeup waits
  for the last waking window that opens by its last safe moment. If a is due at 10s and b at 15s,
  and each may be 10s late, there's one wakeup, at 15s. It waits even where that saves nothing, as
  when a third timer at 25s could have taken b.
- **While any waking timer repeats, being punctual can cost wakeups,** since nothing is waited for.
  An upload that opens at 11m can't share the poll's wakeup at 10m. That holds however distant the
  repeating timer is, and the cost can be large: 1,000 one-time timers, due a second apart and each
  up to 1h late, take one punctual wakeup, or 1,000 once a yearly waking timer is added.
- **Setting a timer can make the wakeup later, and canceling one can make it sooner.** Beside a
  daily timer, one that's due at 1m and may be 1h late has its wakeup at 1m. Set another for 30m,
  and the two share a wakeup then. So replace your alarm after every change, or you may wake twice.

## Deep sleep

This device saves its timers, loses its memory and its clock, and carries on:

```stet
import power/wakeups { Schedule, Scheduler }

type Job = alarm | heartbeat | send_logs

// The device's own clock is at 0 on each start, so all that it gives is the `uptime`.
data Device { timers: Scheduler<Job>, started_at: Moment }

// A real device puts both of these in its storage, in one write.
data Stored { timers: List<u8>, starts_at: Moment }

// Set every timer, and wake, by this time.
fn Device.now(self, uptime: Duration) -> Moment { @started_at + uptime }

// Returns what to store. If the next wakeup has passed, the device is to start again at once.
fn Device.save(self, uptime: Duration) -> Stored {
  now = @now(uptime)
  wake_at = @timers.next_wakeup()?.at else now
  Stored { timers: @timers.save(), starts_at: max(wake_at, now) }
}

// Ask once the write is done. This is none, and the device stays awake, if the write ran past
// `starts_at` or no timer would end the sleep.
fn Device.time_to_sleep(self, stored: Stored, uptime: Duration) -> Duration? {
  left = stored.starts_at - @now(uptime)
  if left >= 0s and @timers.next_wakeup() is not none { left } else { none }
}

// The timers' time carries on from where it was, so there's no change of the clock to report.
fn start_again(stored: Stored) -> Device? {
  timers = Scheduler<Job>.restore(stored.timers) catch refusal {
    Console.print("set the timers afresh, since {refusal}")
    return none
  }

  Device { timers, started_at: stored.starts_at }
}

// Call this if the device ever learns the real time. If it fails, nothing changes.
fn Device.learn_time(edit self, real_time: Moment, uptime: Duration) {
  @timers.change_clock(from: @now(uptime), to: real_time)
  @started_at = real_time - uptime
}

fn main() {
  // A real device reads its clock wherever this is used.
  uptime = 0s

  seven = Moment.from_seconds(1_799_218_800)  // This is 07:00 on 2027-01-06.
  var device = Device { timers: Scheduler.new(), started_at: seven - 2m }
  device.timers.set(:alarm, Schedule { due: seven, period: 24h, is_pinned: true })
  device.timers.set(:heartbeat, Schedule { due: seven + 3m, period: 5m })
  device.timers.set(:send_logs, Schedule { due: seven + 1m, is_deferrable: true })

  for _ in 0..3 {
    stored = device.save(uptime)
    if device.time_to_sleep(stored, uptime) is some(left) {
      Console.print("power down for {left}")
      device = start_again(stored) else return
    }

    for firing in device.timers.wake(device.now(uptime)).fired {
      Console.print("  {firing.key.name} fired")
    }
  }

  // The device takes it for 07:08, and hears that it's 07:09.
  device.learn_time(seven + 9m, uptime)
  for timer in device.timers.list() { Console.print("{timer.key.name} at {timer.schedule.due}") }
}
```

That prints:

    power down for 120s
      alarm fired
    power down for 180s
      send_logs fired
      heartbeat fired
    power down for 300s
      heartbeat fired
    heartbeat at 2027-01-06T07:14:00.000Z
    alarm at 2027-01-07T07:00:00.000Z

**Don't report the restart with `change_clock`.** Pinned timers would keep their dates on a clock
that's back in 1970, and wait for decades. Add the restarted clock's reading to `starts_at` instead,
as `Device.now` does. That works through any number of sleeps, without ever learning the real time.

**Restoring an older save fires again whatever has fired since.** So save after every wakeup whose
work mustn't be repeated. A save's times are by the clock that it was made with, so store
`starts_at` in the same write.

**If the device later learns the real time,** it reports a change from its own time to that one, and
goes by the real time from then on, as `Device.learn_time` does. Unpinned timers keep the time that
they have left, and pinned ones keep their due times. So above, the heartbeat is still 5m away, and
the alarm is a minute nearer. A pinned timer that's found to be overdue fires at the next wakeup.
Ask for that wakeup and save again before the next sleep.

**`starts_at` is only right if the device starts when it's told to.** If it can start early or late,
store the time that it fell asleep too, and start from that plus how long it really slept. Do the
same to sleep with no waking timer set. If it can't measure the sleep, every timer is off by the
error, and learning the real time puts only the pinned ones right.

**Restoring fires and moves nothing.** If the clock kept running, just go on using it. Windows that
passed meanwhile are treated as after any long sleep.

| A `BadSave` of | Means that the bytes |
|-|-|
| `:damaged` | Are empty, or were cut short, added to or changed. Pass exactly what `save` returned, with no padding. The checksum catches accidents, and not forgery. |
| `:unknown_version(n)` | Are in another version of the format. This package writes 2 for a punctual scheduler and 1 for any other, and reads both. |
| `:invalid` | Hold an impossible value, a key that can't be read as a K, or two keys that read back the same. |

## Saved keys

To be saved, keys can be whole numbers, texts, cases of your own variant, or anything else that
Stet's `bytes` can write, within the limits below. Other keys work for every other call. `save`
doesn't check those limits. It only fails, with `TooDeep`, if your variant contains itself and a key
is nested about 250 levels deep.

- **Every saved key must be one that the restoring build knows.** One that isn't makes the whole
  save `:invalid`, with all its other timers and its totals. A later build can add or reorder cases.
  But removing or renaming a case, or rolling back past a new one, can lose the whole save. So set
  no timer with a new case while you might still roll back to a build without it.
- **A case is saved by a 16-bit hash of its name.** So a new case can, rarely, inherit the timer of
  one that was removed, with no error: `stop_token` comes back as `erase_clock`.
- **A key must read back equal to what was written.** One with a field that isn't written, as with
  `skip`, comes back altered, so `get` and `cancel` no longer find it by the original. Two keys that
  differ only in that field make the save `:invalid`.

**To retire a case safely:**
1. Keep the case in the variant, but stop setting its timers. After each restore, cancel any that it
   has, and save again.
2. Remove the case only when every save that could still be restored was made that way. If a device
   could skip that build, or go back to an older save, keep the case.
3. When you do remove it, write `Job is Bytes { removed = ["stop_token"] }`, with
   `import bytes { Bytes }`. Then `stet check` refuses a new case with the same hash. That line
   doesn't rescue a save that still has the old case.

## What's proved

These rules are proved for Int keys, except that the two marked "no drift" are proved for Text keys.
With other keys, take them as only tested. That includes getting texts or your own variant's cases
back from a save. The rules that span several calls are in proved.stet.

The proofs stop at the times that you pass in, and say nothing about your clock or your alarm. Those
about a whole run assume that you call `wake` whenever time has passed, before any other call. If
your own work runs past the next wakeup, that counts as waking late.

**Firing**
- No timer fires before its window opens.
- A wakeup fires every occurrence whose window has opened, exactly once, and leaves the rest set.
  The timers come out in order of their due times.
- No drift: whenever you wake, a repeating timer that has had n occurrences is next due exactly n
  periods after its first.
- Setting or canceling a timer leaves the others alone.
- The list has each timer that's set, once, with its schedule, in order of their due times.

**Waking,** whether or not the scheduler is punctual
- A caller who wakes when told, or sooner, misses no waking timer's window. That holds over a whole
  run in which timers are also set and canceled, in any order. A timer that's set after its window
  has closed is the only exception, and it makes no other timer late.
- A deferrable timer never forces a wakeup.
- The next wakeup names a waking timer whose last safe moment is the earliest. In a tie, it's one
  whose window closes first. An ordinary scheduler asks for it at that moment.
- A device that's never later than its lead misses no waking window that's at least as long as the
  lead and was set by its last safe moment. That too holds over a whole run, whatever other timers
  are set or canceled. If the device is quicker than its lead, a window only has to be as long as
  the real delay, and to be set that long before it closes.
- Both promises about missing no window hold through any reported changes of the clock. A timer
  that's pinned, or due at the last Moment, counts as set anew at a change forward.
- With no change of the clock, a timer whose window reaches the last Moment is never missed, however
  late it's set and however slow the device is.
- Just after a wakeup, the next one is at a later time, if only by a microsecond.
- For a fixed set of one-time timers, waking when told comes to an end with no waking timer left. No
  plan that wakes between each waking timer's opening and its last safe moment has fewer wakeups.
  With no lead, that's every plan that hits their windows. If even one waking timer repeats, the
  fewest wakeups aren't promised for any of the timers.

**Being punctual**
- The wakeup is at the due time of the timer that forces it, or at its last safe moment if that's
  sooner. But while no waking timer repeats, it also waits for every waking window that opens by
  that last safe moment, and no longer. That wait can make it as late as an ordinary scheduler's.
- With just one waking timer, there's no such wait.
- The wakeup is never later than an ordinary scheduler's with the same timers and lead.
- No call changes whether a scheduler is punctual.

**Counting**
- A wakeup's `saved` is exactly the number of waking occurrences that fired in their windows, less
  one if any of them belongs to the timer that forced it.
- If only one waking occurrence fires in its window, and its timer forced the wakeup, nothing is
  saved, however late the device is.
- `totals` starts at zero, and only `wake` changes it. Each call adds its `saved`, its deferrable
  occurrences, and one wakeup if it was forced.
- For a fixed set of one-time timers and a caller who wakes when told, the savings add up to the
  number of waking timers, less the wakeups that were made.

**Changes of the clock**
- A timer that's pinned, or next due at the last Moment, keeps its due time. Any other keeps the
  time that it has left. No timer is lost or added, and the rest of each schedule, the lead and the
  totals stay as they were. So does the order of who has waited longest, which decides ties.
- A change is refused exactly when it would move one of those other timers' next due times out of
  range, and then nothing changes.
- No drift: through any wakeups and changes, a repeating timer that's still set has moved on by one
  period for each occurrence that fired, plus, if it's unpinned, each change that didn't find it due
  at the last Moment. A one-time timer fires at most once.

**Saving**
- What `save` returns is accepted, unless a total is one that no device could reach (see NOTES.md).
  The restored scheduler has the same lead, totals, timers and order of who has waited longest, and
  is punctual just if the saved one was.
- A save that's cut short, added to, or changed in any one byte is refused.
- Whatever the bytes, a scheduler that's restored has no negative total, and keeps the rules above.

`wake` always ends, the lookups in the indexes always find their timer, and no time, tolerance or
period makes the arithmetic on times overflow.

**Only tested**
- Which timer is named when both the last safe moments and the closings tie, and the order among
  equal due times. NOTES.md has those rules, and tests/model.tests compares them with a slow model.
- That a restored scheduler goes on to give exactly the same answers as the saved one.
- That the device under "Deep sleep" fires the same timers, at the same real times, as one that kept
  its memory and its clock (demo/deep_sleep.tests).
- The limits under "Saved keys" (tests/saved_keys.tests).
- That `save` succeeds, and that the saves of earlier releases can be read.
- That `restore` refuses unknown versions and impossible values, and that no bytes make it panic
  (forged_saves.tests). Not panicking is proved only of the package's own code, apart from its
  counter of timers.
- Speed: test/million.stet runs a million timers on both kinds of scheduler.

**Checked at run time.** A negative tolerance, a period that isn't positive, or an overflow of one
of the running counters is a panic.
