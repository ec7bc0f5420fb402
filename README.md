# wakeups

Waking a sleeping device costs more than most of the work that it wakes for, so this package lets
timers share their wakeups. You give each timer a window in which it may fire. The package tells you
when to wake, and which timers fire then. It never reads a clock or sleeps, so it works with
whatever alarm your device has.

## Getting started

Add the package to your program with `stet add DIR power/wakeups`, where DIR is this folder. Then
set your timers, sleep until the next wakeup, and call `wake` to learn which of them fire.

```stet
import clock
import power/wakeups { Schedule, Scheduler }

fn main() {
  start = Clock.now()
  var timers = Scheduler<Text>.new(lead: 100ms)  // This device can take 100ms to wake.
  timers.set("poll", Schedule { due: start + 2s, early: 500ms, late: 500ms, period: 2s })
  timers.set("upload", Schedule { due: start + 3s, late: 2s })
  timers.set("logs", Schedule { due: start + 1s, is_deferrable: true })

  while timers.next_wakeup() is some(alarm) and alarm.at < start + 5s {
    if clock.sleep_until(alarm.at) is not :woke { return }
    wakeup = timers.wake(Clock.now())
    Console.print("woken by {wakeup.forced_by else "something else"}")
    for firing in wakeup.fired { Console.print("  {firing.key}") }
  }

  Console.print("{timers.totals.wakeups} wakeups, {timers.totals.saved} saved")
}
```

That prints:

    woken by poll
      logs
      poll
    woken by poll
      upload
      poll
    2 wakeups, 1 saved

The upload shared the poll's second wakeup. The logs are deferrable, so they waited for a wakeup
that happened anyway. demo/main.stet is a longer example, whose keys are the cases of a variant.

### Setting a timer

A timer has a key of your choosing, and a `Schedule` with these fields.

| Field | Meaning |
|-|-|
| `due` | This is when the timer would ideally fire. |
| `early`, `late` | Its window runs from `due - early` to `due + late`, including both ends. Each is 0s by default. |
| `period` | If you give one, there's another occurrence with the same tolerances at `due + period`, `due + period * 2` and so on. |
| `is_deferrable` | A deferrable timer never wakes the device. It fires at the first wakeup once its window has opened, however late that is, and never if there isn't one. Any other timer is a *waking* one. |
| `is_pinned` | A pinned timer keeps its due times when the clock is changed, like an alarm for 07:00. Any other timer keeps the time that it has left. |

A negative tolerance panics, and so does a period that isn't positive. Check a value from outside
with `Tolerance.of` or `Period.of`.

### Reading a wakeup

`wake` fires every timer whose window has opened, and returns a report with three fields.

- **`fired`** lists those timers in order of their due times. Each has its `key`, the time that it
  was `due`, how many `occurrences` it stands for, and how many of their windows were `missed`. A
  late timer still fires. So after a long sleep, a repeating timer fires once with a count, and then
  keeps its old beat. Occurrences can also come together if `early + late` is a whole period or
  more.
- **`forced_by`** is the timer that couldn't wait any longer. It's none if you call `wake` before
  any timer needs it.
- **`saved`** is how many wakeups this one saved, compared with giving each occurrence of a waking
  timer its own. A missed occurrence saves nothing, and a deferrable one is a free ride instead.

### The calls

| Call | What it does |
|-|-|
| `Scheduler<K>.new(lead, is_punctual)` | Makes a scheduler whose timers have keys of type K. By default its `lead` is 0s and `is_punctual` is false. You can read both back. |
| `set(key, schedule)` | Sets a timer, replacing any with the same key. |
| `cancel(key)` | Removes a timer. |
| `get(key)` | Returns a timer's schedule, from its next occurrence on. |
| `list()` | Returns the `key` and that `schedule` of every timer, in the same order as a wakeup's report. |
| `next_wakeup()` | Returns when to wake (`at`) and why (`forced_by`), or none if no waking timer is set. If that time has passed, wake at once. |
| `wake(now)` | Fires the timers. Call it too when the device is awake for some other reason. |
| `totals` | Holds the forced `wakeups`, the wakeups `saved` and the `free_rides` so far. |
| `change_clock(from, to)` | Reports a change of the clock, by its old and new readings of the same instant. |
| `save()` | Returns bytes that hold the whole scheduler. |
| `Scheduler<K>.restore(saved)` | Makes a scheduler from those bytes, or fails with a `BadSave`. |

Setting or canceling a timer can move the next wakeup either way, sooner or later. So ask for it
again after every change, and replace your device's alarm.

### Allowing for a slow device

Give a real device a `lead` that covers how late it can wake. With none, a wakeup is at the last
instant of a window, so any delay misses it. A waking timer's *last safe moment* is the lead before
its next window closes, or that window's opening if that's later. The timer with the earliest of
those forces the next wakeup, and an ordinary scheduler asks for it at that moment. The lead doesn't
change which windows are open, or what counts as missed.

- **A window that's shorter than the lead can still be missed.** So a device that wakes late reports
  a timer with no tolerance, which is the default, as missed.
- **A lead can cost wakeups,** since it's never given up to share one. Windows from 0s to 10s and
  from 10s to 20s take one wakeup with no lead, and two with a lead of 100ms. The same goes for the
  occurrences of a repeating timer.
- **If your alarm is coarse, round `at` up,** and add that step to the lead. A wakeup before `at` is
  taken for one that happened anyway, so it's reported as a saving. It may also fire nothing, and
  ask for the same time again.

## Waking when a timer is due

An ordinary scheduler waits as long as is safe, so a poll that may be 2 minutes late runs almost 2
minutes late all day. A scheduler that's made with `is_punctual: true` runs it when it's due. The
same timer forces the wakeup, but it's asked for at that timer's due time, or at its last safe
moment if that's sooner. Other timers fire if their windows are open then, before or after they're
due.

One-time timers still take the fewest wakeups. While no waking timer repeats, a wakeup waits for the
last waking window that opens by the last safe moment, even where that saves nothing. If a is due at
10s and b at 15s, and each may be 10s late, there's one wakeup, at 15s.

**Punctuality suits a few timers best,** since nothing is waited for while any waking timer repeats.

- Repeating timers can stop sharing wakeups altogether. Take three that are due at 1m, 2m and 3m,
  repeat every 10m, and may be 5m late. In a day, an ordinary scheduler wakes for them 144 times,
  and a punctual one wakes 432 times and saves nothing.
- Even a distant repeating timer ends the wait. A thousand one-time timers, due a second apart and
  each up to 1h late, take one punctual wakeup, or a thousand once a yearly waking timer is added.

## Changing the clock

Report each change of the clock with `change_clock`, before you set a timer or wake by the new one.
Otherwise timers wait for a clock that went back to catch up, and a jump forward is taken for a long
sleep. The change itself fires nothing. If it jumps past a pinned timer's windows, they fire at the
next wakeup, as missed. If it goes back, a pinned timer waits for its next occurrence that hasn't
fired.

**After a wakeup on a clock that was wrongly far ahead, set your pinned timers afresh.** That wakeup
uses up their occurrences, and correcting the clock doesn't bring them back. After one wakeup on a
clock that's a year fast, a pinned daily alarm is silent for a year unless you set it again.

Times run for about 18,000 years on each side of 1970. A change fails with `OutOfRange`, and moves
nothing, if it would take a timer's next due time outside that range. The *last Moment* of the range
means "never", and is what you get by adding a huge Duration to a Moment. A timer that's next due at
exactly that time is treated as pinned, so it never causes a refusal, though one that's due a
microsecond sooner can.

## Saving and restoring

Restoring fires and moves nothing. If the clock kept running, go on using it, and windows that
passed meanwhile are treated as after any long sleep. An older save fires again whatever has fired
since, so save after every wakeup whose work mustn't be repeated.

| A `BadSave` of | Means |
|-|-|
| `:damaged` | The bytes are empty, or were cut short, added to or changed. Pass exactly what `save` returned, with no padding. The checksum catches accidents, and not forgery. |
| `:unknown_version(n)` | They're in another version of the format. This package writes 2 for a punctual scheduler and 1 for any other, and reads both. |
| `:invalid` | They hold an impossible value, a key that can't be read as a K, or two keys that read back the same. |

### Deep sleep

This device saves its timers, loses its memory and its clock, and carries on.

```stet
import power/wakeups { Schedule, Scheduler }

type Job = alarm | heartbeat | send_logs

// The device's own clock is at 0 on each start, so all that it gives is the `uptime`.
data Device { timers: Scheduler<Job>, started_at: Moment }

// A real device puts both of these in its storage, in one write.
data Stored { timers: List<u8>, starts_at: Moment }

// Set every timer, and wake, by this time.
fn Device.now(self, uptime: Duration) -> Moment { @started_at + uptime }

// Returns what to store. If the next wakeup has passed, the device is to start again at once.
fn Device.save(self, uptime: Duration) -> Stored {
  now = @now(uptime)
  wake_at = @timers.next_wakeup()?.at else now
  Stored { timers: @timers.save(), starts_at: max(wake_at, now) }
}

// Ask once the write is done. This is none, and the device stays awake, if the write ran past
// `starts_at` or no timer would end the sleep.
fn Device.time_to_sleep(self, stored: Stored, uptime: Duration) -> Duration? {
  left = stored.starts_at - @now(uptime)
  if left >= 0s and @timers.next_wakeup() is not none { left } else { none }
}

// The timers' time carries on from where it was, so there's no change of the clock to report.
fn start_again(stored: Stored) -> Device? {
  timers = Scheduler<Job>.restore(stored.timers) catch refusal {
    Console.print("set the timers afresh, since {refusal}")
    return none
  }

  Device { timers, started_at: stored.starts_at }
}

// Call this if the device ever learns the real time. If it fails, nothing changes.
fn Device.learn_time(edit self, real_time: Moment, uptime: Duration) {
  @timers.change_clock(from: @now(uptime), to: real_time)
  @started_at = real_time - uptime
}

fn main() {
  // A real device reads its clock wherever this is used.
  uptime = 0s

  seven = Moment.from_seconds(1_799_218_800)  // This is 07:00 on 2027-01-06.
  var device = Device { timers: Scheduler.new(), started_at: seven - 2m }
  device.timers.set(:alarm, Schedule { due: seven, period: 24h, is_pinned: true })
  device.timers.set(:heartbeat, Schedule { due: seven + 3m, period: 5m })
  device.timers.set(:send_logs, Schedule { due: seven + 1m, is_deferrable: true })

  for _ in 0..3 {
    stored = device.save(uptime)
    if device.time_to_sleep(stored, uptime) is some(left) {
      Console.print("power down for {left}")
      device = start_again(stored) else return
    }

    for firing in device.timers.wake(device.now(uptime)).fired {
      Console.print("  {firing.key.name} fired")
    }
  }

  // The device takes it for 07:08, and hears that it's 07:09.
  device.learn_time(seven + 9m, uptime)
  for timer in device.timers.list() { Console.print("{timer.key.name} at {timer.schedule.due}") }
}
```

That prints:

    power down for 120s
      alarm fired
    power down for 180s
      send_logs fired
      heartbeat fired
    power down for 300s
      heartbeat fired
    heartbeat at 2027-01-06T07:14:00.000Z
    alarm at 2027-01-07T07:00:00.000Z

**Don't report the restart with `change_clock`.** Pinned timers would keep their dates on a clock
that's back in 1970, and wait for decades. Add the restarted clock's reading to `starts_at` instead,
as `Device.now` does. That works through any number of sleeps, without ever learning the real time.
If the device does learn it, ask for the next wakeup and save again before the next sleep.

**`starts_at` is only right if the device starts when it's told to.** If it can start early or late,
store the time that it fell asleep too, and start from that plus how long it really slept. Do the
same to sleep with no waking timer set. If it can't measure the sleep, every timer is off by the
error, and learning the real time puts only the pinned ones right.

### Saved keys

To be saved, keys can be whole numbers, texts, cases of your own variant, or anything else that
Stet's `bytes` can write. Other keys work for every other call. `save` only fails, with `TooDeep`,
if your variant contains itself and a key is nested about 250 levels deep. It doesn't check the
limits below.

- **Every saved key must be one that the restoring build knows,** or the whole save is `:invalid`. A
  later build can add or reorder cases. But removing or renaming a case, or rolling back past a new
  one, can lose the save. So set no timer with a new case while you might still roll back.
- **A case is saved by a 16-bit hash of its name.** So a new case can, rarely, inherit the timer of
  one that was removed, with no error. For example, `stop_token` comes back as `erase_clock`.
- **A key must read back equal to what was written.** One with a field that isn't written, as with
  `skip`, comes back altered, so `get` and `cancel` no longer find it by the original. Two keys that
  differ only in that field make the save `:invalid`.

To retire a case safely, take these steps.

1. Keep the case in the variant, but stop setting its timers. After each restore, cancel any that it
   has, and save again.
2. Remove the case only when every save that could still be restored was made that way. If a device
   could skip that build, or go back to an older save, keep the case.
3. When you do remove it, write `Job is Bytes { removed = ["stop_token"] }`, with `import bytes {
   Bytes }`. Then `stet check` refuses a new case with the same hash. That line doesn't rescue a
   save that still has the old case.

## Speed and memory

A call costs a few lookups in a sorted map for each timer that it touches. Setting and firing a
million timers takes two or three seconds, and under 200 MB with Int keys, or about 250 MB with
short Texts. Listing or saving that many takes under a second. Restoring them or changing the clock
takes about as long as setting them did, and a change needs over twice the memory while it runs.

## What's proved

These rules are proved for Int keys, except that the one against drift is proved for Text keys. With
other keys, take them as only tested. The proofs say nothing about your clock or your alarm, and
those about missing no window assume that you call `wake` whenever time has passed, before any other
call. If your own work runs past the next wakeup, that counts as waking late.

**Firing**
- No timer fires before its window opens. A wakeup fires every occurrence whose window has opened,
  exactly once, and leaves the rest set.
- A repeating timer never drifts. Whenever you wake, it moves on by one period for each occurrence
  that fired, apart from changes of the clock, and it only ends when it would pass the last Moment.
  A one-time timer fires at most once.
- Setting or canceling a timer leaves the others alone, and the list has each timer once.
- The list and a wakeup's report are in order of due times. Both order equal due times by the rule
  in NOTES.md, which ends with who has waited longest.

**Waking**
- A caller who wakes when told, or sooner, misses no waking window that was set before it closed. A
  device that's never later than its lead misses none that's at least as long as its real delay, and
  was set that long before it closes. Both hold whatever else is set or canceled, and through
  changes of the clock, though a pinned timer counts as set anew at a change forward.
- Until the clock is changed, a window that reaches the last Moment is never missed at all.
- A waking timer with the earliest last safe moment forces the wakeup. In a tie, it's one whose
  window closes first. An ordinary scheduler asks for the wakeup at that moment. A punctual one asks
  as "Waking when a timer is due" says, which is never later, and no call changes a scheduler's
  kind.
- Just after a wakeup, the next one is at a later time, if only by a microsecond.
- For a fixed set of one-time timers, waking when told fires every waking one in the fewest wakeups.
  That is, no plan that wakes between each one's opening and its last safe moment has fewer, and
  with no lead, that's every plan that hits their windows. If even one waking timer repeats, the
  fewest wakeups aren't promised for any of them.

**Counting**
- `saved` is the number of waking occurrences that fired in their windows, less one if any of them
  belongs to the timer that forced the wakeup. For a fixed set of one-time timers and a caller who
  wakes when told, the savings add up to the number of waking timers, less the wakeups.
- `totals` starts at zero, and only `wake` changes it, by just what that wakeup did.

**Changes of the clock**
- A change moves due times just as described above, and alters nothing else, including who has
  waited longest. It's refused exactly when a next due time would leave the range, and then nothing
  changes.

**Saving**
- What `save` returns is accepted, unless a total is one that no device could reach. The restored
  scheduler is of the same kind, with the same lead, totals, timers and order of who has waited
  longest.
- A save that's cut short, added to, or changed in any one byte is refused. Whatever the bytes, a
  scheduler that's restored has no negative total, and keeps the rules above.

It's also proved that `wake` always ends, that the indexes always find their timer, and that no
time, tolerance or period makes the arithmetic on times overflow. An overflow of one of the running
counters is checked at run time, and panics.

The rules about one call are claims on that call, and the rest are in proved.stet. `stet prove`
lists some lines of `Timetable.of` and `Scheduler.list` as not proved, "since this program doesn't
build their code". That's only about the demos that never call those functions. The same run proves
the lines for proved.stet, so nothing is left unchecked.

## What's only tested

Tests check these rules, but no proof does.

- A timer's wait starts again when it's set or fires, and the longest wait settles a full tie over
  who forces a wakeup. tests/model.tests compares these rules, and the others, with a slow model.
- A restored scheduler goes on to give exactly the same answers as the saved one.
- `save` succeeds, the saves of earlier releases can be read, and keys have the limits under "Saved
  keys".
- `restore` refuses unknown versions and impossible values, and no bytes make it panic.
- The two programs above print what's shown. The device in deep sleep fires the same timers, at the
  same real times, as one that kept its memory and its clock.
- Both kinds of scheduler can run a million timers (test/million.stet). The figures for speed and
  memory were measured by hand.
