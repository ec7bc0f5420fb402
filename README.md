# wakeups

Timers that share wakeups. Give each timer a window in which it may fire, and this package tells you
when to wake so that every window is hit in as few wakeups as possible. It never reads a clock or
sleeps, so it works with whatever alarm your device has.

Add it to your program with `stet add DIR power/wakeups`, where DIR is this folder.

```stet
import clock
import power/wakeups { Schedule, Scheduler }

fn main() {
  start = Clock.now()
  var timers = Scheduler<Text>.new(lead: 100ms)  // This device can take 100ms to wake.
  timers.set("poll", Schedule { due: start + 2s, early: 500ms, late: 500ms, period: 2s })
  timers.set("upload", Schedule { due: start + 3s, late: 2s })
  timers.set("logs", Schedule { due: start + 1s, is_deferrable: true })

  while timers.next_wakeup() is some(alarm) and alarm.at < start + 5s {
    if clock.sleep_until(alarm.at) is not :woke { return }
    wakeup = timers.wake(Clock.now())
    Console.print("woken by {wakeup.forced_by else "something else"}")
    for firing in wakeup.fired { Console.print("  {firing.key}") }
  }

  Console.print("{timers.totals.wakeups} wakeups, {timers.totals.saved} saved")
}
```

That prints:

    woken by poll
      logs
      poll
    woken by poll
      upload
      poll
    2 wakeups, 1 saved

demo/main.stet is a longer example, whose keys are the cases of a variant. Build it with
`stet build demo/main.stet -o tmp/demo`.

## Schedules

| Field | Meaning |
|-|-|
| `due` | When the timer would ideally fire. |
| `early`, `late` | Its window runs from `due - early` to `due + late`, including both ends. Each is 0s by default. |
| `period` | If you give one, there's another occurrence with the same tolerances at `due + period`, `due + period * 2` and so on. |
| `is_deferrable` | The timer never wakes the device. It fires at the first wakeup once its window has opened, however late that is, and never if there isn't one. |

A tolerance can't be negative, and a period has to be positive. Breaking that panics, so check a
value from outside with `Tolerance.of` or `Period.of`.

## Calls

| Call | What it does |
|-|-|
| `Scheduler<K>.new(lead)` | Makes a scheduler whose timers have keys of type K. The lead is 0s by default. |
| `set(key, schedule)` | Sets a timer, replacing any with the same key. |
| `cancel(key)` | Removes a timer. |
| `get(key)` | Returns a timer's schedule, from its next occurrence on. |
| `next_wakeup()` | Returns when to wake (`at`) and why (`forced_by`), or none if no timer can wake the device. Ask again after any change. |
| `wake(now)` | Fires every timer whose window has opened, and returns `fired`, `forced_by` and `saved`. Call it too when the device is awake for some other reason. |
| `totals` | The `wakeups`, `saved` and `free_rides` so far. |

Each costs a few lookups in a sorted map for each timer that it touches. Setting and firing a
million timers takes two or three seconds, and under 200 MB with Int keys, or about 250 MB with
short Texts.

**Give a real device a lead** that covers how late it can wake. With none, a wakeup is at the last
instant of a window, so any delay misses it. A waking timer's *last safe moment* is the lead before
its next window closes, or that window's opening if that's later. The next wakeup is at the earliest
of those, and names that timer. The lead doesn't change which windows are open, or what counts as
missed.

- **A lead can cost wakeups,** since it's never given up to share one. Windows from 0s to 10s and
  from 10s to 20s take one wakeup with no lead, and two with a lead of 100ms, at 9.9s and 19.9s. It
  can separate the occurrences of a repeating timer in the same way.
- **A window that's shorter than the lead can still be missed.** So a device that wakes late reports
  a timer with no tolerance, which is the default, as missed.

**If your alarm is coarse, round `at` up,** and add that step to the lead. A wakeup before `at` is
taken for one that happened anyway, so it's reported as a saving. It may also fire nothing, and ask
for the same time again.

**If you set the clock back, set your repeating timers again.** Otherwise they wait for it to catch
up, however long that takes.

**A late timer still fires.** Each item of `fired` has the timer's `key`, the time it was `due`, how
many `occurrences` it stands for, and how many of their windows were `missed`. So after a long
sleep, a repeating timer fires once with a count, and then keeps its old beat. Occurrences can also
come together if `early + late` is a whole period or more.

**`saved`** compares with giving each occurrence of a waking timer a wakeup of its own. A missed one
saves nothing. A forced wakeup is charged to one occurrence of the forcing timer that fired inside
its window, if there is one, and the others count in full. Deferrable timers would never have woken
the device, so they count as `free_rides`.

## What's proved

The laws about runs, which take more than one call, are in proved.stet.

**Firing**
- No timer fires before its window opens.
- A wakeup fires every occurrence whose window has opened, exactly once, and leaves the rest set.
  The timers come out in order of their due times.
- Whenever you wake, a repeating timer that has had n occurrences is next due exactly n periods
  after its first.
- Setting or canceling a timer leaves the others alone.

**Waking**
- A caller who wakes when told, or sooner, misses no waking timer's window. That holds over a whole
  run in which timers are also set and canceled, in any order. A timer that's set after its window
  has closed is the only exception, and it makes no other timer late.
- A deferrable timer never forces a wakeup.
- The next wakeup is at the earliest last safe moment of any waking timer, and names a timer whose
  moment that is. In a tie, it's one whose window closes first.
- A device that's never later than its lead misses no waking window that's at least as long as the
  lead and was set by its last safe moment. That too holds over a whole run, whatever other timers
  are set or canceled. If the device is quicker than its lead, a window only has to be as long as
  the real delay, and to be set that long before it closes.
- After a wakeup, the next one is at a later time, if only by a microsecond.
- For a fixed set of one-time timers, waking when told comes to an end with no waking timer left. No
  plan that wakes between each waking timer's opening and its last safe moment has fewer wakeups.
  With no lead, that's every plan that hits their windows. This isn't promised for repeating timers.

**Counting**
- A wakeup's `saved` is exactly the number of waking occurrences that fired in their windows, less
  one if any of them belongs to the timer that forced it.
- If only one waking occurrence fires in its window, and its timer forced the wakeup, nothing is
  saved, however late the device is.
- `totals` starts at zero, and only `wake` changes it. Each call adds its `saved`, its deferrable
  occurrences, and one wakeup if it was forced.
- For a fixed set of one-time timers and a caller who wakes when told, the savings add up to the
  number of waking timers, less the wakeups that were made.

`wake` always ends, the lookups in the indexes always find their timer, and no time, tolerance or
period makes the arithmetic on times overflow.

The proofs are checked for particular key types: the one about drift for Text, and the rest at least
for Int. Optionals, tuples and lists as keys are only tested. The proofs stop at the times that you
pass in, and say nothing about your clock or your alarm.

**Only tested.** Ties are tested by examples, and against a slow model that has to give exactly the
same answers (tests/model.tests). That covers which timer is named when both the last safe moments
and the closings tie, and the order among equal due times, whose rules are in NOTES.md. Speed has no
proof, and test/million.stet runs a million timers.

**Checked at run time.** A negative tolerance, a period that isn't positive, or an overflow of one
of the running counters is a panic.
