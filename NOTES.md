# Notes

## Open questions about the spec
tests/open_questions.tests has the cases below that end in a choice for the owner.

- **Can a caller wake exactly when told?** A real one can't, so we added an optional lead. It can't
  help a timer with no tolerance, which is the default: a slow device always reports that as missed.
- **Should the lead be given up when that saves no wakeup?** Today it's cut short for any waking
  timer that can share the wakeup, even one that could share a later one for free. Take a poll every
  10m that may be 1m late, and an upload that opens just as the poll closes and stays open into the
  next poll's window. With a lead of 100ms, a device that's 1ms slow misses all 144 polls in a day,
  though the same number of wakeups could miss none. We could look ahead, which could make
  `next_wakeup` read every timer. Or we could always keep the lead, which would sometimes cost a
  wakeup more than the spec's minimum.
- **What if a repeating timer's windows overlap?** Every open occurrence is eligible, so they fire
  together, with a count. But the lead is only cut short for a timer's next occurrence. So a timer
  that repeats every 10m and may be 10m late wakes the device 72 times a day with no lead, and 144
  times with one. We could keep it at 72, but a slow device would then miss every other occurrence.
- **What if no wakeup falls in a deferrable timer's window?** It fires at the next one, marked as
  missed, since dropping it would lose work. If there's no next one, it waits for ever. A wakeup is
  never moved for it, even at no cost: with a waking window from 0s to 60s and a deferrable one from
  10s to 20s, we wake at 60s. If the spec's "hit every window" includes these, we could wake sooner
  whenever that leaves no waking timer behind.
- **Who forced a wakeup that came slightly early?** Nobody, as far as we can tell. A call of `wake`
  before the time that was asked for has no `forced_by`, isn't counted in `totals.wakeups`, and
  counts every waking occurrence that it fires as a saving. So an alarm that rounds down can wake
  the device 144 times, and report 0 wakeups and 144 saved. README.md says to round up. We could
  instead have the caller tell `wake` whether the alarm rang.
- **What is a saving measured against?** We compare with one wakeup for each occurrence of a waking
  timer, even if two are due at the same instant. Missed occurrences aren't savings, and deferrable
  ones are counted separately. A wakeup is charged to the occurrence that forced it even if that was
  missed, so a lone timer that oversleeps into its next window reports one saved. We could charge it
  to an occurrence that was hit, and report none.
- **What if the clock is set back?** Nothing fires again, and timers wait for the clock to reach
  them. So one call of `wake` with a time that's a year ahead stops a repeating timer for a year,
  unless the caller sets it again. We could move timers back with the clock, but occurrences could
  then fire twice.

## Rules that must always hold
- No timer fires before its window opens.
- A wakeup fires every occurrence whose window has opened, and no occurrence ever fires twice.
- A caller who wakes when told, or sooner, misses no window of a waking timer that was set before
  the window closed, whatever else is set or canceled.
- A deferrable timer never forces a wakeup. The timer that's named is a waking one whose window
  closes first.
- A wakeup comes the whole lead before that window closes, unless the next window of a waking timer
  that can share it opens later.
- After a wakeup, the next one is at a later time.
- A fixed set of one-time waking timers is finished in the fewest wakeups possible.
- A repeating timer never drifts: its occurrences are whole periods after its first due time.
- `saved` counts the waking occurrences that fired in their windows without forcing the wakeup, and
  `free_rides` counts the deferrable occurrences that fired.
- `totals` starts at zero, and only `wake` changes it.
- Setting or canceling a timer leaves the others alone.

## Other rules
- Timers come out of a wakeup in order of their due times. Among equal due times, waking timers come
  before deferrable ones, then the window that opened first, and then the timer that has waited
  longest.
- If several windows close together, the timer that has waited longest, since it was set or last
  fired, is the one that forces the wakeup. Of timers that last fired in the same wakeup, the one
  whose window had opened first counts as having waited longer. If those opened together, the timers
  keep the order that they had.
- A waking timer can be set after its window has closed. The next wakeup is then in the past, which
  means "wake at once", and the timer fires as missed.
- A repeating timer ends when its next due time would be past the last Moment, about 18,000 years
  after 1970.
