# Notes

## Open questions about the spec
- **What is a saving measured against?** We compare with one wakeup for each occurrence of a waking
  timer, even if two are due at the same instant. Missed occurrences aren't savings, and deferrable
  ones are counted separately.
- **What if no wakeup falls in a deferrable timer's window?** It fires at the next one, marked as
  missed. Dropping it would lose work.
- **What if a repeating timer's windows overlap?** Every open occurrence is eligible, so they fire
  together, with a count. A timer that repeats every 10m and may be 10m late wakes the device every
  20m, given no lead.
- **Can a caller wake exactly when told?** A real one can't, so we added an optional lead. Where the
  lead and the fewest wakeups conflict, the fewest wakeups win, so windows that barely overlap leave
  a slow device little room.

## Rules that must always hold
- No timer fires before its window opens.
- A wakeup fires every occurrence whose window has opened, and no occurrence ever fires twice.
- A caller who wakes when told, or sooner, misses no window of a waking timer that was set before
  the window closed, whatever else is set or canceled.
- A deferrable timer never forces a wakeup. The timer that's named is a waking one whose window
  closes first.
- A wakeup comes the whole lead before that window closes, unless a waking timer that can share it
  opens later.
- After a wakeup, the next one is at a later time, so the device never spins.
- A fixed set of one-time timers is finished in the fewest wakeups possible.
- A repeating timer never drifts: its occurrences are whole periods after its first due time.
- `saved` counts the waking occurrences that fired in their windows without forcing the wakeup, and
  `free_rides` counts the deferrable occurrences that fired.
- `totals` starts at zero, and only `wake` changes it.
- Setting or canceling a timer leaves the others alone.

## Other rules
- Timers come out of a wakeup in order of their due times. Among equal due times, waking timers come
  before deferrable ones, then the window that opened first, and then the timer that has waited
  longest.
- If several windows close together, the timer that has waited longest, since it was set or last
  fired, is the one that forces the wakeup. Of timers that last fired in the same wakeup, the one
  whose window had opened first counts as having waited longer. If those opened together, the timers
  keep the order that they had.
- A waking timer can be set after its window has closed. The next wakeup is then in the past, which
  means "wake at once", and the timer fires as missed.
- A call of `wake` before the time that was asked for has no `forced_by`, and isn't counted in
  `totals.wakeups`. Every waking occurrence that it fires is a saving.
- If the clock is set back, nothing fires again, and timers wait for the clock to reach them.
- The lead is only cut short for a timer's next occurrence. So it can separate two occurrences of
  one repeating timer whose windows overlap.
- A repeating timer ends when its next due time would be past the last Moment, about 18,000 years
  after 1970.
