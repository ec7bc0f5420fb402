# Notes

## Open questions about the spec
None.

## Rules that must always hold
- No timer fires before its window opens.
- A wakeup fires every occurrence whose window has opened, and no occurrence ever fires twice.
- A caller who wakes when told, or sooner, misses no window of a waking timer that was set before
  the window closed, whatever else is set or canceled.
- A deferrable timer never forces a wakeup.
- A waking timer's last safe moment is the lead before its next window closes, or that window's
  opening if that's later. The timer with the earliest of those forces the next wakeup. In a tie,
  the window that closes first wins. An ordinary scheduler asks for the wakeup at that moment.
- A punctual scheduler asks for it at that timer's due time, if that's sooner. But while no waking
  timer repeats, it waits for every waking window that opens by that last safe moment, even where
  that saves nothing. Any waking timer that repeats, however distant, ends that wait.
- A punctual scheduler never asks for a later wakeup than an ordinary one with the same timers and
  lead would.
- When a punctual scheduler has just one timer, a waking one, the wakeup is at its due time or its
  last safe moment, whichever is sooner.
- A device that's never later than its lead misses no waking window that's at least as long as the
  lead and was set by its last safe moment, whatever other timers are set or canceled.
- For both rules about missing no window, a pinned timer counts as set anew when the clock is changed
  forward. An unpinned timer keeps them through any change.
- With no change of the clock, a waking timer whose window reaches the last Moment can't be missed,
  however late it's set.
- Just after a wakeup, the next one is at a later time.
- A fixed set of one-time waking timers is finished, and no plan that wakes between each one's
  opening and its last safe moment has fewer wakeups. With no lead, that's the spec's minimum.
  This holds for a punctual scheduler too.
- A repeating timer never drifts: its occurrences are whole periods after its first due time. For an
  unpinned timer, that's with the reported changes of the clock taken out.
- `saved` counts the waking occurrences that fired in their windows, less one if any of them belongs
  to the timer that forced the wakeup. So if there's only one, and its timer forced the wakeup,
  nothing is saved.
- `free_rides` counts the deferrable occurrences that fired.
- `totals` starts at zero, and only `wake` changes it.
- Setting or canceling a timer leaves the others alone.
- The list has every timer that's set, once, with its schedule from the next occurrence on. Listing
  and saving change nothing.
- A restored scheduler answers every later series of calls exactly as the saved one would have, ties
  and totals included. So an older save fires again whatever has fired since. That takes keys that
  the restoring build knows, and that read back equal. One unreadable key refuses the whole save.
- A save keeps whether the scheduler is punctual. Saves from before there was a choice still
  restore, and aren't punctual.
- No bytes make restoring panic, or give a scheduler that breaks these rules. A save is refused if
  it's empty, cut short, added to or changed in any one byte, or has an unknown version or an
  impossible value.
- A device that follows README.md through deep sleep fires the same timers, at the same real times,
  as one that kept its memory and its clock.
- Through any changes of the clock, an unpinned timer keeps the time left until each occurrence, and
  a pinned timer keeps its due times.
- In every rule about changes of the clock, a timer whose next due time is exactly the last Moment
  counts as pinned, however it came to be due then. So it stays there, forward or back, and never
  causes a refusal. Its schedule reads back unaltered.
- A change of the clock fires nothing, and alters only due times. If it would move a next due time
  outside the range of times, it's refused and moves nothing.

## Other rules
- Timers are listed, and come out of a wakeup, in order of their due times. Among equal due times,
  waking timers come before deferrable ones, then the window that opens first, and then the timer
  that has waited longest.
- If several timers tie on both their last safe moments and their closings, the one that has waited
  longest, since it was set or last fired, forces the wakeup. Of timers that last fired in the same
  wakeup, the one whose window had opened first counts as having waited longer. If those opened
  together, the timers keep the order that they had.
- The spec's "hit every window" speaks of waking timers. A wakeup is never moved for a deferrable
  one, even at no cost, and one that fires after its window is marked as missed.
- A call of `wake` before the time that was asked for has no `forced_by`, and isn't counted in
  `totals.wakeups`.
- Savings are measured against a wakeup for each occurrence, even if two are due together.
- A waking timer can be set after its last safe moment. The next wakeup is then in the past, which
  means "wake at once", and the timer fires as missed if its window has closed by then.
- A repeating timer ends when its next due time would be past the last Moment, about 18,000 years
  after 1970.
- A change of the clock is refused only for a next due time. A repeating timer's later occurrences
  that it moves past the last Moment don't happen, and a timer that has ended doesn't come back.
- A save's totals are impossible from 2^62 wakeups, or 2^126 saved or free rides. No device could
  count that far, and a counter that was restored nearly full would make a later wakeup panic.
