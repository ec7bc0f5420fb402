# Notes

## Open questions about the spec
None.

## Rules that must always hold
README.md defines a timer's last safe moment, the lead and the last Moment.

**Firing**
- No timer fires before its window opens. A wakeup fires every occurrence whose window has opened,
  and no occurrence ever fires twice.
- A repeating timer never drifts: its occurrences are whole periods after its first due time, apart
  from the changes of the clock that have moved it.
- Setting or canceling a timer leaves the others alone.
- The list has every timer that's set, once, with its schedule from the next occurrence on. Listing
  and saving change nothing.

**Waking**
- A device that wakes at most some delay after it's told to, with a lead that covers the delay,
  misses no waking window that's at least that long and was set at least that long before it closes.
  With no delay, that's every waking window that was set before it closed. This holds whatever else
  is set or canceled, and through changes of the clock, though a pinned timer counts as set anew at
  a change forward. A window that reaches the last Moment can't be missed at all, however late it's
  set, until the clock is changed.
- The waking timer with the earliest last safe moment forces the next wakeup. In a tie, the window
  that closes first wins. A deferrable timer never forces one.
- An ordinary scheduler asks for the wakeup at that moment. A punctual one asks for it at that
  timer's due time, if that's sooner, and so never later than an ordinary one. But while no waking
  timer repeats, it waits for every waking window that opens by that last safe moment, even where
  that saves nothing. A lone timer has nothing to wait for.
- Just after a wakeup, the next one is at a later time.
- On either kind of scheduler, a fixed set of one-time waking timers is finished, and no plan that
  wakes between each one's opening and its last safe moment has fewer wakeups. With no lead, that's
  the spec's minimum.

**Counting**
- `saved` counts the waking occurrences that fired in their windows, less one if any of them belongs
  to the timer that forced the wakeup. `free_rides` counts the deferrable occurrences that fired.
- `totals` starts at zero, and only `wake` changes it.

**Changes of the clock**
- A change fires nothing, and alters only due times. An unpinned timer keeps the time left until
  each occurrence, and a pinned one keeps its due times. If a next due time would move outside the
  range of times, the change is refused and moves nothing. In every rule, a timer that's next due at
  exactly the last Moment counts as pinned, however it came to be due then, though its schedule
  reads back unaltered.

**Saving**
- A restored scheduler answers every later series of calls exactly as the saved one would have,
  punctuality, ties and totals included. That takes keys that the restoring build knows, and that
  read back equal. One unreadable key refuses the whole save.
- The saves of earlier releases still restore. Those from before there was a choice aren't punctual.
- No bytes make restoring panic, or give a scheduler that breaks these rules. A save is refused if
  it's empty, cut short, added to or changed in any one byte, or has an unknown version or an
  impossible value.
- A device that follows README.md through deep sleep fires the same timers, at the same real times,
  as one that kept its memory and its clock.

## Other rules
- Among equal due times, in the list and in a wakeup's report, waking timers come before deferrable
  ones, then the window that opens first, and then the timer that has waited longest.
- If several timers tie on both their last safe moments and their closings, the one that has waited
  longest, since it was set or last fired, forces the wakeup. Of timers that last fired in the same
  wakeup, the one whose window had opened first counts as having waited longer. If those opened
  together, the timers keep the order that they had.
- The spec's "hit every window" speaks of waking timers. A wakeup is never moved for a deferrable
  one, even at no cost, and one that fires after its window is marked as missed.
- Savings are measured against a wakeup for each occurrence, even if two are due together.
- A repeating timer's later occurrences that a change of the clock moves past the last Moment don't
  happen, and a timer that has ended doesn't come back.
- A save's totals are impossible from 2^62 wakeups, or 2^126 saved or free rides. No device could
  count that far, and a counter that was restored nearly full would make a later wakeup panic.
