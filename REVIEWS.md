# Reviews

## 2027-01-06, after "Wake when a timer is due"

**No bug found.**

### What was tried
- README.md's three programs, from a separate project by `stet add`. Each prints what's shown. The
  deep sleep one also passes `stet release` and `stet prove deps`.
- About 700,000 random calls in 4,000 runs, against a separate model with unbounded integers. They
  mixed both kinds of scheduler, leads, many ties, early and late wakeups, changes of the clock,
  restores, both ends of time and the longest tolerances. Every alarm, report, list and total agreed.
- A million timers with whole numbers, texts, cases and pairs as keys: all tied, random, nested, and
  set in reverse, with `next_wakeup` after each `set`. Setting, listing, saving, restoring, changing
  the clock and firing them each took about 4 s at most.
- Saving odd keys (empty text, NUL, accents, Bools, Chars, records, a save used as a key), which all
  came back, and restoring as another key type or after a variant's cases had changed.

### For the owner to decide
These follow from gaps that README.md or NOTES.md names, but could hurt a user. There's no lead.

1. **A punctual timer can be held for hours, with nothing saved by it.** Set one-time timers a (due
   at 1m, 24h late), b (due at 23h, 3h late) and c (due at 25h). The wakeups are at 23h for a and b,
   and 25h for c. The ticket asks for 1m and then 25h, which is also two, so here the ticket and
   SPEC.md could both be met, and the ticket isn't. A caller who wakes at 1m anyway is told that
   nothing forced it, and that it saved 1. This is the open question in NOTES.md. Should the wait stay?
2. **One distant repeating timer can stop a punctual scheduler's sharing.** Set 1,000 one-time timers,
   due at 1s, 2s and so on, each up to 1h late. They take one wakeup. Add a waking timer that repeats
   yearly and is first due in a year, and they take 1,000, where an ordinary scheduler still takes
   one. That timer also moves a, above, from 23h to 1m. Should a timer so far off have this effect?
3. **Removing a case of the keys' variant can lose every saved timer.** Save `heartbeat` and
   `stop_token`, and restore in a build whose variant lists `stop_token` as `removed`. The whole save
   is refused, heartbeat and totals included. README.md warns only of renaming. Should it warn of
   this too, or should the other timers be restored?

   Rarely, such a save is accepted with a wrong key, since a name is saved as a 16-bit hash:
   `stop_token` comes back as `erase_clock` if that case has taken its place. `stet check` refused a
   variant with both, and refused a renamed case once `stet accept` had recorded the type.

## 2027-01-06, a second look

**No bug found.**

### What was tried
All of it was from separate projects, by `stet add`, and aimed at what the review above left out.
- 3,000 saves from a build of the package before punctual schedulers (b6a2702). Today's build writes
  the same bytes, restores them all and then gives the same answers. The old build refuses version 2
  as unknown. A caller that had run `stet accept` on the old package passes `stet release` and
  `stet prove deps` on the new one, and `stet check` stops it from changing its key type.
- 500,000 forged saves with Text keys and right checksums: huge counts, extreme numbers, spliced
  parts and nesting 50,000 deep. None panicked or stalled. The 16,128 that were accepted had possible
  schedules and distinct keys, and could be saved again and woken.
- Saving 21 types of key, such as empty records, arrays, Decimals, Moments, UUIDs, trees and the ends
  of the narrow integers. All came back. Item 6 has one more type, which didn't.
- JavaScript and Wasm builds against the native one, over 200,000 random calls with times past 2^53
  microseconds. The reports, totals and saves agreed.
- 50 tasks sharing a scheduler on the real clock, with restores among their calls. Their 10,000
  timers gave 10,000 firings, and none was early.
- Long use: 30 million sets and cancels of new keys (6 s, with no growth in memory), 5 million random
  changes among a million timers (18 s), five periods of a million repeating timers (8 s), keys that
  differ only in their high bits, and a million timers cut down to four. README.md's figures for the
  memory to set and fire a million hold.

### For the owner to decide
These follow from rules or gaps that README.md gives, but could hurt a user. There's no lead.

1. **One wrong reading of the clock silences a pinned timer for years.** On 2027-01-06, set a pinned
   daily alarm for 07:00. Report a change to 2037-01-06, wake at once, and report the change back.
   That wakeup uses up 3,653 occurrences as missed, so the next is in 2037. Should README.md say to
   set pinned timers afresh after a long step back?
2. **A timer that's due "never" blocks every forward change of the clock.** Set a five-minute
   heartbeat, and an unpinned timeout due at `now + Duration.from_ms(Int.max_value())`, which is the
   last Moment. Even a change of 1us is refused, and `OutOfRange` doesn't name the timer. If the clock
   has gone from 1970 to 2027 anyway, the next wakeup reports 5,997,311 missed heartbeats. Should
   such a timer just stay at the last Moment?
3. **README.md's deep sleep recipe doesn't fire a pinned alarm that the device woke for.** With item
   1's alarm, the wakeup on the restarted clock fires nothing, and asks for the next in 57 years. The
   alarm fires once the real time is reported. Should README.md say not to sleep again before that?
4. **That recipe's `old_time: alarm.at` is wrong if the alarm has passed.** At 8h, with one timer
   overdue since 1h and a timeout due at 8h 30m, it leaves the timeout 7h 30m to wait. README.md
   warns only of a device that starts early or late. Should the example use `max(alarm.at, now)`?
5. **On a punctual scheduler, `set` can make the next wakeup later, and `cancel` sooner.** With a
   (due at 1m, 1h late) and a daily timer (due at 24h), it's at 1m. Setting b (due at 30m) moves it
   to 30m, and canceling b moves it back. A caller who keeps the sooner alarm wakes at 1m and 30m,
   shares nothing, and gets totals of 1 wakeup and 1 saved. README.md says to ask again after any
   change, but the comment on `set` says only "sooner". Should it say "or later"?
6. **Two more ways to lose a whole save,** beside item 3 of the review above. After a rollback, one
   timer whose key is a newer case makes it `:invalid`. So do two keys that differ only in a field
   that their `Bytes` line skips, though `save` succeeds. One such key alone comes back with that
   field reset, so `cancel` with the original key misses it. Should README.md warn of these?
