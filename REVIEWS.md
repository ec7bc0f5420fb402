# Reviews

## 2027-01-06, after "Wake when a timer is due"

**No bug found.**

### What was tried
- README.md's three programs, from a separate project by `stet add`. Each prints what's shown. The
  deep sleep one also passes `stet release` and `stet prove deps`.
- About 700,000 random calls in 4,000 runs, against a separate model with unbounded integers. They
  mixed both kinds of scheduler, leads, many ties, early and late wakeups, changes of the clock,
  restores, both ends of time and the longest tolerances. Every alarm, report, list and total agreed.
- A million timers with whole numbers, texts, cases and pairs as keys: all tied, random, nested, and
  set in reverse, with `next_wakeup` after each `set`. Setting, listing, saving, restoring, changing
  the clock and firing them each took about 4 s at most.
- Saving odd keys (empty text, NUL, accents, Bools, Chars, records, a save used as a key), which all
  came back, and restoring as another key type or after a variant's cases had changed.

### For the owner to decide
These follow from gaps that README.md or NOTES.md names, but could hurt a user. There's no lead.

1. **A punctual timer can be held for hours, with nothing saved by it.** Set one-time timers a (due
   at 1m, 24h late), b (due at 23h, 3h late) and c (due at 25h). The wakeups are at 23h for a and b,
   and 25h for c. The ticket asks for 1m and then 25h, which is also two, so here the ticket and
   SPEC.md could both be met, and the ticket isn't. A caller who wakes at 1m anyway is told that
   nothing forced it, and that it saved 1. This is the open question in NOTES.md. Should the wait stay?
2. **One distant repeating timer can stop a punctual scheduler's sharing.** Set 1,000 one-time timers,
   due at 1s, 2s and so on, each up to 1h late. They take one wakeup. Add a waking timer that repeats
   yearly and is first due in a year, and they take 1,000, where an ordinary scheduler still takes
   one. That timer also moves a, above, from 23h to 1m. Should a timer so far off have this effect?
3. **Removing a case of the keys' variant can lose every saved timer.** Save `heartbeat` and
   `stop_token`, and restore in a build whose variant lists `stop_token` as `removed`. The whole save
   is refused, heartbeat and totals included. README.md warns only of renaming. Should it warn of
   this too, or should the other timers be restored?

   Rarely, such a save is accepted with a wrong key, since a name is saved as a 16-bit hash:
   `stop_token` comes back as `erase_clock` if that case has taken its place. `stet check` refused a
   variant with both, and refused a renamed case once `stet accept` had recorded the type.
