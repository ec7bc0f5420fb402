# Notes

## Rules that must always hold
1. My timer never fires before its window opens.
2. If I wake when I'm told to, none of my waking timers misses its window.
3. A fixed set of one-time timers wakes my device as few times as is possible.
4. My repeating timer never drifts, however early or late it fires.
5. A deferrable timer never wakes my device.
6. A wakeup releases everything whose window has opened. Nothing is lost, and nothing fires twice.
7. The report names the timer that forced the wakeup, and counts no saving that wasn't made.
