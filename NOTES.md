# Notes

## Open questions about the spec
- **Is a peak at a sensor a dig location?** Any sound from behind a sensor gives the same shift as a
  leak right at it. We say no: a shift within 1% of the pipe's crossing time is reported as "at or
  behind" that sensor, with no position.
- **What if a shift that's too large is about as strong as one that fits the pipe?** We call that
  ambiguous, and give a position only for the one that fits. If the one that's too large is much
  stronger, there's no location, since the pipe description or the timing is then in doubt.

## Rules that must always hold
1. The distance I'm given accounts for each segment's own length and sound speed.
2. A shift that's too large for my pipe never becomes a place to dig.
3. A peak that's lost in the noise never becomes a place to dig.
4. When separate peaks are about equally strong, I'm told that the result is ambiguous, and I see
   all of them, with their strengths.
5. A lone, clear peak inside the pipe is reported as the leak.
6. Damaged or mismatched input is refused with a reason, and never gives a location.
