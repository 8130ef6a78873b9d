# Notes

## Open questions about the spec
- **May a hum be refused when it's clipped by under 1%, or in only part of the recording?** That
  limit alone breaks rule 9, since such a hum can still give a LEAK. So we refuse it too, but only
  in place of a report that has a position. A real leak that's some 30 dB below a clipped hum is
  then refused as well, where it could be located. README.md gives the rule.
- **Should more count as no shift when there are two recorders?** Rule 8 goes by the measured shift.
  A drift between the clocks that's left in gives interference a shift of up to a few milliseconds,
  and it then gets a position. Noise can also move a low peak beyond its margin of error, rarely.
- **Should a hum that's distorted in some other way be refused?** Clipping is seen only where
  samples are at the recording's highest or lowest value, and not if noise was added afterward. And
  rounding to 8 bits can turn an unclipped hum with almost no hiss into a LEAK, which breaks rule 6.
- **May the search for a drift be changed, though that changes some figures?** Cutting out a noise
  can make a drift of about 100 ppm seem twice as large. Undoing that much is no clearer, so the
  drift is left in, and each leak can get two rows, about half a meter apart.

## Rules that must always hold
1. The distance I'm given accounts for each segment's own length and sound speed.
2. A shift that's too large for my pipe never becomes a place to dig.
3. A peak that's lost in the noise never becomes a place to dig.
4. When separate peaks are about equally strong, I'm told that the result is ambiguous, and I see
   all of them, with their strengths.
5. A lone, clear peak inside the pipe is reported as the leak, unless it has no shift. One plain
   leak is one leak, in plastic as in iron, and I needn't know its frequencies.
6. Hiss, hum or a passing noise never becomes a place to dig. The owner accepts that a sound that
   comes and goes can, if its pauses are lost in the noise.
7. Damaged or mismatched input is refused with a reason, and never gives a location.
8. A peak with no shift never becomes a place to dig.
9. Clipping, however slight, never turns a hum into a place to dig.
10. I'm warned of every LEAK with a clarity under 7, and of no other.

## Other rules
- A peak at a sensor isn't a dig location, since any sound from behind the sensor gives the same
  shift. A shift within 1% of the pipe's crossing time is "at or behind" it, with no position.
- A peak also gets no position if its margin of error reaches a sensor. That margin is 1.25 times
  the width of its top, over its clarity. For a faint, low sound in iron it can be 3 m.
- If a shift that's too large, or a peak with no shift, is about as strong as one that fits the
  pipe, the result is ambiguous, and only the one that fits gets a position. If it's much stronger,
  there's no location.
- Lengths and speeds have at most three decimal places. A pipe is at most 100 km long, and a speed
  is from 1 to 100,000 m/s.
- Samples are PCM of 8, 16, 24 or 32 bits, or floats of 32 or 64 bits.
- A WAV file is refused if its bytes per second don't fit its sample rate. The size in its RIFF
  header is ignored, and so is whatever follows the samples.
- Recordings that are silent are refused. So are two that differ only by gain, polarity, offset and
  rounding, since they're one recording given twice.
- In looking for a clipped hum, a second is clipped if three or more of its samples are at the
  recording's highest or lowest value. It's nearly all hum if the sound between its tones has under
  0.1% of its power, or under a tenth of the share of its samples that are clipped.
- A recording that's so quiet that it has only a few values can be refused as clipped.
- A recording must last eight times as long as sound takes to cross the pipe. It's also refused if
  it's too short to resolve its range of frequencies, as under about 3 s is for a range of 100 Hz.
- Frequencies above half the sample rate are left out, and the report gives the range that was used.
- Shifts are searched up to an eighth of the recording or 2 s, whichever is less, but always to 1.25
  times the crossing time. A sound with a larger shift than that gives no peak.
- Two summits are separate peaks if the correlation between them dips below 80% of the lower one,
  and by more than the hiss of frequencies with no leak in them could make it.
- A row of summits that one source could make, by being loud in two ranges of frequencies, is one
  peak, at the row's middle.
- Two sources with different frequencies are about equally strong if they're about equally loud, or
  if their peaks are about equally high with the bands evened out. If one is the louder, and the
  other has the higher peak with the bands evened out, both are listed.
- Peaks from two ways of listening are one row if their tops overlap. A top is the part above 80% of
  the peak's height, with any beats that are as tall. If one is clear and the other isn't, the row
  is the clear one's.
- If the recorders' clocks differ, positions are worked out for the instant when they began. The
  retimed result is used only if it's clearer, and the report doesn't mention it.
- A peak with a clarity from 3 to 4 gets no position, but can make a result ambiguous.
- Peaks are listed in order from the first sensor. Those that are weaker than `--tie` in every way
  of listening are left out.
- In a recording under 21 s, a passing noise can be heard in all three pieces. It's ignored if it
  lasts no more than half of the recording, unless its pauses are lost in the hiss.
- A sound is ignored if it's missing from one of the three pieces, or if for a quarter of their time
  it's under a third of its average power in that piece, or if half of a piece's sound comes in one
  moment. The pieces leave out about 3 s at each end of the recording, or three sixteenths of one
  under 16 s.
- A sound that begins late and ends early can be ignored too, if it's missing from a fifth of the
  recording or more.
- The limit on passing noise is for pipes that sound crosses in under 2 s. On a longer one, a leak
  near a sensor can need more than 30 s.
- Two barely clear leaks may need a longer recording. Until then, a row may have no position, or one
  leak or both may be lost in the noise.
- A sound whose frequencies travel at different speeds may get several rows, and so may a leak
  that's loud in two ranges of frequencies. The rows aren't merged.
- A drift is searched for only once some peak is clear.
- Pure tones are ignored. A buzz with dozens of harmonics, each far louder than everything else, can
  still show as an ambiguous result, mostly in recordings under 10 s.
- The worst passing noise is cut out, whatever its frequencies, if it's about twice the usual power
  or more in some band. If no peak is clear in what's left, the whole recording is judged. The
  report gives the whole recording's length, and the shifts that were searched in the part that was
  judged.
- A sensor's gain and polarity make no difference.

