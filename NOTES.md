# Notes

## Open questions about the spec
- **Should every low leak's stretch allow for a neighbor that can't be heard?** The ticket wants
  both of two low leaks 3 to 15 m apart inside their stretches, and they are if each has a peak. But
  two that are closer than about 1 / bandwidth make one peak, and can sound just like one leak.
  Covering them would widen every leak's margin to its whole top, or some 6 m each way for a low one
  in iron. So the margin grows only if the sound shows a neighbor, and README.md gives the limit.

## Rules that must always hold
1. The distance I'm given accounts for each segment's own length and sound speed.
2. A shift that's too large for my pipe never becomes a place to dig.
3. A peak that's lost in the noise never becomes a place to dig.
4. When separate peaks are about equally strong, I'm told that the result is ambiguous, and I see
   all of them, with their strengths.
5. A lone, clear peak inside the pipe is reported as the leak, unless it has no shift, or may be at
   or behind a sensor. One plain leak is one leak, in plastic as in iron, and I needn't know its
   frequencies. It may be as narrow as README.md's limit says.
6. Hiss, hum or a passing noise never becomes a place to dig. The owner accepts that a sound that
   comes and goes can, if its pauses are lost in the noise. A hum needn't be steady, within
   README.md's limits, and a wide leak under one is still found.
7. Damaged or mismatched input is refused with a reason, and never gives a location.
8. A peak with no shift never becomes a place to dig, whether that's as recorded or once the delay
   is added.
9. Clipping, however slight, never turns a hum into a place to dig.
10. I'm warned of every LEAK with a clarity under 7, and of no other.
11. If the true speeds are within my tolerances, and the true shift within the margin of error, the
    leak is within its stretch.
12. A sound that any allowed speeds could put behind a sensor never becomes a place to dig.
13. On rule 11's terms, a measured speed's percentage covers the true speed. The owner accepts that
    one recording can't tell a sound behind a sensor from a leak just inside it.
14. Every position, stretch and speed that I'm given allows for the delay.
15. A delay of 0 is the same as none, and changes no answer.
16. With two files, the margin of error covers any difference of up to 200 ppm between their clocks
    that's left in. A stereo file's margin assumes one clock.
17. The margin of error allows for a neighboring sound, within README.md's limits.

## Other rules
- A peak at a sensor isn't a dig location, since any sound from behind the sensor gives the same
  shift. A shift within 1% of the pipe's crossing time is "at or behind" it, with no position. With
  tolerances, one from 99% of the shortest crossing time to 101% of the longest "may be" there, and
  only a larger one is too large. The owner accepts moving a sensor for a real leak there.
- A peak also gets no position if its margin of error reaches the shortest crossing time. That
  margin is 1.25 times the width of its top, over its clarity. For a faint, low sound in iron it can
  be 3 m.
- The margin grows for each other peak with a clarity of 3 or more, listed or not, and the more the
  closer and stronger that is. It also grows if the peak's frequencies are out of step, as when two
  sounds make one peak. So a leak beside another sound can lose its position near a sensor.
- With two files, the margin also has what the largest drift that the sound doesn't rule out would
  do by the middle of the recording. If one that's left in smears the peak, it's by the end. So
  the same samples can get a position as one stereo file, and none as two files.
- A tolerance is from 0 to 50%, and an empty cell is 0. Each segment has one true speed along its
  whole length, anywhere within its tolerance, whatever the others' are. With no tolerance above 0,
  a report has no stretches, and one crossing time.
- A position goes by the given speeds. Its stretch runs from the nearest to the farthest place that
  any allowed speeds give, for any shift within the margin of error. The ends are rounded outward to
  0.1 m, even if that's a few centimeters past the second sensor. Rows whose stretches overlap stay
  separate.
- `--measure` takes the shift of a lone peak that is, or may be, at or behind a sensor as the true
  crossing time. The speed goes by the other segments' given speeds, to the nearest 1 m/s. Its
  percentage is the least, in tenths, that covers what their tolerances and the margin of error
  allow. The segment's own tolerance doesn't limit either figure.
- A SPEED's second line says that it assumes a sound from behind a sensor, and names that sensor.
- There's NO SPEED if the pipe's description couldn't take both figures, or for any other lone peak,
  or none. AMBIGUOUS is the same with `--measure` as without.
- `--delay` is added to each peak's shift once the peaks are found, and is taken to be exact. The
  table and the rest of the report go by that corrected shift, but the Searched line gives the
  shifts as recorded. The Pipe line leaves the delay out, and a last line gives it.
- A delay's two decimal places go by its value, so `40.120` is accepted, and `40.125` isn't.
- With a delay, a peak with no shift as recorded gets neither a position nor a speed. It's listed at
  its corrected shift. It's called "no shift" only if it has no other reason for having no position.
  In place of a speed from it, there's a NO SPEED that says that it may be interference.
- If a shift that's too large, or a peak with no shift, is about as strong as one that fits the
  pipe, the result is ambiguous, and only the one that fits gets a position. If it's much stronger,
  there's no location.
- No shift goes by the measured shift and its margin. The owner accepts that noise can, rarely, give
  interference a shift, and so a position.
- Lengths, speeds and tolerances have at most three decimal places. A pipe is at most 100 km long,
  and a speed is from 1 to 100,000 m/s. A column with any other name is ignored, but with no
  `tolerance_percent` column, a heading that begins with "tol", in capitals or not, is refused.
- Samples are PCM of 8, 16, 24 or 32 bits, or floats of 32 or 64 bits.
- A WAV file is refused if its bytes per second don't fit its sample rate. The size in its RIFF
  header is ignored, and so is whatever follows the samples.
- Recordings that are silent are refused. So are two that differ only by gain, polarity, offset and
  rounding, since they're one recording given twice.
- A hum that's clipped by under 1%, or in only part of the recording, is refused in place of a SPEED
  or of any report that has a position. So is a real leak that's some 30 dB below such a hum.
- Hums that are distorted in other ways aren't looked for. The owner accepts that one can be a LEAK.
- In looking for a clipped hum, a second is clipped if three or more of its samples are at the
  recording's highest or lowest value. It's nearly all hum if the sound between its tones has under
  0.1% of its power, or under a tenth of the share of its samples that are clipped.
- A recording that's so quiet that it has only a few values can be refused as clipped.
- A recording must last eight times the sum of the longest crossing time and the delay's size. It's
  also refused if it's too short to resolve its range of frequencies, as under about 3 s is for a
  range of 100 Hz.
- Shifts are searched up to an eighth of the recording or 2 s, whichever is less, but always to 1.25
  times that sum. A sound with a larger shift than that, as recorded, gives no peak.
- Frequencies above half the sample rate are left out, and the report gives the range that was used.
- Two summits are separate peaks if the correlation between them dips below 80% of the lower one,
  and by more than the hiss of frequencies with no leak in them could make it.
- A row of summits that one source could make, by being loud in two ranges of frequencies, is one
  peak, at the row's middle.
- Two sources with different frequencies are about equally strong if they're about equally loud, or
  if their peaks are about equally high with the bands evened out. If one is the louder, and the
  other has the higher peak with the bands evened out, both are listed.
- Peaks from two ways of listening are one row if their tops overlap. A top is the part above 80% of
  the peak's height, with any beats that are as tall. If one is clear and the other isn't, the row
  is the clear one's.
- If the recorders' clocks differ, positions are worked out for the instant when they began. The
  retimed result is used only if it's clearer, and the report doesn't mention it.
- A peak with a clarity from 3 to 4 gets no position, but can make a result ambiguous.
- Peaks are listed in order from the first sensor. Those that are weaker than `--tie` in every way
  of listening are left out.
- In a recording under 21 s, a passing noise can be heard in all three pieces. It's ignored if it
  lasts no more than half of the recording, unless its pauses are lost in the hiss.
- A sound is ignored if it's missing from one of the three pieces, or if for a quarter of their time
  it's under a third of its average power in that piece, or if half of a piece's sound comes in one
  moment. The pieces leave out about 3 s at each end of the recording, or three sixteenths of one
  under 16 s.
- A sound that begins late and ends early can be ignored too, if it's missing from a fifth of the
  recording or more.
- The limit on passing noise is for pipes whose longest crossing time is under 2 s, with the delay's
  size added. On a longer one, a leak near a sensor can need more than 30 s.
- Two barely clear leaks may need a longer recording. Until then, a row may have no position, or one
  leak or both may be lost in the noise.
- A sound whose frequencies travel at different speeds may get several rows, and so may a leak
  that's loud in two ranges of frequencies. The rows aren't merged.
- A drift is searched for only once some peak is clear. Cutting out a noise can make one of about
  100 ppm seem twice as large. It's then left in, and each leak can get two rows, about half a meter
  apart. A later ticket may change that search, and its figures with it.
- Tones are ignored, and so are the frequencies around each that its wandering reaches at either
  sensor. So is a gap between two tones that's hardly wider than they are. A buzz with dozens of
  harmonics, each far louder than everything else, can still show as an ambiguous result, mostly in
  recordings under 10 s.
- The worst passing noise is cut out, whatever its frequencies, if it's about twice the usual power
  or more in some band. If no peak is clear in what's left, the whole recording is judged. The
  report gives the whole recording's length, and the shifts that were searched in the part that was
  judged.
- A sensor's gain and polarity make no difference.

