# Notes

## Rules that must always hold
1. Every position, stretch and speed that I'm given accounts for each segment's own length and sound
   speed, and for the delay.
2. A peak never becomes a place to dig if it's lost in the noise, if its shift is too large for my
   pipe, if any allowed speeds could put its sound behind a sensor, or if it has no shift, whether
   that's as recorded or once the delay is added.
3. Hiss, hum or a passing noise never becomes a place to dig. That goes for a hum that's clipped,
   however slightly, and for one that's unsteady, within README.md's limits. The owner accepts that
   a sound that comes and goes can, if its pauses are lost in the noise.
4. When separate peaks are about equally strong, I'm told that the result is ambiguous, and I see
   all of them, with their strengths.
5. A lone, clear peak inside the pipe is reported as the leak, unless it has no shift, or may be at
   or behind a sensor. One plain leak is one leak, in plastic as in iron, and I needn't know its
   frequencies. It may be as narrow as README.md's limit says, and a wide one is found under a hum.
6. I'm warned of every LEAK with a clarity under 7, and of no other.
7. If the true speeds are within my tolerances, and the true shift within the margin of error, the
   leak is within its stretch, and a measured speed's percentage covers the true speed. The owner
   accepts that one recording can't tell a sound behind a sensor from a leak just inside it.
8. The margin of error allows for a neighboring sound, within README.md's limits. With two files, it
   also covers any difference of up to 200 ppm between their clocks that's left in.
9. Damaged or mismatched input is refused with a reason, and never gives a location.

## Other rules

### Input
- Lengths, speeds and tolerances have at most three decimal places. A pipe is at most 100 km long,
  and a speed is from 1 to 100,000 m/s. Other columns are ignored.
- A delay's two decimal places go by its value, so `40.120` is accepted, and `40.125` isn't.
- Samples are PCM of 8, 16, 24 or 32 bits, or floats of 32 or 64 bits. A WAV file is refused if its
  bytes per second don't fit its sample rate. The size in its RIFF header is ignored, and so is
  whatever follows the samples.
- A sensor's gain and polarity make no difference. Two recordings are copies if they differ only by
  those, an offset and rounding.
- In looking for a clipped hum, a second is clipped if three or more of its samples are at the
  recording's highest or lowest value. It's nearly all hum if the sound between its tones has under
  0.1% of its power, or under a tenth of the share of its samples that are clipped. So a real leak
  that's some 30 dB below such a hum is refused with it.
- A recording that's so quiet that it has only a few values can be refused as clipped.
- A recording is refused if it's too short to resolve its range of frequencies, as under about 3 s
  is for a range of 100 Hz.

### The search
- Shifts are searched up to an eighth of the recording or 2 s, whichever is less, but always to 1.25
  times the sum of the longest crossing time and the delay's size. A sound with a larger shift than
  that, as recorded, gives no peak.
- Frequencies above half the sample rate are left out, and the report gives the range that was used.
- Tones are ignored, and so are the frequencies around each that its wandering reaches at either
  sensor. So is a gap between two tones that's hardly wider than they are. A buzz with dozens of
  harmonics, each far louder than everything else, can still show as an ambiguous result, mostly in
  recordings under 10 s.
- The worst passing noise is cut out, whatever its frequencies, if it's about twice the usual power
  or more in some band. If no peak is clear in what's left, the whole recording is judged. The
  report gives the whole recording's length, and the shifts that were searched in the part that was
  judged. In a recording under 21 s, a passing noise can be heard in all three pieces. It's ignored
  if it lasts no more than half of the recording, unless its pauses are lost in the hiss.
- A sound is ignored if it's missing from one of the three pieces, or if for a quarter of their time
  it's under a third of its average power in that piece, or if half of a piece's sound comes in one
  moment. The pieces leave out about 3 s at each end of the recording, or three sixteenths of one
  under 16 s. A sound that begins late and ends early can be ignored too, if it's missing from a
  fifth of the recording or more.
- If the recorders' clocks differ, positions are worked out for the instant when they began. The
  retimed result is used only if it's clearer, and the report doesn't mention it. Cutting out a
  noise can make a drift of about 100 ppm seem twice as large. It's then left in, and each leak can
  get two rows, about half a meter apart.

### Peaks and rows
- Two summits are separate peaks if the correlation between them dips below 80% of the lower one,
  and by more than the hiss of frequencies with no leak in them could make it.
- A run of summits that one source could make, by being loud in two ranges of frequencies, is one
  peak, at the run's middle. Such a leak may still get several rows, which aren't merged.
- Peaks from two ways of listening are one row if their tops overlap. A top is the part above 80% of
  the peak's height, with any beats that are as tall. Rows are in order from the first sensor.
- Two sources with different frequencies are about equally strong if they're about equally loud, or
  if their peaks are about equally high with the bands evened out. If one is the louder, and the
  other has the higher peak with the bands evened out, both are listed.
- Of two barely clear leaks, one may have a row with no position, or one or both may be lost in the
  noise.
- If a shift that's too large, or a peak with no shift, is about as strong as one that fits the
  pipe, the result is ambiguous, and only the one that fits gets a position. If it's much stronger,
  there's no location.
- A row says "no shift" only if its peak has no other reason for having no position. That goes by
  the measured shift and its margin. The owner accepts that noise can, rarely, give interference a
  shift, and so a position.

### Margins, stretches and speeds
- A peak's margin of error is the sum of three parts. So a leak near a sensor can lose its position
  beside another sound, or have one as a stereo file and none as two files.
  - Hiss: 1.25 times the width of its top, over its clarity. For a faint, low sound in iron, that
    can be 3 m.
  - Neighbors: some for each other peak with a clarity of 3 or more, listed or not, and the more the
    closer and stronger that is. It also grows if the peak's frequencies are out of step, as when
    two sounds make one peak.
  - Clocks: with two files, what the largest drift that the sound doesn't rule out would do by the
    middle of the recording. If one that's left in smears the peak, it's by the end.
- Each segment has one true speed along its whole length, anywhere within its tolerance, whatever
  the others' are.
- A stretch's ends are rounded outward, even if that's a few centimeters past the second sensor.
  Rows whose stretches overlap stay separate.
- `--measure` takes the peak's shift as the true crossing time. The percentage is in whole tenths,
  and the segment's own tolerance limits neither it nor the speed. An ambiguous report is the same
  with `--measure` as without.
