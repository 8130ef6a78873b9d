# leakfind

leakfind tells a water utility technician where to dig for a leak. You attach two sensors to the
pipe, one on each side of the leak, and record both at once. The program finds how much later the
leak's sound reached one sensor than the other. It turns that *shift* into a distance from the first
sensor, allowing for each segment's own speed of sound. If several places fit, it lists them all.

It's [proved](#whats-proved) that the place you're given fits the shift and your pipe. Finding the
shift in the sound is [only tested](#whats-only-tested), on made-up recordings. Nothing has been
tried on a real pipe, so read [the limits](#limits) before you dig.

## Getting ready

Build the program with `stet release -o out/leakfind`. It takes a description of the pipe, and
either a recording from each sensor or one stereo recording:

    leakfind PIPE.csv FIRST.wav SECOND.wav
    leakfind PIPE.csv STEREO.wav             # The first sensor is the left channel.

The description has a row for each segment, in order from the first sensor. Lengths are in meters,
and speeds are in meters a second. The last column says how far off each speed may be, since one
from a table is seldom exact. You can leave that column out if yours are.

    $ cat examples/from_tables.csv
    material,length_m,speed_m_s,tolerance_percent
    cast iron,60,1200,5
    PVC,40,400,15

The recordings are uncompressed WAV files with the same sample rate and length. **They must begin at
the same instant,** since a small offset looks just like a leak somewhere else. Keep both sensors
on the pipe from start to end. Aim for 10 seconds or more, and for 30 in plastic or beside a road.
If a sensor is on a radio link, [give its delay](#when-a-sensor-is-on-a-radio-link).

## Finding a leak

The job is to locate the leak, measure a speed, and locate the leak again. If your speeds are exact,
the first step is enough. These examples make up their recordings, for the pipe above. It leaks at
10 m, and its PVC really carries sound at 440 m/s. Only the top of each report is shown.

**1. Locate.** The position goes by the given speeds. The second line gives a *stretch* to dig in,
which covers every place that the allowed speeds and the shift's margin of error could give.

    $ python3 examples/make_recording.py examples/true_speeds.csv out/leak.wav 10
    $ out/leakfind examples/from_tables.csv out/leak.wav
    LEAK at 15.5 m from the first sensor.
    Allowing for the speeds, it's between 6.5 m and 26.3 m.

**2. Measure.** Leave the sensors where they are, open a hydrant behind either one, and record. Then
give `--measure` the number of the segment whose speed you want, counting from 1.

    $ python3 examples/make_recording.py examples/true_speeds.csv out/hydrant.wav 0
    $ out/leakfind examples/from_tables.csv out/hydrant.wav --measure 2
    SPEED: 440 m/s in segment 2 (PVC), give or take 3.1%.
    This assumes a sound from behind the first sensor. Check that the peak goes when the hydrant is shut.

**3. Locate again.** Copy both figures into the pipe's description. The first recording will do.

    $ sed 's/400,15/440,3.1/' examples/from_tables.csv > out/measured.csv
    $ out/leakfind out/measured.csv out/leak.wav
    LEAK at 10.0 m from the first sensor.
    Allowing for the speeds, it's between 7.2 m and 12.7 m.

## Reading a report

The program cross-correlates the recordings, which means that it slides one along the other. Each
shift at which they're alike is a *peak*, and a peak's *margin of error* is how far noise, a
neighboring sound or two recorders' clocks may have moved it. Here is a whole report, for two leaks
at 30 m and 72 m on a pipe whose speeds are exact:

    $ python3 examples/make_recording.py examples/pipe.csv out/two.wav 30 72
    $ out/leakfind examples/pipe.csv out/two.wav
    AMBIGUOUS: 2 separate peaks are about equally strong.
    There may be several sources, or echoes. Move a sensor and record again before digging.

         Shift  Strength  Clarity  Distance from the first sensor
    -100.00 ms     0.326     24.6  30.0 m, which is 30.0 m into segment 1 (cast iron)
      10.00 ms     0.321     23.9  72.0 m, which is 12.0 m into segment 2 (PVC)

    Pipe: 100.0 m in 2 segments, which sound crosses in 150.00 ms.
    Searched: 10.0 s of sound, 10 to 3000 Hz, shifts up to 1250 ms either way.

- **Shift** is how much later the sound reached the first sensor than the second, with any
  `--delay` added.
- **Strength** runs from 0, for nothing in common, to about 1, for just the same sound.
- **Clarity** is the peak's height over the noise, in the worst of three pieces of the recording. A
  peak is *clear* at 4 or more. A leak never stops, so a passing noise doesn't count. A peak with a
  clarity from 3 to 4 gets no position, but can make a result ambiguous.

| Report | Exit code | When |
|-|-|-|
| `LEAK` | 0 | One clear peak stands alone, and it's inside the pipe. |
| `NO LOCATION` | 1 | No peak is clear, or the lone peak has no shift, may be at or behind a sensor, or is too large for the pipe. |
| `SPEED` | 0 | With `--measure`, the lone peak is or may be at or behind a sensor, and gives a speed. |
| `NO SPEED` | 1 | With `--measure`, there's no such peak, or it may be interference, or the speed would be too uncertain. |
| An error | 2 | A file or an option is wrong, or the report couldn't be written. |
| `AMBIGUOUS` | 3 | Several separate peaks are about equally strong. |

A sound from behind a sensor has a shift of the whole *crossing time*, which is how long sound takes
from one sensor to the other. So a peak within 1% of that time gets no position, and one beyond that
is too large for the pipe.

## Choosing what's heard and listed

You needn't know a leak's frequencies. The program listens to all of them, and to just the bands
that carry a steady sound, both evened out and as loud as they were recorded. It reports whichever
way shows the most peaks, or else the clearest one, and adds any peak that only another way shows.
A row's strength is from the way that showed it. So two leaks with different frequencies can both
be listed with quite different strengths, and strengths can't be compared between reports.

`--low HZ` and `--high HZ` bound the frequencies that are heard, which are 10 to 3000 by default.
`--tie PERCENT` sets what "about equally strong" means, which is 70% of the strongest clear peak in
the same way of listening by default. Lower it to look for a second, smaller leak.

## More on tolerances and measuring

A `tolerance_percent` is from 0 to 50, and an empty cell is 0. If there's no such column, any other
heading that begins with "tol", in capitals or not, is refused as a misspelling. With no tolerance
above 0, a report has no stretches.

With any tolerance above 0, the Pipe line adds the shortest and longest crossing times. A recording
must last eight times the longest. A shift from 99% of the shortest to 101% of the longest may be at
or behind a sensor, and gets no position. So for a real leak near a sensor, move that sensor farther
out, or measure the speeds.

A measured speed's percentage comes from the other segments' tolerances and the margin of error. If
it would be over 50, or the speed isn't from 1 to 100,000 m/s, there's `NO SPEED`. Put the sensors
at that segment's two ends, and describe just that segment. Measuring works with no tolerances too,
but only if the crossing time is within 1% of the given one.

**The hydrant has to drown out the leak.** If the two are about equally strong, the result is
`AMBIGUOUS`. If only a leak just inside a sensor is heard, it's taken for the hydrant, and the speed
comes out too high. So check that the peak goes away or moves when the hydrant is shut.

## When a sensor is on a radio link

A link holds its sensor's sound back by a fixed time, which its maker gives. Pass that as
`--delay MS` if it's the second sensor, and as a negative number if it's the first. It's from -1000
to 1000, with up to two decimal places, and 0 is the same as none. A second `--delay` replaces the
first, so with a link on each sensor, give their difference. Without the option, this leak at 30 m
would be given as 6 m:

    $ python3 examples/make_recording.py examples/pipe.csv out/radio.wav 30 --delay 40
    $ out/leakfind examples/pipe.csv out/radio.wav --delay 40
    LEAK at 30.0 m from the first sensor.

         Shift  Strength  Clarity  Distance from the first sensor
    -100.00 ms     0.481     37.6  30.0 m, which is 30.0 m into segment 1 (cast iron)

    Pipe: 100.0 m in 2 segments, which sound crosses in 150.00 ms.
    Searched: 10.0 s of sound, 10 to 3000 Hz, shifts up to 1250 ms either way.
    Delay: allowed for 40.00 ms in the second sensor's sound.

The delay is added to each peak's shift, and positions, stretches and speeds go by that. It's taken
to be exact. The Searched line gives the shifts as recorded, and the Pipe line leaves the delay out.
A recording must last eight times the sum of the longest crossing time and the delay's size.

**Interference at the recorder** doesn't pass through the link, so its row shows the delay itself as
its shift. Such a peak has no shift as recorded, and gives neither a position nor a speed. In place
of a speed, the report says that it may be interference. Nor is there a position if the corrected
shift is zero. So a link makes two spots where a real leak needs a sensor moved, which here are 70 m
and 78 m. And if the delay is about the crossing time, a hydrant behind one of the sensors has no
shift as recorded, so open one behind the other.

## Limits

**Electrical interference** reaches both channels at once, so a peak gets no position if its shift
is no farther from zero than 0.1 ms, or than its margin of error. A real leak looks the same if its
sound takes equally long to reach each sensor. Move one sensor, and record again.

**Narrow leaks.** In 30 s or more, steady noise is a leak like any other if it's at least 15 Hz wide
at half power, and as loud as the hiss or louder. Its peak is broad, though. **One that's only 15 Hz
wide can get two rows** if its edges are sheer, as 8 of 140 did. Two narrow leaks can pull each
other a few meters out of place in iron, or rarely beat against each other and get more rows.

**Hums.** In 30 s or more, a hum with up to eight harmonics gives no location, even if its pitch
wanders by about 0.2 Hz, or it swells and fades by 50%, or it's from two pumps at nearly the same
speed. A wide leak under it is still found, unless the hum wanders and is some 50 dB louder. Then a
leak that has only the hum's frequencies can be lost, or get a second row. A leak that's only some
25 Hz wide can be lost under one of any hum's tones. **A sound that's between these two limits may
be taken for either,** as may a narrow leak or an unsteady hum in under 30 s.

**Clipping** can make a hum pass for a leak. So a recording is refused if, in each quarter of it,
over 1% of the samples are at its highest or lowest value, even if it holds a real leak. Less than
that is enough for a hum that's far louder than all else. So if over a quarter of a recording's
seconds are clipped at all and are nearly all hum, it's refused in place of any report that has a
position or a speed. Lower the gain, and record again. **A hum that's distorted in some other way
isn't looked for,** and can be a `LEAK`. Rounding to 8 bits with almost no hiss can do that, and so
can clipping that had noise added afterward.

**Passing noise.** In a recording of 30 s or more, one passing noise of up to 5 s doesn't hide or
move a leak whose clarity would be 15 or more without it. That holds however loud the noise is,
whenever it comes, and whether one sensor hears it or both, on a pipe whose longest crossing time is
under 2 s (700 m of PE), with any delay's size added. On a longer pipe, record for longer. The noise
is cut out of both, so the clarity is a little lower. A longer noise, or a second one, can still
hide a leak. A sound that's heard for under half of such a recording isn't listed, however often it
comes, unless it or an echo of it is so faint or so rapid that its pauses are lost in the noise.
Then it can be a `LEAK`.

**Faint peaks.** A `LEAK` with a clarity under 7.0 has a second line, which says to record again
before digging. It still exits with 0. **No clarity is safe, though:** bursts that were quieter than
the hiss, and came four times a second, have reached 23, and such a `LEAK` has no warning.
Unrelated noises that pulse at the same times at both sensors can, rarely, be a faint `LEAK` too.

**Two recorders.** If their clocks differ, a leak's peak is smeared along the pipe. A difference of
up to 200 ppm is measured from the sound and undone, which takes two to four times as long, and
600 MB for five minutes at 48 kHz. That needs some peak to be clear in spite of the smear, so if a
long recording shows none, try a shorter one. A narrow leak at a high frequency can be lost that way
in 30 s. A difference that hardly smears a low leak's peak is left in, and can move it by a meter or
two. With a passing noise, a large one can be left in too, and split a leak's row. With two files,
the margin of error covers whatever may be left in, up to 200 ppm. Where the sound can't show the
difference, it allows for the worst, which is 3 ms in 30 s, or 1.8 m in iron. **A stereo file's
margin assumes one clock,** so don't merge two recorders' files into one.

**Neighboring sounds** pull each other's peaks, whether they're leaks, echoes or interference. The
margin of error allows for that, so stretches are wider beside one. But two sources whose shifts
differ by less than about 1 / (the sound's bandwidth) merge into one peak, between them. For 10 to
60 Hz, that's 12 m in iron, or 3.5 m in PE. **Such a pair often sounds just like one leak,** and
then the margin doesn't reach either. That goes for a leak and interference too. A pair that has
only just come apart is, rarely, a little outside its margins. A merged pair's peak is also taller
than either's would be, so it can keep other leaks from being listed. Lower `--tie` to see those.

**Other limits.** A position is only as good as the speeds that you give. Two leaks with the same
frequencies are each about half as clear as one would be, so a pair in plastic may need a longer
recording. A sound whose frequencies travel at different speeds may get several rows.

**Mistakes in the input.** Damage that leaves a file well formed, such as changed samples or a
mistyped speed, isn't noticed. Nor is a tolerance column whose heading doesn't begin with "tol":
every tolerance is then 0. A row that begins with `#` is still a segment, and ditto marks (`"`) in
two rows merge them into one, so check the length in the Pipe line. A copy of one sensor's recording
is refused only if it lines up with the original. With 25 ms trimmed from opposite ends, the two are
a `LEAK`.

**Time and memory.** On four cores, five minutes at 48 kHz takes about 7 seconds and 400 MB. With a
passing noise, it takes 510 MB, and twice as long if no peak is clear.

## What's proved

The proofs cover what's done with the peaks once they're found. **Finding them is only tested,** so
nothing here proves that a leak makes a peak, or that a peak is a leak. The same goes for the size
of a peak's margin of error.

**Positions.** These hold for any pipe:
- A position is the place that causes its peak's shift, going by each segment's own length and
  speed. That's to the millimeter, with each segment's travel time rounded to the nanosecond. It's
  never outside the sensors.
- A listed peak gets a position just when all of these hold:
  - It's clear.
  - Its shift's size is under 99% of the shortest crossing time.
  - That size plus its margin of error is under that crossing time.
  - Its shift is farther from zero than both 0.1 ms and that margin, as recorded and with the delay
    added.
- Any other listed peak gets the right reason: too faint, at the first sensor, at the second, too
  large, too broad to be sure that it's between the sensors, or no shift.

**The delay.** These hold for any `--delay`:
- Each row is a peak that was found, with `--delay` added to its shift once. Nothing else is
  changed, except that its margin of error may grow. That holds even when a passing noise is cut out
  or a drift is undone. Positions, stretches and speeds go by that shift.
- With a delay, a peak that has no shift as recorded gives no speed.

**Tolerances and speeds.** These hold if each segment's true speed is within its tolerance, and the
true shift is within the peak's margin of error. True travel times are taken to the nanosecond, and
a leak's place to the millimeter.
- The leak is within its stretch, whose ends are whole tenths of a meter. That the stretch is no
  wider than it need be is only tested.
- A sound from behind a sensor gets no position.
- If the sound is from behind a sensor, a measured speed's percentage covers the true speed. That
  it's the least that does is only tested, and so is telling when a speed is too uncertain.
- A speed comes only from a lone peak that is or may be at or behind a sensor. It's for the segment
  that was asked for, and goes by the others' given speeds, to the nearest 1 m/s.
- With no tolerance above 0, the shortest and longest crossing times are the given one.

**Which peaks are listed.** The program listens in up to three ways, and each finds its own peaks.
- The check for sounds that come and go keeps every peak that it judges steady, if its clarity is 3
  or more.
- If a way has a clear peak, it picks just those that have a clarity of 3 or more and are about as
  strong as its strongest clear one. Otherwise it picks none.
- Each picked peak has a row, or overlaps one that does. If the peak is clear, so is that row.
- Every row is a picked peak, and there are at least as many rows as any one way picked.
- The result is ambiguous just when there are two or more rows.
- If the ways that pick anything agree, and all of their peaks are clear, the rows are one way's
  own. So listening in several ways doesn't turn one peak into two.
- The `--low`, `--high` and `--tie` that were given are passed to every analysis, even when a
  passing noise is cut out or a drift is undone.

It's only tested which peaks are steady, that all of those go on to be picked from, and how wide a
peak is, which decides what it overlaps. So is choosing which result to report when a passing noise
is cut out or the clocks differ.

**The report.** It says what was worked out:
- All that a successful run prints is the report on the pipe and the recordings that it read.
- The exit code is 0 just when that begins with `LEAK at` or `SPEED`, 1 with `NO LOCATION` or
  `NO SPEED`, and 3 with `AMBIGUOUS`. The headline is the right one for the rows, or for the
  measurement. A file or an option that's refused gives 2, as does a failure to write the report.
- A `LEAK`'s second line is the warning just when its clarity is under 7.0.
- The headline and each row's text give the position that was worked out, to the nearest 0.1 m. A
  row also names the right segment. Laying the rows out as a table is only tested.
- With a tolerance above 0, a `LEAK` and each row with a position give their own peak's stretch. A
  `SPEED` gives the speed and the percentage that were worked out, and its second line names the
  sensor that the peak is or may be behind.
- With a delay, the last line is the Delay line, and names the right sensor. With none, there's no
  such last line. Writing the delay's size to two places is only tested.

**Damaged and mismatched input.** It's refused by these rules:
- A WAV file is accepted only if its chunks are whole up to the end of the samples, its format is a
  known one whose numbers agree, and its samples are whole frames of finite numbers. No file makes
  the reader crash.
- A file with good chunks, format and frames is never called damaged or cut short. It can still be
  refused for a sample that's infinite or isn't a number. That good samples pass is only tested.
- The recordings are accepted as a pair just when they're two channels with the same rate and
  length, that aren't silent, identical, or found to be clipped or copies of each other. The
  channels stay in their order. A pair can still be refused later, as when it's too short.
- A recording that's found to be a clipped hum never gives a position or a speed. That's checked on
  every run that would give one. It's only tested that this finds the hums that matter, and spares
  other recordings.
- Each row that the CSV library reads becomes a segment, in order, with its own length, speed and
  tolerance.
- If a file can't be read or is refused, no report is printed, and a message goes to standard error.

## What's only tested

**All of the signal processing is only tested.** That covers cutting out a passing noise, undoing a
drift between the clocks, filtering, telling a hum from a narrow leak, and weighting the bands. It
covers finding the peaks, telling them from ripples and from sounds that come and go, and measuring
their shift, width, margin of error, strength and clarity. So it's tested, and not proved, that one
leak makes one peak, that noise and hums make none, and that the margin covers a neighbor and two
clocks. So are the limits on narrow leaks, hums, passing noise and clocks.

**Much of reading the input is only tested.** That covers opening the files in their order, decoding
the samples, reading the CSV's cells, and refusing a misspelled tolerance heading. It covers telling
that a recording is clipped, is a clipped hum, or is a louder, quieter or inverted copy of the
other, and refusing those that are too short. It's also only tested that the least length and the
search go by the longest crossing time and the delay's size.

**Some of the report is only tested.** That covers putting the table in it, the order of the rows,
its other figures, and the wording of the messages.

The tests use made-up recordings of faint, loud, narrow and neighboring leaks, hiss, echoes, steady
and unsteady hums, knocks, trucks, crosstalk, clipping, drifting clocks, radio links and wrong
speeds, many of them drawn at random. Stretches and measured speeds are compared with a slow model.
The examples on this page are run as they're shown. The ranges of lengths, speeds, tolerances and
delays are checked at run time, as are indexes and overflow outside the WAV reader.
