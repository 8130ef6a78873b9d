# leakfind

Estimates where a pipe is leaking, from two sensors that were recorded at once, one on each side of
the leak. It cross-correlates the recordings, and turns each peak's time shift into a distance from
the first sensor, segment by segment.

## Running it

Build it with `stet release -o out/leakfind`. Then:

    leakfind PIPE.csv FIRST.wav SECOND.wav
    leakfind PIPE.csv STEREO.wav             # The first sensor is the left channel.

The pipe has a row for each segment, in order from the first sensor, in meters and meters a second:

    material,length_m,speed_m_s
    cast iron,60,1200
    PVC,40,400

The recordings are uncompressed WAV files with the same sample rate and length. **They must begin at
the same instant,** since a small offset looks just like a leak somewhere else. Aim for 10 seconds
or more, and for 30 in plastic or beside a road. On four cores, five minutes at 48 kHz takes about
5 seconds and 340 MB. With a passing noise, it takes 450 MB, and twice as long if no peak is clear.

To try it, make up a recording of two leaks, at 30 m and 72 m:

    $ python3 examples/make_recording.py examples/pipe.csv out/two.wav 30 72
    $ out/leakfind examples/pipe.csv out/two.wav
    AMBIGUOUS: 2 separate peaks are about equally strong.
    There may be several sources, or echoes. Move a sensor and record again before digging.

         Shift  Strength  Clarity  Distance from the first sensor
    -100.00 ms     0.326     24.6  30.0 m, which is 30.0 m into segment 1 (cast iron)
      10.00 ms     0.321     24.0  72.0 m, which is 12.0 m into segment 2 (PVC)

    Pipe: 100.0 m in 2 segments, which sound crosses in 150.00 ms.
    Searched: 10.0 s of sound, 10 to 3000 Hz, shifts up to 1250 ms either way.

- **Shift** is how much later the sound reached the first sensor than the second.
- **Strength** runs from 0, for nothing in common, to about 1, for just the same sound.
- **Clarity** is the peak's height over the noise, in the worst of three pieces of the recording. A
  peak is *clear* at 4 or more. A leak never stops, so a passing noise doesn't count.

| Report | Exit code | When |
|-|-|-|
| `LEAK` | 0 | One clear peak stands alone, and it's inside the pipe. |
| `NO LOCATION` | 1 | No peak is clear, or the lone peak is at a sensor or too large for the pipe. |
| An error | 2 | A file or an option is wrong, or the report couldn't be written. |
| `AMBIGUOUS` | 3 | Several separate peaks are about equally strong. |

You needn't know a leak's frequencies. The program listens to all of them, and to just the bands
that carry a steady sound, both evened out and as loud as they were recorded. It reports whichever
way shows the most peaks, or else the clearest one. So strengths can be compared within a report,
but not between reports.

`--low HZ` and `--high HZ` bound the frequencies that are heard, which are 10 to 3000 by default.
`--tie PERCENT` sets what "about equally strong" means, which is 70% of the strongest clear peak by
default. Lower it to look for a second, smaller leak.

**Passing noise.** In a recording of 30 s or more, one passing noise of up to 5 s doesn't hide or
move a leak whose clarity would be 15 or more without it. That holds however loud the noise is,
whenever it comes, and whether one sensor hears it or both, on a pipe that sound crosses in under
2 s (700 m of PE). On a longer pipe, record for longer. The noise is cut out of both recordings, so
the clarity is a little lower. A longer noise, or a second one, can still hide a leak.

A position is only as good as the speeds that you give. Two sources whose shifts differ by less than
about 1 / (the sound's bandwidth) merge into one peak. Two leaks with the same frequencies are each
about half as clear as one would be, so a pair in plastic may need a longer recording.

## What's proved

For any pipe, and any peaks that were found:
- A position is the place that causes its peak's shift, going by each segment's own length and
  speed. That's to the millimeter, with each segment's travel time rounded to the nanosecond. It's
  never outside the sensors.
- A peak gets a position only if it's clear and its shift is under 99% of the time that sound takes
  to cross the pipe. Every listed peak that meets both conditions gets one.
- If any peak is clear, the verdict lists exactly those that have a clarity of 3 or more and are
  about as strong as the strongest clear one. It's ambiguous just when there are two or more. If no
  peak is clear, it lists none.
- Each way of listening has its own peaks and verdict. The one that's chosen is one of those, and
  none of the others lists more peaks.

## What's only tested

Reading the files, finding and cutting out a passing noise, filtering, weighting the bands, finding
the peaks, telling them from ripples, measuring their shift, strength and clarity, and printing the
verdict. So the limit on passing noise is tested, and not proved. The tests use made-up recordings
of leaks, hiss, echoes, mains hum, knocks and trucks, many of them drawn at random. Nothing has been
tried on a real pipe. Indexes and overflow are checked at run time.
