# Reviews

These tell of the program as it was. Bugs 1 to 3 have since been fixed, and so have the misspelled
column and, with two files, the drift that's left in. test/reviews.sh runs the recordings below. The
owner accepts the other gaps, and README.md gives each as a limit.

## 2027-01-07, after `--delay`

I ran the built program on over 3,500 made-up recordings: one leak and two, in iron and plastic,
with delays, tolerances, `--measure`, trucks, bursts, hums, crosstalk, drifting clocks, and sounds
from behind a sensor or beyond the search. I also tried the edges of `--delay` and of the least
length, odd CSV files, tiny rates and lengths, dropouts, a file that's cut short, doubled, linked or
piped, 100,000 segments, and five minutes at 48 kHz (10 s). Nothing panicked, and I found no bug in
`--delay`. The two bugs below need no options. The script at the end makes their recordings, which
go with examples/pipe.csv.

### Bugs

**1. A leak with a narrow range of frequencies is lost, or gets places to dig where there's none.**
Each leak at 30 m is steady noise, not a tone, and is at least as loud as the hiss.

| Input | Right answer | What the program did |
|-|-|-|
| hidden.wav: a leak at 30 m around 850 Hz, and one at 80 m that's 20 dB quieter | `AMBIGUOUS`, or at least a row for 30 m (SPEC.md, and rule 4) | `LEAK at 80.0 m`, clarity 33.9, exit 0. Even `--tie 1` doesn't show the loud leak. |
| split.wav: one leak at 30 m, a little wider | `LEAK at 30.0 m` (rule 5) | `AMBIGUOUS`, with 26.3, 30.0 and 33.7 m, all with a clarity over 17 |
| lost.wav: one leak at 30 m, as loud as the hiss | `LEAK at 30.0 m` (rule 5) | `NO LOCATION: no steady peak stands out from the noise.` |

Of 96 such lone leaks, around 450 to 2000 Hz, 17 gave `LEAK`, 61 `AMBIGUOUS` and 18 `NO LOCATION`.
They're some 20 to 45 Hz wide at half power, but wider ones go too. Flat noise from 600 to 700 Hz,
or from 1500 to 1800 Hz, is found when it's 6 dB over the hiss in that range, and gives
`NO LOCATION` when it's 20 dB over. Giving that range by `--low` and `--high` finds it, but rule 5
says that I needn't know it. Leaks with gentler edges, as from one resonator, were all found.

**2. A hum whose pitch wanders a little becomes a place to dig.** Neither input has a leak or any
clipping. Each is a 50 Hz hum with eight harmonics, as from a motor under a changing load.

| Input | Right answer | What the program did |
|-|-|-|
| motor.wav: it wanders by 0.2 Hz, and comes from 30 m | `NO LOCATION` (rule 6) | `LEAK at 30.0 m`, clarity 8.6, no warning, exit 0. So did 24 seeds of 30, some with the warning. |
| mains.wav: it wanders by 0.1 Hz, and reaches both channels at once | No position (rule 6) | `AMBIGUOUS`, with places to dig at 66.0 and 74.0 m. 6 seeds of 30 gave a position. |

With a wander of 0.05 Hz or less, all 120 runs gave `NO LOCATION`. NOTES.md excuses a distorted hum,
and an ambiguous result from dozens of harmonics. I take neither to cover this.

### Gaps for the owner to decide

- **A misspelled tolerance column is ignored without a word.** With `Tolerance_percent` in
  examples/from_tables.csv, README.md's hydrant behind the first sensor is `LEAK at 5.5 m`, with
  exit 0. Spelled right, it's `NO LOCATION`. NOTES.md says that other columns are ignored.
- **One sensor's recording, given twice with 25 ms trimmed from opposite ends,** is
  `LEAK at 75.0 m`, with a strength of 0.975. Only copies that line up are refused.
- **A link makes a second blind spot.** With `--delay 40`, a real leak at 78.0 m is `NO LOCATION`,
  as is one at 70.0 m. Those 0.1 m away are found. With `--delay -150`, a hydrant behind the first
  sensor gives `NO SPEED`. This is the open question in NOTES.md.
- **A second `--delay` replaces the first.** Someone with two links might expect
  `--delay 40 --delay -40` to cancel, but it's taken as -40. The Delay line does say so.
- These are already accepted, and still happen. Faint bursts, four a second, are a `LEAK` with a
  clarity of 23.9 and no warning. Low interference on two recorders that differ by 100 ppm is
  `LEAK at 70.1 m`. With `--measure 2`, a leak at 5 m gives 436 m/s, give or take 3.1%, for PVC
  whose speed is 400. I couldn't get a position from a softly clipped hum, or from a clipped one
  with noise added, in five tries.

### The recordings

```python
import math, random, struct, wave
R, N = 8000, 240_000  # 30 s

def noise(n, rms):
    return [random.gauss(0, rms) for _ in range(n)]

def band(hz, width, rms):  # Noise through four resonators, each this wide.
    x, r = noise(N + 2 * R, 1), math.exp(-math.pi * width / R)
    for _ in range(4):
        a = b = 0
        for i, v in enumerate(x):
            a, b = v + 2 * r * math.cos(math.tau * hz / R) * a - r * r * b, a
            x[i] = a
    gain = rms / math.sqrt(sum(v * v for v in x) / len(x))
    return [gain * v for v in x]

def hum(wander):  # Its pitch strays from 50 Hz by about this much, over some 5 s.
    x, off, turns = [], 0, 0
    for _ in range(N + 2 * R):
        off += -off / (5 * R) + random.gauss(0, wander * math.sqrt(2 / (5 * R)))
        turns += (50 + off) / R
        x.append(sum(5000 / k * math.sin(math.tau * k * turns + k * k) for k in range(1, 9)))
    return x

def save(name, *sources):  # Each source is a sound and its shift in ms.
    left, right = noise(N, 100), noise(N, 100)
    for x, ms in sources:
        for i in range(N):
            left[i] += x[R + i]
            right[i] += x[R + i + ms * 8]
    with wave.open(name, "wb") as w:
        w.setparams((2, 2, R, N, "NONE", ""))
        w.writeframes(b"".join(struct.pack("<hh", round(a), round(b)) for a, b in zip(left, right)))

random.seed(1); save("hidden.wav", (band(850, 40, 500), -100), (band(200, 200, 50), 50))
random.seed(1); save("split.wav", (band(850, 100, 500), -100))
random.seed(1); save("lost.wav", (band(850, 40, 100), -100))
random.seed(1); save("motor.wav", (hum(0.2), -100))
random.seed(3); save("mains.wav", (hum(0.1), 0))
```

## 2027-01-07, a second look

I ran the built program on some 9,000 more made-up recordings, of kinds that the review above left
out. These held up: every sample format at 500 Hz to 192 kHz, the largest and smallest floats, sound
that fades along the pipe, resonant sensors, loud sound outside `--low` and `--high`, ticking,
sweeps, a clipped hum with a rumble, seven kinds of passing noise, two leaks under a truck or a hum,
and half an hour at 8 kHz (50 s). I also tried up to five leaks at once, drifts in up to five
minutes of sound, and more odd CSV files and options. Nothing panicked. I found one bug.

### Bug

**3. A hum that throbs, or two pumps that run at nearly the same speed, becomes a place to dig.**
Unlike in bug 2, each pitch is exact. Neither input has a leak or any clipping, and neither sound
ever stops. Each hum has six harmonics. Both go with examples/pipe.csv, and need no options.

| Input | Right answer | What the program did |
|-|-|-|
| throb.wav: a 24.7 Hz hum from 30 m, which swells and fades by 50% every 2.5 s | `NO LOCATION` (rule 6) | `LEAK at 30.0 m`, clarity 13.1, no warning, exit 0. So did 5 seeds of 5, with clarities over 11. |
| pumps.wav: two steady hums, of 50 and 49.6 Hz, both from behind the first sensor | `NO LOCATION` (rules 6 and 12) | `LEAK at 24.1 m`, where nothing makes a sound. Clarity 5.2, with the warning, exit 0. |

At 24.7 to 60 Hz, a throb of 30 to 50% gave a place to dig in 68 runs of 80, mostly as `AMBIGUOUS`.
With one of 20% or none, all 40 gave `NO LOCATION`. Pairs of pumps gave a place in 47 runs of 80,
and 7 of those were a `LEAK`. The waveform matters: these hums have one spike in each cycle, and 110
throbbing sawtooths gave no place. NOTES.md excuses a distorted hum, and a buzz with dozens of
harmonics. But pumps.wav is just twelve pure tones, and NOTES.md says that pure tones are ignored.

### Gaps for the owner to decide

- **A drift that's left in can defeat the margin of error.** README.md says that it can move a low
  leak by a meter or two, but not what follows. Here the clocks differ by 130 ppm, on 120 m of iron
  at 1200 m/s, and no report has a warning. A hydrant behind the first sensor (hydrant.wav) is
  `LEAK at 1.1 m`, with a clarity of 18.5, though rule 12 says never. With a tolerance of 1%,
  `--measure 1` gives 1222 m/s, give or take 1.2%, which misses 1200. And a leak at 54.0 m
  (drift.wav) is "between 54.5 m and 55.7 m". A drift of 60 ppm has made a hydrant a `LEAK` too.
- **Ditto marks in the material column can drop a segment without a word.** Take the rows
  `iron,30,1200`, `",30,1200`, `",20,400` and `PVC,20,400`. To CSV, the two marks quote one cell, so
  a leak at 30 m is `LEAK at 15.0 m`, with exit 0. Likewise, a row that's commented out with `#`
  still counts as a segment. In both cases, the Pipe line does show the wrong length.
- **Unrelated noises that pulse at the same times at both sensors can, rarely, make a clear peak.**
  8 runs of 2,000 did, with clarities under 5. One, of 4.8 s, was a `LEAK`, with the warning.
- **Sources that are close together can hide others.** Of four equal leaks, at about 53.2, 53.6,
  83.1 and 92.6 m, the first two make one tall peak. That's a lone `LEAK`, with no other row.

### The recordings

Add this to the script above.

```python
def pump(hz, level, throb=0):  # Its loudness rises and falls by this share, every 2.5 s.
    return [(1 + throb * math.sin(math.tau * 0.4 * i / R))
            * sum(level / k * math.cos(math.tau * k * hz * i / R) for k in range(1, 7))
            for i in range(N + 2 * R)]

def drifting(name, x, ms, ppm):  # The second recorder's clock is this much slower.
    with wave.open(name, "wb") as w:
        w.setparams((2, 2, R, N, "NONE", ""))
        for i in range(N):
            pair = x[R + i], x[R + ms * 8 + round(i * (1 + ppm / 1e6))]
            w.writeframes(struct.pack("<hh", *(round(v + random.gauss(0, 100)) for v in pair)))

random.seed(1); save("throb.wav", (pump(24.7, 8000, 0.5), -100))
random.seed(1); save("pumps.wav", (pump(50, 7000), -150), (pump(49.6, 3000), -150))
random.seed(1); drifting("hydrant.wav", band(25, 60, 500), -100, 130)
random.seed(1); drifting("drift.wav", band(25, 60, 500), -10, 130)
```
