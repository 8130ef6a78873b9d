#!/bin/sh
# Checks that the built program finds narrow leaks, gives unsteady hums no location, and allows for
# two recorders' clocks. The recordings are made in Python, and share no code with the program.
set -eu
pipe=$(dirname "$0")/../examples/pipe.csv

python3 - <<'PYTHON'
import math, random, struct, wave
R, N = 8000, 240_000  # 30 s

def noise(n, rms):
    return [random.gauss(0, rms) for _ in range(n)]

def band(hz, width, rms):  # Noise through four resonators, each this wide.
    x, r = noise(N + 2 * R, 1), math.exp(-math.pi * width / R)
    for _ in range(4):
        a = b = 0
        for i, v in enumerate(x):
            a, b = v + 2 * r * math.cos(math.tau * hz / R) * a - r * r * b, a
            x[i] = a
    gain = rms / math.sqrt(sum(v * v for v in x) / len(x))
    return [gain * v for v in x]

def hum(wander):  # Its pitch strays from 50 Hz by about this much, over some 5 s.
    x, off, turns = [], 0, 0
    for _ in range(N + 2 * R):
        off += -off / (5 * R) + random.gauss(0, wander * math.sqrt(2 / (5 * R)))
        turns += (50 + off) / R
        x.append(sum(5000 / k * math.sin(math.tau * k * turns + k * k) for k in range(1, 9)))
    return x

def save(name, *sources):  # Each source is a sound and its shift in ms.
    left, right = noise(N, 100), noise(N, 100)
    for x, ms in sources:
        for i in range(N):
            left[i] += x[R + i]
            right[i] += x[R + i + ms * 8]
    with wave.open(name, "wb") as w:
        w.setparams((2, 2, R, N, "NONE", ""))
        w.writeframes(b"".join(struct.pack("<hh", round(a), round(b)) for a, b in zip(left, right)))

def pump(hz, level, throb=0):  # Its loudness rises and falls by this share, every 2.5 s.
    return [(1 + throb * math.sin(math.tau * 0.4 * i / R))
            * sum(level / k * math.cos(math.tau * k * hz * i / R) for k in range(1, 7))
            for i in range(N + 2 * R)]

def drifting(name, x, ms, ppm):  # The second recorder's clock is this much slower.
    pairs = [(x[R + i], x[R + ms * 8 + round(i * (1 + ppm / 1e6))]) for i in range(N)]
    pairs = [[round(v + random.gauss(0, 100)) for v in pair] for pair in pairs]
    for sensor in 0, 1:  # Each recorder has a file of its own.
        with wave.open(f"{name}{sensor + 1}.wav", "wb") as w:
            w.setparams((1, 2, R, N, "NONE", ""))
            w.writeframes(b"".join(struct.pack("<h", pair[sensor]) for pair in pairs))

random.seed(1); save("hidden.wav", (band(850, 40, 500), -100), (band(200, 200, 50), 50))
random.seed(1); save("split.wav", (band(850, 100, 500), -100))
random.seed(1); save("lost.wav", (band(850, 40, 100), -100))
random.seed(1); save("motor.wav", (hum(0.2), -100))
random.seed(3); save("mains.wav", (hum(0.1), 0))
random.seed(1); save("throb.wav", (pump(24.7, 8000, 0.5), -100))
random.seed(1); save("pumps.wav", (pump(50, 7000), -150), (pump(49.6, 3000), -150))
random.seed(1); drifting("hydrant", band(25, 60, 500), -100, 130)
random.seed(1); drifting("drift", band(25, 60, 500), -10, 130)
PYTHON

# Takes the expected exit code, a pattern that the report has to match, and the arguments.
expect_report() {
  expected_code=$1 pattern=$2
  shift 2
  code=0
  "$PROGRAM" "$@" > out 2>&1 || code=$?
  [ "$code" = "$expected_code" ] && tr '\n' ' ' < out | grep -qE -- "$pattern" \
    || { echo "$*: exited with $code: $(cat out)"; exit 1; }
}

# Each has a narrow leak at 30 m. hidden.wav also has a wide one at 80 m, which is 20 dB quieter.
expect_report 3 '^AMBIGUOUS: 2 .*  (29\.[89]|30\.[0-2]) m, .*  80\.0 m, ' "$pipe" hidden.wav
for leak in split.wav lost.wav; do
  expect_report 0 '^LEAK at (29\.[89]|30\.[0-2]) m' "$pipe" $leak
done

# None has a leak. The first two wander in pitch, the third throbs, and the last is two that beat.
for hum in motor.wav mains.wav throb.wav pumps.wav; do
  expect_report 1 '^NO LOCATION: no steady peak' "$pipe" $hum
done

# The clocks differ by 130 ppm, which moves a hydrant behind the first sensor into the pipe.
printf 'material,length_m,speed_m_s\niron,120,1200\n' > iron.csv
expect_report 1 '^NO LOCATION: the peak is too broad' iron.csv hydrant1.wav hydrant2.wav

# The true speed is 1200 m/s, and the leak is at 54.0 m.
printf 'material,length_m,speed_m_s,tolerance_percent\niron,120,1200,1\n' > tolerant.csv
expect_report 0 '^SPEED: 122[0-4] m/s .* take [2-4]\.[0-9]%' \
  tolerant.csv hydrant1.wav hydrant2.wav --measure 1
expect_report 0 'between 5[23]\.[0-9] m and 5[67]\.[0-9] m' tolerant.csv drift1.wav drift2.wav
