#!/bin/sh
# Runs the built program on five minutes of sound at 48 kHz, which is far more than a usual survey.
set -eu

# The sensors share each sample's high byte, 100 ms apart, and each has low bytes of its own.
python3 - <<'PYTHON'
import random
import wave

rate, count, delay = 48000, 48000 * 300, 4800
random.seed(1)
source = random.randbytes(count + delay)
frames = bytearray(random.randbytes(4 * count))
frames[1::4] = source[delay:]
frames[3::4] = source[:count]
with wave.open("long.wav", "wb") as out:
    out.setparams((2, 2, rate, count, "NONE", ""))
    out.writeframes(frames)
PYTHON

"$PROGRAM" "$(dirname "$0")/../examples/pipe.csv" long.wav > out
grep -qF 'LEAK at 30.0 m from the first sensor.' out || { cat out; exit 1; }
