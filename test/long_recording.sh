#!/bin/sh
# Runs the built program on five minutes of sound at 48 kHz, which is far more than a usual survey.
set -eu

# The sensors share each sample's high byte, 100 ms apart, and each has low bytes of its own.
# In passing.wav that sound is 24 dB quieter, and for 5 s both hear something else at full scale.
python3 - <<'PYTHON'
import random
import wave

rate, count, delay = 48000, 48000 * 300, 4800
random.seed(1)
source = random.randbytes(count + delay)
frames = bytearray(random.randbytes(4 * count))
frames[1::4] = source[delay:]
frames[3::4] = source[:count]


def save(name):
    with wave.open(name, "wb") as out:
        out.setparams((2, 2, rate, count, "NONE", ""))
        out.writeframes(frames)


save("long.wav")
frames[1::2] = frames[1::2].translate(bytes((byte % 16 - 8) % 256 for byte in range(256)))
start, end = 4 * rate * 140, 4 * rate * 145
frames[start + 1:end:4] = frames[start + 3:end:4] = random.randbytes(rate * 5)
save("passing.wav")
PYTHON

for recording in long.wav passing.wav; do
  "$PROGRAM" "$(dirname "$0")/../examples/pipe.csv" $recording > out
  grep -qF 'LEAK at 30.0 m from the first sensor.' out || { cat out; exit 1; }
done

# As recorded, the shift is -100 ms. This delay makes it 10 ms.
"$PROGRAM" "$(dirname "$0")/../examples/pipe.csv" passing.wav --delay 110 > out
grep -qF 'LEAK at 72.0 m from the first sensor.' out || { cat out; exit 1; }
