"""Makes up a stereo recording of leaks on a pipe. The first sensor is on the left."""
import argparse
import csv
import random
import struct
import wave

RATE = 8000
SECONDS = 10
LEVEL = 2000


def travel_times(segments, leak):
    """Returns the seconds that sound takes from a leak to each sensor."""
    to_first = to_second = start = 0
    for length, speed in segments:
        before_leak = min(max(leak - start, 0), length)
        to_first += before_leak / speed
        to_second += (length - before_leak) / speed
        start += length
    return to_first, to_second


def noise(count):
    return [random.gauss(0, LEVEL) for _ in range(count)]


parser = argparse.ArgumentParser(description=__doc__)
parser.add_argument("pipe", help="the pipe's CSV file")
parser.add_argument("out", help="the WAV file to write")
parser.add_argument("leaks", nargs="*", type=float, help="meters from the first sensor")
parser.add_argument("--delay", type=float, default=0, help="ms that the second sensor is late by")
args = parser.parse_args()

with open(args.pipe, newline="") as file:
    segments = [(float(row["length_m"]), float(row["speed_m_s"])) for row in csv.DictReader(file)]

random.seed(1)
count = RATE * SECONDS
channels = [noise(count), noise(count)]
for leak in args.leaks:
    to_first, to_second = travel_times(segments, leak)
    times = [to_first + max(-args.delay, 0) / 1000, to_second + max(args.delay, 0) / 1000]
    delays = [round(seconds * RATE) for seconds in times]
    source = noise(count + max(delays))
    for channel, delay in zip(channels, delays):
        lead = max(delays) - delay
        for index in range(count):
            channel[index] += source[lead + index]

with wave.open(args.out, "wb") as out:
    out.setparams((2, 2, RATE, count, "NONE", ""))
    out.writeframes(b"".join(struct.pack("<hh", round(a), round(b)) for a, b in zip(*channels)))
