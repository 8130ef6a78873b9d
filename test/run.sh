#!/bin/sh
# Runs the built program, $PROGRAM, on recordings that Python writes. It runs in an empty folder.
set -eu
examples=$(dirname "$0")/../examples

# Runs the program, saves what it prints in the file out, and checks its exit code.
expect_exit() {
  expected_code=$1
  shift
  code=0
  "$PROGRAM" "$@" > out 2>&1 || code=$?
  [ "$code" = "$expected_code" ] || { echo "$*: exited with $code: $(cat out)"; exit 1; }
}

expect_text() {
  grep -qF -- "$1" out || { echo "expected '$1', but got: $(cat out)"; exit 1; }
}

# Takes the expected exit code, and then the leaks' distances.
survey() {
  expected_code=$1
  shift
  python3 "$examples/make_recording.py" "$examples/pipe.csv" made.wav "$@"
  expect_exit "$expected_code" "$examples/pipe.csv" made.wav
}

survey 0 72
expect_text 'LEAK at 72.0 m from the first sensor.'

# The same recording, with a pipe that's too short to explain it.
printf 'material,length_m,speed_m_s\niron,6,1200\n' > short.csv
expect_exit 1 short.csv made.wav
expect_text 'too large for this pipe'

survey 3 30 72
expect_text '30.0 m, which is 30.0 m into segment 1 (cast iron)'
expect_text '72.0 m, which is 12.0 m into segment 2 (PVC)'

survey 1 100
expect_text 'at or behind the second sensor'

survey 1
expect_text 'no steady peak'

# The whole job, as README.md shows it: locate, measure, and locate again.
python3 "$examples/make_recording.py" "$examples/true_speeds.csv" leak.wav 10
expect_exit 0 "$examples/from_tables.csv" leak.wav
expect_text 'LEAK at 15.5 m from the first sensor.'
expect_text "it's between 6.5 m and 26.3 m."

python3 "$examples/make_recording.py" "$examples/true_speeds.csv" hydrant.wav 0
expect_exit 0 "$examples/from_tables.csv" hydrant.wav --measure 2
expect_text 'SPEED: 440 m/s in segment 2 (PVC), give or take 3.1%.'
expect_text 'This assumes a sound from behind the first sensor.'

sed 's/400,15/440,3.1/' "$examples/from_tables.csv" > measured.csv
expect_exit 0 measured.csv leak.wav
expect_text 'LEAK at 10.0 m from the first sensor.'
expect_text "it's between 7.2 m and 12.7 m."

# A radio link, as README.md shows it, and then on the first sensor.
python3 "$examples/make_recording.py" "$examples/pipe.csv" radio.wav 30 --delay 40
expect_exit 0 "$examples/pipe.csv" radio.wav
expect_text 'LEAK at 6.0 m from the first sensor.'
expect_exit 0 "$examples/pipe.csv" radio.wav --delay 40
expect_text 'LEAK at 30.0 m from the first sensor.'
expect_text "Delay: allowed for 40.00 ms in the second sensor's sound."

python3 "$examples/make_recording.py" "$examples/pipe.csv" radio.wav 30 --delay -1000
expect_exit 0 "$examples/pipe.csv" radio.wav --delay -1000
expect_text 'LEAK at 30.0 m from the first sensor.'
expect_text "Delay: allowed for 1000.00 ms in the first sensor's sound."

expect_exit 2 missing.csv made.wav
expect_text 'missing.csv: no such file or folder'

expect_exit 0 --help
expect_text usage
