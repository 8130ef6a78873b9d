// Runs the real main on a simulated machine. The tests here are of its files and options. Those in
// command/ have a file for each other subject, and share these helpers.
import server/scenarios { CommandResult, run_command, write_file }
import ./scene { Scene }
import ./wav_builder { float_wav }

// 60 m of iron and 40 m of PVC, which sound crosses in 150 ms. A shift of -100 ms is at 30 m, and
// one of 10 ms is at 72 m.
pub fn mixed_csv(material: Str = "cast iron", tolerances: (Str, Str)? = none) -> Text {
  var heading = "material,length_m,speed_m_s", iron = "{material},60,1200", plastic = "PVC,40,400"
  if tolerances is some(cells) {
    heading += ",tolerance_percent"
    iron += ",{cells.0}"
    plastic += ",{cells.1}"
  }

  "{heading}\n{iron}\n{plastic}\n"
}

pub fn tolerant_csv(iron: Str = "5", plastic: Str = "15") -> Text {
  mixed_csv(tolerances: (iron, plastic))
}

// Runs `commands` on a machine that has pipe.csv and these recordings.
fn with_files(pipe_csv: Str, wavs: [(Str, [u8])], commands: fn()) {
  scenarios.run(main, autostart: false, files: [("pipe.csv", pipe_csv)], () => {
    for (name, bytes) in wavs { write_file(name, bytes) }
    commands()
  })
}

// The machine has the mixed pipe, and the scene both as two mono files and as a stereo one.
pub fn with_scene(made: Scene, commands: fn()) {
  channels = made.channels()
  first = float_wav(channels[..1], scene.sample_rate)
  second = float_wav(channels[1..], scene.sample_rate)
  both = float_wav(channels, scene.sample_rate)
  with_files(mixed_csv("iron"), [("a.wav", first), ("b.wav", second), ("both.wav", both)], commands)
}

// These two are for the owner's recordings, which are in samples/.
pub fn with_stereo(pipe_csv: Str, both: [u8], commands: fn()) {
  with_files(pipe_csv, [("both.wav", both)], commands)
}

pub fn with_mono(pipe_csv: Str, first: [u8], second: [u8], commands: fn()) {
  with_files(pipe_csv, [("first.wav", first), ("second.wav", second)], commands)
}

// What a report's last lines say. The defaults are for 8 s of the owner's, on the mixed pipe.
pub data Footer {
  pipe: Text = "100.0 m in 2 segments",
  crossing: Text = "150.00 ms",
  seconds: Int = 8,
  frequencies: Text = "10 to 2048 Hz",
  reach_ms: Int = 1000,
  delay: Text? = none,
}

pub const footer_of_32_s = Footer { seconds: 32, frequencies: "10 to 1024 Hz", reach_ms: 2000 }

// This is for the default tolerances of `tolerant_csv`.
pub const tolerant_footer = Footer { crossing: "150.00 ms (134.58 to 170.28 ms)" }

pub fn Footer.text(self) -> Text {
  delay_line = if @delay is some(delay) {
    "Delay: allowed for {delay} sensor's sound.\n"
  } else {
    ""
  }

  """
    Pipe: {@pipe}, which sound crosses in {@crossing}.
    Searched: {@seconds}.0 s of sound, {@frequencies}, shifts up to {@reach_ms} ms either way.
    {delay_line}
    """
}

// What a run gives if its report has these lines above the footer.
pub fn whole_report(exit_code: Int, footer: Footer, lines: Str) -> CommandResult {
  CommandResult { exit_code, stdout: "{lines}\n\n{footer.text()}" }
}

pub fn reports(arguments: Str, code: Int, headline: Str) -> Bool {
  result = run_command(arguments)
  result.exit_code == code and result.stdout.starts_with(headline) and result.stderr.is_empty()
}

pub fn refusal(message: Str) -> CommandResult {
  CommandResult { exit_code: 2, stderr: "leakfind: {message}\n" }
}

// The last column of each row of a report's table.
pub fn places_in(result: CommandResult) -> List<Text> {
  rows = result.stdout.lines().filter(line => line.contains(" ms  "))
  rows.map(row => row.words().list()[4..].join(" "))
}

pub fn is_near(place: Str, meters: F64, tolerance: F64) -> Bool {
  place.cut(' ').0.to_float() is some(distance) and distance.is_near(meters, tolerance)
}

test "a leak is located from two mono files or one stereo file" with scenarios {
  var made = Scene()
  made.add_leak(-100.0)
  with_scene(made, () => {
    expect reports("pipe.csv a.wav b.wav", 0, "LEAK at 30.0 m from")
    expect run_command("pipe.csv both.wav") == run_command("pipe.csv a.wav b.wav")
    expect reports("pipe.csv b.wav a.wav", 0, "LEAK at 90.0 m from")
  })
}

test "--tie sets how close a second peak has to be" with scenarios {
  var made = Scene()
  made.add_leak(-100.0)
  made.add_leak(10.0, level: 0.75)
  with_scene(made, () => {
    expect reports("pipe.csv both.wav", 0, "LEAK at 30.0 m from")
    result = run_command("pipe.csv both.wav --tie 40")
    expect result.exit_code == 3 and result.stdout.starts_with("AMBIGUOUS: 2 ")
    expect result.stdout.contains("  30.0 m, ") and result.stdout.contains("  72.0 m, ")
  })
}

test "--low and --high choose which sound is heard" with scenarios {
  var made = Scene()
  made.add_leak(200.0, low_hz: 100.0, high_hz: 700.0)
  made.add_leak(10.0, low_hz: 900.0, high_hz: 1500.0)
  with_scene(made, () => {
    expect reports("pipe.csv both.wav --high 800", 1, "NO LOCATION: the peak's shift is too large")
    expect reports("pipe.csv both.wav --low 800", 0, "LEAK at 72.0 m from")
    expect reports("pipe.csv both.wav --low 1600", 1, "NO LOCATION: no steady peak")
  })
}

test "bad input is refused with a reason, and no report" with scenarios {
  with_scene(Scene(seconds: 1), () => {
    write_file("bad.csv", "material,length_m,speed_m_s\niron,60,0\n")
    expect run_command("bad.csv both.wav")
      == refusal("bad.csv: speed_m_s: must be from 1 to 100000, on line 2")
    expect run_command("pipe.csv a.wav c.wav") == refusal("c.wav: no such file or folder")
    expect run_command("pipe.csv pipe.csv") == refusal("pipe.csv: it isn't a WAV file")
    expect run_command("pipe.csv a.wav")
      == refusal("give two mono recordings, or one stereo recording")
    expect run_command("pipe.csv a.wav a.wav")
      == refusal("the recordings are identical, so they aren't from two sensors")
    expect run_command("pipe.csv both.wav")
      == refusal("the recordings are too short for this pipe, which needs 1.2 s or more")
  })
}

test "one recording given twice is refused, even if it's quieter or inverted" with scenarios {
  var made = Scene()
  gain = each(0.5, -1.0)
  made.second = made.first.map(sample => gain * sample)
  with_scene(made, () => {
    expect run_command("pipe.csv a.wav b.wav")
      == refusal("one recording is a copy of the other, so they aren't from two sensors")
  })
}

test "frequencies that the recordings can't support are refused" with scenarios {
  with_scene(Scene(seconds: 2), () => {
    expect run_command("pipe.csv both.wav --low 2000")
      == refusal("the sample rate is too low to hold any of the frequencies asked for")
    expect run_command("pipe.csv both.wav --low 100 --high 110")
      == refusal("the recordings are too short for such a narrow range of frequencies")
  })
}

test "bad options are refused" with scenarios {
  option = each(
    "--low 0",
    "--low 3000",
    "--high 5",
    "--tie 0",
    "--tie 101",
    "--measure 0",
    "--measure -1",
    "--measure 1.5",
    "--measure 3",
    "--delay 40.125",
    "--delay 1000.01",
    "--delay -1000.01",
    "--delay 40ms",
    "--delay nan",
    "--delay 99999999999999999999",
    "--delay",
  )
  with_scene(Scene(seconds: 2), () => {
    result = run_command("pipe.csv both.wav {option}")
    expect result.exit_code == 2 and result.stdout.is_empty()
    expect result.stderr.contains(option.cut(' ').0)
  })
}

// In the first, each channel picks up 8% of the other. The second has interference and a leak at
// 25 m. The third has only a leak, 20 cm from where sound takes equally long to each sensor.
const crosstalk: [u8] = embed "samples/crosstalk.wav"
const crosstalk_and_leak: [u8] = embed "samples/crosstalk_and_leak.wav"
const leak_beside_no_shift: [u8] = embed "samples/leak_beside_no_shift.wav"

test "crosstalk is no location" with scenarios {
  with_stereo(mixed_csv(), crosstalk, () => {
    expect run_command("pipe.csv both.wav") == whole_report(1, Footer {}, """
      NO LOCATION: the peak has no shift, so it may be electrical interference.
      Check the cables. If it stays, move one sensor and record again.

        Shift  Strength  Clarity  Distance from the first sensor
      0.01 ms     0.153      8.8  none: no shift, so it may be electrical
      """)
  })
}

test "crosstalk competes with a leak, but gets no position" with scenarios {
  with_stereo(mixed_csv(), crosstalk_and_leak, () => {
    expect run_command("pipe.csv both.wav") == whole_report(3, Footer {}, """
      AMBIGUOUS: 2 separate peaks are about equally strong.
      There may be several sources, or echoes. Move a sensor and record again before digging.

           Shift  Strength  Clarity  Distance from the first sensor
      -108.34 ms     0.380     19.1  25.0 m, which is 25.0 m into segment 1 (cast iron)
         0.01 ms     0.388     20.1  none: no shift, so it may be electrical
      """)
  })
}

test "a leak with a shift of 1 ms keeps its position" with scenarios {
  with_stereo(mixed_csv(), leak_beside_no_shift, () => {
    expect run_command("pipe.csv both.wav") == whole_report(0, Footer {}, """
      LEAK at 70.2 m from the first sensor.

        Shift  Strength  Clarity  Distance from the first sensor
      1.00 ms     0.653     35.4  70.2 m, which is 10.2 m into segment 2 (PVC)
      """)
  })
}

// The leak is at 10 m, and the PVC's true speed is 440 m/s.
const leak_with_faster_pvc: [u8] = embed "samples/leak_with_faster_pvc.wav"

test "a tolerance over 50 is refused" with scenarios {
  with_stereo(tolerant_csv(plastic: "50.001"), leak_with_faster_pvc, () => {
    expect run_command("pipe.csv both.wav")
      == refusal("pipe.csv: tolerance_percent: must be from 0 to 50, on line 3")
  })
}

test "with no tolerance above 0, the report is as if there were no such column" with scenarios {
  with_stereo(tolerant_csv("0", ""), leak_with_faster_pvc, () => {
    expect run_command("pipe.csv both.wav") == whole_report(0, Footer {}, """
      LEAK at 15.5 m from the first sensor.

           Shift  Strength  Clarity  Distance from the first sensor
      -124.24 ms     0.742     27.3  15.5 m, which is 15.5 m into segment 1 (cast iron)
      """)
  })
}

test "the search and the shortest recording go by the longest crossing time" with scenarios {
  with_scene(Scene(seconds: 2), () => {
    write_file("fits.csv", tolerant_csv("", "50"))
    footer = Footer {
      crossing: "150.00 ms (116.67 to 250.00 ms)",
      seconds: 2,
      frequencies: "10 to 2000 Hz",
      reach_ms: 313,
    }

    expect run_command("fits.csv both.wav").stdout.ends_with(footer.text())

    write_file("slower.csv", tolerant_csv("0.001", "50"))
    expect run_command("slower.csv both.wav")
      == refusal("the recordings are too short for this pipe, which needs 2.1 s or more")
  })
}

// The pump is behind the second sensor, and the true speeds are 3% above the given ones.
const pump_with_faster_pipe: [u8] = embed "samples/pump_with_faster_pipe.wav"

test "a pump behind a sensor is no location, though the speeds are off" with scenarios {
  with_stereo(tolerant_csv(), pump_with_faster_pipe, () => {
    expect run_command("pipe.csv both.wav") == whole_report(1, tolerant_footer, """
      NO LOCATION: allowing for the speeds, the sound may come from behind the second sensor.
      Move that sensor farther out and record again, or measure the speeds.

          Shift  Strength  Clarity  Distance from the first sensor
      145.64 ms     0.586     32.1  none: it may be at or behind the second sensor
      """)
  })
}

test "a leak's stretch has its true place, though a speed is 10% off" with scenarios {
  with_stereo(tolerant_csv(), leak_with_faster_pvc, () => {
    expect run_command("pipe.csv both.wav") == whole_report(0, tolerant_footer, """
      LEAK at 15.5 m from the first sensor.
      Allowing for the speeds, it's between 6.4 m and 26.3 m.

           Shift  Strength  Clarity  Distance from the first sensor
      -124.24 ms     0.742     27.3  15.5 m, which is 15.5 m into segment 1 (cast iron); between 6.4 m and 26.3 m
      """)
  })
}

const four_sources: [u8] = embed "samples/four_sources.wav"

test "rows whose stretches overlap stay separate" with scenarios {
  with_stereo(tolerant_csv(iron: ""), four_sources, () => {
    footer = Footer { crossing: "150.00 ms (136.96 to 167.65 ms)" }
    expect run_command("pipe.csv both.wav") == whole_report(3, footer, """
      AMBIGUOUS: 4 separate peaks are about equally strong.
      There may be several sources, or echoes. Move a sensor and record again before digging.

           Shift  Strength  Clarity  Distance from the first sensor
      -175.02 ms     0.218     10.7  none: the shift is too large for this pipe
      -108.34 ms     0.216     10.6  25.0 m, which is 25.0 m into segment 1 (cast iron); between 17.1 m and 35.7 m
      -100.02 ms     0.220     10.6  30.0 m, which is 30.0 m into segment 1 (cast iron); between 22.1 m and 40.7 m
       164.99 ms     0.220     11.0  none: it may be at or behind the second sensor
      """)
  })
}

const faint_leak_in_pvc: [u8] = embed "samples/faint_leak_in_pvc.wav"

test "a faint leak's stretch comes after its warning" with scenarios {
  with_stereo(tolerant_csv("2.5", "10"), faint_leak_in_pvc, () => {
    footer = Footer { crossing: "150.00 ms (139.69 to 162.39 ms)" }
    expect run_command("pipe.csv both.wav") == whole_report(0, footer, """
      LEAK at 89.9 m from the first sensor.
      The peak is faint, and may be a sound that comes and goes. Record again before digging.
      Allowing for the speeds, it's between 88.3 m and 91.6 m.

         Shift  Strength  Clarity  Distance from the first sensor
      99.60 ms     0.461      6.7  89.9 m, which is 29.9 m into segment 2 (PVC); between 88.3 m and 91.6 m
      """)
  })
}

// The hydrant is behind the first sensor, and the PVC's true speed is 440 m/s.
const hydrant_with_faster_pvc: [u8] = embed "samples/hydrant_with_faster_pvc.wav"

test "a hydrant gives the speed in the PVC, but the iron's is too uncertain" with scenarios {
  rows = """
         Shift  Strength  Clarity  Distance from the first sensor
    -140.93 ms     0.748     25.5  none: it may be at or behind the first sensor
    """
  with_stereo(tolerant_csv(), hydrant_with_faster_pvc, () => {
    speed = """
      SPEED: 440 m/s in segment 2 (PVC), give or take 3.1%.
      This assumes a sound from behind the first sensor. Check that the peak goes when the hydrant is shut.
      """
    expect run_command("pipe.csv both.wav --measure 2")
      == whole_report(0, tolerant_footer, "{speed}\n\n{rows}")

    no_speed = """
      NO SPEED: this segment's speed would be too uncertain.
      Put the sensors at its two ends, and record again.
      """
    expect run_command("pipe.csv both.wav --measure 1")
      == whole_report(1, tolerant_footer, "{no_speed}\n\n{rows}")
  })
}

test "a misspelled tolerance column is refused, and doesn't make a hydrant a leak" with scenarios {
  misspelled = tolerant_csv().replace("tolerance", "Tolerance")
  with_stereo(misspelled, hydrant_with_faster_pvc, () => {
    expect run_command("pipe.csv both.wav")
      == refusal("pipe.csv: the heading \"Tolerance_percent\" should be \"tolerance_percent\"")
  })
}

test "a leak gives no speed" with scenarios {
  with_stereo(tolerant_csv(), leak_with_faster_pvc, () => {
    expect run_command("pipe.csv both.wav --measure 2") == whole_report(1, tolerant_footer, """
      NO SPEED: no clear sound seems to come from behind a sensor.
      Make a steady noise behind one and record again, or widen the tolerances.

           Shift  Strength  Clarity  Distance from the first sensor
      -124.24 ms     0.742     27.3  15.5 m, which is 15.5 m into segment 1 (cast iron); between 6.4 m and 26.3 m
      """)
  })
}

test "a speed can be measured with no tolerances" with scenarios {
  var made = Scene()
  (shift_ms, sensor) = each((-149.0, "first"), (149.0, "second"))
  made.add_leak(shift_ms)
  with_scene(made, () => {
    speed = """
      SPEED: 404 m/s in segment 2 (PVC), give or take 0.1%.
      This assumes a sound from behind the {sensor} sensor. Check that the peak goes when the hydrant is shut.
      """
    expect reports("pipe.csv both.wav --measure 2", 0, "{speed}\n\n")
  })
}

test "an ambiguous report is the same with --measure, if the pipe has that segment" with scenarios {
  with_stereo(tolerant_csv(), four_sources, () => {
    result = run_command("pipe.csv both.wav --measure 2")
    expect result.exit_code == 3 and result == run_command("pipe.csv both.wav")
    expect run_command("pipe.csv both.wav --measure 3")
      == refusal("--measure 3: the pipe has only 2 segments")
  })
}

const delayed_footer = Footer { delay: "40.00 ms in the second" }

// In these four, a link holds the second sensor's sound back by 40 ms.
const delayed_leak: [u8] = embed "samples/delayed_leak.wav"
const delayed_pump: [u8] = embed "samples/delayed_pump.wav"
const delayed_two_sources: [u8] = embed "samples/delayed_two_sources.wav"
const delayed_hydrant: [u8] = embed "samples/delayed_hydrant.wav"

test "--delay moves a leak from 6 m back to 30 m" with scenarios {
  with_stereo(mixed_csv(), delayed_leak, () => {
    expect reports("pipe.csv both.wav", 0, "LEAK at 6.0 m from")
    expect run_command("pipe.csv both.wav --delay 40") == whole_report(0, delayed_footer, """
      LEAK at 30.0 m from the first sensor.

           Shift  Strength  Clarity  Distance from the first sensor
      -100.00 ms     0.657     38.1  30.0 m, which is 30.0 m into segment 1 (cast iron)
      """)
  })
}

test "a delay of 0 is the same as none" with scenarios {
  with_stereo(mixed_csv(), delayed_leak, () => {
    zero = each("0", "-0.00")
    expect run_command("pipe.csv both.wav --delay {zero}") == run_command("pipe.csv both.wav")
  })
}

test "a pump behind a sensor is no location once the delay is added" with scenarios {
  with_stereo(mixed_csv(), delayed_pump, () => {
    expect run_command("pipe.csv both.wav --delay 40") == whole_report(1, delayed_footer, """
      NO LOCATION: the sound comes from the second sensor's position, or from behind it.
      Move that sensor farther out and record again.

          Shift  Strength  Clarity  Distance from the first sensor
      150.01 ms     0.677     38.3  none: at or behind the second sensor
      """)
  })
}

test "every row of an ambiguous report allows for the delay" with scenarios {
  with_stereo(mixed_csv(), delayed_two_sources, () => {
    expect run_command("pipe.csv both.wav --delay 40") == whole_report(3, delayed_footer, """
      AMBIGUOUS: 2 separate peaks are about equally strong.
      There may be several sources, or echoes. Move a sensor and record again before digging.

           Shift  Strength  Clarity  Distance from the first sensor
      -130.00 ms     0.391     20.7  12.0 m, which is 12.0 m into segment 1 (cast iron)
       174.99 ms     0.403     21.3  none: the shift is too large for this pipe
      """)
  })
}

test "a speed allows for the delay" with scenarios {
  with_stereo(tolerant_csv(), delayed_hydrant, () => {
    footer = Footer { ..tolerant_footer, delay: delayed_footer.delay }
    expect run_command("pipe.csv both.wav --delay 40 --measure 2") == whole_report(0, footer, """
      SPEED: 440 m/s in segment 2 (PVC), give or take 3.0%.
      This assumes a sound from behind the second sensor. Check that the peak goes when the hydrant is shut.

          Shift  Strength  Clarity  Distance from the first sensor
      140.91 ms     0.664     35.5  none: it may be at or behind the second sensor
      """)
  })
}

// Here it's the first sensor's sound that's held back, by 12.25 ms.
const delayed_mono_first: [u8] = embed "samples/delayed_mono_first.wav"
const delayed_mono_second: [u8] = embed "samples/delayed_mono_second.wav"

test "a stretch allows for a negative delay, with two mono files" with scenarios {
  with_mono(tolerant_csv(), delayed_mono_first, delayed_mono_second, () => {
    footer = Footer { ..tolerant_footer, seconds: 4, reach_ms: 500, delay: "12.25 ms in the first" }
    expect run_command("pipe.csv first.wav second.wav --delay -12.25")
      == whole_report(0, footer, """
        LEAK at 73.0 m from the first sensor.
        Allowing for the speeds, it's between 71.3 m and 74.5 m.

           Shift  Strength  Clarity  Distance from the first sensor
        14.99 ms     0.621     26.1  73.0 m, which is 13.0 m into segment 2 (PVC); between 71.3 m and 74.5 m
        """)
  })
}

const long_delayed_leak: [u8] = embed "samples/long_delayed_leak.wav"

test "the search and the shortest recording allow for the delay's size" with scenarios {
  with_stereo(mixed_csv(), long_delayed_leak, () => {
    footer = Footer { reach_ms: 1200, delay: "810.00 ms in the first" }
    expect run_command("pipe.csv both.wav --delay -810") == whole_report(0, footer, """
      LEAK at 90.0 m from the first sensor.

          Shift  Strength  Clarity  Distance from the first sensor
      100.00 ms     0.650     33.4  90.0 m, which is 30.0 m into segment 2 (PVC)
      """)
    expect run_command("pipe.csv both.wav --delay 850").stdout.contains("up to 1250 ms")
    for (delay, seconds) in [
      ("850.01", "8.1"),
      ("-903", "8.5"),
      ("1000", "9.2"),
      ("-1000", "9.2"),
    ] {
      expect run_command("pipe.csv both.wav --delay {delay}")
        == refusal("the recordings are too short for this pipe, which needs {seconds} s or more")
    }
  })
}

test "a delay makes neither a leak nor a speed out of crosstalk" with scenarios {
  with_stereo(mixed_csv(), crosstalk, () => {
    expect run_command("pipe.csv both.wav --delay 40") == whole_report(1, delayed_footer, """
      NO LOCATION: the peak has no shift, so it may be electrical interference.
      Check the cables. If it stays, move one sensor and record again.

         Shift  Strength  Clarity  Distance from the first sensor
      40.01 ms     0.153      8.8  none: no shift, so it may be electrical
      """)
    expect reports(
      "pipe.csv both.wav --delay 150 --measure 2",
      1,
      "NO SPEED: the peak has no shift",
    )
  })
}

test "a report with no peak gives the delay too" with scenarios {
  with_scene(Scene(), () => {
    result = run_command("pipe.csv both.wav --delay -0.01 {each("", "--measure 1")}")
    expect result.exit_code == 1
    footer = Footer {
      seconds: 4,
      frequencies: "10 to 2000 Hz",
      reach_ms: 500,
      delay: "0.01 ms in the first",
    }

    expect result.stdout.ends_with(footer.text())
  })
}

// These have 32 s of a low sound from behind the first sensor, on 120 m of iron whose speed is
// 1200 m/s. The recorders' clocks differ by 150 ppm.
const drifting_hydrant_first: [u8] = embed "samples/drifting_hydrant_first.wav"
const drifting_hydrant_second: [u8] = embed "samples/drifting_hydrant_second.wav"

test "with two recorders, a hydrant is no leak, and its speed's percentage holds" with scenarios {
  iron_csv = "material,length_m,speed_m_s\niron,120,1200\n"
  with_mono(iron_csv, drifting_hydrant_first, drifting_hydrant_second, () => {
    write_file("tolerant.csv", "material,length_m,speed_m_s,tolerance_percent\niron,120,1200,5\n")
    expect reports("pipe.csv first.wav second.wav", 1, "NO LOCATION: ")

    headline = run_command("tolerant.csv first.wav second.wav --measure 1").stdout.cut('%').0
    words = headline.words().list()
    expect words[0] == "SPEED:"
      and words[1].to_float() is some(speed)
      and words[words.size - 1].to_float() is some(percent)
      and (1200.0 / speed - 1.0).abs() <= percent / 100.0
  })
}

// This has 16 s of interference with no shift, and of a leak at 68 m, both from 20 to 300 Hz.
const interference_beside_leak: [u8] = embed "samples/interference_beside_leak.wav"

test "interference gets no position, though a leak beside it pulls its peak" with scenarios {
  with_stereo(mixed_csv(), interference_beside_leak, () => {
    result = run_command("pipe.csv both.wav")
    expect result.exit_code == 3 and result.stdout.starts_with("AMBIGUOUS: 2 ")
    expect places_in(result) is [leak, interference]
      and is_near(leak, 68.0, 0.2)
      and interference == "none: no shift, so it may be electrical"
  })
}
