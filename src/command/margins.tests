// Runs the command on peaks that a neighbor or two recorders' clocks have moved.
import server/scenarios { run_command, write_file }
import ../main {
  Footer, footer_of_32_s, is_near, mixed_csv, places_in, reports, whole_report, with_mono,
  with_stereo,
}

// This has 16 s of interference with no shift, and of a leak at 68 m, both from 20 to 300 Hz.
const interference_beside_leak: [u8] = embed "../samples/interference_beside_leak.wav"

test "interference gets no position, though a leak beside it pulls its peak" with scenarios {
  with_stereo(mixed_csv(), interference_beside_leak, () => {
    result = run_command("pipe.csv both.wav")
    expect result.exit_code == 3 and result.stdout.starts_with("AMBIGUOUS: 2 ")
    expect places_in(result) is [leak, interference]
      and is_near(leak, 68.0, 0.2)
      and interference == "none: no shift, so it may be electrical"
  })
}

// These have 32 s of a low sound from behind the first sensor, on 120 m of iron whose speed is
// 1200 m/s. The recorders' clocks differ by 150 ppm.
const drifting_hydrant_first: [u8] = embed "../samples/drifting_hydrant_first.wav"
const drifting_hydrant_second: [u8] = embed "../samples/drifting_hydrant_second.wav"

test "with two recorders, a hydrant is no leak, and its speed's percentage holds" with scenarios {
  iron_csv = "material,length_m,speed_m_s\niron,120,1200\n"
  with_mono(iron_csv, drifting_hydrant_first, drifting_hydrant_second, () => {
    write_file("tolerant.csv", "material,length_m,speed_m_s,tolerance_percent\niron,120,1200,5\n")
    expect reports("pipe.csv first.wav second.wav", 1, "NO LOCATION: ")

    headline = run_command("tolerant.csv first.wav second.wav --measure 1").stdout.cut('%').0
    words = headline.words().list()
    expect words[0] == "SPEED:"
      and words[1].to_float() is some(speed)
      and words[words.size - 1].to_float() is some(percent)
      and (1200.0 / speed - 1.0).abs() <= percent / 100.0
  })
}

// The tolerance is too small to matter, so each stretch shows just the margin of error.
const exact_iron_csv = "material,length_m,speed_m_s,tolerance_percent\niron,120,1200,0.001\n"

const exact_iron_footer = Footer {
  pipe: "120.0 m in 1 segment",
  crossing: "100.00 ms (100.00 to 100.00 ms)",
}

// These are the same low leak, as one file and as two.
const low_leak: [u8] = embed "../samples/low_leak.wav"
const low_leak_first: [u8] = embed "../samples/low_leak_first.wav"
const low_leak_second: [u8] = embed "../samples/low_leak_second.wav"

const low_leak_footer = Footer {
  ..footer_of_32_s,
  pipe: exact_iron_footer.pipe,
  crossing: exact_iron_footer.crossing,
}

test "a low leak's stretch assumes one clock in a stereo file" with scenarios {
  with_stereo(exact_iron_csv, low_leak, () => {
    expect run_command("pipe.csv both.wav") == whole_report(0, low_leak_footer, """
      LEAK at 30.1 m from the first sensor.
      Allowing for the speeds, it's between 29.0 m and 31.3 m.

          Shift  Strength  Clarity  Distance from the first sensor
      -49.77 ms     0.890     15.8  30.1 m, which is 30.1 m into segment 1 (iron); between 29.0 m and 31.3 m
      """)
  })
}

test "a low leak's stretch allows for two clocks in two files" with scenarios {
  with_mono(exact_iron_csv, low_leak_first, low_leak_second, () => {
    expect run_command("pipe.csv first.wav second.wav") == whole_report(0, low_leak_footer, """
      LEAK at 30.1 m from the first sensor.
      Allowing for the speeds, it's between 27.4 m and 32.9 m.

          Shift  Strength  Clarity  Distance from the first sensor
      -49.77 ms     0.890     15.8  30.1 m, which is 30.1 m into segment 1 (iron); between 27.4 m and 32.9 m
      """)
  })
}

const close_leaks: [u8] = embed "../samples/close_leaks.wav"

test "two close leaks' stretches allow for each other" with scenarios {
  with_stereo(exact_iron_csv, close_leaks, () => {
    expect run_command("pipe.csv both.wav") == whole_report(3, exact_iron_footer, """
      AMBIGUOUS: 2 separate peaks are about equally strong.
      There may be several sources, or echoes. Move a sensor and record again before digging.

          Shift  Strength  Clarity  Distance from the first sensor
      -66.76 ms     0.484     11.0  19.9 m, which is 19.9 m into segment 1 (iron); between 19.3 m and 20.6 m
      -53.26 ms     0.486     10.4  28.0 m, which is 28.0 m into segment 1 (iron); between 27.5 m and 28.6 m
      """)
  })
}
