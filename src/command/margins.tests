// Runs the command on peaks that a neighbor or two recorders' clocks have moved.
import server/scenarios { run_command, write_file }
import ../main { is_near, mixed_csv, places_in, reports, with_mono, with_stereo }

// This has 16 s of interference with no shift, and of a leak at 68 m, both from 20 to 300 Hz.
const interference_beside_leak: [u8] = embed "../samples/interference_beside_leak.wav"

test "interference gets no position, though a leak beside it pulls its peak" with scenarios {
  with_stereo(mixed_csv(), interference_beside_leak, () => {
    result = run_command("pipe.csv both.wav")
    expect result.exit_code == 3 and result.stdout.starts_with("AMBIGUOUS: 2 ")
    expect places_in(result) is [leak, interference]
      and is_near(leak, 68.0, 0.2)
      and interference == "none: no shift, so it may be electrical"
  })
}

// These have 32 s of a low sound from behind the first sensor, on 120 m of iron whose speed is
// 1200 m/s. The recorders' clocks differ by 150 ppm.
const drifting_hydrant_first: [u8] = embed "../samples/drifting_hydrant_first.wav"
const drifting_hydrant_second: [u8] = embed "../samples/drifting_hydrant_second.wav"

test "with two recorders, a hydrant is no leak, and its speed's percentage holds" with scenarios {
  iron_csv = "material,length_m,speed_m_s\niron,120,1200\n"
  with_mono(iron_csv, drifting_hydrant_first, drifting_hydrant_second, () => {
    write_file("tolerant.csv", "material,length_m,speed_m_s,tolerance_percent\niron,120,1200,5\n")
    expect reports("pipe.csv first.wav second.wav", 1, "NO LOCATION: ")

    headline = run_command("tolerant.csv first.wav second.wav --measure 1").stdout.cut('%').0
    words = headline.words().list()
    expect words[0] == "SPEED:"
      and words[1].to_float() is some(speed)
      and words[words.size - 1].to_float() is some(percent)
      and (1200.0 / speed - 1.0).abs() <= percent / 100.0
  })
}
