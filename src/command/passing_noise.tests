// Runs the command on recordings with a noise that passes, such as a truck.
import server/scenarios { run_command }
import ../main { Footer, footer_of_32_s, is_near, mixed_csv, places_in, whole_report, with_stereo }

// These have 32 s of hiss, and a noise of 5 s that's about 20 times as loud. In the first, there's
// a leak at 25 m and one sensor hears the noise. In the second, both do.
const truck_and_leak: [u8] = embed "../samples/truck_and_leak.wav"
const truck_alone: [u8] = embed "../samples/truck_alone.wav"

test "a passing truck doesn't hide a leak" with scenarios {
  with_stereo(mixed_csv(), truck_and_leak, () => {
    result = run_command("pipe.csv both.wav")
    expect result.exit_code == 0 and result.stdout.starts_with("LEAK at ")
    expect places_in(result) is [place] and is_near(place, 25.0, 0.2)
  })
}

test "a passing truck is no location" with scenarios {
  with_stereo(mixed_csv(), truck_alone, () => {
    expect run_command("pipe.csv both.wav") == whole_report(1, footer_of_32_s, """
      NO LOCATION: no steady peak stands out from the noise.
      Record for longer, check that both sensors touch the pipe, or try other frequencies.
      """)
  })
}

// This has a truck, leaks at 25 m and 80 m, and a higher sound at 50 m.
const truck_and_leaks: [u8] = embed "../samples/truck_and_leaks.wav"

test "--tie holds when a truck is cut out" with scenarios {
  with_stereo(mixed_csv(), truck_and_leaks, () => {
    expect run_command("pipe.csv both.wav --tie 40") == whole_report(3, footer_of_32_s, """
      AMBIGUOUS: 2 separate peaks are about equally strong.
      There may be several sources, or echoes. Move a sensor and record again before digging.

           Shift  Strength  Clarity  Distance from the first sensor
      -108.35 ms     0.447     32.0  25.0 m, which is 25.0 m into segment 1 (cast iron)
        50.03 ms     0.255     17.8  80.0 m, which is 20.0 m into segment 2 (PVC)
      """)
  })
}

test "--low holds when a truck is cut out" with scenarios {
  with_stereo(mixed_csv(), truck_and_leaks, () => {
    footer = Footer { ..footer_of_32_s, frequencies: "500 to 1024 Hz" }
    expect run_command("pipe.csv both.wav --low 500") == whole_report(0, footer, """
      LEAK at 50.0 m from the first sensor.

          Shift  Strength  Clarity  Distance from the first sensor
      -66.62 ms     0.273     16.9  50.0 m, which is 50.0 m into segment 1 (cast iron)
      """)
  })
}

const short_passing_noise: [u8] = embed "../samples/short_passing_noise.wav"

test "a passing noise in a short recording is no location" with scenarios {
  with_stereo(mixed_csv(), short_passing_noise, () => {
    expect run_command("pipe.csv both.wav") == whole_report(1, Footer {}, """
      NO LOCATION: no steady peak stands out from the noise.
      Record for longer, check that both sensors touch the pipe, or try other frequencies.
      """)
  })
}
