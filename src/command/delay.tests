// Runs the command on recordings that a radio link has held back.
import server/scenarios { run_command }
import ../main {
  Footer, footer_of_32_s, mixed_csv, refusal, reports, tolerant_csv, tolerant_footer, whole_report,
  with_mono, with_scene, with_stereo,
}
import ../scene { Scene }

const delayed_footer = Footer { delay: "40.00 ms in the second" }

// In these four, a link holds the second sensor's sound back by 40 ms.
const delayed_leak: [u8] = embed "../samples/delayed_leak.wav"
const delayed_pump: [u8] = embed "../samples/delayed_pump.wav"
const delayed_two_sources: [u8] = embed "../samples/delayed_two_sources.wav"
const delayed_hydrant: [u8] = embed "../samples/delayed_hydrant.wav"

test "--delay moves a leak from 6 m back to 30 m" with scenarios {
  with_stereo(mixed_csv(), delayed_leak, () => {
    expect reports("pipe.csv both.wav", 0, "LEAK at 6.0 m from")
    expect run_command("pipe.csv both.wav --delay 40") == whole_report(0, delayed_footer, """
      LEAK at 30.0 m from the first sensor.

           Shift  Strength  Clarity  Distance from the first sensor
      -100.00 ms     0.657     38.1  30.0 m, which is 30.0 m into segment 1 (cast iron)
      """)
  })
}

test "a delay of 0 is the same as none" with scenarios {
  with_stereo(mixed_csv(), delayed_leak, () => {
    zero = each("0", "-0.00")
    expect run_command("pipe.csv both.wav --delay {zero}") == run_command("pipe.csv both.wav")
  })
}

test "a pump behind a sensor is no location once the delay is added" with scenarios {
  with_stereo(mixed_csv(), delayed_pump, () => {
    expect run_command("pipe.csv both.wav --delay 40") == whole_report(1, delayed_footer, """
      NO LOCATION: the sound comes from the second sensor's position, or from behind it.
      Move that sensor farther out and record again.

          Shift  Strength  Clarity  Distance from the first sensor
      150.01 ms     0.677     38.3  none: at or behind the second sensor
      """)
  })
}

test "every row of an ambiguous report allows for the delay" with scenarios {
  with_stereo(mixed_csv(), delayed_two_sources, () => {
    expect run_command("pipe.csv both.wav --delay 40") == whole_report(3, delayed_footer, """
      AMBIGUOUS: 2 separate peaks are about equally strong.
      There may be several sources, or echoes. Move a sensor and record again before digging.

           Shift  Strength  Clarity  Distance from the first sensor
      -130.00 ms     0.391     20.7  12.0 m, which is 12.0 m into segment 1 (cast iron)
       174.99 ms     0.403     21.3  none: the shift is too large for this pipe
      """)
  })
}

test "a speed allows for the delay" with scenarios {
  with_stereo(tolerant_csv(), delayed_hydrant, () => {
    footer = Footer { ..tolerant_footer, delay: delayed_footer.delay }
    expect run_command("pipe.csv both.wav --delay 40 --measure 2") == whole_report(0, footer, """
      SPEED: 440 m/s in segment 2 (PVC), give or take 3.0%.
      This assumes a sound from behind the second sensor. Check that the peak goes when the hydrant is shut.

          Shift  Strength  Clarity  Distance from the first sensor
      140.91 ms     0.664     35.5  none: it may be at or behind the second sensor
      """)
  })
}

// Here it's the first sensor's sound that's held back, by 12.25 ms.
const delayed_mono_first: [u8] = embed "../samples/delayed_mono_first.wav"
const delayed_mono_second: [u8] = embed "../samples/delayed_mono_second.wav"

test "a stretch allows for a negative delay, with two mono files" with scenarios {
  with_mono(tolerant_csv(), delayed_mono_first, delayed_mono_second, () => {
    footer = Footer { ..tolerant_footer, seconds: 4, reach_ms: 500, delay: "12.25 ms in the first" }
    expect run_command("pipe.csv first.wav second.wav --delay -12.25")
      == whole_report(0, footer, """
        LEAK at 73.0 m from the first sensor.
        Allowing for the speeds, it's between 71.3 m and 74.5 m.

           Shift  Strength  Clarity  Distance from the first sensor
        14.99 ms     0.621     26.1  73.0 m, which is 13.0 m into segment 2 (PVC); between 71.3 m and 74.5 m
        """)
  })
}

const long_delayed_leak: [u8] = embed "../samples/long_delayed_leak.wav"

test "the search and the shortest recording allow for the delay's size" with scenarios {
  with_stereo(mixed_csv(), long_delayed_leak, () => {
    footer = Footer { reach_ms: 1200, delay: "810.00 ms in the first" }
    expect run_command("pipe.csv both.wav --delay -810") == whole_report(0, footer, """
      LEAK at 90.0 m from the first sensor.

          Shift  Strength  Clarity  Distance from the first sensor
      100.00 ms     0.650     33.4  90.0 m, which is 30.0 m into segment 2 (PVC)
      """)
    expect run_command("pipe.csv both.wav --delay 850").stdout.contains("up to 1250 ms")
    for (delay, seconds) in [
      ("850.01", "8.1"),
      ("-903", "8.5"),
      ("1000", "9.2"),
      ("-1000", "9.2"),
    ] {
      expect run_command("pipe.csv both.wav --delay {delay}")
        == refusal("the recordings are too short for this pipe, which needs {seconds} s or more")
    }
  })
}

test "a report with no peak gives the delay too" with scenarios {
  with_scene(Scene(), () => {
    result = run_command("pipe.csv both.wav --delay -0.01 {each("", "--measure 1")}")
    expect result.exit_code == 1
    footer = Footer {
      seconds: 4,
      frequencies: "10 to 2000 Hz",
      reach_ms: 500,
      delay: "0.01 ms in the first",
    }

    expect result.stdout.ends_with(footer.text())
  })
}

// These have a leak and a truck. The recorders' clocks differ, and the second one is on a link.
const truck_drift_and_link_first: [u8] = embed "../samples/truck_drift_and_link_first.wav"
const truck_drift_and_link_second: [u8] = embed "../samples/truck_drift_and_link_second.wav"

test "a leak is found through a truck, two clocks and a link at once" with scenarios {
  with_mono(tolerant_csv(), truck_drift_and_link_first, truck_drift_and_link_second, () => {
    footer = Footer {
      ..footer_of_32_s,
      crossing: tolerant_footer.crossing,
      delay: delayed_footer.delay,
    }

    expect run_command("pipe.csv first.wav second.wav --delay 40") == whole_report(0, footer, """
      LEAK at 25.1 m from the first sensor.
      Allowing for the speeds, it's between 15.9 m and 36.8 m.

           Shift  Strength  Clarity  Distance from the first sensor
      -108.08 ms     0.463     39.7  25.1 m, which is 25.1 m into segment 1 (cast iron); between 15.9 m and 36.8 m
      """)
  })
}
