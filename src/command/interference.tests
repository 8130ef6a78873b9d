// Runs the command on signals that reach both channels at once.
import server/scenarios { run_command }
import ../main { Footer, mixed_csv, reports, whole_report, with_stereo }

// In the first, each channel picks up 8% of the other. The second has interference and a leak at
// 25 m. The third has only a leak, 20 cm from where sound takes equally long to each sensor.
const crosstalk: [u8] = embed "../samples/crosstalk.wav"
const crosstalk_and_leak: [u8] = embed "../samples/crosstalk_and_leak.wav"
const leak_beside_no_shift: [u8] = embed "../samples/leak_beside_no_shift.wav"

test "crosstalk is no location" with scenarios {
  with_stereo(mixed_csv(), crosstalk, () => {
    expect run_command("pipe.csv both.wav") == whole_report(1, Footer {}, """
      NO LOCATION: the peak has no shift, so it may be electrical interference.
      Check the cables. If it stays, move one sensor and record again.

        Shift  Strength  Clarity  Distance from the first sensor
      0.01 ms     0.153      8.8  none: no shift, so it may be electrical
      """)
  })
}

test "crosstalk competes with a leak, but gets no position" with scenarios {
  with_stereo(mixed_csv(), crosstalk_and_leak, () => {
    expect run_command("pipe.csv both.wav") == whole_report(3, Footer {}, """
      AMBIGUOUS: 2 separate peaks are about equally strong.
      There may be several sources, or echoes. Move a sensor and record again before digging.

           Shift  Strength  Clarity  Distance from the first sensor
      -108.34 ms     0.380     19.1  25.0 m, which is 25.0 m into segment 1 (cast iron)
         0.01 ms     0.388     20.1  none: no shift, so it may be electrical
      """)
  })
}

test "a delay makes neither a leak nor a speed out of crosstalk" with scenarios {
  with_stereo(mixed_csv(), crosstalk, () => {
    footer = Footer { delay: "40.00 ms in the second" }
    expect run_command("pipe.csv both.wav --delay 40") == whole_report(1, footer, """
      NO LOCATION: the peak has no shift, so it may be electrical interference.
      Check the cables. If it stays, move one sensor and record again.

         Shift  Strength  Clarity  Distance from the first sensor
      40.01 ms     0.153      8.8  none: no shift, so it may be electrical
      """)
    expect reports(
      "pipe.csv both.wav --delay 150 --measure 2",
      1,
      "NO SPEED: the peak has no shift",
    )
  })
}

test "a leak with a shift of 1 ms keeps its position" with scenarios {
  with_stereo(mixed_csv(), leak_beside_no_shift, () => {
    expect run_command("pipe.csv both.wav") == whole_report(0, Footer {}, """
      LEAK at 70.2 m from the first sensor.

        Shift  Strength  Clarity  Distance from the first sensor
      1.00 ms     0.653     35.4  70.2 m, which is 10.2 m into segment 2 (PVC)
      """)
  })
}

const interference: [u8] = embed "../samples/interference.wav"

test "interference gives no speed, though the delay puts it at a sensor" with scenarios {
  with_stereo(mixed_csv(), interference, () => {
    footer = Footer { delay: "150.00 ms in the second" }
    expect run_command("pipe.csv both.wav --delay 150 --measure 2") == whole_report(1, footer, """
      NO SPEED: the peak has no shift as recorded, so it may be electrical interference.
      Check the cables. If it stays, move one sensor and record again.

          Shift  Strength  Clarity  Distance from the first sensor
      150.00 ms     0.521     29.1  none: at or behind the second sensor
      """)
  })
}
