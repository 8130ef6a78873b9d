// Runs the command on pipes whose speeds have tolerances, or are to be measured.
import server/scenarios { run_command, write_file }
import ../main {
  Footer, refusal, reports, tolerant_csv, tolerant_footer, whole_report, with_scene, with_stereo,
}
import ../scene { Scene }

// The leak is at 10 m, and the PVC's true speed is 440 m/s.
const leak_with_faster_pvc: [u8] = embed "../samples/leak_with_faster_pvc.wav"

// The hydrant is behind the first sensor, and the PVC's true speed is 440 m/s.
const hydrant_with_faster_pvc: [u8] = embed "../samples/hydrant_with_faster_pvc.wav"

test "a tolerance over 50 is refused" with scenarios {
  with_stereo(tolerant_csv(plastic: "50.001"), leak_with_faster_pvc, () => {
    expect run_command("pipe.csv both.wav")
      == refusal("pipe.csv: tolerance_percent: must be from 0 to 50, on line 3")
  })
}

test "a misspelled tolerance column is refused, and doesn't make a hydrant a leak" with scenarios {
  misspelled = tolerant_csv().replace("tolerance", "Tolerance")
  with_stereo(misspelled, hydrant_with_faster_pvc, () => {
    expect run_command("pipe.csv both.wav")
      == refusal("pipe.csv: the heading \"Tolerance_percent\" should be \"tolerance_percent\"")
  })
}

test "with no tolerance above 0, the report is as if there were no such column" with scenarios {
  with_stereo(tolerant_csv("0", ""), leak_with_faster_pvc, () => {
    expect run_command("pipe.csv both.wav") == whole_report(0, Footer {}, """
      LEAK at 15.5 m from the first sensor.

           Shift  Strength  Clarity  Distance from the first sensor
      -124.24 ms     0.742     27.3  15.5 m, which is 15.5 m into segment 1 (cast iron)
      """)
  })
}

test "the search and the shortest recording go by the longest crossing time" with scenarios {
  with_scene(Scene(seconds: 2), () => {
    write_file("fits.csv", tolerant_csv("", "50"))
    footer = Footer {
      crossing: "150.00 ms (116.67 to 250.00 ms)",
      seconds: 2,
      frequencies: "10 to 2000 Hz",
      reach_ms: 313,
    }

    expect run_command("fits.csv both.wav").stdout.ends_with(footer.text())

    write_file("slower.csv", tolerant_csv("0.001", "50"))
    expect run_command("slower.csv both.wav")
      == refusal("the recordings are too short for this pipe, which needs 2.1 s or more")
  })
}

test "a leak's stretch has its true place, though a speed is 10% off" with scenarios {
  with_stereo(tolerant_csv(), leak_with_faster_pvc, () => {
    expect run_command("pipe.csv both.wav") == whole_report(0, tolerant_footer, """
      LEAK at 15.5 m from the first sensor.
      Allowing for the speeds, it's between 6.4 m and 26.3 m.

           Shift  Strength  Clarity  Distance from the first sensor
      -124.24 ms     0.742     27.3  15.5 m, which is 15.5 m into segment 1 (cast iron); between 6.4 m and 26.3 m
      """)
  })
}

const faint_leak_in_pvc: [u8] = embed "../samples/faint_leak_in_pvc.wav"

test "a faint leak's stretch comes after its warning" with scenarios {
  with_stereo(tolerant_csv("2.5", "10"), faint_leak_in_pvc, () => {
    footer = Footer { crossing: "150.00 ms (139.69 to 162.39 ms)" }
    expect run_command("pipe.csv both.wav") == whole_report(0, footer, """
      LEAK at 89.9 m from the first sensor.
      The peak is faint, and may be a sound that comes and goes. Record again before digging.
      Allowing for the speeds, it's between 88.3 m and 91.6 m.

         Shift  Strength  Clarity  Distance from the first sensor
      99.60 ms     0.461      6.7  89.9 m, which is 29.9 m into segment 2 (PVC); between 88.3 m and 91.6 m
      """)
  })
}

const four_sources: [u8] = embed "../samples/four_sources.wav"

test "rows whose stretches overlap stay separate" with scenarios {
  with_stereo(tolerant_csv(iron: ""), four_sources, () => {
    footer = Footer { crossing: "150.00 ms (136.96 to 167.65 ms)" }
    expect run_command("pipe.csv both.wav") == whole_report(3, footer, """
      AMBIGUOUS: 4 separate peaks are about equally strong.
      There may be several sources, or echoes. Move a sensor and record again before digging.

           Shift  Strength  Clarity  Distance from the first sensor
      -175.02 ms     0.218     10.7  none: the shift is too large for this pipe
      -108.34 ms     0.216     10.6  25.0 m, which is 25.0 m into segment 1 (cast iron); between 17.1 m and 35.7 m
      -100.02 ms     0.220     10.6  30.0 m, which is 30.0 m into segment 1 (cast iron); between 22.1 m and 40.7 m
       164.99 ms     0.220     11.0  none: it may be at or behind the second sensor
      """)
  })
}

// The pump is behind the second sensor, and the true speeds are 3% above the given ones.
const pump_with_faster_pipe: [u8] = embed "../samples/pump_with_faster_pipe.wav"

test "a pump behind a sensor is no location, though the speeds are off" with scenarios {
  with_stereo(tolerant_csv(), pump_with_faster_pipe, () => {
    expect run_command("pipe.csv both.wav") == whole_report(1, tolerant_footer, """
      NO LOCATION: allowing for the speeds, the sound may come from behind the second sensor.
      Move that sensor farther out and record again, or measure the speeds.

          Shift  Strength  Clarity  Distance from the first sensor
      145.64 ms     0.586     32.1  none: it may be at or behind the second sensor
      """)
  })
}

test "a hydrant gives the speed in the PVC, but the iron's is too uncertain" with scenarios {
  rows = """
         Shift  Strength  Clarity  Distance from the first sensor
    -140.93 ms     0.748     25.5  none: it may be at or behind the first sensor
    """
  with_stereo(tolerant_csv(), hydrant_with_faster_pvc, () => {
    speed = """
      SPEED: 440 m/s in segment 2 (PVC), give or take 3.1%.
      This assumes a sound from behind the first sensor. Check that the peak goes when the hydrant is shut.
      """
    expect run_command("pipe.csv both.wav --measure 2")
      == whole_report(0, tolerant_footer, "{speed}\n\n{rows}")

    no_speed = """
      NO SPEED: this segment's speed would be too uncertain.
      Put the sensors at its two ends, and record again.
      """
    expect run_command("pipe.csv both.wav --measure 1")
      == whole_report(1, tolerant_footer, "{no_speed}\n\n{rows}")
  })
}

test "a speed can be measured with no tolerances" with scenarios {
  var made = Scene()
  (shift_ms, sensor) = each((-149.0, "first"), (149.0, "second"))
  made.add_leak(shift_ms)
  with_scene(made, () => {
    speed = """
      SPEED: 404 m/s in segment 2 (PVC), give or take 0.1%.
      This assumes a sound from behind the {sensor} sensor. Check that the peak goes when the hydrant is shut.
      """
    expect reports("pipe.csv both.wav --measure 2", 0, "{speed}\n\n")
  })
}

test "a leak gives no speed" with scenarios {
  with_stereo(tolerant_csv(), leak_with_faster_pvc, () => {
    expect run_command("pipe.csv both.wav --measure 2") == whole_report(1, tolerant_footer, """
      NO SPEED: no clear sound seems to come from behind a sensor.
      Make a steady noise behind one and record again, or widen the tolerances.

           Shift  Strength  Clarity  Distance from the first sensor
      -124.24 ms     0.742     27.3  15.5 m, which is 15.5 m into segment 1 (cast iron); between 6.4 m and 26.3 m
      """)
  })
}

test "an ambiguous report is the same with --measure, if the pipe has that segment" with scenarios {
  with_stereo(tolerant_csv(), four_sources, () => {
    result = run_command("pipe.csv both.wav --measure 2")
    expect result.exit_code == 3 and result == run_command("pipe.csv both.wav")
    expect run_command("pipe.csv both.wav --measure 3")
      == refusal("--measure 3: the pipe has only 2 segments")
  })
}
