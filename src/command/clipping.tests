// Runs the command on recordings that overloaded the recorder.
import server/scenarios { run_command, write_file }
import ../main { mixed_csv, refusal, reports, with_scene, with_stereo }
import ../scene { Scene }

const refused_as_clipped =
  refusal("the first sensor's recording is clipped, so check its gain and record again")

// Its peak is at 5 ms, and 0.5% of its samples are clipped.
fn clipped_buzz() -> Scene {
  var made = Scene(seconds: 8)
  made.add_buzz(50.0, harmonics: 8, level: 2000.0, drift_hz: 0.05, shift_ms: 5.0)
  made.clip_share(0.005)
  made
}

test "a hum that overloads the recorder is refused, and isn't a leak" with scenarios {
  var made = Scene(seconds: 10, hiss: 0.001)
  made.add_buzz(50.0, harmonics: 1, level: 5.0, drift_hz: 0.05)
  made.clip(1.0, 1.0)
  with_scene(made, () => {
    expect run_command("pipe.csv both.wav") == refused_as_clipped
  })
}

// This is only mains hum, with about 17% of its samples clipped.
const clipped_hum: [u8] = embed "../samples/clipped_hum.wav"

test "a slightly clipped hum is refused" with scenarios {
  with_stereo(mixed_csv(), clipped_hum, () => {
    expect run_command("pipe.csv both.wav") == refused_as_clipped
  })
}

test "a buzz with only 0.5% of its samples clipped is refused, and isn't a leak" with scenarios {
  with_scene(clipped_buzz(), () => {
    expect run_command("pipe.csv both.wav") == refused_as_clipped
  })
}

// Such a hum makes a peak only now and then. The faint leak under this one makes sure of a
// position.
test "a hum that's clipped in only three quarters is refused in place of a position"
    with scenarios {
  var made = Scene(seconds: 8)
  made.add_buzz(50.0, harmonics: 4, level: 2000.0, drift_hz: 0.02, shift_ms: 5.0)
  made.add_leak(-100.0, level: 50.0)
  made.turn_up(start: 2.0, gain: 10.0)
  made.clip_share(0.02)
  _ = made.recordings()  // It gets past the limit of 1%.
  with_scene(made, () => {
    expect run_command("pipe.csv both.wav") == refused_as_clipped
  })
}

test "a partly clipped hum that makes no peak is no location" with scenarios {
  var made = Scene(seconds: 8)
  made.add_buzz(50.0, harmonics: 4, level: 2000.0, drift_hz: 0.02, shift_ms: 5.0)
  made.turn_up(start: 2.0, gain: 10.0)
  made.clip_share(0.3)
  with_scene(made, () => {
    expect reports("pipe.csv both.wav", 1, "NO LOCATION: no steady peak")
  })
}

test "a clipped hum is refused in place of a speed, but not where there's none" with scenarios {
  with_scene(clipped_buzz(), () => {
    // Sound crosses this in the hum's 5 ms, of which the second segment has too little to measure.
    write_file(
      "short.csv",
      "material,length_m,speed_m_s,tolerance_percent\niron,5.9,1200,10\niron,0.1,1200,\n",
    )
    expect reports("short.csv both.wav", 1, "NO LOCATION: allowing for the speeds")
    expect reports("short.csv both.wav --measure 2", 1, "NO SPEED: this segment's")
    expect run_command("short.csv both.wav --measure 1") == refused_as_clipped

    // Here, the table below a NO SPEED would have a position.
    expect run_command("pipe.csv both.wav --measure 1") == refused_as_clipped
  })
}

test "a clipped hum is refused where only the delay would give it a position" with scenarios {
  with_scene(clipped_buzz(), () => {
    write_file("short.csv", "material,length_m,speed_m_s\niron,3,1200\n")
    expect reports("short.csv both.wav", 1, "NO LOCATION: the peak's shift is too large")
    expect run_command("short.csv both.wav --delay -4") == refused_as_clipped
  })
}
