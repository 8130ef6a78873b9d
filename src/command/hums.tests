// Runs the command on recordings with a hum.
import server/scenarios { run_command }
import ../main { Footer, footer_of_32_s, mixed_csv, reports, whole_report, with_stereo }

// These have 32 s of hiss and a hum from 30 m. The first one's pitch wanders by about 0.2 Hz, and
// the second swells and fades by 50% every 2.5 s.
const wandering_hum: [u8] = embed "../samples/wandering_hum.wav"
const throbbing_hum: [u8] = embed "../samples/throbbing_hum.wav"

test "a hum that wanders or throbs is no location" with scenarios {
  sample = if each(false, true) { throbbing_hum } else { wandering_hum }
  with_stereo(mixed_csv(), sample, () => {
    expect reports("pipe.csv both.wav", 1, "NO LOCATION: no steady peak")
  })
}

const leak_under_wandering_hum: [u8] = embed "../samples/leak_under_wandering_hum.wav"

test "a leak is found under a wandering hum" with scenarios {
  pipe_csv = """
    speed_m_s,laid,material,length_m
    1200,1931,cast iron,60
    400,1988,PVC,40
    1250,2004,steel,50

    """
  with_stereo(pipe_csv, leak_under_wandering_hum, () => {
    footer = Footer { ..footer_of_32_s, pipe: "150.0 m in 3 segments", crossing: "190.00 ms" }
    expect run_command("pipe.csv both.wav") == whole_report(0, footer, """
      LEAK at 120.0 m from the first sensor.

          Shift  Strength  Clarity  Distance from the first sensor
      142.00 ms     0.444     44.5  120.0 m, which is 20.0 m into segment 3 (steel)
      """)
  })
}
