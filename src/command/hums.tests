// Runs the command on recordings with a hum.
import server/scenarios
import ../main { mixed_csv, reports, with_stereo }

// These have 32 s of hiss and a hum from 30 m. The first one's pitch wanders by about 0.2 Hz, and
// the second swells and fades by 50% every 2.5 s.
const wandering_hum: [u8] = embed "../samples/wandering_hum.wav"
const throbbing_hum: [u8] = embed "../samples/throbbing_hum.wav"

test "a hum that wanders or throbs is no location" with scenarios {
  sample = if each(false, true) { throbbing_hum } else { wandering_hum }
  with_stereo(mixed_csv(), sample, () => {
    expect reports("pipe.csv both.wav", 1, "NO LOCATION: no steady peak")
  })
}
