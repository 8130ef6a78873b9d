// Runs the command on leaks that are low, narrow or faint.
import server/scenarios { run_command }
import ../main { Footer, is_near, mixed_csv, places_in, whole_report, with_stereo }

// These have 16 s of hiss and of leaks in 100 m of PE, whose sound is mostly from 15 to 40 Hz.
const plastic_one_leak: [u8] = embed "../samples/plastic_one_leak.wav"
const plastic_two_leaks: [u8] = embed "../samples/plastic_two_leaks.wav"
const plastic_csv = "material,length_m,speed_m_s\nPE,100,350\n"

test "a leak in plastic is one leak, with or without --high" with scenarios {
  options = each("", "--high 100")
  with_stereo(plastic_csv, plastic_one_leak, () => {
    result = run_command("pipe.csv both.wav {options}")
    expect result.exit_code == 0 and result.stdout.starts_with("LEAK at ")
    expect places_in(result) is [place] and is_near(place, 30.0, 0.5)
  })
}

test "a leak in plastic is one shift that's too large for a shorter pipe" with scenarios {
  with_stereo("material,length_m,speed_m_s\nPE,20,350\n", plastic_one_leak, () => {
    result = run_command("pipe.csv both.wav")
    expect result.exit_code == 1 and result.stdout.starts_with("NO LOCATION: ")
    expect places_in(result) == ["none: the shift is too large for this pipe"]
  })
}

test "two leaks in plastic are two rows" with scenarios {
  with_stereo(plastic_csv, plastic_two_leaks, () => {
    result = run_command("pipe.csv both.wav")
    expect result.exit_code == 3 and result.stdout.starts_with("AMBIGUOUS: 2 ")
    expect places_in(result) is [a, b] and is_near(a, 30.0, 0.5) and is_near(b, 70.0, 0.5)
  })
}

// These have 32 s of hiss, and a leak at 30 m whose sound is around 850 Hz. The third also has an
// equally loud, wide one at 80 m.
const narrow_leak: [u8] = embed "../samples/narrow_leak.wav"
const less_narrow_leak: [u8] = embed "../samples/less_narrow_leak.wav"
const narrow_and_wide_leaks: [u8] = embed "../samples/narrow_and_wide_leaks.wav"

test "a leak with a narrow range of frequencies is one leak" with scenarios {
  sample = if each(false, true) { less_narrow_leak } else { narrow_leak }
  with_stereo(mixed_csv(), sample, () => {
    result = run_command("pipe.csv both.wav")
    expect result.exit_code == 0 and result.stdout.starts_with("LEAK at ")
    expect places_in(result) is [place] and is_near(place, 30.0, 1.0)
  })
}

test "a narrow leak is listed beside an equally loud, wide one" with scenarios {
  with_stereo(mixed_csv(), narrow_and_wide_leaks, () => {
    result = run_command("pipe.csv both.wav")
    expect result.exit_code == 3 and result.stdout.starts_with("AMBIGUOUS: 2 ")
    expect places_in(result) is [a, b] and is_near(a, 30.0, 1.0) and is_near(b, 80.0, 1.0)
  })
}

const faint_peak: [u8] = embed "../samples/faint_peak.wav"

test "a faint leak comes with a warning, and still exits with 0" with scenarios {
  with_stereo(mixed_csv(), faint_peak, () => {
    expect run_command("pipe.csv both.wav") == whole_report(0, Footer {}, """
      LEAK at 24.9 m from the first sensor.
      The peak is faint, and may be a sound that comes and goes. Record again before digging.

           Shift  Strength  Clarity  Distance from the first sensor
      -108.42 ms     0.115      6.3  24.9 m, which is 24.9 m into segment 1 (cast iron)
      """)
  })
}

const leak_and_faint_rival: [u8] = embed "../samples/leak_and_faint_rival.wav"

test "a peak with a clarity from 3 to 4 makes the result ambiguous" with scenarios {
  with_stereo(mixed_csv(), leak_and_faint_rival, () => {
    expect run_command("pipe.csv both.wav") == whole_report(3, Footer {}, """
      AMBIGUOUS: 2 separate peaks are about equally strong.
      There may be several sources, or echoes. Move a sensor and record again before digging.

           Shift  Strength  Clarity  Distance from the first sensor
      -108.34 ms     0.108      5.5  25.0 m, which is 25.0 m into segment 1 (cast iron)
        49.99 ms     0.076      3.6  none: too close to the noise
      """)
  })
}
