// Runs the real main on a simulated machine. The tests here are of its files and options. Those in
// command/ have a file for each other subject, and share these helpers.
import server/scenarios { CommandResult, run_command, write_file }
import ./scene { Scene }
import ./wav_builder { float_wav }

// 60 m of iron and 40 m of PVC, which sound crosses in 150 ms. A shift of -100 ms is at 30 m, and
// one of 10 ms is at 72 m.
pub fn mixed_csv(material: Str = "cast iron", tolerances: (Str, Str)? = none) -> Text {
  var heading = "material,length_m,speed_m_s", iron = "{material},60,1200", plastic = "PVC,40,400"
  if tolerances is some(cells) {
    heading += ",tolerance_percent"
    iron += ",{cells.0}"
    plastic += ",{cells.1}"
  }

  "{heading}\n{iron}\n{plastic}\n"
}

pub fn tolerant_csv(iron: Str = "5", plastic: Str = "15") -> Text {
  mixed_csv(tolerances: (iron, plastic))
}

// Runs `commands` on a machine that has pipe.csv and these recordings.
fn with_files(pipe_csv: Str, wavs: [(Str, [u8])], commands: fn()) {
  scenarios.run(main, autostart: false, files: [("pipe.csv", pipe_csv)], () => {
    for (name, bytes) in wavs { write_file(name, bytes) }
    commands()
  })
}

// The machine has the mixed pipe, and the scene both as two mono files and as a stereo one.
pub fn with_scene(made: Scene, commands: fn()) {
  channels = made.channels()
  first = float_wav(channels[..1], scene.sample_rate)
  second = float_wav(channels[1..], scene.sample_rate)
  both = float_wav(channels, scene.sample_rate)
  with_files(mixed_csv("iron"), [("a.wav", first), ("b.wav", second), ("both.wav", both)], commands)
}

// These two are for the owner's recordings, which are in samples/.
pub fn with_stereo(pipe_csv: Str, both: [u8], commands: fn()) {
  with_files(pipe_csv, [("both.wav", both)], commands)
}

pub fn with_mono(pipe_csv: Str, first: [u8], second: [u8], commands: fn()) {
  with_files(pipe_csv, [("first.wav", first), ("second.wav", second)], commands)
}

// What a report's last lines say. The defaults are for 8 s of the owner's, on the mixed pipe.
pub data Footer {
  pipe: Text = "100.0 m in 2 segments",
  crossing: Text = "150.00 ms",
  seconds: Int = 8,
  frequencies: Text = "10 to 2048 Hz",
  reach_ms: Int = 1000,
  delay: Text? = none,
}

pub const footer_of_32_s = Footer { seconds: 32, frequencies: "10 to 1024 Hz", reach_ms: 2000 }

// This is for the default tolerances of `tolerant_csv`.
pub const tolerant_footer = Footer { crossing: "150.00 ms (134.58 to 170.28 ms)" }

pub fn Footer.text(self) -> Text {
  delay_line = if @delay is some(delay) {
    "Delay: allowed for {delay} sensor's sound.\n"
  } else {
    ""
  }

  """
    Pipe: {@pipe}, which sound crosses in {@crossing}.
    Searched: {@seconds}.0 s of sound, {@frequencies}, shifts up to {@reach_ms} ms either way.
    {delay_line}
    """
}

// What a run gives if its report has these lines above the footer.
pub fn whole_report(exit_code: Int, footer: Footer, lines: Str) -> CommandResult {
  CommandResult { exit_code, stdout: "{lines}\n\n{footer.text()}" }
}

pub fn reports(arguments: Str, code: Int, headline: Str) -> Bool {
  result = run_command(arguments)
  result.exit_code == code and result.stdout.starts_with(headline) and result.stderr.is_empty()
}

pub fn refusal(message: Str) -> CommandResult {
  CommandResult { exit_code: 2, stderr: "leakfind: {message}\n" }
}

// The last column of each row of a report's table.
pub fn places_in(result: CommandResult) -> List<Text> {
  rows = result.stdout.lines().filter(line => line.contains(" ms  "))
  rows.map(row => row.words().list()[4..].join(" "))
}

pub fn is_near(place: Str, meters: F64, tolerance: F64) -> Bool {
  place.cut(' ').0.to_float() is some(distance) and distance.is_near(meters, tolerance)
}

test "a leak is located from two mono files or one stereo file" with scenarios {
  var made = Scene()
  made.add_leak(-100.0)
  with_scene(made, () => {
    expect reports("pipe.csv a.wav b.wav", 0, "LEAK at 30.0 m from")
    expect run_command("pipe.csv both.wav") == run_command("pipe.csv a.wav b.wav")
    expect reports("pipe.csv b.wav a.wav", 0, "LEAK at 90.0 m from")
  })
}

test "--tie sets how close a second peak has to be" with scenarios {
  var made = Scene()
  made.add_leak(-100.0)
  made.add_leak(10.0, level: 0.75)
  with_scene(made, () => {
    expect reports("pipe.csv both.wav", 0, "LEAK at 30.0 m from")
    result = run_command("pipe.csv both.wav --tie 40")
    expect result.exit_code == 3 and result.stdout.starts_with("AMBIGUOUS: 2 ")
    expect result.stdout.contains("  30.0 m, ") and result.stdout.contains("  72.0 m, ")
  })
}

test "--low and --high choose which sound is heard" with scenarios {
  var made = Scene()
  made.add_leak(200.0, low_hz: 100.0, high_hz: 700.0)
  made.add_leak(10.0, low_hz: 900.0, high_hz: 1500.0)
  with_scene(made, () => {
    expect reports("pipe.csv both.wav --high 800", 1, "NO LOCATION: the peak's shift is too large")
    expect reports("pipe.csv both.wav --low 800", 0, "LEAK at 72.0 m from")
    expect reports("pipe.csv both.wav --low 1600", 1, "NO LOCATION: no steady peak")
  })
}

test "bad input is refused with a reason, and no report" with scenarios {
  with_scene(Scene(seconds: 1), () => {
    write_file("bad.csv", "material,length_m,speed_m_s\niron,60,0\n")
    expect run_command("bad.csv both.wav")
      == refusal("bad.csv: speed_m_s: must be from 1 to 100000, on line 2")
    expect run_command("pipe.csv a.wav c.wav") == refusal("c.wav: no such file or folder")
    expect run_command("pipe.csv pipe.csv") == refusal("pipe.csv: it isn't a WAV file")
    expect run_command("pipe.csv a.wav")
      == refusal("give two mono recordings, or one stereo recording")
    expect run_command("pipe.csv a.wav a.wav")
      == refusal("the recordings are identical, so they aren't from two sensors")
    expect run_command("pipe.csv both.wav")
      == refusal("the recordings are too short for this pipe, which needs 1.2 s or more")
  })
}

test "one recording given twice is refused, even if it's quieter or inverted" with scenarios {
  var made = Scene()
  gain = each(0.5, -1.0)
  made.second = made.first.map(sample => gain * sample)
  with_scene(made, () => {
    expect run_command("pipe.csv a.wav b.wav")
      == refusal("one recording is a copy of the other, so they aren't from two sensors")
  })
}

const original: [u8] = embed "samples/original.wav"
const inverted_copy: [u8] = embed "samples/inverted_copy.wav"

test "an inverted copy is refused, though it's in 8 bits" with scenarios {
  with_mono(mixed_csv(), original, inverted_copy, () => {
    expect run_command("pipe.csv first.wav second.wav")
      == refusal("one recording is a copy of the other, so they aren't from two sensors")
  })
}

test "frequencies that the recordings can't support are refused" with scenarios {
  with_scene(Scene(seconds: 2), () => {
    expect run_command("pipe.csv both.wav --low 2000")
      == refusal("the sample rate is too low to hold any of the frequencies asked for")
    expect run_command("pipe.csv both.wav --low 100 --high 110")
      == refusal("the recordings are too short for such a narrow range of frequencies")
  })
}

test "bad options are refused" with scenarios {
  option = each(
    "--low 0",
    "--low 3000",
    "--high 5",
    "--tie 0",
    "--tie 101",
    "--measure 0",
    "--measure -1",
    "--measure 1.5",
    "--measure 3",
    "--delay 40.125",
    "--delay 1000.01",
    "--delay -1000.01",
    "--delay 40ms",
    "--delay nan",
    "--delay 99999999999999999999",
    "--delay",
  )
  with_scene(Scene(seconds: 2), () => {
    result = run_command("pipe.csv both.wav {option}")
    expect result.exit_code == 2 and result.stdout.is_empty()
    expect result.stderr.contains(option.cut(' ').0)
  })
}
