// leakfind PIPE RECORDING...
//
// Reads the files, prints the report, and gives the verdict as its exit code.
import cli
import io
import system
import ./pipe { Pipe }
import ./pipe_file
import ./plan { Filter }
import ./recordings { Recordings }
import ./report
import ./survey { Survey }
import ./verdict { Tie }
import ./wav

// Nothing is reported unless every file was intact, and the recordings belong together.
claim before io.write_stdout(_) {
  (io.read never failed)
    and (io.read_text never failed)
    and (pipe_file.parse never failed)
    and (wav.parse never failed)
    and (every wav.parse(file) returned _ { wav.is_intact(file) })
    and (any Recordings.of(sounds) returned _ { recordings.belong_together(sounds) })
    and (survey.run never failed)
}

claim never uses Console except [io.write_stdout, cli.read, cli.report]

// Estimates where a pipe is leaking, from two sensors that were recorded at once.
// Exits with 0 for one location or a speed, 1 for none, 2 for an error, and 3 if it's ambiguous.
data Options {
  pipe: cli.File,              // a CSV file of material, length_m, speed_m_s, [tolerance_percent]
  recordings: List<cli.File>,  // a mono WAV file for each sensor, or one stereo file
  low: Hertz = 10,             // the lowest frequency to listen to
  high: Hertz = 3000,          // the highest frequency to listen to
  tie: Tie = 70,               // give every peak with this percentage of the best one's strength
  measure: SegmentNumber?,     // measure this segment's speed, from a sound behind a sensor
  delay: Delay = 0,            // how late the second sensor's sound is (if negative, the first's)
} where low < high, "--low must be below --high"

Options is cli.Cli {
  pipe as "PIPE",
  recordings as "RECORDING",
  low as "--low HZ",
  high as "--high HZ",
  tie as "--tie PERCENT",
  measure as "--measure N",
  delay as "--delay MS"
}

type Hertz = Int where it >= 1
type SegmentNumber = Int where it >= 1
type Milliseconds = Decimal(2)
type Delay = Milliseconds where -1000 <= it <= 1000, "must be from -1000 to 1000"

const nanoseconds_per_delay_unit = 10_000

const error_code = 2

// Holds the message for the user.
type Failure { message: Text }

fn read_pipe(file: cli.File) -> Pipe {
  text = io.read_text(file.path()) catch e { fail Failure { message: e.unquoted() } }
  pipe_file.parse(text) catch problem {
    fail Failure { message: "{file.text()}: {problem.message()}" }
  }
}

fn read_sound(file: cli.File) -> wav.Sound {
  bytes = io.read(file.path()) catch e { fail Failure { message: e.unquoted() } }
  wav.parse(bytes) catch problem { fail Failure { message: "{file.text()}: {problem.message}" } }
}

fn read_recordings(files: [cli.File]) -> Recordings {
  sounds = files.map(file => read_sound(file))
  Recordings.of(sounds) catch problem { fail Failure { message: problem.message } }
}

// People count segments from 1.
fn index_to_measure(pipe: Pipe, asked: SegmentNumber?) -> Size? {
  number = try asked
  if number > pipe.segments.size {
    segments = pipe.segments.size.with_noun("segment", "segments")
    fail Failure { message: "--measure {number}: the pipe has only {segments}" }
  }

  number - 1
}

fn exit_code(found: Survey) -> u8 {
  if found.measurement is some(measurement) {
    return if measurement is :speed(_, _) { 0 } else { 1 }
  }

  match found.verdict {
    :single(finding) if finding.place is :in_pipe(_) => 0
    :single(_) | :no_clear_peak => 1
    :ambiguous(_) => 3
  }
}

// Whether a script that reads only the exit code learns what a person does from the report.
spec fn code_matches(code: Int, printed: [u8]) -> Bool {
  (code == 0 and printed.starts_with("LEAK at "))
    or (code == 1 and printed.starts_with("NO LOCATION: "))
    or (code == 0 and printed.starts_with("SPEED: "))
    or (code == 1 and printed.starts_with("NO SPEED: "))
    or (code == 3 and printed.starts_with("AMBIGUOUS: "))
}

proof fn code_matches_report(pipe: Pipe, found: Survey, printed: [u8]) {
  require match found.measurement {
    some(measurement) => report.announces_speed(printed, pipe, measurement)
    none => report.announces(printed, pipe, found.verdict)
  }

  claim code_matches(exit_code(found), printed)
}

fn run(options: Options) -> u8 {
  // All that's printed is the report on the survey of the pipe and the recordings that were read.
  claim if succeeds {
    any survey.run(pipe, recordings, filter, tie, measured, delay) returned found {
      (any read_pipe(_) returned given { given == pipe })
        and (any read_recordings(_) returned given { identical(given, recordings) })
        and (filter.low_hz, filter.high_hz, tie) == (options.low, options.high, options.tie)
        and measured == options.measure.map(number => number - 1)
        and 100 * delay == 1_000_000 * options.delay.units
        and verdict.is_valid(pipe, found.verdict)
        and io.printed() == report.text(pipe, found).bytes
    }
  }

  claim if succeeds {
    io.printed() is some(printed) and code_matches(result, printed)
  }

  pipe = read_pipe(options.pipe)
  measured = index_to_measure(pipe, options.measure)
  recordings = read_recordings(options.recordings)
  filter = Filter { low_hz: options.low, high_hz: options.high }
  delay = options.delay.units * nanoseconds_per_delay_unit
  found = survey.run(pipe, recordings, filter, options.tie, measured, delay) catch problem {
    match problem {
      plan.Problem(unfit) => fail Failure { message: unfit.message() }
      recordings.Problem(clipped) => fail Failure { message: clipped.message }
    }
  }

  text = report.text(pipe, found)
  proof code_matches_report(pipe, found, text.bytes)
  io.write_stdout(text) catch e {
    fail Failure { message: "the report is incomplete: {e.unquoted()}" }
  }

  exit_code(found)
}

fn main() -> u8 {
  claim every run returned code { result == code }
  claim (run returned _) or result == 2
  claim after run(_) failed _ { io.report called }

  options = cli.read<Options>("leakfind") catch e { return cli.report(e) }
  run(options) catch failure {
    io.report(error_code, "leakfind: {system.unquoted_line(failure.message)}")
  }
}
