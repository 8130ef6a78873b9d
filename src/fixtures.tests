// The pipes, peaks and settings that several files of tests start from.
import ./correlation { Spectra }
import ./peaks { Clarity, Peak, Strength }
import ./pipe { Pipe, Segment, Tolerance }
import ./plan { Filter, Plan }
import ./scene { Scene }

pub const millisecond = 1_000_000

pub const default_filter = Filter { low_hz: 10, high_hz: 3000 }

// Sound takes 50 ms through the iron and 100 ms through the plastic.
pub const iron = Segment { material: "iron", length: 60, speed: 1200 }
pub const plastic = Segment { material: "PVC", length: 40, speed: 400 }

pub fn pipe_of(segments: [Segment]) -> Pipe { Pipe.of(segments) else panic("the pipe is valid") }

// The iron, and then the plastic.
pub fn mixed_pipe(
  iron_tolerance: Tolerance = 0,
  plastic_tolerance: Tolerance = 0,
  plastic_name: Str = "PVC",
) -> Pipe {
  pipe_of([
    Segment { ..iron, tolerance: iron_tolerance },
    Segment { ..plastic, material: plastic_name, tolerance: plastic_tolerance },
  ])
}

pub fn peak(
  shift_ms: Int,
  strength: Strength = 0.5,
  clarity: Clarity = 10.0,
  margin_ms: Int = 0,
) -> Peak {
  Peak {
    shift: shift_ms * millisecond,
    spread: millisecond,
    margin: margin_ms * millisecond,
    strength,
    clarity,
  }
}

// These are planned for the mixed pipe, which sound crosses in 0.15 s.
pub fn spectra_of(made: Scene) -> Spectra {
  Spectra(made.recordings(), Plan(made.first.size, scene.sample_rate, 0.15, default_filter))
}
