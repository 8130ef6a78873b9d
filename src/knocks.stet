// Limits a knock on the pipe, which would drown the samples around it.
import ./spectrum { median }

// A sample this many times the median size is taken for a knock. For steady noise, that's four
// standard deviations.
const knock_level = 6.0

// It must also be this many times as high as the spikes that come all the time.
const spike_level = 1.5

// Nothing is limited unless some sample is this many times as high as a knock has to be. Steady
// noise isn't, and limiting a loud, narrow leak's highest samples would put clicks in all the other
// bands.
const sure_knock = 1.5

// A sample's size is how far it is from `offset`. One that's larger than `knock_size` is a knock's.
pub type Limiter { offset: F64, highest: F64, knock_size: F64 }

pub fn Limiter.new(samples: [F32], buzz_period: Size) -> Limiter {
  offset = spectrum.offset_of(samples)
  sizes = samples.map(sample => (F64(sample) - offset).abs())
  highest = sizes.max() else panic("there are samples")
  Limiter { offset, highest, knock_size: knock_size_of(sizes, buzz_period) }
}

// A buzz has spikes too, but at least one in every `buzz_period` samples. Limiting those would
// spread it over all frequencies, where it would pass for a leak.
fn knock_size_of(take sizes: List<F64>, buzz_period: Size) -> F64 {
  spikes = sizes.chunks(buzz_period)
    .filter(period => period.size == buzz_period)
    .filter_map(period => period.max())
  max(spike_level * (spikes.min() else 0.0), knock_level * median(sizes))
}

// The size that the samples are limited to, or none if they have no knock.
fn Limiter.limit(self) -> F64? {
  if @highest > sure_knock * @knock_size { @knock_size } else { none }
}

// Takes the offset off a sample, and limits what's left.
pub fn Limiter.apply(self, sample: F32) -> F64 {
  limit = @limit() else @highest
  (F64(sample) - @offset).clamp(-limit, limit)
}

// Returns a limiter that takes no sample up to this size for a knock, or none if this one wouldn't
// change such a sample anyway.
pub fn Limiter.sparing(self, size: F64) -> Limiter? {
  limit = try @limit()
  if limit < size { Limiter { ..self, knock_size: size } } else { none }
}
