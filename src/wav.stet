// Reads uncompressed WAV files.
import cursor

pub type SampleRate = Int where 1 <= it < 1 << 32

// Each channel has the same number of samples. Full scale is from -1 to 1.
pub data Sound { sample_rate: SampleRate, channels: List<List<F32>> }

pub table Problem | message: Str {
  not_wav         | "it isn't a WAV file"
  cut_short       | "the file is cut short"
  bad_header      | "the WAV header is damaged"
  unsupported     | "the samples must be PCM of 8, 16, 24 or 32 bits, or floats of 32 or 64 bits"
  not_finite      | "a sample is infinite or isn't a number"
}

const pcm_tag = 1
const float_tag = 3
const extensible_tag = 0xFFFE

table Encoding | tag: Int  | bytes: Int {
  pcm8         | pcm_tag   | 1
  pcm16        | pcm_tag   | 2
  pcm24        | pcm_tag   | 3
  pcm32        | pcm_tag   | 4
  float32      | float_tag | 4
  float64      | float_tag | 8
}

type ChannelCount = Int where 1 <= it < 1 << 16

data Format { encoding: Encoding, channel_count: ChannelCount, sample_rate: SampleRate }

fn Format.frame_bytes(self) -> Int { @channel_count * @encoding.bytes }

// The number that's stored in two or four bytes, or 0 if those aren't there.
spec fn short_at(bytes: [u8], at: Int) -> Int { bytes.le16(at) else 0 }
spec fn long_at(bytes: [u8], at: Int) -> Int { bytes.le32(at) else 0 }

// Whether a format chunk names a known encoding, and its numbers agree with each other.
spec fn is_good_format(body: [u8]) -> Bool {
  tag = if short_at(body, 0) == 0xFFFE { short_at(body, 24) } else { short_at(body, 0) }
  (channels, rate, bits) = (short_at(body, 2), long_at(body, 4), short_at(body, 14))
  frame_bytes = short_at(body, 12)
  ((tag == 1 and bits is 8 | 16 | 24 | 32) or (tag == 3 and bits is 32 | 64))
    and channels > 0
    and rate > 0
    and 8 * frame_bytes == channels * bits
    and long_at(body, 8) == rate * frame_bytes
}

// Whether these chunks are whole, up to the end of the samples, and those are whole frames of a
// good format. `frame_bytes` is from the last format so far, or 0 if there was none.
spec fn are_intact(chunks: [u8], frame_bytes: Int) -> Bool {
  size = long_at(chunks, 4)
  if size < 0 or chunks.size < 8 + size { return false }
  if chunks[..4] == "data".bytes { return frame_bytes > 0 and size % frame_bytes == 0 }

  next = 8 + size + size % 2
  if chunks.size < next { return false }
  if chunks[..4] != "fmt ".bytes { return are_intact(chunks[next..], frame_bytes) }
  is_good_format(chunks[8..8 + size])
    and are_intact(chunks[next..], short_at(chunks[8..8 + size], 12))
}

pub spec fn is_intact(file: [u8]) -> Bool {
  file.size >= 12
    and file[..4] == "RIFF".bytes
    and file[8..12] == "WAVE".bytes
    and are_intact(file[12..], 0)
}

spec fn is_finite(sound: Sound) -> Bool {
  every samples in sound.channels {
    every sample in samples { sample.is_finite() }
  }
}

pub fn parse(file: [u8]) -> Sound {
  claim never panics
  claim if succeeds { is_intact(file) and is_finite(result) }
  claim if is_intact(file) { succeeds or fails Problem.not_finite }

  if not (file.starts_with("RIFF") and file.slice(8, 12) is some(kind) and kind == "WAVE".bytes) {
    fail Problem.not_wav
  }

  read_chunks(file[12..]) catch cursor.Error(_) { fail Problem.cut_short }
}

fn read_chunks(chunks: [u8]) -> Sound {
  claim if succeeds { are_intact(chunks, 0) and is_finite(result) }
  claim if are_intact(chunks, 0) { succeeds or fails Problem.not_finite }

  var reader = cursor.new(chunks), format: Format? = none
  loop {
    invariant are_intact(chunks, 0)
      == are_intact(reader.rest, if format is some(known) { known.frame_bytes() } else { 0 })

    name = reader.bytes(4)
    size = reader.le32()
    body = reader.bytes(size)
    if name == "data".bytes {
      return read_samples(body, format else fail Problem.bad_header)
    }

    if name == "fmt ".bytes {
      format = read_format(body) catch cursor.Error(_) { fail Problem.bad_header }
    }

    _ = reader.bytes(size % 2)  // A chunk is padded to an even size.
  }
}

fn read_format(body: [u8]) -> Format {
  claim succeeds == is_good_format(body)
  claim if succeeds {
    result.sample_rate == long_at(body, 4)
      and result.channel_count == short_at(body, 2)
      and result.frame_bytes() == short_at(body, 12)
  }

  var reader = cursor.new(body)
  var tag = reader.le16()
  channel_count = Int(reader.le16())
  sample_rate = SampleRate.of(reader.le32()) else fail Problem.bad_header
  bytes_per_second = Int(reader.le32())
  frame_bytes = reader.le16()
  bits = reader.le16()
  if tag == extensible_tag {
    _size_and_speakers = reader.bytes(8)
    tag = reader.le16()
  }

  encoding = Encoding.all.first_where(known => known.tag == tag and 8 * known.bytes == bits)
    else fail Problem.unsupported
  if channel_count == 0 or frame_bytes != channel_count * encoding.bytes { fail Problem.bad_header }

  // A damaged sample rate would scale every shift, and nothing else in a stereo file shows it.
  if bytes_per_second != sample_rate * Int(frame_bytes) { fail Problem.bad_header }
  Format { encoding, channel_count, sample_rate }
}

fn read_samples(body: [u8], format: Format) -> Sound {
  claim if body.size % format.frame_bytes() != 0 {
    fails
  } else {
    succeeds or fails Problem.not_finite
  }

  claim if succeeds {
    is_finite(result) and result.sample_rate == format.sample_rate
  }

  width = format.encoding.bytes
  frame_bytes = format.frame_bytes()
  if body.size % frame_bytes != 0 { fail Problem.cut_short }

  channels = List.filled_by(format.channel_count, channel => {
    List.filled_by(body.size / frame_bytes, frame => {
      at = frame * frame_bytes + channel * width
      format.encoding.decode(body[at..at + width])
    })
  })

  if channels.any(samples => samples.any(sample => not sample.is_finite())) {
    fail Problem.not_finite
  }

  Sound { sample_rate: format.sample_rate, channels }
}

fn Encoding.decode(self, sample: [u8]) -> F32 {
  // With the sample in the top bits, every width of PCM has the same sign bit and scale.
  var word: u64 = 0
  for byte in sample { word = (word >> 8) | (u64(byte) << 56) }

  match self {
    :pcm8 => (F32(sample[0]) - 128.0) / 128.0
    :pcm16 | :pcm24 | :pcm32 => F32(i32.wrap(word >> 32)) / 2_147_483_648.0
    :float32 => F32.from_bits(u32(word >> 32))
    :float64 => F32(F64.from_bits(word))
  }
}
