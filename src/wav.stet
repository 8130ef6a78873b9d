// Reads uncompressed WAV files.
import cursor

pub type SampleRate = Int where 1 <= it < 1 << 32

// Each channel has the same number of samples. Full scale is from -1 to 1.
pub data Sound { sample_rate: SampleRate, channels: List<List<F32>> }

pub table Problem | message: Str {
  not_wav         | "it isn't a WAV file"
  cut_short       | "the file is cut short"
  bad_header      | "the WAV header is damaged"
  unsupported     | "the samples must be PCM of 8, 16, 24 or 32 bits, or floats of 32 or 64 bits"
  not_finite      | "a sample is infinite or isn't a number"
}

const pcm_tag = 1
const float_tag = 3
const extensible_tag = 0xFFFE

table Encoding | tag: Int  | bytes: Int {
  pcm8         | pcm_tag   | 1
  pcm16        | pcm_tag   | 2
  pcm24        | pcm_tag   | 3
  pcm32        | pcm_tag   | 4
  float32      | float_tag | 4
  float64      | float_tag | 8
}

data Format { encoding: Encoding, channel_count: Int, sample_rate: SampleRate }

pub fn parse(file: [u8]) -> Sound {
  if not (file.starts_with("RIFF") and file.slice(8, 12) is some(kind) and kind == "WAVE".bytes) {
    fail Problem.not_wav
  }

  read_chunks(file[12..]) catch cursor.Error(_) { fail Problem.cut_short }
}

fn read_chunks(chunks: [u8]) -> Sound {
  var reader = cursor.new(chunks), format: Format? = none
  loop {
    name = reader.bytes(4)
    size = reader.le32()
    body = reader.bytes(size)
    if name == "data".bytes {
      return read_samples(body, format else fail Problem.bad_header)
    }

    if name == "fmt ".bytes {
      format = read_format(body) catch cursor.Error(_) { fail Problem.bad_header }
    }

    _ = reader.bytes(size % 2)  // A chunk is padded to an even size.
  }
}

fn read_format(body: [u8]) -> Format {
  var reader = cursor.new(body)
  var tag = reader.le16()
  channel_count = Int(reader.le16())
  sample_rate = SampleRate.of(reader.le32()) else fail Problem.bad_header
  bytes_per_second = Int(reader.le32())
  frame_bytes = reader.le16()
  bits = reader.le16()
  if tag == extensible_tag {
    _size_and_speakers = reader.bytes(8)
    tag = reader.le16()
  }

  encoding = Encoding.all.first_where(known => known.tag == tag and 8 * known.bytes == bits)
    else fail Problem.unsupported
  if channel_count == 0 or frame_bytes != channel_count * encoding.bytes { fail Problem.bad_header }

  // A damaged sample rate would scale every shift, and nothing else in a stereo file shows it.
  if bytes_per_second != sample_rate * Int(frame_bytes) { fail Problem.bad_header }
  Format { encoding, channel_count, sample_rate }
}

fn read_samples(body: [u8], format: Format) -> Sound {
  width = format.encoding.bytes
  frame_bytes = format.channel_count * width
  if body.size % frame_bytes != 0 { fail Problem.cut_short }

  channels = List.filled_by(format.channel_count, channel => {
    List.filled_by(body.size / frame_bytes, frame => {
      at = frame * frame_bytes + channel * width
      format.encoding.decode(body[at..at + width])
    })
  })

  if channels.any(samples => samples.any(sample => not sample.is_finite())) {
    fail Problem.not_finite
  }

  Sound { sample_rate: format.sample_rate, channels }
}

fn Encoding.decode(self, sample: [u8]) -> F32 {
  // With the sample in the top bits, every width of PCM has the same sign bit and scale.
  var word: u64 = 0
  for byte in sample { word = (word >> 8) | (u64(byte) << 56) }

  match self {
    :pcm8 => (F32(sample[0]) - 128.0) / 128.0
    :pcm16 | :pcm24 | :pcm32 => F32(i32.wrap(word >> 32)) / 2_147_483_648.0
    :float32 => F32.from_bits(u32(word >> 32))
    :float64 => F32(F64.from_bits(word))
  }
}
