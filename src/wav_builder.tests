// Builds WAV files for tests.

pub fn chunk(name: Str, body: [u8]) -> List<u8> {
  concat([name, u32(body.size).le_bytes(), body, List.filled(body.size % 2, u8(0))])
}

pub fn riff(chunks: [List<u8>]) -> List<u8> { chunk("RIFF", concat(["WAVE", chunks.join([])])) }

// The body of a format chunk.
pub fn format_of(tag: u16, bits: u16, channel_count: u16 = 1, sample_rate: u32 = 8000) -> List<u8> {
  frame_bytes = channel_count * bits / 8
  var body = List<u8>()
  body.put_le16(tag)
  body.put_le16(channel_count)
  body.put_le32(sample_rate)
  body.put_le32(sample_rate * frame_bytes)
  body.put_le16(frame_bytes)
  body.put_le16(bits)
  body
}

pub fn float_wav(channels: [List<F32>], sample_rate: u32) -> List<u8> {
  var samples = List<u8>()
  for frame in 0..channels[0].size {
    for channel in channels { samples.put_le32(channel[frame].bits()) }
  }

  riff([chunk("fmt ", format_of(3, 32, u16(channels.size), sample_rate)), chunk("data", samples)])
}
