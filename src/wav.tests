import ./wav_builder { chunk, float_wav, format_of, riff }

fn file_of(format: [u8], samples: [u8]) -> List<u8> {
  riff([chunk("fmt ", format), chunk("data", samples)])
}

fn mono(tag: u16, bits: u16, samples: [u8]) -> List<F32> {
  parse(file_of(format_of(tag, bits), samples)).channels[0]
}

test "every encoding has the same scale" {
  expect mono(1, 8, [0x00, 0xC0]) == [-1.0, 0.5]
  expect mono(1, 16, [0x00, 0x80, 0x00, 0x40]) == [-1.0, 0.5]
  expect mono(1, 24, [0, 0, 0x80, 0, 0, 0x40]) == [-1.0, 0.5]
  expect mono(1, 32, [0, 0, 0, 0x80, 0, 0, 0, 0x40]) == [-1.0, 0.5]
  expect mono(3, 32, [0, 0, 0x80, 0xBF, 0, 0, 0, 0x3F]) == [-1.0, 0.5]
  expect mono(3, 64, [0, 0, 0, 0, 0, 0, 0xF0, 0xBF, 0, 0, 0, 0, 0, 0, 0xE0, 0x3F]) == [-1.0, 0.5]
  expect mono(1, 24, [0xFF, 0xFF, 0xFF]) == [-1.0 / 8_388_608.0]
}

test "what's written is read back" (frames: List<(i16, i16)>) {
  channels: List<List<F32>> = [frames.map(frame => F32(frame.0)), frames.map(frame => F32(frame.1))]
  expect parse(float_wav(channels, 44_100)) == Sound { sample_rate: 44_100, channels }
}

test "an extensible header is read, and other chunks are skipped" {
  var format = format_of(0xFFFE, 16)
  format.extend([22, 0, 16, 0, 4, 0, 0, 0, 1, 0])
  format.grow_to(40, 0)
  file = riff([chunk("JUNK", "odd"), chunk("fmt ", format), chunk("data", [0, 0x40])])
  expect parse(file).channels == [[0.5]]
}

test "damaged and unsupported files are refused" {
  expect parse("material,length_m") fails :not_wav
  expect parse(file_of(format_of(7, 8), [0])) fails :unsupported
  expect parse(file_of(format_of(1, 16, channel_count: 0), [])) fails :bad_header
  expect parse(file_of(format_of(1, 16, sample_rate: 0), [])) fails :bad_header
  expect parse(file_of(format_of(1, 16)[..10], [])) fails :bad_header
  expect parse(riff([chunk("data", [0, 0])])) fails :bad_header
  expect parse(file_of(format_of(1, 16, channel_count: 2), [0, 0])) fails :cut_short
  expect parse(float_wav([[F32(each(F64.nan(), F64.infinity()))]], 8000)) fails :not_finite
}

test "a file that's cut anywhere is refused" {
  file = float_wav([[0.5, 0.25], [0.0, 1.0]], 8000)
  expect parse(file[..each(12..file.size)]) fails :cut_short
}

test "a format with any one byte damaged is refused" {
  var format = format_of(1, 16, channel_count: 2)
  format[each(0..format.size)] ^= each(0x01, 0x02, 0x10, 0xFF)
  expect parse(file_of(format, List.filled(48, u8(1)))) fails :bad_header | :unsupported
}

test "a damaged byte never causes a panic" (position: u8, byte: u8) {
  var file = float_wav([[0.5, 0.25], [0.0, 1.0]], 8000)
  file[Int(position) % file.size] = byte
  _ = parse(file) catch _ {}
}
