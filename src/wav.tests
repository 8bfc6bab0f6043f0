import ./sounds { chunk, format_body, riff, wav_file }

// Returns the samples on a scale of 16 bits.
fn samples_of(file: [u8], channel: Channel? = none) -> List<F64> {
  audio = parse(file)
  List.filled_by(audio.frame_count(), frame => audio.sample(frame, channel) * 32_768.0)
}

test "PCM of each width is read on the same scale" {
  extremes = [-32_768.0, 0.0, 16_384.0]
  expect samples_of(wav_file(format_body(1, 8), [0, 128, 192])) == extremes
  expect samples_of(wav_file(format_body(1, 16), [0, 128, 0, 0, 0, 64])) == extremes
  expect samples_of(wav_file(format_body(1, 24), [0, 0, 128, 0, 0, 0, 0, 0, 64])) == extremes
  expect samples_of(wav_file(format_body(1, 32), [0, 0, 255, 255, 0, 128, 1, 0])) == [-1.0, 1.5]
}

test "G.711 is expanded as in the standard's tables" {
  expect samples_of(wav_file(format_body(7, 8), [0x00, 0x80, 0xff, 0xfe, 0x5a]))
    == [-32_124.0, 32_124.0, 0.0, 8.0, -556.0]
  expect samples_of(wav_file(format_body(6, 8), [0x2a, 0xaa, 0xd5, 0x55, 0x00]))
    == [-32_256.0, 32_256.0, 8.0, -8.0, -5_504.0]
}

test "channels are mixed unless one is chosen" {
  stereo = wav_file(format_body(1, 16, channels: 2), [10, 0, 30, 0, 2, 0, 4, 0])
  expect samples_of(stereo) == [20.0, 3.0]
  expect samples_of(stereo, 1) == [10.0, 2.0]
  expect samples_of(stereo, 2) == [30.0, 4.0]
}

test "other chunks are skipped, and an extensible header is read" {
  extensible = concat([format_body(0xfffe, 16), [22, 0, 16, 0, 4, 0, 0, 0, 1, 0], [0; 14]])
  chunks = [
    chunk("LIST", "odd"),
    chunk("fmt ", extensible),
    chunk("data", [7, 0]),
    chunk("id3 ", "x"),
  ]
  expect samples_of(riff(chunks.join([]))) == [7.0]
}

test "a streamed file's sound runs to its end, less any part of a frame" {
  streamed = riff(concat([chunk("fmt ", format_body(1, 16)), "data", [255; 4], [7, 0, 8, 0, 9]]))
  expect samples_of(streamed[..streamed.size - 1]) == [7.0, 8.0]
}

test "a file that can't be read says why" {
  expect parse("ID3, as an MP3 begins") fails Unreadable.not_wav
  expect parse(wav_file(format_body(3, 32), [0; 4])) fails Unreadable.encoding
  expect parse(wav_file(format_body(1, 8, rate: 7_999), [0])) fails Unreadable.sample_rate
  expect parse(wav_file(format_body(1, 8, channels: 0), [0])) fails Unreadable.damaged
  expect parse(wav_file(format_body(1, 8)[..14], [0])) fails Unreadable.damaged
  expect parse(riff(chunk("data", [0]))) fails Unreadable.damaged
  expect parse(wav_file(format_body(1, 16), [0])) fails Unreadable.empty
}

test "a file that's cut short anywhere is refused" {
  file = wav_file(format_body(1, 16), [1, 2, 3, 4])
  expect parse(file[..each(12..file.size)]) fails Unreadable.cut_short
}
