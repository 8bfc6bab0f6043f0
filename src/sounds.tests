// Helpers that make sounds and WAV files for the other tests.
import math { tau }
import ./thresholds { Thresholds }

pub fn chunk(name: Str, body: [u8]) -> List<u8> {
  concat([name, u32(body.size).le_bytes(), body, List.filled(body.size % 2, u8(0))])
}

pub fn format_body(tag: u16, bits: u16, channels: u16 = 1, rate: u32 = 8_000) -> List<u8> {
  frame_bytes = channels * bits / 8
  var body = List<u8>()
  body.put_le16(tag)
  body.put_le16(channels)
  body.put_le32(rate)
  body.put_le32(rate * frame_bytes)
  body.put_le16(frame_bytes)
  body.put_le16(bits)
  body
}

pub fn riff(chunks: [u8]) -> List<u8> { chunk("RIFF", concat(["WAVE", chunks])) }

pub fn wav_file(format: [u8], frames: [u8]) -> List<u8> {
  riff(chunk("fmt ", format) + chunk("data", frames))
}

// A sine wave, whose level is in dBFS.
pub data Tone { hertz: F64, db: F64 = -12.0 }

pub fn tones(parts: [Tone], count: Size, rate: Int = 8_000) -> List<F64> {
  List.filled_by(count, at => parts.sum(part => {
    10.0.pow(part.db / 20.0) * (tau * part.hertz * F64(at) / F64(rate)).sin()
  }))
}

pub fn silence(ms: Size, rate: Int = 8_000) -> List<F64> { List.filled(ms * rate / 1_000, 0.0) }

// Returns the samples with `count` of them set to zero.
pub fn with_dropout(samples: [F64], start: Size, count: Size) -> List<F64> {
  List.filled_by(samples.size, at => if start <= at < start + count { 0.0 } else { samples[at] })
}

// Returns the samples with another sound added, from the sample `start` on.
pub fn with_sound(samples: [F64], start: Size, sound: [F64]) -> List<F64> {
  var mixed = copy samples
  for at, sample in sound { mixed[start + at] += sample }
  mixed
}

// The keypad is written out here, so that the tests don't lean on the program's.
pub fn key_tones(symbol: u8, low_db: F64 = -12.0, high_db: F64 = -12.0) -> List<Tone> {
  at = "147*2580369#ABCD".find(symbol) else panic("that's no key")
  [
    Tone { hertz: [697.0, 770.0, 852.0, 941.0][at % 4], db: low_db },
    Tone { hertz: [1209.0, 1336.0, 1477.0, 1633.0][at / 4], db: high_db },
  ]
}

// Each key is held for `ms`, and followed by a pause as long.
pub fn dialed(symbols: Str, ms: Size = 60, db: F64 = -12.0, rate: Int = 8_000) -> List<F64> {
  symbols.bytes.flat_map(
    symbol => tones(key_tones(symbol, db, db), ms * rate / 1_000, rate) + silence(ms, rate)
  )
}

// A call whose presses are near the default thresholds, and often repeat a key or run together.
pub data Call { presses: List<FaintPress> } where presses.size <= 7
pub data FaintPress { key: Pick, loudness: Pick, twist: Pick, length: Pick, pause: Pick, hum: Pick }
pub type Pick = Int where 0 <= it < 6

pub fn FaintPress.symbol(self) -> u8 { "224455"[@key] }

pub fn Call.samples(self) -> List<F64> {
  silence(24) + @presses.flat_map(press => {
    db = [-46.0, -20.0, -41.0, -44.0, -46.0, -52.0][press.loudness]
    twist = [0.0, 0.0, 0.0, 9.0, 12.0, -7.0][press.twist]
    var parts = key_tones(press.symbol(), db + max(twist, 0.0), db - min(twist, 0.0))
    if press.hum == 5 { parts.push(Tone { hertz: 2_500.0, db: db + 3.0 }) }
    if press.hum == 4 { parts.push(Tone { hertz: 941.0, db: db - 2.0 }) }
    tones(parts, 8 * [60, 14, 24, 31, 48, 120][press.length])
      + silence([60, 0, 0, 5, 24, 130][press.pause])
  })
}

pub data Line { blocks: Pick, gap: Pick }

pub fn Line.limits(self) -> Thresholds {
  Thresholds {
    min_blocks: [3, 1, 1, 2, 3, 6][@blocks],
    min_gap_ms: [10, 0, 10, 40, 100, 500][@gap],
  }
}

// Whatever is too loud is clipped.
pub fn pcm16(samples: [F64]) -> List<u8> {
  samples.flat_map(
    sample => copy u16.wrap((sample * 32_768.0).round().to_int_clamped(-32_768, 32_767))
      .le_bytes()[..]
  )
}

pub fn mono_file(samples: [F64], rate: Int = 8_000) -> List<u8> {
  wav_file(format_body(1, 16, rate: u32(rate)), pcm16(samples))
}

pub fn stereo_file(first: [F64], second: [F64]) -> List<u8> {
  require first.size == second.size

  frames =
    List.filled_by(first.size * 2, at => if at % 2 == 0 { first[at / 2] } else { second[at / 2] })
  wav_file(format_body(1, 16, channels: 2), pcm16(frames))
}

// Returns the file with the size at that offset replaced.
pub fn with_size(file: [u8], at: Size, size: u32) -> List<u8> {
  concat([file[..at], size.le_bytes(), file[at + 4..]])
}
