// Helpers that make sounds and WAV files for the other tests. Times and lengths are in
// milliseconds, except in a function whose name ends in `_samples`.
import math { tau }
import ./thresholds { Thresholds }

pub fn chunk(name: Str, body: [u8]) -> List<u8> {
  concat([name, u32(body.size).le_bytes(), body, List.filled(body.size % 2, u8(0))])
}

pub fn format_body(tag: u16, bits: u16, channels: u16 = 1, rate: u32 = 8_000) -> List<u8> {
  frame_bytes = channels * bits / 8
  var body = List<u8>()
  body.put_le16(tag)
  body.put_le16(channels)
  body.put_le32(rate)
  body.put_le32(rate * frame_bytes)
  body.put_le16(frame_bytes)
  body.put_le16(bits)
  body
}

pub fn riff(chunks: [u8]) -> List<u8> { chunk("RIFF", concat(["WAVE", chunks])) }

pub fn wav_file(format: [u8], frames: [u8]) -> List<u8> {
  riff(chunk("fmt ", format) + chunk("data", frames))
}

// A sine wave, whose level is in dBFS.
pub data Tone { hertz: F64, db: F64 = -12.0 }

pub fn tones(parts: [Tone], ms: Size, rate: Int = 8_000) -> List<F64> {
  tone_samples(parts, ms * rate / 1_000, rate)
}

pub fn tone_samples(parts: [Tone], count: Size, rate: Int = 8_000) -> List<F64> {
  List.filled_by(count, at => parts.sum(part => {
    10.0.pow(part.db / 20.0) * (tau * part.hertz * F64(at) / F64(rate)).sin()
  }))
}

pub fn silence(ms: Size, rate: Int = 8_000) -> List<F64> { silent_samples(ms * rate / 1_000) }

pub fn silent_samples(count: Size) -> List<F64> { List.filled(count, 0.0) }

// The sound is at 8,000 Hz, in this and in `with_dropout`.
pub fn excerpt(sound: [F64], start_ms: Size, ms: Size) -> [F64] {
  sound[start_ms * 8..(start_ms + ms) * 8]
}

pub fn with_dropout(sound: [F64], start_ms: Size, ms: Size) -> List<F64> {
  with_silent_samples(sound, start_ms * 8, ms * 8)
}

pub fn with_silent_samples(sound: [F64], start: Size, count: Size) -> List<F64> {
  List.filled_by(sound.size, at => if start <= at < start + count { 0.0 } else { sound[at] })
}

// Returns the sound with another added to it.
pub fn with_sound(sound: [F64], start_ms: Size, added: [F64], rate: Int = 8_000) -> List<F64> {
  var mixed = copy sound
  for at, sample in added { mixed[start_ms * rate / 1_000 + at] += sample }
  mixed
}

// The keypad is written out here, so that the tests don't lean on the program's.
pub fn key_tones(symbol: u8, low_db: F64 = -12.0, high_db: F64 = -12.0) -> List<Tone> {
  at = "147*2580369#ABCD".find(symbol) else panic("that's no key")
  [
    Tone { hertz: [697.0, 770.0, 852.0, 941.0][at % 4], db: low_db },
    Tone { hertz: [1209.0, 1336.0, 1477.0, 1633.0][at / 4], db: high_db },
  ]
}

// Each key is held for `ms`, and followed by a pause as long.
pub fn dialed(symbols: Str, ms: Size = 60, db: F64 = -12.0, rate: Int = 8_000) -> List<F64> {
  symbols.bytes.flat_map(symbol => tones(key_tones(symbol, db, db), ms, rate) + silence(ms, rate))
}

// One key, and then 120 ms of silence.
pub fn one_key(symbol: u8, db: F64 = -12.0, ms: Size = 120) -> List<F64> {
  tones(key_tones(symbol, db, db), ms) + silence(120)
}

pub fn plain_call() -> List<F64> { silence(120) + dialed("42#", ms: 120) }

// The plain call, with a 2 that the default thresholds miss.
pub fn quiet_call() -> List<F64> { silence(120) + quiet_two() }

pub fn quiet_two() -> List<F64> { one_key('4') + one_key('2', -46.0) + one_key('#') }

// A call whose presses are near the default thresholds, and often repeat a key or run together.
pub data FaintCall { presses: List<FaintPress> } where presses.size <= 7

pub data FaintPress {
  key: OneOfSix,
  loudness: OneOfSix,
  twist: OneOfSix,
  length: OneOfSix,
  pause: OneOfSix,
  hum: OneOfSix,
}

pub type OneOfSix = Int where 0 <= it < 6

pub fn FaintPress.symbol(self) -> u8 { "224455"[@key] }

pub fn FaintCall.samples(self) -> List<F64> {
  silence(24) + @presses.flat_map(press => {
    db = [-46.0, -20.0, -41.0, -44.0, -46.0, -52.0][press.loudness]
    twist = [0.0, 0.0, 0.0, 9.0, 12.0, -7.0][press.twist]
    var parts = key_tones(press.symbol(), db + max(twist, 0.0), db - min(twist, 0.0))
    if press.hum == 5 { parts.push(Tone { hertz: 2_500.0, db: db + 3.0 }) }
    if press.hum == 4 { parts.push(Tone { hertz: 941.0, db: db - 2.0 }) }
    tones(parts, [60, 14, 24, 31, 48, 120][press.length])
      + silence([60, 0, 0, 5, 24, 130][press.pause])
  })
}

pub data LineTiming { blocks: OneOfSix, gap: OneOfSix }

pub fn LineTiming.limits(self) -> Thresholds {
  Thresholds {
    min_blocks: [3, 1, 1, 2, 3, 6][@blocks],
    min_gap_ms: [10, 0, 10, 40, 100, 500][@gap],
  }
}

// Whatever is too loud is clipped.
pub fn pcm16(samples: [F64]) -> List<u8> {
  samples.flat_map(
    sample => copy u16.wrap((sample * 32_768.0).round().to_int_clamped(-32_768, 32_767))
      .le_bytes()[..]
  )
}

pub fn mono_file(samples: [F64], rate: Int = 8_000) -> List<u8> {
  wav_file(format_body(1, 16, rate: u32(rate)), pcm16(samples))
}

pub fn stereo_file(first: [F64], second: [F64]) -> List<u8> {
  require first.size == second.size

  frames =
    List.filled_by(first.size * 2, at => if at % 2 == 0 { first[at / 2] } else { second[at / 2] })
  wav_file(format_body(1, 16, channels: 2), pcm16(frames))
}

// Returns the file with the size at that offset replaced.
pub fn with_size(file: [u8], at: Size, size: u32) -> List<u8> {
  concat([file[..at], size.le_bytes(), file[at + 4..]])
}
