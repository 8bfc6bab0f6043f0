// Helpers that make sounds and WAV files for the other tests.
import math { tau }

pub fn chunk(name: Str, body: [u8]) -> List<u8> {
  concat([name, u32(body.size).le_bytes(), body, List.filled(body.size % 2, u8(0))])
}

pub fn format_body(tag: u16, bits: u16, channels: u16 = 1, rate: u32 = 8_000) -> List<u8> {
  frame_bytes = channels * bits / 8
  var body = List<u8>()
  body.put_le16(tag)
  body.put_le16(channels)
  body.put_le32(rate)
  body.put_le32(rate * frame_bytes)
  body.put_le16(frame_bytes)
  body.put_le16(bits)
  body
}

pub fn riff(chunks: [u8]) -> List<u8> { chunk("RIFF", concat(["WAVE", chunks])) }

pub fn wav_file(format: [u8], frames: [u8]) -> List<u8> {
  riff(chunk("fmt ", format) + chunk("data", frames))
}

// A sine wave, whose level is in dBFS.
pub data Tone { hertz: F64, db: F64 = -12.0 }

pub fn tones(parts: [Tone], count: Size, rate: Int = 8_000) -> List<F64> {
  List.filled_by(count, at => parts.sum(part => {
    10.0.pow(part.db / 20.0) * (tau * part.hertz * F64(at) / F64(rate)).sin()
  }))
}
