// Reads WAV files of integer PCM or G.711, which is what telephone systems record.
import cursor

pub table Encoding | bytes: Size {
  pcm8             | 1
  pcm16            | 2
  pcm24            | 3
  pcm32            | 4
  a_law            | 1
  mu_law           | 1
}

// Frames a second. Telephones use the lowest.
pub type SampleRate = Int where 8_000 <= it <= 384_000
pub type Channel = Int where 1 <= it <= 65_535

pub data Format { encoding: Encoding, channels: Channel, sample_rate: SampleRate }

// A frame has one sample for each channel.
pub data Audio { format: Format, frames: [u8] }

pub table Unreadable | message: Literal {
  not_wav            | "isn't a WAV file"
  cut_short          | "is cut short"
  damaged            | "has a damaged header"
  encoding           | "has to be 8, 16, 24 or 32-bit integer PCM, A-law or mu-law"
  sample_rate        | "has to have a sample rate of 8,000 to 384,000 Hz"
  left_out           | "has a header whose size leaves out part of the file"
  empty              | "has no sound in it"
}

// A recorder that writes to a pipe can't go back to fill in the size, so it leaves a huge one.
const min_unknown_size = 0x7fff_0000

// What may follow a file's last tag, not counting zeros at its end.
const max_stray_bytes = 256

// Reads a new upload, whose header has to account for the file.
pub fn parse_whole(file: [u8]) -> Audio {
  // A file is whatever a tester sent.
  claim never panics

  // A run can read whatever this accepts.
  claim if succeeds { parse(file) returns audio and audio == result }

  (audio, rest) = split(file)
  if without_tags(rest, audio.frames.size).find_last_where(byte => byte != 0) is some(last)
      and last >= max_stray_bytes {
    fail Unreadable.left_out
  }

  with_sound(audio)
}

// Reads a recording that's already kept, whatever follows its audio.
pub fn parse(file: [u8]) -> Audio {
  claim never panics

  with_sound(split(file).0)
}

fn with_sound(audio: Audio) -> Audio {
  if audio.frame_count() == 0 { fail Unreadable.empty }
  audio
}

// Returns the audio that the header gives, and the rest of the file.
fn split(file: [u8]) -> (Audio, [u8]) {
  if not file.starts_with("RIFF") or file.slice(8, 12) != some("WAVE".bytes) {
    fail Unreadable.not_wav
  }

  read_chunks(file[12..]) catch cursor.Error(_) { fail Unreadable.cut_short }
}

fn read_chunks(chunks: [u8]) -> (Audio, [u8]) {
  var input = cursor.new(chunks), format: Format? = none
  loop {
    name = input.bytes(4)
    size = Int(input.le32())
    if name == "data".bytes {
      frames = input.bytes(if size >= min_unknown_size { input.remaining() } else { size })
      return (Audio { format: format else fail Unreadable.damaged, frames }, input.rest)
    }

    body = input.bytes(size.round_up(2))  // A chunk of an odd size is padded.
    if name == "fmt ".bytes { format = read_format(body) }
  }
}

// Skips the whole tags that follow the audio, and the padding, which some writers leave out.
fn without_tags(after_audio: [u8], audio_size: Size) -> [u8] {
  var rest = after_audio, may_be_padded = audio_size % 2 == 1
  loop {
    if size_of_tag(rest) is some(size) {
      (rest, may_be_padded) = (rest[size..], size % 2 == 1)
    } else if may_be_padded and not rest.is_empty() {
      (rest, may_be_padded) = (rest[1..], false)
    } else {
      return rest
    }
  }
}

// If the bytes begin with a whole chunk that can't be more audio, returns its size with its header.
fn size_of_tag(bytes: [u8]) -> Size? {
  size = 8 + Int(try bytes.le32(4))
  name = bytes[..4]
  if name == "RIFF".bytes or name == "data".bytes { return none }
  if size <= bytes.size and name.all(byte => byte is ' '..='~') { size } else { none }
}

const extensible_tag = 0xfffe

fn read_format(chunk: [u8]) -> Format {
  field = (chunk.le16(0), chunk.le16(2), chunk.le32(4), chunk.le16(12), chunk.le16(14))
  (some(tag), some(channels), some(rate), some(frame_bytes), some(bits)) =
    field else fail Unreadable.damaged

  // An extensible header has the real tag at the start of its subformat.
  real_tag = if tag == extensible_tag { chunk.le16(24) else fail Unreadable.damaged } else { tag }
  format = Format {
    encoding: encoding_of(real_tag, bits) else fail Unreadable.encoding,
    channels: Channel.of(channels) else fail Unreadable.damaged,
    sample_rate: SampleRate.of(rate) else fail Unreadable.sample_rate,
  }

  if format.frame_bytes() != frame_bytes { fail Unreadable.damaged }
  format
}

table encoding_of(tag: u16, bits: u16) -> Encoding? {
  1 | 8  => :pcm8
  1 | 16 => :pcm16
  1 | 24 => :pcm24
  1 | 32 => :pcm32
  6 | 8  => :a_law
  7 | 8  => :mu_law
  _ | _  => none
}

pub fn Format.frame_bytes(self) -> Size { @channels * @encoding.bytes }

pub fn Audio.frame_count(self) -> Size {
  claim 0
    <= @frames.size - result * @format.channels * @format.encoding.bytes
    < @format.channels * @format.encoding.bytes

  @frames.size / @format.frame_bytes()
}

// The time at which a frame begins, rounded down.
pub fn Audio.ms_at(self, frame: Size) -> Int { frame * 1000 / @format.sample_rate }

// How many frames it takes to last that long.
pub fn Audio.frames_in(self, ms: Size) -> Size {
  claim 0 <= result * 1000 - ms * @format.sample_rate < 1000

  (ms * @format.sample_rate).ceil_div(1000)
}

pub fn Audio.duration_ms(self) -> Int {
  // It's the length of the sound, less any part of a millisecond.
  claim 0 <= @frame_count() * 1000 - result * @format.sample_rate < @format.sample_rate

  @ms_at(@frame_count())
}

// Returns `count` samples in a row, from the frame `start` on.
pub fn Audio.samples(self, start: Size, count: Size, channel: Channel?) -> List<F64> {
  require start + count <= @frame_count(), (channel else 1) <= @format.channels
  claim result.size == count
  claim every at in 0..count { identical(result[at], @sample(start + at, channel)) }

  // A file of one byte a frame has the most samples, so it gets a faster loop of its own. A `map`
  // would check the list's room at each sample.
  if @format.frame_bytes() == 1 {
    values = byte_values(@format.encoding)
    var samples = List.filled(count, 0.0)
    for at, byte in @frames[start..start + count] { samples[at] = values[byte] }
    return samples
  }

  List.filled_by(count, at => @sample(start + at, channel))
}

// Returns one channel's sample, or with none the mean of them all. It's between -1 and 1.
pub fn Audio.sample(self, frame: Size, channel: Channel?) -> F64 {
  require frame < @frame_count(), (channel else 1) <= @format.channels

  // The channels take turns within each frame.
  claim if channel is not none or @format.channels == 1 {
    position = frame * @format.channels + (channel else 1) - 1
    identical(result, decode(@format.encoding, @frames[position * @format.encoding.bytes..]))
  }

  (encoding, start) = (@format.encoding, frame * @format.frame_bytes())
  if channel is not none or @format.channels == 1 {
    return decode(encoding, @frames[start + ((channel else 1) - 1) * encoding.bytes..])
  }

  var total = 0.0
  for index in 0..@format.channels {
    total += decode(encoding, @frames[start + index * encoding.bytes..])
  }

  total / F64(@format.channels)
}

// Decodes the sample that `bytes` begins with.
fn decode(encoding: Encoding, bytes: [u8]) -> F64 {
  if encoding.bytes == 1 { return byte_values(encoding)[bytes[0]] }
  signed_fraction(bytes[..encoding.bytes])
}

const pcm8_values = List.filled_by(256, byte => F64(byte - 128) / 128.0)
const a_law_values = List.filled_by(256, byte => F64(expand_a_law(u8(byte))) / 32_768.0)
const mu_law_values = List.filled_by(256, byte => F64(expand_mu_law(u8(byte))) / 32_768.0)

// The sample that each byte stands for.
fn byte_values(encoding: Encoding) -> [F64] {
  match encoding {
    :pcm8 => pcm8_values
    :a_law => a_law_values
    :mu_law => mu_law_values
    :pcm16 | :pcm24 | :pcm32 => panic("a sample is one byte")
  }
}

// Reads a little-endian number in two's complement, as a fraction of its range.
fn signed_fraction(bytes: [u8]) -> F64 {
  var unsigned = 0.0
  for byte in bytes { unsigned = (unsigned + F64(byte)) / 256.0 }
  2.0 * if unsigned < 0.5 { unsigned } else { unsigned - 1.0 }
}

// G.711 stores a sign, a three-bit exponent and a four-bit mantissa. These return 16-bit samples.
fn expand_a_law(stored: u8) -> Int {
  code = Int(stored ^ 0x55)
  (exponent, step) = ((code >> 4) & 7, (code & 15) * 16 + 8)
  magnitude = if exponent == 0 { step } else { (step + 256) << (exponent - 1) }
  if code >= 128 { magnitude } else { -magnitude }
}

fn expand_mu_law(stored: u8) -> Int {
  code = Int(~stored)
  magnitude = (((code & 15) * 8 + 132) << ((code >> 4) & 7)) - 132
  if code >= 128 { -magnitude } else { magnitude }
}
