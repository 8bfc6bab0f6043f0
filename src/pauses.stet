// Tells whether a key was let go between two presses of it. A block can miss a limit while the
// tones sound on, so this goes back to the audio, and asks only how loud they are.
import ./goertzel { Pair, PairFilter }
import ./keypad { Key }
import ./thresholds { Decibels, Milliseconds }
import ./wav { Audio, Channel }

// A tone has stopped once it's more than this far below its level in the quieter press.
const fade_db: Decibels = 12

// A tapered window has to be two blocks long to tell the low tones apart as well as a block does.
const window_ms = 24
const step_ms = 4

// A window that's centered just outside a silence holds part of it, and may seem faded too. So the
// faded windows' centers have to span this much more than the minimum gap.
const blur_ms = 8

// The frame at which one press starts, the one at which it ends, and the start of the next.
pub data Edges { start: Size, end: Size, next_start: Size }

// Whether one tone or the other is faded throughout the minimum gap.
pub fn has_pause(
  audio: Audio,
  channel: Channel?,
  key: Key,
  edges: Edges,
  min_gap_ms: Milliseconds,
) -> Bool {
  window = audio.frames_in(window_ms)
  filter = PairFilter(key, audio.format.sample_rate, window)

  // The first press may have swelled or died away, so its level is taken at its louder end.
  opening = levels_from(edges.start, audio, channel, filter)
  closing = levels_from(edges.end - window, audio, channel, filter)
  next = levels_from(edges.next_start, audio, channel, filter)
  pressed = Pair {
    low: min(max(opening.low, closing.low), next.low),
    high: min(max(opening.high, closing.high), next.high),
  }

  var faded_since: Size? = none
  for center in edges.end..=edges.next_start by audio.frames_in(step_ms) {
    now = levels_from(center - window / 2, audio, channel, filter)
    if pressed.low - now.low > fade_db or pressed.high - now.high > fade_db {
      since = faded_since else center
      if center - since >= audio.frames_in(min_gap_ms + blur_ms) { return true }
      faded_since = since
    } else {
      faded_since = none
    }
  }

  false
}

// A window that would run past an end of the recording is moved to fit.
fn levels_from(start: Int, audio: Audio, channel: Channel?, filter: PairFilter) -> Pair {
  from = start.clamp(0, audio.frame_count() - filter.size())
  filter.measure(audio.samples(from, filter.size(), channel))
}
