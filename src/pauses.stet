// Tells whether a key was let go between two presses of it. A block can miss a limit while the
// tones sound on, so this goes back to the audio, and asks only how loud they are.
import ./goertzel { Pair, PairFilter }
import ./hearing { Level }
import ./keypad { Key }
import ./thresholds { Decibels, Milliseconds }
import ./wav { Audio, Channel }

// A tone has stopped once it's more than this far below its level in the quieter press.
const fade_db: Decibels = 12

// A tapered window has to be two blocks long to tell the low tones apart as well as a block does.
pub const window_ms = 24
const step_ms = 4

// A window that's centered just outside a silence holds part of it, and may seem faded too. So the
// faded windows' centers have to span this much more than the minimum gap.
const blur_ms = 8

// The frame at which one press starts, the one at which it ends, and the start of the next.
pub data Edges { start: Size, end: Size, next_start: Size }

// `windows` is how many were measured along the way.
pub data Search { has_pause: Bool, windows: Int }

// Looks for a stretch in which one tone or the other is faded throughout the minimum gap.
pub fn search(
  audio: Audio,
  channel: Channel?,
  key: Key,
  edges: Edges,
  min_gap_ms: Milliseconds,
) -> Search {
  claim result.has_pause == is_pause(audio, channel, key, edges, min_gap_ms)

  // Whatever is measured, presses that are no more than the minimum gap apart are never parted.
  claim if result.has_pause {
    (edges.next_start - edges.end) * 1_000 > min_gap_ms * audio.format.sample_rate
  }

  window = audio.frames_in(window_ms)
  filter = PairFilter(key, audio.format.sample_rate, window)

  // The first press may have swelled or died away, so its level is taken at its louder end.
  opening = levels_from(edges.start, audio, channel, filter)
  closing = levels_from(edges.end - window, audio, channel, filter)
  next = levels_from(edges.next_start, audio, channel, filter)
  pressed = Pair {
    low: min(max(opening.low, closing.low), next.low),
    high: min(max(opening.high, closing.high), next.high),
  }

  step = audio.frames_in(step_ms)
  windows = (edges.next_start - edges.end).floor_div(step) + 1
  var in_a_row = 0
  for at in 0..windows {
    // The last `in_a_row` windows are faded, the one before them isn't, and no fade has been long
    // enough.
    invariant 0 <= in_a_row <= at
    invariant every i in at - in_a_row..at { is_faded(audio, channel, key, edges, i) }
    invariant in_a_row == at or not is_faded(audio, channel, key, edges, at - in_a_row - 1)
    invariant every last in 0..at {
      not ends_long_fade(audio, channel, key, edges, min_gap_ms, last)
    }

    now = levels_from(edges.end + at * step - window / 2, audio, channel, filter)
    has_faded = pressed.low - now.low > fade_db or pressed.high - now.high > fade_db
    prove has_faded == is_faded(audio, channel, key, edges, at)
    if has_faded {
      if in_a_row * step >= audio.frames_in(min_gap_ms + blur_ms) {
        prove ends_long_fade(audio, channel, key, edges, min_gap_ms, at)
        return Search { has_pause: true, windows: at + 1 }
      }

      in_a_row += 1
    } else {
      in_a_row = 0
    }
  }

  Search { has_pause: false, windows }
}

// A window that would run past an end of the recording is moved to fit.
fn levels_from(start: Int, audio: Audio, channel: Channel?, filter: PairFilter) -> Pair {
  spec nearest = max(min(start, audio.frame_count() - filter.size()), 0)
  claim result == filter.measure(audio.samples(nearest, filter.size(), channel))

  from = start.clamp(0, audio.frame_count() - filter.size())
  filter.measure(audio.samples(from, filter.size(), channel))
}

// The rule for a pause, as the claims use it. Its numbers are written apart from the code's, so
// that a slip fails the proof. Window 0 is centered on the first press's end, and there's one every
// 4 ms from there to the next press's start.
pub spec fn is_pause(
  audio: Audio,
  channel: Channel?,
  key: Key,
  edges: Edges,
  min_gap_ms: Int,
) -> Bool {
  opaque
  any last in 0..=(edges.next_start - edges.end).floor_div(audio.frames_in(4)) {
    ends_long_fade(audio, channel, key, edges, min_gap_ms, last)
  }
}

// Whether every window up to `last` is faded, from one that's 8 ms more than the minimum gap before
// it.
spec fn ends_long_fade(
  audio: Audio,
  channel: Channel?,
  key: Key,
  edges: Edges,
  min_gap_ms: Int,
  last: Int,
) -> Bool {
  first = last - ((min_gap_ms + 8) * audio.format.sample_rate).ceil_div(audio.frames_in(4) * 1_000)
  first >= 0 and every at in first..=last { is_faded(audio, channel, key, edges, at) }
}

spec fn is_faded(audio: Audio, channel: Channel?, key: Key, edges: Edges, at: Int) -> Bool {
  opaque
  size = audio.frames_in(24)
  filter = PairFilter(key, audio.format.sample_rate, size)
  now = levels_from(edges.end + at * audio.frames_in(4) - size / 2, audio, channel, filter)
  opening = levels_from(edges.start, audio, channel, filter)
  closing = levels_from(edges.end - size, audio, channel, filter)
  next = levels_from(edges.next_start, audio, channel, filter)
  is_far_below(now.low, opening.low, closing.low, next.low)
    or is_far_below(now.high, opening.high, closing.high, next.high)
}

// A tone has to be over 12 dB below the next press, and as far below one end of the first.
spec fn is_far_below(now: Level, opening: Level, closing: Level, next: Level) -> Bool {
  next - now > 12 and (opening - now > 12 or closing - now > 12)
}
