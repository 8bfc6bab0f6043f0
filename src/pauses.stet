// Tells whether a key was let go between two presses of it. A block can miss a limit while the
// tones sound on, so this goes back to the audio, and asks only how loud they are.
import ./goertzel { PairFilter }
import ./hearing { Level, Pair }
import ./keypad { Key }
import ./thresholds { Decibels, Milliseconds }
import ./track { Track }

// A tone has stopped once it's more than this far below its level in the quieter press.
const fade_db: Decibels = 12

// A tapered window has to be two blocks long to tell the low tones apart as well as a block does.
pub const window_ms = 24
const step_ms = 4

// A window that's centered just outside a silence holds part of it, and may seem faded too. So the
// faded windows' centers have to span this much more than the minimum gap.
const blur_ms = 8

// The click as a loud sound starts or stops can cancel a held tone, but not for this long.
const least_fade_ms = 12

// A fade is beside another key's press if it's this near. Noise can cost a press a block or two.
const reach_ms = 48

// The frame at which one press starts, the one at which it ends, and the start of the next.
pub data Edges { start: Size, end: Size, next_start: Size }

// `windows` is how many were measured along the way.
pub data Search { has_pause: Bool, windows: Int }

// Looks for a stretch in which one tone or the other is faded throughout the minimum gap.
pub fn search(track: Track, key: Key, edges: Edges, min_gap_ms: Milliseconds) -> Search {
  claim result.has_pause == is_pause(track, key, edges, min_gap_ms)

  // Whatever is measured, presses that are no more than the minimum gap apart are never parted.
  claim if result.has_pause {
    (edges.next_start - edges.end) * 1_000 > min_gap_ms * track.rate()
  }

  window = track.audio.frames_in(window_ms)
  filter = PairFilter(key, track.rate(), window)
  pressed = quieter_press(edges, track, filter)
  step = track.audio.frames_in(step_ms)
  windows = (edges.next_start - edges.end).floor_div(step) + 1
  needed = track.audio.frames_in(max(min_gap_ms + blur_ms, least_fade_ms)).ceil_div(step) + 1
  prove needed - 1 == (max(min_gap_ms + 8, 12) * track.rate()).ceil_div(step * 1_000)

  var scan = Scan { windows, needed, untried_end: needed }
  while scan.next() is some(at) {
    // No long fade starts before `first`, and all that's been tried of the one there is faded.
    invariant scan.windows == windows and scan.needed == needed
    invariant 0 <= scan.first <= scan.untried_start <= scan.untried_end <= scan.first + needed
    invariant every i in scan.first..scan.untried_start { is_faded(track, key, edges, i) }
    invariant every i in scan.untried_end..scan.first + needed { is_faded(track, key, edges, i) }

    invariant every last in 0..scan.first + needed - 1 {
      not ends_long_fade(track, key, edges, min_gap_ms, last)
    }

    now = levels_from(edges.end + at * step - window / 2, track, filter)
    has_faded = is_fade(pressed, now)
    prove has_faded == is_faded(track, key, edges, at)
    scan.record(has_faded)
  }

  prove if scan.outcome().has_pause {
    ends_long_fade(track, key, edges, min_gap_ms, scan.first + needed - 1)
  }

  scan.outcome()
}

// Looks for `needed` faded windows in a row. It tries the run that starts at `first` from its end,
// since a window that isn't faded rules out every run that has it.
data Scan {
  windows: Int,
  needed: Int,
  first: Int = 0,
  untried_start: Int = 0,
  untried_end: Int,
  measured: Int = 0,
}

// The window to measure, or none if the scan is over.
fn Scan.next(self) -> Int? {
  if @first + @needed > @windows or @untried_start == @untried_end {
    none
  } else {
    @untried_end - 1
  }
}

fn Scan.record(edit self, has_faded: Bool) {
  @measured += 1
  if has_faded {
    @untried_end -= 1
  } else {
    @untried_start = @first + @needed
    @first = @untried_end
    @untried_end = @first + @needed
  }
}

fn Scan.outcome(self) -> Search {
  Search { has_pause: @first + @needed <= @windows, windows: @measured }
}

// Another key's press, which lies between the two. It's in frames.
pub data Other { key: Key, start: Size, end: Size }

// Looks for a sign that the key stopped for the other, however briefly. A sound that only passes
// for a key leaves the held key's tones as they were.
pub fn search_for_stop(track: Track, key: Key, edges: Edges, other: Other) -> Search {
  // A key hasn't stopped unless one of its tones fades between its two presses.
  claim if result.has_pause and edges.end <= other.start <= other.end <= edges.next_start {
    ever_fades(track, key, edges, other.key)
  }

  (rate, window) = (track.rate(), track.audio.frames_in(window_ms))

  // A louder key would otherwise leak into the filter, and hide the fade.
  filter = PairFilter(key, rate, window, ignored: other.key)
  pressed = quieter_press(edges, track, filter)

  // The usual sign is a fade on each side of the other key. One alone may be a dropout.
  reach = track.audio.frames_in(reach_ms)
  before = brief_fade(max(other.start - reach, edges.end), other.start, track, start => {
    is_fade(pressed, levels_from(start, track, filter))
  })

  after = brief_fade(other.end, min(other.end + reach, edges.next_start), track, start => {
    is_fade(pressed, levels_from(start, track, filter))
  })

  if before.has_pause and after.has_pause {
    return Search { has_pause: true, windows: before.windows + after.windows }
  }

  // Or else the key fades while the other sounds on. In a dropout, they both fade.
  other_filter = PairFilter(other.key, rate, window)
  other_pressed = lower_of(
    levels_from(other.start, track, other_filter),
    levels_from(other.end - window, track, other_filter),
  )

  // This keeps clear of the clicks at its ends.
  inset = track.audio.frames_in(step_ms)
  during = brief_fade(other.start + inset, other.end - inset, track, start => {
    is_fade(pressed, levels_from(start, track, filter))
      and not is_fade(other_pressed, levels_from(start, track, other_filter))
  })

  Search { ..during, windows: before.windows + after.windows + 2 * during.windows }
}

// Looks for a fade of 8 ms, in windows that are centered from one frame to the other. `has_faded`
// is given each window's start.
fn brief_fade(from: Int, to: Int, track: Track, has_faded: fn(Int) -> Bool) -> Search {
  spec lead = track.audio.frames_in(24) / 2
  claim if result.has_pause {
    any start: Int { from - lead <= start <= to - lead and has_faded(start) }
  }

  (step, half) = (track.audio.frames_in(step_ms), track.audio.frames_in(window_ms) / 2)
  needed = blur_ms / step_ms + 1
  var scan = Scan { windows: (to - from).floor_div(step) + 1, needed, untried_end: needed }
  while scan.next() is some(at) {
    invariant 0 <= scan.first <= scan.untried_start <= scan.untried_end <= scan.first + needed
    invariant if scan.untried_end < scan.first + needed or scan.untried_start == scan.untried_end {
      any start: Int { from - lead <= start <= to - lead and has_faded(start) }
    }

    scan.record(has_faded(from + at * step - half))
  }

  scan.outcome()
}

fn is_fade(pressed: Pair, now: Pair) -> Bool {
  pressed.low - now.low > fade_db or pressed.high - now.high > fade_db
}

fn quieter_press(edges: Edges, track: Track, filter: PairFilter) -> Pair {
  claim every start: Int {
    if levels_from(start, track, filter) returns now {
      is_fade(result, now) == is_faded_from(start, track, filter, edges)
    }
  }

  // The first press may have swelled or died away, so its level is taken at its louder end.
  opening = levels_from(edges.start, track, filter)
  closing = levels_from(edges.end - filter.size(), track, filter)
  first = Pair { low: max(opening.low, closing.low), high: max(opening.high, closing.high) }
  lower_of(first, levels_from(edges.next_start, track, filter))
}

fn lower_of(first: Pair, second: Pair) -> Pair {
  Pair { low: min(first.low, second.low), high: min(first.high, second.high) }
}

fn levels_from(start: Int, track: Track, filter: PairFilter) -> Pair {
  spec nearest = max(min(start, track.audio.frame_count() - filter.size()), 0)
  claim result == filter.measure(track.samples(nearest, filter.size()))

  filter.measure(track.window(start, filter.size()))
}

// The rule for a pause, as the claims use it. Its numbers are written apart from the code's, so
// that a slip fails the proof. Window 0 is centered on the first press's end, and there's one every
// 4 ms from there to the next press's start.
pub spec fn is_pause(track: Track, key: Key, edges: Edges, min_gap_ms: Int) -> Bool {
  opaque
  any last in 0..=(edges.next_start - edges.end).floor_div(track.audio.frames_in(4)) {
    ends_long_fade(track, key, edges, min_gap_ms, last)
  }
}

// Whether every window up to `last` is faded, from one that's 8 ms more than the minimum gap before
// it, and at least 12 ms.
spec fn ends_long_fade(track: Track, key: Key, edges: Edges, min_gap_ms: Int, last: Int) -> Bool {
  first = last - (max(min_gap_ms + 8, 12) * track.rate()).ceil_div(track.audio.frames_in(4) * 1_000)
  first >= 0 and every at in first..=last { is_faded(track, key, edges, at) }
}

spec fn is_faded(track: Track, key: Key, edges: Edges, at: Int) -> Bool {
  opaque
  size = track.audio.frames_in(24)
  filter = PairFilter(key, track.rate(), size)
  is_faded_from(edges.end + at * track.audio.frames_in(4) - size / 2, track, filter, edges)
}

spec fn is_faded_from(start: Int, track: Track, filter: PairFilter, edges: Edges) -> Bool {
  opaque
  size = filter.size()
  now = levels_from(start, track, filter)
  opening = levels_from(edges.start, track, filter)
  closing = levels_from(edges.end - size, track, filter)
  next = levels_from(edges.next_start, track, filter)
  is_far_below(now.low, opening.low, closing.low, next.low)
    or is_far_below(now.high, opening.high, closing.high, next.high)
}

// A tone has to be over 12 dB below the next press, and as far below one end of the first.
spec fn is_far_below(now: Level, opening: Level, closing: Level, next: Level) -> Bool {
  next - now > 12 and (opening - now > 12 or closing - now > 12)
}

// Whether a tone is faded in any window that's centered between the presses, once the other key's
// tones are filtered out.
pub spec fn ever_fades(track: Track, key: Key, edges: Edges, other: Key) -> Bool {
  opaque
  size = track.audio.frames_in(24)
  filter = PairFilter(key, track.rate(), size, ignored: other)
  any start: Int {
    edges.end <= start + size / 2 <= edges.next_start and is_faded_from(start, track, filter, edges)
  }
}
