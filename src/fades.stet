// Measures whether a key's tones have faded between two presses of it. A block can miss a limit
// while the tones sound on, so this goes back to the audio, and asks only how loud they are.
import ./goertzel { PairFilter }
import ./hearing { Level, Pair }
import ./thresholds { Decibels }
import ./track { Track }

// A tone has faded once it's more than this far below its level in the quieter press.
const fade_db: Decibels = 12

// A tapered window has to be two blocks long to tell the low tones apart as well as a block does.
pub const window_ms = 24
pub const step_ms = 4

// The frame at which one press starts, the one at which it ends, and the start of the next.
pub data Edges { start: Size, end: Size, next_start: Size }

pub fn is_fade(pressed: Pair, now: Pair) -> Bool {
  pressed.low - now.low > fade_db or pressed.high - now.high > fade_db
}

pub fn quieter_press(edges: Edges, track: Track, filter: PairFilter) -> Pair {
  claim every start: Int {
    if levels_from(start, track, filter) returns now {
      is_fade(result, now) == is_faded_from(start, track, filter, edges)
    }
  }

  // The first press may have swelled or died away, so its level is taken at its louder end.
  opening = levels_from(edges.start, track, filter)
  closing = levels_from(edges.end - filter.size(), track, filter)
  first = Pair { low: max(opening.low, closing.low), high: max(opening.high, closing.high) }
  lower_of(first, levels_from(edges.next_start, track, filter))
}

pub fn lower_of(first: Pair, second: Pair) -> Pair {
  Pair { low: min(first.low, second.low), high: min(first.high, second.high) }
}

pub fn levels_from(start: Int, track: Track, filter: PairFilter) -> Pair {
  spec nearest = max(min(start, track.audio.frame_count() - filter.size()), 0)
  claim result == filter.measure(track.samples(nearest, filter.size()))

  filter.measure(track.window(start, filter.size()))
}

// Whether a search found what it was looking for, and how many windows it measured along the way.
pub data Search { is_found: Bool, windows: Int }

// Looks for `needed` faded windows in a row. It tries the run that starts at `first` from its end,
// since a window that isn't faded rules out every run that has it.
pub data Scan {
  windows: Int,
  needed: Int,
  first: Int = 0,
  untried_start: Int = 0,
  untried_end: Int,
  measured: Int = 0,
}

// The window to measure, or none if the scan is over.
pub fn Scan.next(self) -> Int? {
  if @first + @needed > @windows or @untried_start == @untried_end {
    none
  } else {
    @untried_end - 1
  }
}

pub fn Scan.record(edit self, has_faded: Bool) {
  @measured += 1
  if has_faded {
    @untried_end -= 1
  } else {
    @untried_start = @first + @needed
    @first = @untried_end
    @untried_end = @first + @needed
  }
}

pub fn Scan.outcome(self) -> Search {
  Search { is_found: @first + @needed <= @windows, windows: @measured }
}

// The rule for a fade, as the claims use it. Its numbers are written apart from the code's, so that
// a slip fails the proof.
pub spec fn is_faded_from(start: Int, track: Track, filter: PairFilter, edges: Edges) -> Bool {
  opaque
  size = filter.size()
  now = levels_from(start, track, filter)
  opening = levels_from(edges.start, track, filter)
  closing = levels_from(edges.end - size, track, filter)
  next = levels_from(edges.next_start, track, filter)
  is_far_below(now.low, opening.low, closing.low, next.low)
    or is_far_below(now.high, opening.high, closing.high, next.high)
}

// A tone has to be over 12 dB below the next press, and as far below one end of the first.
spec fn is_far_below(now: Level, opening: Level, closing: Level, next: Level) -> Bool {
  next - now > 12 and (opening - now > 12 or closing - now > 12)
}
