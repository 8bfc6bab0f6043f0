// Tells whether a key paused between two presses of it, for as long as the minimum gap.
import ./fades { Edges, Scan, Search, is_fade, levels_from, step_ms, window_ms }
import ./goertzel { PairFilter }
import ./keypad { Key }
import ./thresholds { Milliseconds }
import ./track { Track }

// A window that's centered just outside a silence holds part of it, and may seem faded too. So the
// faded windows' centers have to span this much more than the minimum gap.
const blur_ms = 8

// The click as a loud sound starts or stops can cancel a held tone, but not for this long.
const least_fade_ms = 12

// Looks for a stretch in which one tone or the other is faded throughout the minimum gap.
pub fn search(track: Track, key: Key, edges: Edges, min_gap_ms: Milliseconds) -> Search {
  claim result.is_found == is_pause(track, key, edges, min_gap_ms)

  // Whatever is measured, presses that are no more than the minimum gap apart are never parted.
  claim if result.is_found {
    (edges.next_start - edges.end) * 1_000 > min_gap_ms * track.rate()
  }

  window = track.audio.frames_in(window_ms)
  filter = PairFilter(key, track.rate(), window)
  pressed = fades.quieter_press(edges, track, filter)
  step = track.audio.frames_in(step_ms)
  windows = (edges.next_start - edges.end).floor_div(step) + 1
  needed = track.audio.frames_in(max(min_gap_ms + blur_ms, least_fade_ms)).ceil_div(step) + 1
  prove needed - 1 == (max(min_gap_ms + 8, 12) * track.rate()).ceil_div(step * 1_000)

  var scan = Scan { windows, needed, untried_end: needed }
  while scan.next() is some(at) {
    // No long fade starts before `first`, and all that's been tried of the one there is faded.
    invariant scan.windows == windows and scan.needed == needed
    invariant 0 <= scan.first <= scan.untried_start <= scan.untried_end <= scan.first + needed
    invariant every i in scan.first..scan.untried_start { is_faded(track, key, edges, i) }
    invariant every i in scan.untried_end..scan.first + needed { is_faded(track, key, edges, i) }

    invariant every last in 0..scan.first + needed - 1 {
      not ends_long_fade(track, key, edges, min_gap_ms, last)
    }

    now = levels_from(edges.end + at * step - window / 2, track, filter)
    has_faded = is_fade(pressed, now)
    prove has_faded == is_faded(track, key, edges, at)
    scan.record(has_faded)
  }

  prove if scan.outcome().is_found {
    ends_long_fade(track, key, edges, min_gap_ms, scan.first + needed - 1)
  }

  scan.outcome()
}

// The rule for a pause, as the claims use it. Its numbers are written apart from the code's, so
// that a slip fails the proof. Window 0 is centered on the first press's end, and there's one every
// 4 ms from there to the next press's start.
pub spec fn is_pause(track: Track, key: Key, edges: Edges, min_gap_ms: Int) -> Bool {
  opaque
  any last in 0..=(edges.next_start - edges.end).floor_div(track.audio.frames_in(4)) {
    ends_long_fade(track, key, edges, min_gap_ms, last)
  }
}

// Whether every window up to `last` is faded, from one that's 8 ms more than the minimum gap before
// it, and at least 12 ms.
spec fn ends_long_fade(track: Track, key: Key, edges: Edges, min_gap_ms: Int, last: Int) -> Bool {
  first = last - (max(min_gap_ms + 8, 12) * track.rate()).ceil_div(track.audio.frames_in(4) * 1_000)
  first >= 0 and every at in first..=last { is_faded(track, key, edges, at) }
}

spec fn is_faded(track: Track, key: Key, edges: Edges, at: Int) -> Bool {
  opaque
  size = track.audio.frames_in(24)
  filter = PairFilter(key, track.rate(), size)
  fades.is_faded_from(edges.end + at * track.audio.frames_in(4) - size / 2, track, filter, edges)
}
