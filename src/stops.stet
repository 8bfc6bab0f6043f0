// Tells whether a key stopped for another that's heard between two presses of it. A sound that only
// passes for a key leaves the held key's tones as they were.
import ./fades { Edges, Scan, Search, is_fade, levels_from, step_ms, window_ms }
import ./goertzel { PairFilter }
import ./keypad { Key }
import ./track { Track }

// A tone has to fade for this long to show a stop.
const brief_fade_ms = 8

// A fade is beside another key's press if it's this near. Noise can cost a press a block or two.
const reach_ms = 48

// Another key's press, which lies between the two. It's in frames.
pub data Other { key: Key, start: Size, end: Size }

// Looks for a sign that the key stopped for the other. The minimum gap has no say in this.
pub fn search(track: Track, key: Key, edges: Edges, other: Other) -> Search {
  // A key hasn't stopped unless one of its tones fades between its two presses.
  claim if result.is_found and edges.end <= other.start <= other.end <= edges.next_start {
    ever_fades(track, key, edges, other.key)
  }

  (rate, window) = (track.rate(), track.audio.frames_in(window_ms))

  // A louder key would otherwise leak into the filter, and hide the fade.
  filter = PairFilter(key, rate, window, ignored: other.key)
  pressed = fades.quieter_press(edges, track, filter)

  // The usual sign is a fade on each side of the other key. One alone may be a dropout.
  reach = track.audio.frames_in(reach_ms)
  before = brief_fade(max(other.start - reach, edges.end), other.start, track, start => {
    is_fade(pressed, levels_from(start, track, filter))
  })

  after = brief_fade(other.end, min(other.end + reach, edges.next_start), track, start => {
    is_fade(pressed, levels_from(start, track, filter))
  })

  if before.is_found and after.is_found {
    return Search { is_found: true, windows: before.windows + after.windows }
  }

  // Or else the key fades while the other sounds on. In a dropout, they both fade.
  other_filter = PairFilter(other.key, rate, window)
  other_pressed = fades.lower_of(
    levels_from(other.start, track, other_filter),
    levels_from(other.end - window, track, other_filter),
  )

  // This keeps clear of the clicks at its ends.
  inset = track.audio.frames_in(step_ms)
  during = brief_fade(other.start + inset, other.end - inset, track, start => {
    is_fade(pressed, levels_from(start, track, filter))
      and not is_fade(other_pressed, levels_from(start, track, other_filter))
  })

  Search { ..during, windows: before.windows + after.windows + 2 * during.windows }
}

// Looks for a brief fade, in windows that are centered from one frame to the other. `has_faded`
// is given each window's start.
fn brief_fade(from: Int, to: Int, track: Track, has_faded: fn(Int) -> Bool) -> Search {
  spec lead = track.audio.frames_in(24) / 2
  claim if result.is_found {
    any start: Int { from - lead <= start <= to - lead and has_faded(start) }
  }

  (step, half) = (track.audio.frames_in(step_ms), track.audio.frames_in(window_ms) / 2)
  needed = brief_fade_ms / step_ms + 1
  var scan = Scan { windows: (to - from).floor_div(step) + 1, needed, untried_end: needed }
  while scan.next() is some(at) {
    invariant 0 <= scan.first <= scan.untried_start <= scan.untried_end <= scan.first + needed
    invariant if scan.untried_end < scan.first + needed or scan.untried_start == scan.untried_end {
      any start: Int { from - lead <= start <= to - lead and has_faded(start) }
    }

    scan.record(has_faded(from + at * step - half))
  }

  scan.outcome()
}

// Whether a tone is faded in any window that's centered between the presses, once the other key's
// tones are filtered out.
pub spec fn ever_fades(track: Track, key: Key, edges: Edges, other: Key) -> Bool {
  opaque
  size = track.audio.frames_in(24)
  filter = PairFilter(key, track.rate(), size, ignored: other)
  any start: Int {
    edges.end <= start + size / 2 <= edges.next_start
      and fades.is_faded_from(start, track, filter, edges)
  }
}
