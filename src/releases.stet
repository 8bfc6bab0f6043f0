// Looks in the audio for a release that presses.stet asks about. That counts in blocks, and the
// searches count in frames.
import ./blocks { frames_per_block }
import ./fades { Edges, Search }
import ./pauses
import ./presses { Lapse, Release }
import ./stops
import ./thresholds { Milliseconds }
import ./track { Track }

pub fn is_found(track: Track, min_gap_ms: Milliseconds, release: Release) -> Bool {
  // Each search is for the press's key, over just the audio of its lapse.
  claim if release is :pause(lapse) {
    result == pauses.is_pause(track, lapse.press.key, edges_of(lapse, track), min_gap_ms)
  }

  claim if result and release is :stop(lapse, other) and lapse.has(other) {
    stops.ever_fades(track, lapse.press.key, edges_of(lapse, track), other.key)
  }

  search(track, min_gap_ms, release).is_found
}

pub fn search(track: Track, min_gap_ms: Milliseconds, release: Release) -> Search {
  match release {
    :pause(lapse) => pauses.search(track, lapse.press.key, edges_of(lapse, track), min_gap_ms)
    :stop(lapse, other) => {
      size = frames_per_block(track.rate())
      in_frames = stops.Other { key: other.key, start: other.start * size, end: other.end * size }
      stops.search(track, lapse.press.key, edges_of(lapse, track), in_frames)
    }
  }
}

fn edges_of(lapse: Lapse, track: Track) -> Edges {
  // The claims above call this too, so they wouldn't notice a slip in it.
  spec frames = frames_per_block(track.rate())
  claim (result.start, result.end, result.next_start)
    == (lapse.press.start * frames, lapse.press.end * frames, lapse.next_start * frames)

  size = frames_per_block(track.rate())
  Edges {
    start: lapse.press.start * size,
    end: lapse.press.end * size,
    next_start: lapse.next_start * size,
  }
}
