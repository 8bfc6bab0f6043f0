// Joins a track's blocks into presses. presses.stet has the rules, and this gives them the line's
// thresholds, and answers their questions from the audio.
part joining_lemmas

import ./blocks { frames_per_block, holds_at, is_alone, keys_in, lasts, measure }
import ./hearing { Block }
import ./keypad { Key }
import ./presses { Lapse, Press, Release }
import ./releases
import ./thresholds { Milliseconds, Thresholds }
import ./track { Track }
import ./wav { SampleRate }

pub fn presses_in(blocks: [Block], track: Track, limits: Thresholds) -> List<Press> {
  proved require blocks == measure(track, limits)

  claim every press in result { has_true_ends(blocks, press, limits) }

  // Wherever that many blocks meet the rule, there's a press of that key. A press of another takes
  // them in only if they're a single block, or it didn't stop for them.
  claim every start in 0..blocks.size {
    every key: Key {
      if lasts(blocks, start, key, limits) {
        any press in result {
          press.start <= start
            and start + limits.min_blocks <= press.end
            and (press.key == key
              or is_alone(blocks, start, key, limits)
              or is_held_under(track, limits, press, start))
        }
      }
    }
  }

  claim every i in 1..result.size {
    presses.are_apart(result[i - 1], result[i], gap_blocks(track.rate(), limits.min_gap_ms))
  }

  claim every later in 0..result.size {
    every earlier in 0..later {
      if result[earlier].key == result[later].key {
        is_over_by(track, limits, result[earlier], result[later].start)
      }
    }
  }

  // Blocks that miss a limit, or pass for another key, never split a press by themselves.
  claim every later in 0..result.size {
    every earlier in 0..later {
      if presses.is_repeat(result, earlier, later) {
        releases.is_found(track, limits.min_gap_ms, :pause(result[earlier].until(result[later])))
      }
    }
  }

  // No press reaches across a pause.
  claim every press in result { is_unbroken(track, limits, press) }

  claim result == join(keys_in(blocks, limits), track, limits)

  heard = keys_in(blocks, limits)
  spec pieces = pieces_in(heard, track, limits)
  prove every start in 0..blocks.size {
    every key: Key {
      if lasts(blocks, start, key, limits) {
        presses.is_held(heard, key, start, start + limits.min_blocks)
          and presses.is_covered(heard, pieces, start, start + limits.min_blocks)
      }
    }
  }

  prove every piece in pieces { has_true_ends(blocks, piece, limits) }
  prove every piece in pieces {
    every at in piece.start..piece.end { is_heard_soon(track, limits, piece, at) }
  }

  proof pieces_are_real(blocks, pieces, limits)
  joined = join(heard, track, limits)
  proof none_is_lost(track, limits, pieces, joined)
  prove every press in joined { is_unbroken(track, limits, press) } by {
    is_made_whole(track, limits, pieces, press)
  }

  joined
}

pub fn pieces_in(heard: [Key?], track: Track, limits: Thresholds) -> List<Press> {
  presses.find(heard, limits.min_blocks, gap_blocks(track.rate(), limits.min_gap_ms))
}

// How many blocks have to lack a key before it counts as released. The first and last of them may
// have been spoiled by just a moment of the pause, so only those between show how long it was.
fn gap_blocks(sample_rate: SampleRate, min_gap_ms: Milliseconds) -> Size {
  // It's the fewest that show the gap. At some rates a block is a little over 12 ms.
  spec frames = frames_per_block(sample_rate)
  claim (result - 2) * frames * 1_000 >= min_gap_ms * sample_rate > (result - 3) * frames * 1_000

  (min_gap_ms * sample_rate).ceil_div(frames_per_block(sample_rate) * 1_000) + 2
}

pub fn join(heard: [Key?], track: Track, limits: Thresholds) -> List<Press> {
  claim every later in 0..result.size {
    every earlier in 0..later {
      if result[earlier].key == result[later].key {
        is_over_by(track, limits, result[earlier], result[later].start)
      }
    }
  }

  claim every later in 0..result.size {
    every earlier in 0..later {
      if presses.is_repeat(result, earlier, later) {
        releases.is_found(track, limits.min_gap_ms, :pause(result[earlier].until(result[later])))
      }
    }
  }

  spec pieces = pieces_in(heard, track, limits)
  claim every press in result { is_joined_without_pause(track, limits, pieces, press) }
  claim every piece in pieces {
    any press in result { takes_in(track, limits, pieces, press, piece) }
  }

  presses.join(
    pieces_in(heard, track, limits),
    release => releases.is_found(track, limits.min_gap_ms, release),
  )
}

// The press begins with the minimum number of blocks, all of which meet the rule for its key, and
// ends with one that does. The blocks on either side of it don't.
pub spec fn has_true_ends(blocks: [Block], press: Press, limits: Thresholds) -> Bool {
  press.start + limits.min_blocks <= press.end <= blocks.size
    and lasts(blocks, press.start, press.key, limits)
    and holds_at(blocks, press.end - 1, press.key, limits)
    and not holds_at(blocks, press.start - 1, press.key, limits)
    and not holds_at(blocks, press.end, press.key, limits)
}

pub spec fn is_unbroken(track: Track, limits: Thresholds, press: Press) -> Bool {
  every at in press.start..press.end {
    is_heard_soon(track, limits, press, at) or is_bridged(track, limits, press, at)
  }
}

// Whether the press's key is heard at this block, or before a full gap has passed.
spec fn is_heard_soon(track: Track, limits: Thresholds, press: Press, at: Int) -> Bool {
  any next in at..press.end {
    next - at < gap_blocks(track.rate(), limits.min_gap_ms)
      and holds_at(measure(track, limits), next, press.key, limits)
  }
}

// Whether the block lies in a lapse of the press that was searched, and had no pause.
spec fn is_bridged(track: Track, limits: Thresholds, press: Press, at: Int) -> Bool {
  any lapse: Lapse {
    lapse.is_in(press)
      and is_real(measure(track, limits), lapse, limits)
      and lapse.press.end <= at < lapse.next_start
      and not releases.is_found(track, limits.min_gap_ms, :pause(lapse))
  }
}

// Whether the press was let go, for a pause or for another key, before some block up to `last`.
pub spec fn is_over_by(track: Track, limits: Thresholds, press: Press, last: Size) -> Bool {
  opaque
  any release: Release {
    release.ends(press, last) and releases.is_found(track, limits.min_gap_ms, release)
  }
}

// Whether the block is in a real press of another key, which lies in a lapse of this press, and for
// which this key didn't stop.
pub spec fn is_held_under(track: Track, limits: Thresholds, press: Press, at: Int) -> Bool {
  opaque
  blocks = measure(track, limits)
  any stop: Release {
    stop is :stop(lapse, other)
      and lapse.is_in(press)
      and is_real(blocks, lapse, limits)
      and lapse.has(other)
      and has_true_ends(blocks, other, limits)
      and other.key != press.key
      and other.start <= at < other.end
      and not releases.is_found(track, limits.min_gap_ms, stop)
  }
}

// Whether a real press ends where the lapse starts, and its key is heard in full where it ends.
spec fn is_real(blocks: [Block], lapse: Lapse, limits: Thresholds) -> Bool {
  opaque
  has_true_ends(blocks, lapse.press, limits)
    and lasts(blocks, lapse.next_start, lapse.press.key, limits)
}
