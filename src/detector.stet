// Finds the digits in a recording, by joining its blocks into presses.
import ./blocks { counts, frames_per_block, holds_at, is_alone, keys_in, lasts, measure }
import ./hearing { Block }
import ./keypad { Key }
import ./measurements { Measurements }
import ./pauses
import ./presses { Press }
import ./thresholds { Milliseconds, Thresholds }
import ./track { Track }
import ./wav { SampleRate }

pub data Digit { key: Key, start_ms: Int, end_ms: Int, measured: Measurements, press: Press }

// How many blocks have to lack a key before it counts as released. The first and last of them may
// have been spoiled by just a moment of the pause, so only those between show how long it was.
fn gap_blocks(sample_rate: SampleRate, min_gap_ms: Milliseconds) -> Size {
  // It's the fewest that show the gap. At some rates a block is a little over 12 ms.
  spec frames = frames_per_block(sample_rate)
  claim (result - 2) * frames * 1_000 >= min_gap_ms * sample_rate > (result - 3) * frames * 1_000

  (min_gap_ms * sample_rate).ceil_div(frames_per_block(sample_rate) * 1_000) + 2
}

pub fn detect(track: Track, limits: Thresholds) -> List<Digit> {
  // Every digit lies inside the recording.
  claim every digit in result {
    0 <= digit.start_ms < digit.end_ms <= track.audio.duration_ms()
  }

  // Digits are in order, and the same one comes twice running only after the minimum gap.
  claim every i in 1..result.size {
    (first, second) = (result[i - 1], result[i])
    second.start_ms - first.end_ms >= if first.key == second.key { limits.min_gap_ms } else { 0 }
  }

  // The digits are the keys of the presses, with none added or dropped.
  spec pressed = presses_in(measure(track, limits), track, limits)
  claim result.map(digit => digit.key) == pressed.map(press => press.key)
  claim result.map(digit => digit.press) == pressed

  // A digit's times are those of the blocks in which its key was held, and no pause lies between
  // them.
  claim every i, digit in result {
    is_time_of(track, pressed[i].start, digit.start_ms)
      and is_time_of(track, pressed[i].end, digit.end_ms)
      and is_held_for(measure(track, limits), pressed[i], limits)
      and is_unbroken(track, limits, pressed[i])
  }

  // A key whose tones never fade is reported at most once, whatever sounds over it.
  claim every later in 0..result.size {
    every earlier in 0..later {
      if result[earlier].key == result[later].key {
        is_over_by(track, limits, pressed[earlier], pressed[later].start)
      }
    }
  }

  // A press that meets the thresholds is reported, unless the second look's rule refuses it, or
  // another key is held right through it.
  spec block_count = track.audio.frame_count() / frames_per_block(track.rate())
  claim every start in 0..=block_count - limits.min_blocks {
    every key: Key {
      if every at in start..start + limits.min_blocks { counts(track, limits, at, key) } {
        any i in 0..result.size {
          pressed[i].start <= start
            and start + limits.min_blocks <= pressed[i].end
            and (result[i].key == key
              or is_alone(measure(track, limits), start, key, limits)
              or sounds_under(track, limits, pressed[i].key, start))
        }
      }
    }
  }

  blocks = measure(track, limits)
  found = presses_in(blocks, track, limits)

  // Rounding times down never makes a full gap seem shorter than the minimum.
  prove every i in 1..found.size {
    start_ms(track, found[i].start) - start_ms(track, found[i - 1].end)
      >= if found[i - 1].key == found[i].key { limits.min_gap_ms } else { 0 }
  }

  found.map(press => digit_of(press, blocks, track, limits))
}

pub fn spelled(digits: [Digit]) -> List<u8> { digits.map(digit => u8(digit.key.symbol())) }

pub fn digit_of(press: Press, blocks: [Block], track: Track, limits: Thresholds) -> Digit {
  Digit {
    key: press.key,
    start_ms: start_ms(track, press.start),
    end_ms: start_ms(track, press.end),
    measured: measurements.of_press(blocks[press.start..press.end], press.key, limits),
    press,
  }
}

fn start_ms(track: Track, block: Size) -> Int {
  track.audio.ms_at(block * frames_per_block(track.rate()))
}

pub fn presses_in(blocks: [Block], track: Track, limits: Thresholds) -> List<Press> {
  proved require blocks == measure(track, limits)

  claim every press in result { is_held_for(blocks, press, limits) }

  // Wherever that many blocks meet the rule, there's a press of that key. A press of another takes
  // them in only if they're a single block, or it didn't stop for them.
  claim every start in 0..blocks.size {
    every key: Key {
      if lasts(blocks, start, key, limits) {
        any press in result {
          press.start <= start
            and start + limits.min_blocks <= press.end
            and (press.key == key
              or is_alone(blocks, start, key, limits)
              or sounds_under(track, limits, press.key, start))
        }
      }
    }
  }

  claim every i in 1..result.size {
    presses.are_apart(result[i - 1], result[i], gap_blocks(track.rate(), limits.min_gap_ms))
  }

  claim every later in 0..result.size {
    every earlier in 0..later {
      if result[earlier].key == result[later].key {
        is_over_by(track, limits, result[earlier], result[later].start)
      }
    }
  }

  // Blocks that miss a limit, or pass for another key, never split a press by themselves.
  claim every later in 0..result.size {
    every earlier in 0..later {
      if presses.is_repeat(result, earlier, later) {
        is_let_go(track, limits, result[earlier], none, result[later].start)
      }
    }
  }

  // No press reaches across a pause.
  claim every press in result { is_unbroken(track, limits, press) }

  claim result == presses_for(keys_in(blocks, limits), track, limits)

  heard = keys_in(blocks, limits)
  spec pieces = pieces_for(heard, track, limits)
  prove every start in 0..blocks.size {
    every key: Key {
      if lasts(blocks, start, key, limits) {
        presses.is_held(heard, key, start, start + limits.min_blocks)
          and presses.is_covered(heard, pieces, start, start + limits.min_blocks)
      }
    }
  }

  prove every piece in pieces {
    lasts(blocks, piece.start, piece.key, limits)
      and holds_at(blocks, piece.end - 1, piece.key, limits)
  }

  prove every piece in pieces {
    every at in piece.start..piece.end { is_heard_soon(track, limits, piece, at) }
  }

  joined = presses_for(heard, track, limits)
  proof none_is_lost(track, limits, blocks, pieces, joined)
  prove every press in joined { is_unbroken(track, limits, press) } by {
    is_made_whole(track, limits, blocks, pieces, press)
  }

  joined
}

pub fn pieces_for(heard: [Key?], track: Track, limits: Thresholds) -> List<Press> {
  presses.find(heard, limits.min_blocks, gap_blocks(track.rate(), limits.min_gap_ms))
}

pub fn presses_for(heard: [Key?], track: Track, limits: Thresholds) -> List<Press> {
  claim every later in 0..result.size {
    every earlier in 0..later {
      if result[earlier].key == result[later].key {
        is_over_by(track, limits, result[earlier], result[later].start)
      }
    }
  }

  claim every later in 0..result.size {
    every earlier in 0..later {
      if presses.is_repeat(result, earlier, later) {
        is_let_go(track, limits, result[earlier], none, result[later].start)
      }
    }
  }

  spec pieces = pieces_for(heard, track, limits)
  claim every press in result {
    every at in press.start..press.end {
      presses.is_in_piece(pieces, press, at) or is_bridged(track, limits, pieces, press, at)
    }
  }

  presses.join(
    pieces_for(heard, track, limits),
    (held, other, next) => is_let_go(track, limits, held, other, next),
  )
}

// Whether there's a pause between the press and the block at which its key is next heard. Or, given
// another key's press that lies between them, whether the key stopped for that.
pub fn is_let_go(
  track: Track,
  limits: Thresholds,
  press: Press,
  other: Press?,
  next_start: Size,
) -> Bool {
  // The search is for this press's key, over just the audio between the two, with the line's gap.
  spec frames = frames_per_block(track.rate())
  spec edges = pauses.Edges {
    start: press.start * frames,
    end: press.end * frames,
    next_start: next_start * frames,
  }

  claim if other is none {
    result == pauses.is_pause(track, press.key, edges, limits.min_gap_ms)
  }

  claim if result and other is some(between) and presses.lies_between(press, other, next_start) {
    pauses.ever_fades(track, press.key, edges, between.key)
  }

  search_after(track, limits, press, other, next_start).has_pause
}

pub fn search_after(
  track: Track,
  limits: Thresholds,
  press: Press,
  other: Press?,
  next_start: Size,
) -> pauses.Search {
  size = frames_per_block(track.rate())
  edges = pauses.Edges {
    start: press.start * size,
    end: press.end * size,
    next_start: next_start * size,
  }

  if other is some(between) {
    in_frames = pauses.Other {
      key: between.key,
      start: between.start * size,
      end: between.end * size,
    }

    return pauses.search_for_stop(track, press.key, edges, in_frames)
  }

  pauses.search(track, press.key, edges, limits.min_gap_ms)
}

// Whether the block begins in that millisecond.
spec fn is_time_of(track: Track, block: Int, ms: Int) -> Bool {
  rate = track.rate()
  ms * rate <= block * frames_per_block(rate) * 1_000 < (ms + 1) * rate
}

// The press begins with the minimum number of blocks, all of which meet the rule for its key, and
// ends with one that does. The blocks on either side of it don't.
spec fn is_held_for(blocks: [Block], press: Press, limits: Thresholds) -> Bool {
  press.start + limits.min_blocks <= press.end <= blocks.size
    and lasts(blocks, press.start, press.key, limits)
    and holds_at(blocks, press.end - 1, press.key, limits)
    and not holds_at(blocks, press.start - 1, press.key, limits)
    and not holds_at(blocks, press.end, press.key, limits)
}

// Whether the press's key is heard at this block, or before a full gap has passed.
spec fn is_heard_soon(track: Track, limits: Thresholds, press: Press, at: Int) -> Bool {
  any next in at..press.end {
    next - at < gap_blocks(track.rate(), limits.min_gap_ms)
      and holds_at(measure(track, limits), next, press.key, limits)
  }
}

// Whether the block lies in a stretch of the press that was searched, and had no pause.
spec fn is_held_through(track: Track, limits: Thresholds, press: Press, at: Int) -> Bool {
  any end in press.start + 1..=at {
    any next in at + 1..press.end { is_bridge(track, limits, press, end, next) }
  }
}

// Whether the key is heard just before `end`, and in full from `next`, with no pause found between.
spec fn is_bridge(track: Track, limits: Thresholds, press: Press, end: Size, next: Size) -> Bool {
  blocks = measure(track, limits)
  holds_at(blocks, end - 1, press.key, limits)
    and lasts(blocks, next, press.key, limits)
    and not is_let_go(track, limits, Press { ..press, end }, none, next)
}

// Whether the press was let go, for a pause or for another key, before some block up to `last`.
spec fn is_over_by(track: Track, limits: Thresholds, press: Press, last: Size) -> Bool {
  presses.is_over_by(
    press,
    last,
    (held, other, next) => is_let_go(track, limits, held, other, next),
  )
}

// Whether the block is in a press, between two of the key's, for which the key didn't stop.
spec fn sounds_under(track: Track, limits: Thresholds, key: Key, at: Int) -> Bool {
  opaque
  any piece: Press {
    piece.start <= at < piece.end
      and presses.is_held_under(
        key,
        piece,
        (held, other, next) => is_let_go(track, limits, held, other, next),
      )
  }
}

spec fn is_unbroken(track: Track, limits: Thresholds, press: Press) -> Bool {
  every at in press.start..press.end {
    is_heard_soon(track, limits, press, at) or is_held_through(track, limits, press, at)
  }
}

spec fn takes_in(track: Track, limits: Thresholds, press: Press, piece: Press) -> Bool {
  presses.takes_in(press, piece, (held, other, next) => is_let_go(track, limits, held, other, next))
}

spec fn is_bridged(
  track: Track,
  limits: Thresholds,
  pieces: [Press],
  press: Press,
  at: Int,
) -> Bool {
  presses.is_bridged(
    pieces,
    press,
    at,
    (held, other, next) => is_let_go(track, limits, held, other, next),
  )
}

// Whatever lies in a piece lies in the press that takes it in.
proof fn none_is_lost(
  track: Track,
  limits: Thresholds,
  blocks: [Block],
  pieces: [Press],
  joined: [Press],
) {
  require every piece in pieces {
    piece.start + limits.min_blocks <= piece.end
      and not holds_at(blocks, piece.start - 1, piece.key, limits)
      and not holds_at(blocks, piece.end, piece.key, limits)
  }

  require every piece in pieces {
    any press in joined { takes_in(track, limits, press, piece) }
  }

  claim every piece in pieces {
    every start in piece.start..piece.end {
      any press in joined {
        press.start <= start
          and piece.end <= press.end
          and (press.key == piece.key
            or is_alone(blocks, start, piece.key, limits)
            or sounds_under(track, limits, press.key, start))
      }
    }
  }
}

// A press is unbroken if its pieces are, and the stretches between them are bridged.
proof fn is_made_whole(
  track: Track,
  limits: Thresholds,
  blocks: [Block],
  pieces: [Press],
  press: Press,
) {
  require measure(track, limits) returns _, blocks == measure(track, limits)
  require every piece in pieces {
    piece.start < piece.end
      and lasts(blocks, piece.start, piece.key, limits)
      and holds_at(blocks, piece.end - 1, piece.key, limits)
  }

  require every piece in pieces {
    every at in piece.start..piece.end { is_heard_soon(track, limits, piece, at) }
  }

  require every at in press.start..press.end {
    presses.is_in_piece(pieces, press, at) or is_bridged(track, limits, pieces, press, at)
  }

  claim is_unbroken(track, limits, press)
}
