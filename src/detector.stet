// Finds the digits in a recording. It splits the audio into blocks, and joins the steps in
// goertzel.stet, hearing.stet, presses.stet and pauses.stet.
import ./goertzel
import ./hearing { Block, Pair }
import ./keypad { Key }
import ./measurements { Measurements }
import ./pauses
import ./presses { Press }
import ./thresholds { Milliseconds, Thresholds }
import ./wav { Audio, Channel, SampleRate }

pub data Digit { key: Key, start_ms: Int, end_ms: Int, measured: Measurements, press: Press }

// Each filter is then deaf at 83 Hz from its tone, which is about where the next low tone lies. A
// longer block would miss some presses of 40 ms, the shortest that a receiver has to accept.
const block_ms = 12

fn frames_per_block(sample_rate: SampleRate) -> Size {
  // It's the fewest that last 12 ms.
  claim 0 <= result * 1_000 - 12 * sample_rate < 1_000

  (block_ms * sample_rate).ceil_div(1_000)
}

// How many blocks have to lack a key before it counts as released. The first and last of them may
// have been spoiled by just a moment of the pause, so only those between show how long it was.
fn gap_blocks(sample_rate: SampleRate, min_gap_ms: Milliseconds) -> Size {
  // It's the fewest that show the gap. At some rates a block is a little over 12 ms.
  spec frames = frames_per_block(sample_rate)
  claim (result - 2) * frames * 1_000 >= min_gap_ms * sample_rate > (result - 3) * frames * 1_000

  (min_gap_ms * sample_rate).ceil_div(frames_per_block(sample_rate) * 1_000) + 2
}

// With no channel, it listens to the mix of them all.
pub fn detect(audio: Audio, channel: Channel?, limits: Thresholds) -> List<Digit> {
  require (channel else 1) <= audio.format.channels

  // Every digit lies inside the recording.
  claim every digit in result { 0 <= digit.start_ms < digit.end_ms <= audio.duration_ms() }

  // Digits are in order, and the same one comes twice running only after the minimum gap.
  claim every i in 1..result.size {
    (first, second) = (result[i - 1], result[i])
    second.start_ms - first.end_ms >= if first.key == second.key { limits.min_gap_ms } else { 0 }
  }

  // The digits are the keys of the presses, with none added or dropped.
  spec pressed = presses_in(measure(audio, channel, limits), audio, channel, limits)
  claim result.map(digit => digit.key) == pressed.map(press => press.key)
  claim result.map(digit => digit.press) == pressed

  // A digit's times are those of the blocks in which its key was held, and no pause lies between
  // them.
  claim every i, digit in result {
    is_time_of(audio, pressed[i].start, digit.start_ms)
      and is_time_of(audio, pressed[i].end, digit.end_ms)
      and is_held_for(measure(audio, channel, limits), pressed[i], limits)
      and is_unbroken(audio, channel, limits, pressed[i])
  }

  // A key whose tones never fade is reported at most once, whatever sounds over it.
  claim every later in 0..result.size {
    every earlier in 0..later {
      if result[earlier].key == result[later].key {
        is_over_by(audio, channel, limits, pressed[earlier], pressed[later].start)
      }
    }
  }

  // A press that meets the thresholds is reported, unless the second look's rule refuses it, or
  // another key is held right through it.
  spec block_count = audio.frame_count() / frames_per_block(audio.format.sample_rate)
  claim every start in 0..=block_count - limits.min_blocks {
    every key: Key {
      if every at in start..start + limits.min_blocks { counts(audio, channel, limits, at, key) } {
        any i in 0..result.size {
          pressed[i].start <= start
            and start + limits.min_blocks <= pressed[i].end
            and (result[i].key == key
              or is_alone(measure(audio, channel, limits), start, key, limits)
              or sounds_under(audio, channel, limits, pressed[i].key, start))
        }
      }
    }
  }

  blocks = measure(audio, channel, limits)
  found = presses_in(blocks, audio, channel, limits)

  // Rounding times down never makes a full gap seem shorter than the minimum.
  prove every i in 1..found.size {
    start_ms(audio, found[i].start) - start_ms(audio, found[i - 1].end)
      >= if found[i - 1].key == found[i].key { limits.min_gap_ms } else { 0 }
  }

  found.map(press => digit_of(press, blocks, audio, limits))
}

pub fn spelled(digits: [Digit]) -> List<u8> { digits.map(digit => u8(digit.key.symbol())) }

pub fn digit_of(press: Press, blocks: [Block], audio: Audio, limits: Thresholds) -> Digit {
  Digit {
    key: press.key,
    start_ms: start_ms(audio, press.start),
    end_ms: start_ms(audio, press.end),
    measured: measurements.of_press(blocks[press.start..press.end], press.key, limits),
    press,
  }
}

fn start_ms(audio: Audio, block: Size) -> Int {
  audio.ms_at(block * frames_per_block(audio.format.sample_rate))
}

// What's left over after the last whole block is too short to measure.
pub fn measure(audio: Audio, channel: Channel?, limits: Thresholds) -> List<Block> {
  require (channel else 1) <= audio.format.channels

  spec rate = audio.format.sample_rate
  spec frames = frames_per_block(rate)

  // The blocks lie end to end from the first frame, and each is measured from its own samples of
  // the chosen channel, at the recording's rate.
  claim result.size == audio.frame_count() / frames
  claim every at, block in result {
    alone = goertzel.Filters(rate).measure(audio.samples(at * frames, frames, channel))
    block == Block { ..alone, second_look: block.second_look } and every key: Key {
      if hearing.holds_key(alone, key, limits) {
        block.second_look == second_look(audio, channel, at, alone, key)
      }
    }
  }

  // A key that the default twist, margin and purity would accept is never doubted.
  claim every block in result {
    every key: Key {
      if hearing.is_plain(block, key) { block.second_look is :passed }
    }
  }

  // The second look refuses just the blocks that its rule names.
  claim every at, block in result {
    every key: Key {
      hearing.holds_key(block, key, limits) == counts(audio, channel, limits, at, key)
    }
  }

  size = frames_per_block(audio.format.sample_rate)
  filters = goertzel.Filters(audio.format.sample_rate)
  taper = goertzel.Taper(min(2 * size, audio.frame_count()))
  List.filled_by(audio.frame_count() / size, at => {
    block = filters.measure(audio.samples(at * size, size, channel))
    key = hearing.doubtful_key_in(block, limits) else return block
    before = window_from((at - 1) * size, audio, channel, filters, taper)
    after = window_from(at * size, audio, channel, filters, taper)
    if not hearing.is_borne_out(block, key, [before, after]) {
      return Block { ..block, second_look: :misheard }
    }

    if not hearing.is_twisted(block, key) { return block }
    fuller = if hearing.is_fuller(before, after, block, key) { at - 1 } else { at }
    Block { ..block, second_look: :measured(remeasured(fuller * size, audio, channel, block, key)) }
  })
}

// Measures the key's tones in the two blocks from `start`. The louder one leaks into a tapered
// window only if it starts or stops there, so the window is fitted to the sound.
fn remeasured(start: Int, audio: Audio, channel: Channel?, block: Block, key: Key) -> Pair {
  rate = audio.format.sample_rate
  count = min(2 * frames_per_block(rate), audio.frame_count())
  samples = audio.samples(start.clamp(0, audio.frame_count() - count), count, channel)
  sound = goertzel.without_quiet_ends(samples, max(block.low[key.row], block.high[key.column]))
  goertzel.PairFilter(key, rate, sound.size).measure(sound)
}

// A window that would run past an end of the recording is moved to fit.
fn window_from(
  start: Int,
  audio: Audio,
  channel: Channel?,
  filters: goertzel.Filters,
  taper: goertzel.Taper,
) -> hearing.Window {
  from = start.clamp(0, audio.frame_count() - taper.size())
  filters.measure_tapered(audio.samples(from, taper.size(), channel), taper)
}

pub fn presses_in(
  blocks: [Block],
  audio: Audio,
  channel: Channel?,
  limits: Thresholds,
) -> List<Press> {
  require (channel else 1) <= audio.format.channels
  proved require blocks == measure(audio, channel, limits)

  claim every press in result { is_held_for(blocks, press, limits) }

  // Wherever that many blocks meet the rule, there's a press of that key. A press of another takes
  // them in only if they're a single block, or it didn't stop for them.
  claim every start in 0..blocks.size {
    every key: Key {
      if lasts(blocks, start, key, limits) {
        any press in result {
          press.start <= start
            and start + limits.min_blocks <= press.end
            and (press.key == key
              or is_alone(blocks, start, key, limits)
              or sounds_under(audio, channel, limits, press.key, start))
        }
      }
    }
  }

  claim every i in 1..result.size {
    presses.are_apart(
      result[i - 1],
      result[i],
      gap_blocks(audio.format.sample_rate, limits.min_gap_ms),
    )
  }

  claim every later in 0..result.size {
    every earlier in 0..later {
      if result[earlier].key == result[later].key {
        is_over_by(audio, channel, limits, result[earlier], result[later].start)
      }
    }
  }

  // Blocks that miss a limit, or pass for another key, never split a press by themselves.
  claim every later in 0..result.size {
    every earlier in 0..later {
      if presses.is_repeat(result, earlier, later) {
        is_let_go(audio, channel, limits, result[earlier], none, result[later].start)
      }
    }
  }

  // No press reaches across a pause.
  claim every press in result { is_unbroken(audio, channel, limits, press) }

  claim result == presses_for(keys_in(blocks, limits), audio, channel, limits)

  heard = keys_in(blocks, limits)
  spec pieces = pieces_for(heard, audio, limits)
  prove every start in 0..blocks.size {
    every key: Key {
      if lasts(blocks, start, key, limits) {
        presses.is_held(heard, key, start, start + limits.min_blocks)
          and presses.is_covered(heard, pieces, start, start + limits.min_blocks)
      }
    }
  }

  prove every piece in pieces {
    lasts(blocks, piece.start, piece.key, limits)
      and holds_at(blocks, piece.end - 1, piece.key, limits)
  }

  prove every piece in pieces {
    every at in piece.start..piece.end { is_heard_soon(audio, channel, limits, piece, at) }
  }

  joined = presses_for(heard, audio, channel, limits)
  proof none_is_lost(audio, channel, limits, blocks, pieces, joined)
  prove every press in joined { is_unbroken(audio, channel, limits, press) } by {
    is_made_whole(audio, channel, limits, blocks, pieces, press)
  }

  joined
}

pub fn keys_in(blocks: [Block], limits: Thresholds) -> List<Key?> {
  blocks.map(block => hearing.key_in(block, limits))
}

pub fn pieces_for(heard: [Key?], audio: Audio, limits: Thresholds) -> List<Press> {
  presses.find(heard, limits.min_blocks, gap_blocks(audio.format.sample_rate, limits.min_gap_ms))
}

pub fn presses_for(
  heard: [Key?],
  audio: Audio,
  channel: Channel?,
  limits: Thresholds,
) -> List<Press> {
  claim every later in 0..result.size {
    every earlier in 0..later {
      if result[earlier].key == result[later].key {
        is_over_by(audio, channel, limits, result[earlier], result[later].start)
      }
    }
  }

  claim every later in 0..result.size {
    every earlier in 0..later {
      if presses.is_repeat(result, earlier, later) {
        is_let_go(audio, channel, limits, result[earlier], none, result[later].start)
      }
    }
  }

  spec pieces = pieces_for(heard, audio, limits)
  claim every press in result {
    every at in press.start..press.end {
      presses.is_in_piece(pieces, press, at)
        or is_bridged(audio, channel, limits, pieces, press, at)
    }
  }

  presses.join(
    pieces_for(heard, audio, limits),
    (held, other, next) => is_let_go(audio, channel, limits, held, other, next),
  )
}

// Whether there's a pause between the press and the block at which its key is next heard. Or, given
// another key's press that lies between them, whether the key stopped for that.
pub fn is_let_go(
  audio: Audio,
  channel: Channel?,
  limits: Thresholds,
  press: Press,
  other: Press?,
  next_start: Size,
) -> Bool {
  // The search is for this press's key, over just the audio between the two, with the line's gap.
  spec frames = frames_per_block(audio.format.sample_rate)
  spec edges = pauses.Edges {
    start: press.start * frames,
    end: press.end * frames,
    next_start: next_start * frames,
  }

  claim if other is none {
    result == pauses.is_pause(audio, channel, press.key, edges, limits.min_gap_ms)
  }

  claim if result and other is some(between) and presses.lies_between(press, other, next_start) {
    pauses.ever_fades(audio, channel, press.key, edges, between.key)
  }

  search_after(audio, channel, limits, press, other, next_start).has_pause
}

pub fn search_after(
  audio: Audio,
  channel: Channel?,
  limits: Thresholds,
  press: Press,
  other: Press?,
  next_start: Size,
) -> pauses.Search {
  size = frames_per_block(audio.format.sample_rate)
  edges = pauses.Edges {
    start: press.start * size,
    end: press.end * size,
    next_start: next_start * size,
  }

  if other is some(between) {
    in_frames = pauses.Other {
      key: between.key,
      start: between.start * size,
      end: between.end * size,
    }

    return pauses.search_for_stop(audio, channel, press.key, edges, in_frames)
  }

  pauses.search(audio, channel, press.key, edges, limits.min_gap_ms)
}

// Whether the block's own samples meet the thresholds, and the second look's rule lets it stand.
spec fn counts(audio: Audio, channel: Channel?, limits: Thresholds, at: Int, key: Key) -> Bool {
  frames = frames_per_block(audio.format.sample_rate)
  alone =
    goertzel.Filters(audio.format.sample_rate).measure(audio.samples(at * frames, frames, channel))
  hearing.holds_key(alone, key, limits)
    and hearing.holds_key(
      Block { ..alone, second_look: second_look(audio, channel, at, alone, key) },
      key,
      limits,
    )
}

// It doesn't depend on the thresholds.
spec fn second_look(
  audio: Audio,
  channel: Channel?,
  at: Int,
  alone: Block,
  key: Key,
) -> hearing.SecondLook {
  if hearing.is_plain(alone, key) { return :passed }
  (before, after) = (two_blocks(audio, channel, at - 1), two_blocks(audio, channel, at))
  if hearing.is_refused(alone, key, before, after) { return :misheard }
  if not hearing.is_twisted(alone, key) { return :passed }

  fuller = if hearing.is_fuller(before, after, alone, key) { at - 1 } else { at }
  :measured(
    remeasured(fuller * frames_per_block(audio.format.sample_rate), audio, channel, alone, key)
  )
}

// The tapered window over this block and the next, or the nearest to that which the audio has.
spec fn two_blocks(audio: Audio, channel: Channel?, first: Int) -> hearing.Window {
  frames = frames_per_block(audio.format.sample_rate)
  size = min(2 * frames, audio.frame_count())
  start = max(min(first * frames, audio.frame_count() - size), 0)
  goertzel.Filters(audio.format.sample_rate)
    .measure_tapered(audio.samples(start, size, channel), goertzel.Taper(size))
}

// Whether the block begins in that millisecond.
spec fn is_time_of(audio: Audio, block: Int, ms: Int) -> Bool {
  rate = audio.format.sample_rate
  ms * rate <= block * frames_per_block(rate) * 1_000 < (ms + 1) * rate
}

// The press begins with the minimum number of blocks, all of which meet the rule for its key, and
// ends with one that does. The blocks on either side of it don't.
spec fn is_held_for(blocks: [Block], press: Press, limits: Thresholds) -> Bool {
  press.start + limits.min_blocks <= press.end <= blocks.size
    and lasts(blocks, press.start, press.key, limits)
    and holds_at(blocks, press.end - 1, press.key, limits)
    and not holds_at(blocks, press.start - 1, press.key, limits)
    and not holds_at(blocks, press.end, press.key, limits)
}

// Whether the press's key is heard at this block, or before a full gap has passed.
spec fn is_heard_soon(
  audio: Audio,
  channel: Channel?,
  limits: Thresholds,
  press: Press,
  at: Int,
) -> Bool {
  any next in at..press.end {
    next - at < gap_blocks(audio.format.sample_rate, limits.min_gap_ms)
      and holds_at(measure(audio, channel, limits), next, press.key, limits)
  }
}

// Whether the block lies in a stretch of the press that was searched, and had no pause.
spec fn is_held_through(
  audio: Audio,
  channel: Channel?,
  limits: Thresholds,
  press: Press,
  at: Int,
) -> Bool {
  any end in press.start + 1..=at {
    any next in at + 1..press.end { is_bridge(audio, channel, limits, press, end, next) }
  }
}

// Whether the key is heard just before `end`, and in full from `next`, with no pause found between.
spec fn is_bridge(
  audio: Audio,
  channel: Channel?,
  limits: Thresholds,
  press: Press,
  end: Size,
  next: Size,
) -> Bool {
  blocks = measure(audio, channel, limits)
  holds_at(blocks, end - 1, press.key, limits)
    and lasts(blocks, next, press.key, limits)
    and not is_let_go(audio, channel, limits, Press { ..press, end }, none, next)
}

// Whether the press was let go, for a pause or for another key, before some block up to `last`.
spec fn is_over_by(
  audio: Audio,
  channel: Channel?,
  limits: Thresholds,
  press: Press,
  last: Size,
) -> Bool {
  presses.is_over_by(
    press,
    last,
    (held, other, next) => is_let_go(audio, channel, limits, held, other, next),
  )
}

// Whether the block is in a press, between two of the key's, for which the key didn't stop.
spec fn sounds_under(
  audio: Audio,
  channel: Channel?,
  limits: Thresholds,
  key: Key,
  at: Int,
) -> Bool {
  opaque
  any piece: Press {
    piece.start <= at < piece.end
      and presses.is_held_under(
        key,
        piece,
        (held, other, next) => is_let_go(audio, channel, limits, held, other, next),
      )
  }
}

spec fn is_unbroken(audio: Audio, channel: Channel?, limits: Thresholds, press: Press) -> Bool {
  every at in press.start..press.end {
    is_heard_soon(audio, channel, limits, press, at)
      or is_held_through(audio, channel, limits, press, at)
  }
}

spec fn holds_at(blocks: [Block], at: Int, key: Key, limits: Thresholds) -> Bool {
  0 <= at < blocks.size and hearing.holds_key(blocks[at], key, limits)
}

pub spec fn lasts(blocks: [Block], start: Int, key: Key, limits: Thresholds) -> Bool {
  0 <= start
    and start + limits.min_blocks <= blocks.size
    and every at in start..start + limits.min_blocks { hearing.holds_key(blocks[at], key, limits) }
}

spec fn is_alone(blocks: [Block], at: Int, key: Key, limits: Thresholds) -> Bool {
  limits.min_blocks == 1
    and not lasts(blocks, at - 1, key, limits)
    and not lasts(blocks, at + 1, key, limits)
}

spec fn takes_in(
  audio: Audio,
  channel: Channel?,
  limits: Thresholds,
  press: Press,
  piece: Press,
) -> Bool {
  presses.takes_in(
    press,
    piece,
    (held, other, next) => is_let_go(audio, channel, limits, held, other, next),
  )
}

spec fn is_bridged(
  audio: Audio,
  channel: Channel?,
  limits: Thresholds,
  pieces: [Press],
  press: Press,
  at: Int,
) -> Bool {
  presses.is_bridged(
    pieces,
    press,
    at,
    (held, other, next) => is_let_go(audio, channel, limits, held, other, next),
  )
}

// Whatever lies in a piece lies in the press that takes it in.
proof fn none_is_lost(
  audio: Audio,
  channel: Channel?,
  limits: Thresholds,
  blocks: [Block],
  pieces: [Press],
  joined: [Press],
) {
  require every piece in pieces {
    piece.start + limits.min_blocks <= piece.end
      and not holds_at(blocks, piece.start - 1, piece.key, limits)
      and not holds_at(blocks, piece.end, piece.key, limits)
  }

  require every piece in pieces {
    any press in joined { takes_in(audio, channel, limits, press, piece) }
  }

  claim every piece in pieces {
    every start in piece.start..piece.end {
      any press in joined {
        press.start <= start
          and piece.end <= press.end
          and (press.key == piece.key
            or is_alone(blocks, start, piece.key, limits)
            or sounds_under(audio, channel, limits, press.key, start))
      }
    }
  }
}

// A press is unbroken if its pieces are, and the stretches between them are bridged.
proof fn is_made_whole(
  audio: Audio,
  channel: Channel?,
  limits: Thresholds,
  blocks: [Block],
  pieces: [Press],
  press: Press,
) {
  require (channel else 1) <= audio.format.channels
  require measure(audio, channel, limits) returns _, blocks == measure(audio, channel, limits)
  require every piece in pieces {
    piece.start < piece.end
      and lasts(blocks, piece.start, piece.key, limits)
      and holds_at(blocks, piece.end - 1, piece.key, limits)
  }

  require every piece in pieces {
    every at in piece.start..piece.end { is_heard_soon(audio, channel, limits, piece, at) }
  }

  require every at in press.start..press.end {
    presses.is_in_piece(pieces, press, at) or is_bridged(audio, channel, limits, pieces, press, at)
  }

  claim is_unbroken(audio, channel, limits, press)
}
