// Splits a track into blocks, and measures each.
import ./goertzel
import ./hearing { Block }
import ./keypad { Key }
import ./second_look { Surroundings }
import ./thresholds { Thresholds }
import ./track { Track }
import ./wav { SampleRate }

// Each filter is then deaf at 83 Hz from its tone, which is about where the next low tone lies. A
// longer block would miss some presses of 40 ms, the shortest that a receiver has to accept.
const block_ms = 12

pub fn frames_per_block(sample_rate: SampleRate) -> Size {
  // It's the fewest that last 12 ms.
  claim 0 <= result * 1_000 - 12 * sample_rate < 1_000

  (block_ms * sample_rate).ceil_div(1_000)
}

// What's left over after the last whole block is too short to measure.
pub fn measure(track: Track, limits: Thresholds) -> List<Block> {
  spec frames = frames_per_block(track.rate())

  // The blocks lie end to end from the first frame, and each is measured from its own samples of
  // the chosen channel, at the recording's rate.
  claim result.size == track.audio.frame_count() / frames
  claim every at, block in result {
    alone = goertzel.Filters(track.audio.format.sample_rate)
      .measure(track.audio.samples(at * frames, frames, track.channel))
    block == Block { ..alone, second_look: block.second_look } and every key: Key {
      if hearing.holds_key(alone, key, limits) {
        block.second_look == second_look.by_rule(track, frames, at, alone, key)
      }
    }
  }

  // A key that the default twist, margin and purity would accept is never doubted.
  claim every block in result {
    every key: Key {
      if hearing.is_plain(block, key) { block.second_look is :passed }
    }
  }

  // The second look refuses just the blocks that its rule names.
  claim every at, block in result {
    every key: Key {
      hearing.holds_key(block, key, limits) == counts(track, limits, at, key)
    }
  }

  size = frames_per_block(track.rate())
  (filters, surroundings) = (goertzel.Filters(track.rate()), Surroundings(track, size))
  List.filled_by(track.audio.frame_count() / size, at => {
    block = filters.measure(track.samples(at * size, size))
    key = hearing.doubtful_key_in(block, limits) else return block
    Block { ..block, second_look: surroundings.look_at(at, block, key) }
  })
}

pub fn keys_in(blocks: [Block], limits: Thresholds) -> List<Key?> {
  blocks.map(block => hearing.key_in(block, limits))
}

// Whether the block's own samples meet the thresholds, and the second look's rule lets it stand.
spec fn counts(track: Track, limits: Thresholds, at: Int, key: Key) -> Bool {
  frames = frames_per_block(track.rate())
  alone = goertzel.Filters(track.rate()).measure(track.samples(at * frames, frames))
  hearing.holds_key(alone, key, limits)
    and hearing.holds_key(
      Block { ..alone, second_look: second_look.by_rule(track, frames, at, alone, key) },
      key,
      limits,
    )
}

pub spec fn holds_at(blocks: [Block], at: Int, key: Key, limits: Thresholds) -> Bool {
  0 <= at < blocks.size and hearing.holds_key(blocks[at], key, limits)
}

pub spec fn lasts(blocks: [Block], start: Int, key: Key, limits: Thresholds) -> Bool {
  0 <= start
    and start + limits.min_blocks <= blocks.size
    and every at in start..start + limits.min_blocks { hearing.holds_key(blocks[at], key, limits) }
}

pub spec fn is_alone(blocks: [Block], at: Int, key: Key, limits: Thresholds) -> Bool {
  limits.min_blocks == 1
    and not lasts(blocks, at - 1, key, limits)
    and not lasts(blocks, at + 1, key, limits)
}
