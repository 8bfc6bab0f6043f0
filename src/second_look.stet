// Measures the audio around a block whose key is in doubt. hearing.stet judges what's found there.
import ./goertzel { Filters, Taper }
import ./hearing { Block, Pair, SecondLook, Window }
import ./keypad { Key }
import ./track { Track }

// A track, as it's seen through tapered windows of two blocks.
pub type Surroundings { track: Track, block_size: Size, filters: Filters, taper: Taper }

pub fn Surroundings.new(track: Track, block_size: Size) -> Surroundings {
  taper = Taper(min(2 * block_size, track.audio.frame_count()))
  Surroundings { track, block_size, filters: Filters(track.rate()), taper }
}

// `at` is the block's place in the track.
pub fn Surroundings.look_at(self, at: Size, block: Block, key: Key) -> SecondLook {
  (before, after) = (@window_from(at - 1), @window_from(at))
  if not hearing.is_borne_out(block, key, [before, after]) { return :misheard }
  if not hearing.is_twisted(block, key) { return :passed }

  fuller = if hearing.is_fuller(before, after, block, key) { at - 1 } else { at }
  :measured(remeasured(@track, fuller * @block_size, @taper.size(), block, key))
}

fn Surroundings.window_from(self, block: Int) -> Window {
  @filters.measure_tapered(@track.window(block * @block_size, @taper.size()), @taper)
}

// Measures the key's tones in a window. The louder one leaks into a tapered window only if it
// starts or stops there, so the window is cut down to the sound.
fn remeasured(track: Track, start: Int, size: Size, block: Block, key: Key) -> Pair {
  louder = max(block.low[key.row], block.high[key.column])
  samples = track.window(start, size)
  sound = goertzel.without_quiet_ends(samples, louder)
  goertzel.PairFilter(key, track.rate(), sound.size).measure(sound)
}

// The second look at a block of that many frames, as the claims use it. It doesn't depend on the
// thresholds.
pub spec fn by_rule(track: Track, frames: Size, at: Int, alone: Block, key: Key) -> SecondLook {
  if hearing.is_plain(alone, key) { return :passed }
  size = min(2 * frames, track.audio.frame_count())
  before = nearest_window(track, (at - 1) * frames, size)
  after = nearest_window(track, at * frames, size)
  if hearing.is_refused(alone, key, before, after) { return :misheard }
  if not hearing.is_twisted(alone, key) { return :passed }

  fuller = if hearing.is_fuller(before, after, alone, key) { at - 1 } else { at }
  :measured(remeasured(track, fuller * frames, size, alone, key))
}

// The tapered window from that frame, or the nearest to it that the audio has.
spec fn nearest_window(track: Track, wanted: Int, size: Size) -> Window {
  start = max(min(wanted, track.audio.frame_count() - size), 0)
  Filters(track.audio.format.sample_rate)
    .measure_tapered(track.audio.samples(start, size, track.channel), Taper(size))
}
