// Finds the digits in a track, and gives each its times. The claims of `detect` sum up what
// blocks.stet and joining.stet do on the way.
import ./blocks { frames_per_block, is_alone, lasts, measure }
import ./hearing { Block }
import ./joining
import ./keypad { Key }
import ./measurements { Measurements }
import ./presses { Press }
import ./thresholds { Thresholds }
import ./track { Track }

pub data Digit { key: Key, start_ms: Int, end_ms: Int, measured: Measurements, press: Press }

pub fn detect(track: Track, limits: Thresholds) -> List<Digit> {
  // Every digit lies inside the recording.
  claim every digit in result {
    0 <= digit.start_ms < digit.end_ms <= track.audio.duration_ms()
  }

  // Digits are in order, and the same one comes twice running only after the minimum gap.
  claim every i in 1..result.size {
    (first, second) = (result[i - 1], result[i])
    second.start_ms - first.end_ms >= if first.key == second.key { limits.min_gap_ms } else { 0 }
  }

  // The digits are the keys of the presses, with none added or dropped.
  spec measured = measure(track, limits)
  spec pressed = joining.presses_in(measured, track, limits)
  claim result.map(digit => digit.key) == pressed.map(press => press.key)
  claim result.map(digit => digit.press) == pressed

  // A digit's times are those of the blocks in which its key was held, and no pause lies between
  // them.
  claim every i, digit in result {
    is_time_of(track, pressed[i].start, digit.start_ms)
      and is_time_of(track, pressed[i].end, digit.end_ms)
      and joining.has_true_ends(measured, pressed[i], limits)
      and joining.is_unbroken(track, limits, pressed[i])
  }

  // A key whose tones never fade is reported at most once, whatever sounds over it.
  claim every later in 0..result.size {
    every earlier in 0..later {
      if result[earlier].key == result[later].key {
        joining.is_over_by(track, limits, pressed[earlier], pressed[later].start)
      }
    }
  }

  // Blocks that hold a key for long enough are reported, unless another key is held right through
  // them. The claims of `measure` say just which blocks hold one.
  claim every start in 0..measured.size {
    every key: Key {
      if lasts(measured, start, key, limits) {
        any i in 0..result.size {
          pressed[i].start <= start
            and start + limits.min_blocks <= pressed[i].end
            and (result[i].key == key
              or is_alone(measured, start, key, limits)
              or joining.is_held_under(track, limits, pressed[i], start))
        }
      }
    }
  }

  blocks = measure(track, limits)
  found = joining.presses_in(blocks, track, limits)

  // Rounding times down never makes a full gap seem shorter than the minimum.
  prove every i in 1..found.size {
    start_ms(track, found[i].start) - start_ms(track, found[i - 1].end)
      >= if found[i - 1].key == found[i].key { limits.min_gap_ms } else { 0 }
  }

  found.map(press => digit_of(press, blocks, track, limits))
}

pub fn spelled(digits: [Digit]) -> List<u8> { digits.map(digit => u8(digit.key.symbol())) }

pub fn digit_of(press: Press, blocks: [Block], track: Track, limits: Thresholds) -> Digit {
  Digit {
    key: press.key,
    start_ms: start_ms(track, press.start),
    end_ms: start_ms(track, press.end),
    measured: measurements.of_press(blocks[press.start..press.end], press.key, limits),
    press,
  }
}

fn start_ms(track: Track, block: Size) -> Int {
  track.audio.ms_at(block * frames_per_block(track.rate()))
}

// Whether the block begins in that millisecond.
spec fn is_time_of(track: Track, block: Int, ms: Int) -> Bool {
  rate = track.rate()
  ms * rate <= block * frames_per_block(rate) * 1_000 < (ms + 1) * rate
}
