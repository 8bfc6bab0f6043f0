// Turns a recording's audio into its digits, and the reasons why they differ from its label.
import format
import ./detector { Digit }
import ./differences { Change }
import ./keypad
import ./near_misses
import ./results { Difference, HeardDigit, NearMiss }
import ./thresholds { Thresholds }
import ./track { Track }
import ./wav { Channel }

pub data Explanation { differences: List<Difference>, near_misses: List<NearMiss> }
pub type Finding = digits(List<HeardDigit>, Explanation) | too_many_digits | failed

pub fn of_file(file: [u8], channel: Channel?, limits: Thresholds, expected: [u8]) -> Finding {
  // Only audio that can't be read fails. Up to 10,000 digits are all reported, and more never are.
  claim if wav.parse(file) returns audio {
    detected = detector.detect(Track(audio, channel), limits)
    succeeds
      and if detected.size > 10_000 {
        result is :too_many_digits
      } else {
        result is :digits(digits, _)
          and digits.size == detected.size
          and every i, digit in digits { reports(digit, detected[i]) }
      }
  } else {
    fails
  }

  track = Track(wav.parse(file), channel)
  found = detector.detect(track, limits)
  if found.size > keypad.max_digits { return :too_many_digits }
  :digits(found.map(digit => as_heard(digit)), explain(track, limits, expected, found))
}

fn explain(track: Track, limits: Thresholds, expected: [u8], found: [Digit]) -> Explanation {
  proved require found == detector.detect(track, limits)

  changes = differences.between(expected, detector.spelled(found))
  misses = near_misses.find(track, limits, expected, found)
  Explanation {
    differences: changes.map(change => as_difference(change, expected, found)),
    near_misses: misses.map(miss => NearMiss {
      digit: format.Flat(as_heard(miss.digit)),
      needs: miss.needs,
    }),
  }
}

fn as_difference(change: Change, expected: [u8], found: [Digit]) -> Difference {
  (kind, at) = (change.kind, change.heard_at)
  Difference {
    kind,
    position: change.expected_at + 1,
    expected: if kind is :extra { none } else { "{Char(expected[change.expected_at])}" },
    heard: if kind is :missing { none } else { "{Char(found[at].key.symbol())}" },
    at_ms: if kind is :missing { found[..at].last()?.end_ms else 0 } else { found[at].start_ms },
  }
}

fn as_heard(digit: Digit) -> HeardDigit {
  HeardDigit {
    digit: "{Char(digit.key.symbol())}",
    start_ms: digit.start_ms,
    end_ms: digit.end_ms,
    low_db: digit.measured.low_db,
    high_db: digit.measured.high_db,
    purity_percent: digit.measured.purity_percent,
  }
}

// Whether it has the detected digit's times, and the standard keypad's symbol for its two tones.
spec fn reports(heard: HeardDigit, detected: Digit) -> Bool {
  tones = (keypad.row_hertz[detected.key.row], keypad.column_hertz[detected.key.column])
  heard.digit.size == 1
    and keypad.tones_of(heard.digit[0]) == some(tones)
    and (heard.start_ms, heard.end_ms) == (detected.start_ms, detected.end_ms)
}

// Whether they're the same digits, at the same times. A recording's may not be the ones that it has
// kept, if its audio was damaged since, or an earlier version of the detector heard those.
pub fn are_same_digits(found: [HeardDigit], kept: [HeardDigit]) -> Bool {
  claim result == are_heard_alike(found, kept)

  if found.size != kept.size { return false }
  for at, digit in found {
    if timing_of(digit) != timing_of(kept[at]) { return false }
  }

  true
}

fn timing_of(heard: HeardDigit) -> (Str, Int, Int) { (heard.digit, heard.start_ms, heard.end_ms) }

pub spec fn are_heard_alike(found: [HeardDigit], kept: [HeardDigit]) -> Bool {
  found.size == kept.size and every i, heard in found {
    heard.digit == kept[i].digit
      and (heard.start_ms, heard.end_ms) == (kept[i].start_ms, kept[i].end_ms)
  }
}
