// Finds the presses that just failed a run's thresholds, and that would have helped.
import ./blocks { measure }
import ./detector { Digit }
import ./differences
import ./joining
import ./needs { Needs }
import ./presses { Press }
import ./thresholds { Thresholds }
import ./track { Track }
import ./trials { Trials }

pub data NearMiss { digit: Digit, needs: Needs }

const max_near_misses = 100

// `reported` is what the run detected. The near misses are in order of time.
pub fn find(track: Track, own: Thresholds, expected: [u8], reported: [Digit]) -> List<NearMiss> {
  proved require reported == detector.detect(track, own)

  // With a near miss's needs, a rerun reports its key there.
  claim every miss in result {
    trials.is_rerun_good(track, miss.needs.over(own), miss.digit.press)
  }

  heard = detector.spelled(reported)
  if heard == expected { return [] }
  helpful = differences.helpful_digits(expected, heard)
  if helpful.all(digits => digits.is_empty()) { return [] }

  wide = needs.wide(own)
  blocks = measure(track, wide)
  var reruns = Trials(track, wide, blocks, reported.map(digit => digit.press))
  widely = joining.presses_in(blocks, track, wide)
    .filter(press => would_help(press, reported, helpful))
    .map(press => detector.digit_of(press, blocks, track, wide))

  // The wide thresholds count the edges of a short pause, which can join a repeat to its neighbor.
  lowered = Thresholds { ..own, min_level_db: wide.min_level_db }
  by_level = reruns.presses_under(lowered)
    .filter(
      press => would_help(press, reported, helpful) and place_among(widely, press) is not none
    )
    .map(press => detector.digit_of(press, blocks, track, lowered))

  candidates = widely + by_level
  var found = List<NearMiss>()
  for digit in candidates
      .sorted_by(digit => (digit.start_ms - digit.end_ms, digit.start_ms))
      .first_items(max_near_misses) {
    invariant reruns.track == track
    invariant every miss in found {
      trials.is_rerun_good(track, miss.needs.over(own), miss.digit.press)
    }

    // It may have none, since a key that's held around it can come in with it.
    wanted = needs.least(
      own,
      limits => trials.is_held_in(blocks, digit.press, limits),
      limits => reruns.would_report(digit.press, limits),
    ) else continue

    if reruns.confirms(digit.press, wanted.over(own)) {
      found.push(NearMiss { digit, needs: wanted })
    }
  }

  found.sorted_by(miss => miss.digit.start_ms)
}

fn would_help(press: Press, reported: [Digit], helpful: [List<u8>]) -> Bool {
  place_among(reported, press) is some(at) and helpful[at].has(press.key.symbol())
}

// Returns how many of the digits come before the press, or none if one overlaps it.
fn place_among(digits: [Digit], press: Press) -> Size? {
  before = digits.partition_point(digit => digit.press.end <= press.start)
  if digits.get(before) is some(next) and next.press.overlaps(press) { none } else { before }
}
