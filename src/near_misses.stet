// Finds the presses that just failed a run's thresholds, and that would have helped.
import ./blocks { measure }
import ./detector { Digit }
import ./differences
import ./needs { Needs }
import ./presses { Press }
import ./thresholds { Thresholds }
import ./track { Track }
import ./trials { Trials }

pub data NearMiss { digit: Digit, needs: Needs }

const max_near_misses = 100

// `reported` is what the run detected. The near misses are in order of time.
pub fn find(track: Track, own: Thresholds, expected: [u8], reported: [Digit]) -> List<NearMiss> {
  proved require reported == detector.detect(track, own)

  // With a near miss's needs, a rerun reports its key there.
  claim every miss in result {
    trials.is_rerun_good(track, miss.needs.over(own), miss.digit.press)
  }

  heard = detector.spelled(reported)
  if heard == expected { return [] }
  helpful = differences.helpful_digits(expected, heard)
  if helpful.all(digits => digits.is_empty()) { return [] }

  wide = needs.wide(own)
  blocks = measure(track, wide)
  var reruns = Trials(track, wide, blocks, reported.map(digit => digit.press))
  var found = List<NearMiss>()
  for digit in longest(candidates(reruns, own, press => would_help(press, reported, helpful))) {
    invariant reruns.track == track
    invariant every miss in found {
      trials.is_rerun_good(track, miss.needs.over(own), miss.digit.press)
    }

    if needs_of(digit.press, own, edit reruns) is some(wanted) {
      found.push(NearMiss { digit, needs: wanted })
    }
  }

  found.sorted_by(miss => miss.digit.start_ms)
}

// The wanted digits among those that the wide thresholds find, or their level alone.
fn candidates(reruns: Trials, own: Thresholds, is_wanted: fn(Press) -> Bool) -> List<Digit> {
  widely = digits_under(reruns.wide, reruns, is_wanted)

  // The wide thresholds count the edges of a short pause, which can join a repeat to its neighbor.
  lowered = Thresholds { ..own, min_level_db: reruns.wide.min_level_db }
  by_level = digits_under(lowered, reruns, press => {
    is_wanted(press) and place_among(widely, press) is not none
  })

  widely + by_level
}

fn digits_under(limits: Thresholds, reruns: Trials, is_wanted: fn(Press) -> Bool) -> List<Digit> {
  reruns.presses_under(limits)
    .filter(is_wanted)
    .map(press => detector.digit_of(press, reruns.blocks, reruns.track, limits))
}

// A tie goes to the earliest.
fn longest(take digits: List<Digit>) -> List<Digit> {
  digits.sort_by(digit => (digit.start_ms - digit.end_ms, digit.start_ms))
  digits.truncate(max_near_misses)
  digits
}

// A press may have none, since a key that's held around it can come in with it.
fn needs_of(press: Press, own: Thresholds, edit reruns: Trials) -> Needs? {
  claim reruns.track == old reruns.track
  claim if result is some(found) { trials.is_rerun_good(reruns.track, found.over(own), press) }

  blocks = reruns.blocks
  wanted = try needs.least(
    own,
    limits => trials.is_held_in(blocks, press, limits),
    limits => reruns.would_report(press, limits),
  )

  if reruns.confirms(press, wanted.over(own)) { wanted } else { none }
}

fn would_help(press: Press, reported: [Digit], helpful: [List<u8>]) -> Bool {
  place_among(reported, press) is some(at) and helpful[at].has(press.key.symbol())
}

// Returns how many of the digits come before the press, or none if one overlaps it.
fn place_among(digits: [Digit], press: Press) -> Size? {
  before = digits.partition_point(digit => digit.press.end <= press.start)
  if digits.get(before) is some(next) and next.press.overlaps(press) { none } else { before }
}
