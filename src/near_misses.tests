import json
import ./detector { spelled }
import ./keypad
import ./sounds { dialed, key_tones, mono_file, one_key, silence, silent_samples, tones }
import ./wav

fn misses_in(track: Track, expected: Str, own: Thresholds = Thresholds {}) -> List<NearMiss> {
  find(track, own, expected.bytes, detector.detect(track, own))
}

// The presses come after 120 ms of silence.
fn shown(presses: [F64], expected: Str, own: Thresholds = Thresholds {}) -> Text {
  misses_in(Track(wav.parse(mono_file(silence(120) + presses))), expected, own)
    .map(
      miss => "{Char(miss.digit.key.symbol())} {miss.digit.start_ms}..{miss.digit.end_ms} {json.encode(miss.needs)}"
    )
    .join(", ")
}

fn between_4_and_hash(middle: [F64]) -> List<F64> { one_key('4') + middle + one_key('#') }

test "a near miss names the thresholds that it failed" {
  expect shown(between_4_and_hash(one_key('2', -46.0)), "42#")
    == `2 360..480 {"min_level_db":-46.32}`
  expect shown(between_4_and_hash(tones(key_tones('2', -33.0, -45.0), 120) + silence(120)), "42#")
    == `2 360..480 {"min_level_db":-45.73,"max_low_twist_db":12.57}`
  expect shown(between_4_and_hash(one_key('2', ms: 24)), "42#") == `2 360..384 {"min_blocks":2}`
  expect shown(between_4_and_hash(one_key('2', -60.0)), "42#") == ""
}

test "a press is a near miss only where it would leave fewer differences" {
  expect shown(between_4_and_hash(one_key('2', -46.0)), each("45#", "4#2", "4#")) == ""
  expect shown(one_key('1') + one_key('1', -46.0) + one_key('1'), "111")
    == `1 360..480 {"min_level_db":-46.02}`
}

test "a press that overlaps a reported digit is no near miss, and one that touches it is" {
  loud = tones(key_tones('4'), 120)
  expect shown(loud + one_key('4', -46.0), "44") == ""
  expect shown(loud + one_key('2', -46.0), "42").starts_with("2 240..360 ")
}

test "a single faint block is a near miss only where one block is enough for a digit" {
  blip = one_key('2', -46.0, ms: 12)
  expect shown(blip, "2") == ""
  expect shown(blip, "2", Thresholds { min_blocks: 1 }).starts_with(`2 120..132 {"min_level_db":`)
}

test "the 100 longest are listed in order of time, and a tie goes to the earliest" {
  samples = dialed("1".repeat(110), ms: 48, db: -46.0) + dialed("11111", ms: 60, db: -46.0)
  expect misses_in(Track(wav.parse(mono_file(samples))), "1").map(miss => miss.digit.start_ms)
    == List.filled_by(95, at => at * 96) + List.filled_by(5, at => 110 * 96 + at * 120)
}

test "a near miss is left out if its rerun would hear too many digits" {
  set_time_limit(2m)
  (count, pair) = (each(5_000, 5_001), sounds.pcm16(dialed("12", ms: 36, db: -46.0)))
  frames = List.filled(count, pair).flat_map(bytes => bytes)
  file = sounds.wav_file(sounds.format_body(1, 16), frames)

  // The 2 measures lower than the 1, so a level that lets it in lets in them all.
  expect misses_in(Track(wav.parse(file)), "2").size == if count == 5_000 { 100 } else { 0 }
}

// ## Against reruns

fn overlap(first: Digit, second: Digit) -> Bool {
  first.start_ms < second.end_ms and second.start_ms < first.end_ms
}

fn is_reported(track: Track, limits: Thresholds, wanted: Digit) -> Bool {
  detector.detect(track, limits).any(digit => digit.key == wanted.key and overlap(digit, wanted))
}

fn plain_near_misses(track: Track, expected: [u8], own: Thresholds) -> List<Digit> {
  wide = plain_helpful(track, expected, own, needs.wide(own))
  quiet =
    plain_helpful(track, expected, own, Thresholds { ..own, min_level_db: own.min_level_db - 15 })
  (wide + quiet.filter(digit => not wide.any(other => overlap(digit, other)))).sorted_by(
    digit => digit.start_ms
  )
}

fn plain_helpful(track: Track, expected: [u8], own: Thresholds, looser: Thresholds) -> List<Digit> {
  reported = detector.detect(track, own)
  detector.detect(track, looser).filter(digit => {
    added = (reported + [digit]).sorted_by(each => each.start_ms)
    not reported.any(other => overlap(digit, other))
      and differences.between(expected, spelled(added)).size
        < differences.between(expected, spelled(reported)).size
  })
}

// The thresholds that are named, each by its place in the order of preference.
fn named_in(wanted: Needs) -> List<Int> {
  is_named = [
    wanted.min_level_db is not none,
    wanted.max_low_twist_db is not none,
    wanted.max_high_twist_db is not none,
    wanted.min_blocks is not none,
    wanted.min_margin_db is not none,
    wanted.min_purity_percent is not none,
  ]

  List.filled_by(6, at => at).filter(at => is_named[at])
}

// Takes the named thresholds from `other`.
fn mixed(limits: Thresholds, named: [Int], other: Thresholds) -> Thresholds {
  from = List.filled_by(6, at => if named.has(at) { other } else { limits })
  Thresholds {
    min_level_db: from[0].min_level_db,
    max_low_twist_db: from[1].max_low_twist_db,
    max_high_twist_db: from[2].max_high_twist_db,
    min_blocks: from[3].min_blocks,
    min_margin_db: from[4].min_margin_db,
    min_purity_percent: from[5].min_purity_percent,
    min_gap_ms: limits.min_gap_ms,
  }
}

fn one_step_stricter(limits: Thresholds) -> Thresholds {
  Thresholds {
    min_level_db: limits.min_level_db + 0.01,
    max_low_twist_db: limits.max_low_twist_db - 0.01,
    max_high_twist_db: limits.max_high_twist_db - 0.01,
    min_blocks: limits.min_blocks + 1,
    min_margin_db: limits.min_margin_db + 0.01,
    min_purity_percent: limits.min_purity_percent + 1,
  }
}

fn check_needs(track: Track, own: Thresholds, miss: NearMiss) {
  (limits, named) = (miss.needs.over(own), named_in(miss.needs))
  expect is_reported(track, limits, miss.digit)
  for at in named {
    expect not is_reported(track, mixed(limits, [at], one_step_stricter(limits)), miss.digit)
  }

  for bits in 0..64 {
    others = List.filled_by(6, at => at).filter(at => ((bits >> at) & 1) == 1)
    if (others.size, others) < (named.size, named) and (own.min_blocks > 1 or not others.has(3)) {
      expect not is_reported(track, mixed(own, others, needs.wide(own)), miss.digit)
    }
  }
}

test "each near miss's needs make a rerun report it, and nothing less would" (
  call: sounds.FaintCall,
  line: sounds.LineTiming,
) {
  set_time_limit(2m)
  (file, own) = (mono_file(call.samples()), line.limits())
  (track, expected) = (Track(wav.parse(file)), call.presses.map(each => each.symbol()))
  found = find(track, own, expected, detector.detect(track, own))
  expect found.map(miss => miss.digit) == plain_near_misses(track, expected, own)
  for miss in found { check_needs(track, own, miss) }
}

// Two presses of a key, one of which is up to 12 dB too quiet.
data Repeat {
  key: keypad.Key,
  lead: u8,
  pause_ms: Pause,
  short_db: Shortfall,
  is_first_quiet: Bool,
}

type Pause = Int where 20 <= it <= 45
type Shortfall = Int where 1 <= it <= 12

fn Repeat.samples(self, min_gap_ms: Size) -> List<F64> {
  quiet = -40.0 - F64(@short_db)
  (first, second) = if @is_first_quiet { (quiet, -38.0) } else { (-38.0, quiet) }
  silent_samples(@lead)
    + tones(key_tones(@key.symbol(), first, first), 120)
    + silence(min_gap_ms + @pause_ms)
    + one_key(@key.symbol(), second)
}

test "a missing repeat has a near miss whenever a rerun at the wide level would hear it" (
  repeat: Repeat,
) {
  own = Thresholds { min_gap_ms: each(10, 50), min_purity_percent: each(60, 20) }
  (file, expected) =
    (mono_file(repeat.samples(own.min_gap_ms)), "{Char(repeat.key.symbol())}".repeat(2))
  track = Track(wav.parse(file))
  if spelled(detector.detect(track, Thresholds { ..own, min_level_db: -55 })) != expected.bytes {
    return
  }

  found = misses_in(track, expected, own)
  expect found.size == 1
  expect spelled(detector.detect(track, found[0].needs.over(own))) == expected.bytes
  check_needs(track, own, found[0])
}

// Its loudest block alone would be taken into a 4 that reaches across it.
test "where one block is enough for a digit, a near miss may still need two" {
  quiet = dialed("4", db: -44.0) + dialed("2", db: -46.0) + dialed("4", db: -44.0)
  (file, own) = (mono_file(quiet), Thresholds { min_blocks: 1, min_gap_ms: 500 })
  track = Track(wav.parse(file))
  [miss] = misses_in(track, "2", own) else panic("there's one near miss")
  check_needs(track, own, miss)
  expect miss.needs != misses_in(track, "2", Thresholds { min_blocks: 1 })[0].needs
}

// The 5 has a single loud block on each side of the note, which the wide thresholds don't count.
test "a near miss is left out if whatever lets it in lets in a key that's held right through it" {
  (held, swell) =
    (tones(key_tones('5', -58.0, -58.0), 180), tones(key_tones('5', -50.0, -50.0), 180))
  var sound = sounds.with_sound(held, 60, tones(key_tones('9', -51.0, -51.0), 60))
  for start_ms in [24, 144] {
    sound = sounds.with_sound(sound, start_ms, sounds.excerpt(swell, start_ms, 12))
  }

  expect shown(sound, "9").starts_with("9 180..240 ")
  expect shown(sound, "9", Thresholds { min_blocks: 1 }) == ""
}
