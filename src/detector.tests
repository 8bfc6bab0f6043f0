import random
import ./blocks { keys_in }
import ./sounds { Tone, dialed, key_tones, mono_file, silence, silent_samples, tone_samples, tones }
import ./thresholds { Decibels }
import ./wav

const all_keys: Str = "123A456B789C*0#D"

fn digits_in(samples: [F64], limits: Thresholds = Thresholds {}, rate: Int = 8_000) -> List<Digit> {
  detect(Track(wav.parse(mono_file(samples, rate))), limits)
}

fn heard(samples: [F64], limits: Thresholds = Thresholds {}, rate: Int = 8_000) -> Text {
  digits_in(samples, limits, rate).map(digit => "{Char(digit.key.symbol())}").join("")
}

// The sound has 120 ms of silence at each end.
fn heard_with_times(sound: [F64], limits: Thresholds, rate: Int = 8_000) -> Text {
  digits_in(silence(120, rate) + sound + silence(120, rate), limits, rate)
    .map(digit => "{Char(digit.key.symbol())} {digit.start_ms}..{digit.end_ms}")
    .join(", ")
}

// Returns silence that shifts what follows to each of several places within a block.
fn any_offset() -> List<F64> { silent_samples(each(0..16) * 6) }

// ## Drawn presses and thresholds

// A press of any key, whose tones are up to 2% off and have up to 16 dB of twist.
data SteadyPress {
  key: Key,
  rate: Rate,
  lead_ms: Lead,
  db: Loudness,
  twist_db: Twist,
  low_off: PerMille,
  high_off: PerMille,
}

type Rate = Int where 8_000 <= it <= 48_000
type Lead = Int where 0 <= it < 12
type Loudness = Int where -50 <= it <= -8
type Twist = Int where -16 <= it <= 16
type PerMille = Int where -20 <= it <= 20

fn SteadyPress.tones(self) -> List<Tone> {
  pair = key_tones(@key.symbol(), F64(@db + min(@twist_db, 0)), F64(@db - max(@twist_db, 0)))
  low = Tone { ..pair[0], hertz: pair[0].hertz * F64(1_000 + @low_off) / 1_000.0 }
  high = Tone { ..pair[1], hertz: pair[1].hertz * F64(1_000 + @high_off) / 1_000.0 }
  [low, high]
}

fn SteadyPress.sound(self, ms: Size) -> List<F64> { tones(@tones(), ms, @rate) }

// Returns a press that the defaults hear with ease, and that has room for much louder sounds.
fn SteadyPress.eased(self) -> SteadyPress {
  SteadyPress {
    ..self,
    db: -34,
    twist_db: @twist_db / 8,
    low_off: @low_off * 3 / 4,
    high_off: @high_off * 3 / 4,
  }
}

type Limit = level | twist | margin | purity

// Returns thresholds that the press meets with ease, but for one. That's set to what the press
// measures halfway through, so that some of its blocks meet it and others don't.
fn SteadyPress.at_limit(self, limit: Limit) -> Thresholds {
  block = measure(Track(wav.parse(mono_file(@sound(120), @rate))), Thresholds {})[5]
  (low, high) = (block.low[@key.row], block.high[@key.column])
  easy = Thresholds { min_level_db: -80, max_low_twist_db: 30, max_high_twist_db: 30 }
  match limit {
    :level => Thresholds { ..easy, min_level_db: min(low, high) }
    :twist => Thresholds {
      ..easy,
      max_low_twist_db: max(low - high, 0),
      max_high_twist_db: max(high - low, 0),
    }
    :margin => Thresholds { ..easy, min_margin_db: min(lead_of(block.low), lead_of(block.high)) }
    :purity => Thresholds { ..easy, min_purity_percent: min(block.purity_percent, 100) }
  }
}

// How far the strongest tone of a group is above the next.
fn lead_of(levels: [hearing.Level]) -> Decibels {
  rising = levels.sorted()
  rising[3] - rising[2]
}

type MinBlocks = Int where 1 <= it <= 4
type MinGap = Int where 0 <= it <= 60

// Each of these is at its default, or as loose as it can be, or somewhere between.
type Looseness = Int where 0 <= it <= 3
data Loosened { twist: Looseness, margin: Looseness, purity: Looseness, min_blocks: MinBlocks }

fn Loosened.limits(self) -> Thresholds {
  Thresholds {
    min_level_db: -80,
    max_low_twist_db: Decibels([9, 20, 30, 120][@twist]),
    max_high_twist_db: Decibels([5, 20, 30, 120][@twist]),
    min_margin_db: Decibels(3 - @margin),
    min_purity_percent: 60 - 20 * @purity,
    min_blocks: @min_blocks,
  }
}

// ## Keys and their times

test "every key is heard at every common sample rate" {
  rate = each(8_000, 11_025, 16_000, 44_100, 48_000)
  expect heard(dialed(all_keys, rate: rate), rate: rate) == all_keys
}

// At this rate 12 ms is 132.3 frames, so a block has 133.
test "a click is measured in its own block and no other" {
  click = each(0, 132, 133, 265, 266, 398, 399)
  samples = List.filled_by(400, at => if at == click { 0.5 } else { 0.0 })
  blocks = measure(Track(wav.parse(mono_file(samples, 11_025))), Thresholds {})
  expect blocks.map(block => block.low[0] > hearing.silence)
    == [0, 1, 2].map(at => at == click / 133)
}

test "a digit's times are within a block of the truth" {
  lead = silence(100) + any_offset()
  [digit] = digits_in(lead + dialed("7", ms: 200)) else panic("there's one digit")
  expect (digit.start_ms - lead.size / 8).abs() <= 12
  expect (digit.end_ms - lead.size / 8 - 200).abs() <= 12
}

test "a tone that fills the recording lies inside it" {
  [digit] = digits_in(tones(key_tones('0'), 96)) else panic("there's one digit")
  expect (digit.start_ms, digit.end_ms) == (0, 96)
  expect heard(tone_samples(key_tones('0'), 95), Thresholds { min_blocks: 1 }) == ""
}

// ITU-T Q.24 has a receiver accept 40 ms of tone or pause, and refuse a tone of 23 ms.
test "the defaults hear the fastest dialing, and not a blip" {
  offset = any_offset()
  twice = all_keys.chars.map(key => "{key}{key}").join("")
  expect heard(offset + dialed(twice, ms: 40)) == twice
  expect heard(offset + dialed(all_keys, ms: 23)) == ""
}

test "tones that are 1.5% off are heard" {
  (key, low, high) = (all_keys[each(0..16)], each(0.985, 1.015), each(0.985, 1.015))
  pair = key_tones(key)
  off = [Tone { hertz: pair[0].hertz * low }, Tone { hertz: pair[1].hertz * high }]
  expect heard(tones(off, 100)) == "{Char(key)}"
}

test "a low tone that's 3.5% flat is heard" {
  flat = tones([Tone { hertz: 743.0 }, Tone { hertz: 1336.0 }], 120)
  expect heard(silence(120) + flat + silence(120)) == "5"
}

test "keys are heard through noise, and through clipping" {
  var rng = random.new(1)
  expect heard(dialed(all_keys).map(sample => sample + (rng.float() - 0.5) * 0.3)) == all_keys
  expect heard(dialed(all_keys, db: 6.0)) == all_keys
}

test "a chosen channel is heard apart from a louder one" {
  (caller, agent) = (dialed("42"), tones([Tone { hertz: 400.0, db: -1.0 }], 240))
  file = sounds.stereo_file(agent, caller)
  expect [none, some(1), some(2)].map(
    channel => detect(Track(wav.parse(file), channel), Thresholds {}).size
  ) == [0, 0, 2]
}

test "any samples in any encoding can be measured" (
  encoding: wav.Encoding,
  bytes: List<u8>,
  limits: Thresholds,
) {
  frames = List.filled_by(if bytes.is_empty() { 0 } else { 1_000 }, at => bytes[at % bytes.size])
  audio = wav.Audio { format: wav.Format { encoding, channels: 1, sample_rate: 8_000 }, frames }
  expect detect(Track(audio), limits).all(digit => digit.end_ms <= audio.duration_ms())
}

// ## Sounds that are no key

test "one tone is no key, even when it's clipped" {
  tone = key_tones(all_keys[each(0..16)])[each(0, 1)]
  expect heard(tones([Tone { ..tone, db: each(-12.0, 20.0) }], 200)) == ""
}

test "two keys of a row or a column that are held at once are no key" {
  (first, second) = (each(0..16), each(0..16))
  if first >= second or (first / 4 != second / 4 and first % 4 != second % 4) { return }
  var both = key_tones(all_keys[first])
  for tone in key_tones(all_keys[second]) { both.push_unique(tone) }
  expect heard(tones(both, 200)) == ""
}

test "a chord and noise are no key" {
  var rng = random.new(2)
  expect heard(
    tones([349.2, 440.0, 523.3, 698.5, 1318.5].map(hertz => Tone { hertz, db: -20.0 }), 500)
  ) == ""
  expect heard(List.filled_by(40_000, _ => rng.float() - 0.5)) == ""
}

// The "ah" of a voice has its resonances near 730 and 1,090 Hz, among the keypad's tones.
test "a held vowel is no key" {
  pitch = F64(each(9..30) * 10)
  harmonics = List.filled_by(12, at => {
    hertz = pitch * F64(at + 1)
    distance = min((hertz - 730.0).abs(), (hertz - 1090.0).abs())
    Tone { hertz, db: -20.0 - min(distance / 20.0, 12.0) }
  })

  expect heard(tones(harmonics, 200)) == ""
}

// ## The level and the twist limits

test "a quiet line is heard once its threshold is lowered" {
  quiet = dialed(all_keys, db: -45.0)
  expect heard(quiet) == ""
  expect heard(quiet, Thresholds { min_level_db: -50 }) == all_keys
}

test "twist within the limits is heard, and twist beyond them isn't" {
  key = all_keys[each(0..16)]
  expect heard(tones(key_tones(key, -10.0, -16.0), 100)).size == 1
  expect heard(tones(key_tones(key, -13.0, -10.0), 100)).size == 1
  expect heard(tones(key_tones(key, -10.0, -22.0), 100)) == ""
  expect heard(tones(key_tones(key, -18.0, -10.0), 100)) == ""
}

test "a high tone that's 5 dB outside the limits isn't heard on a line that allows much twist" {
  twisted = Thresholds { max_low_twist_db: 22 }
  limits =
    each(twisted, Thresholds { ..twisted, min_level_db: -50 }, Thresholds { max_low_twist_db: 30 })
  expect heard_with_times(tones(key_tones('*', -18.0, -45.0), 480), limits) == ""
  expect heard(silence(120) + tones(key_tones('*', -18.0, -36.0), 480) + silence(120), twisted)
    == "*"
}

test "no press with 19 dB of twist is heard within limits of 16" {
  limits = Thresholds { max_low_twist_db: 16, max_high_twist_db: 16, min_blocks: 2 }
  (low, high) = each((-10.0, -29.0), (-29.0, -10.0))
  keys = all_keys.bytes.flat_map(key => tones(key_tones(key, low, high), 120) + silence(60))
  expect heard(any_offset() + keys, limits) == ""
}

// A press that's in tune, and whose louder tone is at -10 dB. Its lead is in half milliseconds.
data TwistedPress { rate: Rate, twist_db: MuchTwist, ms: PressLength, lead: FineLead }
type MuchTwist = Int where 3 <= it <= 45
type PressLength = Int where 24 <= it <= 200
type FineLead = Int where 0 <= it < 24

// Returns that press of every key, with either tone as the louder.
fn TwistedPress.of_each_key(self) -> List<F64> {
  weak = -10.0 - F64(@twist_db)
  silent_samples(@lead * @rate / 2_000) + all_keys.bytes.flat_map(key => {
    [key_tones(key, -10.0, weak), key_tones(key, weak, -10.0)][..].flat_map(
      pair => tones(pair, @ms, @rate) + silence(60, @rate)
    )
  })
}

fn TwistedPress.roomy_limits(self) -> Thresholds {
  allowed = Decibels(@twist_db + 3)
  Thresholds { min_level_db: -10 - allowed, max_low_twist_db: allowed, max_high_twist_db: allowed }
}

test "a steady press that's 3 dB outside the level or a twist limit is never reported" (
  press: TwistedPress,
  loosened: Loosened,
) {
  (sound, allowed) = (press.of_each_key(), Decibels(press.twist_db - 3))
  open = Thresholds {
    ..loosened.limits(),
    max_low_twist_db: 120,
    max_high_twist_db: 120,
    min_blocks: 2,
  }

  for limits in [
    Thresholds { ..open, min_level_db: -10 - allowed },
    Thresholds { ..open, max_low_twist_db: allowed, max_high_twist_db: allowed },
  ] {
    expect heard(sound, limits, press.rate) == ""
  }
}

test "a steady press that's 3 dB inside the limits is heard, with up to 12 dB of twist" (
  drawn: TwistedPress,
) {
  press = TwistedPress { ..drawn, twist_db: min(drawn.twist_db, 12), ms: max(drawn.ms, 60) }
  expect heard(press.of_each_key(), press.roomy_limits(), press.rate)
    == all_keys.chars.map(key => "{key}{key}").join("")
}

test "measuring its tones again never loses a press that's 3 dB inside the limits" (
  press: TwistedPress,
  key: Key,
) {
  (low, high) = each((-10, -10 - press.twist_db), (-10 - press.twist_db, -10))
  sound = tones(key_tones(key.symbol(), F64(low), F64(high)), press.ms, press.rate)
  quiet = silence(24 + press.lead, press.rate)
  (file, limits) = (
    mono_file(quiet + sound + quiet, press.rate),
    Thresholds { ..press.roomy_limits(), min_blocks: 2 },
  )
  track = Track(wav.parse(file))
  unmeasured = measure(track, limits).map(block => if block.second_look is :measured(_) {
    Block { ..block, second_look: :passed }
  } else {
    block
  })

  expect detect(track, limits).any(digit => digit.key == key)
    == joining.pieces_in(keys_in(unmeasured, limits), track, limits).any(piece => piece.key == key)
}

// ## Loose thresholds

test "a noisy or a twisted line is heard once its thresholds are loosened" {
  var rng = random.new(3)
  noisy = any_offset() + dialed(all_keys, db: -20.0)
  (samples, limits) = each(
    (
      noisy.map(sample => sample + (rng.float() - 0.5) * 0.35),
      Thresholds { min_purity_percent: 25, min_margin_db: 0, max_high_twist_db: 9 },
    ),
    (
      all_keys.bytes.flat_map(key => tones(key_tones(key, -10.0, -28.0), 100) + silence(60)),
      Thresholds { max_low_twist_db: 30, min_margin_db: 0 },
    ),
  )

  expect heard(samples).size < 4
  expect heard(samples, limits) == all_keys
}

test "a loud tone's leak isn't a second tone on a line that allows much twist" {
  limits = Thresholds { max_low_twist_db: 30, min_margin_db: 0 }
  expect heard(tones(key_tones('0', -6.0, -34.0), 1_000), limits) == "0"
  expect heard(tones([Tone { hertz: 941.0, db: -6.0 }], 200), limits) == ""
}

test "a doubtful key is checked in a recording of just one or two blocks" {
  limits = Thresholds { max_low_twist_db: 20, min_blocks: 1 }
  expect heard(tone_samples(key_tones('3', -10.0, -22.0), each(96, 191, 192)), limits) == "3"
}

test "however loose the thresholds are, a key's low or high tone alone is no key" (
  press: SteadyPress,
  loosened: Loosened,
) {
  (tone, limits) = (tones([press.tones()[each(0, 1)]], 200, press.rate), loosened.limits())
  expect heard(tone, limits, press.rate) == ""

  // The click as it starts or stops has every frequency, so that may pass for a key in one block.
  quiet = silence(24 + press.lead_ms, press.rate)
  expect limits.min_blocks == 1 or heard(quiet + tone + quiet, limits, press.rate) == ""
}

test "a steady press with up to 30 dB of twist is its own key once, or nothing" (
  press: SteadyPress,
  loosened: Loosened,
) {
  pair = press.tones()
  (weak, drop) = (each(0, 1), each(20.0, 25.0, 30.0))
  twisted = [Tone { ..pair[1 - weak], db: -6.0 }, Tone { ..pair[weak], db: -6.0 - drop }]
  found = digits_in(tones(twisted, 250, press.rate), loosened.limits(), press.rate)
  expect found.size <= 1 and found.all(digit => digit.key == press.key)
}

// ## Dropouts, which leave one press

test "a pause that's shorter than the minimum gap doesn't split a press" {
  (limits, half) = (Thresholds { min_gap_ms: each(1, 10, 12, 25, 48) }, tones(key_tones('5'), 100))
  first = any_offset() + half
  expect heard(first + silent_samples(limits.min_gap_ms * 8 - 1) + half, limits) == "5"
  expect heard(first + silence(limits.min_gap_ms + 48) + half, limits) == "55"
}

// At these rates a block is a little over 12 ms, which adds up over a long gap.
test "a long minimum gap is as exact as a short one" {
  (rate, min_gap_ms) = each((11_025, 6_000), (8_001, 2_400), (8_001, 60_000))
  (limits, half) = (Thresholds { min_gap_ms }, tones(key_tones('5'), 100, rate))
  first = silence(each(0, 4, 8), rate) + half
  expect heard(first + silence(min_gap_ms - 1, rate) + half, limits, rate) == "5"
  expect heard(first + silence(min_gap_ms + 48, rate) + half, limits, rate) == "55"
}

test "a press with 8 dB of twist is reported at most once, with its tones up to 1.5% off" {
  press = SteadyPress {
    key: Key { row: each(0..4), column: each(0..4) },
    rate: 8_000,
    lead_ms: 0,
    db: -10,
    twist_db: 8,
    low_off: each(-15, -7, 0, 7, 15),
    high_off: each(-15, -7, 0, 7, 15),
  }

  expect heard(press.sound(300)).size <= 1
}

test "a press at a limit is one press at the highest rates" {
  rate = each(96_000, 384_000)
  samples = tones(key_tones('1', -39.9, -39.9), 500, rate)
  expect heard(sounds.with_silent_samples(samples, rate / 4, rate / 100 - 1), rate: rate) == "1"
}

test "dropouts that come one after another don't add up to a pause" {
  half = tones(key_tones(all_keys[each(0..16)], -10.0, -18.0), 100)
  choppy = List.filled_by(800, at => if at % 120 < 79 { 0.0 } else { half[at] })
  expect heard(any_offset() + half + choppy + half).size == 1
}

// The tones come back out of step, which can make that block sound like the next row's key.
test "a short dropout doesn't split a press on a line that takes one block for a digit" {
  (first, second) = (tone_samples(key_tones('1'), 800 + each(0..96)), tones(key_tones('1'), 100))
  expect heard(first + silence(1) + second, Thresholds { min_blocks: 1 }) == "1"
}

// The blocks at the dropout's two edges each have a scrap of the 4, and both sound more like a 1.
test "a short dropout doesn't split a press on a line with no margin or purity" {
  limits = Thresholds { min_blocks: 2, min_margin_db: 0, min_purity_percent: 0, min_gap_ms: 20 }
  half = tones(key_tones('4'), 100)
  expect heard(half + silence(16) + half, limits) == "4"
}

// The dropout is `short_by` samples less than the longest that's under the minimum gap.
data Dropout { start_ms: DropoutStart, short_by: u8, restarts_tones: Bool }
type DropoutStart = Int where 0 <= it <= 240

fn SteadyPress.broken(self, dropout: Dropout, min_gap_ms: MinGap) -> List<F64> {
  count = max((min_gap_ms * @rate).ceil_div(1_000) - 1 - dropout.short_by, 0)
  if count > 0 and dropout.restarts_tones {
    return @sound(dropout.start_ms) + silent_samples(count) + @sound(240 - dropout.start_ms)
  }

  sounds.with_silent_samples(@sound(240), dropout.start_ms * @rate / 1_000, count)
}

test "a press is never reported twice, at any limit and with any dropout under the minimum gap" (
  press: SteadyPress,
  limit: Limit,
  min_blocks: MinBlocks,
  min_gap_ms: MinGap,
  dropout: Dropout?,
) {
  limits = Thresholds { ..press.at_limit(limit), min_blocks, min_gap_ms }
  sound = if dropout is some(gap) { press.broken(gap, min_gap_ms) } else { press.sound(240) }
  found = digits_in(silence(press.lead_ms, press.rate) + sound, limits, press.rate)
  expect found.count(digit => digit.key == press.key) <= 1

  // Where one block is enough for a digit, a spoiled one at either end may pass for another key.
  expect min_blocks == 1 or found.size <= 1
}

// The blocks at a dropout's edges have only scraps of the press, so this tries many sizes of those.
test "however loose the thresholds are, a dropout under the minimum gap never splits a press" (
  press: SteadyPress,
  drawn: Loosened,
) {
  loosest = Loosened { twist: 3, margin: 3, purity: 3, min_blocks: 2 }
  limits = Thresholds { ..each(drawn, loosest).limits(), min_gap_ms: 24 }
  half = press.sound(60)
  for lead_ms in 0..12 by 2 {
    for dropout_ms in 8..24 by 3 {
      sound = silence(lead_ms, press.rate) + half + silence(dropout_ms, press.rate) + half
      found = digits_in(sound, limits, press.rate)
      expect found.count(digit => digit.key == press.key) <= 1
      expect limits.min_blocks == 1 or found.all(digit => digit.key == press.key)
    }
  }
}

// ## Pauses, which part two presses

test "a key is let go once either tone is over 12 dB below the quieter press" {
  (before, after) = each((-36.0, -36.0), (-12.0, -36.0), (-36.0, -12.0))
  (low_share, high_share) = each((1.0, 1.0), (1.0, 0.0), (0.0, 1.0))
  for (fade, keys) in [(11.0, "5"), (13.0, "55")] {
    faded = tones(key_tones('5', -36.0 - fade * low_share, -36.0 - fade * high_share), 100)
    expect heard(
      tones(key_tones('5', before, before), 100) + faded + tones(key_tones('5', after, after), 100)
    ) == keys
  }
}

test "other sounds in a pause of 40 ms don't hide it" {
  key = all_keys[each(0..16)]
  pair = key_tones(key, -30.0, -36.0)
  dial_tone = [Tone { hertz: 350.0, db: -20.0 }, Tone { hertz: 440.0, db: -20.0 }]
  between = each(tones(dial_tone, 40), tones(pair[..1], 40), List.filled(320, 0.3))
  expect heard(any_offset() + tones(pair, 60) + between + tones(pair, 60)).size == 2
}

test "a pause of 40 ms parts presses that swell or die away" {
  (quiet, loud) = (tones(key_tones('5', -39.0, -39.0), 60), tones(key_tones('5', -7.0, -7.0), 60))
  (first, second) = (each(quiet + loud, loud + quiet), each(quiet + loud, loud + quiet))
  expect heard(any_offset() + first + silence(40) + second) == "55"
}

test "a repeat is reported as its two presses are alone, at any limit" (
  press: SteadyPress,
  second_db: Loudness,
  limit: Limit,
  own_gap_ms: MinGap,
) {
  (min_gap_ms, pause_ms) = each((Thresholds {}.min_gap_ms, 40), (own_gap_ms, own_gap_ms + 48))
  limits = Thresholds { ..press.at_limit(limit), min_gap_ms }
  first = silence(press.lead_ms, press.rate) + press.sound(120) + silence(pause_ms, press.rate)
  second = SteadyPress { ..press, db: second_db }.sound(120)
  expect heard(first + second, limits, press.rate)
    == heard(first, limits, press.rate)
      + heard(silent_samples(first.size) + second, limits, press.rate)
}

// ## Another sound over a held key

test "a loud sound over a held key doesn't split it" {
  (held, shout) = (tones(key_tones('5', -30.0, -30.0), 300), tones([Tone { hertz: 400.0 }], 100))
  expect heard(
    List.filled_by(2_400, at => held[at] + if at / 800 == 1 { shout[at - 800] } else { 0.0 })
  ) == "5"
}

test "a note over a held key doesn't split it, though it passes for another key" {
  note = tones([Tone { hertz: each(698.0, 852.0), db: -14.0 }], 380)
  sound = sounds.with_sound(
    tones(key_tones('5', -20.0, -20.0), 480),
    200,
    sounds.excerpt(note, 200, each(60, 180)),
  )
  expect heard_with_times(sound, Thresholds { min_gap_ms: each(10, 500) }) == "5 120..600"
}

test "a note over the start of a press adds a key" {
  note = tones([Tone { hertz: 698.0, db: -14.0 }], 60)
  sound = sounds.with_sound(tones(key_tones('5', -20.0, -20.0), 480), 0, note)
  expect heard_with_times(sound, Thresholds {}) == "2 120..180, 5 180..600"
}

test "a note and a dropout under the minimum gap don't split a press between them" {
  note = tones([Tone { hertz: 698.0, db: -14.0 }], 180)
  sound = sounds.with_sound(tones(key_tones('5', -20.0, -20.0), 600), 200, note)
  broken = sounds.with_dropout(sound, each(24..84) * 5, each(20, 60))
  expect heard(broken, Thresholds { min_gap_ms: 100 }) == "5"
}

// Another key's tones, which are louder than the press's and up to 1.5% off.
data Intruder { key_step: KeyStep, louder_db: Louder, off: PerMille, ms: IntruderLength }
type KeyStep = Int where 1 <= it < 16
type Louder = Int where 0 <= it <= 18
type IntruderLength = Int where 40 <= it <= 150

fn Intruder.beside(self, press: SteadyPress) -> SteadyPress {
  at = (press.key.row + 4 * press.key.column + @key_step) % 16
  SteadyPress {
    ..press,
    key: Key { row: at % 4, column: at / 4 },
    db: press.db + @louder_db,
    low_off: @off * 3 / 4,
    high_off: @off * 3 / 4,
  }
}

fn SteadyPress.spelling(self, sound: [F64], limits: Thresholds) -> Text {
  heard(silence(@lead_ms, @rate) + sound, limits, @rate)
}

fn check_held(press: SteadyPress, intruders: [(Intruder, MinGap); 3], limits: Thresholds) {
  var sound = press.sound(840), start_ms = 100
  for (intruder, rest_ms) in intruders {
    notes = intruder.beside(press)
      .tones()
      .filter(tone => press.tones().all(own => (own.hertz / tone.hertz - 1.0).abs() > 0.04))
    burst = tones(notes, intruder.ms, press.rate)
    sound = sounds.with_sound(sound, start_ms, burst, press.rate)
    start_ms += intruder.ms + rest_ms
  }

  expect press.spelling(sound, limits) == press.spelling(press.sound(840), limits)
}

test "a key whose tones never fade is one digit, whichever keys' tones sound in its midst" (
  drawn: SteadyPress,
  intruders: [(Intruder, MinGap); 3],
  min_blocks: MinBlocks,
) {
  check_held(drawn.eased(), intruders, Thresholds { min_blocks, min_gap_ms: each(0, 10, 500) })
}

// As the last sound starts or stops, its click cancels the held key's high tone in three windows.
test "a loud sound's click doesn't split a held key, even with no minimum gap" {
  press = SteadyPress {
    key: Key { row: 0, column: 0 },
    rate: 11_212,
    lead_ms: 6,
    db: -34,
    twist_db: 0,
    low_off: 0,
    high_off: 7,
  }

  faint = Intruder { key_step: 1, louder_db: 0, off: 0, ms: 60 }
  loud = Intruder { ..faint, key_step: 7, louder_db: 17 }
  check_held(press, [(faint, 8), (faint, 8), (loud, 0)], Thresholds {
    min_blocks: 1,
    min_gap_ms: 0,
  })
}

// ## A key that stops for another

test "a fast 525 is three keys, whatever the gap" {
  (limits, five) = (Thresholds { min_gap_ms: each(10, 500) }, tones(key_tones('5'), 120))
  expect heard_with_times(five + tones(key_tones('2'), 60) + five, limits)
    == "5 120..240, 2 240..300, 5 300..420"
  expect heard_with_times(dialed("525", ms: 120), limits) == "5 120..240, 2 360..480, 5 600..720"
}

test "a key that stops for another is heard again, whatever the gap" (
  drawn: SteadyPress,
  intruder: Intruder,
) {
  (press, limits) = (drawn.eased(), Thresholds { min_blocks: 2, min_gap_ms: each(10, 500) })
  (other, quiet) = (intruder.beside(press), silence(each(0, 8, 40), press.rate))
  sound = press.sound(60) + quiet + other.sound(intruder.ms) + quiet + press.sound(60)
  expect press.spelling(sound, limits).bytes == [press, other, press].map(one => one.key.symbol())
}

test "a key that stops for another is heard again, though the other ends with a burst" {
  (five, two) = (tones(key_tones('5', -36.0, -36.0), 120), tones(key_tones('2', -36.0, -36.0), 120))
  sound = five + two + tones(key_tones('2', -7.0, -7.0), 12) + five
  expect heard(sound, Thresholds { min_gap_ms: 500 }) == "525"
}

test "a key between two silences is heard, though a note over it keeps up the tone of another" {
  (five, quiet) = (tones(key_tones('5'), 120), silence(each(30, 120)))
  two = tones(key_tones('2') + [Tone { hertz: 770.0, db: -20.0 }], 120)
  expect heard(any_offset() + five + quiet + two + quiet + five, Thresholds { min_gap_ms: 500 })
    == "525"
}
