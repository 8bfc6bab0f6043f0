// Measures the eight keypad tones in a block of samples, with a Goertzel filter for each.
import math { tau }
import ./hearing { Block, Level, Pair, Window }
import ./keypad { Key }
import ./thresholds { Decibels }
import ./wav { SampleRate }

// The coefficient of each tone's filter.
pub type Filters { low: [F64; 4], high: [F64; 4] }

pub fn Filters.new(sample_rate: SampleRate) -> Filters {
  Filters {
    low: map_group(keypad.row_hertz, hertz => coefficient(hertz, sample_rate)),
    high: map_group(keypad.column_hertz, hertz => coefficient(hertz, sample_rate)),
  }
}

fn coefficient(hertz: Int, sample_rate: SampleRate) -> F64 {
  2.0 * (tau * F64(hertz) / F64(sample_rate)).cos()
}

// Each sample is between -1 and 1. Powers are relative to that of a full-scale sine wave.
pub fn Filters.measure(self, samples: [F64]) -> Block {
  require not samples.is_empty()

  // A constant offset isn't sound, and would count against the tones' purity.
  offset = mean(samples)
  centered = samples.map(sample => sample - offset)
  total_power = 2.0 * centered.sum(sample => sample * sample) / F64(samples.size)

  (low, high) = (tone_powers(centered, @low), tone_powers(centered, @high))
  Block {
    low: map_group(low, level_of),
    high: map_group(high, level_of),
    purity_percent: percent_of(strongest(low) + strongest(high), total_power),
  }
}

// A window that's tapered at both ends. Other sounds, such as a dial tone or the louder of a key's
// two, leak into its filters far less than into a block's.
pub type Taper { weights: List<F64> }

// It's a Hann window, scaled so that a steady tone keeps its level.
pub fn Taper.new(size: Size) -> Taper {
  Taper { weights: List.filled_by(size, at => 1.0 - (tau * F64(at) / F64(size)).cos()) }
}

pub fn Taper.size(self) -> Size { @weights.size }

fn Taper.applied_to(self, samples: [F64]) -> List<F64> {
  require samples.size == @size() > 0

  offset = mean(samples)
  List.filled_by(samples.size, at => (samples[at] - offset) * @weights[at])
}

pub fn Filters.measure_tapered(self, samples: [F64], taper: Taper) -> Window {
  tapered = taper.applied_to(samples)
  Window {
    low: map_group(tone_powers(tapered, @low), level_of),
    high: map_group(tone_powers(tapered, @high), level_of),
  }
}

// Measures just one key's tones, in a tapered window. The search for a pause can run this on each
// sample a hundred times, so all that doesn't depend on the audio is worked out beforehand.
pub type PairFilter {
  // What each sample is multiplied by: the cosine and sine of the low tone, and those of the high.
  waves: List<[F64; 4]>,
}

// It's all but deaf to whichever tones of `ignored` aren't the key's own.
pub fn PairFilter.new(
  key: Key,
  sample_rate: SampleRate,
  size: Size,
  ignored: Key? = none,
) -> PairFilter {
  (own, other) = (key.hertz(), (ignored else key).hertz())
  low = turns(F64(own.0) / F64(sample_rate), size)
  high = turns(F64(own.1) / F64(sample_rate), size)
  taper = turns(1.0 / F64(size), size)
  var waves = List.filled_by(size, at => {
    scale = (1.0 - taper[at].cos) * 2.0 / F64(size)
    map_group([low[at].cos, low[at].sin, high[at].cos, high[at].sin], wave => wave * scale)
  })

  for i in 0..4 {
    (kept, unwanted) = if i < 2 { (own.0, other.0) } else { (own.1, other.1) }
    if kept != unwanted {
      notch(edit waves, i, coefficient(kept, sample_rate), coefficient(unwanted, sample_rate))
    }

    // A wave whose mean is zero is deaf to a constant offset.
    offset = waves.sum(each => each[i]) / F64(size)
    for edit each in waves { each[i] -= offset }
  }

  PairFilter { waves }
}

data Angle { cos: F64, sin: F64 }

// Angles from 0, each that share of a turn past the last. A filter is made for every search, and
// this is several times as fast as asking for each sine.
fn turns(share: F64, count: Size) -> List<Angle> {
  (cos, sin) = ((tau * share).cos(), (tau * share).sin())
  var angles = List.filled(count, Angle { cos: 1.0, sin: 0.0 })
  for at in 1..count {
    last = angles[at - 1]
    angles[at] = Angle {
      cos: last.cos * cos - last.sin * sin,
      sin: last.sin * cos + last.cos * sin,
    }
  }

  angles
}

// Makes one of the waves deaf to a tone, and leaves the kept tone's level as it was. Each is given
// by its coefficient: in a steady tone, a sample's two neighbors add up to that many times it.
fn notch(edit waves: [[F64; 4]], i: Size, kept: F64, unwanted: F64) {
  // A tone leaks most if it's off toward the kept one, so the notch leans a little that way.
  center = unwanted + (kept - unwanted) / 20.0
  var before = 0.0
  for at in 0..waves.size {
    (now, after) = (waves[at][i], if at + 1 < waves.size { waves[at + 1][i] } else { 0.0 })
    waves[at][i] = (before + after - center * now) / (kept - center)
    before = now
  }
}

pub fn PairFilter.size(self) -> Size { @waves.size }

pub fn PairFilter.measure(self, samples: [F64]) -> Pair {
  require samples.size == @size() > 0

  var sums = [0.0; 4]
  for at, sample in samples {
    for i in 0..4 { sums[i] += sample * @waves[at][i] }
  }

  [low_cos, low_sin, high_cos, high_sin] = sums
  Pair {
    low: level_of(low_cos * low_cos + low_sin * low_sin),
    high: level_of(high_cos * high_cos + high_sin * high_sin),
  }
}

// Returns the samples less any at either end that stay under a quarter of a tone of that level.
pub fn without_quiet_ends(samples: [F64], level: Level) -> [F64] {
  (offset, floor) = (mean(samples), 10.0.pow(F64(level.units) / 2_000.0) / 4.0)
  first = samples.find_where(sample => (sample - offset).abs() >= floor) else return samples
  last = samples.find_last_where(sample => (sample - offset).abs() >= floor) else first
  samples[first..last + 1]
}

fn mean(samples: [F64]) -> F64 { samples.sum() / F64(samples.size) }

// Runs the filters side by side.
fn tone_powers<n>(samples: [F64], coefficients: [F64; n]) -> [F64; n] {
  var last = [0.0; n], before = [0.0; n]
  for sample in samples {
    for tone in 0..n {
      next = sample + coefficients[tone] * last[tone] - before[tone]
      before[tone] = last[tone]
      last[tone] = next
    }
  }

  scale = (2.0 / F64(samples.size)).powi(2)
  var powers = [0.0; n]
  for tone in 0..n {
    (a, b) = (last[tone], before[tone])
    powers[tone] = (a * a + b * b - coefficients[tone] * a * b) * scale
  }

  powers
}

fn map_group<T, R>(group: [T; 4], f: fn(T) -> R) -> [R; 4] {
  [f(group[0]), f(group[1]), f(group[2]), f(group[3])]
}

fn strongest(powers: [F64; 4]) -> F64 { max(max(powers[0], powers[1]), max(powers[2], powers[3])) }

const silent_power = 1e-20  // hearing.silence, as a power

fn level_of(power: F64) -> Level {
  if power <= silent_power { return hearing.silence }
  hundredths = (1_000.0 * power.log10()).round().to_int(-20_000, 2_000)
  Decibels.units(hundredths else panic("a sample is between -1 and 1"))
}

// Each of the two tones leaks a little into the other's filter, so this may be over 100.
fn percent_of(part: F64, whole: F64) -> Size {
  if whole <= silent_power { return 0 }
  (100.0 * part / whole).round().to_int(0, 400)
    else panic("a filter finds at most twice the block's power")
}
