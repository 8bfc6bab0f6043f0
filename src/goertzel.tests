import ./blocks { frames_per_block }
import ./sounds { Tone, tone_samples, tones }

const all_hertz: List<Int> = [697, 770, 852, 941, 1209, 1336, 1477, 1633]

fn levels_in(block: Block) -> List<F64> {
  (copy block.low[..] + block.high[..]).map(level => F64(level.units) / 100.0)
}

// A filter's first sidelobe is 13 dB down.
test "each filter measures its own tone's level, and little of the others" {
  (tone, rate) = (each(0..8), each(8_000, 44_100))
  samples =
    tone_samples([Tone { hertz: F64(all_hertz[tone]), db: -20.0 }], frames_per_block(rate), rate)
  block = Filters(rate).measure(samples)
  for at, level in levels_in(block) {
    expect if at == tone { (level + 20.0).abs() < 0.3 } else { level < -33.0 }
  }

  expect 95 <= block.purity_percent <= 110
}

test "silence has no tones, even with an offset" {
  block = Filters(8_000).measure(List.filled(frames_per_block(8_000), each(0.0, 0.3, -1.0)))
  expect block == Block { low: [hearing.silence; 4], high: [hearing.silence; 4], purity_percent: 0 }
}

test "a third tone lowers the purity" {
  samples = tone_samples(
    [Tone { hertz: 770.0 }, Tone { hertz: 1336.0 }, Tone { hertz: 2500.0 }],
    frames_per_block(8_000),
  )
  expect 63 <= Filters(8_000).measure(samples).purity_percent <= 70
}

test "a pair filter measures a faint tone beside a loud one, and with an offset" {
  (key, rate) = (Key { row: each(0..4), column: each(0..4) }, each(8_000, 44_100))
  samples = tones(sounds.key_tones(key.symbol(), -10.0, -40.0), 24, rate)
  pair = PairFilter(key, rate, samples.size).measure(samples.map(sample => sample + 0.3))
  expect -10.1 <= pair.low <= -9.9 and -40.5 <= pair.high <= -39.5
}

test "a pair filter that ignores another key keeps its own levels, and is 33 dB deafer to that key's" {
  (key, step, rate) = (Key { row: each(0..4), column: each(0..4) }, each(1, 3), each(8_000, 44_100))
  other = Key { row: (key.row + step) % 4, column: (key.column + step) % 4 }
  filter = PairFilter(key, rate, rate * 24 / 1_000, ignored: other)
  own = filter.measure(tone_samples(sounds.key_tones(key.symbol()), filter.size(), rate))
  expect -12.1 <= own.low <= -11.9 and -12.1 <= own.high <= -11.9

  for off in [0.985, 1.0, 1.015] {
    parts = sounds.key_tones(other.symbol()).map(tone => Tone { ..tone, hertz: tone.hertz * off })
    leak = filter.measure(tone_samples(parts, filter.size(), rate))
    expect max(leak.low, leak.high) < -45
  }
}

// The amplitude at one frequency, by the definition of the Fourier transform.
fn plain_amplitude(samples: [F64], hertz: Int, rate: Int) -> F64 {
  var real = 0.0, imaginary = 0.0
  for at, sample in samples {
    angle = tau * F64(hertz * at) / F64(rate)
    real += sample * angle.cos()
    imaginary += sample * angle.sin()
  }

  2.0 * (real * real + imaginary * imaginary).sqrt() / F64(samples.size)
}

fn centered(samples: [F64]) -> List<F64> {
  mean = samples.sum() / F64(samples.size)
  samples.map(sample => sample - mean)
}

// A level is rounded to 0.01 dB, which is 0.06% either way.
fn is_level_of(level: Level, amplitude: F64) -> Bool {
  (10.0.pow(F64(level.units) / 2_000.0) - amplitude).abs() <= amplitude * 0.0006 + 1e-7
}

test "the filters agree with a plain Fourier transform" (
  first: i16,
  rest: List<i16>,
  rate: SampleRate,
) {
  samples = ([first] + rest).map(sample => F64(sample) / 32_768.0)
  block = Filters(rate).measure(samples)
  for at, level in copy block.low[..] + block.high[..] {
    expect is_level_of(level, plain_amplitude(centered(samples), all_hertz[at], rate))
  }
}

test "a pair filter agrees with a plain Fourier transform of the tapered samples" (
  first: i16,
  rest: List<i16>,
  key: Key,
  rate: SampleRate,
) {
  samples = ([first] + rest).map(sample => F64(sample) / 32_768.0)
  var tapered = centered(samples)
  for at in 0..samples.size {
    tapered[at] *= 2.0 * (tau / 2.0 * F64(at) / F64(samples.size)).sin().powi(2)
  }

  pair = PairFilter(key, rate, samples.size).measure(samples)
  expect is_level_of(pair.low, plain_amplitude(tapered, all_hertz[key.row], rate))
  expect is_level_of(pair.high, plain_amplitude(tapered, all_hertz[4 + key.column], rate))
}
