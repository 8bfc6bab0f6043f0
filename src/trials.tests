import ./keypad { Key }
import ./needs
import ./sounds { dialed, key_tones, mono_file, silence, tones }
import ./wav

fn rerun(track: Track, limits: Thresholds) -> List<Press> {
  joining.presses_in(measure(track, limits), track, limits)
}

fn trials_of(track: Track, blocks: [Block], own: Thresholds, budget: Budget = Budget {}) -> Trials {
  proved require blocks == measure(track, needs.wide(own))

  Trials(track, needs.wide(own), blocks, rerun(track, own), budget)
}

fn Trials.prepare_for(edit self, limits: Thresholds) -> Bool {
  @search_ahead(keys_in(@blocks, limits), limits, @budget.tuning)
}

type Drop = Int where 0 <= it <= 15
type Easing = Int where 0 <= it <= 3

test "each trial finds the presses that a rerun does" (
  call: sounds.FaintCall,
  line: sounds.LineTiming,
  tried: [(Drop, Easing); 4],
) {
  (file, own) = (mono_file(call.samples()), line.limits())
  track = Track(wav.parse(file))
  blocks = measure(track, needs.wide(own))
  var trials = trials_of(track, blocks, own)
  for (drop, easing) in tried {
    limits = Thresholds {
      ..own,
      min_level_db: own.min_level_db - thresholds.Decibels(drop),
      max_low_twist_db: own.max_low_twist_db + thresholds.Decibels(2 * easing),
      min_margin_db: own.min_margin_db - thresholds.Decibels(easing),
      min_purity_percent: own.min_purity_percent - 6 * easing,
    }

    expect trials.prepare_for(limits) and trials.presses_under(limits) == rerun(track, limits)
  }
}

const two = Key { row: 0, column: 1 }

// The 2 has one block that's louder than its others, and the 4s are heard only at -50 dB.
test "a single block is reported unless another key's press takes it in" {
  (four, weak) = (tones(key_tones('4', -48.0, -48.0), 60), tones(key_tones('2', -53.0, -53.0), 12))
  file = mono_file(four + weak + tones(key_tones('2', -44.0, -44.0), 12) + weak + four)
  (track, own) = (Track(wav.parse(file)), Thresholds { min_blocks: 1, min_gap_ms: 100 })
  blocks = measure(track, needs.wide(own))
  wanted = Press { key: two, start: 5, end: 8 }
  levels: List<thresholds.MinLevel> = [-40, -45, -50, -55]

  var trials = trials_of(track, blocks, own)
  expect levels.map(min_level_db => trials.would_report(wanted, Thresholds { ..own, min_level_db }))
    == [false, true, false, true]

  // Without the work for a trial, the guess is that it takes two blocks in a row.
  var spent = trials_of(track, blocks, own, Budget { tuning: 0 })
  expect levels.map(min_level_db => spent.would_report(wanted, Thresholds { ..own, min_level_db }))
    == [false, false, false, true]
}

test "a trial that runs out of work has no answer, and an answer is never searched for twice" {
  (file, own) = (mono_file(dialed("222", db: -46.0)), Thresholds {})
  (track, limits) = (Track(wav.parse(file)), needs.wide(own))
  blocks = measure(track, limits)
  var short = trials_of(track, blocks, own, Budget { tuning: 1 })
  expect not short.prepare_for(limits)

  var trials = trials_of(track, blocks, own)
  expect trials.prepare_for(limits) and trials.presses_under(limits).size == 3
  before = trials.work_done
  expect trials.prepare_for(limits) and trials.presses_under(limits).size == 3
  expect trials.work_done == before
}

test "a guess that a key is reported isn't confirmed if another is held right through it" {
  (five, note) = (tones(key_tones('5', -50.0, -50.0), 180), tones(key_tones('2', -44.0)[..1], 60))
  (file, own) = (mono_file(sounds.with_sound(five, 60, note)), Thresholds {})
  (track, limits) = (Track(wav.parse(file)), needs.wide(own))
  blocks = measure(track, limits)
  var spent = trials_of(track, blocks, own, Budget { tuning: 0 })
  passing = Press { key: two, start: 5, end: 10 }
  expect spent.would_report(passing, limits) and not spent.confirms(passing, limits)
  expect spent.confirms(Press { key: Key { row: 1, column: 1 }, start: 0, end: 15 }, limits)
}
