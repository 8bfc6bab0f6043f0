// Works out the least loosening of a run's thresholds that would do for a press that just failed.
import json { Json }
import ./thresholds { BlockCount, Decibels, Difference, MinLevel, Percent, Thresholds }

// A press is only a near miss if these would find it.
pub fn wide(own: Thresholds) -> Thresholds {
  Thresholds {
    min_level_db: max(own.min_level_db - 15, -120),
    max_low_twist_db: min(own.max_low_twist_db + 6, 120),
    max_high_twist_db: min(own.max_high_twist_db + 6, 120),
    min_margin_db: 0,
    min_purity_percent: max(own.min_purity_percent - 20, 0),
    min_blocks: 2,
    min_gap_ms: own.min_gap_ms,
  }
}

// The thresholds to change. JSON leaves out the others, so it can be sent as a line's `thresholds`.
pub data Needs {
  min_level_db: MinLevel? = none,
  max_low_twist_db: Difference? = none,
  max_high_twist_db: Difference? = none,
  min_margin_db: Difference? = none,
  min_purity_percent: Percent? = none,
  min_blocks: BlockCount? = none,
}

pub Needs is Json { is_saved = true }

pub fn Needs.over(self, own: Thresholds) -> Thresholds {
  Thresholds {
    min_level_db: @min_level_db else own.min_level_db,
    max_low_twist_db: @max_low_twist_db else own.max_low_twist_db,
    max_high_twist_db: @max_high_twist_db else own.max_high_twist_db,
    min_margin_db: @min_margin_db else own.min_margin_db,
    min_purity_percent: @min_purity_percent else own.min_purity_percent,
    min_blocks: @min_blocks else own.min_blocks,
    min_gap_ms: own.min_gap_ms,
  }
}

// The thresholds that may be changed, from the most preferred.
type Dial = level | low_twist | high_twist | blocks | margin | purity

// A setting is a whole number, so it counts decibels in hundredths.
fn Dial.setting_in(self, limits: Thresholds) -> Int {
  match self {
    :level => limits.min_level_db.units
    :low_twist => limits.max_low_twist_db.units
    :high_twist => limits.max_high_twist_db.units
    :blocks => limits.min_blocks
    :margin => limits.min_margin_db.units
    :purity => limits.min_purity_percent
  }
}

fn Dial.turned(self, limits: Thresholds, setting: Int) -> Thresholds {
  match self {
    :level => Thresholds { ..limits, min_level_db: Decibels.units(setting) }
    :low_twist => Thresholds { ..limits, max_low_twist_db: Decibels.units(setting) }
    :high_twist => Thresholds { ..limits, max_high_twist_db: Decibels.units(setting) }
    :blocks => Thresholds { ..limits, min_blocks: setting }
    :margin => Thresholds { ..limits, min_margin_db: Decibels.units(setting) }
    :purity => Thresholds { ..limits, min_purity_percent: setting }
  }
}

// Every choice of dials, with the fewest first, and then the most preferred.
const choices: List<List<Dial>> = List
  .filled_by(63, at => dials_in(at + 1))
  .sorted_by(dials => (dials.size, dials.map(dial => Int(dial))))

fn dials_in(bits: Int) -> List<Dial> { Dial.all.filter(dial => ((bits >> Int(dial)) & 1) == 1) }

// `is_reported` says whether some thresholds would report the key. That's slow, and looser ones can
// lose it again, since they let in other keys. `is_held` is a guess at it that has neither fault.
pub fn least(
  own: Thresholds,
  is_held: fn(Thresholds) -> Bool,
  is_reported: fn(Thresholds) -> Bool,
) -> Needs? {
  loosest = Thresholds { ..wide(own), min_blocks: min(own.min_blocks, wide(own).min_blocks) }
  for dials in choices {
    if dials.any(dial => dial.setting_in(loosest) == dial.setting_in(own)) { continue }

    var widest = own
    for dial in dials { widest = dial.turned(widest, dial.setting_in(loosest)) }
    guess = if is_held(widest) { tightened(widest, own, is_held) } else { widest }
    if is_reported(guess) { return changes(own, tightened(guess, own, is_reported)) }
    if guess != widest and is_reported(widest) {
      return changes(own, tightened(widest, own, is_reported))
    }
  }

  none
}

// Turns the dials back toward the run's own settings, until one more step on any of them would
// fail.
fn tightened(working: Thresholds, own: Thresholds, works: fn(Thresholds) -> Bool) -> Thresholds {
  var limits = working
  loop {
    before = limits
    for dial in Dial.all {
      setting = farthest(
        dial.setting_in(limits),
        dial.setting_in(own),
        tried => works(dial.turned(limits, tried)),
      )
      limits = dial.turned(limits, setting)
    }

    if limits == before { return limits }
  }
}

// Returns a setting on the way to `goal` that works, and whose next one doesn't.
fn farthest(working: Int, goal: Int, works: fn(Int) -> Bool) -> Int {
  // A good guess is already there, so that's tried first.
  step = (goal - working).sign()
  if step == 0 or not works(working + step) { return working }

  var good = working + step, bad = goal + step
  while bad - good != step {
    middle = (good + bad) / 2
    if works(middle) { good = middle } else { bad = middle }
  }

  good
}

fn changes(own: Thresholds, wanted: Thresholds) -> Needs {
  Needs {
    min_level_db: if_changed(own.min_level_db, wanted.min_level_db),
    max_low_twist_db: if_changed(own.max_low_twist_db, wanted.max_low_twist_db),
    max_high_twist_db: if_changed(own.max_high_twist_db, wanted.max_high_twist_db),
    min_margin_db: if_changed(own.min_margin_db, wanted.min_margin_db),
    min_purity_percent: if_changed(own.min_purity_percent, wanted.min_purity_percent),
    min_blocks: if_changed(own.min_blocks, wanted.min_blocks),
  }
}

fn if_changed<T: Equal + Copy>(own: T, wanted: T) -> T? {
  if wanted == own { none } else { wanted }
}
