// Decides which key, if any, one block of audio holds.
import ./keypad { Key, Position }
import ./thresholds { Decibels, Thresholds }

// In dBFS. Anything quieter than `silence` is measured as that.
pub type Level = Decibels where -200 <= it <= 20
pub const silence: Level = -200

// What was measured in a block: the level of each row's and each column's tone, and how much of the
// block's power is in the strongest tone of each.
pub data Block { low: [Level; 4], high: [Level; 4], purity_percent: Size }

// The rule for a block, as the claims use it.
pub spec fn holds_key(block: Block, key: Key, limits: Thresholds) -> Bool {
  (low, high) = (block.low[key.row], block.high[key.column])
  low >= limits.min_level_db
    and high >= limits.min_level_db
    and low - high <= limits.max_low_twist_db
    and high - low <= limits.max_high_twist_db
    and stands_out(block.low, key.row, limits.min_margin_db)
    and stands_out(block.high, key.column, limits.min_margin_db)
    and block.purity_percent >= limits.min_purity_percent
}

spec fn stands_out(levels: [Level; 4], at: Position, margin: Decibels) -> Bool {
  every other in 0..4 {
    if other != at {
      levels[at] > levels[other] and levels[at] - levels[other] >= margin
    }
  }
}

pub fn key_in(block: Block, limits: Thresholds) -> Key? {
  // A key is heard exactly when the rule says so. Hence two keys are never both right.
  claim every key: Key { (result == some(key)) == holds_key(block, key, limits) }

  row = try clear_strongest(block.low, limits.min_margin_db)
  column = try clear_strongest(block.high, limits.min_margin_db)
  (low, high) = (block.low[row], block.high[column])
  if min(low, high) < limits.min_level_db { return none }
  if not (-limits.max_high_twist_db <= low - high <= limits.max_low_twist_db) { return none }
  if block.purity_percent < limits.min_purity_percent { return none }
  Key { row, column }
}

// Returns the strongest tone of a group, unless another ties with it or is within the margin.
fn clear_strongest(levels: [Level; 4], margin: Decibels) -> Position? {
  claim every at: Position { (result == some(at)) == stands_out(levels, at, margin) }

  var strongest: Position = 0
  for at in 1..4 {
    if levels[at] > levels[strongest] { strongest = at }
  }

  for other in 0..4 {
    lead = levels[strongest] - levels[other]
    if other != strongest and (lead == 0 or lead < margin) { return none }
  }

  strongest
}
