// Decides which key, if any, one block of audio holds.
import ./keypad { Key, Position }
import ./thresholds { Decibels, Thresholds }

// In dBFS. Anything quieter than `silence` is measured as that.
pub type Level = Decibels where -200 <= it <= 20
pub const silence: Level = -200

// What was measured in a block: the level of each row's and each column's tone, and how much of the
// block's power is in the strongest tone of each.
pub data Block {
  low: [Level; 4],
  high: [Level; 4],
  purity_percent: Size,
  second_look: SecondLook = :passed,
}

// The levels of a key's two tones.
pub data Pair { low: Level, high: Level }

// A block is `misheard` if its key was in doubt, and the audio around it didn't bear that out. With
// much twist, its key's tones are also `measured` again, more truly.
pub type SecondLook = passed | misheard | measured(Pair)

// The rule for a block, as the claims use it.
pub spec fn holds_key(block: Block, key: Key, limits: Thresholds) -> Bool {
  (low, high) = (block.low[key.row], block.high[key.column])
  low >= limits.min_level_db
    and high >= limits.min_level_db
    and low - high <= limits.max_low_twist_db
    and high - low <= limits.max_high_twist_db
    and stands_out(block.low, key.row, limits.min_margin_db)
    and stands_out(block.high, key.column, limits.min_margin_db)
    and block.purity_percent >= limits.min_purity_percent
    and block.second_look is not :misheard
    and if block.second_look is :measured(pair) { is_nearly_within(pair, limits) }
}

// Whether the tones are at most 2 dB outside the level and the twist limits.
pub spec fn is_nearly_within(pair: Pair, limits: Thresholds) -> Bool {
  pair.low >= limits.min_level_db - 2
    and pair.high >= limits.min_level_db - 2
    and pair.low - pair.high <= limits.max_low_twist_db + 2
    and pair.high - pair.low <= limits.max_high_twist_db + 2
}

spec fn stands_out(levels: [Level; 4], at: Position, margin: Decibels) -> Bool {
  every other in 0..4 {
    if other != at {
      levels[at] > levels[other] and levels[at] - levels[other] >= margin
    }
  }
}

pub fn key_in(block: Block, limits: Thresholds) -> Key? {
  // A key is heard exactly when the rule says so. Hence two keys are never both right.
  claim every key: Key { (result == some(key)) == holds_key(block, key, limits) }

  row = try clear_strongest(block.low, limits.min_margin_db)
  column = try clear_strongest(block.high, limits.min_margin_db)
  if not Pair { low: block.low[row], high: block.high[column] }.is_within(limits, 0) { return none }
  if block.purity_percent < limits.min_purity_percent { return none }
  match block.second_look {
    :misheard => none
    :measured(pair) if not pair.is_within(limits, slack_db) => none
    else => Key { row, column }
  }
}

// The second look's levels may be this far outside the limits, so that near a limit it's still the
// blocks that decide.
const slack_db: Decibels = 2

fn Pair.is_within(self, limits: Thresholds, slack: Decibels) -> Bool {
  min(@low, @high) >= limits.min_level_db - slack
    and -limits.max_high_twist_db - slack <= @low - @high <= limits.max_low_twist_db + slack
}

// Loose thresholds also let in a block that has only a scrap of a press, or in which a loud tone
// has leaked into the other group's filters. Either can pass for the wrong key. So a block's key is
// in doubt if the default twist, margin and purity would have refused it.
pub fn doubtful_key_in(block: Block, limits: Thresholds) -> Key? {
  require block.second_look is :passed
  claim every key: Key {
    (result == some(key)) == (holds_key(block, key, limits) and not is_plain(block, key))
  }

  key = try key_in(block, limits)
  if key_in(block, Thresholds { min_level_db: limits.min_level_db }) is none { key } else { none }
}

// The rule for the second look, as the claims use it. Its numbers are written apart from the
// code's, so that a slip fails the proof.
pub spec fn is_refused(block: Block, key: Key, before: Window, after: Window) -> Bool {
  not is_plain(block, key) and not is_confirmed(block, key, before, after)
}

pub spec fn is_plain(block: Block, key: Key) -> Bool {
  -5 <= block.low[key.row] - block.high[key.column] <= 9
    and stands_out(block.low, key.row, 3)
    and stands_out(block.high, key.column, 3)
    and block.purity_percent >= 60
}

spec fn is_confirmed(block: Block, key: Key, before: Window, after: Window) -> Bool {
  if -16 <= block.low[key.row] - block.high[key.column] <= 16 {
    (is_shown(block, key, before) or is_shown(block, key, after))
      and is_unrivaled(block, key, before)
      and is_unrivaled(block, key, after)
  } else {
    is_shown(block, key, before) and is_shown(block, key, after)
  }
}

// Each of the key's tones is the strongest of its group, and at most 12 dB weaker than in the
// block.
spec fn is_shown(block: Block, key: Key, window: Window) -> Bool {
  stands_out(window.low, key.row, 0)
    and stands_out(window.high, key.column, 0)
    and window.low[key.row] >= block.low[key.row] - 12
    and window.high[key.column] >= block.high[key.column] - 12
}

// No tone is louder than the key's tone of its group is both in the window and in the block.
spec fn is_unrivaled(block: Block, key: Key, window: Window) -> Bool {
  every at in 0..4 {
    (window.low[at] <= window.low[key.row] or window.low[at] <= block.low[key.row])
      and (window.high[at] <= window.high[key.column] or window.high[at] <= block.high[key.column])
  }
}

// The levels in a tapered window of two blocks, which leaks far less than a block does.
pub data Window { low: [Level; 4], high: [Level; 4] }

// A tone that's this much weaker in a window than in the block was only a leak.
const max_drop_db: Decibels = 12

// Past this much twist, the louder tone's start or end can pass for the other tone.
const max_safe_twist_db: Decibels = 16

// One window has the block and the one before it, and the other has it and the one after. A press
// may begin or end in the block, so one of them may have too little of the key to show it.
pub fn is_borne_out(block: Block, key: Key, sides: [Window; 2]) -> Bool {
  claim result == is_confirmed(block, key, sides[0], sides[1])

  if (block.low[key.row] - block.high[key.column]).abs() > max_safe_twist_db {
    return sides.all(side => side.shows(key, block))
  }

  sides.any(side => side.shows(key, block)) and not sides.any(side => side.has_rival(key, block))
}

// Past the default twist limits, the louder of a key's tones can leak into a block's filter for the
// other by enough to pass a limit that the press is 3 dB outside.
pub fn is_twisted(block: Block, key: Key) -> Bool {
  claim result == not (-5 <= block.low[key.row] - block.high[key.column] <= 9)

  (twist, usual) = (block.low[key.row] - block.high[key.column], Thresholds {})
  twist > usual.max_low_twist_db or -twist > usual.max_high_twist_db
}

// Whether the first window has more of the block's louder tone than the second.
pub fn is_fuller(first: Window, second: Window, block: Block, key: Key) -> Bool {
  if block.low[key.row] >= block.high[key.column] {
    return first.low[key.row] > second.low[key.row]
  }

  first.high[key.column] > second.high[key.column]
}

fn Window.shows(self, key: Key, block: Block) -> Bool {
  clear_strongest(@low, 0) == some(key.row)
    and clear_strongest(@high, 0) == some(key.column)
    and block.low[key.row] - @low[key.row] <= max_drop_db
    and block.high[key.column] - @high[key.column] <= max_drop_db
}

// Whether another tone is louder than the key's, both as that is here and as it is in the block.
fn Window.has_rival(self, key: Key, block: Block) -> Bool {
  @low.any(level => level > max(@low[key.row], block.low[key.row]))
    or @high.any(level => level > max(@high[key.column], block.high[key.column]))
}

// Returns the strongest tone of a group, unless another ties with it or is within the margin.
fn clear_strongest(levels: [Level; 4], margin: Decibels) -> Position? {
  claim every at: Position { (result == some(at)) == stands_out(levels, at, margin) }

  var strongest: Position = 0
  for at in 1..4 {
    if levels[at] > levels[strongest] { strongest = at }
  }

  for other in 0..4 {
    lead = levels[strongest] - levels[other]
    if other != strongest and (lead == 0 or lead < margin) { return none }
  }

  strongest
}
