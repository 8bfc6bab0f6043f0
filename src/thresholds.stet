// What a tester tunes for a line. The defaults suit an ordinary telephone line.
import json { Json }

pub type Decibels = Decimal(2)

// In dBFS, where 0 is the loudest sine wave that a recording can hold.
pub type MinLevel = Decibels where -120 <= it <= 0

// How much louder one tone is than another.
pub type Difference = Decibels where 0 <= it <= 120
pub type Percent = Int where 0 <= it <= 100

// The longest of each is a minute.
pub type BlockCount = Int where 1 <= it <= 5_000
pub type Milliseconds = Int where 0 <= it <= 60_000

pub data Thresholds {
  // Both tones have to be at least this loud.
  min_level_db: MinLevel = -40,
  // The twist limits: how much louder the low tone may be than the high one, and the reverse.
  max_low_twist_db: Difference = 9,
  max_high_twist_db: Difference = 5,
  // How much louder each tone has to be than the other three of its group.
  min_margin_db: Difference = 3,
  // How much of a block's power the two tones have to hold. Speech and music spread theirs out.
  min_purity_percent: Percent = 60,
  // How many blocks in a row have to hold the pair.
  min_blocks: BlockCount = 3,
  // A shorter pause never splits a press.
  min_gap_ms: Milliseconds = 10,
}

pub Thresholds is Json { is_saved = true }
