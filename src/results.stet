// The parts of a run's result, as they're saved and shown.
import format
import json { Json }
import sql { Row }
import ./differences
import ./needs { Needs }
import ./thresholds { Decibels }

// Only a run that's `done` has digits. It keeps them while a corrected label has it `waiting`
// again.
pub type Status = waiting | done | too_many_digits | failed
pub Status is Json
pub Status is Row

pub data HeardDigit {
  digit: Text,
  start_ms: Int,
  end_ms: Int,
  // A result from before digits were measured has none of these.
  low_db: Decibels? = none,
  high_db: Decibels? = none,
  purity_percent: Int? = none,
}

pub HeardDigit is Json {
  is_saved = true
  writes_null = true
}

// `position` is in the expected digits, counted from 1.
pub data Difference {
  kind: differences.Kind,
  position: Int,
  expected: Text?,
  heard: Text?,
  at_ms: Int,
}

pub Difference is Json {
  is_saved = true
  writes_null = true
}

pub data NearMiss { digit: format.Flat<HeardDigit>, needs: Needs }
pub NearMiss is Json { is_saved = true }
