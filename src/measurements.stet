// Sums up how a press measured, in the terms that the thresholds use.
import ./hearing { Block, Level }
import ./keypad { Key }
import ./thresholds { Thresholds }

pub data Measurements { low_db: Level, high_db: Level, purity_percent: Size }

// Each is the median over those of the press's blocks that hold its key.
pub fn of_press(blocks: [Block], key: Key, limits: Thresholds) -> Measurements {
  held = blocks.filter(block => hearing.key_in(block, limits) == key)
  Measurements {
    low_db: median(held.map(block => block.low[key.row])),
    high_db: median(held.map(block => block.high[key.column])),
    purity_percent: median(held.map(block => block.purity_percent)),
  }
}

// Of two middle values, it's the lower.
fn median<T: Ordered + Copy>(take values: List<T>) -> T {
  require not values.is_empty()

  values.sort()
  values[(values.size - 1) / 2]
}
