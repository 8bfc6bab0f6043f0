const five = Key { row: 1, column: 1 }

fn pair(low: Level, high: Level, purity_percent: Size) -> Block {
  Block { low: [-90, low, -90, -90], high: [-90, high, -90, -90], purity_percent }
}

test "each measurement is its own median, and the lower of two middle values" {
  blocks: List<Block> = [pair(-10, -14, 70), pair(-13, -11, 80), pair(-11, -13, 99)]
  expect of_press(blocks, five, Thresholds {})
    == Measurements { low_db: -11, high_db: -13, purity_percent: 80 }
  expect of_press(blocks + [pair(-12, -12, 75)], five, Thresholds {})
    == Measurements { low_db: -12, high_db: -13, purity_percent: 75 }
}

test "a block that didn't hold the key isn't measured" {
  lacking = each(
    pair(-41, -41, 90),
    Block { ..pair(-20, -20, 90), second_look: :misheard },
    Block { ..pair(-20, -20, 90), low: [-16, -20, -90, -90] },
  )

  expect of_press([pair(-10, -11, 99), lacking, lacking, pair(-10, -11, 99)], five, Thresholds {})
    == Measurements { low_db: -10, high_db: -11, purity_percent: 99 }
}
