const five = Key { row: 1, column: 1 }

fn pair(low: Level, high: Level) -> Block {
  Block { low: [-90, low, -90, -90], high: [-90, high, -90, -90], purity_percent: 100 }
}

fn heard(block: Block) -> Key? { key_in(block, Thresholds {}) }

test "both tones have to reach the threshold" {
  expect heard(pair(-40, -40)) == five
  expect heard(pair(-40.01, -40)) is none
  expect heard(pair(-40, -40.01)) is none
}

test "each direction of twist has its own limit" {
  expect heard(pair(-10, -19)) == five
  expect heard(pair(-10, -19.01)) is none
  expect heard(pair(-15, -10)) == five
  expect heard(pair(-15.01, -10)) is none
}

test "a second tone in a group has to be well below the first" {
  expect heard(Block { ..pair(-10, -10), low: [-13, -10, -90, -90] }) == five
  expect heard(Block { ..pair(-10, -10), low: [-12.99, -10, -90, -90] }) is none
  expect heard(Block { ..pair(-10, -10), high: [-90, -10, -90, -12] }) is none
}

test "a tie is no key, even with no margin" {
  tied = Block { ..pair(-10, -10), low: [-10, -10, -90, -90] }
  expect key_in(tied, Thresholds { min_margin_db: 0 }) is none
}

test "tones that are a small part of the sound are no key" {
  expect heard(Block { ..pair(-10, -10), purity_percent: 60 }) == five
  expect heard(Block { ..pair(-10, -10), purity_percent: 59 }) is none
}

test "no thresholds make silence a key" (limits: Thresholds) {
  expect key_in(Block { ..pair(-10, -10), low: [silence; 4] }, limits) is none
}
