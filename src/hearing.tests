const five = Key { row: 1, column: 1 }

fn pair(low: Level, high: Level) -> Block {
  Block { low: [-90, low, -90, -90], high: [-90, high, -90, -90], purity_percent: 100 }
}

fn heard(block: Block) -> Key? { key_in(block, Thresholds {}) }

test "both tones have to reach the threshold" {
  expect heard(pair(-40, -40)) == five
  expect heard(pair(-40.01, -40)) is none
  expect heard(pair(-40, -40.01)) is none
}

test "each direction of twist has its own limit" {
  expect heard(pair(-10, -19)) == five
  expect heard(pair(-10, -19.01)) is none
  expect heard(pair(-15, -10)) == five
  expect heard(pair(-15.01, -10)) is none
}

test "a second tone in a group has to be well below the first" {
  expect heard(Block { ..pair(-10, -10), low: [-13, -10, -90, -90] }) == five
  expect heard(Block { ..pair(-10, -10), low: [-12.99, -10, -90, -90] }) is none
  expect heard(Block { ..pair(-10, -10), high: [-90, -10, -90, -12] }) is none
}

test "a tie is no key, even with no margin" {
  tied = Block { ..pair(-10, -10), low: [-10, -10, -90, -90] }
  expect key_in(tied, Thresholds { min_margin_db: 0 }) is none
}

test "tones that are a small part of the sound are no key" {
  expect heard(Block { ..pair(-10, -10), purity_percent: 60 }) == five
  expect heard(Block { ..pair(-10, -10), purity_percent: 59 }) is none
}

test "no thresholds make silence a key" (limits: Thresholds) {
  expect key_in(Block { ..pair(-10, -10), low: [silence; 4] }, limits) is none
}

fn window(low: Level, high: Level) -> Window {
  Window { low: [-90, low, -90, -90], high: [-90, high, -90, -90] }
}

test "a second look takes one window that has both tones within 12 dB" {
  (block, quiet) = (pair(-10, -26), window(-90, -90))
  expect is_borne_out(block, five, [window(-22, -38), quiet])
  expect is_borne_out(block, five, [quiet, window(-22, -38)])
  expect not is_borne_out(block, five, [window(-22.01, -38), window(-22, -38.01)])
}

test "past 16 dB of twist, a second look takes both windows" {
  (low, high): (Level, Level) = each((-10, -26.01), (-26.01, -10))
  expect is_borne_out(pair(low, high), five, [window(low, high), window(low, high)])
  expect not is_borne_out(pair(low, high), five, [window(low, high), window(-90, -90)])
}

test "a second look refuses a key that has a louder rival in either window" {
  (block, steady) = (pair(-10, -20), window(-10, -20))
  expect is_borne_out(block, five, [steady, Window { ..steady, low: [-10, -30, -90, -90] }])
  expect not is_borne_out(block, five, [steady, Window { ..steady, low: [-9.99, -30, -90, -90] }])
  expect not is_borne_out(block, five, [Window { ..steady, high: [-90, -30, -90, -19.99] }, steady])
}

test "tones that are measured again may be 2 dB outside the level and the twist limits" {
  cases: List<(Level, Level, Bool)> = [
    (-42, -42, true),
    (-42.01, -42, false),
    (-42, -42.01, false),
    (-10, -21, true),
    (-10, -21.01, false),
    (-17, -10, true),
    (-17.01, -10, false),
  ]
  for (low, high, counts) in cases {
    expect (heard(Block { ..pair(-10, -10), second_look: :measured(Pair { low, high }) }) == five)
      == counts
  }
}
