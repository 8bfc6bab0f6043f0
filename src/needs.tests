fn least_for(works: readonly fn(Thresholds) -> Bool, own: Thresholds = Thresholds {}) -> Needs? {
  least(own, works, works)
}

test "the wide thresholds stay within their ranges" {
  expect wide(Thresholds { min_blocks: 9, min_gap_ms: 70 }) == Thresholds {
    min_level_db: -55,
    max_low_twist_db: 15,
    max_high_twist_db: 11,
    min_margin_db: 0,
    min_purity_percent: 40,
    min_blocks: 2,
    min_gap_ms: 70,
  }

  ends = Thresholds {
    min_level_db: -120,
    max_low_twist_db: 120,
    max_high_twist_db: 120,
    min_margin_db: 0,
    min_purity_percent: 0,
    min_blocks: 2,
  }

  expect wide(Thresholds {
    ..ends,
    min_level_db: -110,
    max_low_twist_db: 115,
    max_high_twist_db: 119,
    min_purity_percent: 19,
    min_blocks: 1,
  }) == ends
}

fn is_as_loose(limits: Thresholds, other: Thresholds) -> Bool {
  limits.min_level_db <= other.min_level_db
    and limits.max_low_twist_db >= other.max_low_twist_db
    and limits.max_high_twist_db >= other.max_high_twist_db
    and limits.min_margin_db <= other.min_margin_db
    and limits.min_purity_percent <= other.min_purity_percent
    and limits.min_blocks <= other.min_blocks
}

test "just the thresholds that fall short are named, with the values that they have to reach" {
  wanted = Needs {
    min_level_db: each(none, some(-40.01), some(-55)),
    max_low_twist_db: each(none, some(12.57)),
    max_high_twist_db: each(none, some(11)),
    min_margin_db: each(none, some(0), some(2.99)),
    min_purity_percent: each(none, some(47)),
    min_blocks: each(none, some(2)),
  }

  expect least_for(limits => is_as_loose(limits, wanted.over(Thresholds {}))) == wanted
}

test "nothing is looser than its wide value, and min_blocks is never raised" {
  expect least_for(limits => limits.min_level_db < -55 or limits.min_blocks < 2) is none
  expect least_for(limits => limits.min_blocks == 2, Thresholds { min_blocks: 1 }) is none
}

const in_order: List<Needs> = [
  Needs { min_level_db: -41 },
  Needs { max_low_twist_db: 10 },
  Needs { max_high_twist_db: 6 },
  Needs { min_blocks: 2 },
  Needs { min_margin_db: 2 },
  Needs { min_purity_percent: 59 },
  Needs { min_level_db: -41, min_purity_percent: 59 },
]

test "the fewest thresholds win, and then the most preferred" {
  (own, from) = (Thresholds {}, each(0..6))
  expect least_for(limits => in_order[from..].any(way => is_as_loose(limits, way.over(own))))
    == in_order[from]

  twists = Needs { max_low_twist_db: 10, max_high_twist_db: 6 }
  expect least_for(limits => [twists, in_order[6]].any(way => is_as_loose(limits, way.over(own))))
    == in_order[6]
}

test "a wrong guess is corrected, whichever way it's wrong" {
  level: MinLevel = each(-43, -47)
  expect least(
    Thresholds {},
    limits => limits.min_level_db <= -45,
    limits => limits.min_level_db <= level,
  ) == Needs { min_level_db: level }
}

test "a right guess is kept, even where the wide value would lose the key" {
  expect least(
    Thresholds {},
    limits => limits.min_level_db <= -45,
    limits => -46 <= limits.min_level_db <= -45,
  ) == Needs { min_level_db: -45 }
}
