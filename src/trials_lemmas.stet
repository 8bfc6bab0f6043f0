// Why a trial agrees with a rerun, though its blocks were measured under other thresholds.
part of trials

// A rerun's own blocks hold the keys that the wide thresholds' blocks do.
proof fn same_keys(track: Track, limits: Thresholds, wide: Thresholds) {
  require is_within(limits, wide)
  require measure(track, wide) returns _, measure(track, limits) returns _

  spec under_wide = measure(track, wide)
  spec own = measure(track, limits)
  claim under_wide.size == own.size
  claim every at in 0..own.size {
    every key: Key {
      hearing.holds_key(under_wide[at], key, limits) == hearing.holds_key(own[at], key, limits)
    }
  }

  claim keys_in(under_wide, limits) == keys_in(own, limits) by {
    prove every at in 0..own.size {
      hearing.key_in(under_wide[at], limits) == hearing.key_in(own[at], limits)
    } by {
      same_key(under_wide[at], own[at], limits)
    }
  }
}

proof fn same_key(first: Block, second: Block, limits: Thresholds) {
  require every key: Key {
    hearing.holds_key(first, key, limits) == hearing.holds_key(second, key, limits)
  }

  claim hearing.key_in(first, limits) == hearing.key_in(second, limits)
}

proof fn trial_is_right(
  track: Track,
  limits: Thresholds,
  wide: Thresholds,
  blocks: [Block],
  wanted: Press,
) {
  require is_within(limits, wide)
  require measure(track, wide) returns _, blocks == measure(track, wide)
  require if joining.join(keys_in(blocks, limits), track, limits) returns found {
    found.size <= 10_000 and has_key_at(found, wanted)
  }

  claim is_rerun_good(track, limits, wanted)

  if detector.detect(track, limits) returns digits {
    same_keys(track, limits, wide)
    found = joining.join(keys_in(blocks, limits), track, limits)
    prove digits.map(digit => digit.press) == found
  }
}
