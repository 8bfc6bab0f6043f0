// The lemmas behind the claims of `presses_in`.
part of joining

spec fn takes_in(track: Track, limits: Thresholds, press: Press, piece: Press) -> Bool {
  presses.takes_in(press, piece, release => releases.is_found(track, limits.min_gap_ms, release))
}

spec fn is_bridged(
  track: Track,
  limits: Thresholds,
  pieces: [Press],
  press: Press,
  at: Int,
) -> Bool {
  presses.is_bridged(
    pieces,
    press,
    at,
    release => releases.is_found(track, limits.min_gap_ms, release),
  )
}

// Whatever lies in a piece lies in the press that takes it in.
proof fn none_is_lost(
  track: Track,
  limits: Thresholds,
  blocks: [Block],
  pieces: [Press],
  joined: [Press],
) {
  require every piece in pieces {
    piece.start + limits.min_blocks <= piece.end
      and not holds_at(blocks, piece.start - 1, piece.key, limits)
      and not holds_at(blocks, piece.end, piece.key, limits)
  }

  require every piece in pieces {
    any press in joined { takes_in(track, limits, press, piece) }
  }

  claim every piece in pieces {
    every start in piece.start..piece.end {
      any press in joined {
        press.start <= start
          and piece.end <= press.end
          and (press.key == piece.key
            or is_alone(blocks, start, piece.key, limits)
            or sounds_under(track, limits, press.key, start))
      }
    }
  }
}

// A press is unbroken if its pieces are, and the stretches between them are bridged.
proof fn is_made_whole(
  track: Track,
  limits: Thresholds,
  blocks: [Block],
  pieces: [Press],
  press: Press,
) {
  require measure(track, limits) returns _, blocks == measure(track, limits)
  require every piece in pieces {
    piece.start < piece.end
      and lasts(blocks, piece.start, piece.key, limits)
      and holds_at(blocks, piece.end - 1, piece.key, limits)
  }

  require every piece in pieces {
    every at in piece.start..piece.end { is_heard_soon(track, limits, piece, at) }
  }

  require every at in press.start..press.end {
    presses.is_in_piece(pieces, press, at) or is_bridged(track, limits, pieces, press, at)
  }

  claim is_unbroken(track, limits, press)
}
