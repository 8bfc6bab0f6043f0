// The lemmas behind the claims of `presses_in`.
part of joining

// These two say what `presses.join` claims, with the audio's answers in place of its closure.
spec fn is_joined_without_pause(
  track: Track,
  limits: Thresholds,
  pieces: [Press],
  press: Press,
) -> Bool {
  every at in press.start..press.end {
    presses.is_in_piece(pieces, press, at) or any lapse: Lapse {
      lapse.is_at(at, pieces, press)
        and not releases.is_found(track, limits.min_gap_ms, :pause(lapse))
    }
  }
}

spec fn takes_in(
  track: Track,
  limits: Thresholds,
  pieces: [Press],
  press: Press,
  piece: Press,
) -> Bool {
  presses.encloses(press, piece)
    and (press.key == piece.key or piece.is_one_block() or any stop: Release {
      stop.is_stop_for(piece, pieces, press)
        and not releases.is_found(track, limits.min_gap_ms, stop)
    })
}

// Whatever lies in a piece lies in the press that takes it in.
proof fn none_is_lost(track: Track, limits: Thresholds, pieces: [Press], joined: [Press]) {
  spec blocks = measure(track, limits)

  require every piece in pieces { has_true_ends(blocks, piece, limits) }
  require every piece in pieces {
    any press in joined { takes_in(track, limits, pieces, press, piece) }
  }

  claim every piece in pieces {
    every start in piece.start..piece.end {
      any press in joined {
        press.start <= start
          and piece.end <= press.end
          and (press.key == piece.key
            or is_alone(blocks, start, piece.key, limits)
            or is_held_under(track, limits, press, start))
      }
    }
  }

  pieces_are_real(blocks, pieces, limits)
  prove every piece in pieces {
    every press in joined {
      every start in piece.start..piece.end {
        every stop: Release {
          if stop.is_stop_for(piece, pieces, press)
              and not releases.is_found(track, limits.min_gap_ms, stop) {
            is_held_under(track, limits, press, start)
          }
        }
      }
    }
  }
}

// A press is unbroken if its pieces are, and the stretches between them are bridged.
proof fn is_made_whole(track: Track, limits: Thresholds, pieces: [Press], press: Press) {
  spec blocks = measure(track, limits)

  require every piece in pieces { has_true_ends(blocks, piece, limits) }
  require every piece in pieces {
    every at in piece.start..piece.end { is_heard_soon(track, limits, piece, at) }
  }

  require is_joined_without_pause(track, limits, pieces, press)

  claim is_unbroken(track, limits, press) by { pieces_are_real(blocks, pieces, limits) }
}

// What presses.stet says in terms of pieces is true of the blocks.
proof fn pieces_are_real(blocks: [Block], pieces: [Press], limits: Thresholds) {
  require every piece in pieces { has_true_ends(blocks, piece, limits) }

  claim every press: Press {
    if presses.is_made_of(pieces, press) { has_true_ends(blocks, press, limits) }
  }

  claim every lapse: Lapse {
    if presses.is_between(pieces, lapse) { is_real(blocks, lapse, limits) }
  }
}
