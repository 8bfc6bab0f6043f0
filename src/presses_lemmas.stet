// The lemmas that `join` uses when a press goes on to a later piece.
part of presses

// A press that goes on to a later piece is bridged as far as that.
proof fn stays_unbroken(
  pieces: [Press],
  press: Press,
  later: Press,
  is_found: fn(Release) -> Bool,
) {
  require pieces.has(later),
    later.key == press.key,
    press.start < press.end <= later.start < later.end
  require is_made_of(pieces, press)
  require not is_found(:pause(press.until(later)))
  require every at in press.start..press.end {
    is_in_piece(pieces, press, at) or is_bridged(pieces, press, at, is_found)
  }

  spec joined = Press { ..press, end: later.end }
  claim every at in joined.start..joined.end {
    is_in_piece(pieces, joined, at) or is_bridged(pieces, joined, at, is_found)
  }
}

// A press that's made longer takes in all that it did.
proof fn still_takes_in(
  pieces: [Press],
  press: Press,
  end: Size,
  piece: Press,
  is_found: fn(Release) -> Bool,
) {
  require takes_in(pieces, press, piece, is_found), press.end <= end

  spec longer = Press { ..press, end }
  claim takes_in(pieces, longer, piece, is_found)
}

// If it didn't stop for a press in its lapse, it's held under each piece in that.
proof fn holds_under_each(
  pieces: [Press],
  press: Press,
  lapse: Lapse,
  other: Press,
  is_found: fn(Release) -> Bool,
) {
  require lapse.is_in(press), is_between(pieces, lapse)
  require lapse.has(other), is_made_of(pieces, other), other.key != press.key

  claim every piece: Press {
    if encloses(other, piece) and not is_found(:stop(lapse, other)) {
      is_held_under(pieces, press, piece, is_found)
    }
  }
}
