// Joins blocks into key presses. Each item of `heard` is the key in one block, if there is one.
part presses_lemmas

import ./keypad { Key }

// It covers the blocks from `start` up to, but not including, `end`.
pub data Press { key: Key, start: Size, end: Size }

pub fn Press.is_one_block(self) -> Bool { @end - @start == 1 }

pub fn Press.overlaps(self, other: Press) -> Bool { @start < other.end and other.start < @end }

// The blocks from the end of a press to the start of the next piece of its key.
pub data Lapse { press: Press, next_start: Size }

pub fn Press.until(self, next: Press) -> Lapse { Lapse { press: self, next_start: next.start } }

// The two ways to let a key go during a lapse: to pause for the minimum gap, or to stop, however
// briefly, for a press of another key.
pub type Release = pause(Lapse) | stop(Lapse, other: Press)

// Whether every block of `start..end` holds the key.
pub spec fn is_held(heard: [Key?], key: Key, start: Int, end: Int) -> Bool {
  0 <= start and end <= heard.size and every at in start..end { heard[at] == some(key) }
}

// A press begins once a key has been heard in `min_blocks` blocks in a row. It goes on until that
// key has been missing for `gap_blocks` in a row, or another press begins.
pub fn find(heard: [Key?], min_blocks: Size, gap_blocks: Size) -> List<Press> {
  require min_blocks >= 1, gap_blocks >= 1

  // Each press lasted long enough, and ends with a block that holds its key.
  claim every press in result { is_sound(heard, press, min_blocks) }

  // They're in order, and the same key comes twice running only after a full gap.
  claim every i in 1..result.size { are_apart(result[i - 1], result[i], gap_blocks) }

  // No key that was held long enough is missed.
  claim every end in min_blocks..=heard.size { is_covered(heard, result, end - min_blocks, end) }

  // No press starts or ends partway through a run of its key.
  claim every press in result {
    (press.start == 0 or heard[press.start - 1] != some(press.key))
      and (press.end == heard.size or heard[press.end] != some(press.key))
  }

  // No press reaches across a full gap.
  claim every press in result { has_no_gap(heard, press, gap_blocks) }

  var presses = List<Press>(), run_start: Size = 0
  for at, block in heard {
    // The blocks since `run_start` are all alike, and the one before them differs.
    invariant every i in run_start..at { heard[i] == heard[run_start] }
    invariant run_start == 0 or run_start < at and heard[run_start - 1] != heard[run_start]

    // The last press has taken in every block of its key that came within the gap.
    invariant if presses.last() is some(last) {
      every i in last.end..at {
        if i - last.end < gap_blocks { heard[i] != some(last.key) }
      }
    }

    // Only the last press can have reached this block.
    invariant every i in 0..presses.size - 1 { presses[i].end < at }

    if block != heard[run_start] { run_start = at }
    key = block else continue
    if presses.last() is some(last) and last.key == key and at - last.end < gap_blocks {
      presses[presses.size - 1].end = at + 1
    } else if at + 1 - run_start >= min_blocks {
      presses.push(Press { key, start: run_start, end: at + 1 })
    }
  }

  presses
}

// A key that's near a limit is missing from some blocks though it's still held, so `find` may give
// one press in several pieces. This joins them, unless the key was let go before the later's start.
// A dropout or another sound can make blocks pass for another key, so the presses between them are
// dropped. `is_found` is asked about a stop for each of those that's over a block long, and then
// about a pause.
pub fn join(pieces: [Press], is_found: fn(Release) -> Bool) -> List<Press> {
  proved require every piece in pieces { piece.start < piece.end }
  proved require every i in 1..pieces.size { pieces[i - 1].end <= pieces[i].start }

  // A key is repeated only if it was let go, whatever lies between.
  claim every later in 0..result.size {
    every earlier in 0..later {
      if result[earlier].key == result[later].key {
        is_over_by(result[earlier], result[later].start, is_found)
      }
    }
  }

  // If that's only single blocks, it takes a pause.
  claim every later in 0..result.size {
    every earlier in 0..later {
      if is_repeat(result, earlier, later) {
        is_found(:pause(result[earlier].until(result[later])))
      }
    }
  }

  // Pieces are joined only if it wasn't. So whatever part of a press lies outside its key's pieces
  // is between two of them, where the key wasn't let go.
  claim every press in result {
    every at in press.start..press.end {
      is_in_piece(pieces, press, at) or is_bridged(pieces, press, at, is_found)
    }
  }

  claim every press in result { is_made_of(pieces, press) }

  // Presses are parted only where pieces were.
  claim every i in 1..result.size {
    any j in 1..pieces.size {
      (result[i - 1].key, result[i - 1].end) == (pieces[j - 1].key, pieces[j - 1].end)
        and (result[i].key, result[i].start) == (pieces[j].key, pieces[j].start)
    }
  }

  // No piece is lost, unless it's inside a press of another key, which didn't stop for it.
  claim every piece in pieces {
    any press in result { takes_in(pieces, press, piece, is_found) }
  }

  claim result.size <= pieces.size

  var presses = List<Press>()
  for at, piece in pieces {
    // The presses are in order, end with the latest piece, and take in every piece so far.
    invariant presses.last().map(last => (last.key, last.end))
      == pieces[..at].last().map(last => (last.key, last.end))
    invariant every press in presses { press.start < press.end <= pieces[at - 1].end }
    invariant every later in 0..presses.size {
      every earlier in 0..later { presses[earlier].end <= presses[later].start }
    }

    invariant every done in 0..at {
      any press in presses { takes_in(pieces, press, pieces[done], is_found) }
    }

    invariant every press in presses {
      any earlier in pieces[..at] { is_piece_of(press, earlier) and press.end == earlier.end }
    }

    invariant every press in presses { is_made_of(pieces, press) }
    invariant every press in presses {
      every block in press.start..press.end {
        is_in_piece(pieces, press, block) or is_bridged(pieces, press, block, is_found)
      }
    }

    invariant every later in 0..presses.size {
      every earlier in 0..later {
        if is_repeat(presses, earlier, later) {
          is_found(:pause(presses[earlier].until(presses[later])))
        }
      }
    }

    invariant every press in presses {
      every done in 0..at { is_over_before(press, pieces[done], is_found) }
    }

    latest = latest_of(piece.key, presses, pieces[..at])
    prove every j, press in presses {
      if latest != some(j) { is_over_before(press, piece, is_found) }
    }

    if latest is some(i)
        and not stops_for_any(presses[i].until(piece), presses[i + 1..], is_found)
        and not is_found(:pause(presses[i].until(piece))) {
      // The longer press is still unbroken.
      spec before = presses
      presses.truncate(i + 1)
      presses[i].end = piece.end
      prove presses[i] == Press { ..before[i], end: piece.end }
      prove every block in presses[i].start..presses[i].end {
        is_in_piece(pieces, presses[i], block) or is_bridged(pieces, presses[i], block, is_found)
      } by {
        stays_unbroken(pieces, before[i], piece, is_found)
      }

      // It takes in whatever it did before, and whatever those that are dropped did.
      spec lapse = before[i].until(piece)
      prove lapse.is_in(presses[i]) and is_between(pieces, lapse)
      prove every j in i + 1..before.size {
        is_made_of(pieces, before[j]) and before[j].key != piece.key and lapse.has(before[j])
      }

      prove every done in 0..at {
        if takes_in(pieces, before[i], pieces[done], is_found) {
          takes_in(pieces, presses[i], pieces[done], is_found)
        }
      } by {
        still_takes_in(pieces, before[i], piece.end, pieces[done], is_found)
      }

      prove every j in i + 1..before.size {
        every done in 0..at {
          if takes_in(pieces, before[j], pieces[done], is_found) {
            takes_in(pieces, presses[i], pieces[done], is_found)
          }
        }
      } by {
        holds_under_each(pieces, presses[i], lapse, before[j], is_found)
      }
    } else {
      // Every press of the key has now been let go, with a pause if only single blocks follow it.
      prove if latest is some(i) {
        every other in presses[i + 1..] { presses[i].until(piece).has(other) }
      }

      prove if latest is some(i) { is_over_by(presses[i], piece.start, is_found) }
      prove every j in 0..presses.size {
        if is_repeat(presses + [piece], j, presses.size) {
          latest == some(j) and every other in presses[j + 1..] { other.is_one_block() }
        }
      }

      presses.push(piece)
    }
  }

  presses
}

// Returns the press that has the key's last piece, unless that's a press of another key. No earlier
// one may go on, so that no stretch is searched twice for one key.
fn latest_of(key: Key, presses: [Press], pieces: [Press]) -> Size? {
  proved require every piece in pieces { piece.start < piece.end }
  proved require every j in 0..pieces.size {
    every i in 0..j { pieces[i].end <= pieces[j].start }
  }

  proved require every j in 0..presses.size {
    every i in 0..j { presses[i].end <= presses[j].start }
  }

  proved require every press in presses {
    any piece in pieces { is_piece_of(press, piece) }
  }

  proved require every piece in pieces {
    any press in presses { encloses(press, piece) }
  }

  claim if result is some(i) { i < presses.size and presses[i].key == key }
  claim if result is some(i) {
    every j in i + 1..presses.size { presses[j].key != key }
  }

  // After any other press of the key comes a piece of it, in a press of its own or in a long one.
  claim every i, press in presses {
    if press.key == key and result != some(i) {
      (any piece in pieces { piece.key == key and press.end <= piece.start })
        and any j in i + 1..presses.size { presses[j].key == key or not presses[j].is_one_block() }
    }
  }

  last = try pieces.last_where(piece => piece.key == key)
  at = try presses.find_last_where(press => press.start <= last.start)
  if presses[at].key == key { at } else { none }
}

// Whether the key stopped for one of the presses in its lapse. A dropout can make a single block
// pass for another key, so those don't count.
fn stops_for_any(lapse: Lapse, others: [Press], is_found: fn(Release) -> Bool) -> Bool {
  claim if result {
    any other in others { not other.is_one_block() }
  }

  claim if result and (every other in others { lapse.has(other) }) {
    is_over_by(lapse.press, lapse.next_start, is_found)
  }

  claim every other in others {
    if not result and not other.is_one_block() { not is_found(:stop(lapse, other)) }
  }

  for other in others {
    if not other.is_one_block() and is_found(:stop(lapse, other)) { return true }
  }

  false
}

pub spec fn is_sound(heard: [Key?], press: Press, min_blocks: Int) -> Bool {
  press.start < press.start + min_blocks <= press.end <= heard.size
    and is_held(heard, press.key, press.start, press.start + min_blocks)
    and heard[press.end - 1] == some(press.key)
}

pub spec fn are_apart(first: Press, second: Press, gap_blocks: Int) -> Bool {
  second.start - first.end >= if first.key == second.key { gap_blocks } else { 0 }
}

// Whether the two presses are of one key, with at most single blocks of other keys between them.
pub spec fn is_repeat(presses: [Press], earlier: Int, later: Int) -> Bool {
  0 <= earlier < later < presses.size
    and presses[earlier].key == presses[later].key
    and every i in earlier + 1..later {
      presses[i].key != presses[later].key and presses[i].is_one_block()
    }
}

spec fn is_piece_of(press: Press, piece: Press) -> Bool {
  press.key == piece.key and press.start <= piece.start and piece.end <= press.end
}

pub spec fn is_in_piece(pieces: [Press], press: Press, at: Int) -> Bool {
  any piece in pieces { is_piece_of(press, piece) and piece.start <= at < piece.end }
}

// Whether the block lies between two pieces of the press, and the key didn't pause between them.
spec fn is_bridged(pieces: [Press], press: Press, at: Int, is_found: fn(Release) -> Bool) -> Bool {
  any lapse: Lapse {
    lapse.is_at(at, pieces, press) and not is_found(:pause(lapse))
  }
}

// Whether the lapse has this block, and lies between two pieces of the press.
pub spec fn Lapse.is_at(self, at: Int, pieces: [Press], press: Press) -> Bool {
  @press.end <= at < @next_start and @is_in(press) and is_between(pieces, self)
}

// Whether the press was let go, for a pause or for another key, before some block up to `last`.
pub spec fn is_over_by(press: Press, last: Size, is_found: fn(Release) -> Bool) -> Bool {
  opaque
  any release: Release { release.ends(press, last) and is_found(release) }
}

// Whether it's a release of this press, before some block up to `last`.
pub spec fn Release.ends(self, press: Press, last: Int) -> Bool {
  match self {
    :pause(lapse) => lapse.press == press and press.end <= lapse.next_start <= last
    :stop(lapse, other) => lapse.press == press and lapse.has(other) and lapse.next_start <= last
  }
}

// Whether the press began as the lapse's did, and goes on after the lapse.
pub spec fn Lapse.is_in(self, press: Press) -> Bool {
  (@press.key, @press.start) == (press.key, press.start) and @next_start < press.end
}

pub spec fn Lapse.has(self, other: Press) -> Bool {
  @press.end <= other.start <= other.end <= @next_start
}

// A press is over by the start of any later piece of its key.
spec fn is_over_before(press: Press, piece: Press, is_found: fn(Release) -> Bool) -> Bool {
  if piece.key == press.key and press.end <= piece.start {
    is_over_by(press, piece.start, is_found)
  }
}

pub spec fn encloses(press: Press, piece: Press) -> Bool {
  press.start <= piece.start < piece.end <= press.end
    and (press.key == piece.key or press.start < piece.start and piece.end < press.end)
}

// A press takes in a longer piece of another key only if its own key didn't stop for that.
spec fn takes_in(
  pieces: [Press],
  press: Press,
  piece: Press,
  is_found: fn(Release) -> Bool,
) -> Bool {
  encloses(press, piece)
    and (press.key == piece.key
      or piece.is_one_block()
      or is_held_under(pieces, press, piece, is_found))
}

spec fn is_held_under(
  pieces: [Press],
  press: Press,
  piece: Press,
  is_found: fn(Release) -> Bool,
) -> Bool {
  opaque
  any stop: Release {
    stop.is_stop_for(piece, pieces, press) and not is_found(stop)
  }
}

// Whether it's a stop between two pieces of the press, for a real press of another key, of which
// `piece` is a part.
pub spec fn Release.is_stop_for(self, piece: Press, pieces: [Press], press: Press) -> Bool {
  self is :stop(lapse, other)
    and lapse.is_in(press)
    and is_between(pieces, lapse)
    and lapse.has(other)
    and is_made_of(pieces, other)
    and other.key != press.key
    and other.start <= piece.start
    and piece.end <= other.end
}

// Whether a piece of its key ends where the lapse starts, and another starts where it ends.
pub spec fn is_between(pieces: [Press], lapse: Lapse) -> Bool {
  opaque
  is_made_of(pieces, lapse.press) and any next in pieces {
    next.key == lapse.press.key and next.start == lapse.next_start
  }
}

// Whether the press begins with a piece of its key, and ends with one.
pub spec fn is_made_of(pieces: [Press], press: Press) -> Bool {
  (any first in pieces { is_piece_of(press, first) and press.start == first.start })
    and any last in pieces { is_piece_of(press, last) and press.end == last.end }
}

// If one key is held throughout `start..end`, a press of that key includes those blocks.
pub spec fn is_covered(heard: [Key?], presses: [Press], start: Int, end: Int) -> Bool {
  every key: Key {
    if is_held(heard, key, start, end) {
      any press in presses {
        press.key == key and press.start <= start and end <= press.end
      }
    }
  }
}

spec fn has_no_gap(heard: [Key?], press: Press, gap_blocks: Int) -> Bool {
  press.end <= heard.size and every at in press.start..press.end {
    any next in at..press.end { next - at < gap_blocks and heard[next] == some(press.key) }
  }
}
