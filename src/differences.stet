// Compares the digits that were heard with those that were expected.
import json { Json }

pub type Kind = wrong | missing | extra
pub Kind is Json

// It's made where this many of the expected digits, and of the heard ones, have gone before.
pub data Change { kind: Kind, expected_at: Size, heard_at: Size }

// Returns the fewest changes that turn `expected` into `heard`. On a tie, reading from the start,
// it prefers a match, and then each kind in the order above.
pub fn between(expected: [u8], heard: [u8]) -> List<Change> {
  claim applied(result, expected, heard, expected.size) == some(heard)
  claim result.is_empty() == (expected == heard)

  if expected == heard { return [] }

  var left = Distances(expected, heard), changes = List<Change>()
  var expected_at: Size = 0, heard_at: Size = 0
  while expected_at < expected.size or heard_at < heard.size {
    invariant expected_at <= expected.size and heard_at <= heard.size
    invariant applied(changes, expected, heard, expected_at) == some(heard[..heard_at])

    // Taking a match never costs a change.
    if expected.get(expected_at) == heard.get(heard_at) {
      expected_at += 1
      heard_at += 1
      continue
    }

    kind: Kind = if heard_at == heard.size {
      :missing
    } else if expected_at == expected.size {
      :extra
    } else {
      left.best_change(expected_at, heard_at)
    }

    changes.push(Change { kind, expected_at, heard_at })
    if kind != :extra { expected_at += 1 }
    if kind != :missing { heard_at += 1 }
  }

  changes
}

// What the changes make of the first `count` expected digits. It's none if they're out of order, or
// one isn't where it says that it is among the heard digits.
pub spec fn applied(changes: [Change], expected: [u8], heard: [u8], count: Int) -> [u8]? {
  if not (0 <= count <= expected.size) { return none }
  last = changes.last() else return expected[..count]
  before = try applied(changes[..changes.size - 1], expected, heard, last.expected_at)
  rest_from = last.expected_at + if last.kind is :extra { 0 } else { 1 }
  if before.size != last.heard_at or rest_from > count { return none }
  if last.kind is :missing { return before + expected[rest_from..count] }
  before + [try heard.get(last.heard_at)] + expected[rest_from..count]
}

// For each place among the heard digits, from before the first to after the last, returns the
// digits that would leave fewer changes if one were put there.
pub fn helpful_digits(expected: [u8], heard: [u8]) -> List<List<u8>> {
  var left = Distances(expected, heard), so_far = first_column(expected)
  fewest = left.from(0, 0)
  List.filled_by(heard.size + 1, heard_at => {
    if heard_at > 0 { so_far = next_column(so_far, expected, heard[heard_at - 1]) }

    // A new digit only helps by matching an expected one.
    var helpful = List<u8>()
    for at, digit in expected {
      if so_far[at] + left.from(at + 1, heard_at) < fewest { helpful.push_unique(digit) }
    }

    helpful
  })
}

// Item `i` is how many changes it takes to turn the first `i` digits of some text into those that
// have been read so far.
type Column = List<Int>

fn first_column(text: [u8]) -> Column { List.filled_by(text.size + 1, count => count) }

fn next_column(column: [Int], text: [u8], digit: u8) -> Column {
  require column.size == text.size + 1

  var next = List.filled(column.size, column[0] + 1), latest = column[0] + 1
  for at, wanted in text {
    paired = column[at] + if wanted == digit { 0 } else { 1 }
    latest = min(min(paired, column[at + 1] + 1), latest + 1)
    next[at + 1] = latest
  }

  next
}

// How many changes it takes to turn each tail of `expected` into each tail of `heard`. That can be
// a hundred million numbers, so it saves one column in every `stride`, and works out the others
// when they're asked for. That's quick if they're asked for in the order of `heard`.
type Distances {
  // Both are reversed, so that a column is about tails.
  expected: List<u8>,
  heard: List<u8>,
  stride: Size,
  saved: List<Column>,
  // These are the columns from `first_loaded` on.
  loaded: List<Column> = [],
  first_loaded: Size = 0,
}

fn Distances.new(expected: [u8], heard: [u8]) -> Distances {
  var table = Distances {
    expected: expected.reversed(),
    heard: heard.reversed(),
    stride: heard.size.isqrt() + 1,
    saved: [],
  }

  var column = first_column(expected)
  for at in 0..=heard.size {
    if at % table.stride == 0 { table.saved.push(column) }
    if at < heard.size {
      column = next_column(column, table.expected, table.heard[at])
    }
  }

  table
}

fn Distances.from(edit self, expected_at: Size, heard_at: Size) -> Int {
  wanted = @heard.size - heard_at
  if not (@first_loaded <= wanted < @first_loaded + @loaded.size) {
    // It overlaps the next stretch, so that two columns side by side can be read in turn.
    @first_loaded = wanted / @stride * @stride
    @loaded = [@saved[wanted / @stride]]
    for at in @first_loaded..min(@first_loaded + @stride, @heard.size) {
      @loaded.push(next_column(@loaded[@loaded.size - 1], @expected, @heard[at]))
    }
  }

  @loaded[wanted - @first_loaded][@expected.size - expected_at]
}

// Chooses what to do about two digits that differ.
fn Distances.best_change(edit self, expected_at: Size, heard_at: Size) -> Kind {
  after = @from(expected_at, heard_at) - 1
  if @from(expected_at + 1, heard_at + 1) == after { return :wrong }
  if @from(expected_at + 1, heard_at) == after { :missing } else { :extra }
}
