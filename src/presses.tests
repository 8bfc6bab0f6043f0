// Each character of `blocks` is a block: 1, 2 or 3 for that key, and a dot for none.
fn presses_in(blocks: Str, min_blocks: Size, gap_blocks: Size) -> Text {
  heard = blocks.bytes.map(byte => key_of(byte))
  shown(find(heard, min_blocks, gap_blocks))
}

fn shown(presses: [Press]) -> Text {
  presses.map(press => "{press.key.column + 1}@{press.start}..{press.end}").join(" ")
}

fn key_of(byte: u8) -> Key? { Key { row: 0, column: try "123".find(byte) } }

test "a key has to last the minimum number of blocks in a row" {
  expect presses_in("", 3, 3) == ""
  expect presses_in(".11.", 3, 3) == ""
  expect presses_in("11.11.11", 3, 3) == ""
  expect presses_in("112233", 3, 3) == ""
  expect presses_in(".111.", 3, 3) == "1@1..4"
}

test "a press may fill the recording" { expect presses_in("111", 3, 3) == "1@0..3" }

test "only a full gap splits a key into two presses" {
  expect presses_in("111..111", 3, 3) == "1@0..8"
  expect presses_in("111..1..111", 3, 3) == "1@0..11"
  expect presses_in("111...111", 3, 3) == "1@0..3 1@6..9"
}

test "a moment of another key doesn't split a press" {
  expect presses_in("11122111", 3, 3) == "1@0..8"
}

// Here a key pauses wherever there's a space among the blocks, and stops for any other key but 3.
fn joined_in(blocks: Str, min_blocks: Size) -> Text {
  pieces = find(blocks.bytes.map(byte => key_of(byte)), min_blocks, 3)
  shown(join(pieces, release => match release {
    :pause(lapse) => blocks[lapse.press.end..lapse.next_start].has(' ')
    :stop(_, other) => other.key != key_of('3')
  }))
}

test "the pieces of a press are joined, unless its key was let go" {
  expect joined_in("", 3) == ""
  expect joined_in("111...111....111", 3) == "1@0..16"
  expect joined_in("111...111. .111", 3) == "1@0..9 1@12..15"
  expect joined_in("111...222...111", 3) == "1@0..3 2@6..9 1@12..15"
}

test "a single block of another key is taken into a press that wasn't let go" {
  expect joined_in("1112111", 1) == "1@0..7"
  expect joined_in("1112.3111", 1) == "1@0..9"
  expect joined_in("1112 111", 1) == "1@0..3 2@3..4 1@5..8"
  expect joined_in("11122111", 1) == "1@0..3 2@3..5 1@5..8"
  expect joined_in("21113", 1) == "2@0..1 1@1..4 3@4..5"
}

test "longer presses are taken into a press that neither paused nor stopped for them" {
  expect joined_in("111333111333. .333111", 3) == "1@0..9 3@9..12 3@15..18 1@18..21"
  expect joined_in("111333222111", 3) == "1@0..3 3@3..6 2@6..9 1@9..12"
  expect joined_in("333111333111333", 3) == "3@0..3 1@3..12 3@12..15"
}

test "another press ends a press, however long the gap is set" {
  expect presses_in("111222111", 3, 50) == "1@0..3 2@3..6 1@6..9"
}
