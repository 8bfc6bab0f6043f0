// Each character of `blocks` is a block: 1, 2 or 3 for that key, and a dot for none.
fn presses_in(blocks: Str, min_blocks: Size, gap_blocks: Size) -> Text {
  heard = blocks.bytes.map(byte => key_of(byte))
  find(heard, min_blocks, gap_blocks)
    .map(press => "{press.key.column + 1}@{press.start}..{press.end}")
    .join(" ")
}

fn key_of(byte: u8) -> Key? { Key { row: 0, column: try "123".find(byte) } }

test "a key has to last the minimum number of blocks in a row" {
  expect presses_in("", 3, 3) == ""
  expect presses_in(".11.", 3, 3) == ""
  expect presses_in("11.11.11", 3, 3) == ""
  expect presses_in("112233", 3, 3) == ""
  expect presses_in(".111.", 3, 3) == "1@1..4"
}

test "a press may fill the recording" { expect presses_in("111", 3, 3) == "1@0..3" }

test "only a full gap splits a key into two presses" {
  expect presses_in("111..111", 3, 3) == "1@0..8"
  expect presses_in("111..1..111", 3, 3) == "1@0..11"
  expect presses_in("111...111", 3, 3) == "1@0..3 1@6..9"
}

test "a moment of another key doesn't split a press" {
  expect presses_in("11122111", 3, 3) == "1@0..8"
}

test "another press ends a press, however long the gap is set" {
  expect presses_in("111222111", 3, 50) == "1@0..3 2@3..6 1@6..9"
}
