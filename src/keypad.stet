// The keypad: four rows with a low tone each, and four columns with a high tone each.

// A row or a column, counted from 0.
pub type Position = Int where 0 <= it < 4

pub const row_hertz: [Int; 4] = [697, 770, 852, 941]
pub const column_hertz: [Int; 4] = [1209, 1336, 1477, 1633]

pub data Key { row: Position, column: Position }

// Its low tone and its high one.
pub fn Key.hertz(self) -> (Int, Int) { (row_hertz[@row], column_hertz[@column]) }

const symbols: Str = "123A456B789C*0#D"

pub fn Key.symbol(self) -> Ascii {
  claim tones_of(result) == some((row_hertz[@row], column_hertz[@column]))

  symbols[@row * 4 + @column]
}

// The most digits that one recording may have.
pub const max_digits = 10_000

pub fn is_sequence(text: Str) -> Bool {
  claim result == (text.size <= 10_000 and every byte in text.bytes { tones_of(byte) is not none })

  text.size <= max_digits and text.bytes.all(byte => symbols.bytes.has(byte))
}

// The table of ITU-T Q.23, by key. It's written apart from the code, so that a slip fails the
// proof.
pub spec fn tones_of(symbol: u8) -> (Int, Int)? {
  match symbol {
    '1' => (697, 1209)
    '2' => (697, 1336)
    '3' => (697, 1477)
    'A' => (697, 1633)
    '4' => (770, 1209)
    '5' => (770, 1336)
    '6' => (770, 1477)
    'B' => (770, 1633)
    '7' => (852, 1209)
    '8' => (852, 1336)
    '9' => (852, 1477)
    'C' => (852, 1633)
    '*' => (941, 1209)
    '0' => (941, 1336)
    '#' => (941, 1477)
    'D' => (941, 1633)
    else => none
  }
}
