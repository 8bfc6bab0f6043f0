fn shown(expected: Str, heard: Str) -> Text {
  between(expected.bytes, heard.bytes)
    .map(change => "{change.kind.name} {change.expected_at} {change.heard_at}")
    .join(", ")
}

test "a change says how many digits of each side come before it" {
  expect shown("", "") == "" and shown("42#", "42#") == ""
  expect shown("42#", "4#") == "missing 1 1"
  expect shown("42#", "45#") == "wrong 1 1"
  expect shown("", "21") == "extra 0 0, extra 0 1"
  expect shown("21", "") == "missing 0 0, missing 1 0"
}

test "a tie goes to a match, then wrong, then missing, then extra" {
  expect shown("111", "11") == "missing 2 2"
  expect shown("42", "442") == "extra 1 1"
  expect shown("123", "213") == "wrong 0 0, wrong 1 1"
  expect shown("12", "3") == "wrong 0 0, missing 1 1"
  expect shown("121", "212") == "missing 0 0, extra 3 2"
}

// Tries every way from here on, in the order of preference, and keeps the first of the shortest.
fn plain_between(
  expected: [u8],
  heard: [u8],
  expected_at: Size = 0,
  heard_at: Size = 0,
) -> List<Change> {
  (wanted, got) = (expected.get(expected_at), heard.get(heard_at))
  var ways = List<List<Change>>()
  if wanted is not none and got is not none {
    rest = plain_between(expected, heard, expected_at + 1, heard_at + 1)
    ways.push(if wanted == got { rest } else { led_by(:wrong, expected_at, heard_at, rest) })
  }

  if wanted is not none {
    rest = plain_between(expected, heard, expected_at + 1, heard_at)
    ways.push(led_by(:missing, expected_at, heard_at, rest))
  }

  if got is not none {
    rest = plain_between(expected, heard, expected_at, heard_at + 1)
    ways.push(led_by(:extra, expected_at, heard_at, rest))
  }

  ways.sorted_by(way => way.size).first() else []
}

fn led_by(kind: Kind, expected_at: Size, heard_at: Size, rest: [Change]) -> List<Change> {
  var changes: List<Change> = [Change { kind, expected_at, heard_at }]
  changes.extend(rest)
  changes
}

// With only three keys, there are many ties.
type FewKeys = u8 where '1' <= it <= '3'
type Dialed = List<FewKeys> where it.size <= 7

fn bytes_of(dialed: Dialed) -> List<u8> { dialed.map(key => u8(key)) }

test "the changes are those that a search of every way finds" (first: Dialed, second: Dialed) {
  (expected, heard) = (bytes_of(first), bytes_of(second))
  expect between(expected, heard) == plain_between(expected, heard)
}

test "a long sequence has just the changes that were made to it" {
  expected = "123A456B789C*0#D".repeat(20)
  at = each(0..300)
  expect shown(expected, "{expected[..at]}{expected[at + 1..310]}1{expected[310..]}")
    == "missing {at} {at}, extra 310 309"
}

test "a digit is helpful exactly where it leaves fewer changes" (first: Dialed, second: Dialed) {
  (expected, heard) = (bytes_of(first), bytes_of(second))
  helpful = helpful_digits(expected, heard)
  expect helpful.size == heard.size + 1
  for at, digits in helpful {
    for digit in "1234".bytes {
      added = concat([heard[..at], [digit], heard[at..]])
      expect digits.has(digit) == (between(expected, added).size < between(expected, heard).size)
    }
  }
}
