// Reads a breach's text back, to see which bytes it shows and where it says that they are.

import codec
import roundtrip { Breach, Damage, Fault, Trial, check }
import ./formats { encode_raw }

// These reach well past both sides of the 32 bytes that are shown.
type Length = Int where 1 <= it <= 90
type Position = Int where 0 <= it <= 120

// Checks that the text is true of an input of this size, and returns the range that it shows.
fn range_shown(fault: Fault, size: Length) -> (Int, Int) {
  input = List.filled_by(size, at => u8(at))
  breach = Breach<u8> { promise: :detects_damage, sample: 0, fault, input }
  text = "{breach}"
  (dump, note) = (text.strip_prefix("sample 0 {fault}: ")
    else panic("the text has another form: {text}")).cut(' ')
  bytes = codec.from_hex(dump.trim_chars(".")) else panic("the text has another form: {text}")

  // Each byte is its own position.
  start = Int(bytes[0])
  end = start + bytes.size
  expect bytes == input[start..end]
  expect bytes.size == min(32, size - start)
  expect dump.starts_with("...") == (start > 0) and dump.ends_with("...") == (end < size)
  if start > 0 {
    expect note == "({size} bytes, shown from byte {start})"
  } else if end < size {
    expect note == "({size} bytes)"
  } else {
    expect note is none
  }

  (start, end)
}

fn faults_of(trial: Trial) -> List<Fault> {
  [
    :rejected(trial),
    :accepted(trial),
    :wrong_value(trial),
    :wrong_size(trial, 40),
    :next_misread(trial),
    :not_canonical(trial),
  ]
}

// A caller can build a breach, or shorten its input, so the position may be far past the end.
test "a breach of damage shows its position, if the input has it" (
  size: Length,
  position: Position,
  damage: Damage,
) {
  trials: List<Trial> = [:damaged(position, damage), :damaged_and_followed(position, damage)]
  for fault in trials.flat_map(faults_of) {
    (start, end) = range_shown(fault, size)
    if position < size { expect start <= position < end }
    if position <= size {
      expect start == if position >= 32 and size > 32 { position - 16 } else { 0 }
    }
  }
}

test "the bytes shown only move for a position of 32 or more, in more than 32 bytes" {
  (position, size, start) =
    each((31, 33, 0), (32, 32, 0), (32, 33, 16), (33, 33, 17), (32, 48, 16), (32, 49, 16))
  expect range_shown(:accepted(:damaged(position, :drop)), size).0 == start
}

test "any other breach shows the first bytes" (size: Length, number: Position) {
  trials: List<Trial> = [:intact, :cut(number), :joined(number), :stray_byte(u8(number))]
  for fault in trials.flat_map(faults_of) + [:encoded_differently(number), :out_of_order(number)] {
    expect range_shown(fault, size).0 == 0
  }
}

// The breach of a format of 100 bytes whose decoder only checks the first few.
fn breach_after(checked: Int) -> Text {
  sample = List.filled_by(100, at => u8(at))
  report = check(
    [sample],
    encode_raw,
    bytes => if bytes.size == 100 and bytes[..checked] == sample[..checked] {
      copy bytes
    } else {
      none
    },
    [:detects_damage],
    damage: [:flip(0x01)],
  )

  "{report.broken[0]}"
}

test "a breach's text shows the damaged byte" {
  expect breach_after(31)
    == "sample 0 with flip 01 at byte 31 decoded to another value: "
      + "000102030405060708090a0b0c0d0e0f101112131415161718191a1b1c1d1e1e... (100 bytes)"
  expect breach_after(32)
    == "sample 0 with flip 01 at byte 32 decoded to another value: "
      + "...101112131415161718191a1b1c1d1e1f212122232425262728292a2b2c2d2e2f... "
      + "(100 bytes, shown from byte 16)"
  expect breach_after(90)
    == "sample 0 with flip 01 at byte 90 decoded to another value: "
      + "...4a4b4c4d4e4f505152535455565758595b5b5c5d5e5f60616263 (100 bytes, shown from byte 74)"
}
