import roundtrip { Fault, Promise, ascending, check, descending }
import ./formats {
  check_frames, decode_big, decode_little, decode_raw, decode_with_reserved, encode_big,
  encode_little, encode_raw, encode_with_reserved, field, first_map, fixed_frame_layout,
  overlapping_layout, payloads,
}

test "a report lists each promise, and the evidence against it" {
  report = check([256, 1], encode_little, decode_little, [:round_trips, :sorts_by(ascending)])
  expect "{report}" == """
    checked 2 samples
    kept: round trips
    BROKEN: sorts like its values
      sample 0 and sample 1 don't sort as their bytes do: 0001
      sample 1 and sample 0 don't sort as their bytes do: 0100
    """
}

test "with no samples, no promise is called kept" {
  report = check(List<u16>(), encode_little, decode_little, [:canonical])
  expect "{report}" == "checked 0 samples\nuntried: is canonical"
}

test "a long input is cut short in the text, but not in the breach" {
  report = check(payloads(["a".repeat(33)]), encode_raw, _ => none, [:round_trips])
  breach = report.broken[0]
  expect "{breach}" == "sample 0 left intact was rejected: {"61".repeat(32)}... (33 bytes)"
  expect breach.input.size == 33
}

fn described(fault: Fault) -> Text { "{fault}" }

test described {
  :not_encoded                          => "was refused by the encoder"
  :accepted(:cut(1))                    => "cut to 1 byte was accepted"
  :wrong_value(:damaged(3, :insert(0))) => "with insert 00 at byte 3 decoded to another value"
  :wrong_size(:joined(2), 5)            => "followed by sample 2 was wrongly read as 5 bytes long"
  :not_canonical(:intact)               => "left intact was accepted, but isn't its value's one encoding"
  :accepted(:stray_byte(0x0a))          => "followed by the byte 0a was accepted"
  :bad_layout(field("body", 4, 6))      => "has a bad layout at the field body, from 4 to 6"
  :encoded_differently(4)               => "is the same value as sample 4, but has other bytes"
}

test "a fault says if a message followed the damage" {
  expect described(:wrong_size(:damaged_and_followed(2, :flip(4)), 8))
    == "with flip 04 at byte 2 and a message after it was wrongly read as 8 bytes long"
}

test "a map has a column for each byte and a line for each kind of damage" {
  report = check([5], encode_with_reserved, decode_with_reserved, [], damage: [:flip(0x80), :drop])
  map = first_map(report)
  expect "{map}" == """
    at 0         00 05 7e
      flip 80     o  X  .
      drop        .  .  .
    . 4 rejected   o 1 ignored   X 1 changed
    """
}

test "a long map continues on more lines" {
  report = check(payloads(["abcdefghijklmnopq"]), encode_raw, decode_raw, [], damage: [:repeat])
  map = first_map(report)
  expect "{map}" == """
    at 0         61 62 63 64 65 66 67 68 69 6a 6b 6c 6d 6e 6f 70
      repeat      X  X  X  X  X  X  X  X  X  X  X  X  X  X  X  X
    at 16        71
      repeat      X
    . 0 rejected   o 0 ignored   X 17 changed
    """
}

fn is_below_limit(a: u16, _b: u16, limit: F64) -> Bool { F64(a) < limit }

test "a broken order isn't printed as kept when its function holds a NaN" {
  report = check([1, 2], encode_little, decode_little, [:sorts_by(is_below_limit(_, _, 0.0 / 0.0))])
  expect report.broken.size == 1
  expect "{report}".contains("BROKEN: sorts like its values")
}

// An order that stores a NaN as `_held` isn't equal to itself.
fn rises_or_falls(a: u16, b: u16, is_rising: Bool, _held: F64) -> Bool {
  if is_rising { a < b } else { a > b }
}

test "each order is printed with its own breaches, even if == can't tell which they are" {
  has_nan = each(false, true)
  rising: Promise<u16> =
    :sorts_by(if has_nan { rises_or_falls(_, _, true, 0.0 / 0.0) } else { ascending })
  falling: Promise<u16> =
    :sorts_by(if has_nan { rises_or_falls(_, _, false, 0.0 / 0.0) } else { descending })

  report = check([1, 2], encode_little, _ => none, [:canonical, rising, falling, :round_trips])
  expect report.broken.map(breach => breach.order) == [1, 1, 0, 0]
  expect "{report}" == """
    checked 2 samples
    untried: is canonical
    kept: sorts like its values (order 0)
    BROKEN: sorts like its values (order 1)
      sample 0 and sample 1 don't sort as their bytes do: 0100
      sample 1 and sample 0 don't sort as their bytes do: 0200
    BROKEN: round trips
      sample 0 left intact was rejected: 0100
      sample 1 left intact was rejected: 0200
    """

  expect "{check([1, 2], encode_little, decode_little, [falling, rising])}" == """
    checked 2 samples
    BROKEN: sorts like its values (order 0)
      sample 0 and sample 1 don't sort as their bytes do: 0100
      sample 1 and sample 0 don't sort as their bytes do: 0200
    kept: sorts like its values (order 1)
    """
}

test "a summary is a table with a line for each name" {
  expect "{check_frames(["hi", ""], [], fixed_frame_layout).summary}" == """
                      in place                       other
    field      bytes  rejected  ignored  changed  rejected  ignored  changed
    magic          1        11        0        0         3        0        0
    reserved       1         0       11        0         3        0        0
    length         1        11        0        0         3        0        0
    payload        2         0        0       22         6        0        0
    (unnamed)      5        44       11        0        15        0        0
    bad layout: sample 1
    """
}

test "a summary lists every sample whose layout was bad" {
  summary = check_frames(["hi", ""], [], overlapping_layout).summary
  expect "{summary}".ends_with("0\nbad layout: sample 0, sample 1")
}

test "a summary of no maps is just its headings" {
  expect "{check_frames([], []).summary}" == """
                  in place                       other
    field  bytes  rejected  ignored  changed  rejected  ignored  changed
    """
}

test "a name can't put a summary's columns out of line" {
  report = check_frames([""], [], (_, _) => [field("größe", 0, 2), field("a\nb", 2, 4)], [:drop])
  expect "{report.summary}" == """
                  in place                       other
    field  bytes  rejected  ignored  changed  rejected  ignored  changed
    größe      2         0        0        0         2        0        0
    a\u{fffd}b        2         0        0        0         2        0        0
    """
}

test "orders are numbered if there's more than one" {
  report = check([1, 2], encode_big, decode_big, [
    :sorts_by(descending),
    :round_trips,
    :sorts_by(ascending),
  ])

  expect "{report}".lines().filter(line => not line.starts_with(" ")) == [
    "checked 2 samples",
    "BROKEN: sorts like its values (order 0)",
    "kept: round trips",
    "kept: sorts like its values (order 1)",
  ]

  twice = check([1, 2], encode_big, decode_big, [:sorts_by(ascending), :sorts_by(ascending)])
  expect "{twice}" == "checked 2 samples\nkept: sorts like its values"
}
