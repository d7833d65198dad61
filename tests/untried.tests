// A promise that has no breach, but that nothing put to the test, isn't called kept.

import roundtrip { Promise, ascending, check, check_stream, descending }
import ./formats {
  decode_big, decode_little, decode_with_parity, encode_big, encode_little, encode_raw,
  encode_with_parity, faults, payloads, refuse,
}

const fieldless_promises: List<Promise<u16>> = [
  :round_trips,
  :marks_its_end,
  :canonical,
  :sorts_by(ascending),
  :detects_damage,
]

test "with no samples, every promise is untried" {
  report = check(List<u16>(), encode_big, decode_big, fieldless_promises + fieldless_promises)
  expect report.untried == fieldless_promises and report.broken == []
}

test "with two samples and the usual damage, none is" {
  report = check([1, 2], encode_with_parity, decode_with_parity, fieldless_promises)
  expect report.untried == [] and report.broken == []
}

test "one sample tries no order, and no damage tries no detection" {
  report = check(
    [0x0102],
    encode_with_parity,
    decode_with_parity,
    [:round_trips, :sorts_by(descending), :detects_damage],
    damage: [],
  )

  expect report.broken == []
  expect report.untried == [:sorts_by(descending), :detects_damage]
  expect "{report}" == """
    checked 1 sample
    kept: round trips
    untried: sorts like its values
    untried: detects damage
    """
}

test "two equal samples try an order, and untried orders are still numbered" {
  orders: List<Promise<u16>> = [:sorts_by(ascending), :sorts_by(descending)]
  expect "{check([7, 7], encode_little, decode_little, orders)}" == """
    checked 2 samples
    kept: sorts like its values (order 0)
    kept: sorts like its values (order 1)
    """

  expect "{check([7], encode_little, decode_little, orders)}" == """
    checked 1 sample
    untried: sorts like its values (order 0)
    untried: sorts like its values (order 1)
    """
}

test "a decoder that rejects everything isn't canonical or detecting damage" {
  report =
    check([0x0102], encode_with_parity, _ => none, [:round_trips, :canonical, :detects_damage])
  expect report.broken.map(breach => breach.promise) == [:round_trips]
  expect report.untried == [:canonical, :detects_damage]
  expect "{report}".ends_with("untried: is canonical\nuntried: detects damage")
}

test "a sample that the encoder refuses leaves every promise broken, and none untried" {
  report = check([0x0102], refuse, decode_with_parity, fieldless_promises)
  expect report.broken.map(breach => breach.promise) == fieldless_promises
  expect report.untried == [] and not "{report}".contains("untried")
}

test "a promise that's broken isn't untried, though no intact bytes are accepted" {
  report = check([1], encode_big, bytes => if bytes == [1] { 2 } else { none }, [
    :canonical,
    :detects_damage,
  ])
  expect report.broken.map(breach => breach.promise) == [:canonical, :detects_damage]
  expect report.untried == [] and not "{report}".contains("untried")
}

test "one sample that's accepted is enough, wherever it is" {
  accepted = each(0..5)
  report = check(
    List.filled_by(5, at => u16(at)),
    encode_with_parity,
    bytes => if bytes == encode_with_parity(u16(accepted)) { u16(accepted) } else { none },
    [:canonical, :detects_damage],
  )

  expect report.broken == [] and report.untried == []
}

test "an empty encoding has nothing to damage, and damage to a rejected one doesn't count" {
  report = check(
    payloads(["", "ab"]),
    encode_raw,
    bytes => if bytes.is_empty() { some(List<u8>()) } else { none },
    [:canonical, :detects_damage],
  )

  expect report.broken == [] and report.untried == [:detects_damage]
}

test "intact bytes count as accepted even if they're misread" {
  report = check_stream([1], encode_big, _ => (7, 0), [:detects_damage])
  expect report.broken == [] and report.untried == []
}

// An order that stores a NaN as `_held` isn't equal to itself.
fn is_below_or_at(a: u16, b: u16, is_strict: Bool, _held: F64) -> Bool {
  if is_strict { a < b } else { a <= b }
}

test "one order can be broken and another untried, even if == can't tell which is which" {
  report = check([1], encode_big, decode_big, [
    :sorts_by(is_below_or_at(_, _, false, 0.0 / 0.0)),
    :sorts_by(is_below_or_at(_, _, true, 0.0 / 0.0)),
  ])

  expect faults(report) == [(0, :out_of_order(0))] and report.untried.size == 1
  expect "{report}" == """
    checked 1 sample
    BROKEN: sorts like its values (order 0)
      sample 0 and sample 0 don't sort as their bytes do: 0001
    untried: sorts like its values (order 1)
    """
}
