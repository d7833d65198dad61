import roundtrip { Promise, ascending, check, descending }
import ./formats {
  decode_big, decode_counted, decode_little, decode_raw, encode_big, encode_counted, encode_little,
  encode_raw, faults, payloads,
}

test "big-endian numbers sort like their values" (samples: List<u16>) {
  expect check(samples, encode_big, decode_big, [:sorts_by(ascending)]).broken == []
}

test "little-endian numbers don't, which only matters if they promise to" {
  samples: List<u16> = [256, 0, 1]
  report = check(samples, encode_little, decode_little, [:sorts_by(ascending)])
  expect faults(report) == [(0, :out_of_order(2)), (2, :out_of_order(0))]
  expect check(samples, encode_little, decode_little, [:round_trips, :canonical]).broken == []
}

test "a format may sort in reverse" (samples: List<u16>) {
  report = check(samples, number => encode_big(~number), _ => none, [:sorts_by(descending)])
  expect report.broken == []
}

test "a prefix sorts first, and a length in front spoils the order" {
  samples = payloads(["b", "", "ab", "a"])
  expect check(samples, encode_raw, decode_raw, [:sorts_by(ascending)]).broken == []

  report = check(samples, encode_counted, decode_counted, [:sorts_by(ascending)])
  expect faults(report) == [(0, :out_of_order(2)), (2, :out_of_order(0))]
}

test "different values can't share their bytes" {
  report = check([2, 3], number => encode_big(number / 2), decode_big, [:sorts_by(ascending)])
  expect faults(report) == [(0, :out_of_order(1))]
}

fn is_before_in_tens(a: u16, b: u16) -> Bool { a / 10 < b / 10 }

test "values that tie need bytes that tie" {
  report = check([11, 12], encode_big, decode_big, [:sorts_by(is_before_in_tens)])
  expect faults(report) == [(0, :out_of_order(1))]
}

test "an order that's declared twice is checked once" {
  report =
    check([256, 1], encode_little, decode_little, [:sorts_by(ascending), :sorts_by(ascending)])
  expect report.promises == [:sorts_by(ascending)] and report.broken.size == 2
}

fn is_listed_before(a: u16, b: u16, ranking: Set<u16>) -> Bool {
  (ranking.keys().find(a) else 0) < (ranking.keys().find(b) else 0)
}

test "an order isn't skipped for being equal to one that it disagrees with" {
  rising: Promise<u16> = :sorts_by(is_listed_before(_, _, Set.of([1, 2])))
  falling: Promise<u16> = :sorts_by(is_listed_before(_, _, Set.of([2, 1])))
  expect rising == falling

  report = check([1, 2], encode_big, decode_big, [rising, falling])
  expect faults(report) == [(0, :out_of_order(1)), (1, :out_of_order(0))]
  expect "{report}".contains(
    "kept: sorts like its values (order 0)\nBROKEN: sorts like its values (order 1)"
  )
}

test "a breach's order counts the report's orders, which leave out repeats" {
  promises: List<Promise<u16>> = [:sorts_by(ascending), :sorts_by(ascending), :sorts_by(descending)]
  report = check([1, 2], encode_big, decode_big, promises)
  expect report.promises == [:sorts_by(ascending), :sorts_by(descending)]
  expect report.broken.map(breach => breach.order) == [1, 1]
}
