import roundtrip { check }
import ./formats {
  ShortPayload, decode_counted, decode_raw, encode_big, encode_counted, encode_raw, faults,
  payloads,
}

test "a length in front marks the end" (shorts: List<ShortPayload>) {
  samples: List<List<u8>> = shorts.map(short => copy short[..])
  expect check(samples, encode_counted, decode_counted, [:marks_its_end]).broken == []
}

test "the empty prefix counts" {
  report = check(payloads(["ab"]), encode_raw, decode_raw, [:marks_its_end])
  expect faults(report) == [(0, :accepted(:cut(0)))]
}

test "a format that doesn't say it marks its end needn't" {
  expect check(payloads(["ab"]), encode_raw, decode_raw, [:round_trips]).broken == []
}

test "a prefix is found whatever its size" {
  size = each(0..6)
  report = check(
    payloads(["hello"]),
    encode_counted,
    bytes => if bytes.size == size { some(List<u8>()) } else { decode_counted(bytes) },
    [:marks_its_end],
  )

  expect faults(report) == [(0, :accepted(:cut(size)))]
  expect report.broken[0].input == encode_counted(copy "hello".bytes)[..size]
}

test "a decoder that rejects everything hasn't found the end" {
  report = check([u16(1)], encode_big, _ => none, [:marks_its_end])
  expect faults(report) == [(0, :rejected(:intact))]
}

// Waits for as many bytes as the length says, but then takes all that there are.
fn decode_greedily(bytes: [u8]) -> List<u8>? {
  size = try bytes.first()
  if bytes.size > size { bytes[1..] } else { none }
}

test "the next message mustn't get into the value" {
  report = check(payloads(["a", "bc"]), encode_counted, decode_greedily, [:marks_its_end])
  expect faults(report) == [(0, :wrong_value(:joined(0))), (1, :wrong_value(:joined(0)))]
  expect report.broken[1].input == [2, 'b', 'c', 1, 'a']
}

test "a decoder may leave the next message unread" {
  expect check([1, 2], encode_big, bytes => bytes.be16(0), [:marks_its_end]).broken == []
}

test "a bad round trip doesn't count against the end" {
  expect check([1, 2], encode_big, bytes => bytes.le16(0), [:marks_its_end]).broken == []
}
