import roundtrip { Breach, check }
import ./formats {
  Refused, decode_big, decode_float, decode_little, encode_big, encode_float, faults,
}

test "a matching pair round-trips" (samples: List<u16>) {
  expect check(samples, encode_big, decode_big, [:round_trips]).broken == []
}

test "a value that comes back different is reported with its bytes" {
  report = check([0x0101, 0x0102], encode_big, decode_little, [:round_trips])
  expect report.broken == [
    Breach<u16> { promise: :round_trips, sample: 1, fault: :wrong_value(:intact), input: [1, 2] },
  ]
}

test "a round trip that wasn't promised can't be broken" {
  expect check([0x0102], encode_big, decode_little, []).broken == []
}

test "a promise that's declared twice is checked once" {
  report = check([0x0102], encode_big, decode_little, [:round_trips, :round_trips])
  expect report.promises == [:round_trips] and report.broken.size == 1
}

fn decode_only_odd(bytes: [u8]) -> u16 {
  number = decode_big(bytes) else fail Refused {}
  if number % 2 == 0 { fail Refused {} }
  number
}

test "a decoder rejects by failing or by returning none" {
  expect faults(check([1, 2], encode_big, decode_only_odd, [:round_trips]))
    == [(1, :rejected(:intact))]
  expect faults(check([u16(1)], encode_big, _ => none, [:round_trips])) == [(0, :rejected(:intact))]
}

fn encode_only_small(number: u16) -> List<u8> {
  if number > 9 { fail Refused {} }
  encode_big(number)
}

test "a sample that the encoder refuses isn't skipped" {
  report = check([1, 10, 2], encode_only_small, decode_big, [:round_trips])
  expect faults(report) == [(1, :not_encoded)]
}

test "the caller can say which values are the same" {
  samples = [1.5, 0.0 / 0.0]
  expect faults(check(samples, encode_float, decode_float, [:round_trips]))
    == [(1, :wrong_value(:intact))]

  by_bits =
    check(samples, encode_float, decode_float, [:round_trips], (a, b) => a.bits() == b.bits())
  expect by_bits.broken == []
}

test "a sample that is none isn't mistaken for a rejection" {
  samples: List<u16?> = [none, 7]
  report = check(
    samples,
    value => if value is some(number) { encode_big(number) } else { [] },
    bytes => some(decode_big(bytes)),
    [:round_trips],
  )

  expect report.broken == []
}
