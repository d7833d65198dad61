import roundtrip { check_stream }
import ./formats { Refused, decode_big, encode_big, encode_varint, faults, read_varint }

test "varints can be read one after another" (samples: List<u64>) {
  report = check_stream(samples, encode_varint, read_varint, [:round_trips, :marks_its_end])
  expect report.broken == []
}

test "a stream's decoder has to accept a message that another follows" {
  report = check_stream([1], encode_big, bytes => (try decode_big(bytes), 2), [:marks_its_end])
  expect faults(report) == [(0, :rejected(:joined(0)))]
}

test "it mustn't take the next message's bytes" {
  report = check_stream([1], encode_big, bytes => (try bytes.be16(0), bytes.size), [:marks_its_end])
  expect faults(report) == [(0, :wrong_size(:joined(0), 4))]
}

test "any wrong size is reported, even one that's outside the input" {
  size = each(Int.min_value(), -1, 0, 1, 3, Int.max_value())
  promise = each(roundtrip.Promise<u16>.round_trips, :marks_its_end)
  report = check_stream([1], encode_big, bytes => (try bytes.be16(0), size), [promise])
  expect faults(report) == [(0, :wrong_size(:intact, size))]
  expect report.broken[0].input == [0, 1]
}

// Takes a 2 after the message for a part of it.
fn read_with_optional_suffix(bytes: [u8]) -> (u16, Int)? {
  (try bytes.be16(0), if bytes.get(2) == 2 { 3 } else { 2 })
}

test "each sample is joined to every other" {
  samples: List<u16> = [0x0100, 0x0300, 0x0200]
  report = check_stream(samples, encode_big, read_with_optional_suffix, [:marks_its_end])
  expect report.broken.map(breach => breach.sample) == [0, 1, 2]
  expect report.broken.all(breach => breach.fault == :wrong_size(:joined(2), 3))
}

fn read_or_fail(bytes: [u8]) -> (u16, Int) { (bytes.be16(0) else fail Refused {}, 2) }

test "a stream's decoder may reject by failing" {
  expect check_stream([1], encode_big, read_or_fail, [:round_trips, :marks_its_end]).broken == []
}
