import roundtrip { check, check_stream }
import ./formats {
  Refused, decode_big, decode_float, decode_little, decode_raw, decode_with_reserved, encode_big,
  encode_float, encode_raw, encode_varint, encode_with_reserved, faults, first_map, payloads,
  read_varint,
}

test "a fixed-width number is canonical" (samples: List<u16>) {
  expect check(samples, encode_big, decode_big, [:canonical]).broken == []
}

test "a reserved byte that isn't checked gives a second encoding" {
  report = check([5], encode_with_reserved, decode_with_reserved, [:canonical])
  expect faults(report) == [(0, :not_canonical(:damaged(0, :flip(0x01))))]
}

test "a second encoding of some other value counts too" {
  report = check_stream([300], encode_varint, read_varint, [:canonical], damage: [:flip(0x02)])
  expect faults(report) == [(0, :not_canonical(:damaged(1, :flip(0x02))))]
  expect report.broken[0].input == [0xac, 0x00]  // This is 44, which needs only one byte.
}

test "bytes after the message are a second encoding, unless they're the rest of a stream" {
  whole = check([1], encode_big, bytes => bytes.be16(0), [:canonical], damage: [])
  expect faults(whole) == [(0, :not_canonical(:joined(0)))]
  expect whole.broken[0].input == [0, 1, 0, 1]
  expect check_stream([1], encode_big, bytes => (try bytes.be16(0), 2), [:canonical]).broken == []
}

test "the evidence names the sample that was let in after the message" {
  report = check(
    [1, 2],
    encode_big,
    bytes => if bytes.size == 2 or bytes.last() == 2 { bytes.be16(0) } else { none },
    [:canonical],
    damage: [],
  )

  expect faults(report) == [(0, :not_canonical(:joined(1))), (1, :not_canonical(:joined(1)))]
  expect report.broken[0].input == [0, 1, 0, 2]
}

fn encode_netstring(payload: List<u8>) -> List<u8> { concat(["{payload.size}:", payload, ","]) }

// Accepts only what the encoder writes.
fn decode_netstring(bytes: [u8]) -> List<u8>? {
  (_, rest) = bytes.cut(':')
  payload = copy try (try rest).strip_suffix(",")
  if encode_netstring(payload) == bytes { payload } else { none }
}

test "a strict netstring is canonical" {
  expect check(payloads(["a"]), encode_netstring, decode_netstring, [:canonical]).broken == []
}

test "a newline that's allowed after a netstring is a second encoding, and isn't in the map" {
  report = check(
    payloads(["a"]),
    encode_netstring,
    bytes => decode_netstring(bytes.strip_suffix("\n") else bytes),
    [:marks_its_end, :canonical, :round_trips],
  )

  expect faults(report) == [(0, :not_canonical(:stray_byte(0x0a)))]
  expect report.broken[0].promise == :canonical
  expect report.broken[0].input == [0x31, 0x3a, 0x61, 0x2c, 0x0a]

  map = first_map(report)
  expect map.count(:rejected) == 45 and map.count(:ignored) == 0 and map.count(:changed) == 11
}

test "a stream's decoder mustn't take a stray byte for a part of the message" {
  report = check_stream(
    [1],
    encode_big,
    bytes => (try bytes.be16(0), if bytes.get(2) == 0xff { 3 } else { 2 }),
    [:marks_its_end, :canonical],
  )

  expect faults(report) == [(0, :not_canonical(:stray_byte(0xff)))]
  expect report.broken[0].input == [0, 1, 0xff]
}

test "a stray byte's value, like a joined pair's, is compared only with its own sample" {
  samples: List<Set<u8>> = [Set.of([1, 2]), Set.of([2])]
  report = check(
    samples,
    set => set.keys(),
    bytes => if Set.of(bytes).size == bytes.size { Set.of(bytes) } else { none },
    [:canonical],
    damage: [],
  )

  expect report.broken == []  // This is a limit that README.md gives, since 02 01 is accepted.
}

test "a prefix that's filled out with zeros is a second encoding" {
  report = check([0x0100], encode_big, bytes => concat([bytes, [0, 0]]).be16(0), [:canonical])
  expect faults(report) == [(0, :not_canonical(:cut(0)))]
  expect report.broken[0].input == []
}

test "the intact bytes have to be written the same way again" {
  report = check([0x0102], encode_big, decode_little, [:canonical])
  expect faults(report) == [(0, :not_canonical(:intact))]
}

test "the decoder mustn't accept a value that the encoder refuses" {
  report = check(
    [1],
    number => if number > 0xff { fail Refused {} } else { encode_big(number) },
    decode_big,
    [:canonical],
  )

  expect faults(report) == [(0, :not_canonical(:damaged(0, :flip(0x01))))]
}

test "a size that's outside the input is a fault and not a panic" {
  size = each(Int.min_value(), -1, 3, Int.max_value())
  report = check_stream([1], encode_big, bytes => (try bytes.be16(0), size), [:canonical])
  expect faults(report) == [(0, :not_canonical(:intact))]
}

test "equal sets that were filled in different orders need the same bytes" {
  samples: List<Set<u8>> = [Set.of([1, 2]), Set.of([2, 1])]
  report = check(samples, set => set.keys(), bytes => Set.of(bytes), [:canonical])
  expect faults(report) == [(0, :encoded_differently(1)), (1, :encoded_differently(0))]
  expect report.broken[0].input == [1, 2] and report.broken[1].input == [2, 1]
}

test "the two zeros are one value with two encodings, unless the caller tells them apart" {
  report = check([0.0], encode_float, decode_float, [:canonical])
  expect faults(report) == [(0, :not_canonical(:damaged(0, :flip(0x80))))]

  by_bits = check([0.0], encode_float, decode_float, [:canonical], (a, b) => a.bits() == b.bits())
  expect by_bits.broken == []
}

// A number and a power of ten, so that 10 can be written as (10, 0) or as (1, 1).
data Scaled { digits: u8, zeros: u8 }

fn Scaled.amount(self) -> Int { Int(@digits) * 10.pow(@zeros) }

fn check_scaled(numbers: [u8]) -> roundtrip.Report<Scaled> {
  check(
    numbers.map(digits => Scaled { digits, zeros: 0 }),
    number => [number.digits, number.zeros],
    bytes => if bytes is [digits, zeros] and zeros <= 9 { Scaled { digits, zeros } } else { none },
    [:canonical],
    (a, b) => a.amount() == b.amount(),
  )
}

test "damage to one sample mustn't give a second encoding of another" {
  report = check_scaled([1, 10])
  expect faults(report) == [(0, :not_canonical(:damaged(1, :flip(0x01))))]
  expect report.broken[0].input == [1, 1]
}

fn count_comparisons(sample_count: Size) -> Int {
  var count = 0
  samples: List<List<u8>> = List.filled_by(sample_count, at => [u8(at)])
  report = check(samples, encode_raw, decode_raw, [:canonical], (a, b) => {
    count += 1
    a == b
  })

  expect report.broken == []
  count
}

test "twice the samples take at most four times the comparisons, even if every join is accepted" {
  expect count_comparisons(40) <= 4 * count_comparisons(20)
}

fn read_shortest_varint(bytes: [u8]) -> (u64, Int)? {
  (number, size) = try read_varint(bytes)
  if size > 1 and bytes[size - 1] == 0 { none } else { (number, size) }
}

test "an overlong number that only shows with a message after it is a second encoding" {
  report = check_stream([0, 1, 127], encode_varint, read_varint, [:canonical])
  expect report.broken.map(breach => "{breach}") == [
    "sample 0 with flip 80 at byte 0 and a message after it was accepted, "
      + "but isn't its value's one encoding: 8000",
  ]

  strict = check_stream([0, 1, 127], encode_varint, read_shortest_varint, [:canonical])
  expect "{strict}".ends_with("kept: is canonical")
}

test "any other evidence comes before a second try's, even a stray byte's" {
  report = check_stream(
    [0],
    encode_varint,
    bytes => if bytes == [0, 0xff] { (0, 2) } else { read_varint(bytes) },
    [:canonical],
  )

  expect faults(report) == [(0, :not_canonical(:stray_byte(0xff)))]
}

test "a cut is the evidence before damage, that before a join, and that before a stray byte" {
  extras: List<List<u8>> = [[7], [7, 6], [7, 7, 7, 7], [7, 7, 0xff]]
  evidence: List<Text> = [
    "cut to 1 byte was accepted, but isn't its value's one encoding: 07",
    "with flip 01 at byte 1 was accepted, but isn't its value's one encoding: 0706",
    "followed by sample 0 was accepted, but isn't its value's one encoding: 07070707",
    "followed by the byte ff was accepted, but isn't its value's one encoding: 0707ff",
  ]

  removed = each(0..=4)
  report = check(
    [u8(7)],
    byte => [byte, byte],
    bytes => if bytes == [7, 7] or extras[removed..].any(extra => extra == bytes) {
      7
    } else {
      none
    },
    [:canonical],
    damage: [:flip(0x01)],
  )

  expect "{report}".lines()[1..]
    == if evidence.get(removed) is some(line) {
      ["BROKEN: is canonical", "  sample 0 {line}"]
    } else {
      ["kept: is canonical"]
    }
}

test "a second try's value is compared with every sample" {
  // Sample 0 is 01, and 81 01 is 129, which is the same value as sample 1.
  samples: List<u64> = each([1], [1, 1_129])
  report = check_stream(
    samples,
    encode_varint,
    read_shortest_varint,
    [:canonical],
    (a, b) => a % 1_000 == b % 1_000,
    [:flip(0x80)],
  )

  expect faults(report)
    == if samples.size == 1 {
      []
    } else {
      [(0, :not_canonical(:damaged_and_followed(0, :flip(0x80))))]
    }
}

test "no second try is judged for a sample whose end isn't found" {
  report = check_stream(
    [0],
    encode_varint,
    bytes => if bytes == [0, 0] { none } else { read_varint(bytes) },
    [:canonical],
  )

  expect "{report}".ends_with("kept: is canonical")
}
