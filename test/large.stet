// Runs the suite at sizes where careless work would show: long samples, and many short ones.

import roundtrip { Field, Tally, ascending, check, check_stream }

fn encode_block(payload: List<u8>) -> List<u8> {
  var bytes = List<u8>()
  bytes.put_be32(u32(payload.size))
  bytes + payload
}

fn decode_block(bytes: [u8]) -> List<u8>? {
  size = try bytes.be32(0)
  if bytes.size - 4 == size { bytes[4..] } else { none }
}

fn check_long_sample(size: Size) {
  payload = List.filled_by(size, at => u8.wrap(at))
  report = check([payload], encode_block, decode_block, [:round_trips, :marks_its_end, :canonical])
  if not report.broken.is_empty() { panic("a sound format broke a promise") }

  map = report.maps[0] else panic("the sample has no map")
  verdicts = map.count(:rejected) + map.count(:ignored) + map.count(:changed)
  if verdicts != (size + 4) * roundtrip.usual_damage.size { panic("a verdict is missing") }
  if map.positions(:changed).size != size { panic("the map doesn't show the whole payload") }
}

fn read_block(bytes: [u8]) -> (List<u8>, Int)? {
  end = 4 + Int(try bytes.be32(0))
  (copy try bytes.slice(4, end), end)
}

fn check_long_stream(size: Size) {
  payload = List.filled_by(size, at => u8.wrap(at))
  report =
    check_stream([payload], encode_block, read_block, [:marks_its_end, :canonical, :detects_damage])
  if report.broken.map(breach => breach.promise) != [:detects_damage] { panic("wrong breaches") }

  // Alone, a payload that has lost a byte is too short. The next message makes it up.
  map = report.maps[0] else panic("the sample has no map")
  for position in 4..size + 4 {
    if map.verdict(position, :drop) != :changed { panic("a dropped byte was missed") }
  }
}

fn check_many_samples(count: Size) {
  report = check(
    List.filled_by(count, at => u32(at) *% 2_654_435_761),
    number => copy number.be_bytes()[..],
    bytes => if bytes.size == 4 { bytes.be32(0) } else { none },
    [:round_trips, :marks_its_end, :canonical, :sorts_by(ascending), :detects_damage],
  )

  // Every sample breaks the last promise, since the format has no checksum.
  if report.broken.size != count { panic("each sample should have one breach") }
  if report.broken.any(breach => breach.promise != :detects_damage) { panic("a wrong breach") }
}

// Each byte of the payload is a field with a name of its own.
fn name_each_byte(payload: List<u8>, _bytes: [u8]) -> List<Field> {
  List.filled_by(payload.size, at => Field { name: "byte {at}", start: 4 + at, end: 5 + at })
    + [Field { name: "length", start: 0, end: 4 }]
}

fn check_many_fields(size: Size) {
  last = "byte {size - 1}"
  report = check(
    [List.filled_by(size, at => u8.wrap(at))],
    encode_block,
    decode_block,
    [:rejects_damage_to("length"), :detects_damage_to(last)],
    layout: name_each_byte,
  )

  if report.broken.map(breach => breach.promise) != [:detects_damage_to(last)] {
    panic("wrong breaches")
  }

  if not report.untried.is_empty() { panic("a promise wasn't tried") }

  summary = report.summary
  if summary.named.values().sum(tally => tally.in_place.changed) != size * 11 {
    panic("a verdict is missing")
  }

  if "{summary}".lines().size != size + 3 { panic("a line is missing") }
}

// Zeros over a payload of zeros alter nothing, so every byte is looked at to find that out.
fn check_long_set(size: Size) {
  report = check_stream(
    [List.filled(size, u8(0))],
    encode_block,
    read_block,
    [:canonical, :rejects_damage_to("payload")],
    damage: [:set(0x00)],
    layout: (_, bytes) => [Field { name: "payload", start: 4, end: bytes.size }],
  )

  if not report.broken.is_empty() { panic("a sound format broke a promise") }
  if report.untried != [:rejects_damage_to("payload")] { panic("the payload wasn't damaged") }
  if report.summary.named["payload"].unaltered != size { panic("a verdict is missing") }

  erased = check([List.filled(size, u8(0))], encode_block, decode_block, [], damage: [:set(0xff)])
  if erased.summary.unnamed?.in_place.changed != size { panic("an erased byte was missed") }
}

// With no damage, nothing takes time that grows with the square of the size.
fn check_round_trip_alone(size: Size) {
  report = check(
    [List.filled_by(size, at => u8.wrap(at))],
    payload => copy payload,
    bytes => copy bytes,
    [:round_trips, :detects_damage],
    damage: [],
  )

  if not report.broken.is_empty() { panic("a sound format broke a promise") }
  if report.untried != [:detects_damage] { panic("only the damage should be untried") }
  if report.maps[0]?.rows.size != 0 { panic("the map should have no rows") }

  summary = report.summary
  if not summary.named.is_empty() or summary.unnamed != (Tally { bytes: size }) {
    panic("the summary should only count the bytes")
  }
}

fn main() {
  check_long_sample(32_768)
  check_long_stream(16_384)
  check_many_samples(5_000)
  check_many_fields(16_384)
  check_long_set(65_536)
  check_round_trip_alone(1_000_000)
}
