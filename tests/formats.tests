// Small formats for the tests to check. Some are wrong on purpose.

import leb128
import roundtrip { ByteMap, Counts, Damage, Fault, Field, Promise, Report, Tally }

pub data Refused {}

// An encoder that refuses everything.
pub fn refuse<T>(_value: T) -> List<u8> { fail Refused {} }

// Each breach as its sample and its fault.
pub fn faults<T>(report: Report<T>) -> List<(Int, Fault)> {
  report.broken.map(breach => (Int(breach.sample), breach.fault))
}

pub fn first_map<T>(report: Report<T>) -> ByteMap { report.maps[0] else panic("it was encoded") }

pub fn tally(bytes: Int, in_place: [Int; 3], other: [Int; 3]) -> Tally {
  Tally { bytes, in_place: counts(in_place), other: counts(other) }
}

fn counts(of: [Int; 3]) -> Counts { Counts { rejected: of[0], ignored: of[1], changed: of[2] } }

pub fn encode_big(number: u16) -> List<u8> { copy number.be_bytes()[..] }

pub fn decode_big(bytes: [u8]) -> u16? {
  if bytes.size == 2 { bytes.be16(0) } else { none }
}

pub fn encode_little(number: u16) -> List<u8> { copy number.le_bytes()[..] }

pub fn decode_little(bytes: [u8]) -> u16? {
  if bytes.size == 2 { bytes.le16(0) } else { none }
}

pub type ShortPayload = List<u8> where it.size <= 12

// The bytes as they are, with nothing to say where they end.
pub fn encode_raw(payload: List<u8>) -> List<u8> { payload }
pub fn decode_raw(bytes: [u8]) -> List<u8> { bytes }

// A byte for the length, and then the payload.
pub fn encode_counted(payload: List<u8>) -> List<u8> { concat([[u8(payload.size)], payload]) }

pub fn decode_counted(bytes: [u8]) -> List<u8>? {
  size = try bytes.first()
  if bytes.size == 1 + Int(size) { bytes[1..] } else { none }
}

pub fn payloads(texts: [Str]) -> List<List<u8>> { texts.map(text => copy text.bytes) }

pub fn encode_varint(number: u64) -> List<u8> {
  var bytes = List<u8>()
  leb128.put(edit bytes, number)
  bytes
}

pub fn read_varint(bytes: [u8]) -> (u64, Int)? {
  var at = 0
  number = try leb128.read(bytes, edit at)
  (number, at)
}

// A byte that's reserved, the value, and a byte that has to be 0x7e.
pub fn encode_with_reserved(value: u8) -> List<u8> { [0, value, 0x7e] }

pub fn decode_with_reserved(bytes: [u8]) -> u8? {
  if bytes is [_, value, 0x7e] { value } else { none }
}

pub fn encode_float(number: F64) -> List<u8> { copy number.bits().be_bytes()[..] }

pub fn decode_float(bytes: [u8]) -> F64? {
  if bytes.size == 8 { F64.from_bits(try bytes.be64(0)) } else { none }
}

pub fn encode_with_parity(number: u16) -> List<u8> {
  bytes = encode_big(number)
  bytes + [bytes[0] ^ bytes[1]]
}

pub fn decode_with_parity(bytes: [u8]) -> u16? {
  if bytes is [high, low, parity] and (high ^ low) == parity { bytes.be16(0) } else { none }
}

// A magic byte, one that's reserved, the payload's length, a check on that, and the payload.
pub fn encode_frame(payload: List<u8>) -> List<u8> {
  length = u8(payload.size)
  concat([[0xa5, 0, length, 0xa5 ^ length], payload])
}

pub fn decode_frame(bytes: [u8]) -> List<u8>? {
  [0xa5, _, length, check, ..] = bytes else return none
  if check == (0xa5 ^ length) and bytes.size == 4 + Int(length) { bytes[4..] } else { none }
}

pub fn field(name: Str, start: Int, end: Int) -> Field { Field { name, start, end } }

// This leaves the check on the length unnamed.
pub fn frame_layout(_payload: List<u8>, bytes: [u8]) -> List<Field> {
  [
    field("magic", 0, 1),
    field("reserved", 1, 2),
    field("length", 2, 3),
    field("payload", 4, bytes.size),
  ]
}

// The mistake of a layout that was written with a payload of two bytes in mind.
pub fn fixed_frame_layout(payload: List<u8>, bytes: [u8]) -> List<Field> {
  frame_layout(payload, bytes)[..3] + [field("payload", 4, 6)]
}

pub fn overlapping_layout(_payload: List<u8>, _bytes: [u8]) -> List<Field> {
  [field("header", 0, 4), field("length", 2, 3)]
}

// For a frame with a payload of two bytes.
pub fn scattered_layout(_payload: List<u8>, _bytes: [u8]) -> List<Field> {
  [field("loose", 4, 6), field("tight", 2, 4), field("loose", 1, 2), field("tight", 0, 1)]
}

pub fn check_frames(
  texts: [Str],
  promises: [Promise<List<u8>>],
  layout: fn(List<u8>, [u8]) -> List<Field> = frame_layout,
  damage: [Damage] = roundtrip.usual_damage,
) -> Report<List<u8>> {
  roundtrip.check(
    payloads(texts),
    encode_frame,
    decode_frame,
    promises,
    damage: damage,
    layout: layout,
  )
}

// The byte, its complement, a count and that many bytes of padding.
pub fn encode_with_padding(value: u8) -> List<u8> { [value, ~value, 1, 0] }

pub fn read_with_padding(bytes: [u8]) -> (u8, Int)? {
  [value, complement, count, ..] = bytes else return none
  size = 3 + Int(count)
  if complement == ~value and size <= bytes.size { (value, size) } else { none }
}

pub fn padding_layout(_value: u8, _bytes: [u8]) -> List<Field> {
  [field("value", 0, 2), field("count", 2, 3), field("padding", 3, 4)]
}

pub fn check_padding(
  promises: [Promise<u8>],
  damage: [Damage],
  layout: fn(u8, [u8]) -> List<Field> = roundtrip.no_layout,
) -> Report<u8> {
  roundtrip.check_stream(
    [5],
    encode_with_padding,
    read_with_padding,
    promises,
    damage: damage,
    layout: layout,
  )
}
