// Small formats for the tests to check. Some are wrong on purpose.

import leb128
import roundtrip { ByteMap, Fault, Report }

pub data Refused {}

// Each breach as its sample and its fault.
pub fn faults<T>(report: Report<T>) -> List<(Int, Fault)> {
  report.broken.map(breach => (Int(breach.sample), breach.fault))
}

pub fn first_map<T>(report: Report<T>) -> ByteMap { report.maps[0] else panic("it was encoded") }

pub fn encode_big(number: u16) -> List<u8> { copy number.be_bytes()[..] }

pub fn decode_big(bytes: [u8]) -> u16? {
  if bytes.size == 2 { bytes.be16(0) } else { none }
}

pub fn encode_little(number: u16) -> List<u8> { copy number.le_bytes()[..] }

pub fn decode_little(bytes: [u8]) -> u16? {
  if bytes.size == 2 { bytes.le16(0) } else { none }
}

pub type Short = List<u8> where it.size <= 12

// The bytes as they are, with nothing to say where they end.
pub fn encode_raw(payload: List<u8>) -> List<u8> { payload }
pub fn decode_raw(bytes: [u8]) -> List<u8> { bytes }

// A byte for the length, and then the payload.
pub fn encode_counted(payload: List<u8>) -> List<u8> { concat([[u8(payload.size)], payload]) }

pub fn decode_counted(bytes: [u8]) -> List<u8>? {
  size = try bytes.first()
  if bytes.size == 1 + Int(size) { bytes[1..] } else { none }
}

pub fn payloads(texts: [Str]) -> List<List<u8>> { texts.map(text => copy text.bytes) }

pub fn encode_varint(number: u64) -> List<u8> {
  var bytes = List<u8>()
  leb128.put(edit bytes, number)
  bytes
}

pub fn read_varint(bytes: [u8]) -> (u64, Int)? {
  var at = 0
  number = try leb128.read(bytes, edit at)
  (number, at)
}

// A byte that's reserved, the value, and a byte that has to be 0x7e.
pub fn encode_padded(value: u8) -> List<u8> { [0, value, 0x7e] }

pub fn decode_padded(bytes: [u8]) -> u8? {
  if bytes is [_, value, 0x7e] { value } else { none }
}

pub fn encode_float(number: F64) -> List<u8> { copy number.bits().be_bytes()[..] }

pub fn decode_float(bytes: [u8]) -> F64? {
  if bytes.size == 8 { F64.from_bits(try bytes.be64(0)) } else { none }
}

pub fn encode_with_parity(number: u16) -> List<u8> {
  bytes = encode_big(number)
  bytes + [bytes[0] ^ bytes[1]]
}

pub fn decode_with_parity(bytes: [u8]) -> u16? {
  if bytes is [high, low, parity] and (high ^ low) == parity { bytes.be16(0) } else { none }
}
