// Small formats for the tests to check. Some are wrong on purpose.

import roundtrip { Fault, Report }

pub data Refused {}

// Each breach as its sample and its fault.
pub fn faults<T>(report: Report<T>) -> List<(Int, Fault)> {
  report.broken.map(breach => (Int(breach.sample), breach.fault))
}

pub fn encode_big(number: u16) -> List<u8> { copy number.be_bytes()[..] }

pub fn decode_big(bytes: [u8]) -> u16? {
  if bytes.size == 2 { bytes.be16(0) } else { none }
}

pub fn encode_little(number: u16) -> List<u8> { copy number.le_bytes()[..] }

pub fn decode_little(bytes: [u8]) -> u16? {
  if bytes.size == 2 { bytes.le16(0) } else { none }
}
