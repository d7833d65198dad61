// Checks a weather station's message format, which has three mistakes that a round trip won't find.
//
//   station   flags   tenths of a degree   checksum
//   1 byte    1 byte  2 bytes, big-endian  1 byte

import roundtrip

data Reading { station: u8, tenths: i16 }

fn encode(reading: Reading) -> List<u8> {
  // A negative temperature has its top bit set, so it sorts after the positive ones.
  var bytes: List<u8> = [reading.station, 0]
  bytes.put_be16(u16.wrap(reading.tenths))
  bytes.push(checksum(bytes))
  bytes
}

// Reads the message at the front of a stream, and says how many bytes it took.
fn decode(bytes: [u8]) -> (Reading, Int)? {
  // The flags are meant to be zero, but nothing checks that.
  [station, _flags, _, _, sum, ..] = bytes else return none
  if sum != checksum(bytes[..4]) { return none }
  (Reading { station, tenths: i16.wrap(try bytes.be16(2)) }, 5)
}

// This covers the temperature, and forgets the station.
fn checksum(body: [u8]) -> u8 { ~(body[2] +% body[3]) }

fn is_before(a: Reading, b: Reading) -> Bool { (a.station, a.tenths) < (b.station, b.tenths) }

fn main() {
  samples = [Reading { station: 7, tenths: 215 }, Reading { station: 7, tenths: -40 }]
  report = roundtrip.check_stream(samples, encode, decode, [
    :round_trips,
    :marks_its_end,
    :canonical,
    :sorts_by(is_before),
    :detects_damage,
  ])

  Console.print("{report}")
  if report.maps[0] is some(map) { Console.print("\nThe byte map of sample 0:\n{map}") }
}
