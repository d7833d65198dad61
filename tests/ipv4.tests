// IPv4's checksum covers the header alone.

import codec
import roundtrip { Counts, Field, Tally }

fn encode(payload: List<u8>) -> List<u8> {
  var header: List<u8> = [0x45, 0]
  header.put_be16(u16(20 + payload.size))
  header.extend([0, 1, 0, 0, 64, 17, 0, 0, 10, 0, 0, 1, 10, 0, 0, 2])
  concat([header[..10], checksum(header).be_bytes(), header[12..], payload])
}

fn decode(packet: [u8]) -> List<u8>? {
  header = try packet.slice(0, 20)
  if checksum(header) != 0 or Int(try header.be16(2)) != packet.size { return none }
  packet[20..]
}

fn checksum(header: [u8]) -> u16 {
  var sum = header.chunks(2).map(pair => Int(pair[0]) * 256 + pair[1]).sum()
  while sum > 0xffff { sum = (sum & 0xffff) + (sum >> 16) }
  ~u16(sum)
}

fn fields(_payload: List<u8>, packet: [u8]) -> List<Field> {
  [
    Field { name: "header", start: 0, end: 20 },
    Field { name: "payload", start: 20, end: packet.size },
  ]
}

test "a packet rejects damage to its header, and has a summary of two lines" {
  payload = List.filled_by(1_480, at => u8.wrap(at))
  expect codec.hex(encode(payload)[..20]) == "450005dc000100004011610e0a0000010a000002"

  report =
    roundtrip.check([payload], encode, decode, [:rejects_damage_to("header")], layout: fields)
  expect report.broken == [] and report.untried == []

  summary = report.summary
  expect summary.named.keys() == ["header", "payload"] and summary.unnamed is none
  expect summary.named.values() == [
    Tally { bytes: 20, in_place: Counts { rejected: 220 }, other: Counts { rejected: 60 } },
    Tally { bytes: 1_480, in_place: Counts { changed: 16_280 }, other: Counts { rejected: 4_440 } },
  ]
}
