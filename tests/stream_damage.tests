// A stream's damaged message is tried alone, and with the sample's intact bytes after it.

import crc
import roundtrip { Promise, Verdict, check, check_stream }
import ./formats {
  check_padding, decode_with_parity, encode_big, encode_with_parity, faults, first_map, payloads,
}

fn read_with_parity(bytes: [u8]) -> (u16, Int)? {
  (try decode_with_parity(bytes.first_items(3)), 3)
}

test "a dropped byte is found when the next message supplies another" {
  report = check_stream([0x0102], encode_with_parity, read_with_parity, [
    :round_trips,
    :marks_its_end,
    :canonical,
    :detects_damage,
  ])

  expect faults(report) == [(0, :wrong_value(:damaged_and_followed(0, :drop)))]
  expect report.broken[0].promise == :detects_damage
  expect report.broken[0].input == [2, 3, 1, 2, 3]

  map = first_map(report)
  expect map.verdict(0, :drop) == :changed and map.verdict(2, :repeat) == :changed
  expect map.count(:rejected) == 40 and map.count(:changed) == 2
}

test "no message follows the damage if the decoder is given exactly one" {
  report = check([0x0102], encode_with_parity, decode_with_parity, [:detects_damage])
  expect first_map(report).count(:rejected) == 42
  expect "{report}".ends_with("kept: detects damage")
}

const end_and_damage: List<Promise<u8>> = [:marks_its_end, :detects_damage]

test "damage to a padding length loses the decoder's place" {
  report = check_padding(end_and_damage, [:flip(4), :decrement])
  row: List<Verdict> = [:rejected, :rejected, :changed, :ignored]
  expect first_map(report).rows.map(each_row => each_row.verdicts) == [row, row]
  expect report.broken.map(breach => breach.promise) == [:detects_damage]
}

test "a size that's too long only shows with a message after it" {
  report = check_padding(end_and_damage, [:flip(4)])
  expect faults(report) == [(0, :wrong_size(:damaged_and_followed(2, :flip(4)), 8))]
  expect report.broken[0].input == [0x05, 0xfa, 0x05, 0x00, 0x05, 0xfa, 0x01, 0x00]
}

test "the evidence has no message after it if the fault shows without one" {
  report = check_padding(end_and_damage, [:decrement])
  expect faults(report) == [(0, :wrong_size(:damaged(2, :decrement), 3))]
  expect report.broken[0].input == [0x05, 0xfa, 0x00, 0x00]
}

test "taking the intact message's size isn't enough if the bytes are others" {
  report = check_padding(end_and_damage, [:insert(1)])
  expect faults(report) == [(0, :wrong_size(:damaged(2, :insert(1)), 4))]
  expect first_map(report).positions(:changed) == [2, 3]
}

test "a damaged message's size that's outside the input is a fault and not a panic" {
  size = each(Int.min_value(), -1, 3, Int.max_value())
  report = check_stream(
    [1],
    encode_big,
    bytes => (1, if bytes.starts_with([0, 1]) { 2 } else { size }),
    [:detects_damage],
    damage: [:increment],
  )

  expect faults(report) == [(0, :wrong_size(:damaged(0, :increment), size))]
}

test "a map needn't compare the value that comes with such a size" {
  report = check_stream(
    [1],
    encode_big,
    bytes => if bytes.starts_with([0, 1]) { (1, 2) } else { (0, -1) },
    [],
    (a, b) => b / a == 1,
    [:increment],
  )

  expect first_map(report).count(:changed) == 2
}

test "damage that's rejected in one try and ignored in the other is ignored" {
  accepted_size = each(2, 4)
  report = check_stream(
    [1],
    encode_big,
    bytes => if bytes.starts_with([0, 1]) or bytes.size == accepted_size { (1, 2) } else { none },
    [],
    damage: [:increment],
  )

  expect first_map(report).count(:ignored) == 2
}

// The payload's length, the payload, and the CRC-32 of both.
fn encode_record(payload: List<u8>) -> List<u8> {
  var bytes = concat([u32(payload.size).be_bytes(), payload])
  bytes.put_be32(crc.crc32(0, bytes))
  bytes
}

fn read_record(bytes: [u8]) -> (List<u8>, Int)? {
  end = 4 + Int(try bytes.be32(0))
  sum = try bytes.be32(end)
  if sum == crc.crc32(0, bytes[..end]) { (copy bytes[4..end], end + 4) } else { none }
}

test "a sound stream keeps its promises" {
  report = check_stream(payloads(["", "a", "hello"]), encode_record, read_record, [
    :marks_its_end,
    :canonical,
    :detects_damage,
  ])

  expect report.broken == []

  maps = report.maps.filter_map(map => map)
  expect maps.map(map => map.count(:rejected)) == [111, 125, 181]
  expect maps.all(map => map.verdict(map.bytes.size - 1, :repeat) == :ignored)
}

// How a decoder of the parity stream can fail to find the end of an intact message.
type Slip = takes_all | wrong_size_alone | wrong_value_when_followed | rejects_when_followed

fn read_with_slip(bytes: [u8], slip: Slip) -> (u16, Int)? {
  (number, size) = try read_with_parity(bytes)
  match slip {
    :takes_all => (number, bytes.size)
    :wrong_size_alone => (number, if bytes.size == 3 { 2 } else { size })
    :wrong_value_when_followed => (if bytes.size == 6 { 0 } else { number }, size)
    :rejects_when_followed => if bytes.size == 6 { none } else { (number, size) }
  }
}

test "an unmarked end isn't counted again as damage" {
  slip = each(Slip.all)
  report = check_stream(
    [0x0102],
    encode_with_parity,
    bytes => read_with_slip(bytes, slip),
    [:detects_damage],
    damage: [:drop, :repeat],
  )

  expect "{report}".ends_with("kept: detects damage")
  expect first_map(report).verdict(2, :repeat) == :ignored
  expect first_map(report).count(:rejected) == 5
}

test "a lossy stream's damage is tried with a message after it too" {
  report = check_stream([0x0103], number => encode_with_parity(number & 0xfffe), read_with_parity, [
    :detects_damage,
  ])
  expect faults(report) == [(0, :wrong_value(:damaged_and_followed(0, :drop)))]
}

// README.md gives this limit.
test "dropping a last byte that equals the first is ignored, if the next message is rejected" {
  report = check_stream([0x0100], encode_with_parity, read_with_parity, [], damage: [:drop])
  map = first_map(report)
  expect map.bytes == [1, 0, 1] and map.verdict(2, :drop) == :ignored
}

test "a repeated last byte that makes up the next value is changed" {
  report = check_stream(
    [258],
    encode_with_parity,
    read_with_parity,
    [:canonical, :detects_damage],
    damage: [:repeat],
  )

  expect first_map(report).rows[0].verdicts == [:rejected, :rejected, :changed]
  expect "{report}".lines()[1..] == [
    "kept: is canonical",
    "BROKEN: detects damage",
    "  sample 0 with repeat at byte 2 and a message after it caused the next message to be misread: "
      + "01020303010203",
  ]

  expect faults(report) == [(0, :next_misread(:damaged_and_followed(2, :repeat)))]
}

test "the next read has to take all that's left, even if its value is right" {
  report = check_stream(
    [u8(7)],
    byte => [byte, byte],
    bytes => if bytes is [first, second, ..] and first == second { (first, 2) } else { none },
    [],
    damage: [:repeat, :drop],
  )

  expect first_map(report).rows.map(row => row.verdicts)
    == [[:changed, :changed], [:ignored, :ignored]]
}

fn encode_line(number: u64) -> List<u8> { copy "{number}\n".bytes }

// Any newlines before the digits are skipped.
fn read_line(bytes: [u8]) -> (u64, Int)? {
  start = bytes.skip(0, "\n")
  end = start + try bytes[start..].find('\n')
  (try bytes[start..end].to_u64(), end + 1)
}

test "a repeated last byte is ignored if the reader recovers" {
  report = check_stream([5], encode_line, read_line, [], damage: [:repeat])
  expect first_map(report).rows[0].verdicts == [:changed, :ignored]
}

test "the further read is made once, even if nothing is left" {
  var inputs = List<List<u8>>()
  report = check_stream(
    [u8(7)],
    byte => [byte],
    bytes => {
      inputs.push(bytes)
      (try bytes.first(), 1)
    },
    [],
    damage: [:drop],
  )

  // The intact bytes are read alone and followed, and then come the two tries.
  expect inputs == [[7], [7, 7], [], [7], []]
  expect first_map(report).verdict(0, :drop) == :ignored
}

test "a second encoding in the further read has no bearing on being canonical" {
  // That read takes 0a 35 0a for 5, which is written as 35 0a.
  report = check_stream([5], encode_line, read_line, [:canonical], damage: [:repeat])
  expect "{report}".ends_with("kept: is canonical")
}
