// The model's formats are tiny. These have one fault, at each place in turn among many samples or
// in a long one, so a search that stops early or skips a place would call a broken promise kept.

import roundtrip { Damage, Promise, Trial, ascending, check, check_stream, usual_damage }
import ./formats {
  decode_big, decode_little, encode_big, encode_little, encode_raw, faults, field, first_map,
}

const sample_count = 40
const sample_size = 40

fn numbers() -> List<u16> { List.filled_by(sample_count, at => u16(at)) }
fn long_sample() -> List<u8> { List.filled_by(sample_size, at => u8(at + 1)) }

test "one sample that doesn't round-trip is found" {
  bad = each(0..sample_count)
  report = check(
    numbers(),
    encode_big,
    bytes => if bytes == encode_big(u16(bad)) { none } else { decode_big(bytes) },
    [:round_trips],
    damage: [],
  )

  expect faults(report) == [(bad, :rejected(:intact))]
}

test "one pair that's out of order is found" {
  low = each(0..sample_count - 1)
  high = low + 1
  report = check(
    numbers(),
    number => encode_big(
      u16(if number == low { high } else if number == high { low } else { number })
    ),
    decode_big,
    [:sorts_by(ascending)],
    damage: [],
  )

  expect faults(report) == [(low, :out_of_order(high)), (high, :out_of_order(low))]
}

test "one pair that's the same value with different bytes is found" {
  low = each(0..sample_count - 1)
  high = low + 1
  report = check(
    numbers(),
    encode_big,
    decode_big,
    [:canonical],
    (a, b) => a == b or (min(a, b) == low and max(a, b) == high),
    [],
  )

  expect faults(report) == [(low, :encoded_differently(high)), (high, :encoded_differently(low))]
}

test "one sample's second encoding is found in a trial of any other" {
  respelled = each(0..sample_count)
  tried = sample_count - 1 - respelled
  byte = u8(tried)
  trials: List<(Trial, List<u8>)> = [
    (:intact, [byte, 0]),
    (:cut(1), [byte]),
    (:damaged(0, :flip(0x80)), [byte ^ 0x80, 0]),
    (:damaged(1, :flip(0x80)), [byte, 0x80]),
  ]

  // The twin is the same value as that sample, and the encoder writes it back as it was read.
  twin = u16(0xffff)
  (trial, input) = trials[each(0..4)]
  report = check(
    numbers(),
    number => if number == twin { input } else { encode_little(number) },
    bytes => if bytes == input { twin } else { decode_little(bytes) },
    [:canonical],
    (a, b) => a == b or (min(a, b) == respelled and max(a, b) == twin),
    [:flip(0x80)],
  )

  expect faults(report) == [(tried, :not_canonical(trial))]
  expect report.broken[0].input == input
}

test "one join that's misread is found" {
  next = each(0..sample_count)
  first = sample_count - 1 - next
  join = encode_big(u16(first)) + encode_big(u16(next))
  report = check_stream(
    numbers(),
    encode_big,
    bytes => (try bytes.be16(0), if bytes == join { 4 } else { 2 }),
    [:marks_its_end, :canonical],
    damage: [],
  )

  expect faults(report)
    == [(first, :wrong_size(:joined(next), 4)), (first, :not_canonical(:joined(next)))]
  expect report.broken.all(breach => breach.input == join)
}

// Checks a decoder that accepts the long sample and one other input, which it reads as empty.
fn check_accepting(other: [u8], promises: [Promise<List<u8>>]) -> roundtrip.Report<List<u8>> {
  sample = long_sample()
  check(
    [sample],
    payload => if payload.is_empty() { [0xff] } else { encode_raw(payload) },
    bytes => if bytes == sample {
      sample
    } else if bytes == other {
      some(List<u8>())
    } else {
      none
    },
    promises,
  )
}

test "one prefix that's accepted is found" {
  size = each(0..sample_size)
  prefix = copy long_sample()[..size]
  report = check_accepting(prefix, [:marks_its_end, :canonical])
  expect faults(report) == [(0, :accepted(:cut(size))), (0, :not_canonical(:cut(size)))]
  expect report.broken.all(breach => breach.input == prefix)
}

test "one stray byte that's accepted is found, and counts against no other promise" {
  byte = u8(each(0..256))
  input = long_sample() + [byte]
  report = check_accepting(input, [:round_trips, :marks_its_end, :canonical])
  expect report.broken.map(breach => (breach.promise, breach.input)) == [(:canonical, input)]

  // Repeating the last byte gives the same input, and damage is tried first.
  trial: Trial = if byte == sample_size {
    :damaged(sample_size - 1, :repeat)
  } else {
    :stray_byte(byte)
  }

  expect faults(report) == [(0, :not_canonical(trial))]
}

test "one alteration that's accepted is found" {
  position = each(0..sample_size)
  var damaged = long_sample()
  damage = each(Damage.flip(0x80), :insert(0))
  if damage is :flip(mask) { damaged[position] ^= mask } else { damaged.insert(position, 0) }

  report = check_accepting(damaged, [:canonical, :detects_damage])
  trial = roundtrip.Trial.damaged(position, damage)
  expect faults(report) == [(0, :not_canonical(trial)), (0, :wrong_value(trial))]
  expect report.broken.all(breach => breach.input == damaged)

  map = first_map(report)
  expect map.positions(:changed) == [position]
  expect map.count(:rejected) == sample_size * usual_damage.size - 1
}

test "one alteration that's accepted is put down to its own field alone" {
  position = each(0..sample_size)
  sample = long_sample()
  var damaged = long_sample()
  damaged[position] ^= 0x80

  // The fields take turns, so each has bytes on both sides of the other's.
  names: List<Text> = ["even", "odd"]
  report = check(
    [sample],
    encode_raw,
    bytes => if bytes == sample or bytes == damaged { sample } else { none },
    names.map(name => Promise<List<u8>>.rejects_damage_to(name)),
    layout: (_, _) => List
      .filled_by(sample_size, at => field(names[at % 2], at, at + 1))
      .reversed(),
  )

  name = names[position % 2]
  expect report.broken.map(breach => breach.promise) == [:rejects_damage_to(name)]
  expect faults(report) == [(0, :accepted(:damaged(position, :flip(0x80))))]
  for other, tally in report.summary.named {
    expect tally.in_place.ignored == if other == name { 1 } else { 0 }
  }
}
