// The summary adds up every map's verdicts by the names that a layout gives to their positions.

import roundtrip { Field, Summary, Tally, check, no_layout }
import ./formats {
  check_frames, check_padding, decode_frame, encode_frame, field, fixed_frame_layout, frame_layout,
  overlapping_layout, padding_layout, payloads, refuse, scattered_layout, tally,
}

// `==` on a Map would ignore the order of its lines.
fn named_lines(summary: Summary) -> List<(Text, Tally)> {
  summary.named.map((name, line) => (name, line))
}

test "each name has a line for all of the samples, and so do the unnamed bytes" {
  summary = check_frames(["hi", ""], []).summary
  expect named_lines(summary) == [
    ("magic", tally(2, [22, 0, 0], [6, 0, 0])),
    ("reserved", tally(2, [0, 22, 0], [6, 0, 0])),
    ("length", tally(2, [22, 0, 0], [6, 0, 0])),
    ("payload", tally(2, [0, 0, 22], [6, 0, 0])),
  ]

  expect summary.unnamed == tally(2, [22, 0, 0], [6, 0, 0])
  expect summary.bad_layouts == []
}

test "an empty field has a line of zeros" {
  expect check_frames([""], []).summary.named.get("payload") == tally(0, [0, 0, 0], [0, 0, 0])
}

test "with no layout, every byte is unnamed" {
  summary = check(payloads([""]), encode_frame, decode_frame, []).summary
  expect summary.named.is_empty() and summary.bad_layouts == []
  expect summary.unnamed == tally(4, [33, 11, 0], [12, 0, 0])
}

test "bytes are counted even if no damage is tried" {
  expect check_frames([""], [], no_layout, []).summary.unnamed == tally(4, [0, 0, 0], [0, 0, 0])
}

test "a sample that the encoder refuses adds no line" {
  summary = check(payloads([""]), refuse, decode_frame, [], layout: frame_layout).summary
  expect summary.named.is_empty() and summary.unnamed is none and summary.bad_layouts == []
}

test "a field past the end leaves all of that sample's bytes unnamed" {
  summary = check_frames(["hi", ""], [], fixed_frame_layout).summary
  expect summary.bad_layouts == [1]
  expect summary.named.get("magic") == tally(1, [11, 0, 0], [3, 0, 0])
  expect summary.unnamed == tally(5, [44, 11, 0], [15, 0, 0])
}

test "fields that overlap get no lines" {
  summary = check_frames(["hi", ""], [], overlapping_layout).summary
  expect summary.bad_layouts == [0, 1] and summary.named.is_empty()
  expect summary.unnamed == tally(10, [66, 22, 22], [30, 0, 0])
}

test "a name in two places has one line, where it's first listed" {
  summary = check_frames(["hi"], [], scattered_layout).summary
  expect named_lines(summary)
    == [("loose", tally(3, [0, 11, 22], [9, 0, 0])), ("tight", tally(3, [33, 0, 0], [9, 0, 0]))]
  expect summary.unnamed is none
}

test "a stream's two tries are counted as one verdict" {
  report = check_padding([], [:flip(4), :decrement], padding_layout)
  expect report.summary.named.get("count") == tally(1, [0, 0, 2], [0, 0, 0])
}

test "names are compared exactly, and an empty name is a name" {
  fields: List<Field> = [field("", 0, 1), field("a", 1, 2), field("A", 2, 3), field("a ", 3, 4)]
  summary = check_frames([""], [], (_, _) => fields).summary
  expect summary.named.keys() == ["", "a", "A", "a "] and summary.unnamed is none
}

// Whether a field may follow one on bytes 1 and 2, in a message of four bytes.
fn is_allowed(start: Int, end: Int) -> Bool {
  report = check_frames([""], [], (_, _) => [field("first", 1, 3), field("second", start, end)])
  report.summary.bad_layouts.is_empty()
}

test is_allowed {
  0, 1                             => true
  3, 4                             => true
  0, 0                             => true
  2, 2                             => true
  4, 4                             => true
  -1, 1                            => false
  -1, -1                           => false
  4, 3                             => false
  3, 5                             => false
  5, 5                             => false
  0, 2                             => false
  2, 4                             => false
  1, 3                             => false
  0, 4                             => false
  Int.min_value(), Int.max_value() => false
  Int.max_value(), Int.min_value() => false
}

test "a layout changes neither the maps nor the promises that aren't about a field" {
  is_bad = each(false, true)
  promises: List<roundtrip.Promise<List<u8>>> = [
    :round_trips,
    :marks_its_end,
    :canonical,
    :detects_damage,
  ]
  plain = check_frames(["hi", ""], promises, no_layout)
  report = check_frames(["hi", ""], promises, (payload, bytes) => if is_bad {
    overlapping_layout(payload, bytes)
  } else {
    frame_layout(payload, bytes)
  })

  expect report.broken == plain.broken and "{report}" == "{plain}"
  expect report.maps.map(map => map?.rows) == plain.maps.map(map => map?.rows)
}
