// Promises about the bytes that a layout gives one name.

import roundtrip { Fault, Promise, Report, check, check_stream, no_layout }
import ./formats {
  Refused, check_frames, check_padding, decode_frame, encode_big, encode_frame, faults, field,
  fixed_frame_layout, frame_layout, overlapping_layout, padding_layout, payloads, refuse,
  scattered_layout,
}

type FramePromise = Promise<List<u8>>

fn evidence<T>(report: Report<T>) -> List<(Fault, List<u8>)> {
  report.broken.map(breach => (breach.fault, breach.input))
}

test "a frame protects its header and not its payload" {
  report = check_frames(
    ["hi", ""],
    [
      :rejects_damage_to("magic"),
      :ignores_damage_to("reserved"),
      :detects_damage_to("reserved"),
      :detects_damage_to("length"),
      :detects_damage_to("payload"),
    ],
  )

  expect "{report}" == """
    checked 2 samples
    kept: rejects damage to magic
    kept: ignores damage to reserved
    kept: detects damage to reserved
    kept: detects damage to length
    BROKEN: detects damage to payload
      sample 0 with flip 01 at byte 4 decoded to another value: a50002a76969
    """

  expect faults(report) == [(0, :wrong_value(:damaged(4, :flip(1))))] and report.untried == []
  expect "{report.summary}" == "{check_frames(["hi", ""], []).summary}"
}

test "each wrong promise has its own breach, and a repeat has none" {
  promises: List<FramePromise> = [
    :rejects_damage_to("reserved"),
    :ignores_damage_to("magic"),
    :ignores_damage_to("payload"),
  ]
  report = check_frames(["hi"], promises + [:rejects_damage_to("reserved")])
  expect report.promises == promises and report.broken.map(breach => breach.promise) == promises
  expect evidence(report) == [
    (:accepted(:damaged(1, :flip(1))), [0xa5, 0x01, 0x02, 0xa7, 0x68, 0x69]),
    (:rejected(:damaged(0, :flip(1))), [0xa4, 0x00, 0x02, 0xa7, 0x68, 0x69]),
    (:wrong_value(:damaged(4, :flip(1))), [0xa5, 0x00, 0x02, 0xa7, 0x69, 0x69]),
  ]

  expect "{report}".lines().size == 7
}

const doubtful: List<FramePromise> = [
  :rejects_damage_to("Magic"),
  :detects_damage_to("payload"),
  :rejects_damage_to("magic"),
]

test "a promise about a misspelt name or an empty field is untried" {
  report = check_frames([""], doubtful)
  expect report.untried == doubtful[..2] and report.broken == []
  expect "{report}" == """
    checked 1 sample
    untried: rejects damage to Magic
    untried: detects damage to payload
    kept: rejects damage to magic
    """
}

test "a field promise needs damage in place, accepted bytes and a layout to be tried" {
  for report in [
    check_frames([""], doubtful, damage: [:drop]),
    check(payloads([""]), encode_frame, _ => none, doubtful, layout: frame_layout),
    check_frames([""], doubtful, no_layout),
  ] {
    expect report.untried == doubtful and report.broken == []
  }
}

test "the name has to be in the same sample whose bytes are accepted" {
  report = check(
    payloads(["", "hi"]),
    encode_frame,
    bytes => if bytes.size == 4 { decode_frame(bytes) } else { none },
    [:rejects_damage_to("payload")],
    layout: frame_layout,
  )
  expect report.untried == [:rejects_damage_to("payload")]
}

test "a sample whose intact bytes are rejected can still break a field promise" {
  report = check(
    payloads([""]),
    encode_frame,
    _ => none,
    [:ignores_damage_to("reserved")],
    layout: frame_layout,
  )
  expect faults(report) == [(0, :rejected(:damaged(1, :flip(1))))] and report.untried == []
}

test "a sample that the encoder refuses breaks every field promise" {
  report = check(payloads([""]), refuse, decode_frame, doubtful, layout: frame_layout)
  expect faults(report) == [(0, :not_encoded), (0, :not_encoded), (0, :not_encoded)]
  expect report.untried == []
}

test "a layout is asked for once for each sample that encodes" {
  var asked = List<u8>()
  _ = check(
    [u8(1), 200, 2],
    number => if number < 100 { [number] } else { fail Refused {} },
    bytes => if bytes is [number] { number } else { none },
    [:rejects_damage_to("number"), :detects_damage_to("number"), :ignores_damage_to("number")],
    layout: (number, _) => {
      asked.push(number)
      [field("number", 0, 1)]
    },
  )

  expect asked == [1, 2]
}

test "a field past the end breaks the field promises of its sample alone" {
  report = check_frames(["hi", ""], [:round_trips, :rejects_damage_to("magic")], fixed_frame_layout)
  expect evidence(report) == [(:bad_layout(field("payload", 4, 6)), [0xa5, 0x00, 0x00, 0xa5])]
  expect "{report}" == """
    checked 2 samples
    kept: round trips
    BROKEN: rejects damage to magic
      sample 1 has a bad layout at the field payload, from 4 to 6: a50000a5
    """

  undeclared = check_frames(["hi", ""], [:round_trips], fixed_frame_layout)
  expect undeclared.broken == [] and "{undeclared.summary}" == "{report.summary}"
}

test "of two fields that overlap, the later one is blamed" {
  report = check_frames(["hi", ""], [:rejects_damage_to("header")], overlapping_layout)
  fault: Fault = :bad_layout(field("length", 2, 3))
  expect faults(report) == [(0, fault), (1, fault)]
}

test "a name in two places is searched by position, and not in the layout's order" {
  report = check_frames(
    ["hi"],
    [:rejects_damage_to("tight"), :rejects_damage_to("loose")],
    scattered_layout,
  )
  expect report.broken.map(breach => breach.promise) == [:rejects_damage_to("loose")]
  expect faults(report) == [(0, :accepted(:damaged(1, :flip(1))))] and report.untried == []
}

test "a stream's field is judged with a message after it too" {
  report = check_padding(
    [:rejects_damage_to("value"), :ignores_damage_to("padding"), :detects_damage_to("count")],
    [:flip(4), :decrement],
    padding_layout,
  )

  expect report.broken.map(breach => breach.promise) == [:detects_damage_to("count")]
  expect report.untried == []
  expect evidence(report) == [
    (
      :wrong_size(:damaged_and_followed(2, :flip(4)), 8),
      [0x05, 0xfa, 0x05, 0x00, 0x05, 0xfa, 0x01, 0x00],
    ),
  ]
}

// The evidence from a stream's decoder that takes a damaged message if its input has these sizes.
fn evidence_if_accepted(sizes: List<Int>, promise: Promise<u16>) -> List<(Fault, List<u8>)> {
  evidence(
    check_stream(
      [1],
      encode_big,
      bytes => if bytes.starts_with([0, 1]) or sizes.has(bytes.size) { (1, 2) } else { none },
      [promise],
      damage: [:increment],
      layout: (_, _) => [field("high", 0, 1)],
    )
  )
}

test "the input is from the try that earned the verdict, or has nothing after it if both did" {
  alone: List<(Fault, List<u8>)> = [(:accepted(:damaged(0, :increment)), [1, 1])]
  expect evidence_if_accepted([2], :rejects_damage_to("high")) == alone
  expect evidence_if_accepted([2, 4], :rejects_damage_to("high")) == alone
  expect evidence_if_accepted([4], :rejects_damage_to("high"))
    == [(:accepted(:damaged_and_followed(0, :increment)), [1, 1, 0, 1])]
  expect evidence_if_accepted([], :ignores_damage_to("high"))
    == [(:rejected(:damaged(0, :increment)), [1, 1])]
}
