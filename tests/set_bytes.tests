// Damage that writes a fixed byte over the one at the position.

import roundtrip { Damage, Field, Promise, Report, Tally, check, check_stream, usual_damage }
import ./formats {
  check_frames, check_padding, decode_big, encode_big, encode_counted, faults, field, first_map,
  payloads, tally,
}

// A tag, the number, and the sum of those three bytes.
fn encode_setting(number: u16) -> List<u8> {
  [high, low] = number.be_bytes()
  [0x5a, high, low, 0x5a +% high +% low]
}

// A tag of ff is taken for a blank slot.
fn decode_setting(bytes: [u8]) -> u16? {
  [tag, high, low, sum] = bytes else return none
  if tag == 0xff { return 0 }
  if tag == 0x5a and sum == tag +% high +% low { bytes.be16(1) } else { none }
}

fn setting_layout(_number: u16, _bytes: [u8]) -> List<Field> {
  [field("tag", 0, 1), field("number", 1, 3), field("sum", 3, 4)]
}

fn check_setting(promises: [Promise<u16>], damage: [Damage], number: u16 = 4660) -> Report<u16> {
  check([number], encode_setting, decode_setting, promises, damage: damage, layout: setting_layout)
}

test "an erased tag is only found by setting it" {
  expect "{check_setting([:detects_damage], usual_damage)}".ends_with("kept: detects damage")

  erased = check_setting([:detects_damage], [:set(0xff)])
  expect erased.broken.map(breach => "{breach}")
    == ["sample 0 with set ff at byte 0 decoded to another value: ff1234a0"]

  both = check_setting([:detects_damage], usual_damage + [:set(0x00), :set(0xff)])
  expect both.broken == erased.broken and first_map(both).rows.size == 16
}

test "each byte that's set has one row, in the order listed" {
  map = first_map(check_setting([], [:set(0x00), :set(0xff), :set(0x00)]))
  expect map.rows.map(row => row.damage) == [:set(0x00), :set(0xff)]
  for position in 0..4 {
    expect map.verdict(position, :set(0x00)) == :rejected
    expect map.verdict(position, :set(0xff)) == if position == 0 { :changed } else { :rejected }
    expect map.verdict(position, :set(0x01)) is none
  }

  expect "{map}" == """
    at 0         5a 12 34 a0
      set 00      .  .  .  .
      set ff      X  .  .  .
    . 7 rejected   o 0 ignored   X 1 changed
    """
}

test "an erased tag is a second encoding of zero" {
  expect "{check_setting([:canonical], [:set(0x00)])}".ends_with("kept: is canonical")

  report = check_setting([:canonical], [:set(0xff)])
  expect faults(report) == [(0, :not_canonical(:damaged(0, :set(0xff))))]
  expect report.broken[0].input == [0xff, 0x12, 0x34, 0xa0]
}

test "setting a byte is damage in place" {
  report =
    check_setting([:rejects_damage_to("number"), :detects_damage_to("tag")], [:set(0xff), :drop])
  expect report.broken.map(breach => breach.promise) == [:detects_damage_to("tag")]
  expect faults(report) == [(0, :wrong_value(:damaged(0, :set(0xff))))] and report.untried == []
  expect report.summary.named.map((name, line) => (name, line)) == [
    ("tag", tally(1, [0, 0, 1], [1, 0, 0])),
    ("number", tally(2, [2, 0, 0], [2, 0, 0])),
    ("sum", tally(1, [1, 0, 0], [1, 0, 0])),
  ]

  expect report.summary.unnamed is none
}

test "setting a byte that's never read is ignored" {
  report = check_frames(
    ["hi"],
    [:ignores_damage_to("reserved")],
    (_, _) => [field("reserved", 1, 2)],
    [:set(0xff)],
  )

  expect first_map(report).rows[0].verdicts
    == [:rejected, :ignored, :rejected, :rejected, :changed, :changed]
  expect "{report}".ends_with("kept: ignores damage to reserved")
}

test "setting a stream's count loses the decoder's place" {
  report = check_padding([:detects_damage], [:set(0x03)])
  expect first_map(report).rows[0].verdicts == [:rejected, :rejected, :changed, :ignored]
  expect report.broken.map(breach => "{breach}") == [
    "sample 0 with set 03 at byte 2 and a message after it was wrongly read as 6 bytes long: "
      + "05fa030005fa0100",
  ]
}

fn check_length(damage: [Damage]) -> Report<List<u8>> {
  check_stream(
    payloads(["hi"]),
    encode_counted,
    bytes => {
      end = 1 + Int(try bytes.first())
      (copy try bytes.slice(1, end), end)
    },
    [:rejects_damage_to("length")],
    damage: damage,
    layout: (_, _) => [field("length", 0, 1)],
  )
}

// README.md gives this limit.
test "an erased length is rejected if it runs past the one message after it" {
  expect "{check_length([:set(0xff)])}".ends_with("kept: rejects damage to length")
  expect check_length([:set(0xff), :set(0x00)]).broken.map(breach => "{breach}")
    == ["sample 0 with set 00 at byte 0 decoded to another value: 006869"]
}

test "a byte that has the value already is unaltered, and not ignored" {
  map = first_map(check_setting([], [:set(0x00), :set(0xff)], 0x00ff))
  expect map.verdict(1, :set(0x00)) == :unaltered and map.positions(:unaltered) == [1, 2]
  expect "{map}" == """
    at 0         5a 00 ff 59
      set 00      .  -  .  .
      set ff      X  .  -  .
    . 5 rejected   o 0 ignored   X 1 changed   - 2 unaltered
    """

  expect first_map(check_padding([:detects_damage], [:set(0x00)])).rows[0].verdicts
    == [:rejected, :rejected, :changed, :unaltered]
}

test "an unaltered byte breaks no promise" {
  report = check_setting([:rejects_damage_to("number"), :canonical], [:set(0x00)], 0x0012)
  expect report.broken == [] and report.untried == []
}

test "an unaltered byte isn't changed, even if its value is unlike itself" {
  report = check(
    [0x0012],
    encode_setting,
    decode_setting,
    [:detects_damage],
    same: (_, _) => false,
    damage: [:set(0x00)],
  )

  expect "{report}".ends_with("kept: detects damage")
}

test "a promise is untried if every byte that bears on it is unaltered" {
  promises: List<Promise<u16>> = [
    :rejects_damage_to("number"),
    :detects_damage_to("number"),
    :ignores_damage_to("number"),
  ]
  report = check_setting(promises + [:rejects_damage_to("sum")], [:set(0x00), :drop], 0)
  expect report.broken == [] and report.untried == promises

  zeros = check([0], encode_big, decode_big, [:detects_damage], damage: [:set(0x00)])
  expect "{zeros}".ends_with("untried: detects damage")
}

test "one byte that's altered tries a promise, in any sample and by any kind" {
  samples: List<u16> = each([0x0100], [0x0001], [0, 0x0100], [0x0001, 0])
  promises: List<Promise<u16>> = [:detects_damage, :rejects_damage_to("number")]
  layout: List<Field> =
    each([field("number", 0, 2)], [field("number", 0, 1), field("number", 1, 2)])
  by_sample = check(
    samples,
    encode_big,
    bytes => if bytes == [0, 0] { none } else { decode_big(bytes) },
    promises,
    damage: [:set(0x00)],
    layout: (_, _) => layout,
  )
  expect by_sample.broken == [] and by_sample.untried == []

  by_kind = check_setting([:rejects_damage_to("number")], [:set(0x00), :set(0xff)], each(0, 0xffff))
  expect by_kind.broken == [] and by_kind.untried == []
}

test "the summary counts unaltered bytes in a column of their own" {
  summary = check_setting([], [:set(0x00), :set(0xff), :drop], 0x00ff).summary
  expect summary.named["number"] == Tally { ..tally(2, [2, 0, 0], [2, 0, 0]), unaltered: 2 }
  expect "{summary}" == """
                   in place                       other
    field   bytes  rejected  ignored  changed  rejected  ignored  changed  unaltered
    tag         1         1        0        1         1        0        0          0
    number      2         2        0        0         2        0        0          2
    sum         1         2        0        0         1        0        0          0
    """
}

test "that column is there for unnamed bytes too, and only if it has something to count" {
  expect "{check_padding([:detects_damage], [:set(0x00)]).summary}" == """
                      in place                       other
    field      bytes  rejected  ignored  changed  rejected  ignored  changed  unaltered
    (unnamed)      4         2        0        1         0        0        0          1
    """

  expect not "{check_padding([:detects_damage], [:set(0x03)]).summary}".contains("unaltered")
}

// How often the decoder of a 32-bit number is given the bytes of the one sample, which is 0.
fn count_intact_reads(damage: [Damage]) -> Int {
  var count = 0
  _ = check(
    [u32(0)],
    number => copy number.be_bytes()[..],
    bytes => {
      if bytes == [0, 0, 0, 0] { count += 1 }
      if bytes.size == 4 { bytes.be32(0) } else { none }
    },
    [:canonical],
    damage: damage,
  )

  count
}

test "the search for a second encoding doesn't ask about unaltered bytes" {
  expect count_intact_reads([]) == 2
  expect count_intact_reads([:set(0x00)]) == 2
}
