import roundtrip { Damage, Verdict, check, check_stream, usual_damage }
import ./formats {
  Refused, decode_big, decode_raw, decode_with_reserved, encode_big, encode_raw, encode_varint,
  encode_with_reserved, first_map, payloads, read_varint,
}

test "the map tells padding from data and from bytes that are checked" {
  map = first_map(check([5], encode_with_reserved, decode_with_reserved, []))
  expect map.bytes == [0, 5, 0x7e]
  expect map.verdict(0, :flip(0x10)) == :ignored
  expect map.verdict(1, :flip(0x10)) == :changed
  expect map.verdict(2, :flip(0x10)) == :rejected
  expect map.positions(:ignored) == [0] and map.positions(:changed) == [1]
  expect map.positions(:rejected) == [0, 1, 2]
  expect map.count(:ignored) == 11 and map.count(:changed) == 11 and map.count(:rejected) == 20
}

test "what the map shows breaks no promise by itself" {
  expect check([5], encode_with_reserved, decode_with_reserved, [
    :round_trips,
    :marks_its_end,
  ]).broken == []
}

test "there's no verdict for what wasn't tried" {
  map = first_map(check([5], encode_with_reserved, decode_with_reserved, [], damage: [:drop]))
  expect map.verdict(-1, :drop) is none and map.verdict(3, :drop) is none
  expect map.verdict(0, :repeat) is none
}

test "each position has one verdict for each kind" (payload: List<u8>, kinds: List<Damage>) {
  map = first_map(check([payload], encode_raw, decode_raw, [], damage: kinds + kinds))
  expect map.rows.map(row => row.damage) == Set.of(kinds).keys()

  // Raw bytes hide nothing, so any other verdict would be damage that did nothing.
  for row in map.rows {
    expect row.verdicts
      == payload.map(byte => if row.damage == :set(byte) { Verdict.unaltered } else { :changed })
  }
}

test "an empty encoding has an empty map" {
  map = first_map(check(payloads([""]), encode_raw, decode_raw, []))
  expect map.rows.size == usual_damage.size and map.rows.all(row => row.verdicts.is_empty())
}

test "a refused sample has no map, and the others keep their positions" {
  report = check(
    [1, 2],
    number => if number == 1 { fail Refused {} } else { encode_big(number) },
    decode_big,
    [],
  )

  expect report.maps[0] is none and report.maps[1]?.bytes == [0, 2]
}

test "a lossy format's damage is judged against what its intact bytes decode to" {
  map = first_map(check([0x0107], encode_big, bytes => u16(try bytes.first()) << 8, []))
  expect map.verdict(0, :increment) == :changed and map.verdict(1, :increment) == :ignored
}

test "what's pushed past the end of a stream's message is read as the next one" {
  map = first_map(check_stream([300], encode_varint, read_varint, []))
  expect map.verdict(1, :repeat) == :changed
  expect map.verdict(0, :drop) == :changed

  // What's left is rejected alone, but the next message's bytes complete it.
  expect map.verdict(1, :drop) == :changed
}

test "the usual damage flips each bit alone, and then makes the other common slips" {
  single_bits = List.filled_by(8, bit => Damage.flip(u8(1 << bit)))
  expect usual_damage
    == single_bits + [:flip(0xff), :increment, :decrement, :drop, :repeat, :insert(0)]
}

test "both calls try the usual damage unless they're given other kinds" {
  whole = first_map(check([5], encode_with_reserved, decode_with_reserved, []))
  stream = first_map(check_stream([5], encode_varint, read_varint, []))
  expect whole.rows.map(row => row.damage) == usual_damage
  expect stream.rows.map(row => row.damage) == usual_damage
}

test "by default, any one bit that a decoder doesn't read shows in the map" {
  bit = u8(1 << each(0..8))
  map = first_map(check([u8(0)], value => [value], bytes => (try bytes.first()) & ~bit, []))
  expect map.verdict(0, :flip(bit)) == :ignored
}
