import roundtrip { check }
import sim
import tasks
import ./formats { encode_big }

// Panics on fewer than two bytes.
fn decode_carelessly(bytes: [u8]) -> u16 { (u16(bytes[0]) << 8) | u16(bytes[1]) }

test "a decoder's panic isn't taken for a rejection" {
  sim.allow_panics(1)
  expect tasks.isolated(
    () => check([1], encode_big, decode_carelessly, []).broken.size
  ) fails tasks.StopReport { reason: :panic, .. }
}

test "a caller who wants it to be one can isolate the decoder" {
  sim.allow_panics(2)
  report = check([1], encode_big, bytes => tasks.isolated(() => decode_carelessly(bytes)), [])
  expect report.maps[0]?.verdict(0, :drop) == :rejected
}

fn encode_digit(number: u8) -> List<u8> {
  require number < 10

  ['0' + number]
}

fn decode_digit(bytes: [u8]) -> u8? {
  if bytes is [digit] { digit -% '0' } else { none }
}

test "only the search for a second encoding gives the encoder a value that's no sample" {
  report = check([9], encode_digit, decode_digit, [:round_trips], damage: [:increment])
  expect "{report}".ends_with("kept: round trips")

  sim.allow_panics(1)
  expect tasks.isolated(
    () => check([9], encode_digit, decode_digit, [:canonical], damage: [:increment]).broken.size
  ) fails tasks.StopReport { reason: :panic, .. }
}
