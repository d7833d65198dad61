import roundtrip { check }
import sim
import tasks
import ./formats { encode_big }

// Panics on fewer than two bytes.
fn decode_carelessly(bytes: [u8]) -> u16 { (u16(bytes[0]) << 8) | u16(bytes[1]) }

test "a decoder's panic isn't taken for a rejection" {
  sim.allow_panics(1)
  expect tasks.isolated(
    () => check([1], encode_big, decode_carelessly, []).broken.size
  ) fails tasks.StopReport { reason: :panic, .. }
}

test "a caller who wants it to be one can isolate the decoder" {
  sim.allow_panics(2)
  report = check([1], encode_big, bytes => tasks.isolated(() => decode_carelessly(bytes)), [])
  expect report.maps[0]?.verdict(0, :drop) == :rejected
}
