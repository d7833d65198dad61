import roundtrip { check }
import ./formats {
  decode_big, decode_with_parity, decode_with_reserved, encode_big, encode_with_parity,
  encode_with_reserved, faults,
}

test "a parity byte detects damage to any one byte" (samples: List<u16>) {
  expect check(samples, encode_with_parity, decode_with_parity, [:detects_damage]).broken == []
}

test "the first silent change is the evidence, and ignored damage isn't any" {
  report = check([4], encode_with_reserved, decode_with_reserved, [:detects_damage])
  expect faults(report) == [(0, :wrong_value(:damaged(1, :flip(0x01))))]
  expect report.broken[0].input == [0, 5, 0x7e]
}

test "only the damage that was asked for counts" {
  report = check([4], encode_big, decode_big, [:detects_damage], damage: [:drop, :repeat])
  expect report.broken == []
}
