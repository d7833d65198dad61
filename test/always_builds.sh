#!/bin/sh
# Whatever bytes a decoder can't take, a program that checks it is accepted. This tries each way to
# be careless, with each way to write the decoder, the encoder and the call. `stet check` refuses
# the same guards as a build, and is quicker.
set -eu

. test/support/new_project.sh

tried=0
refused=0

# accepts CALL ENCODER DECODER [DECLARATION]: the call is `check` or `check_stream`. Both the
# encoder and `same` can panic too, on a value that the decoder might return.
accepts() {
  cat > main.stet <<END
import formats/roundtrip

pub fn encode(number: Int) -> List<u8> { [0x5a, u8(number)] }

${4-}

fn main() {
  report = roundtrip.$1([9], $2, $3, [:round_trips], (a, b) => b / a == 1)
  Console.print("{report}")
}
END
  tried=$((tried + 1))
  stet check main.stet > checked 2>&1 && return
  refused=$((refused + 1))
  cat main.stet checked
}

# accepts_each_form CALL ENCODER TYPE TAKEN: the decoder returns TYPE, and TAKEN follows its value.
accepts_each_form() {
  # These panic on bytes that are too short, too long, even or odd. The last two never do, but
  # return 0 for no bytes, or a number that isn't a byte.
  for value in 'Int(bytes[0])' 'Int(bytes[bytes.size - 1])' 'bytes[3..].size' '[9][bytes.size]' \
      '9 / (bytes.size % 2)' '9 / (1 - bytes.size % 2)' 'bytes.size' '256 + bytes.size'; do
    accepts "$1" "$2" "bytes => ($value$4)"
    accepts "$1" "$2" decode "fn decode(bytes: [u8]) -> $3 { ($value$4) }"
  done

  for need in 'bytes.size > 0' 'bytes.size == 2' 'bytes.size != 2'; do
    declaration="fn decode(bytes: [u8]) -> $3 {
  require $need

  (9$4)
}"
    accepts "$1" "$2" decode "$declaration"
    accepts "$1" "$2" 'bytes => decode(bytes)' "$declaration"
    accepts "$1" "$2" decode "inline $declaration"
  done
}

for encoder in encode 'number => [0x5a, u8(number)]' '_ => []'; do
  accepts_each_form check "$encoder" Int ''
  for taken in 2 'bytes.size' 'bytes.size - 1'; do
    accepts_each_form check_stream "$encoder" '(Int, Int)' ", $taken"
  done
done

echo "$refused of $tried programs were refused"
[ "$refused" -eq 0 ]
