#!/bin/sh
# Builds and runs programs whose decoders can't take every input, from a project that adds this
# package. A test can't stand in for them, since the compiler lets a test keep a guard that it
# would refuse in a program.
set -eu

. test/support/new_project.sh

status=0
fail() {
  echo "FAILED: $*"
  status=1
}

# build NAME: builds a program that prints the report of the `report` function on standard input.
build() {
  {
    printf 'import formats/roundtrip { Report }\n\n'
    cat
    printf '\nfn main() { Console.print("{report()}") }\n'
  } > "$1.stet"
  stet build "$1.stet" -o "$1" || { fail "$1 doesn't build"; return 1; }
}

# prints NAME LINE...: that program builds, runs to its end and prints just these lines.
prints() {
  name=$1
  shift
  build "$name" || return 0
  "./$name" > printed || fail "$name doesn't run to its end"
  printf '%s\n' "$@" | diff - printed || fail "$name prints another report"
}

# panics NAME CODE: that program builds, and stops with an index out of range at this code's line.
panics() {
  build "$1" || return 0
  line=$(grep -nF "$2" "$1.stet" | cut -d: -f1)
  if "./$1" 2> logged; then fail "$1 runs to its end"; fi
  grep -qxF "stopped: Index at $1.stet:$line" logged || fail "$1 logs: $(cat logged)"
}

prints tag \
  "checked 1 sample" \
  "kept: round trips" \
  "BROKEN: detects damage" \
  "  sample 0 with flip 01 at byte 1 decoded to another value: 5a08" <<'END'
fn encode(number: u8) -> List<u8> { [0x5a, number] }

fn report() -> Report<u8> {
  roundtrip.check(
    [u8(9)],
    encode,
    bytes => if bytes[0] == 0x5a and bytes.size == 2 { bytes[1] } else { none },
    [:round_trips, :detects_damage],
  )
}
END

prints last_byte "checked 1 sample" "kept: round trips" "kept: detects damage" <<'END'
fn encode(number: u8) -> List<u8> { [number, ~number] }

fn report() -> Report<u8> {
  roundtrip.check(
    [u8(9)],
    encode,
    bytes => if bytes[bytes.size - 1] == ~bytes[0] and bytes.size == 2 { bytes[0] } else { none },
    [:round_trips, :detects_damage],
  )
}
END

prints requirement "checked 1 sample" "kept: round trips" <<'END'
fn encode(number: u8) -> List<u8> { [number] }

fn decode(bytes: [u8]) -> u8 {
  require bytes.size > 0

  bytes[0]
}

fn report() -> Report<u8> {
  roundtrip.check([u8(9)], encode, bytes => decode(bytes), [:round_trips], damage: [:flip(0x01)])
}
END

# "Marks its end" tries the empty prefix.
panics real_panic "bytes[0]" <<'END'
fn encode(number: u8) -> List<u8> { [0x5a, number] }

fn report() -> Report<u8> {
  roundtrip.check(
    [u8(9)],
    encode,
    bytes => if bytes[0] == 0x5a and bytes.size == 2 { bytes[1] } else { none },
    [:marks_its_end],
  )
}
END

prints stream_takes_all \
  "checked 1 sample" \
  "kept: round trips" \
  "BROKEN: detects damage" \
  "  sample 0 with repeat at byte 0 decoded to another value: 5a5a09" <<'END'
fn encode(number: u8) -> List<u8> { [0x5a, number] }

fn report() -> Report<u8> {
  roundtrip.check_stream(
    [u8(9)],
    encode,
    bytes => if bytes[0] == 0x5a and bytes.size >= 2 { (bytes[1], bytes.size) } else { none },
    [:round_trips, :detects_damage],
  )
}
END

prints next_read \
  "checked 1 sample" \
  "BROKEN: detects damage" \
  "  sample 0 with repeat at byte 0 and a message after it caused the next message to be misread: 0707070707" <<'END'
fn encode(number: u8) -> List<u8> { [number, number] }

fn report() -> Report<u8> {
  roundtrip.check_stream(
    [u8(7)],
    encode,
    bytes => if bytes[0] == bytes[1] { (bytes[0], 2) } else { none },
    [:detects_damage],
    damage: [:repeat],
  )
}
END

# With the encoder inline too, the compiler could see that the intact bytes are too short.
panics short_encoding "bytes[2]" <<'END'
fn report() -> Report<u8> {
  roundtrip.check(
    [u8(9)],
    number => [0x5a, number],
    bytes => bytes[2],
    [:round_trips],
  )
}
END

# This decoder takes anything, but `same` would panic on what it makes of no bytes.
prints careless_same "checked 1 sample" "kept: round trips" <<'END'
fn encode(pair: List<u8>) -> List<u8> { pair }

fn report() -> Report<List<u8>> {
  samples: List<List<u8>> = [[1, 2]]
  roundtrip.check(samples, encode, bytes => copy bytes, [:round_trips], (a, b) => a[0] == b[0])
}
END

exit $status
