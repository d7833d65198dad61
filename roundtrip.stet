// A conformance suite for an encoder and a decoder. Declare what the format promises, give it some
// samples, and it reports the promises that were broken.

pub module

import ./src/breaches
import ./src/byte_map
import ./src/damage as alterations
import ./src/format { Message, Setup }
import ./src/layout as naming
import ./src/promises as vocabulary
import ./src/report
import ./src/suite
import ./src/summary

pub type Promise<T> = vocabulary.Promise<T>
pub type Trial = vocabulary.Trial
pub type Fault = vocabulary.Fault
pub type Breach<T> = breaches.Breach<T>
pub type Report<T> = report.Report<T>
pub type Damage = alterations.Damage
pub type Mask = alterations.Mask
pub type ByteMap = byte_map.ByteMap
pub type Row = byte_map.Row
pub type Verdict = byte_map.Verdict
pub type Field = naming.Field
pub type Summary = summary.Summary
pub type Tally = summary.Tally
pub type Counts = summary.Counts

// The default for `damage`.
pub const usual_damage: List<Damage> = [
  :flip(0x01),
  :flip(0x02),
  :flip(0x04),
  :flip(0x08),
  :flip(0x10),
  :flip(0x20),
  :flip(0x40),
  :flip(0x80),
  :flip(0xff),
  :increment,
  :decrement,
  :drop,
  :repeat,
  :insert(0),
]

// Checks a format whose decoder is given exactly one message. The decoder rejects its input by
// failing or by returning none. Pass `same` if `==` isn't the way to compare the values. `layout`
// is given a sample and its intact bytes, and lists their fields in any order.
pub fn check<T: Owned, E>(
  samples: [T],
  encode: fn(T) -> List<u8> fails E,
  decode: fn([u8]) -> T? fails E,
  promises: [Promise<T>],
  same: fn(T, T) -> Bool = equal,
  damage: [Damage] = usual_damage,
  layout: fn(T, [u8]) -> List<Field> = no_layout,
) -> Report<T> {
  suite.run(
    promises,
    Setup { samples, framing: :whole, kinds: damage },
    value => encode(value) catch _ { none },
    bytes => Message { value: try ask(decode, bytes), size: bytes.size },
    same,
    layout,
  )
}

// Like `check`, for a decoder that reads one message from the front of its input, and returns the
// value and the number of bytes that it took.
pub fn check_stream<T: Owned, E>(
  samples: [T],
  encode: fn(T) -> List<u8> fails E,
  decode: fn([u8]) -> (T, Int)? fails E,
  promises: [Promise<T>],
  same: fn(T, T) -> Bool = equal,
  damage: [Damage] = usual_damage,
  layout: fn(T, [u8]) -> List<Field> = no_layout,
) -> Report<T> {
  suite.run(
    promises,
    Setup { samples, framing: :stream, kinds: damage },
    value => encode(value) catch _ { none },
    bytes => {
      (value, size) = try ask(decode, bytes)
      Message { value, size }
    },
    same,
    layout,
  )
}

// The only call of the user's decoder, which has to stay in a function that isn't `inline`. The
// compiler checks a closure wherever it's called, with all that's known there, and refuses the
// user's program if it would panic at any such place, even one that their check never reaches. Here
// nothing is known about the bytes.
fn ask<Answer: Owned, E>(decode: fn([u8]) -> Answer? fails E, bytes: [u8]) -> Answer? {
  decode(bytes) catch _ { none }
}

// The usual orders, as in `:sorts_by(roundtrip.ascending)`.
pub fn ascending<T: Ordered>(a: T, b: T) -> Bool { a < b }
pub fn descending<T: Ordered>(a: T, b: T) -> Bool { a > b }

// The default for `same`.
pub fn equal<T: Equal>(a: T, b: T) -> Bool { a == b }

// The default for `layout`, which leaves every byte unnamed.
pub fn no_layout<T>(_sample: T, _bytes: [u8]) -> List<Field> { [] }
