// A conformance suite for an encoder and a decoder. Declare what the format promises, give it some
// samples, and it reports the promises that were broken.

pub module

import ./src/faults { Message }
import ./src/promises as vocabulary
import ./src/report
import ./src/suite

pub type Trial = vocabulary.Trial

pub type Promise<T> = vocabulary.Promise<T>
pub type Fault = vocabulary.Fault
pub type Breach<T> = vocabulary.Breach<T>
pub type Report<T> = report.Report<T>

// Checks a format whose decoder is given exactly one message. The decoder rejects its input by
// failing or by returning none. Pass `same` if `==` isn't the way to compare the values.
pub fn check<T: Owned, E>(
  samples: [T],
  encode: fn(T) -> List<u8> fails E,
  decode: fn([u8]) -> T? fails E,
  promises: [Promise<T>],
  same: fn(T, T) -> Bool = equal,
) -> Report<T> {
  suite.run(
    samples,
    value => encode(value) catch _ { none },
    bytes => Message { value: try (decode(bytes) catch _ { none }), size: bytes.size },
    :whole,
    promises,
    same,
  )
}

// Like `check`, for a decoder that reads one message from the front of its input, and returns the
// value and the number of bytes that it took.
pub fn check_stream<T: Owned, E>(
  samples: [T],
  encode: fn(T) -> List<u8> fails E,
  decode: fn([u8]) -> (T, Int)? fails E,
  promises: [Promise<T>],
  same: fn(T, T) -> Bool = equal,
) -> Report<T> {
  suite.run(
    samples,
    value => encode(value) catch _ { none },
    bytes => {
      (value, size) = try (decode(bytes) catch _ { none })
      Message { value, size }
    },
    :stream,
    promises,
    same,
  )
}

// The default for `same`.
pub fn equal<T: Equal>(a: T, b: T) -> Bool { a == b }
