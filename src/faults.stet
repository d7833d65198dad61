// Looks for evidence that one sample breaks one promise.

import ./promises { Fault }

// A sample that the encoder accepted.
pub data Encoded<T> {
  value: read T,
  bytes: List<u8>,
  // What the decoder made of those bytes, or none if it rejected them.
  decoded: T?,
}

// Whether a value is the one that the intact bytes stand for. That's what they decode to, and not
// the sample, so that a lossy format is only blamed for its loss if it promises round trips.
pub fn Encoded.means<T: Owned>(self, value: T, same: fn(T, T) -> Bool) -> Bool {
  if @decoded is some(intact) { same(value, intact) } else { same(value, @value) }
}

pub data Evidence { fault: Fault, input: List<u8> }

pub fn against_round_trip<T: Owned>(sample: Encoded<T>, same: fn(T, T) -> Bool) -> Evidence? {
  value = sample.decoded else return Evidence { fault: :rejected(:intact), input: sample.bytes }
  if same(value, sample.value) { return none }
  Evidence { fault: :wrong_value(:intact), input: sample.bytes }
}

pub fn against_marked_end<T: Owned>(
  sample: Encoded<T>,
  others: [Encoded<T>?],
  decode: fn([u8]) -> T?,
  same: fn(T, T) -> Bool,
) -> Evidence? {
  for size in 0..sample.bytes.size {
    prefix = sample.bytes[..size]
    if decode(prefix) is not none {
      return Evidence { fault: :accepted(:cut(size)), input: prefix }
    }
  }

  // A decoder that never finds the end mustn't pass for having rejected every prefix.
  if sample.decoded is none {
    return Evidence { fault: :rejected(:intact), input: sample.bytes }
  }

  for index in 0..others.size {
    next = others[index] else continue
    input = sample.bytes + next.bytes

    // The decoder may refuse the extra bytes or leave them, but they can't get into the value.
    if decode(input) is some(value) and not sample.means(value, same) {
      return Evidence { fault: :wrong_value(:joined(index)), input }
    }
  }

  none
}
