// Looks for evidence that one sample breaks one promise.

import ./promises { Fault, Trial }

// A value that a decoder returned, and how many bytes it says that it took.
pub data Message<T> { value: T, size: Int }

// Whether a decoder is given exactly one message, or reads one from the front of a stream.
pub type Framing = whole | stream

// A sample that the encoder accepted.
pub data Encoded<T> {
  value: read T,
  bytes: List<u8>,
  // What the decoder made of those bytes, or none if it rejected them.
  decoded: Message<T>?,
}

// Whether a value is the one that the intact bytes stand for. That's what they decode to, and not
// the sample, so that a lossy format is only blamed for its loss if it promises round trips.
pub fn Encoded.means<T: Owned>(self, value: T, same: fn(T, T) -> Bool) -> Bool {
  if @decoded is some(intact) { same(value, intact.value) } else { same(value, @value) }
}

pub data Evidence { fault: Fault, input: List<u8> }

pub fn against_round_trip<T: Owned>(sample: Encoded<T>, same: fn(T, T) -> Bool) -> Evidence? {
  if sample.decoded is some(message) and not same(message.value, sample.value) {
    return Evidence { fault: :wrong_value(:intact), input: sample.bytes }
  }

  against_reading_in_full(sample)
}

fn against_reading_in_full<T: Owned>(sample: Encoded<T>) -> Evidence? {
  message = sample.decoded else return Evidence { fault: :rejected(:intact), input: sample.bytes }
  if message.size == sample.bytes.size { return none }
  Evidence { fault: :wrong_size(:intact, message.size), input: sample.bytes }
}

pub fn against_marked_end<T: Owned>(
  sample: Encoded<T>,
  others: [Encoded<T>?],
  framing: Framing,
  decode: fn([u8]) -> Message<T>?,
  same: fn(T, T) -> Bool,
) -> Evidence? {
  for size in 0..sample.bytes.size {
    prefix = sample.bytes[..size]
    if decode(prefix) is not none {
      return Evidence { fault: :accepted(:cut(size)), input: prefix }
    }
  }

  // A decoder that never finds the end mustn't pass for having rejected every prefix.
  if against_reading_in_full(sample) is some(evidence) { return evidence }

  for index in 0..others.size {
    next = others[index] else continue
    input = sample.bytes + next.bytes
    if fault_in_join(sample, :joined(index), decode(input), framing, same) is some(fault) {
      return Evidence { fault, input }
    }
  }

  none
}

// A stream's decoder has to stop where the first message ends. One that expects a single message
// may refuse the extra bytes or leave them. Neither may let them get into the value.
fn fault_in_join<T: Owned>(
  first: Encoded<T>,
  trial: Trial,
  decoded: Message<T>?,
  framing: Framing,
  same: fn(T, T) -> Bool,
) -> Fault? {
  message = decoded else return if framing == :stream { :rejected(trial) } else { none }
  if not first.means(message.value, same) { return :wrong_value(trial) }
  if framing == :stream and message.size != first.bytes.size {
    return :wrong_size(trial, message.size)
  }

  none
}
