// Looks for evidence that one sample breaks one promise.

import ./promises { Fault }

// A sample that the encoder accepted.
pub data Encoded<T> {
  value: read T,
  bytes: List<u8>,
  // What the decoder made of those bytes, or none if it rejected them.
  decoded: T?,
}

pub data Evidence { fault: Fault, input: List<u8> }

pub fn against_round_trip<T: Owned>(sample: Encoded<T>, same: fn(T, T) -> Bool) -> Evidence? {
  value = sample.decoded else return Evidence { fault: :rejected, input: sample.bytes }
  if same(value, sample.value) { return none }
  Evidence { fault: :wrong_value, input: sample.bytes }
}
