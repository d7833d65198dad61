// What a format can promise, and the ways in which it can break a promise.

// T is the type of the values that the format encodes.
pub type Promise<T> =
  // Decoding a sample's bytes gives the sample back.
  | round_trips

pub type Fault =
  // The encoder refused the sample, so no promise could be checked for it.
  | not_encoded
  | rejected
  | wrong_value

// The first evidence that was found of one sample breaking one promise.
pub data Breach<T> {
  promise: Promise<T>,
  // The sample's position in the list that was checked.
  sample: Size,
  fault: Fault,
  // The bytes that show the fault, to give to the decoder again.
  input: List<u8>,
}
