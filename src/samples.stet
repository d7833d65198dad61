// What's learned about a sample whatever the format promises.

import ./byte_map { ByteMap }
import ./damage { Damage }
import ./rules

// A value that a decoder returned, and how many bytes it says that it took.
pub data Message<T> { value: T, size: Int }

// Whether a decoder is given exactly one message, or reads one from the front of a stream.
pub type Framing = whole | stream

// A sample that the encoder accepted.
pub data Encoded<T> {
  value: read T,
  bytes: List<u8>,
  // What the decoder made of those bytes, or none if it rejected them.
  decoded: Message<T>?,
  map: ByteMap,
}

// Returns none if the encoder refuses the value.
pub fn examine<T: Owned>(
  value: T,
  encode: fn(T) -> List<u8>?,
  decode: fn([u8]) -> Message<T>?,
  same: fn(T, T) -> Bool,
  kinds: [Damage],
) -> Encoded<T>? {
  claim is_examined(result, value, encode, decode, same, kinds)

  bytes = try encode(value)
  decoded = decode(bytes)
  map = byte_map.survey(bytes, kinds, damaged => {
    message = decode(damaged) else return :rejected
    if same(message.value, meaning(value, decoded)) { :ignored } else { :changed }
  })

  Encoded { value, bytes, decoded, map }
}

// Whether all that's recorded about a value is true.
pub spec fn is_examined<T: Owned>(
  entry: Encoded<T>?,
  value: T,
  encode: fn(T) -> List<u8>?,
  decode: fn([u8]) -> Message<T>?,
  same: fn(T, T) -> Bool,
  kinds: [Damage],
) -> Bool {
  sample = entry else return encode(value) is none
  identical(sample.value, value)
    and encode(value) == sample.bytes
    and identical(sample.decoded, rules.answer(sample.bytes, decode))
    and rules.is_true_map(sample.map, value, sample.bytes, kinds, decode, same)
}

pub spec fn Encoded.intact_value<T: Owned>(self) -> T {
  if @decoded is some(message) { message.value } else { @value }
}

// Whether a value is the one that the intact bytes stand for.
pub fn Encoded.means<T: Owned>(self, value: T, same: fn(T, T) -> Bool) -> Bool {
  same(value, meaning(@value, @decoded))
}

// The intact bytes stand for what they decode to, and not for the sample, so that a lossy format is
// only blamed for its loss if it promises round trips.
fn meaning<T: Owned>(sample: T, decoded: Message<T>?) -> read T {
  if decoded is some(intact) { intact.value } else { sample }
}
