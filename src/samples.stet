// What's learned about a sample whatever the format promises.

import ./byte_map { ByteMap, Verdict }
import ./damage { Damage }
import ./layout { Field, Layout }
import ./rules

// A value that a decoder returned, and how many bytes it says that it took.
pub data Message<T> { value: T, size: Int }

// Whether a decoder is given exactly one message, or reads one from the front of a stream.
pub type Framing = whole | stream

// A sample that the encoder accepted.
pub data Encoded<T> {
  value: read T,
  bytes: List<u8>,
  // What the decoder made of those bytes, or none if it rejected them.
  decoded: Message<T>?,
  // Whether it's in a stream whose decoder finds its end, both alone and followed by itself. Only
  // then can damage be blamed for the decoder losing its place.
  is_delimited: Bool,
  map: ByteMap,
  layout: Layout,
}

// Returns none if the encoder refuses the value.
pub fn examine<T: Owned>(
  value: T,
  encode: fn(T) -> List<u8>?,
  decode: fn([u8]) -> Message<T>?,
  framing: Framing,
  same: fn(T, T) -> Bool,
  kinds: [Damage],
  fields_of: fn(T, [u8]) -> List<Field>,
) -> Encoded<T>? {
  claim is_examined(result, value, encode, decode, framing, same, kinds, fields_of)

  bytes = try encode(value)
  decoded = decode(bytes)
  is_delimited = framing == :stream and finds_the_end(bytes, decoded, decode, same)
  map = byte_map.survey(bytes, kinds, is_delimited, (input, damaged) => {
    intact = meaning(value, decoded)
    if is_delimited {
      return judge_in_stream(input, damaged, bytes, intact, decode, same)
    }

    message = decode(input) else return :rejected
    if same(message.value, intact) { :ignored } else { :changed }
  })

  Encoded {
    value,
    bytes,
    decoded,
    is_delimited,
    map,
    layout: Layout(fields_of(value, bytes), bytes.size),
  }
}

// Whether the bytes are read in full and with one value, both alone and followed by themselves.
fn finds_the_end<T: Owned>(
  bytes: [u8],
  decoded: Message<T>?,
  decode: fn([u8]) -> Message<T>?,
  same: fn(T, T) -> Bool,
) -> Bool {
  claim if identical(decoded, rules.answer(bytes, decode)) {
    result == rules.is_delimited(bytes, decode, :stream, same)
  }

  alone = decoded else return false
  if alone.size != bytes.size { return false }
  followed = decode(concat([bytes, bytes])) else return false
  followed.size == bytes.size and same(followed.value, alone.value)
}

// Judges one try. The input begins with the `damaged` message, which was made from `bytes`.
pub fn judge_in_stream<T: Owned>(
  input: [u8],
  damaged: [u8],
  bytes: [u8],
  intact: T,
  decode: fn([u8]) -> Message<T>?,
  same: fn(T, T) -> Bool,
) -> Verdict {
  claim result == rules.verdict_on_try(input, damaged, bytes, intact, decode, same)

  message = decode(input) else return :rejected
  taken = input.slice(0, message.size) else return :changed
  if not same(message.value, intact) { return :changed }
  if taken == damaged { return :ignored }
  if taken != bytes { return :changed }

  // No decoder could object to the intact message, as when its last byte is repeated. But any
  // message after it now has a byte too many or too few in front, so that one is read too.
  if input.size <= damaged.size { return :ignored }
  left = input[taken.size..]
  next = decode(left) else return :ignored
  if next.size == left.size and same(next.value, intact) { :ignored } else { :changed }
}

// Whether all that's recorded about a value is true.
pub spec fn is_examined<T: Owned>(
  entry: Encoded<T>?,
  value: T,
  encode: fn(T) -> List<u8>?,
  decode: fn([u8]) -> Message<T>?,
  framing: Framing,
  same: fn(T, T) -> Bool,
  kinds: [Damage],
  fields_of: fn(T, [u8]) -> List<Field>,
) -> Bool {
  sample = entry else return encode(value) is none
  identical(sample.value, value)
    and encode(value) == sample.bytes
    and identical(sample.decoded, rules.answer(sample.bytes, decode))
    and sample.is_delimited == rules.is_delimited(sample.bytes, decode, framing, same)
    and rules.is_true_map(sample.map, value, sample.bytes, kinds, decode, framing, same)
    and sample.layout.is_of(fields_of(value, sample.bytes), sample.bytes.size)
}

pub spec fn Encoded.intact_value<T: Owned>(self) -> T {
  if @decoded is some(message) { message.value } else { @value }
}

// Whether a value is the one that the intact bytes stand for.
pub fn Encoded.means<T: Owned>(self, value: T, same: fn(T, T) -> Bool) -> Bool {
  same(value, meaning(@value, @decoded))
}

// The intact bytes stand for what they decode to, and not for the sample, so that a lossy format is
// only blamed for its loss if it promises round trips.
pub fn meaning<T: Owned>(sample: T, decoded: Message<T>?) -> read T {
  if decoded is some(intact) { intact.value } else { sample }
}
