// What's learned about a sample whatever the format promises.

import ./byte_map { ByteMap }
import ./damage { Damage }
import ./format { Framing, Message, Setup }
import ./layout { Field, Layout }
import ./rules
import ./tries

// A sample that the encoder accepted.
pub data Encoded<T> {
  value: read T,
  bytes: List<u8>,
  // What the decoder made of those bytes, or none if it rejected them.
  decoded: Message<T>?,
  framing: Framing,
  // Whether it's in a stream whose decoder finds its end, both alone and followed by itself. Only
  // then can damage be blamed for the decoder losing its place.
  is_delimited: Bool,
  map: ByteMap,
  layout: Layout,
  // What the map and the layout were made from.
  kinds: ProofOnly<List<Damage>>,
  listed: ProofOnly<List<Field>>,
}

// A setup, with a record for each of its samples, which is none if the encoder refused it.
pub data Examined<T> { setup: Setup<T>, encoded: List<Encoded<T>?> }

pub fn examine_each<T: Owned>(
  setup: Setup<T>,
  encode: fn(T) -> List<u8>?,
  decode: fn([u8]) -> Message<T>?,
  same: fn(T, T) -> Bool,
  fields_of: fn(T, [u8]) -> List<Field>,
) -> Examined<T> {
  claim identical(result.setup, setup) and result.is_true(encode, decode, same)
  claim every index, value in setup.samples {
    result.listed_at(index) == rules.listed_for(value, encode, fields_of)
  }

  var encoded = List<Encoded<T>?>()
  for value in setup.samples {
    encoded.push(examine(value, setup, encode, decode, same, fields_of))
  }

  Examined { setup, encoded }
}

fn examine<T: Owned>(
  value: T,
  setup: Setup<T>,
  encode: fn(T) -> List<u8>?,
  decode: fn([u8]) -> Message<T>?,
  same: fn(T, T) -> Bool,
  fields_of: fn(T, [u8]) -> List<Field>,
) -> Encoded<T>? {
  claim is_examined(result, value, setup, encode, decode, same)
  claim if result is some(sample) { sample.listed == fields_of(value, sample.bytes) }

  bytes = try encode(value)
  decoded = decode(bytes)
  is_delimited = setup.framing == :stream and finds_the_end(bytes, decoded, decode, same)
  map = byte_map.survey(bytes, setup.kinds, damaged => {
    intact = meaning(value, decoded)
    if is_delimited {
      tries.verdict_on_both(damaged, bytes, intact, decode, same)
    } else {
      tries.verdict_on_one(damaged, intact, decode, same)
    }
  })

  listed = fields_of(value, bytes)
  Encoded {
    value,
    bytes,
    decoded,
    framing: setup.framing,
    is_delimited,
    map,
    kinds: proof_only(setup.kinds),
    listed: proof_only(listed),
    layout: Layout(listed, bytes.size),
  }
}

// Whether the bytes are read in full and with one value, both alone and followed by themselves.
fn finds_the_end<T: Owned>(
  bytes: [u8],
  decoded: Message<T>?,
  decode: fn([u8]) -> Message<T>?,
  same: fn(T, T) -> Bool,
) -> Bool {
  claim if identical(decoded, rules.answer(bytes, decode)) {
    result == rules.is_delimited(bytes, :stream, decode, same)
  }

  alone = decoded else return false
  if alone.size != bytes.size { return false }
  followed = decode(concat([bytes, bytes])) else return false
  followed.size == bytes.size and same(followed.value, alone.value)
}

pub spec fn Examined.is_true<T: Owned>(
  self,
  encode: fn(T) -> List<u8>?,
  decode: fn([u8]) -> Message<T>?,
  same: fn(T, T) -> Bool,
) -> Bool {
  @encoded.size == @setup.samples.size and every index, entry in @encoded {
    is_examined(entry, @setup.samples[index], @setup, encode, decode, same)
  }
}

pub spec fn Examined.listed_at<T: Owned>(self, index: Int) -> List<Field> {
  if @encoded.get(index) is some(some(sample)) { sample.listed } else { [] }
}

// Whether all that's recorded about a value is true.
spec fn is_examined<T: Owned>(
  entry: Encoded<T>?,
  value: T,
  setup: Setup<T>,
  encode: fn(T) -> List<u8>?,
  decode: fn([u8]) -> Message<T>?,
  same: fn(T, T) -> Bool,
) -> Bool {
  sample = entry else return encode(value) is none
  identical(sample.value, value)
    and encode(value) == sample.bytes
    and sample.framing == setup.framing
    and sample.kinds == setup.kinds
    and sample.is_true(decode, same)
}

// Whether the rest of the record follows from its value, bytes, framing, kinds and listed fields.
pub spec fn Encoded.is_true<T: Owned>(
  self,
  decode: fn([u8]) -> Message<T>?,
  same: fn(T, T) -> Bool,
) -> Bool {
  identical(@decoded, rules.answer(@bytes, decode))
    and @is_delimited == rules.is_delimited(@bytes, @framing, decode, same)
    and rules.is_true_map(@map, @value, @bytes, @framing, @kinds, decode, same)
    and @layout.is_of(@listed, @bytes.size)
}

pub spec fn Encoded.intact_value<T: Owned>(self) -> T {
  if @decoded is some(message) { message.value } else { @value }
}

// Whether a value is the one that the intact bytes stand for.
pub fn Encoded.means<T: Owned>(self, value: T, same: fn(T, T) -> Bool) -> Bool {
  same(value, meaning(@value, @decoded))
}

// The intact bytes stand for what they decode to, and not for the sample, so that a lossy format is
// only blamed for its loss if it promises round trips.
pub fn meaning<T: Owned>(sample: T, decoded: Message<T>?) -> read T {
  if decoded is some(intact) { intact.value } else { sample }
}
