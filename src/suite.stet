// Runs each declared promise's check on each sample.

import ./byte_map { ByteMap }
import ./damage { Damage }
import ./faults { Encoded, Evidence, Framing, Message }
import ./promises { Breach, Promise }
import ./report { Report }

// `encode` and `decode` return none for what they refuse.
pub fn run<T: Owned>(
  samples: [T],
  encode: fn(T) -> List<u8>?,
  decode: fn([u8]) -> Message<T>?,
  framing: Framing,
  promises: [Promise<T>],
  same: fn(T, T) -> Bool,
  kinds: [Damage],
) -> Report<T> {
  var encoded = List<Encoded<T>?>()
  for value in samples { encoded.push(encode_sample(value, encode, decode)) }

  var maps = List<ByteMap?>()
  for sample in encoded {
    maps.push(sample.map(found => map_damage(found, kinds, decode, same)))
  }

  declared = without_repeats(promises)
  var broken = List<Breach<T>>()
  for promise in declared {
    for index in 0..encoded.size {
      if find_evidence(promise, index, encoded, framing, decode, same)
          is some(Evidence { fault, input }) {
        broken.push(Breach { promise, sample: index, fault, input })
      }
    }
  }

  Report { promises: declared, broken, maps }
}

fn encode_sample<T: Owned>(
  value: T,
  encode: fn(T) -> List<u8>?,
  decode: fn([u8]) -> Message<T>?,
) -> Encoded<T>? {
  bytes = try encode(value)
  decoded = decode(bytes)
  Encoded { value, bytes, decoded }
}

fn map_damage<T: Owned>(
  sample: Encoded<T>,
  kinds: [Damage],
  decode: fn([u8]) -> Message<T>?,
  same: fn(T, T) -> Bool,
) -> ByteMap {
  byte_map.survey(sample.bytes, kinds, damaged => {
    message = decode(damaged) else return :rejected
    if sample.means(message.value, same) { :ignored } else { :changed }
  })
}

fn find_evidence<T: Owned>(
  promise: Promise<T>,
  index: Size,
  samples: [Encoded<T>?],
  framing: Framing,
  decode: fn([u8]) -> Message<T>?,
  same: fn(T, T) -> Bool,
) -> Evidence? {
  // Skipping a refused sample would let an encoder that refuses everything keep every promise.
  sample = samples[index] else return Evidence { fault: :not_encoded, input: [] }

  match promise {
    :round_trips => faults.against_round_trip(sample, same)
    :marks_its_end => faults.against_marked_end(sample, samples, framing, decode, same)
  }
}

fn without_repeats<Item: Equal + Copy + Owned>(items: [Item]) -> List<Item> {
  var distinct = List<Item>()
  for item in items { distinct.push_unique(item) }
  distinct
}
