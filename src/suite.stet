// Runs each declared promise's check on each sample.

import ./damage { Damage }
import ./faults { Evidence }
import ./promises { Breach, Promise }
import ./report { Report }
import ./samples { Encoded, Framing, Message }

// `encode` and `decode` return none for what they refuse.
pub fn run<T: Owned>(
  values: [T],
  encode: fn(T) -> List<u8>?,
  decode: fn([u8]) -> Message<T>?,
  framing: Framing,
  promises: [Promise<T>],
  same: fn(T, T) -> Bool,
  kinds: [Damage],
) -> Report<T> {
  var encoded = List<Encoded<T>?>()
  for value in values {
    encoded.push(samples.examine(value, encode, decode, same, kinds))
  }

  declared = without_repeats(promises)
  var broken = List<Breach<T>>()
  for promise in declared {
    for index in 0..encoded.size {
      evidence = find_evidence(promise, index, encoded, framing, encode, decode, same) else continue
      broken.push(Breach { promise, sample: index, fault: evidence.fault, input: evidence.input })
    }
  }

  Report { promises: declared, broken, maps: encoded.map(sample => sample?.map) }
}

fn find_evidence<T: Owned>(
  promise: Promise<T>,
  index: Size,
  encoded: [Encoded<T>?],
  framing: Framing,
  encode: fn(T) -> List<u8>?,
  decode: fn([u8]) -> Message<T>?,
  same: fn(T, T) -> Bool,
) -> Evidence? {
  // Skipping a refused sample would let an encoder that refuses everything keep every promise.
  sample = encoded[index] else return Evidence { fault: :not_encoded, input: [] }

  match promise {
    :round_trips => faults.against_round_trip(sample, same)
    :marks_its_end => faults.against_marked_end(sample, encoded, framing, decode, same)
    :canonical => faults.against_canonical_form(sample, encoded, encode, decode, same)
    :sorts_by(is_before) => faults.against_sort_order(sample, encoded, is_before)
    :detects_damage => faults.against_detecting_damage(sample.map)
  }
}

fn without_repeats<Item: Equal + Copy + Owned>(items: [Item]) -> List<Item> {
  var distinct = List<Item>()
  for item in items { distinct.push_unique(item) }
  distinct
}
