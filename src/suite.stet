// Runs each declared promise's check on each sample.

import ./damage { Damage }
import ./faults { Evidence, accepts_a_prefix }
import ./promises { Breach, Promise, order_at }
import ./report { Report }
import ./rules
import ./samples { Encoded, Framing, Message }

// `encode` and `decode` return none for what they refuse.
pub fn run<T: Owned>(
  values: [T],
  encode: fn(T) -> List<u8>?,
  decode: fn([u8]) -> Message<T>?,
  framing: Framing,
  promises: [Promise<T>],
  same: fn(T, T) -> Bool,
  kinds: [Damage],
) -> Report<T> {
  claim every breach in result.broken {
    any promise in promises { identical(promise, breach.promise) }
  }

  claim if promises.has(:marks_its_end) {
    every index, value in values {
      if encode(value) is some(bytes) and accepts_a_prefix(bytes, decode) {
        blames_its_end(result.broken, index)
      }
    }
  }

  claim result.maps.size == values.size
  claim every index, value in values {
    match encode(value) {
      some(bytes) => result.maps[index] is some(map)
        and rules.is_true_map(map, value, bytes, kinds, decode, same)
      none => result.maps[index] is none
    }
  }

  var encoded = List<Encoded<T>?>()
  for value in values {
    encoded.push(samples.examine(value, encode, decode, same, kinds))
  }

  declared = without_repeats(promises, values)
  var broken = List<Breach<T>>()
  for at, promise in declared {
    invariant if declared[..at].has(:marks_its_end) { blames_cuts(broken, encoded, decode) }

    order = order_at(declared, at)
    for index in 0..encoded.size {
      invariant if declared[..at].has(:marks_its_end) { blames_cuts(broken, encoded, decode) }
      invariant if promise is :marks_its_end { blames_cuts(broken, encoded[..index], decode) }

      evidence = find_evidence(promise, index, encoded, framing, encode, decode, same) else continue
      broken.push(Breach {
        promise,
        order,
        sample: index,
        fault: evidence.fault,
        input: evidence.input,
      })
    }
  }

  Report { promises: declared, broken, maps: encoded.map(sample => sample?.map) }
}

fn find_evidence<T: Owned>(
  promise: Promise<T>,
  index: Size,
  encoded: [Encoded<T>?],
  framing: Framing,
  encode: fn(T) -> List<u8>?,
  decode: fn([u8]) -> Message<T>?,
  same: fn(T, T) -> Bool,
) -> Evidence? {
  claim if promise is :marks_its_end and encoded[index] is some(sample) {
    if accepts_a_prefix(sample.bytes, decode) { result is not none }
  }

  // Skipping a refused sample would let an encoder that refuses everything keep every promise.
  sample = encoded[index] else return Evidence { fault: :not_encoded, input: [] }

  match promise {
    :round_trips => faults.against_round_trip(sample, same)
    :marks_its_end => faults.against_marked_end(sample, encoded, framing, decode, same)
    :canonical => faults.against_canonical_form(sample, encoded, encode, decode, same)
    :sorts_by(is_before) => faults.against_sort_order(sample, encoded, is_before)
    :detects_damage => faults.against_detecting_damage(sample.map)
  }
}

fn without_repeats<T: Owned>(promises: [Promise<T>], values: [T]) -> List<Promise<T>> {
  claim every kept in result {
    any promise in promises { identical(promise, kept) }
  }

  claim every promise in promises {
    any kept in result { identical(promise, kept) or kept == promise }
  }

  var distinct = List<Promise<T>>()
  for promise in promises {
    if not distinct.any(earlier => is_repeat(earlier, promise, values)) { distinct.push(promise) }
  }

  distinct
}

// Orders can be equal and still disagree, as when they store one Set's items in different orders.
fn is_repeat<T: Owned>(earlier: Promise<T>, promise: Promise<T>, values: [T]) -> Bool {
  if earlier != promise { return false }
  :sorts_by(first) = earlier else return true
  :sorts_by(second) = promise else return true
  values.all(a => values.all(b => first(a, b) == second(a, b)))
}

spec fn blames_its_end<T>(broken: [Breach<T>], sample: Int) -> Bool {
  any breach in broken { breach.promise is :marks_its_end and breach.sample == sample }
}

// Whether there's a breach for each of these samples that has a prefix which the decoder accepts.
spec fn blames_cuts<T>(
  broken: [Breach<T>],
  encoded: [Encoded<T>?],
  decode: fn([u8]) -> Message<T>?,
) -> Bool {
  every index, entry in encoded {
    if entry is some(sample) and accepts_a_prefix(sample.bytes, decode) {
      blames_its_end(broken, index)
    }
  }
}
