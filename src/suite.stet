// Runs each declared promise's check on each sample.

part suite_claims

import ./breaches { Breach, order_at }
import ./canonical
import ./damage { Damage }
import ./evidence { Evidence }
import ./faults
import ./format { Message, Setup }
import ./layout { Field }
import ./promises { Promise }
import ./report { Report }
import ./rules
import ./samples { Encoded, Examined, examine_each }
import ./summary { are_laid_out, summarize }

pub fn run<T: Owned>(
  promises: [Promise<T>],
  setup: Setup<T>,
  encode: fn(T) -> List<u8>?,
  decode: fn([u8]) -> Message<T>?,
  same: fn(T, T) -> Bool,
  fields_of: fn(T, [u8]) -> List<Field>,
) -> Report<T> {
  spec layouts = rules.layouts_of(setup.samples, encode, fields_of)

  claim every breach in result.broken {
    any promise in promises { identical(promise, breach.promise) }
  }

  claim rules.lists_each(result.promises, promises, setup.samples)
  claim are_settled(
    result.promises, result.broken, result.untried, setup, encode, decode, same, fields_of,
  )
  claim rules.are_true_maps(result.maps, setup, encode, decode, same)
  claim rules.is_true_summary(result.summary, result.maps, layouts, setup.samples.size)

  examined = examine_each(setup, encode, decode, same, fields_of)
  declared = without_repeats(promises, setup.samples)
  var broken = List<Breach<T>>(), untried = List<Promise<T>>()
  for at, promise in declared {
    invariant are_settled(declared[..at], broken, untried, setup, encode, decode, same, fields_of)

    spec earlier = broken
    order = order_at(declared, at)
    earlier_count = broken.size
    for index in 0..setup.samples.size {
      invariant adds_breaches(
        broken, earlier, promise, index, setup, encode, decode, same, fields_of,
      )

      found = find_evidence(promise, index, examined, encode, decode, same) else continue
      broken.push(Breach { promise, order, sample: index, fault: found.fault, input: found.input })
    }

    if broken.size == earlier_count and not is_tried(promise, examined) { untried.push(promise) }
  }

  maps = examined.encoded.map(sample => sample?.map)
  prove are_laid_out(examined.encoded, maps, layouts)
  Report { promises: declared, broken, untried, maps, summary: summarize(examined.encoded) }
}

// The first evidence that the sample at this position breaks the promise.
fn find_evidence<T: Owned>(
  promise: Promise<T>,
  index: Size,
  examined: Examined<T>,
  encode: fn(T) -> List<u8>?,
  decode: fn([u8]) -> Message<T>?,
  same: fn(T, T) -> Bool,
) -> Evidence? {
  spec setup = examined.setup
  spec fields = examined.listed_at(index)
  spec is_true = examined.is_true(encode, decode, same)

  claim if is_true and setup.samples.get(index) is some(value) {
    (result is none) == rules.keeps(promise, value, fields, setup, encode, decode, same)
  }

  claim if is_true and setup.samples.get(index) is some(value) and result is some(found) {
    rules.shows(found.fault, found.input, promise, value, fields, setup, encode, decode, same)
  }

  // Skipping a refused sample would let an encoder that refuses everything keep every promise.
  encoded = examined.encoded
  sample = encoded[index] else return Evidence { fault: :not_encoded, input: [] }

  // The prover needs telling that a stored order treats a value and its record alike.
  prove if is_true and promise is :sorts_by(is_before) {
    every at, entry in encoded {
      if entry is some(other) {
        is_before(sample.value, other.value) == is_before(setup.samples[index], setup.samples[at])
      }
    }
  }

  // A map only calls damage rejected if every try was.
  prove if is_true { canonical.skips_truly(sample, decode) }

  match promise {
    :round_trips => faults.against_round_trip(sample, same)
    :marks_its_end => faults.against_marked_end(sample, encoded, decode, same)
    :canonical => canonical.against_canonical_form(sample, encoded, encode, decode, same)
    :sorts_by(is_before) => faults.against_sort_order(sample, encoded, is_before)
    :detects_damage => faults.against_detecting_damage(sample, decode, same)
    :rejects_damage_to(name) | :detects_damage_to(name) | :ignores_damage_to(name) =>
      faults.against_field(sample, promise, name, decode, same)
  }
}

// Whether these samples put a promise to the test, so that having no breach means something.
fn is_tried<T: Owned>(promise: Promise<T>, examined: Examined<T>) -> Bool {
  encoded = examined.encoded
  kinds = examined.setup.kinds
  match promise {
    :round_trips | :marks_its_end => not encoded.is_empty()
    :sorts_by(_) => encoded.size >= 2
    :canonical => encoded.any(entry => entry is some(sample) and sample.decoded is not none)
    :detects_damage => encoded.any(
      entry => entry is some(sample)
        and sample.decoded is not none
        and alters_any(sample.bytes, kinds)
    )
    :rejects_damage_to(name) | :detects_damage_to(name) | :ignores_damage_to(name) =>
      is_field_tried(name, encoded, kinds)
  }
}

fn is_field_tried<T: Owned>(name: Str, encoded: [Encoded<T>?], kinds: [Damage]) -> Bool {
  if not kinds.any(damage => damage.is_in_place()) { return false }
  encoded.any(
    entry => entry is some(sample)
      and sample.decoded is not none
      and alters_field(sample, name, kinds)
  )
}

fn alters_any(bytes: [u8], kinds: [Damage]) -> Bool {
  claim result == rules.damages(bytes, kinds)

  bytes.any(byte => kinds.any(damage => damage.alters(byte)))
}

fn alters_field<T: Owned>(sample: Encoded<T>, name: Str, kinds: [Damage]) -> Bool {
  claim every listed: List<Field> {
    if sample.layout.is_of(listed, sample.bytes.size) {
      result == rules.damages_in_place(name, listed, sample.bytes, kinds)
    }
  }

  sample.layout.any_byte_named(name, sample.bytes, byte => {
    kinds.any(damage => damage.is_in_place() and damage.alters(byte))
  })
}

fn without_repeats<T: Owned>(promises: [Promise<T>], values: [T]) -> List<Promise<T>> {
  claim rules.lists_each(result, promises, values)

  var distinct = List<Promise<T>>()
  for promise in promises {
    if not distinct.any(earlier => is_repeat(earlier, promise, values)) { distinct.push(promise) }
  }

  distinct
}

// Orders can be equal and still disagree, as when they store one Set's items in different orders.
fn is_repeat<T: Owned>(earlier: Promise<T>, promise: Promise<T>, values: [T]) -> Bool {
  claim result == rules.is_alike(earlier, promise, values)

  if earlier != promise { return false }
  :sorts_by(first) = earlier else return true
  :sorts_by(second) = promise else return true
  values.all(a => values.all(b => first(a, b) == second(a, b)))
}
