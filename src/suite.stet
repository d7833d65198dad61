// Runs each declared promise's check on each sample.

import ./damage { Damage }
import ./faults { Evidence }
import ./layout { Field }
import ./promises { Breach, Promise, order_at }
import ./report { Report }
import ./rules
import ./samples { Encoded, Framing, Message }
import ./summary { summarize }

// `encode` and `decode` return none for what they refuse.
pub fn run<T: Owned>(
  values: [T],
  encode: fn(T) -> List<u8>?,
  decode: fn([u8]) -> Message<T>?,
  framing: Framing,
  promises: [Promise<T>],
  same: fn(T, T) -> Bool,
  kinds: [Damage],
  fields_of: fn(T, [u8]) -> List<Field>,
) -> Report<T> {
  claim every breach in result.broken {
    any promise in promises { identical(promise, breach.promise) }
  }

  claim rules.lists_each(result.promises, promises, values)
  claim rules.are_real(result.broken, values, encode, decode, framing, same, kinds, fields_of)
  claim every promise in result.promises {
    rules.misses_none(
      result.broken, promise, values, encode, decode, framing, same, kinds, fields_of,
    )
  }

  claim rules.lists_the_untried(
    result.untried, result.promises, values, encode, decode, framing, same, kinds, fields_of,
  )

  claim rules.is_true_summary(result.summary, result.maps, values, fields_of, values.size)
  claim result.maps.size == values.size
  claim every index, value in values {
    match encode(value) {
      some(bytes) => result.maps[index] is some(map)
        and rules.is_true_map(map, value, bytes, kinds, decode, framing, same)
      none => result.maps[index] is none
    }
  }

  var encoded = List<Encoded<T>?>()
  for value in values {
    encoded.push(samples.examine(value, encode, decode, framing, same, kinds, fields_of))
  }

  prove are_examined(encoded, values, encode, decode, framing, same, kinds, fields_of)

  declared = without_repeats(promises, values)
  var broken = List<Breach<T>>(), untried = List<Promise<T>>()
  for at, promise in declared {
    invariant rules.are_real(broken, values, encode, decode, framing, same, kinds, fields_of)
    invariant every done in declared[..at] {
      rules.misses_none(broken, done, values, encode, decode, framing, same, kinds, fields_of)
    }

    invariant rules.lists_the_untried(
      untried,
      declared[..at],
      values,
      encode,
      decode,
      framing,
      same,
      kinds,
      fields_of,
    )

    spec earlier = broken
    order = order_at(declared, at)
    earlier_count = broken.size
    for index in 0..encoded.size {
      invariant earlier.is_prefix_of(broken)
      invariant rules.are_real(broken, values, encode, decode, framing, same, kinds, fields_of)
      invariant every done in 0..index {
        rules.keeps(promise, values[done], values, encode, decode, framing, same, kinds, fields_of)
          or rules.blames(broken, promise, done)
      }

      invariant (broken.size == earlier_count) == every done in 0..index {
        rules.keeps(promise, values[done], values, encode, decode, framing, same, kinds, fields_of)
      }

      evidence = find_evidence(
        promise, index, encoded, framing, encode, decode, same, values, kinds, fields_of,
      ) else continue
      broken.push(Breach {
        promise,
        order,
        sample: index,
        fault: evidence.fault,
        input: evidence.input,
      })
    }

    if broken.size == earlier_count
        and not is_tried(
          promise, encoded, kinds, values, encode, decode, framing, same, fields_of,
        ) {
      untried.push(promise)
    }
  }

  maps = encoded.map(sample => sample?.map)
  Report {
    promises: declared,
    broken,
    untried,
    maps,
    summary: summarize(encoded, maps, values, fields_of),
  }
}

// Whether these samples put a promise to the test, so that having no breach means something.
// Only the claim uses the arguments after `kinds`, which `encoded` was made with.
fn is_tried<T: Owned>(
  promise: Promise<T>,
  encoded: [Encoded<T>?],
  kinds: [Damage],
  _values: [T],
  _encode: fn(T) -> List<u8>?,
  _decode: fn([u8]) -> Message<T>?,
  _framing: Framing,
  _same: fn(T, T) -> Bool,
  _fields_of: fn(T, [u8]) -> List<Field>,
) -> Bool {
  claim if are_examined(encoded, _values, _encode, _decode, _framing, _same, kinds, _fields_of) {
    result != rules.has_no_test(promise, _values, _encode, _decode, kinds, _fields_of)
  }

  match promise {
    :round_trips | :marks_its_end => not encoded.is_empty()
    :sorts_by(_) => encoded.size >= 2
    :canonical => encoded.any(entry => entry is some(sample) and sample.decoded is not none)
    :detects_damage => encoded.any(
      entry => entry is some(sample)
        and sample.decoded is not none
        and alters_any(sample.bytes, kinds)
    )
    :rejects_damage_to(name) | :detects_damage_to(name) | :ignores_damage_to(name) =>
      is_field_tried(name, encoded, kinds)
  }
}

fn is_field_tried<T: Owned>(name: Str, encoded: [Encoded<T>?], kinds: [Damage]) -> Bool {
  if not kinds.any(damage => damage.is_in_place()) { return false }
  encoded.any(
    entry => entry is some(sample)
      and sample.decoded is not none
      and alters_field(sample, name, kinds)
  )
}

fn alters_any(bytes: [u8], kinds: [Damage]) -> Bool {
  claim result == rules.damages(bytes, kinds)

  bytes.any(byte => kinds.any(damage => damage.alters(byte)))
}

fn alters_field<T: Owned>(sample: Encoded<T>, name: Str, kinds: [Damage]) -> Bool {
  claim every listed: List<Field> {
    if sample.layout.is_of(listed, sample.bytes.size) {
      result == rules.damages_in_place(name, listed, sample.bytes, kinds)
    }
  }

  sample.layout.any_byte_named(name, sample.bytes, byte => {
    kinds.any(damage => damage.is_in_place() and damage.alters(byte))
  })
}

// Only the claims use `_values`, which are the values that `encoded` was made from.
fn find_evidence<T: Owned>(
  promise: Promise<T>,
  index: Size,
  encoded: [Encoded<T>?],
  framing: Framing,
  encode: fn(T) -> List<u8>?,
  decode: fn([u8]) -> Message<T>?,
  same: fn(T, T) -> Bool,
  _values: [T],
  kinds: [Damage],
  fields_of: fn(T, [u8]) -> List<Field>,
) -> Evidence? {
  claim if are_examined(encoded, _values, encode, decode, framing, same, kinds, fields_of)
      and index < _values.size {
    (result is none) == rules.keeps(
      promise,
      _values[index],
      _values,
      encode,
      decode,
      framing,
      same,
      kinds,
      fields_of,
    )
  }

  claim if are_examined(encoded, _values, encode, decode, framing, same, kinds, fields_of)
      and index < _values.size {
    if result is some(found) {
      rules.shows(
        found.fault,
        found.input,
        promise,
        _values[index],
        _values,
        encode,
        decode,
        same,
        kinds,
        fields_of,
      )
    }
  }

  // Skipping a refused sample would let an encoder that refuses everything keep every promise.
  sample = encoded[index] else return Evidence { fault: :not_encoded, input: [] }

  // The prover needs telling that a stored order treats a value and its record alike.
  prove if are_examined(encoded, _values, encode, decode, framing, same, kinds, fields_of)
      and promise is :sorts_by(is_before) {
    every at, entry in encoded {
      if entry is some(other) {
        is_before(sample.value, other.value) == is_before(_values[index], _values[at])
      }
    }
  }

  // A map only calls damage rejected if every try was.
  prove if are_examined(encoded, _values, encode, decode, framing, same, kinds, fields_of) {
    faults.skips_truly(sample, kinds, decode)
  }

  match promise {
    :round_trips => faults.against_round_trip(sample, same)
    :marks_its_end => faults.against_marked_end(sample, encoded, framing, decode, same)
    :canonical => faults.against_canonical_form(sample, encoded, encode, decode, same, kinds)
      else faults.against_canonical_second_tries(sample, encoded, encode, decode, same, kinds)
    :sorts_by(is_before) => faults.against_sort_order(sample, encoded, is_before)
    :detects_damage => faults.against_detecting_damage(sample, decode, framing, same, kinds)
    :rejects_damage_to(name) | :detects_damage_to(name) | :ignores_damage_to(name) =>
      faults.against_field(sample, promise, name, decode, same, framing, kinds, fields_of)
  }
}

fn without_repeats<T: Owned>(promises: [Promise<T>], values: [T]) -> List<Promise<T>> {
  claim rules.lists_each(result, promises, values)

  var distinct = List<Promise<T>>()
  for promise in promises {
    if not distinct.any(earlier => is_repeat(earlier, promise, values)) { distinct.push(promise) }
  }

  distinct
}

// Orders can be equal and still disagree, as when they store one Set's items in different orders.
fn is_repeat<T: Owned>(earlier: Promise<T>, promise: Promise<T>, values: [T]) -> Bool {
  claim result == rules.is_alike(earlier, promise, values)

  if earlier != promise { return false }
  :sorts_by(first) = earlier else return true
  :sorts_by(second) = promise else return true
  values.all(a => values.all(b => first(a, b) == second(a, b)))
}

spec fn are_examined<T: Owned>(
  encoded: [Encoded<T>?],
  values: [T],
  encode: fn(T) -> List<u8>?,
  decode: fn([u8]) -> Message<T>?,
  framing: Framing,
  same: fn(T, T) -> Bool,
  kinds: [Damage],
  fields_of: fn(T, [u8]) -> List<Field>,
) -> Bool {
  encoded.size == values.size and every index, entry in encoded {
    samples.is_examined(entry, values[index], encode, decode, framing, same, kinds, fields_of)
  }
}
