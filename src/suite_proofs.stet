// Ties the suite's work to src/rules.stet. The rules speak of the whole format, so all of this
// takes it, and the code needn't.

part of suite

// The breaches and the untried promises are right, for these promises.
spec fn is_judged<T: Owned>(
  listed: [Promise<T>],
  broken: [Breach<T>],
  untried: [Promise<T>],
  setup: Setup<T>,
  encode: fn(T) -> List<u8>?,
  decode: fn([u8]) -> Message<T>?,
  same: fn(T, T) -> Bool,
  fields_of: fn(T, [u8]) -> List<Field>,
) -> Bool {
  rules.are_real(broken, setup, encode, decode, same, fields_of)
    and rules.lists_the_untried(untried, listed, setup, encode, decode, same, fields_of)
    and every promise in listed {
      rules.misses_none(broken, promise, setup, encode, decode, same, fields_of)
    }
}

// `broken` is the `earlier` breaches, and then the promise's for the samples before `end`.
spec fn adds_breaches<T: Owned>(
  broken: [Breach<T>],
  earlier: [Breach<T>],
  promise: Promise<T>,
  end: Int,
  setup: Setup<T>,
  encode: fn(T) -> List<u8>?,
  decode: fn([u8]) -> Message<T>?,
  same: fn(T, T) -> Bool,
  fields_of: fn(T, [u8]) -> List<Field>,
) -> Bool {
  require 0 <= end <= setup.samples.size

  earlier.is_prefix_of(broken)
    and rules.are_real(broken, setup, encode, decode, same, fields_of)
    and (every done in 0..end {
      rules.keeps(promise, setup.samples[done], setup, encode, decode, same, fields_of)
        or rules.blames(broken, promise, done)
    })
    and (broken.size == earlier.size) == every done in 0..end {
      rules.keeps(promise, setup.samples[done], setup, encode, decode, same, fields_of)
    }
}

// There's evidence exactly when the sample breaks the promise, and it's true.
proof fn evidence_is_true<T: Owned>(
  promise: Promise<T>,
  index: Size,
  encoded: [Encoded<T>?],
  setup: Setup<T>,
  encode: fn(T) -> List<u8>?,
  decode: fn([u8]) -> Message<T>?,
  same: fn(T, T) -> Bool,
  fields_of: fn(T, [u8]) -> List<Field>,
) {
  require are_examined(encoded, setup, encode, decode, same, fields_of), index < encoded.size

  spec value = setup.samples[index]

  claim if find_evidence(promise, index, encoded, encode, decode, same) returns evidence {
    (evidence is none) == rules.keeps(promise, value, setup, encode, decode, same, fields_of)
  }

  claim if find_evidence(promise, index, encoded, encode, decode, same) returns some(found) {
    rules.shows(found.fault, found.input, promise, value, setup, encode, decode, same, fields_of)
  }

  if encoded[index] is some(sample) {
    // The prover needs telling that a stored order treats a value and its record alike.
    prove if promise is :sorts_by(is_before) {
      every at, entry in encoded {
        if entry is some(other) {
          is_before(sample.value, other.value) == is_before(value, setup.samples[at])
        }
      }
    }

    // A map only calls damage rejected if every try was.
    prove canonical.skips_truly(sample, decode)
  }
}

proof fn tried_means_tested<T: Owned>(
  promise: Promise<T>,
  encoded: [Encoded<T>?],
  setup: Setup<T>,
  encode: fn(T) -> List<u8>?,
  decode: fn([u8]) -> Message<T>?,
  same: fn(T, T) -> Bool,
  fields_of: fn(T, [u8]) -> List<Field>,
) {
  require are_examined(encoded, setup, encode, decode, same, fields_of)
  claim if is_tried(promise, encoded, setup.kinds) returns was_tried {
    was_tried != rules.has_no_test(promise, setup, encode, decode, fields_of)
  }
}
