// What `run` claims of the promises that it has checked so far, in the terms of src/rules.stet.

part of suite

// The breaches and the untried promises are right, for these promises.
spec fn are_settled<T: Owned>(
  listed: [Promise<T>],
  broken: [Breach<T>],
  untried: [Promise<T>],
  setup: Setup<T>,
  encode: fn(T) -> List<u8>?,
  decode: fn([u8]) -> Message<T>?,
  same: fn(T, T) -> Bool,
  fields_of: fn(T, [u8]) -> List<Field>,
) -> Bool {
  rules.are_real(broken, setup, encode, decode, same, fields_of)
    and rules.lists_the_untried(untried, listed, setup, encode, decode, same, fields_of)
    and every promise in listed {
      rules.misses_none(broken, promise, setup, encode, decode, same, fields_of)
    }
}

// `broken` is the `earlier` breaches, and then the promise's for the samples before `end`.
spec fn adds_breaches<T: Owned>(
  broken: [Breach<T>],
  earlier: [Breach<T>],
  promise: Promise<T>,
  end: Int,
  setup: Setup<T>,
  encode: fn(T) -> List<u8>?,
  decode: fn([u8]) -> Message<T>?,
  same: fn(T, T) -> Bool,
  fields_of: fn(T, [u8]) -> List<Field>,
) -> Bool {
  require 0 <= end <= setup.samples.size

  earlier.is_prefix_of(broken)
    and rules.are_real(broken, setup, encode, decode, same, fields_of)
    and (every done in 0..end {
      rules.keeps(
        promise,
        setup.samples[done],
        rules.listed_for(setup.samples[done], encode, fields_of),
        setup,
        encode,
        decode,
        same,
      ) or rules.blames(broken, promise, done)
    })
    and (broken.size == earlier.size) == every done in 0..end {
      rules.keeps(
        promise,
        setup.samples[done],
        rules.listed_for(setup.samples[done], encode, fields_of),
        setup,
        encode,
        decode,
        same,
      )
    }
}
