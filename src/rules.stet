// What a report has to say, stated apart from the code that works it out. Only claims use this.
//
// These look at nothing but the samples and the caller's functions, and share no helper with the
// code, so that one slip can't change both. `encode` and `decode` return none for what they refuse.

import ./byte_map { ByteMap, Verdict }
import ./damage { Damage }
import ./samples { Message }

// A proof's lists have no size limit, but no decoder can be given more than a real one holds.
pub spec fn answer<T>(input: [u8], decode: fn([u8]) -> Message<T>?) -> Message<T>? {
  if input.size <= Size.max_items() { decode(input) } else { none }
}

// What a sample's bytes stand for: the value that they decode to, or else the sample.
pub spec fn intact_value<T>(sample: T, bytes: [u8], decode: fn([u8]) -> Message<T>?) -> T {
  if answer(bytes, decode) is some(message) { message.value } else { sample }
}

pub spec fn verdict_on<T>(
  input: [u8],
  intact: T,
  decode: fn([u8]) -> Message<T>?,
  same: fn(T, T) -> Bool,
) -> Verdict {
  message = answer(input, decode) else return :rejected
  if same(message.value, intact) { :ignored } else { :changed }
}

// The map is of these bytes and kinds of damage, and each verdict is what the decoder does.
pub spec fn is_true_map<T>(
  map: ByteMap,
  sample: T,
  bytes: [u8],
  kinds: [Damage],
  decode: fn([u8]) -> Message<T>?,
  same: fn(T, T) -> Bool,
) -> Bool {
  intact = intact_value(sample, bytes, decode)
  map.covers(bytes, kinds) and every row in map.rows {
    every position in 0..bytes.size {
      row.verdicts[position]
        == verdict_on(row.damage.altered(bytes, position), intact, decode, same)
    }
  }
}
