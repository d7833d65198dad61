// Looks for evidence that a format has a second encoding, among the trials of one sample.

import ./byte_map { Row }
import ./evidence { Evidence }
import ./format { Message }
import ./promises { Trial }
import ./rules
import ./samples { Encoded }
import ./tries { Try }

// The order of the searches here decides which evidence a breach gives.
pub fn against_canonical_form<T: Owned>(
  sample: Encoded<T>,
  others: [Encoded<T>?],
  encode: fn(T) -> List<u8>?,
  decode: fn([u8]) -> Message<T>?,
  same: fn(T, T) -> Bool,
) -> Evidence? {
  claim if skips_truly(sample, decode) {
    (result is none) == has_one_encoding(sample, others, encode, decode, same)
  }

  claim if result is some(found) { shows_another(found, sample, others, encode, decode, same) }

  proof kept_damage_passes(sample, :alone, others, encode, decode, same)
  proof kept_damage_passes(sample, :followed, others, encode, decode, same)

  // A join's value isn't compared with the other samples, since that would take cubic time. Bytes
  // with a stray one are judged as a join is.
  first_twin(sample, others, same)
    else first_intact_or_cut(
      sample,
      input => is_one_encoding(input, sample, others, encode, decode, same),
    )
    else first_damaged(
      sample,
      :alone,
      input => is_one_encoding(input, sample, others, encode, decode, same),
    )
    else first_join(
      sample,
      others,
      input => is_one_encoding(input, sample, [], encode, decode, same),
    )
    else first_stray_byte(sample, input => is_one_encoding(input, sample, [], encode, decode, same))
    else first_damaged(
      sample,
      :followed,
      input => is_one_encoding(input, sample, others, encode, decode, same),
    )
}

// Whether the decoder either rejects the input or takes the one encoding of the value that it
// returns, as far as the encoder, this sample and the `others` show.
fn is_one_encoding<T: Owned>(
  input: [u8],
  sample: Encoded<T>,
  others: [Encoded<T>?],
  encode: fn(T) -> List<u8>?,
  decode: fn([u8]) -> Message<T>?,
  same: fn(T, T) -> Bool,
) -> Bool {
  claim result
    == (rules.is_canonical(input, sample.bytes, sample.intact_value(), encode, decode, same)
      and not respells_any(input, others, decode, same))

  message = decode(input) else return true
  taken = input.slice(0, message.size) else return false
  encoding = encode(message.value) else return false

  // Encoding it again isn't enough, since equal values can differ in a way that the encoder sees,
  // as 0.0 and -0.0 do.
  taken == encoding
    and (taken == sample.bytes or not sample.means(message.value, same))
    and not others.any(
      entry => entry is some(other) and same(message.value, other.value) and taken != other.bytes
    )
}

// The first sample that's the same value as this one, and has other bytes.
fn first_twin<T: Owned>(
  sample: Encoded<T>,
  others: [Encoded<T>?],
  same: fn(T, T) -> Bool,
) -> Evidence? {
  claim (result is none) == every entry in others {
    if entry is some(other) {
      other.bytes == sample.bytes or not same(sample.value, other.value)
    }
  }

  claim if result is some(found) {
    found.fault is :encoded_differently(at)
      and found.input == sample.bytes
      and others.get(at) is some(some(other))
      and other.bytes != sample.bytes
      and same(sample.value, other.value)
  }

  for index in 0..others.size {
    other = others[index] else continue
    if other.bytes != sample.bytes and same(sample.value, other.value) {
      return Evidence { fault: :encoded_differently(index), input: sample.bytes }
    }
  }

  none
}

// This and the searches below return the first of their trials whose input doesn't pass.
fn first_intact_or_cut<T: Owned>(sample: Encoded<T>, passes: fn([u8]) -> Bool) -> Evidence? {
  spec bytes = sample.bytes

  claim (result is none)
    == (passes(bytes) and every size in 0..bytes.size { passes(bytes[..size]) })
  claim is_failed_trial(result, sample, [], passes)

  if not passes(sample.bytes) { return not_canonical(:intact, sample.bytes) }

  for size in 0..sample.bytes.size {
    if not passes(sample.bytes[..size]) { return not_canonical(:cut(size), sample.bytes[..size]) }
  }

  none
}

// Makes one of the two tries of the damage that the map says was accepted, by position and then by
// kind.
fn first_damaged<T: Owned>(sample: Encoded<T>, which: Try, passes: fn([u8]) -> Bool) -> Evidence? {
  claim (result is none)
    == (not which.is_made_for(sample) or every_accepted_damage(sample, which, passes))
  claim is_failed_trial(result, sample, [], passes)

  if not which.is_made_for(sample) { return none }

  for position in 0..sample.bytes.size {
    for at, row in sample.map.rows {
      invariant every done in sample.map.rows[..at] {
        holds_if_accepted(sample.bytes, done, position, which, passes)
      }

      if row.verdicts[position] is :rejected | :unaltered { continue }
      input = which.input(row.damage.apply(sample.bytes, position), sample.bytes)
      if not passes(input) {
        return not_canonical(which.trial(position, row.damage), input)
      }
    }
  }

  none
}

fn first_join<T: Owned>(
  sample: Encoded<T>,
  others: [Encoded<T>?],
  passes: fn([u8]) -> Bool,
) -> Evidence? {
  claim (result is none) == every entry in others {
    if entry is some(other) { holds_if_it_fits(sample.bytes + other.bytes, passes) }
  }

  claim is_failed_trial(result, sample, others, passes)

  for index in 0..others.size {
    next = others[index] else continue
    input = concat([sample.bytes, next.bytes])
    if not passes(input) { return not_canonical(:joined(index), input) }
  }

  none
}

// A decoder that allows a final newline or zero is only found by trying that very byte.
fn first_stray_byte<T: Owned>(sample: Encoded<T>, passes: fn([u8]) -> Bool) -> Evidence? {
  claim (result is none) == every byte: u8 { holds_if_it_fits(sample.bytes + [byte], passes) }
  claim is_failed_trial(result, sample, [], passes)

  for number in 0..256 {
    byte = u8(number)
    input = concat([sample.bytes, [byte]])
    if not passes(input) { return not_canonical(:stray_byte(byte), input) }
  }

  none
}

fn not_canonical(trial: Trial, input: [u8]) -> Evidence {
  Evidence { fault: :not_canonical(trial), input }
}

// What `rules.keeps` asks for this promise, in terms of the samples' records.
spec fn has_one_encoding<T: Owned>(
  sample: Encoded<T>,
  others: [Encoded<T>?],
  encode: fn(T) -> List<u8>?,
  decode: fn([u8]) -> Message<T>?,
  same: fn(T, T) -> Bool,
) -> Bool {
  bytes = sample.bytes
  intact = sample.intact_value()
  kinds = sample.kinds
  rules.is_canonical_alone(bytes, intact, kinds, encode, decode, same)
    and rules.is_canonical_before_any_byte(bytes, intact, encode, decode, same)
    and every entry in others {
      if entry is some(other) {
        (other.bytes == bytes or not same(sample.value, other.value))
          and rules.is_canonical(bytes + other.bytes, bytes, intact, encode, decode, same)
          and rules.never_respells(bytes, kinds, other.value, other.bytes, decode, same)
      }
    }
    and if sample.is_delimited {
      rules.is_canonical_when_followed(bytes, intact, kinds, encode, decode, same)
        and every entry in others {
          if entry is some(other) {
            rules.never_respells_when_followed(bytes, kinds, other.value, other.bytes, decode, same)
          }
        }
    }
}

// The evidence really shows a second encoding.
spec fn shows_another<T: Owned>(
  found: Evidence,
  sample: Encoded<T>,
  others: [Encoded<T>?],
  encode: fn(T) -> List<u8>?,
  decode: fn([u8]) -> Message<T>?,
  same: fn(T, T) -> Bool,
) -> Bool {
  bytes = sample.bytes
  intact = sample.intact_value()
  found.has_its_input(sample, others) and match found.fault {
    :encoded_differently(at) => at < others.size
      and others[at] is some(other)
      and other.bytes != bytes
      and same(sample.value, other.value)
    :not_canonical(_) => not rules.is_canonical(found.input, bytes, intact, encode, decode, same)
      or respells_any(found.input, others, decode, same)
    else => false
  }
}

spec fn respells_any<T: Owned>(
  input: [u8],
  others: [Encoded<T>?],
  decode: fn([u8]) -> Message<T>?,
  same: fn(T, T) -> Bool,
) -> Bool {
  any entry in others {
    entry is some(other) and rules.respells(input, other.value, other.bytes, decode, same)
  }
}

// Any evidence is of a trial of this sample, whose input doesn't pass.
spec fn is_failed_trial<T: Owned>(
  evidence: Evidence?,
  sample: Encoded<T>,
  others: [Encoded<T>?],
  passes: fn([u8]) -> Bool,
) -> Bool {
  if evidence is some(found) {
    found.fault is :not_canonical(_)
      and found.has_its_input(sample, others)
      and not passes(found.input)
  }
}

// All that `:canonical` needs of a map is that it's right about the damage that needn't be tried
// again, which is what it calls rejected or unaltered.
pub spec fn skips_truly<T: Owned>(sample: Encoded<T>, decode: fn([u8]) -> Message<T>?) -> Bool {
  bytes = sample.bytes
  sample.map.covers(bytes, sample.kinds) and every row in sample.map.rows {
    every position in 0..bytes.size {
      damaged = row.damage.altered(bytes, position)
      match row.verdicts[position] {
        :rejected => rules.answer(damaged, decode) is none
          and (not sample.is_delimited or rules.answer(damaged + bytes, decode) is none)
        :unaltered => damaged == bytes
        :ignored | :changed => damaged != bytes
      }
    }
  }
}

// Whether this holds for one try of all damage that the map doesn't call rejected or unaltered.
spec fn every_accepted_damage<T: Owned>(
  sample: Encoded<T>,
  which: Try,
  holds: fn([u8]) -> Bool,
) -> Bool {
  every position in 0..sample.bytes.size {
    every row in sample.map.rows { holds_if_accepted(sample.bytes, row, position, which, holds) }
  }
}

spec fn holds_if_accepted(
  bytes: [u8],
  row: Row,
  position: Int,
  which: Try,
  holds: fn([u8]) -> Bool,
) -> Bool {
  row.verdicts.get(position) is some(:rejected | :unaltered)
    or holds_if_it_fits(which.input_for(row.damage.altered(bytes, position), bytes), holds)
}

spec fn holds_if_it_fits(input: [u8], holds: fn([u8]) -> Bool) -> Bool {
  input.size > Size.max_items() or holds(input)
}

// If the rule holds, no damage that a search tries again can fail.
proof fn kept_damage_passes<T: Owned>(
  sample: Encoded<T>,
  which: Try,
  others: [Encoded<T>?],
  encode: fn(T) -> List<u8>?,
  decode: fn([u8]) -> Message<T>?,
  same: fn(T, T) -> Bool,
) {
  claim if skips_truly(sample, decode)
      and which.is_made_for(sample)
      and has_one_encoding(sample, others, encode, decode, same) {
    every_accepted_damage(
      sample,
      which,
      input => is_one_encoding(input, sample, others, encode, decode, same),
    )
  }
}
