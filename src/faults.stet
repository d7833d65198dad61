// Looks for evidence that one sample breaks one promise.

import ./byte_map { Row }
import ./evidence { Evidence }
import ./format { Message }
import ./promises { Fault, Promise, Trial }
import ./rules
import ./samples { Encoded }
import ./tries { Try }

pub fn against_round_trip<T: Owned>(sample: Encoded<T>, same: fn(T, T) -> Bool) -> Evidence? {
  if sample.decoded is some(message) and not same(message.value, sample.value) {
    return Evidence { fault: :wrong_value(:intact), input: sample.bytes }
  }

  against_reading_in_full(sample)
}

fn against_reading_in_full<T: Owned>(sample: Encoded<T>) -> Evidence? {
  message = sample.decoded else return Evidence { fault: :rejected(:intact), input: sample.bytes }
  if message.size == sample.bytes.size { return none }
  Evidence { fault: :wrong_size(:intact, message.size), input: sample.bytes }
}

pub fn against_marked_end<T: Owned>(
  sample: Encoded<T>,
  others: [Encoded<T>?],
  decode: fn([u8]) -> Message<T>?,
  same: fn(T, T) -> Bool,
) -> Evidence? {
  spec bytes = sample.bytes
  spec is_read = sample.decoded is some(message) and message.size == bytes.size
  spec survives_joins = every other in others {
    if other is some(next) {
      rules.survives_join(bytes, next.bytes, sample.intact_value(), sample.framing, decode, same)
    }
  }

  claim (result is none)
    == (is_read and survives_joins and not rules.accepts_a_prefix(bytes, decode))
  claim if result is some(found) and identical(sample.decoded, decode(bytes)) {
    found.has_its_input(sample, others)
      and rules.is_misread(found.fault, found.input, sample.value, bytes, decode, same)
  }

  for size in 0..sample.bytes.size {
    prefix = sample.bytes[..size]
    if decode(prefix) is not none {
      return Evidence { fault: :accepted(:cut(size)), input: prefix }
    }
  }

  // A decoder that never finds the end mustn't pass for having rejected every prefix.
  if against_reading_in_full(sample) is some(evidence) { return evidence }

  for index in 0..others.size {
    next = others[index] else continue
    input = concat([sample.bytes, next.bytes])
    if fault_in_join(sample, :joined(index), decode(input), same) is some(fault) {
      return Evidence { fault, input }
    }
  }

  none
}

// A stream's decoder has to stop where the first message ends. One that expects a single message
// may refuse the extra bytes or leave them. Neither may let them get into the value.
fn fault_in_join<T: Owned>(
  first: Encoded<T>,
  trial: Trial,
  decoded: Message<T>?,
  same: fn(T, T) -> Bool,
) -> Fault? {
  message = decoded else return if first.framing == :stream { :rejected(trial) } else { none }
  if not first.means(message.value, same) { return :wrong_value(trial) }
  if first.framing == :stream and message.size != first.bytes.size {
    return :wrong_size(trial, message.size)
  }

  none
}

// Looks at every trial but a stream's second tries.
pub fn against_canonical_form<T: Owned>(
  sample: Encoded<T>,
  others: [Encoded<T>?],
  encode: fn(T) -> List<u8>?,
  decode: fn([u8]) -> Message<T>?,
  same: fn(T, T) -> Bool,
) -> Evidence? {
  spec bytes = sample.bytes
  spec intact = sample.intact_value()
  spec is_alone = rules.is_canonical_alone(bytes, intact, sample.kinds, encode, decode, same)
  spec takes_no_stray = rules.is_canonical_before_any_byte(bytes, intact, encode, decode, same)
  spec is_beside_others = every entry in others {
    if entry is some(other) {
      (other.bytes == bytes or not same(sample.value, other.value))
        and rules.is_canonical(bytes + other.bytes, bytes, intact, encode, decode, same)
        and rules.never_respells(bytes, sample.kinds, other.value, other.bytes, decode, same)
    }
  }

  claim if skips_truly(sample, decode) {
    (result is none) == (is_alone and is_beside_others and takes_no_stray)
  }

  claim if result is some(found) {
    found.has_its_input(sample, others) and match found.fault {
      :encoded_differently(at) => at < others.size
        and others[at] is some(other)
        and other.bytes != bytes
        and same(sample.value, other.value)
      :not_canonical(_) => not rules.is_canonical(found.input, bytes, intact, encode, decode, same)
        or respells_any(found.input, others, decode, same)
      else => false
    }
  }

  for index in 0..others.size {
    other = others[index] else continue
    if other.bytes != sample.bytes and same(sample.value, other.value) {
      return Evidence { fault: :encoded_differently(index), input: sample.bytes }
    }
  }

  unjoined = first_not_canonical(
    sample,
    input => is_one_encoding(input, sample, others, encode, decode, same),
  )
  if unjoined is not none { return unjoined }

  for index in 0..others.size {
    // The prover can find this by itself, but only just.
    invariant every done in 0..index {
      if others[done] is some(other) {
        rules.is_canonical(bytes + other.bytes, bytes, intact, encode, decode, same)
      }
    }

    next = others[index] else continue
    input = concat([sample.bytes, next.bytes])

    // Comparing every pair's value with every sample would take cubic time.
    if not is_one_encoding(input, sample, [], encode, decode, same) {
      return not_canonical(:joined(index), input)
    }
  }

  first_stray_byte(sample.bytes, input => is_one_encoding(input, sample, [], encode, decode, same))
}

// Judges a stream's second tries as the damaged messages are judged alone.
pub fn against_canonical_second_tries<T: Owned>(
  sample: Encoded<T>,
  others: [Encoded<T>?],
  encode: fn(T) -> List<u8>?,
  decode: fn([u8]) -> Message<T>?,
  same: fn(T, T) -> Bool,
) -> Evidence? {
  spec bytes = sample.bytes
  spec intact = sample.intact_value()
  spec is_alone =
    rules.is_canonical_when_followed(bytes, intact, sample.kinds, encode, decode, same)
  spec is_beside_others = every entry in others {
    if entry is some(other) {
      rules.never_respells_when_followed(
        bytes, sample.kinds, other.value, other.bytes, decode, same,
      )
    }
  }

  claim if skips_truly(sample, decode) {
    (result is none) == (not sample.is_delimited or (is_alone and is_beside_others))
  }

  claim if result is some(found) {
    found.fault is :not_canonical(_)
      and found.has_its_input(sample, [])
      and (not rules.is_canonical(found.input, bytes, intact, encode, decode, same)
        or respells_any(found.input, others, decode, same))
  }

  if not sample.is_delimited { return none }
  first_damaged(
    sample,
    :followed,
    input => is_one_encoding(input, sample, others, encode, decode, same),
  )
}

// All that `:canonical` needs of a map is that it's right about the damage that needn't be tried
// again, which is what it calls rejected or unaltered.
pub spec fn skips_truly<T: Owned>(sample: Encoded<T>, decode: fn([u8]) -> Message<T>?) -> Bool {
  bytes = sample.bytes
  sample.map.covers(bytes, sample.kinds) and every row in sample.map.rows {
    every position in 0..bytes.size {
      damaged = row.damage.altered(bytes, position)
      match row.verdicts[position] {
        :rejected => rules.answer(damaged, decode) is none
          and (not sample.is_delimited or rules.answer(damaged + bytes, decode) is none)
        :unaltered => damaged == bytes
        :ignored | :changed => damaged != bytes
      }
    }
  }
}

// A decoder that allows a final newline or zero is only found by trying that very byte.
fn first_stray_byte(bytes: [u8], passes: fn([u8]) -> Bool) -> Evidence? {
  claim (result is none) == every byte: u8 { holds_if_it_fits(bytes + [byte], passes) }
  claim if result is some(found) {
    found.fault is :not_canonical(:stray_byte(byte))
      and found.input == bytes + [byte]
      and not passes(found.input)
  }

  for number in 0..256 {
    byte = u8(number)
    input = concat([bytes, [byte]])
    if not passes(input) { return not_canonical(:stray_byte(byte), input) }
  }

  none
}

// Whether the decoder either rejects the input or takes the one encoding of the value that it
// returns, as far as the encoder, this sample and the `others` show.
fn is_one_encoding<T: Owned>(
  input: [u8],
  sample: Encoded<T>,
  others: [Encoded<T>?],
  encode: fn(T) -> List<u8>?,
  decode: fn([u8]) -> Message<T>?,
  same: fn(T, T) -> Bool,
) -> Bool {
  claim result
    == (rules.is_canonical(input, sample.bytes, sample.intact_value(), encode, decode, same)
      and not respells_any(input, others, decode, same))

  message = decode(input) else return true
  taken = input.slice(0, message.size) else return false
  encoding = encode(message.value) else return false

  // Encoding it again isn't enough, since equal values can differ in a way that the encoder sees,
  // as 0.0 and -0.0 do.
  taken == encoding
    and (taken == sample.bytes or not sample.means(message.value, same))
    and not others.any(
      entry => entry is some(other) and same(message.value, other.value) and taken != other.bytes
    )
}

spec fn respells_any<T: Owned>(
  input: [u8],
  others: [Encoded<T>?],
  decode: fn([u8]) -> Message<T>?,
  same: fn(T, T) -> Bool,
) -> Bool {
  any entry in others {
    entry is some(other) and rules.respells(input, other.value, other.bytes, decode, same)
  }
}

// Any bytes that the decoder accepts could be a second encoding, so this tries one sample's bytes
// intact, cut and damaged.
fn first_not_canonical<T: Owned>(sample: Encoded<T>, passes: fn([u8]) -> Bool) -> Evidence? {
  claim (result is none) == every_unjoined_trial(sample, passes)
  claim if result is some(found) {
    found.fault is :not_canonical(_) and found.has_its_input(sample, []) and not passes(found.input)
  }

  if not passes(sample.bytes) { return not_canonical(:intact, sample.bytes) }

  for size in 0..sample.bytes.size {
    invariant every shorter in 0..size { passes(sample.bytes[..shorter]) }

    if not passes(sample.bytes[..size]) { return not_canonical(:cut(size), sample.bytes[..size]) }
  }

  first_damaged(sample, :alone, passes)
}

// The first damage that doesn't pass in this try, by position and then by kind.
fn first_damaged<T: Owned>(sample: Encoded<T>, which: Try, passes: fn([u8]) -> Bool) -> Evidence? {
  claim (result is none) == every_accepted_damage(sample, which, passes)
  claim if result is some(found) {
    found.fault is :not_canonical(_) and found.has_its_input(sample, []) and not passes(found.input)
  }

  for position in 0..sample.bytes.size {
    invariant every earlier in 0..position {
      every row in sample.map.rows { holds_if_accepted(sample.bytes, row, earlier, which, passes) }
    }

    for at, row in sample.map.rows {
      invariant every done in sample.map.rows[..at] {
        holds_if_accepted(sample.bytes, done, position, which, passes)
      }

      if row.verdicts[position] is :rejected | :unaltered { continue }
      input = which.input(row.damage.apply(sample.bytes, position), sample.bytes)
      if not passes(input) {
        return not_canonical(which.trial(position, row.damage), input)
      }
    }
  }

  none
}

// Whether this holds for the intact, cut and damaged bytes.
spec fn every_unjoined_trial<T: Owned>(sample: Encoded<T>, holds: fn([u8]) -> Bool) -> Bool {
  bytes = sample.bytes
  holds(bytes)
    and (every size in 0..bytes.size { holds(bytes[..size]) })
    and every_accepted_damage(sample, :alone, holds)
}

// Whether this holds for one try of all damage that the map doesn't call rejected or unaltered.
spec fn every_accepted_damage<T: Owned>(
  sample: Encoded<T>,
  which: Try,
  holds: fn([u8]) -> Bool,
) -> Bool {
  every position in 0..sample.bytes.size {
    every row in sample.map.rows { holds_if_accepted(sample.bytes, row, position, which, holds) }
  }
}

spec fn holds_if_accepted(
  bytes: [u8],
  row: Row,
  position: Int,
  which: Try,
  holds: fn([u8]) -> Bool,
) -> Bool {
  row.verdicts.get(position) is some(:rejected | :unaltered)
    or holds_if_it_fits(which.input_for(row.damage.altered(bytes, position), bytes), holds)
}

spec fn holds_if_it_fits(input: [u8], holds: fn([u8]) -> Bool) -> Bool {
  input.size > Size.max_items() or holds(input)
}

fn not_canonical(trial: Trial, input: [u8]) -> Evidence {
  Evidence { fault: :not_canonical(trial), input }
}

// This compares every pair, and not just neighbors, so it needn't trust `is_before` to be an order.
pub fn against_sort_order<T: Owned>(
  sample: Encoded<T>,
  others: [Encoded<T>?],
  is_before: fn(T, T) -> Bool,
) -> Evidence? {
  claim (result is none) == every entry in others {
    if entry is some(other) {
      is_before(sample.value, other.value) == (sample.bytes < other.bytes)
    }
  }

  claim if result is some(found) {
    found.fault is :out_of_order(at)
      and found.input == sample.bytes
      and others.get(at) is some(some(other))
      and is_before(sample.value, other.value) != (sample.bytes < other.bytes)
  }

  for index in 0..others.size {
    other = others[index] else continue
    if is_before(sample.value, other.value) != (sample.bytes < other.bytes) {
      return Evidence { fault: :out_of_order(index), input: sample.bytes }
    }
  }

  none
}

pub fn against_detecting_damage<T: Owned>(
  sample: Encoded<T>,
  decode: fn([u8]) -> Message<T>?,
  same: fn(T, T) -> Bool,
) -> Evidence? {
  claim (result is none) == every position in 0..sample.map.bytes.size {
    every row in sample.map.rows { row.verdicts[position] != :changed }
  }

  spec bytes = sample.bytes
  spec is_true = sample.is_true(decode, same)

  claim if is_true {
    (result is none) == rules.detects_damage(
      bytes,
      sample.intact_value(),
      sample.framing,
      sample.kinds,
      decode,
      same,
    )
  }

  claim if is_true and result is some(found) {
    found.has_its_input(sample, [])
      and rules.is_misread(found.fault, found.input, sample.value, bytes, decode, same)
      and rules.trial_in(found.fault) is :damaged(_, _) | :damaged_and_followed(_, _)
  }

  map = sample.map
  for position in 0..map.bytes.size {
    row = map.rows.first_where(each_row => each_row.verdicts[position] == :changed) else continue
    return tries.silent_change(sample, position, row.damage, decode, same)
  }

  none
}

// Looks among the verdicts for damage in place at the promise's name, for one that it rules out.
pub fn against_field<T: Owned>(
  sample: Encoded<T>,
  promise: Promise<T>,
  name: Str,
  decode: fn([u8]) -> Message<T>?,
  same: fn(T, T) -> Bool,
) -> Evidence? {
  spec bytes = sample.bytes
  spec fields = sample.listed
  spec is_true = sample.is_true(decode, same)

  claim if is_true {
    (result is none) == rules.protects(
      promise,
      name,
      fields,
      bytes,
      sample.intact_value(),
      sample.framing,
      sample.kinds,
      decode,
      same,
    )
  }

  claim if is_true and result is some(found) {
    found.has_its_input(sample, []) and match found.fault {
      :bad_layout(field) => rules.is_first_bad_field(field, fields, bytes.size)
      else => rules.is_misread(found.fault, found.input, sample.value, bytes, decode, same)
        and rules.trial_in(found.fault) is :damaged(_, _) | :damaged_and_followed(_, _)
    }
  }

  if sample.layout.bad_field is some(field) {
    return Evidence { fault: :bad_layout(field), input: sample.bytes }
  }

  for position in 0..sample.bytes.size {
    if sample.layout.name_at(position) != name { continue }
    for row in sample.map.rows {
      if not row.damage.is_in_place() { continue }
      if offense(sample, promise, position, row, decode, same) is some(found) { return found }
    }
  }

  none
}

// The evidence for the row's verdict at this position, if the promise rules that verdict out.
fn offense<T: Owned>(
  sample: Encoded<T>,
  promise: Promise<T>,
  position: Size,
  row: Row,
  decode: fn([u8]) -> Message<T>?,
  same: fn(T, T) -> Bool,
) -> Evidence? {
  match (promise, row.verdicts[position]) {
    (:rejects_damage_to(_) | :detects_damage_to(_) | :ignores_damage_to(_), :changed) =>
      tries.silent_change(sample, position, row.damage, decode, same)
    (:rejects_damage_to(_), :ignored) => tries.acceptance(sample, position, row.damage, decode)
    (:ignores_damage_to(_), :rejected) => tries.rejection(sample, position, row.damage)
    else => none
  }
}
