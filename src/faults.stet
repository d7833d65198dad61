// Looks for evidence that one sample breaks one promise. src/canonical.stet does that for
// `:canonical`.

import ./byte_map { Row }
import ./evidence { Evidence }
import ./format { Message }
import ./promises { Fault, Promise, Trial }
import ./rules
import ./samples { Encoded }
import ./tries

pub fn against_round_trip<T: Owned>(sample: Encoded<T>, same: fn(T, T) -> Bool) -> Evidence? {
  if sample.decoded is some(message) and not same(message.value, sample.value) {
    return Evidence { fault: :wrong_value(:intact), input: sample.bytes }
  }

  against_reading_in_full(sample)
}

fn against_reading_in_full<T: Owned>(sample: Encoded<T>) -> Evidence? {
  message = sample.decoded else return Evidence { fault: :rejected(:intact), input: sample.bytes }
  if message.size == sample.bytes.size { return none }
  Evidence { fault: :wrong_size(:intact, message.size), input: sample.bytes }
}

pub fn against_marked_end<T: Owned>(
  sample: Encoded<T>,
  others: [Encoded<T>?],
  decode: fn([u8]) -> Message<T>?,
  same: fn(T, T) -> Bool,
) -> Evidence? {
  spec bytes = sample.bytes
  spec is_read = sample.decoded is some(message) and message.size == bytes.size
  spec survives_joins = every other in others {
    if other is some(next) {
      rules.survives_join(bytes, next.bytes, sample.intact_value(), sample.framing, decode, same)
    }
  }

  claim (result is none)
    == (is_read and survives_joins and not rules.accepts_a_prefix(bytes, decode))
  claim if result is some(found) and identical(sample.decoded, decode(bytes)) {
    found.has_its_input(sample, others)
      and rules.is_misread(found.fault, found.input, sample.value, bytes, decode, same)
  }

  for size in 0..sample.bytes.size {
    prefix = sample.bytes[..size]
    if decode(prefix) is not none {
      return Evidence { fault: :accepted(:cut(size)), input: prefix }
    }
  }

  // A decoder that never finds the end mustn't pass for having rejected every prefix.
  if against_reading_in_full(sample) is some(evidence) { return evidence }

  for index in 0..others.size {
    next = others[index] else continue
    input = concat([sample.bytes, next.bytes])
    if fault_in_join(sample, :joined(index), decode(input), same) is some(fault) {
      return Evidence { fault, input }
    }
  }

  none
}

// A stream's decoder has to stop where the first message ends. One that expects a single message
// may refuse the extra bytes or leave them. Neither may let them get into the value.
fn fault_in_join<T: Owned>(
  first: Encoded<T>,
  trial: Trial,
  decoded: Message<T>?,
  same: fn(T, T) -> Bool,
) -> Fault? {
  message = decoded else return if first.framing == :stream { :rejected(trial) } else { none }
  if not first.means(message.value, same) { return :wrong_value(trial) }
  if first.framing == :stream and message.size != first.bytes.size {
    return :wrong_size(trial, message.size)
  }

  none
}

// This compares every pair, and not just neighbors, so it needn't trust `is_before` to be an order.
pub fn against_sort_order<T: Owned>(
  sample: Encoded<T>,
  others: [Encoded<T>?],
  is_before: fn(T, T) -> Bool,
) -> Evidence? {
  claim (result is none) == every entry in others {
    if entry is some(other) {
      is_before(sample.value, other.value) == (sample.bytes < other.bytes)
    }
  }

  claim if result is some(found) {
    found.fault is :out_of_order(at)
      and found.input == sample.bytes
      and others.get(at) is some(some(other))
      and is_before(sample.value, other.value) != (sample.bytes < other.bytes)
  }

  for index in 0..others.size {
    other = others[index] else continue
    if is_before(sample.value, other.value) != (sample.bytes < other.bytes) {
      return Evidence { fault: :out_of_order(index), input: sample.bytes }
    }
  }

  none
}

pub fn against_detecting_damage<T: Owned>(
  sample: Encoded<T>,
  decode: fn([u8]) -> Message<T>?,
  same: fn(T, T) -> Bool,
) -> Evidence? {
  claim (result is none) == every position in 0..sample.map.bytes.size {
    every row in sample.map.rows { row.verdicts[position] != :changed }
  }

  spec bytes = sample.bytes
  spec is_true = sample.is_true(decode, same)

  claim if is_true {
    (result is none) == rules.detects_damage(
      bytes,
      sample.intact_value(),
      sample.framing,
      sample.kinds,
      decode,
      same,
    )
  }

  claim if is_true and result is some(found) {
    found.has_its_input(sample, [])
      and rules.is_misread(found.fault, found.input, sample.value, bytes, decode, same)
      and rules.trial_in(found.fault) is :damaged(_, _) | :damaged_and_followed(_, _)
  }

  map = sample.map
  for position in 0..map.bytes.size {
    row = map.rows.first_where(each_row => each_row.verdicts[position] == :changed) else continue
    return tries.silent_change(sample, position, row.damage, decode, same)
  }

  none
}

// Looks among the verdicts for damage in place at the promise's name, for one that it rules out.
pub fn against_field<T: Owned>(
  sample: Encoded<T>,
  promise: Promise<T>,
  name: Str,
  decode: fn([u8]) -> Message<T>?,
  same: fn(T, T) -> Bool,
) -> Evidence? {
  spec bytes = sample.bytes
  spec fields = sample.listed
  spec is_true = sample.is_true(decode, same)

  claim if is_true {
    (result is none) == rules.protects(
      promise,
      name,
      fields,
      bytes,
      sample.intact_value(),
      sample.framing,
      sample.kinds,
      decode,
      same,
    )
  }

  claim if is_true and result is some(found) {
    found.has_its_input(sample, []) and match found.fault {
      :bad_layout(field) => rules.is_first_bad_field(field, fields, bytes.size)
      else => rules.is_misread(found.fault, found.input, sample.value, bytes, decode, same)
        and rules.trial_in(found.fault) is :damaged(_, _) | :damaged_and_followed(_, _)
    }
  }

  if sample.layout.bad_field is some(field) {
    return Evidence { fault: :bad_layout(field), input: sample.bytes }
  }

  for position in 0..sample.bytes.size {
    invariant every earlier in 0..position {
      if rules.name_of(earlier, fields, bytes.size) == name and is_true {
        every row in sample.map.rows { is_allowed(promise, row, earlier) }
      }
    }

    if sample.layout.name_at(position) != name { continue }
    for at, row in sample.map.rows {
      invariant every done in sample.map.rows[..at] { is_allowed(promise, done, position) }

      if not row.damage.is_in_place() { continue }
      if offense(sample, promise, position, row, decode, same) is some(found) { return found }
    }
  }

  none
}

// The evidence for the row's verdict at this position, if the promise rules that verdict out.
fn offense<T: Owned>(
  sample: Encoded<T>,
  promise: Promise<T>,
  position: Size,
  row: Row,
  decode: fn([u8]) -> Message<T>?,
  same: fn(T, T) -> Bool,
) -> Evidence? {
  claim row.verdicts.get(position) is some(verdict)
    and (result is not none) == rules.rules_out(promise, verdict)

  match (promise, row.verdicts[position]) {
    (:rejects_damage_to(_) | :detects_damage_to(_) | :ignores_damage_to(_), :changed) =>
      tries.silent_change(sample, position, row.damage, decode, same)
    (:rejects_damage_to(_), :ignored) => tries.acceptance(sample, position, row.damage, decode)
    (:ignores_damage_to(_), :rejected) => tries.rejection(sample, position, row.damage)
    else => none
  }
}

spec fn is_allowed<T>(promise: Promise<T>, row: Row, position: Int) -> Bool {
  if rules.keeps_the_size(row.damage) and row.verdicts.get(position) is some(verdict) {
    not rules.rules_out(promise, verdict)
  }
}
