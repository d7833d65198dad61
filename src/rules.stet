// What a report has to say, stated apart from the code that works it out. Only claims use this.
//
// These look at nothing but the samples and the caller's functions, and share no helper with the
// code, so that one slip can't change both. `encode` and `decode` return none for what they refuse.

import ./breaches { Breach }
import ./byte_map { ByteMap, Row, Verdict }
import ./damage { Damage }
import ./format { Framing, Message, Setup }
import ./layout { Field }
import ./promises { Fault, Promise, Trial }
import ./summary { Summary, Tally }

// A proof's lists have no size limit, but no decoder can be given more than a real one holds.
pub spec fn answer<T>(input: [u8], decode: fn([u8]) -> Message<T>?) -> Message<T>? {
  if input.size <= Size.max_items() { decode(input) } else { none }
}

// What a sample's bytes stand for: the value that they decode to, or else the sample.
pub spec fn intact_value<T>(sample: T, bytes: [u8], decode: fn([u8]) -> Message<T>?) -> T {
  if answer(bytes, decode) is some(message) { message.value } else { sample }
}

// A stream's intact bytes are read in full and with one value, alone and followed by themselves.
pub spec fn is_delimited<T>(
  bytes: [u8],
  framing: Framing,
  decode: fn([u8]) -> Message<T>?,
  same: fn(T, T) -> Bool,
) -> Bool {
  framing == :stream
    and answer(bytes, decode) is some(alone)
    and answer(bytes + bytes, decode) is some(followed)
    and alone.size == bytes.size
    and followed.size == bytes.size
    and same(followed.value, alone.value)
}

// Whether the first `size` bytes of the input are exactly this message.
pub spec fn takes(input: [u8], size: Int, message: [u8]) -> Bool {
  0 <= size <= input.size and input[..size] == message
}

// One try of a stream's damaged message, with or without another after it.
pub spec fn verdict_on_try<T>(
  input: [u8],
  damaged: [u8],
  bytes: [u8],
  intact: T,
  decode: fn([u8]) -> Message<T>?,
  same: fn(T, T) -> Bool,
) -> Verdict {
  message = answer(input, decode) else return :rejected
  keeps_its_place = takes(input, message.size, damaged) or takes(input, message.size, bytes)
  if not (same(message.value, intact) and keeps_its_place) { return :changed }

  is_read_again = input.size > damaged.size and not takes(input, message.size, damaged)
  if is_read_again and misreads(input[message.size..], intact, decode, same) {
    :changed
  } else {
    :ignored
  }
}

// The decoder accepts what it had left, but doesn't take all of it as the intact value.
pub spec fn misreads<T>(
  left: [u8],
  intact: T,
  decode: fn([u8]) -> Message<T>?,
  same: fn(T, T) -> Bool,
) -> Bool {
  answer(left, decode) is some(next) and not (next.size == left.size and same(next.value, intact))
}

// The worse of its two tries.
pub spec fn verdict_on_both_tries<T>(
  damaged: [u8],
  bytes: [u8],
  intact: T,
  decode: fn([u8]) -> Message<T>?,
  same: fn(T, T) -> Bool,
) -> Verdict {
  alone = verdict_on_try(damaged, damaged, bytes, intact, decode, same)
  followed = verdict_on_try(damaged + bytes, damaged, bytes, intact, decode, same)
  if alone == :changed or followed == :changed { return :changed }
  if alone == :ignored or followed == :ignored { :ignored } else { :rejected }
}

// The map's one verdict on a damaged message that was made from `bytes`.
pub spec fn verdict_on<T>(
  damaged: [u8],
  bytes: [u8],
  intact: T,
  framing: Framing,
  decode: fn([u8]) -> Message<T>?,
  same: fn(T, T) -> Bool,
) -> Verdict {
  if damaged == bytes { return :unaltered }
  if is_delimited(bytes, framing, decode, same) {
    return verdict_on_both_tries(damaged, bytes, intact, decode, same)
  }

  message = answer(damaged, decode) else return :rejected
  if same(message.value, intact) { :ignored } else { :changed }
}

// The map is of these bytes and kinds of damage, and each verdict is what the decoder does.
pub spec fn is_true_map<T>(
  map: ByteMap,
  sample: T,
  bytes: [u8],
  framing: Framing,
  kinds: [Damage],
  decode: fn([u8]) -> Message<T>?,
  same: fn(T, T) -> Bool,
) -> Bool {
  intact = intact_value(sample, bytes, decode)
  map.covers(bytes, kinds) and every row in map.rows {
    every position in 0..bytes.size {
      row.verdicts[position]
        == verdict_on(row.damage.altered(bytes, position), bytes, intact, framing, decode, same)
    }
  }
}

// Each sample that encodes has a true map, and no other has any.
pub spec fn are_true_maps<T>(
  maps: [ByteMap?],
  setup: Setup<T>,
  encode: fn(T) -> List<u8>?,
  decode: fn([u8]) -> Message<T>?,
  same: fn(T, T) -> Bool,
) -> Bool {
  maps.size == setup.samples.size and every index, sample in setup.samples {
    match encode(sample) {
      some(bytes) => maps[index] is some(map)
        and is_true_map(map, sample, bytes, setup.framing, setup.kinds, decode, same)
      none => maps[index] is none
    }
  }
}

// The fields that are listed for a sample's bytes.
pub spec fn listed_for<T>(
  sample: T,
  encode: fn(T) -> List<u8>?,
  fields_of: fn(T, [u8]) -> List<Field>,
) -> List<Field> {
  if encode(sample) is some(bytes) { fields_of(sample, bytes) } else { [] }
}

// Whether one sample, with these fields, keeps one promise, as README.md's table has it.
pub spec fn keeps<T>(
  promise: Promise<T>,
  sample: T,
  fields: [Field],
  setup: Setup<T>,
  encode: fn(T) -> List<u8>?,
  decode: fn([u8]) -> Message<T>?,
  same: fn(T, T) -> Bool,
) -> Bool {
  opaque

  bytes = encode(sample) else return false
  intact = intact_value(sample, bytes, decode)
  match promise {
    :round_trips => is_read_in_full(bytes, decode) and same(intact, sample)
    :marks_its_end => is_read_in_full(bytes, decode)
      and not accepts_a_prefix(bytes, decode)
      and every other in setup.samples {
        if encode(other) is some(next) {
          survives_join(bytes, next, intact, setup.framing, decode, same)
        }
      }
    :canonical => is_canonical_alone(bytes, intact, setup.kinds, encode, decode, same)
      and is_canonical_before_any_byte(bytes, intact, encode, decode, same)
      and every other in setup.samples {
        if encode(other) is some(next) {
          (next == bytes or not same(sample, other))
            and is_canonical(bytes + next, bytes, intact, encode, decode, same)
            and never_respells(bytes, setup.kinds, other, next, decode, same)
        }
      }
      and if is_delimited(bytes, setup.framing, decode, same) {
        is_canonical_when_followed(bytes, intact, setup.kinds, encode, decode, same)
          and every other in setup.samples {
            if encode(other) is some(next) {
              never_respells_when_followed(bytes, setup.kinds, other, next, decode, same)
            }
          }
      }
    :sorts_by(is_before) => every other in setup.samples {
      if encode(other) is some(next) { is_before(sample, other) == (bytes < next) }
    }
    :detects_damage => detects_damage(bytes, intact, setup.framing, setup.kinds, decode, same)
    :rejects_damage_to(name) | :detects_damage_to(name) | :ignores_damage_to(name) =>
      protects(promise, name, fields, bytes, intact, setup.framing, setup.kinds, decode, same)
  }
}

// No breach is of a promise that its sample keeps, and each has true evidence.
pub spec fn are_real<T>(
  broken: [Breach<T>],
  setup: Setup<T>,
  encode: fn(T) -> List<u8>?,
  decode: fn([u8]) -> Message<T>?,
  same: fn(T, T) -> Bool,
  fields_of: fn(T, [u8]) -> List<Field>,
) -> Bool {
  every breach in broken {
    setup.samples.get(breach.sample) is some(sample)
      and not keeps(
        breach.promise,
        sample,
        listed_for(sample, encode, fields_of),
        setup,
        encode,
        decode,
        same,
      )
      and shows(
        breach.fault,
        breach.input,
        breach.promise,
        sample,
        listed_for(sample, encode, fields_of),
        setup,
        encode,
        decode,
        same,
      )
  }
}

// Each sample that breaks this promise has a breach for it.
pub spec fn misses_none<T>(
  broken: [Breach<T>],
  promise: Promise<T>,
  setup: Setup<T>,
  encode: fn(T) -> List<u8>?,
  decode: fn([u8]) -> Message<T>?,
  same: fn(T, T) -> Bool,
  fields_of: fn(T, [u8]) -> List<Field>,
) -> Bool {
  every index, sample in setup.samples {
    keeps(promise, sample, listed_for(sample, encode, fields_of), setup, encode, decode, same)
      or blames(broken, promise, index)
  }
}

pub spec fn blames<T>(broken: [Breach<T>], promise: Promise<T>, sample: Int) -> Bool {
  any breach in broken {
    identical(breach.promise, promise) and breach.sample == sample
  }
}

// Nothing put the promise to the test, for one of the reasons that README.md lists.
pub spec fn has_no_test<T>(
  promise: Promise<T>,
  setup: Setup<T>,
  encode: fn(T) -> List<u8>?,
  decode: fn([u8]) -> Message<T>?,
  fields_of: fn(T, [u8]) -> List<Field>,
) -> Bool {
  setup.samples.size == 0 or match promise {
    :round_trips | :marks_its_end => false
    :sorts_by(_) => setup.samples.size < 2
    :canonical => every sample in setup.samples {
      if encode(sample) is some(bytes) { answer(bytes, decode) is none }
    }
    :detects_damage => every sample in setup.samples {
      if encode(sample) is some(bytes) and answer(bytes, decode) is not none {
        not damages(bytes, setup.kinds)
      }
    }
    :rejects_damage_to(name)
      | :detects_damage_to(name)
      | :ignores_damage_to(name) => every sample in setup.samples {
        if encode(sample) is some(bytes) and answer(bytes, decode) is not none {
          not damages_in_place(name, fields_of(sample, bytes), bytes, setup.kinds)
        }
      }
  }
}

// Whether any of these kinds makes the bytes differ, at any position.
pub spec fn damages(bytes: [u8], kinds: [Damage]) -> Bool {
  any position in 0..bytes.size {
    any damage in kinds { damage.altered(bytes, position) != bytes }
  }
}

pub spec fn is_untried<T>(
  promise: Promise<T>,
  setup: Setup<T>,
  encode: fn(T) -> List<u8>?,
  decode: fn([u8]) -> Message<T>?,
  same: fn(T, T) -> Bool,
  fields_of: fn(T, [u8]) -> List<Field>,
) -> Bool {
  has_no_test(promise, setup, encode, decode, fields_of) and every sample in setup.samples {
    keeps(promise, sample, listed_for(sample, encode, fields_of), setup, encode, decode, same)
  }
}

// `untried` has each of these promises that's untried, and nothing else.
pub spec fn lists_the_untried<T>(
  untried: [Promise<T>],
  promises: [Promise<T>],
  setup: Setup<T>,
  encode: fn(T) -> List<u8>?,
  decode: fn([u8]) -> Message<T>?,
  same: fn(T, T) -> Bool,
  fields_of: fn(T, [u8]) -> List<Field>,
) -> Bool {
  (every listed in untried {
    is_untried(listed, setup, encode, decode, same, fields_of)
      and any promise in promises { identical(promise, listed) }
  })
    and every promise in promises {
      if is_untried(promise, setup, encode, decode, same, fields_of) {
        any listed in untried { identical(listed, promise) }
      }
    }
}

// The list has nothing but what was declared, and leaves out nothing but repeats.
pub spec fn lists_each<T>(listed: [Promise<T>], declared: [Promise<T>], samples: [T]) -> Bool {
  (every promise in listed {
    any given in declared { identical(given, promise) }
  })
    and every given in declared {
      any promise in listed {
        identical(promise, given) or is_alike(promise, given, samples)
      }
    }
}

// Two promises are equal, and if they're orders, they also agree about every pair of samples.
pub spec fn is_alike<T>(one: Promise<T>, other: Promise<T>, samples: [T]) -> Bool {
  one == other
    and if one is :sorts_by(first) and other is :sorts_by(second) {
      every a in samples {
        every b in samples { first(a, b) == second(a, b) }
      }
    }
}

pub spec fn is_read_in_full<T>(bytes: [u8], decode: fn([u8]) -> Message<T>?) -> Bool {
  answer(bytes, decode) is some(message) and message.size == bytes.size
}

pub spec fn accepts_a_prefix<T>(bytes: [u8], decode: fn([u8]) -> Message<T>?) -> Bool {
  any size in 0..bytes.size { answer(bytes[..size], decode) is not none }
}

pub spec fn survives_join<T>(
  bytes: [u8],
  next: [u8],
  intact: T,
  framing: Framing,
  decode: fn([u8]) -> Message<T>?,
  same: fn(T, T) -> Bool,
) -> Bool {
  message = answer(bytes + next, decode) else return framing == :whole
  same(message.value, intact) and (framing == :whole or message.size == bytes.size)
}

// The input is rejected, or what's taken from it is just what the encoder writes for its value. If
// that's the same value as the sample's, it's the sample's bytes too.
pub spec fn is_canonical<T>(
  input: [u8],
  bytes: [u8],
  intact: T,
  encode: fn(T) -> List<u8>?,
  decode: fn([u8]) -> Message<T>?,
  same: fn(T, T) -> Bool,
) -> Bool {
  opaque

  message = answer(input, decode) else return true
  0 <= message.size <= input.size
    and encode(message.value) is some(written)
    and written == input[..message.size]
    and (written == bytes or not same(message.value, intact))
}

// That holds for the intact bytes, each prefix and each alteration.
pub spec fn is_canonical_alone<T>(
  bytes: [u8],
  intact: T,
  kinds: [Damage],
  encode: fn(T) -> List<u8>?,
  decode: fn([u8]) -> Message<T>?,
  same: fn(T, T) -> Bool,
) -> Bool {
  opaque

  is_canonical(bytes, bytes, intact, encode, decode, same) and every at in 0..bytes.size {
    is_canonical(bytes[..at], bytes, intact, encode, decode, same) and every damage in kinds {
      is_canonical(damage.altered(bytes, at), bytes, intact, encode, decode, same)
    }
  }
}

// It also holds for the intact bytes with any one byte after them.
pub spec fn is_canonical_before_any_byte<T>(
  bytes: [u8],
  intact: T,
  encode: fn(T) -> List<u8>?,
  decode: fn([u8]) -> Message<T>?,
  same: fn(T, T) -> Bool,
) -> Bool {
  opaque

  every byte: u8 {
    is_canonical(bytes + [byte], bytes, intact, encode, decode, same)
  }
}

// And it holds for each damaged message with the intact bytes after it.
pub spec fn is_canonical_when_followed<T>(
  bytes: [u8],
  intact: T,
  kinds: [Damage],
  encode: fn(T) -> List<u8>?,
  decode: fn([u8]) -> Message<T>?,
  same: fn(T, T) -> Bool,
) -> Bool {
  opaque

  every at in 0..bytes.size {
    every damage in kinds {
      damaged = damage.altered(bytes, at)
      damaged == bytes or is_canonical(damaged + bytes, bytes, intact, encode, decode, same)
    }
  }
}

// The decoder gets this value from the input, and what it takes isn't the value's `encoding`.
pub spec fn respells<T>(
  input: [u8],
  value: T,
  encoding: [u8],
  decode: fn([u8]) -> Message<T>?,
  same: fn(T, T) -> Bool,
) -> Bool {
  opaque

  message = answer(input, decode) else return false
  same(message.value, value)
    and not (0 <= message.size <= input.size and input[..message.size] == encoding)
}

// That doesn't happen with the intact bytes, any prefix or any alteration.
pub spec fn never_respells<T>(
  bytes: [u8],
  kinds: [Damage],
  value: T,
  encoding: [u8],
  decode: fn([u8]) -> Message<T>?,
  same: fn(T, T) -> Bool,
) -> Bool {
  opaque

  not respells(bytes, value, encoding, decode, same) and every at in 0..bytes.size {
    not respells(bytes[..at], value, encoding, decode, same) and every damage in kinds {
      not respells(damage.altered(bytes, at), value, encoding, decode, same)
    }
  }
}

// Nor with any damaged message that has the intact bytes after it.
pub spec fn never_respells_when_followed<T>(
  bytes: [u8],
  kinds: [Damage],
  value: T,
  encoding: [u8],
  decode: fn([u8]) -> Message<T>?,
  same: fn(T, T) -> Bool,
) -> Bool {
  opaque

  every at in 0..bytes.size {
    every damage in kinds {
      damaged = damage.altered(bytes, at)
      damaged == bytes or not respells(damaged + bytes, value, encoding, decode, same)
    }
  }
}

pub spec fn detects_damage<T>(
  bytes: [u8],
  intact: T,
  framing: Framing,
  kinds: [Damage],
  decode: fn([u8]) -> Message<T>?,
  same: fn(T, T) -> Bool,
) -> Bool {
  opaque

  every position in 0..bytes.size {
    every damage in kinds {
      verdict_on(damage.altered(bytes, position), bytes, intact, framing, decode, same) != :changed
    }
  }
}

// Whether the field at this place in the list makes the layout of `size` bytes bad.
pub spec fn is_bad_field(fields: [Field], at: Int, size: Int) -> Bool {
  fields.get(at) is some(field)
    and (field.start < 0
      or field.end < field.start
      or field.end > size
      or any earlier in 0..at { share_a_byte(fields[earlier], field) })
}

spec fn share_a_byte(one: Field, other: Field) -> Bool {
  max(one.start, other.start) < min(one.end, other.end)
}

pub spec fn is_good_layout(fields: [Field], size: Int) -> Bool {
  opaque

  every at in 0..fields.size { not is_bad_field(fields, at, size) }
}

pub spec fn is_first_bad_field(field: Field, fields: [Field], size: Int) -> Bool {
  opaque

  any at in 0..fields.size {
    fields[at] == field
      and is_bad_field(fields, at, size)
      and every earlier in 0..at { not is_bad_field(fields, earlier, size) }
  }
}

// The name that a position has, or none if it's unnamed, as all are in a bad layout.
pub spec fn name_of(position: Int, fields: [Field], size: Int) -> Text? {
  opaque

  // It makes no difference which field is looked at first.
  claim if is_good_layout(fields, size) {
    every field in fields {
      if field.start <= position < field.end { result == field.name }
    }
  }

  if not is_good_layout(fields, size) { return none }
  fields.first_where(field => field.start <= position < field.end)?.name
}

pub spec fn keeps_the_size(damage: Damage) -> Bool {
  damage is :flip(_) | :increment | :decrement | :set(_)
}

pub spec fn damages_in_place(name: Str, fields: [Field], bytes: [u8], kinds: [Damage]) -> Bool {
  any position in 0..bytes.size {
    name_of(position, fields, bytes.size) == name and any damage in kinds {
      keeps_the_size(damage) and damage.altered(bytes, position) != bytes
    }
  }
}

pub spec fn rules_out<T>(promise: Promise<T>, verdict: Verdict) -> Bool {
  match promise {
    :rejects_damage_to(_) => verdict is :ignored | :changed
    :detects_damage_to(_) => verdict == :changed
    :ignores_damage_to(_) => verdict is :rejected | :changed
    else => false
  }
}

// The layout is good, and no damage in place at this name gets a verdict that the promise rules
// out.
pub spec fn protects<T>(
  promise: Promise<T>,
  name: Str,
  fields: [Field],
  bytes: [u8],
  intact: T,
  framing: Framing,
  kinds: [Damage],
  decode: fn([u8]) -> Message<T>?,
  same: fn(T, T) -> Bool,
) -> Bool {
  opaque

  is_good_layout(fields, bytes.size) and every position in 0..bytes.size {
    every damage in kinds {
      if name_of(position, fields, bytes.size) == name and keeps_the_size(damage) {
        not rules_out(
          promise,
          verdict_on(damage.altered(bytes, position), bytes, intact, framing, decode, same),
        )
      }
    }
  }
}

// Whether the input is the one that the fault describes, and the format really does that with it.
pub spec fn shows<T>(
  fault: Fault,
  input: [u8],
  promise: Promise<T>,
  sample: T,
  fields: [Field],
  setup: Setup<T>,
  encode: fn(T) -> List<u8>?,
  decode: fn([u8]) -> Message<T>?,
  same: fn(T, T) -> Bool,
) -> Bool {
  opaque

  bytes = encode(sample) else return fault is :not_encoded and input.size == 0
  intact = intact_value(sample, bytes, decode)
  is_input_of(trial_in(fault), input, bytes, setup, encode) and match fault {
    :not_encoded => false
    :rejected(_) | :accepted(_) | :wrong_value(_) | :wrong_size(_, _) | :next_misread(_) =>
      is_misread(fault, input, sample, bytes, decode, same)
    :not_canonical(_) => not is_canonical(input, bytes, intact, encode, decode, same)
      or any other in setup.samples {
        encode(other) is some(encoding) and respells(input, other, encoding, decode, same)
      }
    :encoded_differently(at) => at < setup.samples.size
      and encode(setup.samples[at]) is some(other)
      and same(sample, setup.samples[at])
      and other != bytes
    :out_of_order(at) => at < setup.samples.size
      and encode(setup.samples[at]) is some(other)
      and promise is :sorts_by(is_before)
      and is_before(sample, setup.samples[at]) != (bytes < other)
    :bad_layout(field) => is_first_bad_field(field, fields, bytes.size)
  }
}

// The faults that are only about how the decoder reads one input.
pub spec fn is_misread<T>(
  fault: Fault,
  input: [u8],
  sample: T,
  bytes: [u8],
  decode: fn([u8]) -> Message<T>?,
  same: fn(T, T) -> Bool,
) -> Bool {
  message = answer(input, decode) else return fault is :rejected(_)
  match fault {
    :accepted(_) => true
    :wrong_value(:intact) => not same(message.value, sample)
    :wrong_value(_) => not same(message.value, intact_value(sample, bytes, decode))
    :wrong_size(:damaged(position, damage), size)
      | :wrong_size(:damaged_and_followed(position, damage), size) => message.size == size
        and same(message.value, intact_value(sample, bytes, decode))
        and not takes(input, size, damage.altered(bytes, position))
        and not takes(input, size, bytes)
    :wrong_size(_, size) => message.size == size and size != bytes.size
    :next_misread(:damaged_and_followed(position, damage)) => same(
      message.value,
      intact_value(sample, bytes, decode),
    )
      and takes(input, message.size, bytes)
      and not takes(input, message.size, damage.altered(bytes, position))
      and misreads(input[message.size..], intact_value(sample, bytes, decode), decode, same)
    else => false
  }
}

pub spec fn trial_in(fault: Fault) -> Trial {
  match fault {
    :rejected(trial) | :accepted(trial) | :wrong_value(trial) | :not_canonical(trial) => trial
    :wrong_size(trial, _) | :next_misread(trial) => trial
    :not_encoded | :encoded_differently(_) | :out_of_order(_) | :bad_layout(_) => :intact
  }
}

spec fn is_input_of<T>(
  trial: Trial,
  input: [u8],
  bytes: [u8],
  setup: Setup<T>,
  encode: fn(T) -> List<u8>?,
) -> Bool {
  match trial {
    :intact => input == bytes
    :cut(size) => size < bytes.size and input == bytes[..size]
    :joined(at) =>
      at < setup.samples.size and encode(setup.samples[at]) is some(next) and input == bytes + next
    :damaged(position, damage) =>
      position < bytes.size and setup.kinds.has(damage) and input == damage.altered(bytes, position)
    :stray_byte(byte) => input == bytes + [byte]
    :damaged_and_followed(position, damage) => position < bytes.size
      and setup.kinds.has(damage)
      and input == damage.altered(bytes, position) + bytes
  }
}

// One of the numbers in a summary's line.
pub spec type Column = bytes | in_place(Judged) | other(Judged) | unaltered

// The verdicts that damage can get if it alters the bytes.
pub spec type Judged = rejected | ignored | changed

spec fn Judged.verdict(self) -> Verdict {
  match self {
    :rejected => :rejected
    :ignored => :ignored
    :changed => :changed
  }
}

pub spec fn line(summary: Summary, name: Text?) -> Tally? {
  if name is some(given) { summary.named.get(given) } else { summary.unnamed }
}

// A line that's missing has counted nothing.
pub spec fn cell(found: Tally?, column: Column) -> Int {
  tally = found else return 0
  match column {
    :bytes => tally.bytes
    :in_place(:rejected) => tally.in_place.rejected
    :in_place(:ignored) => tally.in_place.ignored
    :in_place(:changed) => tally.in_place.changed
    :other(:rejected) => tally.other.rejected
    :other(:ignored) => tally.other.ignored
    :other(:changed) => tally.other.changed
    :unaltered => tally.unaltered
  }
}

// What one position of a map adds to a column.
pub spec fn count_at(rows: [Row], position: Int, column: Column) -> Int {
  match column {
    :bytes => 1
    :unaltered => rows.count(row => row.verdicts.get(position) == :unaltered)
    :in_place(judged) => rows.count(
      row => keeps_the_size(row.damage) and row.verdicts.get(position) == judged.verdict()
    )
    :other(judged) => rows.count(
      row => not keeps_the_size(row.damage) and row.verdicts.get(position) == judged.verdict()
    )
  }
}

// What a map's positions before `end` add, if they have this name.
pub spec fn count_in_map(
  map: ByteMap,
  fields: [Field],
  end: Int,
  name: Text?,
  column: Column,
) -> Int {
  if end <= 0 { return 0 }
  is_counted = name_of(end - 1, fields, map.bytes.size) == name
  count_in_map(map, fields, end - 1, name, column)
    + if is_counted { count_at(map.rows, end - 1, column) } else { 0 }
}

// The same, for the whole maps of the samples before `end`.
pub spec fn count_in_maps(
  maps: [ByteMap?],
  layouts: [List<Field>],
  end: Int,
  name: Text?,
  column: Column,
) -> Int {
  if end <= 0 { return 0 }
  earlier = count_in_maps(maps, layouts, end - 1, name, column)
  if maps.get(end - 1) is some(some(map)) and layouts.get(end - 1) is some(fields) {
    earlier + count_in_map(map, fields, map.bytes.size, name, column)
  } else {
    earlier
  }
}

pub spec fn layouts_of<T>(
  samples: [T],
  encode: fn(T) -> List<u8>?,
  fields_of: fn(T, [u8]) -> List<Field>,
) -> List<List<Field>> {
  samples.map(sample => listed_for(sample, encode, fields_of))
}

// It's the summary of the samples before `end`, whatever the order of its lines.
pub spec fn is_true_summary(
  summary: Summary,
  maps: [ByteMap?],
  layouts: [List<Field>],
  end: Int,
) -> Bool {
  opaque

  has_no_empty_unnamed(summary)
    and (every name: Text?, column: Column {
      cell(line(summary, name), column) == count_in_maps(maps, layouts, end, name, column)
    })
    and (every name: Text {
      summary.named.has(name) == any index in 0..end {
        maps.get(index) is some(some(map))
          and layouts.get(index) is some(fields)
          and lists_well(name, fields, map.bytes.size)
      }
    })
    and every index: Size {
      summary.bad_layouts.has(index)
        == (index < end
          and maps.get(index) is some(some(map))
          and layouts.get(index) is some(fields)
          and not is_good_layout(fields, map.bytes.size))
    }
}

pub spec fn has_no_empty_unnamed(summary: Summary) -> Bool {
  if summary.unnamed is some(tally) { tally.bytes > 0 }
}

spec fn lists_well(name: Str, fields: [Field], size: Int) -> Bool {
  is_good_layout(fields, size) and any field in fields { field.name == name }
}
