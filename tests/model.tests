// Compares the package with a plain reading of each promise, on formats that are generated. Each
// is a sound format with a few quirks, so that promises are both kept and broken.

import roundtrip {
  Breach, Damage, Promise, Trial, Verdict, ascending, check, check_stream, descending,
}
import ./formats { Refused }

// With so few values, samples often repeat and damage often turns one into another.
type Value = u8 where it < 4

// Makes the decoder give another answer for about one input in sixteen.
data Quirk { bucket: u8, answer: (Value, Taken)? }
type Taken = Int where -1 <= it <= 5

data Format {
  is_stream: Bool,
  // Whether each value is followed by a copy of itself.
  is_doubled: Bool,
  // Other bytes for some values, where none makes the encoder refuse the value.
  exceptions: List<(Value, Short?)>,
  quirks: List<Quirk>,
  // Whether the decoder rejects by failing, and not by returning none.
  is_failing: Bool,
  sameness: Sameness,
} where exceptions.size <= 2 and quirks.size <= 3

// The caller's `same` may be coarser than `==`, or may find a value unlike itself, as NaN is.
// With `zero_is_two`, no damage turns a sample into its twin, but damage to another sample can.
type Sameness = exact | in_pairs | zero_is_two | except_one

type Short = List<Value> where it.size <= 3
type Samples = List<Value> where it.size <= 5

fn Format.encode(self, value: u8) -> List<u8>? {
  for (special, bytes) in @exceptions {
    if special == value { return (try bytes).map(byte => u8(byte)) }
  }

  if @is_doubled { [value, value] } else { [value] }
}

fn Format.read(self, input: [u8]) -> (u8, Int)? {
  bucket = (input.size * 5 + input.sum(byte => Int(byte) * 3)) % 16
  for quirk in @quirks {
    if Int(quirk.bucket) % 16 != bucket { continue }
    (value, taken) = try quirk.answer
    return (value, if @is_stream { taken } else { input.size })
  }

  size = if @is_doubled { 2 } else { 1 }
  if input.size < size or input[0] != input[size - 1] { return none }
  if input.size > size and not @is_stream { return none }
  (input[0], size)
}

fn Format.same(self, a: u8, b: u8) -> Bool {
  match @sameness {
    :exact => a == b
    :in_pairs => a / 2 == b / 2
    :zero_is_two => a == b or (a, b) is (0, 2) | (2, 0)
    :except_one => a == b and a != 1
  }
}

const kinds: List<Damage> = [:flip(3), :increment, :decrement, :drop, :repeat, :insert(1)]

// The bytes after each of `kinds`, in the same order.
fn alterations(bytes: [u8], at: Int) -> List<List<u8>> {
  byte = bytes[at]
  middles: List<List<u8>> = [[byte ^ 3], [byte +% 1], [byte -% 1], [], [byte, byte], [1, byte]]
  middles.map(middle => concat([bytes[..at], middle, bytes[at + 1..]]))
}

fn Format.verdict(self, sample: u8, bytes: [u8], damaged: [u8]) -> Verdict {
  (intact, _) = @read(bytes) else (sample, 0)
  is_delimited = @is_stream and [copy bytes, concat([bytes, bytes])].all(input => {
    @read(input) is some((value, size))
      and size == bytes.size
      and (input == bytes or @same(value, intact))
  })

  inputs: List<List<u8>> = if is_delimited {
    [damaged, concat([damaged, bytes])]
  } else {
    [damaged]
  }

  verdicts = inputs.map(input => {
    (value, size) = @read(input) else return Verdict.rejected
    if not @same(value, intact) { return :changed }
    if is_delimited and loses_its_place(input, size, damaged, bytes) { :changed } else { :ignored }
  })

  if verdicts.has(:changed) {
    :changed
  } else if verdicts.has(:ignored) {
    :ignored
  } else {
    :rejected
  }
}

fn loses_its_place(input: [u8], size: Int, damaged: [u8], bytes: [u8]) -> Bool {
  not [damaged, bytes].any(message => size == message.size and input.starts_with(message))
}

fn Format.keeps(self, promise: Promise<u8>, sample: u8, samples: [u8]) -> Bool {
  bytes = @encode(sample) else return false
  (intact, taken) = @read(bytes) else (sample, -1)
  prefixes = List.filled_by(bytes.size, size => copy bytes[..size])
  joins = samples.filter_map(other => bytes + try @encode(other))
  damaged = List.filled_by(bytes.size, at => alterations(bytes, at)).flat_map(altered => altered)
  strays = List.filled_by(256, byte => bytes + [u8(byte)])
  unjoined = [bytes] + prefixes + damaged
  twins = samples.filter(other => @same(sample, other)).filter_map(other => @encode(other))

  match promise {
    :round_trips => taken == bytes.size and @same(intact, sample)
    :marks_its_end => taken == bytes.size
      and prefixes.all(prefix => @read(prefix) is none)
      and joins.all(join => match @read(join) {
        none => not @is_stream
        some((value, size)) => @same(value, intact) and (size == bytes.size or not @is_stream)
      })
    :canonical => twins.all(twin => twin == bytes)
      and (unjoined + joins + strays).all(input => @is_canonical(input, bytes, intact))
      and not unjoined.any(input => @respells_a_sample(input, samples))
    :sorts_by(is_before) => samples.all(other => {
      other_bytes = @encode(other) else return true
      is_before(sample, other) == (bytes < other_bytes)
    })
    :detects_damage => damaged.all(input => @verdict(sample, bytes, input) != :changed)
    else => panic("the model has no layouts")
  }
}

// Whether the input is rejected, or is its value's one encoding. `bytes` decode to `intact`.
fn Format.is_canonical(self, input: [u8], bytes: [u8], intact: u8) -> Bool {
  (value, size) = @read(input) else return true
  if size < 0 or size > input.size { return false }
  @encode(value) == copy input[..size] and (not @same(value, intact) or input[..size] == bytes)
}

// Whether the decoder gets some sample's value from bytes that aren't that sample's.
fn Format.respells_a_sample(self, input: [u8], samples: [u8]) -> Bool {
  (value, size) = @read(input) else return false
  samples.any(sample => {
    bytes = @encode(sample) else return false
    @same(value, sample) and not (size == bytes.size and input.starts_with(bytes))
  })
}

// The input that a trial describes, or none if there's no such trial.
fn Format.input_of(self, trial: Trial, bytes: [u8], samples: [u8]) -> List<u8>? {
  match trial {
    :intact => copy bytes
    :cut(size) => if size < bytes.size { copy bytes[..size] } else { none }
    :joined(next) => concat([bytes, try @encode(try samples.get(next))])
    :damaged(at, damage) => alterations(bytes, at)[try kinds.find(damage)]
    :stray_byte(byte) => concat([bytes, [byte]])
    :damaged_and_followed(at, damage) =>
      concat([alterations(bytes, at)[try kinds.find(damage)], bytes])
  }
}

// Whether the breach has the input that its fault describes, and the format does that with it.
fn Format.shows(self, breach: Breach<u8>, samples: [u8]) -> Bool {
  sample = samples[breach.sample]
  input = breach.input
  bytes = @encode(sample) else return breach.fault == :not_encoded and input.is_empty()
  (intact, _) = @read(bytes) else (sample, 0)
  trial = match breach.fault {
    :not_encoded | :bad_layout(_) => return false
    :rejected(made) | :accepted(made) | :wrong_value(made) | :not_canonical(made) => made
    :wrong_size(made, _) => made
    :encoded_differently(_) | :out_of_order(_) => Trial.intact
  }

  answer = @read(input)
  @input_of(trial, bytes, samples) == input and match breach.fault {
    :not_encoded | :bad_layout(_) => false
    :rejected(_) => answer is none
    :accepted(_) => answer is not none
    :wrong_value(_) => answer is some((value, _))
      and not @same(value, if trial == :intact { sample } else { intact })
    :wrong_size(:damaged(at, damage), size)
      | :wrong_size(:damaged_and_followed(at, damage), size) => answer is some((value, taken))
        and taken == size
        and @same(value, intact)
        and @input_of(:damaged(at, damage), bytes, samples) is some(damaged)
        and loses_its_place(input, size, damaged, bytes)
    :wrong_size(_, size) => answer is some((_, taken)) and taken == size and size != bytes.size
    :not_canonical(_) =>
      not @is_canonical(input, bytes, intact) or @respells_a_sample(input, samples)
    :encoded_differently(other) => @same(sample, samples[other])
      and @encode(samples[other]) is some(other_bytes)
      and other_bytes != bytes
    :out_of_order(other) => breach.promise is :sorts_by(is_before)
      and @encode(samples[other]) is some(other_bytes)
      and is_before(sample, samples[other]) != (bytes < other_bytes)
  }
}

fn Format.check(self, samples: [u8], promises: [Promise<u8>]) -> roundtrip.Report<u8> {
  if @is_stream {
    check_stream(
      samples,
      value => @encode_or_fail(value),
      input => @read_or_fail(input),
      promises,
      (a, b) => @same(a, b),
      damage: kinds,
    )
  } else {
    check(
      samples,
      value => @encode_or_fail(value),
      input => (try @read_or_fail(input)).0,
      promises,
      (a, b) => @same(a, b),
      damage: kinds,
    )
  }
}

fn Format.encode_or_fail(self, value: u8) -> List<u8> { @encode(value) else fail Refused {} }

fn Format.read_or_fail(self, input: [u8]) -> (u8, Int)? {
  answer = @read(input)
  if answer is none and @is_failing { fail Refused {} }
  answer
}

const all_promises: List<Promise<u8>> = [
  :round_trips,
  :marks_its_end,
  :sorts_by(descending),
  :canonical,
  :sorts_by(ascending),
  :detects_damage,
]

test "exactly the declared promises that the model breaks are reported" (
  format: Format,
  values: Samples,
  is_declared: [Bool; 6],
) {
  samples = values.map(value => u8(value))
  var declared = List<Promise<u8>>(), expected = List<(Promise<u8>, Int)>()
  for at, promise in all_promises {
    if not is_declared[at] { continue }
    declared.push(promise)
    for index, sample in samples {
      if not format.keeps(promise, sample, samples) { expected.push((promise, index)) }
    }
  }

  report = format.check(samples, declared)
  expect report.broken.map(breach => (breach.promise, Int(breach.sample))) == expected
}

fn Format.status(self, promise: Promise<u8>, samples: [u8]) -> Str {
  if samples.any(sample => not @keeps(promise, sample, samples)) { return "BROKEN" }

  accepted = samples.filter_map(sample => @encode(sample)).filter(bytes => @read(bytes) is not none)
  is_untried = samples.is_empty()
    or (promise is :sorts_by(_) and samples.size < 2)
    or (promise == :canonical and accepted.is_empty())
    or (promise == :detects_damage and accepted.sum(bytes => bytes.size * kinds.size) == 0)
  if is_untried { "untried" } else { "kept" }
}

test "each promise is called broken, untried or kept, as the model has it" (
  format: Format,
  values: Samples,
) {
  samples = values.map(value => u8(value))
  report = format.check(samples, all_promises)
  expect report.untried
    == all_promises.filter(promise => format.status(promise, samples) == "untried")
  expect "{report}".lines()[1..].filter(line => not line.starts_with(" ")).map(line => copy line)
    == all_promises.map(promise => "{format.status(promise, samples)}: {promise}")
}

test "each breach's input shows its fault again" (format: Format, values: Samples) {
  samples = values.map(value => u8(value))
  for breach in format.check(samples, all_promises).broken { expect format.shows(breach, samples) }
}

test "each verdict is what the decoder did" (format: Format, sample: Value) {
  report = format.check([sample], [])
  expect report.maps[0]?.bytes == format.encode(sample)

  map = report.maps[0] else return
  for at in 0..map.bytes.size {
    for kind, damaged in alterations(map.bytes, at) {
      expect map.verdict(at, kinds[kind]) == format.verdict(sample, map.bytes, damaged)
    }
  }
}
