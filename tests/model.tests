// A plain reading of each promise, for formats that are generated. Each is a sound format with a
// few quirks, so that promises are both kept and broken. tests/against_model.tests compares the
// package with this, so it mustn't call the package.

import roundtrip { Breach, Counts, Damage, Fault, Field, Promise, Tally, Trial, Verdict }
import ./formats { Refused, field }

// With so few values, samples often repeat and damage often turns one into another.
pub type Value = u8 where it < 4

// Makes the decoder give another answer for about one input in sixteen.
pub data Quirk { bucket: u8, answer: (Value, Taken)? }
pub type Taken = Int where -1 <= it <= 5

pub data Format {
  is_stream: Bool,
  // Whether each value is followed by a copy of itself.
  is_doubled: Bool,
  // Other bytes for some values, where none makes the encoder refuse the value.
  exceptions: List<(Value, Encoding?)>,
  quirks: List<Quirk>,
  // Whether the decoder rejects by failing, and not by returning none.
  is_failing: Bool,
  sameness: Sameness,
  // A name for each byte that a message may have, which makes a good layout.
  names: [Name?; 3],
  // More fields for some values, which often make it bad.
  extras: List<Extra>,
  is_listed_backward: Bool,
  // The bytes to set, which a message often has already, and which other damage to try with them.
  set_bytes: List<Value>,
  mix: Mix,
} where exceptions.size <= 2 and quirks.size <= 3 and extras.size <= 3 and set_bytes.size <= 2

pub type Mix = sets_first | sets_last | only_sets

pub type Name = a | b
pub data Extra { value: Value, name: Name, start: Edge, end: Edge }
pub type Edge = Int where -1 <= it <= 3

// The caller's `same` may be coarser than `==`, or may find a value unlike itself, as NaN is.
// With `zero_is_two`, no damage turns a sample into its twin, but damage to another sample can.
pub type Sameness = exact | in_pairs | zero_is_two | except_one

pub type Encoding = List<Value> where it.size <= 3

pub fn Format.encode(self, value: u8) -> List<u8>? {
  for (special, bytes) in @exceptions {
    if special == value { return (try bytes).map(byte => u8(byte)) }
  }

  if @is_doubled { [value, value] } else { [value] }
}

fn Format.read(self, input: [u8]) -> (u8, Int)? {
  bucket = (input.size * 5 + input.sum(byte => Int(byte) * 3)) % 16
  for quirk in @quirks {
    if Int(quirk.bucket) % 16 != bucket { continue }
    (value, taken) = try quirk.answer
    return (value, if @is_stream { taken } else { input.size })
  }

  size = if @is_doubled { 2 } else { 1 }
  if input.size < size or input[0] != input[size - 1] { return none }
  if input.size > size and not @is_stream { return none }
  (input[0], size)
}

pub fn Format.same(self, a: u8, b: u8) -> Bool {
  match @sameness {
    :exact => a == b
    :in_pairs => a / 2 == b / 2
    :zero_is_two => a == b or (a, b) is (0, 2) | (2, 0)
    :except_one => a == b and a != 1
  }
}

pub fn Format.fields(self, value: u8, bytes: [u8]) -> List<Field> {
  var fields = List<Field>()
  for at in 0..bytes.size {
    if @names[at] is some(name) { fields.push(field(name.name, at, at + 1)) }
  }

  for extra in @extras {
    if extra.value == value { fields.push(field(extra.name.name, extra.start, extra.end)) }
  }

  if @is_listed_backward { fields.reversed() } else { fields }
}

pub fn Format.bad_field(self, value: u8, bytes: [u8]) -> Field? {
  var used = Set<Int>()
  for listed in @fields(value, bytes) {
    if listed.start < 0 or listed.end < listed.start or listed.end > bytes.size { return listed }
    for at in listed.start..listed.end {
      if used.has(at) { return listed }
      used.add(at)
    }
  }

  none
}

fn Format.name_at(self, at: Int, value: u8, bytes: [u8]) -> Text? {
  if @bad_field(value, bytes) is not none { return none }
  fields = @fields(value, bytes)
  (try fields.first_where(listed => listed.start <= at < listed.end)).name
}

const other_kinds: List<Damage> = [:flip(3), :increment, :decrement, :drop, :repeat, :insert(1)]

pub fn Format.kinds(self) -> List<Damage> {
  sets = Set.of(@set_bytes).keys().map(byte => Damage.set(byte))
  match @mix {
    :sets_first => sets + other_kinds
    :sets_last => other_kinds + sets
    :only_sets => sets
  }
}

// The bytes after each of `kinds`, in the same order.
pub fn Format.alterations(self, bytes: [u8], at: Int) -> List<List<u8>> {
  byte = bytes[at]
  @kinds().map(damage => {
    middle: List<u8> = match damage {
      :flip(mask) => [byte ^ mask]
      :increment => [byte +% 1]
      :decrement => [byte -% 1]
      :drop => []
      :repeat => [byte, byte]
      :insert(extra) => [extra, byte]
      :set(written) => [written]
    }

    concat([bytes[..at], middle, bytes[at + 1..]])
  })
}

// All of those that differ from the bytes, at any position.
fn Format.damaged(self, bytes: [u8]) -> List<List<u8>> {
  List
    .filled_by(bytes.size, at => @alterations(bytes, at))
    .flat_map(altered => altered)
    .filter(altered => altered != bytes)
}

pub fn Format.verdict(self, sample: u8, bytes: [u8], damaged: [u8]) -> Verdict {
  if damaged == bytes { return :unaltered }
  verdicts = @tries(sample, bytes, damaged).map(((_, verdict)) => verdict)
  if verdicts.has(:changed) {
    :changed
  } else if verdicts.has(:ignored) {
    :ignored
  } else {
    :rejected
  }
}

// Whether damage to these bytes gets a second try.
fn Format.is_delimited(self, bytes: [u8]) -> Bool {
  (intact, _) = @read(bytes) else return false
  @is_stream and [copy bytes, concat([bytes, bytes])].all(input => {
    @read(input) is some((value, size))
      and size == bytes.size
      and (input == bytes or @same(value, intact))
  })
}

// Each input that a damaged message is tried in, and the verdict on that try.
fn Format.tries(self, sample: u8, bytes: [u8], damaged: [u8]) -> List<(List<u8>, Verdict)> {
  (intact, _) = @read(bytes) else (sample, 0)
  is_delimited = @is_delimited(bytes)
  inputs: List<List<u8>> = if is_delimited {
    [damaged, concat([damaged, bytes])]
  } else {
    [damaged]
  }

  inputs.map(input => {
    (value, size) = @read(input) else return (input, Verdict.rejected)
    is_lost = is_delimited and loses_its_place(input, size, damaged, bytes)
    if is_lost or not @same(value, intact) { return (input, Verdict.changed) }

    is_read_again = is_delimited and input != damaged and input[..size] != damaged
    (input, if is_read_again and @misreads(input[size..], intact) { :changed } else { :ignored })
  })
}

// Whether the next read goes wrong, given all that the first one left.
fn Format.misreads(self, left: [u8], intact: u8) -> Bool {
  (value, size) = @read(left) else return false
  size != left.size or not @same(value, intact)
}

// One piece of damage.
pub data Hit { at: Size, damage: Damage, damaged: List<u8>, verdict: Verdict }

// All of the damage, by position and then by kind.
pub fn Format.all_hits(self, sample: u8, bytes: [u8]) -> List<Hit> {
  var hits = List<Hit>()
  for at in 0..bytes.size {
    for kind, damaged in @alterations(bytes, at) {
      if damaged == bytes { continue }
      hits.push(Hit {
        at,
        damage: @kinds()[kind],
        damaged,
        verdict: @verdict(sample, bytes, damaged),
      })
    }
  }

  hits
}

// The damage in place at this name.
fn Format.hits(self, name: Str, sample: u8, bytes: [u8]) -> List<Hit> {
  @all_hits(sample, bytes)
    .filter(hit => @name_at(hit.at, sample, bytes) == name and hit.damaged.size == bytes.size)
}

// Those whose verdicts the promise rules out.
pub fn Format.offenses(self, promise: Promise<u8>, sample: u8, bytes: [u8]) -> List<Hit> {
  name = name_in(promise) else return []
  @hits(name, sample, bytes).filter(hit => match promise {
    :rejects_damage_to(_) => hit.verdict != :rejected
    :ignores_damage_to(_) => hit.verdict != :ignored
    else => hit.verdict == :changed
  })
}

pub fn name_in(promise: Promise<u8>) -> Text? {
  match promise {
    :rejects_damage_to(name) | :detects_damage_to(name) | :ignores_damage_to(name) => name
    else => none
  }
}

fn loses_its_place(input: [u8], size: Int, damaged: [u8], bytes: [u8]) -> Bool {
  not [damaged, bytes].any(message => size == message.size and input.starts_with(message))
}

pub fn Format.keeps(self, promise: Promise<u8>, sample: u8, samples: [u8]) -> Bool {
  bytes = @encode(sample) else return false
  (intact, taken) = @read(bytes) else (sample, -1)
  prefixes = List.filled_by(bytes.size, size => copy bytes[..size])
  joins = samples.filter_map(other => bytes + try @encode(other))
  damaged = @damaged(bytes)

  match promise {
    :round_trips => taken == bytes.size and @same(intact, sample)
    :marks_its_end => taken == bytes.size
      and prefixes.all(prefix => @read(prefix) is none)
      and joins.all(join => match @read(join) {
        none => not @is_stream
        some((value, size)) => @same(value, intact) and (size == bytes.size or not @is_stream)
      })
    :canonical => @is_canonical_but_for_second_tries(sample, bytes, samples)
      and @second_encodings_when_followed(bytes, samples).is_empty()
    :sorts_by(is_before) => samples.all(other => {
      other_bytes = @encode(other) else return true
      is_before(sample, other) == (bytes < other_bytes)
    })
    :detects_damage => damaged.all(input => @verdict(sample, bytes, input) != :changed)
    :rejects_damage_to(_) | :detects_damage_to(_) | :ignores_damage_to(_) =>
      @bad_field(sample, bytes) is none and @offenses(promise, sample, bytes).is_empty()
  }
}

pub fn Format.is_canonical_but_for_second_tries(
  self,
  sample: u8,
  bytes: [u8],
  samples: [u8],
) -> Bool {
  (intact, _) = @read(bytes) else (sample, 0)
  prefixes = List.filled_by(bytes.size, size => copy bytes[..size])
  joins = samples.filter_map(other => concat([bytes, try @encode(other)]))
  strays = List.filled_by(256, byte => concat([bytes, [u8(byte)]]))
  unjoined = [copy bytes] + prefixes + @damaged(bytes)
  twins = samples.filter(other => @same(sample, other)).filter_map(other => @encode(other))
  twins.all(twin => twin == bytes)
    and (unjoined + joins + strays).all(input => @is_canonical(input, bytes, intact))
    and not unjoined.any(input => @respells_a_sample(input, samples))
}

// The second tries in which a second encoding is accepted, by position and then by kind.
pub fn Format.second_encodings_when_followed(self, bytes: [u8], samples: [u8]) -> List<Trial> {
  if not @is_delimited(bytes) { return [] }
  (intact, _) = @read(bytes) else panic("a delimited message is accepted")
  var trials = List<Trial>()
  for at in 0..bytes.size {
    for damage in @kinds() {
      trial = Trial.damaged_and_followed(at, damage)
      input = @input_of(trial, bytes, samples) else continue
      if not @is_canonical(input, bytes, intact) or @respells_a_sample(input, samples) {
        trials.push(trial)
      }
    }
  }

  trials
}

// Whether the input is rejected, or is its value's one encoding. `bytes` decode to `intact`.
fn Format.is_canonical(self, input: [u8], bytes: [u8], intact: u8) -> Bool {
  (value, size) = @read(input) else return true
  if size < 0 or size > input.size { return false }
  @encode(value) == copy input[..size] and (not @same(value, intact) or input[..size] == bytes)
}

// Whether the decoder gets some sample's value from bytes that aren't that sample's.
fn Format.respells_a_sample(self, input: [u8], samples: [u8]) -> Bool {
  (value, size) = @read(input) else return false
  samples.any(sample => {
    bytes = @encode(sample) else return false
    @same(value, sample) and not (size == bytes.size and input.starts_with(bytes))
  })
}

// The input that a trial describes, or none if there's no such trial.
fn Format.input_of(self, trial: Trial, bytes: [u8], samples: [u8]) -> List<u8>? {
  match trial {
    :intact => copy bytes
    :cut(size) => if size < bytes.size { copy bytes[..size] } else { none }
    :joined(next) => concat([bytes, try @encode(try samples.get(next))])
    :damaged(at, damage) => {
      damaged = @alterations(bytes, at)[try @kinds().find(damage)]
      if damaged == bytes { none } else { damaged }
    }
    :stray_byte(byte) => concat([bytes, [byte]])
    :damaged_and_followed(at, damage) =>
      concat([try @input_of(:damaged(at, damage), bytes, samples), bytes])
  }
}

// Whether the breach has the input that its fault describes, and the format does that with it.
pub fn Format.shows(self, breach: Breach<u8>, samples: [u8]) -> Bool {
  sample = samples[breach.sample]
  input = breach.input
  bytes = @encode(sample) else return breach.fault == :not_encoded and input.is_empty()
  (intact, _) = @read(bytes) else (sample, 0)
  trial = match breach.fault {
    :not_encoded => return false
    :rejected(made) | :accepted(made) | :wrong_value(made) | :not_canonical(made) => made
    :wrong_size(made, _) | :next_misread(made) => made
    :encoded_differently(_) | :out_of_order(_) | :bad_layout(_) => Trial.intact
  }

  answer = @read(input)
  @input_of(trial, bytes, samples) == input and match breach.fault {
    :not_encoded => false
    :bad_layout(blamed) => @bad_field(sample, bytes) == blamed
    :rejected(_) => answer is none
    :accepted(_) => answer is not none
    :wrong_value(_) => answer is some((value, _))
      and not @same(value, if trial == :intact { sample } else { intact })
    :wrong_size(:damaged(at, damage), size)
      | :wrong_size(:damaged_and_followed(at, damage), size) => answer is some((value, taken))
        and taken == size
        and @same(value, intact)
        and @input_of(:damaged(at, damage), bytes, samples) is some(damaged)
        and loses_its_place(input, size, damaged, bytes)
    :wrong_size(_, size) => answer is some((_, taken)) and taken == size and size != bytes.size
    :next_misread(_) => trial is :damaged_and_followed(_, _)
      and answer is some((value, taken))
      and @same(value, intact)
      and input.slice(0, taken) == bytes[..]
      and @misreads(input[taken..], intact)
    :not_canonical(_) =>
      not @is_canonical(input, bytes, intact) or @respells_a_sample(input, samples)
    :encoded_differently(other) => @same(sample, samples[other])
      and @encode(samples[other]) is some(other_bytes)
      and other_bytes != bytes
    :out_of_order(other) => breach.promise is :sorts_by(is_before)
      and @encode(samples[other]) is some(other_bytes)
      and is_before(sample, samples[other]) != (bytes < other_bytes)
  }
}

pub fn Format.encode_or_fail(self, value: u8) -> List<u8> { @encode(value) else fail Refused {} }

pub fn Format.read_or_fail(self, input: [u8]) -> (u8, Int)? {
  answer = @read(input)
  if answer is none and @is_failing { fail Refused {} }
  answer
}

pub fn Format.status(self, promise: Promise<u8>, samples: [u8]) -> Str {
  if samples.any(sample => not @keeps(promise, sample, samples)) { return "BROKEN" }

  accepted = samples.filter_map(sample => @encode(sample)).filter(bytes => @read(bytes) is not none)
  is_untried = samples.is_empty()
    or (promise is :sorts_by(_) and samples.size < 2)
    or (promise == :canonical and accepted.is_empty())
    or (promise == :detects_damage and accepted.all(bytes => @damaged(bytes).is_empty()))
    or (name_in(promise) is some(name)
      and not samples.any(
        sample => @encode(sample) is some(bytes)
          and @read(bytes) is not none
          and not @hits(name, sample, bytes).is_empty()
      ))
  if is_untried { "untried" } else { "kept" }
}

// The line for one of the `listed` promises, which have no repeats.
pub fn Format.line(self, promise: Promise<u8>, listed: [Promise<u8>], samples: [u8]) -> Text {
  line = "{@status(promise, samples)}: {promise}"
  orders = listed.filter(other => other is :sorts_by(_))
  if orders.size > 1 and orders.find(promise) is some(at) { "{line} (order {at})" } else { line }
}

// The fault and the input of the first try that earned the hit's verdict.
pub fn Format.evidence(self, hit: Hit, sample: u8, bytes: [u8]) -> (Fault, List<u8>) {
  tries = @tries(sample, bytes, hit.damaged)
  (input, _) = tries.filter(((_, verdict)) => verdict == hit.verdict)[0]
  trial: Trial = if input == hit.damaged {
    :damaged(hit.at, hit.damage)
  } else {
    :damaged_and_followed(hit.at, hit.damage)
  }

  (intact, _) = @read(bytes) else (sample, 0)
  fault: Fault = match @read(input) {
    none => :rejected(trial)
    some(_) if hit.verdict == :ignored => :accepted(trial)
    some((value, _)) if not @same(value, intact) => :wrong_value(trial)
    some((_, size)) if loses_its_place(input, size, hit.damaged, bytes) => :wrong_size(trial, size)
    some(_) => :next_misread(trial)
  }

  (fault, input)
}

// The summary's line for a name, or for the unnamed bytes.
pub fn Format.tally(self, name: Text?, samples: [u8]) -> Tally {
  var byte_count = 0, unaltered = 0, in_place = List<Verdict>(), other = List<Verdict>()
  for sample in samples {
    bytes = @encode(sample) else continue
    for at in 0..bytes.size {
      if @name_at(at, sample, bytes) != name { continue }
      byte_count += 1
      for damaged in @alterations(bytes, at) {
        if damaged == bytes { unaltered += 1 }
        verdict = @verdict(sample, bytes, damaged)
        if damaged.size == bytes.size { in_place.push(verdict) } else { other.push(verdict) }
      }
    }
  }

  Tally { bytes: byte_count, in_place: counted(in_place), other: counted(other), unaltered }
}

fn counted(verdicts: [Verdict]) -> Counts {
  Counts {
    rejected: verdicts.count(verdict => verdict == :rejected),
    ignored: verdicts.count(verdict => verdict == :ignored),
    changed: verdicts.count(verdict => verdict == :changed),
  }
}
