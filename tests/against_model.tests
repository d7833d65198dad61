// Compares the package with tests/model.tests, on formats that are generated.

import roundtrip { Damage, Fault, Promise, Report, ascending, check, check_stream, descending }
import ./model { Format, Value, name_in }

type Samples = List<Value> where it.size <= 5

const all_promises: List<Promise<u8>> = [
  :round_trips,
  :marks_its_end,
  :sorts_by(descending),
  :rejects_damage_to("a"),
  :ignores_damage_to("b"),
  :canonical,
  :detects_damage_to("a"),
  :sorts_by(ascending),
  :rejects_damage_to("b"),
  :detects_damage,
  :ignores_damage_to("a"),
]

// An array's size can't be worked out from a list's.
const promise_count = 11

expect all_promises.size == promise_count

fn check_format(format: Format, samples: [u8], promises: [Promise<u8>]) -> Report<u8> {
  check_watching(format, samples, promises, format.kinds(), _ => {})
}

// `watch` is shown each input that the decoder is given.
fn check_watching(
  format: Format,
  samples: [u8],
  promises: [Promise<u8>],
  damage: [Damage],
  watch: fn([u8]),
) -> Report<u8> {
  if format.is_stream {
    check_stream(
      samples,
      value => format.encode_or_fail(value),
      input => {
        watch(input)
        format.read_or_fail(input)
      },
      promises,
      (a, b) => format.same(a, b),
      damage: damage,
      layout: (value, bytes) => format.fields(value, bytes),
    )
  } else {
    check(
      samples,
      value => format.encode_or_fail(value),
      input => {
        watch(input)
        (try format.read_or_fail(input)).0
      },
      promises,
      (a, b) => format.same(a, b),
      damage: damage,
      layout: (value, bytes) => format.fields(value, bytes),
    )
  }
}

test "exactly the declared promises that the model breaks are reported" (
  format: Format,
  values: Samples,
  is_declared: [Bool; promise_count],
) {
  samples = values.map(value => u8(value))
  var declared = List<Promise<u8>>(), expected = List<(Promise<u8>, Int)>()
  for at, promise in all_promises {
    if not is_declared[at] { continue }
    declared.push(promise)
    for index, sample in samples {
      if not format.keeps(promise, sample, samples) { expected.push((promise, index)) }
    }
  }

  report = check_format(format, samples, declared)
  expect report.broken.map(breach => (breach.promise, Int(breach.sample))) == expected
}

test "each promise is called broken, untried or kept, as the model has it" (
  format: Format,
  values: Samples,
) {
  samples = values.map(value => u8(value))
  report = check_format(format, samples, all_promises)
  expect report.untried
    == all_promises.filter(promise => format.status(promise, samples) == "untried")
  expect promise_lines(report)
    == all_promises.map(promise => format.line(promise, all_promises, samples))
}

fn promise_lines(report: Report<u8>) -> List<Text> {
  "{report}".lines()[1..].filter(line => not line.starts_with(" ")).map(line => copy line)
}

fn is_never_before(_a: u8, _b: u8) -> Bool { false }

// Some of `all_promises`, or the order that comes after them in the test.
type Picks = List<Pick> where it.size <= 8
type Pick = Int where 0 <= it <= promise_count

test "no two promises print alike, and an order's line has its breaches' number" (
  format: Format,
  values: Samples,
  picks: Picks,
) {
  samples = values.map(value => u8(value))
  choices = all_promises + [:sorts_by(is_never_before)]
  report = check_format(format, samples, picks.map(pick => choices[pick]))
  lines = promise_lines(report)
  expect Set.of(lines.map(line => copy line.cut(':').1 else "")).size == report.promises.size
  expect lines == report.promises.map(promise => format.line(promise, report.promises, samples))

  orders = report.promises.filter(promise => promise is :sorts_by(_))
  for breach in report.broken {
    if breach.promise is :sorts_by(_) { expect orders[breach.order] == breach.promise }
  }
}

test "each breach's input shows its fault again" (format: Format, values: Samples) {
  samples = values.map(value => u8(value))
  for breach in check_format(format, samples, all_promises).broken {
    expect format.shows(breach, samples)
  }
}

test "the first second try that shows a second encoding is the evidence, if nothing else is" (
  format: Format,
  values: Samples,
) {
  samples = values.map(value => u8(value))
  stream = Format { ..format, is_stream: true }
  broken = check_format(stream, samples, [:canonical]).broken
  for index, sample in samples {
    bytes = stream.encode(sample) else continue
    fault = broken.first_where(breach => breach.sample == index)?.fault
    if stream.is_canonical_but_for_second_tries(sample, bytes, samples) {
      trials = stream.second_encodings_when_followed(bytes, samples)
      expect fault == trials.first().map(trial => Fault.not_canonical(trial))
    } else {
      expect fault is some(found) and found is not :not_canonical(:damaged_and_followed(_, _))
    }
  }
}

test "each verdict is what the decoder did" (format: Format, sample: Value) {
  report = check_format(format, [sample], [])
  expect report.maps[0]?.bytes == format.encode(sample)

  map = report.maps[0] else return
  for at in 0..map.bytes.size {
    for kind, damaged in format.alterations(map.bytes, at) {
      expect map.verdict(at, format.kinds()[kind]) == format.verdict(sample, map.bytes, damaged)
    }
  }
}

test "a field promise's evidence is its first offense, on the first try that earned it" (
  format: Format,
  values: Samples,
) {
  samples = values.map(value => u8(value))
  promises = all_promises.filter(promise => name_in(promise) is not none)
  for breach in check_format(format, samples, promises).broken {
    sample = samples[breach.sample]
    bytes = format.encode(sample) else continue
    if format.bad_field(sample, bytes) is some(blamed) {
      expect breach.fault == :bad_layout(blamed) and breach.input == bytes
      continue
    }

    hit = format.offenses(breach.promise, sample, bytes)[0]
    expect (breach.fault, breach.input) == format.evidence(hit, sample, bytes)
  }
}

test "the evidence against detecting damage is the first changed verdict" (
  format: Format,
  values: Samples,
) {
  samples = values.map(value => u8(value))
  for breach in check_format(format, samples, [:detects_damage]).broken {
    sample = samples[breach.sample]
    bytes = format.encode(sample) else continue
    hit = format.all_hits(sample, bytes).filter(each_hit => each_hit.verdict == :changed)[0]
    expect (breach.fault, breach.input) == format.evidence(hit, sample, bytes)
  }
}

test "the summary is the model's" (format: Format, values: Samples) {
  samples = values.map(value => u8(value))
  var names = List<Text>(), bad_layouts = List<Size>()
  for index, sample in samples {
    bytes = format.encode(sample) else continue
    if format.bad_field(sample, bytes) is not none {
      bad_layouts.push(index)
    } else {
      for listed in format.fields(sample, bytes) { names.push_unique(listed.name) }
    }
  }

  summary = check_format(format, samples, []).summary
  expect summary.bad_layouts == bad_layouts and summary.named.keys() == names
  for name, tally in summary.named { expect tally == format.tally(name, samples) }

  unnamed = format.tally(none, samples)
  expect summary.unnamed == if unnamed.bytes == 0 { none } else { unnamed }
}

// Each input that the decoder is given in a check of one sample, in order.
fn inputs_read(
  format: Format,
  sample: u8,
  promise: Promise<u8>,
  damage: [Damage],
) -> List<List<u8>> {
  var inputs = List<List<u8>>()
  _ = check_watching(format, [sample], [promise], damage, input => inputs.push(input))
  inputs
}

test "an unaltered byte costs no call of the decoder, whatever is promised" (
  format: Format,
  sample: Value,
  written: Value,
) {
  bytes = format.encode(sample) else return
  for promise in all_promises {
    undamaged = inputs_read(format, sample, promise, [])
    inputs = inputs_read(format, sample, promise, [:set(written)])
    if bytes.all(byte => byte == written) { expect inputs == undamaged }

    // These are an unaltered byte's two tries. A breach at another byte can end a search early.
    for tried in [bytes, bytes + bytes] {
      expect inputs.count(input => input == tried) <= undamaged.count(input => input == tried)
    }
  }
}
