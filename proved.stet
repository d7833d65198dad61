// This file is only here for its proofs, and the package's users can't import it. README.md's
// "What's proved" names each claim below, and has them in the same order.
//
// A generic function is proved for the functions that it's given. `check_any` gives the package a
// format about which nothing is known, except that the same input gets the same answer.
// src/rules.stet says what a true map and a true breach are.

part proofs/consequences

import ./roundtrip { ByteMap, Damage, Field, Promise, Report }
import ./src/format { Framing, Message, Setup }
import ./src/rules

pub port AnyFormat {
  encode(value: Int) pure -> List<u8>?
  decode(bytes: [u8]) pure -> Int?
  read(bytes: [u8]) pure -> (Int, Int)?

  // Whether the decoders reject these bytes by failing. They can also return none.
  fails_on(bytes: [u8]) pure -> Bool
  same(a: Int, b: Int) pure -> Bool
  layout(value: Int, bytes: [u8]) pure -> List<Field>
}

pub data Refused {}

fn encode(value: Int) -> List<u8> { AnyFormat.encode(value) else fail Refused {} }

fn decode(bytes: [u8]) -> Int? {
  if AnyFormat.fails_on(bytes) { fail Refused {} }
  AnyFormat.decode(bytes)
}

fn read_front(bytes: [u8]) -> (Int, Int)? {
  if AnyFormat.fails_on(bytes) { fail Refused {} }
  AnyFormat.read(bytes)
}

// One of the package's two checks, as it's used on that format.
trait Check {
  const framing: Framing
  run(samples: [Int], promises: [Promise<Int>], kinds: [Damage]) -> Report<Int>

  // What its decoder does, with a failure counted as a rejection.
  spec message(bytes: [u8]) -> Message<Int>?
}

type Whole {}

Whole is Check {
  framing = :whole

  fn run(samples: [Int], promises: [Promise<Int>], kinds: [Damage]) -> Report<Int> {
    roundtrip.check(samples, encode, decode, promises, AnyFormat.same, kinds, AnyFormat.layout)
  }

  spec fn message(bytes: [u8]) -> Message<Int>? {
    if decode(bytes) returns some(value) { Message { value, size: bytes.size } } else { none }
  }
}

type Stream {}

Stream is Check {
  framing = :stream

  fn run(samples: [Int], promises: [Promise<Int>], kinds: [Damage]) -> Report<Int> {
    roundtrip.check_stream(
      samples, encode, read_front, promises, AnyFormat.same, kinds, AnyFormat.layout,
    )
  }

  spec fn message(bytes: [u8]) -> Message<Int>? {
    if read_front(bytes) returns some((value, size)) { Message { value, size } } else { none }
  }
}

// These two calls have the claims below proved for each check.
pub fn check_any_format(samples: [Int], promises: [Promise<Int>], kinds: [Damage]) -> Report<Int> {
  check_any<Whole>(samples, promises, kinds)
}

pub fn check_any_stream(samples: [Int], promises: [Promise<Int>], kinds: [Damage]) -> Report<Int> {
  check_any<Stream>(samples, promises, kinds)
}

fn check_any<C: Check>(samples: [Int], promises: [Promise<Int>], kinds: [Damage]) -> Report<Int> {
  spec setup = Setup { samples, framing: C.framing, kinds }

  // About damage and maps.
  claim has_true_maps<C>(result, setup)
  claim has_true_unaltered(result, kinds)
  claim hides_no_misreading<C>(result)
  claim has_true_summary(result, samples)

  // About promises.
  claim blames_only_the_declared(result, promises)
  claim checks_all_the_declared(result, promises, samples)
  claim has_true_breaches<C>(result, setup)
  claim misses_no_breach<C>(result, setup)
  claim misses_no_prefix<C>(result, promises, samples)
  claim misses_no_second_encoding<C>(result, promises, setup)
  claim misses_no_set_byte<C>(result, promises, setup)
  claim hides_no_verdict(result, samples)
  claim has_true_untried<C>(result, setup)
  claim never_excuses_a_breach(result)

  report = C.run(samples, promises, kinds)

  // The prover has to match `message` with the package's own decoder wherever a rule uses it, which
  // is quicker one promise and one fault at a time.
  prove every breach in report.broken {
    samples.get(breach.sample) is some(sample)
      and not rules.keeps(
        breach.promise,
        sample,
        rules.listed_for(sample, AnyFormat.encode, AnyFormat.layout),
        setup,
        AnyFormat.encode,
        C.message,
        AnyFormat.same,
      )
  } by {
    cases breach.promise
  }

  prove every breach in report.broken {
    samples.get(breach.sample) is some(sample)
      and rules.shows(
        breach.fault,
        breach.input,
        breach.promise,
        sample,
        rules.listed_for(sample, AnyFormat.encode, AnyFormat.layout),
        setup,
        AnyFormat.encode,
        C.message,
        AnyFormat.same,
      )
  } by {
    cases breach.fault
  }

  prove every promise in report.promises {
    rules.misses_none(
      report.broken, promise, setup, AnyFormat.encode, C.message, AnyFormat.same, AnyFormat.layout,
    )
  } by {
    cases promise
  }

  proof true_maps_have_true_unaltered<C>(report, setup)
  proof true_maps_hide_no_misreading<C>(report, setup)
  proof true_reports_miss_no_prefix<C>(report, promises, setup)
  proof true_reports_miss_no_encoding<C>(report, promises, setup)
  proof true_reports_miss_no_set_byte<C>(report, promises, setup)
  proof true_reports_hide_no_verdict<C>(report, setup)
  report
}

// Each sample that encodes has a map, whose verdicts are what the decoder does. ByteMap's own
// claims add that no position has two verdicts for one kind of damage.
spec fn has_true_maps<C: Check>(report: Report<Int>, setup: Setup<Int>) -> Bool {
  rules.are_true_maps(report.maps, setup, AnyFormat.encode, C.message, AnyFormat.same)
}

// A verdict is unaltered exactly where a set that was asked for found its own byte. So it never
// hides real damage, a check with no set never has one, and no other verdict is on intact bytes.
spec fn has_true_unaltered(report: Report<Int>, kinds: [Damage]) -> Bool {
  every entry in report.maps {
    if entry is some(map) {
      every row in map.rows {
        kinds.has(row.damage) and every position, byte in map.bytes {
          (row.verdicts[position] == :unaltered) == (row.damage == :set(byte))
        }
      }
    }
  }
}

// If the decoder can find its way along a stream of these messages, then damage that isn't called
// changed never gives it another value, or leaves it anywhere but at the end of the message. Nor
// does it make the next read go wrong.
spec fn hides_no_misreading<C: Check>(report: Report<Int>) -> Bool {
  if C.framing == :stream {
    every entry in report.maps {
      if entry is some(map) { shows_each_misreading<C>(map) }
    }
  }
}

spec fn shows_each_misreading<C: Check>(map: ByteMap) -> Bool {
  bytes = map.bytes
  first = rules.answer(bytes, C.message) else return true
  again = rules.answer(bytes + bytes, C.message) else return true
  if first.size == bytes.size
      and again.size == bytes.size
      and AnyFormat.same(again.value, first.value) {
    every row in map.rows {
      every position in 0..bytes.size {
        damaged = row.damage.altered(bytes, position)
        damaged == bytes
          or row.verdicts[position] == :changed
          or (is_harmless<C>(damaged, damaged, bytes, first.value)
            and is_harmless<C>(damaged + bytes, damaged, bytes, first.value)
            and spares_the_next_read<C>(damaged + bytes, bytes, first.value))
      }
    }
  }
}

spec fn is_harmless<C: Check>(input: [u8], damaged: [u8], bytes: [u8], value: Int) -> Bool {
  found = rules.answer(input, C.message) else return true
  AnyFormat.same(found.value, value)
    and (found.size == damaged.size or (found.size == bytes.size and bytes.is_prefix_of(input)))
}

// A reader that carries on from where the first read stopped finds just the intact message, or is
// refused, or gets the value that was written and comes to the stream's end.
spec fn spares_the_next_read<C: Check>(stream: [u8], bytes: [u8], value: Int) -> Bool {
  first = rules.answer(stream, C.message) else return true
  if not (0 <= first.size <= stream.size) { return false }
  left = stream[first.size..]
  next = rules.answer(left, C.message) else return true
  left == bytes or (next.size == left.size and AnyFormat.same(next.value, value))
}

// The summary counts each byte and each verdict of the maps once, under its position's name.
spec fn has_true_summary(report: Report<Int>, samples: [Int]) -> Bool {
  layouts = rules.layouts_of(samples, AnyFormat.encode, AnyFormat.layout)
  rules.is_true_summary(report.summary, report.maps, layouts, samples.size)
}

// Only declared promises can produce a failure.
spec fn blames_only_the_declared(report: Report<Int>, declared: [Promise<Int>]) -> Bool {
  every breach in report.broken {
    any promise in declared { identical(promise, breach.promise) }
  }
}

// The report's promises are those that were declared, less any repeats.
spec fn checks_all_the_declared(
  report: Report<Int>,
  declared: [Promise<Int>],
  samples: [Int],
) -> Bool {
  rules.lists_each(report.promises, declared, samples)
}

// Each breach is of a promise that its sample breaks, and its fault and its input are true.
spec fn has_true_breaches<C: Check>(report: Report<Int>, setup: Setup<Int>) -> Bool {
  rules.are_real(
    report.broken, setup, AnyFormat.encode, C.message, AnyFormat.same, AnyFormat.layout,
  )
}

// Each sample that breaks one of the report's promises has a breach for it.
spec fn misses_no_breach<C: Check>(report: Report<Int>, setup: Setup<Int>) -> Bool {
  every promise in report.promises {
    rules.misses_none(
      report.broken, promise, setup, AnyFormat.encode, C.message, AnyFormat.same, AnyFormat.layout,
    )
  }
}

// A format that claims to mark its own end fails if any proper prefix decodes.
spec fn misses_no_prefix<C: Check>(
  report: Report<Int>,
  declared: [Promise<Int>],
  samples: [Int],
) -> Bool {
  every index, sample in samples {
    if declared.has(:marks_its_end) and AnyFormat.encode(sample) is some(bytes) {
      every size in 0..bytes.size {
        if C.message(bytes[..size]) is not none {
          any breach in report.broken {
            breach.promise is :marks_its_end and breach.sample == index
          }
        }
      }
    }
  }
}

// If damage makes the decoder take bytes that the encoder wouldn't write for the value that it
// returns, in either try, that sample is reported as not canonical.
spec fn misses_no_second_encoding<C: Check>(
  report: Report<Int>,
  declared: [Promise<Int>],
  setup: Setup<Int>,
) -> Bool {
  every index, sample in setup.samples {
    if declared.has(:canonical) and AnyFormat.encode(sample) is some(bytes) {
      rules.blames(report.broken, :canonical, index)
        or damage_gives_no_second_encoding<C>(bytes, setup.framing, setup.kinds)
    }
  }
}

spec fn damage_gives_no_second_encoding<C: Check>(
  bytes: [u8],
  framing: Framing,
  kinds: [Damage],
) -> Bool {
  is_tried_twice = rules.is_delimited(bytes, framing, C.message, AnyFormat.same)
  every position in 0..bytes.size {
    every damage in kinds {
      damaged = damage.altered(bytes, position)
      if damaged != bytes {
        takes_only_what_is_written<C>(damaged)
          and (not is_tried_twice or takes_only_what_is_written<C>(damaged + bytes))
      }
    }
  }
}

spec fn takes_only_what_is_written<C: Check>(input: [u8]) -> Bool {
  found = rules.answer(input, C.message) else return true
  AnyFormat.encode(found.value) is some(written)
    and written.size == found.size
    and written.is_prefix_of(input)
}

// If writing a byte that was asked for over another gets a different value from the decoder, that
// sample is reported as not detecting damage.
spec fn misses_no_set_byte<C: Check>(
  report: Report<Int>,
  declared: [Promise<Int>],
  setup: Setup<Int>,
) -> Bool {
  every index, sample in setup.samples {
    if declared.has(:detects_damage) and AnyFormat.encode(sample) is some(bytes) {
      rules.blames(report.broken, :detects_damage, index)
        or survives_each_set<C>(bytes, rules.intact_value(sample, bytes, C.message), setup.kinds)
    }
  }
}

spec fn survives_each_set<C: Check>(bytes: [u8], intact: Int, kinds: [Damage]) -> Bool {
  every position in 0..bytes.size {
    every byte: u8 {
      written = bytes[..position] + [byte] + bytes[position + 1..]
      if kinds.has(:set(byte))
          and written != bytes
          and rules.answer(written, C.message) is some(found) {
        AnyFormat.same(found.value, intact)
      }
    }
  }
}

// Wherever a map has a verdict that a field promise rules out, in any field that's listed with its
// name, that sample is reported as breaking it.
spec fn hides_no_verdict(report: Report<Int>, samples: [Int]) -> Bool {
  every promise in report.promises {
    every index, sample in samples {
      if report.maps.get(index) is some(some(map)) {
        rules.blames(report.broken, promise, index)
          or bears_out(map, AnyFormat.layout(sample, map.bytes), promise)
      }
    }
  }
}

spec fn bears_out(map: ByteMap, fields: [Field], promise: Promise<Int>) -> Bool {
  every field in fields {
    every row in map.rows {
      every position, verdict in row.verdicts {
        if field.start <= position < field.end
            and row.damage is :flip(_) | :increment | :decrement | :set(_)
            and row.damage != :set(map.bytes[position]) {
          match promise {
            :rejects_damage_to(name) => name != field.name or verdict == :rejected
            :detects_damage_to(name) => name != field.name or verdict != :changed
            :ignores_damage_to(name) => name != field.name or verdict == :ignored
            else => true
          }
        }
      }
    }
  }
}

// `untried` has just those of the report's promises that nothing put to the test.
spec fn has_true_untried<C: Check>(report: Report<Int>, setup: Setup<Int>) -> Bool {
  rules.lists_the_untried(
    report.untried, report.promises, setup, AnyFormat.encode, C.message, AnyFormat.same,
    AnyFormat.layout,
  )
}

// No promise is both broken and untried.
spec fn never_excuses_a_breach(report: Report<Int>) -> Bool {
  every breach in report.broken {
    every promise in report.untried { not identical(promise, breach.promise) }
  }
}
