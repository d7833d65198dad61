// This file is only here for its proofs, and the package's users can't import it.
//
// A generic function is proved for the functions that it's given. These callers give the package a
// format about which nothing is known, except that the same input gets the same answer.
// src/rules.stet says what a true map and a true breach are.

import ./roundtrip { ByteMap, Damage, Field, Promise, Report }
import ./src/format { Framing, Message, Setup }
import ./src/rules

pub port AnyFormat {
  encode(value: Int) pure -> List<u8>?
  decode(bytes: [u8]) pure -> Int?
  read(bytes: [u8]) pure -> (Int, Int)?

  // Whether the decoders reject these bytes by failing. They can also return none.
  fails_on(bytes: [u8]) pure -> Bool
  same(a: Int, b: Int) pure -> Bool
  layout(value: Int, bytes: [u8]) pure -> List<Field>
}

pub data Refused {}

fn encode(value: Int) -> List<u8> { AnyFormat.encode(value) else fail Refused {} }

fn decode(bytes: [u8]) -> Int? {
  if AnyFormat.fails_on(bytes) { fail Refused {} }
  AnyFormat.decode(bytes)
}

fn read_front(bytes: [u8]) -> (Int, Int)? {
  if AnyFormat.fails_on(bytes) { fail Refused {} }
  AnyFormat.read(bytes)
}

// What the two decoders do, with a failure counted as a rejection.
spec fn whole_message(bytes: [u8]) -> Message<Int>? {
  if decode(bytes) returns some(value) { Message { value, size: bytes.size } } else { none }
}

spec fn front_message(bytes: [u8]) -> Message<Int>? {
  if read_front(bytes) returns some((value, size)) { Message { value, size } } else { none }
}

pub fn check_any_format(samples: [Int], promises: [Promise<Int>], kinds: [Damage]) -> Report<Int> {
  claim blames_only(result, promises)
  claim has_true_maps(result, samples, kinds, whole_message, :whole)
  claim has_true_breaches(result, samples, promises, kinds, whole_message, :whole)
  claim has_true_untried(result, samples, kinds, whole_message, :whole)
  claim misses_no_set_byte(result, samples, promises, kinds, whole_message)
  claim misses_no_second_encoding(result, samples, promises, kinds, whole_message, :whole)
  claim has_true_unaltered(result, kinds)
  claim never_excuses_a_breach(result)
  claim hides_no_verdict(result, samples)
  claim rules.is_true_summary(
    result.summary,
    result.maps,
    rules.layouts_of(samples, AnyFormat.encode, AnyFormat.layout),
    samples.size,
  )
  claim every index, sample in samples {
    if promises.has(:marks_its_end) and AnyFormat.encode(sample) is some(bytes) {
      every size in 0..bytes.size {
        if decode(bytes[..size]) returns some(_) { blames_the_end(result, index) }
      }
    }
  }

  report =
    roundtrip.check(samples, encode, decode, promises, AnyFormat.same, kinds, AnyFormat.layout)

  // The prover has to match whole_message with check's own decoder wherever a rule uses it, which
  // is quicker one promise and one fault at a time.
  prove every breach in report.broken {
    samples.get(breach.sample) is some(sample)
      and not rules.keeps(
        breach.promise,
        sample,
        Setup { samples, framing: :whole, kinds },
        AnyFormat.encode,
        whole_message,
        AnyFormat.same,
        AnyFormat.layout,
      )
  } by {
    cases breach.promise
  }

  prove every breach in report.broken {
    samples.get(breach.sample) is some(sample)
      and rules.shows(
        breach.fault,
        breach.input,
        breach.promise,
        sample,
        Setup { samples, framing: :whole, kinds },
        AnyFormat.encode,
        whole_message,
        AnyFormat.same,
        AnyFormat.layout,
      )
  } by {
    cases breach.fault
  }

  prove every promise in report.promises {
    rules.misses_none(
      report.broken,
      promise,
      Setup { samples, framing: :whole, kinds },
      AnyFormat.encode,
      whole_message,
      AnyFormat.same,
      AnyFormat.layout,
    )
  } by {
    cases promise
  }

  proof true_reports_hide_no_verdict(report, samples, promises, kinds, whole_message, :whole)
  proof true_reports_miss_no_set_byte(report, samples, promises, kinds, whole_message, :whole)
  proof true_reports_miss_no_encoding(report, samples, promises, kinds, whole_message, :whole)
  proof true_maps_have_true_unaltered(report, samples, kinds, whole_message, :whole)
  report
}

pub fn check_any_stream(samples: [Int], promises: [Promise<Int>], kinds: [Damage]) -> Report<Int> {
  claim blames_only(result, promises)
  claim has_true_maps(result, samples, kinds, front_message, :stream)
  claim has_true_breaches(result, samples, promises, kinds, front_message, :stream)
  claim has_true_untried(result, samples, kinds, front_message, :stream)
  claim misses_no_set_byte(result, samples, promises, kinds, front_message)
  claim misses_no_second_encoding(result, samples, promises, kinds, front_message, :stream)
  claim has_true_unaltered(result, kinds)
  claim never_excuses_a_breach(result)
  claim hides_no_verdict(result, samples)
  claim rules.is_true_summary(
    result.summary,
    result.maps,
    rules.layouts_of(samples, AnyFormat.encode, AnyFormat.layout),
    samples.size,
  )
  claim every index, sample in samples {
    if promises.has(:marks_its_end) and AnyFormat.encode(sample) is some(bytes) {
      every size in 0..bytes.size {
        if read_front(bytes[..size]) returns some(_) { blames_the_end(result, index) }
      }
    }
  }

  claim every map in result.maps {
    if map is some(found) { hides_no_misreading(found) }
  }

  report = roundtrip.check_stream(
    samples, encode, read_front, promises, AnyFormat.same, kinds, AnyFormat.layout,
  )

  // The prover has to match front_message with check_stream's own decoder wherever a rule uses it,
  // which is quicker one promise and one fault at a time.
  prove every breach in report.broken {
    samples.get(breach.sample) is some(sample)
      and not rules.keeps(
        breach.promise,
        sample,
        Setup { samples, framing: :stream, kinds },
        AnyFormat.encode,
        front_message,
        AnyFormat.same,
        AnyFormat.layout,
      )
  } by {
    cases breach.promise
  }

  prove every breach in report.broken {
    samples.get(breach.sample) is some(sample)
      and rules.shows(
        breach.fault,
        breach.input,
        breach.promise,
        sample,
        Setup { samples, framing: :stream, kinds },
        AnyFormat.encode,
        front_message,
        AnyFormat.same,
        AnyFormat.layout,
      )
  } by {
    cases breach.fault
  }

  prove every promise in report.promises {
    rules.misses_none(
      report.broken,
      promise,
      Setup { samples, framing: :stream, kinds },
      AnyFormat.encode,
      front_message,
      AnyFormat.same,
      AnyFormat.layout,
    )
  } by {
    cases promise
  }

  proof true_reports_hide_no_verdict(report, samples, promises, kinds, front_message, :stream)
  proof true_reports_miss_no_set_byte(report, samples, promises, kinds, front_message, :stream)
  proof true_reports_miss_no_encoding(report, samples, promises, kinds, front_message, :stream)
  proof true_maps_have_true_unaltered(report, samples, kinds, front_message, :stream)
  report
}

spec fn blames_only(report: Report<Int>, declared: [Promise<Int>]) -> Bool {
  every breach in report.broken {
    any promise in declared { identical(promise, breach.promise) }
  }
}

spec fn has_true_breaches(
  report: Report<Int>,
  samples: [Int],
  promises: [Promise<Int>],
  kinds: [Damage],
  decoder: fn([u8]) -> Message<Int>?,
  framing: Framing,
) -> Bool {
  rules.are_real(
    report.broken,
    Setup { samples, framing, kinds },
    AnyFormat.encode,
    decoder,
    AnyFormat.same,
    AnyFormat.layout,
  )
    and rules.lists_each(report.promises, promises, samples)
    and every promise in report.promises {
      rules.misses_none(
        report.broken,
        promise,
        Setup { samples, framing, kinds },
        AnyFormat.encode,
        decoder,
        AnyFormat.same,
        AnyFormat.layout,
      )
    }
}

spec fn has_true_untried(
  report: Report<Int>,
  samples: [Int],
  kinds: [Damage],
  decoder: fn([u8]) -> Message<Int>?,
  framing: Framing,
) -> Bool {
  rules.lists_the_untried(
    report.untried,
    report.promises,
    Setup { samples, framing, kinds },
    AnyFormat.encode,
    decoder,
    AnyFormat.same,
    AnyFormat.layout,
  )
}

spec fn never_excuses_a_breach(report: Report<Int>) -> Bool {
  every breach in report.broken {
    every promise in report.untried { not identical(promise, breach.promise) }
  }
}

// If writing a byte that was asked for over another gets a different value from the decoder, that
// sample is reported as not detecting damage.
spec fn misses_no_set_byte(
  report: Report<Int>,
  samples: [Int],
  promises: [Promise<Int>],
  kinds: [Damage],
  decoder: fn([u8]) -> Message<Int>?,
) -> Bool {
  every index, sample in samples {
    if promises.has(:detects_damage) and AnyFormat.encode(sample) is some(bytes) {
      rules.blames(report.broken, :detects_damage, index)
        or survives_each_set(bytes, rules.intact_value(sample, bytes, decoder), kinds, decoder)
    }
  }
}

spec fn survives_each_set(
  bytes: [u8],
  intact: Int,
  kinds: [Damage],
  decoder: fn([u8]) -> Message<Int>?,
) -> Bool {
  every position in 0..bytes.size {
    every byte: u8 {
      written = bytes[..position] + [byte] + bytes[position + 1..]
      if kinds.has(:set(byte))
          and written != bytes
          and rules.answer(written, decoder) is some(message) {
        AnyFormat.same(message.value, intact)
      }
    }
  }
}

proof fn true_reports_miss_no_set_byte(
  report: Report<Int>,
  samples: [Int],
  promises: [Promise<Int>],
  kinds: [Damage],
  decoder: fn([u8]) -> Message<Int>?,
  framing: Framing,
) {
  require has_true_breaches(report, samples, promises, kinds, decoder, framing)
  claim misses_no_set_byte(report, samples, promises, kinds, decoder)

  prove every index, sample in samples {
    if promises.has(:detects_damage) and AnyFormat.encode(sample) is some(bytes) {
      rules.blames(report.broken, :detects_damage, index)
        or rules.detects_damage(
          bytes,
          rules.intact_value(sample, bytes, decoder),
          framing,
          kinds,
          decoder,
          AnyFormat.same,
        )
    }
  }
}

// If damage makes the decoder take bytes that the encoder wouldn't write for the value that it
// returns, in either try, that sample is reported as not canonical.
spec fn misses_no_second_encoding(
  report: Report<Int>,
  samples: [Int],
  promises: [Promise<Int>],
  kinds: [Damage],
  decoder: fn([u8]) -> Message<Int>?,
  framing: Framing,
) -> Bool {
  every index, sample in samples {
    if promises.has(:canonical) and AnyFormat.encode(sample) is some(bytes) {
      rules.blames(report.broken, :canonical, index)
        or damage_gives_no_second_encoding(bytes, kinds, decoder, framing)
    }
  }
}

spec fn damage_gives_no_second_encoding(
  bytes: [u8],
  kinds: [Damage],
  decoder: fn([u8]) -> Message<Int>?,
  framing: Framing,
) -> Bool {
  is_tried_twice = rules.is_delimited(bytes, framing, decoder, AnyFormat.same)
  every position in 0..bytes.size {
    every damage in kinds {
      damaged = damage.altered(bytes, position)
      if damaged != bytes {
        takes_only_what_is_written(damaged, decoder)
          and (not is_tried_twice or takes_only_what_is_written(damaged + bytes, decoder))
      }
    }
  }
}

spec fn takes_only_what_is_written(input: [u8], decoder: fn([u8]) -> Message<Int>?) -> Bool {
  message = rules.answer(input, decoder) else return true
  AnyFormat.encode(message.value) is some(written)
    and written.size == message.size
    and written.is_prefix_of(input)
}

proof fn true_reports_miss_no_encoding(
  report: Report<Int>,
  samples: [Int],
  promises: [Promise<Int>],
  kinds: [Damage],
  decoder: fn([u8]) -> Message<Int>?,
  framing: Framing,
) {
  require has_true_breaches(report, samples, promises, kinds, decoder, framing)
  claim misses_no_second_encoding(report, samples, promises, kinds, decoder, framing)
}

// A verdict is unaltered exactly where a set that was asked for found its own byte. So it never
// hides real damage, a check with no set never has one, and no other verdict is on intact bytes.
spec fn has_true_unaltered(report: Report<Int>, kinds: [Damage]) -> Bool {
  every entry in report.maps {
    if entry is some(map) {
      every row in map.rows {
        kinds.has(row.damage) and every position, byte in map.bytes {
          (row.verdicts[position] == :unaltered) == (row.damage == :set(byte))
        }
      }
    }
  }
}

proof fn true_maps_have_true_unaltered(
  report: Report<Int>,
  samples: [Int],
  kinds: [Damage],
  decoder: fn([u8]) -> Message<Int>?,
  framing: Framing,
) {
  require has_true_maps(report, samples, kinds, decoder, framing)
  claim has_true_unaltered(report, kinds)

  prove every bytes: List<u8>, damage: Damage {
    every position, byte in bytes {
      (damage.altered(bytes, position) == bytes) == (damage == :set(byte))
    }
  }
}

// Wherever a map has a verdict that a field promise rules out, in any field that's listed with its
// name, that sample is reported as breaking it.
spec fn hides_no_verdict(report: Report<Int>, samples: [Int]) -> Bool {
  every promise in report.promises {
    every index, sample in samples {
      if report.maps.get(index) is some(some(map)) {
        rules.blames(report.broken, promise, index)
          or bears_out(map, AnyFormat.layout(sample, map.bytes), promise)
      }
    }
  }
}

spec fn bears_out(map: ByteMap, fields: [Field], promise: Promise<Int>) -> Bool {
  every field in fields {
    every row in map.rows {
      every position, verdict in row.verdicts {
        if field.start <= position < field.end
            and row.damage is :flip(_) | :increment | :decrement | :set(_)
            and row.damage != :set(map.bytes[position]) {
          match promise {
            :rejects_damage_to(name) => name != field.name or verdict == :rejected
            :detects_damage_to(name) => name != field.name or verdict != :changed
            :ignores_damage_to(name) => name != field.name or verdict == :ignored
            else => true
          }
        }
      }
    }
  }
}

proof fn true_reports_hide_no_verdict(
  report: Report<Int>,
  samples: [Int],
  promises: [Promise<Int>],
  kinds: [Damage],
  decoder: fn([u8]) -> Message<Int>?,
  framing: Framing,
) {
  require has_true_maps(report, samples, kinds, decoder, framing)
  require has_true_breaches(report, samples, promises, kinds, decoder, framing)
  claim hides_no_verdict(report, samples)

  prove every promise in report.promises {
    every index, sample in samples {
      if report.maps.get(index) is some(some(map))
          and not rules.blames(report.broken, promise, index) {
        bears_out(map, AnyFormat.layout(sample, map.bytes), promise)
      }
    }
  } by {
    if report.maps.get(index) is some(some(map)) {
      kept_is_borne_out(map, promise, sample, samples, kinds, decoder, framing)
    }
  }
}

proof fn kept_is_borne_out(
  map: ByteMap,
  promise: Promise<Int>,
  sample: Int,
  samples: [Int],
  kinds: [Damage],
  decoder: fn([u8]) -> Message<Int>?,
  framing: Framing,
) {
  require AnyFormat.encode(sample) == map.bytes
  require rules.is_true_map(map, sample, map.bytes, framing, kinds, decoder, AnyFormat.same)
  require rules.keeps(
    promise,
    sample,
    Setup { samples, framing, kinds },
    AnyFormat.encode,
    decoder,
    AnyFormat.same,
    AnyFormat.layout,
  )
  claim bears_out(map, AnyFormat.layout(sample, map.bytes), promise)
}

// If the decoder can find its way along a stream of these messages, then damage that isn't called
// changed never gives it another value, or leaves it anywhere but at the end of the message. Nor
// does it make the next read go wrong.
spec fn hides_no_misreading(map: ByteMap) -> Bool {
  bytes = map.bytes
  first = rules.answer(bytes, front_message) else return true
  again = rules.answer(bytes + bytes, front_message) else return true
  if first.size == bytes.size
      and again.size == bytes.size
      and AnyFormat.same(again.value, first.value) {
    every row in map.rows {
      every position in 0..bytes.size {
        damaged = row.damage.altered(bytes, position)
        damaged == bytes
          or row.verdicts[position] == :changed
          or (is_harmless(damaged, damaged, bytes, first.value)
            and is_harmless(damaged + bytes, damaged, bytes, first.value)
            and spares_the_next_read(damaged + bytes, bytes, first.value))
      }
    }
  }
}

spec fn is_harmless(input: [u8], damaged: [u8], bytes: [u8], value: Int) -> Bool {
  message = rules.answer(input, front_message) else return true
  AnyFormat.same(message.value, value)
    and (message.size == damaged.size or (message.size == bytes.size and bytes.is_prefix_of(input)))
}

// A reader that carries on from where the first read stopped finds just the intact message, or is
// refused, or gets the value that was written and comes to the stream's end.
spec fn spares_the_next_read(stream: [u8], bytes: [u8], value: Int) -> Bool {
  first = rules.answer(stream, front_message) else return true
  if not (0 <= first.size <= stream.size) { return false }
  left = stream[first.size..]
  next = rules.answer(left, front_message) else return true
  left == bytes or (next.size == left.size and AnyFormat.same(next.value, value))
}

spec fn blames_the_end(report: Report<Int>, sample: Int) -> Bool {
  any breach in report.broken { breach.promise is :marks_its_end and breach.sample == sample }
}

// ByteMap's own claims add that no position has two verdicts for one kind of damage.
spec fn has_true_maps(
  report: Report<Int>,
  samples: [Int],
  kinds: [Damage],
  decoder: fn([u8]) -> Message<Int>?,
  framing: Framing,
) -> Bool {
  rules.are_true_maps(
    report.maps,
    Setup { samples, framing, kinds },
    AnyFormat.encode,
    decoder,
    AnyFormat.same,
  )
}
