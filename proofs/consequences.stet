// Shows that proved.stet's claims about harm follow from those that restate the rules.

part of proved

proof fn true_maps_have_true_unaltered<C: Check>(report: Report<Int>, setup: Setup<Int>) {
  require has_true_maps<C>(report, setup)
  claim has_true_unaltered(report, setup.kinds)
}

proof fn true_maps_hide_no_misreading<C: Check>(report: Report<Int>, setup: Setup<Int>) {
  require has_true_maps<C>(report, setup), setup.framing == C.framing
  claim hides_no_misreading<C>(report)
}

proof fn true_reports_miss_no_prefix<C: Check>(
  report: Report<Int>,
  declared: [Promise<Int>],
  setup: Setup<Int>,
) {
  require checks_all_the_declared(report, declared, setup.samples),
    misses_no_breach<C>(report, setup)
  claim misses_no_prefix<C>(report, declared, setup.samples)
}

proof fn true_reports_miss_no_encoding<C: Check>(
  report: Report<Int>,
  declared: [Promise<Int>],
  setup: Setup<Int>,
) {
  require checks_all_the_declared(report, declared, setup.samples),
    misses_no_breach<C>(report, setup)
  claim misses_no_second_encoding<C>(report, declared, setup)
}

proof fn true_reports_miss_no_set_byte<C: Check>(
  report: Report<Int>,
  declared: [Promise<Int>],
  setup: Setup<Int>,
) {
  require checks_all_the_declared(report, declared, setup.samples),
    misses_no_breach<C>(report, setup)
  claim misses_no_set_byte<C>(report, declared, setup)

  prove every index, sample in setup.samples {
    if declared.has(:detects_damage) and AnyFormat.encode(sample) is some(bytes) {
      intact = rules.intact_value(sample, bytes, C.message)
      rules.blames(report.broken, :detects_damage, index)
        or rules.detects_damage(
          bytes, intact, setup.framing, setup.kinds, C.message, AnyFormat.same,
        )
    }
  }
}

proof fn true_reports_hide_no_verdict<C: Check>(report: Report<Int>, setup: Setup<Int>) {
  require has_true_maps<C>(report, setup), misses_no_breach<C>(report, setup)
  claim hides_no_verdict(report, setup.samples)

  prove every promise in report.promises {
    every index, sample in setup.samples {
      if report.maps.get(index) is some(some(map))
          and not rules.blames(report.broken, promise, index) {
        bears_out(map, AnyFormat.layout(sample, map.bytes), promise)
      }
    }
  } by {
    if report.maps.get(index) is some(some(map)) {
      kept_is_borne_out<C>(map, promise, sample, setup)
    }
  }
}

proof fn kept_is_borne_out<C: Check>(
  map: ByteMap,
  promise: Promise<Int>,
  sample: Int,
  setup: Setup<Int>,
) {
  require AnyFormat.encode(sample) == map.bytes
  require rules.is_true_map(
    map, sample, map.bytes, setup.framing, setup.kinds, C.message, AnyFormat.same,
  )
  require rules.keeps(
    promise,
    sample,
    rules.listed_for(sample, AnyFormat.encode, AnyFormat.layout),
    setup,
    AnyFormat.encode,
    C.message,
    AnyFormat.same,
  )
  claim bears_out(map, AnyFormat.layout(sample, map.bytes), promise)
}
