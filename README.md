# roundtrip
roundtrip is a Stet package for testing a binary format. A format makes promises that are easy to leave untested, such as that a message marks its own end, or that bytes sort like their values. You declare those promises, and supply your encoder, your decoder and some sample values. The package round-trips each sample, cuts it short, joins it to the others and alters its bytes. It reports the promises that were broken, and maps where damage was rejected, ignored or silently changed the value.

This page starts with [a first check](#a-first-check), the [promises](#promises) and [the report](#the-report). After those come [options](#options), [fields](#fields), [limits](#limits) and [what's proved](#whats-proved). [The exact rules](#the-exact-rules) are last, for when you need to look one up.

## A first check
Add the package to your project with `stet add PATH/TO/roundtrip formats/roundtrip`. It needs no grants. Then save this as number.tests, and run `stet test number.tests`.

```stet
import formats/roundtrip

// A number in two bytes, with the low byte first.
fn encode(number: u16) -> List<u8> { copy number.le_bytes()[..] }
fn decode(bytes: [u8]) -> u16? { if bytes.size == 2 { bytes.le16(0) } else { none } }

test "the format keeps its promises" {
  report = roundtrip.check([0, 1, 256, 65_535], encode, decode, [:round_trips, :marks_its_end])

  expect report.broken == []
  expect report.untried == []
}

test "its bytes don't sort like its numbers" {
  report = roundtrip.check([1, 256], encode, decode, [:round_trips, :sorts_by(roundtrip.ascending)])

  expect "{report}" == """
    checked 2 samples
    kept: round trips
    BROKEN: sorts like its values
      sample 0 and sample 1 don't sort as their bytes do: 0100
      sample 1 and sample 0 don't sort as their bytes do: 0001
    """
}
```

The first test is the one to copy for your own format. It expects that no promise is broken, and that none is untried, which means that nothing put it to the test. The second shows what a report says when a promise is broken: which samples broke it, and the bytes that show that, in hex.

Use `check` if your decoder is given exactly one message. Use `check_stream` if it reads one message from the front of its input, and returns `(value, bytes_taken)`. Either kind of decoder rejects its input by failing or by returning none. The values have to own their data, so use Text and not Str.

demo/main.stet checks a stream that has three mistakes, and prints the report and a map. Build it with `stet build demo/main.stet -o tmp/demo`, and run `tmp/demo`.

## Promises
Only the promises that you declare can be broken. Even the round trip has to be declared.

| Promise | It's broken if |
|-|-|
| `:round_trips` | A sample's bytes don't decode, in full, to the sample. |
| `:marks_its_end` | Any proper prefix decodes, even the empty one, or the whole message doesn't, or another sample's bytes after it change its value. A stream's decoder also has to accept such a pair, and take just the first message. |
| `:canonical` | Two equal samples have different bytes, or the decoder accepts anything (intact, cut, joined, damaged or with a stray byte after it) that's seen to be a [second encoding](#second-encodings). |
| `:sorts_by(is_before)` | For any two samples, comparing their bytes disagrees with `is_before`. That's `roundtrip.ascending`, `roundtrip.descending` or a named function of yours. |
| `:detects_damage` | Any damage silently changes the value, or makes a stream's decoder lose its place or misread the next message. That's a changed verdict in the map. |
| `:rejects_damage_to(name)` | Any verdict for damage in place at that name is ignored or changed. See [Fields](#fields). |
| `:detects_damage_to(name)` | Any of those verdicts is changed. |
| `:ignores_damage_to(name)` | Any of those verdicts is rejected or changed. |

A sample that the encoder refuses breaks every declared promise. A promise that's kept was kept for these samples and this damage, so choose samples at the format's edges, or let a test generate them.

## The report
`"{report}"` calls each promise kept, BROKEN or untried, and lists the breaches of each one that's broken. A test can also read the report's parts.

- `report.broken` has the first evidence for each promise and sample. A breach has the `promise`, the `sample`'s position, the `fault`, and the `input` bytes that show it.
- `report.untried` lists the promises that [nothing put to the test](#untried-promises), in the order declared. An untried promise isn't a failure and adds no breach, so check this list too.
- `report.maps[i]` is sample i's byte map, or none if the encoder refused it. It has `verdict(position, damage)`, `positions(verdict)` and `count(verdict)`, and `"{map}"` draws it.
- `report.summary` adds up all of the maps by field, whatever was declared. See [The summary](#the-summary).

A map has a verdict for each byte and each kind of damage. The damage was *rejected* if the decoder refused it, *ignored* if the decoder returned the same value, and *changed* if it returned another. A stream's damage is also changed if the decoder [loses its place](#damage-in-a-stream).

These lines are from the demo's map. The first byte is missing from the checksum, and the second is never read.

```
at 0         07 00 00 d7 28
  flip 01     X  o  .  .  .
  drop        .  .  .  .  .
  repeat      .  .  .  .  o
. 47 rejected   o 12 ignored   X 11 changed
```

## Options
Both calls take three more arguments.
- `damage:` lists what to try at each position, from `:flip(mask)`, `:increment`, `:decrement`, `:drop`, `:repeat`, `:insert(byte)` and `:set(byte)`. The default, `roundtrip.usual_damage`, has 14 kinds: flipping each bit alone, flipping all eight, adding or taking away one, dropping the byte, repeating it and inserting a zero. All 255 masks would try every other value of each byte.
- `same:` compares values in place of `==`. For floats, `same: (a, b) => a.bits() == b.bits()` lets NaN round-trip, and tells 0.0 from -0.0. Without it, a sample that holds a NaN is never the same as itself, so damage that was ignored is called changed, and promises other than the round trip can be broken too.
- `layout:` names the [fields](#fields). The default, `roundtrip.no_layout`, names none.

### Setting a byte
Erased flash reads as ff and a cleared page as 00, and decoders often give just those values a meaning. `:set(byte)` writes that byte over the one at each position. It isn't in the usual damage, so add it for each byte that you want:

```stet
import formats/roundtrip

// A tag, the number, and the sum of those three bytes.
fn encode(number: u16) -> List<u8> {
  [high, low] = number.be_bytes()
  [0x5a, high, low, 0x5a +% high +% low]
}

// The mistake is to take a tag of ff for a blank slot.
fn decode(bytes: [u8]) -> u16? {
  [tag, high, low, sum] = bytes else return none
  if tag == 0xff { return 0 }
  if tag == 0x5a and sum == tag +% high +% low { bytes.be16(1) } else { none }
}

test "an erased tag loses the setting" {
  report = roundtrip.check(
    [4660],
    encode,
    decode,
    [:detects_damage],
    damage: roundtrip.usual_damage + [:set(0x00), :set(0xff)],
  )

  expect "{report.broken[0]}" == "sample 0 with set ff at byte 0 decoded to another value: ff1234a0"
}
```

Where a byte has that value already, there's no damage to ask the decoder about, and the verdict is `:unaltered`. It breaks no promise and tries none, so a field of zeros needs more than set 00. A map draws it as `-`, as here for the number 255:

```
at 0         5a 00 ff 59
  set 00      .  -  .  .
  set ff      X  .  -  .
. 5 rejected   o 0 ignored   X 1 changed   - 2 unaltered
```

## Fields
Many formats protect only some of their bytes. To say which, pass a `layout`: your own function, which is given a sample and its intact bytes, and lists their fields in any order. This frame guards its header, and not its payload:

```stet
import formats/roundtrip { Counts, Field }

// A magic byte, one that's reserved, the payload's length, a check on that, and the payload.
fn encode(payload: List<u8>) -> List<u8> {
  length = u8(payload.size)
  concat([[0xa5, 0, length, 0xa5 ^ length], payload])
}

fn decode(bytes: [u8]) -> List<u8>? {
  [0xa5, _, length, check, ..] = bytes else return none
  if check == (0xa5 ^ length) and bytes.size == 4 + Int(length) { bytes[4..] } else { none }
}

fn fields(_payload: List<u8>, bytes: [u8]) -> List<Field> {
  [
    Field { name: "magic", start: 0, end: 1 },
    Field { name: "reserved", start: 1, end: 2 },
    Field { name: "length", start: 2, end: 3 },
    Field { name: "payload", start: 4, end: bytes.size },
  ]
}

test "the frame's header is safe" {
  samples: List<List<u8>> = [['h', 'i'], []]
  report = roundtrip.check(
    samples,
    encode,
    decode,
    [:rejects_damage_to("magic"), :ignores_damage_to("reserved"), :detects_damage_to("length")],
    layout: fields,
  )

  expect report.broken == []
  expect report.untried == []
  expect report.summary.named["payload"].in_place == Counts { changed: 22 }
  expect "{report.summary}" == """
                      in place                       other
    field      bytes  rejected  ignored  changed  rejected  ignored  changed
    magic          2        22        0        0         6        0        0
    reserved       2         0       22        0         6        0        0
    length         2        22        0        0         6        0        0
    payload        2         0        0       22         6        0        0
    (unnamed)      2        22        0        0         6        0        0
    """
}
```

A field's `end` is just past its last byte, and a field may be empty. A name that's listed several times means all of those bytes. Names are compared exactly. Bytes in no field are unnamed, as they all are with no layout. A [bad layout](#promises-about-a-field), such as one whose fields overlap, breaks every declared promise about a field.

Only *damage in place* bears on a promise about a field: `:flip`, `:increment`, `:decrement` and `:set`, which keep the message's size. A drop, a repeat or an insert moves the later fields, so not even padding could ignore it.

### The summary
- `summary.named` is a Map with a `Tally` for each name, in the order that the good layouts first list them.
- `summary.unnamed` is the `Tally` of the unnamed bytes, or none if there aren't any.
- `summary.bad_layouts` has the positions of the samples whose layouts were bad.

A `Tally` has the number of `bytes`, and `Counts` for damage `in_place` and for the `other` damage. Each of those has `rejected`, `ignored` and `changed`. The tally's `unaltered` counts the times that a byte was set to the value that it had, and the table has that column only if there were any. `"{report.summary}"` prints the table above, and under it any samples with bad layouts. It isn't part of `"{report}"`.

## Limits
### What a kept promise doesn't show
- Only your samples, their prefixes, their pairs, one stray byte after each, and damage at one position are tried.
- A promise can be kept on thin evidence. Two equal samples can keep both an ascending and a descending order, and a sample whose bytes are empty has no prefix to try.
- Any failure of your decoder counts as a rejection, even one that has nothing to do with the bytes, such as a cancel.
- A stream that "detects damage" can still be misread, in the ways that [Damage in a stream](#damage-in-a-stream) gives.

### Panics
Your decoder needn't take every input for your program to build, whether it's named or inline. If it panics on bytes that it's given, so does the check, at the decoder's line. To carry on and count that as a rejection, pass `bytes => tasks.isolated(() => decode(bytes))`, and in a test call `sim.allow_panics` first.

`:canonical` gives your encoder the values that the decoder returns, which needn't be samples. So the encoder's panic can end the check too. A panic doesn't say which sample or bytes caused it.

### Time and memory
Time grows with the square of a sample's size, and of the number of samples. To check the round trip of a very large sample, pass `damage: []`. A sample of 1 MB then takes well under a second.

A table that an order stores is copied into each of that order's breaches, unless it's in a `Frozen`.

In an optimized build with a trivial format, a 64 KB sample and then 10,000 small ones took 27 seconds in all, and 20 MB. A 64 KB sample in a stream, whose damage is tried twice, took 37 seconds with `:canonical` declared. `:canonical` compares each alteration that's accepted with every sample, so it took 5 to 9 seconds for 1,000 samples of 100 bytes with no checksum. A layout adds little time: with a field for each byte of a 64 KB sample, two promises about fields and the summary's text took 5 seconds, and 47 MB.

## What's proved
These are proved for `check` and `check_stream`, with any number of samples of any size, and any promises and damage. A name in parentheses is the claim in proved.stet, and src/rules.stet states this page's rules precisely.

About damage and maps:
- Each kind of damage makes just the change that it names, at just its position. The kinds that count as in place are exactly those that keep the size. These claims are in src/damage.stet.
- Each sample that encodes has a map, with exactly one verdict at each position for each kind of damage that you asked for. Where the bytes were altered, the verdict is what your decoder does with them (`has_true_maps`). The map's `verdict` and `positions` report those correctly, by their claims in src/byte_map.stet.
- A verdict is unaltered exactly where a byte is set to the value that it has, so a check without `:set` has none (`has_true_unaltered`).
- Where a stream's damage is tried twice, the map says changed if either try returns another value, or takes anything but the damaged message or the intact one. It also says changed if the further read accepts what was left, and returns another value or doesn't take all of it (`has_true_maps` and `hides_no_misreading`).
- The summary counts each byte and each verdict exactly once, in the right column and under its position's name. It has a line for just the names in good layouts, and one for any unnamed bytes. It lists just the samples whose layouts are bad (`has_true_summary`).

About promises:
- You're never failed for a promise that you didn't declare (`blames_only_the_declared`).
- Each promise that you did declare is checked, unless it's a repeat (`checks_all_the_declared`).
- A sample is only reported for a promise that it breaks, by the [table of promises](#promises). Each breach's `input` is the bytes that its `fault` describes, and your functions really do what the fault says (`has_true_breaches`).
- Every sample that breaks a declared promise is reported (`misses_no_breach`). In particular:
  - It breaks `:marks_its_end` if any proper prefix of its bytes decodes (`misses_no_prefix`).
  - It breaks `:canonical` if damage, in any try that's made, has the decoder take bytes that the encoder wouldn't write for the value that it returns (`misses_no_second_encoding`).
  - It breaks `:detects_damage` if setting a byte as you asked makes its bytes decode to another value (`misses_no_set_byte`).
  - It breaks a promise about a field if its map has a verdict there, for damage in place, that the promise rules out (`hides_no_verdict`).
- `report.untried` has exactly the promises that are [untried](#untried-promises) (`has_true_untried`).
- It never has one that's broken (`never_excuses_a_breach`).

### Where the proofs stop
- They say nothing about your format on input that [wasn't tried](#what-a-kept-promise-doesnt-show).
- Your encoder, decoder, `same`, layout and orders have to give the same answer whenever they're given the same input. The decoder may reject by failing or by returning none.
- They're for Int values. The same generic code runs for other types, and the tests try several.
- They're about calls that return. That the package never panics isn't proved: its indexes are checked at run time.

### What's only tested
These have tests, and no proof:
- That breaches come in order, with just one for each promise and sample, that `untried` is in order, and that a repeated promise is listed once.
- The order of the summary's lines, and that its bad layouts are in order and listed once.
- Which evidence a breach gives when there's a choice, and that it's a kind of fault that bears on its promise, at a position that has its name.
- That an unaltered byte costs no call of your decoder, and that a layout is asked for once for each sample that encodes.
- That a decoder which can't take every input doesn't stop your program from building. test/always_builds.sh has the compiler check 300 such programs, and test/careless_decoders.sh builds and runs some.
- A breach's `order`, a map's `count`, and all of the printed text, including which promises it calls kept or untried, which bytes it shows, and when it mentions unaltered bytes.
- The defaults and helpers: `usual_damage`, `equal`, `no_layout`, `ascending` and `descending`.

The tests also check what's proved, without using src/rules.stet. tests/against_model.tests compares verdicts, breaches, evidence, untried promises and summaries with the plain model in tests/model.tests, on small generated formats. tests/lone_faults.tests hides one fault at each place among 40 samples or 40 bytes. test/readme.sh runs this page's examples from a project of their own.

## The exact rules
### Untried promises
A promise with no breach is untried, and not kept, if:
- there are no samples;
- it's an order, and there are fewer than two samples;
- it's `:canonical`, and the decoder accepts no sample's intact bytes;
- it's `:detects_damage`, and no damage was tried on any sample whose intact bytes are accepted;
- it's about a field, and no damage in place was tried at that name in any sample whose intact bytes are accepted. So a misspelt name is never kept.

[Setting a byte](#setting-a-byte) to the value that it has doesn't count as trying damage.

One accepted sample is enough to try `:canonical`, `:detects_damage` or a promise about one of its fields, so declare `:round_trips` or `:marks_its_end` to hear of any that are rejected.

### Second encodings
Accepted bytes are seen to be a second encoding if the encoder writes other bytes for their value, or if they differ from the bytes that they were made from and decode to the same value. Intact, cut and damaged bytes also count if their value is that of any sample with other bytes. For a stream, only the bytes that the decoder took are compared, and damage is judged in the same way in [both of its tries](#damage-in-a-stream). A second try is the evidence only if nothing else shows that the sample breaks the promise.

Each of the 256 stray bytes is tried after each sample, and is judged as a joined pair is. These trials are only for `:canonical`, and aren't in the map. The value of a joined pair, or of bytes with a stray one, isn't compared with every sample. So sets that are written in the order they were filled can pass with the samples {1}, {2} and {1, 2}, though 02 01 is accepted.

### Damage in a stream
`check` judges damage by the value alone. `check_stream` tries each damaged message twice: alone, and followed by the same sample's intact bytes. Each try is:
- rejected if the decoder refuses it;
- ignored if the value is the same, and the bytes taken are exactly the damaged message or exactly the intact one, as when the last byte is repeated;
- changed otherwise.

If the second try would be ignored though the bytes taken aren't the damaged message, the decoder is then given all that it left, once, even if that's nothing. The try stays ignored if the decoder rejects that, or takes all of it and returns the intact message's value. Otherwise it's changed. This further read has no bearing on `:canonical`.

The map says changed if either try was, else ignored if either was, else rejected. A breach's `input` is the whole try. Its fault is `:wrong_value`, `:wrong_size` or, for that further read, `:next_misread`. Its trial is `:damaged_and_followed` if a message followed.

Only one copy of the sample's own bytes is put after its damage, so a misreading that needs some other message or a longer stream isn't found. A length that's set to ff, say, is called rejected if it runs past that copy, though a real stream would have the bytes.

The second try is only made for a sample whose intact bytes are read in full and with one value, both alone and followed by themselves. Any other sample's damage is tried alone and judged by its value, so declare `:marks_its_end` too.

Damage is still called ignored if it costs the next message, so long as that one is rejected. A repeated last byte often does that, since it's left in front of the next message. So does dropping a last byte that equals the message's first, since the next message's first byte stands in for it.

### Promises about a field
Such a promise is a repeat only if its kind and its name are both the same.

A breach's evidence is the sample's first offending verdict, by position and then by kind of damage. Its fault is `:rejected` for a rejected verdict, `:accepted` for an ignored one, and `:wrong_value` or `:wrong_size` for a changed one. Its `input` is from the try that earned the verdict, or from the try with nothing after it if both did.

A sample's layout is bad if a field starts before 0, ends before it starts, ends past the bytes, or shares a byte with an earlier field in the list. The check carries on, with all of that sample's bytes unnamed. The sample breaks every declared promise about a field, with `:bad_layout(field)` for the first such field, and its intact bytes as the `input`. No other promise is affected.

### A breach's order and text
If you declare several orders, a breach's `order` says which one it broke, counting from 0 among the orders in `report.promises`, which leaves out repeats. A report that lists several orders ends each one's line with that number, as in "(order 1)".

A breach's text shows at most 32 bytes of its `input`, with "..." on each side where bytes are left out. They're the first 32, unless the input is longer than that and the damage is at position 32 or later. Then they start 16 bytes before the damage, and the text says so, as in "(100 bytes, shown from byte 74)".
