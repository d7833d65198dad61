# Reviews

## 2027-01-07, at 1735d64
One small bug was found, and no wrong verdict, breach or summary. Bytes are in hex.

**What I tried,** from a project of its own that adds the package: varints, flagged frames, padded and length-prefixed streams, floats, sets, optional values and empty encodings. An encoder and a decoder that fail with different types. Sizes and field bounds at both ends of Int. Field names that are empty, wide, invisible, "(unnamed)" or hold a newline. All 256 sets, each listed twice. Times for each promise with and without damage, up to 10,000 samples, a 64 KB sample and 2,000 field promises, which agree with README.md.

### Bugs
1. **With `:canonical`, the decoder is asked about unaltered bytes.** This is minor: I saw no report that it changes, only extra calls.
   - Input: `check([0], encode, decode, [:canonical], damage: [:set(0x00)])`, where the format is a big-endian u32, and the decoder counts how often it's given 00 00 00 00.
   - Right answer: 2 times, as with `damage: []`. All four verdicts are unaltered, and NOTES.md's rule 4 says of those that "my decoder isn't asked".
   - What it did: 6 times, one more for each unaltered byte. With `:detects_damage` in place of `:canonical`, it's asked just once.

### Gaps for the owner to decide
These aren't bugs, since the documents or an earlier ticket allow each. I saw all of them, and the likeliest to hurt come first.

1. **Set ff on a stream's length is called rejected, where a real stream misreads it.** Only one message follows the damage, so the decoder runs out of bytes. Take a length byte and a payload, with the sample "hi" (02 68 69) and set ff. The report says "kept: rejects damage to length". Yet with 85 more of that same message after it, the decoder returns a 255-byte value. Likewise, the format of TICKET.md's case 6 "detects damage" under set ff, and takes 258 bytes from a longer stream. An erased length is just what set is for. Should more copies follow?
2. **`:canonical` is kept though the same report shows a second encoding.** A stream's second try doesn't bear on it, as an earlier ticket asked. Take a LEB128 decoder that allows overlong forms, with the sample 0 and flip 80. The report says "kept: is canonical", and under "detects damage" it shows 80 00 being read as 0, two bytes long. It's also kept with the samples 0, 1 and 127 and the usual damage. README.md didn't give this limit before this review. Should that try count?
3. **A frame that begins and ends with the same flag "detects damage", though a drop loses the next frame.** With 7e, a number, a CRC and 7e, dropping the last byte is ignored. In 7e 12 34 01 7e be ef 91 7e, the decoder takes five bytes and then rejects the rest. Every sample of such a format has this gap.
4. **A stream whose end isn't found has its lost place called ignored.** Take case 6's format with a decoder that refuses a message followed by itself. With the usual damage it "detects damage", though its count is unchecked. Only declaring `:marks_its_end` would warn of that. Should the promise be untried?
5. **A promise can be kept on next to no evidence.** With the samples 7 and 7, little-endian numbers sort both ascending and descending. A format that writes its value's bytes and nothing else "marks its end" if the only sample is empty. A decoder that accepts only 07 00, with the samples 7 and 300, is canonical and detects damage. None of those is called untried.
6. **`:canonical` takes minutes on thousands of samples with no checksum.** For 5,000 samples of 100 bytes it took 125 seconds, and four other promises together took 1.4. In a test, 1,000 such samples take 15 seconds of the 30 allowed.
7. **A joined pair isn't compared with every sample.** Sets written in the order they were filled are "canonical" with the samples {1}, {2} and {1, 2}, though 02 01 is accepted.
8. **A NaN with no `same` fails a sound format.** A pad byte that's never read breaks "ignores damage to" it, and "detects damage", with the words "decoded to another value".
9. **A decoder's panic ends the check.** The message names the decoder's line, but not the sample, the damage or the bytes that caused it.

## 2027-01-07, at 96aa928
No new bug was found. The code hasn't changed since the review above, so its bug and gaps still stand. Bytes are in hex.

**What I tried,** from projects of their own that add the package, where that review hadn't looked:
- Real codecs: Stet's binary format, both whole and as a stream, and its JSON, hex, base64 and UTF-8. The values included Maps, recursive trees, Bools, an empty record and a Frozen.
- TICKET.md's "same as before". For 20,000 generated formats with every kind of promise, the printed report, maps and summary were the same as at 794732a, before set was added.
- Generated checks with the damage listed twice, which gave an equal report, and with the samples, promises and damage reversed, which gave an equal summary.
- README.md's way to isolate a decoder that panics, through both checks in a built program, up to a 20 KB sample. A decoder that uses files, a check that's canceled, and a release of a program that uses the package.
- Time and memory with an order that stores a table, a 1 MB sample, and a million breaches, which took 11 seconds and 1.4 GB to find and print.

### Gaps for the owner to decide
I saw all of these, and the likeliest to hurt come first. The documents allow each, or don't speak of it.

1. **A failure that has nothing to do with the bytes counts as a rejection, so a broken promise can be called kept.** Take a decoder that passes its input through a file, and checks all but the last of 200 bytes. With set ff it breaks "detects damage" at byte 199. Inside `tasks.within(5ms, …)` its file calls fail once time is up, and the report says "kept: detects damage", with all 200 rejected. `within` says that it was cut short, but nothing in the report does. README.md asks for the same answer each time only under "Where the proofs stop". Should a canceled check give a report at all?
2. **A stream "detects damage" though a repeated last byte makes up a value.** Take a 16-bit number and the XOR of its two bytes, with the sample 01 02 03 and the damage repeat. The promise is kept. Yet a reader of 01 02 03 03 01 02 03 gets 258, and then 769, which nobody wrote. An earlier ticket asked that this be called ignored, and README.md gives the rule, but not what it does to the next message.
3. **An order that stores a table takes memory for it in every breach.** Take `:sorts_by(by_rank(_, _, rank))`, where `rank` is a List of 65,536 Ints, and 5,000 two-byte samples. If the order is kept, the check takes 13 MB. With little-endian bytes it has 4,999 breaches and takes 2.5 GB, or 5 GB if the report is printed. So a test that passes could run out of memory on the day that it finds a fault. With the table in a `Frozen` it takes 13 MB, which README.md doesn't mention.
4. **A round trip alone takes minutes on a large sample.** With only `:round_trips`, and a decoder that looks at nothing but the size, 256 KB took 12 seconds and 1 MB took 353. With `damage: []`, 1 MB took under 0.1. README.md says that time grows with the square of the size, but doesn't suggest that way out.
5. **With `:canonical`, the encoder's panic on a value that's no sample ends the check.** Take an encoder of one digit, with `require n < 10`, a decoder that takes any byte and subtracts '0', and the sample 9. The check stops at the `require`, and names no sample or bytes, though the fault is the decoder's. README.md warns only of a decoder's panic.
6. **Every order prints as "sorts like its values".** With `descending` and `ascending` both declared, big-endian numbers get both "BROKEN: sorts like its values" and "kept: sorts like its values". Only their places tell them apart.
7. **A breach's text can leave out the damaged byte.** It shows the first 32 bytes, so "flip 01 at byte 90" is followed by bytes that are all intact. Its `input` has them all.
