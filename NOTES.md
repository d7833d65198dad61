# Notes

## Open questions
None.

## Rules that must always hold
1. I'm never failed for a promise that I didn't declare.
2. If I say that my messages mark their own end, and any proper prefix of a sample's bytes decodes, I'm told.
3. Every byte of every encoding has exactly one verdict for each kind of damage, and it's what my decoder really did.
4. Damage always alters the bytes, so "ignored" never means that nothing was done. Setting a byte to the value that it has isn't damage, so my decoder isn't asked, for any promise, and the verdict is "unaltered".
5. A promise that a sample breaks is never reported as kept, and one that the format keeps is never reported as broken.
6. A breach's fault is true, and its input shows it again.
7. If tried damage makes my stream's decoder return another value or lose its place, by README.md's rules for a stream, the map says changed.
8. A promise that's untried is never called kept, and one that's broken is never called untried.
9. Every verdict in my maps is counted exactly once in the summary, under the name that its position has.
10. A field promise is never called kept if a map has a verdict there that it rules out.
11. If setting a byte as I asked silently changes the value, my format is never said to detect damage.
12. A check that doesn't ask for "set" has no trace of it in its report, maps or summary: no row, verdict, legend or column.
13. If tried damage makes my decoder accept a second encoding, in either try, my format is never called canonical.
14. If tried damage makes my stream's next read go wrong, by README.md's rules for a stream, the map says changed.
15. The bytes that a breach of damage shows are really in its input, where it says, and include the damaged position if the input has it.
16. A decoder that could only panic on bytes that it's never given doesn't stop my program from building, whether it's named or inline. One that is given such bytes builds too, and panics when the check runs.

## Other rules
- Damaged and joined bytes are compared with what the intact bytes decode to, so a bad round trip isn't counted again as damage. If the intact bytes are rejected, they're compared with the sample.
- A stream's damaged message is tried alone, and followed by the sample's intact bytes. What the decoder took is compared with the damaged and the intact message byte for byte, so taking as many bytes as the intact message has isn't enough.
- The evidence against `:detects_damage` is the map's first changed verdict, by position and then by kind. It's the try with nothing after it if that one was changed, and it blames the value if both the value and the size were wrong. It only blames the next read if the first was right.
- For `:canonical`, a stray byte is tried after each sample, from 00 to ff, once its intact, cut, damaged and joined bytes have passed. A stream's second tries come after that, by position and then by kind.
- A sample is joined to itself as well as to the others.
- For `check`, a decoder may refuse bytes after the message or leave them unread, and still mark its end. Leaving them unread isn't canonical.
- Bytes sort as unsigned numbers from the first, and a prefix comes before what it begins. Values that tie in the order need equal bytes.
- A promise or a kind of damage that's listed twice is tried once, and has the place where it's first listed. Sets of different bytes are different kinds. Two orders are one promise only if they're `==` and agree about the samples, so one that stores a NaN is tried each time that it's listed.
- Breaches are listed by promise, in the order declared, and then by sample. Positions and samples count from 0.
- A promise with no breach is untried if nothing put it to the test. Samples count as they're listed, so two equal ones try an order. Intact bytes count as accepted whatever value and size the decoder returns. An empty encoding has no byte to damage, and an unaltered verdict isn't damage that was tried.
- A layout is asked for once for each sample that encodes. It changes no map, and no promise but those about a field.
- An empty field shares no byte with any other, so it may lie inside one. It's still bad if it's outside the bytes.
- A bad layout breaks every declared field promise for its sample, and none of its names gets a line in the summary. The fault holds the whole of the first bad field, since its name may be listed more than once.
- A field promise goes by the verdicts for damage in place, even in a sample whose intact bytes are rejected. Such a sample can break one, but can't make it tried.
- The evidence against a field promise is the first verdict that it rules out, by position and then by kind, whatever order the layout lists its fields in. It's the try with nothing after it unless only the other earned the verdict.
- A breach that a caller built or shortened, whose input ends 16 or more bytes before its damage, shows its first bytes.
- The summary's table calls the unnamed bytes "(unnamed)", and shows a control character in a name as U+FFFD. A test that asks the summary gets the exact names, with the unnamed bytes apart from them.
