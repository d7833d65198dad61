# Notes

## Rules that must always hold
1. I'm never failed for a promise that I didn't declare.
2. If I say that my messages mark their own end, and any proper prefix of a sample's bytes decodes, I'm told.
3. Every byte of every encoding has exactly one verdict for each kind of damage, and it's what my decoder really did.
4. Damage always alters the bytes, so "ignored" never means that nothing was done. Setting a byte to the value that it has isn't damage, so my decoder isn't asked, for any promise, and the verdict is "unaltered".
5. A promise that a sample breaks is never reported as kept, and one that the format keeps is never reported as broken. That goes for every promise, every kind of damage that I ask for and both of a stream's tries.
6. A breach's fault is true, and its input shows it again.
7. If tried damage makes my stream's decoder return another value, lose its place or get the next read wrong, by README.md's rules for a stream, the map says changed.
8. A promise that's untried is never called kept, and one that's broken is never called untried.
9. Every verdict in my maps is counted exactly once in the summary, under the name that its position has.
10. The bytes that a breach of damage shows are really in its input, where it says, and include the damaged position if the input has it.
11. A decoder that could only panic on bytes that it's never given doesn't stop my program from building, whether it's named or inline. One that is given such bytes builds too, and panics when the check runs.

## Other rules
- Damaged and joined bytes are compared with what the intact bytes decode to, so a bad round trip isn't counted again as damage. If the intact bytes are rejected, they're compared with the sample.
- A sample is joined to itself as well as to the others.
- For `check`, a decoder may refuse bytes after the message or leave them unread, and still mark its end. Leaving them unread isn't canonical.
- Bytes sort as unsigned numbers from the first, and a prefix comes before what it begins. Values that tie in the order need equal bytes.
- A promise or a kind of damage that's listed twice is tried once, and has the place where it's first listed. Sets of different bytes are different kinds. Two orders are one promise only if they're `==` and agree about the samples, so one that stores a NaN is tried each time that it's listed.
- Breaches are listed by promise, in the order declared, and then by sample. Positions and samples count from 0.
- The evidence against `:canonical` is sought in this order: an equal sample with other bytes, the intact bytes, each cut from the shortest, damage by position and then by kind, each join, each stray byte from 00 to ff, and last a stream's second tries, by position and then by kind.
- The evidence against `:detects_damage` is the map's first changed verdict, by position and then by kind. It's the try with nothing after it if that one was changed, and it blames the value if both the value and the size were wrong. It only blames the next read if the first was right.
- Intact bytes count as accepted, and so can try a promise, whatever value and size the decoder returns.
- A sample whose intact bytes are rejected can still break a promise about a field.
- A layout is asked for once for each sample that encodes. It changes no map, and no promise but those about a field.
- An empty field shares no byte with any other, so it may lie inside one. It's still bad if it's outside the bytes.
- A breach that a caller built or shortened, whose input ends 16 or more bytes before its damage, shows its first bytes.
- The summary's table calls the unnamed bytes "(unnamed)", and shows a control character in a name as U+FFFD. A test that asks the summary gets the exact names, with the unnamed bytes apart from them.
