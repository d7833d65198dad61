# Notes

## Open questions
None.

## Rules that must always hold
1. I'm never failed for a promise that I didn't declare.
2. If I say that my messages mark their own end, and any proper prefix of a sample's bytes decodes, I'm told.
3. Every byte of every encoding has exactly one verdict for each kind of damage, and it's what my decoder really did.
4. Damage always alters the bytes, so "ignored" never means that nothing was done.
5. A promise that a sample breaks is never reported as kept, and one that the format keeps is never reported as broken.
6. A breach's fault is true, and its input shows it again.
7. If tried damage makes my stream's decoder return another value or lose its place, by README.md's rules for a stream, the map says changed.
8. A promise that's untried is never called kept, and one that's broken is never called untried.

## Other rules
- Damaged and joined bytes are compared with what the intact bytes decode to, so a bad round trip isn't counted again as damage. If the intact bytes are rejected, they're compared with the sample.
- A stream's damaged message is tried alone, and followed by the sample's intact bytes. What the decoder took is compared with the damaged and the intact message byte for byte, so taking as many bytes as the intact message has isn't enough.
- The evidence against `:detects_damage` is the map's first changed verdict, by position and then by kind. It's the try with nothing after it if that one was changed, and it blames the value if both the value and the size were wrong.
- For `:canonical`, a stray byte is tried after each sample, from 00 to ff, and only once its other trials have passed.
- A sample is joined to itself as well as to the others.
- For `check`, a decoder may refuse bytes after the message or leave them unread, and still mark its end. Leaving them unread isn't canonical.
- Bytes sort as unsigned numbers from the first, and a prefix comes before what it begins. Values that tie in the order need equal bytes.
- A promise or a kind of damage that's listed twice is tried once. Two orders are one promise only if they're `==` and agree about the samples, so one that stores a NaN is tried each time that it's listed.
- Breaches are listed by promise, in the order declared, and then by sample. Positions and samples count from 0.
- A promise with no breach is untried if nothing put it to the test. Samples count as they're listed, so two equal ones try an order. Intact bytes count as accepted whatever value and size the decoder returns. An empty encoding has no byte to damage.
