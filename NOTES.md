# Notes

## Open questions
- **Should a decoder's panic be a fourth verdict?** SPEC.md names three. For now a panic ends the check and names the decoder's own line. Calling it "rejected" would hide a bug, and containing it would make every user grant this package tasks.
- **Is the round trip a promise too?** SPEC.md says that only declared promises can fail, so it has to be declared like the others. That lets a lossy format be checked.
- **Should `:canonical` compare a joined pair's value with every sample?** It doesn't, so sets that are written in the order they were filled pass with the samples {1}, {2} and {1, 2}, though 02 01 is accepted. Doing so takes cubic time for a format that accepts its joins.
- **Should a stream's damage be judged with the next message in view?** For now a damaged message is tried alone, and only its value counts. So a dropped byte is "rejected" where a real stream would supply another and change the value. And a damaged padding length is "ignored" though the next message would be misread. `:detects_damage` is kept in both cases. The alternative is to put a sample after the damage, and call a wrong size "changed".
- **Should stray bytes be tried after a message?** `:insert` only goes in front of a byte, so a decoder that allows one trailing zero can pass as canonical. The alternative is a new trial, which would have no position in the map.
- **Should a sample that isn't the same as itself be refused?** For now a NaN under the default `same` is judged by `==`, so a sound format is told that ignored damage changed the value. The alternative is a fault of its own that asks for a `same`.
- **Should a promise that nothing could have broken be called untried?** For now that's only said when there are no samples. `:detects_damage` with `damage: []` or with intact bytes that are rejected, and `:sorts_by` with one sample, are printed as kept.

## Rules that must always hold
1. I'm never failed for a promise that I didn't declare.
2. If I say that my messages mark their own end, and any proper prefix of a sample's bytes decodes, I'm told.
3. Every byte of every encoding has exactly one verdict for each kind of damage, and it's what my decoder really did.
4. Damage always alters the bytes, so "ignored" never means that nothing was done.
5. A promise that a sample breaks is never reported as kept, and one that the format keeps is never reported as broken.
6. A breach's fault is true, and its input shows it again.

## Other rules
- Damaged and joined bytes are compared with what the intact bytes decode to, so a bad round trip isn't counted again as damage. If the intact bytes are rejected, they're compared with the sample.
- A verdict looks only at the value. If a stream's decoder returns the same value and takes a different number of bytes, the damage was ignored.
- A sample is joined to itself as well as to the others.
- For `check`, a decoder may refuse bytes after the message or leave them unread, and still mark its end. Leaving them unread isn't canonical.
- Bytes sort as unsigned numbers from the first, and a prefix comes before what it begins. Values that tie in the order need equal bytes.
- A promise or a kind of damage that's listed twice is tried once. Two orders are one promise only if they're `==` and agree about the samples, so one that stores a NaN is tried each time that it's listed.
- Breaches are listed by promise, in the order declared, and then by sample. Positions and samples count from 0.
- With no samples nothing is broken, and the report's text calls each promise untried.
