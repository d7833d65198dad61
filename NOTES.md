# Notes

## Open questions
- **Should a decoder's panic be a fourth verdict?** SPEC.md names three. For now a panic ends the check and names the decoder's own line. Calling it "rejected" would hide a bug, and containing it would make every user grant this package tasks.
- **Is the round trip a promise too?** SPEC.md says that only declared promises can fail, so it has to be declared like the others. That lets a lossy format be checked.

## Rules that must always hold
1. I'm never failed for a promise that I didn't declare.
2. If I say that my messages mark their own end, and any proper prefix of a sample's bytes decodes, I'm told.
3. Every byte of every encoding has exactly one verdict for each kind of damage, and it's what my decoder really did.
4. Damage always alters the bytes, so "ignored" never means that nothing was done.
5. A promise that a sample breaks is never reported as kept, and one that the format keeps is never reported as broken.
