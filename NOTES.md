# Notes

## Open questions
- SPEC.md doesn't say what "simpler" means. Here, of two files of one length, the simpler has fewer bytes that aren't zero, or as many and sorts first. That goes by bytes alone, so an element of zeros stays if padding would take its place and the smaller count would sort later, as 255 does after a little-endian 256. Should fewer elements count as simpler?
- Should there be a limit on time, or on candidates built? `max_tests` only counts tests, so a ring of 10,000 required references takes 20 s for 2 tests, and the caller can't stop it.
- Should an empty object whose offset is inside another object stay there? Every candidate moves it to that object's end. So if the bug needs that offset, as with a relative offset of 0, or the new one wouldn't fit, little or nothing is removed. If that offset is 0, making the link optional avoids it.
- Should a long path be abbreviated, as in `next` 5,000 times? Each is written out, so a removal from every cell of a list of 8,000 takes 160 MB.
- SPEC.md doesn't say what to do with a file that isn't valid under its layout. It's refused, with the offset and the reason, since no valid candidate could be built from it. That includes a file whose objects partly overlap, as in a string table that shares suffixes.
- SPEC.md doesn't say what becomes of a required link to something that's removed. The array element or the object that holds the link is removed too, and if that would be the root, the change isn't tried.
- SPEC.md doesn't say how to count bytes that the layout doesn't describe. Padding that's added after them can't be told from them, so the total has each one that's gone and isn't zero, plus however many fewer zeros there are.

## Rules that must always hold
1. My test is only ever given files that are valid under my layout.
2. The file that I get back still fails my test.
3. A change is kept only if it makes the file shorter, or equally long and simpler.
4. Removing a shared object never leaves a link dangling, or pointing at something else.
5. My test is never run twice on the same bytes.
6. The list of removals accounts for what's missing from my file, and nothing else has changed but counts, offsets and padding.
7. My test is run no more than `max_tests` times, and the result only says that it was cut short if that limit was reached.

## Other rules
- The test is run on the original first, and that counts toward `max_tests`.
- A candidate is recognized by its size and a 64-bit hash. If two ever matched, the second would be skipped.
- Padding keeps its bytes while its size is unchanged, and is zeros otherwise.
- A shared object keeps the largest alignment that any link to it asks for.
- What lies just before an object is padding if it's all zeros, and shorter than that object's alignment. Otherwise all of it counts as bytes that the layout doesn't describe.
- Bytes that the layout doesn't describe stay between the same objects until they're removed. The list gives one total for them, at offset 0.
- Clearing a link sets its count or size to that of an empty target. A link that was already clear keeps whatever it had.
- A link or a reference to a record that's replaced by a promotion leads to the replacement.
- A change isn't tried if an offset or a size wouldn't fit its integer, a reference's target would be misaligned, an optional link would need an offset of 0, or a promoted record would be needed in its old place too.
- A linked object whose count or size is 0 may have any offset in the file, and is never shared. If that offset is inside another object, it moves to that object's end.
- A root that can run to the end of the file has to, so its layout can have references but no links.
- A reference can't be to a record that may be empty, and an array's element can't be empty.
