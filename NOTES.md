# Notes

## Open questions
There are none.

## Rules that must always hold
1. My test is only ever given files that are valid under my layout.
2. The file that I get back still fails my test.
3. A change is kept only if it makes the file shorter, or equally long and simpler.
4. Removing a shared object never leaves a link dangling, or pointing at something else.
5. My test is never run twice on the same bytes.
6. The list of removals accounts for what's missing from my file, and nothing else has changed but counts, offsets, padding and the numbering of indexes.
7. My test is run no more than `max_tests` times, and the result only says that it was cut short if that limit was reached.
8. In every file that my test is given, each index names the element that it named in my original (or its replacement), or keeps its reserved value, or is clear. It never names another element.
9. In every file that my test is given, each marked part is either gone altogether, or is byte for byte as in my original.
10. Marks don't change which files are valid, or how they're read.
11. An error that says that an object overlaps another names one that does.

## Other rules
- Of two files of one length, the simpler has fewer bytes that aren't zero, or as many and sorts first. That goes by bytes alone, so an element of zeros stays if padding would take its place and the smaller count would sort later.
- The test is run on the original first, and that counts toward `max_tests`.
- A candidate is recognized by its size and a 64-bit hash. If two ever matched, the second would be skipped.
- Padding keeps its bytes while its size is unchanged, and is zeros otherwise.
- A shared object keeps the largest alignment that any link to it asks for.
- What lies just before an object is padding if it's all zeros, and shorter than that object's alignment. Otherwise all of it counts as bytes that the layout doesn't describe.
- Bytes that the layout doesn't describe stay between the same objects until they're removed. The list gives one total for them, at offset 0. Padding that's added after them can't be told from them, so the total has each one that's gone and isn't zero, plus however many fewer zeros there are.
- Clearing a link sets its count or size to that of an empty target. A link that was already clear keeps whatever it had.
- A link or a reference to a record that's replaced by a promotion leads to the replacement.
- A change isn't tried if its removals would spread to the root, an offset or a size wouldn't fit its integer, a reference's target would be misaligned, an optional link would need an offset of 0, or a promoted record would be needed in its old place too.
- A linked object whose count or size is 0 may have any offset in the file, and is never shared. If that offset is inside another object, it moves to that object's end, unless the offset is in a marked part.
- An empty object's offset in a marked part stays as it is, and holds nothing in place. A change isn't tried if it would then be outside the file or misaligned. Padding before such an object goes once anything before it has moved, or with the last unused bytes, unless it ends the file or a marked part needs it.
- Of two objects that overlap, an error has the path and the offset of the one that starts later, or of either if they start together.
- A root that can run to the end of the file has to, so its layout can have references but no links.
- A reference can't be to a record that may be empty, and an array's element can't be empty.
- The way back from an index to its table never goes through a reference. Behind a clear link a table is empty, and records that link to one shared array have the same table.
- A table has to be an `:array` or a link to one, and not a `:repeat` or a choice.
- A clear or reserved index is always valid. Any other has to have exactly one table, which has its element. It's invalid if one way back finds a table and another finds none. The start of the file counts as a way to the root, so a link back to the root can't give it a table.
- A cleared index is listed among the removals as a cleared link is.
- A change isn't tried if an index would need a reserved value or the clear value to name its element, or if its element would stay but it would have another table, or several, or none. An element stays if it's the record that's promoted, or if another link keeps its array.
- Clearing an index is a change of its own, which is only tried if the clear value's bytes are simpler than those that it has.
- There's no limit on work besides the limit on tests, and no filler is added to hold a part in its place.
- A shared object is marked if any link to it marks it, and stays so after that link has gone.
- A `:repeat` can be marked, as an array can. A reference can mark its target, as a link can. A mark on anything but a string, an array or a record is refused.
- A change isn't tried if a marked part would stay, but an offset, an index, a count, a size or padding in it would have to change.
- A link, a reference or an index in a marked part counts as required. If its target goes, so does the innermost element or object that has the whole of the marked part.
- A promotion passes over marked records, to the nearest one of its type that isn't marked.
