# Notes

## Rules that must always hold
1. My test is only ever given files that are valid under my layout.
2. The file that I get back still fails my test.
3. A change is kept only if it makes the file shorter, or equally long and simpler.
4. Removing a shared object never leaves a link dangling, or pointing at something else.
5. My test is never run twice on the same bytes.
6. The list of removals accounts for what's missing from my file, and nothing else has changed but counts, offsets, padding and the numbering of indexes.
7. My test is run no more than `max_tests` times, and the result only says that it was cut short if that limit was reached.
8. In every file that my test is given, each index names the element that it named in my original (or its replacement), or keeps its reserved value, or is clear. It never names another element.
9. In every file that my test is given, each marked part is either gone altogether, or is byte for byte as in my original.
10. Marks don't change which files are valid, or how they're read.
11. An error that says that an object overlaps another names one that does.

## Other rules

### Candidates
- Of two files of one length, the simpler has fewer bytes that aren't zero, or as many and sorts first. That goes by bytes alone, so an element of zeros stays if padding would take its place and the smaller count would sort later.
- A candidate is recognized by its size and a 64-bit hash. If two ever matched, the second would be skipped.
- A change isn't tried if:
  - its removals would spread to the root, or a promoted record would be needed in its old place too
  - an offset or a size wouldn't fit its integer, a reference's target would be misaligned, or an optional link would need an offset of 0
  - an index would need a reserved value or the clear value to name its element
  - an index's element would stay, but the index would have another table, or several, or none. An element stays if it's the record that's promoted, or if another link keeps its array
  - a marked part would stay, but an offset, an index, a count, a size or padding in it would have to change
  - an empty object's offset in a marked part would be outside the file, or misaligned.
- Clearing a link sets its count or size to that of an empty target. A link that was already clear keeps whatever it had.
- Clearing an index is a change of its own, which is only tried if the clear value's bytes are simpler than those that it has. It's listed among the removals as a cleared link is.
- A promotion passes over marked records, to the nearest one of its type that isn't marked. A link or a reference to the record that's replaced leads to the replacement.

### Padding, unused bytes and objects
- Padding keeps its bytes while its size is unchanged, and is zeros otherwise. What lies just before an object is padding if it's all zeros, and shorter than that object's alignment. Otherwise all of it counts as unused bytes, which the layout doesn't describe.
- Unused bytes stay between the same objects until they're removed. The list gives one total for them, at offset 0. Padding that's added after them can't be told from them, so the total has each one that's gone and isn't zero, plus however many fewer zeros there are.
- A shared object keeps the largest alignment that any link to it asks for. It's marked if any link to it marks it, and stays so after that link has gone.
- A linked object whose count or size is 0 may have any offset in the file, and is never shared. If an empty object's offset is in a marked part, it stays as it is, even inside another object, and holds nothing in place. Padding before such an object goes once anything before it has moved, or with the last unused bytes, unless it ends the file or a marked part needs it.
- A link, a reference or an index in a marked part counts as required. If its target goes, so does the innermost element or object that has the whole of the marked part.

### Layouts and valid files
- A root that can run to the end of the file has to, so its layout can have references but no links.
- A reference can't be to a record that may be empty, and an array's element can't be empty.
- A `:repeat` can be marked, as an array can, and a reference can mark its target, as a link can. A mark on anything but a string, an array or a record is refused.
- The way back from an index to its table never goes through a reference. Behind a clear link a table is empty, and records that link to one shared array have the same table.
- A clear or reserved index is always valid. Any other has to have exactly one table, which has its element. It's invalid if one way back finds a table and another finds none. The start of the file counts as a way to the root, so a link back to the root can't give it a table.
- Of two objects that overlap, an error has the path and the offset of the one that starts later, or of either if they start together.
