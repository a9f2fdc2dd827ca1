# Reviews

## 2027-01-09, of commit 2033c00
I found no invalid candidate, changed marked part, wrong list of removals or panic. The bugs below leave junk in the result, or take too long.

### What I tried
- 160,000 new seeds for made-up marked layouts, with counts, offsets and indexes moved to 0, to the edges of parts and to random places. The project's plain reader and replay judged the candidates. All passed.
- 30,000 seeds for unmarked layouts, against the commit before marks. All 708,779 candidates and the removals hashed the same, and test/large.stet's unmarked cases were as fast, within this machine's noise.
- From a separate project: README.md's three examples, which print what it says, and hand-made headers, directories, meshes and padded blocks at growing sizes.

Files are in hex. The test is always true unless a case says otherwise.

### Bugs
**1. An empty section in a marked part stops other junk from being cut, if its offset is exactly where an object starts.**
```text
File:   header :whole(:record("Header"))
        junk   a byte link to :zero_terminated
        stream a byte link to :whole(:zero_terminated)
Header: count  :count_of("extra", :byte)
        extra  a byte link to :bytes
```
- Input: `00 08 04 08 61 62 63 00 73 74 75 76 00`. The empty section has the stream's offset, 8, as a writer that lays sections out in turn would give it.
- Right answer: `00 08 04 05 00 73 74 75 76 00`, with 3 bytes cut from `File.junk`. `validate` accepts that file, and its marked parts are unchanged. The ticket says that the rest of the file is still reduced. NOTES.md only excuses a change if an offset in a marked part "would have to change", and lets an empty object have any offset in the file.
- It did: returned the original after one test, with no removals and `was_cut_short` unset. With 07 or 09 as the second byte, the junk is cut.
- At the ticket's scale, with four-byte numbers, 19,000 bytes of junk and a stream of 20,000, all 39,020 bytes stay. With the offset one more or one less, 20,021 do.

**2. Five minutes, and one test, for a 4 MB file whose unused bytes are held in place.**
```text
File:   header :whole(:record("Header"))
Header: size   :file_size(:u32le)
        count  :count_of("parts", :u32le)
        parts  an :array of u32le links to :opaque(8)
```
- Input: the header, then 10,000 parts in order, then 4 MiB that the layout doesn't describe (byte i after the header is i % 251). That's 4,314,312 bytes.
- Right answer: the original, in about a second. If the 4 MiB are instead a zero-terminated string that the header links to, it takes 0.2 s.
- It did: returned the original after 228 s, and 298 s in a second run. It takes 28 s with 1,000 parts, and 0.4 s with one. README.md warns in general of "many changes that can't be made", but gives no hint that describing the bytes is a thousand times faster.

**3. Text of three-byte characters before a marked part that has padding is hardly cut.**
```text
File:  size  :size_of("note", :byte)
       note  :text
       block :whole(:record("Block"))
Block: a     :opaque(1)
       pad   :padding(4)
```
- Input: `0f`, then `e6 97 a5` (日) five times, then `01 00 00 00`.
- Right answer: `03 e6 97 a5 01 00 00 00`, which is valid and has the same block. The rest of the file should still be reduced, and 15 bytes of ASCII there do become 3.
- It did: returned the original after one test. With a four-byte size, four more opaque bytes in the block and `:padding(16)`, none of 3,333 euro signs goes (10,020 bytes), while ASCII of that length leaves 36 bytes.
- An array does the same. 1,000 zero-terminated notes "note 12345", before a block with `:padding(4096)`, all stay (12,292 bytes), though 8,192 bytes could go.

**4. README.md says that "a long run of equal items takes only a few tests, even if it's all needed", which isn't so if the items can be reduced themselves.**
- Input: an `:array(:zero_terminated)` that's `61 00` 5,000 times, and a test that needs all 10,000 bytes.
- Right answer: a few tests, by that sentence. It may be the sentence that's wrong.
- It did: ran 5,018 tests.

### For the owner to decide
README.md or NOTES.md names each of these, but they could hurt a user.
- **A marked table that holds other parts in place takes minutes to change nothing, and `max_tests` doesn't stop it.** A 360 KB mesh of 10,000 points, whose 20,000 triangles are a marked array of indexes, took 134 s for one test. Half that mesh took 30 s. A 5 MB file whose marked directory has the offsets and sizes of 5,000 strings took 59 s, with `max_tests: 10`. Should there be a limit on work, too?
- **Marked entries with offsets from the start of the file can't be thinned at all.** Take 4,000 of them in an unmarked array, each with the offset and size of its own marked data, and a test that needs only the first. All 112,004 bytes stay, since removing an entry would move the others' data. Nothing in the result says that the marks were why. Should it, or may filler hold a part in its place?
- **An empty object that's moved out of another brings padding with it, even with no marks.** Take a count of 0, a byte link to `:bytes` with alignment 16, the string "junkjunkju" and 20 opaque bytes, and a test that needs a `k`. Those 33 bytes become 24 if the link is 0. If it's 16 they become 32, and end in eight new zeros.

## 2027-01-09, of commit cc5e9e5
The code is the same as in the review above, so its bugs are still open. That one was mostly of marks, and this one is mostly of layouts without them, and of error messages. Again I found no invalid candidate, wrong list of removals or panic. Three of the bugs below take minutes, and two blame the wrong part.

### What I tried
- 40,000 seeds for layouts that the project's generator never makes: counts of a choice whose cases are inline or linked, as in TIFF, two choices on one tag, sizes of tags and counts, and up to five records. The project's plain reader and replay judged them. All passed.
- A real ELF object of 922 sections, with marked string tables and a test that runs `readelf`. Its 211,896 bytes became 12,344 in 27 tests, and `readelf` still lists the needed symbol.
- A test that calls `reduce` itself, a test that fails with `BadFile`, three tasks that share a layout, and a needed unused byte before an aligned object. All were fine. An array of ten million two-byte samples took 3 s and 1.2 GB.
- Fixed tables, wide trees and lists at growing sizes, each against a layout that differs in one shape.

Files are in hex. Numbers are `:u32le` unless a case says otherwise, and each timed test costs next to nothing.

### Bugs
**1. A fixed table of links takes a test for each slot, though only one matters.**
```text
Table: n     :number
       slots :repeat(65536, an optional link to :opaque(16))
```
- Input: 65,536, then each slot's offset, then their objects in order (1,310,724 bytes). The objects are all dots, except that the one in slot 21,845 has "needle". The test needs "needle".
- Right answer: the other slots cleared, in tens of tests and about a second. README.md only expects a test for each element "if most of a file matters", and doesn't list this among the slow cases. With `:count_of` and `:array`, the same bytes take 27 tests and 45 ms.
- It did: gave the right file after 65,538 tests and 357 s. With 16,384 slots it took 16,386 tests and 18 s. A test that runs a program would add its own time to each.

**2. A record with many equal children of its own type takes four minutes, for 27 tests.**
```text
Node: count    :count_of("children")
      children :array(:record("Node"))
```
- Input: 200,000, then 200,000 counts of 0 (800,004 bytes). The test needs the first count to be at least 200,000, as an overflow would. `max_tests` is 100.
- Right answer: the original, in seconds. It takes 6 s if the children are a record of another name, with a count and an array. README.md's slow cases are changes that can't be made or that spread, and deep nesting. This file has no links, and is two levels deep.
- It did: returned the original after 231 s. With 50,000 children it took 14 s.

**3. `BadFile` names an object that overlaps nothing.**
```text
File: count :count_of("names", :byte)
      names an :array of byte links to :zero_terminated
```
- Input to `validate`: `03 04 05 08 61 62 63 00 78 79 00`. The second name, "bc", is the tail of the first, "abc". The third, "xy", is on its own.
- Right answer: `File.names[1]`, at byte 5. README.md says that the failure "has the path and offset of the part that's wrong". That's what it gives if three zeros are added to the file.
- It did: said "File.names[2], at byte 8, is invalid: it overlaps another object, and isn't the same one".
- With four-byte numbers and 1,000 packed names, of which only the first two overlap (".rela.text" and ".text"), it blames `File.names[999]`. Linkers share tails in just that way.

**4. A doubly linked list takes a test for each cell, if its way back is a required reference.**
```text
List: head an optional link to Cell
Cell: v    :opaque(4)
      next an optional link to Cell
      prev a required reference to Cell
```
- Input: the head, then 36,000 cells in order (432,004 bytes). The first cell's `prev` is itself, and the last one's `next` is clear. Each `v` is dots, except that cell 24,000 has "NEED", which the test needs.
- Right answer: that cell alone, in seconds. With `prev` optional, the same bytes take 34 tests and 0.3 s. README.md warns of rings, of links that "jump far back" and of deep nesting "however few tests they run". Here the time goes on tests, and each way back is one cell long.
- It did: gave the right file after 24,004 tests and 230 s. A list of 8,000 takes 5,338 tests, but 123 if `prev` is a required link, and 29 if it's an optional reference.

**5. `BadLayout` can name the wrong record as starting with itself.**
- Input to `Layout.new`: `A`, with the fields `:record("Pad")` and `:record("A")`, and then `Pad`, whose only field is `:padding(4)`.
- Right answer: the layout is wrong at `A`. There's nothing wrong with `Pad`.
- It did: said "the layout is wrong at Pad: the record starts with itself".

### For the owner to decide
NOTES.md lets these changes go untried. But in each case the original comes back after one test, with nothing to say why, though there are no marks and the test is always true.
- **A stale offset of an empty section can stop the whole file from being reduced.** Take a `:u16le` count of 0 and its `:u16le` link to `:bytes`, a link to `:opaque(70000)` at byte 12, and a link to a zero-terminated string of 50,000 bytes after that. If the empty section's offset is 0 or 12, the string is emptied. If it's 13, all 120,013 bytes stay, though the same cut gives a valid file. Should such an offset be left alone, when the end of the object that it's in wouldn't fit?
- **A string before a reference's aligned target may not be cut at all.** Take a reference with alignment 16, a size and 19,000 letters, and then the four-byte record that's referred to. All 19,012 bytes stay, though 8 letters give a valid file of 20. With alignment 4 the string is emptied. It's like bug 3 of the review above, but mending it would change the candidates of a layout with no marks.
