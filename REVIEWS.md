# Reviews

## 2027-01-09, of commit 2033c00
I found no invalid candidate, changed marked part, wrong list of removals or panic. The bugs below leave junk in the result, or take too long.

### What I tried
- 160,000 new seeds for made-up marked layouts, with counts, offsets and indexes moved to 0, to the edges of parts and to random places. The project's plain reader and replay judged the candidates. All passed.
- 30,000 seeds for unmarked layouts, against the commit before marks. All 708,779 candidates and the removals hashed the same, and test/large.stet's unmarked cases were as fast, within this machine's noise.
- From a separate project: README.md's three examples, which print what it says, and hand-made headers, directories, meshes and padded blocks at growing sizes.

Files are in hex. The test is always true unless a case says otherwise.

### Bugs
**1. An empty section in a marked part stops other junk from being cut, if its offset is exactly where an object starts.**
```text
File:   header :whole(:record("Header"))
        junk   a byte link to :zero_terminated
        stream a byte link to :whole(:zero_terminated)
Header: count  :count_of("extra", :byte)
        extra  a byte link to :bytes
```
- Input: `00 08 04 08 61 62 63 00 73 74 75 76 00`. The empty section has the stream's offset, 8, as a writer that lays sections out in turn would give it.
- Right answer: `00 08 04 05 00 73 74 75 76 00`, with 3 bytes cut from `File.junk`. `validate` accepts that file, and its marked parts are unchanged. The ticket says that the rest of the file is still reduced. NOTES.md only excuses a change if an offset in a marked part "would have to change", and lets an empty object have any offset in the file.
- It did: returned the original after one test, with no removals and `was_cut_short` unset. With 07 or 09 as the second byte, the junk is cut.
- At the ticket's scale, with four-byte numbers, 19,000 bytes of junk and a stream of 20,000, all 39,020 bytes stay. With the offset one more or one less, 20,021 do.

**2. Five minutes, and one test, for a 4 MB file whose unused bytes are held in place.**
```text
File:   header :whole(:record("Header"))
Header: size   :file_size(:u32le)
        count  :count_of("parts", :u32le)
        parts  an :array of u32le links to :opaque(8)
```
- Input: the header, then 10,000 parts in order, then 4 MiB that the layout doesn't describe (byte i after the header is i % 251). That's 4,314,312 bytes.
- Right answer: the original, in about a second. If the 4 MiB are instead a zero-terminated string that the header links to, it takes 0.2 s.
- It did: returned the original after 228 s, and 298 s in a second run. It takes 28 s with 1,000 parts, and 0.4 s with one. README.md warns in general of "many changes that can't be made", but gives no hint that describing the bytes is a thousand times faster.

**3. Text of three-byte characters before a marked part that has padding is hardly cut.**
```text
File:  size  :size_of("note", :byte)
       note  :text
       block :whole(:record("Block"))
Block: a     :opaque(1)
       pad   :padding(4)
```
- Input: `0f`, then `e6 97 a5` (日) five times, then `01 00 00 00`.
- Right answer: `03 e6 97 a5 01 00 00 00`, which is valid and has the same block. The rest of the file should still be reduced, and 15 bytes of ASCII there do become 3.
- It did: returned the original after one test. With a four-byte size, four more opaque bytes in the block and `:padding(16)`, none of 3,333 euro signs goes (10,020 bytes), while ASCII of that length leaves 36 bytes.
- An array does the same. 1,000 zero-terminated notes "note 12345", before a block with `:padding(4096)`, all stay (12,292 bytes), though 8,192 bytes could go.

**4. README.md says that "a long run of equal items takes only a few tests, even if it's all needed", which isn't so if the items can be reduced themselves.**
- Input: an `:array(:zero_terminated)` that's `61 00` 5,000 times, and a test that needs all 10,000 bytes.
- Right answer: a few tests, by that sentence. It may be the sentence that's wrong.
- It did: ran 5,018 tests.

### For the owner to decide
README.md or NOTES.md names each of these, but they could hurt a user.
- **A marked table that holds other parts in place takes minutes to change nothing, and `max_tests` doesn't stop it.** A 360 KB mesh of 10,000 points, whose 20,000 triangles are a marked array of indexes, took 134 s for one test. Half that mesh took 30 s. A 5 MB file whose marked directory has the offsets and sizes of 5,000 strings took 59 s, with `max_tests: 10`. Should there be a limit on work, too?
- **Marked entries with offsets from the start of the file can't be thinned at all.** Take 4,000 of them in an unmarked array, each with the offset and size of its own marked data, and a test that needs only the first. All 112,004 bytes stay, since removing an entry would move the others' data. Nothing in the result says that the marks were why. Should it, or may filler hold a part in its place?
- **An empty object that's moved out of another brings padding with it, even with no marks.** Take a count of 0, a byte link to `:bytes` with alignment 16, the string "junkjunkju" and 20 opaque bytes, and a test that needs a `k`. Those 33 bytes become 24 if the link is 0. If it's 16 they become 32, and end in eight new zeros.
