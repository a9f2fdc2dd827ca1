# shrink
Reduces a binary file that triggers a bug, by removing whole structures while keeping its counts, offsets and alignment valid. You give it the file, its layout and a test that says whether the problem remains. It returns a small file that still has the problem, and a list of what was removed.

Add it to a project with `stet add PATH/TO/THIS/FOLDER local/shrink`.

```stet
import local/shrink { Layout, Link, Record }

fn main() {
  layout = Layout.new([
    Record {
      name: "Index",
      fields: [("count", :count_of("entries", :byte)), ("entries", :array(:record("Entry")))],
    },
    Record {
      name: "Entry",
      fields: [
        ("id", :number(:u16le)),
        ("name", :link(Link { integer: :byte, to: :zero_terminated, is_optional: true })),
      ],
    },
  ])

  file = "\x03\x01\0\x0a\x02\0\x0e\x03\0\x0aone\0100%\0".bytes
  reduced = shrink.reduce(file, layout, candidate => candidate.has('%'))

  Console.print("{file.size} bytes became {reduced.file.size}")
  for removal in reduced.removals { Console.print("{removal}") }
}
```
```text
19 bytes became 6
removed Index.entries[0]
removed Index.entries[2]
cut 3 bytes from Index.entries[1].name
```

If a format names things by position, say so with `:index`, and they're renumbered as others go.

```stet
import codec
import local/shrink { Index, Layout, Record, Shape }

fn main() {
  point = Shape.index(Index { integer: :byte, into: ("Mesh", "points") })
  layout = Layout.new([
    Record {
      name: "Mesh",
      fields: [
        ("point_count", :count_of("points", :byte)),
        ("points", :array(:opaque(1))),
        ("edge_count", :count_of("edges", :byte)),
        ("edges", :array(:record("Edge"))),
      ],
    },
    Record { name: "Edge", fields: [("from", point), ("to", point)] },
  ])

  // The problem needs an edge from bb to dd.
  file: List<u8> = [4, 0xaa, 0xbb, 0xcc, 0xdd, 3, 0, 1, 1, 3, 2, 3]
  reduced = shrink.reduce(file, layout, mesh => {
    edges = mesh[2 + mesh[0]..].chunks(2)
    edges.any(edge => mesh[1 + edge[0]] == 0xbb and mesh[1 + edge[1]] == 0xdd)
  })

  Console.print(codec.hex(reduced.file))
  for removal in reduced.removals { Console.print("{removal}") }
}
```
```text
02bbdd010001
removed Mesh.points[0]
removed Mesh.points[2]
removed Mesh.edges[0]
removed Mesh.edges[2]
```

If a part can't usefully be picked apart, such as a compressed stream or a signed block, mark it by putting `:whole` around its shape.

```stet
import codec
import local/shrink { Layout, Record }

fn main() {
  layout = Layout.new([
    Record {
      name: "File",
      fields: [
        ("stream_size", :size_of("stream", :byte)),
        ("stream", :whole(:bytes)),
        ("note_size", :size_of("note", :byte)),
        ("note", :bytes),
      ],
    },
  ])

  reduced = shrink.reduce([3, 0xaa, 0xbb, 0xcc, 2, 0xdd, 0xee], layout, file => file.has(0xbb))

  Console.print("{codec.hex(reduced.file)} after {reduced.tests_run} tests")
  for removal in reduced.removals { Console.print("{removal}") }
}
```
```text
03aabbcc00 after 2 tests
cut 2 bytes from File.note
```

demo/main.stet is a longer example, with aligned and shared objects. `stet run demo/main.stet` builds and runs it.

## Calls
| Call | What it does |
|-|-|
| `Layout.new(records)` | Checks a layout, whose first record is the whole file. It fails with `BadLayout`, which names the field. |
| `reduce(file, layout, still_fails)` | Returns the reduced `file`, the `removals` and `tests_run`. It fails with `BadFile` if the file isn't valid, with `DoesNotFail` if your test passes it, or with your test's own failure. |
| `reduce(…, max_tests: 500)` | Stops after that many tests with the best file so far, and sets `was_cut_short`. |
| `validate(file, layout)` | Fails with `BadFile`, which has the path and offset of the part that's wrong. |

Your test may do anything, such as save the candidate and run another program on it. Each file that it returns true for is the best so far, so it can save those as it goes. It should give the same answer for the same bytes, since it's never asked twice.

Each removal has a `path`, an `offset` and `what` was removed, all in terms of the original file. A shared object is named by the first link to it.

## Layouts
A record is a list of named fields, each with one of these shapes. An integer is `:byte`, `:u16le`, `:u24be`, `:u32le`, `:i32be`, `:u64le` or the like (core/integer.stet).

| Shape | What's in the file |
|-|-|
| `:number(integer)`, `:opaque(size)`, `:magic(bytes)` | Bytes that are never changed |
| `:bytes`, `:text`, `:zero_terminated` | A string, which can be shortened. `:text` is UTF-8, and stays so |
| `:array(shape)` | Elements, which can be removed |
| `:repeat(count, shape)` | A fixed number of elements |
| `:record("Name")` | Another record, or the same one |
| `:choice(Choice { tag, cases, otherwise })` | One of several shapes, chosen by an earlier number in the record |
| `:count_of("field", integer)` | How many elements or bytes another field of the record has |
| `:size_of("field", integer)`, `:size_plus("field", integer, extra)` | How many bytes it takes, plus a constant if the size covers a header too |
| `:file_size(integer)` | The size of the whole file |
| `:padding(alignment)` | Bytes up to the next multiple, counting from the start of the file |
| `:link(Link { integer, to, is_optional, base, alignment })` | The offset of an object that's stored on its own. Several links may share one, and may form a cycle |
| `:reference(Link { … })` | The offset of a record that's stored elsewhere, such as an element of an array |
| `:index(Index { integer, into, first, reserved, clear })` | The position of an element in a table |
| `:whole(shape)` | A string, an array or a record that either goes altogether, or stays byte for byte |

- `:bytes`, `:text` and `:array` end where a count or a size says. Without one, they run to the end of the sized part or the file that they come last in.
- A count or a size comes before its field. If that field is a link, it measures the link's target, and may come after.
- An offset counts from the start of the file, or with `base` from its `:holder` record or from `:itself`. An optional one is 0 when it's clear.
- An index is `into` a table, given as a record's name and one of its fields, which is an `:array` or a link to one. The nearest record of that name that holds the index is meant, going outward and back through links. The table may come before or after the index.
- `first` is the number of a table's first element, and is 0 by default. `reserved` values name no element, and are never changed. An index is optional if it has a `clear` value. Reserved and clear values win over positions.
- `:whole` can go around a field, a choice's case, an element or a link's target. So `:whole(:array(shape))` keeps all of its elements, while `:array(:whole(shape))` may lose some. The part is read, counted, sized and named as it would be unmarked.

A layout can't describe checksums, one count for several arrays, or objects that partly overlap. If your format has a checksum, work it out again in your test.

## What it tries
Starting from the root and taking the largest part first, it removes runs of elements, cuts runs of bytes from strings, clears optional links and indexes, removes shared objects, and puts a nested record in the place of the one of its type that holds it. It also removes bytes that the layout doesn't describe. The links and indexes in a `:repeat` are cleared many at a time, so a large table takes a few tens of tests for each slot that matters. It repeats until none of those changes is kept, so the result is small, but may not be the smallest possible.

An object goes with its last link. When a link's target is removed, the link is cleared if it's optional and isn't in a marked part. Otherwise the element or the object that holds it is removed too. What remains keeps its order.

An index doesn't keep its element in the file. If the element goes, the index is cleared or takes its holder with it, as a link does. Otherwise it's renumbered to name the same element, or the record that was promoted in its place. Renumbering isn't listed among the removals.

Nothing in a marked part is cut, removed or cleared, and neither it nor anything in it is promoted or replaced. It can still move, and can go as an element of an unmarked array, with the record that holds it, or with its last link. The objects that it links to aren't in it, and are reduced unless they're marked too. A change isn't tried if it would alter a marked part that stays, so one that has offsets, indexes, sizes or padding can hold other parts in place. One that has the file's size stops the file from getting shorter, for as long as it stays. The offset of an empty section holds nothing in place, though it has to stay aligned and within the file.

A marked part that has padding can only move by a multiple of its alignment, and so can a reference's aligned target. Before one, a cut is widened to the next run of whole characters, bytes or elements that adds up to such a multiple. That run has to be in one string, one array or one gap. Removals that only add up when they're taken from several places may not be found.

A candidate usually takes time in proportion to the best file so far, with a pass over it for each table that the layout's indexes are into. test/large.stet reduces a 25 MB table of a million linked entries, of which two matter, in 92 tests and about 3 seconds. A long run of equal items takes only a few tests, even if it's all needed, unless the items can be reduced themselves. Otherwise, if most of a file matters, expect a few tests for each element or byte of it, and consider `max_tests`. A graph whose links jump far back can take as many.

`max_tests` limits tests, and not time. These can take time that grows with the square of the file, however few tests they run:
- Many changes that can't be made, or that all spread to the same parts, as in a ring of required references or indexes. Most of those that a marked number rules out are passed over at once. The main exception is removing parts that have links, when the marked part that holds them in place could itself be removed.
- Many changes that padding makes up for, and that leave the file no simpler.
- A removal that spreads through a long chain of objects, if each is in a cycle of links.
- Records that nest tens of thousands deep. The list of removals can grow that fast too, since each has its whole path.

## What's proved
Each candidate is made in steps. The search proposes a change, a plan says which parts that keeps, the writer rebuilds the file, and the reader reads it back. The proofs are about single steps. None says that a rebuilt file as a whole is valid, or that `reduce` never panics. That `Layout.new` takes your records as you meant them is only tested.

Of the calls to your test:
- The file that `reduce` returns is one in which your test found the problem, and is no longer than the original.
- Your test is never given the same bytes twice.
- It's run at most `max_tests` times, and `tests_run` is the exact number. `was_cut_short` is only set if it was run exactly `max_tests` times.
- Each candidate that your test gets is shorter than the best file so far, or equally long and simpler. It's kept exactly when your test returns true.
- Your test gets every such candidate that the search proposes, unless the limit has been reached or it's taken for a repeat. Recognizing repeats without skipping new files is only tested, and so is what the search proposes.
- "Simpler" is the order that NOTES.md gives, and it can't go round in a circle.

These take it as given that only `run_test` in core/judge.stet calls your test. They're proved with the test functions that this project passes to `reduce`, and not once for every possible one.

Of links, which here include references:
- In a file that the reader accepts, each link that it found is optional and 0, or holds the offset of an aligned part of the right shape. Finding the links is only tested. So is the offset of a `:holder` link that isn't a field of a record, as in an array of links.
- A plan that keeps a link keeps its target too, or clears the link if it's optional. It keeps the root, and never keeps a shared object that it was asked to remove. That it removes no more than it has to is only tested.
- Each count, size and offset that the writer fills in agrees with its own note of where the part went. An offset's target is aligned, and an optional link that should be set never becomes 0. Filling them in touches no other byte, and only gives up if one can't be stored. That the writer misses none, that its notes are right, and that it finds a link's holder, is only tested.

Of indexes:
- In a file that the reader accepts, each index that it found is clear or reserved, or else leads to an element whose position has its number. Finding the indexes and their tables, and that the element is in the right one, is only tested.
- A plan that keeps an index keeps its element too, or clears the index if it's optional.
- An element's new position is the number of those before it that are kept. Each index that the writer fills in is clear as planned, or has the number of the position that the writer was given for its element. That number is never a reserved value or the clear one. That the writer is given those positions, misses no index and leaves each with the same table, is only tested.

Of marked parts:
- No plan is made for a change that's aimed at cutting, thinning, promoting or replacing a part that's known to be marked. No plan clears a link or an index in one.
- Finding the marked parts and following them from file to file is only tested. So is that a removal which spreads through links never takes just a piece of one.

Of bytes:
- Each kind of integer is loaded and stored exactly, over its whole range. The exception is a u64 that's too large for an Int, which is loaded as no value unless it's an index.
- The writer copies exactly the runs of the old file that it's asked to, and pads with the fewest zeros that align.

## What's checked at run time
A failure of any of these would be a bug in this package, and would panic.
- Every candidate is read under the layout before your test gets it, and it's proved that none skips that check. Apart from links and indexes, what the reader accepts is only tested.
- When a change is kept, each link and index is checked to lead to the same part as before, or to its replacement, or to be clear as planned. A link to an empty object isn't compared, since those can't be told apart.
- The proofs about links and indexes rest on small checks: that the part which the reader looked up has the offset and the shape, or the position, that it asked for, and that the numbers which the writer fills in don't overlap.

In every rebuilt file, each marked part that's kept is also compared with its bytes before the change. A difference there isn't a bug, and the change is given up. It's proved that those bytes are somewhere in each file that the writer returns. That they're where the layout puts the part is only tested.

## What's only tested
- That the reader accepts just the valid files, and that the rebuilt files are valid. Both are compared with a separate, plain reader on made-up layouts and files. Those have every kind of integer, alignments up to 256, and numbers at the edge of an integer of one or two bytes. No count, size or offset in a test reaches the edge of a wider one.
- That an error about an overlap names an object that has one.
- That the result is the original less exactly what the removals say, including the total of unused bytes, and that what was shared still is. The list is replayed against the original.
- That in every candidate, kept or not, each index names the element that it did in the original or its replacement, or keeps its reserved value, or is clear.
- That in every candidate, kept or not, each part that was marked in the original is gone or has the same bytes, and that marks don't change how a file is read.
- That a finished search has tried every smallest change, though it skips runs of changes that give the same file.
- That the offset of an empty section holds no junk in place, and that from each item of a row, the shortest run that adds up to a multiple of an alignment is tried.
- That a change which is passed over without rebuilding the file really couldn't be made.
- That a change leaves objects in their order and unused bytes between the same objects, and keeps the bytes of padding whose size is unchanged.
- That the search finds a small file, in few tests and little time, and gives up no change without need. REVIEWS.md has cases where it fell short, and not all of them have been mended.
