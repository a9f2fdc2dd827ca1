# shrink
This package makes a binary file that triggers a bug smaller, so that the bug is easier to find. Just cutting bytes from such a file usually gets it rejected before the bug appears. So this package removes whole structures, and keeps the file's counts, offsets and alignment valid.

You give it the file, its layout and a test that says whether the problem remains. It returns a small file that still has the problem, and a list of what was removed.

## Getting started
Add the package to a Stet project with `stet add PATH/TO/THIS/FOLDER local/shrink`. Then save this example as src/main.stet, and run it with `stet run`. Its file is an index of three named entries, and its problem is any `%`.

```stet
import local/shrink { Layout, Link, Record }

fn main() {
  layout = Layout.new([
    Record {
      name: "Index",
      fields: [("count", :count_of("entries", :byte)), ("entries", :array(:record("Entry")))],
    },
    Record {
      name: "Entry",
      fields: [
        ("id", :number(:u16le)),
        ("name", :link(Link { integer: :byte, to: :zero_terminated, is_optional: true })),
      ],
    },
  ])

  file = "\x03\x01\0\x0a\x02\0\x0e\x03\0\x0aone\0100%\0".bytes
  reduced = shrink.reduce(file, layout, candidate => candidate.has('%'))

  Console.print("{file.size} bytes became {reduced.file.size}")
  for removal in reduced.removals { Console.print("{removal}") }
}
```
```text
19 bytes became 6
removed Index.entries[0]
removed Index.entries[2]
cut 3 bytes from Index.entries[1].name
```

If a format names things by position, say so with `:index`, and they're renumbered as others go.

```stet
import codec
import local/shrink { Index, Layout, Record, Shape }

fn main() {
  point = Shape.index(Index { integer: :byte, into: ("Mesh", "points") })
  layout = Layout.new([
    Record {
      name: "Mesh",
      fields: [
        ("point_count", :count_of("points", :byte)),
        ("points", :array(:opaque(1))),
        ("edge_count", :count_of("edges", :byte)),
        ("edges", :array(:record("Edge"))),
      ],
    },
    Record { name: "Edge", fields: [("from", point), ("to", point)] },
  ])

  // The problem needs an edge from bb to dd.
  file: List<u8> = [4, 0xaa, 0xbb, 0xcc, 0xdd, 3, 0, 1, 1, 3, 2, 3]
  reduced = shrink.reduce(file, layout, mesh => {
    edges = mesh[2 + mesh[0]..].chunks(2)
    edges.any(edge => mesh[1 + edge[0]] == 0xbb and mesh[1 + edge[1]] == 0xdd)
  })

  Console.print(codec.hex(reduced.file))
  for removal in reduced.removals { Console.print("{removal}") }
}
```
```text
02bbdd010001
removed Mesh.points[0]
removed Mesh.points[2]
removed Mesh.edges[0]
removed Mesh.edges[2]
```

If a part can't usefully be picked apart, such as a compressed stream or a signed block, mark it by putting `:whole` around its shape.

```stet
import codec
import local/shrink { Layout, Record }

fn main() {
  layout = Layout.new([
    Record {
      name: "File",
      fields: [
        ("stream_size", :size_of("stream", :byte)),
        ("stream", :whole(:bytes)),
        ("note_size", :size_of("note", :byte)),
        ("note", :bytes),
      ],
    },
  ])

  reduced = shrink.reduce([3, 0xaa, 0xbb, 0xcc, 2, 0xdd, 0xee], layout, file => file.has(0xbb))

  Console.print("{codec.hex(reduced.file)} after {reduced.tests_run} tests")
  for removal in reduced.removals { Console.print("{removal}") }
}
```
```text
03aabbcc00 after 2 tests
cut 2 bytes from File.note
```

There's a longer example in demo/main.stet, with aligned and shared objects. Run it from this folder with `stet run demo/main.stet`.

## Calls
| Call | What it does |
|-|-|
| `Layout.new(records)` | Checks a layout, whose first record is the whole file. It fails with `BadLayout`, which names the field. |
| `reduce(file, layout, still_fails)` | Returns the reduced `file`, the `removals` and `tests_run`. It fails with `BadFile` if the file isn't valid, with `DoesNotFail` if your test passes it, or with your test's own failure. |
| `reduce(…, max_tests: 500)` | Stops after that many tests with the best file so far, and sets `was_cut_short`. |
| `validate(file, layout)` | Fails with `BadFile`, which has the path and offset of the part that's wrong. |

Your test may do anything, such as save the candidate and run another program on it. It's run on the original first, which counts toward `max_tests`. Each file that it returns true for is the best so far, so it can save those as it goes. It should give the same answer for the same bytes, since it's never asked twice.

Each removal has a `path`, an `offset` and `what` was removed, all in terms of the original file. A shared object is named by the first link to it.

## Layouts
A record is a list of named fields, each with one of these shapes. An integer is `:byte`, `:u16le`, `:u24be`, `:u32le`, `:i32be`, `:u64le` or the like (core/integer.stet).

| Shape | What's in the file |
|-|-|
| `:number(integer)`, `:opaque(size)`, `:magic(bytes)` | Bytes that are never changed |
| `:bytes`, `:text`, `:zero_terminated` | A string, which can be shortened. `:text` is UTF-8, and stays so |
| `:array(shape)` | Elements, which can be removed |
| `:repeat(count, shape)` | A fixed number of elements |
| `:record("Name")` | Another record, or the same one |
| `:choice(Choice { tag, cases, otherwise })` | One of several shapes, chosen by an earlier number in the record |
| `:count_of("field", integer)` | How many elements or bytes another field of the record has |
| `:size_of("field", integer)`, `:size_plus("field", integer, extra)` | How many bytes it takes, plus a constant if the size covers a header too |
| `:file_size(integer)` | The size of the whole file |
| `:padding(alignment)` | Bytes up to the next multiple, counting from the start of the file |
| `:link(Link { integer, to, is_optional, base, alignment })` | The offset of an object that's stored on its own. Several links may share one, and may form a cycle |
| `:reference(Link { … })` | The offset of a record that's stored elsewhere, such as an element of an array |
| `:index(Index { integer, into, first, reserved, clear })` | The position of an element in a table |
| `:whole(shape)` | A string, an array or a record that either goes altogether, or stays byte for byte |

- `:bytes`, `:text` and `:array` end where a count or a size says. Without one, they run to the end of the sized part or the file that they come last in.
- A count or a size comes before its field. If that field is a link, it measures the link's target, and may come after.
- An offset counts from the start of the file, or with `base` from its `:holder` record or from `:itself`. An optional one is 0 when it's clear.
- An index is `into` a table, given as a record's name and one of its fields, which is an `:array` or a link to one. The nearest record of that name that holds the index is meant, going outward and back through links. The table may come before or after the index.
- `first` is the number of a table's first element, and is 0 by default. `reserved` values name no element, and are never changed. An index is optional if it has a `clear` value. Reserved and clear values win over positions.
- `:whole` can go around a field, a choice's case, an element or a link's target. So `:whole(:array(shape))` keeps all of its elements, while `:array(:whole(shape))` may lose some. The part is read, counted, sized and named as it would be unmarked.

## What it tries
Starting from the root and taking the largest part first, it removes runs of elements, cuts runs of bytes from strings, clears optional links and indexes, removes shared objects, and puts a nested record in the place of the one of its type that holds it. It also removes bytes that the layout doesn't describe. The links and indexes in a `:repeat` are cleared many at a time, so a large table takes a few tens of tests for each slot that matters. It repeats until none of those changes is kept.

An object goes with its last link. When a link's target is removed, the link is cleared if it's optional and isn't in a marked part. Otherwise the element or the object that holds it is removed too. What remains keeps its order.

An index doesn't keep its element in the file. If the element goes, the index is cleared or takes its holder with it, as a link does. Otherwise it's renumbered to name the same element, or the record that was promoted in its place. Renumbering isn't listed among the removals.

Nothing in a marked part is cut, removed or cleared, and neither it nor anything in it is promoted or replaced. It can still move, and can go as an element of an unmarked array, with the record that holds it, or with its last link. The objects that it links to aren't in it, and are reduced unless they're marked too.

A marked part that has padding can only move by a multiple of its alignment, and so can a reference's aligned target. Before one, a cut is widened to the next run of whole characters, bytes or elements that adds up to such a multiple.

A candidate usually takes time in proportion to the best file so far, with a pass over it for each table that the layout's indexes are into. test/large.stet reduces a 25 MB table of a million linked entries, of which two matter, in 92 tests and about 3 seconds.

NOTES.md has the finer rules, such as what becomes of padding and of empty objects.

## Limits
Layouts have these limits:
- A layout can't describe checksums, one count for several arrays, or objects that partly overlap. If your format has a checksum, work it out again in your test.
- A choice's case that its tag's integer can't hold is accepted, and never matches.
- The error for a record that starts with itself can name an empty record that comes first in it.

The result is small, but may not be the smallest possible:
- A marked part that has offsets, indexes, sizes or padding can hold other parts in place. One that has the file's size stops the file from getting shorter, for as long as it stays.
- Marked entries that have offsets from the start of the file may not be thinned at all, since removing one would move what the others point to.
- A cut that's widened for an alignment has to be in one string, one array or one run of unused bytes. Removals that only add up when they're taken from several places may not be found.
- An unmarked empty object inside another moves to that one's end. That can add padding, or stop every change if its offset then wouldn't fit.

Some files take many tests, so consider `max_tests` for them:
- If most of a file matters, expect a few tests for each element or byte of it. A long run of equal items takes only a few in all, unless the items can be reduced themselves.
- A graph whose links jump far back can take a few tests for each record.
- A doubly linked list whose way back is a required reference can take a test for each cell.

`max_tests` limits tests, and not time. However few tests are run, the time can grow with the square of the file in these cases:
- A record has many equal children of its own type.
- Many changes can't be made, or all spread to the same parts, as in a ring of required references or indexes. Most of those that a marked number rules out are passed over at once. The main exception is removing parts that have links, when the marked part that holds them in place could itself be removed.
- Padding makes up for many changes, which leave the file no simpler.
- A removal spreads through a long chain of objects, each of which is in a cycle of links.
- Records nest tens of thousands deep. The list of removals can grow that fast too, since each has its whole path.

## What's proved, and what's only tested
These promises are proved:
- **The result still has the problem.** It's a file for which your test returned true, and it's no longer than the original.
- **Each change is an improvement.** A candidate is only tested if it's shorter than the best file so far, or equally long and simpler, as NOTES.md defines it. It's kept exactly when your test returns true.
- **Your test is never given the same bytes twice.**
- **Your limit is kept.** Your test is run at most `max_tests` times, `tests_run` is the exact number, and `was_cut_short` is only set if the limit was reached.

Those proofs take it as given that only `run_test` in core/judge.stet calls your test. They're made with the test functions that this project passes to `reduce`, and not once for every possible one.

These promises are checked as the package runs, and are proved in part:
- **Your test only gets valid files.** Each candidate is read under your layout first, and it's proved that none skips that check. One that failed it would be a bug in this package, and would panic. That the check accepts just the valid files is only tested.
- **No link, reference or index dangles.** It's proved that in a file which passes that check, each link or reference is clear or leads to an aligned part of the right shape, and each index is clear, reserved or the number of an element. Finding them, and finding an index's table, is only tested. So is the offset of a `:holder` link that isn't a field of a record, as in an array of links.
- **Each one still leads to the same part,** or to its replacement, unless it was cleared. That's checked whenever a change is kept, except for links to empty objects, and a difference would panic. For the indexes in candidates that aren't kept, it's only tested.
- **A marked part either goes, or stays byte for byte.** Each one that stays is compared with its old bytes, and the change is given up if they differ. It's proved that those bytes are somewhere in each rebuilt file. Finding the marked parts, following them from file to file and putting them in the right place is only tested.

These promises are only tested:
- The list of removals accounts for all that's missing. What remains keeps its order, and what was shared still is.
- A removal takes no more with it than it has to.
- A finished search has tried every smallest change that can be made, and usually takes few tests and little time.
- `Layout.new` takes your records as you meant them, and marks don't change how a file is read.
- An error names the part that's wrong.
- `reduce` doesn't panic.

Many of those tests make up layouts and files, and judge the results with a separate, plain reader. They use every kind of integer and alignments up to 256, but their counts, sizes and offsets only reach the edges of integers of one or two bytes.

The inner steps have proofs of their own, such as that integers are stored exactly. `stet prove --list-claims` lists them all, and `stet test --thorough --scripts` runs every test.
