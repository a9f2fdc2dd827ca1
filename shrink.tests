import ./core/samples {
  ann_bo_cy, blocks, catalog, chain, chunks, four_tasks, mesh, nested_chunks, parts, roster,
  schedule, three_edges, three_items, two_blocks, two_parts, views,
}
import ./tests/helpers { counted, index_into, lines, of_fields }

test "the elements and characters that don't matter are removed" {
  reduced = reduce(ann_bo_cy, roster(), file => file.contains("nn") and file.contains("y"))
  expect reduced.file == "RO\x0a\x02\x02nn\0\x01y".bytes and not reduced.was_cut_short
}

test "nested sizes follow what's removed" {
  expect reduce(nested_chunks, chunks(), file => file.has('b') and file.has('L')).file
    == "L\x05D\x03b".bytes
}

test "a nested part is promoted if what's around it doesn't matter" {
  expect reduce(nested_chunks, chunks(), file => file.has('c')).file == "D\x03c".bytes
}

test "a string keeps its terminator, and text is cut between characters" {
  names = of_fields([("a", :zero_terminated), ("b", :text)])
  reduced = reduce("abc\0é🙂ñ€", names, file => file.contains("ñ"))
  expect reduced.file == "\0ñ".bytes
}

test "a removal that only becomes possible later is still made" {
  // The long string can only go once the short one has.
  names = of_fields([("a", :zero_terminated), ("b", :zero_terminated)])
  expect reduce("long\0s\0", names, file => file.contains("long") or not file.has('s')).file
    == [0, 0]
}

test "the search stops at the user's limit, with the best file so far" {
  var calls = 0
  reduced = reduce("abcdefgh", of_fields([("all", :bytes)]), file => {
    calls += 1
    file.has('h')
  }, max_tests: 3)

  expect reduced.file == "efgh".bytes and reduced.was_cut_short
  expect calls == 3 and reduced.tests_run == 3
}

test "an element is still tried when those around it all go together" {
  // Task x needs itself, and the others need each other in a ring.
  tasks: List<u8> = [6, 'a', 4, 0, 'b', 7, 0, 'c', 10, 0, 'd', 16, 0, 'x', 13, 0, 'e', 1, 0]
  expect lines(reduce(tasks, schedule(), file => file.has('a'))) == ["removed Schedule.tasks[4]"]
}

test "a gap is still tried when padding undoes the cuts in those around it" {
  link = Shape.link(Link { integer: :byte, to: :opaque(2), alignment: 2 })
  layout = of_fields([("links", :repeat(3, link)), ("spare", :opaque(1))])
  original = "\x0a\x0e\x18.\0\0\0\0\0\0AAxyBB\0\0\0\0\0\0\0\0CC".bytes
  expect not reduce(original, layout, file => file.size == 26 and file.has('y')).file.has('x')
}

test "a promotion that was a repeat is tried once a change has made it different" {
  rest = Choice { tag: "tag", cases: [('(', :record("File")), ('.', :opaque(0))] }
  nest = of_fields([("tag", :number(:byte)), ("name", :zero_terminated), ("rest", :choice(rest))])
  steps = ["(a\0(a\0(a\0(a\0(a\0.z\0", "(a\0(a\0(a\0(\0(a\0.z\0", "(a\0(a\0(a\0(\0.z\0"]
  reduced = reduce(steps[0], nest, file => steps.any(step => step.bytes == file))
  expect reduced.file == steps[2].bytes
}

data Stopped {}

test "a failure of the test itself ends the search" {
  expect reduce(ann_bo_cy, roster(), file => if file == ann_bo_cy {
    true
  } else {
    fail Stopped {}
  }) fails Stopped {}
}

test "a test that passes the original gets a failure that says so" {
  _ = reduce("a".repeat(1500), of_fields([("data", :bytes)]), _ => false) catch e {
    expect "{e}" == "the test doesn't find the problem in the original file"
    return
  }

  expect false
}

test "an invalid file is refused before the test sees it" {
  expect reduce("RO", roster(), _ => fail Stopped {}) fails BadFile { flaw: :truncated, .. }
  expect validate("RO", roster()) fails BadFile { path: "Roster.total", .. }
  expect validate(ann_bo_cy, roster()) succeeds
}

test "linked objects are reduced along with what links to them" {
  expect reduce(three_items, catalog(), file => file.has('Y') and file.has('b')).file
    == "\x01\x04\x08\x01b\0\0\0Y".bytes
}

test "a link is cleared if that only makes the file simpler" {
  expect reduce([u8('a'), 2, 'b', 0xfe], chain(), file => file.has('a') and file.has('b')).file
    == ['a', 2, 'b', 0]
}

test "a shared object goes even if none of its links can go alone" {
  link = Shape.link(Link { integer: :byte, to: :opaque(1), is_optional: true })
  pair = of_fields([("a", link), ("b", link)])
  expect reduce([2, 2, 'x'], pair, file => file[0] == file[1]).file == [0, 0]
}

test "a shared object is still removed after other changes have moved it" {
  link = Shape.link(Link { integer: :byte, to: :opaque(1), is_optional: true })
  layout = of_fields([
    ("n", :count_of("junk", :byte)),
    ("junk", :array(:opaque(1))),
    ("a", link),
    ("b", link),
  ])
  reduced = reduce([3, 7, 7, 7, 6, 6, 'x'], layout, file => file[file[0] + 1] == file[file[0] + 2])
  expect reduced.file == [0, 0, 0]
}

test "an optional reference is cleared even though its target stays" {
  reduced = reduce(four_tasks, schedule(), file => file[0] == 4)
  expect lines(reduced) == ["cleared Schedule.tasks[3].mentions"]
}

test "what a needed element refers to is kept" {
  expect reduce(four_tasks, schedule(), file => file.has('b')).file == [2, 'a', 1, 0, 'b', 1, 0]
}

test "bytes that the layout doesn't describe are removed, apart from those that matter" {
  scattered = "a\x06junkb\0close".bytes
  expect reduce(scattered, chain(), file => file.has('a') and file.has('b')).file
    == "a\x02b\0".bytes
  expect reduce(scattered, chain(), file => "abkl".bytes.all(letter => file.has(letter))).file
    == "a\x03kb\0l".bytes
}

test "a shared record is promoted over each of its holders" {
  operand = Shape.link(Link { integer: :byte, to: :record("Term"), is_optional: true })
  terms = Layout.new([
    Record {
      name: "Term",
      fields: [("symbol", :opaque(1)), ("left", operand), ("right", operand)],
    },
  ])

  // This is -x + x, and the problem needs both operands to end in x.
  reduced = reduce(['+', 3, 6, '-', 6, 0, 'x', 0, 0], terms, file => {
    file[0] == '+'
      and file[1] != 0
      and file[2] != 0
      and file[file[2]] == 'x'
      and (file[1] == file[2] or file[file[1] + 1] == file[2])
  })

  expect reduced.file == ['+', 3, 3, 'x', 0, 0]
}

test "removals are listed by their places in the original" {
  reduced = reduce(ann_bo_cy, roster(), file => file.has('y'))
  expect reduced.removals == [
    Removal { path: "Roster.people", offset: 4, what: :elements(0, 2) },
    Removal { path: "Roster.people[2].name", offset: 13, what: :bytes(1) },
  ]

  expect lines(reduced)
    == ["removed Roster.people[0] to [1]", "cut 1 byte from Roster.people[2].name"]
  expect reduce(ann_bo_cy, roster(), file => file == ann_bo_cy).removals.is_empty()
}

test "a large count of bytes is listed with commas" {
  reduced = reduce("a".repeat(1500), of_fields([("data", :bytes)]), _ => true)
  expect reduced.file.is_empty() and reduced.tests_run == 2
  expect lines(reduced) == ["cut 1,500 bytes from File.data"]
}

test "the list has what a removal took with it" {
  expect lines(reduce(four_tasks + [7, 7], schedule(), file => file.has('d'))) == [
    "removed 2 unused bytes",
    "removed Schedule.tasks[0] to [2]",
    "cleared Schedule.tasks[3].mentions",
  ]
}

test "an unused byte is listed even if padding has taken its place" {
  aligned = of_fields([("a", :link(Link { integer: :byte, to: :opaque(1), alignment: 4 }))])
  reduced = reduce("\x04abcZ", aligned, file => file.has('a') and file.has('c'))
  expect reduced.file == "\x04ac\0Z".bytes and lines(reduced) == ["removed 1 unused byte"]
}

test "unused bytes that remain aren't listed, and zeros that went are" {
  reduced = reduce("a\x07j\0u\0kb\0x\0", chain(), file => file.has('a') and file.contains("u\0kb"))
  expect lines(reduced) == ["removed 4 unused bytes"]
}

test "several promotions are listed as one" {
  expect lines(reduce(nested_chunks, chunks(), file => file.has('c')))
    == ["replaced File.chunks[0] with File.chunks[0].body[1].body[0]", "removed File.chunks[1]"]
}

test "a shared object that's emptied is listed once" {
  reduced = reduce(three_items, catalog(), file => file[0] == 3 and file[5] != 0 and file[8] != 0)
  expect lines(reduced) == [
    "cut 2 bytes from Catalog.items[0].name",
    "cut 1 byte from Catalog.items[2].name",
    "cut 3 bytes from Catalog.items[1].blob",
  ]
}

test "what's cut from a shared record that's emptied is listed once" {
  name = Shape.link(Link { integer: :byte, to: :record("Name") })
  layout = Layout.new([
    Record {
      name: "Pair",
      fields: [("a", name), ("m", :size_of("a", :byte)), ("b", name), ("n", :size_of("b", :byte))],
    },
    Record { name: "Name", fields: [("letters", :text)] },
  ])

  expect lines(reduce("\x04\x03\x04\x03ann", layout, _ => true))
    == ["cut 3 bytes from Pair.a.letters"]
}

test "empty records that end up at one offset haven't replaced each other" {
  mark = Shape.link(Link { integer: :byte, to: :record("Mark") })
  layout = Layout.new([
    Record { name: "Pair", fields: [("a", mark), ("b", mark)] },
    Record { name: "Mark", fields: [] },
  ])

  expect lines(reduce([2, 3, '?'], layout, _ => true)) == ["removed 1 unused byte"]
}

test "each record that a link has lost is listed as replaced" {
  cell = Shape.link(Link { integer: :byte, to: :record("Cell"), is_optional: true })
  lists = Layout.new([
    Record { name: "Lists", fields: [("first", cell), ("second", cell)] },
    Record { name: "Cell", fields: [("letter", :opaque(1)), ("next", cell)] },
  ])

  reduced = reduce([2, 4, 'a', 4, 'b', 6, 'c', 0], lists, file => {
    file[0] != 0 and file[1] != 0 and file.has('c')
  })

  expect reduced.file == [2, 2, 'c', 0]
  expect lines(reduced) == [
    "replaced Lists.first with Lists.second.next",
    "replaced Lists.second with Lists.second.next",
  ]
}

// Lists the points at the ends of each of a mesh's edges.
fn edges_of(file: [u8]) -> List<(u8, u8)> {
  file[2 + file[0]..].chunks(2).map(edge => (file[1 + edge[0]], file[1 + edge[1]]))
}

test "indexes are renumbered, so that each names the same element" {
  reduced = reduce(three_edges, mesh(), file => {
    expect edges_of(file).all(edge => edges_of(three_edges).has(edge))
    edges_of(file).has((0xbb, 0xdd))
  })

  expect reduced.file == [2, 0xbb, 0xdd, 1, 0, 1]
  expect lines(reduced) == [
    "removed Mesh.points[0]",
    "removed Mesh.points[2]",
    "removed Mesh.edges[0]",
    "removed Mesh.edges[2]",
  ]
}

test "an element takes with it, in one change, each element whose index requires it" {
  smaller: List<u8> = [3, 0xaa, 0xbb, 0xcc, 1, 0, 1]
  reduced = reduce(three_edges, mesh(), file => file == three_edges or file == smaller)
  expect reduced.file == smaller
  expect lines(reduced) == ["removed Mesh.points[3]", "removed Mesh.edges[1] to [2]"]
}

test "an optional index is cleared when its element goes, and a reserved one is left alone" {
  index = Index { ..index_into("File", "items"), first: 1, clear: 0, reserved: [0xff] }
  layout = of_fields(counted("items") + [("picks", :repeat(3, :index(index)))])
  reduced = reduce([3, 0xaa, 0xbb, 0xcc, 1, 3, 0xff], layout, file => {
    second = file[file[0] + 2]
    second != 0 and file[second] == 0xcc
  })

  expect reduced.file == [1, 0xcc, 0, 1, 0xff]
  expect reduced.removals == [
    Removal { path: "File.items", offset: 1, what: :elements(0, 2) },
    Removal { path: "File.picks[0]", offset: 4, what: :link },
  ]
}

test "an index is never renumbered to its clear value, or to a reserved one" {
  plain = index_into("File", "items")
  index = each(Index { ..plain, clear: 0 }, Index { ..plain, reserved: [0] })
  layout = of_fields(counted("items") + [("pick", :index(index))])
  reduced = reduce([3, 0xaa, 0xbb, 0xcc, 2], layout, file => {
    expect file != [1, 0xcc, 0]
    pick = file[file[0] + 1]
    pick != 0 and file[1 + pick] == 0xcc
  })

  expect reduced.file == [2, 0xaa, 0xcc, 1] or reduced.file == [2, 0xbb, 0xcc, 1]
}

test "an index of 64 bits may use its greatest values" {
  greatest: i128 = 0xffff_ffff_ffff_ffff
  index = Index {
    integer: :u64be,
    into: ("File", "items"),
    first: greatest - 3,
    reserved: [greatest - 1],
    clear: greatest,
  }

  layout = of_fields(counted("items") + [("picks", :repeat(3, :index(index)))])
  high = List.filled(7, u8(0xff))
  original = concat([[2, 'a', 'b'], high, [0xfc], high, [0xfd], high, [0xfe]])
  expect reduce(original, layout, file => file.has('b')).file
    == concat([[1, 'b'], high, [0xff], high, [0xfc], high, [0xfe]])
}

test "each index follows its own table, and a removal that would reach the root isn't tried" {
  expect reduce(two_parts, parts(), _ => true).file == [2, 5, 1, 0xbb, 8, 1, 0xcc, 9, 0, 0]
}

test "a promoted record takes its table with it" {
  reduced = reduce(two_blocks, blocks(), file => {
    var at = 0, is_used = false
    while at < file.size {
      is_used = is_used or file[at + 1 + file[at + 1 + file[at]]] == 0xdd
      at += file[at] + 3
    }

    is_used
  })

  expect reduced.file == [1, 0xdd, 0, 0]
}

test "an index names the record that has replaced its element" {
  layout = Layout.new([
    Record {
      name: "File",
      fields: [("pick", :index(index_into("File", "nodes"))), ("nodes", :array(:record("Node")))],
    },
    Record {
      name: "Node",
      fields: [
        ("letter", :opaque(1)),
        ("count", :count_of("inner", :byte)),
        ("inner", :array(:record("Node"))),
      ],
    },
  ])

  reduced = reduce([1, 'a', 0, 'b', 1, 'c', 0], layout, file => file.has('a') and file.has('c'))
  expect reduced.file == [1, 'a', 0, 'c', 0]
  expect lines(reduced) == ["replaced File.nodes[1] with File.nodes[1].inner[0]"]
}

test "an index is cleared when its whole table goes" {
  reduced = reduce(
    [2, 7, 6, 0, 0, 0, 1, 'a', 'b'],
    views(),
    file => file[2] != 0 and (file[0] == 2 or file[1] == 0),
  )
  expect reduced.file == [0, 0, 6, 0, 0, 0, 0xff]
  expect reduced.removals.map(removal => (removal.offset, removal.what)) == [(1, :link), (6, :link)]
}

test "an optional index is cleared though its element stays, if that's simpler" {
  (clear, expected) = each((0, u8(0)), (1, 1), (0xff, 2))
  index = Index { ..index_into("File", "items"), clear, reserved: [9] }
  layout = of_fields(counted("items") + [("picks", :repeat(2, :index(index)))])
  reduced = reduce([3, 'a', 'b', 'c', 2, 9], layout, file => file[0] == 3)
  expect reduced.file == [3, 'a', 'b', 'c', expected, 9]
  expect lines(reduced) == if expected == 2 { [] } else { ["cleared File.picks[0]"] }
}
