// Tries the package on layouts that mark some parts as whole.

import shrink { BadFile, Choice, Index, Layout, Link, Record, Removal, Shape }
import ./helpers {
  counted, index_into, lines, of_fields, optional_link_to, whole_block, with_block,
}

test "a marked part is invalid just as it is without the mark" {
  layout = of_fields(counted("name", each(Shape.whole(:text), :text)))
  expect shrink.validate([2, 0xc3, 0x28], layout) fails BadFile {
    path: "File.name",
    offset: 1,
    flaw: :not_utf8,
  }
}

test "links share an object even if only one of them marks it" {
  layout = of_fields([
    ("a", optional_link_to(:zero_terminated)),
    ("b", optional_link_to(:whole(:zero_terminated))),
  ])
  expect shrink.validate([2, 2, 'h', 'i', 0], layout) succeeds
}

test "a marked string isn't cut, and no test is spent on it" {
  layout = of_fields(counted("a", :whole(:bytes)) + counted("b", :bytes))
  reduced = shrink.reduce([3, 0xaa, 0xbb, 0xcc, 2, 0xdd, 0xee], layout, _ => true)
  expect reduced.file == [3, 0xaa, 0xbb, 0xcc, 0] and reduced.tests_run == 2
  expect reduced.removals == [Removal { path: "File.b", offset: 5, what: :bytes(2) }]
}

test "a marked element can go altogether" {
  layout = Layout.new([
    Record { name: "File", fields: counted("chunks", :array(:whole(:record("Chunk")))) },
    Record { name: "Chunk", fields: counted("body", :bytes) },
  ])

  original: List<u8> = [3, 2, 0xaa, 0xbb, 3, 0xcc, 0xdd, 0xee, 1, 0xff]
  reduced = shrink.reduce(original, layout, file => file.has(0xdd))
  expect reduced.file == [1, 3, 0xcc, 0xdd, 0xee]
  expect lines(reduced) == ["removed File.chunks[0]", "removed File.chunks[2]"]
  expect shrink.reduce(original, layout, _ => true).file == [0]
}

test "a marked array keeps its elements" {
  layout = of_fields(counted("values", :whole(:array(:number(:byte)))))
  reduced = shrink.reduce([3, 0xaa, 0xbb, 0xcc], layout, _ => true)
  expect reduced.file == [3, 0xaa, 0xbb, 0xcc] and reduced.tests_run == 1
  expect reduced.removals.is_empty()
}

test "a marked object can move, or go with its last link" {
  layout =
    of_fields(counted("junk", :bytes) + [("name", optional_link_to(:whole(:zero_terminated)))])
  original: List<u8> = [2, 0xaa, 0xbb, 4, 0x68, 0x69, 0]
  expect shrink.reduce(original, layout, file => file.has(0x69)).file == [0, 2, 0x68, 0x69, 0]
  reduced = shrink.reduce(original, layout, _ => true)
  expect reduced.file == [0, 0]
  expect lines(reduced) == ["cut 2 bytes from File.junk", "cleared File.name"]
}

// A file is one node, which has a value and more nodes.
fn nest(take top: Shape, take inner: Shape) -> Layout {
  Layout.new([
    Record { name: "File", fields: [("node", top)] },
    Record { name: "Node", fields: [("value", :number(:byte))] + counted("nodes", :array(inner)) },
  ])
}

test "a marked record isn't promoted or replaced, and nor is anything in it" {
  node = Shape.record("Node")
  original: List<u8> = [0xaa, 1, 0xbb, 1, 0xcc, 0]
  reduced = shrink.reduce(original, nest(:whole(node), node), file => file.has(0xcc))
  expect reduced.file == original and reduced.tests_run == 1
  expect shrink.reduce(original, nest(node, :whole(node)), file => file.has(0xcc)).file == original
  expect shrink.reduce(original, nest(node, node), file => file.has(0xcc)).file == [0xcc, 0]
}

test "a record that holds a marked part can be promoted, or replaced" {
  fields = counted("name", :whole(:bytes)) + counted("nodes", :array(:record("Node")))
  layout = Layout.new([Record { name: "Node", fields }])
  reduced = shrink.reduce([1, 0xaa, 1, 2, 0xbb, 0xcc, 0], layout, file => file.has(0xcc))
  expect reduced.file == [2, 0xbb, 0xcc, 0]
  expect lines(reduced) == ["replaced Node with Node.nodes[0]"]
}

test "a promotion passes over a marked record, which goes with the one that's replaced" {
  cell = Shape.record("File")
  layout = of_fields([
    ("letter", :opaque(1)),
    ("a", optional_link_to(:whole(cell))),
    ("b", optional_link_to(cell)),
  ])
  reduced = shrink.reduce(['x', 3, 0, 'y', 0, 6, 'z', 0, 0], layout, file => file.has('z'))
  expect reduced.file == ['z', 0, 0] and lines(reduced) == ["replaced File with File.a.b"]
}

test "the junk beside a large stream goes in one test" {
  layout = Layout.new([
    Record {
      name: "File",
      fields: [
        ("size", :size_of("stream", :u32le)),
        ("stream", :whole(:bytes)),
        ("notes", :array(:record("Note"))),
      ],
    },
    Record { name: "Note", fields: [("size", :size_of("text", :u32le)), ("text", :bytes)] },
  ])

  stream = List.filled_by(20_000, at => u8(at % 251))
  note = concat([u32(96).le_bytes(), "n".repeat(96)])
  original = concat([u32(20_000).le_bytes(), stream, note.repeat(190)])
  reduced = shrink.reduce(original, layout, file => file[4..].starts_with(stream))
  expect reduced.file == original[..20_004] and reduced.tests_run == 2
}

test "a mark on one case of a choice leaves the others alone" {
  (plain, whole) = (Shape.zero_terminated, Shape.whole(:zero_terminated))
  (choice, expected) = each(
    (Choice { tag: "tag", cases: [('1', whole), ('2', plain)], otherwise: plain }, "1ab\02\03\0"),
    (Choice { tag: "tag", cases: [('1', plain), ('2', plain)], otherwise: whole }, "1\02\03ef\0"),
  )

  layout = Layout.new([
    Record { name: "File", fields: [("items", :repeat(3, :record("Item")))] },
    Record { name: "Item", fields: [("tag", :number(:byte)), ("body", :choice(choice))] },
  ])

  expect shrink.reduce("1ab\02cd\03ef\0", layout, _ => true).file == expected.bytes
}

test "a shared object stays whole after the link that marked it has gone" {
  (plain, whole) = (optional_link_to(:zero_terminated), optional_link_to(:whole(:zero_terminated)))
  (a, b) = each((plain, whole), (whole, plain))
  layout = of_fields([("a", a), ("b", b)])
  needed = each(0, 1)
  reduced = shrink.reduce([2, 2, 'h', 'i', 0], layout, file => file[needed] != 0)
  expect reduced.file[1 - needed] == 0 and reduced.file[2..] == "hi\0".bytes
}

test "a change isn't tried if a number in a marked part would have to follow it" {
  (number, original) =
    each((Shape.file_size(:byte), "\x04ab\0"), (optional_link_to(:magic("x".bytes)), "\x04ab\0x"))

  layout = with_block([("block", whole_block()), ("junk", :zero_terminated)], [("n", number)])
  expect shrink.reduce(original, layout, _ => true).tests_run == 1
}

test "a marked part moves along with what it links to, if its offsets count from itself" {
  name = Link { integer: :byte, to: :whole(:zero_terminated), base: :holder }
  layout = with_block([("junk", :zero_terminated), ("block", whole_block())], [("a", :link(name))])
  expect shrink.reduce("ab\0\x01x\0", layout, _ => true).file == "\0\x01x\0".bytes
}

test "what a marked part links to is reduced, as far as that leaves the part alone" {
  name = optional_link_to(:zero_terminated)
  layout = with_block([("block", whole_block())], [("a", name), ("b", name)])
  reduced = shrink.reduce("\x02\x05ab\0cd\0", layout, _ => true)
  expect reduced.file == "\x02\x05ab\0\0".bytes and reduced.tests_run == 2

  sized = with_block([("block", whole_block())], counted("a", optional_link_to(:bytes)))
  expect shrink.reduce("\x02\x02ab", sized, _ => true).tests_run == 1
}

test "an index in a marked part is neither renumbered nor cleared" {
  pick = Shape.index(Index { ..index_into("File", "items"), first: 1, clear: 0 })
  layout = of_fields(counted("items") + [("picks", :whole(:repeat(1, pick)))])
  expect shrink.reduce([3, 'a', 'b', 'c', 2], layout, _ => true).file == [2, 'a', 'b', 2]
}

test "a marked part goes altogether when an optional index in it loses its element" {
  pick = Shape.index(Index { ..index_into("File", "items"), clear: 0xff })
  layout = with_block(
    counted("items") + counted("blocks", :array(whole_block())),
    counted("picks", :array(pick)),
  )

  original: List<u8> = [2, 'a', 'b', 2, 2, 0, 1, 1, 0]
  smaller: List<u8> = [1, 'a', 1, 1, 0]
  reduced =
    shrink.reduce(original, layout, file => file == original or file[0] == 1 and file[2] == 1)
  expect reduced.file == smaller
  expect lines(reduced) == ["removed File.items[1]", "removed File.blocks[0]"]
}

test "a reference finds a marked record, and can mark one" {
  (block, whole) = (Shape.record("Block"), whole_block())
  (element, target, rest) = each((whole, block, "ab\0cd\0"), (block, whole, "ab\0\0"))
  layout = with_block(
    [("first", :reference(Link { integer: :byte, to: target })), ("blocks", :repeat(2, element))],
    [("name", :zero_terminated)],
  )

  expect shrink.reduce("\x01ab\0cd\0", layout, _ => true).file == concat([[1], rest])
}
