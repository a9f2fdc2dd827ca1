// Tries the package on layouts that mark some parts as whole.

import shrink { Alignment, BadFile, Base, Choice, Index, Layout, Link, Record, Removal, Shape }
import ./helpers {
  counted, index_into, lines, of_fields, optional_link_to, whole_block, with_block,
}

test "a marked part is invalid just as it is without the mark" {
  layout = of_fields(counted("name", each(Shape.whole(:text), :text)))
  expect shrink.validate([2, 0xc3, 0x28], layout) fails BadFile {
    path: "File.name",
    offset: 1,
    flaw: :not_utf8,
  }
}

test "links share an object even if only one of them marks it" {
  layout = of_fields([
    ("a", optional_link_to(:zero_terminated)),
    ("b", optional_link_to(:whole(:zero_terminated))),
  ])
  expect shrink.validate([2, 2, 'h', 'i', 0], layout) succeeds
}

test "a marked string isn't cut, and no test is spent on it" {
  layout = of_fields(counted("a", :whole(:bytes)) + counted("b", :bytes))
  reduced = shrink.reduce([3, 0xaa, 0xbb, 0xcc, 2, 0xdd, 0xee], layout, _ => true)
  expect reduced.file == [3, 0xaa, 0xbb, 0xcc, 0] and reduced.tests_run == 2
  expect reduced.removals == [Removal { path: "File.b", offset: 5, what: :bytes(2) }]
}

test "a marked element can go altogether" {
  layout = Layout.new([
    Record { name: "File", fields: counted("chunks", :array(:whole(:record("Chunk")))) },
    Record { name: "Chunk", fields: counted("body", :bytes) },
  ])

  original: List<u8> = [3, 2, 0xaa, 0xbb, 3, 0xcc, 0xdd, 0xee, 1, 0xff]
  reduced = shrink.reduce(original, layout, file => file.has(0xdd))
  expect reduced.file == [1, 3, 0xcc, 0xdd, 0xee]
  expect lines(reduced) == ["removed File.chunks[0]", "removed File.chunks[2]"]
  expect shrink.reduce(original, layout, _ => true).file == [0]
}

test "a marked array keeps its elements" {
  layout = of_fields(counted("values", :whole(:array(:number(:byte)))))
  reduced = shrink.reduce([3, 0xaa, 0xbb, 0xcc], layout, _ => true)
  expect reduced.file == [3, 0xaa, 0xbb, 0xcc] and reduced.tests_run == 1
  expect reduced.removals.is_empty()
}

test "a marked object can move, or go with its last link" {
  layout =
    of_fields(counted("junk", :bytes) + [("name", optional_link_to(:whole(:zero_terminated)))])
  original: List<u8> = [2, 0xaa, 0xbb, 4, 0x68, 0x69, 0]
  expect shrink.reduce(original, layout, file => file.has(0x69)).file == [0, 2, 0x68, 0x69, 0]
  reduced = shrink.reduce(original, layout, _ => true)
  expect reduced.file == [0, 0]
  expect lines(reduced) == ["cut 2 bytes from File.junk", "cleared File.name"]
}

// A file is one node, which has a value and more nodes.
fn nest(take top: Shape, take inner: Shape) -> Layout {
  Layout.new([
    Record { name: "File", fields: [("node", top)] },
    Record { name: "Node", fields: [("value", :number(:byte))] + counted("nodes", :array(inner)) },
  ])
}

test "a marked record isn't promoted or replaced, and nor is anything in it" {
  node = Shape.record("Node")
  original: List<u8> = [0xaa, 1, 0xbb, 1, 0xcc, 0]
  reduced = shrink.reduce(original, nest(:whole(node), node), file => file.has(0xcc))
  expect reduced.file == original and reduced.tests_run == 1
  expect shrink.reduce(original, nest(node, :whole(node)), file => file.has(0xcc)).file == original
  expect shrink.reduce(original, nest(node, node), file => file.has(0xcc)).file == [0xcc, 0]
}

test "a record that holds a marked part can be promoted, or replaced" {
  fields = counted("name", :whole(:bytes)) + counted("nodes", :array(:record("Node")))
  layout = Layout.new([Record { name: "Node", fields }])
  reduced = shrink.reduce([1, 0xaa, 1, 2, 0xbb, 0xcc, 0], layout, file => file.has(0xcc))
  expect reduced.file == [2, 0xbb, 0xcc, 0]
  expect lines(reduced) == ["replaced Node with Node.nodes[0]"]
}

test "a promotion passes over a marked record, which goes with the one that's replaced" {
  cell = Shape.record("File")
  layout = of_fields([
    ("letter", :opaque(1)),
    ("a", optional_link_to(:whole(cell))),
    ("b", optional_link_to(cell)),
  ])
  reduced = shrink.reduce(['x', 3, 0, 'y', 0, 6, 'z', 0, 0], layout, file => file.has('z'))
  expect reduced.file == ['z', 0, 0] and lines(reduced) == ["replaced File with File.a.b"]
}

test "the junk beside a large stream goes in one test" {
  layout = Layout.new([
    Record {
      name: "File",
      fields: [
        ("size", :size_of("stream", :u32le)),
        ("stream", :whole(:bytes)),
        ("notes", :array(:record("Note"))),
      ],
    },
    Record { name: "Note", fields: [("size", :size_of("text", :u32le)), ("text", :bytes)] },
  ])

  stream = List.filled_by(20_000, at => u8(at % 251))
  note = concat([u32(96).le_bytes(), "n".repeat(96)])
  original = concat([u32(20_000).le_bytes(), stream, note.repeat(190)])
  reduced = shrink.reduce(original, layout, file => file[4..].starts_with(stream))
  expect reduced.file == original[..20_004] and reduced.tests_run == 2
}

test "a mark on one case of a choice leaves the others alone" {
  (plain, whole) = (Shape.zero_terminated, Shape.whole(:zero_terminated))
  (choice, expected) = each(
    (Choice { tag: "tag", cases: [('1', whole), ('2', plain)], otherwise: plain }, "1ab\02\03\0"),
    (Choice { tag: "tag", cases: [('1', plain), ('2', plain)], otherwise: whole }, "1\02\03ef\0"),
  )

  layout = Layout.new([
    Record { name: "File", fields: [("items", :repeat(3, :record("Item")))] },
    Record { name: "Item", fields: [("tag", :number(:byte)), ("body", :choice(choice))] },
  ])

  expect shrink.reduce("1ab\02cd\03ef\0", layout, _ => true).file == expected.bytes
}

test "a shared object stays whole after the link that marked it has gone" {
  (plain, whole) = (optional_link_to(:zero_terminated), optional_link_to(:whole(:zero_terminated)))
  (a, b) = each((plain, whole), (whole, plain))
  layout = of_fields([("a", a), ("b", b)])
  needed = each(0, 1)
  reduced = shrink.reduce([2, 2, 'h', 'i', 0], layout, file => file[needed] != 0)
  expect reduced.file[1 - needed] == 0 and reduced.file[2..] == "hi\0".bytes
}

test "a change isn't tried if a number in a marked part would have to follow it" {
  (number, original) =
    each((Shape.file_size(:byte), "\x04ab\0"), (optional_link_to(:magic("x".bytes)), "\x04ab\0x"))

  layout = with_block([("block", whole_block()), ("junk", :zero_terminated)], [("n", number)])
  expect shrink.reduce(original, layout, _ => true).tests_run == 1
}

test "a marked part moves along with what it links to, if its offsets count from itself" {
  name = Link { integer: :byte, to: :whole(:zero_terminated), base: :holder }
  layout = with_block([("junk", :zero_terminated), ("block", whole_block())], [("a", :link(name))])
  expect shrink.reduce("ab\0\x01x\0", layout, _ => true).file == "\0\x01x\0".bytes
}

test "what a marked part links to is reduced, as far as that leaves the part alone" {
  name = optional_link_to(:zero_terminated)
  layout = with_block([("block", whole_block())], [("a", name), ("b", name)])
  reduced = shrink.reduce("\x02\x05ab\0cd\0", layout, _ => true)
  expect reduced.file == "\x02\x05ab\0\0".bytes and reduced.tests_run == 2

  sized = with_block([("block", whole_block())], counted("a", optional_link_to(:bytes)))
  expect shrink.reduce("\x02\x02ab", sized, _ => true).tests_run == 1
}

test "a marked part only moves as far as leaves its padding alone" {
  layout = with_block(
    [("junk", :zero_terminated), ("block", whole_block())],
    [("a", :opaque(1)), ("pad", :padding(4)), ("b", :opaque(1))],
  )

  reduced = shrink.reduce("1234567\0a___b", layout, file => {
    expect file.ends_with("a___b")
    true
  })

  expect reduced.file == "123\0a___b".bytes or reduced.file == "567\0a___b".bytes
}

test "an index in a marked part is neither renumbered nor cleared" {
  pick = Shape.index(Index { ..index_into("File", "items"), first: 1, clear: 0 })
  layout = of_fields(counted("items") + [("picks", :whole(:repeat(1, pick)))])
  expect shrink.reduce([3, 'a', 'b', 'c', 2], layout, _ => true).file == [2, 'a', 'b', 2]
}

test "a marked part goes altogether when an optional index in it loses its element" {
  pick = Shape.index(Index { ..index_into("File", "items"), clear: 0xff })
  layout = with_block(
    counted("items") + counted("blocks", :array(whole_block())),
    counted("picks", :array(pick)),
  )

  original: List<u8> = [2, 'a', 'b', 2, 2, 0, 1, 1, 0]
  smaller: List<u8> = [1, 'a', 1, 1, 0]
  reduced =
    shrink.reduce(original, layout, file => file == original or file[0] == 1 and file[2] == 1)
  expect reduced.file == smaller
  expect lines(reduced) == ["removed File.items[1]", "removed File.blocks[0]"]
}

test "a reference finds a marked record, and can mark one" {
  (block, whole) = (Shape.record("Block"), whole_block())
  (element, target, rest) = each((whole, block, "ab\0cd\0"), (block, whole, "ab\0\0"))
  layout = with_block(
    [("first", :reference(Link { integer: :byte, to: target })), ("blocks", :repeat(2, element))],
    [("name", :zero_terminated)],
  )

  expect shrink.reduce("\x01ab\0cd\0", layout, _ => true).file == concat([[1], rest])
}

test "an offset of nothing stays as it is, even if it leads into the marked part that has it" {
  (base, offset) = each((Base.file, u8(1)), (:holder, 0), (:itself, 0), (:itself, 1))
  to = each(Shape.array(:opaque(1)), :whole(:bytes))
  layout = with_block(
    [("junk", :zero_terminated), ("block", whole_block())],
    counted("items", :link(Link { integer: :byte, to, base })) + [("last", :opaque(1))],
  )

  block: List<u8> = [0, offset, 'x']
  expect shrink.reduce(concat(["abc\0", block]), layout, _ => true).file == concat([[0], block])
}

test "but it still has to lead to a place in the file where its target is aligned, and empty" {
  (to, alignment, offset, least) =
    each((Shape.bytes, Alignment(1), u8(7), 7), (:bytes, 4, 0, 7), (:record("Empty"), 1, 0, 7))

  link = Link { integer: :byte, to, alignment, base: if offset == 0 { :holder } else { :file } }
  layout = Layout.new([
    Record { name: "File", fields: [("junk", :zero_terminated), ("block", whole_block())] },
    Record {
      name: "Block",
      fields: [("size", :size_of("a", :byte)), ("a", :link(link)), ("b", :opaque(1))],
    },
    Record { name: "Empty", fields: [("pad", :padding(4))] },
  ])

  reduced = shrink.reduce(concat(["1234567\0", [0, offset, 'x']]), layout, _ => true)
  expect reduced.file.size == least
}

test "junk before a marked part goes in multiples of the part's alignment, whatever its length" {
  junk = each(Shape.bytes, :array(:opaque(1)))
  layout = with_block(counted("junk", junk) + [("block", whole_block())], [
    ("a", :opaque(1)),
    ("pad", :padding(16)),
  ])

  for size in 0..100 {
    block = List.filled((size + 2).round_up(16) - size - 1, u8('b'))
    reduced = shrink.reduce(concat([[u8(size)], "j".repeat(size), block]), layout, _ => true)
    expect reduced.file == concat([[u8(size % 16)], "j".repeat(size % 16), block])
  }
}

test "an empty marked record stays empty after it has merged with one that isn't marked" {
  (plain, whole) = (Shape.record("Block"), whole_block())
  (a, b) = each((plain, whole), (whole, plain))
  layout = with_block(
    [
      ("junk", :zero_terminated),
      ("a", :link(Link { integer: :byte, to: a })),
      ("b", :link(Link { integer: :byte, to: b })),
    ],
    [("pad", :padding(2))],
  )

  expect shrink.reduce("x\0\x04\x06??", layout, _ => true).file == "x\0\x04\x04".bytes
}

test "an empty section that has the next object's offset doesn't hold junk in place" {
  link = Link { integer: :byte, to: :zero_terminated }
  layout = with_block(
    [
      ("header", whole_block()),
      ("junk", :link(link)),
      ("stream", :link(Link { ..link, to: :whole(:zero_terminated) })),
    ],
    counted("extra", :link(Link { ..link, to: :bytes })),
  )

  reduced = shrink.reduce("\0\x08\x04\x08abc\0stuv\0", layout, _ => true)
  expect reduced.file == "\0\x08\x04\x05\0stuv\0".bytes
  expect lines(reduced) == ["cut 3 bytes from File.junk"]

  // One more cut would leave the offset past the end of the file.
  short = shrink.reduce("\0\x08\x04\x08aaa\0s\0", layout, _ => true)
  expect short.file == "\0\x08\x04\x06a\0s\0".bytes
  expect lines(short) == ["cut 2 bytes from File.junk"]
}

// The header has an empty section that's aligned to 4, and may have the stream's offset too.
fn with_aligned_section(header_has_stream: Bool) -> Layout {
  link = Link { integer: :byte, to: :zero_terminated }
  header: List<(Text, Shape)> = [("header", whole_block())]
  junk: List<(Text, Shape)> = [("junk", :link(link))]
  stream: List<(Text, Shape)> = [("stream", optional_link_to(:whole(:zero_terminated)))]
  extra = counted("extra", :link(Link { ..link, to: :bytes, alignment: 4 }))
  if header_has_stream { return with_block(header + junk, extra + stream) }
  with_block(header + stream + junk, extra)
}

test "an empty section's padding goes, even if what's before it has to stay" {
  (needs_junk, expected) =
    each((false, "\0\x08\x05\x04\0stuv\0"), (true, "\0\x08\x06\x04a\0stuv\0"))
  reduced = shrink.reduce("\0\x08\x08\x04a\0\0\0stuv\0", with_aligned_section(false), file => {
    file.has('s') and (file.has('a') or not needs_junk)
  })

  expect reduced.file == expected.bytes
}

test "it stays if the problem needs it, and doesn't stop other changes" {
  reduced = shrink.reduce("\0\x08\x08\x04a\0\0\0stuv\0??", with_aligned_section(false), file => {
    file.find('s') == 8 and file.count(byte => byte == '?') > 0
  })

  expect reduced.file == "\0\x08\x08\x04a\0\0\0stuv\0?".bytes
}

test "it grows if it ends the file, or if a marked offset needs it" {
  expect shrink.reduce("\0\x08\0\x04ab\0\0", with_aligned_section(false), _ => true).file
    == "\0\x08\0\x04\0\0\0\0".bytes
  expect shrink.reduce("\0\x08\x08\x04ab\0\0stuv\0", with_aligned_section(true), _ => true).file
    == "\0\x08\x08\x04\0\0\0\0stuv\0".bytes
}

test "it isn't left behind as unused bytes when what follows has moved up past the section" {
  original = "\0\x0c\x0c\x04abcd\0\0\0\0stuvwxyz\0".bytes
  var seen = Set<List<u8>>()
  _ = shrink.reduce(
    original,
    with_aligned_section(false),
    file => seen.add(file) and seen.size == 1,
  )
  expect seen.has("\0\x0c\x05\x04\0stuvwxyz\0".bytes)
}

test "it stays if the section's offset counts from a marked part that follows it" {
  link = Link { integer: :byte, to: :bytes, base: :holder, alignment: 4 }
  layout = with_block(
    [("header", optional_link_to(whole_block())), ("junk", optional_link_to(:zero_terminated))],
    counted("extra", :link(link)),
  )

  reduced = shrink.reduce("\x04\x06\0\0\0\0abc\0", layout, file => file[0] != 0 and file[1] != 0)
  expect reduced.file == "\x04\x06\0\0\0\0\0".bytes
}
