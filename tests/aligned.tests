// Tries the package on junk before a part that can only move by a multiple of its alignment.

import random { Rng }
import shrink { Alignment, Integer, Layout, Link, Record, Shape }
import ./helpers { counted, lines, whole_block, with_block }

// A size, some junk, and a marked block of some bytes and padding.
fn before_block(size: Integer, take junk: Shape, bytes: Size, alignment: Alignment) -> Layout {
  Layout.new([
    Record {
      name: "File",
      fields: [
        ("size", :size_of("junk", size)),
        ("junk", junk),
        ("block", :whole(:record("Block"))),
      ],
    },
    Record { name: "Block", fields: [("bytes", :opaque(bytes)), ("pad", :padding(alignment))] },
  ])
}

test "a marked part only moves as far as leaves its padding alone" {
  layout = with_block(
    [("junk", :zero_terminated), ("block", whole_block())],
    [("a", :opaque(1)), ("pad", :padding(4)), ("b", :opaque(1))],
  )

  reduced = shrink.reduce("1234567\0a___b", layout, file => {
    expect file.ends_with("a___b")
    true
  })

  expect reduced.file == "123\0a___b".bytes or reduced.file == "567\0a___b".bytes
}

test "junk before a marked part goes in multiples of the part's alignment, whatever its length" {
  junk = each(Shape.bytes, :array(:opaque(1)))
  layout = with_block(counted("junk", junk) + [("block", whole_block())], [
    ("a", :opaque(1)),
    ("pad", :padding(16)),
  ])

  for size in 0..100 {
    block = List.filled((size + 2).round_up(16) - size - 1, u8('b'))
    reduced = shrink.reduce(concat([[u8(size)], "j".repeat(size), block]), layout, _ => true)
    expect reduced.file == concat([[u8(size % 16)], "j".repeat(size % 16), block])
  }
}

test "text of three-byte characters is cut before a marked part that has padding" {
  original = concat([[15], "日".repeat(5), [1, 0, 0, 0]])
  expect shrink.reduce(original, before_block(:byte, :text, 1, 4), _ => true).file
    == concat([[3], "日", [1, 0, 0, 0]])

  block = "block".pad_end(13, '_')
  euros = concat([u32(9999).le_bytes(), "€".repeat(3333), block])
  reduced = shrink.reduce(euros, before_block(:u32le, :text, 5, 16), _ => true)
  expect reduced.file == concat([u32(15).le_bytes(), "€".repeat(5), block])
  expect reduced.tests_run < 20
}

test "text is cut before a marked part whose link counts from it to an aligned target" {
  link = Link { integer: :byte, to: :opaque(1), base: :holder, alignment: 4 }
  layout = Layout.new([
    Record {
      name: "File",
      fields: [
        ("size", :size_of("note", :byte)),
        ("note", :text),
        ("header", :whole(:record("Header"))),
      ],
    },
    Record { name: "Header", fields: [("link", :link(link))] },
  ])

  reduced = shrink.reduce(concat([[15], "日".repeat(5), [4, 0, 0, 0, 0xaa]]), layout, _ => true)
  expect reduced.file == concat([[3], "日", [4, 0, 0, 0, 0xaa]])
  expect lines(reduced) == ["cut 12 bytes from File.note"]
}

// What the junk is a row of.
type Junk = characters | bytes | names | unused_bytes

fn Junk.invent_item(self, edit rng: Rng) -> List<u8> {
  match self {
    :characters => concat([["a", "b", "é", "€", "日", "🙂"][rng.below(6)]])
    :bytes | :unused_bytes => [u8(rng.between('a', 'c'))]
    :names => concat(["n".repeat(rng.below(6)), "\0"])
  }
}

// What keeps the block aligned. A reference to it needs no marks.
type Anchor = padding | reference

// A file has two numbers, the junk and the block. Unused bytes come before a block that's linked.
fn layout_of(junk: Junk, anchor: Anchor, alignment: Alignment) -> Layout {
  block = Shape.record("Block")
  link = Link { integer: :u32le, to: block }
  (first, stored, pad): (Shape, Shape, Shape) = match anchor {
    :padding => (:opaque(4), :whole(block), :padding(alignment))
    :reference => (:reference(Link { ..link, alignment }), block, :opaque(0))
  }

  items: Shape = match junk {
    :characters => :text
    :bytes | :unused_bytes => :bytes
    :names => :array(:whole(:zero_terminated))
  }

  fields: List<(Text, Shape)> = if junk is :unused_bytes {
    [("first", first), ("block", :link(Link { ..link, to: stored }))]
  } else {
    [("first", first), ("size", :size_of("junk", :u32le)), ("junk", items), ("block", stored)]
  }

  Layout.new([
    Record { name: "File", fields },
    Record { name: "Block", fields: [("letter", :opaque(1)), ("pad", pad)] },
  ])
}

fn file_of(junk: Junk, anchor: Anchor, alignment: Alignment, items: [u8]) -> List<u8> {
  start = 8 + items.size
  var file = List<u8>()
  file.put_le32(if anchor is :reference { u32(start) } else { 0 })
  file.put_le32(u32(if junk is :unused_bytes { start } else { items.size }))
  file.extend(items)
  file.push('B')
  if anchor is :padding { file.grow_to(file.size.round_up(alignment), '_') }
  file
}

test "from each item, the shortest run that adds up to a multiple of the alignment is tried" {
  junk = each(Junk.all)
  anchor = each(Anchor.all)
  for seed in 0..100 {
    var rng = random.new(seed)
    alignment = Alignment(2 << rng.below(4))
    var items = List.filled_by(rng.below(30), _ => junk.invent_item(edit rng))
    while anchor is :reference and (8 + items.sum(item => item.size)) % alignment != 0 {
      items.push(junk.invent_item(edit rng))
    }

    var seen = Set<List<u8>>()
    original = file_of(junk, anchor, alignment, items.join([]))
    layout = layout_of(junk, anchor, alignment)
    _ = shrink.reduce(original, layout, file => seen.add(file) and seen.size == 1)
    for from in 0..items.size {
      for to in from + 1..=items.size {
        if items[from..to].sum(item => item.size) % alignment != 0 { continue }
        expect seen.has(file_of(junk, anchor, alignment, (items[..from] + items[to..]).join([])))
        break
      }
    }
  }
}

test "a long row goes in few tests, and leaves no run that adds up" {
  junk = each(Junk.all)
  alignment = each(Alignment(4), 64, 4096)
  var rng = random.new(alignment)
  items = List.filled_by(20_000, _ => junk.invent_item(edit rng)).join([])
  layout = layout_of(junk, :padding, alignment)
  reduced = shrink.reduce(file_of(junk, :padding, alignment, items), layout, _ => true)

  // Of as many items as the alignment, some run always adds up.
  expect reduced.file.size <= 8 + 6 * (alignment - 1) + alignment and reduced.tests_run < 60
}

// Rebuilding the file once for each run would pass the limit on a test's steps.
test "a long row of equal items that's all needed is only rebuilt a few times" {
  (junk, item) = each((Junk.characters, "€"), (:bytes, "a"), (:names, "ab\0"), (:unused_bytes, "a"))
  original =
    file_of(junk, :padding, 16, item.repeat(if junk is :names { 50_000 } else { 1_000_000 }))
  reduced = shrink.reduce(original, layout_of(junk, :padding, 16), file => file == original)
  expect reduced.tests_run < 100
}
