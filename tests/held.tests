// Tries the package on large files that a marked header holds in place. Rebuilding one for each
// change that can't be made would pass the limit on a test's steps.

import shrink { Index, Layout, Link, Record, Shape }
import ../test/words { words }
import ./helpers { counted, link_to }

fn field(name: Str, take shape: Shape) -> List<(Text, Shape)> { [(name, shape)] }

test "unused bytes that a header holds in place take little time, however many objects it has" {
  layout = Layout.new([
    Record { name: "File", fields: [("header", :whole(:record("Header")))] },
    Record {
      name: "Header",
      fields: field("size", :file_size(:u32le))
        + counted("parts", :array(link_to(:opaque(8), :u32le)), :u32le),
    },
  ])

  (count, size) = (10_000, 4_314_312)
  header = words([size, count] + List.filled_by(count, index => 8 + 4 * count + 8 * index))
  original = header + List.filled_by(size - header.size, at => u8(at % 251))
  reduced = shrink.reduce(original, layout, _ => true)
  expect reduced.file == original and reduced.tests_run == 1
}

test "records that a header holds in place take little time" {
  layout = Layout.new([
    Record {
      name: "File",
      fields: field("header", :whole(:record("Header")))
        + counted("records", :array(:record("Record")), :u32le),
    },
    Record { name: "Header", fields: [("name", link_to(:zero_terminated, :u32le))] },
    Record { name: "Record", fields: [("value", :number(:u32le))] },
  ])

  records = words([64_008, 16_000] + List.filled_by(16_000, index => index))
  reduced = shrink.reduce(concat([records, "hello\0"]), layout, _ => true)
  expect reduced.file == records + [0] and reduced.tests_run == 2
}

// How a header keeps the byte that ends the file where it is.
type Hold = file_size | offset | relative_offset | aligned_offset | empty_section

// Returns the header's fields, and their two numbers.
fn Hold.header(self, size: Size) -> (List<(Text, Shape)>, List<Int>) {
  last = Link { integer: :u32le, to: :opaque(1) }
  spare = field("spare", :opaque(4))
  match self {
    :file_size => (spare + field("size", :file_size(:u32le)), [0, size])
    :offset => (spare + field("last", :link(last)), [0, size - 1])
    :relative_offset =>
      (spare + field("last", :link(Link { ..last, base: :itself })), [0, size - 5])
    :aligned_offset => (spare + field("last", :link(Link { ..last, alignment: 16 })), [0, size - 1])
    :empty_section => {
      (field("count", :count_of("at", :u32le)) + field("at", link_to(:bytes, :u32le)), [0, size])
    }
  }
}

// What lies between the header and that byte.
type Body = numbers | notes | padded_notes | linked_notes | slots | scattered_bytes | nests | lists

const item_count = 20_000

// Returns the body's shape, and its bytes from offset 16 on.
fn Body.items(self) -> (Shape, List<u8>) {
  // A slot whose note is short enough for padding to make up for really can be cleared, and takes a
  // rebuild even if the file is no simpler. So few of those notes are short.
  power = if self is :slots { 3 } else { 2 }
  notes = List.filled_by(item_count, index => "note {index.pow(power)}\0")
  var inline_bytes = List<u8>(), objects = List<u8>()
  for index, note in notes {
    match self {
      :numbers => inline_bytes.put_le32(u32(index))
      :notes | :padded_notes => inline_bytes.extend(note)
      :nests =>
        inline_bytes.extend(concat([[1], "a nest with a ", note, [0], "an inner nest, too\0"]))
      :lists => {
        // Each list has two cells.
        inline_bytes.put_le32(u32(16 + 4 * item_count + objects.size))
        objects.put_le32(u32(16 + 4 * item_count + objects.size + 20))
        objects.grow_by(36, 0)
      }
      :linked_notes | :slots | :scattered_bytes => {
        if self is :scattered_bytes { objects.extend("???".repeat(1 + index % 5)) }
        inline_bytes.put_le32(u32(16 + 4 * item_count + objects.size))
        objects.extend(note)
      }
    }

    if self is :padded_notes { inline_bytes.grow_to(inline_bytes.size.round_up(2), 0) }
  }

  slot = Shape.link(Link { integer: :u32le, to: :zero_terminated, is_optional: true })
  shape: Shape = match self {
    :numbers => :array(:repeat(2, :number(:u16le)))
    :notes => :array(:zero_terminated)
    :padded_notes => :array(:record("PaddedNote"))
    :linked_notes => :array(link_to(:zero_terminated, :u32le))
    :slots => :repeat(item_count, slot)
    :nests => :array(:record("Nest"))
    :lists => :array(link_to(:record("Cell"), :u32le))
    :scattered_bytes => :repeat(item_count, link_to(:whole(:zero_terminated), :u32le))
  }

  (shape, inline_bytes + objects)
}

test "whatever a header holds in place, and however it does, the time goes on tests" {
  hold = each(Hold.all)
  body = each(Body.all)
  (items, bytes) = body.items()
  size = (16 + bytes.size).round_up(16) + 1
  (header, numbers) = hold.header(size)
  count: Shape = if items is :array(_) { :count_of("items", :u32le) } else { :opaque(4) }
  layout = Layout.new([
    Record {
      name: "File",
      fields: [
        ("header", :whole(:record("Header"))),
        ("last", link_to(:opaque(1), :u32le)),
        ("count", count),
        ("items", items),
      ],
    },
    Record { name: "Header", fields: header },
    Record { name: "PaddedNote", fields: [("note", :zero_terminated), ("pad", :padding(2))] },
    Record {
      name: "Nest",
      fields: [
        ("count", :count_of("inner", :byte)),
        ("note", :whole(:zero_terminated)),
        ("inner", :array(:record("Nest"))),
      ],
    },
    Record {
      name: "Cell",
      fields: [
        ("next", :link(Link { integer: :u32le, to: :record("Cell"), is_optional: true })),
        ("value", :opaque(16)),
      ],
    },
  ])

  var original = words(numbers + [size - 1, item_count]) + bytes
  original.grow_to(size, '?')

  // Padding can make up for a small cut, and each such change is a test.
  reduced = shrink.reduce(original, layout, _ => true, max_tests: 100)
  expect reduced.file.size == size and (body is :padded_notes or not reduced.was_cut_short)
}

test "parts whose offsets and sizes are in a marked directory take little time" {
  part = Link { integer: :u32le, to: each(Shape.bytes, :array(:opaque(1))), alignment: 16 }
  length = each(Shape.count_of("part", :u32le), :size_of("part", :u32le))
  layout = Layout.new([
    Record {
      name: "File",
      fields: field("entries", :whole(:repeat(item_count, :record("Entry")))),
    },
    Record { name: "Entry", fields: [("length", length), ("part", :link(part))] },
  ])

  entries = List.filled_by(item_count, index => words([9, 8 * item_count + 16 * index])).join([])
  original = concat([entries, "some junk\0\0\0\0\0\0\0".repeat(item_count - 1), "some junk"])
  expect shrink.reduce(original, layout, _ => true).tests_run == 1
}

test "a table whose elements are named by marked indexes takes little time" {
  point = Shape.index(Index { integer: :u32le, into: ("Mesh", "points") })
  fields = counted("points", :array(:opaque(4)), :u32le) + field("picks", :whole(:array(point)))
  all = List.filled_by(item_count, index => index)
  original = words([item_count] + all + all[each(0, item_count - 1)..])
  expect shrink.reduce(original, Layout.new([Record { name: "Mesh", fields }]), _ => true).tests_run
    == 1
}

test "records that are too few to make up a marked part's alignment take little time" {
  layout = Layout.new([
    Record {
      name: "File",
      fields: counted("records", :array(:record("Record")), :u32le)
        + field("block", :whole(:record("Block"))),
    },
    Record { name: "Record", fields: [("value", :number(:u32le))] },
    Record { name: "Block", fields: [("pad", :padding(1 << 17))] },
  ])

  var original = words([item_count] + List.filled_by(item_count, index => index))
  original.grow_to(1 << 17, 0)
  expect shrink.reduce(original, layout, _ => true).tests_run == 1
}

test "junk that a marked offset holds in place is only rebuilt a few times" {
  layout = Layout.new([
    Record {
      name: "File",
      fields: [
        ("block", :whole(:record("Block"))),
        ("junk", each(Shape.bytes, :text, :array(:number(:u16le)), :opaque(0))),
      ],
    },
    Record { name: "Block", fields: [("size", :file_size(:u32le))] },
  ])

  junk = "aé€".repeat(100_000)
  original = concat([words([4 + junk.size]), junk])
  expect shrink.reduce(original, layout, _ => true).tests_run == 1
}
