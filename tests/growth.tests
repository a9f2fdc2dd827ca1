// Tries the package on large, regular files, where a slip costs time or tests and not correctness.
// The costs of fixed tables, alignments and marked headers are tested in slots.tests, aligned.tests
// and held.tests, beside the layouts that they need.

import random { Rng }
import shrink { BadFile, Choice, Index, Layout, Link, Record, Shape }
import ../core/reader
import ../core/samples { chain }
import ../test/words { words }
import ./helpers { counted, index_into, link_to, of_fields, optional_link_to }

test "one needed element among thousands takes few tests" {
  var file = List<u8>()
  for number in 0..4096 { file.put_be16(u16(number)) }
  reduced = shrink.reduce(file, of_fields([("numbers", :array(:number(:u16be)))]), candidate => {
    candidate.chunks(2).any(number => number.be16(0) == 3000)
  })

  expect reduced.file.be16(0) == 3000 and reduced.file.size == 2 and reduced.tests_run <= 26
}

test "a long run that's all needed doesn't keep the search busy between tests" {
  // The problem is a buffer that overflows.
  samples = of_fields([("samples", :array(:number(:u16le)))])
  reduced =
    shrink.reduce(List.filled(200_000, u8(0)), samples, file => file.size > 65_536, max_tests: 500)
  expect reduced.file.size == 65_538 and not reduced.was_cut_short
}

test "a long row of indexes that are simpler as they are doesn't keep the search busy" {
  index = Index { ..index_into("File", "items"), clear: 0xff }
  layout = of_fields(counted("items") + [("picks", :array(:index(index)))])
  file = [u8(1), 'a'] + List.filled(50_000, u8(0))
  expect shrink.reduce(file, layout, candidate => candidate == file).tests_run < 50
}

test "a long list is cut down to the cells that matter in few tests" {
  var cells = List.filled_by(4000, at => if at % 2 == 0 { u8('.') } else { 2 })
  (cells[1200], cells[3000], cells[3999]) = ('x', 'y', 0)
  reduced = shrink.reduce(cells, chain(), file => file.has('x') and file.has('y'))
  expect reduced.file == ['x', 2, 'y', 0] and reduced.tests_run < 60
}

test "a long list whose cells also link back is cut down in few tests" {
  cell = Shape.link(Link { integer: :u16le, to: :record("Cell"), is_optional: true })
  list = Layout.new([
    Record { name: "List", fields: [("head", cell)] },
    Record { name: "Cell", fields: [("letter", :opaque(2)), ("previous", cell), ("next", cell)] },
  ])

  var file: List<u8> = [2, 0]
  for index in 0..260 {
    at = file.size
    file.extend(if index == 190 { "xy" } else { ".." })
    file.put_le16(if index == 0 { 0 } else { u16(at - 6) })
    file.put_le16(if index == 259 { 0 } else { u16(at + 6) })
  }

  reduced = shrink.reduce(file, list, candidate => candidate.contains("xy"))
  expect reduced.file == [2, 0, 'x', 'y', 0, 0, 0, 0] and reduced.tests_run < 60
}

// Where a cell's second link leads. Its first leads to the next cell.
type Wiring = nowhere | itself | previous | two_back | two_on | head | halfway_back

fn Wiring.target(self, index: Int) -> Int? {
  match self {
    :nowhere => none
    :itself => index
    :previous => index - 1
    :two_back => index - 2
    :two_on => index + 2
    :head => 0
    :halfway_back => index / 2
  }
}

type CellCount = Int where 100 <= it <= 1000

test "one needed cell is found however a list is wired, and mostly in few tests" (
  wiring: Wiring,
  is_ring: Bool,
  count: CellCount,
  seed: Int,
) {
  cell = Shape.link(Link { integer: :u16le, to: :record("Cell"), is_optional: true })
  layout = Layout.new([
    Record { name: "List", fields: [("head", cell)] },
    Record { name: "Cell", fields: [("letters", :opaque(2)), ("next", cell), ("other", cell)] },
  ])

  var rng = random.new(seed), file: List<u8> = [2, 0]
  needed = rng.below(count)
  for index in 0..count {
    file.extend(if index == needed { "xy" } else { ".." })
    for target in [some(index + 1), wiring.target(index)] {
      offset = match target {
        some(other) if is_ring or 0 <= other < count => 2 + 6 * other.floor_mod(count)
        else => 0
      }

      file.put_le16(u16(offset))
    }
  }

  reduced = shrink.reduce(file, layout, candidate => candidate.contains("xy"))
  expect reduced.file == [2, 0, 'x', 'y', 0, 0, 0, 0]

  // The stride follows the largest child. When that's far away, it may remove only a cell or two.
  expect reduced.tests_run
    <= if wiring is :halfway_back { 2 * count } else { count.bit_width().pow(2) }
}

test "a removal that spreads through a long chain of objects is quick" {
  to_data = Link { integer: :u32le, to: :record("Data") }
  pack = Layout.new([
    Record {
      name: "Pack",
      fields: [("count", :count_of("deltas", :u32le)), ("deltas", :array(:record("Delta")))],
    },
    Record { name: "Delta", fields: [("own", :link(to_data)), ("base", :reference(to_data))] },
    Record { name: "Data", fields: [("letter", :opaque(1))] },
  ])

  // Each delta needs the data of the one before.
  count: u32 = 100_000
  var file = List<u8>()
  file.put_le32(count)
  for index in 0..count {
    file.put_le32(4 + 8 * count + index)
    file.put_le32(4 + 8 * count + max(index, 1) - 1)
  }

  file.grow_by(count, '.')
  expect shrink.reduce(file, pack, candidate => candidate.load_le32(0) >= 3).file.size == 31
}

// Each entry links to a body, which links to a leaf. This is which of them its neighbor requires.
table Needed | record: Str {
  entry      | "Entry"
  body       | "Body"
  leaf       | "Leaf"
}

// Work that grows with the square of the file would pass the limit on a test's steps.
test "a removal spreads in one pass, whatever it goes through" {
  needed = each(Needed.all)
  is_shared = each(false, true)
  step = each(-1, 1)
  layout = Layout.new([
    Record {
      name: "Table",
      fields: [("count", :count_of("entries", :u32le)), ("entries", :array(:record("Entry")))],
    },
    Record {
      name: "Entry",
      fields: [
        ("body", link_to(:record("Body"), :u32le)),
        ("again", optional_link_to(:record("Body"), :u32le)),
        ("needs", :reference(Link { integer: :u32le, to: :record(needed.record) })),
      ],
    },
    Record { name: "Body", fields: [("leaf", link_to(:record("Leaf"), :u32le))] },
    Record { name: "Leaf", fields: [("value", :number(:u32le))] },
  ])

  count = 30_000
  (bodies, leaves) = (4 + 12 * count, 4 + 16 * count)
  var file = words([count])
  for index in 0..count {
    neighbor = (index + step).clamp(0, count - 1)
    needs = match needed {
      :entry => 4 + 12 * neighbor
      :body => bodies + 4 * neighbor
      :leaf => leaves + 4 * neighbor
    }

    file.append(words([bodies + 4 * index, if is_shared { bodies + 4 * index } else { 0 }, needs]))
  }

  file.append(words(List.filled_by(count, index => leaves + 4 * index) + List.filled(count, 7)))
  expect shrink.reduce(file, layout, candidate => candidate.load_le32(0) >= 3).file.size == 64
}

test "a removal spreads along a chain of indexes in one pass, and takes few tests" {
  is_linked = each(false, true)
  entry = Shape.record("Entry")
  layout = Layout.new([
    Record {
      name: "Table",
      fields: [
        ("count", :count_of("entries", :u32le)),
        ("entries", :array(if is_linked { link_to(entry, :u32le) } else { entry })),
      ],
    },
    Record {
      name: "Entry",
      fields: [
        ("value", :number(:u32le)),
        ("previous", :index(Index { integer: :u32le, into: ("Table", "entries") })),
      ],
    },
  ])

  reduced = shrink.reduce(
    chain_of_indexes(200_000, is_linked),
    layout,
    candidate => candidate.contains(words([1_000_000_004, 3])),
  )
  expect reduced.file == chain_of_indexes(5, is_linked) and reduced.tests_run < 200
}

fn chain_of_indexes(count: Int, is_linked: Bool) -> List<u8> {
  var file = words([count])
  if is_linked {
    file.append(words(List.filled_by(count, index => 4 + 4 * count + 8 * index)))
  }

  for index in 0..count {
    file.append(words([1_000_000_000 + index, max(index - 1, 0)]))
  }

  file
}

test "indexes find their table in one pass, however far it is and however many ways lead back" {
  link = optional_link_to(:record("Cell"), :u32le)
  layout = Layout.new([
    Record {
      name: "List",
      fields: [
        ("count", :count_of("items", :u32le)),
        ("items", :array(:opaque(4))),
        ("head", link),
      ],
    },
    Record {
      name: "Cell",
      fields: [
        ("item", :index(Index { integer: :u32le, into: ("List", "items") })),
        ("next", link),
        ("other", link),
      ],
    },
  ])

  wiring = each(Wiring.all)
  count = 100_000
  head = 8 + 4 * count
  var file = words([count] + List.filled(count, 7) + [head])
  for index in 0..count {
    offsets = [some(index + 1), wiring.target(index)].map(target => {
      if target is some(cell) and 0 <= cell < count { head + 12 * cell } else { 0 }
    })

    file.append(words([index] + offsets))
  }

  expect shrink.validate(file, layout) succeeds
}

type Target = long_text | long_array | deep_array | deep_record

test "a shared object is read once, whatever it is and however it's measured" {
  target = each(Target.all)
  is_counted = each(false, true) and target is not :deep_record
  size = 200_000
  nested = List.filled(size - 1, u8(1)) + [0]
  flat = List.filled(size, u8(0))
  nest = Shape.record("Nest")
  (to, content, count) = match target {
    :long_text => (Shape.text, flat, size)
    :long_array => (Shape.array(nest), flat, size)
    :deep_array => (Shape.array(nest), nested, 1)
    :deep_record => (nest, nested, 1)
  }

  length: Shape = if is_counted { :count_of("to", :u32le) } else { :size_of("to", :u32le) }
  rest = Choice { tag: "tag", cases: [(1, nest), (0, :opaque(0))] }
  layout = Layout.new([
    Record { name: "Table", fields: [("entries", :repeat(size, :record("Entry")))] },
    Record { name: "Entry", fields: [("length", length), ("to", link_to(to, :u32le))] },
    Record { name: "Nest", fields: [("tag", :number(:byte)), ("rest", :choice(rest))] },
  ])

  entry = words([if is_counted { count } else { size }, 8 * size])
  expect shrink.validate(entry.repeat(size) + content, layout) succeeds
}

test "nesting is limited only by the file's size" {
  rest = Choice { tag: "tag", cases: [(1, :record("Nest")), (0, :opaque(0))] }
  layout = Layout.new([
    Record { name: "Nest", fields: [("tag", :number(:byte)), ("rest", :choice(rest))] },
  ])

  expect reader.parse(layout, List.filled(100_000, u8(1)) + [0]).nodes.size == 200_003
}

test "a shared array is only counted once, however deep its last element is" {
  rest = Choice { tag: "tag", cases: [(1, :record("Nest")), (0, :opaque(0))] }
  items = Link { integer: :u32le, to: :array(:record("Nest")) }
  layout = Layout.new([
    Record { name: "Table", fields: [("entries", :repeat(200_000, :record("Entry")))] },
    Record {
      name: "Entry",
      fields: [("count", :count_of("items", :byte)), ("items", :link(items))],
    },
    Record { name: "Nest", fields: [("tag", :number(:byte)), ("rest", :choice(rest))] },
  ])

  entry = concat([[1], u32(1_000_000).le_bytes()])
  expect reader.parse(
    layout,
    entry.repeat(200_000) + List.filled(200_000, u8(1)) + [0],
  ).objects.size == 2
}

// Reading each name to its end would pass the limit on a test's steps.
test "a file in which every name is a tail of the first is refused quickly" {
  name = Shape.link(Link { integer: :u32le, to: :array(:opaque(1)) })
  count = 100_000
  layout = Layout.new([
    Record { name: "File", fields: [("names", :repeat(count, :record("Name")))] },
    Record { name: "Name", fields: [("size", :size_of("letters", :u32le)), ("letters", name)] },
  ])

  var file = List<u8>()
  for index in 0..count {
    file.put_le32(u32(count - index))
    file.put_le32(u32(8 * count + index))
  }

  file.grow_by(count, 'a')
  expect shrink.validate(file, layout) fails shrink.BadFile { flaw: :overlap, .. }
}

// The ways in which a file can hold a row of items.
type Row = bytes | text | gap | numbers | links | indexes | nesting | list

fn Row.layout(self) -> Layout {
  letter = link_to(:opaque(1), :u32le)
  rest: Shape = if self is :list { link_to(:record("Row"), :u32le) } else { :record("Row") }
  fields: List<(Text, Shape)> = match self {
    :bytes => [("items", :bytes)]
    :text => [("items", :text)]
    :gap => [("after", letter)]
    :numbers => [("items", :array(:number(:u32le)))]
    :links => [("count", :count_of("items", :u32le)), ("items", :array(letter))]
    :indexes => [("items", :array(:record("Item")))]
    :nesting | :list => [
      ("tag", :number(:byte)),
      ("rest", :choice(Choice { tag: "tag", cases: [(0, :opaque(0))], otherwise: rest })),
    ]
  }

  itself = Shape.index(Index { integer: :u32le, into: ("Row", "items") })
  item = Record { name: "Item", fields: [("letter", :opaque(1)), ("itself", itself)] }
  Layout.new([Record { name: "Row", fields }] + if self is :indexes { [item] } else { [] })
}

// An item is one of two letters.
fn Row.file(self, items: [Bool]) -> List<u8> {
  count = items.size
  letters = items.map(item => if item { u8('b') } else { 'a' })
  match self {
    :bytes => letters
    :text => items.map(item => if item { "€" } else { "é" }).join("").into_bytes()
    :gap => words([4 + count]) + letters + ['.']
    :numbers => words(letters.map(letter => Int(letter)))
    :links => words([count] + List.filled_by(count, index => 4 + 4 * count + index)) + letters
    :indexes => List.filled_by(count, index => [letters[index]] + words([index])).join([])
    :nesting => letters + [0]
    :list =>
      List.filled_by(count, index => [letters[index]] + words([5 * index + 5])).join([]) + [0]
  }
}

// Rebuilding the file once for each item would pass the limit on a test's steps.
test "a long row of equal items is only rebuilt a few times, whatever holds it" {
  row = each(Row.all)
  count = if row is :bytes | :text | :gap { 1_000_000 } else { 20_000 }
  needed = row.file(List.filled(count, false))
  original = row.file(List.filled(count + 100, false))
  expect shrink.reduce(original, row.layout(), file => file.size >= needed.size).file == needed
}

test "an item that differs is tried, wherever it is among equal ones" {
  row = each(Row.all)
  count = each(1..24)
  for first in 0..count {
    for second in first..count {
      items = List.filled_by(count, index => index == first or index == second)
      var seen = Set<List<u8>>()
      _ = shrink.reduce(row.file(items), row.layout(), file => seen.add(file) and seen.size == 1)
      for index in 0..count {
        expect seen.has(row.file(items[..index] + items[index + 1..]))
      }
    }
  }
}
