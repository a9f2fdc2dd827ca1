import ../tests/helpers { counted, index_into, of_fields }
import ./samples {
  ann_bo_cy, blocks, catalog, chain, chunks, four_tasks, mesh, nested_chunks, parts, roster,
  schedule, three_edges, three_items, two_blocks, two_parts, views,
}
import ./shape { Index, Link, Record, Shape }

// Lists each string in a file, with its path.
fn strings(layout: Layout, file: [u8]) -> List<Text> {
  found = parse(layout, file)
  var lines = List<Text>()
  for id, node in found.nodes {
    if layout.forms[node.form] is :bytes | :text {
      lines.push("{found.path(layout, u32(id))}={file[node.start..node.end].utf8_lossy()}")
    }
  }

  lines
}

fn with_byte(file: [u8], at: Size, value: u8) -> List<u8> {
  var changed = copy file
  changed[at] = value
  changed
}

test "counts and padding say where each part is" {
  expect strings(roster(), ann_bo_cy)
    == ["Roster.people[0].name=ann", "Roster.people[1].name=bo", "Roster.people[2].name=cy"]
}

test "sizes end open-ended parts, and tags choose shapes" {
  expect strings(chunks(), nested_chunks) == [
    "File.chunks[0].body[0].body=ab",
    "File.chunks[0].body[1].body[0].body=c",
    "File.chunks[1].body=def",
  ]
}

test "a failure says which part is wrong, and why" {
  expect parse(roster(), with_byte(ann_bo_cy, 1, 'X')) fails BadFile {
    path: "Roster.magic",
    offset: 0,
    flaw: :wrong_magic,
  }

  expect parse(roster(), with_byte(ann_bo_cy, 2, 17)) fails BadFile {
    path: "Roster.total",
    offset: 2,
    flaw: :bad_length,
  }

  expect parse(roster(), with_byte(ann_bo_cy, 3, 4)) fails BadFile {
    path: "Roster.people[3].length",
    offset: 16,
    flaw: :truncated,
  }

  expect parse(roster(), with_byte(ann_bo_cy, 9, 0xff)) fails BadFile {
    path: "Roster.people[1].name",
    offset: 9,
    flaw: :not_utf8,
  }

  expect parse(chunks(), "X\x02") fails BadFile {
    path: "File.chunks[0].tag",
    flaw: :unknown_tag,
    ..,
  }

  expect parse(chunks(), "D\x01") fails BadFile { flaw: :bad_length, .. }
}

test "a part can't leave the sized part that it's in, or fall short of its own size" {
  expect parse(chunks(), "L\x04D\x03xD\x02") fails BadFile { offset: 3, flaw: :bad_length, .. }
  sized_name = of_fields([("size", :size_of("name", :byte)), ("name", :zero_terminated)])
  expect parse(sized_name, "\x02a\0") succeeds
  expect parse(sized_name, "\x03a\0\0") fails BadFile { flaw: :wrong_size, .. }
  expect parse(sized_name, "\x01a\0") fails BadFile { flaw: :truncated, .. }
}

test "a huge count is refused before anything is made for it" {
  layout = of_fields([("count", :count_of("items", :u64le)), ("items", :array(:opaque(1)))])
  expect parse(layout, [u8(0xff); 9]) fails BadFile { flaw: :bad_length, .. }
  expect parse(layout, [0, 0, 0, 0, 1, 0, 0, 0, 9]) fails BadFile { flaw: :bad_length, .. }
}

test "links with one target share an object" {
  expect strings(catalog(), three_items) == ["Catalog.items[1].blob=XYZ"]
  found = parse(catalog(), three_items)
  expect found.objects.map(object => Int(found.nodes[object.top].start)) == [0, 10, 13, 16]
}

test "links may point backward, and go round in a circle" {
  found = parse(chain(), [u8('a'), 4, 'c', 0xfe, 'b', 0xfe])
  expect found.objects.map(object => found.path(chain(), object.top))
    == ["Cell", "Cell.next.next", "Cell.next"]
}

test "a link has to lead to a whole, aligned object" {
  expect parse(catalog(), with_byte(three_items, 1, 20)) fails BadFile {
    path: "Catalog.items[0].name",
    offset: 1,
    flaw: :dangling,
  }

  expect parse(chain(), [u8('a'), 0xff]) fails BadFile { flaw: :dangling, .. }
  expect parse(catalog(), with_byte(three_items, 5, 15)) fails BadFile { flaw: :misaligned, .. }
  expect parse(catalog(), with_byte(three_items, 1, 16)) fails BadFile { flaw: :truncated, .. }
  expect parse(catalog(), with_byte(three_items, 6, 4)) fails BadFile { flaw: :bad_length, .. }
}

test "objects can't overlap, unless one is empty" {
  expect parse(catalog(), with_byte(with_byte(three_items, 1, 11), 7, 10)) fails BadFile {
    offset: 11,
    flaw: :overlap,
    ..,
  }

  expect parse(catalog(), with_byte(three_items, 9, 2)) fails BadFile { flaw: :overlap, .. }
  expect parse(catalog(), with_byte(three_items, 9, 0)) succeeds
  expect parse(catalog(), with_byte(three_items, 2, 4)) succeeds
}

test "of two names that share a tail, the one that starts later is blamed" {
  name = Shape.link(Link { integer: :byte, to: :zero_terminated })
  layout = of_fields([("count", :count_of("names", :byte)), ("names", :array(name))])
  file = each("\x03\x04\x05\x08abc\0xy\0", "\x03\x08\x05\x04abc\0xy\0")
  expect parse(layout, concat([file, each("", "\0\0\0")])) fails BadFile {
    path: "File.names[1]",
    offset: 5,
    flaw: :overlap,
  }
}

test "bytes between objects are a gap, unless they're only padding" {
  expect parse(catalog(), three_items).objects.all(object => object.gap == Gap {})
  found = parse(catalog(), with_byte(three_items, 15, '?') + [1, 2])
  expect found.objects[3].gap == Gap { start: 15, end: 16 }
  expect found.last_gap == Gap { start: 19, end: 21 }
}

test "an empty object is inside another only if it starts after that one does" {
  (offset, is_inside) = each((3, false), (4, true), (5, false))
  link = Link { integer: :byte, to: :opaque(2) }
  layout = of_fields([
    ("pair", :link(link)),
    ("empty", :link(Link { ..link, to: :opaque(0) })),
    ("spare", :opaque(1)),
  ])

  found = parse(layout, [3, u8(offset), 0, 'a', 'b'])
  expect found.objects.count(object => object.is_inside_another) == Int(is_inside)
}

test "a reference has to point to the start of a record of its type" {
  expect parse(schedule(), four_tasks) succeeds
  expect parse(schedule(), with_byte(four_tasks, 8, each(0, 5, 13))) fails BadFile {
    path: "Schedule.tasks[2].needs",
    flaw: :dangling,
    ..,
  }
}

// Lists the first byte of the element that each index names.
fn named(layout: Layout, file: [u8]) -> List<u8> {
  found = parse(layout, file)
  found.nodes
    .filter(node => layout.forms[node.form] is :index(_))
    .filter_map(node => file[found.nodes[try node.target].start])
}

test "an index has to name an element of its table" {
  expect named(mesh(), three_edges) == [0xaa, 0xbb, 0xbb, 0xdd, 0xcc, 0xdd]
  expect parse(mesh(), [2, 0xaa, 0xbb, 1, 0, 2]) fails BadFile {
    path: "Mesh.edges[0].to",
    offset: 5,
    flaw: :no_such_element,
  }
}

test "reserved and clear values win over positions, and the table may come later" {
  index = Index {
    ..index_into("File", "items"),
    integer: :signed_byte,
    first: -1,
    reserved: [0, 9],
    clear: 1,
  }

  layout = of_fields([("picks", Shape.repeat(5, :index(index)))] + counted("items"))
  file: List<u8> = [0xff, 0, 1, 2, 9, 4, 'a', 'b', 'c', 'd']
  expect named(layout, file) == ['a', 'd']
  expect parse(layout, with_byte(file, 0, each(0xfe, 3))) fails BadFile {
    offset: 0,
    flaw: :no_such_element,
    ..,
  }
}

test "an index's table is in the nearest record that holds it, even through a link" {
  expect named(blocks(), two_blocks) == [0xbb, 0xdd]
  expect named(parts(), two_parts) == [0xbb, 0xcc]
}

test "a shared index has to lead back to one table" {
  expect parse(parts(), with_byte(two_parts, 9, 10)) fails BadFile {
    path: "File.parts[0].pick.point",
    offset: 10,
    flaw: :several_tables,
  }

  expect named(views(), [2, 7, 6, 2, 7, 6, 1, 'a', 'b']) == ['b']
  expect parse(views(), [1, 7, 6, 1, 8, 6, 0, 'a', 'a']) fails BadFile { flaw: :several_tables, .. }
  expect parse(views(), [1, 7, 6, 1, 8, 6, 0xff, 'a', 'a']) succeeds
}

test "a table behind a clear link is empty, whatever its count says" {
  expect parse(views(), [1, 0, 6, 0, 0, 0, 0]) fails BadFile {
    offset: 6,
    flaw: :no_such_element,
    ..,
  }

  expect parse(views(), [1, 0, 6, 0, 0, 0, 0xff]) succeeds
}

test "a reference doesn't give its target a table, and nor does a link back to the root" {
  link = Link { integer: :byte, to: :record("File") }
  back = each(Shape.reference(link), :link(link))
  layout = Layout.new([
    Record {
      name: "File",
      fields: [
        ("pick", :index(Index { ..index_into("Pool", "items"), reserved: [9] })),
        ("pool", :record("Pool")),
      ],
    },
    Record { name: "Pool", fields: counted("items") + [("back", back)] },
  ])

  flaw: Flaw = if back is :link(_) { :several_tables } else { :no_table }
  expect parse(layout, [0, 1, 'a', 0]) fails BadFile { path: "File.pick", offset: 0, flaw }
  expect parse(layout, [9, 1, 'a', 0]) succeeds
}
