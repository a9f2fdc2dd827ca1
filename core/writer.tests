import ../tests/helpers { index_into, of_fields }
import ./plan { Change }
import ./reader
import ./samples {
  ann_bo_cy, catalog, chain, chunks, four_tasks, nested_chunks, node_at, roster, schedule,
  three_items, views,
}
import ./shape { Index, Link, Record, Shape }

// Makes a change to the part at `path`, and checks that the result is valid.
fn changed(layout: Layout, file: [u8], path: Str, change: fn(NodeId) -> Change) -> List<u8>? {
  found = reader.parse(layout, file)
  planned = try Plan.new(layout, found, change(node_at(layout, found, path)))
  rebuilt = try build(layout, file, found, planned)
  _ = reader.parse(layout, rebuilt)
  rebuilt
}

test "a file is rebuilt exactly if nothing changes, even what's in its padding" {
  expect changed(chunks(), nested_chunks, "File", _ => :nothing) == nested_chunks
  dirty = "RO\x08\x01\x02bo!".bytes
  expect changed(roster(), dirty, "Roster", _ => :nothing) == dirty
}

test "removing elements mends the count and the file's size" {
  expect changed(roster(), ann_bo_cy, "Roster.people", id => :remove_elements(id, 0, 2))
    == "RO\x08\x01\x02cy\0".bytes
  expect changed(roster(), ann_bo_cy, "Roster.people", id => :remove_elements(id, 0, 3))
    == "RO\x04\x00".bytes
}

test "cutting a string adds or drops padding" {
  expect changed(roster(), ann_bo_cy, "Roster.people[0].name", id => :cut(id, 1, 2))
    == "RO\x10\x03\x02an\0\x02bo\0\x02cy\0".bytes
  expect changed(roster(), ann_bo_cy, "Roster.people[1].name", id => :cut(id, 0, 1))
    == "RO\x0e\x03\x03ann\x01o\x02cy\0".bytes
}

test "every size around a change is mended" {
  path = "File.chunks[0].body[1].body[0].body"
  expect changed(chunks(), nested_chunks, path, id => :cut(id, 0, 1))
    == "L\x0aD\x04abL\x04D\x02D\x05def".bytes
}

test "a change is refused if padding would grow past what a size can hold" {
  layout = of_fields([
    ("name", :zero_terminated),
    ("size", :size_of("pad", :byte)),
    ("pad", :padding(512)),
  ])

  file = List.filled(255, u8('a')) + [0, 255] + List.filled(255, u8(0))
  expect changed(layout, file, "File.name", id => :cut(id, 0, 1)) is none
}

// A name, and then a link that counts from itself to an "X" at `target`.
fn far_link(name: Str, integer: Integer, target: Size) -> List<u8> {
  var file = concat([name, "\0"])
  at = file.size
  file.grow_to(target, 0)
  integer.store(edit file, at, target - at)
  file + ['X']
}

test "an offset may grow to the greatest value of its integer, and no further" {
  (integer, span) =
    each((Integer.signed_byte, 128), (:byte, 256), (:i16be, 1 << 15), (:u16le, 1 << 16))
  link = Link { integer, to: :opaque(1), base: :itself, alignment: 2 * span }
  layout = of_fields([("name", :zero_terminated), ("far", :link(link))])

  // The target can't move, so each byte that's cut from the name adds one to the offset.
  file = far_link("a".repeat(span + 1), integer, 2 * span)
  expect changed(layout, file, "File.name", id => :cut(id, 0, 1))
    == far_link("a".repeat(span), integer, 2 * span)
  expect changed(layout, file, "File.name", id => :cut(id, 0, 2)) is none
}

test "objects keep their order, and the gaps between them" {
  expect changed(catalog(), three_items, "Catalog", _ => :nothing) == three_items
  scattered = "a\x06?c\0?b".bytes + [0xfd, '?']
  expect changed(chain(), scattered, "Cell", _ => :nothing) == scattered
}

test "an object goes with its last link, and the others move up and stay aligned" {
  expect changed(catalog(), three_items, "Catalog.items", id => :remove_elements(id, 2, 3))
    == "\x02\x07\0\0\x07\x0c\x03ab\0\0\0XYZ".bytes
  expect changed(catalog(), three_items, "Catalog.items", id => :remove_elements(id, 1, 3))
    == "\x01\x04\0\0ab\0".bytes
}

test "a shared object keeps the largest alignment that its links ask for" {
  alignments: List<Alignment> = each([8, 2, 1], [1, 8, 2], [2, 1, 8])
  var fields: List<(Text, Shape)> = [("name", :zero_terminated)]
  for alignment in alignments {
    fields.push(("by_{alignment}", :link(Link { integer: :byte, to: :opaque(1), alignment })))
  }

  file = "abcdef\0\x10\x10\x10\0\0\0\0\0\0X".bytes
  expect changed(of_fields(fields), file, "File.name", id => :cut(id, 0, 6))
    == "\0\x08\x08\x08\0\0\0\0X".bytes
}

test "shortening a shared object mends the size beside each link to it" {
  blob = reader.parse(catalog(), three_items).objects[3].top
  expect changed(catalog(), three_items, "Catalog", _ => :cut(blob, 0, 2))
    == "\x03\x0a\0\0\x0a\x10\x01\x0d\x10\x01ab\0c\0\0Z".bytes
}

test "clearing a link zeroes its size, and leaves a shared object for its other links" {
  expect changed(catalog(), three_items, "Catalog.items[1].blob", id => :clear([id]))
    == "\x03\x0a\0\0\x0a\0\0\x0d\x10\x03ab\0c\0\0XYZ".bytes
}

test "removing a shared object clears each optional link to it" {
  blob = reader.parse(catalog(), three_items).objects[3].top
  expect changed(catalog(), three_items, "Catalog", _ => :remove_object(blob))
    == "\x03\x0a\0\0\x0a\0\0\x0d\0\0ab\0c\0".bytes
}

test "removing a shared object removes each element that requires it" {
  name = reader.parse(catalog(), three_items).objects[1].top
  expect changed(catalog(), three_items, "Catalog", _ => :remove_object(name))
    == "\x01\x04\x08\x03c\0\0\0XYZ".bytes
}

test "a removal spreads through required links, and is refused if it reaches the root" {
  is_optional = each(false, true)
  inner = Link { integer: :byte, to: :opaque(1) }
  layout = of_fields([("outer", :link(Link { integer: :byte, to: :link(inner), is_optional }))])
  file: List<u8> = [1, 2, 'x']
  rebuilt = changed(layout, file, "File", _ => :remove_object(3))
  expect if is_optional { rebuilt == [0] } else { rebuilt is none }
}

test "a link that's an object of its own can be cleared" {
  inner = Link { integer: :byte, to: :opaque(1), is_optional: true }
  layout = of_fields([("outer", :link(Link { integer: :byte, to: :link(inner) }))])
  expect changed(layout, [1, 2, 'x'], "File", _ => :clear([2])) == [1, 0]
}

test "references follow their targets" {
  expect changed(schedule(), four_tasks, "Schedule.tasks", id => :remove_elements(id, 2, 3))
    == [3, 'a', 1, 0, 'b', 1, 0, 'd', 7, 4]
}

test "an element takes with it those that need it, and is forgotten by those that mention it" {
  expect changed(schedule(), four_tasks, "Schedule.tasks", id => :remove_elements(id, 0, 1))
    == [1, 'd', 1, 0]
}

test "a broken link takes its own element, and no other" {
  // Task f needs a, and the others need themselves.
  file: List<u8> = [6, 'a', 1, 0, 'b', 4, 0, 'c', 7, 0, 'd', 10, 0, 'f', 1, 0, 'g', 16, 0]
  expect changed(schedule(), file, "Schedule.tasks", id => :remove_elements(id, 0, 1))
    == [4, 'b', 1, 0, 'c', 4, 0, 'd', 7, 0, 'g', 10, 0]
}

test "a cut may span several gaps" {
  expect changed(chain(), "a\x0512#b\x00345", "Cell", _ => :cut_gaps(1, 4)) == "a\x031b\x0045".bytes
}

// A link has the same path as its target, which is the one that's meant here.
fn promoted(layout: Layout, file: [u8], part: Str, place: Str) -> List<u8>? {
  found = reader.parse(layout, file)
  ids = [part, place].map(path => {
    id = node_at(layout, found, path)
    found.nodes[id].target else id
  })

  changed(layout, file, place, _ => :promote(ids[0], ids[1]))
}

test "a nested record takes the place of its holder" {
  expect promoted(chunks(), nested_chunks, "File.chunks[0].body[1].body[0]", "File.chunks[0]")
    == "D\x03cD\x05def".bytes
}

test "a linked record takes the place of its holder, and its other links follow it" {
  cells: List<u8> = ['a', 2, 'b', 2, 'c', 2, 'd', 0xfe]
  expect promoted(chain(), cells, "Cell.next.next", "Cell.next") == ['a', 2, 'c', 2, 'd', 0xfe]
  expect promoted(chain(), cells, "Cell.next.next", "Cell") == ['c', 2, 'd', 0xfe]

  // This would need a cell to link to itself, but an offset of 0 means no link.
  expect promoted(chain(), cells, "Cell.next.next.next", "Cell.next.next") is none
}

test "a link to a shared table isn't cleared while an index needs it to find its element" {
  file: List<u8> = [2, 7, 0, 2, 7, 6, 1, 'a', 'b']
  expect changed(views(), file, "File.views[0].items", id => :clear([id]))
    == [0, 0, 0, 2, 7, 6, 1, 'a', 'b']
  expect changed(views(), file, "File.views[1].items", id => :clear([id])) is none
}

// A node has an index into its scope's items, and may have more scopes in it.
fn scopes() -> Layout {
  items = Link { integer: :byte, to: :array(:opaque(1)) }
  Layout.new([
    Record {
      name: "Scope",
      fields: [
        ("count", :count_of("items", :byte)),
        ("items", :link(items)),
        ("node", :record("Node")),
      ],
    },
    Record {
      name: "Node",
      fields: [
        ("pick", :index(Index { ..index_into("Scope", "items"), clear: 0xff })),
        ("count", :count_of("scopes", :byte)),
        ("scopes", :array(:record("Scope"))),
      ],
    },
  ])
}

test "a promotion out of a table's record depends on what becomes of the table" {
  (inner, outer) = ("Scope.node.scopes[0].node", "Scope.node")

  // Both scopes have one table.
  expect promoted(scopes(), [2, 8, 0, 1, 2, 8, 1, 0, 'a', 'b'], inner, outer)
    == [2, 4, 1, 0, 'a', 'b']

  // The inner table goes.
  expect promoted(scopes(), [1, 8, 0, 1, 1, 9, 0, 0, 'a', 'b'], inner, outer)
    == [1, 4, 0xff, 0, 'a']

  // It stays for a third scope, and the index would name the outer table's element.
  file: List<u8> = [1, 12, 0, 1, 1, 13, 0, 1, 1, 13, 0, 0, 'a', 'b']
  expect promoted(scopes(), file, inner, outer) is none
}

test "a record isn't promoted out of its table if an index still names it" {
  layout = Layout.new([
    Record {
      name: "Group",
      fields: [("count", :count_of("nodes", :byte)), ("nodes", :array(:record("Node")))],
    },
    Record {
      name: "Node",
      fields: [
        ("pick", :index(Index { ..index_into("Group", "nodes"), clear: 0xff })),
        ("group", :record("Group")),
      ],
    },
  ])

  (inner, outer) = ("Group.nodes[0].group.nodes[0]", "Group.nodes[0]")
  expect promoted(layout, [1, 0, 1, 0, 0], inner, outer) is none
  expect promoted(layout, [1, 0, 1, 0xff, 0], inner, outer) == [1, 0xff, 0]
}
