import ./plan { Change }
import ./reader
import ./samples { ann_bo_cy, chunks, nested_chunks, node_at, of_fields, roster }

// Makes a change to the part at `path`, and checks that the result is valid.
fn changed(layout: Layout, file: [u8], path: Str, change: fn(NodeId) -> Change) -> List<u8>? {
  found = reader.parse(layout, file)
  rebuilt = try build(layout, file, found, Plan.new(found, change(node_at(layout, found, path))))
  _ = reader.parse(layout, rebuilt)
  rebuilt
}

test "a file is rebuilt exactly if nothing changes, even what's in its padding" {
  expect changed(chunks(), nested_chunks, "File", _ => :nothing) == nested_chunks
  dirty = "RO\x08\x01\x02bo!".bytes
  expect changed(roster(), dirty, "Roster", _ => :nothing) == dirty
}

test "removing elements mends the count and the file's size" {
  expect changed(roster(), ann_bo_cy, "Roster.people", id => :remove_elements(id, 0, 2))
    == "RO\x08\x01\x02cy\0".bytes
  expect changed(roster(), ann_bo_cy, "Roster.people", id => :remove_elements(id, 0, 3))
    == "RO\x04\x00".bytes
}

test "cutting a string adds or drops padding" {
  expect changed(roster(), ann_bo_cy, "Roster.people[0].name", id => :cut(id, 1, 2))
    == "RO\x10\x03\x02an\0\x02bo\0\x02cy\0".bytes
  expect changed(roster(), ann_bo_cy, "Roster.people[1].name", id => :cut(id, 0, 1))
    == "RO\x0e\x03\x03ann\x01o\x02cy\0".bytes
}

test "every size around a change is mended" {
  path = "File.chunks[0].body[1].body[0].body"
  expect changed(chunks(), nested_chunks, path, id => :cut(id, 0, 1))
    == "L\x0aD\x04abL\x04D\x02D\x05def".bytes
}

test "a change is refused if padding would grow past what a size can hold" {
  layout = of_fields([
    ("name", :zero_terminated),
    ("size", :size_of("pad", :byte)),
    ("pad", :padding(512)),
  ])

  file = List.filled(255, u8('a')) + [0, 255] + List.filled(255, u8(0))
  expect changed(layout, file, "File.name", id => :cut(id, 0, 1)) is none
}
