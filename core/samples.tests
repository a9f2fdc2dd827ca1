// Layouts and files that several modules' tests share.

import ./layout { Layout }
import ./shape { Choice, Link, Record, Shape }
import ./tree { NodeId, Tree }

pub fn of_fields(take fields: List<(Text, Shape)>) -> Layout {
  Layout.new([Record { name: "File", fields }])
}

// Finds the first node that has a path.
pub fn node_at(layout: Layout, tree: Tree, path: Str) -> NodeId {
  for id in 0..u32(tree.nodes.size) {
    if tree.path(layout, id) == path { return id }
  }

  panic("the sample has no such part")
}

// A counted array of names, each padded to an even offset.
pub fn roster() -> Layout {
  Layout.new([
    Record {
      name: "Roster",
      fields: [
        ("magic", :magic("RO".bytes)),
        ("total", :file_size(:byte)),
        ("count", :count_of("people", :byte)),
        ("people", :array(:record("Person"))),
      ],
    },
    Record {
      name: "Person",
      fields: [("length", :count_of("name", :byte)), ("name", :text), ("pad", :padding(2))],
    },
  ])
}

pub const ann_bo_cy: [u8] = "RO\x10\x03\x03ann\x02bo\0\x02cy\0".bytes

// Chunks whose sizes include their headers. One tagged 'L' has more chunks inside it.
pub fn chunks() -> Layout {
  body = Choice { tag: "tag", cases: [('L', :array(:record("Chunk"))), ('D', :bytes)] }
  Layout.new([
    Record { name: "File", fields: [("chunks", :array(:record("Chunk")))] },
    Record {
      name: "Chunk",
      fields: [
        ("tag", :number(:byte)),
        ("size", :size_plus("body", :byte, 2)),
        ("body", :choice(body)),
      ],
    },
  ])
}

pub const nested_chunks: [u8] = "L\x0bD\x04abL\x05D\x03cD\x05def".bytes

// A table of items, each with a required name and an optional, aligned blob. Either may be shared.
pub fn catalog() -> Layout {
  Layout.new([
    Record {
      name: "Catalog",
      fields: [("count", :count_of("items", :byte)), ("items", :array(:record("Item")))],
    },
    Record {
      name: "Item",
      fields: [
        ("name", :link(Link { integer: :byte, to: :zero_terminated })),
        ("blob", :link(Link { integer: :byte, to: :bytes, is_optional: true, alignment: 4 })),
        ("size", :size_of("blob", :byte)),
      ],
    },
  ])
}

// The first two items are named "ab", and the last two have the blob "XYZ".
pub const three_items: [u8] = "\x03\x0a\0\0\x0a\x10\x03\x0d\x10\x03ab\0c\0\0XYZ".bytes

// Each cell has a letter, and may link to another cell before or after it.
pub fn chain() -> Layout {
  next = Link { integer: :signed_byte, to: :record("Cell"), is_optional: true, base: :holder }
  Layout.new([Record { name: "Cell", fields: [("letter", :opaque(1)), ("next", :link(next))] }])
}

// Tasks in an array. Each needs one task, which may be itself, and may mention another.
pub fn schedule() -> Layout {
  task = Link { integer: :byte, to: :record("Task") }
  Layout.new([
    Record {
      name: "Schedule",
      fields: [("count", :count_of("tasks", :byte)), ("tasks", :array(:record("Task")))],
    },
    Record {
      name: "Task",
      fields: [
        ("letter", :opaque(1)),
        ("needs", :reference(task)),
        ("mentions", :reference(Link { ..task, is_optional: true })),
      ],
    },
  ])
}

// Task c needs b, which needs a. Task d needs itself, and mentions b.
pub const four_tasks: [u8] = [4, 'a', 1, 0, 'b', 1, 0, 'c', 4, 0, 'd', 10, 4]
