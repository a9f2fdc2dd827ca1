// Layouts and files that several modules' tests share.

import ../tests/helpers { counted, index_into }
import ./layout { Layout }
import ./shape { Choice, Index, Link, Record, Shape }
import ./tree { NodeId, Tree }

// Finds the first node that has a path.
pub fn node_at(layout: Layout, tree: Tree, path: Str) -> NodeId {
  for id in 0..u32(tree.nodes.size) {
    if tree.path(layout, id) == path { return id }
  }

  panic("the sample has no such part")
}

// A counted array of names, each padded to an even offset.
pub fn roster() -> Layout {
  Layout.new([
    Record {
      name: "Roster",
      fields: [
        ("magic", :magic("RO".bytes)),
        ("total", :file_size(:byte)),
        ("count", :count_of("people", :byte)),
        ("people", :array(:record("Person"))),
      ],
    },
    Record {
      name: "Person",
      fields: [("length", :count_of("name", :byte)), ("name", :text), ("pad", :padding(2))],
    },
  ])
}

pub const ann_bo_cy: [u8] = "RO\x10\x03\x03ann\x02bo\0\x02cy\0".bytes

// Chunks whose sizes include their headers. One tagged 'L' has more chunks inside it.
pub fn chunks() -> Layout {
  body = Choice { tag: "tag", cases: [('L', :array(:record("Chunk"))), ('D', :bytes)] }
  Layout.new([
    Record { name: "File", fields: [("chunks", :array(:record("Chunk")))] },
    Record {
      name: "Chunk",
      fields: [
        ("tag", :number(:byte)),
        ("size", :size_plus("body", :byte, 2)),
        ("body", :choice(body)),
      ],
    },
  ])
}

pub const nested_chunks: [u8] = "L\x0bD\x04abL\x05D\x03cD\x05def".bytes

// A table of items, each with a required name and an optional, aligned blob. Either may be shared.
pub fn catalog() -> Layout {
  Layout.new([
    Record {
      name: "Catalog",
      fields: [("count", :count_of("items", :byte)), ("items", :array(:record("Item")))],
    },
    Record {
      name: "Item",
      fields: [
        ("name", :link(Link { integer: :byte, to: :zero_terminated })),
        ("blob", :link(Link { integer: :byte, to: :bytes, is_optional: true, alignment: 4 })),
        ("size", :size_of("blob", :byte)),
      ],
    },
  ])
}

// The first two items are named "ab", and the last two have the blob "XYZ".
pub const three_items: [u8] = "\x03\x0a\0\0\x0a\x10\x03\x0d\x10\x03ab\0c\0\0XYZ".bytes

// Each cell has a letter, and may link to another cell before or after it.
pub fn chain() -> Layout {
  next = Link { integer: :signed_byte, to: :record("Cell"), is_optional: true, base: :holder }
  Layout.new([Record { name: "Cell", fields: [("letter", :opaque(1)), ("next", :link(next))] }])
}

// Tasks in an array. Each needs one task, which may be itself, and may mention another.
pub fn schedule() -> Layout {
  task = Link { integer: :byte, to: :record("Task") }
  Layout.new([
    Record {
      name: "Schedule",
      fields: [("count", :count_of("tasks", :byte)), ("tasks", :array(:record("Task")))],
    },
    Record {
      name: "Task",
      fields: [
        ("letter", :opaque(1)),
        ("needs", :reference(task)),
        ("mentions", :reference(Link { ..task, is_optional: true })),
      ],
    },
  ])
}

// Task c needs b, which needs a. Task d needs itself, and mentions b.
pub const four_tasks: [u8] = [4, 'a', 1, 0, 'b', 1, 0, 'c', 4, 0, 'd', 10, 4]

// Each edge requires two points.
pub fn mesh() -> Layout {
  point = Shape.index(index_into("Mesh", "points"))
  Layout.new([
    Record {
      name: "Mesh",
      fields: counted("points")
        + [("count", :count_of("edges", :byte)), ("edges", :array(:record("Edge")))],
    },
    Record { name: "Edge", fields: [("from", point), ("to", point)] },
  ])
}

pub const three_edges: [u8] = [4, 0xaa, 0xbb, 0xcc, 0xdd, 3, 0, 1, 1, 3, 2, 3]

// Two parts, each with its own points and a link to a pick, which names one of them.
pub fn parts() -> Layout {
  part = Shape.link(Link { integer: :byte, to: :record("Part") })
  pick = Shape.link(Link { integer: :byte, to: :record("Pick") })
  Layout.new([
    Record { name: "File", fields: [("parts", :repeat(2, part))] },
    Record { name: "Part", fields: counted("points") + [("pick", pick)] },
    Record { name: "Pick", fields: [("point", :index(index_into("Part", "points")))] },
  ])
}

pub const two_parts: [u8] = [2, 6, 2, 0xaa, 0xbb, 10, 2, 0xcc, 0xdd, 11, 1, 0]

// A block uses one of its own constants, and has more blocks in it.
pub fn blocks() -> Layout {
  Layout.new([
    Record {
      name: "Block",
      fields: counted("constants") + [
        ("use", :index(index_into("Block", "constants"))),
        ("count", :count_of("blocks", :byte)),
        ("blocks", :array(:record("Block"))),
      ],
    },
  ])
}

pub const two_blocks: [u8] = [2, 0xaa, 0xbb, 1, 1, 2, 0xcc, 0xdd, 1, 0]

// Two views, each with optional links to its items and to an index into them. Either may be shared.
pub fn views() -> Layout {
  items = Link { integer: :byte, to: :array(:opaque(1)), is_optional: true }
  pick = Link { ..items, to: :index(Index { ..index_into("View", "items"), clear: 0xff }) }
  Layout.new([
    Record { name: "File", fields: [("views", :repeat(2, :record("View")))] },
    Record {
      name: "View",
      fields: [
        ("count", :count_of("items", :byte)),
        ("items", :link(items)),
        ("pick", :link(pick)),
      ],
    },
  ])
}
