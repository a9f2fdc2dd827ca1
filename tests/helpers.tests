// Short ways to write layouts and to read results, for all the tests.

import shrink { Index, Integer, Layout, Link, Record, Reduced, Shape }

pub fn of_fields(take fields: List<(Text, Shape)>) -> Layout {
  Layout.new([Record { name: "File", fields }])
}

// The file has these fields, and may have a Block that has those.
pub fn with_block(take fields: List<(Text, Shape)>, take block: List<(Text, Shape)>) -> Layout {
  Layout.new([Record { name: "File", fields }, Record { name: "Block", fields: block }])
}

pub fn whole_block() -> Shape { :whole(:record("Block")) }

// A count, and the field that it counts.
pub fn counted(
  name: Str,
  take shape: Shape = :array(:opaque(1)),
  integer: Integer = :byte,
) -> List<(Text, Shape)> {
  [("{name}_count", :count_of(name, integer)), (name, shape)]
}

pub fn link_to(take to: Shape, integer: Integer = :byte) -> Shape { :link(Link { integer, to }) }

pub fn optional_link_to(take to: Shape, integer: Integer = :byte) -> Shape {
  :link(Link { integer, to, is_optional: true })
}

pub fn index_into(record: Str, field: Str) -> Index {
  Index { integer: :byte, into: (record, field) }
}

// The removals, as a user would print them.
pub fn lines(reduced: Reduced) -> List<Text> { reduced.removals.map(removal => "{removal}") }
