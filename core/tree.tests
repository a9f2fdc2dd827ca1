import ../tests/helpers { of_fields }
import ./reader
import ./samples { node_at }

const names: [u8] = "\x02ab\x02éé\0a€".bytes

fn names_layout() -> Layout {
  of_fields([
    ("count", :count_of("array", :byte)),
    ("array", :array(:opaque(1))),
    ("size", :size_of("bytes", :byte)),
    ("bytes", :bytes),
    ("terminated", :zero_terminated),
    ("text", :text),
  ])
}

test "a string's items are its bytes, apart from its terminator" {
  layout = names_layout()
  tree = reader.parse(layout, names)
  (field, count) = each(("array", 2), ("bytes", 2), ("terminated", 2), ("text", 4))
  expect tree.item_count(layout, node_at(layout, tree, "File.{field}")) == count
}

test "only text has characters that a cut could split" {
  layout = names_layout()
  tree = reader.parse(layout, names)
  field = each("bytes", "terminated", "text")
  at = each(0..6)
  id = node_at(layout, tree, "File.{field}")
  expect tree.splits_character(layout, names, id, at) == (field == "text" and at is 2 | 3)
}
