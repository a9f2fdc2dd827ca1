// Tries the package on fixed tables, whose slots can be cleared but not removed.

import shrink { Layout, Link, Record, Shape }
import ../core/samples { of_fields }

test "the slots that don't matter are cleared and listed, unless the table is marked" {
  slots = Shape.repeat(4, :link(Link { integer: :byte, to: :opaque(1), is_optional: true }))
  original: List<u8> = [4, 5, 6, 7, 0xaa, 0xbb, 0xcc, 0xdd]
  reduced = shrink.reduce(original, of_fields([("slots", slots)]), file => file.has(0xcc))
  expect reduced.file == [0, 0, 4, 0, 0xcc]
  expect reduced.removals.map(removal => "{removal}")
    == ["cleared File.slots[0]", "cleared File.slots[1]", "cleared File.slots[3]"]

  marked = shrink.reduce(original, of_fields([("slots", :whole(slots))]), file => file.has(0xcc))
  expect marked.file == original and marked.tests_run == 1
}

test "one needed slot among thousands takes tens of tests" {
  (count, needed) = (16_384, 5461)
  link = Shape.link(Link { integer: :u32le, to: :opaque(16), is_optional: true })
  layout = Layout.new([
    Record { name: "Table", fields: [("slots", :repeat(count, each(link, :record("Slot"))))] },
    Record { name: "Slot", fields: [("link", link)] },
  ])

  var original = List<u8>(), expected = List<u8>()
  for slot in 0..count {
    original.put_le32(u32(4 * count + 16 * slot))
    expected.put_le32(if slot == needed { u32(4 * count) } else { 0 })
  }

  for slot in 0..count {
    original.extend((if slot == needed { "needle" } else { "" }).pad_end(16, '.'))
  }

  reduced = shrink.reduce(original, layout, file => file.contains("needle"), max_tests: 99)
  expect not reduced.was_cut_short
  expect reduced.file == concat([expected, "needle.........."])
  expect reduced.removals.count(removal => removal.what is :link) == count - 1
}
