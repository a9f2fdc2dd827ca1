// Tries the package on fixed tables, whose slots can be cleared but not removed.

import random
import shrink { Index, Layout, Link, Record, Shape }
import ./helpers { lines, of_fields }

test "the slots that don't matter are cleared and listed, unless the table is marked" {
  slots = Shape.repeat(4, :link(Link { integer: :byte, to: :opaque(1), is_optional: true }))
  original: List<u8> = [4, 5, 6, 7, 0xaa, 0xbb, 0xcc, 0xdd]
  reduced = shrink.reduce(original, of_fields([("slots", slots)]), file => file.has(0xcc))
  expect reduced.file == [0, 0, 4, 0, 0xcc]
  expect lines(reduced)
    == ["cleared File.slots[0]", "cleared File.slots[1]", "cleared File.slots[3]"]

  marked = shrink.reduce(original, of_fields([("slots", :whole(slots))]), file => file.has(0xcc))
  expect marked.file == original and marked.tests_run == 1
}

test "a slot keeps its link while an index needs it, though those around it are cleared together" {
  items = Link { integer: :byte, to: :array(:opaque(1)), is_optional: true }
  layout = Layout.new([
    Record { name: "File", fields: [("views", :repeat(5, :record("View")))] },
    Record {
      name: "View",
      fields: [
        ("count", :count_of("items", :byte)),
        ("items", :link(items)),
        ("pick", :index(Index { integer: :byte, into: ("View", "items"), reserved: [0xff] })),
      ],
    },
  ])

  // All five views share one array, and only the middle one picks from it.
  original: List<u8> = [2, 15, 0xff, 2, 15, 0xff, 2, 15, 1, 2, 15, 0xff, 2, 15, 0xff, 0xaa, 0xbb]
  reduced = shrink.reduce(original, layout, _ => true)
  expect reduced.file == [0, 0, 0xff, 0, 0, 0xff, 1, 15, 0, 0, 0, 0xff, 0, 0, 0xff, 0xbb]
  expect lines(reduced) == [
    "cleared File.views[0].items",
    "cleared File.views[1].items",
    "cleared File.views[3].items",
    "cleared File.views[4].items",
    "removed File.views[0].items[0]",
  ]
}

test "the limit on tests can stop a table when only some of its slots are cleared" {
  slot = Shape.link(Link { integer: :byte, to: :opaque(1), is_optional: true })
  layout = Layout.new([Record { name: "Table", fields: [("slots", :repeat(6, slot))] }])
  original: List<u8> = [6, 7, 8, 9, 10, 11, 0xa0, 0xa1, 0xa2, 0xa3, 0xa4, 0xa5]
  reduced = shrink.reduce(original, layout, _ => true, max_tests: 4)
  expect reduced.file == [0, 0, 0, 0, 6, 7, 0xa4, 0xa5]
  expect lines(reduced) == List.filled_by(4, index => "cleared Table.slots[{index}]")
  expect reduced.was_cut_short and reduced.tests_run == 4
}

test "one needed slot among thousands takes tens of tests" {
  (count, needed) = (16_384, 5461)
  link = Shape.link(Link { integer: :u32le, to: :opaque(16), is_optional: true })
  layout = Layout.new([
    Record { name: "Table", fields: [("slots", :repeat(count, each(link, :record("Slot"))))] },
    Record { name: "Slot", fields: [("link", link)] },
  ])

  var original = List<u8>(), expected = List<u8>()
  for slot in 0..count {
    original.put_le32(u32(4 * count + 16 * slot))
    expected.put_le32(if slot == needed { u32(4 * count) } else { 0 })
  }

  for slot in 0..count {
    original.extend((if slot == needed { "needle" } else { "" }).pad_end(16, '.'))
  }

  reduced = shrink.reduce(original, layout, file => file.contains("needle"), max_tests: 99)
  expect not reduced.was_cut_short
  expect reduced.file == concat([expected, "needle.........."])
  expect reduced.removals.count(removal => removal.what is :link) == count - 1
}

// The ways in which a table can have a pointer in each slot.
type Slots = links | records | rows | shared_links | references | indexes

const slot_count = 2048

fn Slots.layout(self) -> Layout {
  to_item = Link { integer: :u32le, to: :record("Item"), is_optional: true }
  link = Shape.link(to_item)
  slots: Shape = match self {
    :links | :shared_links => :repeat(slot_count, link)
    :records => :repeat(slot_count, :record("Slot"))
    :rows => :repeat(slot_count / 2, :repeat(2, link))
    :references => :repeat(slot_count, :reference(to_item))
    :indexes => {
      :repeat(slot_count, :index(Index {
        integer: :u32le,
        into: ("Table", "items"),
        first: 1,
        clear: 0,
      }))
    }
  }

  var fields: List<(Text, Shape)> = [("slots", slots)]
  if self is :references | :indexes { fields.push(("items", :whole(:array(:record("Item"))))) }
  Layout.new(
    [
      Record { name: "Table", fields },
      Record { name: "Item", fields: [("name", :whole(:zero_terminated))] },
    ] + if self is :records { [Record { name: "Slot", fields: [("link", link)] }] } else { [] }
  )
}

// `sizes` has the length of each slot's item. Slots that share items do so in pairs.
fn Slots.file(self, sizes: [Int]) -> List<u8> {
  var file = List<u8>(), items = List<u8>(), start = 0
  for slot, size in sizes {
    if self is not :shared_links or slot % 2 == 0 {
      start = 4 * slot_count + items.size
      items.extend("{".".repeat(size)}\0")
    }

    file.put_le32(u32(if self is :indexes { slot + 1 } else { start }))
  }

  file + items
}

fn slots_in_use(file: [u8]) -> List<Int> {
  List.filled_by(slot_count, slot => slot).filter(slot => file.load_le32(4 * slot) != 0)
}

test "the tests grow with the slots that matter, and not with the table, whatever its slots are" {
  slots = each(Slots.all)
  var rng = random.new(each(0..6))
  sizes: List<Int> = match rng.below(3) {
    0 => List.filled(slot_count, 3)
    1 => List.filled_by(slot_count, slot => slot / 64)
    else => List.filled_by(slot_count, _ => rng.below(20))
  }

  needed = rng.sample(List.filled_by(slot_count, slot => slot), rng.below(4)).sorted()
  reduced = shrink.reduce(
    slots.file(sizes),
    slots.layout(),
    file => needed.all(slot => file.load_le32(4 * slot) != 0),
    max_tests: 20 + 40 * needed.size,
  )

  expect not reduced.was_cut_short and slots_in_use(reduced.file) == needed
  expect reduced.removals.count(removal => removal.what is :link) == slot_count - needed.size
}

test "the slots that stay are those that clearing one at a time would leave, largest first" {
  slots = each(Slots.links, :records, :rows)
  var rng = random.new(each(0..6))
  sizes = List.filled_by(slot_count, _ => rng.below(4))
  all = List.filled_by(slot_count, slot => slot)

  // The problem needs any one slot from each group.
  groups = List.filled_by(3, _ => rng.sample(all, 5))
  var kept = Set.of(all)
  for slot in all.sorted_by(slot => -sizes[slot]) {
    if groups.all(group => group.any(other => other != slot and kept.has(other))) {
      _ = kept.swap_remove(slot)
    }
  }

  reduced = shrink.reduce(slots.file(sizes), slots.layout(), file => {
    groups.all(group => group.any(slot => file.load_le32(4 * slot) != 0))
  })

  expect slots_in_use(reduced.file) == kept.keys().sorted()
}

// A change that's ruled out has the search halve its runs to powers of two from then on.
test "slots that can't be cleared together don't change how a string is halved" {
  item = Link { integer: :byte, to: :record("Item") }
  layout = Layout.new([
    Record {
      name: "File",
      fields: [
        ("header", :whole(:record("Header"))),
        ("slots", :repeat(4, :link(Link { ..item, is_optional: true }))),
        ("needs", :repeat(2, :reference(item))),
        ("note", :link(Link { ..item, to: :zero_terminated })),
      ],
    },
    Record { name: "Header", fields: [("held", :link(Link { ..item, to: :opaque(1) }))] },
    Record { name: "Item", fields: [("name", :whole(:zero_terminated))] },
  ])

  // The root needs the last two slots' items, which the header holds in place as well.
  original = concat([[12, 20, 30, 8, 10, 8, 10, 13], "c\0d\0H123456\0aaaaaaaaa\0bbbbbbbbb\0"])
  var notes = List<Text>()
  _ = shrink.reduce(original, layout, file => {
    note = file[13..].cut(0).0
    if note != "123456".bytes { notes.push(note.utf8_lossy()) }
    note == "123456".bytes
  })

  expect notes[..3] == ["", "456", "123"]
}
