import ../tests/helpers { link_to, of_fields }

fn problem(take fields: List<(Text, Shape)>) -> Reason? {
  _ = of_fields(fields) catch e { return e.reason }
  none
}

fn choose(take cases: List<(Int, Shape)>) -> Shape { :choice(Choice { tag: "tag", cases }) }

test "names become positions, and equal shapes get one form" {
  layout =
    of_fields([("n", :count_of("a", :byte)), ("a", :array(:opaque(2))), ("b", :array(:opaque(2)))])
  fields = layout.records[0].fields
  expect fields[1].count_field == 0 and not fields[2].has_length()
  expect fields[1].otherwise == fields[2].otherwise
}

test "names have to exist, and be unique" {
  expect Layout.new([]) fails BadLayout { reason: :no_records, .. }
  twin = Record { name: "File", fields: [] }
  expect Layout.new([twin, twin]) fails BadLayout { place: "File", reason: :repeated_name }
  expect problem([("a", :opaque(1)), ("a", :opaque(1))]) == :repeated_name
  expect problem([("a", :record("Other"))]) == :unknown_record
  expect problem([("n", :size_of("a", :byte))]) == :unknown_field
}

test "a length measures one later field" {
  expect problem([("a", :bytes), ("n", :count_of("a", :byte))]) == :length_comes_late
  expect problem([("n", :size_of("n", :byte))]) == :length_comes_late
  expect problem([("n", :count_of("a", :byte)), ("a", :opaque(3))]) == :not_countable
  expect problem([("a", :array(:count_of("a", :byte)))]) == :only_for_fields
  size = Shape.size_of("a", :byte)
  expect problem([("m", size), ("n", size), ("a", :bytes)]) == :measured_twice
  expect problem([("m", size), ("n", :count_of("a", :byte)), ("a", :bytes)]) is none
}

test "a choice has an earlier number for its tag" {
  expect problem([("tag", :number(:byte)), ("a", choose([(1, :bytes)]))]) is none
  expect problem([("tag", :opaque(1)), ("a", choose([]))]) == :bad_tag
  expect problem([("a", choose([])), ("tag", :number(:byte))]) == :bad_tag
  expect problem([("tag", :number(:byte)), ("a", choose([(1, :bytes), (1, :text)]))])
    == :repeated_case
}

test "a reader can always tell where a part ends" {
  expect problem([("a", :bytes), ("b", :opaque(1))]) == :no_end
  expect problem([("a", :array(:text))]) == :no_end
  expect problem([("a", :opaque(1)), ("b", :array(:record("File")))]) == :no_end
  expect problem([("a", :array(:repeat(2, :padding(4))))]) == :empty_element
  expect problem([("a", :padding(2)), ("b", :record("File"))]) == :starts_with_self
  expect problem([("n", :count_of("a", :byte)), ("a", :array(:record("File")))]) is none
}

test "a linked object's length may come after its link, but it needs one" {
  expect problem([("a", link_to(:bytes)), ("n", :count_of("a", :byte))]) is none
  expect problem([("a", link_to(:record("File")))]) is none
  expect problem([("a", link_to(:bytes))]) == :no_end
  expect problem([("a", :repeat(2, link_to(:text)))]) == :no_end
  expect problem([("a", link_to(:opaque(1))), ("b", :bytes)]) == :no_room_for_links
}

test "a reference is to a record, and needs no room" {
  expect problem([("a", :reference(Link { integer: :byte, to: :record("File") })), ("b", :bytes)])
    is none
  expect problem([("a", :reference(Link { integer: :byte, to: :opaque(1) }))]) == :not_a_record
}

test "a reference's target can't be empty" {
  holder = Record {
    name: "File",
    fields: [("a", :reference(Link { integer: :byte, to: :record("Other") }))],
  }

  expect Layout.new([holder, Record { name: "Other", fields: [("a", :bytes)] }]) fails BadLayout {
    place: "File.a",
    reason: :empty_target,
  }
}

test "a failure names the field" {
  _ = of_fields([("name", :text), ("age", :number(:byte))]) catch e {
    expect "{e}" == "the layout is wrong at File.name: nothing says where it ends"
    return
  }

  expect false
}

const into_items = Index { integer: :byte, into: ("File", "items") }

fn index_problem(take items: Shape, take index: Index) -> Reason? {
  problem([
    ("tag", :number(:byte)),
    ("pick", :index(index)),
    ("size", :size_of("items", :byte)),
    ("items", items),
  ])
}

test "an index's table is an array, or a link to one" {
  items = Shape.array(:opaque(1))
  expect index_problem(each(items, link_to(items)), into_items) is none
  expect index_problem(items, Index { ..into_items, into: ("Other", "items") }) == :unknown_record
  expect index_problem(items, Index { ..into_items, into: ("File", "other") }) == :not_a_table
  for other in [
    Shape.bytes,
    link_to(:text),
    link_to(link_to(items)),
    :repeat(2, :opaque(1)),
    choose([(0, items)]),
  ] {
    expect index_problem(other, into_items) == :not_a_table
  }
}

test "an index's numbers fit its integer, and its clear value isn't reserved" {
  items = Shape.array(:opaque(1))
  (integer, value, reason) = each(
    (Integer.byte, i128(256), some(Reason.does_not_fit)),
    (:byte, 255, none),
    (:byte, -1, :does_not_fit),
    (:signed_byte, -128, none),
    (:signed_byte, 128, :does_not_fit),
    (:u64le, 0xffff_ffff_ffff_ffff, none),
    (:u64le, 0x1_0000_0000_0000_0000, :does_not_fit),
  )

  index = Index { ..into_items, integer }
  expect index_problem(items, Index { ..index, first: value }) == reason
  expect index_problem(items, Index { ..index, reserved: [1, value] }) == reason
  expect index_problem(items, Index { ..index, clear: value }) == reason
  expect index_problem(items, Index { ..index, reserved: [1, 2], clear: 2 }) == :clear_is_reserved
}

test "a bad index is named by its own field, and not its table's" {
  points = Index { integer: :byte, into: ("Mesh", "points") }
  to = each(Index { ..points, into: ("Mesh", "count") }, Index { ..points, clear: 256 })
  expect Layout.new([
    Record {
      name: "Mesh",
      fields: [
        ("count", :count_of("points", :byte)),
        ("points", :array(:opaque(1))),
        ("edges", :array(:record("Edge"))),
      ],
    },
    Record { name: "Edge", fields: [("from", :index(points)), ("to", :index(to))] },
  ]) fails BadLayout { place: "Edge.to", .. }
}

test "any string, array or record can be marked, and has the form that it would have had" {
  part = each(Shape.bytes, :text, :zero_terminated, :array(:opaque(1)), :repeat(2, :opaque(1)))
  size = Shape.size_of("a", :byte)
  expect of_fields([("n", size), ("a", :whole(part))]).forms
    == of_fields([("n", size), ("a", part)]).forms
  expect of_fields([("n", size), ("a", link_to(:array(link_to(:whole(:record("File"))))))]).forms
    == of_fields([("n", size), ("a", link_to(:array(link_to(:record("File")))))]).forms
}

test "a number, padding, a link or a choice can't be marked" {
  other = each(Shape.number(:byte), :padding(2), link_to(:zero_terminated), choose([(0, :bytes)]))
  expect of_fields([("tag", :number(:byte)), ("a", :whole(other))]) fails BadLayout {
    place: "File.a",
    reason: :cannot_be_whole,
  }
}

test "a marked part may be a table or a reference's target, and still needs an end" {
  items = Shape.whole(:array(:opaque(1)))
  expect index_problem(each(items, link_to(items)), into_items) is none
  expect index_problem(:whole(:bytes), into_items) == :not_a_table
  expect problem([("a", :reference(Link { integer: :byte, to: :whole(:record("File")) }))]) is none
  expect problem([("a", :reference(Link { integer: :byte, to: items }))]) == :not_a_record
  expect problem([("a", items), ("b", :opaque(1))]) == :no_end
}
