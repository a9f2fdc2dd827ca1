// Makes up layouts, and the files of one whose parts are tangled.

import random { Rng }
import shrink { Alignment, Base, Choice, Index, Integer, Layout, Link, Record, Shape }
import ./plain { read_plainly }

const names: List<Text> = ["A", "B", "C"]

// A `small` layout is one that random bytes have a chance of being valid under. A `wide` one has
// every kind of integer, and large alignments.
pub type Scale = small | wide

data Scope { record_count: Int, scale: Scale, has_indexes: Bool = false }

// Most made-up layouts are refused, so this goes on until one isn't.
pub fn invent_records(
  edit rng: Rng,
  scale: Scale = :small,
  has_indexes: Bool = false,
) -> List<Record> {
  loop {
    scope = Scope { record_count: rng.between(1, 3), scale, has_indexes }
    records = names[..scope.record_count].map(name => {
      var fields = List<(Text, Shape)>()
      if has_indexes and name == names[scope.record_count - 1] {
        fields.push(("pick", invent_index(edit rng, scope)))
      }

      for index in 0..rng.between(1, 4) { add_field(edit rng, edit fields, "f{index}", scope) }

      Record { name, fields }
    })

    _ = Layout.new(records) catch _ { continue }
    return records
  }
}

// A table of links to a record that may be empty. Empty objects are the only ones that a change can
// split or merge, and made-up layouts seldom have several links to them.
pub fn invent_table(edit rng: Rng) -> List<Record> {
  loop {
    scope = Scope { record_count: 3, scale: :small }
    var entry: List<(Text, Shape)> = [("to", :link(invent_link(edit rng, scope, :record("C"))))]
    if rng.chance(0.5) { entry.push(("size", :size_of("to", :byte))) }

    var fields = List<(Text, Shape)>()
    if rng.chance(0.3) { fields.push(("pad", :padding(2))) }
    if rng.chance(0.7) { fields.push(("rest", invent_shape(edit rng, scope))) }

    records: List<Record> = [
      Record { name: "A", fields: [("entries", :repeat(3, :record("B")))] },
      Record { name: "B", fields: entry },
      Record { name: "C", fields },
    ]

    _ = Layout.new(records) catch _ { continue }
    return records
  }
}

fn add_field(edit rng: Rng, edit fields: List<(Text, Shape)>, name: Str, scope: Scope) {
  var shape = invent_shape(edit rng, scope)
  if rng.chance(0.2) {
    fields.push(("{name}_tag", :number(byte_or_wider(edit rng, scope))))
    cases: List<(Int, Shape)> = [(0, invent_shape(edit rng, scope))]
    shape = :choice(Choice {
      tag: "{name}_tag",
      cases,
      otherwise: if rng.chance(0.9) { shape } else { none },
    })
  }

  var lengths = List<(Text, Shape)>()
  content = if shape is :link(link) { link.to } else { shape }
  if content is :bytes | :text | :array(_) and rng.chance(0.7) {
    lengths.push(("{name}_count", :count_of(name, invent_integer(edit rng, scope))))
  }

  if rng.chance(if lengths.is_empty() { 0.2 } else { 0.05 }) {
    integer = byte_or_wider(edit rng, scope)
    extra = if scope.scale is :wide { rng.below(120) } else { 1 }
    size: Shape = if rng.chance(0.7) {
      :size_of(name, integer)
    } else {
      :size_plus(name, integer, extra)
    }

    lengths.push(("{name}_size", size))
  }

  field: List<(Text, Shape)> = [(name, shape)]
  fields.append(
    if shape is :link(_) and rng.chance(0.5) { field + lengths } else { lengths + field }
  )
}

fn byte_or_wider(edit rng: Rng, scope: Scope) -> Integer {
  if scope.scale is :wide { invent_integer(edit rng, scope) } else { :byte }
}

fn widened(edit rng: Rng, scope: Scope, alignment: Alignment) -> Alignment {
  if scope.scale is :wide and rng.chance(0.5) { 1 << rng.below(9) } else { alignment }
}

fn invent_integer(edit rng: Rng, scope: Scope) -> Integer {
  if scope.scale is :wide and rng.chance(0.7) { return Integer.all[rng.below(Integer.all.size)] }
  match rng.below(12) {
    0 => :u16le
    1 => :i16be
    2..=4 => :signed_byte
    else => :byte
  }
}

fn invent_shape(edit rng: Rng, scope: Scope) -> Shape {
  if scope.has_indexes and rng.chance(0.1) { return invent_index(edit rng, scope) }
  record = Shape.record(names[rng.below(scope.record_count)])
  match rng.below(24) {
    0 | 1 => :opaque(rng.below(3))
    2 => if rng.chance(0.5) { :magic([1]) } else { :file_size(byte_or_wider(edit rng, scope)) }
    3 | 4 => {
      alignment = if rng.chance(0.5) { 2 } else { 4 }
      :padding(widened(edit rng, scope, alignment))
    }
    5 | 6 => :bytes
    7 => :text
    8 => :zero_terminated
    9..=12 => :array(if rng.chance(0.5) { record } else { invent_shape(edit rng, scope) })
    13 => :repeat(rng.below(3), invent_shape(edit rng, scope))
    14 | 15 => record
    16..=18 => :link(invent_link(edit rng, scope, record))
    19..=21 => :link(invent_link(edit rng, scope, invent_shape(edit rng, scope)))
    else => :reference(invent_link(edit rng, scope, record))
  }
}

fn invent_index(edit rng: Rng, scope: Scope) -> Shape {
  integer = invent_integer(edit rng, scope)
  into = (names[rng.below(scope.record_count)], "f{rng.below(2)}")
  :index(with_numbers(edit rng, Index { integer, into }))
}

// Reserved and clear values are often among the positions.
fn with_numbers(edit rng: Rng, take index: Index) -> Index {
  lowest = -Int(index.integer.is_signed)
  values = rng.sample([lowest, lowest + 1, lowest + 2, 100, 101], 2)
  Index {
    ..index,
    first: lowest + rng.below(2),
    reserved: if rng.chance(0.8) { [values[0]] } else { [] },
    clear: if rng.chance(0.5) { values[1] } else { none },
  }
}

// Scopes and nodes that hold each other in many ways, so that tables are shared, hidden by nearer
// ones, and left behind by promotions.
pub fn invent_scopes(edit rng: Rng) -> List<Record> {
  nodes = Shape.array(:record("Node"))
  to_node = Link { integer: :u16le, to: :record("Node"), is_optional: rng.chance(0.7) }
  item = Shape.index(with_numbers(edit rng, Index { integer: :byte, into: ("Scope", "items") }))
  var fields: List<(Text, Shape)> = [("pick", item)]
  for position, shape in rng.sample(
    [
      Shape.record("Scope"),
      :link(Link { ..to_node, to: :record("Scope") }),
      :link(to_node),
      :reference(to_node),
      :link(Link { ..to_node, to: item }),
      :index(with_numbers(edit rng, Index { integer: :byte, into: ("Scope", "items") })),
    ],
    3,
  ) {
    fields.push(("tag{position}", :number(:byte)))
    fields.push(
      (
        "f{position}",
        :choice(Choice { tag: "tag{position}", cases: [(0, :opaque(0)), (1, shape)] }),
      )
    )
  }

  var scope: List<(Text, Shape)> = [
    ("count", :count_of("items", :byte)),
    ("items", if rng.chance(0.3) { nodes } else { :link(Link { ..to_node, to: nodes }) }),
  ]

  if rng.chance(0.7) {
    scope.push(("node", if rng.chance(0.5) { to_node.to } else { :link(to_node) }))
  }

  [Record { name: "Scope", fields: scope }, Record { name: "Node", fields }]
}

fn invent_link(edit rng: Rng, scope: Scope, take to: Shape) -> Link {
  link = Link {
    integer: invent_integer(edit rng, scope),
    to,
    is_optional: rng.chance(0.7),
    base: Base.all[rng.below(3)],
    alignment: match rng.below(6) {
      0 => 4
      1 => 2
      else => 1
    },
  }

  Link { ..link, alignment: widened(edit rng, scope, link.alignment) }
}

// Changes a byte or two to what might be a count or an offset, near `at` if that's given.
pub fn mutate(edit rng: Rng, edit file: List<u8>, at: Int?) {
  for _ in 0..rng.between(1, 2) {
    place = if at is some(near) and rng.chance(0.7) {
      near + rng.below(2)
    } else {
      rng.below(file.size)
    }

    file[place % file.size] = match rng.below(8) {
      0 => 0
      1..=3 => u8(rng.below(5))
      4 => u8.wrap(-rng.below(file.size))
      else => u8(rng.between(0, file.size))
    }
  }
}

// Made-up layouts seldom have all of these at once: nesting, sharing, cycles and references.
pub fn tangle() -> List<Record> {
  node = Link { integer: :byte, to: :record("Node"), is_optional: true }
  required = Link { ..node, is_optional: false }
  cases: List<(Int, Shape)> = [
    (0, :opaque(0)),
    (1, :link(required)),
    (2, :reference(required)),
    (3, :reference(node)),
    (4, :link(Link { integer: :byte, to: :zero_terminated, alignment: 2 })),
  ]

  [
    Record {
      name: "Node",
      fields: [
        ("tag", :number(:byte)),
        ("value", :choice(Choice { tag: "tag", cases, otherwise: :link(node) })),
        ("count", :count_of("children", :byte)),
        ("children", :array(:record("Node"))),
      ],
    },
  ]
}

// Writes some trees of nodes, and then points each link at one of them and each reference at a
// node.
pub fn invent_tangle(edit rng: Rng) -> List<u8> {
  var file = List<u8>(), trees = List<u8>(), nodes = List<u8>()
  for _ in 0..rng.between(1, 5) {
    trees.push(u8(file.size))
    add_node(edit rng, edit file, edit nodes, 0)
  }

  file.grow_to(file.size.round_up(2), 0)
  name = u8(file.size)
  file.extend("ab\0")

  // A tree that no link leads to is a gap, so references are only set once that's known.
  for node in nodes {
    if file[node] is 1 | 5 { file[node + 1] = trees[rng.below(trees.size)] }
    if file[node] is 4 { file[node + 1] = name }
  }

  parts = read_plainly(tangle(), file) else panic("a tangle is valid")
  reached = parts.filter(part => part.kind is :record(_))
  for node in nodes {
    if file[node] is 2 | 3 { file[node + 1] = u8(reached[rng.below(reached.size)].start) }
  }

  file
}

fn add_node(edit rng: Rng, edit file: List<u8>, edit nodes: List<u8>, depth: Int) {
  nodes.push(u8(file.size))
  tag = u8(rng.below(6))
  count = rng.below(4 - depth - Int(depth > 0))
  file.push(tag)
  if tag != 0 { file.push(0) }
  file.push(u8(count))
  for _ in 0..count { add_node(edit rng, edit file, edit nodes, depth + 1) }
}

// Marks some of the strings, arrays and records in each record's fields as whole.
pub fn with_marks(edit rng: Rng, records: [Record]) -> List<Record> {
  chance = [0.15, 0.3, 0.6][rng.below(3)]
  records.map(record => {
    fields = record.fields.map(((name, shape)) => (name, marked(edit rng, shape, chance)))
    Record { ..record, fields }
  })
}

fn marked(edit rng: Rng, shape: Shape, chance: F64) -> Shape {
  part: Shape = match shape {
    :bytes | :text | :zero_terminated | :record(_) => shape
    :array(element) => :array(marked(edit rng, element, chance))
    :repeat(count, element) => :repeat(count, marked(edit rng, element, chance))
    :link(link) => return :link(Link { ..link, to: marked(edit rng, link.to, chance) })
    :reference(link) => return :reference(Link { ..link, to: marked(edit rng, link.to, chance) })
    :choice(choice) => return :choice(Choice {
      ..choice,
      cases: choice.cases.map(((tag, case)) => (tag, marked(edit rng, case, chance))),
      otherwise: choice.otherwise.map(case => marked(edit rng, case, chance)),
    })
    else => return shape
  }

  if rng.chance(chance) { :whole(part) } else { part }
}
