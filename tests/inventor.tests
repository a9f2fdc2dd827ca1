// Makes up small layouts, and files that are valid under them.

import random { Rng }
import shrink { Alignment, Base, Choice, Integer, Layout, Link, Record, Shape }
import ./plain { read_plainly }

const names: List<Text> = ["A", "B", "C"]

// A `small` layout is one that random bytes have a chance of being valid under. A `wide` one has
// every kind of integer, and large alignments.
pub type Scale = small | wide

data Scope { record_count: Int, scale: Scale }

// Most made-up layouts are refused, so this goes on until one isn't.
pub fn invent_records(edit rng: Rng, scale: Scale = :small) -> List<Record> {
  loop {
    scope = Scope { record_count: rng.between(1, 3), scale }
    records = names[..scope.record_count].map(name => {
      var fields = List<(Text, Shape)>()
      for index in 0..rng.between(1, 4) { add_field(edit rng, edit fields, "f{index}", scope) }

      Record { name, fields }
    })

    _ = Layout.new(records) catch _ { continue }
    return records
  }
}

// A table of links to a record that may be empty. Empty objects are the only ones that a change can
// split or merge, and made-up layouts seldom have several links to them.
pub fn invent_table(edit rng: Rng) -> List<Record> {
  loop {
    scope = Scope { record_count: 3, scale: :small }
    var entry: List<(Text, Shape)> = [("to", :link(invent_link(edit rng, scope, :record("C"))))]
    if rng.chance(0.5) { entry.push(("size", :size_of("to", :byte))) }

    var fields = List<(Text, Shape)>()
    if rng.chance(0.3) { fields.push(("pad", :padding(2))) }
    if rng.chance(0.7) { fields.push(("rest", invent_shape(edit rng, scope))) }

    records: List<Record> = [
      Record { name: "A", fields: [("entries", :repeat(3, :record("B")))] },
      Record { name: "B", fields: entry },
      Record { name: "C", fields },
    ]

    _ = Layout.new(records) catch _ { continue }
    return records
  }
}

fn add_field(edit rng: Rng, edit fields: List<(Text, Shape)>, name: Str, scope: Scope) {
  var shape = invent_shape(edit rng, scope)
  if rng.chance(0.2) {
    fields.push(("{name}_tag", :number(byte_or_wider(edit rng, scope))))
    cases: List<(Int, Shape)> = [(0, invent_shape(edit rng, scope))]
    shape = :choice(Choice {
      tag: "{name}_tag",
      cases,
      otherwise: if rng.chance(0.9) { shape } else { none },
    })
  }

  var lengths = List<(Text, Shape)>()
  content = if shape is :link(link) { link.to } else { shape }
  if content is :bytes | :text | :array(_) and rng.chance(0.7) {
    lengths.push(("{name}_count", :count_of(name, invent_integer(edit rng, scope))))
  }

  if rng.chance(if lengths.is_empty() { 0.2 } else { 0.05 }) {
    integer = byte_or_wider(edit rng, scope)
    extra = if scope.scale is :wide { rng.below(120) } else { 1 }
    size: Shape = if rng.chance(0.7) {
      :size_of(name, integer)
    } else {
      :size_plus(name, integer, extra)
    }

    lengths.push(("{name}_size", size))
  }

  field: List<(Text, Shape)> = [(name, shape)]
  fields.append(
    if shape is :link(_) and rng.chance(0.5) { field + lengths } else { lengths + field }
  )
}

fn byte_or_wider(edit rng: Rng, scope: Scope) -> Integer {
  if scope.scale is :wide { invent_integer(edit rng, scope) } else { :byte }
}

fn widened(edit rng: Rng, scope: Scope, alignment: Alignment) -> Alignment {
  if scope.scale is :wide and rng.chance(0.5) { 1 << rng.below(9) } else { alignment }
}

fn invent_integer(edit rng: Rng, scope: Scope) -> Integer {
  if scope.scale is :wide and rng.chance(0.7) { return Integer.all[rng.below(Integer.all.size)] }
  match rng.below(12) {
    0 => :u16le
    1 => :i16be
    2..=4 => :signed_byte
    else => :byte
  }
}

fn invent_shape(edit rng: Rng, scope: Scope) -> Shape {
  record = Shape.record(names[rng.below(scope.record_count)])
  match rng.below(24) {
    0 | 1 => :opaque(rng.below(3))
    2 => if rng.chance(0.5) { :magic([1]) } else { :file_size(byte_or_wider(edit rng, scope)) }
    3 | 4 => {
      alignment = if rng.chance(0.5) { 2 } else { 4 }
      :padding(widened(edit rng, scope, alignment))
    }
    5 | 6 => :bytes
    7 => :text
    8 => :zero_terminated
    9..=12 => :array(if rng.chance(0.5) { record } else { invent_shape(edit rng, scope) })
    13 => :repeat(rng.below(3), invent_shape(edit rng, scope))
    14 | 15 => record
    16..=18 => :link(invent_link(edit rng, scope, record))
    19..=21 => :link(invent_link(edit rng, scope, invent_shape(edit rng, scope)))
    else => :reference(invent_link(edit rng, scope, record))
  }
}

fn invent_link(edit rng: Rng, scope: Scope, take to: Shape) -> Link {
  link = Link {
    integer: invent_integer(edit rng, scope),
    to,
    is_optional: rng.chance(0.7),
    base: Base.all[rng.below(3)],
    alignment: match rng.below(6) {
      0 => 4
      1 => 2
      else => 1
    },
  }

  Link { ..link, alignment: widened(edit rng, scope, link.alignment) }
}

// Changes a byte or two to what might be a count or an offset, near `at` if that's given.
pub fn mutate(edit rng: Rng, edit file: List<u8>, at: Int?) {
  for _ in 0..rng.between(1, 2) {
    place = if at is some(near) and rng.chance(0.7) {
      near + rng.below(2)
    } else {
      rng.below(file.size)
    }

    file[place % file.size] = match rng.below(8) {
      0 => 0
      1..=3 => u8(rng.below(5))
      4 => u8.wrap(-rng.below(file.size))
      else => u8(rng.between(0, file.size))
    }
  }
}

// Made-up layouts seldom have all of these at once: nesting, sharing, cycles and references.
pub fn tangle() -> List<Record> {
  node = Link { integer: :byte, to: :record("Node"), is_optional: true }
  required = Link { ..node, is_optional: false }
  cases: List<(Int, Shape)> = [
    (0, :opaque(0)),
    (1, :link(required)),
    (2, :reference(required)),
    (3, :reference(node)),
    (4, :link(Link { integer: :byte, to: :zero_terminated, alignment: 2 })),
  ]

  [
    Record {
      name: "Node",
      fields: [
        ("tag", :number(:byte)),
        ("value", :choice(Choice { tag: "tag", cases, otherwise: :link(node) })),
        ("count", :count_of("children", :byte)),
        ("children", :array(:record("Node"))),
      ],
    },
  ]
}

// Writes some trees of nodes, and then points each link at one of them and each reference at a
// node.
pub fn invent_tangle(edit rng: Rng) -> List<u8> {
  var file = List<u8>(), trees = List<u8>(), nodes = List<u8>()
  for _ in 0..rng.between(1, 5) {
    trees.push(u8(file.size))
    add_node(edit rng, edit file, edit nodes, 0)
  }

  file.grow_to(file.size.round_up(2), 0)
  name = u8(file.size)
  file.extend("ab\0")

  // A tree that no link leads to is a gap, so references are only set once that's known.
  for node in nodes {
    if file[node] is 1 | 5 { file[node + 1] = trees[rng.below(trees.size)] }
    if file[node] is 4 { file[node + 1] = name }
  }

  parts = read_plainly(tangle(), file) else panic("a tangle is valid")
  reached = parts.filter(part => part.kind is :record(_))
  for node in nodes {
    if file[node] is 2 | 3 { file[node + 1] = u8(reached[rng.below(reached.size)].start) }
  }

  file
}

fn add_node(edit rng: Rng, edit file: List<u8>, edit nodes: List<u8>, depth: Int) {
  nodes.push(u8(file.size))
  tag = u8(rng.below(6))
  count = rng.below(4 - depth - Int(depth > 0))
  file.push(tag)
  if tag != 0 { file.push(0) }
  file.push(u8(count))
  for _ in 0..count { add_node(edit rng, edit file, edit nodes, depth + 1) }
}
