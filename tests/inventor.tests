// Makes up small layouts, and files that are valid under them.

import random { Rng }
import shrink { Base, Choice, Integer, Layout, Link, Record, Shape }

const names: List<Text> = ["A", "B", "C"]

// Most made-up layouts are refused, so this goes on until one isn't.
pub fn invent_records(edit rng: Rng) -> List<Record> {
  loop {
    record_count = rng.between(1, 3)
    records = names[..record_count].map(name => {
      var fields = List<(Text, Shape)>()
      for index in 0..rng.between(1, 4) {
        add_field(edit rng, edit fields, "f{index}", record_count)
      }

      Record { name, fields }
    })

    _ = Layout.new(records) catch _ { continue }
    return records
  }
}

fn add_field(edit rng: Rng, edit fields: List<(Text, Shape)>, name: Str, record_count: Int) {
  var shape = invent_shape(edit rng, record_count)
  if rng.chance(0.2) {
    fields.push(("{name}_tag", :number(:byte)))
    cases: List<(Int, Shape)> = [(0, invent_shape(edit rng, record_count))]
    shape = :choice(Choice {
      tag: "{name}_tag",
      cases,
      otherwise: if rng.chance(0.9) { shape } else { none },
    })
  }

  var lengths = List<(Text, Shape)>()
  content = if shape is :link(link) { link.to } else { shape }
  if content is :bytes | :text | :array(_) and rng.chance(0.7) {
    lengths.push(("{name}_count", :count_of(name, invent_integer(edit rng))))
  }

  if rng.chance(if lengths.is_empty() { 0.2 } else { 0.05 }) {
    size: Shape = if rng.chance(0.7) { :size_of(name, :byte) } else { :size_plus(name, :byte, 1) }
    lengths.push(("{name}_size", size))
  }

  field: List<(Text, Shape)> = [(name, shape)]
  fields.append(
    if shape is :link(_) and rng.chance(0.5) { field + lengths } else { lengths + field }
  )
}

fn invent_integer(edit rng: Rng) -> Integer {
  match rng.below(12) {
    0 => :u16le
    1 => :i16be
    2..=4 => :signed_byte
    else => :byte
  }
}

fn invent_shape(edit rng: Rng, record_count: Int) -> Shape {
  record = Shape.record(names[rng.below(record_count)])
  match rng.below(24) {
    0 | 1 => :opaque(rng.below(3))
    2 => if rng.chance(0.5) { :magic([1]) } else { :file_size(:byte) }
    3 | 4 => :padding(if rng.chance(0.5) { 2 } else { 4 })
    5 | 6 => :bytes
    7 => :text
    8 => :zero_terminated
    9..=12 => :array(if rng.chance(0.5) { record } else { invent_shape(edit rng, record_count) })
    13 => :repeat(rng.below(3), invent_shape(edit rng, record_count))
    14 | 15 => record
    16..=18 => :link(invent_link(edit rng, record))
    19..=21 => :link(invent_link(edit rng, invent_shape(edit rng, record_count)))
    else => :reference(invent_link(edit rng, record))
  }
}

fn invent_link(edit rng: Rng, take to: Shape) -> Link {
  Link {
    integer: invent_integer(edit rng),
    to,
    is_optional: rng.chance(0.7),
    base: Base.all[rng.below(3)],
    alignment: match rng.below(6) {
      0 => 4
      1 => 2
      else => 1
    },
  }
}

// Changes a byte or two to what might be a count or an offset, near `at` if that's given.
pub fn mutate(edit rng: Rng, edit file: List<u8>, at: Int?) {
  for _ in 0..rng.between(1, 2) {
    place = if at is some(near) and rng.chance(0.7) {
      near + rng.below(2)
    } else {
      rng.below(file.size)
    }

    file[place % file.size] = match rng.below(8) {
      0 => 0
      1..=3 => u8(rng.below(5))
      4 => u8.wrap(-rng.below(file.size))
      else => u8(rng.between(0, file.size))
    }
  }
}
