// A slow and obvious reader. It works straight from the user's records, and shares no code with the
// package, so that the package's candidates can be judged by something other than itself.

import shrink { Choice, Index, Integer, Link, Record, Shape }

pub type Kind =
  | fixed
  | padding
  | derived
  | string
  | array
  | repeat
  | record(Text)
  | link
  | reference
  | index(Index)

pub data Part {
  kind: Kind,
  path: Text,
  start: Int,
  end: Int = 0,
  children: List<Int> = [],
  target: Int? = none,
  // Only an object has one, which is the most that any link to it asks for.
  alignment: Int? = none,
  length: Length? = none,
  number: (Integer, i128)? = none,  // What a count, a size, an offset or an index is stored as.
  is_whole: Bool = false,           // Whether it's marked, or is inside a part that is.
}

// What a count or a size says, and the position in its record of the field that it's about.
pub data Length { field: Int, value: i128 }

data Lengths { count: i128? = none, size: i128? = none }
data Pointer { part: Int, link: Link, holder: Int, lengths: Lengths = Lengths {} }
data Object { part: Int, shape: Shape, may_be_shared: Bool }
data Invalid {}

type Plain { records: [Record], file: [u8], parts: List<Part> = [], pointers: List<Pointer> = [] }

// Returns the file's parts, with the root first, or none if the file is invalid.
pub fn read_plainly(records: [Record], file: [u8]) -> List<Part>? {
  unmarked = records.map(record => {
    Record { ..record, fields: record.fields.map(((name, shape)) => (name, without_marks(shape))) }
  })

  var plain = Plain { records: unmarked, file }
  plain.read_all() catch _ { return none }
  for id in 0..plain.parts.size {
    :record(name) = plain.parts[id].kind else continue
    record = records.first_where(record => record.name == name) else panic("the record exists")
    for index, (_, shape) in record.fields {
      chosen = plain.chosen(id, record.fields, shape) catch _ { panic("the record has been read") }
      plain.mark(plain.parts[id].children[index], chosen)
    }
  }

  take plain.parts
}

fn without_marks(shape: Shape) -> Shape {
  match shape {
    :whole(part) => without_marks(part)
    :array(element) => :array(without_marks(element))
    :repeat(count, element) => :repeat(count, without_marks(element))
    :link(link) => :link(Link { ..link, to: without_marks(link.to) })
    :reference(link) => :reference(Link { ..link, to: without_marks(link.to) })
    :choice(choice) => :choice(Choice {
      ..choice,
      cases: choice.cases.map(((tag, case)) => (tag, without_marks(case))),
      otherwise: choice.otherwise.map(case => without_marks(case)),
    })
    else => shape
  }
}

// Follows a field's shape down through the file, as far as the next records.
fn Plain.mark(edit self, id: Int, shape: Shape) {
  match shape {
    :whole(part) => {
      @make_whole(id)
      @mark(id, part)
    }
    :array(element) | :repeat(_, element) => {
      for child in copy @parts[id].children { @mark(child, element) }
    }
    :link(link) | :reference(link) => if @parts[id].target is some(target) {
      @mark(target, link.to)
    }
    else => {}
  }
}

fn Plain.make_whole(edit self, id: Int) {
  @parts[id].is_whole = true
  for child in copy @parts[id].children { @make_whole(child) }
}

fn insist(fact: Bool) {
  if not fact { fail Invalid {} }
}

fn Plain.read_all(edit self) {
  root_shape = Shape.record(@records[0].name)
  size = if @may_be_open(root_shape, 0) { some(@file.size) } else { none }
  root = @read(root_shape, @records[0].name, 0, @file.size, 0, Lengths { size })
  @parts[root].alignment = 1
  var objects: List<Object> = [Object { part: root, shape: root_shape, may_be_shared: true }]

  var next = 0
  while @pointers.get(next) is some(found) {
    pointer = copy found
    next += 1
    if @parts[pointer.part].kind is :link { @follow(pointer, edit objects) }
  }

  for pointer in copy @pointers {
    if @parts[pointer.part].kind is :link { continue }
    start = @destination(pointer) else continue
    :record(name) = pointer.link.to else panic("a reference is to a record")
    @parts[pointer.part].target = @parts.find_where(part => {
      part.start == start and part.kind == :record(name)
    }) else fail Invalid {}
  }

  for id in 0..@parts.size {
    :index(index) = @parts[id].kind else continue
    value = @number(index.integer, @parts[id].start)
    if value == index.clear or index.reserved.has(value) { continue }
    [found] = @tables_of(id, index).keys() else fail Invalid {}
    elements = @parts[found else fail Invalid {}].children
    insist(0 <= value - index.first < elements.size)
    @parts[id].target = elements[Int(value - index.first)]
  }
}

// Follows every way back from an index. One that ends at the root, or at a clear link to the table,
// gives none.
fn Plain.tables_of(self, start: Int, index: Index) -> Set<Int?> {
  (record, field) = index.into
  var found = Set<Int?>(), seen = Set.of([start]), pending: List<Int> = [start]
  while pending.pop() is some(id) {
    if @parts[id].kind == :record(record) {
      position =
        @fields_of(record).find_where(((name, _)) => name == field) else panic("the field exists")
      child = @parts[id].children[position]
      found.add(if @parts[child].kind is :link { @parts[child].target } else { child })
      continue
    }

    if id == 0 { found.add(none) }
    for other, part in @parts {
      leads_here = part.children.has(id) or (part.kind is :link and part.target == id)
      if leads_here and seen.add(other) { pending.push(other) }
    }
  }

  found
}

fn Plain.follow(edit self, pointer: Pointer, edit objects: List<Object>) {
  Pointer { link, lengths, .. } = pointer
  start = @destination(pointer) else return
  may_be_shared = lengths.count != 0 and lengths.size != 0
  twin = objects.first_where(object => {
    object.may_be_shared and @parts[object.part].start == start and object.shape == link.to
  })

  if may_be_shared and twin is some(object) {
    part = @parts[object.part]
    count = if part.kind is :array { part.children.size } else { part.end - part.start }
    insist((lengths.count else count) == count)
    insist((lengths.size else part.end - start) == part.end - start)
    @parts[pointer.part].target = object.part
    @parts[object.part].alignment = max(part.alignment else 1, link.alignment)
    return
  }

  id = @read(link.to, @parts[pointer.part].path, start, @file.size, start, lengths)
  for object in objects {
    other = @parts[object.part]
    insist(max(start, other.start) >= min(@parts[id].end, other.end))
  }

  objects.push(Object { part: id, shape: link.to, may_be_shared })
  @parts[pointer.part].target = id
  @parts[id].alignment = link.alignment
}

fn Plain.destination(self, pointer: Pointer) -> Int? {
  at = @parts[pointer.part].start
  offset = @number(pointer.link.integer, at)
  if offset == 0 and pointer.link.is_optional { return none }
  start = offset + match pointer.link.base {
    :file => 0
    :holder => pointer.holder
    :itself => at
  }

  insist(0 <= start <= @file.size and start % pointer.link.alignment == 0)
  Int(start)
}

fn Plain.number(self, integer: Integer, at: Int) -> i128 {
  digits = @file.slice(at, at + integer.size) else fail Invalid {}
  var value: i128 = 0
  for digit in if integer.is_big_endian { digits.list() } else { digits.reversed() } {
    value = value * 256 + digit
  }

  span = i128(1) << (8 * integer.size)
  if integer.is_signed and value >= span / 2 { value - span } else { value }
}

fn Plain.fields_of(self, name: Str) -> List<(Text, Shape)> {
  (@records.first_where(record => record.name == name) else panic("the record exists")).fields
}

fn measures(length: Shape, field: Str) -> Bool {
  length is :count_of(of, _) | :size_of(of, _) | :size_plus(of, _, _) and of == field
}

fn Plain.may_be_open(self, shape: Shape, depth: Int) -> Bool {
  match shape {
    :bytes | :text | :array(_) => true
    :choice(choice) => {
      choice.cases.any(((_, case)) => @may_be_open(case, depth))
        or (choice.otherwise is some(case) and @may_be_open(case, depth))
    }
    :record(name) if depth < @records.size => {
      fields = @fields_of(name)
      (last_name, last_shape) = fields.last() else return false
      not fields.any(((_, other)) => measures(other, last_name))
        and @may_be_open(last_shape, depth + 1)
    }
    else => false
  }
}

// Returns the new part's position. `holder` is the offset that a link counts from, if it asks to.
fn Plain.read(
  edit self,
  shape: Shape,
  take path: Text,
  start: Int,
  outer_limit: Int,
  holder: Int,
  lengths: Lengths,
) -> Int fails Invalid {
  insist(
    0 <= (lengths.size else 0) <= outer_limit - start and 0 <= (lengths.count else 0) <= @file.size
  )
  limit = if lengths.size is some(size) { start + Int(size) } else { outer_limit }
  id = @parts.size
  @parts.push(Part { kind: kind_of(shape), path, start })

  end = match shape {
    :number(integer) | :count_of(_, integer) | :size_of(_, integer) | :size_plus(_, integer, _) => {
      start + integer.size
    }
    :file_size(integer) => {
      insist(@number(integer, start) == @file.size)
      start + integer.size
    }
    :index(index) => start + index.integer.size
    :opaque(size) => start + size
    :magic(expected) => {
      insist(@file[start..].starts_with(expected))
      start + expected.size
    }
    :padding(alignment) => start.round_up(alignment)
    :bytes | :text => if lengths.count is some(count) { start + Int(count) } else { limit }
    :zero_terminated => start + 1 + (@file[start..].find(0) else fail Invalid {})
    :link(link) | :reference(link) => {
      @pointers.push(Pointer { part: id, link, holder })
      start + link.integer.size
    }
    :array(element) => @read_elements(id, element, lengths.count, limit, holder)
    :repeat(count, element) => @read_elements(id, element, count, limit, holder)
    :record(name) => @read_fields(id, @fields_of(name), limit)
    :choice(_) => panic("a choice is made by its record")
    :whole(_) => panic("a file is read without its marks")
  }

  insist(if lengths.size is none { end <= limit } else { end == limit })
  if shape is :text { insist(@file[start..end].utf8() is not none) }
  if integer_of(shape) is some(integer) { @parts[id].number = (integer, @number(integer, start)) }
  @parts[id].end = end
  id
}

fn integer_of(shape: Shape) -> Integer? {
  match shape {
    :count_of(_, integer) | :size_of(_, integer) | :size_plus(_, integer, _) => integer
    :file_size(integer) => integer
    :link(link) | :reference(link) => link.integer
    :index(index) => index.integer
    else => none
  }
}

fn kind_of(shape: Shape) -> Kind {
  match shape {
    :number(_) | :opaque(_) | :magic(_) => :fixed
    :padding(_) => :padding
    :bytes | :text | :zero_terminated => :string
    :array(_) => :array
    :repeat(_, _) => :repeat
    :record(name) => :record(name)
    :link(_) => :link
    :reference(_) => :reference
    :index(index) => :index(index)
    else => :derived
  }
}

fn Plain.read_elements(
  edit self,
  id: Int,
  element: Shape,
  count: i128?,
  limit: Int,
  holder: Int,
) -> Int fails Invalid {
  var at = @parts[id].start
  while if count is none { at < limit } else { @parts[id].children.size != count } {
    child =
      @read(element, "{@parts[id].path}[{@parts[id].children.size}]", at, limit, holder, Lengths {})
    @parts[id].children.push(child)
    at = @parts[child].end
  }

  at
}

fn Plain.read_fields(edit self, id: Int, fields: [(Text, Shape)], limit: Int) -> Int fails Invalid {
  start = @parts[id].start
  var at = start
  for (name, declared) in fields {
    shape = @chosen(id, fields, declared)
    lengths = if shape is :link(_) { Lengths {} } else { @lengths_of(id, fields, name) }
    child = @read(shape, "{@parts[id].path}.{name}", at, limit, start, lengths)
    @parts[id].children.push(child)
    if fields.find_where(((other, _)) => measures(shape, other)) is some(field) {
      @parts[child].length = Length { field, value: @length_at(shape, at) }
    }

    at = @parts[child].end
  }

  // A link's lengths may come after it, and belong to its target.
  for index, child in copy @parts[id].children {
    position = @pointers.find_where(pointer => pointer.part == child) else continue
    @pointers[position].lengths = @lengths_of(id, fields, fields[index].0)
  }

  at
}

fn Plain.chosen(self, id: Int, fields: [(Text, Shape)], shape: Shape) -> Shape {
  :choice(choice) = shape else return shape
  for index, (name, tag_shape) in fields {
    if name == choice.tag and tag_shape is :number(integer) {
      tag = @number(integer, @parts[@parts[id].children[index]].start)
      for (value, case) in choice.cases {
        if value == tag { return case }
      }
    }
  }

  choice.otherwise else fail Invalid {}
}

fn Plain.lengths_of(self, id: Int, fields: [(Text, Shape)], name: Str) -> Lengths {
  var lengths = Lengths {}
  for index, (_, shape) in fields {
    if not measures(shape, name) { continue }
    value = @length_at(shape, @parts[@parts[id].children[index]].start)
    if shape is :count_of(_, _) { lengths.count = value } else { lengths.size = value }
  }

  lengths
}

fn Plain.length_at(self, shape: Shape, at: Int) -> i128 {
  match shape {
    :count_of(_, integer) | :size_of(_, integer) => @number(integer, at)
    :size_plus(_, integer, extra) => @number(integer, at) - extra
    else => panic("a length is a count or a size")
  }
}
