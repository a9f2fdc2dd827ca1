// Writes a made-up file straight from a user's records, as an assembler would. Part of it is then
// stretched until some count, size or offset is at the edge of what its integer can hold.

import random { Rng }
import shrink { Integer, Link, Record, Shape }

// A place in the file, whose offset is only known once the pieces are laid out.
type Label = Int

const file_start: Label = 0
const file_end: Label = 1

// The distance from one label to another, plus a constant.
data Number { integer: Integer, from: Label = file_start, to: Label = file_start, plus: Int = 0 }

type Piece =
  | label(Label)
  | bytes(List<u8>)
  | elastic(size: Int)  // A run of letters, which may be any length.
  | padding(alignment: Int, byte: u8)
  | number(Int)  // A position in the list of numbers.

// Where a part is. Only an array has a number of elements.
data Written { shape: Shape, start: Label, end: Label, elements: Int? = none }

// A link or a reference that has no target yet, and the numbers that will measure that target.
data Pointer { number: Int, link: Link, base: Label, lengths: List<(Int, Shape)> = [] }

// Reading the objects in this order gives the file.
data Object { top: Written, alignment: Int, pieces: List<Piece> }

type Composer {
  records: [Record],
  rng: Rng,
  pieces: List<Piece> = [],  // These belong to the object that's being written.
  objects: List<Object> = [],
  numbers: List<Number> = [],
  links: List<Pointer> = [],
  references: List<Pointer> = [],
  parts: List<Written> = [],
  label_count: Int = 2,
}

// The file is getting too large, or has no record for a reference to point to.
data GaveUp {}

// The file is usually valid, but nothing here makes sure of that.
pub fn compose_file(edit rng: Rng, records: [Record], is_stretched: Bool) -> List<u8>? {
  var composer = Composer { records, rng: random.new(rng.below(1 << 60)) }
  composer.write_objects() catch _ { return none }
  composer.arrange()
  if not composer.numbers_fit() { return none }
  if is_stretched {
    composer.stretch(if rng.chance(0.3) { 70_000 } else { 300 })
  }

  composer.assemble()
}

fn Composer.write_objects(edit self) {
  _ = @write_object(:record(@records[0].name))
  while @links.pop() is some(pointer) {
    if pointer.link.is_optional and @rng.chance(if @is_crowded() { 0.9 } else { 0.2 }) {
      for (number, _) in pointer.lengths { @numbers[number].plus = @rng.below(3) }
      continue
    }

    twins = positions_where(@objects, object => object.top.shape == pointer.link.to)
    is_shared = not twins.is_empty() and @rng.chance(if @is_crowded() { 1.0 } else { 0.4 })
    id = if is_shared { twins[@rng.below(twins.size)] } else { @write_object(pointer.link.to) }
    @objects[id].alignment = max(@objects[id].alignment, pointer.link.alignment)
    @aim(pointer, @objects[id].top)
  }

  for pointer in @references.take() {
    if pointer.link.is_optional and @rng.chance(0.3) { continue }
    targets = @parts.filter(part => part.shape == pointer.link.to)
    @aim(pointer, @rng.choice(targets) else fail GaveUp {})
  }
}

fn positions_where<T>(items: [T], matches: fn(T) -> Bool) -> List<Int> {
  List.filled_by(items.size, position => position).filter(position => matches(items[position]))
}

fn Composer.is_crowded(self) -> Bool { @parts.size > 30 }

fn Composer.write_object(edit self, shape: Shape) -> Int {
  top = @write(shape, none)
  @objects.push(Object { top, alignment: 1, pieces: @pieces.take() })
  @objects.size - 1
}

fn Composer.aim(edit self, pointer: Pointer, target: Written) {
  @numbers[pointer.number].from = pointer.base
  @numbers[pointer.number].to = target.start
  for (number, length) in pointer.lengths { @measure(number, length, target) }
}

fn Composer.measure(edit self, id: Int, length: Shape, part: Written) {
  edit number = @numbers[id]
  if length is :count_of(_, _) and part.elements is some(count) {
    number.plus = count
  } else {
    (number.from, number.to) = (part.start, part.end)
    if length is :size_plus(_, _, extra) { number.plus = extra }
  }
}

fn Composer.add_label(edit self) -> Label {
  @pieces.push(:label(@label_count))
  @label_count += 1
  @label_count - 1
}

fn Composer.add_number(edit self, number: Number) -> Int {
  @pieces.push(:number(@numbers.size))
  @numbers.push(number)
  @numbers.size - 1
}

// `holder` is none for an object, which is its own.
fn Composer.write(edit self, shape: Shape, holder: Label?) -> Written fails GaveUp {
  if @label_count > 300 { fail GaveUp {} }
  start = @add_label()
  var elements: Int? = none
  match shape {
    :number(integer) => _ = @add_number(Number { integer, plus: @rng.below(2) })
    :count_of(_, integer) | :size_of(_, integer) | :size_plus(_, integer, _) => {
      _ = @add_number(Number { integer })
    }
    :file_size(integer) => _ = @add_number(Number { integer, to: file_end })
    :index(index) => {
      // This is the value that's likeliest to be valid.
      plus = Int(index.clear else index.reserved.first() else index.first)
      _ = @add_number(Number { integer: index.integer, plus })
    }
    :opaque(size) => @pieces.push(:bytes(@rng.bytes(size)))
    :magic(expected) => @pieces.push(:bytes(expected))
    :padding(alignment) => @pieces.push(:padding(alignment, if @rng.chance(0.5) { '_' } else { 0 }))
    :bytes | :text | :zero_terminated => {
      if @rng.chance(0.3) { @pieces.push(:bytes("é€".bytes)) }
      @pieces.push(:elastic(@rng.below(3)))
      if shape is :zero_terminated { @pieces.push(:bytes([0])) }
    }
    :array(element) | :repeat(_, element) => {
      count = if shape is :repeat(fixed, _) {
        fixed
      } else {
        @rng.below(4) * Int(not @is_crowded())
      }

      for _ in 0..count { _ = @write(element, holder else start) }
      elements = count
    }
    :record(name) => @write_fields(name, start)
    :link(link) | :reference(link) => {
      base = match link.base {
        :file => file_start
        :holder => holder else start
        :itself => start
      }

      pointer = Pointer { number: @add_number(Number { integer: link.integer }), link, base }
      if shape is :link(_) { @links.push(pointer) } else { @references.push(pointer) }
    }
    :choice(_) => panic("a choice is made by its record")
    :whole(_) => panic("a file is composed before its layout is marked")
  }

  part = Written { shape, start, end: @add_label(), elements }
  @parts.push(part)
  part
}

fn Composer.write_fields(edit self, name: Str, start: Label) fails GaveUp {
  record = @records.first_where(record => record.name == name) else panic("the record exists")

  // Each field's part, and its number if it is one.
  var fields = Map<Text, (Written, Int)>()
  for (field, declared) in record.fields {
    var shape = copy declared
    if declared is :choice(choice) {
      tag = @numbers[fields[choice.tag].1].plus
      shape = Map.of_pairs(choice.cases).get(tag) else choice.otherwise else fail GaveUp {}
    }

    number = @numbers.size
    fields[field] = (@write(shape, start), number)
  }

  for _, (length, number) in fields {
    :count_of(of, _) | :size_of(of, _) | :size_plus(of, _, _) = length.shape else continue
    (part, link) = fields[of]
    if part.shape is not :link(_) {
      @measure(number, length.shape, part)
    } else if edit @links.first_where(pointer => pointer.number == link) is some(pointer) {
      pointer.lengths.push((number, length.shape))
    }
  }
}

// Puts the objects in a row, often out of order, and with unused bytes before some.
fn Composer.arrange(edit self) {
  if @rng.chance(0.5) { @rng.shuffle(edit @objects[1..]) }
  for index, object in @objects {
    if index > 0 and @rng.chance(0.4) {
      @pieces.push(:bytes(List.filled_by(@rng.below(3), _ => u8(@rng.below(2)))))
      @pieces.push(:elastic(0))
    }

    @pieces.push(:padding(object.alignment, 0))
    @pieces.extend(object.pieces)
  }

  @pieces.push(:label(file_end))
}

// Makes one run as long as the numbers allow, or nearly, so that a change may push one over.
fn Composer.stretch(edit self, longest: Int) {
  runs = positions_where(@pieces, piece => piece is :elastic(_))
  run = @rng.choice(runs) else return
  :elastic(shortest) = @pieces[run] else panic("a run is elastic")
  var fits = shortest, too_long = longest
  while too_long - fits > 1 {
    middle = (fits + too_long) / 2
    @pieces[run] = :elastic(middle)
    if @numbers_fit() { fits = middle } else { too_long = middle }
  }

  @pieces[run] = :elastic(max(shortest, fits - @rng.below(2)))
}

fn Composer.values(self) -> List<Int> {
  var offsets = List.filled(@label_count, 0), at = 0
  for piece in @pieces {
    match piece {
      :label(label) => offsets[label] = at
      :bytes(bytes) => at += bytes.size
      :elastic(size) => at += size
      :padding(alignment, _) => at = at.round_up(alignment)
      :number(id) => at += @numbers[id].integer.size
    }
  }

  @numbers.map(number => offsets[number.to] - offsets[number.from] + number.plus)
}

// The least and the greatest value that an integer can hold.
pub fn range_of(integer: Integer) -> (i128, i128) {
  span = i128(1) << (8 * integer.size)
  if integer.is_signed { (-span / 2, span / 2 - 1) } else { (0, span - 1) }
}

fn Composer.numbers_fit(self) -> Bool {
  for id, value in @values() {
    (least, greatest) = range_of(@numbers[id].integer)
    if not least <= value <= greatest { return false }
  }

  true
}

fn Composer.assemble(self) -> List<u8> {
  values = @values()
  var file = List<u8>()
  for piece in @pieces {
    match piece {
      :label(_) => {}
      :bytes(bytes) => file.extend(bytes)
      :elastic(size) => for _ in 0..size { file.push(u8('a' + file.size % 26)) }
      :padding(alignment, byte) => file.grow_to(file.size.round_up(alignment), byte)
      :number(id) => {
        integer = @numbers[id].integer
        digits = List.filled_by(integer.size, place => u8.wrap(values[id] >> (8 * place)))
        file.append(if integer.is_big_endian { digits.reversed() } else { digits })
      }
    }
  }

  file
}
