// Checks a user's records, and compiles them into tables that are indexed by number.

import ./integer { Integer }
import ./shape { Alignment, Base, Choice, Index, Link, Record, Shape }

pub type Layout {
  internal readonly forms: List<Form>,
  internal readonly records: List<CompiledRecord>,
  internal readonly tables: List<TableField>,  // Each one that an index is into, once.
  internal readonly marks: List<Mark>,
}

// A position in a layout's forms. Equal shapes get the same one.
pub type FormId = u32

// The first record describes the whole file.
pub const root_form: FormId = 0

// A shape with its names looked up. A choice isn't one, since it belongs to its field. It has no
// marks, so that a part is read, shared and referred to just as it would be without them.
pub type Form =
  | plain(Size)
  | magic(List<u8>)
  | padding(Alignment)
  | count(Integer)
  | size(Integer, Size)
  | file_size(Integer)
  | bytes
  | text
  | zero_terminated
  | array(FormId)
  | repeat(Size, FormId)
  | record(Size)
  | link(LinkForm)
  | reference(LinkForm)
  | index(Frozen<IndexForm>)  // Holding it inline would slow down layouts that have no indexes.

pub data LinkForm {
  integer: Integer,
  to: FormId,
  is_optional: Bool,
  base: Base,
  alignment: Alignment,
}

pub data IndexForm {
  integer: Integer,
  into: TableField,
  first: i128,
  reserved: Set<i128>,
  clear: i128?,
}

pub data TableField { record: FormId, field: Size }

// Where a layout says `whole`. It's `depth` steps below a field, each to an element or to a target.
// `case` is none for a choice's `otherwise`, and for a field that isn't a choice.
pub data Mark { record: FormId, field: Size, case: Int?, depth: Size }

pub data CompiledRecord { name: Text, fields: List<Field> }

// Other fields of the record are referred to by their positions in it.
pub data Field {
  name: Text,
  tag: (Size, Integer)? = none,
  cases: List<(Int, FormId)> = [],
  otherwise: FormId? = none,  // This is the only form of a field that isn't a choice.
  count_field: Size? = none,
  size_field: Size? = none,
}

// `place` is a record's name, or a field's, as in "Scene.nodes".
pub data BadLayout { place: Text, reason: Reason }

pub table Reason    | message: Str {
  no_records        | "it has no records"
  repeated_name     | "the name is used twice"
  unknown_record    | "it names a record that doesn't exist"
  unknown_field     | "it names a field that its record doesn't have"
  only_for_fields   | "a choice, a count or a size has to be a field of its own"
  bad_tag           | "a choice's tag has to be an earlier number"
  repeated_case     | "two cases have the same tag"
  measured_twice    | "it has two counts or two sizes"
  length_comes_late | "its count or size has to come before it"
  not_countable     | "only bytes, text and arrays have counts"
  not_a_record      | "a reference has to be to a record"
  empty_target      | "a reference's target has to take at least one byte"
  no_end            | "nothing says where it ends"
  empty_element     | "an array's element has to take at least one byte"
  no_room_for_links | "it runs to the end of the file, which leaves no room for linked objects"
  starts_with_self  | "the record starts with itself"
  not_a_table       | "an index's table has to be a field that's an array, or a link to one"
  does_not_fit      | "an index's first, reserved and clear values have to fit its integer"
  clear_is_reserved | "an index's clear value can't also be reserved"
  cannot_be_whole   | "only strings, arrays and records can be marked as whole"
}

BadLayout is Shown {
  fn text(self) -> Text { "the layout is wrong at {@place}: {@reason.message}" }
}

pub fn Layout.new(records: [Record]) -> Layout fails BadLayout {
  if records.is_empty() { fail BadLayout { place: "its start", reason: :no_records } }

  var compiler = Compiler { records, forms: [], record_names: Set() }
  for index, record in records {
    if not compiler.record_names.add(record.name) {
      fail BadLayout { place: record.name, reason: :repeated_name }
    }

    compiler.forms.push(:record(index))
  }

  compiled = records.map(record => compiler.compile_record(record))
  marks = marks_in(records)
  layout = Layout { forms: compiler.forms, records: compiled, tables: compiler.tables, marks }
  layout.check_extents()
  layout
}

pub fn Field.forms(self) -> List<FormId> {
  var forms = @cases.map(((_, form)) => form)
  if @otherwise is some(form) { forms.push(form) }
  forms
}

// Whether a part of this form is a link, a reference or an index.
pub fn Form.is_pointer(self) -> Bool { self is :link(_) | :reference(_) | :index(_) }

pub fn Form.can_be_cleared(self) -> Bool {
  match self {
    :link(link) | :reference(link) => link.is_optional
    :index(index) => index.clear is not none
    else => false
  }
}

// Whether an index with this value names no element.
pub fn IndexForm.is_special(self, value: i128) -> Bool { value == @clear or @reserved.has(value) }

pub fn Field.has_length(self) -> Bool { @count_field is not none or @size_field is not none }

// A record's position in `record_names` is also its FormId.
type Compiler {
  records: [Record],
  forms: List<Form>,
  record_names: Set<Text>,
  tables: List<TableField> = [],
}

fn Compiler.compile_record(edit self, record: Record) -> CompiledRecord {
  var fields = record.fields.map(((name, _)) => Field { name })
  for index, (name, shape) in record.fields {
    place = "{record.name}.{name}"
    if position_of(record, name, place) != index {
      fail BadLayout { place, reason: :repeated_name }
    }

    match shape {
      :choice(choice) => @compile_choice(edit fields[index], record, index, choice, place)
      :count_of(of, integer) => {
        measure(edit fields[position_of(record, of, place)].count_field, index, place)
        fields[index].otherwise = @id_of(:count(integer))
      }
      :size_of(of, integer) | :size_plus(of, integer, _) => {
        measure(edit fields[position_of(record, of, place)].size_field, index, place)
        extra = if shape is :size_plus(_, _, plus) { plus } else { 0 }
        fields[index].otherwise = @id_of(:size(integer, extra))
      }
      else => fields[index].otherwise = @compile_shape(shape, place)
    }
  }

  CompiledRecord { name: record.name, fields }
}

fn position_of(record: Record, wanted: Str, place: Str) -> Size {
  record.fields.find_where(((name, _)) => name == wanted)
    else fail BadLayout { place, reason: :unknown_field }
}

fn measure(edit length_field: Size?, index: Size, place: Str) {
  if length_field is not none { fail BadLayout { place, reason: :measured_twice } }
  length_field = index
}

fn Compiler.compile_choice(
  edit self,
  edit field: Field,
  record: Record,
  index: Size,
  choice: Choice,
  place: Str,
) {
  tag_index = position_of(record, choice.tag, place)
  :number(integer) = record.fields[tag_index].1 else fail BadLayout { place, reason: :bad_tag }
  if tag_index > index { fail BadLayout { place, reason: :bad_tag } }
  field.tag = (tag_index, integer)

  for (tag, shape) in choice.cases {
    if field.cases.any(((earlier, _)) => earlier == tag) {
      fail BadLayout { place, reason: :repeated_case }
    }

    field.cases.push((tag, @compile_shape(shape, place)))
  }

  if choice.otherwise is some(shape) { field.otherwise = @compile_shape(shape, place) }
}

fn Compiler.compile_shape(edit self, shape: Shape, place: Str) -> FormId {
  form: Form = match shape {
    :number(integer) => :plain(integer.size)
    :opaque(size) => :plain(size)
    :magic(expected) => :magic(expected)
    :padding(alignment) => :padding(alignment)
    :file_size(integer) => :file_size(integer)
    :bytes => :bytes
    :text => :text
    :zero_terminated => :zero_terminated
    :array(element) => :array(@compile_shape(element, place))
    :repeat(count, element) => :repeat(count, @compile_shape(element, place))
    :record(name) => :record(@record_named(name, place))
    :whole(part) => {
      if not can_be_whole(part) { fail BadLayout { place, reason: :cannot_be_whole } }
      return @compile_shape(part, place)
    }
    :index(index) => :index(Frozen.of(@compile_index(index, place)))
    :link(link) | :reference(link) => {
      Link { integer, is_optional, base, alignment, .. } = link
      to = @compile_shape(link.to, place)
      compiled = LinkForm { integer, to, is_optional, base, alignment }
      if shape is :link(_) { return @id_of(:link(compiled)) }
      if unmarked(link.to) is not :record(_) { fail BadLayout { place, reason: :not_a_record } }
      :reference(compiled)
    }
    :count_of(_, _) | :size_of(_, _) | :size_plus(_, _, _) | :choice(_) => {
      fail BadLayout { place, reason: :only_for_fields }
    }
  }

  @id_of(form)
}

fn can_be_whole(shape: Shape) -> Bool {
  shape is :bytes | :text | :zero_terminated | :array(_) | :repeat(_, _) | :record(_)
}

fn unmarked(shape: Shape) -> read Shape {
  if shape is :whole(part) { part } else { shape }
}

fn Compiler.record_named(self, name: Str, place: Str) -> Size {
  @record_names.position(name) else fail BadLayout { place, reason: :unknown_record }
}

fn Compiler.compile_index(edit self, index: Index, place: Str) -> IndexForm {
  Index { integer, first, reserved, clear, .. } = index
  record = @record_named(index.into.0, place)
  field = @records[record].fields.find_where(((name, shape)) => {
    name == index.into.1
      and unmarked(if shape is :link(link) { link.to } else { shape }) is :array(_)
  }) else fail BadLayout { place, reason: :not_a_table }

  var numbers = reserved + [first]
  if clear is some(value) {
    if reserved.has(value) { fail BadLayout { place, reason: :clear_is_reserved } }
    numbers.push(value)
  }

  if not numbers.all(number => integer.can_hold(number)) {
    fail BadLayout { place, reason: :does_not_fit }
  }

  into = TableField { record: u32(record), field }
  @tables.push_unique(into)
  IndexForm { integer, into, first, reserved: Set.of(reserved), clear }
}

fn Compiler.id_of(edit self, form: Form) -> FormId {
  if @forms.find(form) is some(index) { return u32(index) }
  @forms.push(form)
  u32(@forms.size - 1)
}

fn marks_in(records: [Record]) -> List<Mark> {
  var marks = List<Mark>()
  for index, record in records {
    for field, (_, shape) in record.fields {
      add_marks(edit marks, shape, Mark { record: u32(index), field, case: none, depth: 0 })
    }
  }

  marks
}

// allow(may-not-terminate): it goes one level into a shape that the user wrote out.
fn add_marks(edit marks: List<Mark>, shape: Shape, here: Mark) {
  below = Mark { ..here, depth: here.depth + 1 }
  match shape {
    :whole(part) => {
      marks.push(here)
      add_marks(edit marks, part, here)
    }
    :array(element) | :repeat(_, element) => add_marks(edit marks, element, below)
    :link(link) | :reference(link) => add_marks(edit marks, link.to, below)
    :choice(choice) => {
      for (tag, case) in choice.cases { add_marks(edit marks, case, Mark { ..here, case: tag }) }
      if choice.otherwise is some(case) { add_marks(edit marks, case, here) }
    }
    else => {}
  }
}

// Refuses a layout under which a reader couldn't tell where a part ends, or would never finish.
fn Layout.check_extents(self) {
  for index, record in @records {
    _ = @may_be_empty(u32(index), 0)
    for position, field in record.fields {
      for form in field.forms() {
        if @field_problem(record, position, form) is some(reason) {
          fail BadLayout { place: "{record.name}.{field.name}", reason }
        }
      }
    }
  }

  if @is_open_ended(root_form) and @forms.any(form => form is :link(_)) {
    fail BadLayout { place: @records[0].name, reason: :no_room_for_links }
  }
}

fn Layout.field_problem(self, record: CompiledRecord, position: Size, form: FormId) -> Reason? {
  field = record.fields[position]
  (content, is_inline) = if @forms[form] is :link(link) { (link.to, false) } else { (form, true) }
  lengths = [field.count_field, field.size_field]
  if is_inline and lengths.any(length => length is some(at) and at >= position) {
    return :length_comes_late
  }

  if field.count_field is not none and @forms[content] is not (:bytes | :text | :array(_)) {
    return :not_countable
  }

  ends_with_record = is_inline and position == record.fields.size - 1
  if @is_open_ended(content) and not (field.has_length() or ends_with_record) { return :no_end }
  @inner_problem(content)
}

// Looks at elements and targets, which no count or size can measure.
// allow(may-not-terminate): it goes one level into a shape that the user wrote out.
fn Layout.inner_problem(self, form: FormId) -> Reason? {
  inner = match @forms[form] {
    :array(element) | :repeat(_, element) => element
    :link(link) => link.to
    // An empty record has the offset of the next, so a reference to it could mean either.
    :reference(link) => return if @may_be_empty(link.to, 0) { :empty_target } else { none }
    else => return none
  }

  if @is_open_ended(inner) { return :no_end }
  if @forms[form] is not :link(_) and @may_be_empty(inner, 0) { return :empty_element }
  @inner_problem(inner)
}

// Whether a part of this form can run on to the end of whatever it's in.
internal fn Layout.is_open_ended(self, form: FormId) -> Bool {
  var seen = Set.of([form]), pending: List<FormId> = [form]
  while pending.pop() is some(next) {
    match @forms[next] {
      :bytes | :text | :array(_) => return true
      :record(index) => if @records[index].fields.last() is some(last) and not last.has_length() {
        for inner in last.forms() {
          if seen.add(inner) { pending.push(inner) }
        }
      }
      else => {}
    }
  }

  false
}

// `depth` counts the records that have been entered without passing a byte.
// allow(may-not-terminate): each call goes into a shape or adds to `depth`, which is limited.
fn Layout.may_be_empty(self, form: FormId, depth: Size) -> Bool {
  match @forms[form] {
    :plain(size) => size == 0
    :magic(expected) => expected.is_empty()
    :padding(_) | :bytes | :text | :array(_) => true
    :count(_) | :size(_, _) | :file_size(_) | :zero_terminated => false
    :link(_) | :reference(_) | :index(_) => false
    :repeat(count, element) => count == 0 or @may_be_empty(element, depth)
    :record(index) => {
      record = @records[index]
      if depth == @records.size {
        fail BadLayout { place: record.name, reason: :starts_with_self }
      }

      record.fields.all(field => field.forms().any(inner => @may_be_empty(inner, depth + 1)))
    }
  }
}
