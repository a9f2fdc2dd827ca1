// Reads a file into a tree. This is what "valid under the layout" means.

import ./integer { Integer }
import ./layout { Field, FormId, Layout, root_form }
import ./tree { Node, NodeId, Tree, root }

// `path` names the part that's wrong, and `offset` is where that part starts.
pub data BadFile { path: Text, offset: Size, flaw: Flaw }

pub table Flaw | message: Str {
  truncated    | "it runs past the end of the file, or of the sized part that it's in"
  wrong_magic  | "it doesn't have the expected bytes"
  bad_length   | "it isn't a possible count or size"
  wrong_size   | "it doesn't take as many bytes as its size says"
  unknown_tag  | "the layout has no case for this tag"
  not_utf8     | "it isn't UTF-8"
}

BadFile is Shown {
  fn text(self) -> Text { "{@path}, at byte {@offset}, is invalid: {@flaw.message}" }
}

// How far a part may go. One that has a size has to reach the limit exactly.
data Extent { limit: Size, must_fill: Bool = false, count: Size? = none }

// A record or an array that has been started. A file may nest these to any depth.
data Frame { node: NodeId, extent: Extent, children_read: u32 = 0 }

type Reader { layout: read Layout, file: [u8], tree: Tree, frames: List<Frame>, at: Size }

pub fn parse(layout: Layout, file: [u8]) -> Tree fails BadFile {
  var reader = Reader { layout, file, tree: Tree {}, frames: [], at: 0 }
  extent = Extent { limit: file.size, must_fill: layout.is_open_ended(root_form) }
  reader.read_part(root_form, root, extent)
  take reader.tree
}

// Reads a part and all that's nested in it.
fn Reader.read_part(edit self, form: FormId, parent: NodeId, extent: Extent) {
  @begin(form, parent, 0, extent)
  while edit @frames.last() is some(top) {
    frame = top
    top.children_read += 1
    if not @begin_next_child(frame) {
      @frames.pop()
      @finish(frame.node, frame.extent)
    }
  }
}

// Returns false if the record or the array is complete.
fn Reader.begin_next_child(edit self, frame: Frame) -> Bool {
  Frame { node, extent, children_read: index } = frame
  var inner = Extent { limit: extent.limit }
  form = match @layout.forms[@tree.nodes[node].form] {
    :record(record) => {
      field = @layout.records[record].fields.get(index) else return false
      if field.has_length() {
        inner = @measure(node, field, u32(@tree.nodes.size), extent.limit)
      }

      @form_of(node, field)
    }
    :array(element) => {
      is_complete = if extent.count is some(count) { index == count } else { @at == extent.limit }
      if is_complete { return false }
      element
    }
    :repeat(count, element) => if index == count { return false } else { element }
    else => panic("only records and arrays have frames")
  }

  @begin(form, node, index, inner)
  true
}

// Adds a node. It reads the whole of a leaf, but only starts a record or an array.
fn Reader.begin(edit self, form: FormId, parent: NodeId, index: u32, extent: Extent) {
  id = u32(@tree.nodes.size)
  @tree.nodes.push(Node { form, parent, index, after: id + 1, start: @at, end: @at })
  rest = @file[@at..extent.limit]
  size = match @layout.forms[form] {
    :record(_) | :array(_) | :repeat(_, _) => return @frames.push(Frame { node: id, extent })
    :plain(size) => size
    :magic(expected) => expected.size
    :padding(alignment) => -@at & (alignment - 1)
    :count(integer) | :size(integer, _) | :file_size(integer) => integer.size
    :bytes | :text => extent.count else rest.size
    :zero_terminated => rest.find_or_end(0) + 1
  }

  if size > rest.size { fail @invalid(id, :truncated) }
  match @layout.forms[form] {
    :magic(expected) if rest[..size] != expected => fail @invalid(id, :wrong_magic)
    :text if rest[..size].utf8() is none => fail @invalid(id, :not_utf8)
    :file_size(integer) if integer.load(@file, @at) != @file.size => fail @invalid(id, :bad_length)
    else => {}
  }

  @at += size
  @finish(id, extent)
}

fn Reader.finish(edit self, id: NodeId, extent: Extent) {
  if extent.must_fill and @at != extent.limit { fail @invalid(id, :wrong_size) }
  after = u32(@tree.nodes.size)
  edit node = @tree.nodes[id]
  node.after = after
  node.end = @at
}

fn Reader.form_of(self, record: NodeId, field: Field) -> FormId {
  (tag_index, integer) = field.tag else return field.otherwise else panic("a field has a form")
  tag_node = @tree.child(record, tag_index)
  tag = @value_of(tag_node, integer)
  for (value, form) in field.cases {
    if tag == value { return form }
  }

  field.otherwise else fail @invalid(tag_node, :unknown_tag)
}

// Returns the extent that a field's count and size give it, and points them at its node.
fn Reader.measure(
  edit self,
  record: NodeId,
  field: Field,
  measured: NodeId,
  limit: Size,
) -> Extent {
  var extent = Extent { limit }
  if field.count_field is some(index) {
    extent.count = @take_length(@tree.child(record, index), measured, limit)
  }

  if field.size_field is some(index) {
    extent.limit = @at + @take_length(@tree.child(record, index), measured, limit)
    extent.must_fill = true
  }

  extent
}

// Every element takes at least a byte, so neither kind of length can be more than what's left.
fn Reader.take_length(edit self, id: NodeId, measured: NodeId, limit: Size) -> Size {
  (integer, extra) = match @layout.forms[@tree.nodes[id].form] {
    :count(integer) => (integer, 0)
    :size(integer, extra) => (integer, Int(extra))
    else => panic("a field's length is a count or a size")
  }

  value = @value_of(id, integer) else fail @invalid(id, :bad_length)
  if not extra <= value <= extra + limit - @at { fail @invalid(id, :bad_length) }
  @tree.nodes[id].target = measured
  value - extra
}

fn Reader.value_of(self, id: NodeId, integer: Integer) -> Int? {
  integer.load(@file, @tree.nodes[id].start)
}

fn Reader.invalid(self, id: NodeId, flaw: Flaw) -> BadFile {
  BadFile { path: @tree.path(@layout, id), offset: @tree.nodes[id].start, flaw }
}
