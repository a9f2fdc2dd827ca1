// Reads a file into a tree. This is what "valid under the layout" means.

import ./integer { Integer }
import ./layout { Field, FormId, IndexForm, Layout, LinkForm, root_form }
import ./start_index { StartIndex }
import ./tables { Table }
import ./tree { Gap, Node, NodeId, Object, Tree, root }

// `path` names the part that's wrong, and `offset` is where that part starts.
pub data BadFile { path: Text, offset: Size, flaw: Flaw }

pub table Flaw    | message: Str {
  truncated       | "it runs past the end of the file, or of the sized part that it's in"
  wrong_magic     | "it doesn't have the expected bytes"
  bad_length      | "it isn't a possible count or size"
  wrong_size      | "it doesn't take as many bytes as its size says"
  unknown_tag     | "the layout has no case for this tag"
  dangling        | "it doesn't point to a part of the file"
  misaligned      | "its target isn't aligned"
  overlap         | "it overlaps another object, and isn't the same one"
  not_utf8        | "it isn't UTF-8"
  no_table        | "no record that holds it has its table"
  several_tables  | "it's shared by links that lead back to different tables"
  no_such_element | "its table has no such element"
}

BadFile is Shown {
  fn text(self) -> Text { "{@path}, at byte {@offset}, is invalid: {@flaw.message}" }
}

// How far a part may go. One that has a size has to reach the limit exactly.
data Extent { limit: Size, must_fill: Bool = false, count: Size? = none }

// A record or an array that has been started. A file may nest these to any depth.
data Frame { node: NodeId, extent: Extent, children_read: u32 = 0 }

type Reader {
  layout: read Layout,
  file: [u8],
  tree: Tree = Tree {},
  frames: List<Frame> = [],
  at: Size = 0,
  links: List<NodeId> = [],
  references: List<(NodeId, LinkForm)> = [],
  objects_by_start: StartIndex = StartIndex.new(),
  links_followed: Size = 0,
  references_resolved: Size = 0,
  bytes_in_objects: Int = 0,
}
  claim if @tree.nodes.first() is some(first) { first.start == 0 } else { @at == 0 }
  claim @links_followed <= @links.size and @references_resolved <= @references.size
  claim every (id, link) in @references { @tree.link_form(@layout, id) == link }

  // A link or a reference is waiting for its turn, or else it doesn't dangle.
  claim every id in 0..@tree.nodes.size {
    @tree.is_anchored(@layout, @file, id) or @tree.nodes[id].target is none and @is_waiting(id)
  }

spec fn Reader.is_waiting(self, id: Int) -> Bool {
  (any at, link in @links { at >= @links_followed and link == id })
    or (any at, reference in @references { at >= @references_resolved and reference.0 == id })
}

pub fn parse(layout: Layout, file: [u8]) -> Tree fails BadFile {
  // A file is only accepted if no link or reference in it dangles.
  claim if succeeds {
    every id in 0..result.nodes.size { result.is_anchored(layout, file, id) }
  }

  // Each index that isn't clear or reserved leads to the element that has its number.
  claim if succeeds and not layout.tables.is_empty() {
    every id in 0..result.nodes.size { result.is_numbered(layout, file, id) }
  }

  var reader = Reader { layout, file }
  extent = Extent { limit: file.size, must_fill: layout.is_open_ended(root_form) }
  _ = reader.object_here(root_form, root, extent)

  // Each object may add more links.
  while reader.links_followed < reader.links.size { reader.follow_next() }

  reader.sort_objects()
  reader.find_gaps()
  reader.resolve_references()
  reader.resolve_indexes()
  take reader.tree
}

fn Reader.follow_next(edit self) {
  id = @links[@links_followed]
  Node { form, parent, index, .. } = @tree.nodes[id]
  :link(link) = @layout.forms[form] else panic("only links are followed")
  start = @destination(id, link) else {
    @links_followed += 1
    return
  }

  @at = start
  var extent = Extent { limit: @file.size }
  if @layout.forms[@tree.nodes[parent].form] is :record(record) {
    extent = @measure(parent, @layout.records[record].fields[index], id, @file.size)
  }

  position = @object_here(link.to, id, extent)
  edit object = @tree.objects[position]
  object.alignment = max(object.alignment, link.alignment)
  top = object.top
  @point(id, link, start, top)
  @links_followed += 1
}

// Gives a link or a reference the target that was found at its destination.
fn Reader.point(edit self, id: NodeId, link: LinkForm, destination: Size, target: NodeId) {
  require @tree.nodes[target].start == destination and @tree.nodes[target].form == link.to
  proved require @tree.link_form(@layout, id) == link
  proved require @tree.points_at(@layout, @file, id, link, destination)

  claim @tree.is_anchored(@layout, @file, id) and @has_grown_from(old self)

  @tree.nodes[id].target = target
}

// Parts and links have only been added, and no part has moved or changed its form or its parent.
spec fn Reader.has_grown_from(self, before: Reader) -> Bool {
  before.links.is_prefix_of(@links)
    and before.tree.nodes.size <= @tree.nodes.size
    and every id, was in before.tree.nodes {
      now = @tree.nodes[id]
      now.start == was.start and now.form == was.form and now.parent == was.parent
    }
}

// This comes after the links, since a reference may be to a record anywhere.
fn Reader.resolve_references(edit self) {
  claim if succeeds { @references_resolved == @references.size }

  if @references.is_empty() { return }
  var is_wanted = List.filled(@layout.forms.size, false), records = StartIndex.new()
  for (_, link) in @references { is_wanted[link.to] = true }
  for id, node in @tree.nodes {
    if is_wanted[node.form] { records.put(node.start, node.form, u32(id)) }
  }

  while @references_resolved < @references.size {
    (id, link) = @references[@references_resolved]
    if @destination(id, link) is some(start) {
      @point(id, link, start, records.get(start, link.to) else fail @invalid(id, :dangling))
    }

    @references_resolved += 1
  }
}

fn Reader.resolve_indexes(edit self) {
  claim if succeeds and not @layout.tables.is_empty() {
    every id in 0..@tree.nodes.size { @tree.is_numbered(@layout, @file, id) }
  }

  if @layout.tables.is_empty() { return }
  var elements = Map<NodeId, List<NodeId>>()
  for id, found in tables.find(@layout, @tree, part => part) {
    invariant every done in 0..id { @tree.is_numbered(@layout, @file, done) }

    :index(index) = @layout.forms[@tree.nodes[id].form] else continue
    @tree.nodes[id].target = @named_element(u32(id), index, found, edit elements)
  }
}

// Returns none for an index that's clear or reserved. `elements` has the tables listed so far.
fn Reader.named_element(
  self,
  id: NodeId,
  index: IndexForm,
  found: Table,
  edit elements: Map<NodeId, List<NodeId>>,
) -> NodeId? {
  value = index.integer.load_wide(@file, @tree.nodes[id].start)
  if index.is_special(value) { return none }
  array = match found {
    :array(array) => array
    :empty => fail @invalid(id, :no_such_element)
    :missing => fail @invalid(id, :no_table)
    :several => fail @invalid(id, :several_tables)
    :unknown => panic("every part is reached from the root")
  }

  listed = elements.get_or_insert_by(array, () => @tree.children(array))
  position = value - index.first
  if not 0 <= position < listed.size { fail @invalid(id, :no_such_element) }
  element = listed[Int(position)]
  if @tree.nodes[element].index != position { panic("an array's elements are listed in order") }
  element
}

// Returns none for an optional link that's clear.
fn Reader.destination(self, id: NodeId, link: LinkForm) -> Size? {
  proved require @tree.link_form(@layout, id) == link

  claim if succeeds {
    if result is some(start) {
      @tree.points_at(@layout, @file, id, link, start)
    } else {
      @tree.is_clear(@file, id, link)
    }
  }

  offset = @value_of(id, link.integer) else fail @invalid(id, :dangling)
  if link.is_optional and offset == 0 { return none }
  base = @tree.nodes[@tree.base_of(@layout, id, link.base)].start
  if not -base <= offset <= @file.size - base { fail @invalid(id, :dangling) }
  if (base + offset) & (link.alignment - 1) != 0 { fail @invalid(id, :misaligned) }
  base + offset
}

// Reads the object at the cursor unless that's been done, and returns its position in the list.
fn Reader.object_here(edit self, form: FormId, link: NodeId, extent: Extent) -> Size {
  claim @has_grown_from(old self)

  start = @at
  position = @tree.objects.size

  // An empty object often has the offset of the next one, but it isn't that object.
  is_empty = extent.count == 0 or (extent.must_fill and extent.limit == start)
  if not is_empty {
    if @objects_by_start.get(start, form) is some(known) {
      if @has_extent(@tree.objects[known], extent) { return known }

      // An empty object overlaps nothing, so then it's this link's size that's wrong.
      flaw: Flaw = if @tree.nodes[@tree.objects[known].top].end == start {
        :wrong_size
      } else {
        :overlap
      }

      fail BadFile { path: @tree.path(@layout, link), offset: start, flaw }
    }

    @objects_by_start.put(start, form, u32(position))
  }

  top = u32(@tree.nodes.size)
  @tree.objects.push(Object { top, alignment: 1 })
  @read_part(form, link, extent)
  is_array = @layout.forms[form] is :array(_)
  @tree.objects[position].count = if is_array { @tree.child_count(top) } else { @at - start }

  // Objects that have more bytes than the file must overlap, though this one needn't be among them.
  // Stopping here keeps such a file from being read over and over.
  @bytes_in_objects += @at - start
  if @bytes_in_objects > @file.size {
    @sort_objects()
    fail @first_overlap()
  }

  position
}

fn Reader.has_extent(self, object: Object, extent: Extent) -> Bool {
  if extent.must_fill and @tree.nodes[object.top].end != extent.limit { return false }
  extent.count is none or extent.count == object.count
}

// Puts the objects in the order that they have in the file. An empty one comes before another that
// has its offset.
fn Reader.sort_objects(edit self) {
  var objects = @tree.objects.take()
  objects.sort_by_int(object => {
    node = @tree.nodes[object.top]
    2 * node.start + Int(node.end > node.start)
  })

  @tree.objects = objects
}

// Blames the first object that starts within another. The objects have to be sorted.
fn Reader.first_overlap(self) -> BadFile {
  var end: Size = 0
  for object in @tree.objects {
    node = @tree.nodes[object.top]
    if node.end == node.start { continue }
    if node.start < end { return @invalid(object.top, :overlap) }
    end = node.end
  }

  panic("this is only asked when objects overlap")
}

// Notes what lies between the sorted objects, and fails if they aren't apart.
fn Reader.find_gaps(edit self) {
  var end: Size = 0, unused: Size = 0
  for position in 0..@tree.objects.size {
    edit object = @tree.objects[position]
    node = @tree.nodes[object.top]
    object.unused_so_far = unused
    if node.start < end {
      if node.end > node.start { fail @first_overlap() }
      object.is_inside_another = true
      continue
    }

    between = @file[end..node.start]
    if between.size < object.alignment and between.all(byte => byte == 0) {
      object.padding = between.size
    } else {
      object.gap = Gap { start: end, end: node.start }
    }

    unused += object.gap.size()
    object.unused_so_far = unused
    end = node.end
  }

  @tree.last_gap = Gap { start: end, end: @file.size }
}

// Reads a part and all that's nested in it.
fn Reader.read_part(edit self, form: FormId, parent: NodeId, extent: Extent) {
  claim @has_grown_from(old self)

  @begin(form, parent, 0, extent)
  while edit @frames.last() is some(top) {
    frame = top
    top.children_read += 1
    if not @begin_next_child(frame) {
      @frames.pop()
      @finish(frame.node, frame.extent)
    }
  }
}

// Returns false if the record or the array is complete.
fn Reader.begin_next_child(edit self, frame: Frame) -> Bool {
  claim @has_grown_from(old self)

  Frame { node, extent, children_read: index } = frame
  var inner = Extent { limit: extent.limit }
  form = match @layout.forms[@tree.nodes[node].form] {
    :record(record) => {
      field = @layout.records[record].fields.get(index) else return false
      chosen = @form_of(node, field)
      if field.has_length() and @layout.forms[chosen] is not :link(_) {
        inner = @measure(node, field, u32(@tree.nodes.size), extent.limit)
      }

      chosen
    }
    :array(element) => {
      is_complete = if extent.count is some(count) { index == count } else { @at == extent.limit }
      if is_complete { return false }
      element
    }
    :repeat(count, element) => if index == count { return false } else { element }
    else => panic("only records and arrays have frames")
  }

  @begin(form, node, index, inner)
  true
}

// Adds a node. It reads the whole of a leaf, but only starts a record or an array.
fn Reader.begin(edit self, form: FormId, parent: NodeId, index: u32, extent: Extent) {
  claim @has_grown_from(old self)

  id = u32(@tree.nodes.size)
  @tree.nodes.push(Node { form, parent, index, after: id + 1, start: @at, end: @at })
  rest = @file[@at..extent.limit]
  size = match @layout.forms[form] {
    :record(_) | :array(_) | :repeat(_, _) => return @frames.push(Frame { node: id, extent })
    :plain(size) => size
    :magic(expected) => expected.size
    :padding(alignment) => -@at & (alignment - 1)
    :count(integer) | :size(integer, _) | :file_size(integer) => integer.size
    :link(link) => {
      @links.push(id)
      link.integer.size
    }
    :reference(link) => {
      @references.push((id, link))
      link.integer.size
    }
    :index(form_of_index) => form_of_index.integer.size
    :bytes | :text => extent.count else rest.size
    :zero_terminated => rest.find_or_end(0) + 1
  }

  if size > rest.size { fail @invalid(id, :truncated) }
  match @layout.forms[form] {
    :magic(expected) if rest[..size] != expected => fail @invalid(id, :wrong_magic)
    :text if rest[..size].utf8() is none => fail @invalid(id, :not_utf8)
    :file_size(integer) if integer.load(@file, @at) != @file.size => fail @invalid(id, :bad_length)
    else => {}
  }

  @at += size
  @finish(id, extent)
}

fn Reader.finish(edit self, id: NodeId, extent: Extent) {
  if extent.must_fill and @at != extent.limit { fail @invalid(id, :wrong_size) }
  after = u32(@tree.nodes.size)
  edit node = @tree.nodes[id]
  node.after = after
  node.end = @at
}

fn Reader.form_of(self, record: NodeId, field: Field) -> FormId {
  (tag_index, integer) = field.tag else return field.otherwise else panic("a field has a form")
  tag_node = @tree.child(record, tag_index)
  tag = @value_of(tag_node, integer)
  for (value, form) in field.cases {
    if tag == value { return form }
  }

  field.otherwise else fail @invalid(tag_node, :unknown_tag)
}

// Returns the extent that a field's count and size give it, and points them at its node.
fn Reader.measure(
  edit self,
  record: NodeId,
  field: Field,
  measured: NodeId,
  limit: Size,
) -> Extent {
  var extent = Extent { limit }
  if field.count_field is some(index) {
    extent.count = @take_length(@tree.child(record, index), measured, limit)
  }

  if field.size_field is some(index) {
    extent.limit = @at + @take_length(@tree.child(record, index), measured, limit)
    extent.must_fill = true
  }

  extent
}

// Every element takes at least a byte, so neither kind of length can be more than what's left.
fn Reader.take_length(edit self, id: NodeId, measured: NodeId, limit: Size) -> Size {
  (integer, extra) = match @layout.forms[@tree.nodes[id].form] {
    :count(integer) => (integer, 0)
    :size(integer, extra) => (integer, Int(extra))
    else => panic("a field's length is a count or a size")
  }

  value = @value_of(id, integer) else fail @invalid(id, :bad_length)
  if not extra <= value <= extra + limit - @at { fail @invalid(id, :bad_length) }
  @tree.nodes[id].target = measured
  value - extra
}

fn Reader.value_of(self, id: NodeId, integer: Integer) -> Int? {
  integer.load(@file, @tree.nodes[id].start)
}

fn Reader.invalid(self, id: NodeId, flaw: Flaw) -> BadFile {
  BadFile { path: @tree.path(@layout, id), offset: @tree.nodes[id].start, flaw }
}
