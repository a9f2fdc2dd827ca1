// What the reader found in a file: where each part is, and how the parts nest.

import ./layout { FormId, IndexForm, Layout, LinkForm }
import ./shape { Alignment, Base }

// A position in a tree's nodes.
pub type NodeId = u32

pub const root: NodeId = 0

// Each object's nodes are in preorder, so a node's descendants are the ones between it and `after`,
// and a walk of any depth needs no recursion.
pub data Node {
  form: FormId,
  parent: NodeId,  // An object's parent is the first link to it, and the root is its own.
  index: u32,      // Which of its parent's fields or elements it is.
  after: NodeId,
  target: NodeId? = none,  // What a link, a reference or an index leads to, or a length measures.
  start: Size,
  end: Size,
}

// The root, or a part that's reached through links.
pub data Object {
  top: NodeId,
  alignment: Alignment,
  count: Size = 0,  // Its elements if it's an array, or else its bytes.
  is_inside_another: Bool = false,  // Only an empty one can be, and it has no gap or padding.
  gap: Gap = Gap {},  // What lies between it and the object before, unless that's only padding.
  padding: Size = 0,  // How many bytes lie there, if they're only padding.
  unused_so_far: Size = 0,  // The bytes in its gap and in all those before.
}

// Bytes that no part of the layout accounts for.
pub data Gap { start: Size = 0, end: Size = 0 }

pub data Tree {
  nodes: List<Node> = [],
  objects: List<Object> = [],  // In the order that they have in the file.
  last_gap: Gap = Gap {},
  whole: List<Bool> = [],  // The reader leaves this empty, as does a layout with no marks.
}

pub fn Gap.size(self) -> Size { @end - @start }

pub fn Tree.bytes_in_gaps(self) -> Size {
  (@objects.last()?.unused_so_far else 0) + @last_gap.size()
}

// Returns the position of the object whose gap has a byte, or the number of objects for the last
// gap. `at` counts through the gaps as if they were one string.
pub fn Tree.gap_with(self, at: Size) -> Size {
  @objects.partition_point(object => object.unused_so_far <= at)
}

// Returns where the gap that has a byte ends, counting in the same way.
pub fn Tree.end_of_gap(self, at: Size) -> Size {
  @objects.get(@gap_with(at))?.unused_so_far else @bytes_in_gaps()
}

pub fn Tree.is_object(self, id: NodeId) -> Bool {
  id == root or @nodes[@nodes[id].parent].after <= id
}

pub fn Tree.has_marks(self) -> Bool { not @whole.is_empty() }

// Whether a part is marked as whole, or is in one that is.
pub fn Tree.is_whole(self, id: NodeId) -> Bool { @has_marks() and @whole[id] }

pub fn Tree.is_outermost_whole(self, id: NodeId) -> Bool {
  @is_whole(id) and (@is_object(id) or not @is_whole(@nodes[id].parent))
}

pub fn Tree.target_of(self, id: NodeId) -> NodeId {
  @nodes[id].target else panic("this is only asked of a pointer that's set, or of a length in use")
}

// How a part points to another, if it's a link or a reference.
pub spec fn Tree.link_form(self, layout: Layout, id: Int) -> LinkForm? {
  node = try @nodes.get(id)
  if layout.forms.get(node.form) is some(:link(link) | :reference(link)) { link } else { none }
}

pub spec fn Tree.index_form(self, layout: Layout, id: Int) -> read IndexForm? {
  node = try @nodes.get(id)
  if layout.forms.get(node.form) is some(:index(index)) { index } else { none }
}

// Whether a link or a reference is optional, and its bytes say 0.
pub spec fn Tree.is_clear(self, file: [u8], id: Int, link: LinkForm) -> Bool {
  link.is_optional and @nodes.get(id) is some(node) and link.integer.is_at(file, node.start, 0)
}

// Whether the bytes of a link or a reference lead to an offset, which is aligned as it asks. That's
// left open for one that counts from its holder and isn't a field of it.
pub spec fn Tree.points_at(
  self,
  layout: Layout,
  file: [u8],
  id: Int,
  link: LinkForm,
  destination: Int,
) -> Bool {
  node = @nodes.get(id) else return false
  if destination % link.alignment != 0 { return false }
  if link.base is :file { return link.integer.is_at(file, node.start, destination) }
  if link.base is :itself {
    return link.integer.is_at(file, node.start, destination - node.start)
  }

  holder = @nodes.get(node.parent) else return false
  if layout.forms.get(holder.form) is not some(:record(_)) { return true }
  link.integer.is_at(file, node.start, destination - holder.start)
}

// Whether a part is anything but a link or a reference that dangles.
pub spec fn Tree.is_anchored(self, layout: Layout, file: [u8], id: Int) -> Bool {
  link = @link_form(layout, id) else return true
  target = @nodes[id].target else return @is_clear(file, id, link)
  @nodes.get(target) is some(part)
    and part.form == link.to
    and @points_at(layout, file, id, link, part.start)
}

// Whether a part is anything but an index whose bytes disagree with its target. One that has no
// target is clear or reserved. Any other is neither, and has the number of its target's position.
pub spec fn Tree.is_numbered(self, layout: Layout, file: [u8], id: Int) -> Bool {
  index = @index_form(layout, id) else return true
  node = @nodes[id]
  digits = file.slice(node.start, node.start + index.integer.size) else return false
  value = index.integer.meaning_of(digits)
  is_special = value == index.clear or index.reserved.has(value)
  target = node.target else return is_special
  not is_special and @nodes.get(target) is some(element) and value == index.first + element.index
}

// Returns the objects that more than one link leads to.
pub fn Tree.shared_objects(self, layout: Layout) -> Set<NodeId> {
  var found = Set<NodeId>()
  for id, node in @nodes {
    target = node.target else continue
    if layout.forms[node.form] is :link(_) and @nodes[target].parent != id { found.add(target) }
  }

  found
}

// Returns the largest alignment of any padding in a part.
pub fn Tree.inner_alignment(self, layout: Layout, id: NodeId) -> Alignment {
  var largest: Alignment = 1
  for node in @nodes[id..@nodes[id].after] {
    if layout.forms[node.form] is :padding(alignment) { largest = max(largest, alignment) }
  }

  largest
}

// Returns the part whose start a link counts from.
pub fn Tree.base_of(self, layout: Layout, link: NodeId, base: Base) -> NodeId {
  claim if base is :holder and @link_form(layout, link) is not none {
    @nodes[link].parent < @nodes.size
  }

  claim if base is :holder
      and @link_form(layout, link) is not none
      and @nodes.get(@nodes[link].parent) is some(parent)
      and layout.forms.get(parent.form) is some(:record(_)) {
    result == @nodes[link].parent
  }

  match base {
    :file => root
    :itself => link
    :holder => {
      var id = link
      while layout.forms[@nodes[id].form] is not :record(_) {
        parent = @nodes[id].parent
        if layout.forms[@nodes[parent].form] is :link(_) { break }
        id = parent
      }

      id
    }
  }
}

// A shared object is the child of just one of its links.
pub fn Tree.children(self, parent: NodeId) -> List<NodeId> {
  if @nodes[parent].target is some(target) and @nodes[target].parent == parent { return [target] }
  var children = List<NodeId>(), next = parent + 1
  while next < @nodes[parent].after {
    children.push(next)
    next = @nodes[next].after
  }

  children
}

pub fn Tree.child(self, parent: NodeId, index: Size) -> NodeId {
  var child = parent + 1
  for _ in 0..index { child = @nodes[child].after }
  child
}

pub fn Tree.child_count(self, parent: NodeId) -> Size {
  var last_child = @nodes[parent].after - 1
  if last_child == parent { return 0 }
  while @nodes[last_child].parent != parent { last_child = @nodes[last_child].parent }
  Int(@nodes[last_child].index) + 1
}

// How many items could be removed from an array or a string. A string's items are its bytes, apart
// from a terminator.
pub fn Tree.item_count(self, layout: Layout, id: NodeId) -> Size {
  node = @nodes[id]
  match layout.forms[node.form] {
    :array(_) => @child_count(id)
    :bytes | :text => node.end - node.start
    :zero_terminated => node.end - node.start - 1
    else => panic("only arrays and strings have items")
  }
}

// Whether a part is text, and its byte at `at` continues a character. It can't be cut there.
pub fn Tree.splits_character(self, layout: Layout, file: [u8], id: NodeId, at: Size) -> Bool {
  require file.size == @last_gap.end  // The tree has to be this file's.

  node = @nodes[id]
  layout.forms[node.form] is :text
    and file[node.start..node.end].get(at) is some(byte)
    and byte & 0xc0 == 0x80
}

// Returns the nearest part that has the form and isn't whole, and that `id` is in or hangs from.
pub fn Tree.ancestor_with(self, form: FormId, id: NodeId) -> NodeId? {
  var ancestor = id
  while ancestor != root {
    ancestor = @nodes[ancestor].parent
    if @nodes[ancestor].form == form and not @is_whole(ancestor) { return ancestor }
  }

  none
}

// Returns the outermost `repeat` that a part is in, with no array or link between them.
pub fn Tree.fixed_table_of(self, layout: Layout, part: NodeId) -> NodeId? {
  var id = part, found: NodeId? = none
  while not @is_object(id) {
    id = @nodes[id].parent
    match layout.forms[@nodes[id].form] {
      :array(_) => break
      :repeat(_, _) => found = id
      else => {}
    }
  }

  found
}

// Returns the bytes in each part, along with those of the objects that hang from it.
pub fn Tree.weights(self) -> List<Int> {
  var weights = List.filled(@nodes.size, 0)

  // A part comes after its parent, so by its turn it has the weight of all that's linked below it.
  for id, node in reverse @nodes {
    linked = weights[id]
    weights[id] += node.end - node.start
    if id != root {
      weights[node.parent] += if @is_object(u32(id)) { weights[id] } else { linked }
    }
  }

  weights
}

// Names a part as a user would, as in "Scene.nodes[2].name".
pub fn Tree.path(self, layout: Layout, id: NodeId) -> Text {
  var steps = List<Text>(), node = id
  while node != root {
    Node { parent, index, .. } = @nodes[node]
    match layout.forms[@nodes[parent].form] {
      :record(record) => steps.push(".{layout.records[record].fields[index].name}")
      :link(_) => {}
      else => steps.push("[{index}]")
    }

    node = parent
  }

  steps.reverse()
  layout.records[0].name + steps.join("")
}
