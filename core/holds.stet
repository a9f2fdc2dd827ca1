// Finds what's held in place by the numbers in whole parts, which can't change. An offset holds the
// distance between two parts, a size holds an object's end, and an index holds a table's first
// elements.

import ./layout { Layout, LinkForm }
import ./pins { Pin }
import ./tree { NodeId, Tree, root }

pub data Holds {
  // Each part whose start has to keep its distance from an earlier offset, with the least such
  // offset. One that nothing can move counts as 0.
  starts: Map<NodeId, Size> = Map(),
  ends: Map<NodeId, Size> = Map(),      // This is the same for the ends of objects.
  elements: Map<NodeId, Size> = Map(),  // How many of an array's first elements have to stay.
  least_file_size: Size = 0,
  pinned: Set<NodeId> = Set(),
}

// These apply to a change that takes bytes from one place, and leaves every whole part's numbers.
pub fn Holds.for_local_cuts(layout: Layout, tree: Tree) -> Holds {
  Holds.of_parts(layout, tree, tree.whole)
}

// These apply even to a change that takes other parts with it, which can only move things further.
// So they're from the whole parts that are sure to stay, and measure from a place that can't move.
pub fn Holds.for_any_removal(layout: Layout, tree: Tree, is_removable: [Bool]) -> Holds {
  is_counted = List.filled_by(tree.whole.size, id => tree.whole[id] and not is_removable[id])
  var holds = Holds.of_parts(layout, tree, is_counted)
  holds.starts.retain((_, from) => from == 0)
  holds.ends.retain((_, from) => from == 0)
  holds
}

fn Holds.of_parts(layout: Layout, tree: Tree, is_counted: [Bool]) -> Holds {
  var holds = Holds {}
  first_cut = first_place_to_cut(layout, tree)
  for id in 0..u32(is_counted.size) {
    if not is_counted[id] { continue }
    node = tree.nodes[id]
    match layout.forms[node.form] {
      :file_size(_) => holds.least_file_size = tree.last_gap.end
      _ if node.target is none => {}
      :link(link) | :reference(link) => holds.add_offset(layout, tree, id, link, first_cut)
      :index(_) => {
        element = tree.nodes[tree.target_of(id)]
        holds.add_elements(element.parent, Int(element.index) + 1)
      }
      else => holds.add_length(layout, tree, id)
    }
  }

  holds
}

// Returns the first offset at which a byte could be removed. No part that starts by then can move.
fn first_place_to_cut(layout: Layout, tree: Tree) -> Size {
  for id in root..tree.nodes[root].after {
    node = tree.nodes[id]
    has_items = layout.forms[node.form] is :array(_) | :bytes | :text | :zero_terminated
    if has_items and not tree.is_whole(id) { return node.start }
  }

  tree.nodes[root].end
}

fn Holds.add_offset(
  edit self,
  layout: Layout,
  tree: Tree,
  id: NodeId,
  link: LinkForm,
  first_cut: Size,
) {
  (base, target) = (tree.base_of(layout, id, link.base), tree.target_of(id))
  (base_start, start) = (tree.nodes[base].start, tree.nodes[target].start)

  // A pinned object isn't held, but the file has to stay long enough to have its offset.
  if Pin.of(layout, tree, id) is not none {
    @pinned.add(target)
    if base_start <= first_cut { @least_file_size = max(@least_file_size, start) }
    return
  }

  (from, later) = if base_start < start { (base_start, target) } else { (start, base) }
  edit least = @starts.get_or_insert(later, from)
  least = if from <= first_cut { 0 } else { min(least, from) }
}

// A count or a size only adds a hold if it measures a link's target. Any other field is whole too.
fn Holds.add_length(edit self, layout: Layout, tree: Tree, id: NodeId) {
  field = tree.target_of(id)
  if layout.forms[tree.nodes[field].form] is not :link(_) { return }
  top = tree.target_of(field)
  object = tree.nodes[top]
  if layout.forms[tree.nodes[id].form] is :count(_) and layout.forms[object.form] is :array(_) {
    @add_elements(top, object.end - object.start)  // Each element has at least a byte.
  } else if object.end > object.start {
    @ends[top] = object.start
  }
}

fn Holds.add_elements(edit self, array: NodeId, count: Size) {
  edit held = @elements.get_or_insert(array, count)
  held = max(held, count)
}
