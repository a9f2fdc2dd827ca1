// Works out how many bytes can go from each place in a file, before a number in a whole part would
// have to change. It may say more than can go, but never less.

import ./layout { Layout }
import ./pins { Pin }
import ./shape { Alignment }
import ./tree { NodeId, Tree, root }

pub type Room {
  in_leaves: List<Slack>,
  pub readonly in_gaps: List<Slack>,  // There's one for each object, and one for the last gap.
  // How many of an array's first elements have to stay.
  pub readonly fixed_elements: Map<NodeId, Size>,
}

// How many bytes can go from a place. It's shared by all the places in one stretch of the file,
// between which there's no padding to make up for a cut.
pub data Slack { bytes: Int = Int.max_value(), stretch: Size = 0 }

fn Room.unlimited(tree: Tree) -> Room {
  Room {
    in_leaves: List.filled(tree.nodes.size, Slack {}),
    in_gaps: List.filled(tree.objects.size + 1, Slack {}),
    fixed_elements: Map(),
  }
}

pub fn Room.at_end_of(self, tree: Tree, part: NodeId) -> Slack {
  @in_leaves[tree.nodes[part].after - 1]
}

// This is for a change that takes bytes from one place, and leaves every whole part's numbers.
pub fn Room.for_local_cuts(layout: Layout, tree: Tree) -> Room {
  Demands.of(layout, tree, tree.whole).room(layout, tree)
}

// This is for a change that may take other parts with it, which can only move things further. So
// it goes by the whole parts that are sure to stay, and by distances from a place that can't move.
pub fn Room.for_any_removal(layout: Layout, tree: Tree, is_removable: [Bool]) -> Room {
  is_counted = List.filled_by(tree.whole.size, id => tree.whole[id] and not is_removable[id])
  var demands = Demands.of(layout, tree, is_counted)
  demands.starts.retain((_, from) => from == 0)
  demands.ends.retain((_, from) => from == 0)
  demands.room(layout, tree)
}

// What the numbers in some whole parts ask for. `starts` has each part whose start has to keep its
// distance from an earlier offset, with the least such offset, and `ends` is the same for objects'
// ends. An offset that nothing can move counts as 0.
type Demands {
  starts: Map<NodeId, Size> = Map(),
  ends: Map<NodeId, Size> = Map(),
  least_size: Size = 0,
  fixed_elements: Map<NodeId, Size> = Map(),
  pinned: Set<NodeId> = Set(),
}

fn Demands.of(layout: Layout, tree: Tree, is_counted: [Bool]) -> Demands {
  var demands = Demands {}
  settled = settled_size(layout, tree)
  for id in 0..u32(is_counted.size) {
    if not is_counted[id] { continue }
    form = layout.forms[tree.nodes[id].form]
    if form is :file_size(_) { demands.least_size = tree.last_gap.end }
    target = tree.nodes[id].target else continue
    match form {
      :link(link) | :reference(link) => {
        base = tree.base_of(layout, id, link.base)
        (base_start, start) = (tree.nodes[base].start, tree.nodes[target].start)
        if Pin.of(layout, tree, id) is not none {
          demands.pinned.add(target)
          if base_start <= settled { demands.least_size = max(demands.least_size, start) }
        } else {
          (from, later) = if base_start < start { (base_start, target) } else { (start, base) }
          edit least = demands.starts.get_or_insert(later, from)
          least = if from <= settled { 0 } else { min(least, from) }
        }
      }
      :index(_) =>
        demands.fix_elements(tree.nodes[target].parent, Int(tree.nodes[target].index) + 1)
      else => if layout.forms[tree.nodes[target].form] is :link(_) {
        top = tree.target_of(target)
        node = tree.nodes[top]
        if form is :count(_) and layout.forms[node.form] is :array(_) {
          demands.fix_elements(top, node.end - node.start)  // Each element has at least a byte.
        } else if node.end > node.start {
          demands.ends[top] = node.start
        }
      }
    }
  }

  demands
}

// Returns how many bytes at the start of the file no removal can change.
fn settled_size(layout: Layout, tree: Tree) -> Size {
  for id in root..tree.nodes[root].after {
    node = tree.nodes[id]
    is_row = layout.forms[node.form] is :array(_) | :bytes | :text | :zero_terminated
    if is_row and not tree.is_whole(id) { return node.start }
  }

  tree.nodes[root].end
}

fn Demands.fix_elements(edit self, array: NodeId, count: Size) {
  edit fixed = @fixed_elements.get_or_insert(array, count)
  fixed = max(fixed, count)
}

// The slack at one place in the file, for cuts between `from` and there.
type Limit { from: Size, slack: Slack }

fn Limit.for_cut_to(self, end: Size) -> Slack {
  if end > @from { @slack } else { Slack {} }
}

// Adds that this place has to keep its distance from an earlier one. If it had any slack, the old
// limit is forgotten, since a cut that only that one covers may still move it.
fn Limit.hold_from(edit self, from: Size) {
  @from = if @slack.bytes == 0 { min(@from, from) } else { from }
  @slack = Slack { bytes: 0, stretch: @slack.stretch + 1 }
}

// Goes back over some padding, which may grow to make up for a cut.
fn Limit.pass_padding(edit self, size: Size, alignment: Alignment) {
  if alignment == 1 { return }
  @slack = Slack { bytes: (@slack.bytes | (alignment - 1)) - size, stretch: @slack.stretch + 1 }
}

// Goes through the file from its end to its start.
fn Demands.room(take self, layout: Layout, tree: Tree) -> Room {
  var room = Room.unlimited(tree)
  var limit = Limit { from: 0, slack: Slack { bytes: tree.last_gap.end - @least_size, stretch: 1 } }
  var at = tree.last_gap.start
  room.in_gaps[tree.objects.size] = limit.slack
  for position, object in reverse tree.objects {
    top = tree.nodes[object.top]
    if object.is_inside_another {
      if @pinned.has(object.top) { continue }

      // It moves to the end of the object that it's in. If that adds padding, any cut may be
      // undone.
      alignment = max(object.alignment, tree.inner_alignment(layout, object.top))
      if at % alignment != 0 { return Room.unlimited(tree) }
      limit.pass_padding(0, alignment)
      continue
    }

    if @ends.get(object.top) is some(from) { limit.hold_from(from) }
    for id in reverse object.top..top.after {
      node = tree.nodes[id]
      room.in_leaves[id] = limit.for_cut_to(node.end)
      if layout.forms[node.form] is :padding(alignment) {
        limit.pass_padding(node.end - node.start, alignment)
      }

      if @starts.get(id) is some(from) { limit.hold_from(from) }
    }

    limit.pass_padding(object.padding, object.alignment)
    room.in_gaps[position] = limit.for_cut_to(object.gap.end)
    at = top.start - object.padding - object.gap.size()
  }

  room.fixed_elements = take @fixed_elements
  room
}
