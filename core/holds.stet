// Tells some of the changes that can't be made to a file, without rebuilding it. Rebuilding it for
// each one would take quadratic time, with no test being run. It also finds wider cuts that can be
// made, where an alignment is in the way.

import ./layout { Layout }
import ./plan { Change }
import ./room { Room }
import ./shape { Alignment }
import ./tree { NodeId, Tree }

// What's in a part, at the worst. It's `tied` if it has a pointer, the target of a reference or an
// index, or a whole part that has the file's size. Then removing it does more than move what
// follows.
type Content = plain | padded | tied

// All that's in it is about one tree.
pub type Holds {
  // Some part can only move by a multiple of each of these. The smallest is first.
  pub readonly alignments: List<Alignment>,
  contents: List<Content>,
  is_firm: List<Bool>,
  firm_room: Room,  // This is what's left by the whole parts that no removal can take away.
  // This is what's left by all of them, for a change that takes away no other part.
  local_room: Room,
  elements: Map<NodeId, List<NodeId>> = Map(),  // These are the arrays that have been asked about.
  refused: Set<CutKind> = Set(),
  // Where in the file the last wider cut of each kind was.
  last_starts: Map<CutKind, Size> = Map(),
}

// Cuts of one size from one string, gap or plain array all move the other parts alike, so the
// writer gives up all of them or none.
type CutKind = part(NodeId, size: Size) | gap(Size, size: Size)

pub fn Holds.new(layout: Layout, tree: Tree) -> Holds {
  is_firm = firm_parts(layout, tree)
  Holds {
    alignments: alignments_in(layout, tree),
    contents: contents_of(layout, tree),
    firm_room: Room.for_any_removal(layout, tree, is_firm),
    is_firm,
    local_room: Room.for_local_cuts(layout, tree),
  }
}

fn alignments_in(layout: Layout, tree: Tree) -> List<Alignment> {
  var found = Set<Alignment>()
  for id, node in tree.nodes {
    match layout.forms[node.form] {
      :padding(alignment) if tree.is_whole(u32(id)) => found.add(alignment)
      :link(link) if tree.is_whole(u32(id)) and link.base is not :file => found.add(link.alignment)
      :reference(link) => found.add(link.alignment)
      else => {}
    }
  }

  found.keys().filter(alignment => alignment > 1).sorted()
}

fn contents_of(layout: Layout, tree: Tree) -> List<Content> {
  var contents = List.filled(tree.nodes.size, Content.plain)
  for id, node in tree.nodes {
    match layout.forms[node.form] {
      :padding(_) if contents[id] is :plain => contents[id] = :padded
      :file_size(_) if tree.is_whole(u32(id)) => contents[id] = :tied
      :link(_) if node.target is not none => contents[id] = :tied
      :reference(_) | :index(_) => if node.target is some(target) {
        (contents[id], contents[target]) = (:tied, :tied)
      }
      else => {}
    }
  }

  for id, node in reverse tree.nodes {
    if not tree.is_object(u32(id)) and Int(contents[id]) > Int(contents[node.parent]) {
      contents[node.parent] = contents[id]
    }
  }

  contents
}

// Returns which parts can't be removed unless the root is.
fn firm_parts(layout: Layout, tree: Tree) -> List<Bool> {
  var is_firm = List.filled(tree.nodes.size, true)
  for id, node in tree.nodes {
    form = layout.forms[tree.nodes[node.parent].form]
    can_go = (form is :array(_) or form.can_be_cleared()) and not tree.is_whole(node.parent)
    is_firm[id] = is_firm[node.parent] and not can_go
  }

  is_firm
}

// Whether a change is sure to alter a whole part that stays, or to take away one that has to.
pub fn Holds.rule_out(
  edit self,
  layout: Layout,
  tree: Tree,
  shared_objects: Set<NodeId>,
  change: Change,
) -> Bool {
  match change {
    :cut(string, from, to) => to - from > @local_room.at_end_of(tree, string).bytes
    :cut_gaps(from, to) => cuts_too_much(@local_room, tree, from, to)
    :remove_elements(array, from, to) => {
      (first, last) = @ends_of_run(tree, array, from, to)
      room = if @contents[array] is :tied { @firm_room } else { @local_room }
      from < (room.fixed_elements.get(array) else 0)
        or takes_too_much(room, tree, shared_objects, first, last)
    }
    :clear(pointers) => pointers.any(pointer => {
      own_object(tree, shared_objects, pointer) is some(top)
        and takes_too_much(@firm_room, tree, shared_objects, top, top)
    })
    :remove_object(top) => takes_too_much(@firm_room, tree, shared_objects, top, top)
    // Replacing a firm record could take away the very part that holds the others in place.
    :promote(part, place) => {
      not @is_firm[place] and promotes_too_much(@firm_room, layout, tree, part, place)
    }
    :nothing => false
  }
}

// Whether there's no room to cut some unused bytes. It goes by those in the first one's stretch.
fn cuts_too_much(room: Room, tree: Tree, from: Size, to: Size) -> Bool {
  slack = room.in_gaps[tree.gap_with(from)]
  slack.bytes < to - from and room.in_gaps[tree.gap_with(from + slack.bytes)] == slack
}

// Whether there's no room to remove a run of parts, along with the objects that only they link to.
fn takes_too_much(
  room: Room,
  tree: Tree,
  shared_objects: Set<NodeId>,
  first: NodeId,
  last: NodeId,
) -> Bool {
  var pending = [(first, last)].list(), taken = Map<Size, Int>()
  while pending.pop() is some((from, to)) {
    slack = room.at_end_of(tree, to)
    edit total = taken.get_or_insert(slack.stretch, 0)
    total += tree.nodes[to].end - tree.nodes[from].start
    if total > slack.bytes { return true }
    for id in from..tree.nodes[to].after {
      if own_object(tree, shared_objects, id) is some(top) { pending.push((top, top)) }
    }
  }

  false
}

// Whether there's no room to lose the record that a promotion replaces.
fn promotes_too_much(room: Room, layout: Layout, tree: Tree, part: NodeId, place: NodeId) -> Bool {
  (inner, outer) = (tree.nodes[part], tree.nodes[place])
  slack = room.at_end_of(tree, place)
  is_inside = place < part < outer.after
  if not is_inside and room.at_end_of(tree, part) != slack { return false }

  // The part's own padding may grow when it moves, though by less than its alignment.
  lost = outer.end - outer.start - if is_inside { inner.end - inner.start } else { 0 }
  lost > slack.bytes and lost - slack.bytes >= tree.inner_alignment(layout, part)
}

// Returns the object that a part is the only link to.
fn own_object(tree: Tree, shared_objects: Set<NodeId>, id: NodeId) -> NodeId? {
  top = try tree.nodes[id].target
  if tree.nodes[top].parent == id and not shared_objects.has(top) { top } else { none }
}

fn Holds.ends_of_run(
  edit self,
  tree: Tree,
  array: NodeId,
  from: Size,
  to: Size,
) -> (NodeId, NodeId) {
  elements = @elements.get_or_insert_by(array, () => tree.children(array))
  (elements[from], elements[to - 1])
}

pub fn Holds.note_refusal(edit self, tree: Tree, change: Change) {
  if @kind_of(tree, change) is some((kind, _)) { @refused.add(kind) }
}

// Whether the writer has given up a change that's just like this one.
pub fn Holds.expect_refusal(edit self, tree: Tree, change: Change) -> Bool {
  @kind_of(tree, change) is some((kind, _)) and @refused.has(kind)
}

// Also returns where in the file the cut starts.
fn Holds.kind_of(edit self, tree: Tree, change: Change) -> (CutKind, Size)? {
  match change {
    :cut(string, from, to) => (:part(string, to - from), tree.nodes[string].start + from)
    :remove_elements(array, from, to) if @contents[array] is :plain => {
      (first, last) = @ends_of_run(tree, array, from, to)
      start = tree.nodes[first].start
      (:part(array, tree.nodes[last].end - start), start)
    }
    :cut_gaps(from, to) if to <= tree.end_of_gap(from) => {
      position = tree.gap_with(from)
      gap = tree.objects.get(position)?.gap else tree.last_gap
      (:gap(position, to - from), gap.end - (tree.end_of_gap(from) - from))
    }
    else => none
  }
}

// Extends a cut by the fewest items that make its size a multiple of an alignment. Returns none if
// it is one already, or if its string, array or gap ends first.
pub fn Holds.widen(
  edit self,
  layout: Layout,
  file: [u8],
  tree: Tree,
  change: Change,
  alignment: Alignment,
) -> Change? {
  wider: Change = match change {
    :cut(string, from, to) => {
      var end = from + (to - from).round_up(alignment)
      while tree.splits_character(layout, file, string, end) { end += alignment }
      if end > tree.item_count(layout, string) { return none }
      :cut(string, from, end)
    }
    :cut_gaps(from, to) => {
      end = from + (to - from).round_up(alignment)
      if end > tree.end_of_gap(from) { return none }
      :cut_gaps(from, end)
    }
    :remove_elements(array, from, to) => {
      elements = @elements.get_or_insert_by(array, () => tree.children(array))
      start = tree.nodes[elements[from]].start
      var last = to - 1
      loop {
        size = tree.nodes[try elements.get(last)].end - start
        if size % alignment == 0 { break }
        wanted = start + size.round_up(alignment)
        last = elements.partition_point(element => tree.nodes[element].end < wanted)
      }

      :remove_elements(array, from, last + 1)
    }
    else => panic("only a run of items is widened")
  }

  if wider == change { none } else { wider }
}

// Whether a cut gives the same file as the last of its kind that this was asked about. In a long
// row of equal items they all do.
pub fn Holds.repeats_last(edit self, file: [u8], tree: Tree, change: Change) -> Bool {
  (kind, start) = @kind_of(tree, change) else return false
  :part(_, size) | :gap(_, size) = kind
  last_start = @last_starts.get(kind)
  @last_starts[kind] = start
  other = last_start else return false
  (from, to) = (min(start, other), max(start, other))
  not @refused.has(kind) and file[from..to] == file[from + size..to + size]
}
