// Rules out some of the changes that a whole part is in the way of, without rebuilding the file.
// Rebuilding it for each one would take quadratic time, with no test being run.

import ./cuts { Cuts }
import ./holds { Holds }
import ./layout { Layout }
import ./plan { Change }
import ./room { RoomMap }
import ./tree { NodeId, Tree }

// All that's in it is about one tree.
pub type Screen {
  is_removable: List<Bool>,
  local_room: RoomMap,      // This is for a change that only moves what follows it.
  spreading_room: RoomMap,  // This is for one that may take other parts with it, even whole ones.
}

pub fn Screen.new(layout: Layout, tree: Tree) -> Screen {
  is_removable = removable_parts(layout, tree)
  Screen {
    local_room: RoomMap.new(layout, tree, Holds.for_local_cuts(layout, tree)),
    spreading_room: RoomMap.new(layout, tree, Holds.for_any_removal(layout, tree, is_removable)),
    is_removable,
  }
}

// Returns which parts could be removed while the root stays.
fn removable_parts(layout: Layout, tree: Tree) -> List<Bool> {
  var is_removable = List.filled(tree.nodes.size, false)
  for id, node in tree.nodes {
    form = layout.forms[tree.nodes[node.parent].form]
    can_go = (form is :array(_) or form.can_be_cleared()) and not tree.is_whole(node.parent)
    is_removable[id] = is_removable[node.parent] or can_go
  }

  is_removable
}

// Whether a change is sure to alter a whole part that stays, or to take away one that has to.
pub fn Screen.rules_out(
  self,
  layout: Layout,
  tree: Tree,
  shared_objects: Set<NodeId>,
  edit cuts: Cuts,
  change: Change,
) -> Bool {
  match change {
    :cut(string, from, to) => to - from > @local_room.at_end_of(tree, string).bytes
    :cut_gaps(from, to) => cuts_too_much(@local_room, tree, from, to)
    :remove_elements(array, from, to) => {
      map = if cuts.may_spread_from(array) { @spreading_room } else { @local_room }
      elements = cuts.elements_of(tree, array)
      map.holds_element(array, from)
        or takes_too_much(map, tree, shared_objects, elements[from], elements[to - 1])
    }
    :clear(pointers) => pointers.any(pointer => {
      own_object(tree, shared_objects, pointer) is some(top)
        and takes_too_much(@spreading_room, tree, shared_objects, top, top)
    })
    :remove_object(top) => takes_too_much(@spreading_room, tree, shared_objects, top, top)
    // Replacing a record that can't be removed could take away the very part that's in the way.
    :promote(part, place) => {
      @is_removable[place] and promotes_too_much(@spreading_room, layout, tree, part, place)
    }
    :nothing => false
  }
}

// Whether there's no room to cut some unused bytes. It goes by those in the first one's segment.
fn cuts_too_much(map: RoomMap, tree: Tree, from: Size, to: Size) -> Bool {
  room = map.at_unused_byte(tree, from)
  room.bytes < to - from and map.at_unused_byte(tree, from + room.bytes) == room
}

// Whether there's no room to remove a run of parts, along with the objects that only they link to.
fn takes_too_much(
  map: RoomMap,
  tree: Tree,
  shared_objects: Set<NodeId>,
  first: NodeId,
  last: NodeId,
) -> Bool {
  var pending = [(first, last)].list(), taken = Map<Size, Int>()
  while pending.pop() is some((from, to)) {
    room = map.at_end_of(tree, to)
    edit total = taken.get_or_insert(room.segment, 0)
    total += tree.nodes[to].end - tree.nodes[from].start
    if total > room.bytes { return true }
    for id in from..tree.nodes[to].after {
      if own_object(tree, shared_objects, id) is some(top) { pending.push((top, top)) }
    }
  }

  false
}

// Whether there's no room to lose the record that a promotion replaces.
fn promotes_too_much(
  map: RoomMap,
  layout: Layout,
  tree: Tree,
  part: NodeId,
  place: NodeId,
) -> Bool {
  (inner, outer) = (tree.nodes[part], tree.nodes[place])
  room = map.at_end_of(tree, place)
  is_inside = place < part < outer.after
  if not is_inside and map.at_end_of(tree, part) != room { return false }

  // The part's own padding may grow when it moves, though by less than its alignment.
  lost = outer.end - outer.start - if is_inside { inner.end - inner.start } else { 0 }
  lost > room.bytes and lost - room.bytes >= tree.inner_alignment(layout, part)
}

// Returns the object that a part is the only link to.
fn own_object(tree: Tree, shared_objects: Set<NodeId>, id: NodeId) -> NodeId? {
  top = try tree.nodes[id].target
  if tree.nodes[top].parent == id and not shared_objects.has(top) { top } else { none }
}
