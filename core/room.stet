// Works out how many bytes can go from each place in a file, before something that's held in place
// would have to move. It may say more than can go, but never less.

import ./holds { Holds }
import ./layout { Layout }
import ./shape { Alignment }
import ./tree { NodeId, Tree }

// How many bytes can go from a place. Padding and holds divide the file into numbered segments, and
// all the places in one segment share its room.
pub data Room { bytes: Int = Int.max_value(), segment: Size = 0 }

const unlimited = Room {}

pub type RoomMap {
  in_leaves: List<Room>,
  in_gaps: List<Room>,  // There's one for each object, and one for the last gap.
  held_elements: Map<NodeId, Size> = Map(),
}

pub fn RoomMap.at_end_of(self, tree: Tree, part: NodeId) -> Room {
  @in_leaves[tree.nodes[part].after - 1]
}

// `at` counts through the gaps as if they were one string.
pub fn RoomMap.at_unused_byte(self, tree: Tree, at: Size) -> Room { @in_gaps[tree.gap_with(at)] }

pub fn RoomMap.holds_element(self, array: NodeId, position: Size) -> Bool {
  position < (@held_elements.get(array) else 0)
}

fn RoomMap.without_limits(tree: Tree) -> RoomMap {
  RoomMap {
    in_leaves: List.filled(tree.nodes.size, unlimited),
    in_gaps: List.filled(tree.objects.size + 1, unlimited),
  }
}

// A cut moves what follows it, so this sweeps through the file from its end to its start.
pub fn RoomMap.new(layout: Layout, tree: Tree, take holds: Holds) -> RoomMap {
  var map = RoomMap.without_limits(tree)
  spare = tree.last_gap.end - holds.least_file_size
  var sweep = Sweep { from: 0, room: Room { bytes: spare, segment: 1 } }
  var at = tree.last_gap.start
  map.in_gaps[tree.objects.size] = sweep.room
  for position, object in reverse tree.objects {
    top = tree.nodes[object.top]
    if object.is_inside_another {
      if holds.pinned.has(object.top) { continue }

      // It moves to the end of the object that it's in. If that adds padding, any cut may be
      // undone.
      alignment = max(object.alignment, tree.inner_alignment(layout, object.top))
      if at % alignment != 0 { return RoomMap.without_limits(tree) }
      sweep.pass_padding(0, alignment)
      continue
    }

    if holds.ends.get(object.top) is some(from) { sweep.pass_hold(from) }
    for id in reverse object.top..top.after {
      node = tree.nodes[id]
      map.in_leaves[id] = sweep.room_before(node.end)
      if layout.forms[node.form] is :padding(alignment) {
        sweep.pass_padding(node.end - node.start, alignment)
      }

      if holds.starts.get(id) is some(from) { sweep.pass_hold(from) }
    }

    sweep.pass_padding(object.padding, object.alignment)
    map.in_gaps[position] = sweep.room_before(object.gap.end)
    at = top.start - object.padding - object.gap.size()
  }

  map.held_elements = take holds.elements
  map
}

// The room at the place that the sweep has come to. It's only for cuts after the offset `from`,
// since an earlier one moves both ends of the distance that's held.
type Sweep { from: Size, room: Room }

fn Sweep.room_before(self, end: Size) -> Room {
  if end > @from { @room } else { unlimited }
}

// Goes back over a place that has to keep its distance from an earlier offset. If there was any
// room here, the later hold is forgotten, since a cut that only it covers may still be possible.
fn Sweep.pass_hold(edit self, from: Size) {
  @from = if @room.bytes == 0 { min(@from, from) } else { from }
  @room = Room { bytes: 0, segment: @room.segment + 1 }
}

// Goes back over some padding. What follows it can only move by a multiple of the alignment, so its
// room is rounded down to one. The padding can make up for more, by growing from its size to one
// less than the alignment. For a power of two, setting the low bits both rounds down and adds that.
fn Sweep.pass_padding(edit self, size: Size, alignment: Alignment) {
  if alignment == 1 { return }
  @room = Room { bytes: (@room.bytes | (alignment - 1)) - size, segment: @room.segment + 1 }
}
