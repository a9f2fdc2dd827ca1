// Finds a wider cut that may be possible, where an alignment is in the way of a narrower one.

import ./cuts { Cuts }
import ./layout { Layout }
import ./plan { Change }
import ./shape { Alignment }
import ./tree { Tree }

// Some part can only move by a multiple of each of these. The smallest is first.
pub fn alignments_in(layout: Layout, tree: Tree) -> List<Alignment> {
  var found = Set<Alignment>()
  for id, node in tree.nodes {
    match layout.forms[node.form] {
      :padding(alignment) if tree.is_whole(u32(id)) => found.add(alignment)
      :link(link) if tree.is_whole(u32(id)) and link.base is not :file => found.add(link.alignment)
      :reference(link) => found.add(link.alignment)
      else => {}
    }
  }

  found.keys().filter(alignment => alignment > 1).sorted()
}

// Extends a cut by the fewest items that make its size a multiple of an alignment. Returns none if
// it is one already, or if its string, array or gap ends first.
pub fn widen(
  layout: Layout,
  file: [u8],
  tree: Tree,
  edit cuts: Cuts,
  change: Change,
  alignment: Alignment,
) -> Change? {
  wider: Change = match change {
    :cut(string, from, to) => {
      var end = from + (to - from).round_up(alignment)
      while tree.splits_character(layout, file, string, end) { end += alignment }
      if end > tree.item_count(layout, string) { return none }
      :cut(string, from, end)
    }
    :cut_gaps(from, to) => {
      end = from + (to - from).round_up(alignment)
      if end > tree.end_of_gap(from) { return none }
      :cut_gaps(from, end)
    }
    :remove_elements(array, from, to) => {
      elements = cuts.elements_of(tree, array)
      start = tree.nodes[elements[from]].start
      var last = to - 1
      loop {
        size = tree.nodes[try elements.get(last)].end - start
        if size % alignment == 0 { break }
        wanted = start + size.round_up(alignment)
        last = elements.partition_point(element => tree.nodes[element].end < wanted)
      }

      :remove_elements(array, from, last + 1)
    }
    else => panic("only a run of items is widened")
  }

  if wider == change { none } else { wider }
}
