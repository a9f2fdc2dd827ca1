// A cut is a change that takes a run of items from a string, an array or the gaps. This says where
// a cut is in the file, and which cuts are alike.

import ./layout { Layout }
import ./plan { Change }
import ./tree { NodeId, Tree }

// Cuts of one kind have one size, and are from one string, array or gap. They move the other parts
// alike, so the writer refuses all of them or none.
pub type CutKind = part(NodeId, size: Size) | gap(Size, size: Size)

pub data Cut { kind: CutKind, start: Size }

fn Cut.end(self) -> Size {
  :part(_, size) | :gap(_, size) = @kind
  @start + size
}

// In a long row of equal items, all the cuts of one kind give the same file.
pub fn Cut.gives_same_file(self, other: Cut, file: [u8]) -> Bool {
  require @end() <= file.size, other.end() <= file.size

  @kind == other.kind
    and file[min(@start, other.start)..max(@start, other.start)]
      == file[min(@end(), other.end())..max(@end(), other.end())]
}

// The most that removing something from a part may do, from the least to the greatest. It may
// spread if the part has a pointer, the target of a reference or an index, or a whole part that has
// the file's size.
type Effect = moves_what_follows | changes_padding | spreads

// All that's in it is about one tree.
pub type Cuts {
  effects: List<Effect>,
  elements: Map<NodeId, List<NodeId>> = Map(),  // These are the arrays that have been asked about.
}

pub fn Cuts.new(layout: Layout, tree: Tree) -> Cuts {
  var effects = List.filled(tree.nodes.size, Effect.moves_what_follows)
  for id, node in tree.nodes {
    match layout.forms[node.form] {
      :padding(_) if effects[id] is :moves_what_follows => effects[id] = :changes_padding
      :file_size(_) if tree.is_whole(u32(id)) => effects[id] = :spreads
      :link(_) if node.target is not none => effects[id] = :spreads
      :reference(_) | :index(_) => if node.target is some(target) {
        (effects[id], effects[target]) = (:spreads, :spreads)
      }
      else => {}
    }
  }

  for id, node in reverse tree.nodes {
    if not tree.is_object(u32(id)) and Int(effects[id]) > Int(effects[node.parent]) {
      effects[node.parent] = effects[id]
    }
  }

  Cuts { effects }
}

// Whether removing some of an array's elements may do more than move parts and change padding.
pub fn Cuts.may_spread_from(self, array: NodeId) -> Bool { @effects[array] is :spreads }

pub fn Cuts.elements_of(edit self, tree: Tree, array: NodeId) -> edit [NodeId] {
  @elements.get_or_insert_by(array, () => tree.children(array))
}

// Returns none for a change that isn't a cut, or that may do more than move what follows it.
pub fn Cuts.locate(edit self, tree: Tree, change: Change) -> Cut? {
  match change {
    :cut(string, from, to) => {
      Cut { kind: :part(string, to - from), start: tree.nodes[string].start + from }
    }
    :remove_elements(array, from, to) if @effects[array] is :moves_what_follows => {
      elements = @elements_of(tree, array)
      start = tree.nodes[elements[from]].start
      Cut { kind: :part(array, tree.nodes[elements[to - 1]].end - start), start }
    }
    :cut_gaps(from, to) if to <= tree.end_of_gap(from) => {
      position = tree.gap_with(from)
      gap = tree.objects.get(position)?.gap else tree.last_gap
      Cut { kind: :gap(position, to - from), start: gap.end - (tree.end_of_gap(from) - from) }
    }
    else => none
  }
}
