// What the search knows of the changes that can't be made to one tree.

import ./cuts { Cut, CutKind, Cuts }
import ./layout { Layout }
import ./plan { Change }
import ./screen { Screen }
import ./shape { Alignment }
import ./tree { Tree }
import ./widening

pub data Obstacles {
  cuts: Cuts,
  screen: Screen,
  alignments: List<Alignment>,  // A cut that's refused is widened to each of these in turn.
  refused: Set<CutKind> = Set(),
  last_widened: Map<CutKind, Cut> = Map(),
}

pub fn Obstacles.new(layout: Layout, tree: Tree) -> Obstacles {
  Obstacles {
    cuts: Cuts.new(layout, tree),
    screen: Screen.new(layout, tree),
    alignments: widening.alignments_in(layout, tree),
  }
}

pub fn Obstacles.note_refusal(edit self, tree: Tree, change: Change) {
  if @cuts.locate(tree, change) is some(cut) { @refused.add(cut.kind) }
}

// Whether the writer has refused a change that's just like this one.
pub fn Obstacles.expects_refusal(edit self, tree: Tree, change: Change) -> Bool {
  @cuts.locate(tree, change) is some(cut) and @refused.has(cut.kind)
}
