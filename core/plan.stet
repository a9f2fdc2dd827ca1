// Works out what's left of a tree after a change. The tree itself is never edited, so a change that
// isn't kept needs no undoing.

import ./tree { NodeId, Tree, root }

// A range includes its start and not its end.
pub type Change =
  | nothing
  | remove_elements(array: NodeId, from: Size, to: Size)
  | cut(string: NodeId, from: Size, to: Size)

type Fate = kept | removed

pub type Plan { pub readonly change: Change, fates: List<Fate> }

pub type Step = enter(NodeId) | leave(NodeId)

pub fn Plan.new(tree: Tree, change: Change) -> Plan {
  var plan = Plan { change, fates: List.filled(tree.nodes.size, Fate.kept) }
  if change is :remove_elements(array, from, to) {
    var element = tree.child(array, from)
    for _ in from..to {
      plan.fates[element] = :removed
      element = tree.nodes[element].after
    }
  }

  plan
}

// Visits the parts that remain of `top`, in the order in which they're written.
pub inline fn Plan.walk(self, tree: Tree, top: NodeId, visit: fn(Step)) {
  var current = top, next = top + 1
  visit(:enter(current))
  loop {
    if next == tree.nodes[current].after {
      visit(:leave(current))
      if current == top { return }
      current = tree.nodes[current].parent
    } else if @fates[next] is :removed {
      next = tree.nodes[next].after
    } else {
      current = next
      next = current + 1
      visit(:enter(current))
    }
  }
}

// Returns the number that each of the old tree's nodes has in the tree of the rebuilt file.
pub fn Plan.renumber(self, before: Tree) -> List<NodeId?> {
  var new_ids = List<NodeId?>.filled(before.nodes.size, none), next = root
  @walk(before, root, step => if step is :enter(id) {
    new_ids[id] = next
    next += 1
  })

  new_ids
}
