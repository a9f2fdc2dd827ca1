// Works out what's left of a tree after a change. The tree itself is never edited, so a change that
// isn't kept needs no undoing.

import ./layout { Layout }
import ./tree { NodeId, Tree, root }

// A range includes its start and not its end.
pub type Change =
  | nothing
  | remove_elements(array: NodeId, from: Size, to: Size)
  | cut(string: NodeId, from: Size, to: Size)

// A part is `unreached` if it's inside one that was removed, or if no link leads to it any more.
type Fate = unreached | kept | removed

pub type Plan { pub readonly change: Change, fates: List<Fate> }

pub type Step = enter(NodeId) | leave(NodeId)

pub fn Plan.new(layout: Layout, tree: Tree, change: Change) -> Plan {
  var plan = Plan { change, fates: List.filled(tree.nodes.size, Fate.unreached) }
  if change is :remove_elements(array, from, to) {
    var element = tree.child(array, from)
    for _ in from..to {
      plan.fates[element] = :removed
      element = tree.nodes[element].after
    }
  }

  plan.reach(layout, tree)
  plan
}

pub fn Plan.keeps(self, id: NodeId) -> Bool { @fates[id] is :kept }

// Marks all that can still be reached from the root.
fn Plan.reach(edit self, layout: Layout, tree: Tree) {
  var pending: List<NodeId> = [root]
  while pending.pop() is some(top) {
    if @fates[top] is not :unreached { continue }
    var id = top
    while id < tree.nodes[top].after {
      node = tree.nodes[id]
      if @fates[id] is :removed {
        id = node.after
        continue
      }

      @fates[id] = :kept
      if node.target is some(target) and layout.forms[node.form] is :link(_) {
        pending.push(target)
      }

      id += 1
    }
  }
}

// Visits the parts that remain of `top`, in the order in which they're written.
pub inline fn Plan.walk(self, tree: Tree, top: NodeId, visit: fn(Step)) {
  var current = top, next = top + 1
  visit(:enter(current))
  loop {
    if next == tree.nodes[current].after {
      visit(:leave(current))
      if current == top { return }
      current = tree.nodes[current].parent
    } else if @fates[next] is :removed {
      next = tree.nodes[next].after
    } else {
      current = next
      next = current + 1
      visit(:enter(current))
    }
  }
}

// Returns the node of the old tree that each node of the rebuilt file's tree came from.
pub fn Plan.sources(self, layout: Layout, before: Tree, after: Tree) -> List<NodeId> {
  var sources = List.filled(after.nodes.size, root)
  var is_matched = List.filled(after.nodes.size, false)
  var pending: List<(NodeId, NodeId)> = [(root, root)]
  while pending.pop() is some((old_top, new_top)) {
    if replace(edit is_matched[new_top], true) { continue }
    var next = new_top
    @walk(before, old_top, step => if step is :enter(id) {
      old_node = before.nodes[id]
      new_node = after.nodes[next]
      if new_node.form != old_node.form { panic("a rebuilt file should read back as planned") }
      if new_node.target is some(target) and layout.forms[new_node.form] is :link(_) {
        pending.push((old_node.target else panic("a rebuilt file has no new links"), target))
      }

      sources[next] = id
      next += 1
    })
  }

  sources
}
