// Works out which parts have to stay whole. That's done once, in the original, and then carried
// from each file to the next. A shared object so stays whole after the link that marked it has
// gone.

import ./layout { Layout, Mark }
import ./tree { NodeId, Tree }

// Marks the parts of a file that its layout says are whole.
pub fn apply(layout: Layout, file: [u8], edit tree: Tree) {
  if layout.marks.is_empty() { return }
  var is_marked = List.filled(tree.nodes.size, false)
  for mark in layout.marks {
    var parts = fields_with(layout, file, tree, mark)
    for _ in 0..mark.depth { parts = one_level_down(tree, parts) }
    for id in parts { is_marked[id] = true }
  }

  set(edit tree, is_marked)
}

// Marks each part of a rebuilt file that was whole before. `sources` says which part it came from.
pub fn carry(layout: Layout, before: Tree, edit after: Tree, sources: [NodeId]) {
  if not before.has_marks() { return }
  var is_marked = sources.map(source => before.is_whole(source))

  // Empty objects that end up at one offset are read as one, which has only one source.
  for id, node in after.nodes {
    if layout.forms[node.form] is :link(_) and node.target is some(target) {
      if before.is_whole(before.target_of(sources[id])) { is_marked[target] = true }
    }
  }

  set(edit after, is_marked)
}

// Returns the mark's field in each record that has it, and that has chosen the mark's case.
fn fields_with(layout: Layout, file: [u8], tree: Tree, mark: Mark) -> Set<NodeId> {
  field = layout.records[mark.record].fields[mark.field]
  var found = Set<NodeId>()
  for id, node in tree.nodes {
    if node.form != mark.record { continue }
    if field.tag is some((position, integer)) {
      tag = integer.load(file, tree.nodes[tree.child(u32(id), position)].start)
      case = if field.cases.any(((value, _)) => tag == value) { tag } else { none }
      if case != mark.case { continue }
    }

    found.add(tree.child(u32(id), mark.field))
  }

  found
}

// Returns the elements of some arrays, or the targets of some links or references.
fn one_level_down(tree: Tree, parts: Set<NodeId>) -> Set<NodeId> {
  var found = Set<NodeId>()
  for id in parts {
    found.extend(if tree.nodes[id].target is some(target) { [target] } else { tree.children(id) })
  }

  found
}

// All that's in a marked part is whole too. An object that it links to isn't in it.
fn set(edit tree: Tree, take is_marked: List<Bool>) {
  for id, node in tree.nodes {
    if is_marked[node.parent] and not tree.is_object(u32(id)) { is_marked[id] = true }
  }

  tree.whole = is_marked
}
