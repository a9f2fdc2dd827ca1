// What the reader found in a file: where each part is, and how the parts nest.

import ./layout { FormId, Layout }

// A position in a tree's nodes.
pub type NodeId = u32

pub const root: NodeId = 0

// The nodes are in preorder, so a node's descendants are the ones between it and `after`, and a
// walk of any depth needs no recursion.
pub data Node {
  form: FormId,
  parent: NodeId,  // The root is its own parent.
  index: u32,      // Which of its parent's fields or elements it is.
  after: NodeId,
  target: NodeId? = none,  // What a count or a size measures.
  start: Size,
  end: Size,
}

pub data Tree { nodes: List<Node> = [] }

pub fn Tree.children(self, parent: NodeId) -> List<NodeId> {
  var children = List<NodeId>(), next = parent + 1
  while next < @nodes[parent].after {
    children.push(next)
    next = @nodes[next].after
  }

  children
}

pub fn Tree.child(self, parent: NodeId, index: Size) -> NodeId {
  var child = parent + 1
  for _ in 0..index { child = @nodes[child].after }
  child
}

pub fn Tree.child_count(self, parent: NodeId) -> Size {
  var last_child = @nodes[parent].after - 1
  if last_child == parent { return 0 }
  while @nodes[last_child].parent != parent { last_child = @nodes[last_child].parent }
  Int(@nodes[last_child].index) + 1
}

// Names a part as a user would, as in "Scene.nodes[2].name".
pub fn Tree.path(self, layout: Layout, id: NodeId) -> Text {
  var steps = List<Text>(), node = id
  while node != root {
    Node { parent, index, .. } = @nodes[node]
    match layout.forms[@nodes[parent].form] {
      :record(record) => steps.push(".{layout.records[record].fields[index].name}")
      else => steps.push("[{index}]")
    }

    node = parent
  }

  steps.reverse()
  layout.records[0].name + steps.join("")
}
