// Works out which table each index is into.

import ./layout { Layout, TableField }
import ./tree { NodeId, Tree, root }

// What the ways from the root to a part say that its table is.
pub type Table =
  | unknown  // No way has been found.
  | missing  // No record of the right name holds the part.
  | empty    // The record's link to it is clear.
  | array(NodeId)
  | several

// Returns a list that has each index's table at the position of its node. To ask about the file
// that a change would leave, have `content_of` give the part that's in another's place, or none for
// one that's removed or cleared.
pub fn find(layout: Layout, tree: Tree, content_of: fn(NodeId) -> NodeId?) -> List<Table> {
  var found = List.filled(tree.nodes.size, Table.unknown)
  for wanted in layout.tables {
    // Going back from each index could take quadratic time, so tables are handed down instead. A
    // part passes one on at most twice: when it's first reached, and when it comes to have several.
    var handed = List.filled(tree.nodes.size, Table.unknown)
    var pending: List<(NodeId, Table)> = [(root, :missing)]
    while pending.pop() is some((place, outer)) {
      id = content_of(place) else continue
      node = tree.nodes[id]
      nearest = if node.form == wanted.record {
        table_of(layout, tree, id, wanted, content_of)
      } else {
        outer
      }

      if handed[id] == nearest or handed[id] is :several { continue }
      handed[id] = if handed[id] is :unknown { nearest } else { :several }

      match layout.forms[node.form] {
        :index(index) => if index.into == wanted { found[id] = handed[id] }
        :link(_) => if node.target is some(target) { pending.push((target, handed[id])) }
        else => {
          var child = id + 1
          while child < node.after {
            pending.push((child, handed[id]))
            child = tree.nodes[child].after
          }
        }
      }
    }
  }

  found
}

fn table_of(
  layout: Layout,
  tree: Tree,
  record: NodeId,
  wanted: TableField,
  content_of: fn(NodeId) -> NodeId?,
) -> Table {
  field = content_of(tree.child(record, wanted.field)) else return :empty
  node = tree.nodes[field]
  if layout.forms[node.form] is not :link(_) { return :array(field) }
  :array(node.target else return :empty)
}
