// Lists what each smallest change makes of a file, with none of the search's shortcuts.

import ./judge { is_simpler }
import ./layout { Layout }
import ./plan { Change, Plan }
import ./reader
import ./tree { NodeId, Tree, root }
import ./writer

// `whole` has an item for each part, in the order in which they're read.
pub fn neighbors_of(layout: Layout, file: [u8], take whole: List<Bool>) -> List<List<u8>> {
  tree = Tree { ..reader.parse(layout, file), whole }
  expect tree.whole.size == tree.nodes.size
  var changes = List.filled_by(tree.bytes_in_gaps(), at => Change.cut_gaps(at, at + 1))
  for id in 0..u32(tree.nodes.size) { changes.append(changes_to(layout, file, tree, id)) }
  for top in tree.shared_objects(layout) {
    if top != root { changes.push(:remove_object(top)) }
  }

  changes.filter_map(change => result_of(layout, file, tree, change))
}

fn result_of(layout: Layout, file: [u8], tree: Tree, change: Change) -> List<u8>? {
  writer.build(layout, file, tree, try Plan.new(layout, tree, change))
}

fn changes_to(layout: Layout, file: [u8], tree: Tree, id: NodeId) -> List<Change> {
  node = tree.nodes[id]
  size = node.end - node.start
  match layout.forms[node.form] {
    :array(_) => List.filled_by(tree.child_count(id), at => :remove_elements(id, at, at + 1))
    :bytes => List.filled_by(size, at => :cut(id, at, at + 1))
    :zero_terminated => List.filled_by(size - 1, at => :cut(id, at, at + 1))
    :text => List.filled_by(size, at => at).filter_map(at => {
      (_, width) = try file[node.start..node.end].decode_char(at)
      Change.cut(id, at, at + width)
    })
    :link(link) | :reference(link) if link.is_optional and node.target is not none => [:clear([id])]
    :index(index) if index.clear is not none and node.target is not none => {
      // Any rebuild may move an empty object, which isn't a reason to clear an index.
      cleared = result_of(layout, file, tree, :clear([id])) else return []
      unchanged = result_of(layout, file, tree, :nothing) else return []
      if is_simpler(cleared, unchanged) { [:clear([id])] } else { [] }
    }
    :record(_) if tree.ancestor_with(node.form, id) is some(place) => [:promote(id, place)]
    else => []
  }
}
