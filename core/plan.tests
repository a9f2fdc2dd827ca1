import random
import ../tests/files { compose_indexed_file }
import ../tests/helpers { of_fields }
import ../tests/inventor { invent_scopes, invent_tangle, tangle }
import ./reader
import ./samples { four_tasks, mesh, schedule, three_edges }
import ./shape { Link, Shape }
import ./tree { Node }

// Whether a file with the same parts, in the same order, would pass as the result of a change.
fn passes_for(layout: Layout, file: [u8], change: Change, rebuilt: [u8]) -> Bool {
  before = reader.parse(layout, file)
  after = reader.parse(layout, rebuilt)
  expect after.nodes.size == before.nodes.size
  plan = Plan.new(layout, before, change) else panic("the change is possible")
  plan.has_same_pointers(layout, before, after, List.filled_by(after.nodes.size, id => u32(id)))
}

test "a rebuilt file fails the check if a reference has strayed, or is wrongly clear" {
  expect passes_for(schedule(), four_tasks, :nothing, four_tasks)
  (at, offset) = each((8, 1), (12, 7), (12, 0), (3, 4))
  var strayed = copy four_tasks
  strayed[at] = u8(offset)
  expect not passes_for(schedule(), four_tasks, :nothing, strayed)
}

test "a rebuilt file fails the check if a link leads to its target's twin, or wasn't cleared" {
  link = Shape.link(Link { integer: :byte, to: :opaque(1), is_optional: true })
  layout = of_fields([("a", link), ("b", link), ("c", link)])
  file: List<u8> = [3, 4, 3, 'x', 'x']
  expect not passes_for(layout, file, :nothing, [3, 4, 4, 'x', 'x'])
  expect not passes_for(layout, file, :clear([3]), file)
  expect passes_for(layout, file, :clear([3]), [3, 4, 0, 'x', 'x'])
}

test "a rebuilt file fails the check if an index names another element" {
  expect passes_for(mesh(), three_edges, :nothing, three_edges)
  expect not passes_for(mesh(), three_edges, :nothing, three_edges[..11] + [2])
}

// A slow model of a removal. It mends one link at a time, and starts again after each.
fn kept_without(layout: Layout, tree: Tree, part: NodeId) -> Set<NodeId>? {
  var removed = Set.of([part])
  while not removed.has(root) {
    var kept = Set<NodeId>(), pending: List<NodeId> = [root]
    while pending.pop() is some(id) {
      if removed.has(id) or not kept.add(id) { continue }
      pending.append(tree.children(id))
      if layout.forms[tree.nodes[id].form] is :link(_) and tree.nodes[id].target is some(target) {
        pending.push(target)
      }
    }

    var holder = kept.keys().first_where(id => {
      is_required = match layout.forms[tree.nodes[id].form] {
        :link(link) | :reference(link) => not link.is_optional
        :index(index) => index.clear is none
        else => false
      }

      is_required and tree.nodes[id].target is some(target) and not kept.has(target)
    }) else return kept

    while holder != root
        and layout.forms[tree.nodes[tree.nodes[holder].parent].form] is not (:array(_) | :link(_)) {
      holder = tree.nodes[holder].parent
    }

    removed.add(holder)
  }

  none
}

test "a removal takes with it no more than it has to" (seed: Int) {
  var rng = random.new(seed)
  check_each_removal(Layout.new(tangle()), invent_tangle(edit rng))
}

test "a removal that spreads through indexes takes no more than it has to" (seed: Int) {
  var rng = random.new(seed)
  records = invent_scopes(edit rng)
  check_each_removal(Layout.new(records), compose_indexed_file(edit rng, records) else return)
}

fn check_each_removal(layout: Layout, file: [u8]) {
  tree = reader.parse(layout, file)
  ids = List.filled_by(tree.nodes.size, id => u32(id))
  for id in ids[1..] {
    Node { parent, index, .. } = tree.nodes[id]
    change: Change = match layout.forms[tree.nodes[parent].form] {
      :array(_) => :remove_elements(parent, index, index + 1)
      :link(_) => :remove_object(id)
      else => continue
    }

    kept = Plan.new(layout, tree, change).map(plan => Set.of(ids.filter(part => plan.keeps(part))))
    expect kept == kept_without(layout, tree, id)
  }
}
