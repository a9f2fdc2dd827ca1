import random { Rng }
import ../tests/files { Family }
import ./marks
import ./obstacles { Obstacles }
import ./plan { Plan }
import ./reader
import ./writer

// Returns some runs of a row of items, which include the first item alone and all of them.
fn some_runs(edit rng: Rng, count: Size) -> List<(Size, Size)> {
  if count == 0 { return [] }
  var runs: List<(Size, Size)> = [(0, 1), (0, count)]
  for _ in 0..min(2 * count, 12) {
    from = rng.below(count)
    runs.push((from, min(count, from + 1 + rng.below(if rng.chance(0.5) { 4 } else { count }))))
  }

  runs
}

fn some_changes(edit rng: Rng, layout: Layout, tree: Tree) -> List<Change> {
  var changes = some_runs(edit rng, tree.bytes_in_gaps()).map(((a, b)) => Change.cut_gaps(a, b))
  var optional = List<NodeId>()
  for id in 1..u32(tree.nodes.size) {
    node = tree.nodes[id]
    form = layout.forms[node.form]
    if tree.is_object(id) { changes.push(:remove_object(id)) }
    if tree.is_whole(id) { continue }
    if form.can_be_cleared() and node.target is not none {
      optional.push(id)
      changes.push(:clear([id]))
    }

    if form is :record(_) and tree.ancestor_with(node.form, id) is some(place) {
      changes.push(:promote(id, place))
    }

    count = match form {
      :array(_) => tree.child_count(id)
      :bytes | :zero_terminated => node.end - node.start - Int(form is :zero_terminated)
      else => 0
    }

    for (from, to) in some_runs(edit rng, count) {
      changes.push(
        if form is :array(_) { :remove_elements(id, from, to) } else { :cut(id, from, to) }
      )
    }
  }

  for (from, to) in some_runs(edit rng, optional.size) { changes.push(:clear(optional[from..to])) }
  changes
}

fn can_be_made(layout: Layout, file: [u8], tree: Tree, change: Change) -> Bool {
  plan = Plan.new(layout, tree, change) else return false
  writer.build(layout, file, tree, plan) is not none
}

test "a change is only passed over if it really can't be made" {
  set_time_limit(120s)
  family = each(Family.all)
  var ruled_out = 0
  for seed in 0..1500 {
    var rng = random.new(seed)
    (records, file) = family.invent_marked(edit rng) else continue
    layout = Layout.new(records)
    var tree = reader.parse(layout, file)
    marks.apply(layout, file, edit tree)
    var obstacles = Obstacles.new(layout, tree)
    shared_objects = tree.shared_objects(layout)
    for change in some_changes(edit rng, layout, tree) {
      is_ruled_out =
        obstacles.screen.rules_out(layout, tree, shared_objects, edit obstacles.cuts, change)
      ruled_out += Int(is_ruled_out)
      if can_be_made(layout, file, tree, change) {
        expect not is_ruled_out and not obstacles.expects_refusal(tree, change)
      } else {
        obstacles.note_refusal(tree, change)
      }
    }
  }

  expect ruled_out >= 20
}
