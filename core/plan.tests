import ./reader
import ./samples { four_tasks, of_fields, schedule }
import ./shape { Link, Shape }

// Whether a file with the same parts, in the same order, would pass as the result of a change.
fn passes_for(layout: Layout, file: [u8], change: Change, rebuilt: [u8]) -> Bool {
  before = reader.parse(layout, file)
  after = reader.parse(layout, rebuilt)
  expect after.nodes.size == before.nodes.size
  plan = Plan.new(layout, before, change) else panic("the change is possible")
  plan.has_same_links(layout, before, after, List.filled_by(after.nodes.size, id => u32(id)))
}

test "a valid file doesn't pass if a reference has strayed, or is clear when it shouldn't be" {
  expect passes_for(schedule(), four_tasks, :nothing, four_tasks)
  (at, offset) = each((8, 1), (12, 7), (12, 0), (3, 4))
  var strayed = copy four_tasks
  strayed[at] = u8(offset)
  expect not passes_for(schedule(), four_tasks, :nothing, strayed)
}

test "nor does it if a link leads to a twin of its target, or wasn't cleared" {
  link = Shape.link(Link { integer: :byte, to: :opaque(1), is_optional: true })
  layout = of_fields([("a", link), ("b", link), ("c", link)])
  file: List<u8> = [3, 4, 3, 'x', 'x']
  expect not passes_for(layout, file, :nothing, [3, 4, 4, 'x', 'x'])
  expect not passes_for(layout, file, :clear(3), file)
  expect passes_for(layout, file, :clear(3), [3, 4, 0, 'x', 'x'])
}
