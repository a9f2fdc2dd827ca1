// Tries the package on large, regular files, where a slip costs time or tests and not correctness.

import random { Rng }
import shrink { Layout, Link, Record, Shape }

// Where a cell's second link leads. Its first leads to the next cell.
type Wiring = nowhere | itself | previous | two_back | two_on | head | halfway_back

fn Wiring.target(self, index: Int) -> Int? {
  match self {
    :nowhere => none
    :itself => index
    :previous => index - 1
    :two_back => index - 2
    :two_on => index + 2
    :head => 0
    :halfway_back => index / 2
  }
}

type CellCount = Int where 100 <= it <= 1000

test "one needed cell is found however a list is wired, and mostly in few tests" (
  wiring: Wiring,
  is_ring: Bool,
  count: CellCount,
  seed: Int,
) {
  cell = Shape.link(Link { integer: :u16le, to: :record("Cell"), is_optional: true })
  layout = Layout.new([
    Record { name: "List", fields: [("head", cell)] },
    Record { name: "Cell", fields: [("letters", :opaque(2)), ("next", cell), ("other", cell)] },
  ])

  var rng = random.new(seed), file: List<u8> = [2, 0]
  needed = rng.below(count)
  for index in 0..count {
    file.extend(if index == needed { "xy" } else { ".." })
    for target in [some(index + 1), wiring.target(index)] {
      offset = match target {
        some(other) if is_ring or 0 <= other < count => 2 + 6 * other.floor_mod(count)
        else => 0
      }

      file.put_le16(u16(offset))
    }
  }

  reduced = shrink.reduce(file, layout, candidate => candidate.contains("xy"))
  expect reduced.file == [2, 0, 'x', 'y', 0, 0, 0, 0]

  // The stride follows the largest child. When that's far away, it may remove only a cell or two.
  expect reduced.tests_run
    <= if wiring is :halfway_back { 2 * count } else { count.bit_width().pow(2) }
}
