// Tries the package on made-up layouts and files, and judges it with the plain reader.

import random { Rng }
import shrink { Layout, Record }
import ./inventor { invent_records, mutate }
import ./plain { read_plainly }

// Climbs to a valid file that has many parts, and checks that both readers agree along the way.
fn invent_file(edit rng: Rng, records: [Record], layout: Layout) -> List<u8>? {
  var file = List.filled(rng.between(8, 60), u8(0)), best: List<u8>? = none, best_score = 0
  for _ in 0..300 {
    parts = read_plainly(records, file)
    shrink.validate(file, layout) catch e {
      expect parts is none
      if best is some(valid) and rng.chance(0.4) {
        file = valid
        mutate(edit rng, edit file, none)
      } else {
        mutate(edit rng, edit file, e.offset)
      }

      continue
    }

    found = parts else panic("the plain reader refuses a file that the package accepts")
    score = found.size + found.count(part => part.target is not none)
    if score >= best_score { (best, best_score) = (file, score) }
    file = best else file
    mutate(edit rng, edit file, none)
  }

  best
}

fn rank(file: [u8]) -> (Int, Int, List<u8>) { (file.size, file.count(byte => byte != 0), file) }

fn try_seed(seed: Int) {
  var rng = random.new(seed)
  records = invent_records(edit rng)
  layout = Layout.new(records)
  original = invent_file(edit rng, records, layout) else return

  // A test that answers at random keeps changes that no real bug would.
  for chance in [0.05, 0.2, 0.6] {
    var seen = Set<List<u8>>(), best = copy original
    reduced = shrink.reduce(original, layout, file => {
      expect read_plainly(records, file) is not none
      expect seen.add(file)
      if seen.size == 1 { return file == original }
      expect rank(file) < rank(best)
      is_kept = rng.chance(chance)
      if is_kept { best = file }
      is_kept
    })

    expect reduced.file == best and reduced.tests_run == seen.size
  }
}

test "every candidate is valid, new and simpler, under any layout" (seed: Int) { try_seed(seed) }
