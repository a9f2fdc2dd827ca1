// Makes valid files for made-up layouts. The package's reader and the plain one have to agree on
// each file that's tried along the way.

import random { Rng }
import shrink { Layout, Record }
import ./composer { compose_file }
import ./inventor {
  invent_records, invent_scopes, invent_table, invent_tangle, mutate, tangle, with_marks,
}
import ./plain { read_plainly }

// Climbs to a valid file that has many parts, and checks that both readers agree along the way.
pub fn invent_file(edit rng: Rng, records: [Record], layout: Layout) -> List<u8>? {
  var file = List.filled(rng.between(8, 60), u8(0)), best: List<u8>? = none, best_score = 0
  for _ in 0..300 {
    parts = read_plainly(records, file)
    shrink.validate(file, layout) catch e {
      expect parts is none
      if best is some(valid) and rng.chance(0.4) {
        file = valid
        mutate(edit rng, edit file, none)
      } else {
        mutate(edit rng, edit file, e.offset)
      }

      continue
    }

    found = parts else panic("the plain reader refuses a file that the package accepts")
    score = found.size + found.count(part => part.target is not none)
    if score >= best_score { (best, best_score) = (file, score) }
    file = best else file
    mutate(edit rng, edit file, none)
  }

  best
}

// Returns a valid file in which some number is likely to be at the edge of its integer.
pub fn compose_valid_file(
  edit rng: Rng,
  records: [Record],
  is_stretched: Bool = true,
) -> List<u8>? {
  for _ in 0..20 {
    file = compose_file(edit rng, records, is_stretched) else continue
    if readers_accept(records, file) { return file }
  }

  none
}

pub fn readers_accept(records: [Record], file: [u8]) -> Bool {
  shrink.validate(file, Layout.new(records)) catch _ {
    expect read_plainly(records, file) is none
    return false
  }

  expect read_plainly(records, file) is not none
  true
}

// Gives most of a valid file's indexes an element. Both readers judge each value that's tried.
fn aim_indexes(edit rng: Rng, records: [Record], take file: List<u8>) -> List<u8> {
  for part in read_plainly(records, file) else panic("the file is valid") {
    :index(index) = part.kind else continue
    for position in rng.sample([-1, 0, 1, 2, 3], 4) {
      value = index.first + position
      if not index.integer.can_hold(value) or value == index.clear or index.reserved.has(value) {
        continue
      }

      var aimed = copy file
      index.integer.store(edit aimed, part.start, value)
      if readers_accept(records, aimed) { file = aimed }
    }
  }

  file
}

// Returns a valid file, most of whose indexes name an element.
pub fn compose_indexed_file(edit rng: Rng, records: [Record]) -> List<u8>? {
  file = try compose_valid_file(edit rng, records, is_stretched: false)
  aim_indexes(edit rng, records, file)
}

// The kinds of layout that can be made up.
pub type Family = small | wide | indexed | emptied | tangled | scoped

// Returns records that are marked at random, and a file that was made without the marks.
pub fn Family.invent_marked(self, edit rng: Rng) -> (List<Record>, List<u8>)? {
  records = match self {
    :small => invent_records(edit rng)
    :wide => invent_records(edit rng, :wide)
    :indexed => invent_records(edit rng, has_indexes: true)
    :emptied => invent_table(edit rng)
    :tangled => tangle()
    :scoped => invent_scopes(edit rng)
  }

  original = try match self {
    :small => invent_file(edit rng, records, Layout.new(records))
    :tangled => some(invent_tangle(edit rng))
    else => compose_indexed_file(edit rng, records)
  }

  (with_marks(edit rng, records), original)
}
