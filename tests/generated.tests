// Tries the package on made-up layouts and files, and judges it with the plain reader. "The rules"
// here are that each candidate is valid, new and simpler, and that the removals add up.

import random { Rng }
import shrink { Integer, Layout, Record, Removal, TestLimit }
import xxh
import ../core/neighbors { neighbors_of }
import ./composer { range_of }
import ./files { Family, compose_indexed_file, compose_valid_file, invent_file, readers_accept }
import ./inventor { invent_records, invent_scopes, invent_table, invent_tangle, tangle }
import ./plain { read_plainly }
import ./replay { Side, check_one_change, check_removals }

fn rank(file: [u8]) -> (Int, Int, List<u8>) { (file.size, file.count(byte => byte != 0), file) }

// Returns what was removed. The test answers at random, so it keeps changes that no real bug would.
fn reduce_at_random(
  edit rng: Rng,
  records: [Record],
  original: [u8],
  max_tests: TestLimit? = none,
) -> List<Removal> {
  chance = [0.05, 0.2, 0.6][rng.below(3)]
  var seen = Set<List<u8>>(), best = copy original
  reduced = shrink.reduce(original, Layout.new(records), file => {
    expect read_plainly(records, file) is not none
    expect seen.add(file)
    if seen.size == 1 { return file == original }
    expect rank(file) < rank(best)
    is_kept = rng.chance(chance)
    if is_kept { best = file }
    is_kept
  }, max_tests)

  expect reduced.file == best and reduced.tests_run == seen.size
  before = read_plainly(records, original) else panic("the original is valid")
  after = read_plainly(records, best) else panic("every candidate is valid")
  whole = check_removals(
    Side { file: original, parts: before },
    Side { file: best, parts: after },
    reduced.removals,
  )

  if not reduced.was_cut_short and best.size <= 500 {
    expect neighbors_of(Layout.new(records), best, whole)
      .all(file => seen.has(file) or rank(file) >= rank(best))
  }

  reduced.removals
}

// Keeps just one of the first candidates, and stops there.
fn make_one_change(edit rng: Rng, records: [Record], original: [u8]) {
  chosen = rng.between(2, 12)
  var calls = 0
  reduced = shrink.reduce(original, Layout.new(records), _ => {
    calls += 1
    calls == 1 or calls == chosen
  }, max_tests: chosen)

  before = read_plainly(records, original) else panic("the original is valid")
  after = read_plainly(records, reduced.file) else panic("every candidate is valid")
  check_one_change(
    Side { file: original, parts: before },
    Side { file: reduced.file, parts: after },
    reduced.removals,
  )
}

fn try_records(edit rng: Rng, records: [Record]) -> List<Removal> {
  original = invent_file(edit rng, records, Layout.new(records)) else return []
  var removals = List<Removal>()
  for _ in 0..4 {
    removals.append(reduce_at_random(edit rng, records, original))
    make_one_change(edit rng, records, original)
  }

  removals
}

test "under a small layout, candidates are valid, new and simpler, and the removals add up" (
  seed: Int,
) {
  var rng = random.new(seed)
  records = invent_records(edit rng)
  _ = try_records(edit rng, records)
}

fn try_wide_records(edit rng: Rng, records: [Record], original: [u8]) {
  _ = reduce_at_random(edit rng, records, original, max_tests: 60)
  for _ in 0..3 { make_one_change(edit rng, records, original) }

  // A long file that's damaged can read as thousands of nested records. The plain reader keeps a
  // whole path for each, and would run out of memory.
  if original.size > 2000 { return }

  // A number that's damaged may be huge or negative, or only just too large.
  parts = read_plainly(records, original) else panic("the original is valid")
  for part in rng.sample(parts.filter(part => part.kind is :derived | :link | :reference), 6) {
    var damaged = copy original
    edit byte = damaged[rng.between(part.start, part.end - 1)]
    byte = [byte +% 1, byte -% 1, 0x7f, 0x80, 0xff][rng.below(5)]
    if readers_accept(records, damaged) { make_one_change(edit rng, records, damaged) }
  }
}

test "the rules hold with wide integers, large alignments and numbers that only just fit" (
  seed: Int,
) {
  var rng = random.new(seed)
  records = invent_records(edit rng, :wide)
  original = compose_valid_file(edit rng, records) else return
  try_wide_records(edit rng, records, original)
}

test "the rules hold when objects are emptied, and so split or merge" (seed: Int) {
  var rng = random.new(seed)
  records = invent_table(edit rng)
  original = compose_valid_file(edit rng, records) else return
  for _ in 0..4 {
    _ = reduce_at_random(edit rng, records, original, max_tests: 60)
  }
}

test "the rules hold for a tangled graph" (seed: Int) {
  var rng = random.new(seed)
  original = invent_tangle(edit rng)
  _ = reduce_at_random(edit rng, tangle(), original)
  make_one_change(edit rng, tangle(), original)
}

// Replays each candidate against the original, even those that aren't kept. A candidate's removals
// come from running the same search again, and keeping it as the last.
fn check_every_candidate(edit rng: Rng, records: [Record], original: [u8]) -> List<Removal> {
  before = Side {
    file: original,
    parts: read_plainly(records, original) else panic("the original is valid"),
  }

  answers = List.filled_by(20, call => call == 0 or rng.chance(0.15))
  var removals = List<Removal>()
  for last in 2..=answers.size {
    var calls = 0
    reduced = shrink.reduce(original, Layout.new(records), _ => {
      calls += 1
      calls == last or answers[calls - 1]
    }, max_tests: last)

    after = read_plainly(records, reduced.file) else panic("every candidate is valid")
    _ = check_removals(before, Side { file: reduced.file, parts: after }, reduced.removals)
    removals.extend(reduced.removals)
    if not reduced.was_cut_short { break }
  }

  removals
}

test "the rules hold for layouts with indexes" (seed: Int) {
  var rng = random.new(seed)
  records = invent_records(edit rng, has_indexes: true)
  _ = try_records(edit rng, records)
}

test "the rules hold for tables that nest and are shared" (seed: Int) {
  var rng = random.new(seed)
  records = invent_scopes(edit rng)
  original = compose_indexed_file(edit rng, records) else return
  _ = reduce_at_random(edit rng, records, original)
}

test "the rules hold for wide indexes" (seed: Int) {
  var rng = random.new(seed)
  records = invent_records(edit rng, :wide, has_indexes: true)
  original = compose_indexed_file(edit rng, records) else return
  try_wide_records(edit rng, records, original)
}

test "in every candidate, each index names its own element, however its tables nest" {
  set_time_limit(120s)
  var named = 0, cleared = 0, promoted = 0
  for seed in 0..300 {
    var rng = random.new(seed)
    records = invent_scopes(edit rng)
    original = compose_indexed_file(edit rng, records) else continue
    parts = read_plainly(records, original) else panic("the original is valid")
    named += parts.count(part => part.kind is :index(_) and part.target is not none)
    for removal in check_every_candidate(edit rng, records, original) {
      cleared += Int(removal.what is :link and removal.path.ends_with(".pick"))
      promoted += Int(removal.what is :replaced_by(_))
    }
  }

  expect named >= 300 and cleared >= 100 and promoted >= 100
}

test "the rules hold for layouts with marks" (family: Family, seed: Int) {
  var rng = random.new(seed)
  (records, original) = family.invent_marked(edit rng) else return
  _ = reduce_at_random(edit rng, records, original, max_tests: 300)
  try_wide_records(edit rng, records, original)
}

test "in every candidate, each marked part is gone or is as it was" {
  set_time_limit(120s)
  family = each(Family.all)
  var marked = 0, removals = 0
  for seed in 0..300 {
    var rng = random.new(seed)
    (records, original) = family.invent_marked(edit rng) else continue
    parts = read_plainly(records, original) else panic("the original is valid")
    if not parts.any(part => part.is_whole) { continue }
    marked += 1
    removals += check_every_candidate(edit rng, records, original).size
    _ = reduce_at_random(edit rng, records, original, max_tests: 300)
  }

  expect marked >= 50 and removals >= 100
}

test "reducing a reduced file finds nothing more" (seed: Int) {
  var rng = random.new(seed)
  original = invent_tangle(edit rng)
  layout = Layout.new(tangle())
  once = shrink.reduce(original, layout, file => file == original or xxh.xxh64(file) % 4 == 0)
  twice = shrink.reduce(once.file, layout, file => file == original or xxh.xxh64(file) % 4 == 0)
  expect twice.file == once.file and twice.removals.is_empty()
}

test "the made-up layouts lead to every kind of removal" {
  var counts = [0; 5]
  for seed in 0..400 {
    var rng = random.new(seed)
    records = invent_records(edit rng)
    for removal in try_records(edit rng, records) {
      kind = match removal.what {
        :elements(_, _) => 0
        :link => 1
        :bytes(_) => 2
        :replaced_by(_) => 3
        :unused_bytes(_) => 4
      }

      counts[kind] += 1
    }
  }

  expect counts.all(count => count >= 20)
}

// A plain `stet test` tries few seeds, and numbers that outgrow their integers need many.
test "the wide layouts have every integer, and reach the edges of the narrow ones" {
  set_time_limit(120s)
  var used = Set<Integer>(), at_greatest = Set<Integer>(), at_least = Set<Integer>()
  for seed in 0..3000 {
    var rng = random.new(seed)
    records = invent_records(edit rng, :wide)
    original = compose_valid_file(edit rng, records) else continue
    try_wide_records(edit rng, records, original)
    for part in read_plainly(records, original) else panic("the original is valid") {
      (integer, value) = part.number else continue
      used.add(integer)
      if value == range_of(integer).0 { at_least.add(integer) }
      if value == range_of(integer).1 { at_greatest.add(integer) }
    }
  }

  expect used == Set.of(Integer.all)
  expect at_greatest == Set.of(Integer.all.filter(integer => integer.size <= 2))
  expect at_least.has(:signed_byte)
}
