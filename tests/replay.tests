// Checks that a reduced file is the original less exactly what its list of removals says, and that
// each link or index still leads to what it did, or to the replacement that the list names.
// A part that was whole in the original has to be gone, or else the same.

import shrink { Removal, Removed }
import ./plain { Part }

pub data Side { file: [u8], parts: [Part] }

// An object, and the unused bytes just before it. The end of the file has no object.
data Stretch { unused: List<u8>, object: Int? }

// What a file is a row of. An object is named by its position in the original's parts.
type Piece = unused(u8) | object(Int)

type Replay {
  before: Side,
  after: Side,
  removals: [Removal],
  used: Set<Int> = Set(),
  pairs: Set<(Int, Int)> = Set(),
  places: Map<Int, Int> = Map(),      // The old part whose place each new one has.
  references: List<(Int, Int)> = [],  // The old and new targets of references and indexes.
}

// Returns whether each part that remains was whole in the original.
pub fn check_removals(before: Side, after: Side, removals: [Removal]) -> List<Bool> {
  var was_whole = List.filled(after.parts.size, false)
  for (old_id, new_id) in replayed(before, after, removals).pairs {
    if before.parts[old_id].is_whole { was_whole[new_id] = true }
  }

  was_whole
}

// More can be said of a single change, since nothing has had the chance to move and move back.
pub fn check_one_change(before: Side, after: Side, removals: [Removal]) {
  replay = replayed(before, after, removals)
  for (old_id, new_id) in replay.pairs {
    if before.parts[old_id].kind is not :padding { continue }
    if after.bytes_of(new_id).size == before.bytes_of(old_id).size {
      expect after.bytes_of(new_id) == before.bytes_of(old_id)
    }
  }

  // Objects keep their order, and unused bytes stay between the same ones.
  var old_row = List<Piece>(), new_row = List<Piece>()
  for stretch in before.stretches() {
    for byte in stretch.unused { old_row.push(:unused(byte)) }
    if stretch.object is some(id) { old_row.push(:object(id)) }
  }

  for stretch in after.stretches() {
    padding_start = (stretch.unused.find_last_where(byte => byte != 0) else -1) + 1
    kept = if stretch.object is none { stretch.unused.size } else { padding_start }
    for byte in stretch.unused[..kept] { new_row.push(:unused(byte)) }
    if stretch.object is some(id) and after.has_content(id) {
      new_row.push(:object(replay.places[id]))
    }
  }

  expect is_subsequence(new_row, old_row)
}

fn replayed(before: Side, after: Side, removals: [Removal]) -> Replay {
  var replay = Replay { before, after, removals }
  replay.compare(0, 0)

  // A reference can't be what keeps its target in the file, so that has been paired by now.
  for (old_target, new_target) in copy replay.references {
    expect replay.pairs.has((replay.replacement_of(old_target), new_target))
  }

  // What was shared is still shared, and no link has strayed to a part that only looks the same.
  solid = replay.pairs.filter(((_, new_id)) => after.has_content(new_id))
  expect Set.of(solid.map(pair => pair.0)).size == solid.size
  expect Set.of(solid.map(pair => pair.1)).size == solid.size

  replay.compare_unused_bytes()
  expect replay.used.size == removals.size
  expect removals.map(removal => removal.offset).is_sorted()
  replay
}

fn Side.bytes_of(self, id: Int) -> [u8] { @file[@parts[id].start..@parts[id].end] }

// Objects that are empty, or only padding, can't be told apart when they're at one offset.
fn Side.has_content(self, id: Int) -> Bool {
  part = @parts[id]
  if part.children.is_empty() { return part.kind is not :padding and part.end > part.start }
  part.children.any(child => @has_content(child))
}

fn Side.stretches(self) -> List<Stretch> {
  var objects = List<Int>(), stretches = List<Stretch>(), end = 0
  for id, part in @parts {
    if part.alignment is not none { objects.push(id) }
  }

  for id in objects.sorted_by(id => (@parts[id].start, @parts[id].end)) {
    Part { start, alignment, .. } = @parts[id]
    var unused = copy @file[min(end, start)..start]
    if end.round_up(alignment else 1) == start and unused.all(byte => byte == 0) { unused.clear() }
    stretches.push(Stretch { unused, object: id })
    end = max(end, @parts[id].end)
  }

  stretches + [Stretch { unused: @file[end..], object: none }]
}

fn Replay.compare_unused_bytes(edit self) {
  was = @before.stretches().flat_map(stretch => stretch.unused)
  now = @after.stretches().flat_map(stretch => stretch.unused)
  old_others = was.filter(byte => byte != 0)
  new_others = now.filter(byte => byte != 0)
  expect is_subsequence(new_others, old_others)

  lost_zeros = max(was.count(byte => byte == 0) - now.count(byte => byte == 0), 0)
  lost = old_others.size - new_others.size + lost_zeros
  listed = @removal_of(@before.parts[0], what => what is :unused_bytes(_))
  expect if lost == 0 { listed is none } else { listed == :unused_bytes(lost) }
}

// Finds the removal that's about a part, if there is one.
fn Replay.removal_of(edit self, part: Part, matches: fn(Removed) -> Bool) -> Removed? {
  index = try @removals.find_where(removal => {
    removal.path == part.path and removal.offset == part.start and matches(removal.what)
  })

  @used.add(index)
  @removals[index].what
}

fn Replay.replacement_of(edit self, id: Int) -> Int {
  part = @before.parts[id]
  if part.kind is not :record(_) { return id }
  what = @removal_of(part, what => what is :replaced_by(_)) else return id
  replacement = @before.parts.find_where(other => {
    other.kind == part.kind and what == :replaced_by(other.path)
  }) else panic("a replacement is a record of the same type")

  expect @before.parts_below(id).has(replacement)
  replacement
}

// Returns all that's in a part, or that its links and references lead to.
fn Side.parts_below(self, top: Int) -> Set<Int> {
  var found = Set<Int>(), pending: List<Int> = [top]
  while pending.pop() is some(id) {
    var next = copy @parts[id].children
    if @parts[id].target is some(target) { next.push(target) }
    pending.append(next.filter(other => found.add(other)))
  }

  found
}

fn Replay.compare(edit self, place: Int, new_id: Int) {
  old_id = @replacement_of(place)
  if old_id != place or not @places.has(new_id) { @places[new_id] = place }
  if not @pairs.add((old_id, new_id)) { return }
  was = @before.parts[old_id]
  now = @after.parts[new_id]
  old_bytes = @before.file[was.start..was.end]
  new_bytes = @after.file[now.start..now.end]
  expect was.kind == now.kind
  if was.is_whole or @before.parts[place].is_whole {
    expect old_id == place and new_bytes == old_bytes
  }

  match was.kind {
    :derived => {}
    :padding => expect new_bytes == old_bytes or new_bytes.all(byte => byte == 0)
    :fixed => expect new_bytes == old_bytes
    :string => {
      lost = old_bytes.size - new_bytes.size
      listed = @removal_of(was, what => what is :bytes(_))
      expect if lost == 0 { listed is none } else { listed == :bytes(lost) }
      expect is_subsequence(new_bytes, old_bytes)
    }
    :link | :reference | :index(_) => {
      is_cleared = @removal_of(was, what => what is :link) is not none
      expect (now.target is none) == (was.target is none or is_cleared)
      expect was.target is not none or not is_cleared
      if was.target is none { expect new_bytes == old_bytes }
      if is_cleared and was.kind is :index(index) {
        expect now.number.map(number => number.1) == index.clear
      }

      if was.target is some(old_target) and now.target is some(new_target) {
        if was.kind is :link {
          @compare(old_target, new_target)
        } else {
          @references.push((old_target, new_target))
        }
      }
    }
    :array | :repeat | :record(_) => {
      kept = @remaining_children(was)
      expect kept.size == now.children.size
      for index, child in kept { @compare(child, now.children[index]) }
      if was.kind is :record(_) { @compare_idle_lengths(was, now) }
    }
  }
}

// The reader ignores the count or the size of a link that's clear.
fn Replay.compare_idle_lengths(self, was: Part, now: Part) {
  for index, child in now.children {
    length = @after.parts[child].length else continue
    link = @after.parts[now.children[length.field]]
    if link.kind is not :link or link.target is not none { continue }
    if @before.parts[was.children[length.field]].target is none {
      expect @after.bytes_of(child) == @before.bytes_of(was.children[index])
    } else {
      expect length.value == 0
    }
  }
}

fn Replay.remaining_children(edit self, part: Part) -> List<Int> {
  var kept = copy part.children
  if part.kind is not :array { return kept }
  for index, removal in @removals {
    :elements(first, count) = removal.what else continue
    if removal.path != part.path { continue }
    expect removal.offset == @before.parts[part.children[first]].start
    run = part.children[first..first + count]
    expect run.all(child => kept.has(child))
    kept.retain(child => not run.has(child))
    @used.add(index)
  }

  kept
}

fn is_subsequence<T: Equal>(short: [T], long: [T]) -> Bool {
  var matched = 0
  for item in long {
    if matched < short.size and short[matched] == item { matched += 1 }
  }

  matched == short.size
}
