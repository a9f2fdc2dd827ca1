// Checks that a reduced file is the original less exactly what its list of removals says, and that
// each link still leads to what it did, or to the replacement that the list names.

import shrink { Removal, Removed }
import ./plain { Part }

pub data Side { file: [u8], parts: [Part] }

type Replay {
  before: Side,
  after: Side,
  removals: [Removal],
  used: Set<Int> = Set(),
  pairs: Set<(Int, Int)> = Set(),
  references: List<(Int, Int)> = [],
}

pub fn check_removals(before: Side, after: Side, removals: [Removal]) {
  var replay = Replay { before, after, removals }
  replay.compare(0, 0)

  // A reference can't be what keeps its target in the file, so that has been paired by now.
  for (old_target, new_target) in copy replay.references {
    expect replay.pairs.has((replay.replacement_of(old_target), new_target))
  }

  for index, removal in removals {
    expect replay.used.has(index) or removal.what is :unused_bytes(_)
  }
}

// Finds the removal that's about a part, if there is one.
fn Replay.removal_of(edit self, part: Part, matches: fn(Removed) -> Bool) -> Removed? {
  index = try @removals.find_where(removal => {
    removal.path == part.path and removal.offset == part.start and matches(removal.what)
  })

  @used.add(index)
  @removals[index].what
}

fn Replay.replacement_of(edit self, id: Int) -> Int {
  part = @before.parts[id]
  if part.kind is not :record(_) { return id }
  what = @removal_of(part, what => what is :replaced_by(_)) else return id
  @before.parts.find_where(other => other.kind == part.kind and what == :replaced_by(other.path))
    else panic("a replacement is a record of the same type")
}

fn Replay.compare(edit self, place: Int, new_id: Int) {
  old_id = @replacement_of(place)
  if not @pairs.add((old_id, new_id)) { return }
  was = @before.parts[old_id]
  now = @after.parts[new_id]
  old_bytes = @before.file[was.start..was.end]
  new_bytes = @after.file[now.start..now.end]
  expect was.kind == now.kind

  match was.kind {
    :derived => {}
    :fixed => expect new_bytes == old_bytes
    :string => {
      lost = if @removal_of(was, what => what is :bytes(_)) is some(:bytes(count)) {
        count
      } else {
        0
      }

      expect new_bytes.size == old_bytes.size - lost and is_subsequence(new_bytes, old_bytes)
    }
    :link | :reference => {
      is_cleared = @removal_of(was, what => what is :link) is not none
      expect (now.target is none) == (was.target is none or is_cleared)
      if was.target is some(old_target) and now.target is some(new_target) {
        if was.kind is :link {
          @compare(old_target, new_target)
        } else {
          @references.push((old_target, new_target))
        }
      }
    }
    :array | :repeat | :record(_) => {
      kept = @remaining_children(was)
      expect kept.size == now.children.size
      for index, child in kept { @compare(child, now.children[index]) }
    }
  }
}

fn Replay.remaining_children(edit self, part: Part) -> List<Int> {
  var kept = copy part.children
  if part.kind is not :array { return kept }
  for index, removal in @removals {
    :elements(first, count) = removal.what else continue
    if removal.path != part.path { continue }
    expect removal.offset == @before.parts[part.children[first]].start
    kept.retain(child => not part.children[first..first + count].has(child))
    @used.add(index)
  }

  kept
}

fn is_subsequence(short: [u8], long: [u8]) -> Bool {
  var matched = 0
  for byte in long {
    if short.get(matched) == byte { matched += 1 }
  }

  matched == short.size
}
