// Lists what's missing from the reduced file, by comparing its tree with the original's. So the
// list has what a change took with it, and has nothing about a part that was removed later on.

import ./layout { Layout }
import ./tree { Gap, NodeId, Tree, root }

// Every path, index and offset is the original file's. A shared object is named by its first link.
pub data Removal { path: Text, offset: Size, what: Removed }

pub type Removed =
  | elements(first: Size, count: Size)
  | link                       // An optional link, reference or index was cleared.
  | bytes(count: Size)         // A string was shortened.
  | replaced_by(path: Text)    // A record gave its place to a nested one.
  | unused_bytes(count: Size)  // These are the bytes that the layout doesn't describe, in total.

Removal is Shown {
  fn text(self) -> Text {
    match @what {
      :elements(first, 1) => "removed {@path}[{first}]"
      :elements(first, count) => "removed {@path}[{first}] to [{first + count - 1}]"
      :link => "cleared {@path}"
      :bytes(count) => "cut {count.with_noun("byte", "bytes")} from {@path}"
      :replaced_by(path) => "replaced {@path} with {path}"
      :unused_bytes(count) => "removed {count.with_noun("unused byte", "unused bytes")}"
    }
  }
}

// The part of the original whose place a part has, and the one that it's made from. They only
// differ after a promotion.
pub data Origin { place: NodeId, content: NodeId }

// How many bytes are in a file's gaps.
pub data Unused { zeros: Int, others: Int }

pub fn Unused.in_file(file: [u8], tree: Tree) -> Unused {
  zeros = tree.objects.sum(object => zeros_in(file, object.gap)) + zeros_in(file, tree.last_gap)
  Unused { zeros, others: tree.bytes_in_gaps() - zeros }
}

fn zeros_in(file: [u8], gap: Gap) -> Int { file[gap.start..gap.end].count(byte => byte == 0) }

// Padding that's added after a gap reads back as part of it, so zeros are counted on their own.
// Otherwise they would hide other bytes that are gone.
pub fn Unused.lost_since(self, before: Unused) -> Int {
  before.others - @others + max(before.zeros - @zeros, 0)
}

// `origins` has an item for each node of `reduced`. The removals are in the order of their offsets.
pub fn removals(
  layout: Layout,
  original: Tree,
  reduced: Tree,
  origins: [Origin],
  unused: Int,
) -> List<Removal> {
  var found = List<Removal>(), listed = Set<NodeId>(), replacements = Map<NodeId, NodeId>()
  for id, node in reduced.nodes {
    Origin { place, content } = origins[id]
    was = original.nodes[content]
    form = layout.forms[node.form]

    // A shared object that has been emptied is read once for each link, and so is all that's in it.
    if not listed.add(content) { continue }

    // A linked object may have replaced several records in turn, so each link says which it had.
    is_linked = id != root and reduced.is_object(u32(id))
    if not is_linked and place != content { replacements[place] = content }
    if form is :link(link) | :reference(link) and layout.forms[link.to] is :record(_) {
      // Empty records that end up at one offset are read as one, but neither was promoted.
      if node.target is some(target) and origins[target].place != origins[target].content {
        replacements[original.target_of(content)] = origins[target].content
      }
    }

    lost = (was.end - was.start) - (node.end - node.start)
    match form {
      :array(_) => {
        kept =
          reduced.children(u32(id)).map(child => Int(original.nodes[origins[child].place].index))
        found.append(missing_elements(layout, original, content, kept))
      }
      :bytes | :text | :zero_terminated if lost > 0 => {
        found.push(removal_at(layout, original, content, :bytes(lost)))
      }
      :link(_) | :reference(_) | :index(_) if node.target is none and was.target is not none => {
        found.push(removal_at(layout, original, content, :link))
      }
      else => {}
    }
  }

  for place, content in replacements {
    if place == content { continue }
    found.push(removal_at(layout, original, place, :replaced_by(original.path(layout, content))))
  }

  if unused > 0 {
    found.insert(0, removal_at(layout, original, root, :unused_bytes(unused)))
  }

  found.sort_by_int(removal => removal.offset)
  found
}

// `kept` has the indexes of the elements that remain, in order.
fn missing_elements(layout: Layout, original: Tree, array: NodeId, kept: [Int]) -> List<Removal> {
  elements = original.children(array)
  var found = List<Removal>(), first = 0
  for end in kept + [elements.size] {
    if end > first {
      path = original.path(layout, array)
      offset = original.nodes[elements[first]].start
      found.push(Removal { path, offset, what: :elements(first, end - first) })
    }

    first = end + 1
  }

  found
}

fn removal_at(layout: Layout, original: Tree, id: NodeId, take what: Removed) -> Removal {
  Removal { path: original.path(layout, id), offset: original.nodes[id].start, what }
}
