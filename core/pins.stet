// The rule for pinned objects. A link in a whole part has to keep its bytes, which usually holds
// its target in place. But an empty target has nothing to hold, so it's pinned instead:
// - The link keeps its offset, and the object is wherever that leads in the new file, even if
//   that's inside another object.
// - The change is refused if that's outside the file or misaligned.
// - The object takes no turn among the others, so the padding before it is usually left out. The
//   table below says when it's kept, and when it's put back because the file needs it.
// - None of this applies to an object that's being promoted, which is written in its new place.

import ./layout { Layout }
import ./shape { Alignment }
import ./tree { NodeId, Object, Tree }

pub data Pin {
  top: NodeId,   // The empty object.
  base: NodeId,  // The part that the link counts from.
  offset: Int,
  alignment: Alignment,  // The link asks for this, or padding in the object needs it to stay empty.
}

// Returns none unless a part is a link in a whole part, and leads to an empty object.
pub fn Pin.of(layout: Layout, tree: Tree, id: NodeId) -> Pin? {
  if not tree.is_whole(id) { return none }
  :link(link) = layout.forms[tree.nodes[id].form] else return none
  top = try tree.nodes[id].target
  if tree.nodes[top].end > tree.nodes[top].start { return none }

  base = tree.base_of(layout, id, link.base)
  Pin {
    top,
    base,
    offset: tree.nodes[top].start - tree.nodes[base].start,
    alignment: max(link.alignment, tree.inner_alignment(layout, top)),
  }
}

pub fn Pin.can_start_at(self, start: Int, file_size: Size) -> Bool {
  0 <= start <= file_size and start % @alignment == 0
}

// What becomes of the padding before a pinned object. If it's `optional`, it's left out unless the
// file can't be written without it, as when a whole part has the offset of what follows.
pub type PaddingRule = kept | optional | dropped

// The padding that would be written before a pinned object, if it took its turn.
pub data DuePadding {
  size: Size,
  ends_at_pin: Bool,   // Whether it would end just where the link leads.
  is_unchanged: Bool,  // Whether it has its old size, and isn't going with the last unused bytes.
}

pub fn Pin.padding_rule(self, tree: Tree, object: Object, due: DuePadding) -> PaddingRule {
  if object.is_inside_another or due.size == 0 { return :dropped }
  is_base_later = @offset <= 0
  ends_file = tree.nodes[@top].start == tree.last_gap.end
  rule_for(is_base_later, due.ends_at_pin, ends_file, due.is_unchanged)
}

table rule_for(
  is_base_later: Bool,
  ends_at_pin: Bool,
  ends_file: Bool,
  is_unchanged: Bool,
) -> PaddingRule {
  // A base that comes later can't move unless the object stays aligned.
  true | _     | _    | _    => :kept
  // Padding that doesn't lead up to the object would only be read back as unused bytes.
  _    | false | _    | _    => :dropped
  // Without it, the link would lead past the end of the file.
  _    | _     | true | _    => :kept
  // The problem may need it, so it stays for as long as unused bytes would.
  _    | _     | _    | true => :kept
  // Padding that grew would hold what follows in place.
  _    | _     | _    | _    => :optional
}
