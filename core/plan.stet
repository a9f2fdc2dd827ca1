// Works out what's left of a tree after a change. The tree itself is never edited, so a change that
// isn't kept needs no undoing. A pointer is a link, a reference or an index. All three are mended
// alike, though only a link keeps its target in the file.

import ./layout { Form, Layout }
import ./tables
import ./tree { NodeId, Tree, root }

// A range includes its start and not its end.
pub type Change =
  | nothing
  | remove_elements(array: NodeId, from: Size, to: Size)
  | cut(string: NodeId, from: Size, to: Size)
  | clear(pointers: List<NodeId>)
  | remove_object(top: NodeId)
  | promote(part: NodeId, place: NodeId)  // One record takes the place of another of its type.
  | cut_gaps(from: Size, to: Size)  // This counts through all the gaps as if they were one string.

// Whether the tree has the parts that a change names, and they're of the kind that it's for.
fn Change.applies_to(self, layout: Layout, tree: Tree) -> Bool {
  match self {
    :nothing => true
    :remove_elements(array, from, to) => {
      form_at(layout, tree, array) is some(:array(_))
        and from <= to <= tree.item_count(layout, array)
    }
    :cut(string, from, to) => {
      form_at(layout, tree, string) is some(:bytes | :text | :zero_terminated)
        and from <= to <= tree.item_count(layout, string)
    }
    :clear(ids) => ids.all(id => form_at(layout, tree, id) is some(form) and form.can_be_cleared())
    :remove_object(top) => top < tree.nodes.size and tree.is_object(top)
    :promote(part, place) => {
      form = form_at(layout, tree, part)
      form is some(:record(_))
        and form == form_at(layout, tree, place)
        and part != place
        and part != root
    }
    :cut_gaps(from, to) => from <= to <= tree.bytes_in_gaps()
  }
}

// Whether a change is aimed at something that has to stay as it is.
fn Change.touches_whole_part(self, tree: Tree) -> Bool {
  match self {
    :remove_elements(id, _, _) | :cut(id, _, _) => tree.is_whole(id)
    :clear(ids) => ids.any(id => tree.is_whole(id))
    :promote(part, place) => tree.is_whole(part) or tree.is_whole(place)
    :nothing | :remove_object(_) | :cut_gaps(_, _) => false
  }
}

fn form_at(layout: Layout, tree: Tree, id: NodeId) -> read Form? {
  layout.forms[(try tree.nodes.get(id)).form]
}

// A part is `unreached` if it's inside one that was removed, or if no link leads to it any more.
pub type Fate = unreached | kept | removed

pub type Plan {
  pub readonly change: Change,
  // Whether the change broke a pointer that had to be mended.
  pub readonly has_spread: Bool = false,
  fates: List<Fate>,
  is_cleared: List<Bool>,
}

pub spec fn Plan.has_fate(self, id: Int, fate: Fate) -> Bool { @fates.get(id) == fate }

// Whether a part remains, and is a pointer that's still set.
spec fn Plan.keeps_pointer(self, layout: Layout, tree: Tree, id: Int) -> Bool {
  @has_fate(id, :kept)
    and @is_cleared.get(id) != true
    and (tree.link_form(layout, id) is not none or tree.index_form(layout, id) is not none)
    and tree.nodes[id].target is not none
}

spec fn Plan.only_clears_optional_pointers(self, layout: Layout, tree: Tree) -> Bool {
  every id, is_cleared in @is_cleared {
    if is_cleared {
      (tree.link_form(layout, id) is some(link) and link.is_optional)
        or (tree.index_form(layout, id) is some(index) and index.clear is not none)
    }
  }
}

spec fn Plan.clears_nothing_whole(self, tree: Tree) -> Bool {
  every id, is_cleared in @is_cleared {
    if is_cleared { tree.whole.get(id) != true }
  }
}

pub type Step = enter(NodeId) | leave(NodeId)

// Returns none if the change would take away something that the root or a promoted part can't do
// without, would part an index from its table, or would pick apart something that's whole.
pub fn Plan.new(layout: Layout, tree: Tree, change: Change) -> Plan? {
  // No pointer dangles: each one that remains is cleared, if it's optional, or keeps its target.
  claim if result is some(plan) {
    every id, node in tree.nodes {
      if plan.keeps_pointer(layout, tree, id) {
        node.target is some(target) and plan.has_fate(target, :kept)
      }
    }
  }

  claim if result is some(plan) { plan.only_clears_optional_pointers(layout, tree) }

  // Nothing that's whole is cut, thinned, promoted or replaced, or is cleared even to mend it.
  claim match change {
    :cut(id, _, _) | :remove_elements(id, _, _) => result is none or tree.whole.get(id) != true
    :promote(part, place) => {
      result is none or (tree.whole.get(part) != true and tree.whole.get(place) != true)
    }
    else => true
  }

  claim if result is some(plan) { plan.clears_nothing_whole(tree) }

  // That isn't done by keeping an object that should go, or by keeping nothing.
  claim if result is some(plan) and change is :remove_object(top) { plan.has_fate(top, :removed) }
  claim if result is some(plan) and tree.nodes[root].after > root { plan.has_fate(root, :kept) }

  if not change.applies_to(layout, tree) { panic("a change should name parts of its own tree") }
  if change.touches_whole_part(tree) { return none }

  size = tree.nodes.size
  var plan = Plan {
    change,
    fates: List.filled(size, Fate.unreached),
    is_cleared: List.filled(size, false),
  }

  match change {
    :nothing | :cut(_, _, _) | :cut_gaps(_, _) | :promote(_, _) => {}
    :remove_elements(array, from, to) => {
      var element = tree.child(array, from)
      for _ in from..to {
        plan.fates[element] = :removed
        element = tree.nodes[element].after
      }
    }
    :clear(pointers) => for pointer in pointers { plan.is_cleared[pointer] = true }
    :remove_object(top) => plan.fates[top] = :removed
  }

  // Mending a pointer can cut off objects that still link to each other, so this goes on until no
  // pointer is broken.
  while plan.fates[root] is not :removed {
    // Each round finds afresh what can be reached.
    invariant every fate in plan.fates { fate is not :kept }
    invariant plan.only_clears_optional_pointers(layout, tree)
    invariant plan.clears_nothing_whole(tree)

    pointers = try plan.reach(layout, tree)
    if pointers.all(pointer => plan.keeps(tree.target_of(pointer))) {
      return if plan.keeps_tables(layout, tree, pointers) { plan } else { none }
    }

    plan.mend(layout, tree, pointers)
    plan.has_spread = true
    if change is :promote(part, place) and not (plan.keeps(part) and plan.keeps(place)) { break }
    for edit fate in plan.fates {
      if fate is :kept { fate = :unreached }
    }
  }

  none
}

pub fn Plan.keeps(self, id: NodeId) -> Bool { @fates[id] is :kept }

pub fn Plan.clears(self, pointer: NodeId) -> Bool { @is_cleared[pointer] }

// Returns the part that's written where this one was.
pub fn Plan.content_of(self, id: NodeId) -> NodeId {
  if @change is :promote(part, place) and place == id { part } else { id }
}

// Returns the part in whose place this one is written.
pub fn Plan.place_of(self, id: NodeId) -> NodeId {
  if @change is :promote(part, place) and part == id { place } else { id }
}

// Whether each of the pointers that's an index would have just the table that its element is in.
fn Plan.keeps_tables(self, layout: Layout, tree: Tree, pointers: [NodeId]) -> Bool {
  // Other changes only take away ways back to a table, and only clear a link to one that's gone.
  if layout.tables.is_empty() or @change is not (:promote(_, _) | :clear(_)) { return true }

  found = tables.find(layout, tree, id => if @keeps(id) and not @clears(id) {
    @content_of(id)
  } else {
    none
  })

  pointers.all(pointer => {
    layout.forms[tree.nodes[pointer].form] is not :index(_)
      or found[pointer] == :array(tree.nodes[tree.target_of(pointer)].parent)
  })
}

// Returns each part's position among those that remain of its parent's.
pub fn Plan.positions(self, tree: Tree) -> List<u32> {
  claim result.size == tree.nodes.size
  claim every id, position in result { position == @kept_before(tree, id, tree.nodes[id].parent) }

  var positions = List<u32>(), counts = List.filled(tree.nodes.size, u32(0))
  for id, node in tree.nodes {
    invariant every parent, count in counts { count == @kept_before(tree, id, parent) }

    positions.push(counts[node.parent])
    if @keeps(u32(id)) { counts[node.parent] += 1 }
  }

  positions
}

// How many of a part's children come before a node, and remain.
spec fn Plan.kept_before(self, tree: Tree, id: Int, parent: Int) -> Int {
  range_list(0, id).count(other => {
    @has_fate(other, :kept) and tree.nodes.get(other) is some(node) and node.parent == parent
  })
}

spec fn Plan.has_listed(self, layout: Layout, tree: Tree, pointers: [NodeId]) -> Bool {
  every id in 0..tree.nodes.size {
    if @keeps_pointer(layout, tree, id) {
      any pointer in pointers { pointer == id }
    }
  }
}

spec fn Plan.restores_nothing(self, before: Plan) -> Bool {
  every id, fate in before.fates {
    if fate is :removed { @has_fate(id, :removed) }
  }
}

// Marks all that can still be reached from the root, and returns the pointers in it that are set.
// Returns none if a promoted part would be needed in its old place too.
fn Plan.reach(edit self, layout: Layout, tree: Tree) -> List<NodeId>? {
  proved require every fate in @fates { fate is not :kept }
  proved require if @change is :promote(_, place) {
    tree.link_form(layout, place) is none and tree.index_form(layout, place) is none
  }

  spec has_root = not (old self).has_fate(root, :removed)
    and tree.nodes.get(root) is some(node)
    and node.after > root
  claim if result is some(pointers) { @has_listed(layout, tree, pointers) }
  claim if result is not none and has_root { @has_fate(root, :kept) }
  claim @restores_nothing(old self)

  var pending: List<NodeId> = [root], pointers = List<NodeId>()
  while pending.pop() is some(top) {
    // Each pointer is listed as it's marked, and what was removed stays so.
    invariant @has_listed(layout, tree, pointers) and @restores_nothing(old self)

    if @fates[top] is :kept { continue }
    var id = top
    while id < tree.nodes[top].after {
      invariant if has_root {
        @has_fate(root, :kept) or id == top == root and not @has_fate(root, :removed)
      }

      node = tree.nodes[id]
      if @fates[id] is :removed {
        id = node.after
        continue
      }

      if id != top and @place_of(id) != id { return none }
      @fates[id] = :kept
      if @content_of(id) != id {
        pending.push(@content_of(id))
        id = node.after
        continue
      }

      if node.target is some(target) and not @clears(id) {
        form = layout.forms[node.form]
        if form.is_pointer() { pointers.push(id) }
        if form is :link(_) {
          if not tree.is_object(@place_of(target)) { return none }
          pending.push(@place_of(target))
        }
      }

      id += 1
    }
  }

  pointers
}

// Deals with each pointer whose target is gone. An optional one is cleared, unless it's in a whole
// part. Any other takes its element or its object with it, which may break more pointers.
fn Plan.mend(edit self, layout: Layout, tree: Tree, pointers: [NodeId]) {
  claim @restores_nothing(old self)
  claim if (old self).only_clears_optional_pointers(layout, tree) {
    @only_clears_optional_pointers(layout, tree)
  }

  claim if (old self).clears_nothing_whole(tree) { @clears_nothing_whole(tree) }

  var broken = pointers.filter(pointer => not @keeps(tree.target_of(pointer)))
  var by_target = copy pointers
  by_target.sort_by_int(pointer => Int(tree.target_of(pointer)))

  var link_counts = List.filled(tree.nodes.size, u32(0))
  for pointer in pointers {
    if @linked_object(layout, tree, pointer) is some(object) { link_counts[object] += 1 }
  }

  while broken.pop() is some(pointer) {
    if not @keeps(pointer) { continue }
    if layout.forms[tree.nodes[pointer].form].can_be_cleared() and not tree.is_whole(pointer) {
      @is_cleared[pointer] = true
      continue
    }

    holder = removable_holder(layout, tree, pointer)
    for part in @let_go(layout, tree, holder, edit link_counts) {
      first = by_target.partition_point(other => tree.target_of(other) < part)
      for other in by_target[first..] {
        if tree.target_of(other) != part { break }
        broken.push(other)
      }
    }

    @fates[holder] = :removed
  }
}

// Marks as unreached all that's in a holder, and each object that loses its last link that way.
// Returns those parts. Leaving the objects to `reach` would take a round for each step of a chain.
fn Plan.let_go(
  edit self,
  layout: Layout,
  tree: Tree,
  holder: NodeId,
  edit link_counts: [u32],
) -> List<NodeId> {
  claim @restores_nothing(old self)

  var lost = List<NodeId>(), pending: List<NodeId> = [holder]
  while pending.pop() is some(top) {
    var next = top
    while next < tree.nodes[top].after {
      id = next
      next = if @fates[id] is :removed { tree.nodes[id].after } else { id + 1 }
      if not @keeps(id) { continue }
      @fates[id] = :unreached
      lost.push(id)

      object = @linked_object(layout, tree, id) else continue
      link_counts[object] -= 1
      if link_counts[object] == 0 and object != root { pending.push(object) }
    }
  }

  lost
}

// Returns the object that a part keeps in the file, if it's a link that's still set.
fn Plan.linked_object(self, layout: Layout, tree: Tree, id: NodeId) -> NodeId? {
  node = tree.nodes[id]
  if layout.forms[node.form] is not :link(_) or @clears(id) { return none }
  @place_of(try node.target)
}

// Returns the innermost element or object that a part is in, which may be the part itself. A whole
// array's elements don't count.
fn removable_holder(layout: Layout, tree: Tree, part: NodeId) -> NodeId {
  var id = part
  while not tree.is_object(id) {
    parent = tree.nodes[id].parent
    if layout.forms[tree.nodes[parent].form] is :array(_) and not tree.is_whole(parent) { break }
    id = parent
  }

  id
}

// Visits the parts that remain of `top`, in the order in which they're written.
pub inline fn Plan.walk(self, tree: Tree, top: NodeId, visit: fn(Step)) {
  var current = @content_of(top), next = current + 1
  first = current
  visit(:enter(current))
  loop {
    if next == tree.nodes[current].after {
      visit(:leave(current))
      if current == first { return }
      place = tree.nodes[@place_of(current)]
      (current, next) = (place.parent, place.after)
    } else if @fates[next] is :removed {
      next = tree.nodes[next].after
    } else {
      current = @content_of(next)
      next = current + 1
      visit(:enter(current))
    }
  }
}

// Returns the node of the old tree that each node of the rebuilt file's tree came from.
pub fn Plan.sources(self, layout: Layout, before: Tree, after: Tree) -> List<NodeId> {
  claim @has_same_pointers(layout, before, after, result)

  var sources = List.filled(after.nodes.size, root)
  var is_matched = List.filled(after.nodes.size, false)
  var pending: List<(NodeId, NodeId)> = [(root, root)]
  while pending.pop() is some((old_top, new_top)) {
    if replace(edit is_matched[new_top], true) { continue }
    var next = new_top
    @walk(before, old_top, step => if step is :enter(id) {
      new_node = after.nodes[next]
      if new_node.form != before.nodes[id].form {
        panic("a rebuilt file should read back as planned")
      }

      if new_node.target is some(target) and layout.forms[new_node.form] is :link(_) {
        pending.push((before.target_of(id), target))
      }

      sources[next] = id
      next += 1
    })
  }

  if not @has_same_pointers(layout, before, after, sources) {
    panic("a rebuilt pointer should lead to what it did before")
  }

  sources
}

// Whether each pointer of the rebuilt file leads to the part that it did before, or to
// that part's replacement, or else is clear as planned. A file can be valid without that.
fn Plan.has_same_pointers(
  self,
  layout: Layout,
  before: Tree,
  after: Tree,
  sources: [NodeId],
) -> Bool {
  for id, node in after.nodes {
    if not layout.forms[node.form].is_pointer() { continue }
    planned = if @clears(sources[id]) { none } else { before.nodes[sources[id]].target }
    is_same = match (planned, node.target) {
      (none, none) => true
      // Empty objects that end up at one offset are read as one.
      (some(was), some(now)) =>
        sources[now] == @content_of(was) or after.nodes[now].start == after.nodes[now].end
      else => false
    }

    if not is_same { return false }
  }

  true
}
