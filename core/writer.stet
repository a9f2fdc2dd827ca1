// Builds the file that a plan leaves. It copies runs of the old file, and then fills in each number
// that depends on where things ended up.

import ./integer { Integer }
import ./layout { IndexForm, Layout, LinkForm }
import ./pins { DuePadding, PaddingRule, Pin }
import ./plan { Plan }
import ./shape { Alignment }
import ./tree { Gap, Node, NodeId, Object, Tree, root }

// Where a part is in the new file. `count` is its elements, or a string's bytes.
data Span { start: Size = 0, end: Size = 0, count: Size = 0 }

type Writer {
  layout: read Layout,
  tree: read Tree,
  plan: read Plan,
  output: Output,
  spans: List<Span>,
  positions: List<u32>,    // Each element's new position. It's empty if the layout has no indexes.
  pins: Map<NodeId, Pin>,  // Each link that keeps its offset, and the object that it pins.
  fixups: List<NodeId> = [],
}

// Returns none if the result can't be expressed, as when a size wouldn't fit its field, or an
// offset in a whole part would have to change.
pub fn build(layout: Layout, file: [u8], tree: Tree, plan: Plan) -> List<u8>? {
  require file.size == tree.last_gap.end  // The tree has to be this file's.

  // Each whole part that remains is somewhere in the new file, byte for byte.
  claim if result is some(rebuilt) {
    every id, node in tree.nodes {
      if must_be_same(tree, plan, id) {
        any at in 0..=rebuilt.size { has_part_at(rebuilt, at, file, node) }
      }
    }
  }

  match write_file(layout, file, tree, plan, keeps_optional_padding: false) {
    :written(bytes) => bytes
    :refused => none
    :may_need_padding => {
      :written(bytes) =
        write_file(layout, file, tree, plan, keeps_optional_padding: true) else return none
      bytes
    }
  }
}

// A file `may_need_padding` if it couldn't be written, and some optional padding was left out.
type Written = written(List<u8>) | refused | may_need_padding

fn write_file(
  layout: Layout,
  file: [u8],
  tree: Tree,
  plan: Plan,
  keeps_optional_padding: Bool,
) -> Written {
  claim if result is :written(rebuilt) {
    every id, node in tree.nodes {
      if must_be_same(tree, plan, id) {
        any at in 0..=rebuilt.size { has_part_at(rebuilt, at, file, node) }
      }
    }
  }

  var writer = Writer.new(layout, file, tree, plan)
  has_dropped_padding = writer.write_objects(keeps_optional_padding)
  are_pins_valid = writer.place_pinned()
  var bytes = writer.output.bytes.take()
  if not (writer.fill_in(edit bytes) and writer.has_same_whole_parts(bytes)) {
    return if has_dropped_padding { :may_need_padding } else { :refused }
  }

  if are_pins_valid { :written(bytes) } else { :refused }
}

fn Writer.new(layout: Layout, file: [u8], tree: Tree, plan: Plan) -> Writer {
  claim identical(result.tree, tree)
    and identical(result.plan, plan)
    and result.output.source == file

  var pins = Map<NodeId, Pin>()
  for id in 0..u32(tree.whole.size) {
    if not plan.keeps(id) { continue }
    pin = Pin.of(layout, tree, id) else continue
    if plan.place_of(pin.top) == pin.top { pins[id] = pin }
  }

  spans = List.filled(tree.nodes.size, Span {})
  positions: List<u32> = if layout.tables.is_empty() { [] } else { plan.positions(tree) }
  Writer { layout, tree, plan, output: Output { source: file }, spans, positions, pins }
}

// Returns whether it left out any optional padding before a pinned object.
fn Writer.write_objects(edit self, keeps_optional_padding: Bool) -> Bool {
  tree = @tree
  pinned = Map.of(@pins.values(), pin => (pin.top, pin))
  var has_dropped_padding = false
  for object in tree.objects {
    @write_gap(object.gap, object.unused_so_far)
    if not @plan.keeps(object.top) or @plan.place_of(object.top) != object.top { continue }
    pin = pinned.get(object.top) else {
      @output.pad_to(object.alignment)
      @write_part(object.top)
      continue
    }

    match @padding_rule(object, pin) {
      :optional if not keeps_optional_padding => has_dropped_padding = true
      :optional | :kept => @output.pad_to(object.alignment)
      :dropped => {}
    }
  }

  @write_gap(tree.last_gap, tree.bytes_in_gaps())
  @output.flush()

  // Whatever pointed to the replaced part, or measured it, now has the promoted one.
  if @plan.change is :promote(part, place) { @spans[place] = @spans[part] }
  has_dropped_padding
}

fn Writer.padding_rule(self, object: Object, pin: Pin) -> PaddingRule {
  size = @output.padding_for(object.alignment)
  cuts_all_gaps = @plan.change is :cut_gaps(0, to) and to == @tree.bytes_in_gaps()
  pin.padding_rule(@tree, object, DuePadding {
    size,
    ends_at_pin: @output.size() + size == @pinned_start(pin),
    is_unchanged: size == object.padding and not cuts_all_gaps,
  })
}

// Returns where a link's old offset leads, once its base has been written.
fn Writer.pinned_start(self, pin: Pin) -> Int { @spans[pin.base].start + pin.offset }

// Puts each pinned object where its link's offset now leads. Returns false if one can't be there.
fn Writer.place_pinned(edit self) -> Bool {
  for _, pin in @pins {
    start = @pinned_start(pin)
    if not pin.can_start_at(start, @output.size()) { return false }
    @spans[pin.top] = Span { start, end: start }
  }

  true
}

// Whether each whole part that remains has the bytes that it had. A change elsewhere can reach into
// one through its offsets, indexes, counts, sizes and padding.
fn Writer.has_same_whole_parts(self, bytes: [u8]) -> Bool {
  claim if result {
    every id, node in @tree.nodes {
      if must_be_same(@tree, @plan, id) {
        @spans.get(id) is some(span) and has_part_at(bytes, span.start, @output.source, node)
      }
    }
  }

  if not @tree.has_marks() { return true }
  for id, node in @tree.nodes {
    if not (@tree.is_outermost_whole(u32(id)) and @plan.keeps(u32(id))) { continue }
    span = @spans[id]
    if bytes[span.start..span.end] != @output.source[node.start..node.end] { return false }
  }

  true
}

// Whether a part remains and is whole, and isn't just a piece of a larger one.
spec fn must_be_same(tree: Tree, plan: Plan, id: Int) -> Bool {
  tree.whole.get(id) == true
    and plan.has_fate(id, :kept)
    and tree.nodes.get(id) is some(node)
    and tree.nodes.get(node.parent) is some(parent)
    and (id == root or parent.after <= id or tree.whole.get(node.parent) != true)
}

spec fn has_part_at(rebuilt: [u8], at: Int, file: [u8], part: Node) -> Bool {
  file.slice(part.start, part.end) is some(was) and rebuilt.slice(at, at + was.size) == was
}

// Stores each number that depends on where things ended up. Returns false if one can't be stored.
fn Writer.fill_in(self, edit bytes: [u8]) -> Bool {
  // Each count, size, offset and index is right, and the change is only given up if one couldn't
  // be.
  claim if result {
    every id in @fixups { @is_right(bytes, id, bytes.size) }
  }

  claim result or any id in @fixups { not @can_be_right(id, bytes.size) }

  // No other byte is touched.
  claim every at in 0..bytes.size {
    bytes[at] == (old bytes)[at] or any id in @fixups { @is_inside(id, at, bytes.size) }
  }

  var filled_to = 0
  for index, id in @fixups {
    invariant 0 <= filled_to <= bytes.size
    invariant every done in @fixups[..index] { @is_right(bytes[..filled_to], done, bytes.size) }

    invariant every at in 0..bytes.size {
      bytes[at] == (old bytes)[at] or any other in @fixups { @is_inside(other, at, bytes.size) }
    }

    (integer, value) = @new_value(id, bytes.size) else return false
    if not integer.can_hold(value) { return false }
    at = @spans[id].start
    if at < filled_to { panic("numbers are written in order, and don't overlap") }
    integer.store(edit bytes, at, value)
    filled_to = at + integer.size
  }

  true
}

fn Writer.write_gap(edit self, gap: Gap, unused_so_far: Size) {
  (from, to) = if @plan.change is :cut_gaps(a, b) { (a, b) } else { (0, 0) }
  passed = unused_so_far - gap.size()
  @output.keep(gap.start, gap.start + (from - passed).clamp(0, gap.size()))
  @output.keep(gap.start + (to - passed).clamp(0, gap.size()), gap.end)
}

fn Writer.write_part(edit self, top: NodeId) {
  plan = @plan
  tree = @tree
  plan.walk(tree, top, step => match step {
    :enter(id) => @enter(id)
    :leave(id) => @spans[id].end = @output.size()
  })
}

fn Writer.enter(edit self, id: NodeId) {
  node = @tree.nodes[id]
  @spans[id].start = @output.size()
  @spans[@tree.nodes[@plan.place_of(id)].parent].count += 1

  match @layout.forms[node.form] {
    :record(_) | :array(_) | :repeat(_, _) => {}
    :plain(_) | :magic(_) => @output.keep(node.start, node.end)
    :file_size(_) => {
      @output.keep(node.start, node.end)
      @fixups.push(id)
    }
    :count(_) | :size(_, _) | :link(_) | :reference(_) | :index(_) => {
      // A link that was already clear has no target, and nor does its count or size, or an index
      // that's clear or reserved.
      @output.keep(node.start, node.end)
      if node.target is not none and not @pins.has(id) { @fixups.push(id) }
    }
    :bytes | :text | :zero_terminated => {
      (from, to) = if @plan.change is :cut(string, a, b) and string == id { (a, b) } else { (0, 0) }
      @output.keep(node.start, node.start + from)
      @output.keep(node.start + to, node.end)
      @spans[id].count = node.end - node.start - (to - from)
    }
    :padding(alignment) => {
      // The bug may depend on what's in the padding, so that's kept for as long as it fits.
      if @output.padding_for(alignment) == node.end - node.start {
        @output.keep(node.start, node.end)
      } else {
        @output.pad_to(alignment)
      }
    }
  }
}

fn Writer.new_value(self, id: NodeId, file_size: Size) -> (Integer, i128)? {
  claim result == @wanted(id, file_size)

  match @layout.forms[@tree.nodes[id].form] {
    :count(integer) => (integer, @measured_by(id).count)
    :size(integer, extra) => {
      span = @measured_by(id)
      (integer, span.end - span.start + extra)
    }
    :file_size(integer) => (integer, file_size)
    :link(link) | :reference(link) => (link.integer, try @new_offset(id, link))
    :index(index) => (index.integer, try @new_index(id, index))
    else => panic("only numbers that can change are fixed up")
  }
}

fn Writer.new_offset(self, id: NodeId, link: LinkForm) -> Int? {
  if @plan.clears(id) { return 0 }
  base = @tree.base_of(@layout, id, link.base)
  destination = @spans[@tree.target_of(id)].start
  if destination & (link.alignment - 1) != 0 { return none }
  offset = destination - @spans[base].start

  // An offset of 0 would turn into a link that's clear.
  if link.is_optional and offset == 0 { none } else { offset }
}

fn Writer.new_index(self, id: NodeId, index: IndexForm) -> i128? {
  if @plan.clears(id) {
    return index.clear else panic("only an optional index is cleared")
  }

  value = index.first + @positions[@tree.target_of(id)]

  // A reserved value or the clear one wouldn't name the element.
  if index.is_special(value) { none } else { value }
}

fn Writer.measured_by(self, length: NodeId) -> Span {
  field = @tree.target_of(length)
  if @layout.forms[@tree.nodes[field].form] is not :link(_) { return @spans[field] }
  if @plan.clears(field) { Span {} } else { @spans[@tree.target_of(field)] }
}

// The integer that a part is stored in, and what it has to say once the file is rebuilt.
spec fn Writer.wanted(self, id: NodeId, file_size: Int) -> (Integer, Int)? {
  opaque
  node = try @tree.nodes.get(id)
  match try @layout.forms.get(node.form) {
    :file_size(integer) => (integer, file_size)
    :count(integer) => (integer, (try @span_measured_by(node)).count)
    :size(integer, extra) => {
      span = try @span_measured_by(node)
      (integer, extra + span.end - span.start)
    }
    :link(link) | :reference(link) if @plan.clears(id) => (link.integer, 0)
    :link(link) | :reference(link) => {
      target = try @spans.get(try node.target)
      base = try @spans.get(@tree.base_of(@layout, id, link.base))
      looks_clear = link.is_optional and target.start == base.start
      if looks_clear or target.start % link.alignment != 0 { return none }
      (link.integer, target.start - base.start)
    }
    :index(index) if @plan.clears(id) => (index.integer, try index.clear)
    :index(index) => {
      value = index.first + try @positions.get(try node.target)
      if value == index.clear or index.reserved.has(value) { return none }
      (index.integer, value)
    }
    else => none
  }
}

spec fn Writer.span_measured_by(self, length: Node) -> Span? {
  id = try length.target
  field = try @tree.nodes.get(id)
  if @layout.forms.get(field.form) is not some(:link(_)) { return @spans.get(id) }
  if @plan.clears(id) { Span {} } else { @spans.get(try field.target) }
}

spec fn Writer.is_right(self, bytes: [u8], id: NodeId, file_size: Int) -> Bool {
  @wanted(id, file_size) is some((integer, value))
    and @spans.get(id) is some(span)
    and integer.is_at(bytes, span.start, value)
}

spec fn Writer.can_be_right(self, id: NodeId, file_size: Int) -> Bool {
  @wanted(id, file_size) is some((integer, value)) and integer.has_in_range(value)
}

spec fn Writer.is_inside(self, id: NodeId, at: Int, file_size: Int) -> Bool {
  @wanted(id, file_size) is some((integer, _))
    and @spans.get(id) is some(span)
    and span.start <= at < span.start + integer.size
}

// The new file is `bytes`, followed by a run of the source that hasn't been copied yet. Neighbors
// that both remain extend that run, so most of a file is moved in a few large copies.
type Output { source: [u8], bytes: List<u8> = [], run_start: Size = 0, run_end: Size = 0 }
  claim @run_start <= @run_end <= @source.size

spec fn Output.written(self) -> [u8] { @bytes + @source[@run_start..@run_end] }

fn Output.size(self) -> Size {
  claim result == @written().size

  @bytes.size + @run_end - @run_start
}

fn Output.keep(edit self, start: Size, end: Size) {
  require start <= end <= @source.size

  claim @written() == (old self).written() + @source[start..end]

  if start == end { return }
  if start != @run_end {
    @flush()
    @run_start = start
  }

  @run_end = end
}

fn Output.padding_for(self, alignment: Alignment) -> Size {
  claim result < alignment and (@written().size + result) % alignment == 0

  -@size() & (alignment - 1)
}

fn Output.pad_to(edit self, alignment: Alignment) {
  spec before = old @written()
  claim @written().size % alignment == 0
    and before.size <= @written().size < before.size + alignment
  claim @written() == before + repeated_byte(0, @written().size - before.size)

  count = @padding_for(alignment)
  if count == 0 { return }
  @flush()
  @bytes.grow_by(count, 0)
}

fn Output.flush(edit self) {
  claim @bytes == (old self).written() and @run_start == @run_end

  @bytes.extend(@source[@run_start..@run_end])
  @run_start = @run_end
}
