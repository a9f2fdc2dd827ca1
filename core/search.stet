// Chooses the changes to try. It goes down from the root, taking the largest part first, since
// what's removed early never has to be looked at and makes every later candidate cheaper.

import xxh
import ./judge { Judge, is_simpler }
import ./layout { IndexForm, Layout }
import ./marks
import ./plan { Change, Plan }
import ./report { Origin }
import ./stride { Stride }
import ./survey { Survey }
import ./tree { NodeId, Tree, root }
import ./widening
import ./writer

// A part that's waiting for its turn.
data Job { node: NodeId, weight: Int }

// What the search is working on. A part is `gone` once a change has removed it.
type Focus = part(NodeId) | gaps | gone

// What came of attempting a change.
type Outcome =
  | kept
  | turned_down  // The file was rebuilt, but the judge didn't keep it.
  | repeated     // It's the file that the last change gave, so more of the same may follow.
  | refused      // The writer can't express the result, though it might for a wider cut.
  | impossible   // There's no plan for the change, or it was ruled out.

// How runs of items are halved. A whole part that has padding can only move by a multiple of its
// alignment. Exact halves could miss all of those, and a wider cut doesn't count the objects that
// go with its elements. So once a whole part may have been in the way, the runs are powers of two.
type Halving = exact | to_powers_of_two

fn Halving.half_of(self, size: Size) -> Size {
  half = size.ceil_div(2)
  if self is :to_powers_of_two and half > 1 { 1 << (half - 1).bit_width() } else { half }
}

// One pass over the whole file.
type Round {
  jobs: Heap<Job> = Heap(),
  focus: Focus = :gone,
  has_progressed: Bool = false,
  // The pointers that this round has failed to clear, as parts of the original.
  needed_pointers: Set<NodeId> = Set(),
}

pub type Search {
  layout: read Layout,
  pub readonly judge: Judge,
  pub readonly survey: Survey,  // This is always of the judge's best file.
  round: Round = Round {},
  halving: Halving = :exact,
  last_hash: u64? = none,  // This is of the last file that was rebuilt for the judge.
}

pub fn Search.new(layout: Layout, take judge: Judge, take tree: Tree) -> Search {
  marks.apply(layout, judge.best, edit tree)
  origins = List.filled_by(tree.nodes.size, id => Origin { place: u32(id), content: u32(id) })
  Search { layout, judge, survey: Survey.new(layout, tree, origins) }
}

// One removal can make another possible, so this repeats until a whole round has kept nothing.
pub fn Search.run<E>(edit self, still_fails: fn([u8]) -> Bool fails E) fails E {
  claim @judge.has_kept_rules_since(old @judge)
  claim before judge.run_test(file, _) { (old self).may_test(file) }

  loop {
    invariant @judge.has_kept_rules_since(old @judge)

    @round = Round {}

    // Gaps seldom matter. If they do, they're picked apart last, when the file is small.
    _ = @attempt(:cut_gaps(0, @survey.tree.bytes_in_gaps()), still_fails)

    @add_job(root)
    while not @judge.was_cut_short and @round.jobs.pop(is_heavier) is some(job) {
      @round.focus = :part(job.node)
      @reduce_focus(job.node, still_fails)
      if @round.focus is :part(id) {
        for child in @survey.tree.children(id) { @add_job(child) }
      }
    }

    @round.focus = :gaps
    @remove_items(still_fails)
    if @judge.was_cut_short or not @round.has_progressed { return }
  }
}

// Whether a file may be tested after the tests that have been run since the search was like this.
pub spec fn Search.may_test(self, file: [u8]) -> Bool {
  judge.is_valid(@layout, file) and @judge.still_allows(file)
}

fn is_heavier(a: Job, b: Job) -> Bool { (b.weight, a.node) < (a.weight, b.node) }

fn Search.add_job(edit self, id: NodeId) {
  @round.jobs.push(Job { node: id, weight: @survey.weights[id] }, is_heavier)
}

fn Search.reduce_focus<E>(edit self, id: NodeId, still_fails: fn([u8]) -> Bool fails E) fails E {
  match @layout.forms[@survey.tree.nodes[id].form] {
    // Even a link that's in a whole part may lead to something that can go, or be promoted.
    :link(link) | :reference(link) => @reduce_link(id, link.is_optional, still_fails)
    _ if @survey.tree.is_whole(id) => {}
    :array(_) | :bytes | :text | :zero_terminated => @remove_items(still_fails)
    :index(index) if @is_worth_clearing(id, index) => @clear_pointer(id, still_fails)
    :record(_) => @promote_record(still_fails)
    else => {}
  }
}

fn Search.reduce_link<E>(
  edit self,
  id: NodeId,
  is_optional: Bool,
  still_fails: fn([u8]) -> Bool fails E,
) fails E {
  claim @judge.has_kept_rules_since(old @judge)
  claim before judge.run_test(file, _) { (old self).may_test(file) }

  target = @survey.tree.nodes[id].target else return

  // A shared object hangs from its first link, so it's only removed from there.
  is_first = @survey.tree.nodes[target].parent == id
  if @survey.shared_objects.has(target)
      and is_first
      and @attempt(:remove_object(target), still_fails) is :kept {
    return @clear_other_slots(still_fails)
  }

  // This comes before clearing, which would save no bytes and rule the promotion out.
  if @survey.promotion_through(id) is some(change) and @attempt(change, still_fails) is :kept {
    return
  }

  if is_optional { @clear_pointer(id, still_fails) }
}

fn Search.clear_pointer<E>(edit self, id: NodeId, still_fails: fn([u8]) -> Bool fails E) fails E {
  claim @judge.has_kept_rules_since(old @judge)
  claim before judge.run_test(file, _) { (old self).may_test(file) }

  if @attempt(:clear([id]), still_fails) is :kept { return @clear_other_slots(still_fails) }
  @round.needed_pointers.add(@survey.origins[id].content)
}

// A fixed table can't be thinned, and clearing it one slot at a time would take a test for each. So
// once one has gone, those whose turns come next are cleared together. That leaves the same slots
// as taking them in turn would.
fn Search.clear_other_slots<E>(edit self, still_fails: fn([u8]) -> Bool fails E) fails E {
  claim @judge.has_kept_rules_since(old @judge)
  claim before judge.run_test(file, _) { (old self).may_test(file) }

  var stride = Stride.new(1)
  while not stride.is_done()
      and @round.focus is :part(id)
      and @survey.tree.fixed_table_of(@layout, id) is some(fixed) {
    invariant @judge.has_kept_rules_since(old @judge)

    var slots = @waiting_slots(fixed)
    slots.truncate(stride.length)
    if slots.is_empty() { return }

    // Only a few of these follow each change that's kept, so ruling one out would save little. It
    // would also count as an obstacle, and so change how later runs are halved.
    is_kept = @attempt_in_full(:clear(slots), still_fails) is :kept
    if not is_kept and slots is [only] { @round.needed_pointers.add(@survey.origins[only].content) }
    stride.adjust(slots.size, was_too_far: not is_kept)
  }
}

// Returns the pointers in a fixed table that may yet be cleared, in the order of their turns. Those
// in an array are left out, since that's thinned first.
fn Search.waiting_slots(self, fixed: NodeId) -> List<NodeId> {
  var slots = List<NodeId>(), id = fixed
  while id < @survey.tree.nodes[fixed].after {
    node = @survey.tree.nodes[id]
    form = @layout.forms[node.form]
    is_waiting = match form {
      _ if node.target is none or @survey.tree.is_whole(id) => false
      :link(link) | :reference(link) => link.is_optional and @survey.promotion_through(id) is none
      :index(index) => @is_worth_clearing(id, index)
      else => false
    }

    if is_waiting and not @round.needed_pointers.has(@survey.origins[id].content) { slots.push(id) }
    id = if form is :array(_) { node.after } else { id + 1 }
  }

  slots.sort_by_int(slot => -@survey.weights[slot])
  slots
}

// Clearing an index changes only its own bytes. Rebuilding the file to learn that a clear value
// such as -1 is no simpler would take quadratic time, with no test being run.
fn Search.is_worth_clearing(self, id: NodeId, index: IndexForm) -> Bool {
  node = @survey.tree.nodes[id]
  if node.target is none { return false }
  var cleared = List.filled(index.integer.size, u8(0))
  index.integer.store(edit cleared, 0, index.clear else return false)
  is_simpler(cleared, @judge.best[node.start..node.end])
}

// A record is promoted in its own turn, and not its holder's, so that an array has been thinned
// before each of its elements is tried.
fn Search.promote_record<E>(edit self, still_fails: fn([u8]) -> Bool fails E) fails E {
  claim @judge.has_kept_rules_since(old @judge)
  claim before judge.run_test(file, _) { (old self).may_test(file) }

  while @round.focus is :part(id) and not @survey.futile_records.has(id) {
    invariant @judge.has_kept_rules_since(old @judge)

    change = @survey.promotion(id, id) else return
    outcome = @attempt(change, still_fails)
    if outcome is :repeated { @note_futile_records(id) }
    if outcome is not :kept { return }

    // Going one level at a time would take a test for each cell of a long list. Running out of
    // records is going too far as well. If they link back, the deepest still leads to the others,
    // so promoting it removes just one.
    var stride = Stride.new(2)
    while not stride.is_done() and @round.focus is :part(place) {
      (part, depth) = @survey.nested_record(place, stride.length) else break
      is_kept = @attempt(:promote(part, place), still_fails) is :kept
      stride.adjust(stride.length, was_too_far: not is_kept or depth < stride.length)
    }
  }
}

// Finds the records below one whose promotions would only repeat its own.
fn Search.note_futile_records(edit self, record: NodeId) {
  count = @count_repeats(levels => {
    (part, depth) = if levels == 0 {
      (record, 0)
    } else {
      try @survey.nested_record(record, levels)
    }

    if depth == levels { @survey.promotion(part, part) } else { none }
  })

  var id = record
  for _ in 0..count {
    (id, _) = @survey.nested_record(id, 1) else panic("each repeat is a nested record")
    @survey.futile_records.add(id)
  }
}

// Tries without the whole of an array or a string, then without each half, and so on.
fn Search.remove_items<E>(edit self, still_fails: fn([u8]) -> Bool fails E) fails E {
  claim @judge.has_kept_rules_since(old @judge)
  claim before judge.run_test(file, _) { (old self).may_test(file) }

  var width = @item_count()
  while width > 0 {
    // A pass with one width keeps the rules, so all the passes do.
    invariant @judge.has_kept_rules_since(old @judge)

    var from = 0
    while from < @item_count() and not @judge.was_cut_short {
      // Each attempt keeps the rules, so any number of them in a row does.
      invariant @judge.has_kept_rules_since(old @judge)

      to = @boundary(min(from + width, @item_count()))
      change = @removal(from, to)
      var outcome = @attempt(change, still_fails)
      if outcome is :refused { outcome = @attempt_wider(change, still_fails) }
      if outcome is not :kept {
        from = if outcome is :repeated { @end_of_repeats(from, to) } else { to }
      }
    }

    width = if width == 1 { 0 } else { @halving.half_of(min(width, @item_count())) }
  }
}

// Follows a cut that was refused with wider ones, which keep the parts after it aligned. Returns
// the outcome of the first that isn't refused too.
fn Search.attempt_wider<E>(edit self, cut: Change, still_fails: fn([u8]) -> Bool fails E) -> Outcome
    fails E {
  claim @judge.has_kept_rules_since(old @judge)
  claim before judge.run_test(file, _) { (old self).may_test(file) }

  var tried = 0
  while edit @survey.obstacles is some(obstacles) {
    invariant @judge.has_kept_rules_since(old @judge)

    alignment = obstacles.alignments.get(tried) else break
    tried += 1
    wider = widening.widen(@layout, @judge.best, @survey.tree, edit obstacles.cuts, cut, alignment)
      else continue

    // Rebuilding the file for each cut in a long row of equal items would take quadratic time.
    if obstacles.cuts.locate(@survey.tree, wider) is some(place)
        and not obstacles.refused.has(place.kind) {
      previous = obstacles.last_widened.put(place.kind, place)
      if previous is some(other) and place.gives_same_file(other, @judge.best) { break }
    }

    outcome = @attempt(wider, still_fails)
    if outcome is not :refused { return outcome }
  }

  :refused
}

// How many elements or bytes could be removed from what's in focus.
fn Search.item_count(self) -> Size {
  match @round.focus {
    :part(id) => @survey.tree.item_count(@layout, id)
    :gaps => @survey.tree.bytes_in_gaps()
    :gone => 0
  }
}

fn Search.removal(self, from: Size, to: Size) -> Change {
  :part(id) = @round.focus else return :cut_gaps(from, to)
  if @layout.forms[@survey.tree.nodes[id].form] is :array(_) {
    return :remove_elements(id, from, to)
  }

  :cut(id, @boundary(from), @boundary(to))
}

// Returns the first place from `at` on that's between two items, and not inside a character.
fn Search.boundary(self, at: Size) -> Size {
  :part(id) = @round.focus else return at
  var place = at
  while @survey.tree.splits_character(@layout, @judge.best, id, place) { place += 1 }
  place
}

// Returns where to go on after a run of items, past any more whose removal gives the same file.
fn Search.end_of_repeats(self, from: Size, to: Size) -> Size {
  width = to - from
  count = @count_repeats(index => {
    // Padding can undo a cut in each of two gaps, which says nothing of the gaps between them.
    limit = if @round.focus is :gaps { @survey.tree.end_of_gap(from) } else { @item_count() }
    end = to + index * width
    if end <= limit { @removal(end - width, end) } else { none }
  })

  to + count * width
}

// Returns how many changes in a row, after the first, give the same file as it does. Each takes one
// piece out of a sequence. If two give the same file, the pieces between them are all alike, so a
// long run takes only a few rebuilds.
fn Search.count_repeats(self, change_at: fn(Size) -> Change?) -> Size {
  first = @local_result(change_at(0)) else return 0
  var end = 1
  while @local_result(change_at(end)) == first { end *= 2 }

  known = end / 2
  known + (end - known - 1).partition_point(
    index => @local_result(change_at(known + 1 + index)) == first
  )
}

// Returns the file that a change gives, unless it spreads through pointers. Changes that do can
// give the same file without being alike.
fn Search.local_result(self, change: Change?) -> List<u8>? {
  plan = try Plan.new(@layout, @survey.tree, try change)
  if plan.has_spread { none } else { writer.build(@layout, @judge.best, @survey.tree, plan) }
}

// Makes a change and offers the result to the judge, unless it's already known that it can't be
// made.
fn Search.attempt<E>(edit self, change: Change, still_fails: fn([u8]) -> Bool fails E) -> Outcome
    fails E {
  claim @judge.has_kept_rules_since(old @judge)
  claim before judge.run_test(file, _) { (old self).may_test(file) }

  outcome = @foresee(change) else return @attempt_in_full(change, still_fails)
  @meet_obstacle()
  outcome
}

// Returns none if a change has to be made to learn its outcome.
fn Search.foresee(edit self, change: Change) -> Outcome? {
  if @survey.rules_out(change) { return :impossible }
  if @survey.expects_refusal(change) { :refused } else { none }
}

// Rebuilds the file and offers it to the judge, without first asking whether that can work.
fn Search.attempt_in_full<E>(
  edit self,
  change: Change,
  still_fails: fn([u8]) -> Bool fails E,
) -> Outcome fails E {
  claim @judge.has_kept_rules_since(old @judge)
  claim before judge.run_test(file, _) { (old self).may_test(file) }

  plan = Plan.new(@layout, @survey.tree, change) else {
    if @survey.tree.has_marks() { @survey.find_obstacles() }
    return :impossible
  }

  candidate = writer.build(@layout, @judge.best, @survey.tree, plan) else {
    @meet_obstacle()
    @survey.note_refusal(change)
    return :refused
  }

  hash = xxh.xxh64(candidate)
  is_repeat = replace(edit @last_hash, hash) == hash and not plan.has_spread
  tree = @judge.offer(@layout, candidate, still_fails) else {
    return if is_repeat { :repeated } else { :turned_down }
  }

  @move_to(tree, plan)
  :kept
}

// This is called for each change that's ruled out or refused.
fn Search.meet_obstacle(edit self) {
  if @survey.tree.has_marks() { @halving = :to_powers_of_two }
}

// Carries the work that's in progress over to the tree of a file that has just been kept.
fn Search.move_to(edit self, take tree: Tree, plan: Plan) {
  claim identical(@judge, old @judge)

  sources = plan.sources(@layout, @survey.tree, tree)
  marks.carry(@layout, @survey.tree, edit tree, sources)
  origins = sources.map(source => {
    Origin {
      place: @survey.origins[plan.place_of(source)].place,
      content: @survey.origins[source].content,
    }
  })

  var new_ids = List<NodeId?>.filled(@survey.tree.nodes.size, none)
  for id, source in sources {
    new_ids[source] = u32(id)
    new_ids[plan.place_of(source)] = u32(id)
  }

  @round.carry_over(new_ids)
  @survey = Survey.new(@layout, tree, origins)
}

// `new_ids` says what each part is in the new tree, if it's still there.
fn Round.carry_over(edit self, new_ids: [NodeId?]) {
  jobs = @jobs.unordered().filter_map(job => Job { ..job, node: try new_ids[job.node] })
  @jobs = Heap.of(jobs, is_heavier)
  if @focus is :part(id) {
    @focus = if new_ids[id] is some(new_id) { :part(new_id) } else { :gone }
  }

  @has_progressed = true
}
