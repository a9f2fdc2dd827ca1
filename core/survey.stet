// What the search knows about the best file so far. It's made afresh whenever a change is kept.

import ./layout { Layout }
import ./obstacles { Obstacles }
import ./plan { Change }
import ./report { Origin }
import ./tree { NodeId, Tree, root }

pub type Survey {
  layout: read Layout,
  pub readonly tree: Tree,
  pub readonly origins: List<Origin>,
  pub readonly weights: List<Int>,
  pub readonly shared_objects: Set<NodeId>,
  // Promoting one would give a file that's been turned down.
  pub futile_records: Set<NodeId> = Set(),
  pub obstacles: Obstacles? = none,  // These are only worked out once a change couldn't be made.
}

pub fn Survey.new(layout: Layout, take tree: Tree, take origins: List<Origin>) -> Survey {
  weights = tree.weights()
  shared_objects = tree.shared_objects(layout)
  Survey { layout, tree, origins, weights, shared_objects }
}

pub fn Survey.find_obstacles(edit self) {
  if @obstacles is none { @obstacles = Obstacles.new(@layout, @tree) }
}

pub fn Survey.rules_out(edit self, change: Change) -> Bool {
  edit obstacles = @obstacles else return false
  obstacles.screen.rules_out(@layout, @tree, @shared_objects, edit obstacles.cuts, change)
}

pub fn Survey.expects_refusal(edit self, change: Change) -> Bool {
  edit obstacles = @obstacles else return false
  obstacles.expects_refusal(@tree, change)
}

pub fn Survey.note_refusal(edit self, change: Change) {
  @find_obstacles()
  if edit @obstacles is some(obstacles) { obstacles.note_refusal(@tree, change) }
}

// Puts a record in the place of the nearest one of its type that's above `below`.
pub fn Survey.promotion(self, part: NodeId, below: NodeId) -> Change? {
  form = @tree.nodes[part].form
  if part == root or @layout.forms[form] is not :record(_) { return none }
  place = try @tree.ancestor_with(form, below)
  if place == part { none } else { :promote(part, place) }
}

// In its own turn, a shared object is only promoted over what holds its first link. This returns
// its promotion over what holds another.
pub fn Survey.promotion_through(self, link: NodeId) -> Change? {
  target = try @tree.nodes[link].target
  if not @shared_objects.has(target) or @tree.nodes[target].parent == link { return none }
  @promotion(target, link)
}

// Goes down through the heaviest children, and returns the record of the same type that's `levels`
// below, or the deepest if there aren't that many, along with how far down it is. Whole ones don't
// count.
pub fn Survey.nested_record(self, record: NodeId, levels: Int) -> (NodeId, Int)? {
  var id = record, found: NodeId? = none, passed = 0
  while passed < levels and @tree.children(id).max_by(child => @weights[child]) is some(child) {
    id = child
    if @tree.nodes[id].form == @tree.nodes[record].form and not @tree.is_whole(id) {
      found = id
      passed += 1
    }
  }

  (try found, passed)
}
