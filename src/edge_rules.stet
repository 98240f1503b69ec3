// What each edge asks of the heights at its ends, and which edges contradict each other.
import ./heights { Bound, Height }
import ./plan { Edge, Plan }

// Whether the edge is as the maker asked, if each orbit of the plan has this height.
pub spec fn suits(plan: Plan, edge: Edge, by_orbit: [Height]) -> Bool {
  from = plan.vertices.get(edge.from) else return false
  to = plan.vertices.get(edge.to) else return false
  if from.orbit >= by_orbit.size or to.orbit >= by_orbit.size { return false }
  climb = by_orbit[to.orbit] - by_orbit[from.orbit]
  match (edge.slope, edge.heading) {
    (some(:rising), _) => climb == 1
    (some(:level), _) => climb == 0
    (none, :inward) => climb == 0 or climb == 1
    (none, :outward) => climb == 0 or climb == -1
    (none, :sideways) => -1 <= climb <= 1
  }
}

pub spec fn suits_all(plan: Plan, edges: [Edge], by_orbit: [Height]) -> Bool {
  every edge in edges { suits(plan, edge, by_orbit) }
}

pub spec fn can_suit(plan: Plan, edges: [Edge]) -> Bool {
  any by_orbit: [Height] {
    by_orbit.size == plan.orbit_count and suits_all(plan, edges, by_orbit)
  }
}

type Climb = Int where -1 <= it <= 1

// An edge, followed from its start to its end or the other way.
pub data Crossing { edge: Edge, is_forward: Bool }

pub fn Crossing.reversed(self) -> Crossing { Crossing { ..self, is_forward: not @is_forward } }

// The most that it may climb.
fn Crossing.most(self) -> Climb {
  match @edge.slope {
    some(:rising) => if @is_forward { 1 } else { -1 }
    some(:level) => 0
    none => if @edge.heading == (if @is_forward { :outward } else { :inward }) { 0 } else { 1 }
  }
}

pub fn Crossing.bound(self, plan: Plan) -> Bound {
  (start, end) = (plan.vertices[@edge.from].orbit, plan.vertices[@edge.to].orbit)
  (from, to) = if @is_forward { (start, end) } else { (end, start) }
  Bound { from, to, most: @most() }
}

// Two bounds for each edge, which are forward along it and then back.
pub fn bounds_of(plan: Plan, edges: [Edge]) -> List<Bound> {
  claim every by_orbit: [Height] {
    heights.all_hold(result, by_orbit) == suits_all(plan, edges, by_orbit)
  }

  var bounds = List<Bound>()
  for edge in edges {
    bounds.push(Crossing { edge, is_forward: true }.bound(plan))
    bounds.push(Crossing { edge, is_forward: false }.bound(plan))
  }

  bounds
}

// The crossing that the bound at this index of `bounds_of` came from.
pub fn crossing_at(edges: [Edge], index: Int) -> Crossing {
  Crossing { edge: edges[index / 2], is_forward: index % 2 == 0 }
}

// Searches the marked edges first, so that unmarked ones are only blamed if the markings alone
// could all hold.
pub fn find_blame<T: Owned>(plan: Plan, search: fn([Edge]) -> T?) -> T? {
  search(plan.edges.filter(edge => edge.slope is not none)) else search(plan.edges)
}

// Returns a loop of some of these edges that would have to end lower than it began.
fn conflict_among(plan: Plan, edges: [Edge]) -> List<Crossing>? {
  claim (result is none) == can_suit(plan, edges)
  claim if result is some(conflict) { is_among(conflict, edges) and is_impossible(plan, conflict) }

  indexes = try heights.find_contradiction(plan.orbit_count, bounds_of(plan, edges))
  conflict = indexes.map(index => crossing_at(edges, index))
  if not heights.is_falling_loop(conflict.map(crossing => crossing.bound(plan))) {
    panic("the edges that were found don't contradict each other")
  }

  conflict
}

spec fn is_impossible(plan: Plan, conflict: [Crossing]) -> Bool {
  every by_orbit: [Height] {
    any crossing in conflict { not suits(plan, crossing.edge, by_orbit) }
  }
}

pub spec fn is_among(conflict: [Crossing], edges: [Edge]) -> Bool {
  every crossing in conflict { edges.has(crossing.edge) }
}

pub fn find_conflict(plan: Plan) -> List<Crossing>? {
  claim (result is none) == can_suit(plan, plan.edges)
  claim if result is some(conflict) {
    is_among(conflict, plan.edges) and is_impossible(plan, conflict)
  }

  // Unmarked edges are only blamed if the markings alone could all hold.
  claim if result is some(conflict) and conflict.any(crossing => crossing.edge.slope is none) {
    can_suit(plan, plan.edges.filter(edge => edge.slope is not none))
  }

  find_blame(plan, edges => conflict_among(plan, edges))
}

// The place in a loop where the earliest line of rises begins.
fn first_rise(steps: [Crossing]) -> Size {
  var keys = List<(Bool, Int, Bool)>()
  for i, step in steps {
    line = step.edge.source.line
    is_rise = step.edge.slope == :rising and step.is_forward
    is_continued = steps[(i - 1).floor_mod(steps.size)].edge.source.line == line
    keys.push((not is_rise, line, is_continued))
  }

  keys.find_min_by(key => key) else panic("a loop has an edge")
}

// Walks the loop backward, so that it reads as a climb.
pub fn explain(plan: Plan, conflict: [Crossing]) -> Text {
  steps = conflict.reversed().map(crossing => crossing.reversed())
  first = first_rise(steps)
  walk = steps[first..] + steps[..first]

  start = walk[0].names(plan).0
  reasons = describe_walk(plan, start, walk, start)
  "contradictory markings: these edges would put {start} above itself{reasons}"
}

// Goes from one named point to another, with a new line for each edge and each jump to a copy.
pub fn describe_walk(plan: Plan, start: Str, walk: [Crossing], end: Str) -> Text {
  var text = "", reached: Text = start
  for step in walk {
    (from, to) = step.names(plan)
    text.add(describe_jump(reached, from))
    text.add("\n  line {step.edge.source.line}: {step.describe(from, to)}")
    reached = to
  }

  text + describe_jump(reached, end)
}

fn describe_jump(from: Str, to: Str) -> Text {
  if from == to { "" } else { "\n  symmetry: {from} is as high as {to}" }
}

fn Crossing.names(self, plan: Plan) -> (Text, Text) {
  (from, to) = (plan.wedge.points[@edge.source.from].name, plan.wedge.points[@edge.source.to].name)
  if @is_forward { (from, to) } else { (to, from) }
}

fn Crossing.describe(self, from: Str, to: Str) -> Text {
  can_drop = @reversed().most() > 0
  match @edge.slope {
    some(:rising) => if can_drop { "{from} drops to {to}" } else { "{from} rises to {to}" }
    some(:level) => "{from} is level with {to}"
    none if can_drop => "{from} to {to} is unmarked, so it drops one tier at most"
    none => "{from} to {to} is unmarked and leads toward the center, so it can't drop"
  }
}
