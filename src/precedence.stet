// Orders numbered steps by links that say which should come first, and that may contradict each
// other.
import graph { Components, Graph }
import ./clash

// The nodes are the steps, and then the milestones. A milestone stands for a link from each step
// that leads to it, to each step that it leads to, which would be too many to list.
//
// A bundle that an order has in a row stays as it is, and moves as one step.
pub type Precedence {
  step_count: Size,
  node_count: Size,
  links: List<(Int, Int)> = [],
  bundles: List<Bundle> = [],
}

// Steps that should have no other among them.
pub type Bundle = List<Int>

pub fn Precedence.new(step_count: Size) -> Precedence {
  Precedence { step_count, node_count: step_count }
}

pub fn Precedence.add_milestone(edit self) -> Int {
  @node_count += 1
  @node_count - 1
}

pub fn Precedence.link(edit self, first: Int, then: Int) { @links.push((first, then)) }

pub fn Precedence.link_all(edit self, earlier: [Int], later: [Int]) {
  milestone = @add_milestone()
  for first in earlier { @link(first, milestone) }
  for then in later { @link(milestone, then) }
}

pub fn Precedence.chain(edit self, nodes: [Int]) {
  for at in 1..nodes.size { @link(nodes[at - 1], nodes[at]) }
}

// Two bundles may share steps only if the later one has all of the earlier one's.
pub fn Precedence.add_bundles(edit self, bundles: [Bundle]) { @bundles.extend(bundles) }

pub fn Precedence.reversed(self) -> Precedence {
  Precedence { ..self, links: @links.map(((first, then)) => (then, first)) }
}

// The links of both. They share their steps, but each keeps its own milestones.
pub fn Precedence.plus(take self, other: Precedence) -> Precedence {
  require @step_count == other.step_count and other.bundles.is_empty()

  nodes = List.filled_by(other.node_count, node => if node < @step_count {
    node
  } else {
    @add_milestone()
  })

  for (first, then) in other.links { @link(nodes[first], nodes[then]) }
  self
}

// Keeps every link that `order` keeps, and gains others until none can be gained without losing
// one. So to make some links stronger, improve the order by those alone first.
pub fn Precedence.improve(self, order: [Int]) -> List<Int> {
  @rearrange(order, joined => {
    next = joined.graph()
    gather(next, order, (steps, milestones) => clash.settle(next, steps, milestones))
  })
}

// Like `improve`, but steps whose links go round in a circle just come together, in their order.
pub fn Precedence.gather_circles(self, order: [Int]) -> List<Int> {
  @rearrange(order, joined => gather(joined.graph(), order, (steps, _) => copy steps))
}

// Keeps every link and bundle that `order` keeps, and puts the `wanted` bundles in a row until no
// more can be without losing one. They have to have been added, and to share no steps.
pub fn Precedence.unite(self, wanted: [Bundle], order: [Int]) -> List<Int> {
  apart = interrupted(wanted, order)
  if apart.is_empty() { return order }

  var bundle_of = Map<Int, Int>()
  for number, bundle in apart {
    for step in bundle { bundle_of[step] = number }
  }

  @rearrange(order, joined => {
    // A bundle that's linked in a circle comes together, with whatever is caught among its steps.
    var circled = copy joined
    for bundle in apart { circled.chain(bundle + [bundle[0]]) }

    next = joined.graph()
    gather(circled.graph(), order, (steps, milestones) => {
      var inside = Map<Int, Bundle>()
      for at, step in steps {
        if bundle_of.get(step) is some(number) { inside.get_or_insert(number, []).push(at) }
      }

      within = clash.subgraph(next, steps + milestones)
      unite_in_circle(within, steps.size, inside.values()).map(at => steps[at])
    })
  })
}

// The steps are numbered in their order. Taking half of the bundles at a time breaks up the circle.
fn unite_in_circle(next: Graph, step_count: Size, bundles: [Bundle]) -> List<Int> {
  order = List.filled_by(step_count, step => step)
  if bundles is [only] { return clash.unite(next, only, order) }

  var part = Precedence { step_count, node_count: next.node_count, bundles }
  for first in 0..next.node_count {
    for then in next.successors(first) { part.link(first, then) }
  }

  half = bundles.size / 2
  part.unite(bundles[half..], part.unite(bundles[..half], order))
}

// The steps that `order` has after one that they should come before.
pub fn Precedence.late_steps(self, order: [Int]) -> List<Int> { clash.late_steps(@graph(), order) }

// The bundles that `order` doesn't have in a row.
pub fn interrupted(bundles: [Bundle], order: [Int]) -> List<Bundle> {
  positions = positions_in(order)
  bundles.filter(bundle => start_of_row(bundle, positions) is none)
}

pub fn positions_in(order: [Int]) -> List<Int> {
  var positions = List.filled(order.size, 0)
  for position, step in order { positions[step] = position }
  positions
}

fn start_of_row(bundle: Bundle, positions: [Int]) -> Int? {
  start = try bundle.map(step => positions[step]).min()
  if bundle.all(step => positions[step] < start + bundle.size) { start } else { none }
}

// Has `arrange` order the steps by links in which each row's first step stands for all of it, and
// then puts the rest of each row back behind that step.
fn Precedence.rearrange(self, order: [Int], arrange: fn(Precedence) -> List<Int>) -> List<Int> {
  if @bundles.is_empty() { return arrange(self) }

  leaders = @leaders(order)
  links = @links.map(((first, then)) => (leaders[first], leaders[then]))
  places = positions_in(arrange(Precedence { ..self, links, bundles: [] }))
  order.sorted_by(step => places[leaders[step]])
}

// For each node, the first step of the largest bundle that it's in a row with, or else itself.
fn Precedence.leaders(self, order: [Int]) -> List<Int> {
  positions = positions_in(order)
  var leaders = List.filled_by(@node_count, node => node)
  for bundle in @bundles {
    start = start_of_row(bundle, positions) else continue
    for step in bundle { leaders[step] = order[start] }
  }

  leaders
}

fn Precedence.graph(self) -> Graph {
  Graph.from_edges(@node_count, @links) else panic("links join steps and milestones")
}

// Keeps each link that isn't part of a circle. `arrange` orders the steps of one that is.
fn gather(next: Graph, order: [Int], arrange: fn([Int], [Int]) -> List<Int>) -> List<Int> {
  // A milestone is passed as soon as it's reached.
  var positions = List.filled(next.node_count, -1)
  for position, step in order { positions[step] = position }

  circles = next.strongly_connected_components()
  var gathered = List<Int>()
  for circle in sort_circles(next, circles, positions) {
    nodes = circles.members(circle).map(node => Int(node))
    steps = nodes.filter(node => node < order.size).sorted_by(step => positions[step])
    if steps.size <= 1 {
      gathered.extend(steps)
    } else {
      gathered.append(arrange(steps, nodes.filter(node => node >= order.size)))
    }
  }

  gathered
}

// Takes the earliest that's ready, each time. So a step that has to wait is put off, and none is
// hurried past the steps that it has nothing to do with.
fn sort_circles(next: Graph, circles: Components, positions: [Int]) -> List<Int> {
  var waits = List.filled(circles.count, 0), ends = List.filled(circles.count, -1)
  for node, circle in circles.labels {
    ends[circle] = max(ends[circle], positions[node])
    for then in next.successors(node) {
      if circles.labels[then] != circle { waits[circles.labels[then]] += 1 }
    }
  }

  var ready = Heap<(Int, Int)>(), sorted = List<Int>()
  for circle, count in waits {
    if count == 0 { ready.push((ends[circle], circle), (a, b) => a < b) }
  }

  while ready.pop((a, b) => a < b) is some((_, circle)) {
    sorted.push(circle)
    for node in circles.members(circle) {
      for then in next.successors(node) {
        other = Int(circles.labels[then])
        if other == circle { continue }

        waits[other] -= 1
        if waits[other] == 0 { ready.push((ends[other], other), (a, b) => a < b) }
      }
    }
  }

  sorted
}
