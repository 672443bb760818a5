// Orders numbered steps by links that say which should come first, and that may contradict each
// other.
import graph { Components, Graph }
import ./clash

// The nodes are the steps, and then the milestones. A milestone stands for a link from each step
// that leads to it, to each step that it leads to, which would be too many to list.
pub type Precedence { step_count: Size, node_count: Size, links: List<(Int, Int)> = [] }

pub fn Precedence.new(step_count: Size) -> Precedence {
  Precedence { step_count, node_count: step_count }
}

pub fn Precedence.add_milestone(edit self) -> Int {
  @node_count += 1
  @node_count - 1
}

pub fn Precedence.link(edit self, first: Int, then: Int) { @links.push((first, then)) }

pub fn Precedence.link_all(edit self, earlier: [Int], later: [Int]) {
  milestone = @add_milestone()
  for first in earlier { @link(first, milestone) }
  for then in later { @link(milestone, then) }
}

pub fn Precedence.chain(edit self, nodes: [Int]) {
  for at in 1..nodes.size { @link(nodes[at - 1], nodes[at]) }
}

pub fn Precedence.reversed(self) -> Precedence {
  Precedence { ..self, links: @links.map(((first, then)) => (then, first)) }
}

// The links of both. They share their steps, but each keeps its own milestones.
pub fn Precedence.plus(take self, other: Precedence) -> Precedence {
  require @step_count == other.step_count

  nodes = List.filled_by(other.node_count, node => if node < @step_count {
    node
  } else {
    @add_milestone()
  })

  for (first, then) in other.links { @link(nodes[first], nodes[then]) }
  self
}

// Keeps every link that `order` keeps, and gains others until none can be gained without losing
// one. So to make some links stronger, improve the order by those alone first.
pub fn Precedence.improve(self, order: [Int]) -> List<Int> {
  next = @graph()
  gather(next, order, (steps, milestones) => clash.settle(next, steps, milestones))
}

// Like `improve`, but steps whose links go round in a circle just come together, in their order.
pub fn Precedence.gather_circles(self, order: [Int]) -> List<Int> {
  gather(@graph(), order, (steps, _) => copy steps)
}

// The steps that `order` has after one that they should come before.
pub fn Precedence.late_steps(self, order: [Int]) -> List<Int> { clash.late_steps(@graph(), order) }

fn Precedence.graph(self) -> Graph {
  Graph.from_edges(@node_count, @links) else panic("links join steps and milestones")
}

// Keeps each link that isn't part of a circle. `arrange` orders the steps of one that is.
fn gather(next: Graph, order: [Int], arrange: fn([Int], [Int]) -> List<Int>) -> List<Int> {
  // A milestone is passed as soon as it's reached.
  var positions = List.filled(next.node_count, -1)
  for position, step in order { positions[step] = position }

  circles = next.strongly_connected_components()
  var gathered = List<Int>()
  for circle in sort_circles(next, circles, positions) {
    nodes = circles.members(circle).map(node => Int(node))
    steps = nodes.filter(node => node < order.size).sorted_by(step => positions[step])
    if steps.size <= 1 {
      gathered.extend(steps)
    } else {
      gathered.append(arrange(steps, nodes.filter(node => node >= order.size)))
    }
  }

  gathered
}

// Takes the earliest that's ready, each time. So a step that has to wait is put off, and none is
// hurried past the steps that it has nothing to do with.
fn sort_circles(next: Graph, circles: Components, positions: [Int]) -> List<Int> {
  var waits = List.filled(circles.count, 0), ends = List.filled(circles.count, -1)
  for node, circle in circles.labels {
    ends[circle] = max(ends[circle], positions[node])
    for then in next.successors(node) {
      if circles.labels[then] != circle { waits[circles.labels[then]] += 1 }
    }
  }

  var ready = Heap<(Int, Int)>(), sorted = List<Int>()
  for circle, count in waits {
    if count == 0 { ready.push((ends[circle], circle), (a, b) => a < b) }
  }

  while ready.pop((a, b) => a < b) is some((_, circle)) {
    sorted.push(circle)
    for node in circles.members(circle) {
      for then in next.successors(node) {
        other = Int(circles.labels[then])
        if other == circle { continue }

        waits[other] -= 1
        if waits[other] == 0 { ready.push((ends[other], other), (a, b) => a < b) }
      }
    }
  }

  sorted
}
