// Orders steps whose links go round in a circle, so that not all of them can be kept.
//
// A step's followers are those that it leads to by links that are kept. Moving it to the end, with
// its followers, loses no link. It gains the link from each later step that isn't a follower, and
// the links from followers can never be gained. So each step has to be moved only once.
import graph { Graph }

// One pass over the order tries this many steps, with a bit of a u64 for each.
pub const batch_size = 64

// Takes the steps in their present order, and the milestones that are in the circle with them.
pub fn settle(whole: Graph, steps: [Int], milestones: [Int]) -> List<Int> {
  next = subgraph(whole, steps + milestones)
  var forward = Marks.new(next, steps.size), backward = Marks.new(next.reversed(), steps.size)
  var order = List.filled_by(steps.size, step => step), untried = order.reversed()
  var batch = List<Int>()
  while not (batch.is_empty() and untried.is_empty()) {
    while batch.size < batch_size and untried.pop() is some(step) { batch.push(step) }

    // For each step, those of the batch that it is or follows.
    var leaders = List.filled(steps.size, u64(0))
    for at, step in batch { leaders[step] = u64(1) << at }

    var can_gain: u64 = 0
    forward.clear()
    backward.clear()
    for step in order {
      backward.send(step, leaders[step])
      leaders[step] |= forward.received(step)
      forward.send(step, leaders[step])
      can_gain |= backward.received(step) & ~leaders[step]
    }

    // This moves them all, but only the last is sure to reach the end, so they're tried again.
    if can_gain != 0 { order.sort_by(step => leaders[step] & can_gain) }

    var moved = List<Int>()
    for at, step in reverse batch {
      if (can_gain >> at) & 1 == 1 { moved.push(step) }
    }

    batch = moved
  }

  order.map(step => steps[step])
}

// The links among these nodes, which are numbered again from 0.
fn subgraph(whole: Graph, nodes: [Int]) -> Graph {
  var numbers = Map<Int, Int>()
  for number, node in nodes { numbers[node] = number }
  Graph.of_lists(
    nodes.map(node => whole.successors(node).filter_map(then => numbers.get(Int(then))))
  )
}

// Carries bits from a step to the steps that it's linked to, through any milestones on the way.
type Marks { sources: Graph, to_milestones: Graph, bits: List<u64>, pending: List<Int> = [] }

fn Marks.new(links: Graph, step_count: Size) -> Marks {
  Marks {
    sources: links.reversed(),
    to_milestones: links.filter_edges((_, edge) => edge.target >= step_count),
    bits: List.filled(links.node_count, u64(0)),
  }
}

fn Marks.clear(edit self) { @bits.fill(0) }

fn Marks.send(edit self, step: Int, bits: u64) {
  if bits == 0 { return }

  @bits[step] = bits
  @pending.push(step)
  while @pending.pop() is some(node) {
    for milestone in @to_milestones.successors(node) {
      if bits & ~@bits[milestone] == 0 { continue }

      @bits[milestone] |= bits
      @pending.push(milestone)
    }
  }
}

fn Marks.received(self, step: Int) -> u64 {
  var bits: u64 = 0
  for source in @sources.successors(step) { bits |= @bits[source] }
  bits
}
