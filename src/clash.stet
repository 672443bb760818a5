// Orders steps whose links go round in a circle, so that not all of them can be kept.
//
// A step's followers are those that it leads to by links that are kept. Moving it to the end, with
// its followers, loses no link. It gains the link from each later step that isn't a follower, and
// the links from followers can never be gained. So each step has to be moved only once.
import graph { Graph }
import random

// One pass over the order tries this many steps, with a bit of a u64 for each.
pub const batch_size = 64

// `kept` leads from a step to its followers, and `broken` to the later steps that it should follow.
type Clash { order: List<Int>, kept: Sweep, broken: Sweep }

// Takes the steps in their present order, and the milestones that are in the circle with them.
pub fn settle(whole: Graph, steps: [Int], milestones: [Int]) -> List<Int> {
  next = subgraph(whole, steps + milestones)
  order = List.filled_by(steps.size, step => step)
  var clash = Clash {
    kept: Sweep.new(next, order),
    broken: Sweep.new(next.reversed(), order),
    order,
  }

  clash.move_in_bulk()
  clash.move_each()
  clash.order.map(step => steps[step])
}

// Puts the bundle's steps in a row, ahead of their followers, unless that would lose a link.
pub fn unite(next: Graph, bundle: [Int], order: [Int]) -> List<Int> {
  kept = Sweep.new(next, order)
  (inside, follows) = (Set.of(bundle), kept.spread(bundle))
  followers = order.filter(step => follows[step] != 0 and not inside.has(step))
  waits = kept.spread(followers)
  if bundle.any(step => waits[step] != 0) { return order }

  order.filter(step => follows[step] == 0) + order.filter(step => inside.has(step)) + followers
}

// The steps that lead to an earlier one.
pub fn late_steps(next: Graph, order: [Int]) -> List<Int> {
  backward = Sweep.new(next, order.reversed())
  order.filter(step => backward.leads_on(step))
}

// This is only for speed. Moving large groups at random gains most of a long circle's links.
fn Clash.move_in_bulk(edit self) {
  var rng = random.new(0), early = @order.filter(step => @broken.leads_on(step))
  while early.size > batch_size {
    count = early.size
    rng.shuffle(edit early)
    @sort_by(@kept.spread(early))
    early.retain(step => @broken.leads_on(step))
    if count - early.size < batch_size { break }
  }
}

fn Clash.move_each(edit self) {
  var untried = @order.reversed()
  while not untried.is_empty() {
    var batch = List<Int>()
    while batch.size < batch_size and untried.pop() is some(step) {
      if @broken.leads_on(step) { batch.push(step) }
    }

    (follows, is_late_for) = (@kept.spread(batch), @broken.spread(batch))
    var can_gain: u64 = 0
    for step in 0..@order.size { can_gain |= is_late_for[step] & ~follows[step] }
    if can_gain == 0 { continue }

    // Of those that move, only the last is sure to reach the end, so they're all tried again.
    @sort_by(follows.map(bits => bits & can_gain))
    for at, step in batch {
      if (can_gain >> at) & 1 == 1 { untried.push(step) }
    }
  }
}

// A step's followers have all of its bits, so they stay behind it.
fn Clash.sort_by(edit self, bits: [u64]) {
  @order.sort_by(step => bits[step])
  @kept.set_order(@order)
  @broken.set_order(@order)
}

// The links among these nodes, which are numbered again from 0.
pub fn subgraph(whole: Graph, nodes: [Int]) -> Graph {
  var numbers = Map<Int, Int>()
  for number, node in nodes { numbers[node] = number }
  Graph.of_lists(
    nodes.map(node => whole.successors(node).filter_map(then => numbers.get(Int(then))))
  )
}

// Finds what a step leads to, by the links that go from an earlier step to a later one.
type Sweep {
  links: Graph,
  sources: Graph,
  milestone_sources: Graph,
  // The steps in their order, with each milestone just before the first step that it leads to.
  nodes: List<u32> = [],
  // Each node's index in that list, and for a milestone, that of the last step that it leads to.
  turns: List<Turns> = [],
}

data Turns { first: Int = 0, last: Int = 0 }

fn Sweep.new(take links: Graph, order: [Int]) -> Sweep {
  sources = links.reversed()
  milestone_sources = sources.filter_edges((_, edge) => edge.target >= order.size)
  var sweep = Sweep { links, sources, milestone_sources }
  sweep.set_order(order)
  sweep
}

fn Sweep.set_order(edit self, order: [Int]) {
  // allow(slow-guard): the search visits every step anyway.
  @nodes = @milestone_sources.postorder(order)
  @turns = List.filled(@links.node_count, Turns {})
  for turn, node in reverse @nodes {
    last = max(@turns[node].last, turn)
    @turns[node] = Turns { first: turn, last }
    for source in @milestone_sources.successors(node) {
      @turns[source].last = max(@turns[source].last, last)
    }
  }
}

fn Sweep.leads_on(self, step: Int) -> Bool {
  @links.successors(step).any(then => @turns[then].last > @turns[step].first)
}

// Gives each node a bit for each of `starts` that is it or leads to it. More than a batch share
// bits.
fn Sweep.spread(self, starts: [Int]) -> List<u64> {
  var own = List.filled(@links.node_count, u64(0))
  for at, step in starts { own[step] = u64(1) << (at % batch_size) }

  var bits = List.filled(@links.node_count, u64(0)), pending = List<u32>()
  for turn in (starts.map(step => @turns[step].first).min() else 0)..@nodes.size {
    node = @nodes[turn]
    var carried = own[node]
    for source in @sources.successors(node) { carried |= bits[source] }
    if carried == 0 { continue }

    // A milestone that has had its turn may still lead to later steps.
    bits[node] = carried
    pending.push(node)
    while pending.pop() is some(from) {
      for then in @links.successors(from) {
        if @turns[then].first < turn < @turns[then].last and carried & ~bits[then] != 0 {
          bits[then] |= carried
          pending.push(then)
        }
      }
    }
  }

  bits
}
