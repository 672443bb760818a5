import random { Rng }

fn linked(step_count: Size, links: [(Int, Int)]) -> Precedence {
  Precedence { ..Precedence.new(step_count), links }
}

test "a step that has to wait is put off, and the rest keep their order" {
  expect linked(4, [(2, 0)]).improve([0, 1, 2, 3]) == [1, 2, 0, 3]
}

test "steps in a circle are put off together" {
  expect linked(4, [(0, 1), (1, 0), (2, 1)]).gather_circles([0, 1, 2, 3]) == [2, 0, 1, 3]
}

// Returns random links, and the pairs of steps that they stand for.
fn random_links(edit rng: Rng, step_count: Size) -> (Precedence, List<(Int, Int)>) {
  var links = Precedence.new(step_count), pairs = List<(Int, Int)>()
  for _ in 0..rng.below(step_count) {
    milestones = List.filled_by(rng.below(3), _ => links.add_milestone())
    ends = List.filled_by(2, _ => List.filled_by(1 + rng.below(2), _ => Int(rng.below(step_count))))
    for first in ends[0] {
      for then in ends[1] {
        links.chain([first] + milestones + [then])
        if first != then { pairs.push((first, then)) }
      }
    }
  }

  (links, pairs)
}

fn kept_by(order: [Int], pairs: [(Int, Int)]) -> List<(Int, Int)> {
  pairs.filter(((first, then)) => order.first_where(step => step == first or step == then) == first)
}

test "improving an order loses no link, and leaves none that could be gained" (seed: u64) {
  var rng = random.new(seed)
  for step_count in [4, 10, 3 * clash.batch_size] {
    steps = List.filled_by(step_count, step => step)
    var order = copy steps, links = Precedence.new(step_count), pairs = List<(Int, Int)>()
    for _ in 0..3 {
      (more_links, more_pairs) = random_links(edit rng, step_count)
      links = links.plus(more_links)
      pairs.append(more_pairs)
      were_kept = kept_by(order, pairs)
      order = links.improve(order)
      kept = kept_by(order, pairs)
      expect order.sorted() == steps and Set.of(kept).has_all(Set.of(were_kept))

      for (first, then) in pairs.filter(pair => not kept.has(pair)) {
        expect linked(step_count, kept).graph().reached([then])[first]
      }
    }
  }
}
