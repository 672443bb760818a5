import random { Rng }

fn linked(step_count: Size, links: [(Int, Int)]) -> Precedence {
  Precedence { ..Precedence.new(step_count), links }
}

test "a step that has to wait is put off, and the rest keep their order" {
  expect linked(4, [(2, 0)]).improve([0, 1, 2, 3]) == [1, 2, 0, 3]
}

test "steps in a circle are put off together" {
  expect linked(4, [(0, 1), (1, 0), (2, 1)]).gather_circles([0, 1, 2, 3]) == [2, 0, 1, 3]
}

// Returns random links, and the pairs of steps that they stand for.
fn random_links(edit rng: Rng, step_count: Size) -> (Precedence, List<(Int, Int)>) {
  var links = Precedence.new(step_count), pairs = List<(Int, Int)>()
  for _ in 0..rng.below(step_count) {
    milestones = List.filled_by(rng.below(3), _ => links.add_milestone())
    ends = List.filled_by(2, _ => List.filled_by(1 + rng.below(2), _ => Int(rng.below(step_count))))
    for first in ends[0] {
      for then in ends[1] {
        links.chain([first] + milestones + [then])
        if first != then { pairs.push((first, then)) }
      }
    }
  }

  (links, pairs)
}

fn kept_by(order: [Int], pairs: [(Int, Int)]) -> List<(Int, Int)> {
  pairs.filter(((first, then)) => order.first_where(step => step == first or step == then) == first)
}

test "improving an order loses no link, and leaves none that could be gained" (seed: u64) {
  var rng = random.new(seed)
  for step_count in [4, 10, 3 * clash.batch_size] {
    steps = List.filled_by(step_count, step => step)
    var order = copy steps, links = Precedence.new(step_count), pairs = List<(Int, Int)>()
    for _ in 0..3 {
      (more_links, more_pairs) = random_links(edit rng, step_count)
      links = links.plus(more_links)
      pairs.append(more_pairs)
      were_kept = kept_by(order, pairs)
      order = links.improve(order)
      kept = kept_by(order, pairs)
      expect order.sorted() == steps and Set.of(kept).has_all(Set.of(were_kept))

      for (first, then) in pairs.filter(pair => not kept.has(pair)) {
        expect linked(step_count, kept).graph().reached([then])[first]
      }
    }
  }
}

test "a bundle that's in a row is put off as one" {
  var links = linked(4, [(2, 1)])
  links.add_bundles([[0, 1]])
  expect links.improve([0, 1, 2, 3]) == [2, 0, 1, 3]
}

// Whether some order keeps all these pairs, with each bundle in a row.
fn can_keep(step_count: Size, pairs: [(Int, Int)], bundles: [Bundle]) -> Bool {
  firsts = List.filled_by(step_count, step => {
    bundles.first_where(bundle => bundle.has(step))?.first() else step
  })

  between =
    pairs.map(((first, then)) => (firsts[first], firsts[then])).filter(pair => pair.0 != pair.1)
  linked(step_count, between).graph().strongly_connected_components().count == step_count
}

fn rows_in(order: [Int], bundles: [Bundle]) -> List<Bundle> {
  bundles.filter(bundle => {
    start = order.find_where(step => bundle.has(step)) else panic("a step was lost")
    order[start..start + bundle.size].sorted() == bundle.sorted()
  })
}

test "uniting bundles loses no link, and later links part none" (seed: u64) {
  var rng = random.new(seed)
  for step_count in [6, 12, 30] {
    steps = List.filled_by(step_count, step => step)
    var mixed = copy steps
    rng.shuffle(edit mixed)
    bundles = List.filled_by(step_count / 4, at => copy mixed[3 * at..3 * at + 3])

    (strong, strong_pairs) = random_links(edit rng, step_count)
    links = Precedence { ..strong, bundles }
    united = links.unite(bundles, steps)
    (kept, rows) = (kept_by(united, strong_pairs), rows_in(united, bundles))
    expect united.sorted() == steps and Set.of(kept).has_all(Set.of(kept_by(steps, strong_pairs)))
    for bundle in bundles {
      expect can_keep(step_count, kept, rows + [bundle]) == rows.has(bundle)
    }

    (weak, weak_pairs) = random_links(edit rng, step_count)
    improved = links.plus(weak).improve(united)
    still_kept = kept_by(improved, strong_pairs + weak_pairs)
    expect rows_in(improved, rows) == rows and Set.of(still_kept).has_all(Set.of(kept))
    for pair in weak_pairs.filter(
      pair => not rows.any(row => row.has(pair.0) and row.has(pair.1))
    ) {
      expect can_keep(step_count, still_kept + [pair], rows) == still_kept.has(pair)
    }
  }
}
