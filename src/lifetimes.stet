// Keeps each object in existence while it's in use, as a script's commands are moved.
import ./config { Config }
import ./effect { Effect }
import ./pattern { Object }
import ./precedence { Bundle, Precedence, positions_in }

// The steps that add and remove an object's definitions, or its uses, and how many stay throughout.
data Turnover { added: List<Int> = [], removed: List<Int> = [], kept: Int = 0 }

data Lifetime { definitions: Turnover = Turnover {}, references: Turnover = Turnover {} }

// Has just the objects that keep none of their definitions, since no other can be missing.
pub type Lifetimes { list: List<Lifetime> }

// Linking one object's steps can leave another dangling. After this many rounds, all are linked.
const max_rounds = 4

pub fn Lifetimes.of(before: Config, effects: [Effect]) -> Lifetimes {
  var lives = Map<Object, Lifetime>()
  blank = Lifetime {}
  for entry in before.entries {
    for object in entry.definitions() { lives.get_or_insert(object, blank).definitions.kept += 1 }
    for object in entry.needs() { lives.get_or_insert(object, blank).references.kept += 1 }
  }

  for step, found in effects {
    for object in found.added.definitions {
      lives.get_or_insert(object, blank).definitions.added.push(step)
    }

    for use in found.added.references {
      lives.get_or_insert(use.object, blank).references.added.push(step)
    }

    for object in found.removed.definitions {
      lives.get_or_insert(object, blank).definitions.remove(step)
    }

    for use in found.removed.references {
      lives.get_or_insert(use.object, blank).references.remove(step)
    }
  }

  Lifetimes { list: lives.values().filter(life => life.definitions.kept == 0) }
}

fn Turnover.remove(edit self, step: Int) {
  @removed.push(step)
  @kept -= 1
}

// Improves a working order by `links`, as far as it can without leaving a name dangling.
pub fn Lifetimes.improve(
  self,
  take links: Precedence,
  order: [Int],
  may_choose_again: Bool = false,
) -> List<Int> {
  @reorder(links, order, may_choose_again, wanted => wanted.improve(order))
}

// Likewise, but puts these bundles in a row.
pub fn Lifetimes.unite(self, take links: Precedence, bundles: [Bundle], order: [Int]) -> List<Int> {
  @reorder(links, order, may_choose_again: true, wanted => wanted.unite(bundles, order))
}

// An object that `arrange` leaves dangling is kept alive by the same definitions as in `order`.
// With `may_choose_again`, the ones that the new order relies on are tried first.
fn Lifetimes.reorder(
  self,
  take links: Precedence,
  order: [Int],
  may_choose_again: Bool,
  arrange: fn(Precedence) -> List<Int>,
) -> List<Int> {
  working = positions_in(order)

  // If several lines define an object, any one will do, and a link would have to choose. So that's
  // put off until the object is seen to need it.
  for life in @list {
    if not life.has_choice() { life.link(edit links, working) }
  }

  for _ in 0..max_rounds {
    improved = @stretch(links, arrange(links))
    dangling = @dangling_in(improved)
    if dangling.is_empty() { return improved }

    if may_choose_again {
      var chosen = copy links
      positions = positions_in(improved)
      for life in dangling { life.link(edit chosen, positions) }
      retried = arrange(chosen)
      if @dangling_in(retried).is_empty() { return retried }
    }

    for life in dangling { life.link(edit links, working) }
  }

  arrange(@secure(links, order))
}

// Gives each dangling object as long a life as it can have, without losing a link that's kept.
fn Lifetimes.stretch(self, links: Precedence, take order: List<Int>) -> List<Int> {
  dangling = @dangling_in(order)
  if dangling.is_empty() { return order }

  var wanted = copy links
  for life in dangling {
    wanted.link_all(life.definitions.added, life.references.added + life.definitions.removed)
    wanted.link_all(life.references.removed, life.definitions.removed)
  }

  wanted.improve(order)
}

fn Lifetimes.dangling_in(self, order: [Int]) -> List<Lifetime> {
  positions = positions_in(order)
  @list.filter(life => life.dangles(positions))
}

// Adds links that the working `order` keeps. No order that keeps them leaves a name dangling.
pub fn Lifetimes.secure(self, take links: Precedence, order: [Int]) -> Precedence {
  positions = positions_in(order)
  for life in @list { life.link(edit links, positions) }
  links
}

fn Lifetime.has_choice(self) -> Bool { @definitions.added.size + @definitions.removed.size > 1 }

// The first step to add a definition, and the last to remove one.
fn Lifetime.ends(self, positions: [Int]) -> (Int?, Int?) {
  (
    @definitions.added.min_by(step => positions[step]),
    @definitions.removed.max_by(step => positions[step]),
  )
}

// Pairs of steps whose order keeps the object from dangling. Either a new definition comes before
// the old ones have gone, or the old ones outlast the old uses and the new ones precede the new.
fn Lifetime.pairs(self, positions: [Int]) -> List<(Int, Int)> {
  (first, last) = @ends(positions)
  if first is some(added) and last is some(removed) {
    if @references.kept > 0 or positions[added] < positions[removed] { return [(added, removed)] }
  }

  var pairs = List<(Int, Int)>()
  if first is some(added) { pairs.extend(@references.added.map(use => (added, use))) }
  if last is some(removed) { pairs.extend(@references.removed.map(use => (use, removed))) }
  pairs
}

fn Lifetime.dangles(self, positions: [Int]) -> Bool {
  needs_itself = @ends(positions).0 is some(first) and @references.added.has(first)
  needs_itself or @pairs(positions).any(((first, then)) => positions[first] > positions[then])
}

fn Lifetime.link(self, edit links: Precedence, positions: [Int]) {
  for (first, then) in @pairs(positions) { links.link(first, then) }
}
