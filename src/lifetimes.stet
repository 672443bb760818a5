// Keeps each object in existence while it's in use, as a script's commands are moved.
import ./config { Config }
import ./effect { Effect }
import ./pattern { Object }
import ./precedence { Precedence }

// Where a script adds and removes an object's definitions and uses, as positions in its order.
data Lifetime {
  first_added: Int? = none,
  last_removed: Int? = none,
  new_uses: List<Int> = [],
  lost_uses: List<Int> = [],
  kept_definitions: Int = 0,
  kept_uses: Int = 0,
}

// Returns links that the working `order` keeps. No order that keeps them leaves a name dangling.
//
// An object may lose all its definitions, and get others. The old and the new then overlap, unless
// `allows_gaps` is set and `order` shows that nothing needs them to.
pub fn links(before: Config, effects: [Effect], order: [Int], allows_gaps: Bool) -> Precedence {
  var found = Precedence.new(order.size)
  for _, life in lifetimes(before, effects, order) {
    if life.kept_definitions > 0 { continue }

    if life.first_added is some(added) and life.last_removed is some(removed) {
      needs_overlap = life.kept_uses > 0
        or life.new_uses.any(at => at <= added)
        or life.lost_uses.any(at => at > removed)
      if needs_overlap or not allows_gaps {
        found.link(order[added], order[removed])
        continue
      }
    }

    if life.first_added is some(added) {
      for at in life.new_uses { found.link(order[added], order[at]) }
    }

    if life.last_removed is some(removed) {
      for at in life.lost_uses { found.link(order[at], order[removed]) }
    }
  }

  found
}

fn lifetimes(before: Config, effects: [Effect], order: [Int]) -> Map<Object, Lifetime> {
  var lives = Map<Object, Lifetime>()
  for entry in before.entries {
    for object in entry.definitions() {
      lives.get_or_insert(object, Lifetime {}).kept_definitions += 1
    }

    for object in entry.needs() { lives.get_or_insert(object, Lifetime {}).kept_uses += 1 }
  }

  for at, step in order {
    (added, removed) = (effects[step].added, effects[step].removed)
    for use in added.references {
      lives.get_or_insert(use.object, Lifetime {}).new_uses.push(at)
    }

    for object in added.definitions {
      edit life = lives.get_or_insert(object, Lifetime {})
      life.first_added = life.first_added else at
    }

    for use in removed.references {
      edit life = lives.get_or_insert(use.object, Lifetime {})
      life.kept_uses -= 1
      life.lost_uses.push(at)
    }

    for object in removed.definitions {
      edit life = lives.get_or_insert(object, Lifetime {})
      life.kept_definitions -= 1
      life.last_removed = at
    }
  }

  lives
}
