// Finds what differs between two configurations.
import diff
import ./config { Config, Entry, lines_in, same_settings }
import ./outline { LineNumber }
import ./piece { Piece, SectionPath }
import ./positions { Positions }
import ./rules { Slot }

pub type Action = add | replace | remove

// A removed piece is from the old configuration, and any other is from the new one.
pub data Edit { action: Action, piece: Piece, replaced: Frozen<Entry>? = none }

// The entries that two versions of a section share, by their indexes.
data Partners { old_by_new: Map<Int, Int> = Map(), kept: Set<Int> = Set() }

// In each section, additions come before removals, so that a route or a permit that's being
// changed is never missing. Each ordered list that changes is tracked in `lists`.
pub fn between(before: Config, after: Config, edit lists: Positions) -> List<Edit> {
  claim if same_settings(before.entries, after.entries) { result.is_empty() }

  compare([], before.entries, after.entries, edit lists)
}

// Whether the two differ in nothing but the order of lines whose order doesn't matter.
pub fn are_same(before: [Frozen<Entry>], after: [Frozen<Entry>]) -> Bool {
  claim result == same_settings(before, after)

  slots = by_slot(before, after)
  for slot, (was, now) in slots {
    invariant every done: Slot {
      _rest.has(done) or lines_in(before, done) == lines_in(after, done)
    }

    prove was == indexes_in(before, slot) and now == indexes_in(after, slot)
    prove was.map(at => before[at].line) == lines_in(before, slot)
    prove now.map(at => after[at].line) == lines_in(after, slot)
    if was.map(at => before[at].line) != now.map(at => after[at].line) { return false }
  }

  for at, one in before {
    invariant every done in before[..at] {
      every other in after {
        if done.line.slot is :section(_) and done.line.slot == other.line.slot {
          same_settings(done.children, other.children)
        }
      }
    }

    if one.line.slot is not :section(_) { continue }
    (_, now) = slots.get(one.line.slot) else panic("every entry has its slot")
    prove now == indexes_in(after, one.line.slot)
    for rank, other in now {
      invariant every done in now[..rank] { same_settings(one.children, after[done].children) }

      if not are_same(one.children, after[other].children) { return false }
    }
  }

  true
}

fn compare(
  path: SectionPath,
  before: [Frozen<Entry>],
  after: [Frozen<Entry>],
  edit lists: Positions,
) -> List<Edit> {
  claim if same_settings(before, after) { result.is_empty() }

  partners = find_partners(before, after, edit lists)
  var found = List<Edit>()
  for index, entry in after {
    invariant if same_settings(before, after) { found.is_empty() }

    partner = partners.old_by_new.get(index) else {
      entry.walk(inner => track_lists([], inner.children, edit lists))
      found.push(Edit { action: :add, piece: Piece { path, entry } })
      continue
    }

    if entry.line.slot is :section(_) {
      inside = (copy path) + [entry.line]
      found.append(compare(inside, before[partner].children, entry.children, edit lists))
    } else if entry.line.text != before[partner].line.text {
      replaced = before[partner]
      found.push(Edit { action: :replace, piece: Piece { path, entry }, replaced })
    }
  }

  var deletions = List<Edit>()
  for index, entry in before {
    invariant if same_settings(before, after) { found.is_empty() and deletions.is_empty() }

    if partners.kept.has(index) { continue }
    entry.walk(inner => track_lists(inner.children, [], edit lists))
    removal = Edit { action: :remove, piece: Piece { path, entry } }
    if entry.line.slot is :list(_) { deletions.push(removal) } else { found.push(removal) }
  }

  // Ordered lines are added from the top down, and deleted from the bottom up. So the first to
  // match a packet is always the one that does in the old list, or in the new.
  found + deletions.reversed()
}

// `compare` doesn't look inside a section that only one version has. But its ordered lines may get
// commands of their own, which need positions, so its lists are tracked too.
fn track_lists(before: [Frozen<Entry>], after: [Frozen<Entry>], edit lists: Positions) {
  for slot, (was, now) in by_slot(before, after) {
    if slot is not :list(_) { continue }

    changes = diff.items(texts(before, was), texts(after, now))
    lists.track(numbers(before, was), numbers(after, now), changes)
  }
}

// Pairs each entry in `after` that isn't new with one in `before`, and tracks the ordered lists
// that have changed.
fn find_partners(
  before: [Frozen<Entry>],
  after: [Frozen<Entry>],
  edit lists: Positions,
) -> Partners {
  spec is_reordered = every slot: Slot { lines_in(before, slot) == lines_in(after, slot) }
  claim if is_reordered {
    every at in 0..after.size {
      result.old_by_new.get(at) is some(old_at)
        and 0 <= old_at < before.size
        and before[old_at].line == after[at].line
    }
  }

  claim if is_reordered {
    every at in 0..before.size { result.kept.has(at) }
  }

  var partners = Partners {}
  slots = by_slot(before, after)
  for slot, (was, now) in slots {
    invariant if is_reordered {
      every at, old_at in partners.old_by_new {
        0 <= at < after.size and 0 <= old_at < before.size and before[old_at].line == after[at].line
      }
    }

    invariant if is_reordered {
      every at in 0..after.size {
        _rest.has(after[at].line.slot) or partners.old_by_new.has(at)
      }
    }

    invariant if is_reordered {
      every at in 0..before.size { _rest.has(before[at].line.slot) or partners.kept.has(at) }
    }

    prove was == indexes_in(before, slot) and now == indexes_in(after, slot)
    prove if is_reordered { lines_in(before, slot) == lines_in(after, slot) }
    prove if is_reordered { was.size == now.size }
    prove if is_reordered {
      every at in 0..was.size { before[was[at]].line == after[now[at]].line }
    }

    if is_in_step(slot, before, was, after, now) {
      partners.pair_in_order(was, now)
      continue
    }

    prove not is_reordered
    if slot is :list(_) {
      changes = diff.items(texts(before, was), texts(after, now))
      lists.track(numbers(before, was), numbers(after, now), changes)
      for change in changes {
        if change is :same(old_at, new_at) { partners.pair(was[old_at], now[new_at]) }
      }
    }
  }

  partners
}

// Whether a slot's old and new entries pair off in order, as those of an unchanged list do.
fn is_in_step(
  slot: Slot,
  before: [Frozen<Entry>],
  was: [Int],
  after: [Frozen<Entry>],
  now: [Int],
) -> Bool {
  was.size == now.size
    and (slot is not :list(_)
      or every at in 0..was.size { before[was[at]].line.text == after[now[at]].line.text })
}

fn Partners.pair(edit self, old_at: Int, new_at: Int) {
  @old_by_new[new_at] = old_at
  _ = @kept.add(old_at)
}

fn Partners.pair_in_order(edit self, was: [Int], now: [Int]) {
  proved require was.size == now.size
  claim every at: Int { @kept.has(at) == ((old @kept).has(at) or was.has(at)) }
  claim every at: Int {
    @old_by_new.has(at) == ((old @old_by_new).has(at) or now.has(at))
  }

  claim every at, old_at in @old_by_new {
    (old @old_by_new).get(at) == old_at
      or any k in 0..now.size { now[k] == at and was[k] == old_at }
  }

  for at, new_at in now { @pair(was[at], new_at) }
}

spec fn indexes_in(entries: [Frozen<Entry>], slot: Slot) -> [Int] {
  claim result.size == lines_in(entries, slot).size
  claim every rank, at in result {
    0 <= at < entries.size and entries[at].line == lines_in(entries, slot)[rank]
  }

  claim every at, entry in entries { entry.line.slot != slot or result.has(at) }

  last = entries.last() else return []
  at = entries.size - 1
  indexes_in(entries[..at], slot) + if last.line.slot == slot { [at] } else { [] }
}

// The indexes of each slot's entries, in `before` and in `after`.
fn by_slot(before: [Frozen<Entry>], after: [Frozen<Entry>]) -> Map<Slot, (List<Int>, List<Int>)> {
  claim lists_indexes(result, before, after)

  var slots = Map<Slot, (List<Int>, List<Int>)>()
  for index, entry in before {
    invariant lists_indexes(slots, before[..index], [])

    slots.get_or_insert(entry.line.slot, ([], [])).0.push(index)
  }

  for index, entry in after {
    invariant lists_indexes(slots, before, after[..index])

    slots.get_or_insert(entry.line.slot, ([], [])).1.push(index)
  }

  slots
}

spec fn lists_indexes(
  slots: Map<Slot, (List<Int>, List<Int>)>,
  before: [Frozen<Entry>],
  after: [Frozen<Entry>],
) -> Bool {
  every slot: Slot {
    if slots.get(slot) is some((was, now)) {
      was == indexes_in(before, slot) and now == indexes_in(after, slot)
    } else {
      indexes_in(before, slot).is_empty() and indexes_in(after, slot).is_empty()
    }
  }
}

fn texts(entries: [Frozen<Entry>], indexes: [Int]) -> List<Str> {
  indexes.map(index => entries[index].line.text[..])
}

fn numbers(entries: [Frozen<Entry>], indexes: [Int]) -> List<LineNumber> {
  indexes.map(index => entries[index].number)
}
