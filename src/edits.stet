// Finds what differs between two configurations.
import diff
import ./build_order { Piece }
import ./config { Config, Entry }
import ./positions { Positions }
import ./rules { Slot }

pub type Action = add | replace | remove

// A removed piece is from the old configuration, and any other is from the new one.
pub data Edit { action: Action, piece: Piece }

// In each section, additions come before removals, so that a route or a permit that's being
// changed is never missing. Every ordered list is tracked in `lists`.
pub fn between(before: Config, after: Config, edit lists: Positions) -> List<Edit> {
  compare([], before.entries, after.entries, edit lists)
}

fn compare(
  path: [Text],
  before: [Frozen<Entry>],
  after: [Frozen<Entry>],
  edit lists: Positions,
) -> List<Edit> {
  partners = find_partners(before, after, edit lists)
  var found = List<Edit>()
  for index, entry in after {
    partner = partners.get(index) else {
      entry.walk(inner => _ = find_partners([], inner.children, edit lists))
      found.push(Edit { action: :add, piece: Piece { path, entry } })
      continue
    }

    if entry.line.slot is :section(header) {
      found.append(compare(path + [header], before[partner].children, entry.children, edit lists))
    } else if entry.line.text != before[partner].line.text {
      found.push(Edit { action: :replace, piece: Piece { path, entry } })
    }
  }

  kept = Set.of(partners.values())
  for index, entry in before {
    if kept.has(index) { continue }
    entry.walk(inner => _ = find_partners(inner.children, [], edit lists))
    found.push(Edit { action: :remove, piece: Piece { path, entry } })
  }

  found
}

// Maps the index of each entry in `after` that isn't new to its index in `before`, and tracks the
// ordered lists among them.
fn find_partners(
  before: [Frozen<Entry>],
  after: [Frozen<Entry>],
  edit lists: Positions,
) -> Map<Int, Int> {
  var partners = Map<Int, Int>()
  for slot, (was, now) in by_slot(before, after) {
    if slot is not :list(_) {
      if (was, now) is ([old_index], [new_index]) { partners[new_index] = old_index }
      continue
    }

    changes = diff.items(texts(before, was), texts(after, now))
    lists.track(was.map(at => before[at].number), now.map(at => after[at].number), changes)
    for change in changes {
      if change is :same(old_at, new_at) { partners[now[new_at]] = was[old_at] }
    }
  }

  partners
}

// The indexes of each slot's entries, in `before` and in `after`.
fn by_slot(before: [Frozen<Entry>], after: [Frozen<Entry>]) -> Map<Slot, (List<Int>, List<Int>)> {
  var slots = Map<Slot, (List<Int>, List<Int>)>()
  for index, entry in before { slots.get_or_insert(entry.line.slot, ([], [])).0.push(index) }
  for index, entry in after { slots.get_or_insert(entry.line.slot, ([], [])).1.push(index) }
  slots
}

fn texts(entries: [Frozen<Entry>], indexes: [Int]) -> List<Str> {
  indexes.map(index => entries[index].line.text[..])
}
