// Finds what differs between two configurations.
import diff
import ./config { Config, Entry }
import ./rules { Slot }

pub type Action = add | replace | remove

// `path` is the headers of the sections around the entry. A removed entry is from the old
// configuration, and any other is from the new one.
pub data Edit { action: Action, path: List<Text>, entry: read Entry }

// In each section, additions come before removals, so that a route or a permit that's being
// changed is never missing.
pub fn between(before: Config, after: Config) -> List<Edit> {
  compare([], before.entries, after.entries)
}

fn compare(path: [Text], before: [Entry], after: [Entry]) -> List<Edit> {
  partners = find_partners(before, after)
  var found = List<Edit>()
  for index, entry in after {
    partner = partners.get(index) else {
      found.push(Edit { action: :add, path, entry })
      continue
    }

    if entry.line.slot is :section(header) {
      found.append(compare(path + [header], before[partner].children, entry.children))
    } else if entry.line.text != before[partner].line.text {
      found.push(Edit { action: :replace, path, entry })
    }
  }

  kept = Set.of(partners.values())
  for index, entry in before {
    if not kept.has(index) { found.push(Edit { action: :remove, path, entry }) }
  }

  found
}

// Maps the index of each entry in `after` that isn't new to its index in `before`.
fn find_partners(before: [Entry], after: [Entry]) -> Map<Int, Int> {
  old_slots = by_slot(before)
  var partners = Map<Int, Int>()
  for slot, now in by_slot(after) {
    was = old_slots.get(slot) else continue
    if slot is not :list(_) {
      partners[now[0]] = was[0]
      continue
    }

    for change in diff.items(texts(before, was), texts(after, now)) {
      if change is :same(old_at, new_at) { partners[now[new_at]] = was[old_at] }
    }
  }

  partners
}

fn by_slot(entries: [Entry]) -> Map<Slot, List<Int>> {
  var indexes = Map<Slot, List<Int>>()
  for index, entry in entries { indexes.get_or_insert(entry.line.slot, []).push(index) }
  indexes
}

fn texts(entries: [Entry], indexes: [Int]) -> List<Str> {
  indexes.map(index => entries[index].line.text[..])
}
