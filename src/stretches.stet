// Cuts an ordered list into stretches, so that changes to different parts of it can be merged.
import ./config { Entries }

// `base` is the old original, which the other two started from.
pub data Versions<T> { base: T, router: T, mine: T }

// Returns the list's parts in order. Each is a stretch, which may be empty, or a line that stands
// once in each version. If those lines differ in order, or another is in two stretches, the whole
// list is the only part.
pub fn cut(list: Versions<Entries>) -> List<Versions<Entries>> {
  // Each version's lines are all there, once and in order.
  claim result.map(part => part.base).flat_map(part => part) == list.base
  claim result.map(part => part.router).flat_map(part => part) == list.router
  claim result.map(part => part.mine).flat_map(part => part) == list.mine

  fixed =
    lone_lines(list.base).intersection(lone_lines(list.router)).intersection(lone_lines(list.mine))

  order = among(list.base, fixed)
  if among(list.router, fixed) != order or among(list.mine, fixed) != order { return [list] }

  base = cut_at(list.base, fixed)
  router = cut_at(list.router, fixed)
  mine = cut_at(list.mine, fixed)
  parts =
    List.filled_by(base.size, at => Versions { base: base[at], router: router[at], mine: mine[at] })

  prove parts.map(part => part.base) == base
  prove parts.map(part => part.router) == router
  prove parts.map(part => part.mine) == mine
  if has_line_in_two(parts) { [list] } else { parts }
}

fn lone_lines(entries: Entries) -> Set<Text> {
  var seen = Set<Text>(), repeated = Set<Text>()
  for entry in entries {
    if not seen.add(entry.line.text) { repeated.add(entry.line.text) }
  }

  seen.difference(repeated)
}

fn among(entries: Entries, fixed: Set<Text>) -> List<Text> {
  entries.filter(entry => fixed.has(entry.line.text)).map(entry => copy entry.line.text)
}

fn cut_at(entries: Entries, fixed: Set<Text>) -> List<Entries> {
  claim result.flat_map(part => part) == entries
  claim result.size == 2 * entries.count(entry => fixed.has(entry.line.text)) + 1

  var parts = List<Entries>(), stretch: Entries = []
  for at, entry in entries {
    invariant parts.flat_map(part => part) + stretch == entries[..at]
    invariant parts.size == 2 * entries[..at].count(other => fixed.has(other.line.text))

    if fixed.has(entry.line.text) {
      parts.push(replace(edit stretch, []))
      parts.push([entry])
    } else {
      stretch.push(entry)
    }
  }

  parts + [stretch]
}

fn has_line_in_two(parts: [Versions<Entries>]) -> Bool {
  var part_of = Map<Text, Int>()
  for at, part in parts {
    for entry in part.base + part.router + part.mine {
      if part_of.get_or_insert(entry.line.text, at) != at { return true }
    }
  }

  false
}
