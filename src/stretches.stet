// Cuts an ordered list into stretches, so that changes to different parts of it can be merged.
import ./config { Entry }

// `base` is the old original, which the other two started from.
pub data Versions<T> { base: T, router: T, mine: T }

pub type Entries = List<Frozen<Entry>>

// Returns the list's parts in order. Each is a stretch, which may be empty, or a line that stands
// once in each version. If some line would be in two parts, the whole list is the only one.
pub fn cut(list: Versions<Entries>) -> List<Versions<Entries>> {
  fixed =
    lone_lines(list.base).intersection(lone_lines(list.router)).intersection(lone_lines(list.mine))

  base = cut_at(list.base, fixed)
  router = cut_at(list.router, fixed)
  mine = cut_at(list.mine, fixed)
  parts =
    List.filled_by(base.size, at => Versions { base: base[at], router: router[at], mine: mine[at] })

  if has_line_in_two(parts) { [list] } else { parts }
}

fn lone_lines(entries: Entries) -> Set<Text> {
  var seen = Set<Text>(), repeated = Set<Text>()
  for entry in entries {
    if not seen.add(entry.line.text) { repeated.add(entry.line.text) }
  }

  seen.difference(repeated)
}

fn cut_at(entries: Entries, fixed: Set<Text>) -> List<Entries> {
  var parts = List<Entries>(), stretch: Entries = []
  for entry in entries {
    if fixed.has(entry.line.text) {
      parts.push(replace(edit stretch, []))
      parts.push([entry])
    } else {
      stretch.push(entry)
    }
  }

  parts + [stretch]
}

// This also finds fixed lines that differ in order, since each of those is a part.
fn has_line_in_two(parts: [Versions<Entries>]) -> Bool {
  var part_of = Map<Text, Int>()
  for at, part in parts {
    for entry in part.base + part.router + part.mine {
      if part_of.get_or_insert(entry.line.text, at) != at { return true }
    }
  }

  false
}
