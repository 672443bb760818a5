// A configuration that a router could hold.
import ./build_order
import ./conflict
import ./invisible
import ./outline { LineNumber, Node, Problem }
import ./pattern { Object }
import ./piece { Piece }
import ./rules { Line, Rules, Slot }

pub type Entry {
  pub readonly number: LineNumber,
  pub readonly line: Frozen<Line>,
  pub readonly children: Entries,
}
  claim sets_nothing_twice(@children)
  claim has_no_rivals(@children)

pub type Entries = List<Frozen<Entry>>

pub type Config { pub readonly entries: Entries, pub readonly objects: Set<Object> }
  claim sets_nothing_twice(@entries)
  claim has_no_rivals(@entries)

pub data Invalid { problems: List<Problem> }

// Only the lines of an ordered list share a slot.
pub spec fn sets_nothing_twice(entries: [Frozen<Entry>]) -> Bool {
  every j in 0..entries.size {
    every i in 0..j {
      entries[i].line.slot != entries[j].line.slot or entries[j].line.slot is :list(_)
    }
  }
}

// No two of these are sections that replace each other.
spec fn has_no_rivals(entries: [Frozen<Entry>]) -> Bool {
  every j in 0..entries.size {
    every i in 0..j {
      entries[i].line.section_key != entries[j].line.section_key
        or entries[j].line.section_key is none
    }
  }
}

// The lines that a section has in one slot, in their order.
pub spec fn lines_in(entries: [Frozen<Entry>], slot: Slot) -> [Frozen<Line>] {
  entries.filter(entry => entry.line.slot == slot).map(entry => entry.line)
}

// At every depth, each slot has the same lines. So only the order within an ordered list counts.
pub spec fn same_settings(first: [Frozen<Entry>], second: [Frozen<Entry>]) -> Bool {
  (every slot: Slot { lines_in(first, slot) == lines_in(second, slot) }) and every one in first {
    every other in second {
      if one.line.slot is :section(_) and one.line.slot == other.line.slot {
        same_settings(one.children, other.children)
      }
    }
  }
}

pub proof fn same_as_itself(entries: [Frozen<Entry>]) {
  require sets_nothing_twice(entries)
  claim same_settings(entries, entries)

  prove every entry in entries { same_settings(entry.children, entry.children) } by {
    same_as_itself(entry.children)
  }
}

pub proof fn sameness_is_mutual(first: [Frozen<Entry>], second: [Frozen<Entry>]) {
  claim if same_settings(first, second) { same_settings(second, first) }

  prove every one in first {
    every other in second {
      if same_settings(one.children, other.children) { same_settings(other.children, one.children) }
    }
  } by {
    sameness_is_mutual(one.children, other.children)
  }
}

// An entry can pass its neighbor, any number of times, unless they're in the same ordered list.
pub proof fn moving_keeps_settings(
  original: [Frozen<Entry>],
  above: [Frozen<Entry>],
  one: Frozen<Entry>,
  other: Frozen<Entry>,
  below: [Frozen<Entry>],
) {
  require one.line.slot != other.line.slot
  require same_settings(original, above + [one, other] + below)
  claim same_settings(original, above + [other, one] + below)
}

pub fn Config.parse(text: Str, dialect: Rules) -> Config {
  claim if succeeds { conflict.is_settled(text) }

  // A rule could take a marker for a setting, and a conflict's two sides would seem to repeat one.
  unsettled = conflict.problems(text)
  if not unsettled.is_empty() { fail Invalid { problems: unsettled } }

  // These come first, since they explain whatever else is wrong with their lines.
  var problems = invisible.problems(text, dialect)
  nodes = outline.parse(text) catch problem { fail first_on_each_line(problems + [problem]) }
  entries = read_entries(nodes, dialect, edit problems)

  // A line that can't be read may be meant to define a name, so don't complain of its uses yet.
  if not problems.is_empty() { fail first_on_each_line(problems) }

  var objects = Set<Object>()
  for entry in entries { objects.extend(entry.definitions()) }
  check_names(entries, objects)
  check_buildable(entries)
  Config { entries, objects }
}

fn first_on_each_line(take problems: List<Problem>) -> Invalid {
  problems.sort_by(problem => problem.number)
  problems.dedup_by(problem => problem.number)
  Invalid { problems }
}

pub fn Entry.with_line(self, line: Frozen<Line>) -> Entry { Entry { ..self, line } }

// Visits this entry and all that are below it, from the top down.
pub fn Entry.walk(self, visit: fn(Entry)) {
  visit(self)
  for child in @children { child.walk(visit) }
}

// The objects that this entry and those below it define.
pub fn Entry.definitions(self) -> List<Object> {
  var found = List<Object>()
  @walk(entry => if entry.line.defines is some(object) { found.push(object) })
  found
}

// The objects that this entry and those below it use.
pub fn Entry.needs(self) -> List<Object> {
  var found = List<Object>()
  @walk(entry => found.extend(entry.line.needs))
  found
}

fn read_entries(nodes: [Node], dialect: Rules, edit problems: List<Problem>) -> Entries {
  claim sets_nothing_twice(result)
  claim has_no_rivals(result)

  // A line is never left out without a problem.
  claim result.size + problems.size >= nodes.size + old problems.size
  claim problems.size >= old problems.size

  var entries = List<Frozen<Entry>>(), filled_by = Map<Slot, LineNumber>()
  var keyed_by = Map<Text, LineNumber>()
  for node in nodes {
    invariant every entry in entries {
      entry.line.slot is :list(_) or filled_by.has(entry.line.slot)
    }

    invariant every entry in entries {
      if entry.line.section_key is some(key) { keyed_by.has(key) }
    }

    number = node.number
    found = dialect.classify(node.text) catch e {
      problems.push(Problem { number, message: e.message })
      continue
    }

    (slot, section_key) = (found.line.slot, found.line.section_key)
    rival = if section_key is some(key) { keyed_by.get(key) } else { none }
    earlier = filled_by.get(slot) else rival
    if earlier is some(first) {
      problems.push(Problem { number, message: "line {first} already sets this" })
    } else if slot is not :list(_) {
      filled_by[slot] = number
      if section_key is some(key) { keyed_by[key] = number }
    }

    if slot is not :section(_) and node.children.first() is some(child) {
      message = "this is indented below line {number}, which isn't a section"
      problems.push(Problem { number: child.number, message })
      continue
    }

    children = read_entries(node.children, found.inner, edit problems)
    if earlier is none {
      entries.push(Frozen.of(Entry { number, line: found.line, children }))
    }
  }

  entries
}

fn check_names(entries: [Frozen<Entry>], objects: Set<Object>) {
  var problems = List<Problem>()
  for top in entries {
    top.walk(
      entry => for object in entry.line.needs {
        if not objects.has(object) {
          problems.push(Problem { number: entry.number, message: "{object} isn't defined" })
        }
      }
    )
  }

  if not problems.is_empty() { fail Invalid { problems } }
}

// If some order of commands builds each of two configurations from nothing, then some order leads
// from either to the other.
fn check_buildable(entries: [Frozen<Entry>]) {
  _ = build_order.arrange(entries.map(entry => Piece { path: [], entry }), Set()) catch deadlock {
    message = "this is in a circle of names, where none can be created first"
    fail Invalid { problems: deadlock.numbers.map(number => Problem { number, message }) }
  }
}
