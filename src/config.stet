// A configuration that a router could hold.
import ./build_order { Piece }
import ./outline { LineNumber, Node, Problem }
import ./pattern { Object }
import ./rules { Line, Rules, Slot }

pub data Entry { number: LineNumber, line: Frozen<Line>, children: List<Frozen<Entry>> }

pub type Config { pub readonly entries: List<Frozen<Entry>>, pub readonly objects: Set<Object> }

pub data Invalid { problems: List<Problem> }

pub fn Config.parse(text: Str, dialect: Rules) -> Config {
  var problems = List<Problem>()
  entries = read_entries(outline.parse(text), dialect, edit problems)

  // A line that can't be read may be meant to define a name, so don't complain of its uses yet.
  if not problems.is_empty() { fail Invalid { problems } }

  var objects = Set<Object>()
  for entry in entries { objects.extend(entry.definitions()) }
  check_names(entries, objects)
  check_buildable(entries)
  Config { entries, objects }
}

// Visits this entry and all that are below it, from the top down.
pub fn Entry.walk(self, visit: fn(Entry)) {
  visit(self)
  for child in @children { child.walk(visit) }
}

// The objects that this entry and those below it define.
pub fn Entry.definitions(self) -> List<Object> {
  var found = List<Object>()
  @walk(entry => if entry.line.defines is some(object) { found.push(object) })
  found
}

// The objects that this entry and those below it use.
pub fn Entry.needs(self) -> List<Object> {
  var found = List<Object>()
  @walk(entry => found.extend(entry.line.needs))
  found
}

fn read_entries(
  nodes: [Node],
  dialect: Rules,
  edit problems: List<Problem>,
) -> List<Frozen<Entry>> {
  var entries = List<Frozen<Entry>>(), filled_by = Map<Slot, LineNumber>()
  for node in nodes {
    number = node.number
    found = dialect.classify(node.text) catch e {
      problems.push(Problem { number, message: e.message })
      continue
    }

    slot = found.line.slot
    if slot is not :list(_) {
      first = filled_by.get_or_insert(slot, number)
      if first != number {
        problems.push(Problem { number, message: "line {first} already sets this" })
      }
    }

    if slot is not :section(_) and node.children.first() is some(child) {
      message = "this is indented below line {number}, which isn't a section"
      problems.push(Problem { number: child.number, message })
      continue
    }

    children = read_entries(node.children, found.inner, edit problems)
    entries.push(Frozen.of(Entry { number, line: found.line, children }))
  }

  entries
}

fn check_names(entries: [Frozen<Entry>], objects: Set<Object>) {
  var problems = List<Problem>()
  for top in entries {
    top.walk(
      entry => for object in entry.line.needs {
        if not objects.has(object) {
          problems.push(Problem { number: entry.number, message: "{object} isn't defined" })
        }
      }
    )
  }

  if not problems.is_empty() { fail Invalid { problems } }
}

// If some order of commands builds each of two configurations from nothing, then some order leads
// from either to the other.
fn check_buildable(entries: [Frozen<Entry>]) {
  _ = build_order.arrange(entries.map(entry => Piece { path: [], entry }), Set()) catch deadlock {
    message = "this is in a circle of names, where none can be created first"
    fail Invalid { problems: deadlock.numbers.map(number => Problem { number, message }) }
  }
}
