// What each command does to named objects.
import ./edits { Edit }
import ./outline { LineNumber }
import ./pattern { Object }
import ./piece { Piece }
import ./rules { Line }

// A line's use of an object. `users` are the objects that the line defines or is inside.
pub data Use { object: Object, users: List<Object> }

// The objects that some lines define, and their uses of objects.
pub data Footprint { definitions: List<Object> = [], references: List<Use> = [] }

// A name that's in both a replaced line and its replacement is neither added nor removed.
pub data Effect {
  edited: List<Object>,
  shortened: List<Object> = [],  // Those that lose an ordered line.
  added: Footprint = Footprint {},
  removed: Footprint = Footprint {},
}

// Takes a whole script's edits, with one for each command.
pub fn of_each(steps: [Edit]) -> List<Effect> {
  removals = removals_in(steps)
  steps.map(step => effect_of(step, removals))
}

// The old lines that have commands of their own.
pub fn removals_in(steps: [Edit]) -> Set<LineNumber> {
  var removals = Set<LineNumber>()
  for step in steps {
    if step.action is :remove { removals.add(step.piece.entry.number) }
  }

  removals
}

// A section takes its lines with it, apart from the `removals`, which have commands of their own.
fn effect_of(step: Edit, removals: Set<LineNumber>) -> Effect {
  piece = step.piece
  edited = owners(piece)
  if step.replaced?.line is some(was) {
    now = piece.entry.line
    added = Footprint { references: uses_by(piece, needs_of(now, but_not: was)) }
    removed = Footprint { references: uses_by(piece, needs_of(was, but_not: now)) }
    return Effect { edited, added, removed }
  }

  if step.action is :add { return Effect { edited, added: footprint_of([piece]) } }

  lines = piece.lines(except: removals)
  removed = footprint_of(lines)
  shortened =
    lines.flat_map(inner => if inner.entry.line.slot is :list(_) { owners(inner) } else { [] })
  Effect { edited: edited + removed.definitions, shortened, removed }
}

fn needs_of(line: Line, but_not: Line) -> List<Object> {
  line.needs.filter(object => not but_not.needs.has(object))
}

pub fn footprint_of(lines: [Piece]) -> Footprint {
  Footprint {
    definitions: lines.filter_map(piece => piece.entry.line.defines),
    references: lines.flat_map(piece => uses_by(piece, piece.entry.line.needs)),
  }
}

fn uses_by(piece: Piece, objects: [Object]) -> List<Use> {
  objects.map(object => Use { object, users: owners(piece) })
}

fn owners(piece: Piece) -> List<Object> { piece.inner_path().filter_map(line => line.defines) }
