// What each command does to named objects.
import ./build_order { Piece }
import ./edits { Edit }
import ./pattern { Object }

// A line's use of an object. `users` are the objects that the line defines or is inside.
pub data Use { object: Object, users: List<Object> }

pub data Mentions { definitions: List<Object> = [], references: List<Use> = [] }

// A name that's in both a replaced line and its replacement is neither added nor removed.
pub data Effect {
  edited: List<Object>,
  added: Mentions = Mentions {},
  removed: Mentions = Mentions {},
}

// Takes a whole script's edits, with one for each command.
pub fn of_each(steps: [Edit]) -> List<Effect> {
  removals = Set.of(steps.filter_map(step => if step.action is :remove {
    step.piece.entry.number
  } else {
    none
  }))

  steps.map(step => {
    piece = step.piece
    edited = owners(piece)
    if step.replaced is some(was) {
      (old_needs, new_needs) = (was.needs, piece.entry.line.needs)
      added = Mentions {
        references: uses_by(piece, new_needs.filter(object => not old_needs.has(object))),
      }

      removed = Mentions {
        references: uses_by(piece, old_needs.filter(object => not new_needs.has(object))),
      }

      Effect { edited, added, removed }
    } else if step.action is :add {
      Effect { edited, added: mentions_in([piece]) }
    } else {
      removed = mentions_in(piece.lines(except: removals))
      Effect { edited: edited + removed.definitions, removed }
    }
  })
}

fn mentions_in(lines: [Piece]) -> Mentions {
  Mentions {
    definitions: lines.filter_map(piece => piece.entry.line.defines),
    references: lines.flat_map(piece => uses_by(piece, piece.entry.line.needs)),
  }
}

fn uses_by(piece: Piece, objects: [Object]) -> List<Use> {
  objects.map(object => Use { object, users: owners(piece) })
}

fn owners(piece: Piece) -> List<Object> { piece.inner_path().filter_map(line => line.defines) }
