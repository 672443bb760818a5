// Keeps the ordered lines of the objects that a script removes, for as long as those are in force.
import ./config { Config }
import ./edits { Edit }
import ./effect { Effect, Use, footprint_of }
import ./outline { LineNumber }
import ./pattern { Object }
import ./piece { Piece }
import ./precedence { Precedence }
import ./rules { Slot }
import ./usage { Usage }

// `staying` is the other objects that the old version uses.
pub type Dismantling { leaving: Set<Object>, staying: Set<Object>, among_leaving: Usage }

pub fn Dismantling.of(before: Config, after: Config) -> Dismantling {
  leaving = before.objects.difference(after.objects)
  staying = Set.of(before.entries.flat_map(entry => entry.needs())).difference(leaving)
  Dismantling { leaving, staying, among_leaving: Usage.among(leaving, before) }
}

// Takes each use from outside away before its object loses an ordered line, or any that it uses in
// turn does.
pub fn Dismantling.releases_first(self, effects: [Effect]) -> Precedence {
  released = effects.map(found => found.removed.references.filter(use => @is_from_outside(use)))
  shortened = effects.map(found => found.shortened[..])
  @among_leaving.uses_before_edits(shortened, released.map(uses => uses[..]))
}

// A line of an object that's leaving is still in force if it also belongs to one that's staying.
fn Dismantling.is_from_outside(self, use: Use) -> Bool {
  is_inside =
    use.users.any(user => @leaving.has(user)) and not use.users.any(user => @staying.has(user))
  @leaving.has(use.object) and not is_inside
}

// A section can't be removed ahead of a list that uses one of its names. For each such step, which
// is `late`, this gives the section's own uses from outside commands of their own.
pub fn Dismantling.split_removals(self, steps: [Edit], late: Set<Int>) -> List<Edit> {
  removals = effect.removals_in(steps)
  var split = List<Edit>()
  for at, step in steps {
    if late.has(at) {
      uses = footprint_of(step.piece.lines(except: removals)).references
      needed = Set.of(uses.map(use => copy use.object))
      for piece in reverse @parts_to_go_first(step.piece, removals, needed) {
        split.push(Edit { action: :remove, piece })
      }
    }

    split.push(step)
  }

  split
}

// The largest parts of a section that have a use from outside, and that can go while the rest of it
// still uses the `needed` objects.
fn Dismantling.parts_to_go_first(
  self,
  section: Piece,
  except: Set<LineNumber>,
  needed: Set<Object>,
) -> List<Piece> {
  var parts = List<Piece>(), cut = Set<Slot>()
  for part in section.children().filter(child => not except.has(child.entry.number)) {
    found = footprint_of(part.lines(except))

    // An ordered line takes those below it too, so that its list keeps its first match.
    slot = part.entry.line.slot
    if not cut.has(slot) and not found.references.any(use => @is_from_outside(use)) { continue }

    // A part that defines a name may have to wait too, so it's left if its header can be.
    is_user = footprint_of([part]).references.any(use => @is_from_outside(use))
    if found.definitions.any(
      object => @leaving.has(object) and (needed.has(object) or not is_user)
    ) {
      parts.append(@parts_to_go_first(part, except, needed))
    } else {
      parts.push(part)
      cut.add(slot)
    }
  }

  parts
}
