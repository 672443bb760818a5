// Puts edits in an order that the router will accept. New objects are created first and old ones
// are removed last, so the edits in between can use any name from either configuration.
import ./build_order
import ./config { Config }
import ./edits { Edit }
import ./piece { Piece }

pub fn order(take found: List<Edit>, before: Config, after: Config) -> List<Edit> {
  claim if (old found).is_empty() { result.is_empty() }

  var creations = List<Piece>(), others = List<Edit>(), removals = List<Piece>()
  for step in take found {
    defines = not step.piece.entry.definitions().is_empty()
    match step.action {
      :add if defines => creations.push(step.piece)
      :remove if defines => removals.push(step.piece)
      :add | :replace | :remove => others.push(step)
    }
  }

  first = build_onto(before, creations).map(piece => Edit { action: :add, piece })
  last = tear_down_to(after, removals).map(piece => Edit { action: :remove, piece })
  (first + others + last).flat_map(one_per_command)
}

// A new section takes a command for each of its lines, but an old one goes in one.
fn one_per_command(step: Edit) -> List<Edit> {
  if step.action is not :add or not step.piece.is_whole { return [step] }
  step.piece.lines().map(piece => Edit { action: :add, piece })
}

fn build_onto(base: Config, take pieces: List<Piece>) -> List<Piece> {
  claim if (old pieces).is_empty() { result.is_empty() }

  build_order.arrange(pieces, copy base.objects) catch _ { panic("every Config can be built") }
}

// Undoing a build passes through the same states, so no name is ever left dangling. A section
// that's removed takes its lines with it, so most of those need no command of their own.
fn tear_down_to(base: Config, pieces: [Piece]) -> List<Piece> {
  claim if pieces.is_empty() { result.is_empty() }

  var needed = List<Piece>()
  for piece in build_onto(base, pieces.reversed()).reversed() {
    if piece.entry.definitions().is_empty() and piece.entry.needs().is_empty() { continue }

    inside = piece.inner_path()
    while needed.last() is some(last) and last.path.first_items(inside.size) == inside {
      needed.pop()
    }

    needed.push(piece)
  }

  needed
}
