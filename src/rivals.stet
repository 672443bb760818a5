// Finds where a script replaces a section with its rival, as it might `bgp 1` with `bgp 2`.
import ./config { Entry }
import ./edits { Edit }
import ./pattern { Object }
import ./piece { Piece, SectionPath }
import ./precedence { Precedence }

// The steps that remove the old section, and create the new one.
pub data RivalPair { removal: Int, creation: Int }

// Two sections that replace each other, and that the router holds at once partway through a script.
pub data Overlap { was: Frozen<Entry>, now: Frozen<Entry> }

// Takes an edit for each command.
pub fn pairs_in(steps: [Edit]) -> List<RivalPair> {
  var unpaired = Map<(SectionPath, Text), Int>(), found = List<RivalPair>()
  for at, step in steps {
    key = step.piece.entry.line.section_key else continue
    other = unpaired.put((step.piece.path, key), at) else continue
    (removal, creation) = if step.action is :remove { (at, other) } else { (other, at) }
    found.push(RivalPair { removal, creation })
  }

  found
}

pub fn old_before_new(steps: [Edit], pairs: [RivalPair]) -> Precedence {
  var links = Precedence.new(steps.size)
  for pair in pairs { links.link(pair.removal, pair.creation) }
  links
}

pub fn overlaps(steps: [Edit]) -> List<Overlap> {
  pairs_in(steps).filter(pair => pair.creation < pair.removal).map(pair => Overlap {
    was: steps[pair.removal].piece.entry,
    now: steps[pair.creation].piece.entry,
  })
}

// To replace a line that uses a name in an old section with one that uses a name in the new, a
// single command needs both sections. This gives each such line a `no`, and then sets it again.
pub fn split_replacements(steps: [Edit], sections: [Overlap]) -> List<Edit> {
  var leaving = Map<Object, List<Int>>(), arriving = Set<(Object, Int)>()
  for at, overlap in sections {
    for object in Set.of(overlap.was.definitions()) { leaving.get_or_insert(object, []).push(at) }
    for object in overlap.now.definitions() { arriving.add((object, at)) }
  }

  steps.flat_map(step => {
    was = step.replaced else return [step]
    now = step.piece.entry.line
    left = was.line.needs.flat_map(object => copy (leaving.get(object) else []))
    needs_both = left.any(at => now.needs.any(object => arriving.has((object, at))))

    // A line that defines a name may be in use itself.
    if not needs_both or now.defines is not none { return [step] }

    removal = Edit { action: :remove, piece: Piece { ..step.piece, entry: was } }
    [removal, Edit { action: :add, piece: step.piece }]
  })
}

// Once a line has been replaced, its `no` would be refused.
pub fn split_halves(steps: [Edit]) -> Precedence {
  var links = Precedence.new(steps.size)
  for at in 1..steps.size {
    if is_split(steps[at - 1], steps[at]) { links.link(at - 1, at) }
  }

  links
}

// Whether these are the two halves of a replacement.
fn is_split(first: Edit, then: Edit) -> Bool {
  slot = first.piece.entry.line.slot
  slot is :value(_) and slot == then.piece.entry.line.slot and first.piece.path == then.piece.path
}
