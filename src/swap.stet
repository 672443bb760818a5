// Finds where a script replaces one section with another.
import ./edits { Edit }

// The steps that remove the old section, and create the new one.
pub data Swap { removal: Int, creation: Int }

// Takes an edit for each command.
pub fn find_all(steps: [Edit]) -> List<Swap> {
  var unpaired = Map<List<Text>, Int>(), found = List<Swap>()
  for at, step in steps {
    key = step.piece.entry.line.section_key else continue
    other = unpaired.put(step.piece.path.map(header => copy header.text) + [key], at) else continue
    (removal, creation) = if step.action is :remove { (at, other) } else { (other, at) }
    found.push(Swap { removal, creation })
  }

  found
}
