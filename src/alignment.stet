// Lines the old original up with two sides that have replaced a section alike, so that the merge
// can go by slots alone.
import ./config { Entries }
import ./rules { Line, Slot }
import ./stretches { Versions }

// Returns the old original's entries for one section, each in the slot where the sides now have it.
// Their text stays as it was.
pub fn aligned_base(entries: Versions<Entries>) -> Entries {
  lines = Map.of(entries.router + entries.mine, entry => (copy entry.line.text, entry.line))
  agreed = agreed_sections(entries)
  entries.base.map(entry => {
    // A new header may have other rules below it, under which a line that was kept would seem new.
    line = lines.get(entry.line.text) else entry.line

    // If both sides have the same rival of an old section, they're merged against that section.
    if line.section_key is some(key) and agreed.get(key) is some(slot) {
      return Frozen.of(entry.with_line(Frozen.of(Line { ..line.value, slot })))
    }

    Frozen.of(entry.with_line(line))
  })
}

// The slots of the sections that both sides have, by their words before the `=`.
fn agreed_sections(entries: Versions<Entries>) -> Map<Text, Slot> {
  var router = Map<Text, Slot>(), agreed = Map<Text, Slot>()
  for entry in entries.router {
    if entry.line.section_key is some(key) { router[key] = entry.line.slot }
  }

  for entry in entries.mine {
    key = entry.line.section_key else continue
    if router.get(key) == entry.line.slot { agreed[key] = entry.line.slot }
  }

  agreed
}
