// Finds my new comments, which are those that a section has more often than it did in the old
// original.
import ./config { Entries, Entry }
import ./layout { Layout }

// Those of one section of mine, or of the top level. `old_sections` has the sections that the old
// original had there, by their headers.
pub type NewComments {
  base: read Layout,
  mine: read Layout,
  texts: Set<Text>,
  old_sections: Map<Text, Frozen<Entry>>,
}

pub fn NewComments.at_top(base: Layout, mine: Layout) -> NewComments {
  texts = increased(base.comment_counts(0, base.entries), mine.comment_counts(0, mine.entries))
  NewComments { base, mine, texts, old_sections: by_header(base.entries) }
}

// Goes into a section of mine, and compares it with the one that had `old_header`, if any did.
pub fn NewComments.inside(self, section: Entry, old_header: Str) -> NewComments {
  now = @mine.comment_counts(section.number, section.children)
  (was, old_sections) = match @old_sections.get(old_header) {
    some(found) => (@base.comment_counts(found.number, found.children), by_header(found.children))
    none => (Map(), Map())
  }

  NewComments { base: @base, mine: @mine, texts: increased(was, now), old_sections }
}

pub fn NewComments.above(self, entry: Entry) -> List<Text> {
  @mine.comments_above(entry).filter(comment => @texts.has(comment))
}

fn increased(was: Map<Text, Int>, now: Map<Text, Int>) -> Set<Text> {
  Set.of(now.keys().filter(comment => now[comment] > (was.get(comment) else 0)))
}

fn by_header(entries: Entries) -> Map<Text, Frozen<Entry>> {
  sections = entries.filter(entry => entry.line.slot is :section(_))
  Map.of(sections, section => (copy section.line.text, section))
}
