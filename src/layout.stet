// A configuration together with its text: where each entry stands, and what's between them. Rows
// count from 0, so an entry's line number is also the row after its first.
import ./config { Config, Entries, Entry }
import ./outline { indent_width, indentation, is_comment }
import ./rules { Rules }

pub type Layout {
  pub readonly text: Text,
  pub readonly rows: List<Text>,
  pub readonly entries: Entries,
}

pub fn Layout.parse(text: Str, dialect: Rules) -> Layout {
  entries = Config.parse(text, dialect).entries
  Layout { text, rows: text.lines().map(line => copy line), entries }
}

// The entry's first line, with its words spaced as they were typed.
pub fn Layout.line(self, entry: Entry) -> Str { @rows[entry.number - 1].trim() }

pub fn Layout.indent(self, entry: Entry) -> Str { indentation(@rows[entry.number - 1]) }

// What the first section that has any lines adds to their indentation.
pub fn Layout.indent_step(self) -> Str? {
  header = try @entries.first_where(entry => not entry.children.is_empty())
  @indent(header.children[0]).trim_prefix(@indent(header))
}

// The row after all that's in the entry. That includes comments that are indented below a section.
pub fn Layout.end(self, entry: Entry) -> Int {
  if entry.line.slot is not :section(_) { return entry.number }

  var end = last_line(entry)
  width = indent_width(@indent(entry))
  for row in end..@rows.size {
    line = @rows[row]
    if line.is_blank() { continue }
    if not is_comment(line) or indent_width(line) <= width { break }
    end = row + 1
  }

  end
}

// The comments that stand directly above the entry.
pub fn Layout.comments_above(self, entry: Entry) -> List<Text> {
  above = @rows[..entry.number - 1]
  start = (above.find_last_where(row => not is_comment(row)) else -1) + 1
  above[start..].map(row => copy row.trim())
}

// Counts the comments wherever a line could be added among a section's entries. `start` is the row
// after its header.
pub fn Layout.comment_counts(self, start: Int, entries: Entries) -> Map<Text, Int> {
  var counts = Map<Text, Int>()
  for gap in [start] + entries.map(entry => last_line(entry)) {
    for row in @rows[gap..] {
      if is_comment(row) { counts.increment(row.trim()) } else if not row.is_blank() { break }
    }
  }

  counts
}

fn last_line(entry: Entry) -> Int {
  if entry.children.last() is some(last) { last_line(last) } else { entry.number }
}
