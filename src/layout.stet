// A configuration together with its text: where each entry stands, and what's between them. Rows
// count from 0, so an entry's line number is also the row after its first.
import ./config { Config, Entry }
import ./outline { indent_width, indentation, is_comment }
import ./rules { Rules }
import ./stretches { Entries }

pub type Layout {
  pub readonly text: Text,
  pub readonly rows: List<Text>,
  pub readonly entries: Entries,
}

pub fn Layout.parse(text: Str, dialect: Rules) -> Layout {
  entries = Config.parse(text, dialect).entries
  Layout { text, rows: text.lines().map(line => copy line), entries }
}

// The entry's first line, with its words spaced as they were typed.
pub fn Layout.line(self, entry: Entry) -> Str { @rows[entry.number - 1].trim() }

pub fn Layout.indent(self, entry: Entry) -> Str { indentation(@rows[entry.number - 1]) }

// What the first section that has any lines adds to their indentation.
pub fn Layout.indent_step(self) -> Str? {
  header = try @entries.first_where(entry => not entry.children.is_empty())
  @indent(header.children[0]).trim_prefix(@indent(header))
}

// The row after all that's in the entry. That includes comments that are indented below a section.
pub fn Layout.end(self, entry: Entry) -> Int {
  if entry.line.slot is not :section(_) { return entry.number }

  var end: Int = if entry.children.last() is some(last) { @end(last) } else { entry.number }
  width = indent_width(@indent(entry))
  for row in end..@rows.size {
    line = @rows[row]
    if line.is_blank() { continue }
    if not is_comment(line) or indent_width(line) <= width { break }
    end = row + 1
  }

  end
}
