// A configuration together with its text: where each entry stands, and what's between them. Rows
// count from 0, so an entry's line number is also the row after its first.
import ./config { Config, Entries, Entry }
import ./outline { LineNumber, indent_width, indentation, is_comment }
import ./rules { Rules }

pub type Layout {
  pub readonly text: Text,
  pub readonly rows: List<Text>,
  pub readonly entries: Entries,
}

// The headers that sections had in the old original, by their line numbers now.
pub type OldHeaders = Map<LineNumber, Text>

pub fn Layout.parse(text: Str, dialect: Rules) -> Layout {
  entries = Config.parse(text, dialect).entries
  Layout { text, rows: text.lines().map(line => copy line), entries }
}

// The entry's first line, with its words spaced as they were typed.
pub fn Layout.line(self, entry: Entry) -> Str { @rows[entry.number - 1].trim() }

pub fn Layout.indent(self, entry: Entry) -> Str { indentation(@rows[entry.number - 1]) }

// What the first section that has any lines adds to their indentation.
pub fn Layout.indent_step(self) -> Str? {
  header = try @entries.first_where(entry => not entry.children.is_empty())
  @indent(header.children[0]).trim_prefix(@indent(header))
}

// The row after all that's in the entry. That includes comments that are indented below a section.
pub fn Layout.end(self, entry: Entry) -> Int {
  if entry.line.slot is not :section(_) { return entry.number }

  var end = last_line(entry)
  width = indent_width(@indent(entry))
  for row in end..@rows.size {
    line = @rows[row]
    if line.is_blank() { continue }
    if not is_comment(line) or indent_width(line) <= width { break }
    end = row + 1
  }

  end
}

// For each entry, the comments directly above it that its section has more often than in `base`.
pub fn Layout.new_comments(self, base: Layout, headers: OldHeaders) -> Map<LineNumber, List<Text>> {
  (before, now) = (base.comment_counts(Map()), @comment_counts(headers))
  var found = Map<LineNumber, List<Text>>()
  each_section(
    "",
    0,
    @entries,
    headers,
    (path, _, entries) => for entry in entries {
      fresh = @comments_above(entry).filter(comment => {
        key = (copy path, copy comment)
        (now.get(key) else 0) > (before.get(key) else 0)
      })

      if not fresh.is_empty() { found[entry.number] = fresh }
    },
  )

  found
}

fn Layout.comments_above(self, entry: Entry) -> List<Text> {
  above = @rows[..entry.number - 1]
  start = (above.find_last_where(row => not is_comment(row)) else -1) + 1
  above[start..].map(row => copy row.trim())
}

// Counts the comments wherever a line could be added to a section, by its path and their text.
fn Layout.comment_counts(self, headers: OldHeaders) -> Map<(Text, Text), Int> {
  var counts = Map<(Text, Text), Int>()
  each_section("", 0, @entries, headers, (path, start, entries) => {
    for gap in [start] + entries.map(entry => last_line(entry)) {
      for row in @rows[gap..] {
        if is_comment(row) {
          counts.increment((copy path, copy row.trim()))
        } else if not row.is_blank() {
          break
        }
      }
    }
  })

  counts
}

fn last_line(entry: Entry) -> Int {
  if entry.children.last() is some(last) { last_line(last) } else { entry.number }
}

// Visits this section and those inside it. `path` is its headers, and `start` the row after them.
fn each_section(
  path: Str,
  start: Int,
  entries: Entries,
  headers: OldHeaders,
  visit: fn(Str, Int, Entries),
) {
  visit(path, start, entries)
  for entry in entries {
    if entry.line.slot is :section(header) {
      inner_path = "{path}{headers.get(entry.number) else header}\n"
      each_section(inner_path, entry.number, entry.children, headers, visit)
    }
  }
}
