// Reads indented text as a tree. Configurations and rule files are both written this way.

// Counts from 1.
pub type LineNumber = Int where it >= 1

// Something that the user has to mend in a file.
pub data Problem { number: LineNumber, message: Text }

// A line, and the lines that are indented below it.
pub data Node { number: LineNumber, text: Str, children: List<Node> }

data Row { number: LineNumber, indent: Int, text: Str }

const tab_width = 8
const blanks = ascii_set(" \t")

// Returns the spaces and tabs that a line begins with.
pub fn indentation(line: Str) -> Str { line[..line.skip(0, blanks)] }

pub fn is_comment(line: Str) -> Bool { line.trim_start().starts_with("!") }

// Like `nest`, but fails at the first line whose layout could be misread.
pub fn parse(text: Str) -> List<Node> {
  for index, line in text.lines() {
    if line.is_blank() { continue }
    if layout_fault(line) is some(message) { fail Problem { number: index + 1, message } }
  }

  nest(text)
}

// A line belongs to the nearest one above it that's indented less. Comments and blank lines are
// left out.
pub fn nest(text: Str) -> List<Node> {
  var rows = List<Row>(), next = 0
  for index, line in text.lines() {
    if line.is_blank() or is_comment(line) { continue }
    rows.push(Row { number: index + 1, indent: indent_width(line), text: line.trim() })
  }

  read_nodes(rows, edit next, min_indent: 0)
}

// Finds a blank that may be meant as a line break or as indentation, but wouldn't be read as one.
fn layout_fault(line: Str) -> Text? {
  if line.trim().has('\r') or line.trim().has('\x0c') {
    return "this line has a carriage return or a form feed inside it"
  }

  (first, _) = try line.bytes.decode_char(indentation(line).size)
  if "{first}".is_blank() and not is_comment(line) {
    return "only spaces and tabs can indent a line"
  }

  none
}

pub fn indent_width(line: Str) -> Int {
  var width = 0
  for blank in indentation(line).bytes {
    width += if blank == '\t' { tab_width - width % tab_width } else { 1 }
  }

  width
}

fn read_nodes(rows: [Row], edit next: Int, min_indent: Int) -> List<Node> {
  var nodes = List<Node>()
  while rows.get(next) is some(row) and row.indent >= min_indent {
    next += 1
    children = read_nodes(rows, edit next, row.indent + 1)
    nodes.push(Node { number: row.number, text: row.text, children })
  }

  nodes
}
