// Finds characters that can't be seen, which make a setting differ from the one that it looks like.
import ./outline { Node, Problem }
import ./rules { Rules }

pub fn problems(text: Str, dialect: Rules) -> List<Problem> {
  // This runs at every key, and few texts get past it.
  if first_in(text) is none { return [] }

  problems_among(outline.nest(text), text.lines(), dialect)
}

// A node's text has lost any form feed at either end, so this looks at its line as it was typed.
fn problems_among(nodes: [Node], lines: [Str], dialect: Rules) -> List<Problem> {
  var found = List<Problem>()
  for node in nodes {
    if first_in(dialect.without_value(lines[node.number - 1])) is some(char) {
      message = "this line has an invisible character, U+{Int(char).hex(4).upper_ascii()}"
      found.push(Problem { number: node.number, message })
    }

    // A header that can't be read is a problem already, and gives its lines no rules.
    header = dialect.classify(node.text) catch _ { continue }
    found.append(problems_among(node.children, lines, header.inner))
  }

  found
}

fn first_in(text: Str) -> Char? {
  for char in text.chars {
    if is_invisible(char) { return char }
  }

  none
}

fn is_invisible(char: Char) -> Bool {
  (char.is_space() and char is not ' ' | '\t' | '\n')
    or Int(char) is 0xad | 0x200b..=0x200f | 0x202a..=0x202e | 0x2060..=0x2069 | 0xfeff
}
