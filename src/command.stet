// The commands that the router accepts, and how they're written.

// Where a line is in its ordered list, counting from 1.
pub type Position = Int where it >= 1

pub type Command =
  // Enters a section, creating it if need be, or adds a line. An ordered line goes last.
  | set(line: Text)
  | no(line: Text)
  | insert(Position, line: Text)
  | delete(Position, line: Text)
  | exit

pub Command is Shown {
  fn text(self) -> Text {
    match self {
      :set(line) => line
      :no(line) => "no {line}"
      :insert(position, line) => "insert {position} {line}"
      :delete(position, line) => "delete {position} {line}"
      :exit => "exit"
    }
  }
}

pub fn Command.parse(source: Str) -> Command? {
  text = source.trim()
  (verb, rest) = text.cut(' ')
  match verb {
    "exit" => if rest is none { :exit } else { none }
    "no" => :no(try rest)
    "insert" | "delete" => {
      (digits, line) = (try rest).cut(' ')
      position = try Position.of(try digits.to_int())
      if verb == "insert" { :insert(position, try line) } else { :delete(position, try line) }
    }
    else => :set(text)
  }
}

test "a command reads back as it was written" {
  text = each("mtu 9000", "no mtu 9000", "insert 1 deny a", "delete 12 deny a", "exit")
  expect Command.parse("  {text}") is some(parsed) and parsed.text() == text
}

test "an incomplete command isn't read" {
  expect Command.parse(each("no", "exit now", "insert 1", "insert 0 a", "delete a b")) is none
}
