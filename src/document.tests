import ./keys { ctrl }

fn Document.press(edit self, typed: Str) {
  var parser = tui.InputParser.new(1000)
  parser.push(typed.bytes)
  while parser.next() is some(event) { _ = @handle(event, page_rows: 2) }
}

// The text, with | at the cursor.
fn Document.marked(self) -> Text { "{@editor.before_cursor}|{@editor.after_cursor}" }

fn after(start: Str, typed: Str) -> Text {
  var document = Document.new(start.replace("|", ""))
  document.editor.set_cursor(start.find_or_end('|'))
  document.press(typed)
  document.marked()
}

test "Enter keeps the indentation, or takes that of the section below" {
  expect after("a\n  b|\nc", "\rx") == "a\n  b\n  x|\nc"
  expect after("a|\n   b", "\r") == "a\n   |\n   b"
  expect after("|a\n  b", "\r") == "\n|a\n  b"
}

test "Tab and Shift-Tab shift the whole line" {
  expect after("a|b", "\t") == "  a|b"
  expect after("x\n |  a", keys.shift_tab) == "x\n| a"
  expect after("a|", keys.shift_tab) == "a|"
}

test "a line moves with its cursor, and stops at the ends" {
  expect after("é\nb|c", keys.alt_up.repeat(each(1, 2))) == "b|c\né"
  expect after("b|c\né", keys.alt_down.repeat(each(1, 2))) == "é\nb|c"
}

test "cuts in a row are pasted together, and a later cut starts again" {
  expect after("a\n|b\n c", ctrl('x').repeat(3) + keys.up + ctrl('v')) == "b\n c\n|a\n"
  expect after("|a\nb\nc\n", ctrl('x') + keys.down + ctrl('x') + ctrl('v')) == "b\nc\n|"
}

test "the cursor moves by pages and to the ends" {
  expect after("a|\nb\nc\nd", keys.page_down) == "a\nb\n|c\nd"
  expect after("a\nb\nc|\nd", keys.page_down) == "a\nb\nc\n|d"
  expect after("a\nb|", each(keys.page_up, keys.ctrl_home)) == "|a\nb"
  expect after("|a\nb", keys.up + keys.ctrl_end + keys.down) == "a\nb|"
}

test "undo takes back any keys, and redo makes them again" (choices: List<u8>) {
  presses: List<Text> = [
    "a",
    " ",
    "\u{301}",
    "界",
    "\r",
    "\t",
    keys.shift_tab,
    keys.up,
    keys.down,
    keys.right,
    keys.alt_up,
    keys.alt_down,
    keys.backspace,
    keys.page_down,
    ctrl('x'),
    ctrl('v'),
  ]
  var document = Document.new("a\n  é\nb")
  for choice in choices { document.press(presses[choice % presses.size]) }
  edited = document.text()

  for _ in choices { document.press(ctrl('z')) }
  expect document.text() == "a\n  é\nb"
  for _ in choices { document.press(ctrl('y')) }
  expect document.text() == edited
}

test "the keys that indent work in a file with tabs" {
  expect after("\t\ta|", keys.shift_tab) == "\ta|"
  expect after("\ta|", "\t") == "\t\ta|"
  expect after("    a|\n\tb", "\r") == "    a\n\t|\n\tb"
}

// Each mix of up to four spaces and tabs.
fn each_indentation() -> Text { List.filled_by(each(0..=4), _ => each(" ", "\t")).join("") }

test "with any indentation, Tab moves a line right, and Shift-Tab puts it back" {
  line = "{each_indentation()}a|"
  expect tui.display_width(after(line, "\t")) > tui.display_width(line)
  expect after(line, "\t" + keys.shift_tab) == line
}

test "with any indentation, Enter after a header starts a line in its section" {
  text = "{each_indentation()}a|\n{each_indentation()}b"
  if outline.parse(text) is [_] {
    typed = after(text, "\rc")
    expect outline.parse(typed) is [header] and header.children.size == 2
  }
}

test "holding Tab down doesn't use up the undo history" {
  expect after("|a", "b" + "\t".repeat(5000) + ctrl('z').repeat(5001)) == "|a"
}

const two_sides = "<<<<<<< router\n  é\n=======\n\tb\n\tc\n>>>>>>> mine"

// Each place that the cursor can be in the text.
fn each_cursor(text: Str) -> Text {
  at = each(0..=text.size)
  "{text.first_bytes(at)}|{text[text.first_bytes(at).size..]}"
}

test "anywhere in a conflict, F2 keeps the router's side and F3 keeps mine" {
  start = "{two_sides}\n{each_cursor(two_sides)}\nz"
  expect after(start, keys.f2) == "{two_sides}\n|  é\nz"
  expect after(start, keys.f3) == "{two_sides}\n|\tb\n\tc\nz"
}

test "a side can be empty, and a conflict can end the text" {
  start = "a\n|<<<<<<< router\n=======\nb\n>>>>>>> mine"
  expect after(start, keys.f2) == "a\n|" and after(start, keys.f3) == "a\n|b\n"
}

test "F2 and F3 change nothing outside a whole conflict" {
  start = each(
    "a|\n{two_sides}",
    "{two_sides}\n|\n{two_sides}",
    "|{two_sides.replace("=======\n", "")}",
    "|{two_sides.replace("\tc", "=======")}",
  )

  expect after(start, each(keys.f2, keys.f3)) == start
}

test "settling a conflict is one step to undo, even in the midst of typing" {
  typed = "x{each(keys.f2, keys.f3)}y"
  expect after(two_sides.replace("é", "é|"), typed + ctrl('z').repeat(2)).replace("|", "")
    == two_sides.replace("é", "éx")
}
