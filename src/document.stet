// The text that's being edited. This adds keys for whole lines to tui's line editor.
import extra/tui { Editor, Event }
import ./conflict { Side }
import ./outline { indent_width, indentation }

pub type Document {
  editor: Editor,
  // Whole lines, each with its line break. Cuts in a row add up, so that a section can be moved.
  clipboard: Text = "",
  is_cutting: Bool = false,
}

pub fn Document.new(text: Str) -> Document {
  var editor = Editor.with_text(text, [])
  editor.set_cursor(0)
  Document { editor }
}

pub fn Document.text(self) -> Text { @editor.text() }

// The cursor's row and its column on screen count from 0.
pub fn Document.row(self) -> Size { @editor.before_cursor.count("\n") }

pub fn Document.column(self) -> Size { tui.display_width(@line_before_cursor()) }

fn Document.cursor(self) -> Size { @editor.before_cursor.size }

fn Document.line_before_cursor(self) -> Str { last_line(@editor.before_cursor) }

fn Document.line_after_cursor(self) -> Str { @editor.after_cursor.cut('\n').0 }

fn Document.line(self) -> Text { @line_before_cursor() + @line_after_cursor() }

fn Document.line_start(self) -> Size { @cursor() - @line_before_cursor().size }

fn Document.line_end(self) -> Size { @cursor() + @line_after_cursor().size }

fn Document.next_line(self) -> Str? { @editor.after_cursor.split('\n').get(1) }

fn Document.previous_line(self) -> Str? {
  if @line_start() == 0 { none } else { last_line(@editor.before_cursor[..@line_start() - 1]) }
}

fn last_line(text: Str) -> Str {
  if text.find_last('\n') is some(at) { text[at + 1..] } else { text }
}

// Returns false if the event isn't an editing key.
pub fn Document.handle(edit self, event: Event, page_rows: Size) -> Bool {
  match event {
    :key(:enter, :plain) => @break_line()
    :key(:tab, :plain) => @indent()
    :key(:tab, :shift) => @outdent()
    :key(:up, :alt) => @move_line_up()
    :key(:down, :alt) => @move_line_down()
    :key(:page_up, :plain) => @go_to_row(@row() - page_rows)
    :key(:page_down, :plain) => @go_to_row(@row() + page_rows)
    :key(:home, :ctrl) => @editor.set_cursor(0)
    :key(:end, :ctrl) => @editor.set_cursor(@text().size)
    :key(:char('x'), :ctrl) => @cut_line()
    :key(:char('v'), :ctrl) => @paste_lines()
    :key(:function(2), :plain) => @settle_conflict(:router)
    :key(:function(3), :plain) => @settle_conflict(:mine)
    :key(:char('z'), :ctrl) => _ = @editor.undo()
    :key(:char('y'), :ctrl) => _ = @editor.redo()
    :key(:char('f'), :ctrl) => return false  // This is for Find, but the line editor would take it.
    else => if not @editor.handle_event(event) { return false }
  }

  @is_cutting = event is :key(:char('x'), :ctrl)
  true
}

// Goes to the start of that row, or of the nearest that there is.
pub fn Document.go_to_row(edit self, row: Int) {
  text = @text()
  var start = 0
  for _ in 0..row { start += (text[start..].find('\n') else break) + 1 }
  @move_cursor(start)
}

// Goes to the next match in either case, starting again from the top if need be. Returns whether
// there's one.
pub fn Document.find_next(edit self, query: Str) -> Bool {
  (text, wanted) = (@text().lower_ascii(), query.lower_ascii())
  from = min(@cursor() + 1, text.size)
  below = text.bytes[from..].find_bytes(wanted).map(offset => from + offset)
  found = (below else text.bytes.find_bytes(wanted)) else return false
  @move_cursor(found)
  true
}

fn Document.move_cursor(edit self, offset: Int) {
  @editor.set_cursor(offset)
  @is_cutting = false
}

// Makes one edit that's an undo step by itself.
fn Document.splice(edit self, from: Int, to: Int, text: Str, cursor: Int) {
  @editor.end_undo_step()
  _ = @editor.replace(from, to, text)
  @editor.set_cursor(cursor)
}

// The new line is indented like this one. After a header, it's indented like the section's lines.
fn Document.break_line(edit self) {
  own = indentation(@line_before_cursor())
  below = indentation(@next_line() else "")
  is_after_header = @line_after_cursor().is_empty() and indent_width(below) > indent_width(own)
  indent = if is_after_header { below } else { own }
  @splice(@cursor(), @cursor(), "\n{indent}", cursor: @cursor() + 1 + indent.size)
}

// A step is a tab if the indentation ends in one, and otherwise two spaces.
fn Document.indent(edit self) {
  blanks = copy indentation(@line())
  end = @line_start() + blanks.size
  step = if blanks.ends_with("\t") { "\t" } else { "  " }
  @splice(end, end, step, cursor: @cursor() + step.size)
}

fn Document.outdent(edit self) {
  blanks = copy indentation(@line())
  end = @line_start() + blanks.size
  removed = if blanks.ends_with("  ") { 2 } else { min(blanks.size, 1) }
  @splice(end - removed, end, "", cursor: max(@line_start(), @cursor() - removed))
}

fn Document.move_line_up(edit self) {
  above = @previous_line() else return
  distance = above.size + 1
  @splice(@line_start() - distance, @line_end(), "{@line()}\n{above}", cursor: @cursor() - distance)
}

fn Document.move_line_down(edit self) {
  below = @next_line() else return
  distance = below.size + 1
  @splice(@line_start(), @line_end() + distance, "{below}\n{@line()}", cursor: @cursor() + distance)
}

fn Document.cut_line(edit self) {
  end = if @next_line() is none { @line_end() } else { @line_end() + 1 }
  if end == @line_start() { return }

  if not @is_cutting { @clipboard.clear() }
  @clipboard.add("{@line()}\n")
  @splice(@line_start(), end, "", cursor: @line_start())
}

// Puts the lines that were cut above this one.
fn Document.paste_lines(edit self) {
  @splice(@line_start(), @line_start(), @clipboard, cursor: @cursor() + @clipboard.size)
}

// Keeps one side of the conflict that the cursor is in, if it's in one.
fn Document.settle_conflict(edit self, side: Side) {
  text = @text()
  lines = text.split('\n').list()
  found = conflict.settlement(lines, @row(), side) else return
  from = lines[..found.first].sum(line => line.size + 1)
  to = min(lines[..found.last + 1].sum(line => line.size + 1), text.size)
  @splice(from, to, found.kept.map(line => "{line}\n").join(""), cursor: from)
}
