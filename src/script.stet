// Writes the commands that turn one configuration into another.
import ./command { Command }
import ./config { Config, Entry, same_settings }
import ./edits { Action, Edit }
import ./outline { LineNumber }
import ./piece { SectionPath }
import ./positions { Positions }
import ./rivals { Overlap }
import ./safe_order
import ./schedule

// `action` is none if the command only enters or leaves a section. `source` is the line of the new
// configuration that it adds.
pub data Row { depth: Size, command: Command, action: Action? = none, source: LineNumber? = none }

pub type Script { pub readonly rows: List<Row>, pub readonly overlaps: List<Overlap> }

// `open` is the section that the router is in.
type Writer { lists: Positions, open: SectionPath = [], rows: List<Row> = [] }

pub fn Script.between(before: Config, after: Config) -> Script {
  claim if same_settings(before.entries, after.entries) { result.rows.is_empty() }

  var writer = Writer { lists: Positions.new() }
  found = edits.between(before, after, edit writer.lists)
  working = schedule.order(found, before, after)
  steps = safe_order.arrange(working, before, after)
  for step in steps { writer.write(step) }

  writer.move_to([])
  Script { rows: writer.rows, overlaps: rivals.overlaps(steps) }
}

pub fn Row.text(self) -> Text { "  ".repeat(@depth) + @command.text() }

pub fn Script.text(self) -> Text { @rows.map(row => "{row.text()}\n").join("") }

fn Writer.write(edit self, step: Edit) {
  piece = step.piece
  @move_to(piece.path)
  match step.action {
    :add | :replace => @add_line(piece.entry, step.action)
    :remove => @remove(piece.entry)
  }
}

// Leaves and enters as few sections as it can.
fn Writer.move_to(edit self, path: SectionPath) {
  claim if path.is_empty() and (old @open).is_empty() { @rows.size == old @rows.size }

  var shared = 0
  while shared < min(@open.size, path.size) and @open[shared].text == path[shared].text {
    shared += 1
  }

  @leave_to(shared)

  for header in path[shared..] {
    @rows.push(Row { depth: @open.size, command: :set(header.text) })
    @open.push(header)
  }
}

fn Writer.leave_to(edit self, depth: Size) {
  while @open.size > depth {
    @open.pop()
    @rows.push(Row { depth: @open.size, command: :exit })
  }
}

// If the line is a section's header, this leaves the router in that section.
fn Writer.add_line(edit self, entry: Entry, action: Action) {
  text = entry.line.text
  position = if entry.line.slot is :list(_) { @lists.insert(entry.number) } else { none }
  given: Command = if position is some(at) { :insert(at, text) } else { :set(text) }
  @rows.push(Row { depth: @open.size, command: given, action, source: entry.number })
  if entry.line.slot is :section(_) { @open.push(entry.line) }
}

fn Writer.remove(edit self, entry: Entry) {
  text = entry.line.text
  is_ordered = entry.line.slot is :list(_)
  given: Command = if is_ordered { :delete(@lists.delete(entry.number), text) } else { :no(text) }
  @rows.push(Row { depth: @open.size, command: given, action: :remove })
}
