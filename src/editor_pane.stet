// Draws the document, with line numbers and a mark on each line that's new or has a problem.
import extra/term_ui as ui
import extra/tui { Frame, Style }
import ./app { App }
import ./conflict
import ./edits { Action }
import ./outline

// The first row and column that are in view. `follows_conflict` asks to see all of any conflict
// that begins on the cursor's row.
pub data Viewport { top: Size = 0, left: Size = 0, follows_conflict: Bool = false }

pub table action_mark(action: Action) -> (Str, Style) {
  :add     => ("+", Style { color: :green })
  :replace => ("~", Style { color: :yellow })
  :remove  => ("-", Style { color: :red })
}

pub const problem_style = Style { color: :red, bold: true }

pub fn show(edit state: App, edit viewport: Viewport) {
  ui.control("document", height: :fill, has_focus => ui.with_size((columns, rows) => {
    if has_focus {
      ui.on_event(event => state.document.handle(event, page_rows: rows))
    }

    text = state.document.text()
    lines = text.split('\n').list()
    gutter = "{lines.size} + ".size
    (row, column) = (state.document.row(), state.document.column())
    last = if viewport.follows_conflict { conflict.last_row(lines, row) else row } else { row }
    viewport.top = start_to_show_all(row, last, min(viewport.top, max(lines.size - rows, 0)), rows)
    viewport.left = start_to_show(column, 0, columns - gutter)

    ui.canvas((edit frame) => {
      draw_lines(edit frame, lines, viewport, gutter, cursor_row: row)
      draw_marks(edit frame, state, viewport.top, column: gutter - 2)
      if has_focus {
        frame.cursor = (gutter + column - viewport.left, row - viewport.top)
      }
    })
  }))
}

// Moves the start of a window as little as it takes to have `target` inside.
fn start_to_show(target: Size, start: Size, size: Int) -> Size {
  claim if size > 0 { result <= target < result + size }

  min(target, max(start, target - size + 1))
}

// The same for all of `first` to `last`. If they don't fit, the window starts at `first`.
fn start_to_show_all(first: Size, last: Size, start: Size, size: Int) -> Size {
  claim if size > 0 { result <= first < result + size }
  claim if 0 <= last - first < size { last < result + size }
  claim if last - first >= size >= 0 { result == first }

  start_to_show(first, start_to_show(last, start, size), size)
}

fn draw_lines(edit frame: Frame, lines: [Str], viewport: Viewport, gutter: Size, cursor_row: Size) {
  for row, line in lines[viewport.top..].first_items(frame.rows) {
    frame.put(gutter - viewport.left, row, line, Style { dim: outline.is_comment(line) })

    // This covers any text that has scrolled to the left.
    frame.put(0, row, " ".repeat(gutter), Style {})

    index = viewport.top + row
    style = if index == cursor_row { Style { reverse: true } } else { Style { dim: true } }
    frame.put(0, row, "{index + 1}".pad_start(gutter - 3), style)
  }
}

fn draw_marks(edit frame: Frame, state: App, top: Size, column: Int) {
  if state.latest is some(planned) and state.verdict is :valid {
    for row in planned.apply.rows {
      (some(number), some(action)) = (row.source, row.action) else continue
      (mark, style) = action_mark(action)
      frame.put(column, number - 1 - top, mark, style)
    }
  }

  for problem in state.problems() {
    frame.put(column, problem.number - 1 - top, "?", problem_style)
  }
}
