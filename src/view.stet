// What the screen shows, and what each key does.
import error
import io
import extra/term_ui as ui
import extra/tui { Style }
import ./app { App }
import ./change { Unverified }
import ./config { Invalid }
import ./editor_pane { Viewport, action_mark, problem_style }
import ./script { Row, Script }

pub type Mode = editing | finding | helping | quitting

// `notice` takes the place of the list of keys, until the next key.
pub data Screen {
  app: App,
  mode: Mode = :editing,
  viewport: Viewport = Viewport {},
  shows_revert: Bool = false,
  query: Text = "",
  key_count: Int = 0,
  notice: tui.Run? = none,
}

const problems_shown = 3
const wrap_mark = "↳ "

// Planning at every key would slow down typing in a larger document, so that waits for a pause.
const max_instant_bytes = 50_000
const typing_pause = 250ms

const help_text = """
  Ctrl-S           save both scripts
  Ctrl-R           show the script or its reverse
  Ctrl-O           go to the other pane
  Ctrl-F           find
  Ctrl-G           go to the next problem
  F2               in a conflict, keep the router's
  F3               in a conflict, keep mine
  Tab, Shift-Tab   indent or outdent the line
  Alt-Up, Down     move the line
  Ctrl-X, Ctrl-V   cut lines, and paste them
  Ctrl-Z, Ctrl-Y   undo and redo
  Ctrl-Home, End   go to the top or the bottom
  Ctrl-Q           quit

  Margin: + added, ~ replaced, ? has a problem
  """

pub fn show(edit screen: Screen) {
  ui.intercept_keys(_ => {
    screen.notice = none
    screen.viewport.follows_conflict = false
    screen.key_count += 1
    false
  })

  follow_edits(edit screen)
  ui.row(height: :fill, () => {
    ui.panel(copy screen.app.destination.name, width: :fill, () => {
      editor_pane.show(edit screen.app, edit screen.viewport)
    })

    commands_pane(screen.app, screen.shows_revert)
  })

  problems_pane(screen.app)
  if screen.notice is some(notice) { ui.styled_text([notice]) } else { ui.key_help() }
  match screen.mode {
    :editing => shortcuts(edit screen)
    :finding => find_bar(edit screen)
    :helping => help_dialog(edit screen)
    :quitting => quit_dialog(edit screen)
  }
}

fn follow_edits(edit screen: Screen) {
  screen.app.notice_edits()
  if screen.app.verdict is not :pending { return }

  is_small = screen.app.size_in_bytes() <= max_instant_bytes
  if is_small or ui.after("pause {screen.key_count}", typing_pause) { screen.app.refresh() }
}

fn shortcuts(edit screen: Screen) {
  if ui.is_pressed(:char('s'), mods: :ctrl, help: "save") { _ = save(edit screen) }
  if ui.is_pressed(:char('r'), mods: :ctrl, help: "reverse") {
    screen.shows_revert = not screen.shows_revert
  }

  if ui.is_pressed(:char('o'), mods: :ctrl, help: "pane") {
    ui.focus(if ui.has_focus("document") { "commands" } else { "document" })
  }

  if ui.is_pressed(:char('f'), mods: :ctrl) {
    screen.mode = :finding
    screen.query.clear()
  }

  if ui.is_pressed(:char('g'), mods: :ctrl) {
    screen.app.go_to_next_problem()
    screen.viewport.follows_conflict = true
    ui.focus("document")
  }

  if ui.is_pressed(:function(1), help: "help") { screen.mode = :helping }
  if ui.is_pressed(:char('q'), mods: :ctrl, help: "quit") {
    if screen.app.has_unsaved_edits() { screen.mode = :quitting } else { ui.quit() }
  }
}

// Returns whether it worked, and says so in the notice.
fn save(edit screen: Screen) -> Bool {
  folder = screen.app.save() catch e {
    reason: Text = match e {
      Invalid(_) => "mend the problems first"
      Unverified(_) => "the scripts failed their check"
      io.Error(cause) => "{cause}"
      error.Error(cause) => "{cause}"
    }

    screen.notice = tui.Run { text: "Not saved: {reason}", style: problem_style }
    return false
  }

  // Every save starts from the original, so running two of them would repeat commands.
  var text = "Saved in {folder.display()}"
  if screen.app.save_count > 1 { text += " (this script is instead of the earlier saves)" }
  screen.notice = tui.Run { text, style: Style { color: :green } }
  true
}

// Enter goes to the next match, and leaves the bar open for another.
fn find_bar(edit screen: Screen) {
  ui.autofocus("query")
  ui.row(gap: 1, () => {
    ui.label("Find:")
    if ui.text_input("query", edit screen.query, placeholder: "Enter goes to the next match") {
      if not screen.app.document.find_next(screen.query) {
        screen.notice = tui.Run { text: "Not found", style: problem_style }
      }
    }
  })

  if ui.is_pressed(:escape, help: "back to editing")
      or ui.is_pressed(:tab)
      or ui.is_pressed(:tab, mods: :shift) {
    screen.mode = :editing
    ui.focus("document")
  }
}

fn help_dialog(edit screen: Screen) {
  ui.dialog("help", "Keys", width: :fixed(54), () => {
    for line in help_text.lines() { ui.label(line) }
    if ui.is_pressed(:escape, help: "close") or ui.is_pressed(:function(1)) {
      screen.mode = :editing
    }

    ui.key_help()
  })
}

fn quit_dialog(edit screen: Screen) {
  ui.dialog("quit", "Your edits aren't saved", () => {
    if ui.is_pressed(:char('s'), help: "save") {
      if save(edit screen) { ui.quit() } else { screen.mode = :editing }
    }

    if ui.is_pressed(:char('d'), help: "discard") { ui.quit() }
    if ui.is_pressed(:escape, help: "keep editing") { screen.mode = :editing }
    ui.key_help()
  })
}

// While the text has a problem, as it does partway through most lines, the last commands stay.
fn commands_pane(state: App, shows_revert: Bool) {
  rows: [Row] = match state.latest {
    some(planned) => if shows_revert { planned.revert.rows } else { planned.apply.rows }
    none => []
  }

  is_current = state.verdict is :valid
  summary = if is_current { rows.size.with_noun("command", "commands") } else { "out of date" }
  ui.panel("{if shows_revert { "Revert" } else { "Apply" }}: {summary}", width: :fill, () => {
    if is_current and rows.is_empty() {
      ui.text("These are the original's settings.", style: Style { dim: true })
    }

    // The reverse script's lines come from the original, and not from the document.
    line = state.document.row() + 1
    followed = if is_current and not shows_revert {
      rows.find_where(row => row.source == line)
    } else {
      none
    }

    ui.scroll_list(
      "commands",
      rows.size,
      index => command_row(rows[index], is_current, is_followed: followed == index),
    )
    keep_in_view(followed)
  })
}

// Scrolls to the command for the cursor's line. It does so once, so that the user can scroll away.
fn keep_in_view(followed: Size?) {
  if ui.has_changed("followed", "{followed else -1}") and followed is some(index) {
    (first, end) = ui.visible_items("commands")
    if not first <= index < end { ui.scroll_to("commands", max(index - (end - first) / 2, 0)) }
  }
}

fn command_row(row: Row, is_current: Bool, is_followed: Bool) {
  style = if row.action is some(action) { action_mark(action).1 } else { Style {} }
  ui.with_size(
    height: :fit,
    (columns, _) => ui.text(
      wrapped(row.text(), columns),
      style: if is_current { Style { ..style, bold: is_followed } } else { Style { dim: true } },
    ),
  )
}

// Marks each row after the first, so that it isn't taken for another command.
fn wrapped(command: Str, columns: Size) -> Text {
  if tui.display_width(command) <= columns { return command }

  room = max(columns - tui.display_width(wrap_mark), 1)
  rows = tui.wrap([tui.Run { text: command, style: Style {} }], room)
  rows.map(runs => copy runs.map(run => run.text).join("").trim_end()).join("\n{wrap_mark}")
}

fn problems_pane(state: App) {
  match state.verdict {
    :pending => {}
    :valid => if state.latest is some(planned) {
      warn_of_overlaps("Apply", planned.apply)
      warn_of_overlaps("Revert", planned.revert)
    }
    :unverified =>
      ui.text("Bug: the scripts for this text failed their check.", style: problem_style)
    :invalid(problems) => ui.panel(problems.size.with_noun("problem", "problems"), () => {
      for problem in problems.first_items(problems_shown) {
        ui.label("line {problem.number}: {problem.message}", style: problem_style)
      }
    })
  }
}

fn warn_of_overlaps(title: Str, commands: Script) {
  first = commands.overlaps.first() else return
  var text =
    "Warning: {title} creates {first.now.line.text} while {first.was.line.text} still stands"
  if commands.overlaps.size > 1 { text += ", and {commands.overlaps.size - 1} more like that" }
  ui.text(text, style: Style { color: :yellow })
}
