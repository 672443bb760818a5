// The tests in this folder run the real main on a simulated machine, and these are the steps that
// they share. A helper whose name begins with `with_` runs a scene on such a machine.
import extra/tui
import server/scenarios { HostProcess, becomes_true, read_file, start_command, write_file }
import /src/keys { ctrl }
import /src/main
import /src/samples

pub const first_save = "changes/edge.conf-1"

pub fn with_files(config: Str, scene: fn()) {
  scenarios.run(main.main, autostart: false, () => {
    write_file("edge.conf", config)
    write_file("rules", samples.router_rules)
    scene()
  })
}

pub fn start_editor(flags: Str = "") -> HostProcess {
  editor = start_command("edge.conf rules {flags}", has_terminal: true)
  press(editor, "", "Apply")
  editor
}

// Types the keys, and waits for the screen to show the text.
pub fn press(editor: HostProcess, typed: Str, expected: Str, columns: Size = 80) {
  editor.type_text(typed)
  expect becomes_true(5s, () => {
    var pane = tui.Pane.new(columns, 24, 0)
    _ = pane.push(editor.terminal_output().bytes)
    pane.frame(0).text().contains(expected)
  })
}

// Saves, and returns the script and its reverse, with a `;` between their commands.
pub fn save_as(editor: HostProcess, number: Int) -> (Text, Text) {
  folder = "changes/edge.conf-{number}"
  press(editor, ctrl('s'), "Saved in {folder}")
  (commands_in("{folder}/apply.txt"), commands_in("{folder}/revert.txt"))
}

pub fn commands_in(file: Str) -> Text {
  (read_file(file) else panic("it wasn't saved")).lines().map(line => line.trim()).join("; ")
}
