// confedit CONFIG RULES [--out FOLDER] [--resume FILE | --carry FOLDER]
//
// Edits a router's configuration, and shows the commands that would make the same changes to it.
import cli
import file_trees
import io
import printf
import screen_io { ScreenIo }
import settings
import system
import terminal
import extra/term_ui as ui
import ./app { App }
import ./carry
import ./change { Original }
import ./layout { Layout }
import ./outline { Problem }
import ./rules { Rules }
import ./saving { Destination }
import ./view { Screen }

// The program only writes by creating new folders, so it can't damage a file that's already there.
claim never uses files except [
  files.read,
  io.make_folders,
  file_trees.save_tree_with,
  file_trees.TreeWriter.add_file,
]

// The claims about what's saved look at `add_text`, so no file may go round it.
claim never uses file_trees.TreeWriter.add_file except [saving.add_text]

claim before file_trees.save_tree_with(_, options, _) { not options.replace_target }

// Configurations hold secrets, so every file is created for its owner alone.
claim before file_trees.save_tree_with(_, options, _) { options.mode == 0o600 }

// Edits a router's configuration, and shows the commands that make the change and reverse it.
data Options {
  config: cli.File,   // the configuration that the router has now
  rules: cli.File,    // which settings replace, accumulate or depend on order
  out: cli.File?,     // where to save, in place of ./changes
  resume: cli.File?,  // start from this edited text, in place of CONFIG's
  carry: cli.File?,   // make the edits in this save or draft to CONFIG
} where resume is none or carry is none, "--carry and --resume can't be used together"

Options is cli.Cli {
  config as "CONFIG",
  rules as "RULES",
  out as "--out FOLDER",
  resume as "--resume FILE",
  carry as "--carry FOLDER"
}

// How long the program has to finish after a signal such as SIGTERM. Unsaved edits are lost if
// this runs out, so it has to outlast any plan or save that's under way.
const time_to_stop = 10m

data BadFile { name: Text, problems: List<Problem> }

// The save or draft in this folder was edited from other settings than CONFIG's.
data Outdated { folder: Text }

fn read_document(path: Path) -> Text {
  text = io.read_text(path)
  text.trim_prefix("\u{feff}").split('\n').map(without_returns).join("\n")
}

// A capture from a terminal can end a line with more than one.
fn without_returns(line: Str) -> Str {
  line[..(line.bytes.find_last_where(byte => byte != '\r') else -1) + 1]
}

fn load(options: Options) -> App {
  rules_text = read_document(options.rules.path())
  dialect = Rules.parse(rules_text) catch problem {
    fail BadFile { name: options.rules.text(), problems: [problem] }
  }

  text = read_document(options.config.path())
  original = Original.parse(text, dialect) catch invalid {
    fail BadFile { name: options.config.text(), problems: invalid.problems }
  }

  start = match (options.resume, options.carry) {
    (some(file), _) => read_resumed(file, original)
    (_, some(saved)) => carry.merged_text(
      base: read_saved(saved, "original.conf", dialect),
      router: lay_out(options.config.text(), text, dialect),
      mine: read_saved(saved, "edited.conf", dialect),
    )
    else => text
  }

  folder: Path = if options.out is some(out) { out.path() } else { "changes" }
  App.new(original, start, Destination { folder, name: file_name(options.config.text()) })
}

// On a router that has changed since, a saved text's script would undo those changes.
fn read_resumed(file: cli.File, original: Original) -> Text {
  text = read_document(file.path())
  if file_name(file.text()) != "edited.conf" { return text }

  beside = original_beside_resumed()
  if not io.exists(beside) { return text }

  folder = "{file.setting().parent_folder()}"
  earlier = read_document(beside)
  is_current = original.has_settings_of(earlier) catch invalid {
    fail BadFile { name: "{folder}/original.conf", problems: invalid.problems }
  }

  if not is_current { fail Outdated { folder } }
  text
}

// The limits can't list a file beside an argument, so this names it as a place in their `config`.
fn original_beside_resumed() -> Path {
  found = settings.load(() => {
    file = try cli.given<Options>().resume
    Path.read("{file.setting().parent_folder()}/original.conf")
  })

  found else fail cli.invalid("confedit", "can't name the original.conf beside the file to resume")
}

fn read_saved(folder: cli.File, name: Str, dialect: Rules) -> Layout {
  text = read_document("{folder.path()}/{name}")
  lay_out("{folder.text().trim_suffix("/")}/{name}", text, dialect)
}

fn lay_out(name: Str, text: Str, dialect: Rules) -> Layout {
  Layout.parse(text, dialect) catch invalid { fail BadFile { name, problems: invalid.problems } }
}

fn file_name(path: Str) -> Str { path.cut_last('/').1 else path }

fn BadFile.report(self) -> u8 {
  for problem in @problems {
    Log.line(system.unquoted_line("{@name}:{problem.number}: {problem.message}"))
  }

  1
}

fn Outdated.report(self, config: Str) -> u8 {
  message = "confedit: {config} has other settings than {@folder}/original.conf, which these edits"
    + " started from. To keep the router's changes, leave out --resume, and add --carry {@folder}"
  io.report(1, system.unquoted_line(message))
}

// Takes over the terminal, runs the view until it ends, and then puts the terminal back.
fn run_on_screen(edit state: Screen) -> ui.Ending {
  // With the mouse off, the terminal can still select and copy text.
  options = ui.Options { uses_mouse: false }
  (ending, received) = terminal.full_screen(time_to_stop, screen => with ScreenIo = screen.io() {
    ui.run(edit state, options, (edit draft, edit provider) => with ui.View = edit provider {
      view.show(edit draft)
    })
  })

  // If a signal stopped the program, it exits by that signal once main has returned.
  if received is some(signal) { Signals.exit_with_signal(signal) }
  ending
}

// For an ending that gave the user no chance to save, such as a dropped connection.
fn rescue_edits(state: App, options: Options) {
  if not state.has_unsaved_edits() { return }

  draft = state.save_draft() catch e {
    for line in state.document.text().lines() {
      Console.print(line.split('\t').map(printf.replace_control_chars).join("\t"))
    }

    return Log.line("confedit: can't save your edits, so they're printed above: {e}")
  }

  how: LogLine = if options.carry is none { "add" } else { "leave out --carry, and add" }
  Log.line("confedit: your edits were kept. To go on, {how} --resume {draft.display()}")
}

fn main() -> u8 {
  options = cli.read<Options>("confedit") catch e { return cli.report(e) }
  loaded = load(options) catch e {
    return match e {
      BadFile(bad) => bad.report()
      Outdated(outdated) => outdated.report(options.config.text())
      cli.Error(misuse) => cli.report(misuse)
      io.Error(reason) => io.report(1, "confedit: {reason}")
    }
  }

  var state = Screen { app: loaded }
  ending = run_on_screen(edit state) catch e {
    rescue_edits(state.app, options)
    return io.report(1, "confedit: can't use the terminal: {e}")
  }

  if ending is :quit {
    // A save on the way out has no screen left to say that it's instead of the earlier ones.
    if state.app.save_count > 1 and state.notice is some(notice) {
      Log.line(system.unquoted_line(notice.text))
    }

    return 0
  }

  rescue_edits(state.app, options)
  130  // as a shell reports Ctrl-C
}
