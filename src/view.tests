// A Session runs the view with no terminal.
import random
import system { FakeDisk }
import unix { FakeProcess }
import ./change { Original }
import ./keys { ctrl }
import ./rules { Rules }
import ./samples
import ./saving { Destination }

with Fs, Disk, FileInfo, FileControl = FakeDisk.new(), Process = FakeProcess.new()

type User { screen: Screen, session: ui.Session }

fn open(text: Str) -> User { open_under(samples.dialect(), text) }

fn open_under(dialect: Rules, text: Str) -> User {
  state = App.new(Original.parse(text, dialect), text, Destination {
    folder: "changes",
    name: "edge.conf",
  })

  var user = User { screen: Screen { app: state }, session: ui.Session.new((80, 24)) }
  _ = user.press("")
  user
}

// Returns the text on the screen after these keys are typed.
fn User.press(edit self, typed: Str) -> Text {
  @session.send_keys(typed)
  @session.render((edit provider) => with ui.View = edit provider { show(edit @screen) }).text()
}

test "the commands follow each key" {
  var user = open("ntp server a")
  expect user.press("").contains("Apply: 0 commands")

  shown = user.press(keys.end + "b")
  expect shown.contains("1 + ntp server ab") and shown.contains("no ntp server a ")
  expect user.press(keys.backspace).contains("Apply: 0 commands")
}

test "Ctrl-R shows the reverse script" {
  var user = open("")
  shown = user.press("vlan 7" + ctrl('r'))
  expect shown.contains("Revert: 1 command") and shown.contains("no vlan 7")
}

test "a problem is shown, and the last commands stay as out of date" {
  var user = open("")
  shown = user.press("interface a\r\tvlan 7")
  expect shown.contains("line 2: vlan 7 isn't defined") and shown.contains("2 ?   vlan 7")
  expect shown.contains("Apply: out of date") and shown.contains("exit")
  expect user.press("\r{keys.shift_tab}vlan 7").contains("Apply: 5 commands")
}

test "there's a warning if a section has to outlast the creation of its replacement" {
  dialect = Rules.parse("section bgp = <as>\n accumulate group +group\naccumulate watch @group")
  var user = open_under(dialect, "bgp 1\n group G\nwatch G")
  shown = user.press(keys.end + "0")
  expect shown.contains("Warning: Apply creates bgp 10 while bgp 1 still stands")
  expect shown.contains("Warning: Revert creates bgp 1 while bgp 10 still stands")
  expect user.press(ctrl('s')).contains("Saved")

  unwatched = user.press(keys.ctrl_end + ctrl('x'))
  expect unwatched.contains("no watch G") and not unwatched.contains("Warning")
}

test "that warning names each script's first such pair, and counts the rest" {
  dialect =
    Rules.parse("section bgp <vrf> = <as>\n accumulate group +group\naccumulate watch @group")
  var user = open_under(dialect, "bgp A 1\n group G\nbgp B 1\n group H\nwatch G\nwatch H")
  renumber = "{keys.end}{keys.backspace}2"
  shown = user.press(renumber + keys.down.repeat(2) + renumber)
  rest = "still stands, and 1 more like that"
  expect shown.contains("Warning: Apply creates bgp B 2 while bgp B 1 {rest}")
  expect shown.contains("Warning: Revert creates bgp B 1 while bgp B 2 {rest}")

  planned = user.screen.app.latest else panic("there's no script")
  expect planned.apply.rows.map(row => row.command.text()).join("; ")
    == "bgp B 2; group H; exit; bgp A 2; group G; exit; no bgp B 1; no bgp A 1"
}

test "the view scrolls to the cursor" {
  var user = open(samples.edge)
  expect user.press(keys.ctrl_end).contains("40       group TRANSIT")
  expect user.press("! {"x".repeat(60)} end").contains("x end")
  expect user.press(keys.ctrl_home).contains(" 1   hostname edge-1")
}

test "keys don't edit while the commands have the focus" {
  var user = open("")
  _ = user.press("a{ctrl('o')}b{ctrl('o')}c")
  expect user.screen.app.document.text() == "ac"
}

test "a screen of any size can be drawn and typed in" {
  var user = open("")
  user.session.resize((each(0, 1, 9, 300), each(0, 1, 4, 100)))
  _ = user.press("vlan 1\r{keys.page_up}")
  expect user.screen.app.document.text() == "vlan 1\n"
}

test "quitting asks first if there are unsaved edits" {
  var user = open("")
  expect user.press("vlan 1" + ctrl('q')).contains("aren't saved")
  expect not user.press(keys.escape).contains("aren't saved") and not user.session.has_quit()

  _ = user.press("0{ctrl('q')}d")
  expect user.session.has_quit() and Fs.files.is_empty()
  expect user.screen.app.document.text() == "vlan 10"
}

test "commands that are out of date can't be saved" {
  var user = open("")
  expect user.press("vlan 1\rvl{ctrl('q')}s").contains("Not saved: mend the problems first")
  expect Fs.files.is_empty() and not user.session.has_quit()
}

test "a save that fails is reported, leaves nothing, and can be tried again" {
  var user = open("")
  Fs.free_bytes = 15  // There's room for the script, but not for its reverse.
  expect user.press("vlan 1" + ctrl('s')).contains("Not saved")
  expect Fs.files.is_empty() and user.screen.app.has_unsaved_edits()

  Fs.free_bytes = 1000
  expect notice_in(user.press(ctrl('s'))) == "Saved in changes/edge.conf-1"
  expect not user.press("0").contains("Saved")
}

fn notice_in(shown: Str) -> Str { shown.trim_end().cut_last('\n').1 else "" }

test "each save after the first says that it's instead of the earlier ones" {
  var user = open(samples.edge)
  expect notice_in(user.press("ntp server 192.0.2.12\r{ctrl('s')}"))
    == "Saved in changes/edge.conf-1"

  _ = user.press("ntp server 192.0.2.13\r")
  for number in 2..=3 {
    expect notice_in(user.press(ctrl('s')))
      == "Saved in changes/edge.conf-{number} (this script is instead of the earlier saves)"
    expect io.read_text("changes/edge.conf-{number}/apply.txt")
      == "ntp server 192.0.2.12\nntp server 192.0.2.13\n"
  }

  var later = open(samples.edge)
  expect notice_in(later.press(ctrl('s'))) == "Saved in changes/edge.conf-4"
}

test "a save's message is wrapped, and not cut short" {
  var user = open("")
  user.session.resize((40, 24))
  _ = user.press(ctrl('s'))
  shown = user.press(ctrl('s')).words().list().join(" ")
  expect shown.ends_with("changes/edge.conf-2 (this script is instead of the earlier saves)")
}

test "Ctrl-F goes from match to match, and round to the top" {
  var user = open("! é one\n! é two\n! é ONE")
  _ = user.press("{ctrl('f')}é one\r\r")
  expect user.screen.app.document.row() == 2
  expect user.press("\rx\r").contains("Not found")

  _ = user.press(keys.escape)
  expect user.press("new ").contains("1   ! new é one")
}

test "Ctrl-G visits each problem in turn" {
  var user = open("")
  _ = user.press("a\rvlan 1\rb\r")
  for row in [0, 2, 0] {
    _ = user.press(ctrl('g'))
    expect user.screen.app.document.row() == row
  }
}

test "a conflict blocks saving until it's settled" {
  var user = open("hostname a")
  user.session.send_event(:paste("<<<<<<< router\nvlan 1\n=======\nvlan 2\n>>>>>>> mine\n"))
  shown = user.press(ctrl('s'))
  expect shown.contains("1 problem") and shown.contains("Not saved") and Fs.files.is_empty()
  expect shown.contains("line 1: conflict: F2 keeps the router's side, and F3 keeps mine")

  expect user.press(ctrl('g') + ctrl('o') + keys.f2).contains("1 problem")
  expect user.press(ctrl('g') + keys.f3 + ctrl('s')).contains("Saved")
  expect io.read_text("changes/edge.conf-1/apply.txt") == "vlan 2\nexit\n"
}

// The conflict begins at line 41, and has this many lines on my side.
fn open_conflict(size: Int) -> User {
  var user = open("")
  (padding, mine) = ("!\n".repeat(40), "name-server a\n".repeat(size))
  user.session.send_event(:paste("{padding}<<<<<<< router\n=======\n{mine}>>>>>>> mine\n{padding}"))
  user
}

test "Ctrl-G shows a whole conflict, or else starts the pane with it" {
  // The pane has 18 rows.
  size = each(0, 2, 15, 16, 60)
  var user = open_conflict(size)
  _ = user.press(each(keys.ctrl_home, keys.ctrl_end))
  shown = user.press(ctrl('g'))
  expect user.screen.app.document.row() == 40 and shown.contains("41 ? <<<<<<< router")
  expect shown.contains(">>>>>>> mine") == (size <= 15)
  if size >= 15 { expect shown.lines()[1].contains("<<<<<<< router") }
}

test "only Ctrl-G scrolls to the end of a conflict, even if the cursor needn't move" {
  var user = open_conflict(2)
  expect not user.press(keys.ctrl_home + keys.down.repeat(40)).contains("=======")
  expect user.press(ctrl('g')).contains(">>>>>>> mine")
  expect user.press(keys.down).contains(">>>>>>> mine")
  expect not user.press(keys.ctrl_home + keys.down.repeat(40)).contains("=======")
}

test "F1 lists the keys" {
  var user = open("")
  shown = user.press(keys.f1)
  expect shown.contains("undo and redo") and shown.contains("has a problem")
  expect shown.contains("F2               in a conflict, keep the router's")
  expect shown.contains("F3               in a conflict, keep mine")
  expect not user.press(keys.escape).contains("undo and redo")
}

test "a long script scrolls to the command for the cursor's line" {
  var user = open("")
  for number in 1..=60 { user.session.send_event(:paste("ntp server {number}.\r")) }
  expect user.press("hostname last").count("hostname last") == 2
  expect user.press(keys.ctrl_home).count("ntp server 1.") == 2
  expect user.press(ctrl('o') + keys.end).count("hostname last") == 1
}

test "a large document is planned at a pause, but a save doesn't wait for one" {
  var user = open("\n!{"-".repeat(max_instant_bytes)}")
  expect user.press("vlan 1").contains("out of date")
  user.session.advance(typing_pause)
  expect user.press("").contains("2 commands")

  expect user.press("0" + ctrl('s')).contains("Saved")
  expect io.read_text("changes/edge.conf-1/apply.txt") == "vlan 10\nexit\n"
}

test "after any keys, the commands shown and saved are for the text on screen" (choices: List<u8>) {
  presses: List<Text> = [
    "vlan 2\r",
    "0",
    keys.backspace,
    keys.down,
    keys.end,
    keys.alt_down,
    ctrl('x'),
    ctrl('v'),
    ctrl('z'),
    ctrl('r'),
  ]
  start = "name-server a\nname-server b\nvlan 1\n"
  original = Original.parse(start, samples.dialect())
  var user = open(start), saves = 0
  for choice in choices.first_items(12) {
    shown = user.press(presses[choice % presses.size] + ctrl('s'))
    text = user.screen.app.document.text()
    planned = original.change_to(text) catch _ {
      expect shown.contains("out of date") and shown.contains("Not saved")
      continue
    }

    expect not shown.contains("out of date") and user.screen.app.latest?.edited_text == text
    saves += 1
    expect io.read_text("changes/edge.conf-{saves}/apply.txt") == planned.apply.text()
    expect io.read_text("changes/edge.conf-{saves}/revert.txt") == planned.revert.text()
    expect io.read_text("changes/edge.conf-{saves}/edited.conf") == text
    expect io.read_text("changes/edge.conf-{saves}/original.conf") == start
  }

  expect Fs.files.size == 4 * saves
}

test "the rest of a long command doesn't look like another command" {
  var user = open("interface a")
  shown = user.press("{keys.end}\r\tdescription link to the old core, do no shutdown")
  expect shown.contains("│↳ do no shutdown")
}

test "at any width, the pane reads back as the script" (seed: u64) {
  var rng = random.new(seed), user = open("")
  user.session.resize((20 + rng.below(100), 100))
  words = List.filled_by(6, at => "{at}".repeat(1 + rng.below(30))).join(" ")
  user.session.send_event(:paste("interface a\n description {words}"))

  var commands = ""
  for row in user.press("").lines() {
    cell = row.split_text("│").get(3) else continue
    commands += cell.strip_prefix("↳") else "\n{cell}"
  }

  planned = user.screen.app.latest else panic("the text is valid")
  expect commands.replace(" ", "").trim() == planned.apply.text().replace(" ", "").trim()
}
