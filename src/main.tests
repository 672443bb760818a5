// These tests run the real main on a simulated machine.
import random
import tasks
import unix
import server/scenarios { HostProcess, main_host, read_file, run_command, write_file }
import ./generate
import ./keys { ctrl }
import ./samples { add_ntp, add_permit, renumbered, renumbering, set_mtu }
import ./sessions/user { commands_in, first_save, press, save_as, start_editor, with_files }

test "a file from Windows is edited, and Ctrl-Q quits" with scenarios {
  with_files("\u{feff}ntp server a\r\n", () => {
    editor = start_editor()
    press(editor, keys.end + "b", "no ntp server a")
    editor.type_text(keys.backspace + ctrl('q'))
    expect editor.wait_for_exit(1s) == 0
  })
}

test "mistakes in the files are reported by line" with scenarios {
  with_files("vlan\nhostname a\nhostname b", () => {
    bad_config = run_command("edge.conf rules")
    expect bad_config.exit_code == 1
    expect bad_config.stderr
      == "edge.conf:1: no rule allows this line here\nedge.conf:3: line 2 already sets this\n"

    swapped = run_command("rules edge.conf")
    expect swapped.exit_code == 1 and swapped.stderr.starts_with("edge.conf:1: a rule begins")

    missing = run_command("core.conf rules")
    expect missing.exit_code == 1 and missing.stderr.contains("core.conf")
  })
}

test "it says so if there's no terminal" with scenarios {
  with_files("", () => {
    outcome = run_command("edge.conf rules")
    expect outcome.exit_code == 1 and outcome.stderr.contains("can't use the terminal")
  })
}

test "each save is a new folder, with scripts that start from the original" with scenarios {
  with_files("hostname a", () => {
    editor = start_editor()
    press(editor, "{keys.end}b{ctrl('s')}", "Saved in changes/edge.conf-1")
    editor.type_text("c{ctrl('q')}s")
    expect editor.wait_for_exit(5s) == 0
    after_screen = editor.terminal_output().cut_text("\x1b[?1049l").1.map(text => copy text) else ""
    expect after_screen.contains("edge.conf-2 (this script is instead of the earlier saves)")

    for (number, name) in [(1, "ab"), (2, "abc")] {
      expect read_file("changes/edge.conf-{number}/apply.txt") == "hostname {name}\n"
      expect read_file("changes/edge.conf-{number}/revert.txt") == "hostname a\n"
      expect read_file("changes/edge.conf-{number}/edited.conf") == "hostname {name}"
      expect read_file("changes/edge.conf-{number}/original.conf") == "hostname a"
    }

    expect read_file("edge.conf") == "hostname a"
  })
}

test "two editors that save at once each get a folder" with scenarios {
  with_files("", () => {
    editors = [start_editor("--out shared"), start_editor("--out shared")]
    for id, editor in editors { editor.type_text("ntp server {id}{ctrl('s')}") }
    for editor in editors { press(editor, "", "Saved in shared/") }

    var saved = List<Text>()
    for number in 1..=2 {
      apply = read_file("shared/edge.conf-{number}/apply.txt") else panic("a save was lost")
      expect read_file("shared/edge.conf-{number}/revert.txt") == "no {apply}"
      saved.push(apply)
    }

    expect saved.sorted() == ["ntp server 0\n", "ntp server 1\n"]
  })
}

test "unfinished edits survive Ctrl-C or a signal, and can be resumed" with scenarios {
  by_signal = each(false, true)
  with_files("", () => {
    first = start_editor()
    press(first, "hostname", "1 problem")
    if by_signal { first.signal(:term) } else { first.type_text(ctrl('c')) }
    expect first.wait_for_exit(5s) == if by_signal { 143 } else { 130 }

    second = start_editor("--resume changes/edge.conf-draft-1/edited.conf")
    press(second, "{keys.end} a{ctrl('s')}", "Saved")
    expect read_file("changes/edge.conf-1/apply.txt") == "hostname a\n"
  })
}

test "a save and a draft hold the configuration as it was opened" with scenarios {
  (key, folder) = each(("{ctrl('q')}s", "edge.conf-1"), (ctrl('c'), "edge.conf-draft-1"))
  with_files("! old\r\nhostname a\r\n", () => {
    write_file("resumed", "hostname b\n")
    editor = start_editor("--resume resumed")
    write_file("edge.conf", "hostname later\n")
    editor.type_text("{keys.end}c{key}")
    expect editor.wait_for_exit(5s) is not none
    expect read_file("changes/{folder}/original.conf") == "! old\nhostname a\n"
    expect read_file("changes/{folder}/edited.conf") == "hostname bc\n"
  })
}

test "a draft that can't be saved is printed, with its tabs" with scenarios {
  with_files("vlan 1\n\tname a", () => {
    editor = start_editor()
    main_host().edit_disk(disk => disk.free_bytes = 0)
    editor.type_text("{keys.ctrl_end}b{ctrl('c')}")
    expect editor.wait_for_exit(5s) == 130
    expect editor.terminal_output().contains("\tname ab")
  })
}

test "a file captured from a terminal, with two CRs to a line, is saved with LF" with scenarios {
  with_files("name-server a\r\r\nname-server b\r\r\n", () => {
    press(start_editor(), "{keys.alt_down}{keys.end}c{ctrl('s')}", "Saved")
    expect read_file("changes/edge.conf-1/edited.conf") == "name-server b\nname-server ac\n"
  })
}

// What's in the first save, or else the first draft.
fn kept_text() -> Text? {
  read_file("changes/edge.conf-1/edited.conf")
    else read_file("changes/edge.conf-draft-1/edited.conf")
}

// A stalled disk stands in for a long plan, which takes no simulated time.
test "edits survive a hangup that comes while the editor is busy" with scenarios {
  with_files("", () => {
    editor = start_editor()
    press(editor, "hostname a", "1 command")
    write_file("changes/notes.txt", "")
    main_host().set_disk_fault(:stalled("changes"))
    editor.type_text(ctrl('s'))
    _ = tasks.sleep(1s)
    editor.signal(:hup)
    _ = tasks.sleep(10s)
    main_host().set_disk_fault(:ok)
    expect editor.wait_for_exit(5s) == 129
    expect kept_text() == "hostname a"
  })
}

test "however a session is cut short, a slow machine keeps its edits" with scenarios {
  ending: unix.SignalKind? = each(none, :hup, :term, :int)
  (is_saving, delay) = (each(false, true), each(1s, 5m))
  with_files("", () => {
    write_file("changes/notes.txt", "")
    editor = start_editor()
    press(editor, "hostname a", "1 command")
    main_host().set_disk_fault(:stalled("changes"))
    if is_saving { editor.type_text(ctrl('s')) }
    _ = tasks.sleep(1s)
    if ending is some(signal) { editor.signal(signal) } else { editor.type_text(ctrl('c')) }
    _ = tasks.sleep(delay)
    main_host().set_disk_fault(:ok)
    expect editor.wait_for_exit(5s) is not none and kept_text() == "hostname a"
  })
}

test "replace rules that disagree about a name are refused, with both lines" with scenarios {
  rule_file = each(
    "replace address +address = <prefix>\nreplace address <name> = range <from> <to>",
    "replace peer +peer = at <address>\nreplace peer|host +host = off",
  )

  with_files("", () => {
    write_file("rules", rule_file)
    outcome = run_command("edge.conf rules")
    expect outcome.exit_code == 1 and outcome.stderr.contains("lines 1 and 2")
  })
}

// Saves `mine` as an edit of the example, and then carries that over to the router's newer text.
fn with_carried(mine: Str, router: Str, scene: fn(HostProcess)) {
  with_files(samples.edge, () => {
    write_file("mine", mine)
    first = start_editor("--resume mine")
    first.type_text(ctrl('s') + ctrl('q'))
    expect first.wait_for_exit(5s) == 0

    write_file("edge.conf", router)
    scene(start_editor("--carry {first_save}"))
  })
}

const port_22 = "  permit tcp from OFFICE port 22\n"

test "carried edits give scripts for the router as it is now" with scenarios {
  mine = set_mtu(add_permit(samples.edge, 80), 1500)
  router = add_ntp(samples.edge.replace(port_22, ""), 12)
  with_carried(mine, router, editor => {
    (apply, revert) = save_as(editor, 2)
    expect apply
      == "acl OUTSIDE; insert 2 permit tcp any port 80; exit; interface eth1; mtu 1500; exit"
    expect revert
      == "acl OUTSIDE; delete 2 permit tcp any port 80; exit; interface eth1; mtu 9000; exit"
    expect read_file("changes/edge.conf-2/original.conf") == router
    expect read_file("changes/edge.conf-2/edited.conf") == set_mtu(add_permit(router, 80), 1500)
    expect read_file("{first_save}/original.conf") == samples.edge
    expect read_file("{first_save}/edited.conf") == mine
  })
}

test "carrying a save onto its own edited text gives that, and no commands" with scenarios {
  mine = set_mtu(add_permit(samples.edge, 80), 1500)
  with_carried(mine, mine, editor => {
    expect save_as(editor, 2) == ("", "")
    expect read_file("changes/edge.conf-2/edited.conf") == mine
  })
}

test "a folder to carry needs both its files" with scenarios {
  (present, absent) = each(("edited.conf", "original.conf"), ("original.conf", "edited.conf"))
  with_files(samples.edge, () => {
    write_file("old/{present}", samples.edge)
    outcome = run_command("edge.conf rules --carry old")
    expect outcome.exit_code == 1 and outcome.stderr.contains("old/{absent}")
  })
}

test "a problem in a folder to carry is reported by file and line" with scenarios {
  (name, line) = (each("original.conf", "edited.conf"), each("bogus", "======="))
  with_files("hostname a", () => {
    for file in ["original.conf", "edited.conf"] { write_file("draft/{file}", "hostname a") }
    write_file("draft/{name}", "hostname a\n{line}")
    outcome = run_command("edge.conf rules --carry {each("draft", "draft/")}")
    expect outcome.exit_code == 1 and outcome.stderr.starts_with("draft/{name}:2: ")
  })
}

test "--carry with --resume is a usage error" with scenarios {
  with_files("", () => {
    outcome = run_command("edge.conf rules --carry old --resume edge.conf")
    expect outcome.exit_code == 2 and outcome.stderr.contains("--carry and --resume")
  })
}

// Ends the session with a comment typed at the top, and returns the rest of its draft.
fn drafted(editor: HostProcess) -> Text {
  editor.type_text("{keys.ctrl_home}! later\r{ctrl('c')}")
  expect editor.wait_for_exit(5s) == 130
  draft = read_file("changes/edge.conf-draft-1/edited.conf") else panic("there's no draft")
  draft.strip_prefix("! later\n") else panic("the comment is missing")
}

fn in_conflict(router: Str, mine: Str) -> Text {
  "<<<<<<< router\n{router}=======\n{mine}>>>>>>> mine\n"
}

fn with_two_mtus(scene: fn(HostProcess)) {
  with_carried(add_ntp(set_mtu(samples.edge, 1500), 13), set_mtu(samples.edge, 4000), scene)
}

const my_mtu_script = "ntp server 192.0.2.13; interface eth1; mtu 1500; exit"

test "a conflict is settled one way, undone, and settled the other" with scenarios {
  with_two_mtus(editor => {
    press(editor, "", "1 problem")
    press(editor, ctrl('s'), "Not saved")
    expect read_file("changes/edge.conf-2/apply.txt") is none

    editor.type_text(ctrl('g') + keys.f2)
    expect save_as(editor, 2).0 == "ntp server 192.0.2.13"

    press(editor, ctrl('z'), "1 problem")
    editor.type_text(ctrl('g') + keys.f3)
    expect save_as(editor, 3)
      == (my_mtu_script, "interface eth1; mtu 4000; exit; no ntp server 192.0.2.13")
  })
}

test "Ctrl-G brings a whole conflict into view, with the cursor on its first line" with scenarios {
  with_carried(set_mtu(samples.edge, 1500), set_mtu(samples.edge, 4000), editor => {
    editor.resize(100, 24)
    press(editor, ctrl('g'), "35   >>>>>>> mine", columns: 100)
    for row in ["31 ? <<<<<<< router", "32     mtu 4000", "33   =======", "34     mtu 1500"] {
      press(editor, "", row, columns: 100)
    }

    press(editor, "!", "!<<<<<<< router", columns: 100)
  })
}

test "a draft resumes with its conflict" with scenarios {
  with_two_mtus(editor => {
    both = in_conflict("  mtu 4000\n", "  mtu 1500\n")
    expect drafted(editor) == add_ntp(samples.edge, 13).replace("  mtu 9000\n", both)
    expect read_file("changes/edge.conf-draft-1/original.conf") == set_mtu(samples.edge, 4000)
    flag = "--resume changes/edge.conf-draft-1/edited.conf"
    expect editor.terminal_output().contains("leave out --carry, and add {flag}")

    resumed = start_editor(flag)
    press(resumed, ctrl('s'), "Not saved")
    resumed.type_text(ctrl('g') + keys.f3)
    expect save_as(resumed, 2).0 == my_mtu_script
  })
}

test "deleting just the markers keeps both sides' lines" with scenarios {
  with_carried(add_permit(samples.edge, 80), add_permit(samples.edge, 25), editor => {
    press(editor, "", "1 problem")
    editor.type_text(ctrl('g') + [ctrl('x'), ctrl('x'), ctrl('x')].join(keys.down))
    expect save_as(editor, 2).0 == "acl OUTSIDE; insert 4 permit tcp any port 80; exit"
  })
}

test "if either side has moved a line, its whole list is one conflict" with scenarios {
  (port_443, deny) = ("  permit tcp any port 443\n", "  deny ip any log\n")
  (list, exchanged) = ("{port_22}{port_443}{deny}", "{port_443}{port_22}{deny}")
  (router, mine) = each((exchanged, add_permit(list, 80)), ("{port_443}{deny}", exchanged))
  with_carried(samples.edge.replace(list, mine), samples.edge.replace(list, router), editor => {
    expect drafted(editor) == samples.edge.replace(list, in_conflict(router, mine))
  })
}

const eth1 = "interface eth1\n  mtu 9000\n  vlan 10\n  vlan 20\n"

test "a section that I removed and the router changed is one conflict" with scenarios {
  with_carried(samples.edge.replace(eth1, ""), set_mtu(samples.edge, 4000), editor => {
    editor.type_text(ctrl('g') + keys.f3)
    expect save_as(editor, 2)
      == ("no interface eth1", "interface eth1; mtu 4000; vlan 10; vlan 20; exit")

    editor.type_text(ctrl('z'))
    expect drafted(editor) == samples.edge.replace(eth1, in_conflict(set_mtu(eth1, 4000), ""))
  })
}

test "a section that the router has only rearranged is removed" with scenarios {
  router = samples.edge.replace("  vlan 10\n  vlan 20\n", "  vlan 20\n  ! staff\n  vlan 10\n")
  with_carried(samples.edge.replace(eth1, ""), router, editor => {
    expect save_as(editor, 2).0 == "no interface eth1"
  })
}

test "the router's new use of a name that I removed is an ordinary problem" with scenarios {
  mine = samples.edge.replace("vlan 20\n  name guests\n", "").replace("  vlan 20\n", "")
  with_carried(mine, samples.edge + "interface eth2\n  vlan 20\n", editor => {
    press(editor, "", "line 39: vlan 20 isn't defined")
    press(editor, ctrl('s'), "Not saved")
    editor.type_text(ctrl('g') + ctrl('x'))
    expect save_as(editor, 2).0
      == "interface eth1; no vlan 20; exit; interface eth2; no vlan 20; exit; no vlan 20"
  })
}

test "a section that both added is merged, with the router's indentation" with scenarios {
  mine = samples.edge + "interface eth2\n  ! for the lab\n  mtu 1500\n"
  tabbed = samples.edge.replace("  ", "\t") + "interface eth2\n"
  with_carried(mine, tabbed + "\tdescription spare\n", editor => {
    expect save_as(editor, 2).0 == "interface eth2; mtu 1500; exit"
    expect read_file("changes/edge.conf-2/edited.conf")
      == tabbed + "\t! for the lab\n\tmtu 1500\n\tdescription spare\n"
  })
}

test "a second bgp section can't be saved, or opened" with scenarios {
  with_files(samples.edge, () => {
    editor = start_editor()
    press(editor, "{keys.ctrl_end}bgp 64510", "line 41: line 35 already sets this")
    press(editor, ctrl('s'), "Not saved")
    press(editor, "", "1 problem")
    expect read_file("{first_save}/apply.txt") is none

    write_file("two.conf", samples.edge + "bgp 64510\n")
    outcome = run_command("two.conf rules")
    expect outcome.exit_code == 1 and outcome.stderr == "two.conf:41: line 35 already sets this\n"
  })
}

test "if both sides changed the AS number, the second section is an ordinary problem"
    with scenarios {
  with_carried(renumbered(64510), renumbered(64520), editor => {
    expect commands_in("{first_save}/apply.txt") == renumbering(64500, 64510)
    expect commands_in("{first_save}/revert.txt") == renumbering(64510, 64500)

    press(editor, "", "1 problem")
    press(editor, "", "line 41: line 34 already sets this")
    press(editor, ctrl('g'), "41 ? bgp 64520")
    editor.type_text(ctrl('x').repeat(6))
    expect save_as(editor, 2) == (renumbering(64520, 64510), renumbering(64510, 64520))
  })
}

test "a header with an invisible character can't be saved, or opened" with scenarios {
  (header, unseen, number, code) =
    each(("interface eth0", "\u{a0}", 25, "U+00A0"), ("bgp 64500", "\u{200b}", 35, "U+200B"))
  message = "this line has an invisible character, {code}"
  with_files(samples.edge, () => {
    editor = start_editor()
    pasted = "\x1b[200~{unseen}\x1b[201~"
    press(editor, keys.down.repeat(number - 1) + keys.end + pasted, "line {number}: {message}")
    press(editor, ctrl('s'), "Not saved")
    press(editor, "", "1 problem")
    expect read_file("{first_save}/apply.txt") is none

    write_file("pasted.conf", samples.edge.replace(header, header + unseen))
    outcome = run_command("pasted.conf rules")
    expect outcome.exit_code == 1 and outcome.stderr == "pasted.conf:{number}: {message}\n"
  })
}

// Gives eth1 `mtu 1500`, and passes on the folder of a save or a draft of that.
fn with_kept_edit(scene: fn(Str)) {
  (key, folder) = each(("{ctrl('q')}s", "edge.conf-1"), (ctrl('c'), "edge.conf-draft-1"))
  with_files(samples.edge, () => {
    editor = start_editor()
    editor.type_text("{keys.down.repeat(30)}{keys.end}{keys.backspace.repeat(4)}1500{key}")
    expect editor.wait_for_exit(5s) is not none
    scene("changes/{folder}")
  })
}

test "a save or a draft isn't resumed once the router has changed" with scenarios {
  with_kept_edit(folder => {
    write_file("edge.conf", add_ntp(samples.edge, 99))
    outcome = run_command("edge.conf rules --resume {folder}/edited.conf")
    expect outcome.exit_code == 1
    expect outcome.stderr.contains("{folder}/original.conf")
    expect outcome.stderr.contains("--carry {folder}\n")
  })
}

test "it's resumed if only comments and order have changed, or from a lone copy" with scenarios {
  (first, second) = ("ntp server 192.0.2.10\n", "ntp server 192.0.2.11\n")
  retyped = samples.edge.replace(first + second, "! note\n{second}{first}")
  (router, is_copy) = each((retyped, false), (retyped, true), (add_ntp(samples.edge, 99), true))
  with_kept_edit(folder => {
    write_file("edge.conf", router)
    write_file("lone/edited.conf", set_mtu(samples.edge, 1500))
    editor =
      start_editor("--out later --resume {if is_copy { "lone" } else { folder }}/edited.conf")
    press(editor, ctrl('s'), "Saved")
    undone = if router == retyped { "" } else { "; no ntp server 192.0.2.99" }
    expect commands_in("later/edge.conf-1/apply.txt") == "interface eth1; mtu 1500; exit{undone}"
  })
}

test "under any rules, a folder is resumed on just its original's settings" (seed: u64)
    with scenarios {
  var rng = random.new(seed)
  was = generate.filled(edit rng, generate.router(edit rng), tries: 20, spread: 3)
  var now = copy was
  with_files("", () => {
    write_file("rules", generate.rule_file(was.rules))
    for folder in ["", "./", "old/", "changes/edge.conf-7/"] {
      write_file("{folder}original.conf", generate.document(edit rng, was.held))
      write_file("{folder}edited.conf", "")
      write_file("edge.conf", generate.document(edit rng, now.held))

      // With no terminal, a session that opens goes no further than this.
      outcome = run_command("edge.conf rules --resume {folder}edited.conf")
      has_opened = outcome.stderr.contains("can't use the terminal")
      expect has_opened == (now.settings() == was.settings())
      for _ in 0..2 { generate.edit_once(edit rng, edit now, spread: 3) }
    }
  })
}

test "a folder isn't resumed if its original can't be read, or has a problem" with scenarios {
  (name, bytes) = each(
    ("original.conf", copy "bogus".bytes),
    ("original.conf", List.filled(1, u8(0xff))),
    ("original.conf/inside", List<u8>()),
  )

  with_files("", () => {
    write_file("old/{name}", bytes)
    write_file("old/edited.conf", "")
    outcome = run_command("edge.conf rules --resume old/edited.conf")
    expect outcome.exit_code == 1 and outcome.stderr.contains("old/original.conf")
    expect not outcome.stderr.contains("--carry")

    // Any other file there still opens.
    write_file("old/unedited.conf", "")
    _ = start_editor("--resume old/unedited.conf")
  })
}

fn second_neighbor(remote: Int) -> Text { "  neighbor 198.51.100.9\n    remote-as {remote}\n" }

// The old original ends with a second neighbor. Both sides have `bgp 64510`, and end like this.
fn with_both_renumbered(mine: Str, router: Str, scene: fn(HostProcess)) {
  with_files(renumbered(64510) + router, () => {
    write_file("{first_save}/original.conf", samples.edge + second_neighbor(64509))
    write_file("{first_save}/edited.conf", renumbered(64510) + mine)
    scene(start_editor("--carry {first_save}"))
  })
}

test "if both sides renumbered alike, a neighbor that one dropped or changed stays so"
    with scenarios {
  (kept, changed, dropped) = (second_neighbor(64509), second_neighbor(64599), copy "")
  (mine, router, merged, script) = each(
    (kept, dropped, dropped, ""),
    (dropped, kept, dropped, "bgp 64510; no neighbor 198.51.100.9; exit"),
    (kept, changed, changed, ""),
  )

  with_both_renumbered(mine, router, editor => {
    expect save_as(editor, 2).0 == script
    expect read_file("changes/edge.conf-2/edited.conf") == renumbered(64510) + merged
  })
}

test "if both sides renumbered alike, a neighbor that's changed and dropped is the one conflict"
    with scenarios {
  with_both_renumbered("", second_neighbor(64599), editor => {
    expect drafted(editor) == renumbered(64510) + in_conflict(second_neighbor(64599), "")
  })
}
