// Saving scripts, and keeping a draft when a session is cut short.
import tasks
import unix
import server/scenarios { main_host, read_file, write_file }
import /src/keys { ctrl }
import /src/samples
import ./user { first_save, press, start_editor, with_files }

// What's in the first save, or else the first draft.
fn kept_text() -> Text? {
  read_file("changes/edge.conf-1/edited.conf")
    else read_file("changes/edge.conf-draft-1/edited.conf")
}

test "README.md's first change runs as shown" with scenarios {
  to_30 = keys.end + keys.backspace.repeat(2) + "30"
  with_files(samples.edge, () => {
    editor = start_editor()
    press(editor, keys.down.repeat(11) + to_30, "line 33: vlan 20 isn't defined")
    press(editor, keys.down.repeat(21) + to_30, "Apply: 8 commands")
    editor.type_text(ctrl('s') + ctrl('q'))
    expect editor.wait_for_exit(5s) == 0
    for (file, from, to) in [("apply.txt", 20, 30), ("revert.txt", 30, 20)] {
      expect read_file("{first_save}/{file}")
        == "vlan {to}\n  name guests\nexit\n"
          + "interface eth1\n  vlan {to}\n  no vlan {from}\nexit\nno vlan {from}\n"
    }
  })
}

test "each save is a new folder, with scripts that start from the original" with scenarios {
  with_files("hostname a", () => {
    editor = start_editor()
    press(editor, "{keys.end}b{ctrl('s')}", "Saved in changes/edge.conf-1")
    editor.type_text("c{ctrl('q')}s")
    expect editor.wait_for_exit(5s) == 0
    after_screen = editor.terminal_output().cut_text("\x1b[?1049l").1.map(text => copy text) else ""
    expect after_screen.contains("edge.conf-2 (this script is instead of the earlier saves)")

    for (number, name) in [(1, "ab"), (2, "abc")] {
      expect read_file("changes/edge.conf-{number}/apply.txt") == "hostname {name}\n"
      expect read_file("changes/edge.conf-{number}/revert.txt") == "hostname a\n"
      expect read_file("changes/edge.conf-{number}/edited.conf") == "hostname {name}"
      expect read_file("changes/edge.conf-{number}/original.conf") == "hostname a"
    }

    expect read_file("edge.conf") == "hostname a"
  })
}

test "two editors that save at once each get a folder" with scenarios {
  with_files("", () => {
    editors = [start_editor("--out shared"), start_editor("--out shared")]
    for id, editor in editors { editor.type_text("ntp server {id}{ctrl('s')}") }
    for editor in editors { press(editor, "", "Saved in shared/") }

    var saved = List<Text>()
    for number in 1..=2 {
      apply = read_file("shared/edge.conf-{number}/apply.txt") else panic("a save was lost")
      expect read_file("shared/edge.conf-{number}/revert.txt") == "no {apply}"
      saved.push(apply)
    }

    expect saved.sorted() == ["ntp server 0\n", "ntp server 1\n"]
  })
}

test "a save and a draft hold the configuration as it was opened" with scenarios {
  (key, folder) = each(("{ctrl('q')}s", "edge.conf-1"), (ctrl('c'), "edge.conf-draft-1"))
  with_files("! old\r\nhostname a\r\n", () => {
    write_file("resumed", "hostname b\n")
    editor = start_editor("--resume resumed")
    write_file("edge.conf", "hostname later\n")
    editor.type_text("{keys.end}c{key}")
    expect editor.wait_for_exit(5s) is not none
    expect read_file("changes/{folder}/original.conf") == "! old\nhostname a\n"
    expect read_file("changes/{folder}/edited.conf") == "hostname bc\n"
  })
}

test "a draft that can't be saved is printed, with its tabs" with scenarios {
  with_files("vlan 1\n\tname a", () => {
    editor = start_editor()
    main_host().edit_disk(disk => disk.free_bytes = 0)
    editor.type_text("{keys.ctrl_end}b{ctrl('c')}")
    expect editor.wait_for_exit(5s) == 130
    expect editor.terminal_output().contains("\tname ab")
  })
}

// A stalled disk stands in for a long plan, which takes no simulated time.
test "edits survive a hangup that comes while the editor is busy" with scenarios {
  with_files("", () => {
    editor = start_editor()
    press(editor, "hostname a", "1 command")
    write_file("changes/notes.txt", "")
    main_host().set_disk_fault(:stalled("changes"))
    editor.type_text(ctrl('s'))
    _ = tasks.sleep(1s)
    editor.signal(:hup)
    _ = tasks.sleep(10s)
    main_host().set_disk_fault(:ok)
    expect editor.wait_for_exit(5s) == 129
    expect kept_text() == "hostname a"
  })
}

test "however a session is cut short, a slow machine keeps its edits" with scenarios {
  ending: unix.SignalKind? = each(none, :hup, :term, :int)
  (is_saving, delay) = (each(false, true), each(1s, 5m))
  with_files("", () => {
    write_file("changes/notes.txt", "")
    editor = start_editor()
    press(editor, "hostname a", "1 command")
    main_host().set_disk_fault(:stalled("changes"))
    if is_saving { editor.type_text(ctrl('s')) }
    _ = tasks.sleep(1s)
    if ending is some(signal) { editor.signal(signal) } else { editor.type_text(ctrl('c')) }
    _ = tasks.sleep(delay)
    main_host().set_disk_fault(:ok)
    expect editor.wait_for_exit(5s) is not none and kept_text() == "hostname a"
  })
}
