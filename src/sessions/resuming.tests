// Going on from a save or a draft, with --resume.
import random
import server/scenarios { read_file, run_command, write_file }
import /src/generate
import /src/keys { ctrl }
import /src/samples { add_ntp, set_mtu }
import ./user { commands_in, press, start_editor, with_files }

// Gives eth1 `mtu 1500`, and passes on the folder of a save or a draft of that.
fn with_kept_edit(scene: fn(Str)) {
  (key, folder) = each(("{ctrl('q')}s", "edge.conf-1"), (ctrl('c'), "edge.conf-draft-1"))
  with_files(samples.edge, () => {
    editor = start_editor()
    editor.type_text("{keys.down.repeat(30)}{keys.end}{keys.backspace.repeat(4)}1500{key}")
    expect editor.wait_for_exit(5s) is not none
    scene("changes/{folder}")
  })
}

test "unfinished edits survive Ctrl-C or a signal, and can be resumed" with scenarios {
  by_signal = each(false, true)
  with_files("", () => {
    first = start_editor()
    press(first, "hostname", "1 problem")
    if by_signal { first.signal(:term) } else { first.type_text(ctrl('c')) }
    expect first.wait_for_exit(5s) == if by_signal { 143 } else { 130 }

    second = start_editor("--resume changes/edge.conf-draft-1/edited.conf")
    press(second, "{keys.end} a{ctrl('s')}", "Saved")
    expect read_file("changes/edge.conf-1/apply.txt") == "hostname a\n"
  })
}

test "a save or a draft isn't resumed once the router has changed" with scenarios {
  with_kept_edit(folder => {
    write_file("edge.conf", add_ntp(samples.edge, 99))
    outcome = run_command("edge.conf rules --resume {folder}/edited.conf")
    expect outcome.exit_code == 1
    expect outcome.stderr.contains("{folder}/original.conf")
    expect outcome.stderr.contains("--carry {folder}\n")
  })
}

test "it's resumed if only comments and order have changed, or from a lone copy" with scenarios {
  (first, second) = ("ntp server 192.0.2.10\n", "ntp server 192.0.2.11\n")
  retyped = samples.edge.replace(first + second, "! note\n{second}{first}")
  (router, is_copy) = each((retyped, false), (retyped, true), (add_ntp(samples.edge, 99), true))
  with_kept_edit(folder => {
    write_file("edge.conf", router)
    write_file("lone/edited.conf", set_mtu(samples.edge, 1500))
    editor =
      start_editor("--out later --resume {if is_copy { "lone" } else { folder }}/edited.conf")
    press(editor, ctrl('s'), "Saved")
    undone = if router == retyped { "" } else { "; no ntp server 192.0.2.99" }
    expect commands_in("later/edge.conf-1/apply.txt") == "interface eth1; mtu 1500; exit{undone}"
  })
}

test "under any rules, a folder is resumed on just its original's settings" (seed: u64)
    with scenarios {
  var rng = random.new(seed)
  was = generate.filled(edit rng, generate.router(edit rng), tries: 20, spread: 3)
  var now = copy was
  with_files("", () => {
    write_file("rules", generate.rule_file(was.rules))
    for folder in ["", "./", "old/", "changes/edge.conf-7/"] {
      write_file("{folder}original.conf", generate.document(edit rng, was.held))
      write_file("{folder}edited.conf", "")
      write_file("edge.conf", generate.document(edit rng, now.held))

      // With no terminal, a session that opens goes no further than this.
      outcome = run_command("edge.conf rules --resume {folder}edited.conf")
      has_opened = outcome.stderr.contains("can't use the terminal")
      expect has_opened == (now.settings() == was.settings())
      for _ in 0..2 { generate.edit_once(edit rng, edit now, spread: 3) }
    }
  })
}

test "a folder isn't resumed if its original can't be read, or has a problem" with scenarios {
  (name, bytes) = each(
    ("original.conf", copy "bogus".bytes),
    ("original.conf", List.filled(1, u8(0xff))),
    ("original.conf/inside", List<u8>()),
  )

  with_files("", () => {
    write_file("old/{name}", bytes)
    write_file("old/edited.conf", "")
    outcome = run_command("edge.conf rules --resume old/edited.conf")
    expect outcome.exit_code == 1 and outcome.stderr.contains("old/original.conf")
    expect not outcome.stderr.contains("--carry")

    // Any other file there still opens.
    write_file("old/unedited.conf", "")
    _ = start_editor("--resume old/unedited.conf")
  })
}
