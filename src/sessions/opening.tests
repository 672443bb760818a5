// Opening a configuration and its rules, and the problems that they can have.
import server/scenarios { read_file, run_command, write_file }
import /src/keys { ctrl }
import /src/samples
import ./user { first_save, press, start_editor, with_files }

test "a file from Windows is edited, and Ctrl-Q quits" with scenarios {
  with_files("\u{feff}ntp server a\r\n", () => {
    editor = start_editor()
    press(editor, keys.end + "b", "no ntp server a")
    editor.type_text(keys.backspace + ctrl('q'))
    expect editor.wait_for_exit(1s) == 0
  })
}

test "a file captured from a terminal, with two CRs to a line, is saved with LF" with scenarios {
  with_files("name-server a\r\r\nname-server b\r\r\n", () => {
    press(start_editor(), "{keys.alt_down}{keys.end}c{ctrl('s')}", "Saved")
    expect read_file("changes/edge.conf-1/edited.conf") == "name-server b\nname-server ac\n"
  })
}

test "it says so if there's no terminal" with scenarios {
  with_files("", () => {
    outcome = run_command("edge.conf rules")
    expect outcome.exit_code == 1 and outcome.stderr.contains("can't use the terminal")
  })
}

test "mistakes in the files are reported by line" with scenarios {
  with_files("vlan\nhostname a\nhostname b", () => {
    bad_config = run_command("edge.conf rules")
    expect bad_config.exit_code == 1
    expect bad_config.stderr
      == "edge.conf:1: no rule allows this line here\nedge.conf:3: line 2 already sets this\n"

    swapped = run_command("rules edge.conf")
    expect swapped.exit_code == 1 and swapped.stderr.starts_with("edge.conf:1: a rule begins")

    missing = run_command("core.conf rules")
    expect missing.exit_code == 1 and missing.stderr.contains("core.conf")
  })
}

test "replace rules that disagree about a name are refused, with both lines" with scenarios {
  rule_file = each(
    "replace address +address = <prefix>\nreplace address <name> = range <from> <to>",
    "replace peer +peer = at <address>\nreplace peer|host +host = off",
  )

  with_files("", () => {
    write_file("rules", rule_file)
    outcome = run_command("edge.conf rules")
    expect outcome.exit_code == 1 and outcome.stderr.contains("lines 1 and 2")
  })
}

test "a second bgp section can't be saved, or opened" with scenarios {
  with_files(samples.edge, () => {
    editor = start_editor()
    press(editor, "{keys.ctrl_end}bgp 64510", "line 41: line 35 already sets this")
    press(editor, ctrl('s'), "Not saved")
    press(editor, "", "1 problem")
    expect read_file("{first_save}/apply.txt") is none

    write_file("two.conf", samples.edge + "bgp 64510\n")
    outcome = run_command("two.conf rules")
    expect outcome.exit_code == 1 and outcome.stderr == "two.conf:41: line 35 already sets this\n"
  })
}

test "a header with an invisible character can't be saved, or opened" with scenarios {
  (header, unseen, number, code) =
    each(("interface eth0", "\u{a0}", 25, "U+00A0"), ("bgp 64500", "\u{200b}", 35, "U+200B"))
  message = "this line has an invisible character, {code}"
  with_files(samples.edge, () => {
    editor = start_editor()
    pasted = "\x1b[200~{unseen}\x1b[201~"
    press(editor, keys.down.repeat(number - 1) + keys.end + pasted, "line {number}: {message}")
    press(editor, ctrl('s'), "Not saved")
    press(editor, "", "1 problem")
    expect read_file("{first_save}/apply.txt") is none

    write_file("pasted.conf", samples.edge.replace(header, header + unseen))
    outcome = run_command("pasted.conf rules")
    expect outcome.exit_code == 1 and outcome.stderr == "pasted.conf:{number}: {message}\n"
  })
}
