// Carrying edits over to a router that has changed, with --carry.
import server/scenarios { HostProcess, read_file, run_command, start_command, write_file }
import /src/keys { ctrl }
import /src/samples { add_ntp, add_permit, port_22, renumbered, renumbering, set_mtu }
import ./user { commands_in, first_save, press, save_as, start_editor, with_files }

const eth1 = "interface eth1\n  mtu 9000\n  vlan 10\n  vlan 20\n"
const my_mtu_script = "ntp server 192.0.2.13; interface eth1; mtu 1500; exit"

fn second_neighbor(remote: Int) -> Text { "  neighbor 198.51.100.9\n    remote-as {remote}\n" }

fn in_conflict(router: Str, mine: Str) -> Text {
  "<<<<<<< router\n{router}=======\n{mine}>>>>>>> mine\n"
}

// Saves `mine` as an edit of the example, and then carries that over to the router's newer text.
fn with_carried(mine: Str, router: Str, scene: fn(HostProcess)) {
  with_files(samples.edge, () => {
    write_file("mine", mine)
    first = start_editor("--resume mine")
    first.type_text(ctrl('s') + ctrl('q'))
    expect first.wait_for_exit(5s) == 0

    write_file("edge.conf", router)
    scene(start_editor("--carry {first_save}"))
  })
}

fn with_two_mtus(scene: fn(HostProcess)) {
  with_carried(add_ntp(set_mtu(samples.edge, 1500), 13), set_mtu(samples.edge, 4000), scene)
}

// The old original ends with a second neighbor. Both sides have `bgp 64510`, and end like this.
fn with_both_renumbered(mine: Str, router: Str, scene: fn(HostProcess)) {
  with_files(renumbered(64510) + router, () => {
    write_file("{first_save}/original.conf", samples.edge + second_neighbor(64509))
    write_file("{first_save}/edited.conf", renumbered(64510) + mine)
    scene(start_editor("--carry {first_save}"))
  })
}

// Ends the session with a comment typed at the top, and returns the rest of its draft.
fn drafted(editor: HostProcess) -> Text {
  editor.type_text("{keys.ctrl_home}! later\r{ctrl('c')}")
  expect editor.wait_for_exit(5s) == 130
  draft = read_file("changes/edge.conf-draft-1/edited.conf") else panic("there's no draft")
  draft.strip_prefix("! later\n") else panic("the comment is missing")
}

// What can't be carried over.

test "a folder to carry needs both its files" with scenarios {
  (present, absent) = each(("edited.conf", "original.conf"), ("original.conf", "edited.conf"))
  with_files(samples.edge, () => {
    write_file("old/{present}", samples.edge)
    outcome = run_command("edge.conf rules --carry old")
    expect outcome.exit_code == 1 and outcome.stderr.contains("old/{absent}")
  })
}

test "a problem in a folder to carry is reported by file and line" with scenarios {
  (name, line) = (each("original.conf", "edited.conf"), each("bogus", "======="))
  with_files("hostname a", () => {
    for file in ["original.conf", "edited.conf"] { write_file("draft/{file}", "hostname a") }
    write_file("draft/{name}", "hostname a\n{line}")
    outcome = run_command("edge.conf rules --carry {each("draft", "draft/")}")
    expect outcome.exit_code == 1 and outcome.stderr.starts_with("draft/{name}:2: ")
  })
}

test "a draft with a problem is carried once it's been mended on its own original" with scenarios {
  (draft, to_mtu) = ("changes/edge.conf-draft-1", keys.down.repeat(30) + keys.end)
  with_files(samples.edge, () => {
    first = start_editor()
    first.type_text(to_mtu + keys.backspace.repeat(4) + ctrl('c'))
    expect first.wait_for_exit(5s) == 130

    router = add_ntp(samples.edge, 99)
    write_file("edge.conf", router)
    refused = run_command("edge.conf rules --carry {draft}")
    expect refused.exit_code == 1 and refused.stderr.starts_with("{draft}/edited.conf:31: ")

    mending =
      start_command("{draft}/original.conf rules --resume {draft}/edited.conf", has_terminal: true)
    press(mending, "", "1 problem")
    press(mending, "{to_mtu}1500{ctrl('s')}", "Saved in changes/original.conf-1")

    carried = start_editor("--carry changes/original.conf-1")
    expect save_as(carried, 1).0 == "interface eth1; mtu 1500; exit"
    expect read_file("{first_save}/edited.conf") == set_mtu(router, 1500)
  })
}

test "--carry with --resume is a usage error" with scenarios {
  with_files("", () => {
    outcome = run_command("edge.conf rules --carry old --resume edge.conf")
    expect outcome.exit_code == 2 and outcome.stderr.contains("--carry and --resume")
  })
}

// Merges that have no conflict.

test "carried edits give scripts for the router as it is now" with scenarios {
  mine = set_mtu(add_permit(samples.edge, 80), 1500)
  router = add_ntp(samples.edge.replace(port_22, ""), 12)
  with_carried(mine, router, editor => {
    (apply, revert) = save_as(editor, 2)
    expect apply
      == "acl OUTSIDE; insert 2 permit tcp any port 80; exit; interface eth1; mtu 1500; exit"
    expect revert
      == "acl OUTSIDE; delete 2 permit tcp any port 80; exit; interface eth1; mtu 9000; exit"
    expect read_file("changes/edge.conf-2/original.conf") == router
    expect read_file("changes/edge.conf-2/edited.conf") == set_mtu(add_permit(router, 80), 1500)
    expect read_file("{first_save}/original.conf") == samples.edge
    expect read_file("{first_save}/edited.conf") == mine
  })
}

test "carrying a save onto its own edited text gives that, and no commands" with scenarios {
  mine = set_mtu(add_permit(samples.edge, 80), 1500)
  with_carried(mine, mine, editor => {
    expect save_as(editor, 2) == ("", "")
    expect read_file("changes/edge.conf-2/edited.conf") == mine
  })
}

test "a merge that I haven't edited is left with no question, save or draft" with scenarios {
  (key, exit_code) = each((ctrl('q'), 0), (ctrl('c'), 130))
  with_carried(set_mtu(samples.edge, 1500), add_ntp(samples.edge, 99), editor => {
    editor.type_text(key)
    expect editor.wait_for_exit(5s) == exit_code
    for folder in ["edge.conf-2", "edge.conf-draft-1"] {
      expect read_file("changes/{folder}/edited.conf") is none
    }
  })
}

test "a section that the router has only rearranged is removed" with scenarios {
  router = samples.edge.replace("  vlan 10\n  vlan 20\n", "  vlan 20\n  ! staff\n  vlan 10\n")
  with_carried(samples.edge.replace(eth1, ""), router, editor => {
    expect save_as(editor, 2).0 == "no interface eth1"
  })
}

test "a section that both added is merged, with the router's indentation" with scenarios {
  mine = samples.edge + "interface eth2\n  ! for the lab\n  mtu 1500\n"
  tabbed = samples.edge.replace("  ", "\t") + "interface eth2\n"
  with_carried(mine, tabbed + "\tdescription spare\n", editor => {
    expect save_as(editor, 2).0 == "interface eth2; mtu 1500; exit"
    expect read_file("changes/edge.conf-2/edited.conf")
      == tabbed + "\t! for the lab\n\tmtu 1500\n\tdescription spare\n"
  })
}

test "a section that both renamed alike is new to both, so a removal in it is lost" with scenarios {
  renamed = samples.edge.replace("eth1", "eth7")
  with_carried(renamed, renamed.replace("  vlan 20\n", ""), editor => {
    expect save_as(editor, 2).0 == "interface eth7; vlan 20; exit"
  })
}

test "the router's new use of a name that I removed is an ordinary problem" with scenarios {
  mine = samples.edge.replace("vlan 20\n  name guests\n", "").replace("  vlan 20\n", "")
  with_carried(mine, samples.edge + "interface eth2\n  vlan 20\n", editor => {
    press(editor, "", "line 39: vlan 20 isn't defined")
    press(editor, ctrl('s'), "Not saved")
    editor.type_text(ctrl('g') + ctrl('x'))
    expect save_as(editor, 2).0
      == "interface eth1; no vlan 20; exit; interface eth2; no vlan 20; exit; no vlan 20"
  })
}

// Conflicts.

test "a conflict is settled one way, undone, and settled the other" with scenarios {
  with_two_mtus(editor => {
    press(editor, "", "1 problem")
    press(editor, ctrl('s'), "Not saved")
    expect read_file("changes/edge.conf-2/apply.txt") is none

    editor.type_text(ctrl('g') + keys.f2)
    expect save_as(editor, 2).0 == "ntp server 192.0.2.13"

    press(editor, ctrl('z'), "1 problem")
    editor.type_text(ctrl('g') + keys.f3)
    expect save_as(editor, 3)
      == (my_mtu_script, "interface eth1; mtu 4000; exit; no ntp server 192.0.2.13")
  })
}

test "Ctrl-G brings a whole conflict into view, with the cursor on its first line" with scenarios {
  with_carried(set_mtu(samples.edge, 1500), set_mtu(samples.edge, 4000), editor => {
    editor.resize(100, 24)
    press(editor, ctrl('g'), "35   >>>>>>> mine", columns: 100)
    for row in ["31 ? <<<<<<< router", "32     mtu 4000", "33   =======", "34     mtu 1500"] {
      press(editor, "", row, columns: 100)
    }

    press(editor, "!", "!<<<<<<< router", columns: 100)
  })
}

test "a draft resumes with its conflict" with scenarios {
  with_two_mtus(editor => {
    both = in_conflict("  mtu 4000\n", "  mtu 1500\n")
    expect drafted(editor) == add_ntp(samples.edge, 13).replace("  mtu 9000\n", both)
    expect read_file("changes/edge.conf-draft-1/original.conf") == set_mtu(samples.edge, 4000)
    flag = "--resume changes/edge.conf-draft-1/edited.conf"
    expect editor.terminal_output().contains("leave out --carry, and add {flag}")

    resumed = start_editor(flag)
    press(resumed, ctrl('s'), "Not saved")
    resumed.type_text(ctrl('g') + keys.f3)
    expect save_as(resumed, 2).0 == my_mtu_script
  })
}

test "deleting just the markers keeps both sides' lines" with scenarios {
  with_carried(add_permit(samples.edge, 80), add_permit(samples.edge, 25), editor => {
    press(editor, "", "1 problem")
    editor.type_text(ctrl('g') + [ctrl('x'), ctrl('x'), ctrl('x')].join(keys.down))
    expect save_as(editor, 2).0 == "acl OUTSIDE; insert 4 permit tcp any port 80; exit"
  })
}

test "if either side has moved a line, its whole list is one conflict" with scenarios {
  (port_443, deny) = ("  permit tcp any port 443\n", "  deny ip any log\n")
  (list, exchanged) = ("{port_22}{port_443}{deny}", "{port_443}{port_22}{deny}")
  (router, mine) = each((exchanged, add_permit(list, 80)), ("{port_443}{deny}", exchanged))
  with_carried(samples.edge.replace(list, mine), samples.edge.replace(list, router), editor => {
    expect drafted(editor) == samples.edge.replace(list, in_conflict(router, mine))
  })
}

test "a section that I removed and the router changed is one conflict" with scenarios {
  with_carried(samples.edge.replace(eth1, ""), set_mtu(samples.edge, 4000), editor => {
    editor.type_text(ctrl('g') + keys.f3)
    expect save_as(editor, 2)
      == ("no interface eth1", "interface eth1; mtu 4000; vlan 10; vlan 20; exit")

    editor.type_text(ctrl('z'))
    expect drafted(editor) == samples.edge.replace(eth1, in_conflict(set_mtu(eth1, 4000), ""))
  })
}

// Sections that both sides replaced.

test "if both sides changed the AS number, the second section is an ordinary problem"
    with scenarios {
  with_carried(renumbered(64510), renumbered(64520), editor => {
    expect commands_in("{first_save}/apply.txt") == renumbering(64500, 64510)
    expect commands_in("{first_save}/revert.txt") == renumbering(64510, 64500)

    press(editor, "", "1 problem")
    press(editor, "", "line 41: line 34 already sets this")
    press(editor, ctrl('g'), "41 ? bgp 64520")
    editor.type_text(ctrl('x').repeat(6))
    expect save_as(editor, 2) == (renumbering(64520, 64510), renumbering(64510, 64520))
  })
}

test "if both sides renumbered alike, a neighbor that one dropped or changed stays so"
    with scenarios {
  (kept, changed, dropped) = (second_neighbor(64509), second_neighbor(64599), copy "")
  (mine, router, merged, script) = each(
    (kept, dropped, dropped, ""),
    (dropped, kept, dropped, "bgp 64510; no neighbor 198.51.100.9; exit"),
    (kept, changed, changed, ""),
  )

  with_both_renumbered(mine, router, editor => {
    expect save_as(editor, 2).0 == script
    expect read_file("changes/edge.conf-2/edited.conf") == renumbered(64510) + merged
  })
}

test "if both sides renumbered alike, a neighbor that's changed and dropped is the one conflict"
    with scenarios {
  with_both_renumbered("", second_neighbor(64599), editor => {
    expect drafted(editor) == renumbered(64510) + in_conflict(second_neighbor(64599), "")
  })
}
