# confedit

Edit a router's configuration as a document. As you type, a second pane lists the commands that would make the same change on the router. Saving writes that script, and one that reverses it.

    ╭ edge.conf ───────────────────────────╮╭ Apply: 9 commands ───────────────────╮
    │15 + acl OUTSIDE2                     ││acl OUTSIDE2                          │
    │16 +   permit tcp from OFFICE port 22 ││  permit tcp from OFFICE port 22      │
    │17 +   permit tcp any port 443        ││  permit tcp any port 443             │
    │18 +   deny ip any log                ││  deny ip any log                     │
    │ …                                    ││exit                                  │
    │25   interface eth0                   ││interface eth0                        │
    │26     description uplink             ││  filter in OUTSIDE2                  │
    │27     ip 198.51.100.2/30             ││exit                                  │
    │28 ~   filter in OUTSIDE2             ││no acl OUTSIDE                        │
    ╰──────────────────────────────────────╯╰──────────────────────────────────────╯

## Running it

    stet build
    tmp/main examples/edge.conf examples/router.rules

Ctrl-S saves, Ctrl-R shows the reverse script, Ctrl-O changes pane and Ctrl-Q quits. F1 lists the other keys.

Each save makes a new folder, such as `changes/edge.conf-1`, that holds `apply.txt`, `revert.txt` and `edited.conf`. `--out FOLDER` saves somewhere other than `changes`, and `--resume FILE` goes on from an `edited.conf`. After Ctrl-C or a dropped connection, unsaved edits are kept in a folder such as `changes/edge.conf-draft-1`.

Every save starts from the original, so a later script is instead of the earlier ones, and its message says so. Once you've run a script on the router, open its `edited.conf` as the new original.

## Configurations and rules

In both files, a line belongs to the nearest one above it that's indented less, and a line that begins with `!` is a comment. A rule is a kind and a pattern. Each line of the configuration follows the first rule in its section that matches it.

| Rule | Meaning |
|-|-|
| `section interface <name>` | The line opens a section. The rules for its lines are indented below. |
| `accumulate ntp server <address>` | Such lines add up, in no order. |
| `replace filter in\|out = @acl` | A line replaces the one that has the same words before the `=`. |
| `ordered remark <text>...` | A section's ordered lines are one list, whose order matters. |
| `ordered prefix-list +prefix-list = <match>...` | Lines that have the same words before the `=` are a list of their own. |

| In a pattern | Matches |
|-|-|
| `mtu`, `in\|out` | that word, or one of those. The choices are plain words, so `any\|@address` takes two rules |
| `<anything>` | any word |
| `+acl` | a name, which this line defines as an `acl`. The object exists while any line defines it |
| `@acl` | the name of an `acl`, which this line uses |
| `...` at the end of the last word | that word, one or more times |

If two `replace` rules of one section could match the same words before the `=`, then both must define the same kind at the same word, or neither may define a name. Otherwise the rule file is refused.

## The router's commands

| Command | Effect |
|-|-|
| `LINE` | Enters a section, creating it if need be, or sets or adds a line. An ordered line goes last. |
| `exit` | Leaves the section. |
| `no LINE` | Removes a line that isn't ordered, or a section with all that's in it. |
| `insert N LINE`, `delete N LINE` | Adds or removes the Nth line of an ordered list, as the list is at that moment. |

The router refuses a command that uses a name which doesn't exist, or removes one that's in use. So a script creates new objects first, then makes the other changes, and removes old objects last.

## How sure is it?

**Checked on every call.** Before a pair of scripts is shown or saved, a simulated router runs their text. It has to accept each command, hold the edited settings after the script, and hold the original ones after the reverse. It's proved that the planner returns no pair without passing that check. That the planner finds such a pair is only tested.

**Proved of the simulated router.** It starts with the original's settings, and:
- If it says that it holds a configuration, it has just those lines at every depth, with each ordered list in its order. So two configurations that it calls equal have the same settings.
- A command that it accepts has the effect in the table above, and changes no other setting. A script leaves alone any setting or section at the top level that none of its commands names. That a whole script does the same inside the sections that it enters is only tested.
- It accepts no line that uses a name which doesn't exist yet, and no command that leaves a name in use with no definition. Its counts of names always match the lines that it holds.

Those proofs start from a command that has been read. Reading a script, carrying out each command in the right section, and accepting every fair command are only tested.

**Also proved.**
- If the edited configuration differs from the original only in the order of lines whose order doesn't matter, any pair that's returned is empty. This starts from the two parsed configurations.
- A line follows the first rule that fits it, and is the setting, with the names, that the rule says. A parsed configuration sets nothing twice.
- A save's `apply.txt`, `revert.txt` and `edited.conf` are given the script, its reverse and the editor's text at that moment. A save that fails doesn't mark your edits as saved. The proof stops at `add_text`, which hands a name and its text to the library.
- Commands count as up to date only if they were planned for the text that was last read from the editor. That it's read again after each key is only tested.
- The program writes only by creating new folders, never asks to replace one, and always asks for files that only their owner can read.

**Only tested.**
- Reading the rule file, and a configuration's indentation and comments. The planner and the simulated router share that code, so the check above can't see a slip in it. Both are compared with a plain router that shares nothing with them, on random rule files, commands and configurations.
- A configuration is accepted just when some order of commands could build it, and there are working scripts between any two. That's tried on unrelated pairs, on reorderings, and on small edits to a few hundred lines. Settings that weren't edited are never disturbed, even partway through a script.
- After each command, an edited list's first match is the old list's or the new list's. That's tried on lists whose lines all use one name, or all define one.
- A save is whole or absent after a kill, a power cut or a disk error, and two editors can save at once. The files hold the text that they were given, and really are private.
- The keys and the screen, and that a draft is kept after Ctrl-C or a signal, even on a slow disk.
- A rewrite of 90,000 lines is replayed on another router, written separately in Python, and a small edit to those lines gives just its own commands. Planning takes about a second and 165 MB, or three or four seconds if all those lines are one ordered list that's shuffled. Tangles of 30,000 names are planned too.

## The code

`outline`, `pattern`, `rules` and `config` read the files. `edits` finds the differences, `schedule` and `build_order` order them, and `script` and `positions` write the commands. `change` checks those on `router`, which keeps its `name_counts`, and `saving` writes them. `document` and `app` hold the editor's state, and `view` and `editor_pane` draw it. For the tests, `model` is the plain router, and `generate` makes random rules and configurations.
