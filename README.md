# confedit

A router accepts only one command at a time. With confedit, you edit its configuration as a document, and a second pane lists the commands that would make the same change. Saving writes that script, and one that reverses it. The dialect is made up, and the program never connects to a router.

## A first change

Build the program, and open the example's configuration and rule file in a terminal:

    stet build
    tmp/main examples/edge.conf examples/router.rules

Now renumber the guests' VLAN.

1. Go down to line 12, and change `vlan 20` to `vlan 30`. The screen shows a problem, since line 33 still uses VLAN 20.
2. Make the same change on line 33. The right pane now lists eight commands.
3. Press Ctrl-S to save, and Ctrl-Q to quit.

The script creates the new VLAN before it's used, and removes the old one last. So does its reverse.

    $ cat changes/edge.conf-1/apply.txt
    vlan 30
      name guests
    exit
    interface eth1
      vlan 30
      no vlan 20
    exit
    no vlan 20

    $ cat changes/edge.conf-1/revert.txt
    vlan 20
      name guests
    exit
    interface eth1
      vlan 20
      no vlan 30
    exit
    no vlan 30

In the editor, Ctrl-R shows the reverse script, Ctrl-G goes to the next problem, and F1 lists the other keys.

## Saving, and going on later

Each save makes a new folder in `changes`, or in the folder that you give with `--out`. Beside the scripts, it holds your text as `edited.conf`, and the configuration that you opened as `original.conf`. After Ctrl-C or a dropped connection, unsaved edits are kept in a draft, such as `changes/edge.conf-draft-1`, which holds just those two.

Every save starts from the original, so **run only the latest script.** Once you've run it, open its `edited.conf` as the new original.

To go on from a save or a draft, add `--resume changes/edge.conf-1/edited.conf`. That's refused if the router's settings have changed since, because the script would undo those changes. In that case, carry your edits over to the newer configuration instead:

    tmp/main newer.conf examples/router.rules --carry changes/edge.conf-1

This makes your changes to the text of `newer.conf`, which is the original from then on. A setting that you and the router changed in different ways is a conflict:

    interface eth1
    <<<<<<< router
      mtu 4000
    =======
      mtu 1500
    >>>>>>> mine

You can't save until it's settled. With the cursor in it, F2 keeps the router's side and F3 keeps yours. You can also edit it, and delete the markers.

A draft that has problems or conflicts can't be carried over. Resume it with its own `original.conf` as the configuration, mend it, save, and carry that save over.

## Configurations and rules

In both files, a line belongs to the nearest one above it that's indented less, and a line that begins with `!` is a comment. A rule is a kind and a pattern. Each line of the configuration follows the first rule in its section that matches it.

| Rule | Meaning |
|-|-|
| `section interface <name>` | The line opens a section. The rules for its lines are indented below. |
| `section bgp = <as-number>` | The same, but the section replaces one that has the same words before the `=`. |
| `accumulate ntp server <address>` | Such lines add up, in no order. |
| `replace filter in\|out = @acl` | A line replaces the one that has the same words before the `=`. |
| `ordered remark <text>...` | A section's ordered lines are one list, whose order matters. |
| `ordered prefix-list +prefix-list = <match>...` | Lines that have the same words before the `=` are a list of their own. |

| In a pattern | Matches |
|-|-|
| `mtu`, `in\|out` | that word, or one of those. The choices are plain words, so `any\|@address` takes two rules |
| `<anything>` | any word |
| `+acl` | a name, which this line defines as an `acl`. The object exists while any line defines it |
| `@acl` | the name of an `acl`, which this line uses |
| `...` at the end of the last word | that word, one or more times |

## The router's commands

| Command | Effect |
|-|-|
| `LINE` | Enters a section, creating it if need be, or sets or adds a line. An ordered line goes last. |
| `exit` | Leaves the section. |
| `no LINE` | Removes a line that isn't ordered, or a section with all that's in it. |
| `insert N LINE`, `delete N LINE` | Adds or removes the Nth line of an ordered list, as the list is at that moment. |

The router refuses a command that uses a name which doesn't exist, or removes one that's in use.

## The order of a script

Both scripts follow these rules, wherever the lines stand in the text. Where no order keeps them all, the script still works, and the earlier rule wins.

1. **Names.** An object is created before it's used, and removed only after its last use.
2. **A list's first match.** New ordered lines go in from the top down, and then old ones go from the bottom up. Above all, an object that's being removed keeps its ordered lines while it's still in force.
3. **Finish before use.** An object gets a new use only after all of its edits, and those of the objects that it uses in turn.
4. **Adding before removing.** In each section, and at the top level, new lines are added before old ones are removed. Two things win over that, and the first over the second:
   - A section is removed before the one that replaces it is created, so `no bgp 64500` comes before `bgp 64510` and all of its lines.
   - A new section whose header defines no name, such as an interface, is in force at once. So it's created whole, with no other command among its lines.
5. **Release before editing.** A use is taken away before its object is edited, or any object that it used in turn.

## Limits

**Reading your text**
- Commenting out a header gives its lines to the section above.
- A `!` after a setting isn't a comment, and is read as part of the setting.
- An invisible character is a problem, but other look-alikes aren't caught. So `eth0` with a Cyrillic letter is another interface.

**A script's order**
- Nothing warns you that an object is edited while it's in use. If two interfaces exchange filters and you edit both, one filter is edited while it still has its old use.
- Among objects that use each other in a circle, rules 3 and 5 allow any working order.

**A script's order, under other rules than the example's**
- A section can be created while the one that it replaces still stands. That happens if a line that you didn't edit uses a name in the old section, or if rules 1 to 3 need both. It can also happen if the line that needs the old section goes with a removed object that's still in use. You can still save, and **the warning is only on the screen.** To avoid it, take those uses away in one change, and put them back in the next.
- Rule 2 keeps a removed list intact only if it belongs to an object. A removed section that defines no name can lose an ordered line early.
- So can a removed object, while it's still used by a header whose own section defines a removed name, or by a line of its own circle that also belongs to an object that stays. Rule 1 often forces that, and the planner doesn't try every way round it.
- If several lines define an object, and none is in both versions, the planner doesn't try every way of keeping its name alive. A later rule can then give way to rule 1, though some order would have kept both.

**Saving and resuming**
- Only a later save since opening says that it's "instead of the earlier saves". The first save after `--resume` doesn't, though it replaces them too.
- `--resume` notices that the router has changed only for an `edited.conf` that has an `original.conf` beside it. Any other file opens unchecked.

**Carrying edits over**
- `--carry` takes any router's save, so check that you name the right folder.
- An added line brings your new comments directly above it. Your other comments are dropped, even a new one above a changed line.
- If either side has moved a line of an ordered list, or the list repeats a line, even changes that are far apart in it can conflict.
- If both sides rename a section alike, such as `interface eth0` to `interface eth7`, **removals inside it are lost.** They aren't if the new header replaces the old one, as `bgp 64510` does.

**Large configurations**
- Above 50,000 bytes, the commands aren't updated, and Ctrl-G does nothing, until typing pauses for a quarter of a second.
- A rewrite of 90,000 lines is planned in a few seconds. But editing many lines that each use thousands of names can take a minute, and so can one large clash, where the rules of order contradict each other across thousands of commands.

## How sure is it?

**Every pair of scripts is checked** on a simulated router before it's shown or saved. That router has to accept each command, and hold the edited settings after the script and the original ones after the reverse. It's proved that no pair skips this check. That the planner always finds a pair that passes is only tested.

**These are proved,** of the settings once they've been read from your text.
- The simulated router starts with the original's settings, and never says that it holds settings that it doesn't. A command that it accepts does what the table above says to the section that it's in, and never uses a missing name or removes one that's in use.
- A line follows the first rule that fits it. No configuration sets anything twice, or has two sections that replace each other.
- If you only move lines whose order doesn't matter, neither script has any commands.
- The comparison that `--resume` makes finds a difference just when the settings differ.
- A save is given the editor's text, its two scripts and the original, each under the right file name. No script is saved while a line is one of the three markers shown above, and a failed save doesn't mark your edits as saved.
- The program writes only by creating new folders, and asks for files that only their owner can read.
- Given a setting's three versions, a merge lets a side give way only if it changed nothing or made the same change. There's a conflict just when the sides made different changes.
- Commands count as up to date only if they were planned for the text that was last read from the editor.

**These are only tested.**
- Reading both files, and carrying out each command in the right section, are compared with a plain router on random input. The planner and the simulated router share the code that reads, so the check above can't see a slip in it.
- Rules 2 to 5 of a script's order are tried on examples and on random scripts, where a plain judge searches for a better order.
- Whole merges are compared with a plain merge. Where lines and comments go is tried on examples.
- A save is whole or absent after a kill, a power cut or a disk error, and two editors can save at once.
- The keys, the screen, drafts and the rest of `--resume` are tried on a simulated machine. The largest inputs go through the built program.

To run all of these checks, use `stet prove --thorough`, and then `stet test --thorough --scripts`.

## The code

NOTES.md has the rules that must always hold, and the finer points of the program's behavior.

| Job | Modules in src/ |
|-|-|
| Reading the files | `outline`, `pattern`, `rules`, `invisible`, `config` |
| Finding the differences, in an order that works | `piece`, `edits`, `schedule`, `build_order` |
| Ranking the rules of a script's order | `safe_order` |
| Finding what each of those asks | `demands`, with `effect`, `usage`, `dismantling`, `sections`, `rivals` |
| Moving the commands | `plan`, with `lifetimes`, `precedence`, `clash`, `visits` |
| Writing, checking and saving scripts | `script`, `command`, `positions`, `change`, `router`, `name_counts`, `saving` |
| Merging settings | `merge`, `alignment`, `stretches` |
| Writing the merged text | `carry`, `placing`, `layout`, `new_comments`, `conflict` |
| The editor | `main`, `app`, `document`, `view`, `editor_pane` |

Most tests stand beside their module. Those of a script's order are in src/order_tests/, and those of whole sessions are in src/sessions/. The plain router, judge and merge are `model`, `order_model` and `merge_model`, which share no code with the program. `generate` makes random input, `samples` and `sample_routers` hold fixed input, and the scripts in test/ run the built program.
