# confedit

Edit a router's configuration as a document. As you type, a second pane lists the commands that would make the same change on the router. Saving writes that script, and one that reverses it.

    ╭ edge.conf ───────────────────────────╮╭ Apply: 9 commands ───────────────────╮
    │15 + acl OUTSIDE2                     ││acl OUTSIDE2                          │
    │16 +   permit tcp from OFFICE port 22 ││  permit tcp from OFFICE port 22      │
    │17 +   permit tcp any port 443        ││  permit tcp any port 443             │
    │18 +   deny ip any log                ││  deny ip any log                     │
    │ …                                    ││exit                                  │
    │25   interface eth0                   ││interface eth0                        │
    │26     description uplink             ││  filter in OUTSIDE2                  │
    │27     ip 198.51.100.2/30             ││exit                                  │
    │28 ~   filter in OUTSIDE2             ││no acl OUTSIDE                        │
    ╰──────────────────────────────────────╯╰──────────────────────────────────────╯

## Running it

    stet build
    tmp/main examples/edge.conf examples/router.rules

Ctrl-S saves, Ctrl-R shows the reverse script, Ctrl-O changes pane and Ctrl-Q quits. F1 lists the other keys.

Each save makes a new folder, such as `changes/edge.conf-1`, that holds `apply.txt`, `revert.txt`, `edited.conf`, and `original.conf`, which is the configuration as you opened it. `--out FOLDER` saves somewhere other than `changes`, and `--resume FILE` goes on from an `edited.conf`. After Ctrl-C or a dropped connection, unsaved edits are kept, with their `original.conf`, in a folder such as `changes/edge.conf-draft-1`.

Every save starts from the original, so a later script is instead of the earlier ones, and its message says so. Once you've run a script on the router, open its `edited.conf` as the new original.

## If the router has changed

A script is only right for the configuration that it was made from. If the router has changed since a save or a draft, carry your edits over to its newer configuration:

    tmp/main newer.conf examples/router.rules --carry changes/edge.conf-1

From there `newer.conf` is the original, for the margin, both scripts and later saves. The folder is only read, and needs an `original.conf` and an `edited.conf` that have no problems.

Use `--resume` while CONFIG is still the one that the text was edited from. It takes the text as it is, so on a newer configuration its script would undo the router's changes. To prevent that, an `edited.conf` that has an `original.conf` beside it opens only if that has CONFIG's settings. Comments, spacing and order that doesn't matter are no difference. If they differ, or it can't be read or has a problem, the program stops with exit code 1. Any other file opens unchecked.

`--resume` is also the only way back into a draft that has problems or conflicts. If the router has changed since that draft, resume it with its `original.conf` as CONFIG, mend the text, save, and carry that save over. The two options can't be used together.

**Merging** compares settings, not text, in the old original, the router's version and yours.
- A setting that one side added, changed or removed takes that side's state. The same change on both sides is made once, and different changes conflict.
- A section that both sides have is merged inside, even if both added it. If one side removed it and the other changed a setting in it, the whole section is one conflict.
- In an ordered list, the lines that stand once in each of the three versions cut it into stretches, and each stretch counts as one setting. **If those lines differ in order, or any other line falls in two stretches, the whole list counts as one.** So if either side has moved a line, or the list repeats a `remark` in two stretches, even changes that are far apart conflict.
- If both sides replaced a section with the same new header, under a `section` rule with an `=`, its lines are merged against the old section's, at any depth.
- Any other changed header is one section removed and another added. **So if both sides rename any other section alike, such as `interface eth0` to `interface eth7`, removals inside it are lost.**
- If the merged text uses a name that's no longer defined, or has two sections that replace each other, it opens with that as an ordinary problem.

**The text** is CONFIG's, with its comments, blank lines and order. A replaced line keeps its place. An added line follows the nearest line above it in your text that its section still holds, or else goes first, as far as its list's order allows. It brings any new comments directly above it, and is indented to suit CONFIG. Your other comments are dropped. But if CONFIG's text is just the old original's, yours opens unchanged.

**A conflict** stands where its setting belongs, and either side may be empty.

    interface eth1
    <<<<<<< router
      mtu 4000
    =======
      mtu 1500
    >>>>>>> mine

Each is one problem, and blocks saving. Ctrl-G goes to it and brings all of it into view, or puts its first marker on the top row if it doesn't fit. With the cursor anywhere in it, F2 keeps the router's side and F3 keeps yours. You can also edit it, and delete the markers. Other problems are shown once the conflicts are settled.

## Configurations and rules

In both files, a line belongs to the nearest one above it that's indented less, and a line that begins with `!` is a comment. A rule is a kind and a pattern. Each line of the configuration follows the first rule in its section that matches it.

| Rule | Meaning |
|-|-|
| `section interface <name>` | The line opens a section. The rules for its lines are indented below. |
| `section bgp = <as-number>` | The same, but the section replaces one that has the same words before the `=`. |
| `accumulate ntp server <address>` | Such lines add up, in no order. |
| `replace filter in\|out = @acl` | A line replaces the one that has the same words before the `=`. |
| `ordered remark <text>...` | A section's ordered lines are one list, whose order matters. |
| `ordered prefix-list +prefix-list = <match>...` | Lines that have the same words before the `=` are a list of their own. |

| In a pattern | Matches |
|-|-|
| `mtu`, `in\|out` | that word, or one of those. The choices are plain words, so `any\|@address` takes two rules |
| `<anything>` | any word |
| `+acl` | a name, which this line defines as an `acl`. The object exists while any line defines it |
| `@acl` | the name of an `acl`, which this line uses |
| `...` at the end of the last word | that word, one or more times |

If two `replace` rules of one section could match the same words before the `=`, then both must define the same kind at the same word, or neither may define a name. Otherwise the rule file is refused.

An invisible character in a setting is a problem, whose message gives its code, such as U+00A0. That means any Unicode blank but space and tab, and U+00AD, U+200B to U+200F, U+202A to U+202E, U+2060 to U+2069 and U+FEFF. Comments, and the words after the `=` of a `replace` line, aren't checked for these. **Other look-alikes aren't caught,** so `eth0` with a Cyrillic letter is another interface.

### Sections that replace each other

Two headers replace each other if both follow `section` rules that have an `=`, stand in the same section or at the top level, and have the same words before the `=`. So under `section ospf v2|v3 = <process>`, there can be one `ospf v2` and one `ospf v3`. A second of either is a problem on its own line.

If you change `bgp 64500` to `bgp 64510`, the script has `no bgp 64500`, and then creates `bgp 64510` with all of its lines. The reverse does likewise.

Your rules may let a line outside such a section use a name that it defines, which the example's don't. The old section can't be removed while that name is in use, so:
- If you remove that line, it goes first. If it's a `replace` line that defines nothing, and you edit it to use a name in the new section, it gets a `no` first and is set again afterwards.
- If you leave it as it is, or rules 1 to 3 of a script's order otherwise need both sections, **the new section is created while the old one still stands, and the screen warns you.** You can still save. To avoid it, take those uses away in one change, and put them back in the next.

## The router's commands

| Command | Effect |
|-|-|
| `LINE` | Enters a section, creating it if need be, or sets or adds a line. An ordered line goes last. |
| `exit` | Leaves the section. |
| `no LINE` | Removes a line that isn't ordered, or a section with all that's in it. |
| `insert N LINE`, `delete N LINE` | Adds or removes the Nth line of an ordered list, as the list is at that moment. |

The router refuses a command that uses a name which doesn't exist, or removes one that's in use.

## The order of a script

An object's *edits* are the commands that add, replace or remove a line that defines it, or anything inside such a section. Both scripts follow these rules, wherever the lines stand in the text.

1. **Names.** An object is created before it's used, and removed only after its last use.
2. **A list's first match.** New ordered lines go in from the top down, and then old ones go from the bottom up. Above all, an object that's being removed keeps all of its ordered lines while any line outside the objects being removed still uses it, directly or in turn.
3. **Finish before use.** A command that gives an object a new use comes after all of that object's edits, and those of every object that it uses in turn, in the version that the script leads to.
4. **Adding before removing.** In each section, and at the top level, new lines are added before old ones are removed. Two things win over the rest of this rule, and the first over the second:
   - A section is removed before the one that replaces it is created.
   - A new section whose header defines no name, such as an interface or a neighbor, is in force at once. So it's **created whole**: no other command comes between its header and the last of its lines, at any depth.
5. **Release before editing.** A command that takes a use away comes before all of that object's edits, and those of every object that it used in turn, in the version that the script starts from.

They have these limits.
- Where no order gives everything, the script still works, and the earlier rule wins. If two interfaces exchange filters and you edit both, each filter is finished before its new use, so one is edited while it still has its old one.
- A clash excuses nothing else. Two commands are out of order only if putting them right would break a rule that's at least as strong.
- Among objects that use each other in a circle, rules 3 and 5 allow any working order. They still wait for objects outside the circle, and rule 2 holds there too.
- A removed object can lose an ordered line while it's still used by a header whose own section defines a removed name, or by a line of its own circle that also belongs to an object that stays. Rule 1 often forces that, and the planner doesn't try every way round it. Neither can arise under the example rules.
- If several lines define an object, and none of them is in both versions, the planner doesn't try every way of keeping its name alive. In a tangle of such objects, a later rule can give way to the first though some order would have kept both.

## How sure is it?

**Checked on every call.** Before a pair of scripts is shown or saved, a simulated router runs their text. It has to accept each command, hold the edited settings after the script, and hold the original ones after the reverse. It's proved that the planner returns no pair without passing that check. That the planner finds such a pair is only tested, and so are rules 2 to 5 of a script's order, which the check doesn't look at.

**Proved of the simulated router.**
- It starts with the original's settings.
- If it says that it holds a configuration, it has just those lines at every depth, with each ordered list in its order.
- A command that it accepts adds, replaces or removes a line as the table above says, and changes no other setting.
- A script leaves alone any setting or section at the top level that none of its commands names. That a whole script does the same inside the sections that it enters is only tested.
- It accepts no line that uses a name which doesn't exist yet, and no command that leaves a name in use with no definition.

Reading a script's commands, carrying out each in the right section, and accepting every command that it should are only tested.

**Proved of settings.**
- A line follows the first rule that fits it, and that rule decides what it sets and which names it defines or uses. A `replace` line's setting is just its words before the `=`.
- Once a configuration has been read, it sets nothing twice, and has no two sections that replace each other, at any depth.
- If you only move lines whose order doesn't matter, neither script has any commands.
- The comparison that `--resume` makes finds a difference just when the settings differ. Finding the `original.conf`, and stopping on a difference, are only tested.

These are about the settings that were read, and not about your text. It's only tested that each line is read into the right section, under that section's rules, and that a line which repeats a setting or can't be read is shown as a problem and never just left out.

**Proved of saving.**
- A save's `apply.txt` is given the script, `revert.txt` its reverse, `edited.conf` the editor's text at that moment, and `original.conf` the original's text. A draft gets the last two. That those texts reach the disk is only tested.
- A save that fails doesn't mark your edits as saved.
- No script is saved while a line of the text is one of a conflict's three markers. That a marker still counts with other spacing is only tested.
- The program writes only by creating new folders, never asks to replace one, and always asks for files that only their owner can read.

**Proved of merging.**
- For one setting, stretch or removed section, a side gives way only if it changed nothing there, or made the same change. There's a conflict just when the two sides made different changes, whichever is the router's.
- Cutting a list into stretches keeps all its lines, in order.

Finding each setting's three versions, choosing where a list is cut, and writing the merged text are only tested.

**Proved of the screen.**
- Commands count as up to date only if they were planned for the text that was last read from the editor. That it's read again after each key is only tested.
- For Ctrl-G, the pane's top row is chosen so that the whole conflict is in view, or so that its first marker is at the top if it doesn't fit. Finding the conflict's rows, and drawing them, are only tested.

**Only tested.**
- Reading the rule file, and a configuration's indentation and comments. The planner and the simulated router share that code, so the check above can't see a slip in it. Both are compared with a plain router that shares nothing with them, on random rule files, commands and configurations.
- That an invisible character is a problem. Each one is tried at every place in each kind of line.
- A configuration with no markers, no invisible characters and no two sections that replace each other, is accepted just when some order of commands could build it, and there are working scripts between any two. That's tried on unrelated pairs, on reorderings, and on small edits to a few hundred lines. Settings that weren't edited are never disturbed, even partway through a script.
- After each command, an edited list's first match is the old list's or the new list's. That's tried on lists whose lines all use one name, or all define one.
- Under rules like the example's, every new interface, neighbor or `bgp` section is created whole.
- A list that's being removed is never cut while it's in force. That's tried on every way that three policies can call each other, and on random circles that go through a `bgp` section.
- Rules 2 to 5 of a script's order. Wherever a random script breaks one, a plain judge searches for a better order. In a run by hand of 60,000 scripts, it ran out of time on 98, and found 29 such faults, all in the half that had random rule files. In 7 a new section came first when it needn't have, and in 6 one could have been created whole. That's the last limit above.
- That a replaced section always goes first under rules like the example's, and that under any rules there's a warning just when one doesn't. The simulated router lets both stand, so its check doesn't cover this.
- Which pairs of `replace` rules are refused, and that the lines of any other pair replace each other. That's tried on every shape of key of up to two words.
- A whole merge. On random versions under random rules, its text has the settings and conflicts of a plain merge that shares nothing with it, with the sides exchanged too. No change is lost, and if only one side changed anything, the result has that side's settings. Sections that both sides replace alike merge as if their headers had stayed. Where lines and comments go is tested on examples. Carrying edits over 20,000 lists, or one of 90,000 lines, opens in about a second.
- A save is whole or absent after a kill, a power cut or a disk error, and two editors can save at once. The files hold the text that they were given, and really are private.
- The keys and the screen, and that a draft is kept after Ctrl-C or a signal, even on a slow disk.
- A rewrite of 90,000 lines is replayed on another router, written separately in Python, and a small edit to those lines gives just its own commands. Planning takes one or two seconds and about 230 MB, or three or four seconds if all those lines are one ordered list that's shuffled. Tangles of 30,000 names are planned too, and so are 10,000 filters that are edited and passed round in a ring. The time for a single clash can grow as the square of its size, and was 2 to 8 seconds for 60,000 commands. Replacing 10,000 sections at once takes under two seconds, or 23 if each has a line outside it that's taken away and set again. A script that would interrupt a new section, or cut a list in force, is planned twice, so renaming 10,000 interfaces while their filters are edited takes a second or two. If 10,000 new sections all need one list that needs them all, it takes 9.

## The code

`outline`, `pattern`, `rules`, `invisible` and `config` read the files. `edits` finds the differences, and `schedule` and `build_order` put them in an order that works. `safe_order` improves that by the rules above, using `effect`, `usage`, `lifetimes`, `dismantling` and `swap` to find which command should follow which, and `precedence` and `clash` to sort them. `script` and `positions` write the commands. `change` checks those on `router`, which keeps its `name_counts`, and `saving` writes them. To carry edits over, `merge` and `stretches` decide each setting, `placing` and `layout` find where lines go, `carry` writes the text, and `conflict` reads its markers. `document` and `app` hold the editor's state, and `view` and `editor_pane` draw it. For the tests, `model` is the plain router, `order_model` is the plain judge, `merge_model` is the plain merge, and `generate` makes random rules and configurations.
