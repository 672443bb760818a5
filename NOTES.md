# Notes

## Rules that must always hold
README.md's "Limits" says where rules 4 to 6 fall short.

**Scripts**

1. Any two accepted configurations have a script and a reverse. Running the script on my original gives the settings that I edited, and running the reverse after it gives my original settings back.
2. Moving lines whose order doesn't matter produces no commands.
3. No command uses a named object before it's created, or removes one that's still in use.
4. Wherever rule 3 allows it, no script takes apart a removed object's list while that's still in force.
5. Wherever the stronger rules of a script's order allow it, no script leaves a new interface or neighbor half made, or any other new section whose header defines no name.
6. Wherever some order allows it, no script puts an object to a new use before its edits are finished, or edits one while it still has a use that the script takes away. The second of those gives way to rule 5.

**Configurations**

7. No section of an accepted configuration, nor its top level, has two `replace` lines with the same words before the `=`, or two sections that replace each other.

**Saving and resuming**

8. The two scripts that I save are a pair, and are for the text that's on my screen. None is saved while a conflict's marker remains.
9. Saving never damages my configuration, or the scripts that I saved before.
10. A save or a draft never resumes, from its own folder, on settings other than those that it was edited from.

**Carrying edits over**

11. No change to a setting, the router's or mine, is lost or undone, unless I settle a conflict that way or edit it myself. That holds inside a section that both sides replaced alike, too.
12. Exchanging the router's version and mine gives the same conflicts, with their sides exchanged, and otherwise the same settings. If only one side changed any setting, there's no conflict, and the result has that side's settings.

## Other rules

**Reading files**
- Files are UTF-8. A byte-order mark and carriage returns at the end of a line are dropped, so `original.conf` doesn't have them either. A carriage return or a form feed inside a line, even a comment, is a problem.
- Spacing between words doesn't matter, even in a description, but case does. A tab indents to the next multiple of eight columns. Indenting with any other blank, such as a no-break space, is a problem.
- An invisible character in a setting is a problem, whose message gives its code. That means any Unicode blank but space and tab, and U+00AD, U+200B to U+200F, U+202A to U+202E, U+2060 to U+2069 and U+FEFF. Comments, and the words after the `=` of a `replace` line, aren't checked. A line's first invisible character is its only problem. A line of nothing but blanks, of any kind, isn't a setting. One that follows no rule has no words after an `=`, so all of it is checked.
- A setting can't begin with `no`, `exit`, `insert` or `delete`, or hold a control character.
- Only an ordered line can be repeated in a section. A second header, member or value for the same setting is a problem on its own line. So is a header's *rival*, which is one that replaces it: both follow `section` rules that have an `=`, stand in the same section, and have the same words before the `=`.
- If two `replace` rules of one section could match the same words before the `=`, both must define the same kind at the same word, or neither may define a name. Otherwise the rule file is refused.
- A name holds throughout the configuration, wherever it's defined, and each kind of object has its own names. Using an undefined name is a problem, as is a circle of lines that each need another to exist first. Sections whose contents use each other are fine: they're created empty, and then filled.
- A problem in the original or the rule file stops the program with exit code 1. One in the edited text blocks saving, and the last commands stay on screen, marked as out of date.

**A script's order**
- An object's edits are the commands that add, replace or remove a line that defines it, or anything inside such a section. "Finish before use" goes by the uses in the version that the script leads to, and "release before editing" by those in the version that it starts from.
- A clash excuses nothing else. Two commands are out of order only if putting them right would break a rule that's at least as strong. Objects in a circle still wait for those outside it, and keep their lists' first match.
- Replacing a line is neither adding nor removing one, and a name that's in both lines is neither a new use nor a release. Moving an ordered line is both.
- While an ordered list is being edited, its first line to match a packet is the old list's or the new list's. If its lines define names, the order that those need comes first.
- A removed list counts as in force until every line outside the removed objects that used it in the old version, directly or in turn, has gone. A line of a removed object counts as outside if it also belongs to a used object that stays.
- If a removed section has to outlast a removed list's line, its own uses of that list go first, with commands of their own. Where those are added for rule 4 above, a whole neighbor goes, and not just its filter, and an ordered line takes those below it too.
- A section that's created whole includes its lines at any depth. If one can't be, the new sections inside it still are, where they can be. If only one of two can be, the deeper one is tried first.
- "Adding before removing" covers a new section's header and not its lines, so if that header defines a name, a release can come between them.
- Of two releases that clash, one that comes before taking an old object apart wins.
- A command that has to wait is put off, with the rest of its visit to the section where the rules allow.
- To let a replaced section go first, a line that I removed and that used a name in it goes before that, within README.md's limits. A script may also give a `no` to an edited `replace` line that used a name in the old section and now uses one in the new, and then set it again. It never does that to a line that defines a name, or that I didn't edit, or where both sections would stand at once anyway.

**The editor**
- A command that's wider than its pane goes on in rows that begin with `↳`.
- The warning about two sections that stand at once names each script's first such pair, and counts the rest.
- Ctrl-O changes pane. The margin marks what's added or replaced since the original, which after `--carry` is CONFIG.
- Tab and Shift-Tab move a line by one tab if its indentation ends in one, and otherwise by two spaces.
- Ctrl-Z undoes in the editor, and suspends the program anywhere else.

**Saving and resuming**
- If I save as I quit, and it isn't the session's first save, its message is printed after the screen closes.
- A save that finds 100 numbers in a row busy gives up, and says so. The edits stay in the editor.
- After a signal, the program finishes any plan or save that's under way, and then keeps a draft. If that plan or save takes ten more minutes, it ends without one.
- `--resume` compares settings, so comments, spacing and order that doesn't matter are no difference. If they differ, or the `original.conf` can't be read or has a problem, the program stops with exit code 1. It goes by FILE's name and folder as I wrote them, even if it's a link. An `original.conf` that's a broken link is one that can't be read.

**Carrying edits over**
- `--carry` only reads its folder, which needs an `original.conf` and an `edited.conf` that have no problems. It can't be used with `--resume`.
- A merge compares settings, not text. A setting that one side added, changed or removed takes that side's state, and the same change on both sides is made once.
- A section that both sides have is merged inside, even if both added it. If one side removed it and the other changed a setting in it, the whole section is one conflict.
- In an ordered list, the lines that stand once in each of the three versions cut it into stretches, and each stretch counts as one setting. If those lines differ in order, or any other line falls in two stretches, the whole list counts as one.
- A changed header is one section removed and another added, unless both sides replaced the section with the same rival. Then its lines and my comments are compared with the old section's, at any depth. If the new header has other rules below it, an old line that either side still has is read by the new rules.
- If the merged text uses a name that's no longer defined, or has two rivals, it opens with that as an ordinary problem.

**The merged text**
- It's CONFIG's text, with its comments, blank lines and order, and a replaced line keeps its place. But if CONFIG's text is just the old original's, mine opens unchanged.
- A comment is new if my text has it more often in that section than the old original did. My side of a conflict brings its new comments too.
- An added line follows the nearest line above it in my text that its section still holds, or else goes first, as far as its list's order allows. That line can be one whose value the router has replaced, or a conflict. The added line is indented to suit CONFIG, and goes above any of CONFIG's comments and blank lines that come next.
- When I carry over the removal of a section, CONFIG's comments inside it go with it. Those above its header stay.
- The merged text counts as unsaved only once I edit it, since the same command gives it again.

**Conflicts**
- Each is one problem, and other problems are shown once the conflicts are settled. Ctrl-G brings all of one into view, or puts its first marker on the top row if it doesn't fit.
- A conflict stands where its setting belongs, and either side may be empty. If other settings stand among its lines, it gathers its lines at the first of them, and the others stay outside.
- A marker is a problem in CONFIG and in a folder that's carried over, too. An indented `=======` isn't a marker, so that a banner which has such a line still opens. The other two markers count wherever they stand.
- If I've deleted some of a conflict's markers, the rest are still one problem. Ctrl-G shows it as far as the last of them, and F2 and F3 leave them alone.
