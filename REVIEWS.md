# Reviews

Bug 1 has since been fixed, and so have the four gaps about `--resume` on a newer CONFIG, invisible characters, the same change of AS number on both sides, and a half-made neighbor. The rest are open.

## 2027-01-08, of 3bc2873

Two bugs were found. In neither does a script end with the wrong settings, and no edits were lost in any trial.

### What was tried
All of it was on the built program, in a terminal.
- About 28,000 random changes under the example rules, replayed on a router written for this review. 2,150 changed the AS number, and 8,400 were carried over, settled with Ctrl-G and F2 or F3, and compared with a separate merge. The texts had tabs, uneven indentation and comments. Only bug 1 turned up, three times.
- Configurations of 70,000 to 86,000 lines, with the AS number changed, objects renamed or renumbered, and lists rewritten. All but the ring below planned in under 15 seconds.
- Every control key, pasting, undo, tiny terminals, four signals and a closed terminal.
- Links, odd file names, a pipe, an empty file, a CONFIG cut short, and an output folder that's moved, removed or unusable.

### Bug 1. A policy that's still in force loses a line from its top
Use examples/router.rules, and this CONFIG:

    prefix-list OURS permit 203.0.113.0/24
    policy B
      call EXPORT
      call A
    policy EXPORT
      call A
    policy A
      call B
      accept all
    bgp 64500
      group TRANSIT
        policy out EXPORT

Delete policies A and B, change `/24` to `/25`, and replace EXPORT's line with `accept prefix-list OURS`.

**Right answer:** A never decides differently from its old version while EXPORT calls it. Rule 2 of a script's order has old lines go from the bottom up, and NOTES.md says that an edited list's first match is always the old list's or the new list's. Finishing OURS and EXPORT first, and then taking A and B apart, would do. The program gives that order if B doesn't have `call EXPORT`.

**What it did,** with no warning:

    prefix-list OURS permit 203.0.113.0/25
    policy B / delete 2 call A / delete 1 call EXPORT / exit
    policy A / delete 1 call B / exit
    no policy B
    delete 1 prefix-list OURS permit 203.0.113.0/24
    policy EXPORT / accept prefix-list OURS / delete 1 call A / exit
    no policy A

From the third row until `delete 1 call A`, A is just `accept all`, and EXPORT calls it first. So BGP exports every route for a while. It was seen only where policies call each other in a circle. README.md allows "any working order" among those, but NOTES.md makes no such exception to the first match.

### Bug 2. After `--resume`, a save doesn't say that it's instead of the earlier one
Open examples/edge.conf, add `permit udp any port 53` above `deny ip any log`, save and quit. Open it again with `--resume changes/edge.conf-1/edited.conf`, change the hostname, and save.

**Right answer:** the message ends with "(this script is instead of the earlier saves)", as it does for a second save in one session. README.md says "a later script is instead of the earlier ones, and its message says so".

**What it did:** it said only `Saved in changes/edge.conf-2`. Both folders' scripts have `insert 3 permit udp any port 53`, so someone who runs them in turn adds that line twice.

### Gaps for the owner to decide
Each was tried. They follow README.md and NOTES.md, but could hurt.
- **`--resume` on a newer CONFIG undoes the router's changes, with no warning.** When the router had gained `ntp server 192.0.2.99`, the script removed it. The `original.conf` beside a saved text would show that CONFIG has changed.
- **An invisible character after a header makes it another section.** With a no-break space after `interface eth0`, as a paste from a web page can leave, the script creates what looks like `interface eth0` and ends with `no interface eth0`. A zero-width space after `bgp 64500` removes BGP and builds it again. Neither is shown as a problem.
- **Only the screen warns that two sections will stand at once.** Under `section bgp = <as>` [`accumulate group +group`] and `accumulate watch @group`, with a `watch G` that stays, the script creates `bgp 2` before `no bgp 1`. Nothing in the saved folder tells whoever runs it.
- **Nothing warns that an object is edited while in use.** If two interfaces exchange filters and both are edited, one gets the other interface's rules while it still has the old filter.
- **Carrying edits over drops a new comment above a changed line,** such as `! ticket 12` above `mtu 1500`, and doesn't say so.
- **One large clash can take a minute.** With 5,000 BGP groups renamed, each given the next one's policy, and every policy and prefix list edited, planning 135,000 commands took 61 seconds. It took 11 seconds for 2,500 groups, and 3 for 1,000.

## 2027-01-08, of 4e23d5b

This looked where the review above didn't, mostly at other rule files. The code is the same, so that review's bugs are still open, and these are numbered after them. Three more were found. In none does a script end with the wrong settings.

### What was tried
All of it was on the built program, in a terminal.
- 32,000 random changes, under random rule files and one with route maps, VRFs and nested sections that replace each other. They were replayed on a router written for this review. Every script worked, and there was a warning just when two sections stood at once. Cutting those cases down gave bug 3. A list's first match slipped in 19 scripts. The five that I cut down were lists whose lines define names, which NOTES.md allows.
- Rule 14: for 5,600 of those changes, with no `=` in a `section` rule, both scripts were the same as a2c5426's.
- 51,000 merges under such rules, with 28,000 conflicts settled by F2 or F3. All matched a separate merge.
- Lists of 80,000 lines with many repeats, 6,000 route map entries replaced at once, very long lines, and odd patterns and characters.
- Pastes of up to 22 MB, a paste that stalls, keys that arrive together around Find and the dialogs, wide characters, and scrolling through wrapped commands.
- A save that hits a file size limit, and a suspended editor that's killed or loses its terminal. The first was reported and left nothing behind, and the others kept a draft. Other disk faults weren't tried.

### Bug 3. Two BGP sections stand at once, though the line that needs the old one is removed
The rules are:

    section bgp = <as>
      accumulate group +group
    section acl +acl
      accumulate from @group
    section interface <name>
      replace filter = @acl

CONFIG is on the left, and the edited text on the right.

    bgp 1               bgp 2
      group OLD           group NEW
    acl A               acl B
      from OLD            from NEW
    interface e0        interface e0
      filter A            filter B

**Right answer:** `no bgp 1` comes before `bgp 2`, as the ticket asks. Of a line outside the section, such as `from OLD`, README.md says "If you remove that line, it goes first", and NOTES.md has that win over "release before editing". This script keeps rules 1 to 4. It's what the program gives if the edited text keeps an empty `acl A`, with `no acl A` added at the end.

    acl B / exit / acl A / no from OLD / exit / no bgp 1 / bgp 2 / group NEW / exit
    acl B / from NEW / exit / interface e0 / filter B / exit / no acl A

**What it did,** and likewise in the reverse:

    acl B / exit / bgp 2 / group NEW / exit / acl B / from NEW / exit
    interface e0 / filter B / exit / no acl A / no bgp 1

The screen does warn of it. It can't arise under the example rules.

### Bug 4. Adding a VLAN to long trunk lines freezes the editor for 40 seconds at each edit
The rules are `section vlan +vlan`, and `section interface <n>` [`replace trunk = @vlan...`]. CONFIG has `vlan 1` to `vlan 4000`, and 384 interfaces that each have `trunk 1 2 3 … 3999`. Add ` 4000` to each trunk line, and open that text with `--resume`.

**Right answer:** 1,152 commands, in a second or two. Giving each of those interfaces an `mtu` instead is as many commands, and takes 0.75 seconds.

**What it did:** it took 38 seconds to open, 41 more after a comment was typed, and 40 more to save. With 48 interfaces it takes about 5 seconds to open, against 0.2.

### Bug 5. In a large text, Ctrl-G is ignored just after an edit
Make a configuration of 2,000 interfaces, `interface e0` [`mtu 9000`] and so on, which is 53,000 bytes. Give e50 and e1000 `mtu 1500` and save, and carry that over to a router where both have `mtu 4000`. Press Ctrl-G and F3, and then Ctrl-G again within a quarter of a second.

**Right answer:** the second conflict comes into view, as README.md says, and as it does in a smaller text. NOTES.md lets only the commands wait for a pause.

**What it did:** the cursor stayed at line 102, even after the pause, and nothing said why. Ten presses that were 0.15 seconds apart were all ignored. It worked after a wait.

### Gaps for the owner to decide
Each was tried on examples/edge.conf.
- **If both sides make the same change of AS number, a merge undoes removals inside BGP.** Say that the old original has a second neighbor, and the router has since gone to `bgp 64510` and dropped it. Carrying over my own change to `bgp 64510` puts that neighbor back, with no conflict. If I'm the one who dropped it, my removal is lost. That follows "merged inside, even if both added it", but a user would take it for a breach of rule 10.
- **A new neighbor or interface can run without its policy or filter for part of a script.** Change `neighbor 198.51.100.1` to `.5`, and OURS to `/25`. The new neighbor gets its `remote-as`, the old one is removed, OURS is edited, and only then comes `group TRANSIT`. Likewise, if eth0 becomes eth7 and OUTSIDE is edited, eth7 has its `ip` throughout those edits, and no filter. A test asks for this order, but NOTES.md says that a command which waits takes the rest of its visit with it, where the rules allow. One of them should change.
- **Commenting out a header gives its lines to the section above.** With `! interface eth1`, the script puts `mtu 9000` and both VLANs on eth0, the uplink. No problem is shown.
- **A comment at the end of a line can become part of the setting.** `deny ip any log ! keep last` is sent to the router as a new ACL line, and the old one is deleted.
- **Any save can be carried onto any router.** A change to edge-1's eth1 was made to a CONFIG with `hostname core-9`, with no warning. The wrong folder is easy to pick: once you open an `edited.conf` as the new original, as README.md advises, every router's saves are named `edited.conf-N`.
