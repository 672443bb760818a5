# Reviews

## 2027-01-08, of 3bc2873

Two bugs were found. In neither does a script end with the wrong settings, and no edits were lost in any trial.

### What was tried
All of it was on the built program, in a terminal.
- About 28,000 random changes under the example rules, replayed on a router written for this review. 2,150 changed the AS number, and 8,400 were carried over, settled with Ctrl-G and F2 or F3, and compared with a separate merge. The texts had tabs, uneven indentation and comments. Only bug 1 turned up, three times.
- Configurations of 70,000 to 86,000 lines, with the AS number changed, objects renamed or renumbered, and lists rewritten. All but the ring below planned in under 15 seconds.
- Every control key, pasting, undo, tiny terminals, four signals and a closed terminal.
- Links, odd file names, a pipe, an empty file, a CONFIG cut short, and an output folder that's moved, removed or unusable.

### Bug 1. A policy that's still in force loses a line from its top
Use examples/router.rules, and this CONFIG:

    prefix-list OURS permit 203.0.113.0/24
    policy B
      call EXPORT
      call A
    policy EXPORT
      call A
    policy A
      call B
      accept all
    bgp 64500
      group TRANSIT
        policy out EXPORT

Delete policies A and B, change `/24` to `/25`, and replace EXPORT's line with `accept prefix-list OURS`.

**Right answer:** A never decides differently from its old version while EXPORT calls it. Rule 2 of a script's order has old lines go from the bottom up, and NOTES.md says that an edited list's first match is always the old list's or the new list's. Finishing OURS and EXPORT first, and then taking A and B apart, would do. The program gives that order if B doesn't have `call EXPORT`.

**What it did,** with no warning:

    prefix-list OURS permit 203.0.113.0/25
    policy B / delete 2 call A / delete 1 call EXPORT / exit
    policy A / delete 1 call B / exit
    no policy B
    delete 1 prefix-list OURS permit 203.0.113.0/24
    policy EXPORT / accept prefix-list OURS / delete 1 call A / exit
    no policy A

From the third row until `delete 1 call A`, A is just `accept all`, and EXPORT calls it first. So BGP exports every route for a while. It was seen only where policies call each other in a circle. README.md allows "any working order" among those, but NOTES.md makes no such exception to the first match.

### Bug 2. After `--resume`, a save doesn't say that it's instead of the earlier one
Open examples/edge.conf, add `permit udp any port 53` above `deny ip any log`, save and quit. Open it again with `--resume changes/edge.conf-1/edited.conf`, change the hostname, and save.

**Right answer:** the message ends with "(this script is instead of the earlier saves)", as it does for a second save in one session. README.md says "a later script is instead of the earlier ones, and its message says so".

**What it did:** it said only `Saved in changes/edge.conf-2`. Both folders' scripts have `insert 3 permit udp any port 53`, so someone who runs them in turn adds that line twice.

### Gaps for the owner to decide
Each was tried. They follow README.md and NOTES.md, but could hurt.
- **`--resume` on a newer CONFIG undoes the router's changes, with no warning.** When the router had gained `ntp server 192.0.2.99`, the script removed it. The `original.conf` beside a saved text would show that CONFIG has changed.
- **An invisible character after a header makes it another section.** With a no-break space after `interface eth0`, as a paste from a web page can leave, the script creates what looks like `interface eth0` and ends with `no interface eth0`. A zero-width space after `bgp 64500` removes BGP and builds it again. Neither is shown as a problem.
- **Only the screen warns that two sections will stand at once.** Under `section bgp = <as>` [`accumulate group +group`] and `accumulate watch @group`, with a `watch G` that stays, the script creates `bgp 2` before `no bgp 1`. Nothing in the saved folder tells whoever runs it.
- **Nothing warns that an object is edited while in use.** If two interfaces exchange filters and both are edited, one gets the other interface's rules while it still has the old filter.
- **Carrying edits over drops a new comment above a changed line,** such as `! ticket 12` above `mtu 1500`, and doesn't say so.
- **One large clash can take a minute.** With 5,000 BGP groups renamed, each given the next one's policy, and every policy and prefix list edited, planning 135,000 commands took 61 seconds. It took 11 seconds for 2,500 groups, and 3 for 1,000.
