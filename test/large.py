#!/usr/bin/env python3
"""Runs the largest inputs through the built program, $PROGRAM: rewrites of 90,000 lines, tangles of
names, each rule of a script's order, and merges. Some of the scripts are replayed on a second
simulated router, which shares no code with the program's.

Each check prints its name as it starts, and runs in a folder of its own. To run just a few, give
their names as arguments."""
import collections
import contextlib
import fcntl
import os
import pathlib
import pty
import random
import re
import select
import struct
import subprocess
import sys
import tempfile
import termios
import time

SIZE = 10_000
LINKS = 30_000
CTRL_G, CTRL_S, F3 = b"\x07", b"\x13", b"\x1bOR"

RULES = """
replace hostname = <name>
section acl +acl
  ordered permit <port>
  ordered call @acl
section interface <name>
  replace mtu = <bytes>
  replace filter = @acl
  accumulate tag <tag>
"""
CLASH_RULES = RULES + "replace alias +alias = host\nreplace alias +alias = to @alias\n"
ZONE_RULES = """
replace hostname = <name>
accumulate zone +zone
section zone +zone within @zone
  accumulate peer @zone
accumulate zone +zone beside @zone
section site @zone
  accumulate zone +zone
  accumulate peer @zone
"""
RIVAL_RULES = """
replace hostname = <name>
section bgp <vrf> = +process
  accumulate group +group
  accumulate peer @group
replace export <vrf> = @process
accumulate watch @group
"""
BOX_RULES = """
replace hostname = <name>
section box <n>
  accumulate group +group
  replace peer = @group
"""
PEER_RULES = """
replace hostname = <name>
section acl +acl
  ordered from @group
section bgp
  section peers
    accumulate group +group
    section neighbor <n>
      replace filter = @acl
"""


class Router:
    """Knows just RULES. Each section is a dict of its settings and a list of its ordered lines."""

    def __init__(self, text):
        self.sections = {"": ({}, [])}
        self.users = collections.Counter()
        for line in text.splitlines():
            if not line.startswith(" "):
                self.header = ""
            self.add(line.split())
        self.header = ""

    def count(self, words, change):
        if words[0] in ("call", "filter"):
            self.users[words[1]] += change

    def add(self, words, position=None):
        settings, ordered = self.sections[self.header]
        self.count(words, 1)
        if words[0] in ("acl", "interface"):
            assert self.header == "", words
            self.header = " ".join(words)
            self.sections.setdefault(self.header, ({}, []))
        elif words[0] in ("permit", "call"):
            ordered.insert(len(ordered) if position is None else position - 1, words)
        else:
            if key(words) in settings:
                self.count(settings[key(words)], -1)
            settings[key(words)] = words

    def remove(self, words, position=None):
        settings, ordered = self.sections[self.header]
        self.count(words, -1)
        if words[0] in ("acl", "interface"):
            assert self.header == "", words
            settings, ordered = self.sections.pop(" ".join(words))
            for inner in [*settings.values(), *ordered]:
                self.count(inner, -1)
            assert self.users[words[1]] == 0, words
        else:
            assert words == (ordered.pop(position - 1) if position else settings.pop(key(words)))

    def run(self, script):
        for words in map(str.split, script.splitlines()):
            if words[0] == "exit":
                self.header = ""
            elif words[0] == "no":
                self.remove(words[1:])
            elif words[0] == "delete":
                self.remove(words[2:], int(words[1]))
            else:
                assert words[-2] not in ("call", "filter") or f"acl {words[-1]}" in self.sections
                self.add(words[-2:], int(words[1]) if words[0] == "insert" else None)


def key(words):
    return tuple(words) if words[0] == "tag" else words[0]


def press(keyboard, keys, expected):
    started, output = time.monotonic(), b""
    os.write(keyboard, keys)
    while expected not in output:
        assert select.select([keyboard], [], [], 50)[0], f"it didn't show {expected}"
        output += os.read(keyboard, 65536)
    print(f"  {expected.decode()} after {time.monotonic() - started:.2f} s", flush=True)


@contextlib.contextmanager
def editor(*flags):
    """Runs the program on a terminal of its own, and gives that terminal's keyboard."""
    keyboard, terminal = pty.openpty()
    fcntl.ioctl(terminal, termios.TIOCSWINSZ, struct.pack("4H", 24, 80, 0, 0))
    command = [os.environ["PROGRAM"], "config", "rules", *flags, "--out", "saved"]
    program = subprocess.Popen(command, stdin=terminal, stdout=terminal, umask=0)
    os.close(terminal)
    try:
        yield keyboard
    finally:
        program.kill()
        program.wait()


def save(original, edited, rules=RULES):
    """Has the program save a change, with a hostname typed in, and returns its two scripts."""
    for file, text in [("rules", rules), ("config", original), ("edited", edited)]:
        pathlib.Path(file).write_text(text)

    with editor("--resume", "edited") as keyboard:
        press(keyboard, b"", b"commands")
        press(keyboard, b"hostname core-router-one\r" + CTRL_S, b"Saved")

    # Even with no umask, only the owner can read a save.
    saved = pathlib.Path("saved/config-1")
    assert saved.stat().st_mode & 0o777 == 0o700
    modes = {path.name: path.stat().st_mode & 0o777 for path in saved.iterdir()}
    assert modes == dict.fromkeys(["apply.txt", "revert.txt", "edited.conf", "original.conf"], 0o600)
    assert (saved / "original.conf").read_text() == original
    return (saved / "apply.txt").read_text(), (saved / "revert.txt").read_text()


def carry(base, router, mine, shown=b"commands", keys=b""):
    """Has the program carry my edits over, and returns the script that it saves after those keys."""
    folder = pathlib.Path("earlier")
    folder.mkdir()
    (folder / "original.conf").write_text(base)
    (folder / "edited.conf").write_text(mine)
    pathlib.Path("config").write_text(router)
    pathlib.Path("rules").write_text(RULES)
    started = time.monotonic()
    with editor("--carry", str(folder)) as keyboard:
        press(keyboard, b"", shown)
        assert time.monotonic() - started < 10
        press(keyboard, keys + CTRL_S, b"Saved")

    assert sorted(path.name for path in folder.iterdir()) == ["edited.conf", "original.conf"]
    return pathlib.Path("saved/config-1/apply.txt").read_text()


def first_positions(script):
    """Where each command first stands in the script."""
    at = {}
    for index, command in enumerate(script.splitlines()):
        at.setdefault(command.strip(), index)
    return at


def configuration(prefix, mtu, ports):
    """A ring of ACLs that call each other, an interface for each, and one very long ACL."""
    lines = []
    for n in range(SIZE):
        lines += [f"interface e{n}", f" mtu {mtu}", f" filter {prefix}{n}", f" tag {prefix}", " tag x"]
        lines += [f"acl {prefix}{n}", f" call {prefix}{(n + 1) % SIZE}", f" permit {n}"]
    return "\n".join(lines + ["acl LONG"] + [f" permit {port}" for port in ports])


def acls(count, ports):
    return "".join(
        f"acl A{n}\n" + "".join(f"  permit {n}.{port}\n" for port in ports) for n in range(count)
    )


def rewrite_everything():
    """Every ACL is renamed, every interface is edited, and the long ACL is reversed."""
    original = configuration("OLD", 1500, range(SIZE))
    edited = configuration("NEW", 9000, reversed(range(SIZE)))
    apply, revert = save(original, edited)
    router = Router(original)
    router.run(apply)
    assert router.sections == Router("hostname core-router-one\n" + edited).sections
    router.run(revert)
    assert router.sections == Router(original).sections


def drop_one_line():
    """With every section moved, one line dropped from the long ACL still takes just one command."""
    original = configuration("OLD", 1500, range(SIZE))
    edited = original.replace("\n permit 5000\n permit 5001", "\n permit 5001")
    apply, revert = save(original, "\n".join(reversed(re.split(r"\n(?! )", edited))))
    assert apply == "hostname core-router-one\nacl LONG\n  delete 5001 permit 5000\nexit\n"
    assert revert == "acl LONG\n  insert 5001 permit 5000\nexit\nno hostname core-router-one\n"


def create_chain(shape, order):
    """Each zone needs the one before it, and something in it uses the one after."""
    link = {
        "headers": "zone {1} within {0}\n peer {2}",
        "lines": "zone {1} beside {0}\nzone {0} beside {1}",
        "nested": "site {0}\n zone {1}\n peer {2}",
    }[shape]
    links = [link.format(n, n + 1, n + 2) for n in range(LINKS)]
    if order == "shuffled":
        links = random.Random(0).sample(links, LINKS)

    edited = "\n".join(["zone 0", f"zone {LINKS + 1}", *links])
    apply, _ = save("", edited, ZONE_RULES)
    assert set(map(str.strip, edited.splitlines())) <= set(map(str.strip, apply.splitlines()))


def rotate_filters():
    """Each interface takes the next one's ACL. That's one clash, which takes in the whole script,
    and just one of the ACLs has to be edited while in use."""

    def version(turn):
        return "\n".join(
            f"interface e{n}\n filter A{(n + turn) % SIZE}\nacl A{n}\n permit {n}.{turn}"
            for n in range(SIZE)
        )

    for turn, script in zip([1, 0], save(version(0), version(1), CLASH_RULES)):
        at = first_positions(script)
        in_use = 0
        for n in range(SIZE):
            first, last = at[f"permit {n}.{turn}"], at[f"delete 1 permit {n}.{1 - turn}"]
            assert first < last < at[f"filter A{n}"]
            in_use += first < at[f"filter A{(n + (1 if turn else -1)) % SIZE}"]
        assert in_use == 1
        assert script.count("permit ") == 2 * SIZE and script.count("filter ") == SIZE


def reverse_aliases():
    """A chain of aliases is turned round, starting from its new end."""
    up = ["alias 0 host"] + [f"alias {n + 1} to {n}" for n in range(LINKS)]
    down = [f"alias {LINKS} host"] + [f"alias {n} to {n + 1}" for n in reversed(range(LINKS))]
    scripts = save("\n".join(up), "\n".join(sorted(down)), CLASH_RULES)
    for wanted, script in zip([down, up], scripts):
        assert [command for command in script.splitlines() if "hostname" not in command] == wanted


def replace_sections(count, outside_use):
    """Many sections are replaced at once. Each goes first, unless a use outside it is kept."""
    outside = {"absent": "", "edited": "export {0} {0}.{1}\n", "kept": "watch G{0}\n"}[outside_use]

    def version(number):
        section = "bgp {0} {0}.{1}\n group G{0}\n peer G{0}\n" + outside
        return "".join(section.format(n, number) for n in range(count))

    for (was, now), script in zip([(1, 2), (2, 1)], save(version(1), version(2), RIVAL_RULES)):
        at = first_positions(script)
        for n in range(count):
            goes_first = at[f"no bgp {n} {n}.{was}"] < at[f"bgp {n} {n}.{now}"]
            assert goes_first == (outside_use != "kept")


def rename_interfaces():
    """Each interface is renamed while its filter is edited, and is still created whole."""

    def version(turn):
        return "".join(
            f"interface e{n}.{turn}\n filter A{n}\n mtu 1\nacl A{n}\n permit {turn}\n"
            for n in range(SIZE)
        )

    for turn, script in zip([1, 0], save(version(0), version(1))):
        whole = re.findall(rf"interface e(\d+)\.{turn}\n  filter A\1\n  mtu 1\n", script)
        assert len(whole) == SIZE


def create_ring_of_boxes():
    """Each box needs a name from the one before it, so just one can't be created whole."""
    boxes = "".join(f"box {n}\n group {(n + 1) % SIZE}\n peer {n}\n" for n in range(SIZE))
    apply, _ = save("", boxes, BOX_RULES)
    assert apply.count("box ") == SIZE + 1


def remove_lists_in_force():
    """Many ACLs are removed with a section that they use, whose neighbors have to go first."""
    neighbors = "".join(f"  neighbor {n}\n   filter {n}\n" for n in range(SIZE))
    lists = "".join(f"acl {n}\n from G\n" for n in range(SIZE))
    apply, _ = save("bgp\n peers\n  group G\n" + neighbors + lists, "", PEER_RULES)
    at = first_positions(apply)
    assert all(at[f"no neighbor {n}"] < at[f"acl {n}"] for n in range(SIZE))
    assert apply.count("no neighbor ") == SIZE


def carry_over_lists(count, size):
    """I add a line at the top of each ACL, and the router has one more at the bottom."""
    versions = [range(size), [*range(size), "last"], ["first", *range(size)]]
    script = carry(*(acls(count, ports) for ports in versions))
    assert script == "".join(f"acl A{n}\n  insert 1 permit {n}.first\nexit\n" for n in range(count))


def carry_over_shuffled_list(size):
    """The router has shuffled a long ACL, so all of it is one conflict. F3 keeps my side."""
    versions = [range(size), random.Random(0).sample(range(size), size), range(1, size)]
    base, shuffled, mine = (acls(1, ports) for ports in versions)
    router = Router(shuffled)
    router.run(carry(base, shuffled, mine, shown=b"F3", keys=CTRL_G + F3))
    assert router.sections == Router(mine).sections


# Each check, and its arguments.
CHECKS = [
    [rewrite_everything],
    [drop_one_line],
    *(
        [create_chain, shape, order]
        for shape in ["headers", "lines", "nested"]
        for order in ["in order", "shuffled"]
    ),
    [rotate_filters],
    [reverse_aliases],
    [replace_sections, SIZE, "absent"],
    [replace_sections, 2_000, "edited"],
    [replace_sections, 2_000, "kept"],
    [rename_interfaces],
    [create_ring_of_boxes],
    [remove_lists_in_force],
    [carry_over_lists, 20_000, 4],
    [carry_over_lists, 1, 90_000],
    [carry_over_shuffled_list, 90_000],
]


def main(names):
    unknown = set(names) - {check.__name__ for check, *_ in CHECKS}
    assert not unknown, f"there's no check called {unknown}"

    top = os.getcwd()
    for check, *arguments in CHECKS:
        if names and check.__name__ not in names:
            continue

        print(f"{check.__name__}({', '.join(map(repr, arguments))})", flush=True)
        with tempfile.TemporaryDirectory(dir=top) as folder:
            os.chdir(folder)
            check(*arguments)
            os.chdir(top)


if __name__ == "__main__":
    main(sys.argv[1:])
