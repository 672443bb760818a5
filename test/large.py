#!/usr/bin/env python3
"""Edits a 90,000-line configuration in the built program, $PROGRAM, and replays what it saves on a
second simulated router, which shares no code with the program's."""
import collections
import contextlib
import fcntl
import os
import pathlib
import pty
import random
import re
import select
import struct
import subprocess
import termios
import time

RULES = """
replace hostname = <name>
section acl +acl
  ordered permit <port>
  ordered call @acl
section interface <name>
  replace mtu = <bytes>
  replace filter = @acl
  accumulate tag <tag>
"""
SIZE = 10_000


def configuration(prefix, mtu, ports):
    """A ring of ACLs that call each other, an interface for each, and one very long ACL."""
    lines = []
    for n in range(SIZE):
        lines += [f"interface e{n}", f" mtu {mtu}", f" filter {prefix}{n}", f" tag {prefix}", " tag x"]
        lines += [f"acl {prefix}{n}", f" call {prefix}{(n + 1) % SIZE}", f" permit {n}"]
    return "\n".join(lines + ["acl LONG"] + [f" permit {port}" for port in ports])


class Router:
    """Knows just RULES. Each section is a dict of its settings and a list of its ordered lines."""

    def __init__(self, text):
        self.sections = {"": ({}, [])}
        self.users = collections.Counter()
        for line in text.splitlines():
            if not line.startswith(" "):
                self.header = ""
            self.add(line.split())
        self.header = ""

    def count(self, words, change):
        if words[0] in ("call", "filter"):
            self.users[words[1]] += change

    def add(self, words, position=None):
        settings, ordered = self.sections[self.header]
        self.count(words, 1)
        if words[0] in ("acl", "interface"):
            assert self.header == "", words
            self.header = " ".join(words)
            self.sections.setdefault(self.header, ({}, []))
        elif words[0] in ("permit", "call"):
            ordered.insert(len(ordered) if position is None else position - 1, words)
        else:
            if key(words) in settings:
                self.count(settings[key(words)], -1)
            settings[key(words)] = words

    def remove(self, words, position=None):
        settings, ordered = self.sections[self.header]
        self.count(words, -1)
        if words[0] in ("acl", "interface"):
            assert self.header == "", words
            settings, ordered = self.sections.pop(" ".join(words))
            for inner in [*settings.values(), *ordered]:
                self.count(inner, -1)
            assert self.users[words[1]] == 0, words
        else:
            assert words == (ordered.pop(position - 1) if position else settings.pop(key(words)))

    def run(self, script):
        for words in map(str.split, script.splitlines()):
            if words[0] == "exit":
                self.header = ""
            elif words[0] == "no":
                self.remove(words[1:])
            elif words[0] == "delete":
                self.remove(words[2:], int(words[1]))
            else:
                assert words[-2] not in ("call", "filter") or f"acl {words[-1]}" in self.sections
                self.add(words[-2:], int(words[1]) if words[0] == "insert" else None)


def key(words):
    return tuple(words) if words[0] == "tag" else words[0]


def press(keyboard, keys, expected):
    started, output = time.monotonic(), b""
    os.write(keyboard, keys)
    while expected not in output:
        assert select.select([keyboard], [], [], 50)[0], f"it didn't show {expected}"
        output += os.read(keyboard, 65536)
    print(f"{expected.decode()} after {time.monotonic() - started:.2f} s")


@contextlib.contextmanager
def editor(name, *flags):
    """Runs the program on a terminal of its own, and gives that terminal's keyboard."""
    keyboard, terminal = pty.openpty()
    fcntl.ioctl(terminal, termios.TIOCSWINSZ, struct.pack("4H", 24, 80, 0, 0))
    command = [os.environ["PROGRAM"], name, "rules", *flags, "--out", "saved"]
    program = subprocess.Popen(command, stdin=terminal, stdout=terminal, umask=0)
    os.close(terminal)
    try:
        yield keyboard
    finally:
        program.kill()
        program.wait()


def save(name, original, edited, rules=RULES):
    """Has the program save a change, with a hostname typed in, and returns its two scripts."""
    for file, text in [("rules", rules), (name, original), ("edited", edited)]:
        pathlib.Path(file).write_text(text)

    with editor(name, "--resume", "edited") as keyboard:
        press(keyboard, b"", b"commands")
        press(keyboard, b"hostname core-router-one\r\x13", b"Saved")

    # Even with no umask, only the owner can read a save.
    saved = pathlib.Path(f"saved/{name}-1")
    assert saved.stat().st_mode & 0o777 == 0o700
    modes = {path.name: path.stat().st_mode & 0o777 for path in saved.iterdir()}
    assert modes == dict.fromkeys(["apply.txt", "revert.txt", "edited.conf", "original.conf"], 0o600)
    assert (saved / "original.conf").read_text() == original
    return (saved / "apply.txt").read_text(), (saved / "revert.txt").read_text()


original = configuration("OLD", 1500, range(SIZE))
edited = configuration("NEW", 9000, reversed(range(SIZE)))
apply, revert = save("core", original, edited)
router = Router(original)
router.run(apply)
assert router.sections == Router("hostname core-router-one\n" + edited).sections
router.run(revert)
assert router.sections == Router(original).sections

# With every section moved, one line dropped from the long ACL still takes just one command.
sections = re.split(r"\n(?! )", original.replace("\n permit 5000\n permit 5001", "\n permit 5001"))
apply, revert = save("edge", original, "\n".join(reversed(sections)))
assert apply == "hostname core-router-one\nacl LONG\n  delete 5001 permit 5000\nexit\n"
assert revert == "acl LONG\n  insert 5001 permit 5000\nexit\nno hostname core-router-one\n"

# Long chains, in which each zone needs the one before it, and something in it uses the one after.
ZONE_RULES = """
replace hostname = <name>
accumulate zone +zone
section zone +zone within @zone
  accumulate peer @zone
accumulate zone +zone beside @zone
section site @zone
  accumulate zone +zone
  accumulate peer @zone
"""
LINKS = 30_000


def check_chain(name, links):
    edited = "\n".join(["zone 0", f"zone {LINKS + 1}", *links])
    apply, _ = save(name, "", edited, ZONE_RULES)
    assert set(map(str.strip, edited.splitlines())) <= set(map(str.strip, apply.splitlines()))


for shape, link in [
    ("headers", "zone {1} within {0}\n peer {2}"),
    ("lines", "zone {1} beside {0}\nzone {0} beside {1}"),
    ("nested", "site {0}\n zone {1}\n peer {2}"),
]:
    links = [link.format(n, n + 1, n + 2) for n in range(LINKS)]
    check_chain(shape, links)
    check_chain(f"{shape}-shuffled", random.Random(0).sample(links, LINKS))

# One clash that takes in a whole long script.
CLASH_RULES = RULES + "replace alias +alias = host\nreplace alias +alias = to @alias\n"


def rotated(turn):
    return "\n".join(
        f"interface e{n}\n filter A{(n + turn) % SIZE}\nacl A{n}\n permit {n}.{turn}"
        for n in range(SIZE)
    )


# Each interface takes the next one's ACL, so just one of those has to be edited while in use.
for turn, script in zip([1, 0], save("ring", rotated(0), rotated(1), CLASH_RULES)):
    at = {command.strip(): index for index, command in enumerate(script.splitlines())}
    in_use = 0
    for n in range(SIZE):
        first, last = at[f"permit {n}.{turn}"], at[f"delete 1 permit {n}.{1 - turn}"]
        assert first < last < at[f"filter A{n}"]
        in_use += first < at[f"filter A{(n + (1 if turn else -1)) % SIZE}"]
    assert in_use == 1

# A chain of aliases is turned round, starting from its new end.
up = ["alias 0 host"] + [f"alias {n + 1} to {n}" for n in range(LINKS)]
down = [f"alias {LINKS} host"] + [f"alias {n} to {n + 1}" for n in reversed(range(LINKS))]
scripts = save("aliases", "\n".join(up), "\n".join(sorted(down)), CLASH_RULES)
for wanted, script in zip([down, up], scripts):
    assert [command for command in script.splitlines() if "hostname" not in command] == wanted

# Many sections are replaced at once. A use outside one is absent, edited or kept.
SWAP_RULES = """
replace hostname = <name>
section bgp <vrf> = +process
  accumulate group +group
  accumulate peer @group
replace export <vrf> = @process
accumulate watch @group
"""


def processes(count, number, outside):
    section = "bgp {0} {0}.{1}\n group G{0}\n peer G{0}\n" + outside
    return "".join(section.format(n, number) for n in range(count))


for name, count, outside in [
    ("swaps", SIZE, ""),
    ("exports", 2_000, "export {0} {0}.{1}\n"),
    ("kept", 2_000, "watch G{0}\n"),
]:
    scripts = save(name, processes(count, 1, outside), processes(count, 2, outside), SWAP_RULES)
    for (was, now), script in zip([(1, 2), (2, 1)], scripts):
        at = {command: index for index, command in reversed(list(enumerate(script.splitlines())))}
        for n in range(count):
            assert (at[f"no bgp {n} {n}.{was}"] < at[f"bgp {n} {n}.{now}"]) == (name != "kept")


def renamed(turn):
    return "".join(
        f"interface e{n}.{turn}\n filter A{n}\n mtu 1\nacl A{n}\n permit {turn}\n" for n in range(SIZE)
    )


# Each interface is renamed while its filter is edited, and is still created whole.
for turn, script in zip([1, 0], save("renamed", renamed(0), renamed(1))):
    assert len(re.findall(rf"interface e(\d+)\.{turn}\n  filter A\1\n  mtu 1\n", script)) == SIZE

# Each box needs a name from the one before it, in a ring, so just one can't be created whole.
BOX_RULES = """
replace hostname = <name>
section box <n>
  accumulate group +group
  replace peer = @group
"""
boxes = "".join(f"box {n}\n group {(n + 1) % SIZE}\n peer {n}\n" for n in range(SIZE))
apply, _ = save("boxes", "", boxes, BOX_RULES)
assert apply.count("box ") == SIZE + 1

# Many ACLs are removed with a section that they use, whose neighbors have to let go of them first.
PEER_RULES = """
replace hostname = <name>
section acl +acl
  ordered from @group
section bgp
  section peers
    accumulate group +group
    section neighbor <n>
      replace filter = @acl
"""
peers = "bgp\n peers\n  group G\n" + "".join(f"  neighbor {n}\n   filter {n}\n" for n in range(SIZE))
apply, _ = save("peers", peers + "".join(f"acl {n}\n from G\n" for n in range(SIZE)), "", PEER_RULES)
at = {command.strip(): index for index, command in enumerate(apply.splitlines())}
assert all(at[f"no neighbor {n}"] < at[f"acl {n}"] for n in range(SIZE))


def carry(name, base, router, mine, shown=b"commands", keys=b""):
    """Has the program carry my edits over, and returns the script that it saves after those keys."""
    folder = pathlib.Path(f"{name}-earlier")
    folder.mkdir()
    (folder / "original.conf").write_text(base)
    (folder / "edited.conf").write_text(mine)
    pathlib.Path(name).write_text(router)
    pathlib.Path("rules").write_text(RULES)
    started = time.monotonic()
    with editor(name, "--carry", str(folder)) as keyboard:
        press(keyboard, b"", shown)
        assert time.monotonic() - started < 10
        press(keyboard, keys + b"\x13", b"Saved")

    assert sorted(path.name for path in folder.iterdir()) == ["edited.conf", "original.conf"]
    return pathlib.Path(f"saved/{name}-1/apply.txt").read_text()


def acls(count, ports):
    return "".join(
        f"acl A{n}\n" + "".join(f"  permit {n}.{port}\n" for port in ports) for n in range(count)
    )


# I add a line at the top of each ACL, and the router has one more at the bottom.
for count, size in [(20_000, 4), (1, 90_000)]:
    versions = [range(size), [*range(size), "last"], ["first", *range(size)]]
    script = carry(f"acls{count}", *(acls(count, ports) for ports in versions))
    assert script == "".join(f"acl A{n}\n  insert 1 permit {n}.first\nexit\n" for n in range(count))

# The router has shuffled that long ACL, so all of it is one conflict. F3 keeps my side.
base, shuffled, mine = range(90_000), random.Random(0).sample(range(90_000), 90_000), range(1, 90_000)
versions = [acls(1, ports) for ports in [base, shuffled, mine]]
script = carry("shuffled", *versions, shown=b"F3", keys=b"\x07\x1bOR")
router = Router(versions[1])
router.run(script)
assert router.sections == Router(versions[2]).sections
