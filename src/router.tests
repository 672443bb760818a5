import random
import ./generate
import ./samples

fn run(start: Str, script: Str) -> Router {
  Router.new(samples.parsed(start)).after(script, samples.dialect())
}

fn gives(start: Str, script: Str, end: Str) -> Bool {
  run(start, script).holds(samples.parsed(end))
}

test "a line replaces, accumulates or goes last, as its rule says" {
  expect gives("hostname a", "hostname b", "hostname b")
  expect gives("ntp server a", "ntp server b\nntp server a", "ntp server b\nntp server a")
  expect gives("name-server a", "name-server b", "name-server a\nname-server b")
}

test "a line replaces one with the same key, whichever rule each follows" {
  dialect = Rules.parse("replace peer +peer = at <address>\nreplace peer +peer = off")
  start = Router.new(Config.parse("peer P at a", dialect))
  expect start.after("peer P off", dialect).holds(Config.parse("peer P off", dialect))
}

test "settings differ by a value, an order, a repeat or an empty section" {
  expect not gives("interface a\n mtu 1", "", "interface a\n mtu 2")
  expect not gives("name-server a\nname-server b", "", "name-server b\nname-server a")
  expect not gives("name-server a", "", "name-server a\nname-server a")
  expect not gives("vlan 1", "", "") and not gives("", "", "vlan 1")
}

test "ordered lines are inserted and deleted by position" {
  start = "name-server a\nname-server b"
  script = "insert 1 name-server b\ndelete 3 name-server b"
  expect gives(start, script, "name-server b\nname-server a")

  wrong = each("delete 2 name-server a", "delete 3 name-server a", "insert 4 name-server c")
  expect run(start, wrong) fails Refused { number: 1, reason: :no_such_line }
}

test "no removes just the line that it names, or a whole section" {
  expect gives("vlan 1\n name a\nhostname h", "no vlan 1\nno hostname h\nvlan 1\nexit", "vlan 1")
  expect run("hostname a", "no hostname b") fails Refused { reason: :no_such_line, .. }
}

test "an object can't be used before it exists, even by its own line" {
  expect run("", "interface a\nvlan 1\nexit") fails Refused { number: 2, reason: :undefined(_) }
  expect run("", "pool P includes P") fails Refused { reason: :undefined(_), .. }
}

test "an object can be removed only after its last use" {
  start = "acl A\nacl B\ninterface a\n filter in A\n filter out A"
  too_early = each("no acl A", "interface a\nno filter in A\nexit\nno acl A")
  expect run(start, too_early) fails Refused { reason: :in_use(_), .. }
  expect gives(start, "no interface a\nno acl A", "acl B")

  moved = "interface a\nfilter in B\nno filter out A\nexit\nno acl A"
  expect gives(start, moved, "acl B\ninterface a\n filter in B")
}

test "a section can't be removed while a name inside it is used outside it" {
  start = "bgp 1\n group G\n neighbor n\n  group G"
  expect gives(start, "no bgp 1", "")

  dialect = samples.many_bgp_dialect()
  device = Router.new(Config.parse(start + "\nbgp 2\n neighbor n\n  group G", dialect))
  expect device.after("no bgp 1", dialect) fails Refused { reason: :in_use(_), .. }
}

test "an object lasts until the last line that defines it goes" {
  start = "prefix-list P permit a\nprefix-list P permit b\npolicy X\n accept prefix-list P"
  script = "delete 1 prefix-list P permit a\ndelete 1 prefix-list P permit b"
  expect run(start, script) fails Refused { number: 2, reason: :in_use(_) }
}

test "a command has to suit its section and its kind of line" {
  script = each("mtu 1", "insert 1 hostname a", "no name-server a", "no", "\n")
  expect run("name-server a", script) fails Refused { reason: :bad_command, .. }
  expect run("", each("exit", "vlan 1")) fails Refused { reason: :unbalanced_exit, .. }
}

test "it agrees with a plain router, on any rules and commands" (seed: u64) {
  var rng = random.new(seed)
  var plain = generate.router(edit rng)
  dialect = Rules.parse(generate.rule_file(plain.rules))
  var simulated = Router.new(Config.parse("", dialect))
  for _ in 0..80 {
    was = copy plain
    given = generate.command(edit rng, plain, spread: 3)
    is_accepted = plain.obey(given)
    script = (was.path + [given] + List.filled(plain.path.size, "exit")).join("\n")
    if not is_accepted {
      expect simulated.after(script, dialect) fails Refused { number, .. }
        and number == was.path.size + 1
      continue
    }

    simulated = simulated.after(script, dialect)
    for other in [was, plain] {
      // Commands can leave a circle of names or two rival sections, which no configuration may
      // have.
      if not other.is_valid() { continue }
      settings = Config.parse(generate.document(edit rng, other.held), dialect)
      expect simulated.holds(settings) == (other.settings() == plain.settings())
    }
  }
}
