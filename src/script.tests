import ./router { Router }
import ./rules { Rules }
import ./samples

// Returns the commands on one line, once the router has shown that they work.
fn commands_under(dialect: Rules, before: Str, after: Str) -> Text {
  (was, now) = (Config.parse(before, dialect), Config.parse(after, dialect))
  script = Script.between(was, now)
  expect Router.new(was).after(script.text(), dialect).holds(now)
  script.rows.map(row => row.command.text()).join("; ")
}

fn commands(before: Str, after: Str) -> Text { commands_under(samples.dialect(), before, after) }

test "a script is indented like the configuration" {
  after = samples.parsed(samples.edge.replace("64501", "64502"))
  expect Script.between(samples.parsed(samples.edge), after).text()
    == "bgp 64500\n  neighbor 198.51.100.1\n    remote-as 64502\n  exit\nexit\n"
}

test "a section is entered once, for all of its edits" {
  expect commands("interface a\n mtu 1\n shutdown\ninterface b", "interface b\ninterface a\n mtu 2")
    == "interface a; mtu 2; no shutdown; exit"
}

test "a new section is written in full, and an old one goes in one command" {
  expect commands("vlan 1\n name a", "bgp 1\n neighbor a\n  remote-as 2\n neighbor b")
    == "bgp 1; neighbor a; remote-as 2; exit; neighbor b; exit; exit; no vlan 1"
}

test "each position allows for the commands before it" {
  before = "acl A\n remark a\n remark b\n remark c"
  expect commands(before, "acl A\n remark c\n remark a\n remark b\n remark d")
    == "acl A; insert 1 remark c; remark d; delete 4 remark c; exit"
}

test "a repeated line is told from its twin" {
  before = "acl A\n remark -\n remark b\n remark -"
  expect commands(before, "acl A\n remark -\n remark b") == "acl A; delete 3 remark -; exit"
}

test "a renamed object is created, then used, and then the old one is removed" {
  before = "acl OLD\n remark a\ninterface a\n filter in OLD"
  expect commands(before, "interface a\n filter in NEW\nacl NEW\n remark a")
    == "acl NEW; remark a; exit; interface a; filter in NEW; exit; no acl OLD"
}

test "objects are removed after the objects that use them" {
  before = "address X x\nacl A\n permit ip from X log\nvlan 1\nvlan 2\ninterface a\n filter in A"
  expect commands(before, "") == "no interface a; no acl A; no address X x; no vlan 1; no vlan 2"
}

test "an object that's in use is changed without ever being missing" {
  users = "\npolicy X\n accept prefix-list P\nacl A\n permit ip from H log"
  before = "address H a\nprefix-list P permit a{users}"
  expect commands(before, "address H b\nprefix-list P permit b{users}")
    == "prefix-list P permit b; address H b; delete 1 prefix-list P permit a"
}

test "sections that use each other are created empty, and unlinked to be removed" {
  pair = "policy A\n call B\n reject all\npolicy B\n call A\n reject all"
  expect commands("", pair).starts_with("policy A; exit; policy B; exit; policy A; call B")
  expect commands(pair, "")
    == "policy A; delete 1 call B; exit; policy B; delete 1 call A; exit; no policy A; no policy B"
}

test "a section that only uses its own names goes in one command" {
  expect commands("bgp 1\n group G\n neighbor n\n  group G", "") == "no bgp 1"
}

test "a definition can move to another section while it's in use" {
  before = "bgp 1\n group G\nbgp 2\n neighbor n\n  group G"
  expect commands(before, "bgp 2\n neighbor n\n  group G\n group G")
    == "bgp 2; group G; exit; exit; no bgp 1"
}

test "a deny outlasts the permit below it, when both are deleted" {
  before = "acl A\n deny ip any bad\n permit ip any all"
  expect commands(before, "acl A\n permit ip any good")
    == "acl A; permit ip any good; delete 2 permit ip any all; delete 1 deny ip any bad; exit"
}

test "a line replaces one that follows another rule, if they're the same before the =" {
  dialect = Rules.parse("""
    replace address +address = <prefix>
    replace address +address = range <from> <to>
    """)

  (single, range) = ("address A 10.0.0.1", "address A range 10.0.0.1 10.0.0.9")
  expect commands_under(dialect, single, range) == range
  expect commands_under(dialect, range, single) == single
}
