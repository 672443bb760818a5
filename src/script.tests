// How a script is written. Its order is tested in order_tests/, which uses these helpers too.
import ./router { Router }
import ./rules { Rules }
import ./samples

// Returns the commands on one line, once the router has shown that they work.
pub fn commands_under(dialect: Rules, before: Str, after: Str) -> Text {
  (was, now) = (Config.parse(before, dialect), Config.parse(after, dialect))
  script = Script.between(was, now)
  expect Router.new(was).after(script.text(), dialect).holds(now)
  script.rows.map(row => row.command.text()).join("; ")
}

pub fn commands(before: Str, after: Str) -> Text {
  commands_under(samples.dialect(), before, after)
}

pub fn many_bgp_commands(before: Str, after: Str) -> Text {
  commands_under(samples.many_bgp_dialect(), before, after)
}

pub fn comes_before(script: Str, first: Str, second: Str) -> Bool {
  script.cut_text(first).1 is some(rest) and rest.contains(second)
}

test "a script is indented like the configuration" {
  after = samples.parsed(samples.edge.replace("64501", "64502"))
  expect Script.between(samples.parsed(samples.edge), after).text()
    == "bgp 64500\n  neighbor 198.51.100.1\n    remote-as 64502\n  exit\nexit\n"
}

test "a section is entered once, for all of its edits" {
  expect commands("interface a\n mtu 1\n shutdown\ninterface b", "interface b\ninterface a\n mtu 2")
    == "interface a; mtu 2; no shutdown; exit"
}

test "a new section is written in full, and an old one goes in one command" {
  expect commands("vlan 1\n name a", "bgp 1\n neighbor a\n  remote-as 2\n neighbor b")
    == "bgp 1; neighbor a; remote-as 2; exit; neighbor b; exit; exit; no vlan 1"
}

test "each position allows for the commands before it" {
  before = "acl A\n remark a\n remark b\n remark c"
  expect commands(before, "acl A\n remark c\n remark a\n remark b\n remark d")
    == "acl A; insert 1 remark c; remark d; delete 4 remark c; exit"
}

test "a repeated line is told from its twin" {
  before = "acl A\n remark -\n remark b\n remark -"
  expect commands(before, "acl A\n remark -\n remark b") == "acl A; delete 3 remark -; exit"
}

test "a line replaces one that follows another rule, if they're the same before the =" {
  dialect = Rules.parse("""
    replace address +address = <prefix>
    replace address +address = range <from> <to>
    """)

  (single, range) = ("address A 10.0.0.1", "address A range 10.0.0.1 10.0.0.9")
  expect commands_under(dialect, single, range) == range
  expect commands_under(dialect, range, single) == single
}

test "a change of case is an edit, and its command has single spaces" {
  edited = samples.edge.replace("description uplink", "description   Uplink")
  expect commands(samples.edge, edited) == "interface eth0; description Uplink; exit"
  expect commands(edited, samples.edge) == "interface eth0; description uplink; exit"
}

test "commenting out a header gives its lines to the section above" {
  expect commands(samples.edge, samples.edge.replace("interface eth1", "! interface eth1"))
    == "interface eth0; mtu 9000; vlan 10; vlan 20; exit; no interface eth1"
}

test "a ! after a setting is part of it" {
  expect commands(samples.edge, samples.edge.replace("any log", "any log ! keep last"))
    == "acl OUTSIDE; deny ip any log ! keep last; delete 3 deny ip any log; exit"
}
