import ./router { Router }
import ./samples

// Returns the commands on one line, once the router has shown that they work.
fn commands(before: Str, after: Str) -> Text {
  (was, now) = (samples.parsed(before), samples.parsed(after))
  script = Script.between(was, now)
  expect Router.new(was).after(script.text(), samples.dialect()).holds(now)
  script.rows.map(row => row.command.text()).join("; ")
}

test "a script is indented like the configuration" {
  after = samples.parsed(samples.edge.replace("64501", "64502"))
  expect Script.between(samples.parsed(samples.edge), after).text()
    == "bgp 64500\n  neighbor 198.51.100.1\n    remote-as 64502\n  exit\nexit\n"
}

test "a section is entered once, for all of its edits" {
  expect commands("interface a\n mtu 1\n shutdown\ninterface b", "interface b\ninterface a\n mtu 2")
    == "interface a; mtu 2; no shutdown; exit"
}

test "a new section is written in full, and an old one goes in one command" {
  expect commands("vlan 1\n name a", "bgp 1\n neighbor a\n  remote-as 2\n neighbor b")
    == "bgp 1; neighbor a; remote-as 2; exit; neighbor b; exit; exit; no vlan 1"
}

test "each position allows for the commands before it" {
  before = "acl A\n remark a\n remark b\n remark c"
  expect commands(before, "acl A\n remark c\n remark a\n remark b\n remark d")
    == "acl A; insert 1 remark c; remark d; delete 4 remark c; exit"
}

test "a repeated line is told from its twin" {
  before = "acl A\n remark -\n remark b\n remark -"
  expect commands(before, "acl A\n remark -\n remark b") == "acl A; delete 3 remark -; exit"
}
