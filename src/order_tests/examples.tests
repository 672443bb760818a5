// Examples of each rule of a script's order, in the order that README.md gives them.
import /src/rules { Rules }
import /src/samples { renumbered }
import /src/script { comes_before, commands, commands_under, many_bgp_commands }

const our_prefix = "prefix-list OURS permit 203.0.113.0"

fn moving_uplink(verb: Str, from: Str, to: Str) -> Text {
  "acl OUTSIDE; {verb} 3 permit udp any port 53; exit; interface {to}; description uplink; "
    + "ip 198.51.100.2/30; filter in OUTSIDE; exit; no interface {from}"
}

// Checks the script and its reverse, with the top-level parts of the text in each order. Each part
// is its old text and its new.
fn check_any_layout(dialect: Rules, parts: [(Str, Str)], apply: Str, revert: Str) {
  var mixed = List<(Str, Str)>()
  for part in parts { mixed.insert(each(0..=mixed.size), part) }
  (before, after) = (mixed.map(part => part.0).join("\n"), mixed.map(part => part.1).join("\n"))
  expect commands_under(dialect, before, after) == apply
  expect commands_under(dialect, after, before) == revert
}

// 1. Names.

test "a renamed object is created, then used, and then the old one is removed" {
  before = "acl OLD\n remark a\ninterface a\n filter in OLD"
  expect commands(before, "interface a\n filter in NEW\nacl NEW\n remark a")
    == "acl NEW; remark a; exit; interface a; filter in NEW; exit; no acl OLD"
}

test "objects are removed after the objects that use them" {
  before = "address X x\nacl A\n permit ip from X log\nvlan 1\nvlan 2\ninterface a\n filter in A"
  expect commands(before, "") == "no interface a; no acl A; no address X x; no vlan 1; no vlan 2"
}

test "an object that's in use is changed without ever being missing" {
  users = "\npolicy X\n accept prefix-list P\nacl A\n permit ip from H log"
  before = "address H a\nprefix-list P permit a{users}"
  expect commands(before, "address H b\nprefix-list P permit b{users}")
    == "prefix-list P permit b; address H b; delete 1 prefix-list P permit a"
}

test "sections that use each other are created empty, and unlinked to be removed" {
  pair = "policy A\n call B\n reject all\npolicy B\n call A\n reject all"
  expect commands("", pair).starts_with("policy A; exit; policy B; exit; policy A; call B")
  expect commands(pair, "")
    == "policy A; delete 1 call B; exit; policy B; delete 1 call A; exit; no policy A; no policy B"
}

test "a section that only uses its own names goes in one command" {
  expect commands("bgp 1\n group G\n neighbor n\n  group G", "") == "no bgp 1"
}

test "a definition can move to another section while it's in use" {
  before = "bgp 1\n group G\nbgp 2\n neighbor n\n  group G"
  expect many_bgp_commands(before, "bgp 2\n neighbor n\n  group G\n group G")
    == "bgp 2; group G; exit; exit; no bgp 1"
}

test "an object that nothing uses in between is removed before it's defined again" {
  inside = "\n neighbor n\n  group G\n group G"
  expect many_bgp_commands("bgp 1{inside}", "bgp 2{inside}")
    == "no bgp 1; bgp 2; group G; exit; neighbor n; group G; exit; exit"
}

test "of two old definitions, the one that can wait is the one that outlasts the use" {
  before = "bgp 1\n group G\n group H\nbgp 2\n group G\n neighbor n\n  group G"
  expect many_bgp_commands(before, "bgp 2\n group H\n neighbor n\n  group H")
    == "bgp 2; group H; exit; exit; no bgp 1; bgp 2; neighbor n; group H; exit; no group G; exit"
}

// 2. A list's first match.

test "a deny outlasts the permit below it, when both are deleted" {
  before = "acl A\n deny ip any bad\n permit ip any all"
  expect commands(before, "acl A\n permit ip any good")
    == "acl A; permit ip any good; delete 2 permit ip any all; delete 1 deny ip any bad; exit"
}

test "a circle isn't unlinked while it's still in use" {
  (prefix, user) = ("prefix-list P permit a", "bgp 1\n group G\n  policy in")
  circle = "policy A\n call B\n accept prefix-list P\npolicy B\n call A"
  script = commands(
    "{prefix}\nprefix-list P permit b\n{circle}\n{user} A",
    "{prefix}\npolicy C\n accept prefix-list P\n{user} C",
  )

  expect comes_before(script, "policy in C", each("delete 1 call A", "delete 1 call B"))
}

test "policies that call each other stay whole until nothing else calls them" {
  bgp = "bgp 64500\n group TRANSIT\n  policy out EXPORT"
  policies =
    "policy B\n call EXPORT\n call A\npolicy EXPORT\n call A\npolicy A\n call B\n accept all"
  script = commands(
    "{our_prefix}/24\n{policies}\n{bgp}",
    "{our_prefix}/25\npolicy EXPORT\n accept prefix-list OURS\n{bgp}",
  )

  expect script.starts_with(
    "{our_prefix}/25; delete 1 {our_prefix}/24; "
      + "policy EXPORT; accept prefix-list OURS; delete 1 call A; exit"
  )
}

test "a section that has to outlast a list's line gives up its uses of that list first" {
  dialect = Rules.parse("""
    section acl +acl
      ordered from @group
    section bgp
      section peers
        accumulate group +group
        ordered deny @acl
        ordered permit <address>
        section neighbor <address>
          replace filter = @acl
    """)

  (inside, released) = each(
    ("neighbor n\n   filter A", "no neighbor n"),
    ("permit x\n  deny A\n  permit y", "delete 3 permit y; delete 2 deny A"),
  )

  expect commands_under(dialect, "bgp\n peers\n  group G\n  {inside}\nacl A\n from G", "")
    == "bgp; peers; {released}; exit; exit; acl A; delete 1 from G; exit; no bgp; no acl A"
}

// 3. Finish before use. The reverse of such a script shows rule 5.

test "a filter is finished before it's attached, and detached before it's edited" {
  check_any_layout(
    samples.dialect(),
    [
      ("interface eth0", "interface eth0\n filter in MGMT"),
      ("acl MGMT\n deny ip any log", "acl MGMT\n permit tcp any port 22\n deny ip any log"),
    ],
    "acl MGMT; insert 1 permit tcp any port 22; exit; interface eth0; filter in MGMT; exit",
    "interface eth0; no filter in MGMT; exit; acl MGMT; delete 1 permit tcp any port 22; exit",
  )
}

test "one filter replaces another after its own edits, and before the other's" {
  (permit, deny) = ("permit tcp any port 22", "deny ip any log")
  (insert, delete) = ("insert 1 {permit}; exit", "delete 1 {permit}; exit")
  check_any_layout(
    samples.dialect(),
    [
      ("acl A\n {permit}\n {deny}", "acl A\n {deny}"),
      ("acl B\n {deny}", "acl B\n {permit}\n {deny}"),
      ("interface eth0\n filter in A", "interface eth0\n filter in B"),
      ("interface eth1\n filter in A", "interface eth1\n filter in A"),
    ],
    "acl B; {insert}; interface eth0; filter in B; exit; acl A; {delete}",
    "acl A; {insert}; interface eth0; filter in A; exit; acl B; {delete}",
  )
}

test "a filter isn't finished until the addresses that it uses are" {
  acl = "acl MGMT\n permit tcp from OFFICE port 22\n deny ip any log"
  check_any_layout(
    samples.dialect(),
    [
      ("interface eth0", "interface eth0\n filter in MGMT"),
      (acl, acl),
      ("address OFFICE 10.1.0.0/16", "address OFFICE 10.2.0.0/16"),
    ],
    "address OFFICE 10.2.0.0/16; interface eth0; filter in MGMT; exit",
    "interface eth0; no filter in MGMT; exit; address OFFICE 10.1.0.0/16",
  )
}

test "deleting one of the lines that define an object is an edit of it" {
  (ours, anyone) = ("prefix-list OURS permit 203.0.113.0/24", "prefix-list OURS permit 0.0.0.0/0")
  check_any_layout(
    samples.dialect(),
    [
      ("{ours}\n{anyone}", ours),
      ("policy EXPORT\n reject all", "policy EXPORT\n accept prefix-list OURS\n reject all"),
    ],
    "delete 2 {anyone}; policy EXPORT; insert 1 accept prefix-list OURS; exit",
    "policy EXPORT; delete 1 accept prefix-list OURS; exit; {anyone}",
  )
}

test "two aliases that swap places never name each other" {
  check_any_layout(
    Rules.parse("replace alias +alias = to @alias\nreplace alias +alias = host <address>"),
    [("alias A host 10.0.0.1", "alias A to B"), ("alias B to A", "alias B host 10.0.0.1")],
    "alias B host 10.0.0.1; alias A to B",
    "alias A host 10.0.0.1; alias B to A",
  )
}

test "filters that are exchanged are finished first, and their clash excuses nothing else" {
  before = "interface eth0\ninterface eth1\n filter in A\ninterface eth2\n filter in B\n"
    + "acl A\nacl B\nacl MGMT\n deny ip any log"
  after = "acl MGMT\n permit tcp any port 22\n deny ip any log\ninterface eth0\n filter in MGMT\n"
    + "interface eth1\n filter in B\ninterface eth2\n filter in A\nacl A\n remark a\nacl B\n remark b"

  (apply, revert) = (commands(before, after), commands(after, before))
  for script in [apply, revert] {
    expect comes_before(script, "remark a", "filter in A")
    expect comes_before(script, "remark b", "filter in B")
  }

  expect comes_before(apply, "insert 1 permit", "filter in MGMT")
  expect comes_before(revert, "no filter in MGMT", "delete 1 permit")
}

test "objects in a circle still wait for one outside it" {
  (prefix, other) = ("prefix-list P permit a", "policy B\n call A\n accept prefix-list P")
  before = "policy A\n{other}\n{prefix}\nprefix-list P permit b"
  expect commands(before, "policy A\n call B\n{other}\n{prefix}")
    == "delete 2 prefix-list P permit b; policy A; call B; exit"
}

test "a section that has to wait is still entered once" {
  (acl, inside) = ("acl A\n remark a", "\n mtu 1\n filter in A\n ip x")
  expect commands(each("acl A", "interface e\nacl A"), "interface e{inside}\n{acl}")
    == "acl A; remark a; exit; interface e; mtu 1; filter in A; ip x; exit"
  expect commands("{acl}\ninterface e{inside}", "acl A")
    == "no interface e; acl A; delete 1 remark a; exit"
}

// 4. Adding before removing, and creating a section whole. Sections that replace each other are in
// rival_sections.tests.

test "adding before removing wins over releasing, but replacing doesn't" {
  expect commands(
    "interface e\n filter in A\nacl A",
    "interface e\n filter out A\nacl A\n remark a",
  ) == "acl A; remark a; exit; interface e; filter out A; no filter in A; exit"

  before = "interface e\n filter in A\n filter out B\nacl A\nacl B"
  expect commands(before, "interface e\n filter out A\nacl A\n remark a\nacl B")
    == "interface e; no filter in A; exit; acl A; remark a; exit; interface e; filter out A; exit"
}

test "a whole new section waits with one of its lines, unless its header defines a name" {
  after = "acl A\n remark a\ninterface new\n filter in A\n ip x"
  expect commands("acl A\ninterface old\n filter in A", after)
    == "acl A; remark a; exit; interface new; filter in A; ip x; exit; no interface old"

  inside = "\n remark a\n deny ip from X log"
  expect commands("address X 1\nacl OLD{inside}", "address X 2\nacl NEW{inside}")
    == "acl NEW; remark a; exit; no acl OLD; address X 2; acl NEW; deny ip from X log; exit"
}

test "a new neighbor is created whole, after its policy is finished" {
  (from, to) = each((("1", "24"), ("5", "25")), (("5", "25"), ("1", "24")))
  [before, after] = [from, to].map(((host, bits)) => {
    samples.edge.replace("100.1\n", "100.{host}\n").replace("/24", "/{bits}")
  }) else panic("there are two")

  expect commands(before, after)
    == "{our_prefix}/{to.1}; delete 1 {our_prefix}/{from.1}; bgp 64500; "
      + "neighbor 198.51.100.{to.0}; remote-as 64501; group TRANSIT; exit; "
      + "no neighbor 198.51.100.{from.0}; exit"
}

test "a renamed interface is created whole, after its filter is finished" {
  edited =
    samples.edge.replace("eth0", "eth7").replace("  deny", "  permit udp any port 53\n  deny")
  expect commands(samples.edge, edited) == moving_uplink("insert", "eth0", "eth7")
  expect commands(edited, samples.edge) == moving_uplink("delete", "eth7", "eth0")
}

test "a section that replaces another is created whole" {
  expect commands(samples.edge, renumbered(64510).replace("/24", "/25"))
    == "{our_prefix}/25; no bgp 64500; delete 1 {our_prefix}/24; bgp 64510; group TRANSIT; "
      + "policy out EXPORT; exit; neighbor 198.51.100.1; remote-as 64501; group TRANSIT; exit; exit"
}

test "a section isn't created whole if an object has to be finished partway" {
  dialect = Rules.parse("""
    section box <n>
      accumulate group +group
      replace filter = @acl
    section acl +acl
      accumulate from @group
    """)

  text = "box 1\n group G\n filter A\nacl A\n from G"
  script = commands_under(dialect, "", text)
  expect comes_before(script, "group G", "from G") and comes_before(script, "from G", "filter A")
  _ = commands_under(dialect, text, "")
}

test "a section is created whole if a definition outside it can keep a name alive" {
  dialect = Rules.parse("""
    section bgp = <as>
      accumulate group +group
      section family
        accumulate group +group
        accumulate peer @group
    accumulate watch @group
    """)

  rest = "\n family\n  group G\n  peer G\n group G\nwatch G"
  expect commands_under(dialect, "bgp 1{rest}", "bgp 2{rest}")
    == "bgp 2; group G; exit; no bgp 1; bgp 2; family; group G; peer G; exit; exit"
}

// 5. Release before editing.

test "a release that can't come before one edit still comes before another" {
  (a, b, c) =
    ("acl A\n deny ip from X log", "acl B\n deny ip from X log", "acl C\n deny ip from X log")
  check_any_layout(
    samples.dialect(),
    [
      ("interface e0\n filter in A", "interface e0\n filter in B"),
      ("interface e1\n filter in B", "interface e1\n filter in C"),
      ("{a}\n{c}\n{b}\n remark 1\n remark 2", "{a}\n{c}\n{b}\n remark 1"),
      ("address X 1", "address X 2"),
    ],
    "address X 2; interface e1; filter in C; exit; "
      + "acl B; delete 3 remark 2; exit; interface e0; filter in B; exit",
    "address X 1; interface e0; filter in A; exit; "
      + "acl B; remark 2; exit; interface e1; filter in B; exit",
  )
}
