// Examples of a script's order where one section replaces another.
import /src/rules { Rules }
import /src/samples { renumbered, renumbering }
import /src/script { comes_before, commands, commands_under, many_bgp_commands }

const vrf_rules = """
  section vrf <name>
    section ospf v2|v3 = <process>
      replace cost = <n>
  """

// Under rules that let a line outside the `bgp` section use a name that's inside it.
fn peering_commands(before: Str, after: Str) -> Text {
  dialect = Rules.parse("""
    section bgp = <as-number>
      accumulate group +group
    accumulate watch @group
    replace peer <address> = @group
    ordered prefer @group
    replace alias +group = @group
    section ospf = +group
    """)

  commands_under(dialect, before, after)
}

// Sections whose names are used only inside them.

test "a section is removed before the one that replaces it is created" {
  expect commands(samples.edge, renumbered(64510)) == renumbering(64500, 64510)
  expect commands(renumbered(64510), samples.edge) == renumbering(64510, 64500)

  // Without an `=`, it goes first only because its group has to be finished before it's used again.
  expect many_bgp_commands(samples.edge, renumbered(64510)) == renumbering(64500, 64510)
  expect many_bgp_commands("bgp 1\n group G", "bgp 2\n group G")
    == "bgp 2; group G; exit; exit; no bgp 1"
}

test "an = makes no difference to editing, adding or removing a section" {
  without_bgp = samples.edge.cut_text("bgp 64500").0
  expect commands(samples.edge, without_bgp) == "no bgp 64500"

  edited: Text = each(copy without_bgp, samples.edge.replace("64501", "64502"))
  expect commands(samples.edge, edited) == many_bgp_commands(samples.edge, edited)
  expect commands(edited, samples.edge) == many_bgp_commands(edited, samples.edge)
}

test "other lines are still added before a section is replaced, and removed after" {
  expect commands(samples.edge, renumbered(64510).replace("192.0.2.11", "192.0.2.12"))
    == "ntp server 192.0.2.12; {renumbering(64500, 64510)}; no ntp server 192.0.2.11"
}

test "a policy that both sections use is edited while neither does" {
  inside = "\n group G\n  policy in P"
  expect commands("policy P\nbgp 1{inside}", "policy P\n reject all\nbgp 2{inside}")
    == "no bgp 1; policy P; reject all; exit; bgp 2; group G; policy in P; exit; exit"
}

test "a section is replaced inside another, and its neighbors are left alone" {
  others = "\n  cost 10\n ospf v3 1\nvrf BLUE\n ospf v2 1"
  (from, to) = each((1, 7), (7, 1))
  (before, after) = ("vrf RED\n ospf v2 {from}{others}", "vrf RED\n ospf v2 {to}{others}")
  expect commands_under(Rules.parse(vrf_rules), before, after)
    == "vrf RED; no ospf v2 {from}; ospf v2 {to}; cost 10; exit; exit"
}

test "two sections are replaced one after the other" {
  before = "vrf A\n ospf v2 1\n  cost 5\n ospf v3 1\n  cost 6"
  expect commands_under(Rules.parse(vrf_rules), before, before.replace("1", "7"))
    == "vrf A; no ospf v2 1; ospf v2 7; cost 5; exit; no ospf v3 1; ospf v3 7; cost 6; exit; exit"
}

// Sections whose names are used outside.

test "uses outside a replaced section go before it does, and come after the new one" {
  expect peering_commands("bgp 1\n group G\nwatch G", "bgp 2\n group H\nwatch H")
    == "no watch G; no bgp 1; bgp 2; group H; exit; watch H"

  (unwatched, watched) = ("bgp 1\n group G", "bgp 2\n group G\nwatch G")
  expect peering_commands(unwatched, watched) == "no bgp 1; bgp 2; group G; exit; watch G"
  expect peering_commands(watched, unwatched) == "no watch G; no bgp 2; bgp 1; group G; exit"
}

test "the new section comes first if a name in the old one stays in use" {
  expect peering_commands("bgp 1\n group G\nwatch G", "bgp 2\n group G\nwatch G")
    == "bgp 2; group G; exit; no bgp 1"
}

test "the new section comes first if a list's first match needs that" {
  expect peering_commands("bgp 1\n group G\nprefer G", "bgp 2\n group H\nprefer H")
    == "bgp 2; group H; exit; prefer H; delete 1 prefer G; no bgp 1"
}

test "the new section comes first if an object couldn't otherwise be finished before its use" {
  before = "bgp 1\n group G\nospf O\nalias A O\npeer p G"
  expect peering_commands(before, "bgp 2\n group H\nospf O\nalias A H\npeer p A")
    == "bgp 2; group H; exit; alias A H; peer p A; no bgp 1"
}

test "a line that goes from an old section's name to a new one's is taken away in between" {
  expect peering_commands("ospf 1\npeer p 1", "ospf 2\npeer p 2")
    == "no peer p 1; no ospf 1; ospf 2; exit; peer p 2"
}

test "a line isn't taken away if it defines a name" {
  expect peering_commands("ospf 1\nalias A 1\nwatch A", "ospf 2\nalias A 2\nwatch A")
    == "ospf 2; exit; alias A 2; no ospf 1"
}

test "a line isn't taken away for sections that overlap anyway, and those excuse no others" {
  script = peering_commands(
    "bgp 1\n group G\n group K\nwatch K\npeer p G\nospf 1\npeer q 1",
    "bgp 2\n group H\n group K\nwatch K\npeer p H\nospf 2\npeer q 2",
  )

  expect comes_before(script, "bgp 2", "no bgp 1") and not script.contains("no peer p")
  expect comes_before(script, "no ospf 1", "ospf 2")
}

test "another definition keeps a name alive, so that a replaced section needn't wait" {
  dialect = Rules.parse("""
    section zone = +x
    accumulate pool +x
    ordered list +y = @x
    accumulate use @x
    section peer +x
      accumulate alias +x
    """)

  before = "peer C\n alias A\n alias B\npool B\nuse A\nzone A"
  script = commands_under(dialect, before, "pool B\nlist L B\nzone B")
  expect comes_before(script, "no zone A", "zone B")
  expect comes_before(script, "zone B", each("no use A", "no peer C"))
}

test "a line that uses the name that it defines follows the new section's other definition" {
  dialect = Rules.parse("""
    section zone = <n>
      section pool +x
        accumulate use @x
      ordered alias +x = @x
    replace alias +x = @x
    section spare
      accumulate pool +x
    accumulate watch @x
    """)

  before = "alias A B\nwatch A\nzone 1\n pool B\nwatch B\nalias B A"
  after = "watch B\nspare\n pool A\nzone 2\n alias B B\n pool B\n  use B"
  expect commands_under(dialect, before, after)
    == "spare; pool A; exit; no zone 1; zone 2; pool B; exit; alias B B; pool B; use B; exit; "
      + "exit; no watch A; no alias A B; no alias B A"
}
