import random
import ./generate
import ./sample_routers
import ./samples

fn messages_for(text: Str) -> List<Text> { messages_under(samples.dialect(), text) }

fn messages_under(dialect: Rules, text: Str) -> List<Text> {
  samples.problems_under(dialect, text).map(problem => "{problem.number}: {problem.message}")
}

test "the example and an empty file are valid" {
  expect messages_for(each(samples.edge, "")).is_empty()
  expect samples.parsed(samples.edge).objects.has(Object { kind: "group", name: "TRANSIT" })
}

test "every line needs a rule in its own section" {
  expect messages_for("mtu 1500\ninterface a\n hostname b")
    == ["1: no rule allows this line here", "3: no rule allows this line here"]
}

test "only a section has lines below it" {
  expect messages_for("hostname a\n mtu 1")
    == ["2: this is indented below line 1, which isn't a section"]
}

test "only an ordered line can be repeated" {
  text = each("hostname a\nhostname b", "ntp server a\nntp  server a", "vlan 1\nvlan 1")
  expect messages_for(text) == ["2: line 1 already sets this"]
  expect messages_for("acl A\n remark --\n remark --").is_empty()
}

test "two sections that replace each other are a problem, whichever rule each follows" {
  dialect = Rules.parse("section bgp = <as>\nsection bgp = <as> view <name>")
  expect messages_under(dialect, "bgp 1\nbgp 2\nbgp 1 view a\nbgp 1")
    == [2, 3, 4].map(number => "{number}: line 1 already sets this")
}

test "sections replace each other only in one place, and by the same words before an =" {
  dialect = Rules.parse("""
    section vrf <name>
      section ospf v2|v3 = <process>
    section ospf v2
    section ospf v2 defaults
    replace ospf v2 = off
    section ospf v2|v3 = <process>
    """)

  text = each(
    "ospf v2 3\nvrf RED\n ospf v2 1\n ospf v3 1\nvrf BLUE\n ospf v2 2",
    "ospf v2 1\nospf v2\nospf v2 defaults\nospf v2 off",
  )

  expect messages_under(dialect, text).is_empty()
}

test "a name has to be defined, above or below, as the right kind" {
  expect messages_for("interface a\n filter in A\nacl A").is_empty()
  expect messages_for("interface a\n filter in A\npolicy A") == ["2: acl A isn't defined"]
}

test "a mistyped definition is reported once, and not at each use" {
  expect messages_for("ac A\n remark x\ninterface a\n filter in A")
    == ["1: no rule allows this line here"]
}

test "lines that each need the other to exist first are refused" {
  circle = "this is in a circle of names, where none can be created first"
  expect messages_for("alias A B\nalias B A\nalias C A") == ["1: {circle}", "2: {circle}"]
  expect messages_for("zone Z within Z") == ["1: {circle}"]
  expect messages_for("pool A includes B\npool B includes A\npool B").is_empty()
}

test "under any rules, a configuration is valid just when a plain router says so" (seed: u64) {
  var rng = random.new(seed)
  empty = generate.router(edit rng)
  dialect = Rules.parse(generate.rule_file(empty.rules))
  for _ in 0..10 {
    var plain = generate.filled(edit rng, empty, tries: 20, spread: 3)
    generate.scatter(edit rng, edit plain, tries: 3, spread: 3)
    text = generate.document(edit rng, plain.held)
    if plain.is_valid() {
      expect Config.parse(text, dialect) succeeds
    } else {
      expect Config.parse(text, dialect) fails Invalid { .. }
    }
  }
}

test "lines that fit their rules, and repeat nothing, are refused only for their names" (
  seed: u64,
) {
  var rng = random.new(seed)
  (empty, dialect) = (sample_routers.example(), samples.many_bgp_dialect())
  for _ in 0..10 {
    var plain = generate.filled(edit rng, empty, tries: 60, spread: 3)
    generate.scatter(edit rng, edit plain, tries: 10, spread: 3)
    messages = messages_under(dialect, generate.document(edit rng, plain.held))
    expect messages.all(message => message.contains("isn't defined") or message.contains("circle"))
  }
}

test "a line that only looks indented is refused, and not moved out of its section" {
  (blank, code) = each(("\r", "000D"), ("\x0c", "000C"), ("\u{a0}", "00A0"), ("\u{feff}", "FEFF"))
  expect messages_for("interface a\n{blank}  vlan 10")
    == ["2: this line has an invisible character, U+{code}"]
  expect messages_under(Rules.parse("replace = <any>..."), "\u{a0} a")
    == ["1: only spaces and tabs can indent a line"]
}

test "a stray carriage return can't hide a setting in a description or a comment" {
  text = each("interface a\n description x\r mtu 9000", "vlan 1\n! saved\rhostname a\r")
  expect messages_for(text) == ["2: this line has a carriage return or a form feed inside it"]
}

// Unicode's blanks, apart from the space, the tab and the line break, and then NOTES.md's list.
const invisible_ranges = [
  (0xb, 0xd),
  (0x85, 0x85),
  (0xa0, 0xa0),
  (0x1680, 0x1680),
  (0x2000, 0x200a),
  (0x2028, 0x2029),
  (0x202f, 0x202f),
  (0x205f, 0x205f),
  (0x3000, 0x3000),
  (0xad, 0xad),
  (0x200b, 0x200f),
  (0x202a, 0x202e),
  (0x2060, 0x2069),
  (0xfeff, 0xfeff),
]

// The numbers of the lines whose problem gives this character's code.
fn lines_naming(code: Int, dialect: Rules, text: Str) -> List<Text> {
  naming = messages_under(dialect, text)
    .filter(problem => { problem.contains("U+{code.hex(4).upper_ascii()}") })

  naming.map(problem => copy problem.cut(':').0)
}

test "an invisible character is a problem anywhere in a setting, but for a replaced value" {
  // Where the character spoils a word, the line follows no rule, or one that takes anything.
  dialect = Rules.parse("""
    section bgp = <as>
      replace filter <way> = <name>...
      {each("", "ordered <any>...")}
    ordered list <name> = <match>
    accumulate ntp <server>
    {each("", "accumulate <any>...")}
    """)

  // Each line, and the end of it that may hold one.
  lines = [("bgp 1", ""), ("  filter in ", "a b"), ("list L a", ""), ("ntp a", "")]
  for (first, last) in invisible_ranges {
    for code in first..=last {
      for index, (setting, value) in lines {
        line = setting + value
        for at in 0..=line.size {
          // A blank here is before the value, and anything else is part of it.
          if at == setting.size and not value.is_empty() { continue }

          var rows = lines.map(row => row.0 + row.1)
          rows[index] = "{line[..at]}{Char(u32(code))}{line[at..]} "
          expected: List<Text> = if at <= setting.size { ["{index + 2}"] } else { [] }
          expect lines_naming(code, dialect, "! top\n" + rows.join("\n")) == expected
        }
      }
    }
  }
}

test "no other character is called invisible" {
  dialect = Rules.parse("accumulate <any>...")
  for code in 0..=0xffff {
    char = Char.of(u32(code)) else continue
    is_listed = invisible_ranges.any(((first, last)) => first <= code <= last)
    expect lines_naming(code, dialect, "a{char}b").is_empty() != is_listed
  }
}

test "a replaced value, a comment or a blank line can hold an invisible character" {
  unseen = each("\u{a0}", "\u{ad}", "\u{200b}", "\u{feff}")
  expect messages_for(samples.edge.replace("uplink", "up{unseen}link")).is_empty()
  expect messages_for(samples.edge.replace("our provider", "our{unseen}provider")).is_empty()
  expect messages_for("vlan 1\n\u{a0}\u{200b}\n name a").is_empty()
}

test "an invisible character is its line's one problem, and hides no other line's" {
  expect messages_for("bogus\nvlan\u{a0}1\nbogus") == [
    "1: no rule allows this line here",
    "2: this line has an invisible character, U+00A0",
    "3: no rule allows this line here",
  ]
}
