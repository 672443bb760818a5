// Plain routers with fixed rules, for `generate` to fill. Each makes something common that random
// rules seldom give.
import ./model { Kind, Router, Rule }
import ./samples

// It has the example's rules, with any number of `bgp` sections and some tangled names besides.
pub fn example() -> Router { following(samples.many_bgp_rules()) }

// Its objects use each other in layers, as a real one's do. Without `has_one_bgp`, its `bgp`
// sections stand side by side, and can use each other's groups.
pub fn layered(has_one_bgp: Bool) -> Router {
  following("""
    replace address +address = <any>
    ordered prefixes +prefixes = <any>
    accumulate route @prefixes
    section acl +acl
      ordered from @address
      ordered to @prefixes
      ordered any
    section interface <any>
      replace filter in|out = @acl
    section bgp {if has_one_bgp { "=" } else { "" }} <any>
      section group +group
        replace filter in|out = @acl
      replace peer <any> = @group
    """)
}

// Its sections replace each other, and have names that are used outside them.
pub fn rivaling() -> Router {
  following("""
    section bgp = <any>
      section group +group
        replace filter = @acl
      replace peer <any> = @group
    section ospf a|b = +process
      replace filter = @acl
    section acl +acl
      ordered from @group
      ordered any
    section interface <any>
      replace filter = @acl
      replace peer <any> = @group
      replace in = @process
    """)
}

// Its lists can use each other in circles, some of which go through a section that defines no name.
// It starts with a few empty sections, so that most new lines go inside those.
pub fn circling() -> Router {
  inside = """
    ordered call @policy
    section group +group
      replace export = @policy
    section neighbor <any>
      replace export = @policy
      replace peer = @group
    """

  var device = following("""
    ordered prefixes +prefixes = <any>
    section policy +policy
      ordered call @policy
      ordered to @prefixes
      ordered from @group
    {section("bgp = <any>", [inside, section("family", [inside])])}
    """)

  run(edit device, "policy a; exit; policy b; exit; policy n2; exit")
  run(edit device, "bgp a; group a; exit; neighbor a; exit; family; group b; exit; exit; exit")
  device
}

// Its sections define no name themselves, but hold names that others can use. It starts with a few
// empty ones too.
pub fn boxed() -> Router {
  inside = """
    accumulate group +group
    replace filter = @acl
    ordered from @group
    """

  var device = following("""
    {section("box <any>", [inside, section("part <any>", [inside])])}
    section acl +acl
      ordered from @group
    """)

  run(edit device, "acl a; exit; box a; part a; exit; exit; box b; exit")
  device
}

const listing_rules = """
  ordered line <any>
  replace value = <any>
  section part
    ordered line <any>
    replace value = <any>
  """

// It has few settings besides its lists, so that those grow long.
pub fn listing() -> Router { following(listing_rules) }

// Its sections replace each other at several depths.
pub fn nesting() -> Router {
  var inside: Text = listing_rules
  for header in ["area = <any>", "vrf <any>", "view = <any>"] {
    inside = "{section(header, [inside])}\n{inside}"
  }

  following(section("process a|b = <any>", [inside]))
}

// The router has to accept each of the commands.
pub fn run(edit device: Router, commands: Str) {
  for given in commands.split(';') { expect device.obey(given) }
}

// The text of a `section` rule, with these rules below it.
fn section(pattern: Str, below: [Text]) -> Text {
  "section {pattern}\n{below.join("\n")}".replace("\n", "\n  ")
}

fn following(rule_file: Str) -> Router { Router { rules: read_rules(rule_file.lines()) } }

// Reads rules that are indented by two spaces. It doesn't call the program's reader, which the
// plain router is there to check.
fn read_rules(lines: [Str]) -> List<Rule> {
  var rules = List<Rule>()
  for at, line in lines {
    if line.is_empty() or line[0] is ' ' | '!' { continue }

    below = lines[at + 1..]
    end = below.find_where(other => not other.starts_with("  ")) else below.size
    words = line.words().map(word => copy word)
    rules.push(Rule {
      kind: Kind.from_name(words[0]) else panic("a rule begins with its kind"),
      words: words[1..].filter(word => word != "="),
      key_size: words[1..].find("="),
      inner: read_rules(below[..end].map(other => other[2..])),
    })
  }

  rules
}
