// Random configurations, with few names so that they often collide.
import random { Rng }
import ./generate
import ./model
import ./order_model
import ./sample_routers
import ./samples

test "there are working scripts between any two configurations" (seed: u64) {
  var rng = random.new(seed)
  empty = sample_routers.example()
  before = generate.filled(edit rng, empty, tries: 60, spread: 3)
  for _ in 0..10 {
    _ = check_plan(edit rng, before, generate.filled(edit rng, empty, tries: 60, spread: 3))
  }
}

test "reordering lines whose order doesn't matter produces no commands" (seed: u64) {
  var rng = random.new(seed)
  plain = generate.filled(edit rng, sample_routers.example(), tries: 60, spread: 3)
  planned = check_plan(edit rng, plain, plain)
  expect planned.apply.text() == "" and planned.revert.text() == ""
}

test "the rehearsal rejects a pair if either script does too little or is refused" {
  original = Original.parse("vlan 1", samples.dialect())
  edited = samples.parsed("vlan 2")
  good = original.change_to("vlan 2")
  empty = original.change_to("vlan 1").apply
  expect original.rehearses(good, edited)
  expect not original.rehearses(Change { ..good, apply: each(empty, good.revert) }, edited)
  expect not original.rehearses(Change { ..good, revert: each(empty, good.apply) }, edited)
  expect not original.rehearses(Change { ..good, apply: empty, revert: empty }, edited)
}

// Plans from documents in a random order, and runs both scripts on the plain router.
fn check_plan(edit rng: Rng, before: model.Router, after: model.Router) -> Change {
  dialect = Rules.parse(generate.rule_file(before.rules))
  original = Original.parse(generate.document(edit rng, before.held), dialect)
  edited = generate.document(edit rng, after.held)
  planned = original.change_to(edited)
  expect planned.edited_text == edited

  var plain = copy before
  check_script(edit plain, planned.apply, after)
  check_script(edit plain, planned.revert, before)
  planned
}

fn check_script(edit plain: model.Router, script: Script, target: model.Router) {
  (start, end) = (plain.settings(), target.settings())
  var had_rivals = false
  for given in script.text().lines() {
    expect plain.obey(given)
    if plain.has_rivals() { had_rivals = true }

    // A setting that wasn't edited is never disturbed, even partway through.
    now = plain.settings()
    expect start.all((place, lines) => end.get(place) != lines or now.get(place) == lines)
  }

  expect plain.path.is_empty() and plain.settings() == end
  expect had_rivals == not script.overlaps.is_empty()
}

test "under any rules, a plain router goes between two configurations and back" (seed: u64) {
  var rng = random.new(seed)
  empty = generate.router(edit rng)
  for spread in [1, 2, 3] {
    before = generate.filled(edit rng, empty, tries: 40, spread)
    _ = check_plan(edit rng, before, generate.filled(edit rng, empty, tries: 40, spread))
  }
}

test "under any rules, small edits to a large configuration disturb nothing else" (seed: u64) {
  var rng = random.new(seed)
  before = generate.filled(edit rng, generate.router(edit rng), tries: 400, spread: 12)
  var after = copy before
  for _ in 0..4 {
    generate.edit_once(edit rng, edit after, spread: 12)
    planned = check_plan(edit rng, before, after)
    expect planned.apply.rows.is_empty() == (before.settings() == after.settings())
  }
}

test "under any rules, order, spacing and comments produce no commands" (seed: u64) {
  var rng = random.new(seed)
  plain = generate.filled(edit rng, generate.router(edit rng), tries: 80, spread: 4)
  planned = check_plan(edit rng, plain, plain)
  expect planned.apply.text() == "" and planned.revert.text() == ""
}

// With rules that take any line, so that a misread one isn't refused by luck.
test "an odd blank in the layout is refused, or else changes no setting" {
  dialect = Rules.parse("section interface <name>\n ordered <any>...\naccumulate <any>...")
  text = "! note\na 1\ninterface x\n  b 2\n  c 3\nd 4"
  original = Original.parse(text, dialect)
  for code in 0..=0xffff {
    char = Char.of(u32(code)) else continue
    blank = "{char}"
    if not blank.is_blank() or char is ' ' | '\t' | '\n' { continue }

    // On a line of its own, it has to be accepted.
    expect original.change_to(text.replace("\n", "\n{blank}\n")).apply.text() == ""

    var variants: List<Text> = [text.replace("\n", "\n{blank}"), text.replace("\n ", "\n {blank}")]
    if char is '\r' | '\x0c' { variants.push(text.replace("\n", blank)) }
    for variant in variants {
      commands = original.change_to(variant).apply.text() catch config.Invalid(_) { "refused" }
      expect commands is "" | "refused"
    }
  }
}

// The line that decides a packet which matches just those two.
fn first_match(lines: [Text], one: Str, other: Str) -> Text? {
  lines.first_where(line => line == one or line == other)
}

test "partway through a script, a list decides as its old or its new version does" (seed: u64) {
  var rng = random.new(seed)

  // The lines use a name, as an ACL's do, or all define one, as a prefix list's do.
  rule = model.Rule {
    kind: :ordered,
    words: ["line", each("@x", "+x"), "<any>"],
    key_size: none,
    inner: [],
  }

  name = model.Rule { ..rule, kind: :accumulate, words: ["name", "+x"] }
  user = model.Rule { ..name, words: ["user", "+y", "@x"] }
  versions = List.filled_by(2, _ => {
    var version = model.Router { rules: [rule, name, user] }
    if rng.chance(0.8) { _ = version.obey("name A") }
    for _ in 0..rng.below(8) { _ = version.obey("line A {rng.below(8)}") }
    _ = version.obey("user {rng.below(2)} A")
    version
  })

  planned = check_plan(edit rng, versions[0], versions[1])
  place = model.Place { path: [], key: "list " }
  ends = versions.map(version => copy (version.settings().get(place) else []))
  var plain = copy versions[0]
  for given in (planned.apply.text() + planned.revert.text()).lines() {
    expect plain.obey(given)
    now = plain.settings().get(place) else []
    for one in ends.join([]) {
      for other in ends.join([]) {
        expect ends.any(end => first_match(end, one, other) == first_match(now, one, other))
      }
    }
  }
}

// A replace rule for each key of up to two words.
fn replace_rules(value_words: [Text]) -> List<model.Rule> {
  words: List<Text> = ["a", "b", "a|b", "<any>", "+x", "+y", "@x"]
  var keys: List<List<Text>> = [[]]
  for first in words {
    keys.push([first])
    for second in words {
      if first[0] != '+' or second[0] != '+' { keys.push([first, second]) }
    }
  }

  keys.map(key => model.Rule {
    kind: :replace,
    words: key + value_words,
    key_size: key.size,
    inner: [],
  })
}

test "under any two rules that are accepted, lines with the same key replace each other" {
  for one in replace_rules(["off"]) {
    for other in replace_rules(["at", "<any>"]) {
      dialect = Rules.parse(generate.rule_file([one, other])) catch _ {
        expect one.conflicts_with(other)
        continue
      }

      for key in ["", "a ", "b ", "a a ", "a b ", "b a ", "b b "] {
        (was, now) = ("{key}off", "{key}at 1")
        first = dialect.classify(was) catch _ { continue }
        second = dialect.classify(now) catch _ { continue }
        expect Config.parse("{was}\n{now}", dialect) fails config.Invalid { problems }
          and problems[0].message == "line 1 already sets this"

        if first.line.needs.is_empty() and second.line.needs.is_empty() {
          planned = Original.parse(was, dialect).change_to(now)
          expect planned.apply.text() == "{now}\n" and planned.revert.text() == "{was}\n"
        }
      }

      expect not one.conflicts_with(other)
    }
  }
}

// Makes a few random edits, and has the plain judge look at the order of both scripts.
fn check_order(edit rng: Rng, empty: model.Router, spread: Int) {
  before = generate.filled(edit rng, empty, tries: 30, spread)
  var after = copy before
  generate.change_headers(edit rng, edit after, spread)
  for _ in 0..30 { generate.edit_once(edit rng, edit after, spread) }

  planned = check_plan(edit rng, before, after)
  expect order_model.needless_faults(before, planned.apply.text()) == []
  expect order_model.needless_faults(after, planned.revert.text()) == []
}

test "objects are finished before use and released before edits, wherever they can be" (seed: u64) {
  var rng = random.new(seed)
  for spread in [2, 3] {
    check_order(edit rng, sample_routers.layered(has_one_bgp: false), spread)
    check_order(edit rng, generate.router(edit rng), spread)
  }
}

test "a replaced section goes before the new one comes, wherever it can" (seed: u64) {
  var rng = random.new(seed)
  for spread in [2, 3] { check_order(edit rng, sample_routers.rivaling(), spread) }
}

test "a section whose names are used only inside it never overlaps its replacement" (seed: u64) {
  var rng = random.new(seed)
  empty = sample_routers.layered(has_one_bgp: true)
  for spread in [2, 3] {
    before = generate.filled(edit rng, empty, tries: 80, spread)
    planned = check_plan(edit rng, before, generate.filled(edit rng, empty, tries: 80, spread))
    expect planned.apply.overlaps.is_empty() and planned.revert.overlaps.is_empty()
  }
}

fn check_removal(edit rng: Rng, before: model.Router, after: model.Router) {
  script = check_plan(edit rng, before, after).apply.text()
  expect order_model.cuts_in_force(before, script) == []
  expect order_model.needless_faults(before, script) == []
}

test "a list that's being removed is never cut while it's in force" (seed: u64) {
  var rng = random.new(seed)
  before = generate.filled(edit rng, sample_routers.circling(), tries: 40, spread: 3)
  var after = generate.filled(edit rng, before, tries: 10, spread: 3)
  generate.drop_objects(edit rng, edit after)
  if rng.chance(0.7) { generate.change_headers(edit rng, edit after, spread: 3) }
  check_removal(edit rng, before, after)
}

test "however three policies call each other, two that are removed are never cut in force" {
  var rng = random.new(0), before = sample_routers.circling()
  sample_routers.run(edit before, "prefixes P 1; bgp a; group a; export a; exit; exit")

  // The policy that stays can't give up its calls until the prefixes have been edited.
  var after = copy before
  sample_routers.run(edit after, "no policy b; no policy n2; policy a; to P; exit")
  sample_routers.run(edit after, "prefixes P 2; delete 1 prefixes P 1")

  for caller in ["a", "b", "n2"] {
    for called in ["a", "b", "n2"] {
      if caller != called and each(false, true) {
        sample_routers.run(edit before, "policy {caller}; call {called}; exit")
      }
    }
  }

  for _ in 0..3 { check_removal(edit rng, before, after) }
}

test "under rules like the example's, every new section is created whole" (seed: u64) {
  var rng = random.new(seed)
  empty = sample_routers.layered(has_one_bgp: true)
  before = generate.filled(edit rng, empty, tries: 80, spread: 3)
  after = generate.filled(edit rng, empty, tries: 80, spread: 3)
  planned = check_plan(edit rng, before, after)
  expect order_model.creates_sections_whole(before, planned.apply.text())
  expect order_model.creates_sections_whole(after, planned.revert.text())
}

test "new sections that need each other's names are created whole, wherever they can be" (
  seed: u64,
) {
  var rng = random.new(seed)
  for spread in [2, 3] {
    after = generate.filled(edit rng, sample_routers.boxed(), tries: 16, spread)
    var before = copy after
    generate.drop_objects(edit rng, edit before)
    before.held.retain(line => line.rule.words[0] != "box" or rng.chance(0.2))
    before.held = before.buildable_part()
    for _ in 0..10 { generate.edit_once(edit rng, edit before, spread) }

    planned = check_plan(edit rng, before, after)
    expect order_model.needless_faults(before, planned.apply.text()) == []
  }
}
