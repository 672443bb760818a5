// The order of random scripts, as the plain router and the plain judge see it.
import random { Rng }
import /src/change { check_plan }
import /src/generate
import /src/model
import /src/order_model
import /src/sample_routers

// The line that decides a packet which matches just those two.
fn first_match(lines: [Text], one: Str, other: Str) -> Text? {
  lines.first_where(line => line == one or line == other)
}

// Makes a few random edits, and has the plain judge look at the order of both scripts.
fn check_order(edit rng: Rng, empty: model.Router, spread: Int) {
  before = generate.filled(edit rng, empty, tries: 30, spread)
  var after = copy before
  generate.change_headers(edit rng, edit after, spread)
  for _ in 0..30 { generate.edit_once(edit rng, edit after, spread) }

  planned = check_plan(edit rng, before, after)
  expect order_model.needless_faults(before, planned.apply.text()) == []
  expect order_model.needless_faults(after, planned.revert.text()) == []
}

fn check_removal(edit rng: Rng, before: model.Router, after: model.Router) {
  script = check_plan(edit rng, before, after).apply.text()
  expect order_model.cuts_in_force(before, script) == []
  expect order_model.needless_faults(before, script) == []
}

// 2. A list's first match.

test "partway through a script, a list decides as its old or its new version does" (seed: u64) {
  var rng = random.new(seed)

  // The lines use a name, as an ACL's do, or all define one, as a prefix list's do.
  rule = model.Rule {
    kind: :ordered,
    words: ["line", each("@x", "+x"), "<any>"],
    key_size: none,
    inner: [],
  }

  name = model.Rule { ..rule, kind: :accumulate, words: ["name", "+x"] }
  user = model.Rule { ..name, words: ["user", "+y", "@x"] }
  versions = List.filled_by(2, _ => {
    var version = model.Router { rules: [rule, name, user] }
    if rng.chance(0.8) { _ = version.obey("name A") }
    for _ in 0..rng.below(8) { _ = version.obey("line A {rng.below(8)}") }
    _ = version.obey("user {rng.below(2)} A")
    version
  })

  planned = check_plan(edit rng, versions[0], versions[1])
  place = model.Place { path: [], key: "list " }
  ends = versions.map(version => copy (version.settings().get(place) else []))
  var plain = copy versions[0]
  for given in (planned.apply.text() + planned.revert.text()).lines() {
    expect plain.obey(given)
    now = plain.settings().get(place) else []
    for one in ends.join([]) {
      for other in ends.join([]) {
        expect ends.any(end => first_match(end, one, other) == first_match(now, one, other))
      }
    }
  }
}

test "a list that's being removed is never cut while it's in force" (seed: u64) {
  var rng = random.new(seed)
  before = generate.filled(edit rng, sample_routers.circling(), tries: 40, spread: 3)
  var after = generate.filled(edit rng, before, tries: 10, spread: 3)
  generate.drop_objects(edit rng, edit after)
  if rng.chance(0.7) { generate.change_headers(edit rng, edit after, spread: 3) }
  check_removal(edit rng, before, after)
}

test "however three policies call each other, two that are removed are never cut in force" {
  var rng = random.new(0), before = sample_routers.circling()
  sample_routers.run(edit before, "prefixes P 1; bgp a; group a; export a; exit; exit")

  // The policy that stays can't give up its calls until the prefixes have been edited.
  var after = copy before
  sample_routers.run(edit after, "no policy b; no policy n2; policy a; to P; exit")
  sample_routers.run(edit after, "prefixes P 2; delete 1 prefixes P 1")

  for caller in ["a", "b", "n2"] {
    for called in ["a", "b", "n2"] {
      if caller != called and each(false, true) {
        sample_routers.run(edit before, "policy {caller}; call {called}; exit")
      }
    }
  }

  for _ in 0..3 { check_removal(edit rng, before, after) }
}

// 3. Finish before use, and 5. release before editing.

test "objects are finished before use and released before edits, wherever they can be" (seed: u64) {
  var rng = random.new(seed)
  for spread in [2, 3] {
    check_order(edit rng, sample_routers.layered(has_one_bgp: false), spread)
    check_order(edit rng, generate.router(edit rng), spread)
  }
}

// 4. Removing a replaced section first, and creating a section whole.

test "a replaced section goes before the new one comes, wherever it can" (seed: u64) {
  var rng = random.new(seed)
  for spread in [2, 3] { check_order(edit rng, sample_routers.rivaling(), spread) }
}

test "a section whose names are used only inside it never overlaps its replacement" (seed: u64) {
  var rng = random.new(seed)
  empty = sample_routers.layered(has_one_bgp: true)
  for spread in [2, 3] {
    before = generate.filled(edit rng, empty, tries: 80, spread)
    planned = check_plan(edit rng, before, generate.filled(edit rng, empty, tries: 80, spread))
    expect planned.apply.overlaps.is_empty() and planned.revert.overlaps.is_empty()
  }
}

test "under rules like the example's, every new section is created whole" (seed: u64) {
  var rng = random.new(seed)
  empty = sample_routers.layered(has_one_bgp: true)
  before = generate.filled(edit rng, empty, tries: 80, spread: 3)
  after = generate.filled(edit rng, empty, tries: 80, spread: 3)
  planned = check_plan(edit rng, before, after)
  expect order_model.creates_sections_whole(before, planned.apply.text())
  expect order_model.creates_sections_whole(after, planned.revert.text())
}

test "new sections that need each other's names are created whole, wherever they can be" (
  seed: u64,
) {
  var rng = random.new(seed)
  for spread in [2, 3] {
    after = generate.filled(edit rng, sample_routers.boxed(), tries: 16, spread)
    var before = copy after
    generate.drop_objects(edit rng, edit before)
    before.held.retain(line => line.rule.words[0] != "box" or rng.chance(0.2))
    before.held = before.buildable_part()
    for _ in 0..10 { generate.edit_once(edit rng, edit before, spread) }

    planned = check_plan(edit rng, before, after)
    expect order_model.needless_faults(before, planned.apply.text()) == []
  }
}
