// Scripts between random configurations work, on the simulated router and on the plain one.
import random { Rng }
import ./generate
import ./model
import ./sample_routers
import ./samples

// Plans from documents in a random order, and runs both scripts on the plain router.
pub fn check_plan(edit rng: Rng, before: model.Router, after: model.Router) -> Change {
  dialect = Rules.parse(generate.rule_file(before.rules))
  original = Original.parse(generate.document(edit rng, before.held), dialect)
  edited = generate.document(edit rng, after.held)
  planned = original.change_to(edited)
  expect planned.edited_text == edited

  var plain = copy before
  check_script(edit plain, planned.apply, after)
  check_script(edit plain, planned.revert, before)
  planned
}

fn check_script(edit plain: model.Router, script: Script, target: model.Router) {
  (start, end) = (plain.settings(), target.settings())
  var had_rivals = false
  for given in script.text().lines() {
    expect plain.obey(given)
    if plain.has_rivals() { had_rivals = true }

    // A setting that wasn't edited is never disturbed, even partway through.
    now = plain.settings()
    expect start.all((place, lines) => end.get(place) != lines or now.get(place) == lines)
  }

  expect plain.path.is_empty() and plain.settings() == end
  expect had_rivals == not script.overlaps.is_empty()
}

test "the rehearsal rejects a pair if either script does too little or is refused" {
  original = Original.parse("vlan 1", samples.dialect())
  edited = samples.parsed("vlan 2")
  good = original.change_to("vlan 2")
  empty = original.change_to("vlan 1").apply
  expect original.rehearses(good, edited)
  expect not original.rehearses(Change { ..good, apply: each(empty, good.revert) }, edited)
  expect not original.rehearses(Change { ..good, revert: each(empty, good.apply) }, edited)
  expect not original.rehearses(Change { ..good, apply: empty, revert: empty }, edited)
}

test "there are working scripts between any two configurations" (seed: u64) {
  var rng = random.new(seed)
  empty = sample_routers.example()
  before = generate.filled(edit rng, empty, tries: 60, spread: 3)
  for _ in 0..10 {
    _ = check_plan(edit rng, before, generate.filled(edit rng, empty, tries: 60, spread: 3))
  }
}

test "under any rules, a plain router goes between two configurations and back" (seed: u64) {
  var rng = random.new(seed)
  empty = generate.router(edit rng)
  for spread in [1, 2, 3] {
    before = generate.filled(edit rng, empty, tries: 40, spread)
    _ = check_plan(edit rng, before, generate.filled(edit rng, empty, tries: 40, spread))
  }
}

test "under any rules, small edits to a large configuration disturb nothing else" (seed: u64) {
  var rng = random.new(seed)
  before = generate.filled(edit rng, generate.router(edit rng), tries: 400, spread: 12)
  var after = copy before
  for _ in 0..4 {
    generate.edit_once(edit rng, edit after, spread: 12)
    planned = check_plan(edit rng, before, after)
    expect planned.apply.rows.is_empty() == (before.settings() == after.settings())
  }
}

test "reordering lines whose order doesn't matter produces no commands" (seed: u64) {
  var rng = random.new(seed)
  plain = generate.filled(edit rng, sample_routers.example(), tries: 60, spread: 3)
  planned = check_plan(edit rng, plain, plain)
  expect planned.apply.text() == "" and planned.revert.text() == ""
}

test "under any rules, order, spacing and comments produce no commands" (seed: u64) {
  var rng = random.new(seed)
  plain = generate.filled(edit rng, generate.router(edit rng), tries: 80, spread: 4)
  planned = check_plan(edit rng, plain, plain)
  expect planned.apply.text() == "" and planned.revert.text() == ""
}
