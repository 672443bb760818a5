import random
import ./config { Config }
import ./generate
import ./piece { SectionPath }
import ./rules { Rules }
import ./samples

// The line that each piece begins at. One that isn't whole has a star.
fn order_of(text: Str) -> Text {
  settings = samples.parsed(text)
  pieces = arrange(settings.entries.map(entry => Piece { path: [], entry }), Set())
  pieces.map(piece => "{piece.entry.number}{if piece.is_whole { "" } else { "*" }}").join(" ")
}

test "entries that don't depend on each other keep their order" {
  expect order_of("vlan 2\nhostname a\nvlan 1") == "1 2 3"
}

test "an object comes whole, before its users" {
  expect order_of("interface a\n filter in A\nacl A\n permit ip from X log\naddress X x") == "5 3 1"
}

test "all the lines that define an object come before its use" {
  text = "policy X\n accept prefix-list P\nprefix-list P deny a\nprefix-list P permit b"
  expect order_of(text) == "3 4 1"
}

test "sections that use each other are created empty, and then filled" {
  expect order_of("policy A\n call B\npolicy B\n call A") == "1* 3* 2 4"
}

test "a section that uses a name of its own is ordered inside" {
  expect order_of("bgp 1\n neighbor n\n  group G\n group G") == "1* 4 2"
}

test "after any number of rounds, each line comes once, after its header and names" (seed: u64) {
  var rng = random.new(seed)
  plain = generate.filled(edit rng, generate.router(edit rng), tries: 80, spread: 4)
  dialect = Rules.parse(generate.rule_file(plain.rules))
  settings = Config.parse(generate.document(edit rng, plain.held), dialect)
  pieces = settings.entries.map(entry => Piece { path: [], entry })

  var objects = Set<Object>(), sections = Set<SectionPath>(), numbers = Set<Int>()
  for piece in arrange(pieces, Set(), max_rounds: each(0, 1, 8)) {
    expect piece.path.is_empty() or sections.has(piece.path)
    _ = sections.add(piece.inner_path())
    piece.entry.walk(entry => if piece.is_whole or entry.number == piece.entry.number {
      expect numbers.add(entry.number) and entry.line.needs.all(object => objects.has(object))
      if entry.line.defines is some(object) { _ = objects.add(object) }
    })
  }

  expect numbers.size == plain.held.size
}
