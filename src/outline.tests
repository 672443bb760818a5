import ./change { Original }
import ./config
import ./rules { Rules }

fn sketch(nodes: [Node]) -> Text {
  nodes.map(node => "{node.number}:{node.text}({sketch(node.children)})").join(" ")
}

test "indentation nests lines" {
  expect sketch(parse("a\n  b\n    c\n  d\ne")) == "1:a(2:b(3:c()) 4:d()) 5:e()"
}

test "comments and blank lines don't end a section" {
  expect sketch(parse("a\r\n! note\r\n\r\n b \r\n   ! note")) == "1:a(4:b())"
  expect parse("").is_empty()
}

test "a line belongs to the nearest one that's indented less" {
  expect sketch(parse(" a\nb\n    c\n  d")) == "1:a() 2:b(3:c() 4:d())"
}

test "a tab reaches the next multiple of eight columns" {
  expect sketch(parse("a\n  \tb\n        c\n\t d")) == "1:a(2:b() 3:c(4:d()))"
}

// With rules that take any line, so that a misread one isn't refused by luck.
test "an odd blank in the layout is refused, or else changes no setting" {
  dialect = Rules.parse("section interface <name>\n ordered <any>...\naccumulate <any>...")
  text = "! note\na 1\ninterface x\n  b 2\n  c 3\nd 4"
  original = Original.parse(text, dialect)
  for code in 0..=0xffff {
    char = Char.of(u32(code)) else continue
    blank = "{char}"
    if not blank.is_blank() or char is ' ' | '\t' | '\n' { continue }

    // On a line of its own, it has to be accepted.
    expect original.change_to(text.replace("\n", "\n{blank}\n")).apply.text() == ""

    var variants: List<Text> = [text.replace("\n", "\n{blank}"), text.replace("\n ", "\n {blank}")]
    if char is '\r' | '\x0c' { variants.push(text.replace("\n", blank)) }
    for variant in variants {
      commands = original.change_to(variant).apply.text() catch config.Invalid(_) { "refused" }
      expect commands is "" | "refused"
    }
  }
}
