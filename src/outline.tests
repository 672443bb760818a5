fn sketch(nodes: [Node]) -> Text {
  nodes.map(node => "{node.number}:{node.text}({sketch(node.children)})").join(" ")
}

test "indentation nests lines" {
  expect sketch(parse("a\n  b\n    c\n  d\ne")) == "1:a(2:b(3:c()) 4:d()) 5:e()"
}

test "comments and blank lines don't end a section" {
  expect sketch(parse("a\r\n! note\r\n\r\n b \r\n   ! note")) == "1:a(4:b())"
  expect parse("").is_empty()
}

test "a line belongs to the nearest one that's indented less" {
  expect sketch(parse(" a\nb\n    c\n  d")) == "1:a() 2:b(3:c() 4:d())"
}

test "a tab reaches the next multiple of eight columns" {
  expect sketch(parse("a\n  \tb\n        c\n\t d")) == "1:a(2:b() 3:c(4:d()))"
}
