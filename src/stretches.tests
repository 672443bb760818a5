import ./config { Config }
import ./rules { Rules }

// Each letter is a line.
fn list_of(letters: Str) -> Entries {
  text = letters.char_list().map(letter => "{letter}\n").join("")
  Config.parse(text, Rules.parse("ordered <line>")).entries
}

fn letters_of(entries: Entries) -> Text { entries.map(entry => copy entry.line.text).join("") }

// Shows each part that has any lines, as base/router/mine.
fn parts_of(base: Str, router: Str, mine: Str) -> Text {
  cut(Versions { base: list_of(base), router: list_of(router), mine: list_of(mine) })
    .map(part => "{letters_of(part.base)}/{letters_of(part.router)}/{letters_of(part.mine)}")
    .filter(shown => shown != "//")
    .join(" ")
}

test "the lines that stand once in each version cut a list" {
  expect parts_of("abc", "bc", "abxc") == "a//a b/b/b //x c/c/c"
  expect parts_of("a", "xa", "ay") == "/x/ a/a/a //y"
}

test "a line that any version repeats doesn't cut" {
  expect parts_of("ab", "aab", "xab") == "a/aa/xa b/b/b"
}

test "a list with no such line is one stretch" {
  expect parts_of("", "ab", "ac") == "/ab/ac"
  expect parts_of("", "", "") == ""
}

test "if those lines differ in order, the whole list is one" {
  expect parts_of("abc", "bac", "abxc") == "abc/bac/abxc"
  expect parts_of("abc", "bac", "bac") == "abc/bac/bac"
}

test "if another line falls in two stretches, the whole list is one" {
  expect parts_of("abc", "bc", "bac") == "abc/bc/bac"
  expect parts_of("a", "xa", "ax") == "a/xa/ax"
  expect parts_of("xax", "xaxb", "cxax") == "xax/xaxb/cxax"
}
