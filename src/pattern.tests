fn parsed(source: Str) -> Pattern { Pattern.parse(source.words().list()) }

fn matched(source: Str, line: Str) -> Match? { parsed(source).match_line(line.words().list()) }

test "words, choices and placeholders each match one word" {
  expect matched("speed <rate> half|full", each("speed 10 half", "speed x full")) is not none
  line = each("speed 10", "speed 10 half x", "Speed 10 half", "speed 10 half|full")
  expect matched("speed <rate> half|full", line) is none
}

test "dots match one or more words" {
  expect matched("description <text>...", each("description a", "description a b c")) is not none
  expect matched("description <text>...", "description") is none
  expect matched("allow ssh|telnet...", "allow ssh ftp") is none
}

test "the key is the words before the =" {
  expect matched("neighbor <ip> as = <number>", "neighbor 10.0.0.1 as 7")?.key
    == "neighbor 10.0.0.1 as"
  expect matched("permit <what>", "permit any")?.key == ""
}

test "a match gives the names that a line defines and uses" {
  expect matched("group +group of @vlan...", "group G of 1 2") == Match {
    key: "",
    defines: Object { kind: "group", name: "G" },
    needs: [Object { kind: "vlan", name: "1" }, Object { kind: "vlan", name: "2" }],
  }
}

test "a malformed pattern is refused" {
  expect parsed(each("", "=")) fails :empty
  expect parsed("a = b = c") fails :two_equals
  expect parsed(each("<a>... b", "<a>... =")) fails :early_dots
  expect parsed(each("+a +b", "+a...")) fails :two_definitions
  expect parsed(each("<a", "@", "+", "a|", "a ...")) fails :bad_word
}

test "a name or a placeholder can't be one of several choices" {
  expect parsed(each("permit any|@address", "filter @acl|none", "mtu auto|<bytes>")) fails _
}

test "a plus sign can be a choice, and defines nothing" {
  expect matched("metric +|-", "metric banana") is none
  expect matched("metric +|-", "metric +") == Match { key: "", defines: none, needs: [] }
}

test "a choice that's accepted means just what its two words mean alone" {
  words = ["a", "b", "+", "-", "@", ">", "+x", "@x", "<any>"]
  (first, second) = (words[each(0..words.size)], words[each(0..words.size)])
  is_plain = first.size == 1 and second.size == 1
  choice = parsed("{first}|{second}") catch _ {
    expect not is_plain
    return
  }

  for word in words {
    found = choice.match_line([word])
    if is_plain {
      expect (found is not none) == (word == first or word == second)
      expect found?.defines is none and (found?.needs.size else 0) == 0
    } else {
      alone = [first, second].filter_map(source => matched(source, word) catch _ { none })
      expect found == alone.first()
    }
  }
}
