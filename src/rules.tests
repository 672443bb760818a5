import ./change { Original }
import ./config { Config }
import ./generate
import ./model

const sample = """
  replace hostname = <name>
  accumulate ntp <server>
  section acl +acl
    replace default = permit|deny
    ordered <anything>...
  ordered prefix <list> = <prefix>
  """

fn slot_of(source: Str) -> Slot { Rules.parse(sample).classify(source).line.slot }

// A replace rule for each key of up to two words.
fn replace_rules(value_words: [Text]) -> List<model.Rule> {
  words: List<Text> = ["a", "b", "a|b", "<any>", "+x", "+y", "@x"]
  var keys: List<List<Text>> = [[]]
  for first in words {
    keys.push([first])
    for second in words {
      if first[0] != '+' or second[0] != '+' { keys.push([first, second]) }
    }
  }

  keys.map(key => model.Rule {
    kind: :replace,
    words: key + value_words,
    key_size: key.size,
    inner: [],
  })
}

test "each kind of rule gives its own kind of slot" {
  expect slot_of("hostname edge") == :value("hostname")
  expect slot_of("ntp \t 10.0.0.1") == :member("ntp 10.0.0.1")
  expect slot_of("acl WEB") == :section("acl WEB")
  expect slot_of("prefix OURS 10.0.0.0/8") == :list("prefix OURS")
}

test "only a section whose rule has an = has a section key" {
  dialect = Rules.parse("{sample}\nsection ospf v2|v3 = <process>")
  expect dialect.classify("ospf  v3 1").line.section_key == "ospf v3"
  expect dialect.classify(each("acl A", "hostname a", "prefix P a")).line.section_key is none
}

test "a section has its own rules, and the first that matches wins" {
  rules = Rules.parse(sample)
  acl = rules.classify("acl WEB").inner
  expect acl.classify("default deny").line.slot == :value("default")
  expect acl.classify("hostname edge").line.slot == :list("")
  expect slot_of("default deny") fails LineError.unknown
}

test "even a rule that matches anything takes no command or control character" {
  rules = Rules.parse("accumulate <anything>...")
  expect rules.classify(each("no ntp", "exit", "insert 1 x", "delete 1 x")) fails :command_word
  expect rules.classify("banner \x03") fails :control_char
  expect rules.classify("") fails :unknown
  expect rules.classify("notify me").line.text == "notify me"
}

test "a mistake in the rules is reported with its line" {
  (rule, hint) = each(
    ("swap a = <b>", "begins with"),
    ("replace a <b>", "needs an ="),
    ("replace a = +b", "before the ="),
    ("accumulate a = <b>", "only section, replace and ordered"),
    ("ordered a\n  ordered b", "only a section"),
    ("accumulate", "needs a pattern"),
  )
  _ = Rules.parse("! first\n{rule}") catch problem {
    expect problem.number == 2 and problem.message.contains(hint)
    return
  }

  panic("the rule was accepted")
}

test "replace rules conflict only with other replace rules of their own section" {
  (defining, plain) = ("replace a +x = b", "replace a <name> = c")
  apart = each("{defining}\nsection s\n {plain}", "{defining}\nordered a <name> = c")
  expect Rules.parse(apart) succeeds
  expect Rules.parse("section s\n {defining}\n accumulate d\n {plain}") fails Problem {
    message,
    ..,
  } and message.contains("lines 2 and 4")
}

test "under any two rules that are accepted, lines with the same key replace each other" {
  for one in replace_rules(["off"]) {
    for other in replace_rules(["at", "<any>"]) {
      dialect = Rules.parse(generate.rule_file([one, other])) catch _ {
        expect one.conflicts_with(other)
        continue
      }

      for key in ["", "a ", "b ", "a a ", "a b ", "b a ", "b b "] {
        (was, now) = ("{key}off", "{key}at 1")
        first = dialect.classify(was) catch _ { continue }
        second = dialect.classify(now) catch _ { continue }
        expect Config.parse("{was}\n{now}", dialect) fails config.Invalid { problems }
          and problems[0].message == "line 1 already sets this"

        if first.line.needs.is_empty() and second.line.needs.is_empty() {
          planned = Original.parse(was, dialect).change_to(now)
          expect planned.apply.text() == "{now}\n" and planned.revert.text() == "{was}\n"
        }
      }

      expect not one.conflicts_with(other)
    }
  }
}
