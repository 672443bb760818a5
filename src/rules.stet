// The rule file, which says what lines each section takes, and what happens when one is added.
import ./outline { Node, Problem }
import ./pattern { Object, Pattern }

type Kind = section | accumulate | replace | ordered

type Rule { kind: Kind, pattern: Pattern, inner: Rules }

// The rules for one section, or for the top of a configuration.
pub type Rules { list: List<Rule> }

// Where the router keeps a line within its section. The order of slots never matters.
pub type Slot =
  | section(header: Text)
  | member(line: Text)  // A line that accumulates.
  | value(key: Text)    // A new line replaces the one that's here.
  | list(key: Text)     // Holds any number of lines, in order.

// A line and what the rules say about it. Its words have one space between them.
pub data Line {
  text: Text,
  slot: Slot,
  // A header's words before the `=`, if its rule has one. Sections that share them are rivals:
  // they replace each other, though each has a slot of its own.
  section_key: Text?,
  defines: Object?,
  needs: List<Object>,
}

// `inner` is the rules for the lines below it, if it's a section.
pub data Classified { line: Frozen<Line>, inner: read Rules }

pub table LineError | message: Str {
  unknown           | "no rule allows this line here"
  command_word      | "a setting can't begin with no, exit, insert or delete"
  control_char      | "this line has a control character"
}

// The router would take a line that began with one of these for a command.
const command_words = ["no", "exit", "insert", "delete"]

pub fn Rules.parse(text: Str) -> Rules { parse_rules(outline.parse(text)) }

fn parse_rules(nodes: [Node]) -> Rules fails Problem {
  list = nodes.map(parse_rule)
  for at, rule in list {
    earlier = list[..at].find_where(other => rule.conflicts_with(other)) else continue
    number = nodes[at].number
    message = "the replace rules on lines {nodes[earlier].number} and {number} can match the same"
      + " words before the =, so both must define the same kind at the same word, or neither"
    fail Problem { number, message }
  }

  Rules { list }
}

// Whether a line of one could replace a line of the other, and so remove an object that's in use.
fn Rule.conflicts_with(self, other: Rule) -> Bool {
  @kind is :replace and other.kind is :replace and @pattern.conflicts_with(other.pattern)
}

fn parse_rule(node: Node) -> Rule fails Problem {
  number = node.number
  words = node.text.words().list()
  kind = Kind.from_name(words[0]) else fail Problem {
    number,
    message: "a rule begins with section, replace, accumulate or ordered",
  }

  shape = Pattern.parse(words[1..]) catch e { fail Problem { number, message: e.message } }
  if rule_fault(kind, shape, has_children: not node.children.is_empty()) is some(message) {
    fail Problem { number, message }
  }

  Rule { kind, pattern: shape, inner: parse_rules(node.children) }
}

fn rule_fault(kind: Kind, shape: Pattern, has_children: Bool) -> Text? {
  has_key = shape.key_size is not none
  match kind {
    :accumulate | :replace | :ordered if has_children => "only a section can have rules below it"
    :accumulate if has_key => "only section, replace and ordered rules can have an ="
    :replace if not has_key => "a replace rule needs an = before the part that's replaced"
    // One command would then remove an object and create another, with no time to move its users.
    :replace if shape.defines_in_value() => "a replace rule has to define its name before the ="
    else => none
  }
}

// Whether the line is the setting that README.md says this rule makes of these words.
spec fn Rule.describes(self, words: [Str], line: Line) -> Bool {
  size = @pattern.key_size else 0
  line.text == words.join(" ")
    and @pattern.finds_needs(words, line.needs)
    and @pattern.finds_definition(words, line.defines)
    and size <= words.size
    and match line.section_key {
      some(key) =>
        @kind is :section and @pattern.key_size is not none and key == words[..size].join(" ")
      none => @kind is not :section or @pattern.key_size is none
    }
    and match line.slot {
      :section(header) => @kind is :section and header == line.text
      :member(whole) => @kind is :accumulate and whole == line.text
      :value(key) => @kind is :replace and key == words[..size].join(" ")
      :list(key) => @kind is :ordered and key == words[..size].join(" ")
    }
}

// The planner and the simulated router both rely on this, so their agreeing says nothing about it.
pub fn Rules.classify(self, source: Str) -> Classified {
  // A line follows the first rule that fits it.
  claim if succeeds {
    @list.first_where(rule => rule.pattern.fits(source.words().list())) is some(rule)
      and rule.describes(source.words().list(), result.line)
      and identical(result.inner, rule.inner)
  }

  claim if fails :unknown {
    every rule in @list { not rule.pattern.fits(source.words().list()) }
  }

  words = source.words().list()
  text = words.join(" ")
  if text.chars.any(char => char.is_unsafe_to_print()) { fail LineError.control_char }
  if words.first() is some(first) and command_words.has(first) { fail LineError.command_word }

  for at, rule in @list {
    invariant every earlier in @list[..at] { not earlier.pattern.fits(words) }

    found = rule.pattern.match_line(words) else continue
    slot: Slot = match rule.kind {
      :section => :section(text)
      :accumulate => :member(text)
      :replace => :value(found.key)
      :ordered => :list(found.key)
    }

    is_replaceable = rule.kind is :section and rule.pattern.key_size is not none
    section_key: Text? = if is_replaceable { found.key } else { none }
    line = Line { text, slot, section_key, defines: found.defines, needs: found.needs }
    return Classified { line: Frozen.of(line), inner: rule.inner }
  }

  fail LineError.unknown
}

// The line as it was typed, but if it follows a `replace` rule, without the words after the `=`.
pub fn Rules.without_value(self, source: Str) -> Str {
  words = source.words().list()
  rule = @list.first_where(other => other.pattern.match_line(words) is not none) else return source
  (:replace, some(size)) = (rule.kind, rule.pattern.key_size) else return source

  var value = source.trim_start()
  for word in words[..size] { value = value[word.size..].trim_start() }
  source[..source.size - value.size]
}
