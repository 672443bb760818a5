// A slow, plain router, written from README.md and NOTES.md. It imports none of the program, so
// that a slip in what the planner and the simulated router share is seen here. Keep it that way.

pub type Kind = section | accumulate | replace | ordered

// `key_size` is how many of the pattern's words come before its `=`.
pub data Rule { kind: Kind, words: List<Text>, key_size: Size?, inner: List<Rule> }

// The headers around a line, and what tells its setting or its list from the others there.
pub data Place { path: List<Text>, key: Text }

pub data Setting { place: Place, rule: Rule, text: Text, defines: Text?, needs: List<Text> }

// Every line that the router holds is in one list. `path` is the section that it's in.
pub data Router { rules: List<Rule>, held: List<Setting> = [], path: List<Text> = [] }

pub fn Setting.inner_path(self) -> List<Text> { @place.path + [@text] }

// Whether these are the headers of two sections that replace each other.
pub fn Setting.is_rival_of(self, other: Setting) -> Bool {
  (some(size), some(other_size)) = (@rule.key_size, other.rule.key_size) else return false
  @rule.kind is :section
    and other.rule.kind is :section
    and @place.path == other.place.path
    and @text != other.text
    and @text.split(' ').list()[..size] == other.text.split(' ').list()[..other_size]
}

pub fn Router.rules_at(self, path: [Text]) -> List<Rule> {
  var rules = copy @rules
  for header in path {
    rules = (rules.first_where(rule => rule.read([], header) is not none) else return []).inner
  }

  rules
}

// What a line would set in that section, by the first rule that matches it.
pub fn Router.read(self, path: [Text], text: Str) -> Setting? {
  for rule in @rules_at(path) {
    if rule.read(path, text) is some(setting) { return setting }
  }

  none
}

fn Rule.read(self, path: [Text], text: Str) -> Setting? {
  words = text.split(' ').list()
  var pattern = @words.map(word => copy word.trim_suffix("..."))
  while @words[@words.size - 1].ends_with("...") and pattern.size < words.size {
    pattern.push(pattern[pattern.size - 1])
  }

  if pattern.size != words.size { return none }

  var defines: Text? = none, needs = List<Text>()
  for at, wanted in pattern {
    match wanted[0] {
      '<' => {}
      '+' => defines = "{wanted[1..]} {words[at]}"
      '@' => needs.push("{wanted[1..]} {words[at]}")
      else => if not "|{wanted}|".contains("|{words[at]}|") { return none }
    }
  }

  before_equals = words[..@key_size else 0].join(" ")
  key = match @kind {
    :section | :accumulate => "line {text}"
    :replace => "value {before_equals}"
    :ordered => "list {before_equals}"
  }

  Setting { place: Place { path, key }, rule: self, text, defines, needs }
}

// Whether a rule file is refused for having both rules in one section.
pub fn Rule.conflicts_with(self, other: Rule) -> Bool {
  if @kind is not :replace or other.kind is not :replace { return false }
  if @key_size != other.key_size { return false }

  var define_alike = true
  for at in 0..(@key_size else 0) {
    pair = [@words[at], other.words[at]]
    is_open = pair.any(word => word[0] is '<' | '+' | '@')
    if not is_open and not pair[0].split('|').any(word => pair[1].split('|').has(word)) {
      return false
    }

    if pair.any(word => word[0] == '+') and pair[0] != pair[1] { define_alike = false }
  }

  not define_alike
}

// Returns false, and changes nothing, if the router refuses the command.
pub fn Router.obey(edit self, command: Str) -> Bool {
  words = command.words().list()
  if words is ["exit"] { return @path.pop() is not none }

  (verb, position, line) = match words[0] {
    "no" => (words[0], 0, words[1..])
    "insert" | "delete" => (words[0], words[1].to_int() else 0, words[2..])
    else => ("", 0, words[..])
  }

  setting = @read(@path, line.join(" ")) else return false
  var in_place = List<Int>()
  for at, other in @held {
    if other.place == setting.place { in_place.push(at) }
  }

  match (verb, setting.rule.kind is :ordered) {
    ("", true) => @add(setting, @held.size, @held.size)
    ("", false) if in_place is [at] => @add(setting, at, at + 1)
    ("", false) => @add(setting, @held.size, @held.size)
    ("no", false) => in_place is [at] and @remove(setting, at)
    ("insert", true) =>
      (in_place + [@held.size]).get(position - 1) is some(at) and @add(setting, at, at)
    ("delete", true) => in_place.get(position - 1) is some(at) and @remove(setting, at)
    else => false
  }
}

// Puts the line in place of `held[from..to]`.
fn Router.add(edit self, setting: Setting, from: Int, to: Int) -> Bool {
  if not setting.needs.all(name => @held.any(other => other.defines == name)) { return false }

  @held.remove_range(from, to)
  @held.insert(from, setting)
  if setting.rule.kind is :section { @path.push(setting.text) }
  true
}

fn Router.remove(edit self, setting: Setting, at: Int) -> Bool {
  if @held[at].text != setting.text { return false }

  inside = setting.inner_path()
  var left = @held.filter(_ => true)
  _ = left.remove(at)
  left.retain(other => not other.place.path.starts_with(inside))
  defined = Set.of(left.filter_map(other => other.defines))
  if not left.all(other => other.needs.all(name => defined.has(name))) { return false }

  @held = left
  true
}

// Two routers have the same settings just when these are equal.
pub fn Router.settings(self) -> Map<Place, List<Text>> {
  var lines = Map<Place, List<Text>>()
  for setting in @held { lines.get_or_insert(setting.place, []).push(setting.text) }
  lines
}

pub fn Router.has_rivals(self) -> Bool {
  @held.any(one => one.rule.kind is :section and @held.any(other => one.is_rival_of(other)))
}

// Whether some order of commands gives an empty router these settings, and no section has a rival.
pub fn Router.is_valid(self) -> Bool { @buildable_part().size == @held.size and not @has_rivals() }

// Leaves out the lines that an empty router would refuse, in whatever order they came.
pub fn Router.buildable_part(self) -> List<Setting> {
  var names = Set<Text>(), sections = Set<List<Text>>()
  _ = sections.add([])
  loop {
    known = names.size + sections.size
    accepted = @held.filter(setting => {
      sections.has(setting.place.path) and setting.needs.all(name => names.has(name))
    })

    for setting in accepted {
      if setting.defines is some(name) { _ = names.add(name) }
      _ = sections.add(setting.inner_path())
    }

    if names.size + sections.size == known { return accepted }
  }
}
