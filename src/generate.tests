// Random rule files, and random commands and configurations for them. There are few words, so that
// rules overlap and lines collide.
import random { Rng }
import ./model { Kind, Router, Rule, Setting }

const first_words = ["a", "b", "c", "d", "e", "f", "a|b", "<any>", "+x", "@x"]
const later_words = ["a", "a|b", "<any>", "<any>", "+x", "+x", "+y", "@x", "@x", "@y"]

fn pick<T: Copy>(edit rng: Rng, choices: [T]) -> T { choices[rng.below(choices.size)] }

// Returns an empty router that has random rules.
pub fn router(edit rng: Rng) -> Router { Router { rules: rules(edit rng, 4 + rng.below(8), 3) } }

fn rules(edit rng: Rng, count: Size, levels: Int) -> List<Rule> {
  var made = List<Rule>()
  while made.size < count {
    kind = pick(edit rng, Kind.all)
    var words: List<Text> = [pick(edit rng, first_words)]
    for _ in 0..rng.below(4) { words.push(pick(edit rng, later_words)) }

    has_equals = kind is :replace or (kind is :ordered | :section and rng.chance(0.5))
    key_size: Size? = if has_equals { rng.below(words.size + 1) } else { none }
    last = words.size - 1
    if rng.chance(0.2) and key_size != words.size and words[last][0] != '+' { words[last] += "..." }

    // The rule file refuses these.
    if words.count(word => word[0] == '+') > 1 { continue }
    if kind is :replace and words[key_size else 0..].any(word => word[0] == '+') { continue }

    inner_count = if kind is :section and levels > 0 { rng.below(6) } else { 0 }
    rule = Rule { kind, words, key_size, inner: rules(edit rng, inner_count, levels - 1) }
    if not made.any(other => other.conflicts_with(rule)) { made.push(rule) }
  }

  made
}

pub fn rule_file(list: [Rule], indent: Str = "") -> Text {
  var text = ""
  for rule in list {
    var words = copy rule.words
    if rule.key_size is some(at) { words.insert(at, "=") }
    text += "{indent}{rule.kind.name} {words.join(" ")}\n{rule_file(rule.inner, "{indent}  ")}"
  }

  text
}

// A line for that section, whose open words are each one of `spread`. It may use undefined names.
pub fn line(edit rng: Rng, device: Router, path: [Text], spread: Int) -> Setting? {
  rule = try rng.choice(device.rules_at(path))
  var words = List<Text>()
  for word in rule.words {
    for _ in 0..if word.ends_with("...") { 1 + rng.below(2) } else { 1 } {
      number = rng.below(spread)
      words.push(match word[0] {
        '<' | '+' | '@' => ["a", "b"].get(number) else "n{number}"
        else => pick(edit rng, word.trim_suffix("...").split('|').list())
      })
    }
  }

  device.read(path, words.join(" "))
}

// A command for the section that the router is in. Many are refused.
pub fn command(edit rng: Rng, device: Router, spread: Int) -> Text {
  fresh = line(edit rng, device, device.path, spread)?.text else return "exit"
  here = device.held.filter(setting => setting.place.path == device.path)
  known = rng.choice(here)?.text else fresh
  position = 1 + rng.below(3)
  match rng.below(16) {
    0 | 1 => "exit"
    2 | 3 => known
    4 | 5 => "no {known}"
    6 => "no {fresh}"
    7 | 8 => "delete {position} {known}"
    9 | 10 => "insert {position} {fresh}"
    else => fresh
  }
}

// Writes the router's settings as a configuration. The indentation is random, and so is the order,
// apart from that within each ordered list.
pub fn document(edit rng: Rng, held: [Setting], path: [Text] = [], indent: Str = "") -> Text {
  var left = held.filter(setting => setting.place.path == path), text = ""
  var keys = left.map(setting => setting.place.key)
  rng.shuffle(edit keys)
  for key in keys {
    setting = left.remove(left.find_where(other => other.place.key == key) else panic("it's lost"))
    text += "{indent}{setting.text.replace(" ", pick(edit rng, [" ", " ", " \t"]))}\n"
    if rng.chance(0.1) { text += pick(edit rng, ["\n", "! note\n"]) }
    if setting.rule.kind is :section {
      deeper = indent + pick(edit rng, [" ", "   ", "\t"])
      text += document(edit rng, held, setting.inner_path(), deeper)
    }
  }

  text
}

// Adds lines to random sections. Their names may be undefined, or in a circle.
pub fn scatter(edit rng: Rng, edit device: Router, tries: Int, spread: Int) {
  var taken = Set.of(device.held.map(setting => setting.place))
  for _ in 0..tries {
    setting = line(edit rng, device, section(edit rng, device), spread) else continue
    if taken.add(setting.place) or setting.rule.kind is :ordered { device.held.push(setting) }
  }
}

// Returns a router with the same rules, and random settings that are valid.
pub fn filled(edit rng: Rng, empty: Router, tries: Int, spread: Int) -> Router {
  var device = copy empty
  scatter(edit rng, edit device, tries, spread)
  var held = List<Setting>()
  for setting in device.held {
    if not held.any(other => other.is_rival_of(setting)) { held.push(setting) }
  }

  device.held = held
  Router { ..device, held: device.buildable_part() }
}

// Tries one command in a random section, and keeps it if the settings are still valid.
pub fn edit_once(edit rng: Rng, edit device: Router, spread: Int) {
  var edited = Router { ..device, path: section(edit rng, device) }
  if edited.obey(command(edit rng, edited, spread)) and edited.is_valid() {
    device.held = edited.held
  }
}

// Removes about half of the objects, and all the lines that need them.
pub fn drop_objects(edit rng: Rng, edit device: Router) {
  names = Set.of(device.held.filter_map(setting => setting.defines))
  for name in names {
    if rng.chance(0.5) { device.held.retain(setting => setting.defines != name) }
  }

  device.held = device.buildable_part()
}

// Tries to give each section the header of a rival. Its lines stay if they're still valid.
pub fn change_headers(edit rng: Rng, edit device: Router, spread: Int) {
  for at in 0..device.held.size {
    was = copy device.held[at]
    tries = List
      .filled_by(8, _ => line(edit rng, device, was.place.path, spread))
      .filter_map(made => made)
    now = tries.first_where(other => other.is_rival_of(was) and other.rule == was.rule)
      else continue

    device.held[at] = now
    for edit inner in device.held {
      if inner.place.path.starts_with(was.inner_path()) {
        inner.place.path[was.place.path.size] = now.text
      }
    }
  }

  device.held = device.buildable_part()
}

fn section(edit rng: Rng, device: Router) -> List<Text> {
  at = rng.below(device.held.size + 1)
  setting = device.held.get(at) else return []
  if setting.rule.kind is :section { setting.inner_path() } else { setting.place.path }
}
