// The patterns in a rule file, such as `access-group in|out = @acl`.

// A named object, such as the acl WEB. Each kind has its own names.
pub data Object { kind: Text, name: Text }

pub Object is Shown {
  fn text(self) -> Text { "{@kind} {@name}" }
}

type Word = one_of(List<Text>) | anything | definition(kind: Text) | reference(kind: Text)

pub type Pattern {
  words: List<Word>,
  repeats_last: Bool,
  // How many words come before the `=`, if there is one.
  pub readonly key_size: Size?,
} where words.size > 0

// What a pattern found in a line. `key` is the words before the `=`.
pub data Match { key: Text, defines: Object?, needs: List<Object> }

pub table PatternError | message: Str {
  empty                | "a rule needs a pattern"
  two_equals           | "a pattern can have only one ="
  early_dots           | "only the last word can end in ..."
  two_definitions      | "a line can define only one name"
  bad_word             | "each word must look like word, one|other, <any>, +kind or @kind"
}

pub fn Pattern.parse(source: [Str]) -> Pattern {
  var words = List<Word>(), repeats_last = false, key_size: Size? = none
  for text in source {
    if repeats_last { fail PatternError.early_dots }
    if text == "=" {
      if key_size is not none { fail PatternError.two_equals }
      key_size = words.size
      continue
    }

    repeats_last = text.ends_with("...")
    word = parse_word(text.trim_suffix("...")) else fail PatternError.bad_word
    if word is :definition(_) and (repeats_last or words.any(other => other is :definition(_))) {
      fail PatternError.two_definitions
    }

    words.push(word)
  }

  if words.is_empty() { fail PatternError.empty }
  Pattern { words, repeats_last, key_size }
}

fn parse_word(text: Str) -> Word? {
  if text.starts_with("<") {
    return if text.ends_with(">") { :anything } else { none }
  }

  if text.has('|') {
    if not text.split('|').all(is_plain_word) { return none }
    return :one_of(text.split('|').map(choice => copy choice))
  }

  if text is "" | "+" | "@" { return none }
  if text.strip_prefix("+") is some(kind) { return :definition(kind) }
  if text.strip_prefix("@") is some(kind) { return :reference(kind) }
  :one_of([text])
}

// Whether it can stand for itself, and not be taken for `+kind`, `@kind` or `<any>`.
fn is_plain_word(text: Str) -> Bool { text.bytes is not [] | ['+' | '@', _, ..] | ['<', .., '>'] }

// Whether a `+kind` comes after the `=`.
pub fn Pattern.defines_in_value(self) -> Bool {
  @key_size is some(size) and @words[size..].any(word => word is :definition(_))
}

// Whether the two could match the same words before the `=`, but don't define the same kind at the
// same word there.
pub fn Pattern.conflicts_with(self, other: Pattern) -> Bool {
  size = @key_size else 0
  @key_size == other.key_size
    and (every at in 0..size { @words[at].overlaps(other.words[at]) })
    and any at in 0..size { @words[at].defined_kind() != other.words[at].defined_kind() }
}

fn Word.overlaps(self, other: Word) -> Bool {
  :one_of(choices) = self else return true
  :one_of(others) = other else return true
  choices.any(choice => others.has(choice))
}

fn Word.defined_kind(self) -> Str? {
  if self is :definition(kind) { kind } else { none }
}

fn Pattern.word_at(self, at: Size) -> read Word { @words[min(at, @words.size - 1)] }

// Whether the line has a word for each of the pattern's, and each is one that's allowed there.
pub spec fn Pattern.fits(self, line: [Str]) -> Bool {
  (line.size == @words.size or (@repeats_last and line.size > @words.size))
    and every at, text in line {
      if @word_for(at) is :one_of(choices) {
        any choice in choices { choice == text }
      }
    }
}

spec fn Pattern.word_for(self, at: Int) -> Word {
  if 0 <= at < @words.size { @words[at] } else { @words[@words.size - 1] }
}

// Whether these are just the objects that the line has in the places of `@kind`.
pub spec fn Pattern.finds_needs(self, line: [Str], needs: [Object]) -> Bool {
  every object: Object {
    needs.has(object) == any at, text in line {
      @word_for(at) is :reference(kind) and object.kind == kind and object.name == text
    }
  }
}

// Whether this is the object that the line has in the place of `+kind`, or there's no such place.
pub spec fn Pattern.finds_definition(self, line: [Str], defines: Object?) -> Bool {
  match defines {
    some(object) => any at, text in line {
      @word_for(at) is :definition(kind) and object.kind == kind and object.name == text
    }
    none => every at in 0..line.size { @word_for(at) is not :definition(_) }
  }
}

pub fn Pattern.match_line(self, line: [Str]) -> Match? {
  claim (result is not none) == @fits(line)
  claim if result is some(found) {
    @finds_needs(line, found.needs) and @finds_definition(line, found.defines)
  }

  claim if result is some(found) { found.key == line[..@key_size else 0].join(" ") }

  if line.size < @words.size or (line.size > @words.size and not @repeats_last) { return none }

  var defines: Object? = none, needs = List<Object>()
  for at, text in line {
    match @word_at(at) {
      :one_of(choices) => if not choices.any(choice => choice == text) { return none }
      :anything => {}
      :definition(kind) => defines = Object { kind, name: text }
      :reference(kind) => needs.push(Object { kind, name: text })
    }
  }

  Match { key: line[..@key_size else 0].join(" "), defines, needs }
}
