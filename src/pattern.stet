// The patterns in a rule file, such as `access-group in|out = @acl`.

// A named object, such as the acl WEB. Each kind has its own names.
pub data Object { kind: Text, name: Text }

pub Object is Shown {
  fn text(self) -> Text { "{@kind} {@name}" }
}

type Word = one_of(List<Text>) | anything | definition(kind: Text) | reference(kind: Text)

pub type Pattern {
  words: List<Word>,
  repeats_last: Bool,
  // How many words come before the `=`, if there is one.
  pub readonly key_size: Size?,
} where words.size > 0

// What a pattern found in a line. `key` is the words before the `=`.
pub data Match { key: Text, defines: Object?, needs: List<Object> }

pub table PatternError | message: Str {
  empty                | "a rule needs a pattern"
  two_equals           | "a pattern can have only one ="
  early_dots           | "only the last word can end in ..."
  two_definitions      | "a line can define only one name"
  bad_word             | "each word must look like word, one|other, <any>, +kind or @kind"
}

pub fn Pattern.parse(source: [Str]) -> Pattern {
  var words = List<Word>(), repeats_last = false, key_size: Size? = none
  for text in source {
    if repeats_last { fail PatternError.early_dots }
    if text == "=" {
      if key_size is not none { fail PatternError.two_equals }
      key_size = words.size
      continue
    }

    repeats_last = text.ends_with("...")
    word = parse_word(text.trim_suffix("...")) else fail PatternError.bad_word
    if word is :definition(_) and (repeats_last or words.any(other => other is :definition(_))) {
      fail PatternError.two_definitions
    }

    words.push(word)
  }

  if words.is_empty() { fail PatternError.empty }
  Pattern { words, repeats_last, key_size }
}

fn parse_word(text: Str) -> Word? {
  if text.starts_with("<") {
    return if text.ends_with(">") { :anything } else { none }
  }

  if text == "+" or text == "@" { return none }
  if text.strip_prefix("+") is some(kind) { return :definition(kind) }
  if text.strip_prefix("@") is some(kind) { return :reference(kind) }
  if text.split('|').has("") { return none }
  :one_of(text.split('|').map(choice => copy choice))
}

// Whether a `+kind` comes after the `=`.
pub fn Pattern.defines_in_value(self) -> Bool {
  @key_size is some(size) and @words[size..].any(word => word is :definition(_))
}

fn Pattern.word_at(self, at: Size) -> read Word { @words[min(at, @words.size - 1)] }

pub fn Pattern.match_line(self, line: [Str]) -> Match? {
  if line.size < @words.size or (line.size > @words.size and not @repeats_last) { return none }

  var defines: Object? = none, needs = List<Object>()
  for at, text in line {
    match @word_at(at) {
      :one_of(choices) => if not choices.any(choice => choice == text) { return none }
      :anything => {}
      :definition(kind) => defines = Object { kind, name: text }
      :reference(kind) => needs.push(Object { kind, name: text })
    }
  }

  Match { key: line[..@key_size else 0].join(" "), defines, needs }
}
