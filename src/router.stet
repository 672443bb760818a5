// A simulated router, which takes one command at a time. It's the judge of every script, so it
// knows nothing about how they're planned.
part proofs/router

import ./command { Command }
import ./config { Config, Entry, lines_in, same_settings, sets_nothing_twice }
import ./name_counts { Mention, Names, mentions }
import ./outline { LineNumber }
import ./pattern { Object }
import ./rules { Classified, Line, Rules, Slot }

// A header is in `lines` too. No slot is left empty, so `==` compares just the settings.
type Section { lines: Map<Slot, List<Frozen<Line>>> = Map(), sections: Map<Text, Section> = Map() }

pub type Router { top: Section, names: Names }
  // The counts of names are those of the lines that the router holds.
  claim every mention: Mention { @names.tally(mention) == @top.tally(mention) }

pub type Reason = bad_command | no_such_line | undefined(Object) | in_use(Object) | unbalanced_exit
pub data Refused { number: LineNumber, reason: Reason }

type Input { lines: List<Str>, taken: Size = 0 }

spec fn Section.at(self, slot: Slot) -> [Frozen<Line>] { @lines.get(slot) else [] }

// At every depth, each slot has just the lines that the entries give it, in their order.
spec fn Section.has_settings(self, entries: [Frozen<Entry>]) -> Bool {
  (every slot: Slot { @at(slot) == lines_in(entries, slot) }) and every entry in entries {
    if entry.line.slot is :section(header) {
      @sections.get(header) is some(inner) and inner.has_settings(entry.children)
    }
  }
}

pub spec fn Router.has_settings(self, settings: Config) -> Bool {
  @top.has_settings(settings.entries)
}

// How often the lines in this section, at any depth, define or use a name.
spec fn Section.tally(self, mention: Mention) -> Int {
  opaque
  @lines.entry_list().sum(held => held.value.sum(line => mentions(line, mention)))
    + @tally_from(0, mention)
}

// The prover can't see that a `sum` over a Map's values ends, so this counts its way along them.
spec fn Section.tally_from(self, at: Int, mention: Mention) -> Int {
  if not 0 <= at < @sections.size { return 0 }
  @sections.entry_list()[at].value.tally(mention) + @tally_from(at + 1, mention)
}

// Whether a line uses this object, and none defines it.
pub spec fn Router.lacks(self, object: Object) -> Bool {
  @top.tally(:use(object)) > 0 and @top.tally(:definition(object)) <= 0
}

// Whether the counts have followed this section's change, and no name has been left dangling.
spec fn Section.is_accounted_for(self, was: Section, names: Names, old_names: Names) -> Bool {
  names.lacks_no_more_than(old_names) and every mention: Mention {
    names.tally(mention) - old_names.tally(mention) == @tally(mention) - was.tally(mention)
  }
}

pub fn Router.new(settings: Config) -> Router {
  claim result.has_settings(settings)

  top = Section.of(settings.entries)
  var lines = List<Frozen<Line>>()
  top.collect_lines(edit lines)
  Router { top, names: Names.of(lines) }
}

fn Section.of(entries: [Frozen<Entry>]) -> Section {
  proved require sets_nothing_twice(entries)
  claim result.has_settings(entries)

  var section = Section {}
  for done, entry in entries {
    invariant every slot: Slot { section.at(slot) == lines_in(entries[..done], slot) }
    invariant every earlier in entries[..done] {
      if earlier.line.slot is :section(header) {
        section.sections.get(header) is some(inner) and inner.has_settings(earlier.children)
      }
    }

    section.lines.get_or_insert(entry.line.slot, []).push(entry.line)
    if entry.line.slot is :section(header) { section.sections[header] = Section.of(entry.children) }
  }

  section
}

pub fn Router.holds(self, settings: Config) -> Bool {
  claim if result { @has_settings(settings) }

  expected = Section.of(settings.entries)
  proof equal_sections_agree(@top, expected, settings.entries)
  @top == expected
}

// A router is never said to hold two configurations whose settings differ.
pub proof fn holds_one_configuration(device: Router, first: Config, second: Config) {
  claim if device.holds(first) and device.holds(second) {
    same_settings(first.entries, second.entries)
  }

  settings_are_unique(device.top, first.entries, second.entries)
}

// Returns the router as the script leaves it. A script has to leave every section that it enters.
pub fn Router.after(take self, script: Str, dialect: Rules) -> Router {
  // A setting or a section at the top level that no command names is left as it was.
  claim if succeeds {
    result.top.differs_only_as_named((old self).top, script.lines(), dialect)
  }

  // No script ends with a name in use that's gone, or was never created.
  claim if succeeds {
    every object: Object { not result.lacks(object) or (old self).lacks(object) }
  }

  var input = Input { lines: script.lines() }
  has_exited = @top.run(dialect, edit @names, edit input) catch reason {
    fail Refused { number: input.taken, reason }
  }

  if has_exited {
    fail Refused { number: input.taken, reason: :unbalanced_exit }
  }

  self
}

// Runs commands in this section. Returns true at its `exit`, and false at the end of the input.
fn Section.run(edit self, dialect: Rules, edit names: Names, edit input: Input) -> Bool
    fails Reason {
  claim identical(input.lines, old input.lines)
  claim if succeeds { @is_accounted_for(old self, names, old names) }
  claim if succeeds { @differs_only_as_named(old self, input.lines, dialect) }

  while input.lines.get(input.taken) is some(text) {
    invariant @is_accounted_for(old self, names, old names)
    invariant @differs_only_as_named(old self, input.lines, dialect)

    input.taken += 1
    (given, found) = understand(text, dialect) else return true
    @obey(given, found.line, edit names)
    if given is :set(_) and found.line.slot is :section(header) {
      edit inner = @sections.get_or_insert(header, Section {})
      if not inner.run(found.inner, edit names, edit input) { fail Reason.unbalanced_exit }
    }
  }

  false
}

// Returns a command and the line that it names, or none for `exit`.
fn understand(text: Str, dialect: Rules) -> (Command, Classified)? {
  given = Command.parse(text) else fail Reason.bad_command
  :set(source) | :no(source) | :insert(_, source) | :delete(_, source) = given else return none
  found = dialect.classify(source) catch _ { fail Reason.bad_command }
  (given, found)
}

// Whether a slot, and all that's below it, is as it was.
spec fn Section.keeps(self, was: Section, slot: Slot) -> Bool {
  @at(slot) == was.at(slot)
    and if slot is :section(header) { identical(@sections.get(header), was.sections.get(header)) }
}

spec fn Section.differs_only_as_named(self, was: Section, script: [Str], dialect: Rules) -> Bool {
  every slot: Slot {
    @keeps(was, slot) or any text in script {
      understand(text, dialect) returns some((_, found)) and found.line.slot == slot
    }
  }
}

fn Section.obey(edit self, given: Command, line: Frozen<Line>, edit names: Names) {
  // A command changes nothing but the slot that it names.
  claim if succeeds {
    every slot: Slot { slot == line.slot or @keeps(old self, slot) }
  }

  // There it does what README.md says.
  claim if succeeds {
    has_effect(given, line, (old self).at(line.slot), @at(line.slot))
  }

  // Entering a section leaves its lines alone, and removing it takes them all.
  claim if succeeds and line.slot is :section(header) {
    if given is :set(_) {
      identical(@sections.get(header), (old @sections).get(header))
    } else {
      not @sections.has(header)
    }
  }

  // A line goes in only if every name that it uses is already there.
  claim if succeeds and given is :set(_) | :insert(..) {
    every object in line.needs { (old names).tally(:definition(object)) > 0 }
  }

  // No command takes away a name that's still in use.
  claim if succeeds { @is_accounted_for(old self, names, old names) }

  match (given, line.slot) {
    (:set(_), :list(_)) => @insert(@count(line.slot), line, edit names)
    (:insert(position, _), :list(_)) => @insert(position - 1, line, edit names)
    (:delete(position, _), :list(_)) => @remove(position - 1, line, edit names)
    (:set(_), :section(_) | :member(_) | :value(..)) => @set(line, edit names)
    (:no(_), :section(_) | :member(_) | :value(..)) => @remove(0, line, edit names)
    else => fail Reason.bad_command
  }
}

// What a command may do to the lines in its slot.
spec fn has_effect(
  given: Command,
  line: Frozen<Line>,
  was: [Frozen<Line>],
  now: [Frozen<Line>],
) -> Bool {
  is_ordered = line.slot is :list(_)
  match given {
    :set(_) => now == if is_ordered { was + [line] } else { [line] }
    :insert(at, _) =>
      is_ordered and at - 1 <= was.size and now == was[..at - 1] + [line] + was[at - 1..]
    :delete(at, _) =>
      is_ordered and at <= was.size and was[at - 1].text == line.text and now == was.without(at - 1)
    :no(_) => not is_ordered and was.size > 0 and was[0].text == line.text and now == was[1..]
    :exit => false
  }
}

fn Section.count(self, slot: Slot) -> Size { @lines.get(slot)?.size else 0 }

// Makes this the only line in its slot.
fn Section.set(edit self, line: Frozen<Line>, edit names: Names) {
  claim if succeeds { @is_accounted_for(old self, names, old names) }

  names.admit(line)
  if @lines.put(line.slot, [line]) is some(replaced) { names.release(replaced) }
}

fn Section.insert(edit self, index: Int, line: Frozen<Line>, edit names: Names) {
  claim if succeeds { @is_accounted_for(old self, names, old names) }

  if index > @count(line.slot) { fail Reason.no_such_line }
  names.admit(line)
  @lines.get_or_insert(line.slot, []).insert(index, line)
}

// Removes a line, and all that's in it if it's a section.
fn Section.remove(edit self, index: Int, line: Frozen<Line>, edit names: Names) {
  claim if succeeds { @is_accounted_for(old self, names, old names) }

  edit held = @lines.get(line.slot) else fail Reason.no_such_line
  if index >= held.size or held[index].text != line.text { fail Reason.no_such_line }

  var removed: List<Frozen<Line>> = [held.remove(index)]
  if held.is_empty() { @lines.swap_remove(line.slot) }
  if line.slot is :section(header) and @sections.swap_remove(header) is some(inner) {
    inner.collect_lines(edit removed)
  }

  names.release(removed)
}

fn Section.collect_lines(self, edit found: List<Frozen<Line>>) {
  claim every mention: Mention {
    found.sum(line => mentions(line, mention))
      == (old found).sum(line => mentions(line, mention)) + @tally(mention)
  }

  spec start = found
  for _, held in @lines {
    invariant every mention: Mention {
      found.sum(line => mentions(line, mention))
          + _rest.entry_list().sum(left => left.value.sum(line => mentions(line, mention)))
        == start.sum(line => mentions(line, mention))
          + @lines.entry_list().sum(all => all.value.sum(line => mentions(line, mention)))
    }

    found.extend(held)
  }

  for _, inner in @sections {
    invariant every mention: Mention {
      found.sum(line => mentions(line, mention))
          + _rest.entry_list().sum(left => left.value.tally(mention))
        == start.sum(line => mentions(line, mention)) + @tally(mention)
    }

    inner.collect_lines(edit found)
  }
}
