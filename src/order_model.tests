// A slow, plain judge of a script's order, written from README.md and NOTES.md. Like `model`, it
// imports none of the program. It lists each pair of commands that a rule wants in order, and where
// the script has one the other way round, it searches for an order that does better.
import graph
import ./model { Router, Setting }

// The strongest is first. The rule for names is stronger still, since the router enforces it.
type Rank = intact | first_match | finish | old_first | whole | add_first | release

// What a command did. `line` is the one that it names.
data Effect { command: Text, line: Setting, added: List<Setting>, removed: List<Setting> }

data Wish { rank: Rank, first: Int, then: Int }

data Run { start: Router, end: Router, effects: List<Effect> }

// The commands that create a section whose header defines no name, in the script's order.
type NewSection = List<Int>

// Describes each wish that the script breaks, and each new section that it interrupts, though some
// working order does better, and keeps all that's at least as strong and that the script keeps.
pub fn needless_faults(start: Router, script: Str) -> List<Text> {
  run = Run.of(start, script)
  (wishes, sections) = (run.wishes(), run.new_sections())
  whole = sections.filter(is_whole)
  var faults = List<Text>()
  for wish in wishes.filter(wish => wish.first > wish.then) {
    to_keep_whole = whole.filter(_ => Int(wish.rank) > Int(Rank.whole))
    if run.has_order_for(kept(wishes, wish.rank) + [wish], to_keep_whole) {
      (first, then) = (run.effects[wish.first].command, run.effects[wish.then].command)
      faults.push("{wish.rank.name}: `{first}` could come before `{then}`")
    }
  }

  for section in sections.filter(section => not is_whole(section)) {
    if run.has_order_for(kept(wishes, :whole), whole + [section]) {
      faults.push("`{run.effects[section[0]].command}` could be created whole")
    }
  }

  faults
}

fn kept(wishes: [Wish], weakest: Rank) -> List<Wish> {
  wishes.filter(wish => wish.first < wish.then and Int(wish.rank) <= Int(weakest))
}

pub fn creates_sections_whole(start: Router, script: Str) -> Bool {
  Run.of(start, script).new_sections().all(is_whole)
}

fn Run.new_sections(self) -> List<NewSection> {
  headers = @effects
    .flat_map(effect => effect.added)
    .filter(line => { line.rule.kind is :section and line.defines is none })

  commands = List.filled_by(@effects.size, at => at)
  headers.map(header => {
    commands.filter(at => @effects[at].line.inner_path().starts_with(header.inner_path()))
  })
}

fn is_whole(section: NewSection) -> Bool { section.last() == section[0] + section.size - 1 }

// The commands after which an object that's being removed is still in force, with an ordered line
// fewer. This goes by what the router holds at each moment, and knows nothing of wishes.
pub fn cuts_in_force(start: Router, script: Str) -> List<Text> {
  run = Run.of(start, script)
  gone = names(start).difference(names(run.end))
  var now = copy start, found = List<Text>()
  for effect in run.effects {
    now.held = without(now.held, effect.removed) + effect.added
    outside = now.held.filter(line => not gone.has_any(Set.of(owners(now, line))))
    used = outside.flat_map(line => line.needs).flat_map(name => used_in_turn(now, name).keys())
    if shortens(now, effect.removed, gone.intersection(Set.of(used))) { found.push(effect.command) }
  }

  found
}

fn Run.of(start: Router, script: Str) -> Run {
  var end = copy start, effects = List<Effect>()
  for command in script.lines() {
    was = copy end.held
    expect end.obey(command)
    (added, removed) = (without(end.held, was), without(was, end.held))
    line = copy ((added + removed).min_by(setting => setting.place.path.size) else continue)
    effects.push(Effect { command: command.trim(), line, added, removed })
  }

  Run { start, end, effects }
}

fn without(take settings: List<Setting>, unwanted: [Setting]) -> List<Setting> {
  for setting in unwanted {
    if settings.find(setting) is some(at) { _ = settings.remove(at) }
  }

  settings
}

fn Run.wishes(self) -> List<Wish> {
  var wishes = @intact_wishes() + @first_match_wishes()
  edited =
    @effects.map(effect => (effect.added + effect.removed).flat_map(line => owners(@start, line)))
  for at, effect in @effects {
    (given, taken) =
      (reach(@end, effect.added, effect.removed), reach(@start, effect.removed, effect.added))
    for other_at, other in @effects {
      if edited[other_at].any(name => given.has(name)) {
        wishes.push(Wish { rank: :finish, first: other_at, then: at })
      }

      if edited[other_at].any(name => taken.has(name)) {
        wishes.push(Wish { rank: :release, first: at, then: other_at })
      }

      is_beside = effect.line.place.path == other.line.place.path
      if is_beside and effect.removed.is_empty() and other.added.is_empty() {
        wishes.push(
          if effect.line.is_rival_of(other.line) {
            Wish { rank: :old_first, first: other_at, then: at }
          } else {
            Wish { rank: :add_first, first: at, then: other_at }
          }
        )
      }
    }
  }

  wishes
}

// The names that a line defines, or that the headers around it do.
fn owners(version: Router, line: Setting) -> List<Text> {
  path = line.inner_path()
  List.filled_by(path.size, at => at).filter_map(at => version.read(path[..at], path[at])?.defines)
}

// An object, and all that it uses in turn.
fn used_in_turn(version: Router, name: Text) -> Set<Text> {
  graph.reachable([name], user => {
    version.held
      .filter(line => not line.needs.is_empty() and owners(version, line).has(user))
      .flat_map(line => line.needs)
  })
}

// The objects that `lines` use and `others` don't, and all that those use in turn. It leaves out
// any that's in a circle with a line's own object.
fn reach(version: Router, lines: [Setting], others: [Setting]) -> Set<Text> {
  var found = Set<Text>()
  for line in lines {
    for name in line.needs.filter(name => not others.any(other => other.needs.has(name))) {
      for used in used_in_turn(version, name) {
        if not used_in_turn(version, used).has_any(Set.of(owners(version, line))) {
          found.add(used)
        }
      }
    }
  }

  found
}

// An object that's being removed loses no ordered line until the uses from outside have gone.
fn Run.intact_wishes(self) -> List<Wish> {
  gone = names(@start).difference(names(@end))
  var among_gone = copy @start, wishes = List<Wish>()
  for edit line in among_gone.held { line.needs.retain(name => gone.has(name)) }

  for at, effect in @effects {
    outside = effect.removed.filter(line => is_outside(@start, line, gone))
    uses = outside.map(line => Setting { ..line, needs: line.needs.filter(name => gone.has(name)) })
    released = reach(among_gone, uses, effect.added)
    for other_at, other in @effects {
      if other_at != at and shortens(@start, other.removed, released) {
        wishes.push(Wish { rank: :intact, first: at, then: other_at })
      }
    }
  }

  wishes
}

fn names(version: Router) -> Set<Text> { Set.of(version.held.filter_map(line => line.defines)) }

// Whether a line is in none of the objects that are `gone`, or is also in another that's in use.
fn is_outside(version: Router, line: Setting, gone: Set<Text>) -> Bool {
  around = Set.of(owners(version, line))
  used = Set.of(version.held.flat_map(other => other.needs))
  not around.has_any(gone) or around.difference(gone).has_any(used)
}

// Whether one of the objects has an ordered line among these.
fn shortens(version: Router, lines: [Setting], objects: Set<Text>) -> Bool {
  lines.any(line => line.rule.kind is :ordered and objects.has_any(Set.of(owners(version, line))))
}

// Each list's new lines go in from the top down, and then its old ones go from the bottom up.
fn Run.first_match_wishes(self) -> List<Wish> {
  var wishes = List<Wish>()
  ordered = @effects.filter(effect => effect.line.rule.kind is :ordered)
  for place in Set.of(ordered.map(effect => effect.line.place)) {
    commands = @commands_down_list(place)
    inserts = commands.filter(at => @effects[at].removed.is_empty())
    chain = inserts + commands.filter(at => not inserts.has(at)).reversed()
    for at in 1..chain.size {
      wishes.push(Wish { rank: :first_match, first: chain[at - 1], then: chain[at] })
    }
  }

  wishes
}

// A line that a list has or once had, and the command that added or deleted it.
data Seat { command: Int? = none, is_present: Bool = true }

// The commands for a list, in the order of their lines.
fn Run.commands_down_list(self, place: model.Place) -> List<Int> {
  var seats = List.filled(@start.held.count(line => line.place == place), Seat {})
  for command, effect in @effects {
    if effect.line.place != place { continue }

    present = List.filled_by(seats.size, at => at).filter(at => seats[at].is_present)
    at = if effect.command.words().list() is ["insert" | "delete", position, ..] {
      present[(position.to_int() else panic("the router took it")) - 1]
    } else {
      seats.size
    }

    if effect.added.is_empty() {
      seats[at] = Seat { command, is_present: false }
    } else {
      seats.insert(at, Seat { command })
    }
  }

  seats.filter_map(seat => seat.command)
}

// Tries every order. A state has a flag for each command that has been run.
fn Run.has_order_for(self, take wishes: List<Wish>, whole: [NewSection]) -> Bool {
  // This only shortens the search. A whole section's header waits for all that its lines do.
  for section in whole {
    entering = wishes.filter(wish => section.has(wish.then) and not section.has(wish.first))
    wishes.extend(entering.map(wish => Wish { ..wish, then: section[0] }))
  }

  commands = List.filled_by(@effects.size, at => at)
  pairs = wishes.map(wish => (wish.then, wish.first))
  if graph.dependency_order(commands, pairs) is :cycle(_) { return false }

  start = commands.map(_ => false)
  graph.first_reachable(
    [start],
    done => not done.has(false),
    done => {
      open = whole.filter(section => done[section[0]] and section.any(at => not done[at]))
      var states = List<List<Bool>>()
      for next, effect in @effects {
        is_due = not done[next] and wishes.all(wish => wish.then != next or done[wish.first])
        interrupts = open.any(section => not section.has(next))
        if not is_due or interrupts or not @accepts(done, effect) { continue }

        state = commands.map(at => done[at] or at == next)
        can_hinder = effect.added.any(line => not line.needs.is_empty())
          or effect.removed.any(line => line.defines is not none)
          or whole.any(section => section[0] == next and section.size > 1)
        if not can_hinder { return [state] }
        states.push(state)
      }

      states
    },
  ) is not none
}

// Whether a router would take this command after those that are done.
fn Run.accepts(self, done: [Bool], next: Effect) -> Bool {
  var held = copy @start.held
  for at, effect in @effects {
    if done[at] { held = without(held, effect.removed) + effect.added }
  }

  // It would replace that line, which has a `no` of its own to come.
  is_taken = next.line.rule.kind is :replace and held.any(line => line.place == next.line.place)
  if is_taken and next.removed.is_empty() { return false }

  left = without(held, next.removed) + next.added
  next.added.all(line => fits(line, held)) and left.all(line => fits(line, left))
}

// Whether a line's section, and the names that it uses, are there.
fn fits(line: Setting, held: [Setting]) -> Bool {
  (line.place.path.is_empty() or held.any(other => other.inner_path() == line.place.path))
    and line.needs.all(name => held.any(other => other.defines == name))
}
