// Reorders a working script, so that no object is in force while it's half edited.
import ./config { Config }
import ./edits { Edit }
import ./effect
import ./lifetimes { Lifetimes }
import ./precedence { Precedence }
import ./rules { Line }
import ./swap { Swap }
import ./usage { Usage }

// Takes an edit for each command, in an order that the router accepts.
pub fn arrange(steps: [Edit], before: Config, after: Config) -> List<Edit> {
  claim if steps.is_empty() { result.is_empty() }

  if steps.size <= 1 { return steps }

  effects = effect.of_each(steps)
  edited = effects.map(found => found.edited[..])
  given = effects.map(found => found.added.references[..])
  taken = effects.map(found => found.removed.references[..])
  dismantled = edited.map(objects => objects.filter(object => not after.objects.has(object)))
  (was, now) = (Usage.of(before), Usage.of(after))
  swaps = swap.find_all(steps)

  strongest_first: List<Precedence?> = [
    first_match(steps),
    // Finish before use.
    now.edits_before_uses(edited, given),
    old_before_new(steps, swaps),
    adding_before_removing(steps, swaps),
    // Release before editing, and above all before an object is taken apart to be removed.
    was.edits_before_uses(dismantled.map(objects => objects[..]), taken).reversed(),
    was.edits_before_uses(edited, taken).reversed(),
  ]

  working = List.filled_by(steps.size, step => step)
  names = Lifetimes.of(before, effects)
  var order = copy working, links = nesting(steps)
  for rule in strongest_first {
    links = links.plus(rule else continue)
    order = names.improve(copy links, order)
  }

  if order != working {
    links = names.secure(links, order)
    order = restore_visits(steps, links, regroup(steps, links, order))
  }

  order.map(step => copy steps[step])
}

// A section is created before its lines are added, and removed after any that go by themselves.
fn nesting(steps: [Edit]) -> Precedence {
  var links = Precedence.new(steps.size), headers = Map<Text, Int>()
  for at, step in steps {
    if step.piece.entry.line.slot is :section(_) { headers[place(step.piece.inner_path())] = at }
  }

  for at, step in steps {
    for depth in 1..=step.piece.path.size {
      header = headers.get(place(step.piece.path[..depth])) else continue
      if step.action is :remove { links.link(at, header) } else { links.link(header, at) }
    }
  }

  links
}

// A list's lines are added from the top down, and then deleted from the bottom up.
fn first_match(steps: [Edit]) -> Precedence {
  var links = Precedence.new(steps.size), lists = Map<(Text, Text), List<Int>>()
  for at, step in steps {
    :list(key) = step.piece.entry.line.slot else continue
    lists.get_or_insert((place(step.piece.path), key), []).push(at)
  }

  for _, members in lists {
    top_down = members.sorted_by(at => steps[at].piece.entry.number)
    deletions = top_down.filter(at => steps[at].action is :remove)
    links.chain(top_down.filter(at => steps[at].action is :add) + deletions.reversed())
  }

  links
}

// With no swap there's no such rule, since even a pass that adds no link can move commands.
fn old_before_new(steps: [Edit], swaps: [Swap]) -> Precedence? {
  if swaps.is_empty() { return none }

  var links = Precedence.new(steps.size)
  for pair in swaps { links.link(pair.removal, pair.creation) }
  links
}

// In each section, swaps come after the other additions, and before the other removals.
fn adding_before_removing(steps: [Edit], swaps: [Swap]) -> Precedence {
  var links = Precedence.new(steps.size), milestones = Map<Text, Int>()
  var all_swapped = Map<Text, Int>(), swapped = Set<Int>()
  for pair in swaps {
    section = place(steps[pair.creation].piece.path)
    milestone = all_swapped.get_or_insert_by(section, () => links.add_milestone())
    links.link(pair.creation, milestone)
    swapped.extend([pair.removal, pair.creation])
  }

  for at, step in steps {
    section = place(step.piece.path)
    all_added = milestones.get_or_insert_by(section, () => links.add_milestone())
    match step.action {
      :add => if not swapped.has(at) { links.link(at, all_added) }
      :replace => {}
      :remove => {
        links.link(all_added, at)
        if not swapped.has(at) and all_swapped.get(section) is some(milestone) {
          links.link(milestone, at)
        }
      }
    }
  }

  links
}

// Brings the commands that shared a visit to a section together again, where that loses no link.
fn regroup(steps: [Edit], take links: Precedence, take order: List<Int>) -> List<Int> {
  paths = steps.map(step => step.piece.inner_path())
  for depth in reverse 1..(paths.map(path => path.size).max() else 0) {
    for at in 1..steps.size {
      if paths[at].size > depth and paths[at - 1].starts_with(paths[at][..depth]) {
        links.chain([at - 1, at, at - 1])
      }
    }

    order = links.gather_circles(order)
  }

  order
}

// Puts the lines of each visit back in their first order, where that loses no link.
fn restore_visits(steps: [Edit], take links: Precedence, order: [Int]) -> List<Int> {
  for visit in order.chunks_by(at => section_after(steps[at])) { links.chain(visit.sorted()) }
  links.gather_circles(order)
}

// The section that a command leaves the router in.
fn section_after(step: Edit) -> Text {
  enters = step.action is :add and step.piece.entry.line.slot is :section(_)
  if enters { place(step.piece.inner_path()) } else { place(step.piece.path) }
}

fn place(path: [Frozen<Line>]) -> Text { path.map(header => header.text[..]).join("\n") }
