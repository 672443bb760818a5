// Reorders a working script, so that no object is in force while it's half edited.
import ./config { Config }
import ./dismantling { Dismantling }
import ./edits { Edit }
import ./effect { Effect }
import ./lifetimes { Lifetimes }
import ./precedence { Bundle, Precedence, interrupted, positions_in }
import ./rivals { RivalPair }
import ./sections { Sections }
import ./usage { Usage }
import ./visits

// A working order of the steps, and the links of the rules that it has been improved by.
type Plan { names: Lifetimes, links: Precedence, order: List<Int> }

// Takes an edit for each command, in an order that the router accepts.
pub fn arrange(steps: [Edit], before: Config, after: Config) -> List<Edit> {
  claim if steps.is_empty() { result.is_empty() }

  if steps.size <= 1 { return steps }

  arranged = follow_rules(steps, before, after)

  // A replacement is split only for the overlaps that this gets rid of.
  var to_part = rivals.overlaps(arranged)
  while not to_part.is_empty() {
    split = rivals.split_replacements(steps, to_part)
    if split.size == steps.size { break }

    retried = follow_rules(split, before, after)
    remaining = Set.of(rivals.overlaps(retried).map(overlap => overlap.now.number))
    parted = to_part.filter(overlap => not remaining.has(overlap.now.number))
    if parted.size == to_part.size { return retried }
    to_part = parted
  }

  arranged
}

fn follow_rules(steps: [Edit], before: Config, after: Config) -> List<Edit> {
  effects = effect.of_each(steps)
  sections = Sections.of(steps)
  required = sections.nesting().plus(rivals.split_halves(steps))
  var plan = Plan { names: Lifetimes.of(before, effects), links: required, order: as_given(steps) }
  var order = (copy plan).complete(steps, sections, effects, before, after)

  // A removed list stays intact while it's in force. That's the strongest rule, but the others
  // nearly always see to it, and a script that keeps it anyway has to stay as it is.
  removal = Dismantling.of(before, after)
  intact = removal.releases_first(effects)
  if not intact.late_steps(order).is_empty() {
    plan.follow(intact)
    split = removal.split_removals(steps, late: Set.of(intact.late_steps(plan.order)))
    if split.size > steps.size { return follow_rules(split, before, after) }
    order = plan.complete(steps, sections, effects, before, after)
  }

  order.map(step => copy steps[step])
}

fn as_given(steps: [Edit]) -> List<Int> { List.filled_by(steps.size, step => step) }

// Follows the rest of the rules, and returns the order that they give.
fn Plan.complete(
  take self,
  steps: [Edit],
  sections: Sections,
  effects: [Effect],
  before: Config,
  after: Config,
) -> List<Int> {
  edited = effects.map(found => found.edited[..])
  given = effects.map(found => found.added.references[..])
  taken = effects.map(found => found.removed.references[..])
  dismantled = edited.map(objects => objects.filter(object => not after.objects.has(object)))
  (was, now) = (Usage.of(before), Usage.of(after))
  @follow(sections.first_match())

  // Finish before use.
  @follow(now.edits_before_uses(edited, given))
  pairs = rivals.pairs_in(steps)
  @remove_before_replacing(steps, pairs)

  // Release before editing, and above all before an object is taken apart to be removed.
  releases = [
    was.edits_before_uses(dismantled.map(objects => objects[..]), taken).reversed(),
    was.edits_before_uses(edited, taken).reversed(),
  ]

  // New sections are created whole. Here too, a script that would gain nothing stays as it is.
  order = (copy self).follow_weaker_rules(steps, sections, pairs, releases)
  levels = sections.to_create_whole()
  half_made = interrupted(levels.join([]), order)
  if half_made.is_empty() { return order }

  @create_whole(steps, pairs, levels)
  if interrupted(half_made, @order) == half_made { return order }
  @follow_weaker_rules(steps, sections, pairs, releases)
}

fn Plan.follow_weaker_rules(
  take self,
  steps: [Edit],
  sections: Sections,
  pairs: [RivalPair],
  releases: [Precedence],
) -> List<Int> {
  @add_before_removing(sections, pairs)
  for rule in releases { @follow(rule) }
  @tidy(steps)
  @order
}

// Each rule is weaker than those before it.
fn Plan.follow(edit self, rule: Precedence) {
  @links = @links.plus(rule)
  @order = @names.improve(copy @links, @order)
}

fn Plan.tidy(edit self, steps: [Edit]) {
  if @order == as_given(steps) { return }

  @order = visits.tidy(steps, @names.secure(copy @links, @order), @order)
}

fn Plan.remove_before_replacing(edit self, steps: [Edit], pairs: [RivalPair]) {
  if pairs.is_empty() { return }

  // Replacing a section moves definitions, so others may now be the best to keep a name alive.
  @links = @links.plus(rivals.old_before_new(steps, pairs))
  @order = @names.improve(copy @links, @order, may_choose_again: true)
}

fn Plan.create_whole(edit self, steps: [Edit], pairs: [RivalPair], levels: [List<Bundle>]) {
  // A section's lines can't be moved once it's whole.
  @tidy(steps)

  // Sections that have to overlap are held so, and then any new definition can keep a name alive.
  positions = positions_in(@order)
  overlaps = pairs.filter(pair => positions[pair.creation] < positions[pair.removal])
  new_before_old = rivals.old_before_new(steps, overlaps).reversed()
  for sections in levels {
    @links.add_bundles(sections)
    @order = @names.unite(@links.plus(new_before_old), sections, @order)
  }
}

fn Plan.add_before_removing(edit self, sections: Sections, pairs: [RivalPair]) {
  if pairs.is_empty() { return @follow(sections.adding_before_removing()) }

  wanted = @links.plus(sections.adding_before_removing())
  @order = @names.improve(wanted, @order, may_choose_again: true)

  // The links that rivals break would make one circle of them all, parting headers from their
  // lines.
  @links = @links.plus(sections.additions_kept_first(@order))
}
