// Reorders a working script by the rules in README.md, so that no object is in force while it's
// half edited. This module ranks the rules. `demands` says what each asks, and `plan` moves the
// steps.
//
// Most scripts take one pass down the ranking. Planning is retried for two reasons:
// - Two rules are followed only where a script would break them, since following one early also
//   moves commands in scripts that are safe without it. So the plan is first finished without that
//   rule, and then, if need be, again with it.
// - One command may do two things that a rule needs at different times, which no order can mend. So
//   once a plan shows that, the command is split, and planning starts again. That's left until then
//   because it makes the script longer.
import ./config { Config }
import ./demands { Demands }
import ./edits { Edit }
import ./effect
import ./lifetimes { Lifetimes }
import ./plan { Plan }
import ./precedence { interrupted, positions_in }
import ./rivals

// The strongest is first, and the numbers are README.md's. Every Plan keeps rule 1, for names.
type Rank =
  // 2. A list's first match.
  | removed_lists_intact
  | first_match
  // 3. Finish before use.
  | finish_before_use
  // 4. Adding before removing.
  | old_rival_first
  | whole_sections
  | adding_before_removing
  // 5. Release before editing, and above all before an object is taken apart to be removed.
  | release_before_dismantling
  | release_before_editing

type Planner { before: read Config, after: read Config, demands: Demands }

// Takes an edit for each command, in an order that the router accepts.
pub fn arrange(take steps: List<Edit>, before: Config, after: Config) -> List<Edit> {
  claim if (old steps).is_empty() { result.is_empty() }

  if steps.size <= 1 { return steps }
  part_rivals(plan_for(steps, before, after), before, after)
}

fn plan_for(take steps: List<Edit>, before: Config, after: Config) -> Plan {
  given = Frozen.of(steps)
  effects = effect.of_each(given.value)
  planner = Planner { before, after, demands: Demands.of(given.value, effects, before, after) }
  required = planner.demands.sections.nesting().plus(rivals.split_halves(given.value))
  planner.finish(Plan.new(given, Lifetimes.of(before, effects), required), Rank.all)
}

// Follows these rules in turn. One that may retry is given the weaker ones, and finishes the plan.
fn Planner.finish(self, take plan: Plan, ranks: [Rank]) -> Plan {
  for at, rank in ranks {
    weaker = ranks[at + 1..]
    match rank {
      :removed_lists_intact => return @finish_with_lists_intact(plan, weaker)
      :first_match => plan.follow(@demands.first_match)
      :finish_before_use => plan.follow(@demands.finish_before_use)
      :old_rival_first => @remove_old_rivals_first(edit plan)
      :whole_sections => return @finish_with_whole_sections(plan, weaker)
      :adding_before_removing => @add_before_removing(edit plan)
      :release_before_dismantling => plan.follow(@demands.release_before_dismantling)
      :release_before_editing => plan.follow(@demands.release_before_editing)
    }
  }

  plan.tidy()
  plan
}

// The weaker rules nearly always keep a removed list intact, so they're tried by themselves first.
fn Planner.finish_with_lists_intact(self, take plan: Plan, weaker: [Rank]) -> Plan {
  intact = @demands.removed_lists_intact
  without = @finish(copy plan, weaker)
  if intact.late_steps(without.order).is_empty() { return without }

  // A section's `no` is still late if the list uses a name in it. Its uses of the list can go first
  // only if they're split off.
  plan.follow(intact)
  late = Set.of(intact.late_steps(plan.order))
  split = @demands.removal.split_removals(plan.steps.value, late)
  if split.size > plan.steps.value.size { return plan_for(split, @before, @after) }
  @finish(plan, weaker)
}

fn Planner.remove_old_rivals_first(self, edit plan: Plan) {
  if @demands.rival_pairs.is_empty() { return }

  // This moves definitions, so others may now be the best to keep a name alive.
  old_first = rivals.old_before_new(plan.steps.value, @demands.rival_pairs)
  plan.follow(old_first, may_choose_again: true)
}

// New sections usually come out whole anyway, so here too the weaker rules are tried first.
fn Planner.finish_with_whole_sections(self, take plan: Plan, weaker: [Rank]) -> Plan {
  without = @finish(copy plan, weaker)
  half_made = interrupted(@demands.whole_sections.join([]), without.order)
  if half_made.is_empty() { return without }

  // If the stronger rules let none of those be whole, a second pass would take time and gain
  // nothing.
  @create_whole(edit plan)
  if interrupted(half_made, plan.order) == half_made { return without }
  @finish(plan, weaker)
}

fn Planner.create_whole(self, edit plan: Plan) {
  // A section's lines can't be moved once it's whole.
  plan.tidy()

  // Rivals that have to overlap are held so, and then any new definition can keep a name alive.
  positions = positions_in(plan.order)
  overlaps = @demands.rival_pairs.filter(pair => positions[pair.creation] < positions[pair.removal])
  new_first = rivals.old_before_new(plan.steps.value, overlaps).reversed()
  for level in @demands.whole_sections { plan.unite(level, meanwhile: new_first) }
}

fn Planner.add_before_removing(self, edit plan: Plan) {
  if @demands.rival_pairs.is_empty() { return plan.follow(@demands.adding_before_removing) }

  // Rivals break some of this rule's links. Those aren't held, since they'd make one circle of them
  // all, in which the weaker rules would part headers from their lines.
  plan.follow_for_now(@demands.adding_before_removing)
  plan.hold(@demands.sections.additions_kept_first(plan.order))
}

// Rivals overlap if one command takes a line from a name in the old one to a name in the new, so
// this plans again with such commands split. A split leaves its line unset for a while, which is
// worth it only if the rivals are then parted. So each round gives up on those that weren't.
fn part_rivals(plan: Plan, before: Config, after: Config) -> List<Edit> {
  arranged = plan.arranged()
  var to_part = rivals.overlaps(arranged)
  while not to_part.is_empty() {
    split = rivals.split_replacements(plan.steps.value, to_part)
    if split.size == arranged.size { break }

    retried = plan_for(split, before, after).arranged()
    remaining = Set.of(rivals.overlaps(retried).map(overlap => overlap.now.number))
    parted = to_part.filter(overlap => not remaining.has(overlap.now.number))
    if parted.size == to_part.size { return retried }
    to_part = parted
  }

  arranged
}
