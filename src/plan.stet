// A working order of a script's steps, which is improved by one rule after another. Each rule keeps
// all that the earlier ones gained, so it's weaker than they are.
import ./edits { Edit }
import ./lifetimes { Lifetimes }
import ./precedence { Bundle, Precedence }
import ./visits

// `links` are those of the rules so far. A retry copies a plan, so what never changes is Frozen.
pub type Plan {
  pub readonly steps: Frozen<List<Edit>>,
  pub readonly order: List<Int>,
  names: Frozen<Lifetimes>,
  links: Precedence,
}

// The steps have to work in the order that they're given, and to keep the `required` links.
pub fn Plan.new(
  steps: Frozen<List<Edit>>,
  take names: Lifetimes,
  take required: Precedence,
) -> Plan {
  Plan { steps, order: as_given(steps.value), names: Frozen.of(names), links: required }
}

fn as_given(steps: [Edit]) -> List<Int> { List.filled_by(steps.size, step => step) }

pub fn Plan.arranged(self) -> List<Edit> { @order.map(step => copy @steps.value[step]) }

// With `may_choose_again`, other definitions than before can be the ones to keep a name alive.
pub fn Plan.follow(edit self, rule: Precedence, may_choose_again: Bool = false) {
  @hold(rule)
  @order = @names.improve(copy @links, @order, may_choose_again)
}

// Like `follow`, but later rules are free to undo what this one gains.
pub fn Plan.follow_for_now(edit self, rule: Precedence) {
  @order = @names.improve(@links.plus(rule), @order, may_choose_again: true)
}

// Moves nothing, but has later rules keep whichever of these links the order keeps now.
pub fn Plan.hold(edit self, rule: Precedence) { @links = @links.plus(rule) }

// Puts each bundle in a row if it can, and keeps the links in `meanwhile` as it does so.
pub fn Plan.unite(edit self, bundles: [Bundle], meanwhile: Precedence) {
  @links.add_bundles(bundles)
  @order = @names.unite(@links.plus(meanwhile), bundles, @order)
}

pub fn Plan.tidy(edit self) {
  if @order == as_given(@steps.value) { return }

  @order = visits.tidy(@steps.value, @names.secure(copy @links, @order), @order)
}
