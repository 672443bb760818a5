// Decides what becomes of each setting, when the router and I have both changed a configuration.
import diff
import ./alignment
import ./config { Entries, Entry, same_settings }
import ./conflict { Side }
import ./edits { are_same }
import ./rules { Slot }
import ./stretches { Versions }

// Something that the merged section holds, with the entries that stand for it in the router's
// version and in mine. Only a conflict has more than one on a side.
pub data Item { outcome: Outcome, router: Entries, mine: Entries }

pub type Outcome =
  | kept     // The router's entry stays as it is.
  | carried  // Mine is added, or replaces the router's.
  // Both have the section, so what's inside is merged against the old original's `old_header`.
  | shared(old_header: Text, inside: List<Item>)
  | conflict

// Merges the entries of one section, or of the top level. What's removed has no item. The items of
// an ordered list are in its order.
pub fn section(entries: Versions<Entries>) -> List<Item> {
  var items = List<Item>()
  for slot, setting in by_slot(alignment.aligned_base(entries), entries.router, entries.mine) {
    if slot is :list(_) {
      for stretch in stretches.cut(setting) { items.append(merge_stretch(stretch)) }
    } else if merge_setting(slot, setting) is some(item) {
      items.push(item)
    }
  }

  items
}

fn by_slot(base: Entries, router: Entries, mine: Entries) -> Map<Slot, Versions<Entries>> {
  var slots = Map<Slot, Versions<Entries>>()
  absent = Versions<Entries> { base: [], router: [], mine: [] }
  for entry in base {
    slots.get_or_insert(entry.line.slot, absent).base.push(entry)
  }

  for entry in router {
    slots.get_or_insert(entry.line.slot, absent).router.push(entry)
  }

  for entry in mine {
    slots.get_or_insert(entry.line.slot, absent).mine.push(entry)
  }

  slots
}

// The side whose state a setting takes, or none if they conflict.
fn winner(setting: Versions<Entries>) -> Side? {
  spec router_changed = not same_settings(setting.base, setting.router)
  spec mine_changed = not same_settings(setting.base, setting.mine)
  spec sides_agree = same_settings(setting.router, setting.mine)

  // A side gives way only if it changed nothing, or made the same change.
  claim if result == :router { not mine_changed or sides_agree }
  claim if result == :mine { not router_changed }

  // There's a conflict just when they made different changes.
  claim (result is none) == (router_changed and mine_changed and not sides_agree)

  if are_same(setting.base, setting.mine) or are_same(setting.router, setting.mine) {
    return :router
  }

  if are_same(setting.base, setting.router) { :mine } else { none }
}

// Whether a setting conflicts doesn't depend on which side is the router's.
pub proof fn conflicts_are_mutual(setting: Versions<Entries>, exchanged: Versions<Entries>) {
  require identical(exchanged, Versions { ..setting, router: setting.mine, mine: setting.router })
  claim (winner(setting) is none) == (winner(exchanged) is none)

  config.sameness_is_mutual(setting.router, setting.mine)
}

// For a slot that holds one entry at most.
fn merge_setting(slot: Slot, setting: Versions<Entries>) -> Item? {
  // A setting that either side has is dropped only if the other removed it, and it's unchanged.
  claim if result is none {
    (setting.router.is_empty() or same_settings(setting.base, setting.router))
      and (setting.mine.is_empty() or same_settings(setting.base, setting.mine))
  }

  (router, mine) = (setting.router, setting.mine)
  if slot is :section(header) and router is [_] and mine is [_] {
    base = setting.base.flat_map(entry => entry.children)
    inside = section(Versions { base, router: router[0].children, mine: mine[0].children })
    old_header = setting.base.first()?.line.text else header
    return Item { outcome: :shared(old_header, inside), router, mine }
  }

  outcome: Outcome = match winner(setting) {
    some(:router) => if router.is_empty() { return none } else { :kept }
    some(:mine) => if mine.is_empty() { return none } else { :carried }
    none => :conflict
  }

  Item { outcome, router, mine }
}

fn merge_stretch(stretch: Versions<Entries>) -> List<Item> {
  match winner(stretch) {
    some(:router) => keep_routers(stretch.router, stretch.mine)
    some(:mine) => carry_mine(stretch.router, stretch.mine)
    none => [Item { outcome: :conflict, router: stretch.router, mine: stretch.mine }]
  }
}

// A line of mine is still there if the router has only moved it.
fn keep_routers(router: Entries, mine: Entries) -> List<Item> {
  var unpaired = Map<Text, Entries>(), items = List<Item>()
  for entry in reverse mine { unpaired.get_or_insert(entry.line.text, []).push(entry) }
  for entry in router {
    partner = unpaired.get_or_insert(entry.line.text, []).pop()
    items.push(Item {
      outcome: :kept,
      router: [entry],
      mine: if partner is some(found) { [found] } else { [] },
    })
  }

  items
}

// The lines that I haven't moved stay as the router has them.
fn carry_mine(router: Entries, mine: Entries) -> List<Item> {
  changes = diff.items(texts(router), texts(mine))
  changes.filter_map(change => match change {
    :same(router_at, mine_at) => Item {
      outcome: :kept,
      router: [router[router_at]],
      mine: [mine[mine_at]],
    }
    :added(mine_at) => Item { outcome: :carried, router: [], mine: [mine[mine_at]] }
    :removed(_) => none
  })
}

fn texts(entries: [Frozen<Entry>]) -> List<Str> { entries.map(entry => entry.line.text[..]) }
