// Finds a place among the router's entries for each item that only my version has.
import ./config { Entry }
import ./merge { Item }
import ./outline { LineNumber }
import ./rules { Slot }

// A place in one section. Lower numbers are higher up.
pub type Spot = Int

pub const first: Spot = 0

pub fn above(entry: Entry) -> Spot { 2 * entry.number }

pub fn below(entry: Entry) -> Spot { 2 * entry.number + 1 }

// Each item follows the nearest of my entries above it that the section holds, as far as its list's
// order allows. Returns the indexes of the items at each spot, in order.
pub fn place(items: [Item], mine: [Frozen<Entry>]) -> Map<Spot, List<Int>> {
  var item_at = Map<LineNumber, Int>()
  for index, item in items {
    for entry in item.mine { item_at[entry.number] = index }
  }

  latest = last_spots(items)
  var placed = Map<Spot, List<Int>>(), spots = Map<Int, Spot>(), earliest = Map<Slot, Spot>()
  var spot = first
  for entry in mine {
    index = item_at.get(entry.number) else continue
    if items[index].router.first() is some(router) {
      spot = below(router)
    } else if spots.get(index) is some(taken) {
      spot = taken  // This is a later line of a conflict.
    } else {
      if earliest.get(entry.line.slot) is some(limit) { spot = max(spot, limit) }
      if latest.get(index) is some(limit) { spot = min(spot, limit) }
      spots[index] = spot
      placed.get_or_insert(spot, []).push(index)
    }

    earliest[entry.line.slot] = spot
  }

  placed
}

// The last spot for each item that has to come before one of the router's lines in its list.
fn last_spots(items: [Item]) -> Map<Int, Spot> {
  var found = Map<Int, Spot>(), next_in = Map<Slot, Spot>()
  for index, item in reverse items {
    if item.router.first() is some(router) {
      next_in[router.line.slot] = above(router)
    } else if next_in.get(item.mine[0].line.slot) is some(spot) {
      found[index] = spot
    }
  }

  found
}
