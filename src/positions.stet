// Follows the router's ordered lists as a script changes them, so that their lines can be inserted
// and deleted in any order.
import diff { ItemChange }
import ./command { Position }
import ./outline { LineNumber }

// All the old and new lines of a list are ranked in one order, which agrees with both versions.
// These are the ranks of the lines that the router has now.
type Present { ranks: List<Int> = [] }
  claim every i in 0..@ranks.size {
    every j in 0..i { @ranks[j] <= @ranks[i] }
  }

data Seat { list: Size, rank: Int }

pub type Positions {
  lists: List<Present> = [],
  leaving: Map<LineNumber, Seat> = Map(),
  arriving: Map<LineNumber, Seat> = Map(),
}

pub fn Positions.new() -> Positions { Positions {} }

// Adds a list, given the numbers of its old and new lines, and how those compare.
pub fn Positions.track(edit self, was: [LineNumber], now: [LineNumber], changes: [ItemChange]) {
  var present = Present {}
  for rank, change in changes {
    seat = Seat { list: @lists.size, rank }
    match change {
      :same(..) => {}
      :removed(at) => @leaving[was[at]] = seat
      :added(at) => @arriving[now[at]] = seat
    }

    if change is not :added(_) { _ = present.add(rank) }
  }

  @lists.push(present)
}

// Adds a new line, and returns its position, or none if it goes last.
pub fn Positions.insert(edit self, number: LineNumber) -> Position? {
  seat = @arriving.swap_remove(number) else panic("each new line is inserted once")
  edit present = @lists[seat.list]
  position = present.add(seat.rank) + 1
  if position == present.ranks.size { none } else { position }
}

// Removes an old line, and returns the position that it had.
pub fn Positions.delete(edit self, number: LineNumber) -> Position {
  seat = @leaving.swap_remove(number) else panic("each old line is deleted once")
  @lists[seat.list].remove(seat.rank) + 1
}

fn Present.add(edit self, rank: Int) -> Size {
  index = @ranks.partition_point(other => other < rank)
  @ranks.insert(index, rank)
  index
}

fn Present.remove(edit self, rank: Int) -> Size {
  index = @ranks.partition_point(other => other < rank)
  _ = @ranks.remove(index)
  index
}
