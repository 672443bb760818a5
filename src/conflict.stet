// The markers around a setting that the router and I have changed in different ways.
import ./outline { Problem }

pub table Marker | text: Str {
  opening        | "<<<<<<< router"
  divider        | "======="
  closing        | ">>>>>>> mine"
}

pub type Side = router | mine

// The rows of its markers, which count from 0. It has fewer than three if some have been deleted.
data Conflict { rows: List<Size> } where rows.size > 0

// No line is one of the three markers.
pub spec fn is_settled(text: Str) -> Bool {
  every line in text.lines() {
    line != "<<<<<<< router" and line != "=======" and line != ">>>>>>> mine"
  }
}

// Spacing doesn't hide a marker, except that an indented row of `=` may be part of a banner.
fn marker_in(line: Str) -> Marker? {
  claim if line is "<<<<<<< router" | "=======" | ">>>>>>> mine" { result is not none }

  // This runs on every line at every key, and few lines get past it.
  if line.trim_start().bytes is not ['<' | '=' | '>', ..] { return none }

  words = line.words().list().join(" ")
  found = try Marker.all.first_where(marker => marker.text == words)
  if found is :divider and not line.starts_with("=") { none } else { found }
}

// A marker belongs with the one above it if that's the order that they're written in.
fn find_all(lines: [Str]) -> List<Conflict> {
  claim result.is_empty() == every line in lines { marker_in(line) is none }

  var found = List<Conflict>(), previous = Marker.closing
  for row, line in lines {
    marker = marker_in(line) else continue
    earlier: List<Size> = if Int(marker) > Int(previous) { found.pop()?.rows else [] } else { [] }
    found.push(Conflict { rows: earlier + [row] })
    previous = marker
  }

  found
}

// Each conflict is one problem, at its first marker.
pub fn problems(text: Str) -> List<Problem> {
  claim if result.is_empty() { is_settled(text) }

  find_all(text.lines()).map(conflict => Problem {
    number: conflict.rows[0] + 1,
    message: if conflict.rows.size == Marker.all.size {
      "conflict: F2 keeps the router's side, and F3 keeps mine"
    } else {
      "delete this conflict's other markers (F2 and F3 need all three)"
    },
  })
}

// The row of the last marker of the conflict that begins at row `first`, if one does.
pub fn last_row(lines: [Str], first: Size) -> Size? {
  for conflict in find_all(lines) {
    if conflict.rows[0] == first { return conflict.rows.last() }
  }

  none
}

// Rows `first` to `last` give way to the lines in `kept`.
pub data Settlement { first: Size, last: Size, kept: [Str] }

// How to settle the conflict that `row` is in. Without all three markers, its sides aren't known.
pub fn settlement(lines: [Str], row: Int, side: Side) -> Settlement? {
  for conflict in find_all(lines) {
    [first, divider, last] = conflict.rows else continue
    if not first <= row <= last { continue }

    kept = match side {
      :router => lines[first + 1..divider]
      :mine => lines[divider + 1..last]
    }

    return Settlement { first, last, kept }
  }

  none
}
