// Tidies a script whose commands have been moved, so that it enters each section less often.
import ./edits { Edit }
import ./piece { SectionPath }
import ./precedence { Precedence }

// Keeps every link that `order` keeps.
pub fn tidy(steps: [Edit], take links: Precedence, order: [Int]) -> List<Int> {
  regrouped = regroup(steps, links, order)
  restore_visits(steps, links, regrouped)
}

// Brings the commands that shared a visit to a section together again, where that loses no link.
fn regroup(steps: [Edit], take links: Precedence, take order: List<Int>) -> List<Int> {
  paths = steps.map(step => step.piece.inner_path())
  for depth in reverse 1..(paths.map(path => path.size).max() else 0) {
    for at in 1..steps.size {
      if paths[at].size > depth and paths[at - 1].starts_with(paths[at][..depth]) {
        links.chain([at - 1, at, at - 1])
      }
    }

    order = links.gather_circles(order)
  }

  order
}

// Puts the lines of each visit back in their first order, where that loses no link.
fn restore_visits(steps: [Edit], take links: Precedence, order: [Int]) -> List<Int> {
  for visit in order.chunks_by(at => section_after(steps[at])) { links.chain(visit.sorted()) }
  links.gather_circles(order)
}

// The section that a command leaves the router in.
fn section_after(step: Edit) -> SectionPath {
  enters = step.action is :add and step.piece.entry.line.slot is :section(_)
  if enters { step.piece.inner_path() } else { step.piece.path }
}
