// Sorts a script's steps by section, for the rules of its order that go by where a step is.
import ./edits { Edit }
import ./piece { SectionPath }
import ./precedence { Bundle, Precedence, positions_in }

pub type Sections {
  steps: [Edit],
  // The steps that are directly in each section, or at the top level.
  siblings: List<List<Int>>,
  // For each step that creates or removes a section, the steps that are inside it at any depth.
  contents: Map<Int, List<Int>>,
}

pub fn Sections.of(steps: [Edit]) -> Sections {
  var siblings = Map<SectionPath, List<Int>>(), headers = Map<SectionPath, Int>()
  var contents = Map<Int, List<Int>>(), section = 0
  for at, step in steps {
    // A path is slow to look up if its headers use many names, and most steps share the last one's.
    if at == 0 or step.piece.path != steps[at - 1].piece.path {
      section = siblings.position_or_insert(step.piece.path, [])
    }

    siblings.value_at(section).push(at)
    if step.piece.entry.line.slot is :section(_) {
      headers.put(step.piece.inner_path(), at)
      contents[at] = []
    }
  }

  for path, members in siblings {
    for depth in 1..=path.size {
      if headers.get(path[..depth]) is some(header) { contents[header].extend(members) }
    }
  }

  Sections { steps, siblings: siblings.values(), contents }
}

// A section is created before its lines are added, and removed after any that go by themselves.
pub fn Sections.nesting(self) -> Precedence {
  var links = Precedence.new(@steps.size)
  for header, inside in @contents {
    for at in inside {
      if @steps[at].action is :remove { links.link(at, header) } else { links.link(header, at) }
    }
  }

  links
}

// A list's lines are added from the top down, and then deleted from the bottom up.
pub fn Sections.first_match(self) -> Precedence {
  var links = Precedence.new(@steps.size), lists = Map<(Int, Text), List<Int>>()
  for section, members in @siblings {
    for at in members {
      :list(key) = @steps[at].piece.entry.line.slot else continue
      lists.get_or_insert((section, key), []).push(at)
    }
  }

  for _, members in lists {
    top_down = members.sorted_by(at => @steps[at].piece.entry.number)
    deletions = top_down.filter(at => @steps[at].action is :remove)
    links.chain(top_down.filter(at => @steps[at].action is :add) + deletions.reversed())
  }

  links
}

// The steps of each new section whose header defines no name. There's a list of those for each
// depth that has a new line, with the deepest first. Even an empty list counts, since each pass
// that unites bundles can also move up a definition whose name is in doubt.
pub fn Sections.to_create_whole(self) -> List<List<Bundle>> {
  depths = @steps.map(step => if step.action is :add { step.piece.path.size + 1 } else { 0 })
  var levels = List.filled(depths.max() else 0, List<Bundle>())
  for at, inside in @contents {
    header = @steps[at]
    if header.action is not :add or header.piece.entry.line.defines is not none { continue }

    levels[header.piece.path.size].push([at] + inside.sorted())
  }

  levels.reversed()
}

pub fn Sections.adding_before_removing(self) -> Precedence {
  var links = Precedence.new(@steps.size)
  for members in @siblings {
    additions = members.filter(at => @steps[at].action is :add)
    links.link_all(additions, members.filter(at => @steps[at].action is :remove))
  }

  links
}

// As much of adding before removing as `order` keeps.
pub fn Sections.additions_kept_first(self, order: [Int]) -> Precedence {
  positions = positions_in(order)
  var links = Precedence.new(@steps.size)
  for members in @siblings {
    var added_so_far: Int? = none
    for at in members.sorted_by(member => positions[member]) {
      match @steps[at].action {
        :add => {
          milestone = links.add_milestone()
          links.link(at, milestone)
          if added_so_far is some(earlier) { links.link(earlier, milestone) }
          added_so_far = milestone
        }
        :replace => {}
        :remove => if added_so_far is some(milestone) { links.link(milestone, at) }
      }
    }
  }

  links
}
