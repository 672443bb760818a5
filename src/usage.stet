// Which objects use which, in one version of a configuration.
import graph { Graph }
import ./config { Config, Entry }
import ./effect { Use }
import ./pattern { Object }
import ./precedence { Precedence }

// Objects that use each other are in one circle, and any other is a circle by itself. `edges` pairs
// each circle with the others that it uses directly.
pub type Usage { circles: Map<Object, Int>, circle_count: Size, edges: List<(Int, Int)> }

pub fn Usage.of(version: Config) -> Usage { Usage.among(version.objects, version) }

// Leaves out the version's other objects.
pub fn Usage.among(objects: Set<Object>, version: Config) -> Usage {
  var numbers = Map<Object, Int>(), edges = List<(Int, Int)>()
  for object in objects { numbers[object] = numbers.size }
  for entry in version.entries { find_edges(entry, [], numbers, edit edges) }

  users = Graph.from_edges(numbers.size, edges) else panic("each object has a number")
  found = users.strongly_connected_components()
  for _, edit number in numbers { number = found.labels[number] }
  pairs = edges.map(((user, used)) => (Int(found.labels[user]), Int(found.labels[used])))
  Usage {
    circles: numbers,
    circle_count: found.count,
    edges: pairs.filter(((user, used)) => user != used),
  }
}

fn find_edges(
  entry: Entry,
  around: [Int],
  numbers: Map<Object, Int>,
  edit edges: List<(Int, Int)>,
) {
  var users = copy around
  if entry.line.defines is some(object) and numbers.get(object) is some(user) { users.push(user) }
  for user in users {
    for object in entry.line.needs {
      if numbers.get(object) is some(used) { edges.push((user, used)) }
    }
  }

  for child in entry.children { find_edges(child, users, numbers, edit edges) }
}

fn number_in(numbers: Map<Object, Int>, object: Object) -> Int {
  numbers.get(object) else panic("a Config defines every name in it")
}

// Given the objects that each step edits, and its uses in this version, puts each use after the
// edits of its object and of all that that uses in turn. A use within a circle can't follow them
// all, so it waits just for the objects beyond the circle.
pub fn Usage.edits_before_uses(self, edited: [[Object]], references: [[Use]]) -> Precedence {
  var links = Precedence.new(edited.size)
  beyond = List.filled_by(@circle_count, _ => links.add_milestone())
  finished = List.filled_by(@circle_count, _ => links.add_milestone())
  for circle in 0..@circle_count { links.link(beyond[circle], finished[circle]) }
  for (user, used) in @edges { links.link(finished[used], beyond[user]) }

  for step in 0..edited.size {
    for object in edited[step] {
      if @circles.get(object) is some(circle) { links.link(step, finished[circle]) }
    }

    for use in references[step] {
      circle = number_in(@circles, use.object)
      is_within = use.users.any(user => @circles.get(user) == circle)
      links.link(if is_within { beyond[circle] } else { finished[circle] }, step)
    }
  }

  links
}

// The other way round, for uses that are being taken away.
pub fn Usage.uses_before_edits(self, edited: [[Object]], references: [[Use]]) -> Precedence {
  @edits_before_uses(edited, references).reversed()
}
