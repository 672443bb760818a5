// Orders new entries so that each object is created before it's used.
import graph { Graph }
import ./outline { LineNumber }
import ./pattern { Object }
import ./piece { Piece }

// Each of these lines uses a name that can only be defined after another of them.
pub data Deadlock { numbers: List<LineNumber> }

// Returns an order in which a router that has the `existing` objects will accept the pieces.
//
// An object is finished before anything uses it, so that a half-written filter is never applied.
// Only sections that use each other's names are split, to create their headers first. Each round of
// splitting looks at all that's left of their group, so after `max_rounds` it's added line by line.
pub fn arrange(
  take pieces: List<Piece>,
  take existing: Set<Object>,
  max_rounds: Int = 8,
) -> List<Piece> {
  claim if (old pieces).is_empty() { succeeds and result.is_empty() }

  if pieces.is_empty() { return [] }

  var arranged = List<Piece>()
  var waiting = dependency_groups(pieces).reversed().map(group => (copy group, 0))
  while waiting.pop() is some((group, rounds)) {
    if group is [piece] and piece.entry.needs().all(object => existing.has(object)) {
      existing.extend(piece.entry.definitions())
      arranged.push(piece)
      continue
    }

    (ready, rest) = if rounds < max_rounds {
      split_off_first_lines(group, edit existing)
    } else {
      split_into_lines(group, edit existing)
    }

    if ready.is_empty() {
      fail Deadlock { numbers: group.map(piece => piece.entry.number) }
    }

    arranged.append(ready)
    for part in dependency_groups(rest).reversed() { waiting.push((part, rounds + 1)) }
  }

  arranged
}

// Returns the first lines that can be added now, and the pieces that are left.
fn split_off_first_lines(group: [Piece], edit existing: Set<Object>) -> (List<Piece>, List<Piece>) {
  var ready = List<Piece>(), rest = List<Piece>()
  for piece in group {
    line = piece.entry.line
    if not line.needs.all(object => existing.has(object)) {
      rest.push(piece)
      continue
    }

    if line.defines is some(object) { existing.add(object) }
    ready.push(Piece { ..piece, is_whole: false })
    rest.append(piece.children())
  }

  (ready, rest)
}

// Returns all the lines, at any depth, that can be added in some order, and the pieces that are
// left.
fn split_into_lines(group: [Piece], edit existing: Set<Object>) -> (List<Piece>, List<Piece>) {
  var ready = List<Piece>(), to_try = group.reversed(), blocked_by = Map<Object, List<Piece>>()
  while to_try.pop() is some(piece) {
    line = piece.entry.line
    if line.needs.first_where(object => not existing.has(object)) is some(missing) {
      blocked_by.get_or_insert(missing, []).push(piece)
      continue
    }

    if line.defines is some(object) {
      existing.add(object)
      if blocked_by.swap_remove(object) is some(freed) { to_try.append(freed.reversed()) }
    }

    ready.push(Piece { ..piece, is_whole: false })
    to_try.append(piece.children().reversed())
  }

  (ready, blocked_by.values().join([]))
}

// Groups the pieces that depend on each other, and puts each group after those that it uses.
fn dependency_groups(take pieces: List<Piece>) -> List<List<Piece>> {
  // The graph has a node for each piece, and then one for each object that they define.
  var edges = List.filled(pieces.size, List<Int>()), object_nodes = Map<Object, Int>()
  for index, piece in pieces {
    for object in piece.entry.definitions() {
      node = object_nodes.get_or_insert(object, edges.size)
      if node == edges.size { edges.push([]) }
      edges[node].push(index)
    }
  }

  for index, piece in pieces {
    edges[index] = piece.entry.needs().filter_map(object => object_nodes.get(object))
  }

  components = Graph.of_lists(edges).strongly_connected_components().to_lists()
  components
    .map(nodes => nodes.filter(node => node < pieces.size).sorted().map(node => copy pieces[node]))
    .filter(group => not group.is_empty())
}
