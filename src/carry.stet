// Writes the router's newer text, with my edits made to it.
import ./config { Entry }
import ./conflict { Marker }
import ./layout { Layout }
import ./merge { Item }
import ./outline { LineNumber }
import ./placing
import ./stretches { Versions }

// `step` is what a section adds to its lines' indentation, if the router has no lines there.
type Writer {
  router: read Layout,
  mine: read Layout,
  step: Text,
  new_comments: Map<LineNumber, List<Text>>,
  rows: List<Text> = [],
}

pub fn merged_text(base: Layout, router: Layout, mine: Layout) -> Text {
  if router.text == base.text { return mine.text }

  items = merge.section(Versions { base: base.entries, router: router.entries, mine: mine.entries })
  step = router.indent_step() else mine.indent_step() else ""
  new_comments = mine.new_comments(base, Map.of_pairs(old_headers(items)))
  var writer = Writer { router, mine, step, new_comments }
  writer.section(items, router.entries, mine.entries, from: 0, to: router.rows.size, indent: "")

  text = writer.rows.map(row => "{row}\n").join("")
  if router.text.is_empty() or router.text.ends_with("\n") { text } else { text.trim_suffix("\n") }
}

// The line number of each of my shared sections, at any depth, and its header in the old original.
fn old_headers(items: [Item]) -> List<(LineNumber, Text)> {
  items.flat_map(item => {
    (:shared(inside), some(header)) = (item.outcome, item.old_header) else return []
    [(item.mine[0].number, header)] + old_headers(inside)
  })
}

// Rewrites the rows that hold the router's entries. If there are none, `indent` is for mine.
fn Writer.section(
  edit self,
  items: [Item],
  router: [Frozen<Entry>],
  mine: [Frozen<Entry>],
  from: Int,
  to: Int,
  indent: Str,
) {
  // The comments and blank lines above each entry.
  var leads = Map<LineNumber, List<Text>>(), next = from
  for entry in router {
    leads[entry.number] = copy @router.rows[next..entry.number - 1]
    next = @router.end(entry)
  }

  var item_at = Map<LineNumber, Int>()
  for index, item in items {
    for entry in item.router { item_at[entry.number] = index }
  }

  // A section's lines may be indented less and less, so a new one matches its neighbor above.
  placed = placing.place(items, mine)
  var margin = if router.first() is some(entry) { copy @router.indent(entry) } else { copy indent }
  for index in placed.get(placing.first) else [] { @item(items[index], leads, margin) }
  for entry in router {
    for index in placed.get(placing.above(entry)) else [] { @item(items[index], leads, margin) }

    margin = @router.indent(entry)
    match item_at.get(entry.number) {
      none => @rows.extend(leads[entry.number])
      some(index) => if items[index].router[0].number == entry.number {
        @rows.extend(leads[entry.number])
        @item(items[index], leads, margin)
      }
    }

    for index in placed.get(placing.below(entry)) else [] { @item(items[index], leads, margin) }
  }

  @rows.extend(@router.rows[next..to])
}

fn Writer.item(edit self, item: Item, leads: Map<LineNumber, List<Text>>, indent: Str) {
  match item.outcome {
    :kept => @keep(item.router[0])
    :carried if item.router.is_empty() => @add(item.mine[0], indent)
    :carried => @rows.push("{indent}{@mine.line(item.mine[0])}")
    :shared(inside) => {
      (router, mine) = (item.router[0], item.mine[0])
      @rows.push(@router.rows[router.number - 1])
      end = @router.end(router)
      @section(inside, router.children, mine.children, router.number, end, "{indent}{@step}")
    }
    :conflict => @conflict(item, leads, indent)
  }
}

// Both sides are indented alike, so that either or both can stay.
fn Writer.conflict(edit self, item: Item, leads: Map<LineNumber, List<Text>>, indent: Str) {
  @rows.push(Marker.opening.text)
  if item.router.first() is some(entry) { @keep(entry) }
  for entry in item.router[min(1, item.router.size)..] {
    @rows.extend(leads[entry.number])
    @rows.push("{indent}{@router.line(entry)}")
  }

  @rows.push(Marker.divider.text)
  for entry in item.mine { @add(entry, indent) }
  @rows.push(Marker.closing.text)
}

fn Writer.keep(edit self, entry: Entry) {
  @rows.extend(@router.rows[entry.number - 1..@router.end(entry)])
}

fn Writer.add(edit self, entry: Entry, indent: Str) {
  for comment in @new_comments.get(entry.number) else [] { @rows.push("{indent}{comment}") }
  @rows.push("{indent}{@mine.line(entry)}")
  for child in entry.children { @add(child, "{indent}{@step}") }
}
