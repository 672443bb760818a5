// Writes the router's newer text, with my edits made to it.
import ./config { Entry }
import ./conflict { Marker }
import ./layout { Layout }
import ./merge { Item }
import ./new_comments { NewComments }
import ./outline { LineNumber }
import ./placing
import ./stretches { Versions }

// `step` is what a section adds to its lines' indentation, if the router has no lines there.
type Writer { router: read Layout, mine: read Layout, step: Text, rows: List<Text> = [] }

// The comments and blank lines above each of the router's entries in a section.
type Leads = Map<LineNumber, List<Text>>

pub fn merged_text(base: Layout, router: Layout, mine: Layout) -> Text {
  if router.text == base.text { return mine.text }

  items = merge.section(Versions { base: base.entries, router: router.entries, mine: mine.entries })
  step = router.indent_step() else mine.indent_step() else ""
  comments = NewComments.at_top(base, mine)
  var writer = Writer { router, mine, step }
  writer.section(items, router.entries, mine.entries, comments, 0, router.rows.size, indent: "")

  text = writer.rows.map(row => "{row}\n").join("")
  if router.text.is_empty() or router.text.ends_with("\n") { text } else { text.trim_suffix("\n") }
}

// Rewrites the rows that hold the router's entries. If there are none, `indent` is for mine.
fn Writer.section(
  edit self,
  items: [Item],
  router: [Frozen<Entry>],
  mine: [Frozen<Entry>],
  comments: NewComments,
  from: Int,
  to: Int,
  indent: Str,
) {
  var leads: Leads = Map(), next = from
  for entry in router {
    leads[entry.number] = copy @router.rows[next..entry.number - 1]
    next = @router.end(entry)
  }

  var item_at = Map<LineNumber, Int>()
  for index, item in items {
    for entry in item.router { item_at[entry.number] = index }
  }

  // A section's lines may be indented less and less, so a new one matches its neighbor above.
  placed = placing.place(items, mine)
  var margin = if router.first() is some(entry) { copy @router.indent(entry) } else { copy indent }
  for index in placed.get(placing.first) else [] { @item(items[index], leads, comments, margin) }
  for entry in router {
    for index in placed.get(placing.above(entry)) else [] {
      @item(items[index], leads, comments, margin)
    }

    margin = @router.indent(entry)
    match item_at.get(entry.number) {
      none => @rows.extend(leads[entry.number])
      some(index) => if items[index].router[0].number == entry.number {
        @rows.extend(leads[entry.number])
        @item(items[index], leads, comments, margin)
      }
    }

    for index in placed.get(placing.below(entry)) else [] {
      @item(items[index], leads, comments, margin)
    }
  }

  @rows.extend(@router.rows[next..to])
}

fn Writer.item(edit self, item: Item, leads: Leads, comments: NewComments, indent: Str) {
  match item.outcome {
    :kept => @keep(item.router[0])
    :carried if item.router.is_empty() => @add(item.mine[0], comments, indent)
    :carried => @rows.push("{indent}{@mine.line(item.mine[0])}")
    :shared(old_header, inside) => {
      (router, mine) = (item.router[0], item.mine[0])
      @rows.push(@router.rows[router.number - 1])
      (inner, end) = (comments.inside(mine, old_header), @router.end(router))
      @section(inside, router.children, mine.children, inner, router.number, end, "{indent}{@step}")
    }
    :conflict => @conflict(item, leads, comments, indent)
  }
}

// Both sides are indented alike, so that either or both can stay.
fn Writer.conflict(edit self, item: Item, leads: Leads, comments: NewComments, indent: Str) {
  @rows.push(Marker.opening.text)
  if item.router.first() is some(entry) { @keep(entry) }
  for entry in item.router[min(1, item.router.size)..] {
    @rows.extend(leads[entry.number])
    @rows.push("{indent}{@router.line(entry)}")
  }

  @rows.push(Marker.divider.text)
  for entry in item.mine { @add(entry, comments, indent) }
  @rows.push(Marker.closing.text)
}

fn Writer.keep(edit self, entry: Entry) {
  @rows.extend(@router.rows[entry.number - 1..@router.end(entry)])
}

fn Writer.add(edit self, entry: Entry, comments: NewComments, indent: Str) {
  for comment in comments.above(entry) { @rows.push("{indent}{comment}") }
  @rows.push("{indent}{@mine.line(entry)}")
  if entry.children.is_empty() { return }

  inner = comments.inside(entry, old_header: entry.line.text)
  for child in entry.children { @add(child, inner, "{indent}{@step}") }
}
