// The state of an editing session. This module knows nothing about the screen.
import ./change { Change, Original, Unverified }
import ./config { Invalid }
import ./conflict
import ./document { Document }
import ./outline { Problem }
import ./saving { Destination }

pub type Verdict = pending | valid | invalid(Frozen<List<Problem>>) | unverified

// The event loop copies this at each key, so the large parts are Frozen.
pub type App {
  pub readonly destination: Destination,
  pub document: Document,
  original: Frozen<Original>,
  saved_text: Text,
  pub readonly save_count: Int = 0,
  // `verdict` is about `seen_text`, and `latest` is for the last text that was valid.
  seen_text: Text,
  pub readonly verdict: Verdict = :pending,
  pub readonly latest: Frozen<Change>? = none,
}
  // Commands aren't called up to date if they were planned for an earlier text.
  claim if @verdict is :valid {
    @latest is some(planned) and planned.edited_text == @seen_text
  }

// The editor starts with `text`, which is the original's unless earlier work is being resumed.
pub fn App.new(take original: Original, text: Str, take destination: Destination) -> App {
  var app = App {
    destination,
    saved_text: text,
    seen_text: text,
    document: Document.new(text),
    original: Frozen.of(original),
  }

  app.refresh()
  app
}

// Withdraws the verdict if the document has changed.
pub fn App.notice_edits(edit self) {
  claim @seen_text == @document.text()

  text = @document.text()
  if text != @seen_text { (@seen_text, @verdict) = (text, :pending) }
}

pub fn App.size_in_bytes(self) -> Size { @seen_text.size }

// Brings the verdict and the scripts up to date with the document.
pub fn App.refresh(edit self) {
  claim @seen_text == @document.text() and @verdict is not :pending

  @seen_text = @document.text()
  planned = @original.change_to(@seen_text) catch e {
    @verdict = match e {
      Invalid(invalid) => :invalid(Frozen.of(invalid.problems))
      Unverified(_) => :unverified
    }

    return
  }

  @verdict = :valid
  @latest = Frozen.of(planned)
}

pub fn App.problems(self) -> [Problem] {
  if @verdict is :invalid(found) { found.value } else { [] }
}

pub fn App.go_to_next_problem(edit self) {
  line = @document.row() + 1
  numbers = @problems().map(problem => problem.number)
  next = (numbers.filter(number => number > line).min() else numbers.min()) else return
  @document.go_to_row(next - 1)
}

pub fn App.has_unsaved_edits(self) -> Bool { @document.text() != @saved_text }

// Returns the folder that holds the scripts.
pub fn App.save(edit self) -> Path {
  // What's saved is for the text as it is now, and not for the last one that was valid.
  claim before Destination.save_change(_, planned, _) {
    planned.edited_text == (old @document).text()
  }

  // Its scripts are the ones that were checked against this session's original.
  claim before Destination.save_change(_, planned, _) {
    identical(planned, (old @original).change_to((old @document).text()))
  }

  // No script is saved while a conflict's marker remains.
  claim before Destination.save_change(_, planned, _) { conflict.is_settled(planned.edited_text) }

  // A later merge has to start from the same original as the scripts.
  claim before Destination.save_change(_, _, original_text) {
    original_text == (old @original).text
  }

  // Edits count as saved only once they're on the disk.
  claim if succeeds { Destination.save_change returned _ } else { @saved_text == old @saved_text }
  claim @save_count == old @save_count + if succeeds { 1 } else { 0 }

  text = @document.text()
  folder = @destination.save_change(@original.change_to(text), @original.text)
  @saved_text = text
  @save_count += 1
  folder
}

// Keeps the text as it is, problems and all. Returns the file that holds it.
pub fn App.save_draft(self) -> Path {
  claim before Destination.save_draft(_, text, original_text) {
    text == @document.text() and original_text == @original.text
  }

  @destination.save_draft(@document.text(), @original.text)
}
