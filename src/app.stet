// The state of an editing session. This module knows nothing about the screen.
import ./change { Change, Original, Unverified }
import ./config { Invalid }
import ./document { Document }
import ./outline { Problem }

pub type Verdict = valid | invalid(Frozen<List<Problem>>) | unverified

// The event loop copies this at each key, so the large parts are Frozen.
pub type App {
  pub readonly name: Text,
  pub document: Document,
  original: Frozen<Original>,
  // `verdict` is about `judged_text`, and `latest` is for the last text that was valid.
  judged_text: Text? = none,
  pub readonly verdict: Verdict = :valid,
  pub readonly latest: Frozen<Change>? = none,
}

pub fn App.new(name: Str, take original: Original) -> App {
  var app = App { name, document: Document.new(original.text), original: Frozen.of(original) }
  app.refresh()
  app
}

// Brings the verdict and the scripts up to date with the document.
pub fn App.refresh(edit self) {
  text = @document.text()
  if @judged_text == text { return }

  @judged_text = text
  planned = @original.change_to(text) catch e {
    @verdict = match e {
      Invalid(invalid) => :invalid(Frozen.of(invalid.problems))
      Unverified(_) => :unverified
    }

    return
  }

  @verdict = :valid
  @latest = Frozen.of(planned)
}

pub fn App.problems(self) -> [Problem] {
  if @verdict is :invalid(found) { found.value } else { [] }
}
