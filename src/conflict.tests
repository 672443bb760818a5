import ./rules { Rules }
import ./samples

// In `sketch`, each character is a line, and `<`, `=` and `>` stand for the markers.
fn spelled_out(sketch: Str) -> Text {
  lines = sketch.char_list().map(char => match char {
    '<' => "<<<<<<< router"
    '=' => "======="
    '>' => ">>>>>>> mine"
    else => "{char}"
  })

  lines.join("\n")
}

// Under a rule that allows any line at all.
fn problem_lines(text: Str) -> List<Int> {
  samples.problems_under(Rules.parse("ordered <word>..."), text).map(problem => problem.number)
}

test "each conflict is one problem, at its first marker, whatever the rules allow" {
  expect problem_lines(spelled_out("a<b=c>d<=>")) == [2, 8]
  expect problems(spelled_out("<=>"))[0].message
    == "conflict: F2 keeps the router's side, and F3 keeps mine"
}

test "what's left of a conflict is still one problem" {
  left = each("<", "=", ">", "<=", "<>", "=>")
  expect problem_lines(spelled_out("a{left}b")) == [2]
  expect problems(spelled_out(left))[0].message.starts_with("delete")
}

test "a stray marker doesn't join the conflict beside it" {
  expect problem_lines(spelled_out("<<=>>")) == [1, 2, 5]
}

test "a conflict ends at the last marker that it has" {
  text = spelled_out("a<b=c>d<e=f")
  expect [0, 1, 3, 7].map(row => last_row(text.lines(), row)) == [none, 5, none, 9]
}

test "spacing doesn't hide a marker" {
  expect problem_lines(each("======= ", "<<<<<<<\trouter", "  >>>>>>>  mine ")) == [1]
}

test "a banner or a comment can look like a marker" {
  expect problem_lines(each("  =======", "========", "======= a", "! <<<<<<< router")).is_empty()
}
