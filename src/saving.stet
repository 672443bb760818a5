// Each save is a new folder, which appears whole or not at all. So a script is never beside the
// wrong reverse, and the reverse of a change that has already been applied is never overwritten.
import error
import file_trees
import io
import system
import ./change { Change }

// A failing disk can look just like a number that another editor has taken.
const max_numbers_tried = 100

// Saves go in `folder`, as `name`-1, `name`-2 and so on.
pub data Destination { folder: Path, name: Text }

// Returns the new folder.
pub fn Destination.save_change(self, planned: Change, original_text: Str) -> Path {
  // Each file gets its own text, and no other file is written.
  claim before add_text(_, name, text) {
    match name {
      "apply.txt" => text == planned.apply.text()
      "revert.txt" => text == planned.revert.text()
      "edited.conf" => text == planned.edited_text
      "original.conf" => text == original_text
      else => false
    }
  }

  // A save that succeeds has left out none of the four.
  claim if succeeds {
    every wanted in ["apply.txt", "revert.txt", "edited.conf", "original.conf"] {
      any add_text(_, name, _) returned _ { name == wanted }
    }
  }

  @save_folder(@name, [
    ("apply.txt", planned.apply.text()),
    ("revert.txt", planned.revert.text()),
    ("edited.conf", planned.edited_text),
    ("original.conf", original_text),
  ])
}

// Keeps text that may not be valid yet, with no scripts. Returns the file that holds it.
pub fn Destination.save_draft(self, text: Str, original_text: Str) -> Path {
  claim before add_text(_, name, saved) {
    (name == "edited.conf" and saved == text)
      or (name == "original.conf" and saved == original_text)
  }

  claim if succeeds {
    every wanted in ["edited.conf", "original.conf"] {
      any add_text(_, name, _) returned _ { name == wanted }
    }
  }

  folder = @save_folder("{@name}-draft", [("edited.conf", text), ("original.conf", original_text)])
  "{folder}/edited.conf"
}

fn Destination.save_folder(self, stem: Str, files: [(Str, Text)]) -> Path {
  io.make_folders(@folder)
  taken = io.list_names(@folder).filter_map(name => (try name.strip_prefix("{stem}-")).to_int())
  var number = taken.max() else 0
  for _ in 0..max_numbers_tried {
    number = number.checked_add(1) else fail io.error(@folder, :full)
    path: Path = "{@folder}/{stem}-{number}"

    // Another editor may have just taken this number.
    create(path, files) catch error.Error { code: "exists" | "busy", .. } { continue }
    return path
  }

  fail io.error(@folder, :busy)
}

fn create(path: Path, files: [(Str, Text)]) {
  options = system.TreeOptions { max_total_bytes: Size.largest() }
  file_trees.save_tree_with(
    path,
    options,
    (edit tree) => for (name, text) in files { add_text(edit tree, name, text) },
  )
}

fn add_text(edit tree: file_trees.TreeWriter, name: Str, text: Str) {
  claim before file_trees.TreeWriter.add_file(_, given, _, _) { given == name }
  claim if succeeds { file_trees.TreeWriter.add_file returned _ }

  tree.add_file(name, add => add(text.bytes))
}
