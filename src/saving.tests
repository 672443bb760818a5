import file_details
import system { FakeDisk }
import unix { FakeProcess }
import server/scenarios { check_all_or_nothing, read_file, run_command, write_file }
import ./change { Original }
import ./samples

// Stands in for main. It saves a change, or with an argument, prints what's saved.
fn save_or_list() -> u8 {
  {
    if Env.args().is_empty() { save_sample() } else { print_saves() }
  } catch _ {
    return 1
  }

  0
}

fn save_sample() {
  planned = Original.parse("vlan 1", samples.dialect()).change_to("")
  _ = Destination { folder: "out", name: "edge" }.save_change(planned, "vlan 1")
}

// Prints the files of each different save. Its number is left out, since a fault can skip one.
fn print_saves() {
  var saves = List<Text>()
  for save in io.list_names("out") {
    if not save.starts_with("edge-") { continue }
    files = io.list_names("out/{save}").map(name => (copy name, io.read_text("out/{save}/{name}")))
    _ = saves.push_unique("{files}")
  }

  for save in saves.sorted() { Console.print(save) }
}

test "a save is numbered after the latest for its configuration" with scenarios {
  scenarios.run(save_or_list, autostart: false, () => {
    write_file("out/edge-7/apply.txt", "earlier")
    write_file("out/edge-1-20/apply.txt", "another router's")
    expect run_command("").exit_code == 0
    expect read_file("out/edge-8/apply.txt") == "no vlan 1\n"
    expect run_command("list").stdout.contains("no vlan 1")
  })
}

test "a kill, a power cut or a bad disk never leaves part of a save" with scenarios {
  scenarios.run(save_or_list, autostart: false, () => {
    write_file("out/edge-7/apply.txt", "earlier")
    check_all_or_nothing("", reads: ["list"])
  })
}

test "only the owner can read a save or a draft"
    with Fs, Disk, FileInfo, FileControl = FakeDisk.new(), Process = FakeProcess.new() {
  save_sample()
  _ = Destination { folder: "out", name: "edge" }.save_draft("secret", "old secret")
  for folder in io.list_names("out") {
    expect file_details.metadata("out/{folder}", follow: false)?.mode == 0o700
    for name in io.list_names("out/{folder}") {
      expect file_details.metadata("out/{folder}/{name}", follow: false)?.mode == 0o600
    }
  }

  expect Fs.files.size == 6
}

test "a save gives up on a disk that's always busy, and works once it's mended"
    with Fs, Disk, FileInfo, FileControl = FakeDisk.new(), Process = FakeProcess.new() {
  io.make_folders("out")
  for _ in 0..max_numbers_tried { FileInfo.stat_of.answer_next(:failed(:other)) }
  expect save_sample() fails io.Error { reason: :busy, .. }
  expect Fs.files.is_empty()

  save_sample()
  expect io.read_text("out/edge-1/apply.txt") == "no vlan 1\n"
}
