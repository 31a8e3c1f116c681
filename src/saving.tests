import system { FakeDisk }
import server/scenarios { CommandResult, read_file, run_command, write_file }
import ./main { refusal, run_on, two_panels, two_racks, with_tool }

// These tests run the whole command.

test "the plan and both views are saved" with scenarios {
  with_tool(() => {
    printed = run_on(two_racks).stdout
    expect run_command("site -o trip/racks") == CommandResult { stdout: printed }
    expect read_file("trip/racks/plan.txt") == printed
    expect scenarios.holds(read_file("trip/racks/front.svg"), "FRONT VIEW")
    expect scenarios.holds(read_file("trip/racks/rear.svg"), "REAR VIEW")
  })
}

test "the site file is never overwritten" with scenarios {
  with_tool(() => {
    (path, folder) = each(("plan.txt", "."), ("trip/plan.txt", "trip"))
    write_file(path, two_racks)
    expect run_command("{path} --out {folder}")
      == refusal(2, "saving plan.txt would overwrite the site file")
    expect read_file(path) == two_racks
  })
}

test "nor is a site file that has one of a save's hidden names" with scenarios {
  with_tool(() => {
    name = ".plan.txt.rackplan-{each("new", "old")}"
    write_file(name, two_racks)
    expect run_command("{name} --out .")
      == refusal(2, "saving plan.txt would overwrite the site file")
    expect read_file(name) == two_racks
  })
}

test "a file in the place of the folder is left alone, and exits with 3" with scenarios {
  with_tool(() => {
    write_file("site", "{two_panels}connect a:1 b:1\n")
    write_file("taken", "a file\n")
    expect run_command("site --out taken")
      == refusal(3, `the plan wasn't saved: "taken": it isn't a folder`)
    expect read_file("taken") == "a file\n"
  })
}

test "a disk that fails partway never leaves files from two plans" with scenarios {
  with_tool(() => {
    write_file("old", "title Old\n{two_racks}")
    write_file("new", "title New\n{two_racks}")
    expect run_command("old --out out").exit_code == 0
    scenarios.set_disk_fault(:error_after(each(0..30)), optional: true, checks_next_run: false)
    code = run_command("new --out out").exit_code
    scenarios.set_disk_fault(:ok)

    files = ["plan.txt", "front.svg", "rear.svg"].filter_map(name => read_file("out/{name}"))
    new_count = files.count(file => file.contains("New"))
    expect new_count == 0 or new_count == files.size
    expect code == 3 or (code == 0 and new_count == 3)
  })
}

test "two runs that save to one folder at once leave one whole plan" with scenarios {
  with_tool(() => {
    write_file("one", "title One\n{two_racks}")
    write_file("two", "title Two\n{two_racks}")
    scenarios.check_concurrent("one --out out", "two --out out")
  })
}

// The tests from here on call `save` itself, on a fake disk.

// These three files stand for a plan. With a three-letter word, each has 100 bytes.
fn plan_files(word: Str) -> List<(Text, Text)> {
  ["front.svg", "rear.svg", "plan.txt"].map(name => (copy name, "{word} {name}".pad_end(100)))
}

fn save_plan(word: Str) {
  save("out", plan_files(word).map(((name, contents)) => File { name, contents }), "site")
}

// Everything in the folder, hidden or not, by name.
fn in_folder() -> List<(Text, Text)> {
  io.list_names("out").map(name => (copy name, io.read_text("out/{name}")))
}

fn in_view() -> List<(Text, Text)> { in_folder().filter(((name, _)) => not name.starts_with(".")) }

// Fills the folder with a plan, a part of one or nothing, and returns what's there.
fn start_with_old_plan() -> List<(Text, Text)> {
  io.make_folders("out")
  for (name, contents) in plan_files("old")[each(0, 2, 3)..] { io.save("out/{name}", contents) }
  in_folder()
}

test "however little room there is, a save replaces the whole plan or changes nothing"
    with Fs, Disk, FileInfo, FileControl = FakeDisk.new() {
  before = start_with_old_plan()
  room = each(0, 1, 99, 100, 150, 200, 299, 300)
  Fs.free_bytes = room
  if room < 300 {
    expect save_plan("new") fails :not_saved(io.Error { reason: :full, .. }, false)
    expect in_folder() == before
  } else {
    save_plan("new")
    expect in_folder() == plan_files("new").sorted()
  }
}

// A save makes fewer changes to the disk than this.
const max_changes = 50

test "wherever the disk fails, a plan that isn't saved leaves the folder as it was"
    with Fs, Disk, FileInfo, FileControl = FakeDisk.new() {
  before = start_with_old_plan()
  step = each(0..=max_changes)
  if each(true, false) { Fs.failing_changes = [step] } else { Fs.syncs_before_failure = step }
  save_plan("new") catch e {
    expect step < max_changes
    if e is :not_saved(_, false) {
      expect in_folder() == before
    } else {
      expect e.message().starts_with("the plan was saved, but")
      expect in_view() == plan_files("new").sorted()
    }

    return
  }

  expect in_folder() == plan_files("new").sorted()
}

test "a disk that's too broken to put the old files back leaves that to the next save"
    with Fs, Disk, FileInfo, FileControl = FakeDisk.new() {
  for (name, contents) in plan_files("old") { Fs.files["out/{name}"] = copy contents.bytes }

  // The disk stops working once the old drawings have been hidden.
  Fs.failing_changes = [19] + List.filled(max_changes, 0)
  expect save_plan("new") fails problem
    and problem.message().starts_with("the plan wasn't saved: ")
    and problem.message().ends_with(". The next save puts back any old files that are hidden")
  expect in_view() == plan_files("old")[2..]

  Fs.failing_changes = []
  Fs.fullness = :full
  expect save_plan("new") fails :not_saved(io.Error { reason: :full, .. }, false)
  expect in_folder() == plan_files("old").sorted()
}

test "a folder in the place of a file is kept, with the old files, unless it's empty"
    with Fs, Disk, FileInfo, FileControl = FakeDisk.new() {
  io.make_folders("out/plan.txt")
  io.save("out/plan.txt/notes", "mine")
  io.save("out/front.svg", "old")
  expect save_plan("new") fails :not_saved(io.Error { reason: :not_empty, .. }, false)
  expect io.list_names("out") == ["front.svg", "plan.txt"]
  expect io.read_text("out/front.svg") == "old" and io.read_text("out/plan.txt/notes") == "mine"

  io.remove("out/plan.txt/notes")
  save_plan("new")
  expect in_folder() == plan_files("new").sorted()
}

test "power cuts never mix two plans, and the last whole one is kept through a full disk" (
  cuts: [(u8, u8); 2],
) with Fs, Disk, FileInfo, FileControl = FakeDisk.new() {
  var allowed: List<List<(Text, Text)>> = [start_with_old_plan()]
  for i, (step, losses) in cuts {
    files = plan_files("no{i}")
    allowed.push(files.sorted())
    Disk.power_loss_after = step % max_changes
    is_saved = {
      save_plan("no{i}")
      true
    } catch _ {
      false
    }

    if is_saved { allowed = [files.sorted()] }
    Disk.restart(losses)
    shown = in_view()
    expect allowed.any(whole => shown.all(file => whole.has(file)))
  }

  Fs.fullness = :full
  expect save_plan("end") fails :not_saved(io.Error { reason: :full, .. }, false)
  expect allowed.has(in_folder())
}
