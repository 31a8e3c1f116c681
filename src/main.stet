// The command. Only this module touches files and streams.
import cli
import io
import ./cabling
import ./drawing
import ./labeling
import ./plan { Plan }
import ./report
import ./room
import ./score { Favor }
import ./search
import ./site { Site }
import ./site_file
import ./words

// Plans where equipment goes in a row of racks, and which cables to pack for it.
data Options {
  site: cli.File,           // the racks, devices and connections
  out: cli.File?,           // save plan.txt, front.svg and rear.svg in this folder
  favor: Favor = :balance,  // what matters more: low weight, or short cables
  seed: u32 = 1,            // another seed may find another layout
}

Options is cli.Cli { site as "SITE", out as "-o --out FOLDER", favor as "--favor" }

table Trouble | exit_code: u8 {
  no_plan     | 1
  bad_input   | 2
  lost_output | 3
}

data Failure { trouble: Trouble, message: Text }

fn read_site(file: cli.File) -> Site {
  text = io.read_text(file.path()) catch e { fail Failure { trouble: :bad_input, message: "{e}" } }
  site_file.read(text) catch e {
    message = match e {
      words.Mistake(mistake) => "{file.text()}:{mistake.line}: {mistake.message}"
      site_file.Omission(omission) => "{file.text()}: {omission.message}"
    }

    fail Failure { trouble: :bad_input, message }
  }
}

fn make_plan(site: Site, options: Options) -> Plan {
  proved require labeling.has_no_clash(site)

  plan.make(site, search.Options { favor: options.favor, seed: options.seed }) catch e {
    message = match e {
      room.NoFit(no_fit) => no_fit.reason
      cabling.OutOfReach(problem) => report.out_of_reach(site, problem)
    }

    fail Failure { trouble: :no_plan, message }
  }
}

// A file of the plan, with the hidden names that its new and old versions have during a save.
data Output { path: Path, draft: Path, backup: Path }

fn Output.new(folder: Path, name: Str) -> Output {
  Output {
    path: "{folder}/{name}",
    draft: "{folder}/.{name}.rackplan-new",
    backup: "{folder}/.{name}.rackplan-old",
  }
}

// The new files are all written before an old one is touched, so a full disk can't cost the last
// plan. The lock keeps a second run from mixing its files in.
fn save(folder: Path, files: [(Text, Text)], site: Path) {
  io.make_folders(folder)
  _lock = io.lock("{folder}/")
  outputs = files.map(((name, _)) => Output(folder, name))
  for i, output in outputs {
    if [output.path, output.draft, output.backup].any(path => io.is_same_file(path, site)) {
      message = "saving {files[i].0} would overwrite the site file"
      fail Failure { trouble: :bad_input, message }
    }
  }

  settle(folder, outputs)  // An earlier run may have been cut short.
  {
    for i, output in outputs { write_draft(folder, output, files[i].1) }
    switch_to_drafts(outputs)
  } catch e {
    // A disk that can no longer sync may still be able to put the old files back.
    settle(folder, outputs) catch _ {
      settle(folder, outputs, durable: false) catch _ {
        message =
          "the plan wasn't saved: {e}. The next save puts back any old files that are hidden"
        fail Failure { trouble: :lost_output, message }
      }
    }

    fail e
  }

  settle(folder, outputs) catch e {
    fail Failure {
      trouble: :lost_output,
      message: "the plan was saved, but the disk then failed: {e}",
    }
  }
}

// `io.save` would add a hidden file of its own, which `settle` wouldn't know to remove.
fn write_draft(folder: Path, output: Output, contents: Str) {
  draft = io.create_new(output.draft, replacing: none)
  draft.add(contents)
  draft.sync()
  io.sync(folder)
}

// The old files all go before any new one comes. A run that's cut short may then leave some hidden,
// but never one plan's drawings beside another's packing list.
fn switch_to_drafts(outputs: [Output]) {
  for output in outputs {
    if io.stat(output.path)?.kind == :folder {
      io.remove(output.path)  // This fails if there's anything in it.
    } else if io.exists(output.path) {
      io.rename(output.path, output.backup)
    }
  }

  // The last move can't be undone, so it mustn't fail once it's made. `settle` syncs it.
  for i, output in outputs {
    io.rename(output.draft, output.path, durable: i < outputs.size - 1)
  }
}

// Ends a save, wherever it has got to, with one whole plan and no hidden files. Drafts are made and
// put in place in order, so while the last one is there, the new plan isn't whole and the old one
// comes back. This can be cut short too, and run again.
fn settle(folder: Path, outputs: [Output], durable: Bool = true) {
  if durable { io.sync(folder) }
  if io.exists(outputs[outputs.size - 1].draft) {
    for output in outputs {
      if io.exists(output.path) and not io.exists(output.draft) {
        io.rename(output.path, output.draft, durable)
      }
    }

    for output in outputs {
      if io.exists(output.backup) { io.rename(output.backup, output.path, durable) }
    }
  }

  // The last draft goes first, or the old files could be taken for new ones that were put in place.
  for output in reverse outputs {
    for path in [output.draft, output.backup] {
      if io.exists(path) { io.remove(path, durable) }
    }
  }
}

fn run(options: Options) {
  finished = make_plan(read_site(options.site), options)
  text = report.text(finished)
  if options.out is some(folder) {
    files: List<(Text, Text)> = [
      ("front.svg", drawing.draw(finished, :front)),
      ("rear.svg", drawing.draw(finished, :rear)),
      ("plan.txt", text),
    ]

    save(folder.path(), files, options.site.path()) catch io.Error(e) {
      fail Failure { trouble: :lost_output, message: "the plan wasn't saved: {e}" }
    }
  }

  io.with_stdout(print => print(text)) catch e {
    fail Failure { trouble: :lost_output, message: "the output is incomplete: {e}" }
  }
}

fn main() -> u8 {
  // Nothing on the disk changes, and no plan is printed, until the file is read and has a plan.
  claim before plan.make(planned, _) { last site_file.read returned found and found == planned }
  claim before io.make_folders(_, _) { plan.make returned _ }
  claim before io.lock(_, _, _) { plan.make returned _ }
  claim before io.remove(_, _) { plan.make returned _ }
  claim before io.create_new(_, _) { plan.make returned _ }
  claim before io.rename(_, _, _) { plan.make returned _ }
  claim before io.with_stdout(_) { plan.make returned _ }
  claim never uses files except [
    io.read_text,
    io.is_same_file,
    io.exists,
    io.stat,
    io.make_folders,
    io.lock,
    io.remove,
    io.create_new,
    io.File.add,
    io.File.sync,
    io.rename,
    io.sync,
  ]

  // Runs that save at the same time have to take turns.
  claim before io.remove(_, _) { io.lock returned _ }
  claim before io.create_new(_, _) { io.lock returned _ }
  claim before io.rename(_, _, _) { io.lock returned _ }

  options = cli.read<Options>("rackplan") catch e { return cli.report(e) }
  run(options) catch failure {
    io.print_error("rackplan: {failure.message}")
    return failure.trouble.exit_code
  }

  0
}
