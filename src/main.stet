// The command. Only this module touches files and streams.
import cli
import io
import ./cabling
import ./drawing
import ./labeling
import ./plan { Plan }
import ./report
import ./room
import ./score { Favor }
import ./search
import ./site { Site }
import ./site_file
import ./words

// Plans where equipment goes in a row of racks, and which cables to pack for it.
data Options {
  site: cli.File,           // the racks, devices and connections
  out: cli.File?,           // save plan.txt, front.svg and rear.svg in this folder
  favor: Favor = :balance,  // what matters more: low weight, or short cables
  seed: u32 = 1,            // another seed may find another layout
}

Options is cli.Cli { site as "SITE", out as "-o --out FOLDER", favor as "--favor" }

table Trouble | exit_code: u8 {
  no_plan     | 1
  bad_input   | 2
  lost_output | 3
}

data Failure { trouble: Trouble, message: Text }

fn read_site(file: cli.File) -> Site {
  text = io.read_text(file.path()) catch e { fail Failure { trouble: :bad_input, message: "{e}" } }
  site_file.read(text) catch e {
    message = match e {
      words.Mistake(mistake) => "{file.text()}:{mistake.line}: {mistake.message}"
      site_file.Omission(omission) => "{file.text()}: {omission.message}"
    }

    fail Failure { trouble: :bad_input, message }
  }
}

fn make_plan(site: Site, options: Options) -> Plan {
  proved require labeling.has_no_clash(site)

  plan.make(site, search.Options { favor: options.favor, seed: options.seed }) catch e {
    message = match e {
      room.NoFit(no_fit) => no_fit.reason
      cabling.OutOfReach(problem) => report.out_of_reach(site, problem)
    }

    fail Failure { trouble: :no_plan, message }
  }
}

// The old files all go before any new one is written. A run that's cut short may then leave some
// missing, but never one plan's drawings beside another's packing list. The lock keeps a
// second run from mixing its files in.
fn save(folder: Path, files: [(Text, Text)], site: Path) {
  io.make_folders(folder)
  _lock = io.lock("{folder}/")
  for (name, _) in files {
    if io.is_same_file("{folder}/{name}", site) {
      fail Failure { trouble: :bad_input, message: "saving {name} would overwrite the site file" }
    }
  }

  for (name, _) in files { io.remove("{folder}/{name}") }
  for (name, contents) in files { io.save("{folder}/{name}", contents) }
}

fn run(options: Options) {
  finished = make_plan(read_site(options.site), options)
  text = report.text(finished)
  if options.out is some(folder) {
    files: List<(Text, Text)> = [
      ("front.svg", drawing.draw(finished, :front)),
      ("rear.svg", drawing.draw(finished, :rear)),
      ("plan.txt", text),
    ]

    save(folder.path(), files, options.site.path()) catch io.Error(e) {
      fail Failure { trouble: :lost_output, message: "the plan wasn't saved: {e}" }
    }
  }

  io.with_stdout(print => print(text)) catch e {
    fail Failure { trouble: :lost_output, message: "the output is incomplete: {e}" }
  }
}

fn main() -> u8 {
  // Nothing on the disk changes, and no plan is printed, until the file is read and has a plan.
  claim before plan.make(planned, _) { last site_file.read returned found and found == planned }
  claim before io.make_folders(_, _) { plan.make returned _ }
  claim before io.lock(_, _, _) { plan.make returned _ }
  claim before io.remove(_, _) { plan.make returned _ }
  claim before io.save(_, _, _) { plan.make returned _ }
  claim before io.with_stdout(_) { plan.make returned _ }
  claim never uses files except [
    io.read_text,
    io.is_same_file,
    io.make_folders,
    io.lock,
    io.remove,
    io.save,
  ]

  // Runs that save at the same time have to take turns.
  claim before io.remove(_, _) { io.lock returned _ }
  claim before io.save(_, _, _) { io.lock returned _ }

  options = cli.read<Options>("rackplan") catch e { return cli.report(e) }
  run(options) catch failure {
    io.print_error("rackplan: {failure.message}")
    return failure.trouble.exit_code
  }

  0
}
