// The command: it reads the site file, makes a plan, has that saved and prints it.
import cli
import io
import ./cabling
import ./drawing
import ./labeling
import ./plan { Plan }
import ./report
import ./room
import ./saving
import ./score { Favor }
import ./search
import ./site { Site }
import ./site_file
import ./words

// Plans where equipment goes in a row of racks, and which cables to pack for it.
data Options {
  site: cli.File,           // the racks, devices and connections
  out: cli.File?,           // save plan.txt, front.svg and rear.svg in this folder
  favor: Favor = :balance,  // what matters more: low weight, or short cables
  seed: u32 = 1,            // another seed may find another layout
}

Options is cli.Cli { site as "SITE", out as "-o --out FOLDER", favor as "--favor" }

table Trouble | exit_code: u8 {
  no_plan     | 1
  bad_input   | 2
  lost_output | 3
}

data Failure { trouble: Trouble, message: Text }

fn read_site(file: cli.File) -> Site {
  text = io.read_text(file.path()) catch e { fail Failure { trouble: :bad_input, message: "{e}" } }
  site_file.read(text) catch e {
    message = match e {
      words.Mistake(mistake) => "{file.text()}:{mistake.line}: {mistake.message}"
      site_file.Omission(omission) => "{file.text()}: {omission.message}"
    }

    fail Failure { trouble: :bad_input, message }
  }
}

fn make_plan(site: Site, options: Options) -> Plan {
  proved require labeling.has_no_clash(site)

  plan.make(site, search.Options { favor: options.favor, seed: options.seed }) catch e {
    message = match e {
      room.NoFit(no_fit) => no_fit.reason
      cabling.OutOfReach(problem) => report.out_of_reach(site, problem)
    }

    fail Failure { trouble: :no_plan, message }
  }
}

fn save_plan(finished: Plan, text: Str, folder: cli.File, site: cli.File) {
  files = [
    saving.File { name: "front.svg", contents: drawing.draw(finished, :front) },
    saving.File { name: "rear.svg", contents: drawing.draw(finished, :rear) },
    saving.File { name: "plan.txt", contents: text },
  ]

  saving.save(folder.path(), files, site.path()) catch problem {
    trouble: Trouble = if problem is :overwrites_site(_) { :bad_input } else { :lost_output }
    fail Failure { trouble, message: problem.message() }
  }
}

fn run(options: Options) {
  finished = make_plan(read_site(options.site), options)
  text = report.text(finished)
  if options.out is some(folder) { save_plan(finished, text, folder, options.site) }
  io.with_stdout(print => print(text)) catch e {
    fail Failure { trouble: :lost_output, message: "the output is incomplete: {e}" }
  }
}

fn main() -> u8 {
  // Nothing on the disk changes, and no plan is printed, until the file is read and has a plan.
  claim before plan.make(planned, _) { last site_file.read returned found and found == planned }
  claim before io.make_folders(_, _) { plan.make returned _ }
  claim before io.lock(_, _, _) { plan.make returned _ }
  claim before io.remove(_, _) { plan.make returned _ }
  claim before io.create_new(_, _) { plan.make returned _ }
  claim before io.rename(_, _, _) { plan.make returned _ }
  claim before io.with_stdout(_) { plan.make returned _ }
  claim never uses files except [
    io.read_text,
    io.is_same_file,
    io.exists,
    io.stat,
    io.make_folders,
    io.lock,
    io.remove,
    io.create_new,
    io.File.add,
    io.File.sync,
    io.rename,
    io.sync,
  ]

  // Runs that save at the same time have to take turns.
  claim before io.remove(_, _) { io.lock returned _ }
  claim before io.create_new(_, _) { io.lock returned _ }
  claim before io.rename(_, _, _) { io.lock returned _ }

  options = cli.read<Options>("rackplan") catch e { return cli.report(e) }
  run(options) catch failure {
    io.print_error("rackplan: {failure.message}")
    return failure.trouble.exit_code
  }

  0
}
