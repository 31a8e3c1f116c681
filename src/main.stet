// The command. Only this module touches files and streams.
import cli
import io
import system
import ./site_file
import ./words

// Plans where equipment goes in a row of racks, and which cables to pack for it.
data Options {
  site: cli.File,  // the racks, devices and connections
}

Options is cli.Cli { site as "SITE" }

data Failure { exit_code: u8, message: Text }

fn bad_input(message: Str) -> Failure { Failure { exit_code: 2, message } }

fn run(options: Options) {
  text = io.read_text(options.site.path()) catch e { fail bad_input("{e}") }
  site = site_file.read(text) catch e {
    fail match e {
      words.Mistake(mistake) => bad_input("{options.site.text()}:{mistake.line}: {mistake.message}")
      site_file.Omission(omission) => bad_input("{options.site.text()}: {omission.message}")
    }
  }

  Console.print("{site.devices.size.with_noun("device", "devices")} to place")
}

fn main() -> u8 {
  options = cli.read<Options>("rackplan") catch e { return cli.report(e) }
  run(options) catch failure {
    return io.report(failure.exit_code, "rackplan: {system.unquoted_line(failure.message)}")
  }

  0
}
