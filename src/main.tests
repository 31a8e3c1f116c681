// These tests run the real main on a simulated machine.
import server/scenarios { CommandResult, run_command, write_file }

fn with_tool(scene: fn()) { scenarios.run(main, autostart: false, scene) }

fn run_on(site: Str) -> CommandResult {
  write_file("site", site)
  run_command("site")
}

fn refusal(exit_code: Int, message: Str) -> CommandResult {
  CommandResult { exit_code, stderr: "rackplan: {message}\n" }
}

test "a site is read" with scenarios {
  with_tool(() => {
    expect run_on("rack A 4U 50kg\ndevice ups 2U 30kg").stdout == "1 device to place\n"
  })
}

test "input that can't be used exits with 2" with scenarios {
  with_tool(() => {
    expect run_command("x") == refusal(2, `"x": no such file or folder`)
    expect run_on("") == refusal(2, "site: there are no racks")
    expect run_on("\nrack A 4U 50kg x") == refusal(2, "site:2: didn't expect 'x' here")
  })
}
