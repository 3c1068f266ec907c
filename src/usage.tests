// The command line. --help ends the process, so this needs a simulated machine, which can't share a
// file with main.tests' fakes.
import server/scenarios { CommandResult, run_command }
import ./main

test "--help prints the usage, and an operand is refused" with scenarios {
  scenarios.run(main.main, autostart: false, () => {
    help = run_command("--help")
    expect help.exit_code == 0 and help.stderr == "" and help.stdout.starts_with("usage: hats")
    expect help.stdout.contains(
      "Browses every striped baby hat that a bag of leftover yarn could make."
    )
    expect run_command("extra")
      == CommandResult { exit_code: 2, stderr: "hats: it doesn't take any operands (see --help)\n" }
  })
}
