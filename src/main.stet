// The esd command. README.md describes its subcommands and exit codes.
import cli
import io
import system
import ./plan { Plan }

// Runs a contact discharge test plan on the gun whose controller is at GUN_URL.
data Options { command: Command }

type Command =
  | check(plan: cli.File)  // check a plan, without firing

Options is cli.Cli { command as "COMMAND" }

// A command that couldn't start, so nothing was fired.
data CannotStart { message: Text }

fn read_plan(file: cli.File) -> Plan {
  source = io.read(file.path()) catch e { fail CannotStart { message: "{e}" } }
  plan.parse(source) catch e { fail CannotStart { message: "the plan isn't valid: {e}" } }
}

fn check_plan(file: cli.File) -> u8 {
  Stdout.write(read_plan(file).summary())
  0
}

fn say(message: Str) { Log.line("esd: {system.unquoted_line(message)}") }

fn main() -> u8 {
  options = cli.read<Options>("esd") catch e { return cli.report(e) }
  match options.command {
    :check(file) => check_plan(file)
  } catch CannotStart(e) {
    say(e.message)
    2
  }
}
