// lightdrum COMMAND DESIGN
//
// Designs the circuits and contact drums for animated bulb pictures. Only this module uses ports.
import cli
import io
import system
import ./parse
import ./plan { Plan }
import ./summary

// Designs the circuits and contact drums for animated bulb pictures.
type Command =
  | plan(design: cli.File)  // print the drums, gears and circuits

Command is cli.Cli

// Why a run ended early.
type Stop = bad_design(Text) | bad_argument(Text)

fn load(file: cli.File) -> Plan {
  text = io.read_text(file.path()) catch e { fail Stop.bad_argument("{e}") }
  show = parse.parse(text) catch e {
    place = if e.line is some(line) { "{file.text()}:{line}" } else { "{file.text()}" }
    fail Stop.bad_design("{place}: {e.message}")
  }

  Plan(show) catch e { fail Stop.bad_design("{file.text()}: {e.message}") }
}

fn run(command: Command) {
  match command {
    :plan(file) => io.write_stdout(summary.describe(load(file)))
  }
}

fn complain(exit_code: u8, message: Str) -> u8 {
  io.report(exit_code, "lightdrum: {system.unquoted_line(message)}")
}

fn main() -> u8 {
  command = cli.read<Command>("lightdrum") catch e { return cli.report(e) }
  run(command) catch e {
    return match e {
      Stop(:bad_design(message)) => complain(1, message)
      Stop(:bad_argument(message)) => complain(2, message)
      io.Error(lost) => complain(3, "the output wasn't written: {lost}")
    }
  }

  0
}
