// lightdrum COMMAND DESIGN
//
// Designs the circuits and contact drums for animated bulb pictures. Only this module uses ports.
import cli
import io
import system
import ./parse
import ./plan { Plan }
import ./preview { Camera, Rate, Width }
import ./summary
import ./template
import ./wiring_list

// Designs the circuits and contact drums for animated bulb pictures.
type Command =
  | plan(design: cli.File)              // print the drums, gears and circuits
  | power(design: cli.File)             // print what the show draws from its supply
  | wiring(design: cli.File, Output)    // write the wiring list, as CSV
  | strips(design: cli.File, Output)    // draw the strip templates at full size, as SVG
  | preview(design: cli.File, Filming)  // film the running panels, as an animated GIF
  | frames(design: cli.File, Filming)   // save that film's pictures, in a new or empty folder

data Output {
  out: cli.File?,  // where to write, in place of standard output
}

data Filming {
  out: cli.File,       // where to write
  width: Width = 960,  // in pixels
  rate: Rate = 25,     // pictures a second
  length: Length?,     // how long to film, such as 10s, in place of one turn of the slowest drum
}

type Length = Duration where it > 0s, "has to be more than 0s"

Command is cli.Cli
Filming is cli.Cli { out as "-o --out PATH" }
Output is cli.Cli { out as "-o --out FILE" }

// Why a run ended early.
type Stop = bad_design(Text) | bad_argument(Text)

fn load(file: cli.File) -> Plan {
  text = io.read_text(file.path()) catch e { fail Stop.bad_argument("{e}") }
  show = parse.parse(text) catch e {
    place = if e.line is some(line) { "{file.text()}:{line}" } else { "{file.text()}" }
    fail Stop.bad_design("{place}: {e.message}")
  }

  Plan(show) catch e { fail Stop.bad_design("{file.text()}: {e.message}") }
}

fn destination(design: cli.File, out: Path?) -> Path? {
  path = try out
  if io.is_same_file(design.path(), path) {
    fail Stop.bad_argument("the output would overwrite the design")
  }

  path
}

// Frames that were left by a longer film would pass for a part of this one.
fn save_frames(made: Plan, filming: Filming) {
  folder = filming.out.path()
  io.make_folders(folder)
  if not io.list_names(folder).is_empty() {
    fail Stop.bad_argument("{filming.out.text()} isn't empty")
  }

  camera = Camera(made, filming.width, filming.rate)
  camera.write_stills(camera.picture_count(filming.length), (name, still) => {
    io.save("{folder}/{name}", still, durable: false)
  })
}

fn run(command: Command) {
  match command {
    :plan(file) => io.write_stdout(summary.describe(load(file)))
    :power(file) => io.write_stdout(summary.describe_power(load(file)))
    :wiring(file, output) => {
      made = load(file)
      io.save_or_print(destination(file, output.out?.path()), add => wiring_list.write(made, add))
    }
    :strips(file, output) => {
      made = load(file)
      io.save_or_print(destination(file, output.out?.path()), add => template.write(made, add))
    }
    :preview(file, filming) => {
      made = load(file)
      camera = Camera(made, filming.width, filming.rate)
      count = camera.picture_count(filming.length)
      io.save_or_print(destination(file, filming.out.path()), add => camera.write_film(count, add))
    }
    :frames(file, filming) => save_frames(load(file), filming)
  }
}

fn complain(exit_code: u8, message: Str) -> u8 {
  io.report(exit_code, "lightdrum: {system.unquoted_line(message)}")
}

fn main() -> u8 {
  command = cli.read<Command>("lightdrum") catch e { return cli.report(e) }
  run(command) catch e {
    return match e {
      Stop(:bad_design(message)) => complain(1, message)
      Stop(:bad_argument(message)) => complain(2, message)
      io.Error(lost) => complain(3, "the output wasn't written: {lost}")
    }
  }

  0
}
