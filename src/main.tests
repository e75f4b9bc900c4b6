// Tests of the command line: its exit codes, and the files that it may replace. They run the real
// main on a simulated machine, by helpers that the tests in end_to_end/ share.
import server/scenarios {
  CommandResult, check_all_or_nothing, read_file, read_file_bytes, run_command, write_file,
}

with scenarios

pub const sample = """
  limit 10
  motor 60
  lamp red watts=5 color=ff2010
  drum gate frame=500 diameter=40
  panel blink drum=gate
    bulbs eye red 0,0 50,0 100,0
    frame eye
    frame
  panel chase drum=gate at=0,100
    bulbs row red 0,0 50,0
    frame row:1
    frame row:2
    frame row:1
  """

// Runs a scene on a new machine, whose only file is the design, named "in".
pub fn with_design(design: Str, scene: fn()) {
  scenarios.run(main, autostart: false, files: [("in", design)], scene)
}

pub fn run_on(design: Str, command: Str) -> CommandResult {
  var ran = CommandResult {}
  with_design(design, () => { ran = run_command("{command} in") })
  ran
}

pub fn printed(stdout: Str) -> CommandResult { CommandResult { stdout } }

pub fn refused(message: Str, line: Int? = none) -> CommandResult {
  place = if line is some(number) { "in:{number}" } else { "in" }
  CommandResult { exit_code: 1, stderr: "lightdrum: {place}: {message}\n" }
}

// Expects a command to refuse a design, and to leave nothing at the path "out".
pub fn expect_refusal(design: Str, command: Str, message: Str) {
  with_design(design, () => {
    expect run_command("{command} in") == refused(message)
    expect read_file_bytes("out") is none and read_file_bytes("out/frame-0001.gif") is none
  })
}

test "a bad design exits with 1, and a bad argument with 2" {
  with_design(sample, () => {
    write_file("bad", "limit 5\nmotor")
    expect run_command("plan bad")
      == CommandResult { exit_code: 1, stderr: "lightdrum: bad:2: write this as: motor RPM\n" }
    expect run_command("plan x")
      == CommandResult { exit_code: 2, stderr: "lightdrum: \"x\": no such file or folder\n" }
    expect run_command("dance in").exit_code == 2
    expect run_command("--help").stdout.contains("usage")
  })
}

test "a design that can't be built exits with 1, and nothing is written" {
  command = each("wiring", "strips", "preview", "frames")
  show = sample.replace("lamp red watts=5", "lamp dim watts=1\nlamp red watts=11")
  expect_refusal(
    show,
    "{command} -o out",
    "one red bulb takes 11 W, which is over the limit of 10 W",
  )
}

test "an output never replaces the design, and a lost one exits with 3" {
  command = each("wiring", "strips", "preview --width 64 --rate 1")
  with_design(sample, () => {
    expect run_command("{command} in -o ./in") == CommandResult {
      exit_code: 2,
      stderr: "lightdrum: the output would overwrite the design\n",
    }

    expect run_command("frames in -o ./in").exit_code == 3
    expect read_file("in") == sample
    expect run_command("{command} in -o nowhere/list").exit_code == 3
  })
}

test "whatever fails, a saved list is the old one or the new one" {
  with_design(sample, () => {
    write_file("list", "last year's")
    check_all_or_nothing("wiring in -o list")
  })
}
