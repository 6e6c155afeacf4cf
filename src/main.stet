// The command line: reads the files, and prints or saves what the other modules make of them.
import cli
import io
import system
import ./anatomy { Anatomy }
import ./lines { BadLine }
import ./portrait
import ./skeleton { NoJoints, Skeleton }

// Finds the spine and limbs in a list of joints, and draws it as SVG.
data Options {
  character: cli.File,
  text: Bool,      // write the table and the notes as plain text, with no picture
  out: cli.File?,  // save to this file, in place of printing
}

Options is cli.Cli { character as "CHARACTER", out as "-o --out FILE" }

data Failure { exit_code: u8, message: Text }

const bad_list: u8 = 1
const bad_file: u8 = 2

fn read_text(file: cli.File) -> Text {
  io.read_text(file.path()) catch e { fail file_failure(e) }
}

fn file_failure(error: io.Error) -> Failure {
  Failure { exit_code: bad_file, message: error.unquoted() }
}

fn failure_at(file: cli.File, bad: BadLine) -> Failure {
  Failure { exit_code: bad_list, message: "{file.text()}:{bad.number}: {bad.message}" }
}

fn read_skeleton(file: cli.File) -> Skeleton {
  text = read_text(file)
  skeleton.parse(text) catch e {
    fail match e {
      BadLine(bad) => failure_at(file, bad)
      NoJoints(_) => Failure { exit_code: bad_list, message: "{file.text()}: it has no joints" }
    }
  }
}

fn refuse_to_overwrite(out: cli.File, inputs: [cli.File]) {
  for input in inputs {
    is_same = io.is_same_file(out.path(), input.path()) catch e { fail file_failure(e) }
    if is_same {
      fail Failure { exit_code: bad_file, message: "--out would overwrite {input.text()}" }
    }
  }
}

fn run(options: Options) {
  if options.out is some(out) { refuse_to_overwrite(out, [options.character]) }

  character = Anatomy(read_skeleton(options.character))
  sheet = portrait.of(options.character.text(), character)
  output = if options.text { sheet.text() } else { sheet.svg() }
  io.save_or_print(options.out?.path(), add => add(output)) catch e { fail file_failure(e) }
}

fn main() -> u8 {
  options = cli.read<Options>("skeletons") catch e { return cli.report(e) }
  run(options) catch failure {
    return io.report(failure.exit_code, "skeletons: {system.unquoted_line(failure.message)}")
  }

  0
}
