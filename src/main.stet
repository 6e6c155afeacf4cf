// The command line: reads the files, and prints or saves what the other modules make of them.
import cli
import io
import system
import ./lines { BadLine }
import ./skeleton { NoJoints, Skeleton }

// Finds the spine and limbs in a list of joints.
data Options { character: cli.File }

Options is cli.Cli { character as "CHARACTER" }

data Failure { exit_code: u8, message: Text }

const bad_list: u8 = 1
const bad_file: u8 = 2

fn read_text(file: cli.File) -> Text {
  io.read_text(file.path()) catch e { fail Failure { exit_code: bad_file, message: e.unquoted() } }
}

fn failure_at(file: cli.File, bad: BadLine) -> Failure {
  Failure { exit_code: bad_list, message: "{file.text()}:{bad.number}: {bad.message}" }
}

fn read_skeleton(file: cli.File) -> Skeleton {
  text = read_text(file)
  skeleton.parse(text) catch e {
    fail match e {
      BadLine(bad) => failure_at(file, bad)
      NoJoints(_) => Failure { exit_code: bad_list, message: "{file.text()}: it has no joints" }
    }
  }
}

fn run(options: Options) {
  Console.print(read_skeleton(options.character).size().with_noun("joint", "joints"))
}

fn main() -> u8 {
  options = cli.read<Options>("skeletons") catch e { return cli.report(e) }
  run(options) catch failure {
    return io.report(failure.exit_code, "skeletons: {system.unquoted_line(failure.message)}")
  }

  0
}
