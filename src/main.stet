// The command line: reads the files, and prints or saves what the other modules make of them.
import cli
import io
import system
import ./anatomy { Anatomy }
import ./comparison { Comparison }
import ./joint_map
import ./lines { BadLine }
import ./pairings { Pairing }
import ./portrait
import ./sheet { Sheet }
import ./skeleton { NoJoints, Skeleton }

// Finds the spine and limbs in a list of joints, matches them with a performer's, and draws both as
// SVG.
data Options {
  character: cli.File,   // a joint and its parent on each line
  performer: cli.File?,  // the same, for the skeleton to match it with
  pairs: PairsFiles,     // your own pairings, with a joint of each skeleton on each line
  text: Bool,            // write the table and the notes as plain text, with no picture
  map: Bool,             // write the joint that drives each joint as CSV, with no picture
  out: cli.File?,        // save to this file, in place of printing
}
  where not map or performer is not none, "--map needs a PERFORMER",
    not (map and text), "--map can't be used with --text",
    pairs.is_empty() or performer is not none, "--pairs needs a PERFORMER"

// If this weren't a list, a second --pairs would silently replace the first. `reject_repeats` would
// stop that too, but it also refuses any other option that's repeated.
type PairsFiles = List<cli.File> where it.size <= 1, "it can only be given once"

Options is cli.Cli {
  character as "CHARACTER",
  performer as "PERFORMER",
  pairs as "-p --pairs FILE",
  out as "-o --out FILE"
}

data Failure { exit_code: u8, message: Text }

const bad_list: u8 = 1
const bad_file: u8 = 2

fn read_text(file: cli.File) -> Text {
  io.read_text(file.path()) catch e { fail file_failure(e) }
}

fn file_failure(error: io.Error) -> Failure {
  Failure { exit_code: bad_file, message: error.unquoted() }
}

fn failure_at(file: cli.File, bad: BadLine) -> Failure {
  Failure { exit_code: bad_list, message: "{file.text()}:{bad.number}: {bad.message}" }
}

fn read_skeleton(file: cli.File) -> Skeleton {
  text = read_text(file)
  skeleton.parse(text) catch e {
    fail match e {
      BadLine(bad) => failure_at(file, bad)
      NoJoints(_) => Failure { exit_code: bad_list, message: "{file.text()}: it has no joints" }
    }
  }
}

fn read_pairings(named: cli.File?, character: Skeleton, performer: Skeleton) -> List<Pairing?> {
  file = named else return pairings.unpaired(character)
  text = read_text(file)
  pairings.parse(text, character, performer) catch bad { fail failure_at(file, bad) }
}

fn refuse_to_overwrite(out: cli.File, input: cli.File) {
  claim if succeeds { io.is_same_file(out.path(), input.path()) returned false }

  is_same = io.is_same_file(out.path(), input.path()) catch e { fail file_failure(e) }
  if is_same {
    fail Failure { exit_code: bad_file, message: "--out would overwrite {input.text()}" }
  }
}

fn make_output(options: Options) -> Text {
  character = read_skeleton(options.character)
  name = options.character.text()
  performer_file =
    options.performer else return printed(portrait.of(name, Anatomy(character)), options)
  performer = read_skeleton(performer_file)
  given = read_pairings(options.pairs.first(), character, performer)
  both = Comparison(character, performer, given)
  if options.map {
    joint_map.csv(both)
  } else {
    printed(both.sheet(name, performer_file.text()), options)
  }
}

fn printed(made: Sheet, options: Options) -> Text {
  if options.text { made.text() } else { made.svg() }
}

fn run(options: Options) {
  // Only --out is written, and only once it's been found to be none of the inputs.
  claim never uses files except [files.read, io.save_or_print]
  claim before io.save_or_print(saved, _) {
    match options.out {
      none => saved is none
      some(out) => identical(saved, some(out.path()))
        and refuse_to_overwrite(out, options.character) returned _
        and if options.performer is some(performer) {
          refuse_to_overwrite(out, performer) returned _
        }
        and every pairs in options.pairs { refuse_to_overwrite(out, pairs) returned _ }
    }
  }

  if options.out is some(out) {
    refuse_to_overwrite(out, options.character)
    if options.performer is some(performer) { refuse_to_overwrite(out, performer) }
    for pairs in options.pairs { refuse_to_overwrite(out, pairs) }
  }

  output = make_output(options)
  io.save_or_print(options.out?.path(), add => add(output)) catch e { fail file_failure(e) }
}

// The library's help says that any list can be repeated, which isn't so of --pairs.
fn report_usage(error: cli.Error) -> u8 {
  if error.reason is not :help { return cli.report(error) }

  for line in error.help { Console.print("{line}".trim_suffix(" (can be repeated)")) }
  0
}

fn main() -> u8 {
  claim never uses files except [run]

  options = cli.read<Options>("skeletons", prints_help: false) catch e { return report_usage(e) }
  run(options) catch failure {
    return io.report(failure.exit_code, "skeletons: {system.unquoted_line(failure.message)}")
  }

  0
}
