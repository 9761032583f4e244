// The command line, and what the commands share. Each has a file of its own in commands/. This
// module and its parts have all of the program's input and output.

// This covers every module and library that the program calls.
must not panic

part commands/check, commands/lock, commands/portrait, commands/seal, commands/show, commands/unlock
part loading, saving, sparing, proofs/saving

import cli
import cores
import file_changes { Writer }
import io
import parallel
import system
import terminal
import unix { Terminal }
import ./budget
import ./clues { Clue }
import ./combination
import ./courses
import ./drawing { Drawing, batch_count, draw_batch, draws_only, is_batch }
import ./marks
import ./passes { Twisted }
import ./pgm { Damage, Pgm }
import ./picture { Frame, Picture, Side }
import ./plans { Plan }
import ./portrait { Portrait }
import ./preview
import ./puzzles
import ./rings { Ring }
import ./safe
import ./seal { Checksum }
import ./sealing
import ./stopping { Hold, hold_signals, no_hold }
import ./twist { Twist }

// A file is only ever changed by two library calls in saving.stet, which replace it all or not at
// all.
claim never uses files except [
  files.read,
  file_changes.save_by_writer,
  io.save_or_print,
  write_piece,
  Writer.rewrite,
]

claim never uses file_changes.save_by_writer except [replace_file]
claim never uses io.save_or_print except [stream]
claim never uses warn_of_seal except [lock_file]
claim never uses warn_of_no_change except [lock_file]

// A toy safe that scrambles a picture by twisting its rings.
// A twist such as C+30 turns ring C clockwise by 30 degrees. The rings go from A at the centre to L
// at the edge, and the angles from -90 to +90.
type Command =
  | portrait(Sitting)        // draw a made-up portrait
  | seal(Sealing)            // give a picture of your own a checksum, so that it gets a verdict
  | lock(Twisting, Hinting)  // twist a picture's rings
  | unlock(Twisting)         // undo the same combination, last twist first
  | check(Checking)          // say whether a picture is open, and which rings are wrong
  | show(Showing)            // preview a picture in the terminal

data Sitting {
  out: cli.File,      // where to save it, as a PGM picture
  size: Side = 1000,  // its width and height in pixels
  seed: Int = 1,      // each number gives another sitter
}

data Sealing {
  input: cli.File,  // a PGM picture
  out: cli.File,    // where to save the result
  rings: Bool,      // mark each ring too, so that a solver is told which are wrong
  afresh: Bool,     // seal it even if it doesn't match the seal that it has
}

data Twisting {
  input: cli.File,     // a PGM picture
  twists: List<Text>,  // the combination, such as C+30 K-45
  out: cli.File,       // where to save the result
}

data Hinting {
  clue: cli.AnyText?,  // a riddle to save in the puzzle, of 1 to 200 printable ASCII characters
}

data Checking {
  input: cli.File,  // a PGM picture
}

data Showing {
  input: cli.File,  // a PGM picture
  size: Side?,      // the most columns to use (default: what fits the terminal)
}

Command is cli.Cli
Sitting is cli.Cli { out as "-o --out OUT" }
Sealing is cli.Cli { input as "IN", out as "-o --out OUT" }
Twisting is cli.Cli { input as "IN", twists as "TWIST", out as "-o --out OUT" }
Hinting is cli.Cli { clue as "--clue TEXT" }
Checking is cli.Cli { input as "IN" }
Showing is cli.Cli { input as "IN" }

// A Text is the message for the user.
type Failure = bad_input(Text) | write_failed(Text)

fn main() -> u8 {
  command = cli.read<Command>("ringsafe") catch e { return cli.report(e) }
  run(command) catch failure {
    return match failure {
      :bad_input(message) => report(2, message)
      :write_failed(message) => report(3, message)
    }
  }
}

fn report(exit_code: u8, message: Str) -> u8 {
  io.report(exit_code, "ringsafe: {system.unquoted_line(message)}")
}

// Returns the exit code.
fn run(command: Command) -> u8 fails Failure {
  claim before lock_file(twisting, hinting) {
    command is :lock(given, hints) and identical(twisting, given) and identical(hinting, hints)
  }

  claim before unlock_file(twisting) { command is :unlock(given) and identical(twisting, given) }
  claim if succeeds and command is :lock(_, _) { lock_file returned _ }
  claim if succeeds and command is :unlock(_) { unlock_file returned _ }
  claim before seal_file(options) { command is :seal(given) and identical(options, given) }
  claim before check(checking) { command is :check(given) and identical(checking, given) }
  claim before draw_portrait(_) { command is :portrait(_) }

  match command {
    :portrait(options) => draw_portrait(options)
    :seal(options) => seal_file(options)
    :lock(twisting, hinting) => lock_file(twisting, hinting)
    :unlock(twisting) => return unlock_file(twisting)
    :check(checking) => return check(checking)
    :show(showing) => show(showing)
  }

  0
}

// Otherwise a slip in a command could scramble the only copy of a picture.
inline fn refuse_same_file(input: Path, output: Path) fails Failure {
  // The input is looked at first, so that a failure to compare them is the output's.
  _ = io.stat(input) catch e { fail :bad_input("{e}") }
  is_in_place = io.is_same_file(input, output) catch e { fail :write_failed("{e}") }
  if is_in_place { fail :bad_input("IN and OUT have to be different files") }
}

// Whether these have been found to be different files.
spec fn was_told_apart(input: Path, output: Path) -> Bool {
  any io.is_same_file(a, b) returned is_same { a == input and b == output and not is_same }
}

fn read_combination(twisting: Twisting) -> List<Twist> fails Failure {
  combination.parse(twisting.twists.join(" ")) catch e { fail :bad_input("{e}") }
}

fn name_rings(wrong: [Ring]) -> Text {
  if wrong.is_empty() { return "Rings still wrong: none" }
  "Rings still wrong: {wrong.map(ring => "{rings.letter(ring)}").join(" ")}"
}
