// The command line. This module and its parts have all of the program's input and output.

// This covers every module and library that the program calls.
must not panic

part loading, saving, sparing, proofs/saving

import cli
import cores
import file_changes { Writer }
import io
import parallel
import system
import terminal
import unix { Terminal }
import ./clues { Clue }
import ./combination
import ./courses
import ./drawing { Drawing, batch_count, draw_batch, draws_only, is_batch }
import ./marks
import ./passes { Twisted }
import ./pgm { Damage, Pgm }
import ./picture { Frame, Picture, Side }
import ./portrait { Portrait }
import ./preview
import ./puzzles { Action }
import ./rings { Ring }
import ./safe { Plan }
import ./seal { Checksum }
import ./sealing
import ./stopping { Hold, hold_signals }
import ./twist { Twist }

// A file is only ever changed by `save`, whose two library calls replace it all or not at all.
claim never uses files except [
  files.read,
  file_changes.save_by_writer,
  io.save_or_print,
  write_piece,
  Writer.rewrite,
]

claim never uses file_changes.save_by_writer except [save]
claim never uses io.save_or_print except [save]
claim never uses warn_of_seal except [twist_file]
claim never uses warn_of_no_change except [twist_file]

const size_without_terminal = 72

const not_saved_verdict: LogLine =
  "The safe is still locked. Your attempt was not saved, because it would replace an open picture."

// A toy safe that scrambles a picture by twisting its rings.
// A twist such as C+30 turns ring C clockwise by 30 degrees. The rings go from A at the centre to L
// at the edge, and the angles from -90 to +90.
type Command =
  | portrait(Sitting)        // draw a made-up portrait
  | seal(Sealing)            // give a picture of your own a checksum, so that it gets a verdict
  | lock(Twisting, Hinting)  // twist a picture's rings
  | unlock(Twisting)         // undo the same combination, last twist first
  | check(Checking)          // say whether a picture is open, and which rings are wrong
  | show(Showing)            // preview a picture in the terminal

data Sitting {
  out: cli.File,      // where to save it, as a PGM picture
  size: Side = 1000,  // its width and height in pixels
  seed: Int = 1,      // each number gives another sitter
}

data Sealing {
  input: cli.File,  // a PGM picture
  out: cli.File,    // where to save the result
  rings: Bool,      // mark each ring too, so that a solver is told which are wrong
  afresh: Bool,     // seal it even if it doesn't match the seal that it has
}

data Twisting {
  input: cli.File,     // a PGM picture
  twists: List<Text>,  // the combination, such as C+30 K-45
  out: cli.File,       // where to save the result
}

data Hinting {
  clue: cli.AnyText?,  // a riddle to save in the puzzle, of 1 to 200 printable ASCII characters
}

data Checking {
  input: cli.File,  // a PGM picture
}

data Showing {
  input: cli.File,  // a PGM picture
  size: Side?,      // the most columns to use (default: what fits the terminal)
}

Command is cli.Cli
Sitting is cli.Cli { out as "-o --out OUT" }
Sealing is cli.Cli { input as "IN", out as "-o --out OUT" }
Twisting is cli.Cli { input as "IN", twists as "TWIST", out as "-o --out OUT" }
Hinting is cli.Cli { clue as "--clue TEXT" }
Checking is cli.Cli { input as "IN" }
Showing is cli.Cli { input as "IN" }

// A Text is the message for the user.
type Failure = bad_input(Text) | write_failed(Text)

// What came of twisting a file. Only a wrong guess has wrong rings, or may go unsaved.
data Outcome { verdict: seal.Verdict, is_saved: Bool, wrong_rings: List<Ring>? }

// What `lock` has to remember of the picture that it read, for its warnings.
data Original { verdict: seal.Verdict, checksum: Checksum }

fn main() -> u8 {
  command = cli.read<Command>("ringsafe") catch e { return cli.report(e) }
  run(command) catch failure {
    return match failure {
      :bad_input(message) => report(2, message)
      :write_failed(message) => report(3, message)
    }
  }
}

fn report(exit_code: u8, message: Str) -> u8 {
  io.report(exit_code, "ringsafe: {system.unquoted_line(message)}")
}

// Returns the exit code.
fn run(command: Command) -> u8 fails Failure {
  claim before twist_file(action, twisting) {
    match command {
      :lock(given, hinting) => action is :lock(clue)
        and clue == hinting.clue.map(text => text.text().into_bytes())
        and identical(twisting, given)
      :unlock(given) => action == :unlock and identical(twisting, given)
      else => false
    }
  }

  claim if command is :lock(_, _) | :unlock(_) {
    draw_portrait never called and (fails or twist_file returned _)
  }

  claim before seal_file(options) { command is :seal(given) and identical(options, given) }
  claim before check(checking) { command is :check(given) and identical(checking, given) }
  claim before draw_portrait(_) { command is :portrait(_) }

  claim before announce(outcome) { last twist_file returned given and given == outcome }

  match command {
    :portrait(options) => draw_portrait(options)
    :seal(options) => seal_file(options)
    :lock(twisting, hinting) => _ = twist_file(:lock(read_clue(hinting)), twisting)
    :unlock(twisting) => return announce(twist_file(:unlock, twisting))
    :check(checking) => return check(checking)
    :show(showing) => show(showing)
  }

  0
}

fn draw_portrait(options: Sitting) fails Failure {
  sitter = Portrait(options.size, options.seed)
  _ = save(
    options.out.path(),
    (edit out, hold) => {
      header = seal.header(sitter.frame(), Checksum {})
      checksum = write_picture(edit out, header, sitter, hold).checksum
      out.rewrite(0, seal.header(sitter.frame(), checksum))
      checksum
    },
    () => {},
    add => {
      // The seal has to come first, so all the pixels are drawn before any is written.
      picture = drawing.whole(sitter)
      var checksum = Checksum {}
      checksum.add(picture.pixels)
      Pgm { header: seal.header(picture.frame, checksum), picture }.write(add)
      checksum
    },
    _ => {},
  )
}

fn seal_file(options: Sealing) fails Failure {
  // What's saved is the file that was read, sealed as the definition says.
  claim before save_picture(path, header, picture) {
    last load_picture returned file
      and sealing.file_after(file.header + file.picture.pixels, options.rings)
        == header + picture.pixels
      and path == options.out.path()
  }

  // A puzzle keeps the seal that its combination opens.
  claim before save_picture(_, _, _) {
    last load_picture returned file
      and (options.afresh or seal.verdict_on(file.header + file.picture.pixels) != :still_locked)
  }

  // Nor does a puzzle get a seal that its scrambled pixels would open, if its clue gives it away.
  claim before save_picture(_, _, _) {
    last load_picture returned file
      and (options.afresh
        or not clues.is_unanswered(file.header, seal.checksum_of(file.picture.pixels)))
  }

  // The input is never saved over.
  claim before save_picture(path, _, _) {
    any io.is_same_file(a, b) returned is_same {
      a == options.input.path() and b == path and not is_same
    }
  }

  claim before load_picture(source) { source.path() == options.input.path() }
  claim if succeeds { save_picture returned _ }
  claim never uses files except [files.read, save_picture]

  refuse_same_file(options.input.path(), options.out.path())
  file = load_picture(options.input)
  header = sealing.new_header(file, options.rings, options.afresh) catch sign {
    fail :bad_input(explain(sign))
  }

  save_picture(options.out.path(), header, file.picture)
}

fn explain(sign: sealing.MayBeLocked) -> Text {
  match sign {
    :wrong_seal => "this picture doesn't match its seal. "
      + "If it's retouched and not locked, seal it with --afresh."
    :unanswered_clue => "this picture has a clue that isn't answered, so it's a puzzle. "
      + "Seal the original and lock it again, or use --afresh."
  }
}

inline fn refuse_same_file(input: Path, output: Path) fails Failure {
  // The input is looked at first, so that a failure to compare them is the output's.
  _ = io.stat(input) catch e { fail :bad_input("{e}") }
  is_in_place = io.is_same_file(input, output) catch e { fail :write_failed("{e}") }
  if is_in_place { fail :bad_input("IN and OUT have to be different files") }
}

fn read_clue(hinting: Hinting) -> Clue? fails Failure {
  given = try hinting.clue
  Clue.of(given.text().into_bytes())
    else fail :bad_input("a clue has to be 1 to {clues.max_size} printable ASCII characters")
}

fn read_combination(twisting: Twisting) -> List<Twist> fails Failure {
  combination.parse(twisting.twists.join(" ")) catch e { fail :bad_input("{e}") }
}

// The verdict is on the picture without these twists: what `lock` read, or `unlock` made.
fn twist_file(action: Action, twisting: Twisting) -> Outcome fails Failure {
  // What's saved is the file that was read, twisted as the definition says.
  claim before save_twisted(_, path, header, twisted) {
    last read_combination returned twists
      and last load_and_plan returned loaded
      and puzzles.file_after(action, loaded.0.header + loaded.0.picture.pixels, twists)
        is some(bytes)
      and header + twisted.pixels() == bytes
      and path == twisting.out.path()
  }

  claim if succeeds {
    last read_combination returned twists
      and last load_and_plan returned loaded
      and puzzles.verdict_after(action, loaded.0.header + loaded.0.picture.pixels, twists)
        == result.verdict
  }

  // Only `lock` warns, and just when it should.
  claim if succeeds {
    (warn_of_seal called) == (action is :lock(_) and result.verdict == :still_locked)
  }

  claim if succeeds {
    last read_combination returned twists
      and last load_and_plan returned loaded
      and (warn_of_no_change called)
        == (action is :lock(_) and puzzles.seems_idle(loaded.0.picture, twists))
  }

  // The rings are the attempt's, saved or not.
  claim if succeeds and action == :unlock {
    last read_combination returned twists
      and last load_and_plan returned loaded
      and puzzles.file_after(:unlock, loaded.0.header + loaded.0.picture.pixels, twists)
        is some(attempt)
      and marks.are_named_for(result.wrong_rings, attempt)
  }

  claim before save_twisted(original, _, _, _) { (original is none) == (action == :unlock) }
  claim before read_combination(given) { identical(given, twisting) }
  claim before load_and_plan(source, _, _) { source.path() == twisting.input.path() }

  // The input is never saved over.
  claim before save_twisted(_, path, _, _) {
    any io.is_same_file(a, b) returned is_same {
      a == twisting.input.path() and b == path and not is_same
    }
  }

  claim if succeeds { result.is_saved == save_twisted returned _ }
  claim if succeeds and not result.is_saved {
    action == :unlock and result.verdict == :still_locked
  }

  claim save_twisted.calls.size <= 1
  claim never uses files except [files.read, save_twisted]

  given = read_combination(twisting)
  twists = if action is :lock(_) { copy given } else { safe.undoing(given) }
  (input, output) = (twisting.input.path(), twisting.out.path())

  // Otherwise a slip in the combination would scramble the only copy.
  refuse_same_file(input, output)

  (loaded, plan, as_read) = load_and_plan(twisting.input, twists, wants_checksum: action != :unlock)
  var file = loaded
  prove if action == :unlock {
    safe.after_locking(file.picture.frame, file.picture.pixels, twists)
      == safe.after_unlocking(file.picture.frame, file.picture.pixels, given)
  } by {
    safe.undoing_unlocks(file.picture.frame, file.picture.pixels, given, twists)
  }

  proof puzzles.a_twisted_file_reads_back(
    action, file.header, file.picture.frame, file.picture.pixels, given,
  )
  original =
    as_read.map(checksum => Original { verdict: seal.check(file.header, checksum), checksum })
  if action is :lock(clue) {
    clues.lock(edit file, clue) catch _ { fail :bad_input("this picture already has a clue") }
  }

  last_pass = plan.make_all_but_last(edit file.picture)
  twisted = Twisted(last_pass, file.picture)

  // The header is written first, so the attempt is drawn beforehand to see if it keeps its clue.
  if action == :unlock and clues.has_clue(file.header) {
    checksum = draw_for_checksum(twisted)
    proof covers_every_batch(checksum, twisted)
    clues.unlock(edit file.header, checksum)
  }

  (verdict, is_saved) = {
    checksum = save_twisted(original, output, file.header, twisted)
    (original?.verdict else seal.check(file.header, checksum), true)
  } catch WouldReplaceOpenPicture(_) {
    (seal.Verdict.still_locked, false)
  }

  // The attempt isn't in memory, so finding its wrong rings draws it again.
  is_wrong_guess = action == :unlock and verdict == :still_locked
  wrong_rings = if is_wrong_guess { marks.wrong_rings(file.header, twisted) } else { none }
  prove draws_only(twisted, twisted.pixels())
  Outcome { verdict, is_saved, wrong_rings }
}

// This goes to standard error, since the picture may have gone to standard output.
fn announce(outcome: Outcome) -> u8 {
  exit_code = match outcome.verdict {
    :opened => io.report(0, "Click! The safe is open.")
    :still_locked if not outcome.is_saved => io.report(1, not_saved_verdict)
    :still_locked => io.report(1, "The safe is still locked. Your attempt has been saved.")
    :unsealed => 0
  }

  if outcome.wrong_rings is some(wrong) { io.print_error(name_rings(wrong)) }
  exit_code
}

fn warn_of_seal() {
  io.print_error(
    "Warning: this picture doesn't match its seal, so it's already locked or has been retouched. "
      + "Undoing this combination won't open the safe."
  )
}

fn warn_of_no_change() {
  io.print_error(
    "Warning: this combination changes no pixel, so the puzzle looks just like the picture."
  )
}

// Returns the exit code.
fn check(checking: Checking) -> u8 fails Failure {
  claim before print_verdict(verdict, wrong_rings, clue) {
    last load_picture returned file
      and seal.verdict_on(file.header + file.picture.pixels) == verdict
      and marks.are_named_for(wrong_rings, file.header + file.picture.pixels)
      and clues.clue_on(file.header + file.picture.pixels) == clue
  }

  claim before load_picture(source) { source.path() == checking.input.path() }
  claim if succeeds { print_verdict returned _ }
  claim never uses files except [files.read]

  file = load_picture(checking.input)
  verdict = seal.check_picture(file)
  is_locked = verdict == :still_locked
  print_verdict(
    verdict,
    if is_locked { marks.wrong_rings(file.header, file.picture) } else { none },
    clues.read(file.header),
  )
  if is_locked { 1 } else { 0 }
}

fn print_verdict(verdict: seal.Verdict, wrong_rings: List<Ring>?, clue: List<u8>?) fails Failure {
  // The clue is a line of its own, and the last.
  claim if succeeds and clue is some(text) {
    io.printed() is some(out) and out.ends_with("\nClue: ".bytes + text + ['\n'])
  }

  var lines = "{describe(verdict)}\n".into_bytes()
  if wrong_rings is some(wrong) { lines.extend("{name_rings(wrong)}\n") }
  if clue is some(text) { lines.extend(concat(["Clue: ", text, "\n"])) }
  io.write_stdout(lines) catch e { fail :write_failed("{e}") }
}

table describe(verdict: seal.Verdict) -> Str {
  :opened       => "The safe is open."
  :still_locked => "The safe is still locked."
  :unsealed     => "This picture has no seal."
}

fn name_rings(wrong: [Ring]) -> Text {
  if wrong.is_empty() { return "Rings still wrong: none" }
  "Rings still wrong: {wrong.map(ring => "{rings.letter(ring)}").join(" ")}"
}

fn show(showing: Showing) fails Failure {
  claim never uses files except [files.read]

  size = showing.size else size_to_fit_terminal()
  (frame, dots) = load_shrunk(showing.input, size)
  palette = terminal.palette(:output)
  io.with_stdout(add => preview.write(frame, dots, palette, add)) catch e {
    fail :write_failed("{e}")
  }
}

// Leaves a row for the rings' letters, and one for the prompt.
fn size_to_fit_terminal() -> Side {
  :ok(columns, rows) = Terminal.size(:output) else return size_without_terminal
  height = Side.of(rows) else return size_without_terminal
  Side.of(min(columns, 2 * (height - 2))) else size_without_terminal
}
