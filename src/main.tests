// What the tests of the commands share. They run the real main on a simulated machine, and are
// beside the code that they test: in commands/, loading.tests, saving.tests and sparing.tests.
import shlex
import server/scenarios { CommandResult, run_command }

// Running commands.

// The machine starts with two pictures, "in" and "old".
pub fn with_tool(scene: fn()) {
  scenarios.run(main, autostart: false, files: [("in", letters), ("old", "P5 1 1 255 x")], scene)
}

pub fn lock_with_clue(arguments: Str, clue: Str) -> CommandResult {
  run_command("lock {shlex.join(["--clue", clue])} {arguments}")
}

// Every way to write to OUT.
pub table Writing | arguments: Str {
  wrong_guess     | "unlock puzzle L+90"
  right_guess     | "unlock puzzle I+90 L+90"
  unsealed_guess  | "unlock in L+90"
  lock            | "lock sitter L+90"
  second_lock     | "lock puzzle L+90"
  portrait        | "portrait --size 3"
  seal            | "seal in --rings"
}

pub fn checked(file: Str) -> CommandResult {
  scenarios.write_file("held", file)
  run_command("check held")
}

// What they answer.

pub fn refusal(message: Str) -> CommandResult {
  CommandResult { exit_code: 2, stderr: "ringsafe: {message}\n" }
}

pub fn failed_save(path: Str, reason: Str) -> CommandResult {
  CommandResult { exit_code: 3, stderr: "ringsafe: \"{path}\": {reason}\n" }
}

pub const opened = CommandResult { stderr: "Click! The safe is open.\n" }

pub const still_locked = CommandResult {
  exit_code: 1,
  stderr: "The safe is still locked. Your attempt has been saved.\n",
}

pub const not_saved = CommandResult {
  exit_code: 1,
  stderr: "The safe is still locked. "
    + "Your attempt was not saved, because it would replace an open picture.\n",
}

pub fn naming(verdict: CommandResult, names: Str) -> CommandResult {
  CommandResult { ..verdict, stderr: "{verdict.stderr}Rings still wrong: {names}\n" }
}

pub const warned = CommandResult {
  stderr: "Warning: this picture doesn't match its seal, so it's already locked or has been "
    + "retouched. Undoing this combination won't open the safe.\n",
}

pub const unscrambled = CommandResult {
  stderr: "Warning: this combination changes no pixel, "
    + "so the puzzle looks just like the picture.\n",
}

// What `lock` says of a puzzle that it has saved, given what it says of the seal. This compares the
// pixels themselves, with no checksums.
pub fn with_any_warning(of_seal: CommandResult, picture: Path, puzzle: Path) -> CommandResult {
  if pgm.decode(io.read(picture)).picture != pgm.decode(io.read(puzzle)).picture { return of_seal }
  CommandResult { stderr: of_seal.stderr + unscrambled.stderr }
}

pub const checked_open = CommandResult { stdout: "The safe is open.\n" }
pub const checked_locked = CommandResult { exit_code: 1, stdout: "The safe is still locked.\n" }
pub const checked_unsealed = CommandResult { stdout: "This picture has no seal.\n" }

pub fn checked_wrong(names: Str) -> CommandResult {
  CommandResult { exit_code: 1, stdout: "The safe is still locked.\nRings still wrong: {names}\n" }
}

// Pictures that were worked out by hand.

// In a picture this small, the centre's four neighbours are ring I, and the corners are ring L.
pub const letters = "P5\n# letters\n3 3\n255\nabcdefghi"

// A sealed picture, and what `I+90 L+90` locks it to.
pub const sealed_header = "P5\n# ringsafe seal 8da988af\n3 3\n255\n"
pub const open_letters = "{sealed_header}abcdefghi"
pub const locked_letters = "{sealed_header}gdahebifc"

// A photograph of 5 by 5, whose rings are A, E, G, J, K and L.
pub const cat = "abcdefghijklmnopqrstuvwxy"
pub const cat_seal = "# ringsafe seal 412a937d\n"

pub const cat_marks = "# ringsafe rings e101f268 00000000 00000000 00000000 db6e648d 00000000 "
  + "3f9b8838 00000000 00000000 605130c7 9a46d49c 9753029a\n"

pub fn cat_file(checksums: Str, pixels: Str) -> Text {
  "P5\n{checksums}# my cat\n#second note\n5 5\n255\n{pixels}"
}

pub const marked_cat = cat_file(cat_seal + cat_marks, cat)

// What `E+90 G-90 L+90` locks it to.
pub const twisted_cat = "ubcdafilsjkrmhopgnqtyvwxe"

// Generated pictures and combinations.

pub type SmallSide = Int where 1 <= it <= 9

// Up to two batches of rows.
pub type PhotoSide = Int where 1 <= it <= 140

// What may have become of a sealed picture. Only an intact one is open.
pub type Fate = intact | retouched | unsealed | cut_short | added_to | another_format | emptied

pub fn picture_after(fate: Fate, frame: Frame, first_grey: u8) -> List<u8> {
  var pixels = List.filled_by(frame.area(), at => u8.wrap(at + first_grey))
  var header = seal.header(frame, Checksum.of(pixels))
  match fate {
    :intact => {}
    :retouched => pixels[pixels.size - 1] ^= 1
    :unsealed => header = pgm.header(frame, "ringsafe seal removed")
    :cut_short => pixels.truncate(pixels.size - 1)
    :added_to => pixels.push(0)
    :another_format => header[1] = '6'
    :emptied => return []
  }

  header + pixels
}

// The command refuses an angle of 0.
pub type Turn = Twist where it.angle != 0
pub type Twists = List<Turn> where 1 <= it.size <= 12

pub fn written(twists: [Turn]) -> Text {
  twists
    .map(twist => "{rings.letter(twist.ring)}{if twist.angle > 0 { "+" } else { "" }}{twist.angle}")
    .join(" ")
}
