// These tests run the real main on a simulated machine.
import file_details
import shlex
import sim
import server/scenarios {
  CommandResult, check_all_or_nothing, check_concurrent, read_file, run_command,
}

// In a picture this small, the centre's four neighbours are ring I, and the corners are ring L.
const letters = "P5\n# letters\n3 3\n255\nabcdefghi"

fn with_tool(scene: fn()) {
  scenarios.run(main, autostart: false, files: [("in", letters), ("old", "P5 1 1 255 x")], scene)
}

fn refusal(message: Str) -> CommandResult {
  CommandResult { exit_code: 2, stderr: "ringsafe: {message}\n" }
}

test "a refused command leaves every file alone" with scenarios {
  with_tool(() => {
    scenarios.write_file("short", "P5 2 2 255 abc")
    expect run_command("lock in -o old")
      == refusal("the combination needs at least one twist, such as C+30")
    expect run_command("unlock in -o old L+90 L+91")
      == refusal("\"L+91\": the angle has to be 1 to 90 whole degrees")
    expect run_command("lock gone -o old L+90") == refusal("\"gone\": no such file or folder")
    expect run_command("lock short -o old L+90")
      == refusal("\"short\": it has fewer pixels than its header says")
    expect run_command("lock in -o ./in L+90") == refusal("IN and OUT have to be different files")
    for files in ["gone -o old", "short -o old", "in -o ./in"] {
      expect run_command("seal {files} --afresh") == run_command("lock {files} L+90")
    }

    expect read_file("in") == letters and read_file("old") == "P5 1 1 255 x"
  })
}

test "a save that fails exits with 3" with scenarios {
  with_tool(() => {
    expect run_command("lock in -o nowhere/out L+90") == CommandResult {
      exit_code: 3,
      stderr: "ringsafe: \"nowhere/out\": no such file or folder\n",
    }
  })
}

const opened = CommandResult { stderr: "Click! The safe is open.\n" }

const still_locked = CommandResult {
  exit_code: 1,
  stderr: "The safe is still locked. Your attempt has been saved.\n",
}

test "an output that can't even be looked at exits with 3" with scenarios {
  with_tool(() => {
    scenarios.main_host().edit_disk(disk => {
      disk.write_file("private/out", "x")
      disk.denied = ["private/out"]
    })

    expect run_command("lock in -o private/out L+90")
      == CommandResult { exit_code: 3, stderr: "ringsafe: \"private/out\": access is denied\n" }
  })
}

// Each of these can be neither read nor written.
table BadPath    | path: Text {
  denied         | "private/picture"
  folder         | "private"
  missing_folder | "nowhere/picture"
  below_a_file   | "old/picture"
  endless_link   | "loop"
  long_name      | "x".repeat(300)
}

test "whatever is wrong with a path, the exit code says whether it was IN or OUT" with scenarios {
  bad = each(BadPath.all).path
  with_tool(() => {
    file_details.make_symlink("loop", "loop")
    scenarios.main_host().edit_disk(disk => {
      disk.write_file("private/picture", letters)
      disk.denied = ["private/picture"]
    })

    for command in ["lock", "unlock"] {
      expect run_command("{command} {bad} -o old L+90").exit_code == 2
      expect run_command("{command} in -o {bad} L+90").exit_code == 3
    }

    for files in ["{bad} -o old", "in -o {bad}"] {
      expect run_command("seal {files}") == run_command("lock {files} L+90")
    }

    expect run_command("show {bad}").exit_code == 2
    expect run_command("check {bad}") == run_command("show {bad}")
    expect run_command("portrait -o {bad} --size 3").exit_code == 3
    expect read_file("in") == letters and read_file("old") == "P5 1 1 255 x"
  })
}

const not_saved = CommandResult {
  exit_code: 1,
  stderr: "The safe is still locked. "
    + "Your attempt was not saved, because it would replace an open picture.\n",
}

// A sealed picture, and what `I+90 L+90` locks it to.
const sealed_header = "P5\n# ringsafe seal 8da988af\n3 3\n255\n"
const open_letters = "{sealed_header}abcdefghi"
const locked_letters = "{sealed_header}gdahebifc"

// Every way to write to OUT.
table Writing    | arguments: Str {
  wrong_guess    | "unlock puzzle L+90"
  right_guess    | "unlock puzzle I+90 L+90"
  unsealed_guess | "unlock in L+90"
  lock           | "lock sitter L+90"
  second_lock    | "lock puzzle L+90"
  portrait       | "portrait --size 3"
  seal           | "seal in --rings"
}

// What may have become of a sealed picture. Only an intact one is open.
type Fate = intact | retouched | unsealed | cut_short | added_to | another_format | emptied

type SmallSide = Int where 1 <= it <= 9

fn picture_after(fate: Fate, frame: Frame, first_grey: u8) -> List<u8> {
  var pixels = List.filled_by(frame.area(), at => u8.wrap(at + first_grey)), checksum = Checksum {}
  checksum.add(pixels)
  var header = seal.header(frame, checksum)
  match fate {
    :intact => {}
    :retouched => pixels[pixels.size - 1] ^= 1
    :unsealed => header = pgm.header(frame, "ringsafe seal removed")
    :cut_short => pixels.truncate(pixels.size - 1)
    :added_to => pixels.push(0)
    :another_format => header[1] = '6'
    :emptied => return []
  }

  header + pixels
}

fn failed_save(path: Str, reason: Str) -> CommandResult {
  CommandResult { exit_code: 3, stderr: "ringsafe: \"{path}\": {reason}\n" }
}

const warned = CommandResult {
  stderr: "Warning: this picture doesn't match its seal, so it's already locked or has been "
    + "retouched. Undoing this combination won't open the safe.\n",
}

const unscrambled = CommandResult {
  stderr: "Warning: this combination changes no pixel, "
    + "so the puzzle looks just like the picture.\n",
}

// What `lock` says of a puzzle that it has saved, given what it says of the seal. This compares the
// pixels themselves, with no checksums.
fn with_any_warning(of_seal: CommandResult, picture: Path, puzzle: Path) -> CommandResult {
  if pgm.decode(io.read(picture)).picture != pgm.decode(io.read(puzzle)).picture { return of_seal }
  CommandResult { stderr: of_seal.stderr + unscrambled.stderr }
}

const checked_open = CommandResult { stdout: "The safe is open.\n" }
const checked_locked = CommandResult { exit_code: 1, stdout: "The safe is still locked.\n" }
const checked_unsealed = CommandResult { stdout: "This picture has no seal.\n" }

// A photograph of 5 by 5, whose rings are A, E, G, J, K and L.
const cat = "abcdefghijklmnopqrstuvwxy"
const cat_seal = "# ringsafe seal 412a937d\n"

const cat_marks = "# ringsafe rings e101f268 00000000 00000000 00000000 db6e648d 00000000 "
  + "3f9b8838 00000000 00000000 605130c7 9a46d49c 9753029a\n"

fn cat_file(checksums: Str, pixels: Str) -> Text {
  "P5\n{checksums}# my cat\n#second note\n5 5\n255\n{pixels}"
}

const marked_cat = cat_file(cat_seal + cat_marks, cat)

// What `E+90 G-90 L+90` locks it to.
const twisted_cat = "ubcdafilsjkrmhopgnqtyvwxe"

fn checked(file: Str) -> CommandResult {
  scenarios.write_file("held", file)
  run_command("check held")
}

fn checked_wrong(names: Str) -> CommandResult {
  CommandResult { exit_code: 1, stdout: "The safe is still locked.\nRings still wrong: {names}\n" }
}

fn naming(verdict: CommandResult, names: Str) -> CommandResult {
  CommandResult { ..verdict, stderr: "{verdict.stderr}Rings still wrong: {names}\n" }
}

// The command refuses an angle of 0.
type Turn = Twist where it.angle != 0
type Twists = List<Turn> where 1 <= it.size <= 12

// Up to two batches of rows.
type PhotoSide = Int where 1 <= it <= 140

fn written(twists: [Turn]) -> Text {
  twists
    .map(twist => "{rings.letter(twist.ring)}{if twist.angle > 0 { "+" } else { "" }}{twist.angle}")
    .join(" ")
}

fn with_clue(verdict: CommandResult, clue: Str) -> CommandResult {
  CommandResult { ..verdict, stdout: "{verdict.stdout}Clue: {clue}\n" }
}

test "check prints a clue last of all, whatever the verdict" with scenarios {
  clue = "# ringsafe clue 412a937d Nine\tlives\n"
  with_tool(() => {
    for (checksums, pixels, verdict) in [
      (cat_seal + cat_marks, cat, checked_open),
      (cat_seal + cat_marks, twisted_cat, checked_wrong("E G L")),
      (cat_seal, twisted_cat, checked_locked),
      ("", twisted_cat, checked_unsealed),
    ] {
      expect checked(cat_file(checksums + clue, pixels)) == with_clue(verdict, "Nine lives")
    }
  })
}

fn lock_with_clue(arguments: Str, clue: Str) -> CommandResult {
  run_command("lock {shlex.join(["--clue", clue])} {arguments}")
}

test "a clue stays with every attempt until the safe opens" with scenarios {
  riddle = "Three right angles, and #2 goes \"widdershins\"."
  with_tool(() => {
    scenarios.write_file("sealed", marked_cat)
    expect lock_with_clue("sealed -o puzzle E+90 G-90 L+90", riddle) == CommandResult {}
    expect pgm.decode(io.read("puzzle")).picture.pixels == twisted_cat.bytes
    expect run_command("check puzzle") == with_clue(checked_wrong("E G L"), riddle)
    expect run_command("unlock puzzle -o try E+90 G+90") == naming(still_locked, "G L")
    expect lock_with_clue("puzzle -o try J+90", "Another riddle")
      == refusal("this picture already has a clue")
    expect run_command("check try") == with_clue(checked_wrong("G L"), riddle)
    expect run_command("unlock try -o sealed L+90") == naming(not_saved, "G")
    expect run_command("unlock try -o solved G-90 G-90 L+90") == opened
    expect read_file("solved") == marked_cat
  })
}

test "without a seal, a clue still goes just when the combination is right" with scenarios {
  riddle = " {"Round  and round~ ".repeat(11)} "
  photo = "P5{each(" ", "\n", "\r\n", "#\n", " \t# x\r")}3 3 255 abcdefghi"
  with_tool(() => {
    scenarios.write_file("photo", photo)
    expect run_command("lock photo -o puzzle I+90 L+90 --clue '{riddle}'") == CommandResult {}
    expect run_command("check puzzle") == with_clue(checked_unsealed, riddle)
    expect run_command("unlock puzzle -o try L+90") == CommandResult {}
    expect run_command("check try") == with_clue(checked_unsealed, riddle)
    expect run_command("unlock puzzle -o back I+90 L+90") == CommandResult {}
    expect read_file("back") == photo
  })
}

// Later versions have to unlock this.
test "a clue is saved as NOTES.md says" with scenarios {
  with_tool(() => {
    expect lock_with_clue("in -o puzzle I+90 L+90", "Go round") == CommandResult {}
    expect read_file("puzzle")
      == "P5\n# ringsafe clue 8da988af Go\tround\n# letters\n3 3\n255\ngdahebifc"
  })
}

test "a clue that looks like a seal, marks or an option is only a clue" with scenarios {
  riddle = each(cat_seal.trim(), "ringsafe seal 00000000", cat_marks.trim(), "--help", "-o", "--")
  with_tool(() => {
    for (checksums, verdict, on_undoing) in [
      ("", checked_unsealed, CommandResult {}),
      (cat_seal, checked_locked, opened),
    ] {
      scenarios.write_file("photo", cat_file(checksums, cat))
      expect lock_with_clue("photo -o puzzle L+90", riddle) == CommandResult {}
      expect run_command("check puzzle") == with_clue(verdict, riddle)
      expect run_command("unlock puzzle -o back L+90") == on_undoing
      expect io.read("back") == io.read("photo")
      expect run_command("seal puzzle -o sealed --afresh --rings") == CommandResult {}
      expect run_command("check sealed") == with_clue(checked_open, riddle)
    }
  })
}

test "only lock takes a clue, and only of 1 to 200 printable characters" with scenarios {
  with_tool(() => {
    for text in ["", "x".repeat(201), "two\nlines", "a\tb", "\u{1f}", "\u{7f}", "café"] {
      expect lock_with_clue("in -o old L+90", text)
        == refusal("a clue has to be 1 to 200 printable ASCII characters")
    }

    for command in ["unlock in -o old L+90", "seal in -o old", "portrait -o old", "check in"] {
      expect run_command("{command} --clue x").exit_code == 2
    }

    expect read_file("old") == "P5 1 1 255 x"
    expect run_command("lock --help").stdout.contains("--clue TEXT")
    expect not run_command("unlock --help").stdout.contains("--clue")
  })
}

test "a puzzle that's locked again keeps its clue, and comes back a lock at a time" with scenarios {
  with_tool(() => {
    scenarios.write_file("0", each(letters, open_letters))

    // A+1 moves nothing, and L-90 undoes L+90, so some of these lock a clue that's answered.
    locks = [each("A+1", "L+90"), each("A+1", "L-90", "I+90"), each("A+1", "I-90")]
    for at, twists in locks {
      option = if at == 0 { "--clue Round" } else { "" }
      expect run_command("lock {at} -o {at + 1} {twists} {option}").exit_code == 0
      expect run_command("check {at + 1}").stdout.ends_with("\nClue: Round\n")
    }

    for at, twists in locks {
      _ = run_command("unlock {at + 1} -o back{at} {twists}")
      expect io.read("back{at}") == io.read("./{at}")
    }
  })
}

test "a puzzle that's been sealed comes back with its clue" with scenarios {
  with_tool(() => {
    expect lock_with_clue("in -o puzzle L+90", "Go round") == CommandResult {}
    expect run_command("seal puzzle -o sealed --afresh") == CommandResult {}
    expect run_command("lock sealed -o again I+90") == CommandResult {}
    expect io.read_text("again").contains("\n# ringsafe clue 8da988af+ Go\tround\n")
    expect run_command("unlock again -o back I+90") == opened
    expect io.read("back") == io.read("sealed")
  })
}

test "a clue stays from one attempt to the next, even after a seal or a second lock"
    with scenarios {
  with_tool(() => {
    scenarios.write_file("photo", each(cat_file("", cat), marked_cat))
    expect lock_with_clue("photo -o puzzle E+90 G-90 L+90", "Nine lives") == CommandResult {}
    expect run_command("seal puzzle -o sealed --afresh") == CommandResult {}
    expect run_command("lock sealed -o again J+90 K+90") == CommandResult {}
    for start in ["puzzle", "sealed", "again"] {
      _ = run_command("unlock {start} -o first L+90")
      _ = run_command("unlock first -o second J+90 G+90")
      for attempt in ["first", "second"] {
        expect run_command("check {attempt}").stdout.ends_with("\nClue: Nine lives\n")
        io.remove("./{attempt}")
      }
    }
  })
}

test "a clue that's added to a locked picture goes with its own lock, or with both" with scenarios {
  with_tool(() => {
    scenarios.write_file("puzzle", locked_letters)
    expect lock_with_clue("puzzle -o twice I+90", "Go round") == warned
    expect run_command("unlock twice -o try L+90") == still_locked
    expect run_command("check try") == with_clue(checked_locked, "Go round")
    expect run_command("unlock twice -o once I+90") == still_locked
    expect read_file("once") == locked_letters
    expect run_command("unlock twice -o solved I+90 L+90 I+90") == opened
    expect read_file("solved") == open_letters
  })
}

type Printable = u8 where 32 <= it <= 126
type Riddle = List<Printable> where 1 <= it.size <= 200

test "any clue is printed as it was given, and changes no pixel" (
  characters: Riddle,
  twists: Twists,
) with scenarios {
  riddle = characters.map(byte => "{Char(byte)}").join("")
  with_tool(() => {
    scenarios.write_file("sealed", marked_cat)
    on_locking = run_command("lock sealed -o plain {written(twists)}")
    expect on_locking == with_any_warning(CommandResult {}, "sealed", "plain")
    expect lock_with_clue("sealed -o puzzle {written(twists)}", riddle) == on_locking
    expect pgm.decode(io.read("puzzle")).picture == pgm.decode(io.read("plain")).picture
    expect run_command("check puzzle") == with_clue(run_command("check plain"), riddle)
    expect run_command("show puzzle") == run_command("show plain")
    expect run_command("unlock puzzle -o back {written(twists)}") == opened
    expect read_file("back") == marked_cat
  })
}

test "a clue comes off an odd header, however the combination is spelled" with scenarios {
  (clue, rest) = ("# ringsafe clue 412a937d Five\tturns,\tthen\tone\n", "# my cat\r\n05 5\n255 ")
  with_tool(() => {
    scenarios.write_file("puzzle", "P5 {clue}{rest}atcpedgnibkhmroxqlsvujwfy")
    expect run_command("unlock puzzle -o /dev/stdout 'k+90, k+30,K-45 k+060 K+17,e-90'")
      == CommandResult { stdout: "P5 {rest}{cat}" }
  })
}

test "locking adds a + to a clue that the seal answers" with scenarios {
  start = "P5\n# ringsafe seal 83672418\n# ringsafe clue 8da988af"
  with_tool(() => {
    scenarios.write_file("sealed", "{start} Go\tround\n3 3\n255\ngbadefihc")
    expect run_command("lock sealed -o /dev/stdout I+90")
      == CommandResult { stdout: "{start}+ Go\tround\n3 3\n255\ngdahebifc" }
  })
}

test "a command that's refused or can't save makes no file" with scenarios {
  with_tool(() => {
    scenarios.write_file("photo", "P5 3 3 255 abcdefghi")
    scenarios.write_file("short", "P5 3 3 255 abcdefgh")
    names = io.list_names(".")
    expect run_command("lock photo -o puzzle I+90 L+91")
      == refusal("\"L+91\": the angle has to be 1 to 90 whole degrees")
    expect run_command("seal short -o sealed")
      == refusal("\"short\": it has fewer pixels than its header says")
    expect run_command("lock photo -o nowhere/puzzle L+90")
      == failed_save("nowhere/puzzle", "no such file or folder")
    expect io.list_names(".") == names
  })
}
