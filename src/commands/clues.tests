// A clue, as it goes from one command to another.
import io
import server/scenarios { CommandResult, read_file, run_command }
import ../main {
  Twists, cat, cat_file, cat_marks, cat_seal, checked, checked_locked, checked_open,
  checked_unsealed, checked_wrong, letters, lock_with_clue, locked_letters, marked_cat, naming,
  not_saved, open_letters, opened, refusal, still_locked, twisted_cat, warned, with_any_warning,
  with_tool, written,
}
import ../pgm

fn with_clue(verdict: CommandResult, clue: Str) -> CommandResult {
  CommandResult { ..verdict, stdout: "{verdict.stdout}Clue: {clue}\n" }
}

test "only lock takes a clue, and only of 1 to 200 printable characters" with scenarios {
  with_tool(() => {
    for text in ["", "x".repeat(201), "two\nlines", "a\tb", "\u{1f}", "\u{7f}", "café"] {
      expect lock_with_clue("in -o old L+90", text)
        == refusal("a clue has to be 1 to 200 printable ASCII characters")
    }

    for command in ["unlock in -o old L+90", "seal in -o old", "portrait -o old", "check in"] {
      expect run_command("{command} --clue x").exit_code == 2
    }

    expect read_file("old") == "P5 1 1 255 x"
    expect run_command("lock --help").stdout.contains("--clue TEXT")
    expect not run_command("unlock --help").stdout.contains("--clue")
  })
}

// Later versions have to unlock this.
test "a clue is saved as NOTES.md says" with scenarios {
  with_tool(() => {
    expect lock_with_clue("in -o puzzle I+90 L+90", "Go round") == CommandResult {}
    expect read_file("puzzle")
      == "P5\n# ringsafe clue 8da988af Go\tround\n# letters\n3 3\n255\ngdahebifc"
  })
}

test "check prints a clue last of all, whatever the verdict" with scenarios {
  clue = "# ringsafe clue 412a937d Nine\tlives\n"
  with_tool(() => {
    for (checksums, pixels, verdict) in [
      (cat_seal + cat_marks, cat, checked_open),
      (cat_seal + cat_marks, twisted_cat, checked_wrong("E G L")),
      (cat_seal, twisted_cat, checked_locked),
      ("", twisted_cat, checked_unsealed),
    ] {
      expect checked(cat_file(checksums + clue, pixels)) == with_clue(verdict, "Nine lives")
    }
  })
}

type Printable = u8 where 32 <= it <= 126

type Riddle = List<Printable> where 1 <= it.size <= 200

test "any clue is printed as it was given, and changes no pixel" (
  characters: Riddle,
  twists: Twists,
) with scenarios {
  riddle = characters.map(byte => "{Char(byte)}").join("")
  with_tool(() => {
    scenarios.write_file("sealed", marked_cat)
    on_locking = run_command("lock sealed -o plain {written(twists)}")
    expect on_locking == with_any_warning(CommandResult {}, "sealed", "plain")
    expect lock_with_clue("sealed -o puzzle {written(twists)}", riddle) == on_locking
    expect pgm.decode(io.read("puzzle")).picture == pgm.decode(io.read("plain")).picture
    expect run_command("check puzzle") == with_clue(run_command("check plain"), riddle)
    expect run_command("show puzzle") == run_command("show plain")
    expect run_command("unlock puzzle -o back {written(twists)}") == opened
    expect read_file("back") == marked_cat
  })
}

test "a clue that looks like a seal, marks or an option is only a clue" with scenarios {
  riddle = each(cat_seal.trim(), "ringsafe seal 00000000", cat_marks.trim(), "--help", "-o", "--")
  with_tool(() => {
    for (checksums, verdict, on_undoing) in [
      ("", checked_unsealed, CommandResult {}),
      (cat_seal, checked_locked, opened),
    ] {
      scenarios.write_file("photo", cat_file(checksums, cat))
      expect lock_with_clue("photo -o puzzle L+90", riddle) == CommandResult {}
      expect run_command("check puzzle") == with_clue(verdict, riddle)
      expect run_command("unlock puzzle -o back L+90") == on_undoing
      expect io.read("back") == io.read("photo")
      expect run_command("seal puzzle -o sealed --afresh --rings") == CommandResult {}
      expect run_command("check sealed") == with_clue(checked_open, riddle)
    }
  })
}

test "a clue stays with every attempt until the safe opens" with scenarios {
  riddle = "Three right angles, and #2 goes \"widdershins\"."
  with_tool(() => {
    scenarios.write_file("sealed", marked_cat)
    expect lock_with_clue("sealed -o puzzle E+90 G-90 L+90", riddle) == CommandResult {}
    expect pgm.decode(io.read("puzzle")).picture.pixels == twisted_cat.bytes
    expect run_command("check puzzle") == with_clue(checked_wrong("E G L"), riddle)
    expect run_command("unlock puzzle -o try E+90 G+90") == naming(still_locked, "G L")
    expect lock_with_clue("puzzle -o try J+90", "Another riddle")
      == refusal("this picture already has a clue")
    expect run_command("check try") == with_clue(checked_wrong("G L"), riddle)
    expect run_command("unlock try -o sealed L+90") == naming(not_saved, "G")
    expect run_command("unlock try -o solved G-90 G-90 L+90") == opened
    expect read_file("solved") == marked_cat
  })
}

test "without a seal, a clue still goes just when the combination is right" with scenarios {
  riddle = " {"Round  and round~ ".repeat(11)} "
  photo = "P5{each(" ", "\n", "\r\n", "#\n", " \t# x\r")}3 3 255 abcdefghi"
  with_tool(() => {
    scenarios.write_file("photo", photo)
    expect run_command("lock photo -o puzzle I+90 L+90 --clue '{riddle}'") == CommandResult {}
    expect run_command("check puzzle") == with_clue(checked_unsealed, riddle)
    expect run_command("unlock puzzle -o try L+90") == CommandResult {}
    expect run_command("check try") == with_clue(checked_unsealed, riddle)
    expect run_command("unlock puzzle -o back I+90 L+90") == CommandResult {}
    expect read_file("back") == photo
  })
}

test "a clue comes off an odd header, however the combination is spelled" with scenarios {
  (clue, rest) = ("# ringsafe clue 412a937d Five\tturns,\tthen\tone\n", "# my cat\r\n05 5\n255 ")
  with_tool(() => {
    scenarios.write_file("puzzle", "P5 {clue}{rest}atcpedgnibkhmroxqlsvujwfy")
    expect run_command("unlock puzzle -o /dev/stdout 'k+90, k+30,K-45 k+060 K+17,e-90'")
      == CommandResult { stdout: "P5 {rest}{cat}" }
  })
}

test "a clue stays from one attempt to the next, even after a seal or a second lock"
    with scenarios {
  with_tool(() => {
    scenarios.write_file("photo", each(cat_file("", cat), marked_cat))
    expect lock_with_clue("photo -o puzzle E+90 G-90 L+90", "Nine lives") == CommandResult {}
    expect run_command("seal puzzle -o sealed --afresh") == CommandResult {}
    expect run_command("lock sealed -o again J+90 K+90") == CommandResult {}
    for start in ["puzzle", "sealed", "again"] {
      _ = run_command("unlock {start} -o first L+90")
      _ = run_command("unlock first -o second J+90 G+90")
      for attempt in ["first", "second"] {
        expect run_command("check {attempt}").stdout.ends_with("\nClue: Nine lives\n")
        io.remove("./{attempt}")
      }
    }
  })
}

test "a puzzle that's locked again keeps its clue, and comes back a lock at a time" with scenarios {
  with_tool(() => {
    scenarios.write_file("0", each(letters, open_letters))

    // A+1 moves nothing, and L-90 undoes L+90, so some of these lock a clue that's answered.
    locks = [each("A+1", "L+90"), each("A+1", "L-90", "I+90"), each("A+1", "I-90")]
    for at, twists in locks {
      option = if at == 0 { "--clue Round" } else { "" }
      expect run_command("lock {at} -o {at + 1} {twists} {option}").exit_code == 0
      expect run_command("check {at + 1}").stdout.ends_with("\nClue: Round\n")
    }

    for at, twists in locks {
      _ = run_command("unlock {at + 1} -o back{at} {twists}")
      expect io.read("back{at}") == io.read("./{at}")
    }
  })
}

test "a puzzle that's been sealed comes back with its clue" with scenarios {
  with_tool(() => {
    expect lock_with_clue("in -o puzzle L+90", "Go round") == CommandResult {}
    expect run_command("seal puzzle -o sealed --afresh") == CommandResult {}
    expect run_command("lock sealed -o again I+90") == CommandResult {}
    expect io.read_text("again").contains("\n# ringsafe clue 8da988af+ Go\tround\n")
    expect run_command("unlock again -o back I+90") == opened
    expect io.read("back") == io.read("sealed")
  })
}

test "locking adds a + to a clue that the seal answers" with scenarios {
  start = "P5\n# ringsafe seal 83672418\n# ringsafe clue 8da988af"
  with_tool(() => {
    scenarios.write_file("sealed", "{start} Go\tround\n3 3\n255\ngbadefihc")
    expect run_command("lock sealed -o /dev/stdout I+90")
      == CommandResult { stdout: "{start}+ Go\tround\n3 3\n255\ngdahebifc" }
  })
}

test "a clue that's added to a locked picture goes with its own lock, or with both" with scenarios {
  with_tool(() => {
    scenarios.write_file("puzzle", locked_letters)
    expect lock_with_clue("puzzle -o twice I+90", "Go round") == warned
    expect run_command("unlock twice -o try L+90") == still_locked
    expect run_command("check try") == with_clue(checked_locked, "Go round")
    expect run_command("unlock twice -o once I+90") == still_locked
    expect read_file("once") == locked_letters
    expect run_command("unlock twice -o solved I+90 L+90 I+90") == opened
    expect read_file("solved") == open_letters
  })
}
