import server/scenarios { CommandResult, read_file, run_command }

test "a photograph is sealed under a new header" with scenarios {
  with_tool(() => {
    scenarios.write_file("photo", "P5 # my cat\r\n05 5\n#second note\n255 {cat}")
    expect run_command("seal photo -o marked --rings") == CommandResult {}
    expect read_file("marked") == marked_cat
    expect run_command("seal marked -o unmarked") == CommandResult {}
    expect read_file("unmarked") == cat_file(cat_seal, cat)
  })
}

test "sealing gives a fresh portrait back unchanged" with scenarios {
  with_tool(() => {
    expect run_command("portrait -o face --size 130") == CommandResult {}
    expect run_command("seal face -o sealed") == CommandResult {}
    expect io.read("sealed") == io.read("face")
  })
}

test "sealing keeps the pixels, opens the picture, and then changes nothing more" (
  width: SmallSide,
  height: SmallSide,
  first_grey: u8,
) with scenarios {
  with_tool(() => {
    for fate in [Fate.intact, Fate.retouched, Fate.unsealed] {
      given = picture_after(fate, Frame { width, height }, first_grey)
      scenarios.write_file("given", given)
      for way in ["", "--rings"] {
        expect run_command("seal given -o once --afresh {way}") == CommandResult {}
        expect pgm.decode(io.read("once")).picture == pgm.decode(given).picture
        expect run_command("check once") == checked_open
        expect run_command("seal once -o twice {way}") == CommandResult {}
        expect io.read("twice") == io.read("once")
      }
    }
  })
}

test "a picture that doesn't match its seal is only sealed afresh" with scenarios {
  retouched = "abcdefghijklmnopqrstuvwxZ"
  with_tool(() => {
    scenarios.write_file("retouched", cat_file(cat_seal + cat_marks, retouched))
    names = io.list_names(".")
    for options in ["-o new", "-o old --rings"] {
      expect run_command("seal retouched {options}") == refusal(
        "this picture doesn't match its seal. "
          + "If it's retouched and not locked, seal it with --afresh."
      )
    }

    expect io.list_names(".") == names and read_file("old") == "P5 1 1 255 x"
    expect run_command("seal retouched -o old --afresh") == CommandResult {}
    expect read_file("old") == cat_file("# ringsafe seal e34de20f\n", retouched)
  })
}

const is_a_puzzle = refusal(
  "this picture has a clue that isn't answered, so it's a puzzle. "
    + "Seal the original and lock it again, or use --afresh."
)

test "a puzzle that has a clue and no seal is only sealed afresh" with scenarios {
  clue = "# ringsafe clue 8da988af riddle\n"
  with_tool(() => {
    scenarios.write_file("puzzle", "P5 {clue}3 3 255 gdahebifc")
    names = io.list_names(".")
    for options in ["-o new", "-o old --rings", "-o /dev/stdout"] {
      expect run_command("seal puzzle {options}") == is_a_puzzle
    }

    expect io.list_names(".") == names and read_file("old") == "P5 1 1 255 x"
    expect run_command("seal puzzle -o old --afresh") == CommandResult {}
    expect read_file("old") == "P5\n# ringsafe seal 232b573d\n{clue}3 3\n255\ngdahebifc"

    // The new seal answers the clue, and one that doesn't match is the first thing to be refused.
    expect run_command("seal old -o again") == CommandResult {}
    scenarios.write_file("locked", "P5 {cat_seal}{clue}3 3 255 gdahebifc")
    expect run_command("seal locked -o new").stderr.contains("doesn't match its seal")

    scenarios.write_file("answered", "P5 {clue}3 3 255 abcdefghi")
    expect run_command("seal answered -o old") == CommandResult {}
    expect read_file("old") == "P5\n# ringsafe seal 8da988af\n{clue}3 3\n255\nabcdefghi"
  })
}

test "if seal takes a puzzle with a clue, its combination still opens it" (
  twists: Twists,
  has_seal: Bool,
) with scenarios {
  with_tool(() => {
    scenarios.write_file("photo", cat_file(if has_seal { cat_seal } else { "" }, cat))
    expect lock_with_clue("photo -o puzzle {written(twists)}", "riddle").exit_code == 0
    if run_command("seal puzzle -o sealed").exit_code == 2 { return }
    expect run_command("unlock sealed -o back {written(twists)}") == opened
  })
}
