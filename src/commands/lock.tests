import server/scenarios { CommandResult, read_file, run_command }

test "a locked picture is saved, and unlocks byte for byte" with scenarios {
  with_tool(() => {
    expect run_command("lock in -o locked I+90 L-90") == CommandResult {}
    expect read_file("locked") == "P5\n# letters\n3 3\n255\ncdihebafg"
    expect run_command("unlock locked -o back 'I+90, L-90'") == CommandResult {}
    expect read_file("back") == letters and read_file("in") == letters
  })
}

test "a retouched or locked picture is locked with a warning, once it's saved" with scenarios {
  with_tool(() => {
    scenarios.write_file("retouched", "{sealed_header}abcdefghZ")
    expect run_command("lock retouched -o out I+90 L+90") == warned
    expect read_file("out") == "{sealed_header}gdahebZfc"

    scenarios.write_file("puzzle", locked_letters)
    expect run_command("lock puzzle -o twice L+90") == warned
    expect run_command("lock puzzle -o nowhere/out L+90")
      == failed_save("nowhere/out", "no such file or folder")
  })
}

test "lock warns of the seal just when undoing its combination says still locked" (
  width: SmallSide,
  height: SmallSide,
  first_grey: u8,
) with scenarios {
  with_tool(() => {
    for (fate, on_locking, on_undoing) in [
      (Fate.intact, CommandResult {}, opened),
      (Fate.retouched, warned, still_locked),
      (Fate.unsealed, CommandResult {}, CommandResult {}),
    ] {
      scenarios.write_file("picture", picture_after(fate, Frame { width, height }, first_grey))

      // Five twists of a ring take two passes, and the first changes the picture in memory.
      for twists in ["A+1", "I+90 L-33", "L+90 L+80 L+70 L+60 L+50"] {
        answer = run_command("lock picture -o puzzle {twists}")
        expect answer == with_any_warning(on_locking, "picture", "puzzle")
        expect run_command("unlock puzzle -o {fate} {twists}") == on_undoing
      }
    }
  })
}

const twice_warned = CommandResult { stderr: warned.stderr + unscrambled.stderr }

test "a puzzle that isn't scrambled is saved with a warning" with scenarios {
  margins = "P5\n# ringsafe seal 424cfb02\n5 5\n255\n......abc..def..ghi......"
  with_tool(() => {
    scenarios.write_file("drawing", margins)
    expect run_command("lock drawing -o puzzle J+90 K-45 L+20") == unscrambled
    expect read_file("puzzle") == margins
    expect run_command("lock drawing -o /dev/stdout J+90 K-45 L+20")
      == CommandResult { ..unscrambled, stdout: margins }
    expect run_command("lock drawing -o nowhere/out J+90")
      == failed_save("nowhere/out", "no such file or folder")

    scenarios.write_file("photo", "P5 3 3 255 abcdefghi")
    expect run_command("lock photo -o puzzle I+90 I+90 I+90 I+90 --clue 'Full circle'")
      == unscrambled
    expect run_command("lock photo -o puzzle A+1 I+90") == CommandResult {}
    expect read_file("puzzle") == "P5 3 3 255 adchebgfi"

    scenarios.write_file("retouched", "{sealed_header}abcdefghZ")
    expect run_command("lock retouched -o puzzle L+90 L-90") == twice_warned
  })
}

// Where a drawing isn't white. The more white there is, the more twists change nothing.
type Ink = nowhere | one_pixel | middle | everywhere

fn drawing_with(ink: Ink, frame: Frame) -> List<u8> {
  List.filled_by(frame.area(), at => {
    is_inked = match ink {
      :nowhere => false
      :one_pixel => at == frame.area() / 3
      :middle => (at % frame.width - frame.width / 2).abs() <= 1
        and (at / frame.width - frame.height / 2).abs() <= 1
      :everywhere => true
    }

    if is_inked { u8(at % 251) } else { 255 }
  })
}

test "lock warns just when the puzzle has the picture's own pixels" (
  width: PhotoSide,
  height: PhotoSide,
  ink: Ink,
  twists: Twists,
  has_clue: Bool,
) with scenarios {
  frame = Frame { width, height }
  pixels = drawing_with(ink, frame)
  there_and_back = twists + twists.reversed().map(twist => Turn(twist.inverse()))
  with_tool(() => {
    for (header, of_seal) in [
      (pgm.header(frame, ""), CommandResult {}),
      (seal.header(frame, Checksum.of(pixels)), CommandResult {}),
      (seal.header(frame, Checksum.of("another picture")), warned),
    ] {
      scenarios.write_file("picture", header + pixels)
      for given in [written(twists), written(there_and_back)] {
        answer =
          run_command("lock picture -o puzzle {given} {if has_clue { "--clue x" } else { "" }}")
        expect answer == with_any_warning(of_seal, "picture", "puzzle")
      }
    }
  })
}
