import file_details
import server/scenarios { CommandResult, read_file, run_command }
import ../helpers { noise }

test "only the right combination opens a portrait, even a twist at a time" with scenarios {
  with_tool(() => {
    expect run_command("portrait -o face --size 48") == CommandResult {}
    expect run_command("lock face -o locked H+40 H-17") == CommandResult {}
    expect run_command("unlock locked -o guess H-17 H+40") == still_locked
    expect run_command("unlock locked -o half H-17") == still_locked
    expect run_command("unlock half -o back H+40") == opened
    expect scenarios.read_file_bytes("back") == scenarios.read_file_bytes("face")
  })
}

test "a picture whose comment only mentions a seal gets no verdict" with scenarios {
  unsealed = "P5\n# ringsafe seal removed\n3 3\n255\nabcdefghi"
  with_tool(() => {
    scenarios.write_file("own", unsealed)
    expect run_command("lock own -o locked L+90") == CommandResult {}
    expect run_command("unlock locked -o back L+90") == CommandResult {}
    expect read_file("back") == unsealed
  })
}

test "unlock names its attempt's wrong rings, saved or not, touched or not" with scenarios {
  with_tool(() => {
    scenarios.write_file("puzzle", cat_file(cat_seal + cat_marks, twisted_cat))
    scenarios.write_file("sealed", marked_cat)
    expect run_command("unlock puzzle -o try E+90 G+90") == naming(still_locked, "G L")
    expect run_command("check try") == checked_wrong("G L")
    expect run_command("unlock puzzle -o sealed G-90 J+90 L+90") == naming(not_saved, "E J")
    expect run_command("check sealed") == checked_open
    expect run_command("unlock try -o next G-90 G-90") == naming(still_locked, "L")
    expect run_command("unlock next -o solved L+90") == opened
  })
}

test "rings are only named after the verdict still locked" with scenarios {
  with_tool(() => {
    scenarios.write_file("edited", cat_file("# ringsafe seal 00000000\n{cat_marks}", twisted_cat))
    expect run_command("unlock edited -o try E+90 G-90 L+90") == naming(still_locked, "none")
    expect run_command("lock edited -o try L+90") == warned
    expect run_command("unlock edited -o edited L+90")
      == refusal("IN and OUT have to be different files")
    expect run_command("unlock edited -o nowhere/try L+90")
      == failed_save("nowhere/try", "no such file or folder")
    file_details.chmod("old", 0o200)
    expect run_command("unlock edited -o old L+90") == failed_save("old", "access is denied")

    scenarios.write_file("unsealed", cat_file(cat_marks, twisted_cat))
    expect run_command("unlock unsealed -o try L+90") == CommandResult {}
    scenarios.write_file("mismarked", marked_cat.replace("e101f268", "00000000"))
    expect run_command("unlock mismarked -o try A+1") == opened
  })
}

// Goes by the pixels themselves, with no checksums.
fn rings_that_differ(a: Picture, b: Picture) -> List<Ring> {
  var differing = List<Ring>()
  for ring in 0..rings.ring_count {
    band = rings.Band(a.frame, ring)
    for at, pixel in a.pixels {
      point = picture.Point { x: at % a.frame.width, y: at / a.frame.width }
      if pixel != b.pixels[at] and band.has(point) { differing.push_unique(ring) }
    }
  }

  differing
}

test "unlock and check both name just the rings that aren't as they were sealed" (
  width: PhotoSide,
  height: PhotoSide,
  locking: Twists,
  mistakes: Twists,
) with scenarios {
  photo = noise(width, height)
  with_tool(() => {
    scenarios.write_file("photo", pgm.header(photo.frame, "") + photo.pixels)
    expect run_command("seal photo -o sealed --rings") == CommandResult {}
    on_locking = run_command("lock sealed -o puzzle {written(locking)}")
    expect on_locking == with_any_warning(CommandResult {}, "sealed", "puzzle")
    guess = written(mistakes + locking.sorted_by(twist => twist.ring))
    answers = ["unlock puzzle -o try {guess}", "unlock puzzle -o sealed {guess}", "check try"].map(
      command => run_command(command)
    )

    wrong = rings_that_differ(photo, pgm.decode(io.read("try")).picture)
    expect wrong.all(ring => mistakes.any(twist => twist.ring == ring))
    names = wrong.map(ring => "{rings.letter(ring)}").join(" ")
    expect answers
      == if wrong.is_empty() {
        [opened, opened, checked_open]
      } else {
        [naming(still_locked, names), naming(not_saved, names), checked_wrong(names)]
      }
  })
}
