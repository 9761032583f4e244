// `lock` twists a picture into a puzzle.
part of main

// How long a signal waits for a warning, if nobody is reading standard error.
const grace_to_warn = 1s

fn lock_file(twisting: Twisting, hinting: Hinting) fails Failure {
  // What's saved is the file that was read, locked as the definition says.
  claim before save_picture<Twisted>(path, header, puzzle) {
    last read_clue returned clue
      and last read_combination returned twists
      and last load_with_checksum_and_plan returned (file, _, _)
      and puzzles.file_after(:lock(clue), file.header + file.picture.pixels, twists) is some(bytes)
      and header + puzzle.pixels() == bytes
      and path == twisting.out.path()
  }

  claim before save_picture<Twisted>(_, _, puzzle) {
    last read_combination returned twists
      and last load_with_checksum_and_plan returned (file, _, _)
      and safe.does_no_harm(file.picture.frame, file.picture.pixels, puzzle.pixels(), twists)
  }

  // It gives just the warnings that are due, in order, and only once the puzzle is saved.
  claim if succeeds {
    last read_clue returned clue
      and last read_combination returned twists
      and last load_with_checksum_and_plan returned (file, _, _)
      and puzzles.verdict_after(:lock(clue), file.header + file.picture.pixels, twists)
        is some(verdict)
      and (warn_of_seal called) == (verdict == :still_locked)
  }

  claim if succeeds {
    last read_combination returned twists
      and last load_with_checksum_and_plan returned (file, _, _)
      and (warn_of_no_change called) == puzzles.seems_idle(file.picture, twists)
  }

  claim before warn_of_seal() { save_picture returned _ and warn_of_no_change never called }
  claim before warn_of_no_change() { save_picture returned _ }
  claim if fails { warn_of_seal never called and warn_of_no_change never called }

  // The input is never saved over.
  claim before save_picture(path, _, _) { was_told_apart(twisting.input.path(), path) }

  claim before read_clue(given) { identical(given, hinting) }
  claim before read_combination(given) { identical(given, twisting) }
  claim before load_with_checksum_and_plan(source, _) { source.path() == twisting.input.path() }
  claim if succeeds { save_picture<Twisted> returned _ }
  claim save_picture.calls.size <= 1
  claim never uses files except [files.read, save_picture]

  clue = read_clue(hinting)
  twists = read_combination(twisting)
  refuse_same_file(twisting.input.path(), twisting.out.path())

  (loaded, checksum, plan) = load_with_checksum_and_plan(twisting.input, twists)
  var file = loaded
  proof safe.locking_does_no_harm(file.picture.frame, file.picture.pixels, twists)

  has_wrong_seal = seal.check(file.header, checksum) == :still_locked
  clues.lock(edit file.header, clue, checksum) catch _ {
    fail :bad_input("this picture already has a clue")
  }

  last_pass = plan.make_all_but_last(edit file.picture)
  puzzle = Twisted(last_pass, file.picture)
  saved = save_picture(twisting.out.path(), file.header, puzzle)
  proof covers_every_batch(saved.checksum, puzzle)

  // A signal that came too late to stop the save waits for the warnings.
  is_unchanged = saved.checksum == checksum
  saved.hold.finish_within(grace_to_warn, () => {
    if has_wrong_seal { warn_of_seal() }
    if is_unchanged { warn_of_no_change() }
  })
}

fn read_clue(hinting: Hinting) -> Clue? fails Failure {
  claim if succeeds { result == hinting.clue.map(text => text.text().into_bytes()) }

  given = try hinting.clue
  Clue.of(given.text().into_bytes())
    else fail :bad_input("a clue has to be 1 to {clues.max_size} printable ASCII characters")
}

fn warn_of_seal() {
  io.print_error(
    "Warning: this picture doesn't match its seal, so it's already locked or has been retouched. "
      + "Undoing this combination won't open the safe."
  )
}

fn warn_of_no_change() {
  io.print_error(
    "Warning: this combination changes no pixel, so the puzzle looks just like the picture."
  )
}
