// `unlock` undoes a combination, and says whether that has opened the safe.
part of main

const not_saved_verdict: LogLine =
  "The safe is still locked. Your attempt was not saved, because it would replace an open picture."

// Returns the exit code.
fn unlock_file(twisting: Twisting) -> u8 fails Failure {
  // What's saved is the file that was read, unlocked as the definition says.
  claim before save_attempt(path, header, attempt) {
    last read_combination returned twists
      and last load_and_plan returned (file, _)
      and puzzles.file_after(:unlock, file.header + file.picture.pixels, twists) is some(bytes)
      and header + attempt.pixels() == bytes
      and path == twisting.out.path()
  }

  claim before save_attempt(_, _, attempt) {
    last read_combination returned twists
      and last load_and_plan returned (file, _)
      and safe.does_no_harm(file.picture.frame, file.picture.pixels, attempt.pixels(), twists)
  }

  // The verdict and the wrong rings are the attempt's, saved or not.
  claim before announce(verdict, _, wrong_rings) {
    last read_combination returned twists
      and last load_and_plan returned (file, _)
      and puzzles.verdict_after(:unlock, file.header + file.picture.pixels, twists) == verdict
      and puzzles.file_after(:unlock, file.header + file.picture.pixels, twists) is some(attempt)
      and marks.are_named_for(wrong_rings, attempt)
  }

  // Only a wrong guess may go unsaved.
  claim before announce(verdict, is_saved, _) {
    is_saved == save_attempt returned _ and (is_saved or verdict == :still_locked)
  }

  // The input is never saved over.
  claim before save_attempt(path, _, _) { was_told_apart(twisting.input.path(), path) }

  claim before read_combination(given) { identical(given, twisting) }
  claim before load_and_plan(source, _) { source.path() == twisting.input.path() }
  claim if succeeds { announce returned _ }
  claim save_attempt.calls.size <= 1
  claim never uses files except [files.read, save_attempt]

  twists = read_combination(twisting)
  backwards = safe.undoing(twists)
  refuse_same_file(twisting.input.path(), twisting.out.path())

  (loaded, plan) = load_and_plan(twisting.input, backwards)
  var file = loaded
  proof safe.undoing_unlocks(file.picture.frame, file.picture.pixels, twists, backwards)
  proof safe.unlocking_does_no_harm(file.picture.frame, file.picture.pixels, twists)
  proof puzzles.a_twisted_file_reads_back(
    :unlock, file.header, file.picture.frame, file.picture.pixels, twists,
  )

  last_pass = plan.make_all_but_last(edit file.picture)
  attempt = Twisted(last_pass, file.picture)

  // The header is written first, so the attempt is drawn beforehand to see if it keeps its clue.
  if clues.has_clue(file.header) {
    checksum = draw_for_checksum(attempt)
    proof covers_every_batch(checksum, attempt)
    clues.unlock(edit file.header, checksum)
  }

  (verdict, is_saved) = {
    checksum = save_attempt(twisting.out.path(), file.header, attempt)
    (seal.check(file.header, checksum), true)
  } catch WouldReplaceOpenPicture(_) {
    (seal.Verdict.still_locked, false)
  }

  // The attempt isn't in memory, so finding its wrong rings draws it again.
  wrong_rings = if verdict == :still_locked {
    marks.wrong_rings(file.header, attempt)
  } else {
    none
  }

  prove draws_only(attempt, attempt.pixels())
  announce(verdict, is_saved, wrong_rings)
}

// Returns the exit code. It prints on standard error, since standard output may have the picture.
fn announce(verdict: seal.Verdict, is_saved: Bool, wrong_rings: List<Ring>?) -> u8 {
  exit_code = match verdict {
    :opened => io.report(0, "Click! The safe is open.")
    :still_locked if not is_saved => io.report(1, not_saved_verdict)
    :still_locked => io.report(1, "The safe is still locked. Your attempt has been saved.")
    :unsealed => 0
  }

  if wrong_rings is some(wrong) { io.print_error(name_rings(wrong)) }
  exit_code
}
