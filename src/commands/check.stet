// `check` prints the verdict on a picture, its wrong rings and its clue.
part of main

// Returns the exit code.
fn check(checking: Checking) -> u8 fails Failure {
  claim before print_verdict(verdict, wrong_rings, clue) {
    last load_picture returned file
      and seal.verdict_on(file.header + file.picture.pixels) == verdict
      and marks.are_named_for(wrong_rings, file.header + file.picture.pixels)
      and clues.clue_on(file.header + file.picture.pixels) == clue
  }

  claim before load_picture(source) { source.path() == checking.input.path() }
  claim if succeeds { print_verdict returned _ }
  claim never uses files except [files.read]

  file = load_picture(checking.input)
  verdict = seal.check_picture(file)
  is_locked = verdict == :still_locked
  print_verdict(
    verdict,
    if is_locked { marks.wrong_rings(file.header, file.picture) } else { none },
    clues.read(file.header),
  )
  if is_locked { 1 } else { 0 }
}

fn print_verdict(verdict: seal.Verdict, wrong_rings: List<Ring>?, clue: List<u8>?) fails Failure {
  // The clue is a line of its own, and the last.
  claim if succeeds and clue is some(text) {
    io.printed() is some(out) and out.ends_with("\nClue: ".bytes + text + ['\n'])
  }

  var lines = "{describe(verdict)}\n".into_bytes()
  if wrong_rings is some(wrong) { lines.extend("{name_rings(wrong)}\n") }
  if clue is some(text) { lines.extend(concat(["Clue: ", text, "\n"])) }
  io.write_stdout(lines) catch e { fail :write_failed("{e}") }
}

table describe(verdict: seal.Verdict) -> Str {
  :opened       => "The safe is open."
  :still_locked => "The safe is still locked."
  :unsealed     => "This picture has no seal."
}
