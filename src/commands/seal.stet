// `seal` saves a picture under a new header, which has a checksum of its pixels.
part of main

fn seal_file(options: Sealing) fails Failure {
  // What's saved is the file that was read, sealed as the definition says.
  claim before save_picture<Picture>(path, header, picture) {
    last load_picture returned file
      and sealing.file_after(file.header + file.picture.pixels, options.rings)
        == header + picture.pixels
      and path == options.out.path()
  }

  // A puzzle keeps the seal that its combination opens.
  claim before save_picture(_, _, _) {
    last load_picture returned file
      and (options.afresh or seal.verdict_on(file.header + file.picture.pixels) != :still_locked)
  }

  // Nor does a puzzle get a seal that its scrambled pixels would open, if its clue gives it away.
  claim before save_picture(_, _, _) {
    last load_picture returned file
      and (options.afresh
        or not clues.awaits_answer_spec(file.header, seal.checksum_of(file.picture.pixels)))
  }

  // The input is never saved over.
  claim before save_picture(path, _, _) { was_told_apart(options.input.path(), path) }

  claim before load_picture(source) { source.path() == options.input.path() }
  claim if succeeds { save_picture<Picture> returned _ }
  claim save_picture.calls.size <= 1
  claim never uses files except [files.read, save_picture]

  refuse_same_file(options.input.path(), options.out.path())
  file = load_picture(options.input)
  header = sealing.new_header(file, options.rings, options.afresh) catch sign {
    fail :bad_input(explain(sign))
  }

  _saved = save_picture(options.out.path(), header, file.picture)
}

fn explain(sign: sealing.MayBeLocked) -> Text {
  match sign {
    :wrong_seal => "this picture doesn't match its seal. "
      + "If it's retouched and not locked, seal it with --afresh."
    :unanswered_clue => "this picture has a clue that isn't answered, so it's a puzzle. "
      + "Seal the original and lock it again, or use --afresh."
  }
}
