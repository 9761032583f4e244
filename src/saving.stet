// Saves a picture as it's drawn.
part of main

// How long a signal waits for a warning, if nobody is reading standard error.
const grace_to_warn = 1s

fn save_puzzle(path: Path, header: [u8], twisted: Twisted, has_wrong_seal: Bool, original: Checksum)
    fails Failure {
  proved require twisted.pass.wave_count == 1
  claim before write_picture<Twisted>(_, first, picture, _) {
    first == header and identical(picture, twisted)
  }

  claim before write_in_order<Twisted>(first, picture, _) {
    first == header and identical(picture, twisted)
  }

  claim if succeeds {
    write_picture<Twisted> returned _ or write_in_order<Twisted> returned _
  }

  claim write_picture<Twisted>.calls.size + write_in_order<Twisted>.calls.size <= 1
  claim never uses files except [
    files.read,
    file_changes.save_by_writer,
    io.save_or_print,
    write_picture,
  ]
  claim before file_changes.save_by_writer(to, _, _) { to == path }
  claim before io.save_or_print(to, _) { to == path }

  // A puzzle gets just the warnings that are due, once it's saved.
  spec is_idle = original == seal.checksum_of(twisted.pixels())
  claim if succeeds {
    (not has_wrong_seal or warn_of_seal called) and (not is_idle or warn_of_no_change called)
  }

  claim before warn_of_seal() {
    has_wrong_seal and is_saved() and warn_of_no_change never called
  }

  claim before warn_of_no_change() { is_idle and is_saved() }

  prove every checksum: Checksum {
    if covers(checksum, twisted, batch_count(twisted.frame())) {
      checksum == seal.checksum_of(twisted.pixels())
    }
  } by {
    covers_every_batch(checksum, twisted)
  }

  _ = save(
    path,
    (edit out, hold) => write_picture(edit out, header, twisted, hold).checksum,
    () => {},
    add => write_in_order(header, twisted, add),
    checksum => {
      if has_wrong_seal { warn_of_seal() }
      if checksum == original { warn_of_no_change() }
    },
  )
}

fn save_attempt(path: Path, header: [u8], twisted: Twisted) -> Checksum
    fails Failure | WouldReplaceOpenPicture {
  proved require twisted.pass.wave_count == 1
  claim before write_picture<Twisted>(_, first, picture, _) {
    first == header and identical(picture, twisted)
  }

  claim before write_in_order<Twisted>(first, picture, _) {
    first == header and identical(picture, twisted)
  }

  claim if succeeds {
    write_picture<Twisted> returned _ or write_in_order<Twisted> returned _
  }

  claim write_picture<Twisted>.calls.size + write_in_order<Twisted>.calls.size <= 1
  claim never uses files except [
    files.read,
    file_changes.save_by_writer,
    io.save_or_print,
    write_picture,
  ]
  claim before file_changes.save_by_writer(to, _, _) { to == path }
  claim before io.save_or_print(to, _) { to == path }

  claim if succeeds { result == seal.checksum_of(twisted.pixels()) }

  // A wrong guess is only saved once OUT has been found not to be an open picture.
  spec is_wrong_guess = seal.verdict_of(header, seal.checksum_of(twisted.pixels())) == :still_locked
  claim if is_wrong_guess {
    file_changes.save_by_writer never returned _ or spare_open_picture returned _
  }

  claim before io.save_or_print(_, _) {
    if is_wrong_guess {
      is_ordinary_file(path) returned false or spare_open_picture returned _
    }
  }

  // Nothing else is held back.
  claim is_wrong_guess or not fails WouldReplaceOpenPicture
  claim before spare_open_picture(spared, _) {
    is_wrong_guess and spared == path and file_changes.save_by_writer never returned _
  }

  prove every checksum: Checksum {
    if covers(checksum, twisted, batch_count(twisted.frame())) {
      checksum == seal.checksum_of(twisted.pixels())
    }
  } by {
    covers_every_batch(checksum, twisted)
  }

  is_guess = seal.has_seal(header)
  save(
    path,
    (edit out, hold) => {
      // The verdict comes with the last pixel, and nothing is replaced until this returns.
      checksum = write_picture(edit out, header, twisted, hold).checksum
      if is_guess and seal.check(header, checksum) == :still_locked {
        spare_open_picture(path, hold)
      }

      checksum
    },
    () => {
      // An open picture may be read-only or on a full disk, or be where /dev/stdout leads.
      if is_guess
          and is_ordinary_file(path)
          and seal.check(header, draw_for_checksum(twisted)) == :still_locked {
        spare_open_picture(path, stopping.no_hold)
      }
    },
    add => write_in_order(header, twisted, add),
    _ => {},
  )
}

spec fn is_saved() -> Bool {
  file_changes.save_by_writer returned _ or io.save_or_print returned _
}

fn save_picture(path: Path, header: [u8], picture: Picture) fails Failure {
  claim before write_picture<Picture>(_, first, rest, _) { first == header and rest == picture }
  claim before write_in_order<Picture>(first, rest, _) { first == header and rest == picture }
  claim if succeeds {
    write_picture<Picture> returned _ or write_in_order<Picture> returned _
  }

  claim write_picture<Picture>.calls.size + write_in_order<Picture>.calls.size <= 1
  claim never uses files except [file_changes.save_by_writer, io.save_or_print, write_picture]
  claim before file_changes.save_by_writer(to, _, _) { to == path }
  claim before io.save_or_print(to, _) { to == path }

  _ = save(
    path,
    (edit out, hold) => write_picture(edit out, header, picture, hold).checksum,
    () => {},
    add => write_in_order(header, picture, add),
    _ => {},
  )
}

// Saves a file in the first way, or in the second if it's a pipe or a device. A save that fails or
// is cut short leaves the old file as it was. If the first way is refused, `on_refusal` is called
// before anything else is tried or reported.
//
// The first way writes a hidden file. So a signal waits until that has been removed, or else has
// taken its place and `on_saved` has been called.
inline fn save<E>(
  path: Path,
  to_file: fn(edit Writer, Hold) -> Checksum fails io.Error | E,
  on_refusal: fn() fails E,
  to_pipe: fn(fn([u8]) fails io.Error) -> Checksum fails io.Error,
  on_saved: fn(Checksum),
) -> Checksum fails Failure | E {
  var checksum = Checksum {}, has_begun = false
  hold_signals(forever, hold => {
    file_changes.save_by_writer(path, (edit out) => {
      has_begun = true
      checksum = to_file(edit out, hold)
    })

    hold_signals(grace_to_warn, _ => on_saved(checksum))
  }) catch io.Error(refusal) {
    on_refusal()
    if has_begun { fail :write_failed("{refusal}") }
    io.save_or_print(path, add => { checksum = to_pipe(add) }) catch e { fail :write_failed("{e}") }
    on_saved(checksum)
  }

  checksum
}

// Whether these bytes are a certain piece of a picture's file: its header, and then its batches.
spec fn is_piece<D: Drawing>(header: [u8], picture: D, number: Int, bytes: [u8]) -> Bool {
  if number == 0 { bytes == header } else { is_batch(picture, number - 1, bytes) }
}

// How many of those pieces have been written, and the checksum of their pixels.
data Written { pieces: Size = 0, checksum: Checksum = Checksum {} }

// Writes a picture as it's drawn. One core writes each batch, while the rest draw the next.
fn write_picture<D: Drawing>(edit out: Writer, header: [u8], picture: D, hold: Hold) -> Written
    fails io.Error {
  // Every piece is written once and in order, and nothing else is.
  claim if succeeds { result.pieces == 1 + batch_count(picture.frame()) }
  claim never uses files except [write_piece]

  claim if succeeds {
    covers(result.checksum, picture, batch_count(picture.frame()))
  }

  var written = Written {}, drawn = List<u8>(), next = List<u8>()
  write_piece(edit out, edit written, header, picture, header)
  draw_batch(picture, 0, edit drawn)
  for number in 1..batch_count(picture.frame()) {
    invariant written.pieces == number and is_batch(picture, number - 1, drawn)
    invariant covers(written.checksum, picture, number - 1)

    if hold.has_signal() { fail io.Error { path: out.name, reason: :canceled } }
    _ = parallel.both_complete(
      () => write_piece(edit out, edit written, header, picture, drawn),
      () => draw_batch(picture, number, edit next),
    )
    swap(edit drawn, edit next)
  }

  write_piece(edit out, edit written, header, picture, drawn)
  written
}

fn write_piece<D: Drawing>(
  edit out: Writer,
  edit written: Written,
  header: [u8],
  picture: D,
  piece: [u8],
) fails io.Error {
  proved require is_piece(header, picture, written.pieces, piece)
  claim before Writer.add(_, bytes) { bytes == piece and Writer.add never called }
  claim if succeeds {
    Writer.add returned _ and written.pieces == old written.pieces + 1
  }

  claim if succeeds and covers(old written.checksum, picture, max(old written.pieces - 1, 0)) {
    covers(written.checksum, picture, written.pieces - 1)
  }

  claim never uses files except [Writer.add, Writer.flush]

  out.add(piece)
  if written.pieces > 0 {
    proof covers_another_batch(written.checksum, picture, written.pieces - 1, piece)
    written.checksum.add(piece)

    // This spares the pixels a copy into a buffer that would keep growing.
    out.flush()
  }

  written.pieces += 1
}

// The same for a pipe, which may have to wait, and so can't be written beside the drawing.
fn write_in_order<D: Drawing>(header: [u8], picture: D, add: fn([u8]) fails io.Error) -> Checksum
    fails io.Error {
  claim before pass_on(bytes, _) { is_piece(header, picture, pass_on.calls.size, bytes) }
  claim if succeeds {
    pass_on.calls.size == 1 + batch_count(picture.frame()) and pass_on never failed
  }

  claim if succeeds { covers(result, picture, batch_count(picture.frame())) }

  pass_on(header, add)
  var checksum = Checksum {}, drawn = List<u8>()
  for number in 0..batch_count(picture.frame()) {
    invariant covers(checksum, picture, number)

    draw_batch(picture, number, edit drawn)
    proof covers_another_batch(checksum, picture, number, drawn)
    checksum.add(drawn)
    pass_on(drawn, add)
  }

  checksum
}

fn draw_for_checksum(picture: Twisted) -> Checksum {
  claim covers(result, picture, batch_count(picture.frame()))

  var checksum = Checksum {}, drawn = List<u8>()
  for number in 0..batch_count(picture.frame()) {
    invariant covers(checksum, picture, number)

    draw_batch(picture, number, edit drawn)
    checksum.add(drawn)
  }

  checksum
}

// A claim can name this function's calls, and not a closure's.
fn pass_on(bytes: [u8], add: fn([u8]) fails io.Error) fails io.Error { add(bytes) }
