// Saves a picture as it's drawn.
//
// There are two ways. A file is *replaced* by a hidden one, so a save that fails or is cut short
// leaves it as it was. A pipe or a device is *streamed* to. A path's kind doesn't tell them apart,
// since /dev/stdout may lead to an ordinary file. So each save asks to replace it first.
part of main

// If a file was replaced, signals are still held back until this is dropped.
type Saved { checksum: Checksum, hold: Hold }

// `not_begun` means that nothing was written. Streaming then either works, or says what's wrong.
type Replacement = done(Saved) | not_begun | failed(Failure)

fn save_picture<D: Drawing>(path: Path, header: [u8], picture: D) -> Saved fails Failure {
  // This picture is written once, under this header and to this path.
  claim before write_picture<D>(_, first, rest, _) { first == header and identical(rest, picture) }
  claim before write_in_order<D>(first, rest, _) { first == header and identical(rest, picture) }
  claim if succeeds { write_picture<D> returned _ or write_in_order<D> returned _ }
  claim write_picture<D>.calls.size + write_in_order<D>.calls.size <= 1
  claim before file_changes.save_by_writer(to, _, _) { to == path }
  claim before io.save_or_print(to, _) { to == path }
  claim never uses files except [file_changes.save_by_writer, io.save_or_print, write_picture]

  claim if succeeds {
    file_changes.save_by_writer returned _ or io.save_or_print returned _
  }

  claim if succeeds {
    covers(result.checksum, picture, batch_count(picture.frame()))
  }

  replacement =
    replace_file(path, (edit out, hold) => write_picture(edit out, header, picture, hold).checksum)
  match take replacement {
    :done(saved) => saved
    :failed(failure) => fail failure
    :not_begun => Saved { checksum: stream_picture(path, header, picture), hold: no_hold() }
  }
}

// Has `write` fill a hidden file, which then takes the path's place. A signal waits until that file
// has been removed, or else until the caller has dropped what's returned.
inline fn replace_file<E>(
  path: Path,
  write: fn(edit Writer, Hold) -> Checksum fails io.Error | E,
) -> Replacement fails E {
  hold = hold_signals()
  var checksum = Checksum {}, has_begun = false
  file_changes.save_by_writer(path, (edit out) => {
    has_begun = true
    checksum = write(edit out, hold)
  }) catch io.Error(e) {
    return if has_begun { :failed(:write_failed("{e}")) } else { :not_begun }
  }

  :done(Saved { checksum, hold })
}

// A pipe may keep it waiting, so signals aren't held back.
inline fn stream(path: Path, write: fn(fn([u8]) fails io.Error) fails io.Error) fails Failure {
  io.save_or_print(path, write) catch e { fail :write_failed("{e}") }
}

inline fn stream_picture<D: Drawing>(path: Path, header: [u8], picture: D) -> Checksum
    fails Failure {
  var checksum = Checksum {}
  stream(path, add => { checksum = write_in_order(header, picture, add) })
  checksum
}

// Whether these bytes are a certain piece of a picture's file: its header, and then its batches.
spec fn is_piece<D: Drawing>(header: [u8], picture: D, number: Int, bytes: [u8]) -> Bool {
  if number == 0 { bytes == header } else { is_batch(picture, number - 1, bytes) }
}

// How many of those pieces have been written, and the checksum of their pixels.
data Written { pieces: Size = 0, checksum: Checksum = Checksum {} }

// Writes a picture as it's drawn. One core writes each batch, while the rest draw the next.
fn write_picture<D: Drawing>(edit out: Writer, header: [u8], picture: D, hold: Hold) -> Written
    fails io.Error {
  // Every piece is written once and in order, and nothing else is.
  claim if succeeds { result.pieces == 1 + batch_count(picture.frame()) }
  claim never uses files except [write_piece]

  claim if succeeds {
    covers(result.checksum, picture, batch_count(picture.frame()))
  }

  var written = Written {}, drawn = List<u8>(), next = List<u8>()
  write_piece(edit out, edit written, header, picture, header)
  draw_batch(picture, 0, edit drawn)
  for number in 1..batch_count(picture.frame()) {
    invariant written.pieces == number and is_batch(picture, number - 1, drawn)
    invariant covers(written.checksum, picture, number - 1)

    if hold.has_signal() { fail io.Error { path: out.name, reason: :canceled } }
    _ = parallel.both_complete(
      () => write_piece(edit out, edit written, header, picture, drawn),
      () => draw_batch(picture, number, edit next),
    )
    swap(edit drawn, edit next)
  }

  write_piece(edit out, edit written, header, picture, drawn)
  written
}

fn write_piece<D: Drawing>(
  edit out: Writer,
  edit written: Written,
  header: [u8],
  picture: D,
  piece: [u8],
) fails io.Error {
  proved require is_piece(header, picture, written.pieces, piece)
  claim before Writer.add(_, bytes) { bytes == piece and Writer.add never called }
  claim if succeeds {
    Writer.add returned _ and written.pieces == old written.pieces + 1
  }

  claim if succeeds and covers(old written.checksum, picture, max(old written.pieces - 1, 0)) {
    covers(written.checksum, picture, written.pieces - 1)
  }

  claim never uses files except [Writer.add, Writer.flush]

  out.add(piece)
  if written.pieces > 0 {
    proof covers_another_batch(written.checksum, picture, written.pieces - 1, piece)
    written.checksum.add(piece)

    // This spares the pixels a copy into a buffer that would keep growing.
    out.flush()
  }

  written.pieces += 1
}

// The same for a pipe, which may have to wait, and so can't be written beside the drawing.
fn write_in_order<D: Drawing>(header: [u8], picture: D, add: fn([u8]) fails io.Error) -> Checksum
    fails io.Error {
  claim before pass_on(bytes, _) { is_piece(header, picture, pass_on.calls.size, bytes) }
  claim if succeeds {
    pass_on.calls.size == 1 + batch_count(picture.frame()) and pass_on never failed
  }

  claim if succeeds { covers(result, picture, batch_count(picture.frame())) }

  pass_on(header, add)
  draw_in_order(picture, batch => pass_on(batch, add))
}

fn draw_for_checksum(picture: Twisted) -> Checksum {
  claim covers(result, picture, batch_count(picture.frame()))

  draw_in_order(picture, _ => {})
}

// Passes `f` each batch in turn, and returns the checksum of them all.
inline fn draw_in_order<D: Drawing, E>(picture: D, f: fn([u8]) fails E) -> Checksum fails E {
  var checksum = Checksum {}, drawn = List<u8>()
  for number in 0..batch_count(picture.frame()) {
    invariant covers(checksum, picture, number)

    draw_batch(picture, number, edit drawn)
    proof covers_another_batch(checksum, picture, number, drawn)
    checksum.add(drawn)
    f(drawn)
  }

  checksum
}

// A claim can name this function's calls, and not a closure's.
fn pass_on(bytes: [u8], add: fn([u8]) fails io.Error) fails io.Error { add(bytes) }
