// Keeps a wrong guess from replacing an *open picture*, which is one that matches its own seal.
part of main

const header_piece_size = 65_536

type WouldReplaceOpenPicture {}

// Saves an attempt as `save_picture` does, unless it's a wrong guess and OUT has to be spared.
fn save_attempt(path: Path, header: [u8], attempt: Twisted) -> Checksum
    fails Failure | WouldReplaceOpenPicture {
  proved require attempt.pass.wave_count == 1

  // This attempt is written once, under this header and to this path.
  claim before write_picture<Twisted>(_, first, rest, _) {
    first == header and identical(rest, attempt)
  }

  claim before write_in_order<Twisted>(first, rest, _) {
    first == header and identical(rest, attempt)
  }

  claim if succeeds {
    write_picture<Twisted> returned _ or write_in_order<Twisted> returned _
  }

  claim write_picture<Twisted>.calls.size + write_in_order<Twisted>.calls.size <= 1
  claim before file_changes.save_by_writer(to, _, _) { to == path }
  claim before io.save_or_print(to, _) { to == path }
  claim never uses files except [
    files.read,
    file_changes.save_by_writer,
    io.save_or_print,
    write_picture,
  ]

  claim if succeeds { result == seal.checksum_of(attempt.pixels()) }

  // A wrong guess is only saved once OUT has been found not to be an open picture.
  spec is_wrong_guess = seal.verdict_of(header, seal.checksum_of(attempt.pixels())) == :still_locked
  claim if is_wrong_guess {
    file_changes.save_by_writer never returned _ or spare_open_picture returned _
  }

  claim before io.save_or_print(_, _) {
    if is_wrong_guess {
      is_ordinary_file(path) returned false or spare_open_picture returned _
    }
  }

  // Nothing else is held back.
  claim is_wrong_guess or not fails WouldReplaceOpenPicture
  claim before spare_open_picture(spared, _) {
    is_wrong_guess and spared == path and file_changes.save_by_writer never returned _
  }

  prove every checksum: Checksum {
    if covers(checksum, attempt, batch_count(attempt.frame())) {
      checksum == seal.checksum_of(attempt.pixels())
    }
  }

  replacement = replace_file(path, (edit out, hold) => {
    // The verdict comes with the last pixel, and nothing is replaced until this returns.
    checksum = write_picture(edit out, header, attempt, hold).checksum
    spare_if_wrong(path, header, checksum, hold)
    checksum
  })

  if replacement is :done(saved) { return saved.checksum }

  // An open picture may be read-only or on a full disk, or be where /dev/stdout leads.
  if seal.has_seal(header) and is_ordinary_file(path) {
    spare_if_wrong(path, header, draw_for_checksum(attempt), no_hold())
  }

  if replacement is :failed(failure) { fail failure }
  stream_picture(path, header, attempt)
}

// Looks at OUT only if the attempt with this header and checksum is a wrong guess.
inline fn spare_if_wrong(path: Path, header: [u8], checksum: Checksum, hold: Hold)
    fails Failure | WouldReplaceOpenPicture {
  if seal.check(header, checksum) == :still_locked { spare_open_picture(path, hold) }
}

// Fails if the file that a wrong guess would replace holds an open picture, or can't be read.
fn spare_open_picture(path: Path, hold: Hold) fails Failure | WouldReplaceOpenPicture {
  claim every contents: List<u8> {
    if is_ordinary_file(path) returned true and io.holds(path.display(), contents) {
      if seal.verdict_on(contents) == :opened { fails } else { never fails WouldReplaceOpenPicture }
    }
  }

  claim if succeeds { is_ordinary_file(path) returned _ }
  claim before io.open(_) { is_ordinary_file(path) returned true }
  claim never uses files except [files.read]

  if not is_ordinary_file(path) { return }
  is_open = {
    file = io.open(path)
    file.fail_if_changed(() => holds_open_picture(file, hold))
  } catch e {
    fail :write_failed("{e}")
  }

  if is_open { fail WouldReplaceOpenPicture {} }
}

// A link to one counts. A pipe or a device doesn't, and mustn't be read.
fn is_ordinary_file(path: Path) -> Bool fails Failure {
  claim if succeeds {
    any io.stat(asked) returned found { asked == path and result == (found?.kind == :file) }
  }

  stat = io.stat(path) catch e { fail :write_failed("{e}") }
  stat?.kind == :file
}

// It holds only a piece of the file at a time, even of its header.
fn holds_open_picture(file: io.File, hold: Hold) -> Bool fails io.Error {
  claim every contents: List<u8> {
    if succeeds and io.holds(file.name, contents) {
      result == (seal.verdict_on(contents) == :opened)
    }
  } by {
    if pgm.header_of(contents) is some((_, size)) {
      seal.a_match_is_a_seal(contents[..size], seal.checksum_of(contents[size..]))
    }
  }

  header_size = find_pixels(file, hold) else return false

  // With no seal, there's no need to read the pixels.
  if check_seal(file, header_size, Checksum {}, hold) == :unsealed { return false }
  check_seal(file, header_size, checksum_from(file, header_size, hold), hold) == :opened
}

// Returns where a picture's pixels start, or none if the file isn't a valid picture.
fn find_pixels(file: io.File, hold: Hold) -> Size? fails io.Error {
  claim every contents: List<u8> {
    if succeeds and io.holds(file.name, contents) {
      if result is some(start) {
        pgm.is_picture(contents) and pgm.header_of(contents) is some((_, size)) and size == start
      } else {
        not pgm.is_picture(contents)
      }
    }
  }

  var input = file.reader(), scan = pgm.HeaderScan()
  prove every contents: List<u8> { scan.outcome(contents, 0) == pgm.header_of(contents) } by {
    pgm.a_scan_finds_the_header(contents)
  }

  while input.fill(1) > 0 {
    invariant input.name == file.name and input.end == system.no_limit
    invariant every contents: List<u8> {
      if io.holds(file.name, contents) {
        input.position() <= contents.size
          and scan.outcome(contents, input.position()) == pgm.header_of(contents)
      }
    }

    if input.position() % header_piece_size == 0 and hold.has_signal() {
      fail file.error(:canceled)
    }

    found = scan.add(input.buffered()[0]) catch _ { return none }
    input.skip(1)
    if found is some(frame) {
      if input.position() + frame.area() != file.size() { return none }
      return input.position()
    }
  }

  prove every contents: List<u8> { scan.outcome(contents, contents.size) is none } by {
    pgm.a_scan_needs_more_bytes(scan, contents)
  }

  none
}

// Like `seal.check`, for a header in a file. The pieces overlap, so each seal is whole in one.
fn check_seal(file: io.File, header_size: Size, checksum: Checksum, hold: Hold) -> seal.Verdict
    fails io.Error {
  claim every contents: List<u8> {
    if succeeds and io.holds(file.name, contents) and header_size <= contents.size {
      result == seal.verdict_of(contents[..header_size], checksum)
    }
  }

  var verdict = seal.Verdict.unsealed, at = 0
  spec var searched = 0
  while at < header_size {
    invariant verdict != :opened and 0 <= searched <= header_size
    invariant searched == if at == 0 { 0 } else { min(at + seal.whole_size, header_size) }
    invariant every contents: List<u8> {
      if io.holds(file.name, contents) and header_size <= contents.size {
        verdict == seal.verdict_of(contents[..searched], checksum)
      }
    }

    if hold.has_signal() { fail file.error(:canceled) }
    size = min(header_piece_size + seal.whole_size, header_size - at)
    piece = file.read_exact(at, size) else fail file.error(:changed)
    prove every contents: List<u8> {
      if io.holds(file.name, contents) and header_size <= contents.size {
        found = seal.verdict_of(piece, checksum)
        seal.verdict_of(contents[..at + size], checksum)
          == if found == :unsealed { verdict } else { found }
      }
    } by {
      if header_size <= contents.size {
        seal.verdict_of_parts(contents[..at + size], searched, at, checksum)
      }
    }

    spec searched = at + size
    match seal.check(piece, checksum) {
      :opened => return :opened
      :still_locked => verdict = :still_locked
      :unsealed => {}
    }

    at += header_piece_size
  }

  verdict
}

fn checksum_from(file: io.File, start: Size, hold: Hold) -> Checksum fails io.Error {
  claim every contents: List<u8> {
    if succeeds and io.holds(file.name, contents) and start <= contents.size {
      result == seal.checksum_of(contents[start..])
    }
  }

  var input = file.reader(start), checksum = Checksum {}
  while input.fill(1) > 0 {
    invariant every contents: List<u8> {
      if io.holds(file.name, contents) and start <= contents.size {
        start <= input.position() <= contents.size
          and checksum == seal.checksum_of(contents[start..input.position()])
      }
    }

    if hold.has_signal() { fail file.error(:canceled) }
    checksum.add(input.buffered())
    input.skip(input.buffered().size)
  }

  checksum
}
