// Keeps a wrong guess from replacing an *open picture*, which is one that matches its own seal.
part of main

// Fails if the file that a wrong guess would replace holds an open picture, or can't be read.
fn spare_open_picture(path: Path) fails Failure {
  if not is_ordinary_file(path) { return }
  is_open = {
    file = io.open(path)
    file.fail_if_changed(() => holds_open_picture(file))
  } catch e {
    fail :write_failed("{e}")
  }

  if is_open { fail :would_replace_open_picture }
}

// A link to one counts. A pipe or a device doesn't, and mustn't be read.
fn is_ordinary_file(path: Path) -> Bool fails Failure {
  stat = io.stat(path) catch e { fail :write_failed("{e}") }
  stat?.kind == :file
}

fn holds_open_picture(file: io.File) -> Bool fails io.Error {
  (_, header) = read_header(file) catch e {
    match e {
      Damage(_) => return false
      Irregular(_) => fail file.error(:changed)
      io.Error(error) => fail error
    }
  }

  if not seal.has_seal(header) { return false }
  var checksum = Checksum {}
  file.read_with(at: header.size, pixels => checksum.add(pixels))
  seal.check(header, checksum) == :opened
}
