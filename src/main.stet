// The command line, and all of the program's input and output.

// This covers every module, so the program can only crash at a line that says `panic`.
must only panic explicitly

import cli
import cores
import file_changes
import io
import parallel
import system
import terminal
import unix { Terminal }
import ./combination
import ./drawing
import ./pgm { Pgm }
import ./picture { Coordinate, Frame, Picture, Side }
import ./portrait { Portrait }
import ./preview
import ./safe { Plan }
import ./seal { Checksum }
import ./twist { Twist }

const size_without_terminal = 72

// A picture with a longer header is only slower to load.
const usual_header_limit = 4096

// A preview reads fewer than this more quickly than it could start another core.
const pixels_worth_a_core = 3_000_000

// A toy safe that scrambles a picture by twisting its rings.
// A twist such as C+30 turns ring C clockwise by 30 degrees. The rings go from A at the centre to L
// at the edge, and the angles from -90 to +90.
type Command =
  | portrait(Drawing)  // draw a made-up portrait
  | lock(Twisting)     // twist a picture's rings
  | unlock(Twisting)   // undo the same combination, last twist first
  | show(Showing)      // preview a picture in the terminal

data Drawing {
  out: cli.File,      // where to save it, as a PGM picture
  size: Side = 1000,  // its width and height in pixels
  seed: Int = 1,      // each number gives another sitter
}

data Twisting {
  input: cli.File,     // a PGM picture
  twists: List<Text>,  // the combination, such as C+30 K-45
  out: cli.File,       // where to save the result
}

data Showing {
  input: cli.File,  // a PGM picture
  size: Side?,      // the most columns to use (default: what fits the terminal)
}

Command is cli.Cli
Drawing is cli.Cli { out as "-o --out OUT" }
Twisting is cli.Cli { input as "IN", twists as "TWIST", out as "-o --out OUT" }
Showing is cli.Cli { input as "IN" }

// Each case holds the message for the user.
type Failure = bad_input(Text) | write_failed(Text)

fn main() -> u8 {
  command = cli.read<Command>("ringsafe") catch e { return cli.report(e) }
  run(command) catch failure {
    return match failure {
      :bad_input(message) => report(2, message)
      :write_failed(message) => report(3, message)
    }
  }
}

fn report(exit_code: u8, message: Str) -> u8 {
  io.report(exit_code, "ringsafe: {system.unquoted_line(message)}")
}

// Returns the exit code.
fn run(command: Command) -> u8 fails Failure {
  match command {
    :portrait(options) => draw_portrait(options)
    :lock(twisting) => _ = twist_file(twisting, read_combination(twisting))
    :unlock(twisting) => {
      return announce(twist_file(twisting, safe.undoing(read_combination(twisting))))
    }
    :show(showing) => show(showing)
  }

  0
}

fn draw_portrait(options: Drawing) fails Failure {
  sitter = Portrait(options.size, options.seed)
  _ = save(
    options.out.path(),
    sitter.frame(),
    checksum => seal.header(sitter.frame(), checksum),
    (top, edit slab) => sitter.draw_slab(top, edit slab),
  )
}

fn read_combination(twisting: Twisting) -> List<Twist> fails Failure {
  combination.parse(twisting.twists.join(" ")) catch e { fail :bad_input("{e}") }
}

// Returns the verdict on what it saved.
fn twist_file(twisting: Twisting, twists: [Twist]) -> seal.Verdict fails Failure {
  (input, output) = (twisting.input.path(), twisting.out.path())

  // Otherwise a slip in the combination would scramble the only copy.
  is_in_place = io.is_same_file(input, output) catch e { fail :bad_input("{e}") }
  if is_in_place { fail :bad_input("IN and OUT have to be different files") }

  (loaded, plan) = load_and_plan(twisting.input, twists)
  var file = loaded
  last_pass = plan.make_all_but_last(edit file.picture)
  checksum = save(
    output,
    file.picture.frame,
    _ => copy file.header,
    (top, edit slab) => last_pass.draw_slab(file.picture, top, edit slab),
  )

  seal.check(file.header, checksum)
}

// This goes to standard error, since the picture may have gone to standard output.
fn announce(verdict: seal.Verdict) -> u8 {
  match verdict {
    :opened => io.report(0, "Click! The safe is open.")
    :still_locked => io.report(1, "The safe is still locked. Your attempt has been saved.")
    :unsealed => 0
  }
}

fn show(showing: Showing) fails Failure {
  size = showing.size else size_to_fit_terminal()
  (frame, dots) = load_shrunk(showing.input, size)
  palette = terminal.palette(:output)
  io.with_stdout(add => preview.write(frame, dots, palette, add)) catch e {
    fail :write_failed("{e}")
  }
}

// Leaves a row for the rings' letters, and one for the prompt.
fn size_to_fit_terminal() -> Side {
  :ok(columns, rows) = Terminal.size(:output) else return size_without_terminal
  height = Side.of(rows) else return size_without_terminal
  Side.of(min(columns, 2 * (height - 2))) else size_without_terminal
}

// Planning needs only the picture's size, so the other cores do it while the pixels are read.
fn load_and_plan(source: cli.File, twists: [Twist]) -> (Pgm, Plan) fails Failure {
  claim if succeeds { result.1.frame() == result.0.picture.frame }

  quick = with_pixels_unread(source, (file, frame, header) => {
    // A larger picture gets huge pages without asking, and a smaller one isn't worth one.
    if 500_000 <= frame.area() <= 4_000_000 { cores.use_huge_pages() }
    (read, plan) = parallel.both_complete(
      () => file.read_exact(header.size, frame.area()),
      () => Plan(frame, twists),
    )

    pixels = take read else fail Irregular {}
    (Pgm { header: copy header, picture: Picture { frame, pixels } }, plan)
  })

  if take quick is some(both) { return both }
  file = load(source)
  plan = Plan(file.picture.frame, twists)
  (file, plan)
}

// Returns the picture's size and its preview's dots, usually without holding its pixels.
fn load_shrunk(source: cli.File, size: Side) -> (Frame, Picture) fails Failure {
  quick = with_pixels_unread(source, (file, frame, header) => {
    dots = preview.fit(frame, size)
    count = frame.area().ceil_div(pixels_worth_a_core)
    parts = cores.map(List.filled_by(count, part => part), part => {
      (first, end) = (part * dots.height / count, (part + 1) * dots.height / count)
      preview.shrink_rows(frame, dots, first, end, (at, edit piece) => {
        if file.read_at(header.size + at, edit piece) < piece.size { fail Irregular {} }
      })
    })

    pixels = parts.flatten()
    if pixels.size != dots.area() { panic("the parts have each row of dots once") }
    (frame, Picture { frame: dots, pixels })
  })

  if take quick is some(both) { return both }
  file = load(source)
  (file.picture.frame, preview.shrunk(file.picture, size))
}

// A file that can't be read a part at a time.
type Irregular {}

// Opens a picture, and passes `f` its size and header. Returns none if anything is out of the
// ordinary, such as a pipe, a long header, damage or a file that changes. `load` then reads it, or
// says what's wrong.
inline fn with_pixels_unread<T: Owned>(
  source: cli.File,
  f: fn(io.File, Frame, [u8]) -> T fails io.Error | Irregular,
) -> T? {
  {
    // Opening a named pipe and closing it again would upset its writer.
    if io.stat(source.path())?.kind != :file { return none }
    file = io.open(source.path())
    file.fail_if_changed(() => {
      size = file.size()
      start = file.read_exact(0, min(size, usual_header_limit)) else fail Irregular {}
      (frame, header_size) = pgm.locate_pixels(start, size)
      f(file, frame, start[..header_size])
    })
  } catch _ {
    none
  }
}

fn load(source: cli.File) -> Pgm fails Failure {
  bytes = io.read(source.path()) catch e { fail :bad_input("{e}") }
  pgm.decode(bytes) catch damage { fail :bad_input("\"{source.text()}\": {damage.message}") }
}

// Saves a picture as it's drawn. A save that fails or is cut short leaves the old file as it was.
inline fn save(
  path: Path,
  frame: Frame,
  header: fn(Checksum) -> List<u8>,
  draw: pure fn(Coordinate, edit [u8]),
) -> Checksum fails Failure {
  var checksum = Checksum {}, has_begun = false
  file_changes.save_by_writer(path, (edit out) => {
    has_begun = true
    first_header = header(checksum)
    out.add(first_header)
    drawing.stream(frame, draw, pixels => {
      checksum.add(pixels)
      out.add(pixels)

      // This spares the pixels a copy into a buffer that would keep growing.
      out.flush()
    })

    if header(checksum) != first_header { out.rewrite(0, header(checksum)) }
  }) catch refusal {
    if has_begun { fail :write_failed("{refusal}") }

    // It may be a pipe or a device, which has to be written in order.
    picture = drawing.whole(frame, draw)
    checksum.add(picture.pixels)
    file = Pgm { header: header(checksum), picture }
    io.save_or_print(path, add => file.write(add)) catch e { fail :write_failed("{e}") }
  }

  checksum
}
