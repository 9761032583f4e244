// `show` previews a picture in the terminal.
part of main

const size_without_terminal = 72

fn show(showing: Showing) fails Failure {
  claim never uses files except [files.read]

  size = showing.size else size_to_fit_terminal()
  (frame, dots) = load_shrunk(showing.input, size)
  palette = terminal.palette(:output)
  io.with_stdout(add => preview.write(frame, dots, palette, add)) catch e {
    fail :write_failed("{e}")
  }
}

// Leaves a row for the rings' letters, and one for the prompt.
fn size_to_fit_terminal() -> Side {
  :ok(columns, rows) = Terminal.size(:output) else return size_without_terminal
  height = Side.of(rows) else return size_without_terminal
  Side.of(min(columns, 2 * (height - 2))) else size_without_terminal
}
