import server/scenarios { CommandResult, run_command }

test "a preview is plain text in a pipe, and fits a terminal" with scenarios {
  with_tool(() => {
    expect run_command("show in") == CommandResult { stdout: "---\n===\nIAI\n" }
    expect run_command("portrait -o face --size 100") == CommandResult {}
    expect run_command("show face").stdout.lines().size == 37
    expect run_command("show face --size 10").stdout.lines().size == 6
    expect run_command("TERM=xterm-256color show face", has_terminal: true).stdout.count("▀")
      == 44 * 22
  })
}

test "a preview of a wide picture shows its shades and names its rings" with scenarios {
  (darker_left, darker_right) = ("  88PPhh~~", "~~hhPP88  ")
  with_tool(() => {
    scenarios.write_file("steps", "P5 10 6 255\n{darker_left.repeat(4)}{darker_right.repeat(2)}")
    expect run_command("show steps --size 5") == CommandResult { stdout: ".:-==\n==-:.\nLIAIL\n" }
  })
}
