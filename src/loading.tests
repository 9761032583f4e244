import server/scenarios { CommandResult, read_file, run_command }

test "a header of any length is kept" with scenarios {
  header = "P5\n#{"x".repeat(each(4075..4095))}\n3 3\n255\n"
  with_tool(() => {
    scenarios.write_file("long", "{header}abcdefghi")
    expect run_command("lock long -o locked I+90 L-90") == CommandResult {}
    expect read_file("locked") == "{header}cdihebafg"
    expect run_command("show long") == run_command("show in")
  })
}
