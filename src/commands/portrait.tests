import server/scenarios { CommandResult, run_command }

test "a portrait is saved at the size that was asked for" with scenarios {
  with_tool(() => {
    expect run_command("portrait -o face --size 20 --seed -3") == CommandResult {}
    saved = pgm.decode(scenarios.read_file_bytes("face") else panic("nothing was saved"))
    expect saved.picture == portrait.draw(20, -3)
    expect run_command("portrait -o face --size {each(0, 65_536)}").exit_code == 2
  })
}

test "a fresh portrait is open" with scenarios {
  with_tool(() => {
    expect run_command("portrait -o sitter --size 48 --seed 5") == CommandResult {}
    expect run_command("check sitter") == checked_open
  })
}
