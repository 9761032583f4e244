// What the commands do with a bad combination, picture or path.
import file_details
import io
import server/scenarios { CommandResult, read_file, run_command }
import ../main { failed_save, letters, refusal, with_tool }

test "a refused command leaves every file alone" with scenarios {
  with_tool(() => {
    scenarios.write_file("short", "P5 2 2 255 abc")
    expect run_command("lock in -o old")
      == refusal("the combination needs at least one twist, such as C+30")
    expect run_command("unlock in -o old L+90 L+91")
      == refusal("\"L+91\": the angle has to be 1 to 90 whole degrees")
    expect run_command("lock gone -o old L+90") == refusal("\"gone\": no such file or folder")
    expect run_command("lock short -o old L+90")
      == refusal("\"short\": it has fewer pixels than its header says")
    expect run_command("lock in -o ./in L+90") == refusal("IN and OUT have to be different files")
    for files in ["gone -o old", "short -o old", "in -o ./in"] {
      expect run_command("seal {files} --afresh") == run_command("lock {files} L+90")
    }

    expect read_file("in") == letters and read_file("old") == "P5 1 1 255 x"
  })
}

test "a command that's refused or can't save makes no file" with scenarios {
  with_tool(() => {
    scenarios.write_file("photo", "P5 3 3 255 abcdefghi")
    scenarios.write_file("short", "P5 3 3 255 abcdefgh")
    names = io.list_names(".")
    expect run_command("lock photo -o puzzle I+90 L+91")
      == refusal("\"L+91\": the angle has to be 1 to 90 whole degrees")
    expect run_command("seal short -o sealed")
      == refusal("\"short\": it has fewer pixels than its header says")
    expect run_command("lock photo -o nowhere/puzzle L+90")
      == failed_save("nowhere/puzzle", "no such file or folder")
    expect io.list_names(".") == names
  })
}

test "a save that fails exits with 3" with scenarios {
  with_tool(() => {
    expect run_command("lock in -o nowhere/out L+90") == CommandResult {
      exit_code: 3,
      stderr: "ringsafe: \"nowhere/out\": no such file or folder\n",
    }
  })
}

test "an output that can't even be looked at exits with 3" with scenarios {
  with_tool(() => {
    scenarios.main_host().edit_disk(disk => {
      disk.write_file("private/out", "x")
      disk.denied = ["private/out"]
    })

    expect run_command("lock in -o private/out L+90")
      == CommandResult { exit_code: 3, stderr: "ringsafe: \"private/out\": access is denied\n" }
  })
}

// Each of these can be neither read nor written.
table BadPath    | path: Text {
  denied         | "private/picture"
  folder         | "private"
  missing_folder | "nowhere/picture"
  below_a_file   | "old/picture"
  endless_link   | "loop"
  long_name      | "x".repeat(300)
}

test "whatever is wrong with a path, the exit code says whether it was IN or OUT" with scenarios {
  bad = each(BadPath.all).path
  with_tool(() => {
    file_details.make_symlink("loop", "loop")
    scenarios.main_host().edit_disk(disk => {
      disk.write_file("private/picture", letters)
      disk.denied = ["private/picture"]
    })

    for command in ["lock", "unlock"] {
      expect run_command("{command} {bad} -o old L+90").exit_code == 2
      expect run_command("{command} in -o {bad} L+90").exit_code == 3
    }

    for files in ["{bad} -o old", "in -o {bad}"] {
      expect run_command("seal {files}") == run_command("lock {files} L+90")
    }

    expect run_command("show {bad}").exit_code == 2
    expect run_command("check {bad}") == run_command("show {bad}")
    expect run_command("portrait -o {bad} --size 3").exit_code == 3
    expect read_file("in") == letters and read_file("old") == "P5 1 1 255 x"
  })
}
