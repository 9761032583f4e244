import sim
import unix { SignalKind }
import server/scenarios { check_all_or_nothing, check_concurrent, run_command }

test "whatever fails, lock leaves OUT as the old file or the whole puzzle" with scenarios {
  with_tool(() => check_all_or_nothing("lock in -o old L+90"))
}

// It's written in two batches, and then its seal.
test "whatever fails, portrait leaves OUT as the old file or the whole portrait" with scenarios {
  with_tool(() => check_all_or_nothing("portrait -o old --size 130"))
}

test "whatever fails, seal leaves OUT as the old file or the whole sealed picture" with scenarios {
  with_tool(() => check_all_or_nothing("seal in -o old --rings"))
}

test "whenever a save is stopped, OUT is old or whole, and there's no other file" with scenarios {
  sign = each(SignalKind.int, SignalKind.term, SignalKind.hup)
  command = each(Writing.all.map(writing => copy writing.arguments) + ["lock puzzle A+1"])
  with_tool(() => {
    scenarios.write_file("sitter", open_letters)
    scenarios.write_file("puzzle", locked_letters)
    (usual, made) = (run_command("{command} -o new"), io.read("new"))
    scenarios.write_file("held", locked_letters.replace("g", "G"))
    (was, names) = (io.read("held"), io.list_names("."))
    for operation in 1..100 {
      scenarios.write_file("held", was)
      process = scenarios.start_command("{command} -o held")
      (exit_code, sent) = sim.pause_at_file_operation(
        operation,
        1m,
        () => process.wait_for_exit(1s),
        _ => process.signal(sign),
      )

      // So no operation was left out.
      if sent is none {
        expect operation > 5 and exit_code == usual.exit_code
        return
      }

      expect exit_code == sign.exit_code() and io.list_names(".") == names
      if io.read("held") == was {
        expect process.stderr() == ""
      } else {
        expect io.read("held") == made
        if command.starts_with("lock") { expect process.stderr() == usual.stderr }
      }
    }

    panic("it never ended")
  })
}

table Concurrent | arguments: Str {
  lock           | "lock in -o old L+90"
  unlock         | "unlock in -o old L+90"
  seal           | "seal in -o old --rings"
  check          | "check old"
  read           | "lock old -o other L+90"
}

test "two commands at once act as if one ran after the other" (
  first: Concurrent,
  second: Concurrent,
) with scenarios {
  with_tool(() => check_concurrent(first.arguments, second.arguments))
}
