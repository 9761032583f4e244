import file_details
import sim
import server/scenarios { CommandResult, read_file, run_command }

test "a mistyped combination leaves the original alone" with scenarios {
  with_tool(() => {
    expect run_command("portrait -o sitter --size 48 --seed 5") == CommandResult {}
    original = scenarios.read_file_bytes("sitter")
    expect run_command("lock sitter -o puzzle C+33 H-45") == CommandResult {}
    answer = run_command("unlock puzzle -o sitter C+33 H-54")
    expect scenarios.read_file_bytes("sitter") == original
    expect answer == not_saved
  })
}

test "a wrong guess spares any sitter, and the right one doesn't" with scenarios {
  other = "P5\n# ringsafe seal c363244c\n2 2\n255\nwxyz"
  with_tool(() => {
    scenarios.write_file("puzzle", locked_letters)
    scenarios.write_file("sitter", open_letters)
    scenarios.write_file("other", other)
    expect run_command("unlock puzzle -o sitter I+90 L-90") == not_saved
    expect run_command("unlock sitter -o check A+1") == opened
    expect run_command("unlock puzzle -o other L+90") == not_saved
    expect read_file("sitter") == open_letters and read_file("other") == other
    expect run_command("unlock puzzle -o other I+90 L+90") == opened
    expect read_file("other") == open_letters
  })
}

test "a wrong guess replaces an earlier attempt" with scenarios {
  with_tool(() => {
    scenarios.write_file("puzzle", locked_letters)
    scenarios.write_file("try", "{sealed_header}ghafedibc")
    expect run_command("unlock puzzle -o try L+90") == still_locked
    expect run_command("unlock try -o solved I+90") == opened
  })
}

test "an open picture is spared wherever its seal is in a long header" with scenarios {
  stale = "P5 #ringsafe seal 00000000"
  with_tool(() => {
    scenarios.write_file("puzzle", locked_letters)
    for at in header_piece_size - seal.whole_size..=header_piece_size + 1 {
      scenarios.write_file("long", "{stale.pad_end(at)}ringsafe seal c363244c\n2 2 255 wxyz")
      expect run_command("unlock puzzle -o long L+90") == not_saved
    }
  })
}

// How OUT reaches that picture, and what's in the way of replacing it.
type Access = direct | linked | read_only | full_disk | unreadable

fn set_free_bytes(count: Int) {
  scenarios.main_host().edit_disk(disk => { disk.free_bytes = count })
}

test "OUT is replaced, unless a wrong guess would spoil what may be an open picture" (
  width: SmallSide,
  height: SmallSide,
  first_grey: u8,
  fate: Fate,
  access: Access,
) with scenarios {
  held = picture_after(fate, Frame { width, height }, first_grey)
  with_tool(() => {
    scenarios.write_file("sitter", open_letters)
    scenarios.write_file("puzzle", locked_letters)
    file_details.make_symlink("held", "link")
    for writing in Writing.all {
      (usual, made) = (run_command("{writing.arguments} -o new"), io.read("new"))
      scenarios.write_file("held", held)
      names = io.list_names(".")
      if access == :read_only { file_details.chmod("held", 0o400) }
      if access == :unreadable { file_details.chmod("held", 0o200) }
      if access == :full_disk { set_free_bytes(0) }
      answer =
        run_command("{writing.arguments} -o {if access == :linked { "link" } else { "held" }}")
      set_free_bytes(1_000_000)
      file_details.chmod("held", 0o600)

      expect (answer, io.read("held")) == match (writing, fate, access) {
        (:wrong_guess, _, :unreadable) => (failed_save("held", "access is denied"), held)
        (:wrong_guess, :intact, _) => (not_saved, held)
        (_, _, :read_only) => (failed_save("held", "access is denied"), held)
        (_, _, :full_disk) => (failed_save("held", "the disk is full"), held)
        else => (usual, made)
      }

      expect io.list_names(".") == names
    }
  })
}

test "whatever fails, a wrong guess leaves an open picture alone" with scenarios {
  files = [("puzzle", locked_letters.bytes), ("sitter", open_letters.bytes)]
  scenarios.run(main, autostart: false, files: files, () => {
    simulate(() => { _ = run_command("unlock puzzle -o sitter L+90") })
    expect read_file("sitter") == open_letters
  })
}

test "a picture that's solved before a wrong guess has been written out is kept" with scenarios {
  attempt = "{sealed_header}gbadefihc"
  with_tool(() => {
    scenarios.write_file("puzzle", locked_letters)
    if each(false, true) { scenarios.write_file("try", locked_letters) }
    operation = each(1..=60)
    (_, was_in_time) = sim.pause_at_file_operation(
      operation,
      1m,
      () => run_command("unlock puzzle -o try I+90"),
      _ => {
        is_written = io.list_names(".").any(name => read_file(name) == attempt)
        expect run_command("unlock puzzle -o try I+90 L+90") == opened
        not is_written
      },
    )

    if was_in_time == true { expect read_file("try") == open_letters }

    // So no operation was left out.
    if operation == 60 { expect was_in_time is none and read_file("try") == attempt }
  })
}
