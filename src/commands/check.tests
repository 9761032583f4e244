import server/scenarios { run_command }

test "check gives the verdict or refuses as show does, and changes no file" (
  width: SmallSide,
  height: SmallSide,
  first_grey: u8,
  fate: Fate,
) with scenarios {
  held = picture_after(fate, Frame { width, height }, first_grey)
  with_tool(() => {
    scenarios.write_file("held", held)
    names = io.list_names(".")
    expect run_command("check held") == match fate {
      :intact => checked_open
      :retouched => checked_locked
      :unsealed => checked_unsealed
      :cut_short | :added_to | :another_format | :emptied => run_command("show held")
    }

    expect io.read("held") == held and io.list_names(".") == names
  })
}

test "check names the wrong rings, but the seal alone gives the verdict" with scenarios {
  with_tool(() => {
    expect checked(marked_cat) == checked_open
    expect checked(cat_file(cat_seal + cat_marks, twisted_cat)) == checked_wrong("E G L")
    expect checked(cat_file(cat_marks + cat_seal, twisted_cat)) == checked_wrong("E G L")
    expect checked(cat_file("# ringsafe seal 00000000\n{cat_marks}", cat)) == checked_wrong("none")
    expect checked(marked_cat.replace("e101f268", "00000000")) == checked_open
    expect checked(cat_file(cat_marks, twisted_cat)) == checked_unsealed
  })
}
