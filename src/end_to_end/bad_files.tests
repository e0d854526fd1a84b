// How a badly written file is reported. maze_file.tests tries each kind of mistake.
import server/scenarios { run_command }
import /src/main { complaint, run_with, with_game }
import /src/samples { ajar_as, ajar_water_and_pumps, overflow }

test "a mistake anywhere in a file is all that's reported" with scenarios {
  with_game(() => {
    option = each("--check", "--file")
    arguments = "{option} mazes.txt"
    spilled = samples.old_friend.replace("A 12", "A 13")
    expect complaint(run_with([samples.paddling_pool, spilled], arguments))
      == "beachball: mazes.txt: line 19: too much water for A, which holds 12 buckets\n"
    expect complaint(run_with([samples.paddling_pool.replace(`\\ ####`, `\\ ##x#`)], arguments))
      .contains("line 10, column 7: a square has to be")
    expect complaint(run_with([], arguments)).contains("there's no maze in this file")
    expect complaint(run_command("{option} missing.txt")).contains("no such file")
  })
}

test "a maze with a blank name is badly written" with scenarios {
  with_game(() => {
    nameless = samples.left_ajar.replace("Left Ajar", each("\u{200b}", "\u{a0}"))
    arguments = "{each("--check", "--file")} mazes.txt"
    expect complaint(run_with(["{samples.left_ajar}\n{nameless}"], arguments))
      == "beachball: mazes.txt: line 16: a name can't be blank\n"
  })
}

test "a badly written open line is reported by its number" with scenarios {
  with_game(() => {
    arguments = "{each("--check", "--file")} mazes.txt"
    absent = ajar_as("No Such Gate", [ajar_water_and_pumps, "open: 2, 4"])
    expect complaint(run_with(["{overflow}\n{absent}"], arguments))
      == "beachball: mazes.txt: line 19: this maze has no gate 4\n"

    twice = ajar_as("Twice", ["open: 3, 2, 3", ajar_water_and_pumps])
    expect complaint(run_with([twice], arguments))
      == "beachball: mazes.txt: line 2: gate 3 is listed twice\n"

    words = ajar_as("Words", [ajar_water_and_pumps, "open: 2 and 3"])
    expect complaint(run_with([words], arguments))
      == "beachball: mazes.txt: line 4: open gates have to be written like `open: 3, 2`\n"
  })
}

test "a stray capital or digit is reported at its square, and not as a skip" with scenarios {
  with_game(() => {
    misplaced = "a gate has to be between two chambers, with walls or slopes on its other sides"
    (before, after, message) = each(
      ("Ao", "AO", "line 9, column 3: this chamber already has another letter"),
      ("#C    ", "#C   7", "line 6, column 6: {misplaced}"),
      ("1E", "1F", "line 1: this maze has no chamber E, and letters can't be skipped"),
    )

    expect complaint(run_with([samples.left_ajar.replace(before, after)], "--check mazes.txt"))
      == "beachball: mazes.txt: {message}\n"
  })
}

test "a second ball is reported before a skipped letter" with scenarios {
  with_game(() => {
    expect complaint(run_with([samples.left_ajar.replace("1E ", "1Fo")], "--check mazes.txt"))
      .ends_with("line 11, column 9: this is already in the picture, and can only be there once\n")
  })
}

test "a skipped number is reported before a missing ball or way out" with scenarios {
  with_game(() => {
    bare = samples.left_ajar.replace("E 3", "E 4").replace("Ao", "A ").replace("*", "#")
    expect complaint(run_with([bare], "--check mazes.txt"))
      == "beachball: mazes.txt: line 1: this maze has no gate 3, and numbers can't be skipped\n"
  })
}

test "too much water is reported before a wrong pump or gate on an earlier line" with scenarios {
  with_game(() => {
    slips = ajar_as("Three Slips", ["open: 4", "pumps: C to F", "water: A 10"])
    expect complaint(run_with([slips], "--check mazes.txt"))
      == "beachball: mazes.txt: line 4: too much water for A, which holds 9 buckets\n"
  })
}
