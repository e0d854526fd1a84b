// These tests run the real main on a simulated machine.
import server/scenarios { CommandResult, run_command, write_file }
import ./samples

pub fn with_game(scene: fn()) { scenarios.run(main, autostart: false, scene) }

// All that the game prints, for lines that are given here with commas between them.
pub fn transcript(typed: Str, arguments: Str = "") -> Text {
  ran = run_command(arguments, input: typed.replace(",", "\n"))
  expect ran.exit_code == 0 and ran.stderr == ""
  ran.stdout
}

pub fn last_line(typed: Str) -> Text {
  transcript(typed).lines().last() else panic("it always prints")
}

test "the command line can choose the first maze" with scenarios {
  with_game(() => {
    expect transcript("", "--maze 3").contains("Maze 3 of 7: Turn of the Tide")
    expect complaint(run_command("--maze {each(0, 8)}"))
      == "beachball: --maze: has to be the number of a maze (see --help)\n"
  })
}

// Runs the game with these mazes in mazes.txt.
pub fn run_with(mazes: [Str], arguments: Str, typed: Str = "") -> CommandResult {
  write_file("mazes.txt", mazes.join("\n\n") + "\n")
  run_command(arguments, input: typed.replace(",", "\n"))
}

test "--check gives each maze's par, positions and route, and plays nothing" with scenarios {
  with_game(() => {
    loose = "\n{samples.paddling_pool}\n\n\n{samples.flume_again}\n".replace("to B", "to B  ")
    write_file("good.txt", loose.replace("\n", "\r\n"))
    flume = "open 3, pump A D, open 1, open 2, close 3, open 4, close 4, pump C E"
    expect run_command("--check good.txt", input: "1\n") == CommandResult {
      stdout: """
        1 Paddling Pool: par 3, 9 positions, 5 lost: open 1, close 1, pump C B
        2 Flume Again: par 8, 829 positions, 280 lost: {flume}

        """,
    }
  })
}

test "--check says why a maze is refused, and goes on to the rest" with scenarios {
  with_game(() => {
    mazes = [
      samples.too_little,
      samples.plughole,
      samples.chimney,
      samples.adrift,
      samples.paddling_pool,
    ]
    expect run_with(mazes, "--check mazes.txt") == CommandResult {
      exit_code: 1,
      stdout: """
        1 Too Little: refused, no way out
        2 Plughole: refused, out without a rise: open 1
        3 Chimney: refused, out without a fall: open 1
        4 Adrift: refused, the ball isn't at rest under water
        5 Paddling Pool: par 3, 9 positions, 5 lost: open 1, close 1, pump C B

        """,
    }
  })
}

// The message, from a run that has no other output and exit code 2.
pub fn complaint(ran: CommandResult) -> Text {
  expect ran.exit_code == 2 and ran.stdout == ""
  ran.stderr
}

test "a mistake anywhere in a file is all that's reported" with scenarios {
  with_game(() => {
    option = each("--check", "--file")
    arguments = "{option} mazes.txt"
    spilled = samples.old_friend.replace("A 12", "A 13")
    expect complaint(run_with([samples.paddling_pool, spilled], arguments))
      == "beachball: mazes.txt: line 19: too much water for A, which holds 12 buckets\n"
    expect complaint(run_with([samples.paddling_pool.replace(`\\ ####`, `\\ ##x#`)], arguments))
      .contains("line 10, column 7: a square has to be")
    expect complaint(run_with([], arguments)).contains("there's no maze in this file")
    expect complaint(run_command("{option} missing.txt")).contains("no such file")
  })
}

test "--check goes with no other option" with scenarios {
  with_game(() => {
    other = each("--maze 1", "--file mazes.txt")
    expect complaint(run_with([samples.paddling_pool], "--check mazes.txt {other}"))
      .contains("--check can't go with --file or --maze")
    expect complaint(run_command(each("--check mazes.txt --help", "-h --check=mazes.txt")))
      .contains("--check can't go with --help")
  })
}

test "--help lists the options" with scenarios {
  with_game(() => {
    help = transcript("", each("--help", "-h", "--file mazes.txt --help"))
    expect help.starts_with("usage: beachball") and help.contains("--check PATH")
  })
}

fn write_good_and_bad() {
  write_file("good.txt", samples.left_ajar)
  write_file("bad.txt", samples.left_ajar.replace("open: 3, 2", "open: 1"))
}

test "an option that's given twice is a mistake, even with the same value" with scenarios {
  with_game(() => {
    write_good_and_bad()
    (arguments, option) = each(
      ("--check bad.txt --check good.txt", "--check"),
      ("--check=good.txt --check good.txt", "--check"),
      ("--file bad.txt --file good.txt", "--file"),
      ("--file good.txt --maze 1 --file good.txt", "--file"),
      ("--maze 1 --maze 1", "--maze"),
      ("-m 1 --maze 2", "--maze"),
      ("--maze 1 -m2", "--maze"),
      ("-m 1 -m 1", "--maze"),
    )

    expect complaint(run_command(arguments, input: "1\n"))
      == "beachball: {option} was given twice (see --help)\n"
  })
}

const option_choices = [
  "",
  "--check good.txt",
  "--check=bad.txt",
  "--check missing.txt",
  "--file good.txt",
  "bad.txt",
  "-m 1",
  "--help",
]

test "whatever comes with --check, it only exits with 0 if every file has passed" with scenarios {
  with_game(() => {
    write_good_and_bad()
    arguments = "{each(option_choices)} --check good.txt {each(option_choices)}"
    ran = run_command(arguments)
    have_all_passed = ran.stdout.count("1 Left Ajar: par 4") == arguments.count(".txt")
    expect (ran.exit_code == 0) == have_all_passed
  })
}

test "if any maze is refused, nothing is played" with scenarios {
  with_game(() => {
    mazes = [samples.paddling_pool, samples.chimney, samples.old_friend, samples.too_little]
    expect run_with(mazes, "--file mazes.txt", "1") == CommandResult {
      exit_code: 1,
      stderr: "2 Chimney: refused, out without a fall: open 1\n4 Too Little: refused, no way out\n",
    }

    expect complaint(run_with(mazes, "--file mazes.txt --maze 5")).contains("--maze")
  })
}

// Left Ajar's picture, under another name and other lines.
fn ajar_as(name: Str, lines: [Str]) -> Text {
  "name: {name}\n{lines.join("\n")}\n{samples.left_ajar.lines()[4..].join("\n")}"
}

const ajar_water_and_pumps = "water: A 9, B 3, C 18\npumps: C to B"

fn overflow() -> Text { ajar_as("Overflow", [ajar_water_and_pumps, "open: 2"]) }

test "--check works from the gates that begin open" with scenarios {
  with_game(() => {
    all_shut = ajar_as("All Shut", [ajar_water_and_pumps])
    head_start = ajar_as("Head Start", ["open: 3", ajar_water_and_pumps])
    ran = run_with(
      [all_shut, overflow(), head_start, samples.left_ajar, samples.level_pools],
      "--check mazes.txt",
    )
    expect ran == CommandResult {
      stdout: """
        1 All Shut: par 4, 490 positions, 434 lost: open 1, open 3, close 3, pump C B
        2 Overflow: par 5, 490 positions, 434 lost: open 1, close 2, open 3, close 3, pump C B
        3 Head Start: par 3, 490 positions, 434 lost: open 1, close 3, pump C B
        4 Left Ajar: par 4, 490 positions, 434 lost: open 1, close 2, close 3, pump C B
        5 Level Pools: par 3, 33 positions, 18 lost: open 1, close 1, pump C B

        """,
    }

    too_little = ajar_as("Too Little", ["water: A 9, C 18", "pumps: C to B", "open: 2, 3"])
    expect run_with([too_little, overflow()], "--check mazes.txt") == CommandResult {
      exit_code: 1,
      stdout: """
        1 Too Little: refused, no way out
        2 Overflow: par 5, 490 positions, 434 lost: open 1, close 2, open 3, close 3, pump C B

        """,
    }
  })
}

test "a badly written open line is reported by its number" with scenarios {
  with_game(() => {
    arguments = "{each("--check", "--file")} mazes.txt"
    absent = ajar_as("No Such Gate", [ajar_water_and_pumps, "open: 2, 4"])
    expect complaint(run_with(["{overflow()}\n{absent}"], arguments))
      == "beachball: mazes.txt: line 19: this maze has no gate 4\n"

    twice = ajar_as("Twice", ["open: 3, 2, 3", ajar_water_and_pumps])
    expect complaint(run_with([twice], arguments))
      == "beachball: mazes.txt: line 2: gate 3 is listed twice\n"

    words = ajar_as("Words", [ajar_water_and_pumps, "open: 2 and 3"])
    expect complaint(run_with([words], arguments))
      == "beachball: mazes.txt: line 4: open gates have to be written like `open: 3, 2`\n"
  })
}

test "a stray capital or digit is reported at its square, and not as a skip" with scenarios {
  with_game(() => {
    misplaced = "a gate has to be between two chambers, with walls or slopes on its other sides"
    (before, after, message) = each(
      ("Ao", "AO", "line 9, column 3: this chamber already has another letter"),
      ("#C    ", "#C   7", "line 6, column 6: {misplaced}"),
      ("1E", "1F", "line 1: this maze has no chamber E, and letters can't be skipped"),
    )

    expect complaint(run_with([samples.left_ajar.replace(before, after)], "--check mazes.txt"))
      == "beachball: mazes.txt: {message}\n"
  })
}

test "a second ball is reported before a skipped letter" with scenarios {
  with_game(() => {
    expect complaint(run_with([samples.left_ajar.replace("1E ", "1Fo")], "--check mazes.txt"))
      .ends_with("line 11, column 9: this is already in the picture, and can only be there once\n")
  })
}

test "a skipped number is reported before a missing ball or way out" with scenarios {
  with_game(() => {
    bare = samples.left_ajar.replace("E 3", "E 4").replace("Ao", "A ").replace("*", "#")
    expect complaint(run_with([bare], "--check mazes.txt"))
      == "beachball: mazes.txt: line 1: this maze has no gate 3, and numbers can't be skipped\n"
  })
}

test "too much water is reported before a wrong pump or gate on an earlier line" with scenarios {
  with_game(() => {
    slips = ajar_as("Three Slips", ["open: 4", "pumps: C to F", "water: A 10"])
    expect complaint(run_with([slips], "--check mazes.txt"))
      == "beachball: mazes.txt: line 4: too much water for A, which holds 9 buckets\n"
  })
}

test "two files that each begin with a byte-order mark can be joined" with scenarios {
  with_game(() => {
    write_file("joined.txt", "\u{feff}{samples.left_ajar}\n".repeat(2))
    report = "Left Ajar: par 4, 490 positions, 434 lost: open 1, close 2, close 3, pump C B"
    expect run_command("--check joined.txt") == CommandResult { stdout: "1 {report}\n2 {report}\n" }
  })
}

test "a maze with a blank name is badly written" with scenarios {
  with_game(() => {
    nameless = samples.left_ajar.replace("Left Ajar", each("\u{200b}", "\u{a0}"))
    arguments = "{each("--check", "--file")} mazes.txt"
    expect complaint(run_with(["{samples.left_ajar}\n{nameless}"], arguments))
      == "beachball: mazes.txt: line 16: a name can't be blank\n"
  })
}

test "a maze whose water would run at the start is refused, and isn't played" with scenarios {
  with_game(() => {
    leaky = samples.left_ajar.replace("open: 3, 2", "open: 1")
    refusal = "1 Left Ajar: refused, the water isn't at rest\n"
    expect run_with([leaky], "--check mazes.txt") == CommandResult { exit_code: 1, stdout: refusal }
    expect run_with([leaky], "--file mazes.txt") == CommandResult { exit_code: 1, stderr: refusal }
  })
}
