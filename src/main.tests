// These tests run the real main on a simulated machine.
import server/scenarios { CommandResult, becomes_true, run_command, start_command, write_file }
import ./pages
import ./samples

fn with_game(scene: fn()) { scenarios.run(main, autostart: false, scene) }

// All that the game prints, for lines that are given here with commas between them.
fn transcript(typed: Str, arguments: Str = "") -> Text {
  ran = run_command(arguments, input: typed.replace(",", "\n"))
  expect ran.exit_code == 0 and ran.stderr == ""
  ran.stdout
}

fn last_line(typed: Str) -> Text {
  transcript(typed).lines().last() else panic("it always prints")
}

test "a move is followed by the whole maze, the count and what happened" with scenarios {
  with_game(() => { expect transcript("open 1").ends_with(first_move) })
}

const first_move: Str = embed "transcripts/first-move.txt"
const shallow_end_played: Str = embed "transcripts/shallow-end.txt"
const flume_played: Str = embed "transcripts/flume.txt"
const deep_end_played: Str = embed "transcripts/deep-end.txt"

test "the first maze is won in par, after refused moves and a dead end" with scenarios {
  with_game(() => {
    typed = "swim,9,bc,close 1,undo,cb,cb,hint,undo,open 1,1,PUMP c to b,1,mazes,"
    expect transcript(typed) == shallow_end_played
  })
}

test "the fifth maze is played until the ball stops in a gate" with scenarios {
  with_game(() => {
    expect transcript("ad,ad,1,2,3,3,", "--maze 5") == flume_played
  })
}

test "the last maze has none after it, and help and rules are shown in full" with scenarios {
  with_game(() => {
    expect transcript("2,bc,bc,next,maze 8,help,rules,quit,1,", "-m 7") == deep_end_played
  })
}

test "a ball that rolls one way and then the other is said to" with scenarios {
  with_game(() => {
    expect last_line("maze 5,ad,1")
      == "The ball falls 7 and rolls 3 right, then rolls 2 left. It's aground in B."
  })
}

test "a pump stops when its target spills back into its source, as the rules say" with scenarios {
  with_game(() => {
    expect transcript("maze 7,2,bc").contains("Water  A 12/12   B 2/11   C 9/21")
    expect last_line("maze 7,2,bc,bc")
      == "The water would run straight back through the open gates."
    expect transcript("rules").contains("runs straight back through open gates")
  })
}

test "where A and C tie for a bucket, A has it, as the rules say" with scenarios {
  with_game(() => {
    expect transcript("maze 4,1,2,ec,3").contains("Water  A 8/12   B 12/12   C 13/21")
    expect transcript("rules").contains("first letter")
  })
}

test "a dry ball on a slope stops beside a full row, as the rules say" with scenarios {
  with_game(() => {
    expect last_line("maze 6,3,ad,ba,ad,1,1,3,ba,3,3,2")
      == "The ball rolls 1 right. It's in gate 2."
    expect transcript("rules").contains("beside a full row")
  })
}

test "a win is scored against par, and mistakes and undone moves don't count" with scenarios {
  with_game(() => {
    on_par = "The ball is free in 3 moves, right on par! Type `next` to go on."
    expect last_line("open 1,close 1,pump C B") == on_par
    expect last_line("swim,2,bc,1,open 1,cb,undo,look,hint,1,cb") == on_par
    expect last_line("1,1,1,restart,1,1,cb") == on_par
    expect last_line("1,1,1,1,cb")
      == "The ball is free in 5 moves, 2 over par! Type `next` to go on."
  })
}

test "what can't be done is explained" with scenarios {
  with_game(() => {
    expect last_line("swim") == "That isn't a command. Type `help` to see them."
    expect last_line("9") == "This maze has no such gate."
    expect last_line("zy") == "This maze has no such pump. Each pump only runs one way."
    expect last_line("cb,cb") == "There's no water in C to pump."
    expect last_line("maze 5,ad,ad") == "D is full."
    expect last_line("1,open 1") == "That gate is already open."
    expect last_line("close 1") == "That gate is already closed."
    expect last_line("maze 5,ad,1,2,3,3") == "The ball is in the way."
    expect last_line("undo") == "There's no move to take back."
    expect last_line("maze 8") == "The mazes go from 1 to 7."
    expect last_line("maze 7,next") == "This is the last maze. Type `mazes` to see them all."
    expect last_line("1,1,cb,1") == "The ball is already out. Type `next`, `restart` or `undo`."
  })
}

test "a hint gives the next move, or says that there's none" with scenarios {
  with_game(() => {
    expect last_line("hint") == "Try `open 1`. The ball can be out in 3 moves."
    expect last_line("1,1,hint") == "Try `pump C B`. The ball can be out in 1 move."
    expect last_line("1,cb,hint") == "There's no way out from here. Type `undo` or `restart`."
    expect last_line("1,1,cb,hint") == "The ball is already out. Type `next`, `restart` or `undo`."
  })
}

test "the list of mazes keeps the best score" with scenarios {
  with_game(() => {
    wins = each("1,1,cb,restart,1,1,1,1,cb", "1,1,1,1,cb,restart,1,1,cb")
    expect transcript("{wins},next,mazes").contains(
      "\n  1  The Shallow End    par  3   3 moves, right on par\n> 2  The U-Bend         par  6\n"
    )
  })
}

test "the last maze can be won first, and then the rest are offered" with scenarios {
  with_game(() => {
    expect last_line("maze 7,1,bc,1,2,2,1,bc,2,3,de,bc,3,4")
      == "The ball is free in 13 moves, right on par! Type `mazes` for the rest."
  })
}

test "the command line can choose the first maze" with scenarios {
  with_game(() => {
    expect transcript("", "--maze 3").contains("Maze 3 of 7: Turn of the Tide")
    expect complaint(run_command("--maze {each(0, 8)}"))
      == "beachball: --maze: has to be the number of a maze (see --help)\n"
  })
}

test "nothing is read after quit" with scenarios {
  with_game(() => { expect last_line("quit,1") == "Mind the wet floor." })
}

test "there's no color if NO_COLOR is set" with scenarios {
  with_game(() => {
    player = start_command("NO_COLOR=1", has_terminal: true)
    expect becomes_true(1s, () => player.terminal_output().contains("Moves  0, par 3"))
    expect not player.terminal_output().contains("\u{1b}")

    player.type_text("quit\n")
    expect player.wait_for_exit(1s) == 0
  })
}

test "on a terminal, each line is answered as it's typed, in color" with scenarios {
  with_game(() => {
    player = start_command("", has_terminal: true)
    player.type_text("1\n")
    expect becomes_true(1s, () => player.terminal_output().contains("Moves  1, par 3"))
    expect player.terminal_output().contains("m(o)\u{1b}[0m")

    player.type_text("quit\n")
    expect player.wait_for_exit(1s) == 0
  })
}

// Runs the game with these mazes in mazes.txt.
fn run_with(mazes: [Str], arguments: Str, typed: Str = "") -> CommandResult {
  write_file("mazes.txt", mazes.join("\n\n") + "\n")
  run_command(arguments, input: typed.replace(",", "\n"))
}

test "--check gives each maze's par, positions and route, and plays nothing" with scenarios {
  with_game(() => {
    loose = "\n{samples.paddling_pool}\n\n\n{samples.flume_again}\n".replace("to B", "to B  ")
    write_file("good.txt", loose.replace("\n", "\r\n"))
    flume = "open 3, pump A D, open 1, open 2, close 3, open 4, close 4, pump C E"
    expect run_command("--check good.txt", input: "1\n") == CommandResult {
      stdout: """
        1 Paddling Pool: par 3, 9 positions, 5 lost: open 1, close 1, pump C B
        2 Flume Again: par 8, 829 positions, 280 lost: {flume}

        """,
    }
  })
}

test "--check says why a maze is refused, and goes on to the rest" with scenarios {
  with_game(() => {
    mazes = [
      samples.too_little,
      samples.plughole,
      samples.chimney,
      samples.adrift,
      samples.paddling_pool,
    ]
    expect run_with(mazes, "--check mazes.txt") == CommandResult {
      exit_code: 1,
      stdout: """
        1 Too Little: refused, no way out
        2 Plughole: refused, out without a rise: open 1
        3 Chimney: refused, out without a fall: open 1
        4 Adrift: refused, the ball isn't at rest under water
        5 Paddling Pool: par 3, 9 positions, 5 lost: open 1, close 1, pump C B

        """,
    }
  })
}

// The message, from a run that has no other output and exit code 2.
fn complaint(ran: CommandResult) -> Text {
  expect ran.exit_code == 2 and ran.stdout == ""
  ran.stderr
}

test "a mistake anywhere in a file is all that's reported" with scenarios {
  with_game(() => {
    option = each("--check", "--file")
    arguments = "{option} mazes.txt"
    spilled = samples.old_friend.replace("A 12", "A 13")
    expect complaint(run_with([samples.paddling_pool, spilled], arguments))
      == "beachball: mazes.txt: line 19: too much water for A, which holds 12 buckets\n"
    expect complaint(run_with([samples.paddling_pool.replace(`\\ ####`, `\\ ##x#`)], arguments))
      .contains("line 10, column 7: a square has to be")
    expect complaint(run_with([], arguments)).contains("there's no maze in this file")
    expect complaint(run_command("{option} missing.txt")).contains("no such file")
  })
}

test "--check goes with no other option" with scenarios {
  with_game(() => {
    other = each("--maze 1", "--file mazes.txt")
    expect complaint(run_with([samples.paddling_pool], "--check mazes.txt {other}"))
      .contains("--check can't go with --file or --maze")
    expect complaint(run_command(each("--check mazes.txt --help", "-h --check=mazes.txt")))
      .contains("--check can't go with --help")
  })
}

test "--help lists the options" with scenarios {
  with_game(() => {
    help = transcript("", each("--help", "-h", "--file mazes.txt --help"))
    expect help.starts_with("usage: beachball") and help.contains("--check PATH")
  })
}

fn write_good_and_bad() {
  write_file("good.txt", samples.left_ajar)
  write_file("bad.txt", samples.left_ajar.replace("open: 3, 2", "open: 1"))
}

test "an option that's given twice is a mistake, even with the same value" with scenarios {
  with_game(() => {
    write_good_and_bad()
    (arguments, option) = each(
      ("--check bad.txt --check good.txt", "--check"),
      ("--check=good.txt --check good.txt", "--check"),
      ("--file bad.txt --file good.txt", "--file"),
      ("--file good.txt --maze 1 --file good.txt", "--file"),
      ("--maze 1 --maze 1", "--maze"),
      ("-m 1 --maze 2", "--maze"),
      ("--maze 1 -m2", "--maze"),
      ("-m 1 -m 1", "--maze"),
    )

    expect complaint(run_command(arguments, input: "1\n"))
      == "beachball: {option} was given twice (see --help)\n"
  })
}

const option_choices = [
  "",
  "--check good.txt",
  "--check=bad.txt",
  "--check missing.txt",
  "--file good.txt",
  "bad.txt",
  "-m 1",
  "--help",
]

test "whatever comes with --check, it only exits with 0 if every file has passed" with scenarios {
  with_game(() => {
    write_good_and_bad()
    arguments = "{each(option_choices)} --check good.txt {each(option_choices)}"
    ran = run_command(arguments)
    have_all_passed = ran.stdout.count("1 Left Ajar: par 4") == arguments.count(".txt")
    expect (ran.exit_code == 0) == have_all_passed
  })
}

const two_mazes_played: Str = embed "transcripts/two-mazes.txt"
const left_ajar_played: Str = embed "transcripts/left-ajar.txt"
const level_pools_begun: Str = embed "transcripts/level-pools-begun.txt"
const level_pools_shut: Str = embed "transcripts/level-pools-shut.txt"

test "--file plays a file's mazes, with every command as usual" with scenarios {
  with_game(() => {
    typed = "hint,1,1,cb,mazes,maze 3,next,next,quit"
    ran = run_with([samples.paddling_pool, samples.old_friend], "--file mazes.txt", typed)
    expect ran.exit_code == 0 and ran.stderr == ""
    expect ran.stdout == two_mazes_played
  })
}

test "a maze with no tip has no line for it, and winning them all is noticed" with scenarios {
  with_game(() => {
    shown = run_with([samples.old_friend], "--file mazes.txt", "look,1,restart,1,1,cb").stdout
    expect shown.count("Moves  0, par 3\n\nMaze 1 of 1: Old Friend\n") == 3
    expect shown.ends_with("right on par! You've solved every maze.\n")
  })
}

fn write_pools(count: Int) {
  pools =
    List.filled_by(count, at => samples.paddling_pool.replace("Paddling Pool", "Pool {at + 1}"))
  write_file("pools.txt", pools.join("\n\n"))
}

test "--maze counts within the file" with scenarios {
  with_game(() => {
    write_pools(9)
    shown = transcript("maze 10", "--file pools.txt --maze 9")
    expect shown.contains("\n\nMaze 9 of 9: Pool 9\n")
    expect shown.ends_with("Keep the water on the ball's side.\nThe mazes go from 1 to 9.\n")
    expect complaint(run_command("--file pools.txt --maze {each(0, 10)}"))
      == "beachball: --maze: has to be the number of a maze (see --help)\n"
  })
}

test "a list of ten mazes or more is lined up" with scenarios {
  with_game(() => {
    write_pools(10)
    expect transcript("mazes", "--file pools.txt --maze 10")
      .ends_with("\n   9  Pool 9             par  3\n> 10  Pool 10            par  3\n")
  })
}

test "a par of 100 or more is lined up with the rest" with scenarios {
  with_game(() => {
    ran = run_with([samples.left_ajar, samples.teaspoon], "--file mazes.txt", "mazes")
    expect ran.exit_code == 0 and ran.stderr == ""
    expect ran.stdout.ends_with(
      "\n> 1  Left Ajar          par   4\n  2  Teaspoon           par 109\n"
    )
  })
}

test "if any maze is refused, nothing is played" with scenarios {
  with_game(() => {
    mazes = [samples.paddling_pool, samples.chimney, samples.old_friend, samples.too_little]
    expect run_with(mazes, "--file mazes.txt", "1") == CommandResult {
      exit_code: 1,
      stderr: "2 Chimney: refused, out without a fall: open 1\n4 Too Little: refused, no way out\n",
    }

    expect complaint(run_with(mazes, "--file mazes.txt --maze 5")).contains("--maze")
  })
}

// Left Ajar's picture, under another name and other lines.
fn ajar_as(name: Str, lines: [Str]) -> Text {
  "name: {name}\n{lines.join("\n")}\n{samples.left_ajar.lines()[4..].join("\n")}"
}

const ajar_water_and_pumps = "water: A 9, B 3, C 18\npumps: C to B"

fn overflow() -> Text { ajar_as("Overflow", [ajar_water_and_pumps, "open: 2"]) }

test "--check works from the gates that begin open" with scenarios {
  with_game(() => {
    all_shut = ajar_as("All Shut", [ajar_water_and_pumps])
    head_start = ajar_as("Head Start", ["open: 3", ajar_water_and_pumps])
    ran = run_with(
      [all_shut, overflow(), head_start, samples.left_ajar, samples.level_pools],
      "--check mazes.txt",
    )
    expect ran == CommandResult {
      stdout: """
        1 All Shut: par 4, 490 positions, 434 lost: open 1, open 3, close 3, pump C B
        2 Overflow: par 5, 490 positions, 434 lost: open 1, close 2, open 3, close 3, pump C B
        3 Head Start: par 3, 490 positions, 434 lost: open 1, close 3, pump C B
        4 Left Ajar: par 4, 490 positions, 434 lost: open 1, close 2, close 3, pump C B
        5 Level Pools: par 3, 33 positions, 18 lost: open 1, close 1, pump C B

        """,
    }

    too_little = ajar_as("Too Little", ["water: A 9, C 18", "pumps: C to B", "open: 2, 3"])
    expect run_with([too_little, overflow()], "--check mazes.txt") == CommandResult {
      exit_code: 1,
      stdout: """
        1 Too Little: refused, no way out
        2 Overflow: par 5, 490 positions, 434 lost: open 1, close 2, open 3, close 3, pump C B

        """,
    }
  })
}

test "a badly written open line is reported by its number" with scenarios {
  with_game(() => {
    arguments = "{each("--check", "--file")} mazes.txt"
    absent = ajar_as("No Such Gate", [ajar_water_and_pumps, "open: 2, 4"])
    expect complaint(run_with(["{overflow()}\n{absent}"], arguments))
      == "beachball: mazes.txt: line 19: this maze has no gate 4\n"

    twice = ajar_as("Twice", ["open: 3, 2, 3", ajar_water_and_pumps])
    expect complaint(run_with([twice], arguments))
      == "beachball: mazes.txt: line 2: gate 3 is listed twice\n"

    words = ajar_as("Words", [ajar_water_and_pumps, "open: 2 and 3"])
    expect complaint(run_with([words], arguments))
      == "beachball: mazes.txt: line 4: open gates have to be written like `open: 3, 2`\n"
  })
}

test "a stray capital or digit is reported at its square, and not as a skip" with scenarios {
  with_game(() => {
    misplaced = "a gate has to be between two chambers, with walls or slopes on its other sides"
    (before, after, message) = each(
      ("Ao", "AO", "line 9, column 3: this chamber already has another letter"),
      ("#C    ", "#C   7", "line 6, column 6: {misplaced}"),
      ("1E", "1F", "line 1: this maze has no chamber E, and letters can't be skipped"),
    )

    expect complaint(run_with([samples.left_ajar.replace(before, after)], "--check mazes.txt"))
      == "beachball: mazes.txt: {message}\n"
  })
}

test "a second ball is reported before a skipped letter" with scenarios {
  with_game(() => {
    expect complaint(run_with([samples.left_ajar.replace("1E ", "1Fo")], "--check mazes.txt"))
      .ends_with("line 11, column 9: this is already in the picture, and can only be there once\n")
  })
}

test "a skipped number is reported before a missing ball or way out" with scenarios {
  with_game(() => {
    bare = samples.left_ajar.replace("E 3", "E 4").replace("Ao", "A ").replace("*", "#")
    expect complaint(run_with([bare], "--check mazes.txt"))
      == "beachball: mazes.txt: line 1: this maze has no gate 3, and numbers can't be skipped\n"
  })
}

test "too much water is reported before a wrong pump or gate on an earlier line" with scenarios {
  with_game(() => {
    slips = ajar_as("Three Slips", ["open: 4", "pumps: C to F", "water: A 10"])
    expect complaint(run_with([slips], "--check mazes.txt"))
      == "beachball: mazes.txt: line 4: too much water for A, which holds 9 buckets\n"
  })
}

test "two files that each begin with a byte-order mark can be joined" with scenarios {
  with_game(() => {
    write_file("joined.txt", "\u{feff}{samples.left_ajar}\n".repeat(2))
    report = "Left Ajar: par 4, 490 positions, 434 lost: open 1, close 2, close 3, pump C B"
    expect run_command("--check joined.txt") == CommandResult { stdout: "1 {report}\n2 {report}\n" }
  })
}

test "a maze with a blank name is badly written" with scenarios {
  with_game(() => {
    nameless = samples.left_ajar.replace("Left Ajar", each("\u{200b}", "\u{a0}"))
    arguments = "{each("--check", "--file")} mazes.txt"
    expect complaint(run_with(["{samples.left_ajar}\n{nameless}"], arguments))
      == "beachball: mazes.txt: line 16: a name can't be blank\n"
  })
}

test "a maze whose water would run at the start is refused, and isn't played" with scenarios {
  with_game(() => {
    leaky = samples.left_ajar.replace("open: 3, 2", "open: 1")
    refusal = "1 Left Ajar: refused, the water isn't at rest\n"
    expect run_with([leaky], "--check mazes.txt") == CommandResult { exit_code: 1, stdout: refusal }
    expect run_with([leaky], "--file mazes.txt") == CommandResult { exit_code: 1, stderr: refusal }
  })
}

test "gates that begin open are shown open, cost no move, and shut like any other" with scenarios {
  with_game(() => {
    ran = run_with([samples.left_ajar], "--file mazes.txt", "undo,open 2,hint,1,close 3,2,cb")
    expect ran.exit_code == 0 and ran.stderr == ""
    expect ran.stdout == left_ajar_played
  })
}

test "undo, restart and going to the maze again each bring a gate back open" with scenarios {
  with_game(() => {
    screens = [
      "{pages.welcome}\n",
      level_pools_begun,
      level_pools_shut,
      "{level_pools_begun}You take back a move.\n",
      level_pools_shut,
      level_pools_begun,
      level_pools_shut,
      level_pools_begun,
    ]
    expect run_with([samples.level_pools], "--file mazes.txt", "2,undo,close 2,restart,2,maze 1")
      == CommandResult { stdout: screens.join("\n") }
  })
}
