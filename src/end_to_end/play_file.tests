// Playing the mazes in a file, with --file.
import server/scenarios { CommandResult, run_command, write_file }
import /src/main { complaint, run_with, transcript, with_game }
import /src/pages
import /src/samples

const two_mazes_played: Str = embed "transcripts/two-mazes.txt"
const left_ajar_played: Str = embed "transcripts/left-ajar.txt"
const level_pools_begun: Str = embed "transcripts/level-pools-begun.txt"
const level_pools_shut: Str = embed "transcripts/level-pools-shut.txt"

test "--file plays a file's mazes, with every command as usual" with scenarios {
  with_game(() => {
    typed = "hint,1,1,cb,mazes,maze 3,next,next,quit"
    ran = run_with([samples.paddling_pool, samples.old_friend], "--file mazes.txt", typed)
    expect ran.exit_code == 0 and ran.stderr == ""
    expect ran.stdout == two_mazes_played
  })
}

test "a maze with no tip has no line for it, and winning them all is noticed" with scenarios {
  with_game(() => {
    shown = run_with([samples.old_friend], "--file mazes.txt", "look,1,restart,1,1,cb").stdout
    expect shown.count("Moves  0, par 3\n\nMaze 1 of 1: Old Friend\n") == 3
    expect shown.ends_with("right on par! You've solved every maze.\n")
  })
}

test "gates that begin open are shown open, cost no move, and shut like any other" with scenarios {
  with_game(() => {
    ran = run_with([samples.left_ajar], "--file mazes.txt", "undo,open 2,hint,1,close 3,2,cb")
    expect ran.exit_code == 0 and ran.stderr == ""
    expect ran.stdout == left_ajar_played
  })
}

test "undo, restart and going to the maze again each bring a gate back open" with scenarios {
  with_game(() => {
    screens = [
      "{pages.welcome}\n",
      level_pools_begun,
      level_pools_shut,
      "{level_pools_begun}You take back a move.\n",
      level_pools_shut,
      level_pools_begun,
      level_pools_shut,
      level_pools_begun,
    ]
    expect run_with([samples.level_pools], "--file mazes.txt", "2,undo,close 2,restart,2,maze 1")
      == CommandResult { stdout: screens.join("\n") }
  })
}

fn write_pools(count: Int) {
  pools =
    List.filled_by(count, at => samples.paddling_pool.replace("Paddling Pool", "Pool {at + 1}"))
  write_file("pools.txt", pools.join("\n\n"))
}

test "--maze counts within the file" with scenarios {
  with_game(() => {
    write_pools(9)
    shown = transcript("maze 10", "--file pools.txt --maze 9")
    expect shown.contains("\n\nMaze 9 of 9: Pool 9\n")
    expect shown.ends_with("Keep the water on the ball's side.\nThe mazes go from 1 to 9.\n")
    expect complaint(run_command("--file pools.txt --maze {each(0, 10)}"))
      == "beachball: --maze: has to be the number of a maze (see --help)\n"
  })
}

test "a list of ten mazes or more is lined up" with scenarios {
  with_game(() => {
    write_pools(10)
    expect transcript("mazes", "--file pools.txt --maze 10")
      .ends_with("\n   9  Pool 9             par  3\n> 10  Pool 10            par  3\n")
  })
}

test "a par of 100 or more is lined up with the rest" with scenarios {
  with_game(() => {
    ran = run_with([samples.left_ajar, samples.teaspoon], "--file mazes.txt", "mazes")
    expect ran.exit_code == 0 and ran.stderr == ""
    expect ran.stdout.ends_with(
      "\n> 1  Left Ajar          par   4\n  2  Teaspoon           par 109\n"
    )
  })
}
