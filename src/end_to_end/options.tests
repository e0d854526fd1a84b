// The command line, and the mistakes that can be made in it.
import server/scenarios { run_command, write_file }
import /src/main { complaint, run_with, transcript, with_game }
import /src/samples

fn write_good_and_bad() {
  write_file("good.txt", samples.left_ajar)
  write_file("bad.txt", samples.left_ajar.replace("open: 3, 2", "open: 1"))
}

test "--help lists the options" with scenarios {
  with_game(() => {
    help = transcript("", each("--help", "-h", "--file mazes.txt --help"))
    expect help.starts_with("usage: beachball") and help.contains("--check PATH")
  })
}

test "the command line can choose the first maze" with scenarios {
  with_game(() => {
    expect transcript("", "--maze 3").contains("Maze 3 of 7: Turn of the Tide")
    expect complaint(run_command("--maze {each(0, 8)}"))
      == "beachball: --maze: has to be the number of a maze (see --help)\n"
  })
}

test "an option that's given twice is a mistake, even with the same value" with scenarios {
  with_game(() => {
    write_good_and_bad()
    (arguments, option) = each(
      ("--check bad.txt --check good.txt", "--check"),
      ("--check=good.txt --check good.txt", "--check"),
      ("--file bad.txt --file good.txt", "--file"),
      ("--file good.txt --maze 1 --file good.txt", "--file"),
      ("--maze 1 --maze 1", "--maze"),
      ("-m 1 --maze 2", "--maze"),
      ("--maze 1 -m2", "--maze"),
      ("-m 1 -m 1", "--maze"),
    )

    expect complaint(run_command(arguments, input: "1\n"))
      == "beachball: {option} was given twice (see --help)\n"
  })
}

test "--check goes with no other option" with scenarios {
  with_game(() => {
    other = each("--maze 1", "--file mazes.txt")
    expect complaint(run_with([samples.paddling_pool], "--check mazes.txt {other}"))
      .contains("--check can't go with --file or --maze")
    expect complaint(run_command(each("--check mazes.txt --help", "-h --check=mazes.txt")))
      .contains("--check can't go with --help")
  })
}

const option_choices = [
  "",
  "--check good.txt",
  "--check=bad.txt",
  "--check missing.txt",
  "--file good.txt",
  "bad.txt",
  "-m 1",
  "--help",
]

test "whatever comes with --check, it only exits with 0 if every file has passed" with scenarios {
  with_game(() => {
    write_good_and_bad()
    arguments = "{each(option_choices)} --check good.txt {each(option_choices)}"
    ran = run_command(arguments)
    have_all_passed = ran.stdout.count("1 Left Ajar: par 4") == arguments.count(".txt")
    expect (ran.exit_code == 0) == have_all_passed
  })
}
