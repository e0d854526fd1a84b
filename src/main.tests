// Helpers that run the real main on a simulated machine. The tests that use them are in
// end_to_end/, with a file for each subject.
import server/scenarios { CommandResult, run_command, write_file }

pub fn with_game(scene: fn()) { scenarios.run(main, autostart: false, scene) }

// All that the game prints, for lines that are given here with commas between them.
pub fn transcript(typed: Str, arguments: Str = "") -> Text {
  ran = run_command(arguments, input: typed.replace(",", "\n"))
  expect ran.exit_code == 0 and ran.stderr == ""
  ran.stdout
}

pub fn last_line(typed: Str) -> Text {
  transcript(typed).lines().last() else panic("it always prints")
}

// Runs the game with these mazes in mazes.txt.
pub fn run_with(mazes: [Str], arguments: Str, typed: Str = "") -> CommandResult {
  write_file("mazes.txt", mazes.join("\n\n") + "\n")
  run_command(arguments, input: typed.replace(",", "\n"))
}

// The message, from a run that has no other output and exit code 2.
pub fn complaint(ran: CommandResult) -> Text {
  expect ran.exit_code == 2 and ran.stdout == ""
  ran.stderr
}
