// These tests type lines straight into a Session.
import ./checker
import ./designs
import ./maze_file
import ./samples

fn listing_from(file: Str) -> Listing {
  sketch = maze_file.mazes_in(file)[0]
  :passed(solved, _) = checker.judge(sketch) else panic("{sketch.name} passes its check")
  Listing(sketch.name, sketch.tip, solved)
}

table Typed | line: Str {
  gate_1    | "1"
  gate_2    | "2"
  gate_3    | "3"
  gate_4    | "4"
  pump_ab   | "ab"
  pump_ad   | "ad"
  pump_ba   | "ba"
  pump_bc   | "bc"
  pump_bd   | "bd"
  pump_cb   | "cb"
  pump_ce   | "ce"
  pump_de   | "de"
  pump_ec   | "ec"
  undo      | "undo"
  restart   | "restart"
}

test "help names every command" {
  var player = Session(listing.built_in(), 0)
  help = player.answer("help")
  expect Word.all.all(word => word is :help or help.contains(word.name))
  expect help.contains(each("open 1", "close 1", "pump A B", "maze 3"))
}

// One row is left for the player to type in.
fn fits_the_screen(text: Str) -> Bool {
  text.lines().size < 24 and text.lines().all(line => line.char_count() <= 80)
}

test "following the hints solves every maze in par, on a screen of 80 by 24" {
  set_time_limit(120s)
  var player = Session(listing.built_in(), 0), last = ""
  for index, design in designs.all {
    _ = player.answer("maze {index + 1}")
    for made in 0..design.par {
      hint = player.answer("hint")
      expect hint.contains("can be out in {design.par - made} move")

      advice = hint.split('`').get(1) else panic("a hint quotes a command")
      last = player.answer(advice)
      expect fits_the_screen(last) and fits_the_screen(player.answer("look"))
    }

    expect last.contains("The ball is free in {design.par} moves, right on par!")
  }

  expect last.ends_with("You've solved every maze.")
  expect fits_the_screen(player.answer(each("help", "rules", "mazes")))
}

// Adds up the amounts in a line such as "Water  A 2/15   B 13/30".
fn water_shown(screen: Str) -> Int? {
  gauge = try screen.lines().first_where(line => line.starts_with("Water"))
  gauge.words().filter_map(word => word.cut('/').0.to_int()).sum()
}

test "whatever is typed, the screen shows one ball and all of the water" (
  choice: u8,
  lines: List<Typed>,
) {
  set_time_limit(120s)
  index = Int(choice) % designs.all.size
  var player = Session(listing.built_in(), index)
  for typed in lines {
    _ = player.answer(typed.line)
    screen = player.answer("look")
    expect screen.count("(o)") == 1
    expect water_shown(screen) == designs.all[index].sketch.water.sum()
  }
}

fn water_and_gates(screen: Str) -> Text {
  screen.lines().filter(line => line.starts_with("Water") or line.starts_with("Gates")).join("\n")
}

test "whatever is typed, the screen counts just the moves that changed it and still stand" (
  choice: u8,
  lines: List<Typed>,
) {
  set_time_limit(120s)
  var player = Session(listing.built_in(), Int(choice) % designs.all.size)
  var history: List<Text> = [water_and_gates(player.answer("look"))]
  for typed in lines {
    _ = player.answer(typed.line)
    screen = player.answer("look")
    match typed {
      :undo => history.truncate(max(history.size - 1, 1))
      :restart => history.truncate(1)
      else => if history.last() != water_and_gates(screen) { history.push(water_and_gates(screen)) }
    }

    expect history.last() == water_and_gates(screen)
    expect screen.contains("\nMoves  {history.size - 1}, par")
  }
}

test "going to a maze starts it afresh, and a blank line draws it again" {
  var player = Session(listing.built_in(), 0)
  fresh = player.answer("look")
  _ = player.answer("1")
  expect player.answer("") == player.answer("look") and player.answer("") != fresh
  if each(false, true) { _ = player.answer("next") }
  expect player.answer("maze 1") == fresh
  expect player.answer("undo") == "There's no move to take back."
}

test "whatever was typed, a maze begins again with just its own listed gates open" (
  lines: List<Typed>,
) {
  set_time_limit(120s)
  var player =
    Session([samples.left_ajar, samples.level_pools, samples.old_friend].map(listing_from), 0)
  for (command, gates) in [
    ("restart", "1 closed   2 open   3 open"),
    ("maze 1", "1 closed   2 open   3 open"),
    ("next", "1 closed   2 open"),
    ("next", "1 closed"),
    ("maze 1", "1 closed   2 open   3 open"),
  ] {
    for typed in lines { _ = player.answer(typed.line) }
    expect player.answer(command).contains("\nGates  {gates}\nPumps  C to B\nMoves  0, par")
    expect player.answer("undo") == "There's no move to take back."
  }
}

test "in any list, pars line up on the right, as wide as the longest and never under two columns" {
  // Each maze comes with the width that its par needs.
  short = (listing_from(samples.old_friend), 2)
  choices = [short, (listing.built_in()[6], 2), (listing_from(samples.teaspoon), 3)]
  listed = [choices[each(0..3)], short, choices[each(0..3)]]
  width = max(listed[0].1, listed[2].1)
  var player = Session(listed.map(choice => choice.0), 1)
  for typed in ["1", "1", "cb"] { _ = player.answer(typed) }

  rows = player.answer("mazes").lines()
  for index, (shown, _) in listed {
    score = if index == 1 { "   3 moves, right on par" } else { "" }
    expect rows[index].ends_with(" {shown.par()}{score}")
    expect rows[index].size == "> 2  Old Friend         par ".size + width + score.size
  }
}
