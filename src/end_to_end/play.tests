// Playing the seven mazes that are built in.
import server/scenarios { becomes_true, start_command }
import /src/main { last_line, transcript, with_game }

const first_move: Str = embed "transcripts/first-move.txt"
const shallow_end_played: Str = embed "transcripts/shallow-end.txt"
const flume_played: Str = embed "transcripts/flume.txt"
const deep_end_played: Str = embed "transcripts/deep-end.txt"

test "a move is followed by the whole maze, the count and what happened" with scenarios {
  with_game(() => { expect transcript("open 1").ends_with(first_move) })
}

test "the first maze is won in par, after refused moves and a dead end" with scenarios {
  with_game(() => {
    typed = "swim,9,bc,close 1,undo,cb,cb,hint,undo,open 1,1,PUMP c to b,1,mazes,"
    expect transcript(typed) == shallow_end_played
  })
}

test "the fifth maze is played until the ball stops in a gate" with scenarios {
  with_game(() => {
    expect transcript("ad,ad,1,2,3,3,", "--maze 5") == flume_played
  })
}

test "the last maze has none after it, and help and rules are shown in full" with scenarios {
  with_game(() => {
    expect transcript("2,bc,bc,next,maze 8,help,rules,quit,1,", "-m 7") == deep_end_played
  })
}

test "a ball that rolls one way and then the other is said to" with scenarios {
  with_game(() => {
    expect last_line("maze 5,ad,1")
      == "The ball falls 7 and rolls 3 right, then rolls 2 left. It's aground in B."
  })
}

test "a pump stops when its target spills back into its source, as the rules say" with scenarios {
  with_game(() => {
    expect transcript("maze 7,2,bc").contains("Water  A 12/12   B 2/11   C 9/21")
    expect last_line("maze 7,2,bc,bc")
      == "The water would run straight back through the open gates."
    expect transcript("rules").contains("runs straight back through open gates")
  })
}

test "where A and C tie for a bucket, A has it, as the rules say" with scenarios {
  with_game(() => {
    expect transcript("maze 4,1,2,ec,3").contains("Water  A 8/12   B 12/12   C 13/21")
    expect transcript("rules").contains("first letter")
  })
}

test "a dry ball on a slope stops beside a full row, as the rules say" with scenarios {
  with_game(() => {
    expect last_line("maze 6,3,ad,ba,ad,1,1,3,ba,3,3,2")
      == "The ball rolls 1 right. It's in gate 2."
    expect transcript("rules").contains("beside a full row")
  })
}

test "what can't be done is explained" with scenarios {
  with_game(() => {
    expect last_line("swim") == "That isn't a command. Type `help` to see them."
    expect last_line("9") == "This maze has no such gate."
    expect last_line("zy") == "This maze has no such pump. Each pump only runs one way."
    expect last_line("cb,cb") == "There's no water in C to pump."
    expect last_line("maze 5,ad,ad") == "D is full."
    expect last_line("1,open 1") == "That gate is already open."
    expect last_line("close 1") == "That gate is already closed."
    expect last_line("maze 5,ad,1,2,3,3") == "The ball is in the way."
    expect last_line("undo") == "There's no move to take back."
    expect last_line("maze 8") == "The mazes go from 1 to 7."
    expect last_line("maze 7,next") == "This is the last maze. Type `mazes` to see them all."
    expect last_line("1,1,cb,1") == "The ball is already out. Type `next`, `restart` or `undo`."
  })
}

test "a hint gives the next move, or says that there's none" with scenarios {
  with_game(() => {
    expect last_line("hint") == "Try `open 1`. The ball can be out in 3 moves."
    expect last_line("1,1,hint") == "Try `pump C B`. The ball can be out in 1 move."
    expect last_line("1,cb,hint") == "There's no way out from here. Type `undo` or `restart`."
    expect last_line("1,1,cb,hint") == "The ball is already out. Type `next`, `restart` or `undo`."
  })
}

test "a win is scored against par, and mistakes and undone moves don't count" with scenarios {
  with_game(() => {
    on_par = "The ball is free in 3 moves, right on par! Type `next` to go on."
    expect last_line("open 1,close 1,pump C B") == on_par
    expect last_line("swim,2,bc,1,open 1,cb,undo,look,hint,1,cb") == on_par
    expect last_line("1,1,1,restart,1,1,cb") == on_par
    expect last_line("1,1,1,1,cb")
      == "The ball is free in 5 moves, 2 over par! Type `next` to go on."
  })
}

test "the list of mazes keeps the best score" with scenarios {
  with_game(() => {
    wins = each("1,1,cb,restart,1,1,1,1,cb", "1,1,1,1,cb,restart,1,1,cb")
    expect transcript("{wins},next,mazes").contains(
      "\n  1  The Shallow End    par  3   3 moves, right on par\n> 2  The U-Bend         par  6\n"
    )
  })
}

test "the last maze can be won first, and then the rest are offered" with scenarios {
  with_game(() => {
    expect last_line("maze 7,1,bc,1,2,2,1,bc,2,3,de,bc,3,4")
      == "The ball is free in 13 moves, right on par! Type `mazes` for the rest."
  })
}

test "nothing is read after quit" with scenarios {
  with_game(() => { expect last_line("quit,1") == "Mind the wet floor." })
}

test "on a terminal, each line is answered as it's typed, in color" with scenarios {
  with_game(() => {
    player = start_command("", has_terminal: true)
    player.type_text("1\n")
    expect becomes_true(1s, () => player.terminal_output().contains("Moves  1, par 3"))
    expect player.terminal_output().contains("m(o)\u{1b}[0m")

    player.type_text("quit\n")
    expect player.wait_for_exit(1s) == 0
  })
}

test "there's no color if NO_COLOR is set" with scenarios {
  with_game(() => {
    player = start_command("NO_COLOR=1", has_terminal: true)
    expect becomes_true(1s, () => player.terminal_output().contains("Moves  0, par 3"))
    expect not player.terminal_output().contains("\u{1b}")

    player.type_text("quit\n")
    expect player.wait_for_exit(1s) == 0
  })
}
