// The check of a well-written file: what --check prints, and what --file refuses to play.
import server/scenarios { CommandResult, run_command, write_file }
import /src/main { complaint, run_with, with_game }
import /src/samples { ajar_as, ajar_water_and_pumps, overflow }

test "--check gives each maze's par, positions and route, and plays nothing" with scenarios {
  with_game(() => {
    loose = "\n{samples.paddling_pool}\n\n\n{samples.flume_again}\n".replace("to B", "to B  ")
    write_file("good.txt", loose.replace("\n", "\r\n"))
    flume = "open 3, pump A D, open 1, open 2, close 3, open 4, close 4, pump C E"
    expect run_command("--check good.txt", input: "1\n") == CommandResult {
      stdout: """
        1 Paddling Pool: par 3, 9 positions, 5 lost: open 1, close 1, pump C B
        2 Flume Again: par 8, 829 positions, 280 lost: {flume}

        """,
    }
  })
}

test "--check works from the gates that begin open" with scenarios {
  with_game(() => {
    all_shut = ajar_as("All Shut", [ajar_water_and_pumps])
    head_start = ajar_as("Head Start", ["open: 3", ajar_water_and_pumps])
    ran = run_with(
      [all_shut, overflow, head_start, samples.left_ajar, samples.level_pools],
      "--check mazes.txt",
    )
    expect ran == CommandResult {
      stdout: """
        1 All Shut: par 4, 490 positions, 434 lost: open 1, open 3, close 3, pump C B
        2 Overflow: par 5, 490 positions, 434 lost: open 1, close 2, open 3, close 3, pump C B
        3 Head Start: par 3, 490 positions, 434 lost: open 1, close 3, pump C B
        4 Left Ajar: par 4, 490 positions, 434 lost: open 1, close 2, close 3, pump C B
        5 Level Pools: par 3, 33 positions, 18 lost: open 1, close 1, pump C B

        """,
    }

    too_little = ajar_as("Too Little", ["water: A 9, C 18", "pumps: C to B", "open: 2, 3"])
    expect run_with([too_little, overflow], "--check mazes.txt") == CommandResult {
      exit_code: 1,
      stdout: """
        1 Too Little: refused, no way out
        2 Overflow: par 5, 490 positions, 434 lost: open 1, close 2, open 3, close 3, pump C B

        """,
    }
  })
}

test "two files that each begin with a byte-order mark can be joined" with scenarios {
  with_game(() => {
    write_file("joined.txt", "\u{feff}{samples.left_ajar}\n".repeat(2))
    report = "Left Ajar: par 4, 490 positions, 434 lost: open 1, close 2, close 3, pump C B"
    expect run_command("--check joined.txt") == CommandResult { stdout: "1 {report}\n2 {report}\n" }
  })
}

test "--check says why a maze is refused, and goes on to the rest" with scenarios {
  with_game(() => {
    mazes = [
      samples.too_little,
      samples.plughole,
      samples.chimney,
      samples.adrift,
      samples.paddling_pool,
    ]
    expect run_with(mazes, "--check mazes.txt") == CommandResult {
      exit_code: 1,
      stdout: """
        1 Too Little: refused, no way out
        2 Plughole: refused, out without a rise: open 1
        3 Chimney: refused, out without a fall: open 1
        4 Adrift: refused, the ball isn't at rest under water
        5 Paddling Pool: par 3, 9 positions, 5 lost: open 1, close 1, pump C B

        """,
    }
  })
}

test "if any maze is refused, nothing is played" with scenarios {
  with_game(() => {
    mazes = [samples.paddling_pool, samples.chimney, samples.old_friend, samples.too_little]
    expect run_with(mazes, "--file mazes.txt", "1") == CommandResult {
      exit_code: 1,
      stderr: "2 Chimney: refused, out without a fall: open 1\n4 Too Little: refused, no way out\n",
    }

    expect complaint(run_with(mazes, "--file mazes.txt --maze 5")).contains("--maze")
  })
}

test "a maze whose water would run at the start is refused, and isn't played" with scenarios {
  with_game(() => {
    leaky = samples.left_ajar.replace("open: 3, 2", "open: 1")
    refusal = "1 Left Ajar: refused, the water isn't at rest\n"
    expect run_with([leaky], "--check mazes.txt") == CommandResult { exit_code: 1, stdout: refusal }
    expect run_with([leaky], "--file mazes.txt") == CommandResult { exit_code: 1, stderr: refusal }
  })
}
