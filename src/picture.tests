const small = `
  ######*#
  #A o#/B#
  #\  1  #
  ######2#
  ####C  #
  ########
  `

test "reads the squares, gates and pumps" {
  found = read_maze(small, "CA AB")
  expect find_ball(small) == Spot { row: 1, column: 3 }
  expect found.tiles[2]
    == [:wall, :slope(:left), :room(0), :room(0), :gate(0), :room(1), :room(1), :wall]
  expect found.tile(Spot { row: 1, column: 5 }) == :slope(:right)
  expect found.tile(Spot { row: 0, column: 6 }) == :exit
  expect found.tile(Spot { row: -1, column: 6 }) == :wall
  expect found.pumps == [Pump { from: 2, to: 0 }, Pump { from: 0, to: 1 }]
  expect found.gates == [
    Gate { spot: Spot { row: 2, column: 4 }, kind: :door, first: 0, second: 1, sill: 3_000_000 },
    Gate { spot: Spot { row: 3, column: 6 }, kind: :hatch, first: 1, second: 2, sill: 3_000_000 },
  ]
}

test "a bucket raises a narrow row more than a wide one" {
  expect read_maze(small, "").chambers[0].levels
    == [3_000_000, 3_500_000, 4_000_000, 4_333_333, 4_666_666, 5_000_000]
}

test "a picture that makes no sense is refused" {
  expect read_maze("###\n#A##\n###", "") fails :ragged
  expect read_maze("###\n#A \n###", "") fails :open_edge(Spot { row: 1, column: 2 })
  expect read_maze("####\n#A?#\n####", "") fails :unknown_square(_)
  expect read_maze("#####\n#A# #\n#####", "") fails :unnamed_chamber(_)
  expect read_maze("####\n#AB#\n####", "") fails :two_names('B')
  expect read_maze("#####\n#A#C#\n#####", "") fails :not_one_of('B')
  expect read_maze("#####\n#A2B#\n#####", "") fails :not_one_of('1')
  expect read_maze("#####\n#A  #\n# # #\n#####", "") fails :two_basins('A')
  expect read_maze("####\n#A1#\n####", "") fails :misplaced_gate('1')
  expect read_maze(small, each("A", "AA", "AD", "ABC")) fails :bad_pump(_)
  expect find_ball("###\n#A#\n###") fails :not_one_of('o')
}
