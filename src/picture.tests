import ./samples

fn pool() -> Layout { read_layout(samples.picture_of(samples.pool)) }

test "reads the squares, the gates and the ball" {
  found = pool().maze
  expect pool().ball == Spot { row: 1, column: 3 }
  expect found.tiles[2]
    == [:wall, :slope(:left), :room(0), :room(0), :gate(0), :room(1), :room(1), :wall]
  expect found.tile(Spot { row: 1, column: 5 }) == :slope(:right)
  expect found.tile(Spot { row: 0, column: 6 }) == :exit
  expect found.tile(Spot { row: -1, column: 6 }) == :wall
  expect found.gates == [
    Gate { spot: Spot { row: 2, column: 4 }, kind: :door, first: 0, second: 1, sill: 3_000_000 },
    Gate { spot: Spot { row: 3, column: 6 }, kind: :hatch, first: 1, second: 2, sill: 3_000_000 },
  ]
}

test "a bucket raises a narrow row more than a wide one" {
  expect pool().maze.chambers[0].levels
    == [3_000_000, 3_500_000, 4_000_000, 4_333_333, 4_666_666, 5_000_000]
}

fn at(row: Int, column: Int, fault: Fault) -> PictureError { :at(Spot { row, column }, fault) }

fn error_in(text: Str) -> PictureError? {
  _ = read_layout(text) catch e { return e }
  none
}

test "a picture that makes no sense is refused, at the square that's wrong" {
  expect error_in("###\n#A##\n###") == :ragged(1)
  expect error_in("###\n#A \n###") == at(1, 2, :open_edge)
  expect error_in("####\n#A?#\n####") == at(1, 2, :unknown_square)
  expect error_in("####\n#A*#\n####") == at(1, 2, :inner_exit)
  expect error_in("#####\n#A# #\n#####") == at(1, 3, :unnamed_chamber)
  expect error_in("####\n#AB#\n####") == at(1, 2, :two_names)
  expect error_in("#####\n#A#A#\n#####") == at(1, 3, :repeated)
  expect error_in("#######\n#A1B1C#\n#######") == at(1, 4, :repeated)
  expect error_in("#####\n#A#C#\n#####") == :skipped_letter('B')
  expect error_in("#####\n#A2B#\n#####") == :skipped_number('1')
  expect error_in("#####\n#A  #\n# # #\n#####") == at(1, 1, :two_basins)
  expect error_in("####\n#A1#\n####") == at(1, 2, :misplaced_gate)
  expect error_in("###\n#A#\n###") == :no_ball
  expect error_in("#####\n#ooA#\n#####") == at(1, 2, :repeated)
  expect error_in("####\n#Ao#\n####") == :no_exit
}

test "a way out can be on any edge" {
  found = read_layout("#*##\n*Ao*\n#*##").maze
  expect found.tiles.sum(row => row.count(tile => tile is :exit)) == 4
}
