import ./ball { State }
import ./draw
import ./maze { Spot }
import ./samples

test "every maze passes the check" {
  set_time_limit(120s)
  design = all[each(0..all.size)]
  expect design.check().par == design.par
}

test "a maze fails the check if its listed par is too low or too high" {
  expect Design { ..all[0], par: each(2, 4) }.check() fails WrongPar { fewest_moves: 3 }
}

// The proofs take a maze's squares, gates and levels as given. These tests tie them to its picture.
test "each maze is drawn with the walls, slopes, gates and ball of its picture" {
  (_, file) = files[each(0..files.size)]
  design = all.first_where(listed => file.starts_with("name: {listed.sketch.name}\n"))
    else panic("every file is listed")
  opened = design.check()
  drawn = draw.draw(opened.maze, opened.start, [opened.start.ball])
  rows = samples.picture_of(file).lines()
  expect drawn.size == rows.size
  for row, line in rows {
    shown = drawn[row].char_list()
    expect shown.size == 3 * line.size
    for column, mark in line.char_list() {
      middle = shown[3 * column + 1]
      expect match mark {
        '#' => middle == '█'
        '*' => middle == 'U'
        ' ' => middle is ' ' | '~' | '_'
        else => middle == mark
      }
    }
  }
}

test "a square is under water just when its row and those below it are full" {
  design = all[each(0..all.size)]
  maze = design.sketch.maze
  for row, tiles in maze.tiles {
    for column, tile in tiles {
      :room(chamber) = tile else continue
      spot = Spot { row, column }
      needed = maze.tiles[row..].sum(line => line.count(other => other == tile))
      capacity = maze.tiles.sum(line => line.count(other => other == tile))
      expect maze.chambers[chamber].capacity() == capacity
      for buckets in 0..=capacity {
        state = State { ball: spot, water: List.filled(maze.chambers.size, buckets), is_open: [] }
        expect ball.is_submerged(maze, state, spot) == (buckets >= needed)
      }
    }
  }
}

test "two chambers touch only at a gate, which joins just those two" {
  design = all[each(0..all.size)]
  maze = design.sketch.maze
  for row, tiles in maze.tiles {
    for column, tile in tiles {
      spot = Spot { row, column }
      rooms = [(-1, 0), (0, -1), (0, 1), (1, 0)]
        .map(((rows, columns)) => maze.tile(spot.shifted(rows, columns)))
        .filter(other => other is :room(_))

      if tile is :room(_) { expect rooms.all(other => other == tile) }
      if tile is :gate(number) {
        gate = maze.gates[number]
        expect gate.spot == spot and rooms == [:room(gate.first), :room(gate.second)]
        expect (gate.kind is :hatch) == (maze.tile(spot.shifted(1, 0)) is :room(_))
      }
    }
  }
}
